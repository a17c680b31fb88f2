// Why the rule for verdicts does no harm when there's little enough damage.

part of scrub

proof fn right_is_trustworthy(erasures: Erasures, group: [u8], lost: [Position], found: Scrub) {
  spec layout = erasures.layout

  require erasures.is_set_of(lost), verdicts.is_right_verdict(layout, group, lost, found.verdict)
  require verdicts.lists_the_unchecked(layout, found.unchecked, lost)

  claim is_trustworthy(layout, group, lost, found)

  prove every healthy: List<u8>, wrong: List<Position> {
    if is_wrong_in(layout, group, healthy, lost, wrong) and verdicts.is_mild(wrong, lost) {
      verdicts.is_fair(found, wrong)
    }
  } by {
    right_is_fair(erasures, group, healthy, lost, wrong, found)
  }

  prove every healthy: List<u8>, sector: Position {
    if is_wrong_in(layout, group, healthy, lost, [sector]) and is_one_per_row(lost) {
      found.verdict is :located(blamed) and blamed == [sector]
    }
  } by {
    lone_sector_stands_out(erasures, group, healthy, lost, sector)
  }
}

proof fn right_is_fair(
  erasures: Erasures,
  group: [u8],
  healthy: List<u8>,
  lost: [Position],
  wrong: List<Position>,
  found: Scrub,
) {
  spec layout = erasures.layout

  require erasures.is_set_of(lost), verdicts.is_right_verdict(layout, group, lost, found.verdict)
  require verdicts.lists_the_unchecked(layout, found.unchecked, lost)
  require is_wrong_in(layout, group, healthy, lost, wrong), verdicts.is_mild(wrong, lost)
  require wrong.size <= 1 << 48  // The verdict only speaks of lists that code could hold.

  claim verdicts.is_fair(found, wrong)

  if wrong.size == 0 {
    prove has_survivors_of(layout, group, healthy, lost), is_clean(layout, group, lost)
    return
  }

  if not verdicts.counts(wrong, lost) {
    if found.verdict is :located(blamed) {
      two_in_a_row_have_no_explanation(erasures, group, healthy, lost, wrong, blamed)
    }

    if found.verdict == :clean {
      clean_needs_no_change(layout, group, lost)
      two_in_a_row_have_no_explanation(erasures, group, healthy, lost, wrong, [])
    }

    return
  }

  prove is_explanation(layout, group, lost, wrong)
  if found.verdict is :located(blamed) { prove blamed == wrong }
  if found.verdict != :clean { return }
  if wrong.size == 1 {
    prove wrong == [wrong[0]]
    unfold verdicts.is_checked(layout, wrong[0], lost)
    prove found.unchecked.has(wrong[0])
  } else {
    prove has_rising_rows(wrong)
    lone_sector_in_row_shows(layout, group, healthy, lost, wrong)
  }
}

proof fn lone_sector_in_row_shows(
  layout: Layout,
  group: [u8],
  healthy: [u8],
  lost: [Position],
  wrong: [Position],
) {
  require lost.is_empty(),
    wrong.size > 0,
    has_rising_rows(wrong),
    is_wrong_in(layout, group, healthy, lost, wrong)
  claim not is_clean(layout, group, lost)

  row_shows_change(layout, group, healthy, wrong, wrong[0])
}

proof fn clean_needs_no_change(layout: Layout, group: [u8], lost: [Position]) {
  require lost.is_empty(), is_clean(layout, group, lost)
  claim is_explanation(layout, group, lost, [])
}

// The other rows add up to zero, so an explanation has no sector in them.
proof fn blame_stays_in_row(
  layout: Layout,
  group: [u8],
  healthy: [u8],
  lost: [Position],
  wrong: [Position],
  row: Int,
  blamed: [Position],
) {
  require lost.is_empty(),
    is_wrong_in(layout, group, healthy, lost, wrong),
    every sector in wrong { sector.row == row }
  require is_explanation(layout, group, lost, blamed)
  claim blamed.size <= 1

  if blamed.size <= 1 { return }
  stray = if blamed[0].row == row { blamed[1] } else { blamed[0] }
  row_shows_change(layout, group, healthy, wrong, stray)
  prove every other: List<u8> { not is_wrong_in(layout, group, other, lost, blamed) }
}

// Any three sectors can be rebuilt, so two wrong ones can't pass for a third, or for none.
proof fn two_in_a_row_have_no_explanation(
  erasures: Erasures,
  group: [u8],
  healthy: [u8],
  lost: [Position],
  wrong: [Position],
  blamed: [Position],
) {
  spec layout = erasures.layout

  require lost.is_empty(),
    erasures.is_set_of(lost),
    is_wrong_in(layout, group, healthy, lost, wrong)
  require wrong.size == 2, wrong[0] != wrong[1], wrong[0].row == wrong[1].row

  claim not is_explanation(layout, group, lost, blamed)

  if not is_explanation(layout, group, lost, blamed) { return }
  blame_stays_in_row(layout, group, healthy, lost, wrong, wrong[0].row, blamed)
  erasures.one_per_row_has_no_extras(lost)
  if erasures.anchors[wrong[0].row] is some(anchor) { prove erasures.is_erased(anchor) }

  third = blamed.first() else wrong[0]
  all = erasures.plus(wrong[0]).plus(wrong[1]).plus(third)
  prove every other: List<u8> { not has_survivors_of(layout, group, other, lost + blamed) } by {
    if has_survivors_of(layout, group, other, lost + blamed) {
      all.survivors_determine(healthy, other, [wrong[0], wrong[1], third])
    }
  }
}

// With both global checks to spare, one wrong sector can't pass for another, or for none.
proof fn lone_sector_stands_out(
  erasures: Erasures,
  group: [u8],
  healthy: List<u8>,
  lost: [Position],
  sector: Position,
) {
  spec layout = erasures.layout

  require erasures.is_set_of(lost),
    is_one_per_row(lost),
    is_wrong_in(layout, group, healthy, lost, [sector])

  claim not is_clean(layout, group, lost), is_only_explanation(layout, group, lost, [sector])

  erasures.one_per_row_has_no_extras(lost)
  prove is_explanation(layout, group, lost, [sector])
  erasures.cannot_hide(group, healthy, lost, sector)
  prove every blamed: List<Position> {
    if is_explanation(layout, group, lost, blamed) { blamed == [sector] }
  } by {
    explanation_fits(layout, group, lost, blamed)
    if lost.is_empty() {
      blame_stays_in_row(layout, group, healthy, lost, [sector], sector.row, blamed)
    }

    if blamed.size == 0 { prove lost + blamed == lost }
    prove blamed == [blamed[0]]
    if blamed[0] != sector {
      erasures.plus(blamed[0]).cannot_hide(group, healthy, lost + blamed, sector)
    }
  }
}
