// A repair can always rebuild what a scrub locates, along with what's lost.

part of scrub

proof fn located_is_recoverable(
  erasures: Erasures,
  group: [u8],
  lost: [Position],
  wrong: [Position],
) {
  spec layout = erasures.layout

  require erasures.is_set_of(lost), group.size == layout.group_size()
  require not is_clean(layout, group, lost), is_only_explanation(layout, group, lost, wrong)

  claim is_clean(layout, group, lost + wrong), format.is_recoverable(layout, lost + wrong)

  explanation_fits(layout, group, lost, wrong)
  if lost.is_empty() {
    one_per_row_is_recoverable(layout, lost + wrong)
    return
  }

  if erasures.extras.size >= 2 {
    prove every healthy: List<u8> {
      not has_survivors_of(layout, group, healthy, lost + wrong)
    } by {
      if has_survivors_of(layout, group, healthy, lost + wrong) {
        neighbor_explains_too(erasures, group, healthy, lost, wrong[0])
      }
    }

    return
  }

  prove every a: List<u8>, b: List<u8> {
    if is_sound(layout, a) and has_survivors_of(layout, a, b, lost + wrong) {
      format.is_same_except(layout, a, b, [])
    }
  } by {
    erasures.plus(wrong[0]).survivors_determine(a, b, lost + wrong)
  }
}

proof fn one_per_row_is_recoverable(layout: Layout, lost: [Position]) {
  require has_rising_rows(lost)
  claim format.is_recoverable(layout, lost)

  prove every a: List<u8>, b: List<u8>, sector: Position {
    if is_sound(layout, a)
        and has_survivors_of(layout, a, b, lost)
        and layout.has(sector)
        and lost.has(sector) {
      is_same_sector(layout, a, b, sector)
    }
  } by {
    row_shows_change(layout, a, b, lost, sector)
  }
}

// With both global checks used up, only a row's parity shows a wrong sector, and can't say which.
proof fn neighbor_explains_too(
  erasures: Erasures,
  group: [u8],
  healthy: [u8],
  lost: [Position],
  sector: Position,
) {
  spec layout = erasures.layout

  require erasures.is_set_of(lost), erasures.extras.size >= 2, layout.has(sector)
  require group.size == layout.group_size(), not is_clean(layout, group, lost)
  require has_survivors_of(layout, group, healthy, lost + [sector])

  claim not is_only_explanation(layout, group, lost, [sector])

  if erasures.anchors[sector.row] is not none {
    // The group would have been clean.
    erasures.change_goes_unnoticed(group, healthy, sector, lost)
    return
  }

  neighbor = Position { ..sector, drive: if sector.drive == 0 { 1 } else { 0 } }
  erasures.plus(neighbor).change_goes_unnoticed(group, healthy, sector, lost + [neighbor])
  one_that_fits_explains(layout, group, lost, [neighbor])
}
