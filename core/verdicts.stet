// What a scrub finds, and what that means, as README.md gives it.

import ./format { is_clean, has_survivors_of, is_same_sector, is_sound }
import ./layout { Layout, Position, is_rising }

pub type Verdict =
  // Some sound group has exactly these survivors.
  | clean
  // The group isn't clean, and these wrong sectors are its only explanation.
  | located(List<Position>)
  // The group isn't clean, and has no explanation, or several.
  | damaged

// Each list is in the order of a group's buffer, with no repeats.
pub data Scrub {
  verdict: Verdict,
  // The survivors that could be wrong, alone, and leave the group clean.
  unchecked: List<Position>,
}

// Whether `group` is the sound group `healthy`, but for the lost sectors, and each of these
// survivors being wrong.
pub spec fn is_wrong_in(
  layout: Layout,
  group: [u8],
  healthy: [u8],
  lost: [Position],
  wrong: [Position],
) -> Bool {
  has_survivors_of(layout, group, healthy, lost + wrong) and every sector in wrong {
    layout.has(sector)
      and not lost.has(sector)
      and not is_same_sector(layout, group, healthy, sector)
  }
}

// One sector counts, whatever is lost. When nothing is, so do two in different rows, and any number
// on one drive.
pub spec fn counts(wrong: [Position], lost: [Position]) -> Bool {
  wrong.size == 1
    or (lost.is_empty() and wrong.size == 2 and wrong[0].row != wrong[1].row)
    or (lost.is_empty() and is_on_one_drive(wrong))
}

pub spec fn is_on_one_drive(sectors: [Position]) -> Bool {
  every sector in sectors { sector.drive == sectors[0].drive }
}

// Whether these survivors would make the group clean if each were given different contents. A set
// is written in the order of the buffer, so that equal sets are equal lists.
pub spec fn is_explanation(
  layout: Layout,
  group: [u8],
  lost: [Position],
  wrong: [Position],
) -> Bool {
  opaque

  is_rising(wrong)
    and counts(wrong, lost)
    and any healthy: List<u8> { is_wrong_in(layout, group, healthy, lost, wrong) }
}

pub spec fn is_only_explanation(
  layout: Layout,
  group: [u8],
  lost: [Position],
  wrong: [Position],
) -> Bool {
  is_explanation(layout, group, lost, wrong) and every other: List<Position> {
    if is_explanation(layout, group, lost, other) { other == wrong }
  }
}

pub spec fn is_right_verdict(
  layout: Layout,
  group: [u8],
  lost: [Position],
  verdict: Verdict,
) -> Bool {
  match verdict {
    :clean => is_clean(layout, group, lost)
    :located(wrong) =>
      not is_clean(layout, group, lost) and is_only_explanation(layout, group, lost, wrong)
    :damaged => not is_clean(layout, group, lost)
      and every wrong: List<Position> { not is_only_explanation(layout, group, lost, wrong) }
  }
}

// Whether a group is never clean if this survivor alone is wrong.
pub spec fn is_checked(layout: Layout, sector: Position, lost: [Position]) -> Bool {
  opaque

  every group: List<u8>, healthy: List<u8> {
    if is_wrong_in(layout, group, healthy, lost, [sector]) { not is_clean(layout, group, lost) }
  }
}

// Whether it could be wrong, alone, in any sound group, and leave that group clean.
pub spec fn is_unchecked(layout: Layout, sector: Position, lost: [Position]) -> Bool {
  opaque

  every healthy: List<u8> {
    if is_sound(layout, healthy) {
      any group: List<u8> {
        is_wrong_in(layout, group, healthy, lost, [sector]) and is_clean(layout, group, lost)
      }
    }
  }
}

pub spec fn lists_the_unchecked(layout: Layout, listed: [Position], lost: [Position]) -> Bool {
  is_rising(listed) and every sector: Position {
    if listed.has(sector) {
      layout.has(sector) and not lost.has(sector) and is_unchecked(layout, sector, lost)
    } else {
      is_checked(layout, sector, lost)
    }
  }
}

// The damage for which a verdict can be trusted.
pub spec fn is_mild(wrong: [Position], lost: [Position]) -> Bool {
  is_rising(wrong)
    and (wrong.size <= 1 or (lost.is_empty() and (wrong.size == 2 or is_on_one_drive(wrong))))
}

// Whether a scrub neither blames a good survivor, nor passes over a wrong one without a warning.
pub spec fn is_fair(found: Scrub, wrong: [Position]) -> Bool {
  match found.verdict {
    :clean => every sector in wrong { found.unchecked.has(sector) }
    :located(blamed) => blamed == wrong
    :damaged => not wrong.is_empty()
  }
}
