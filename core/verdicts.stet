// What a scrub finds.

import ./layout { Position }

pub type Verdict =
  // Some sound group has exactly these survivors.
  | clean
  // The group isn't clean, and these wrong sectors are its only explanation.
  | located(List<Position>)
  // The group isn't clean, and has no explanation, or several.
  | damaged

// Each list is in the order of a group's buffer, with no repeats.
pub data Scrub {
  verdict: Verdict,
  // The survivors that could be wrong, alone, and leave the group clean.
  unchecked: List<Position>,
}
