// The ways in which a call on a group can fail.

import ./layout { Layout, Position }

// A call that fails with one of these has changed nothing.
pub type BadArgument =
  | wrong_size(WrongSize)
  | no_such_drive(Int)
  | no_such_sector(Position)
  | not_data(Position)

pub data WrongSize { expected: Size, actual: Size }

pub BadArgument is Shown {
  fn text(self) -> Text {
    match self {
      :wrong_size(size) => "expected {size.expected} bytes, but was given {size.actual}"
      :no_such_drive(drive) => "the group has no drive {drive}"
      :no_such_sector(position) => "the group has no {position}"
      :not_data(position) => "{position} is a check sector, and can't hold data"
    }
  }
}

// Whether a repair, a scrub or a heal accepts these arguments. Only claims call this, but it isn't
// a `spec fn` (RELEASING.md, rule 1).
pub fn are_valid(layout: Layout, group: [u8], lost: [Position]) -> Bool {
  group.size == layout.group_size() and layout.has_all(lost)
}

// Each of these says that the problem is a real fault of that argument, with the right numbers.

pub spec fn is_about_size(problem: BadArgument, actual: Int, expected: Int) -> Bool {
  problem is :wrong_size(size)
    and size.actual == actual
    and size.expected == expected
    and actual != expected
}

pub spec fn is_about_sectors(problem: BadArgument, layout: Layout, listed: [Position]) -> Bool {
  problem is :no_such_sector(sector) and listed.has(sector) and not layout.has(sector)
}

pub spec fn is_about_group_or_lost(
  problem: BadArgument,
  layout: Layout,
  group: [u8],
  lost: [Position],
) -> Bool {
  is_about_size(problem, group.size, layout.group_size()) or is_about_sectors(problem, layout, lost)
}

pub spec fn is_about_target(problem: BadArgument, layout: Layout, target: Position) -> Bool {
  (problem == :no_such_sector(target) and not layout.has(target))
    or (problem == :not_data(target) and layout.is_check(target))
}

// Some lost sectors are beyond recovery. The rest of the plan is done.
pub data Unrecoverable {
  // The sectors that can't be rebuilt, and have been left as they were.
  sectors: List<Position>,
  // From a heal, the survivors that its scrub couldn't check. It may have rebuilt sectors from
  // them. A repair and a plan check no survivor at all, and leave this empty.
  unchecked: List<Position> = [],
}

pub Unrecoverable is Shown {
  fn text(self) -> Text {
    "beyond recovery: {@sectors.map(sector => sector.text()).join(", ")}"
  }
}

// A heal found that some survivors are wrong, and couldn't tell which. It has changed nothing.
pub data Damaged {}

pub Damaged is Shown {
  fn text(self) -> Text {
    "the group is damaged, and its wrong sectors can't be located"
  }
}

pub fn check_size(bytes: [u8], expected: Size) fails BadArgument {
  if bytes.size != expected { fail :wrong_size(WrongSize { expected, actual: bytes.size }) }
}

pub fn check_sectors(layout: Layout, sectors: [Position]) fails BadArgument {
  claim fails == sectors.any(sector => not layout.has(sector))
  claim if fails BadArgument(problem) { is_about_sectors(problem, layout, sectors) }

  for sector in sectors { check_sector(layout, sector) }
}

fn check_sector(layout: Layout, sector: Position) fails BadArgument {
  if not layout.has(sector) { fail :no_such_sector(sector) }
}

pub fn check_data_sector(layout: Layout, sector: Position) fails BadArgument {
  check_sector(layout, sector)
  if not layout.is_data(sector) { fail :not_data(sector) }
}
