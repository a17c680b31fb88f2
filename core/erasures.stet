// A set of sectors whose contents a scrub takes to be unknown: those that are lost, and those that
// it suspects.
//
// As in a repair, one sector of a row is its anchor, and uses up the row's parity. Each of the
// others is an extra, and uses up a global check. Only what's left over can show a wrong sector.
// Unlike triage, this takes no sorting, which would cost more than scrubbing a small group does.

part proofs/erasures

import ./coefficients { Link, is_solvable }
import ./layout { Layout, Position, global_checks }
import ./pair { Pair }

pub type Erasures {
  pub readonly layout: Layout,
  pub readonly anchors: List<Position?>,  // One for each row.
  pub readonly extras: List<Position>,
}
  where anchors.size == layout.rows
    and anchors.all(entry => if entry is some(anchor) { layout.has(anchor) })
    and layout.has_all(extras)
  claim is_solvable(@layout)
  claim every row, entry in @anchors {
    if entry is some(anchor) { anchor.row == row }
  }
  claim every extra in @extras { @anchors[extra.row] is some(anchor) and anchor != extra }
  claim @extras.size < 2 or @extras[0] != @extras[1]

// `sectors` may be in any order, and have repeats.
pub fn Erasures.new(layout: Layout, sectors: [Position]) -> Erasures {
  require layout.has_all(sectors)
  proved require is_solvable(layout)
  claim result.layout == layout

  var erasures = Erasures { layout, anchors: List.filled(layout.rows, none), extras: [] }
  for sector in sectors { erasures.add(sector) }
  erasures
}

pub fn Erasures.along_with(self, sectors: [Position]) -> Erasures {
  require @layout.has_all(sectors)
  claim result.layout == @layout

  var erasures = copy self
  for sector in sectors { erasures.add(sector) }
  erasures
}

fn Erasures.add(edit self, sector: Position) {
  require @layout.has(sector)

  if @anchors[sector.row] is none {
    @anchors[sector.row] = sector
  } else if not @has(sector) {
    @extras.push(sector)
  }
}

pub fn Erasures.has(self, sector: Position) -> Bool {
  @layout.has(sector) and (@anchors[sector.row] == sector or @extras.has(sector))
}

// The coefficients of a row's anchor. Taking them from those of every sector in the row leaves the
// anchor out of the global checks, and makes no difference to a row that adds up to zero.
pub fn Erasures.base(self, row: Int) -> Pair {
  require 0 <= row < @layout.rows

  if @anchors[row] is some(anchor) { coefficients.of(@layout, anchor) } else { pair.zero }
}

// How a sector counts in the global checks once its row's anchor is left out.
pub fn Erasures.reduced(self, sector: Position) -> Pair {
  require @layout.has(sector)

  coefficients.of(@layout, sector).minus(@base(sector.row))
}

// Whether the row's parity and both global checks are used up.
pub fn Erasures.is_unchecked_row(self, row: Int) -> Bool {
  require 0 <= row < @layout.rows

  @extras.size >= global_checks and @anchors[row] is not none
}

// The survivors that no equation is left to check.
pub fn Erasures.unchecked(self) -> List<Position> {
  claim @layout.has_all(result)

  // This is the usual case, and listing the positions would slow the scrub of a small group.
  if @extras.size < global_checks { return [] }
  @layout.positions().filter(sector => @is_unchecked_row(sector.row) and not @has(sector))
}
