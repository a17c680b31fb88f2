// Solves the global checks for a group's one or two extra losses.
//
// Call the first sector that a row lost its anchor. The anchor is the XOR of the rest of its row,
// so putting that in its place leaves two equations whose only unknowns are the extras. Cramer's
// rule then gives each extra as a sum of multiples of the surviving sectors.

import ./coefficients { Link, is_solvable }
import ./field
import ./layout { Layout, Position }
import ./pair { Pair, determinant }
import ./triage { Triage }

pub type Solver {
  pub readonly layout: Layout,
  anchors: List<Position?>,  // One for each row.
  pub readonly extras: List<Position>,
}
  claim is_solvable(@layout)
  claim @anchors.size == @layout.rows
  claim every row, entry in @anchors {
    if entry is some(anchor) { @layout.has(anchor) and anchor.row == row }
  }
  claim @extras.size == 1 or (@extras.size == 2 and @extras[0] != @extras[1])
  claim every extra in @extras {
    @layout.has(extra) and @anchors[extra.row] is some(anchor) and anchor != extra
  }

pub fn Solver.new(layout: Layout, loss: Triage) -> Solver {
  require 1 <= loss.extras.size <= 2
  proved require is_solvable(layout), every sector in loss.rebuilt { layout.has(sector) }
  claim result.layout == layout and result.extras == loss.extras
  claim every sector: Position { result.is_lost(sector) == loss.rebuilt.has(sector) }

  Solver { layout, anchors: loss.anchors(layout), extras: loss.extras }
}

pub fn Solver.is_lost(self, sector: Position) -> Bool {
  @layout.has(sector) and (@anchors[sector.row] == sector or @extras.has(sector))
}

pub fn Solver.anchor(self, row: Int) -> Position? {
  require 0 <= row < @layout.rows

  @anchors[row]
}

pub fn Solver.anchor_of_extra(self, extra: Position) -> Position {
  proved require @extras.has(extra)

  @anchors[extra.row] else never
}

// A surviving sector's factor in the first extra, and in the second. If there's only one extra, the
// second factor is of no use.
pub fn Solver.factors(self, survivor: Position) -> Pair {
  require @layout.has(survivor)

  (first, second) = @columns()
  own = @reduced(survivor)
  whole = determinant(first, second)
  Pair {
    first: field.divide(determinant(own, second), whole),
    second: field.divide(determinant(first, own), whole),
  }
}

// How the two extras count in the global checks.
fn Solver.columns(self) -> (Pair, Pair) {
  // This is what the coefficients were verified for.
  claim determinant(result.0, result.1) != 0

  first = @reduced(@extras[0])
  spec a = @link(0)
  proof unfold is_solvable(@layout)
  prove a.is_in(@layout), first == a.difference(@layout)

  // The stand-in makes a lone extra come from the first global check.
  if @extras.size == 1 {
    proof field.zero_and_one(first.first)
    proof field.zero_and_one(first.second)
    return (first, Pair { first: 0, second: 1 })
  }

  second = @reduced(@extras[1])
  spec b = @link(1)
  prove b.is_in(@layout), second == b.difference(@layout), a.can_go_with(b)
  (first, second)
}

spec fn Solver.link(self, index: Int) -> Link {
  require 0 <= index < @extras.size

  extra = @extras[index]
  Link { row: extra.row, anchor: @anchor_of_extra(extra).drive, extra: extra.drive }
}

// A sector's coefficients once its row's anchor has been taken out of the equations.
fn Solver.reduced(self, sector: Position) -> Pair {
  require @layout.has(sector)

  own = coefficients.of(@layout, sector)
  anchor = @anchors[sector.row] else return own
  own.minus(coefficients.of(@layout, anchor))
}
