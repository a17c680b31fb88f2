// Solves the global checks for a group's one or two extra losses.
//
// Call the first sector that a row lost its anchor. The anchor is the XOR of the rest of its row,
// so putting that in its place leaves two equations whose only unknowns are the extras. Cramer's
// rule then gives each extra as a sum of multiples of the surviving sectors.

import ./coefficients { is_solvable }
import ./field
import ./layout { Layout, Position }
import ./pair { Pair, determinant }
import ./triage { Triage }

pub type Solver {
  pub readonly layout: Layout,
  anchors: List<Position?>,  // One for each row.
  pub readonly extras: List<Position>,
}
  claim is_solvable(@layout)
  claim @anchors.size == @layout.rows
  claim every row, entry in @anchors {
    if entry is some(anchor) { @layout.has(anchor) and anchor.row == row }
  }
  claim @extras.size == 1 or (@extras.size == 2 and @extras[0] != @extras[1])
  claim every extra in @extras {
    @layout.has(extra) and @anchors[extra.row] is some(anchor) and anchor != extra
  }

pub fn Solver.new(layout: Layout, loss: Triage) -> Solver {
  require 1 <= loss.extras.size <= 2
  proved require is_solvable(layout), every sector in loss.rebuilt { layout.has(sector) }
  claim result.layout == layout and result.extras == loss.extras
  claim every sector: Position { result.is_lost(sector) == loss.rebuilt.has(sector) }

  Solver { layout, anchors: loss.anchors(layout), extras: loss.extras }
}

pub fn Solver.is_lost(self, sector: Position) -> Bool {
  @layout.has(sector) and (@anchors[sector.row] == sector or @extras.has(sector))
}

pub fn Solver.anchor(self, row: Int) -> Position? {
  require 0 <= row < @layout.rows

  @anchors[row]
}

pub fn Solver.anchor_of_extra(self, extra: Position) -> Position {
  @anchors[extra.row] else panic("an extra follows another lost sector of its row")
}

// A surviving sector's factor in the first extra, and in the second. If there's only one extra, the
// second factor is of no use.
pub fn Solver.factors(self, survivor: Position) -> Pair {
  first = @reduced(@extras[0])

  // The stand-in makes a lone extra come from the first global check.
  second = if @extras.size == 2 { @reduced(@extras[1]) } else { Pair { first: 0, second: 1 } }

  own = @reduced(survivor)
  whole = determinant(first, second)  // Verified coefficients keep this from being 0.
  Pair {
    first: field.divide(determinant(own, second), whole),
    second: field.divide(determinant(first, own), whole),
  }
}

// A sector's coefficients once its row's anchor has been taken out of the equations.
fn Solver.reduced(self, sector: Position) -> Pair {
  own = coefficients.of(@layout, sector)
  anchor = @anchors[sector.row] else return own
  own.minus(coefficients.of(@layout, anchor))
}
