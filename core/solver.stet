// Solves the global checks for a group's one or two extra losses.
//
// Call the first sector that a row lost its anchor. The anchor is the XOR of the rest of its row,
// so putting that in its place leaves two equations whose only unknowns are the extras. Cramer's
// rule then gives each extra as a sum of multiples of the surviving sectors.

part proofs/solver, proofs/recovery, proofs/linearity, proofs/exactness

import ./coefficients { Link, Coefficients, is_solvable }
import ./field
import ./format { byte, row_sum }
import ./layout { Layout, Position }
import ./pair { Pair, determinant }
import ./triage { Triage }

pub type Solver {
  pub readonly layout: Layout,
  anchors: List<Position?>,  // One for each row.
  pub readonly extras: List<Position>,
}
  where anchors.size == layout.rows
    and extras.all(extra => layout.has(extra) and anchors[extra.row] is not none)
    and anchors.all(entry => if entry is some(anchor) { layout.has(anchor) })
  claim is_solvable(@layout)
  claim every row, entry in @anchors {
    if entry is some(anchor) { anchor.row == row }
  }
  claim @extras.size == 1 or (@extras.size == 2 and @extras[0] != @extras[1])
  claim every extra in @extras { @anchors[extra.row] != extra }

pub fn Solver.new(coefficients: Coefficients, loss: Triage) -> Solver {
  require coefficients.layout.has_all(loss.rebuilt), loss.extras.size > 0
  claim result.layout == coefficients.layout and result.extras == loss.extras
  claim every sector: Position { result.is_lost(sector) == loss.rebuilt.has(sector) }

  Solver {
    layout: coefficients.layout,
    anchors: loss.anchors(coefficients.layout),
    extras: loss.extras,
  }
}

// This doesn't call `new`, as only the claims know that the checks have extras, and an importer
// would count its `require` as a panic.
pub fn Solver.for_checks(coefficients: Coefficients) -> Solver {
  claim result.layout == coefficients.layout
  claim result.extras.size == 2
  claim every sector: Position {
    result.is_lost(sector) == coefficients.layout.is_check(sector)
  }

  loss = triage.of_checks(coefficients.layout)
  Solver {
    layout: coefficients.layout,
    anchors: loss.anchors(coefficients.layout),
    extras: loss.extras,
  }
}

pub fn Solver.is_lost(self, sector: Position) -> Bool {
  @layout.has(sector) and (@anchors[sector.row] == sector or @extras.has(sector))
}

pub fn Solver.anchor(self, row: Int) -> Position? {
  require 0 <= row < @layout.rows

  @anchors[row]
}

pub fn Solver.anchor_of_extra(self, extra: Position) -> Position {
  require @extras.has(extra)

  @anchors[extra.row] else never
}

// A surviving sector's factor in the first extra, and in the second. If there's only one extra, the
// second factor is of no use.
pub fn Solver.factors(self, survivor: Position) -> Pair {
  require @layout.has(survivor)

  // These multiples of the extras count in the global checks just as the survivor does.
  claim @mix(result) == @reduced(survivor) by {
    pair.cramers_rule(@columns().0, @columns().1, @reduced(survivor), result)
  }

  (first, second) = @columns()
  own = @reduced(survivor)
  whole = determinant(first, second)
  Pair {
    first: field.divide(determinant(own, second), whole),
    second: field.divide(determinant(first, own), whole),
  }
}

// How the two extras count in the global checks.
fn Solver.columns(self) -> (Pair, Pair) {
  // This is what the coefficients were verified for.
  claim determinant(result.0, result.1) != 0

  // Only the claims know that there's an extra, and an importer would count the index as a panic.
  if @extras.is_empty() {
    return (Pair { first: 1, second: 0 }, Pair { first: 0, second: 1 })
  }

  first = @reduced(@extras[0])
  spec a = @link(0)
  proof unfold is_solvable(@layout)
  prove a.is_in(@layout), first == a.difference(@layout)

  // The stand-in makes a lone extra come from the first global check.
  if @extras.size == 1 {
    proof field.zero_and_one(first.second)
    return (first, Pair { first: 0, second: 1 })
  }

  second = @reduced(@extras[1])
  spec b = @link(1)
  prove b.is_in(@layout), second == b.difference(@layout), a.can_go_with(b)
  (first, second)
}

// What the extras add to the global checks if they hold these bytes, and their anchors make up for
// it.
pub spec fn Solver.mix(self, amounts: Pair) -> Pair {
  pair.mix(@columns().0, @columns().1, amounts)
}

spec fn Solver.link(self, index: Int) -> Link {
  require 0 <= index < @extras.size

  extra = @extras[index]
  Link { row: extra.row, anchor: @anchor_of_extra(extra).drive, extra: extra.drive }
}

// A sector's coefficients once its row's anchor has been taken out of the equations.
fn Solver.reduced(self, sector: Position) -> Pair {
  require @layout.has(sector)

  own = coefficients.of(@layout, sector)
  anchor = @anchors[sector.row] else return own
  own.minus(coefficients.of(@layout, anchor))
}

// The rest of this file says what a repair has to write, for byte `i` of each sector.

// The XOR of the survivors among a row's first `count` sectors.
pub spec fn Solver.row_parity(self, group: [u8], row: Int, i: Int, count: Int) -> u8 {
  require 0 <= row < @layout.rows, 0 <= count <= @layout.drives

  if count == 0 { return 0 }
  sector = Position { row, drive: count - 1 }
  earlier = @row_parity(group, row, i, count - 1)
  if @is_lost(sector) { earlier } else { earlier ^ byte(@layout, group, sector, i) }
}

// What those survivors add to the two extras.
pub spec fn Solver.row_share(self, group: [u8], row: Int, i: Int, count: Int) -> Pair {
  require 0 <= row < @layout.rows, 0 <= count <= @layout.drives

  if count == 0 { return pair.zero }
  sector = Position { row, drive: count - 1 }
  earlier = @row_share(group, row, i, count - 1)
  if @is_lost(sector) { return earlier }
  earlier.plus(@factors_of(sector).scaled(byte(@layout, group, sector, i)))
}

// This is `factors`, in a form that a proof doesn't look inside unless it has to.
pub spec fn Solver.factors_of(self, survivor: Position) -> Pair {
  opaque

  require @layout.has(survivor)

  @factors(survivor)
}

// What the first `count` rows add to the two extras.
pub spec fn Solver.shares(self, group: [u8], i: Int, count: Int) -> Pair {
  require 0 <= count <= @layout.rows

  if count == 0 { return pair.zero }
  @shares(group, i, count - 1).plus(@row_share(group, count - 1, i, @layout.drives))
}

pub spec fn Solver.solved(self, group: [u8], index: Int, i: Int) -> u8 {
  both = @shares(group, i, @layout.rows)
  if index == 0 { both.first } else { both.second }
}

// What a sector holds once the first `placed` extras have been written and added to their anchors.
pub spec fn Solver.repaired(self, group: [u8], sector: Position, i: Int, placed: Int) -> u8 {
  opaque

  require @layout.has(sector), 0 <= placed <= @extras.size

  (first, second) = (@solved(group, 0, i), @solved(group, 1, i))
  if placed > 0 and sector == @extras[0] { return first }
  if placed > 1 and sector == @extras[1] { return second }
  if @anchors[sector.row] != sector { return byte(@layout, group, sector, i) }

  @row_parity(group, sector.row, i, @layout.drives)
    ^ (if placed > 0 and @extras[0].row == sector.row { first } else { 0 })
    ^ (if placed > 1 and @extras[1].row == sector.row { second } else { 0 })
}

// Whether each sector holds that, except that the unwanted ones are as they were.
pub spec fn Solver.is_repaired(
  self,
  group: [u8],
  before: [u8],
  unwanted: [Position],
  placed: Int,
) -> Bool {
  require 0 <= placed <= @extras.size

  every sector: Position, i: Int {
    if @layout.has(sector) and 0 <= i < @layout.sector_size {
      byte(@layout, group, sector, i)
        == if unwanted.has(sector) {
          byte(@layout, before, sector, i)
        } else {
          @repaired(before, sector, i, placed)
        }
    }
  }
}

// What a change to one survivor is multiplied by on its way to a lost sector, counting just the
// first `placed` extras.
pub spec fn Solver.effect(self, changed: Position, sector: Position, placed: Int) -> u8 {
  require @layout.has(changed), 0 <= placed <= @extras.size

  if placed == 0 {
    return if @anchors[changed.row] == sector { 1 } else { 0 }
  }

  earlier = @effect(changed, sector, placed - 1)
  extra = @extras[placed - 1]
  if sector != extra and sector != @anchor_of_extra(extra) { return earlier }
  earlier ^ (if placed == 1 { @factors_of(changed).first } else { @factors_of(changed).second })
}
