// Solves the global checks for a group's one or two extra losses.
//
// An anchor is the XOR of the rest of its row, so putting that in its place leaves two equations
// whose only unknowns are the extras. Cramer's rule then gives each extra as a sum of multiples of
// the surviving sectors.

part proofs/solver, proofs/recovery, proofs/linearity, proofs/exactness

import ./coefficients { is_solvable }
import ./erasures { Erasures }
import ./field
import ./format { byte, row_sum }
import ./layout { Layout, Position, global_check_count, is_only_loss }
import ./pair { Pair, determinant }
import ./triage

// The erasures that need the global checks, and that those can solve for.
pub type Solver = Erasures where 1 <= it.extras.size <= global_check_count

// A surviving sector's factor in the first extra, and in the second. If there's only one extra, the
// second factor is of no use.
pub fn Solver.factors(self, survivor: Position) -> Pair {
  require @layout.has(survivor)

  // These multiples of the extras count in the global checks just as the survivor does.
  claim @mix(result) == @reduced(survivor) by {
    pair.cramers_rule(@columns().0, @columns().1, @reduced(survivor), result)
  }

  (first, second) = @columns()
  own = @reduced(survivor)
  whole = determinant(first, second)
  Pair {
    first: field.divide(determinant(own, second), whole),
    second: field.divide(determinant(first, own), whole),
  }
}

// How the two extras count in the global checks.
fn Solver.columns(self) -> (Pair, Pair) {
  // This is what the coefficients were verified for.
  claim determinant(result.0, result.1) != 0

  first = @reduced(@extras[0])
  proof @extra_counts(@extras[0])

  // The stand-in makes a lone extra come from the first global check.
  if @extras.size == 1 {
    proof field.zero_and_one(first.second)
    return (first, Pair { first: 0, second: 1 })
  }

  proof @extras_are_independent()
  (first, @reduced(@extras[1]))
}

// What the extras add to the global checks if they hold these bytes, and their anchors make up for
// it.
pub spec fn Solver.mix(self, amounts: Pair) -> Pair {
  pair.mix(@columns().0, @columns().1, amounts)
}

// The rest of this file says what a repair has to write, for byte `i` of each sector.

// The XOR of the survivors among a row's first `count` sectors.
pub spec fn Solver.row_parity(self, group: [u8], row: Int, i: Int, count: Int) -> u8 {
  require 0 <= row < @layout.rows, 0 <= count <= @layout.drives

  if count == 0 { return 0 }
  sector = Position { row, drive: count - 1 }
  earlier = @row_parity(group, row, i, count - 1)
  if @is_erased(sector) { earlier } else { earlier ^ byte(@layout, group, sector, i) }
}

// What those survivors add to the two extras.
pub spec fn Solver.row_share(self, group: [u8], row: Int, i: Int, count: Int) -> Pair {
  require 0 <= row < @layout.rows, 0 <= count <= @layout.drives

  if count == 0 { return pair.zero }
  sector = Position { row, drive: count - 1 }
  earlier = @row_share(group, row, i, count - 1)
  if @is_erased(sector) { return earlier }
  earlier.plus(@factors_of(sector).scaled(byte(@layout, group, sector, i)))
}

// This is `factors`, in a form that a proof doesn't look inside unless it has to.
pub spec fn Solver.factors_of(self, survivor: Position) -> Pair {
  opaque

  require @layout.has(survivor)

  @factors(survivor)
}

// What the first `count` rows add to the two extras.
pub spec fn Solver.shares(self, group: [u8], i: Int, count: Int) -> Pair {
  require 0 <= count <= @layout.rows

  if count == 0 { return pair.zero }
  @shares(group, i, count - 1).plus(@row_share(group, count - 1, i, @layout.drives))
}

pub spec fn Solver.solved(self, group: [u8], index: Int, i: Int) -> u8 {
  both = @shares(group, i, @layout.rows)
  if index == 0 { both.first } else { both.second }
}

// What a sector holds once the first `placed` extras have been written and added to their anchors.
pub spec fn Solver.repaired(self, group: [u8], sector: Position, i: Int, placed: Int) -> u8 {
  opaque

  require @layout.has(sector), 0 <= placed <= @extras.size

  (first, second) = (@solved(group, 0, i), @solved(group, 1, i))
  if placed > 0 and sector == @extras[0] { return first }
  if placed > 1 and sector == @extras[1] { return second }
  if @anchors[sector.row] != sector { return byte(@layout, group, sector, i) }

  @row_parity(group, sector.row, i, @layout.drives)
    ^ (if placed > 0 and @extras[0].row == sector.row { first } else { 0 })
    ^ (if placed > 1 and @extras[1].row == sector.row { second } else { 0 })
}

// Whether each sector holds that, except that the unwanted ones are as they were.
pub spec fn Solver.is_repaired(
  self,
  group: [u8],
  before: [u8],
  unwanted: [Position],
  placed: Int,
) -> Bool {
  require 0 <= placed <= @extras.size

  every sector: Position, i: Int {
    if @layout.has(sector) and 0 <= i < @layout.sector_size {
      byte(@layout, group, sector, i)
        == if unwanted.has(sector) {
          byte(@layout, before, sector, i)
        } else {
          @repaired(before, sector, i, placed)
        }
    }
  }
}

// What a change to one survivor is multiplied by on its way to a lost sector, counting just the
// first `placed` extras.
pub spec fn Solver.effect(self, changed: Position, sector: Position, placed: Int) -> u8 {
  require @layout.has(changed), 0 <= placed <= @extras.size

  if placed == 0 {
    return if @anchors[changed.row] == sector { 1 } else { 0 }
  }

  earlier = @effect(changed, sector, placed - 1)
  extra = @extras[placed - 1]
  if sector != extra and sector != @anchor_of_extra(extra) { return earlier }
  earlier ^ (if placed == 1 { @factors_of(changed).first } else { @factors_of(changed).second })
}
