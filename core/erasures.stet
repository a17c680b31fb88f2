// A set of sectors whose contents are taken to be unknown: those that are lost, and in a scrub
// those that it suspects.
//
// One of them in each row is that row's anchor, and uses up its parity. Each of the others is an
// extra, and uses up a global check. Only what's left over can show a wrong sector.

part proofs/erasures, proofs/cleanness, proofs/unchecked

import ./coefficients { Coefficients, Link, is_solvable }
import ./field { times }
import ./format { added, byte, change_in, is_clean, is_same_except, is_sound, row_sum }
import ./layout { Layout, Position, global_check_count, is_one_per_row, is_rising }
import ./pair { Pair }
import ./triage { Triage }
import ./verdicts { is_wrong_in }

// These have the claim of the `Coefficients` that they came from, as copying its table would slow
// every plan and scrub.
pub type Erasures {
  pub readonly layout: Layout,
  pub readonly anchors: List<Position?>,  // One for each row.
  pub readonly extras: List<Position>,
}
  where anchors.size == layout.rows
    and anchors.all(entry => if entry is some(anchor) { layout.has(anchor) })
    and extras.all(extra => layout.has(extra) and anchors[extra.row] is not none)
  claim is_solvable(@layout)
  claim every row, entry in @anchors {
    if entry is some(anchor) { anchor.row == row }
  }
  claim every extra in @extras { @anchors[extra.row] != extra }
  claim every j in 0..@extras.size {
    every i in 0..j { @extras[i] != @extras[j] }
  }
  // The list can't fill up (RELEASING.md, rule 3).
  claim @extras.size <= sector_numbers

// Every sector of every layout has a number of its own below this.
const sector_numbers = 256 * 256

// `sectors` may be in any order, and have repeats. Unlike triage, this doesn't sort them, which
// would cost more than scrubbing a small group does.
pub fn Erasures.new(coefficients: Coefficients, sectors: [Position]) -> Erasures {
  require coefficients.layout.has_all(sectors)
  claim result.layout == coefficients.layout
  claim result.is_set_of(sectors)

  layout = coefficients.layout
  var erasures = Erasures { layout, anchors: List.filled(layout.rows, none), extras: [] }
  for sector in sectors { erasures.add(sector) }
  erasures
}

// The sectors that triage says to rebuild.
pub fn Erasures.of_loss(coefficients: Coefficients, loss: Triage) -> Erasures {
  require coefficients.layout.has_all(loss.recoverable)
  claim result.layout == coefficients.layout and result.extras == loss.extras
  claim result.is_set_of(loss.recoverable)

  layout = coefficients.layout
  Erasures { layout, anchors: loss.anchors(layout), extras: loss.extras }
}

// The check sectors, with each row's parity as its anchor. This doesn't use triage, where only the
// claims know that they have two extras (RELEASING.md, rule 1).
pub fn Erasures.of_checks(coefficients: Coefficients) -> Erasures {
  claim result.layout == coefficients.layout
  claim result.extras.size == 2
  claim every sector: Position {
    result.is_erased(sector) == coefficients.layout.is_check(sector)
  }

  layout = coefficients.layout
  (first, second) = layout.global_check_positions()
  anchors: List<Position?> =
    List.filled_by(layout.rows, row => Position { row, drive: layout.drives - 1 })
  Erasures { layout, anchors, extras: [first, second] }
}

pub fn Erasures.along_with(self, sectors: [Position]) -> Erasures {
  require @layout.has_all(sectors)
  claim result.layout == @layout
  claim every sector: Position {
    result.is_erased(sector) == (@is_erased(sector) or sectors.has(sector))
  }

  claim @extras.size <= result.extras.size <= @extras.size + sectors.size

  var erasures = copy self
  for sector in sectors { erasures.add(sector) }
  erasures
}

fn Erasures.add(edit self, sector: Position) {
  require @layout.has(sector)
  claim @layout == old @layout
  claim every other: Position {
    @is_erased(other) == (other == sector or (old self).is_erased(other))
  }

  claim old @extras.size <= @extras.size <= old @extras.size + 1

  if @anchors[sector.row] is none {
    @anchors[sector.row] = sector
  } else if not @is_erased(sector) {
    @extras.push(sector)
    proof pigeonhole_in_range(@extras, extra => extra.row * 256 + extra.drive, 0, sector_numbers)
  }
}

pub fn Erasures.is_erased(self, sector: Position) -> Bool {
  @layout.has(sector) and (@anchors[sector.row] == sector or @extras.has(sector))
}

pub fn Erasures.anchor_of_extra(self, extra: Position) -> Position {
  require @extras.has(extra)

  @anchors[extra.row] else never
}

// The coefficients of a row's anchor. Taking them from those of every sector in the row leaves the
// anchor out of the global checks, and makes no difference to a row that adds up to zero.
pub fn Erasures.base(self, row: Int) -> Pair {
  require 0 <= row < @layout.rows

  if @anchors[row] is some(anchor) { coefficients.of(@layout, anchor) } else { pair.zero }
}

// How a sector counts in the global checks once its row's anchor is left out.
pub fn Erasures.reduced(self, sector: Position) -> Pair {
  require @layout.has(sector)

  coefficients.of(@layout, sector).minus(@base(sector.row))
}

// Whether the row's parity and both global checks are used up.
pub fn Erasures.is_unchecked_row(self, row: Int) -> Bool {
  require 0 <= row < @layout.rows

  @extras.size >= global_check_count and @anchors[row] is not none
}

// The survivors that no equation is left to check.
pub fn Erasures.unchecked(self) -> List<Position> {
  claim @layout.has_all(result)
  claim is_rising(result)
  claim every sector: Position { result.has(sector) == @leaves_unchecked(sector) }

  // This is the usual case, and listing the positions would slow the scrub of a small group.
  if @extras.size < global_check_count { return [] }
  @layout.positions().filter(sector => @is_unchecked_row(sector.row) and not @is_erased(sector))
}

// The rest of this file is for claims. It says what's left to test, for byte `i` of each sector.

pub spec fn Erasures.leaves_unchecked(self, sector: Position) -> Bool {
  @layout.has(sector) and @is_unchecked_row(sector.row) and not @is_erased(sector)
}

pub spec fn Erasures.is_set_of(self, sectors: [Position]) -> Bool {
  every sector: Position { @is_erased(sector) == sectors.has(sector) }
}

// Whether two groups differ in byte `i` only where they're erased.
pub spec fn Erasures.has_same_survivors(self, a: [u8], b: [u8], i: Int) -> Bool {
  every sector: Position {
    if @layout.has(sector) and not @is_erased(sector) {
      byte(@layout, a, sector, i) == byte(@layout, b, sector, i)
    }
  }
}

// What the first `count` rows add to the global checks, with the anchors left out.
pub spec fn Erasures.residue(self, group: [u8], i: Int, count: Int) -> Pair {
  require 0 <= count <= @layout.rows

  if count == 0 { return pair.zero }
  row = count - 1
  @residue(group, i, row)
    .plus(format.reduced_checks(@layout, group, row, @base(row), i, @layout.drives))
}

// Whether some contents of the extras would add this much to the global checks.
pub spec fn Erasures.can_cancel(self, sums: Pair) -> Bool {
  match @extras {
    [] => sums == pair.zero
    [extra] => @reduced(extra).slope() is some(slope) and sums.second == times(slope, sums.first)
    else => true
  }
}

pub spec fn Erasures.fits_at(self, group: [u8], i: Int) -> Bool {
  @can_cancel(@residue(group, i, @layout.rows)) and every row in 0..@layout.rows {
    @anchors[row] is not none or row_sum(@layout, group, row, i, @layout.drives) == 0
  }
}

pub spec fn Erasures.fits(self, group: [u8], start: Int, end: Int) -> Bool {
  every i in start..end { @fits_at(group, i) }
}
