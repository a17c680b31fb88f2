// What a repair does within one row.

part of solver

pub proof fn Solver.one_more_placed(self, group: [u8], sector: Position, i: Int, index: Int) {
  spec earlier = @repaired(group, sector, i, index)
  spec value = @solved(group, index, i)

  require @layout.has(sector), 0 <= index < @extras.size

  claim @repaired(group, sector, i, index + 1)
    == if sector == @extras[index] {
      value
    } else if sector == @anchor_of_extra(@extras[index]) {
      earlier ^ value
    } else {
      earlier
    }

  @extras_differ()  // An importer needs this step (RELEASING.md, rule 5).
}

proof fn Solver.extras_differ(self) {
  claim @extras.size == 1 or (@extras.size == 2 and @extras[0] != @extras[1])
}

// A sector's byte if it's among a row's first `count`, and otherwise 0.
spec fn Solver.byte_among(
  self,
  group: [u8],
  wanted: Position?,
  row: Int,
  i: Int,
  count: Int,
) -> u8 {
  if wanted is some(sector) and sector.row == row and sector.drive < count {
    byte(@layout, group, sector, i)
  } else {
    0
  }
}

spec fn Solver.extras_among(self, group: [u8], row: Int, i: Int, count: Int) -> Pair {
  Pair {
    first: @byte_among(group, @extras.get(0), row, i, count),
    second: @byte_among(group, @extras.get(1), row, i, count),
  }
}

// The XOR of the anchor and the extras among a row's first `count` sectors.
spec fn Solver.lost_among(self, group: [u8], row: Int, i: Int, count: Int) -> u8 {
  opaque

  require 0 <= row < @layout.rows

  extras = @extras_among(group, row, i, count)
  @byte_among(group, @anchors[row], row, i, count) ^ extras.first ^ extras.second
}

proof fn Solver.one_more_lost(self, group: [u8], sector: Position, i: Int) {
  spec earlier = @lost_among(group, sector.row, i, sector.drive)

  require @layout.has(sector)

  claim @lost_among(group, sector.row, i, sector.drive + 1)
    == if @is_erased(sector) { earlier ^ byte(@layout, group, sector, i) } else { earlier }

  (row, count) = (sector.row, sector.drive)
  extras = @extras_among(group, row, i, count)
  xor_moves_last(
    @byte_among(group, @anchors[row], row, i, count),
    extras.first,
    extras.second,
    byte(@layout, group, sector, i),
  )
}

proof fn xor_moves_last(a: u8, b: u8, c: u8, x: u8) {
  claim x ^ b ^ c == b ^ c ^ x and a ^ x ^ c == a ^ c ^ x
  claim x ^ b == b ^ x and x ^ c == c ^ x
}

// A row is made of its survivors, its anchor and its extras.
proof fn Solver.row_splits(self, group: [u8], before: [u8], row: Int, i: Int, count: Int) {
  require 0 <= row < @layout.rows, 0 <= count <= @layout.drives
  require @has_same_survivors(group, before, i)
  claim row_sum(@layout, group, row, i, count)
    == @row_parity(before, row, i, count) ^ @lost_among(group, row, i, count)

  if count > 0 {
    @row_splits(group, before, row, i, count - 1)
    @one_more_lost(group, Position { row, drive: count - 1 }, i)
  }
}

pub proof fn Solver.the_rest_is_kept(self, group: [u8], before: [u8], unwanted: [Position]) {
  require @is_repaired(group, before, unwanted, @extras.size)
  claim every sector: Position {
    if @layout.has(sector) and (unwanted.has(sector) or not @is_erased(sector)) {
      format.is_same_sector(@layout, group, before, sector)
    }
  }
}

pub proof fn Solver.only_loss_is_from_own_row(
  self,
  group: [u8],
  before: [u8],
  unwanted: [Position],
  sector: Position,
) {
  require @is_repaired(group, before, unwanted, @extras.size), not unwanted.has(sector)
  require @is_erased(sector),
    every other: Position {
      if @is_erased(other) and other.row == sector.row { other == sector }
    }

  claim format.is_from_own_row(@layout, group, before, sector)

  prove every extra in @extras { extra.row != sector.row } by {
    prove @is_erased(extra), @is_erased(@anchor_of_extra(extra))
  }

  prove every i in 0..@layout.sector_size {
    byte(@layout, group, sector, i) == format.rest_of_row(@layout, before, sector, i)
  } by {
    unfold @repaired(before, sector, i, @extras.size)
    @row_splits(before, before, sector.row, i, @layout.drives)
  }
}
