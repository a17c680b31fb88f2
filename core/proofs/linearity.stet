// If one survivor changes, each rebuilt sector changes by a fixed multiple of that. Updates rest on
// this.

part of solver

pub spec fn Solver.is_only_changed_survivor(
  self,
  a: [u8],
  b: [u8],
  changed: Position,
  i: Int,
) -> Bool {
  @layout.has(changed) and not @is_erased(changed) and every sector: Position {
    if @layout.has(sector) and not @is_erased(sector) and sector != changed {
      byte(@layout, a, sector, i) == byte(@layout, b, sector, i)
    }
  }
}

// The change, if it's in one of a row's first `count` sectors.
spec fn Solver.change_among(
  self,
  a: [u8],
  b: [u8],
  changed: Position,
  i: Int,
  row: Int,
  count: Int,
) -> u8 {
  opaque

  if changed.row == row and changed.drive < count {
    format.change_in(@layout, a, b, changed, i)
  } else {
    0
  }
}

proof fn Solver.one_more_changed(
  self,
  a: [u8],
  b: [u8],
  changed: Position,
  i: Int,
  sector: Position,
) {
  spec earlier = @change_among(a, b, changed, i, sector.row, sector.drive)
  spec own = format.change_in(@layout, a, b, sector, i)

  require @layout.has(sector), @is_only_changed_survivor(a, b, changed, i)

  claim @change_among(a, b, changed, i, sector.row, sector.drive + 1)
    == if @is_erased(sector) { earlier } else { earlier ^ own }
  claim byte(@layout, a, sector, i) == byte(@layout, b, sector, i) ^ own
}

proof fn Solver.row_sums_follow(
  self,
  a: [u8],
  b: [u8],
  changed: Position,
  i: Int,
  row: Int,
  count: Int,
) {
  spec change = @change_among(a, b, changed, i, row, count)

  require 0 <= row < @layout.rows,
    0 <= count <= @layout.drives,
    @is_only_changed_survivor(a, b, changed, i)

  claim @row_parity(a, row, i, count) == @row_parity(b, row, i, count) ^ change
  claim @row_share(a, row, i, count)
    == @row_share(b, row, i, count).plus(@factors_of(changed).scaled(change))

  factors = @factors_of(changed)
  pair.scaled_by_zero_and_one(factors)
  if count == 0 { return }

  sector = Position { row, drive: count - 1 }
  @row_sums_follow(a, b, changed, i, row, count - 1)
  @one_more_changed(a, b, changed, i, sector)
  if @is_erased(sector) { return }

  earlier = @change_among(a, b, changed, i, row, count - 1)
  (value, own) = (byte(@layout, b, sector, i), format.change_in(@layout, a, b, sector, i))
  field.regroups(@row_parity(b, row, i, count - 1), earlier, value, own)

  pair.scaled_by_zero_and_one(@factors_of(sector))
  prove @factors_of(sector).scaled(own) == factors.scaled(own)
  pair.scaled_by_sum(@factors_of(sector), value, own)
  pair.regroups(
    @row_share(b, row, i, count - 1),
    factors.scaled(earlier),
    @factors_of(sector).scaled(value),
    factors.scaled(own),
  )
}

proof fn Solver.shares_follow(self, a: [u8], b: [u8], changed: Position, i: Int, rows: Int) {
  spec change = @factors_of(changed).scaled(format.change_in(@layout, a, b, changed, i))
  spec shares = @shares(b, i, rows)

  require 0 <= rows <= @layout.rows, @is_only_changed_survivor(a, b, changed, i)

  claim @shares(a, i, rows) == if changed.row < rows { shares.plus(change) } else { shares }

  if rows == 0 { return }
  @shares_follow(a, b, changed, i, rows - 1)
  @row_sums_follow(a, b, changed, i, rows - 1, @layout.drives)
  unfold @change_among(a, b, changed, i, rows - 1, @layout.drives)
  pair.scaled_by_zero_and_one(@factors_of(changed))
  pair.moves_last(@shares(b, i, rows - 1), @row_share(b, rows - 1, i, @layout.drives), change)
}

proof fn Solver.repair_follows(
  self,
  a: [u8],
  b: [u8],
  changed: Position,
  i: Int,
  sector: Position,
  placed: Int,
) {
  spec change = format.change_in(@layout, a, b, changed, i)

  require @is_only_changed_survivor(a, b, changed, i),
    @is_erased(sector),
    0 <= placed <= @extras.size
  require not @extras[placed..].has(sector)

  claim @repaired(a, sector, i, placed)
    == @repaired(b, sector, i, placed) ^ field.times(@effect(changed, sector, placed), change)

  field.zero_and_one(change)
  if placed == 0 {
    @row_sums_follow(a, b, changed, i, sector.row, @layout.drives)
    return
  }

  index = placed - 1
  factor = if index == 0 { @factors_of(changed).first } else { @factors_of(changed).second }
  prove @solved(a, index, i) == @solved(b, index, i) ^ field.times(factor, change) by {
    @shares_follow(a, b, changed, i, @layout.rows)
  }

  @one_more_placed(a, sector, i, index)
  @one_more_placed(b, sector, i, index)
  if sector == @extras[index] {
    prove @effect(changed, sector, index) == 0
    return
  }

  @repair_follows(a, b, changed, i, sector, index)
  field.distributes(@effect(changed, sector, index), factor, change)
  field.regroups(
    @repaired(b, sector, i, index),
    field.times(@effect(changed, sector, index), change),
    @solved(b, index, i),
    field.times(factor, change),
  )
}

// If `before` is sound and one survivor then changes, this is what a repair would write.
proof fn Solver.patched_is_repaired(
  self,
  after: [u8],
  before: [u8],
  changed: Position,
  i: Int,
  sector: Position,
) {
  require @is_only_changed_survivor(after, before, changed, i),
    @is_erased(sector),
    format.is_sound_at(@layout, before, i)
  claim @repaired(after, sector, i, @extras.size) == @patched(after, before, changed, sector, i)

  @repair_follows(after, before, changed, i, sector, @extras.size)
  @byte_is_recovered(before, before, sector, i)
}

// A sector's byte in `before`, plus the effect on it of the change to one survivor.
pub spec fn Solver.patched(
  self,
  after: [u8],
  before: [u8],
  changed: Position,
  sector: Position,
  i: Int,
) -> u8 {
  require @layout.has(changed)

  change = format.change_in(@layout, after, before, changed, i)
  byte(@layout, before, sector, i) ^ field.times(@effect(changed, sector, @extras.size), change)
}

// Whether every sector but the changed one has been patched. Most are patched by 0.
pub spec fn Solver.is_patched(self, after: [u8], before: [u8], changed: Position) -> Bool {
  require @layout.has(changed)

  every sector: Position, i: Int {
    if @layout.has(sector) and sector != changed and 0 <= i < @layout.sector_size {
      byte(@layout, after, sector, i) == @patched(after, before, changed, sector, i)
    }
  }
}

proof fn Solver.survivor_is_not_patched(
  self,
  after: [u8],
  before: [u8],
  changed: Position,
  sector: Position,
  i: Int,
) {
  require @layout.has(changed), @layout.has(sector), not @is_erased(sector)
  claim @patched(after, before, changed, sector, i) == byte(@layout, before, sector, i)

  unfold @effect(changed, sector, @extras.size) 3
  field.zero_and_one(format.change_in(@layout, after, before, changed, i))
}

pub proof fn Solver.patching_keeps_sound(self, after: [u8], before: [u8], changed: Position) {
  require @uses_every_equation(), @layout.has(changed), not @is_erased(changed)
  require after.size == @layout.group_size(),
    @is_patched(after, before, changed),
    format.is_sound(@layout, before)
  claim format.is_sound(@layout, after)

  prove every sector: Position, i: Int {
    if @layout.has(sector)
        and not @is_erased(sector)
        and sector != changed
        and 0 <= i < @layout.sector_size {
      byte(@layout, after, sector, i) == byte(@layout, before, sector, i)
    }
  } by {
    @survivor_is_not_patched(after, before, changed, sector, i)
  }

  prove every sector: Position, i: Int {
    if @layout.has(sector) and 0 <= i < @layout.sector_size {
      byte(@layout, after, sector, i) == @repaired(after, sector, i, 2)
    }
  } by {
    if @is_erased(sector) { @patched_is_repaired(after, before, changed, i, sector) }
  }

  @encodes(after, after)
}

pub proof fn Solver.sound_is_patched(self, after: [u8], before: [u8], changed: Position) {
  require @layout.has(changed), format.is_sound(@layout, after), format.is_sound(@layout, before)
  require every i in 0..@layout.sector_size { @is_only_changed_survivor(after, before, changed, i) }
  claim @is_patched(after, before, changed)

  prove every sector: Position, i: Int {
    if @layout.has(sector) and sector != changed and 0 <= i < @layout.sector_size {
      byte(@layout, after, sector, i) == @patched(after, before, changed, sector, i)
    }
  } by {
    if @is_erased(sector) {
      @patched_is_repaired(after, before, changed, i, sector)
      @byte_is_recovered(after, after, sector, i)
    } else {
      @survivor_is_not_patched(after, before, changed, sector, i)
    }
  }
}
