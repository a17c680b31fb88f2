// Why the solver's sums give back what was lost. Start at `checks_show_error`.

part of solver

// How far the extras in `group` are from the solver's answer for `before`, counting only a row's
// first `count` sectors.
spec fn Solver.row_error(self, group: [u8], before: [u8], row: Int, i: Int, count: Int) -> Pair {
  opaque

  require 0 <= row < @layout.rows, 0 <= count <= @layout.drives

  @row_share(before, row, i, count).minus(@extras_among(group, row, i, count))
}

// What a sector's byte is multiplied by in that error.
spec fn Solver.role(self, sector: Position) -> Pair {
  opaque

  require @layout.has(sector)

  if not @is_erased(sector) { return @factors_of(sector) }
  Pair {
    first: if @extras.get(0) == sector { 1 } else { 0 },
    second: if @extras.get(1) == sector { 1 } else { 0 },
  }
}

proof fn Solver.role_matches_weights(self, sector: Position) {
  require @layout.has(sector)
  claim @mix(@role(sector))
    == format.weights(@layout, sector.row, sector.drive).minus(@base(sector.row))

  pair.simple_mixes(@columns().0, @columns().1)
  unfold @role(sector)
  prove @mix(@role(sector)) == @reduced(sector)
}

proof fn Solver.one_more_in_error(self, group: [u8], before: [u8], sector: Position, i: Int) {
  spec earlier = @row_error(group, before, sector.row, i, sector.drive)
  spec value = byte(@layout, group, sector, i)

  require @layout.has(sector), @has_same_survivors(group, before, i)

  claim @row_error(group, before, sector.row, i, sector.drive + 1)
    == earlier.plus(@role(sector).scaled(value))

  (row, count, added) = (sector.row, sector.drive, @role(sector).scaled(value))
  (share, extras) = (@row_share(before, row, i, count), @extras_among(group, row, i, count))
  unfold @role(sector)
  field.zero_and_one(value)

  // An importer needs these steps (RELEASING.md, rule 5).
  @extras_differ()
  if @is_erased(sector) {
    prove @row_share(before, row, i, count + 1) == share
    prove @extras_among(group, row, i, count + 1) == extras.plus(added)
  } else {
    prove @row_share(before, row, i, count + 1) == share.plus(added)
    prove @extras_among(group, row, i, count + 1) == extras
  }

  pair.regroups(share, extras, added, pair.zero)
}

proof fn Solver.one_more_in_checks(
  self,
  error: Pair,
  role: Pair,
  own: Pair,
  anchor: Pair,
  sum: u8,
  value: u8,
) {
  require @mix(role) == own.minus(anchor)
  claim @mix(error).plus(anchor.scaled(sum)).plus(own.scaled(value))
    == @mix(error.plus(role.scaled(value))).plus(anchor.scaled(sum ^ value))

  (a, b) = @columns()
  prove own == @mix(role).plus(anchor)
  pair.mixes_add(a, b, error, role.scaled(value))
  pair.mixes_scale(a, b, role, value)
  pair.sum_scaled(@mix(role), anchor, value)
  pair.scaled_by_sum(anchor, sum, value)
  pair.regroups(@mix(error), anchor.scaled(sum), @mix(role).scaled(value), anchor.scaled(value))
}

proof fn Solver.row_checks_show_error(
  self,
  group: [u8],
  before: [u8],
  row: Int,
  i: Int,
  count: Int,
) {
  require 0 <= row < @layout.rows, 0 <= count <= @layout.drives
  require @has_same_survivors(group, before, i)
  claim format.row_checks(@layout, group, row, i, count)
    == @mix(@row_error(group, before, row, i, count))
      .plus(@base(row).scaled(row_sum(@layout, group, row, i, count)))

  if count == 0 {
    prove @row_error(group, before, row, i, count) == pair.zero
    pair.simple_mixes(@columns().0, @columns().1)
    return
  }

  sector = Position { row, drive: count - 1 }
  @row_checks_show_error(group, before, row, i, count - 1)
  @one_more_in_error(group, before, sector, i)
  @role_matches_weights(sector)
  @one_more_in_checks(
    @row_error(group, before, row, i, count - 1),
    @role(sector),
    format.weights(@layout, row, count - 1),
    @base(row),
    row_sum(@layout, group, row, i, count - 1),
    byte(@layout, group, sector, i),
  )
}

// The bytes of the extras that are in the first `rows` rows.
spec fn Solver.extras_above(self, group: [u8], i: Int, rows: Int) -> Pair {
  Pair {
    first: if @extras[0].row < rows { byte(@layout, group, @extras[0], i) } else { 0 },
    second: if @extras.get(1) is some(extra) and extra.row < rows {
      byte(@layout, group, extra, i)
    } else {
      0
    },
  }
}

spec fn Solver.error(self, group: [u8], before: [u8], i: Int, rows: Int) -> Pair {
  opaque

  require 0 <= rows <= @layout.rows

  @shares(before, i, rows).minus(@extras_above(group, i, rows))
}

proof fn Solver.errors_add_up(self, group: [u8], before: [u8], i: Int, row: Int) {
  require 0 <= row < @layout.rows
  claim @error(group, before, i, row + 1)
    == @error(group, before, i, row).plus(@row_error(group, before, row, i, @layout.drives))

  (above, among) = (@extras_above(group, i, row), @extras_among(group, row, i, @layout.drives))
  prove @extras_above(group, i, row + 1) == above.plus(among)
  pair.regroups(@shares(before, i, row), above, @row_share(before, row, i, @layout.drives), among)
}

// The heart of the proof. Once every row adds up to zero, the global checks measure how far the
// extras are from the solver's answer. So each is zero exactly when the other is.
proof fn Solver.checks_show_error(self, group: [u8], before: [u8], i: Int, rows: Int) {
  require 0 <= rows <= @layout.rows
  require @has_same_survivors(group, before, i), format.has_row_parity(@layout, group, i)
  claim format.global_sums(@layout, group, i, rows) == @mix(@error(group, before, i, rows))

  (a, b) = @columns()
  if rows == 0 {
    prove @error(group, before, i, rows) == pair.zero
    return
  }

  row = rows - 1
  @checks_show_error(group, before, i, row)
  @row_checks_show_error(group, before, row, i, @layout.drives)
  @errors_add_up(group, before, i, row)
  pair.scaled_by_zero_and_one(@base(row))
  pair.mixes_add(
    a,
    b,
    @error(group, before, i, row),
    @row_error(group, before, row, i, @layout.drives),
  )
}

proof fn Solver.byte_is_recovered(self, healthy: [u8], before: [u8], sector: Position, i: Int) {
  require @layout.has(sector),
    @has_same_survivors(healthy, before, i),
    format.is_sound_at(@layout, healthy, i)
  claim @repaired(before, sector, i, @extras.size) == byte(@layout, healthy, sector, i)

  prove @error(healthy, before, i, @layout.rows) == pair.zero by {
    @checks_show_error(healthy, before, i, @layout.rows)
    pair.only_zero_mixes_to_zero(
      @columns().0,
      @columns().1,
      @error(healthy, before, i, @layout.rows),
    )
  }

  pair.no_difference(@shares(before, i, @layout.rows), @extras_above(healthy, i, @layout.rows))
  if @anchors[sector.row] == sector { @anchor_decides_row(healthy, before, sector, i) }
}

// If the extras are the solver's answer, a row adds up to zero exactly when its anchor is too.
proof fn Solver.anchor_decides_row(self, group: [u8], before: [u8], anchor: Position, i: Int) {
  require @layout.has(anchor), @anchors[anchor.row] == anchor, @has_same_survivors(group, before, i)
  require @shares(before, i, @layout.rows) == @extras_above(group, i, @layout.rows)
  claim row_sum(@layout, group, anchor.row, i, @layout.drives)
    == byte(@layout, group, anchor, i) ^ @repaired(before, anchor, i, @extras.size)

  (row, count) = (anchor.row, @layout.drives)
  @row_splits(group, before, row, i, count)
  extras = @extras_among(group, row, i, count)
  xor_moves_first(
    @row_parity(before, row, i, count),
    extras.first,
    extras.second,
    byte(@layout, group, anchor, i),
  )
}

proof fn xor_moves_first(a: u8, b: u8, c: u8, x: u8) { claim a ^ (x ^ b ^ c) == x ^ (a ^ b ^ c) }

pub proof fn Solver.recovers(self, group: [u8], before: [u8], unwanted: [Position], healthy: [u8]) {
  require @is_repaired(group, before, unwanted, @extras.size), format.is_sound(@layout, healthy)
  require every i in 0..@layout.sector_size { @has_same_survivors(healthy, before, i) }
  claim format.is_same_except(@layout, group, healthy, unwanted)

  prove every sector: Position, i: Int {
    if @layout.has(sector) and not unwanted.has(sector) and 0 <= i < @layout.sector_size {
      byte(@layout, group, sector, i) == byte(@layout, healthy, sector, i)
    }
  } by {
    @byte_is_recovered(healthy, before, sector, i)
  }
}

// Whether there's a lost sector for every equation, as there is in encoding.
pub spec fn Solver.uses_every_equation(self) -> Bool {
  @extras.size == 2 and every row in 0..@layout.rows { @anchors[row] is not none }
}

proof fn Solver.byte_is_encoded(self, group: [u8], before: [u8], i: Int) {
  require @uses_every_equation()
  require every sector: Position {
    if @layout.has(sector) {
      byte(@layout, group, sector, i) == @repaired(before, sector, i, 2)
    }
  }

  claim format.is_sound_at(@layout, group, i)

  prove @has_same_survivors(group, before, i)
  prove @shares(before, i, @layout.rows) == @extras_above(group, i, @layout.rows)
  prove every row in 0..@layout.rows { row_sum(@layout, group, row, i, @layout.drives) == 0 } by {
    @anchor_decides_row(group, before, @anchors[row] else never, i)
  }

  prove @error(group, before, i, @layout.rows) == pair.zero

  @checks_show_error(group, before, i, @layout.rows)
  pair.simple_mixes(@columns().0, @columns().1)
}

pub proof fn Solver.encodes(self, group: [u8], before: [u8]) {
  require @uses_every_equation(),
    group.size == @layout.group_size(),
    @is_repaired(group, before, [], 2)
  claim format.is_sound(@layout, group)

  prove every i in 0..@layout.sector_size { format.is_sound_at(@layout, group, i) } by {
    @byte_is_encoded(group, before, i)
  }
}

pub proof fn Solver.checks_use_every_equation(self) {
  require @extras.size == 2,
    every sector: Position { @is_erased(sector) == @layout.is_check(sector) }
  claim @uses_every_equation()

  prove every row in 0..@layout.rows { @anchors[row] is not none } by {
    prove @is_erased(Position { row, drive: @layout.drives - 1 })
  }
}
