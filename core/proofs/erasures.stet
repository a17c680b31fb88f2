// What the verified coefficients mean for a set of erased sectors.

part of erasures

// A proof's own `add`, which is known to return, as the list of extras is short.
pub spec fn Erasures.plus(self, sector: Position) -> Erasures {
  opaque

  require @layout.has(sector), @extras.size < 2 or @anchors[sector.row] is none
  claim result.layout == @layout
  claim every other: Position {
    result.is_erased(other) == (other == sector or @is_erased(other))
  }

  claim result.anchors[sector.row] is not none
  claim @extras.size
    <= result.extras.size
    <= @extras.size + (if @anchors[sector.row] is none { 0 } else { 1 })

  if @is_erased(sector) { return self }
  if @anchors[sector.row] is none {
    return Erasures { ..self, anchors: @anchors.with_item_at(sector.row, sector) }
  }

  Erasures { ..self, extras: @extras + [sector] }
}

// A proof's own constructor, for an anchor in every row and two extras.
pub spec fn Erasures.of_parts(
  layout: Layout,
  anchors: [Position?],
  a: Position,
  b: Position,
) -> Erasures {
  require is_solvable(layout), anchors.size == layout.rows, layout.has(a), layout.has(b), a != b
  require every row, entry in anchors {
    entry is some(anchor)
      and layout.has(anchor)
      and anchor.row == row
      and anchor != a
      and anchor != b
  }

  Erasures { layout, anchors, extras: [a, b] }
}

pub proof fn Erasures.one_per_row_has_no_extras(self, lost: [Position]) {
  require @is_set_of(lost), is_one_per_row(lost)
  claim @extras.is_empty()
}

spec fn Erasures.link(self, extra: Position) -> Link {
  require @extras.has(extra)
  claim result.is_in(@layout), result.difference(@layout) == @reduced(extra)

  Link { row: extra.row, anchor: @anchor_of_extra(extra).drive, extra: extra.drive }
}

pub proof fn Erasures.extra_counts(self, extra: Position) {
  require @extras.has(extra)
  claim @reduced(extra).first != 0

  // This is what the coefficients were verified for.
  prove @link(extra).difference(@layout).first != 0
}

pub proof fn Erasures.extras_are_independent(self) {
  require @extras.size >= 2
  claim pair.determinant(@reduced(@extras[0]), @reduced(@extras[1])) != 0

  prove @link(@extras[0]).can_go_with(@link(@extras[1]))
}

// Whether two groups differ in byte `i` only at the anchors and one other sector.
spec fn Erasures.is_only_change(self, a: [u8], b: [u8], changed: Position, i: Int) -> Bool {
  @layout.has(changed) and every sector: Position {
    if @layout.has(sector) and @anchors[sector.row] != sector and sector != changed {
      byte(@layout, a, sector, i) == byte(@layout, b, sector, i)
    }
  }
}

proof fn Erasures.row_follows(
  self,
  a: [u8],
  b: [u8],
  changed: Position,
  i: Int,
  row: Int,
  count: Int,
) {
  spec change = @reduced(changed).scaled(change_in(@layout, a, b, changed, i))
  spec sums = format.reduced_checks(@layout, b, row, @base(row), i, count)

  require 0 <= row < @layout.rows, 0 <= count <= @layout.drives, @is_only_change(a, b, changed, i)

  claim format.reduced_checks(@layout, a, row, @base(row), i, count)
    == if changed.row == row and changed.drive < count { sums.plus(change) } else { sums }

  if count == 0 { return }
  @row_follows(a, b, changed, i, row, count - 1)

  sector = Position { row, drive: count - 1 }
  (own, value) = (@reduced(sector), byte(@layout, b, sector, i))
  prove own == format.weights(@layout, row, count - 1).minus(@base(row))
  prove own.scaled(byte(@layout, a, sector, i))
      == if sector == changed { own.scaled(value).plus(change) } else { own.scaled(value) } by {
    pair.scaled_by_sum(own, value, change_in(@layout, a, b, sector, i))
    prove byte(@layout, a, sector, i) == value ^ change_in(@layout, a, b, sector, i)
    if @anchors[row] == sector { prove own == pair.zero }
    field.zero_and_one(value)
    field.zero_and_one(byte(@layout, a, sector, i))
  }

  pair.moves_last(
    format.reduced_checks(@layout, b, row, @base(row), i, count - 1),
    own.scaled(value),
    change,
  )
}

// The residue ignores the anchors, and moves by a multiple of any other change.
proof fn Erasures.residue_follows(self, a: [u8], b: [u8], changed: Position, i: Int, rows: Int) {
  spec change = @reduced(changed).scaled(change_in(@layout, a, b, changed, i))
  spec sums = @residue(b, i, rows)

  require 0 <= rows <= @layout.rows, @is_only_change(a, b, changed, i)

  claim @residue(a, i, rows) == if changed.row < rows { sums.plus(change) } else { sums }

  if rows == 0 { return }
  row = rows - 1
  @residue_follows(a, b, changed, i, row)
  @row_follows(a, b, changed, i, row, @layout.drives)
  pair.moves_last(
    @residue(b, i, row),
    format.reduced_checks(@layout, b, row, @base(row), i, @layout.drives),
    change,
  )
}

proof fn Erasures.residue_is_checks(self, group: [u8], i: Int, rows: Int) {
  require 0 <= rows <= @layout.rows, format.has_row_parity(@layout, group, i)
  claim @residue(group, i, rows) == format.global_sums(@layout, group, i, rows)

  if rows == 0 { return }
  @residue_is_checks(group, i, rows - 1)
  format.base_scales_row_sum(@layout, group, rows - 1, @base(rows - 1), i, @layout.drives)
  pair.scaled_by_zero_and_one(@base(rows - 1))
}

proof fn Erasures.adding_moves_residue(self, group: [u8], changed: Position, change: [u8], i: Int) {
  spec after = added(@layout, group, changed, change)

  require group.size == @layout.group_size(),
    @layout.has(changed),
    change.size == @layout.sector_size
  require 0 <= i < @layout.sector_size

  claim @residue(after, i, @layout.rows)
    == @residue(group, i, @layout.rows).plus(@reduced(changed).scaled(change[i]))

  format.adds_to_one_sector(@layout, group, changed, change)
  @residue_follows(after, group, changed, i, @layout.rows)
}
