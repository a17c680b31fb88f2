// How a group's sectors and sums follow from the bytes of its buffer.

part of format

pub proof fn sector_is_a_range(layout: Layout, group: [u8], sector: Position) {
  require group.size == layout.group_size(), layout.has(sector)
  claim layout.end(sector) <= group.size
  claim every i in 0..layout.sector_size {
    byte(layout, group, sector, i) == group[layout.offset(sector) + i]
  }
}

pub proof fn one_sector_changed(layout: Layout, a: [u8], b: [u8], changed: Position) {
  require a.size == layout.group_size(), layout.has(changed)
  require is_same_outside(a, b, layout.offset(changed), layout.end(changed))
  claim is_same_except(layout, a, b, [changed])
}

// Whether `bytes` is a copy of this row of the group.
pub spec fn is_row_of(layout: Layout, bytes: [u8], group: [u8], row: Int) -> Bool {
  every sector: Position, i: Int {
    if layout.has(sector) and sector.row == row and 0 <= i < layout.sector_size {
      byte(layout, group, sector, i) == bytes.get(sector.drive * layout.sector_size + i)
    }
  }
}

pub proof fn row_is_a_range(layout: Layout, group: [u8], row: Int) {
  require group.size == layout.group_size(), 0 <= row < layout.rows
  claim is_row_of(layout, group[row * layout.row_size()..(row + 1) * layout.row_size()], group, row)
}

pub proof fn sum_of_copied_row(
  layout: Layout,
  bytes: [u8],
  group: [u8],
  row: Int,
  i: Int,
  count: Int,
) {
  require 0 <= row < layout.rows, 0 <= i < layout.sector_size, 0 <= count <= layout.drives
  require is_row_of(layout, bytes, group, row)
  claim row_sum(layout, bytes, 0, i, count) == row_sum(layout, group, row, i, count)

  if count > 0 { sum_of_copied_row(layout, bytes, group, row, i, count - 1) }
}

pub proof fn sum_of_same_row(layout: Layout, a: [u8], b: [u8], row: Int, i: Int, count: Int) {
  require 0 <= row < layout.rows, 0 <= count <= layout.drives
  require every sector: Position {
    if layout.has(sector) and sector.row == row {
      byte(layout, a, sector, i) == byte(layout, b, sector, i)
    }
  }

  claim row_sum(layout, a, row, i, count) == row_sum(layout, b, row, i, count)

  if count > 0 { sum_of_same_row(layout, a, b, row, i, count - 1) }
}

pub proof fn own_row_gives_back(
  layout: Layout,
  group: [u8],
  before: [u8],
  healthy: [u8],
  lost: Position,
) {
  require layout.has(lost), is_from_own_row(layout, group, before, lost), is_sound(layout, healthy)
  require every sector: Position {
    if layout.has(sector) and sector.row == lost.row and sector != lost {
      is_same_sector(layout, before, healthy, sector)
    }
  }

  claim is_same_sector(layout, group, healthy, lost)

  prove every i in 0..layout.sector_size {
    byte(layout, group, lost, i) == byte(layout, healthy, lost, i)
  } by {
    sum_of_changed_row(layout, before, healthy, lost, i, layout.drives)
  }
}

pub spec fn change_in(layout: Layout, a: [u8], b: [u8], sector: Position, i: Int) -> u8 {
  byte(layout, a, sector, i) ^ byte(layout, b, sector, i)
}

pub proof fn sum_of_changed_row(
  layout: Layout,
  a: [u8],
  b: [u8],
  changed: Position,
  i: Int,
  count: Int,
) {
  spec change = if changed.drive < count { change_in(layout, a, b, changed, i) } else { 0 }

  require layout.has(changed), 0 <= count <= layout.drives
  require every sector: Position {
    if layout.has(sector) and sector.row == changed.row and sector != changed {
      byte(layout, a, sector, i) == byte(layout, b, sector, i)
    }
  }

  claim row_sum(layout, a, changed.row, i, count)
    == row_sum(layout, b, changed.row, i, count) ^ change

  if count > 0 { sum_of_changed_row(layout, a, b, changed, i, count - 1) }
}

// The sectors cover the whole buffer.
pub proof fn same_sectors_are_equal(layout: Layout, a: [u8], b: [u8]) {
  require a.size == layout.group_size(), b.size == a.size, is_same_except(layout, a, b, [])
  claim a == b

  prove every at in 0..a.size { a[at] == b[at] } by {
    (sector, i) = locate(layout, at)
    sector_is_a_range(layout, a, sector)
    sector_is_a_range(layout, b, sector)
    prove byte(layout, a, sector, i) == byte(layout, b, sector, i)
  }
}

// The sector that a byte of the buffer is in, and how far into it.
pub spec fn locate(layout: Layout, at: Int) -> (Position, Int) {
  opaque

  require 0 <= at < layout.group_size()
  claim layout.has(result.0), 0 <= result.1 < layout.sector_size
  claim layout.offset(result.0) + result.1 == at

  in_row = at % layout.row_size()
  (
    Position { row: at / layout.row_size(), drive: in_row / layout.sector_size },
    in_row % layout.sector_size,
  )
}

pub proof fn one_more_piece(data: [u8], piece: [u8], size: Int, count: Int) {
  require count >= 0, data.size == count * size, piece.size == size
  claim every i in 0..size { piece_byte(data + piece, size, count, i) == piece[i] }
  claim every index: Int, i: Int {
    if 0 <= index < count and 0 <= i < size {
      piece_byte(data + piece, size, index, i) == piece_byte(data, size, index, i)
    }
  }
}

pub proof fn stores_one_thing(layout: Layout, group: [u8], a: [u8], b: [u8]) {
  require stores(layout, group, a), stores(layout, group, b)
  claim a == b

  size = layout.sector_size
  prove every at in 0..a.size { a[at] == b[at] } by {
    prove piece_byte(a, size, at / size, at % size) == a[at]
  }
}

pub proof fn locates(layout: Layout, sector: Position, i: Int) {
  require layout.has(sector), 0 <= i < layout.sector_size
  claim layout.offset(sector) + i < layout.group_size()
    and locate(layout, layout.offset(sector) + i) == (sector, i)
}

// The group with `change` added to one sector.
pub spec fn added(layout: Layout, group: [u8], changed: Position, change: [u8]) -> [u8] {
  opaque

  require group.size == layout.group_size(), layout.has(changed), change.size == layout.sector_size
  claim result.size == group.size
  claim every at in 0..group.size {
    result[at] == group[at] ^ (change.get(at - layout.offset(changed)) else 0)
  }

  range_list(0, group.size)
    .map(at => (group.get(at) else 0) ^ (change.get(at - layout.offset(changed)) else 0))
}

pub proof fn adds_to_one_sector(layout: Layout, group: [u8], changed: Position, change: [u8]) {
  spec after = added(layout, group, changed, change)

  require group.size == layout.group_size(), layout.has(changed), change.size == layout.sector_size

  claim is_same_except(layout, after, group, [changed])
  claim every i in 0..layout.sector_size {
    change_in(layout, after, group, changed, i) == change[i]
  }

  prove is_same_outside(after, group, layout.offset(changed), layout.end(changed))
}

// So a base makes no difference to a row that adds up to zero.
pub proof fn base_scales_row_sum(
  layout: Layout,
  group: [u8],
  row: Int,
  base: Pair,
  i: Int,
  count: Int,
) {
  require 0 <= row < layout.rows, 0 <= count <= layout.drives
  claim reduced_checks(layout, group, row, base, i, count)
    == row_checks(layout, group, row, i, count)
      .plus(base.scaled(row_sum(layout, group, row, i, count)))

  if count == 0 { return }

  base_scales_row_sum(layout, group, row, base, i, count - 1)
  own = weights(layout, row, count - 1)
  value = byte(layout, group, Position { row, drive: count - 1 }, i)
  sum = row_sum(layout, group, row, i, count - 1)
  pair.sum_scaled(own, base, value)
  pair.scaled_by_sum(base, sum, value)
  pair.regroups(
    row_checks(layout, group, row, i, count - 1),
    base.scaled(sum),
    own.scaled(value),
    base.scaled(value),
  )
}

pub proof fn sound_is_clean(layout: Layout, group: [u8], lost: [Position]) {
  require is_sound(layout, group)
  claim is_clean(layout, group, lost)

  prove group.size == layout.group_size()
  prove has_survivors_of(layout, group, group, lost)
}

pub proof fn lost_bytes_are_ignored(layout: Layout, a: [u8], b: [u8], lost: [Position]) {
  require is_same_except(layout, a, b, lost), is_clean(layout, b, lost)
  claim is_clean(layout, a, lost)
}

pub proof fn recoverable_is_determined(
  layout: Layout,
  group: [u8],
  lost: [Position],
  sector: Position,
) {
  require is_clean(layout, group, lost), is_recoverable(layout, lost), layout.has(sector)
  claim not is_undetermined(layout, sector, lost)
}
