// How a group's sectors and sums follow from the bytes of its buffer.

part of format

pub proof fn sector_is_a_range(layout: Layout, group: [u8], sector: Position) {
  require group.size == layout.group_size(), layout.has(sector)
  claim layout.end(sector) <= group.size
  claim every i in 0..layout.sector_size {
    byte(layout, group, sector, i) == group[layout.offset(sector) + i]
  }
}

proof fn sectors_are_apart(layout: Layout, a: Position, b: Position) {
  require layout.has(a), layout.has(b), a != b
  claim layout.end(a) <= layout.offset(b) or layout.end(b) <= layout.offset(a)
}

pub proof fn one_sector_changed(layout: Layout, a: [u8], b: [u8], changed: Position) {
  require a.size == layout.group_size(), layout.has(changed)
  require is_same_outside(a, b, layout.offset(changed), layout.end(changed))
  claim is_same_except(layout, a, b, [changed])

  prove every sector: Position {
    if layout.has(sector) and sector != changed { is_same_sector(layout, a, b, sector) }
  } by {
    sectors_are_apart(layout, sector, changed)
    sector_is_a_range(layout, a, sector)
    sector_is_a_range(layout, b, sector)
  }
}

// Whether `bytes` is a copy of this row of the group.
pub spec fn is_row_of(layout: Layout, bytes: [u8], group: [u8], row: Int) -> Bool {
  every sector: Position, i: Int {
    if layout.has(sector) and sector.row == row and 0 <= i < layout.sector_size {
      byte(layout, group, sector, i) == bytes.get(sector.drive * layout.sector_size + i)
    }
  }
}

pub proof fn row_is_a_range(layout: Layout, group: [u8], row: Int) {
  require group.size == layout.group_size(), 0 <= row < layout.rows
  claim is_row_of(layout, group[row * layout.row_size()..(row + 1) * layout.row_size()], group, row)
}

pub proof fn sum_of_copied_row(
  layout: Layout,
  bytes: [u8],
  group: [u8],
  row: Int,
  i: Int,
  count: Int,
) {
  require 0 <= row < layout.rows, 0 <= i < layout.sector_size, 0 <= count <= layout.drives
  require is_row_of(layout, bytes, group, row)
  claim row_sum(layout, bytes, 0, i, count) == row_sum(layout, group, row, i, count)

  if count > 0 {
    sum_of_copied_row(layout, bytes, group, row, i, count - 1)
    unfold byte(layout, bytes, Position { row: 0, drive: count - 1 }, i)
  }
}

pub proof fn sum_of_same_row(layout: Layout, a: [u8], b: [u8], row: Int, i: Int, count: Int) {
  require 0 <= row < layout.rows, 0 <= count <= layout.drives
  require every sector: Position {
    if layout.has(sector) and sector.row == row {
      byte(layout, a, sector, i) == byte(layout, b, sector, i)
    }
  }

  claim row_sum(layout, a, row, i, count) == row_sum(layout, b, row, i, count)

  if count > 0 { sum_of_same_row(layout, a, b, row, i, count - 1) }
}
