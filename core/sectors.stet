// The ways to change one sector of a group. Each is proved to leave the others alone.

import ./field { times }
import ./format { byte, is_from_own_row, is_same_except, rest_of_row }
import ./kernels
import ./layout { Layout, Position }

pub fn write(layout: Layout, edit group: [u8], sector: Position, contents: [u8]) {
  require group.size == layout.group_size(), layout.has(sector), contents.size == layout.sector_size
  claim is_same_except(layout, group, old group, [sector])
  claim every i in 0..layout.sector_size { byte(layout, group, sector, i) == contents[i] }

  group[layout.offset(sector)..layout.end(sector)].copy_from(contents)
  proof format.one_sector_changed(layout, group, old group, sector)
  proof format.sector_is_a_range(layout, group, sector)
}

pub fn add(layout: Layout, edit group: [u8], sector: Position, change: [u8]) {
  require group.size == layout.group_size(), layout.has(sector), change.size == layout.sector_size
  claim is_same_except(layout, group, old group, [sector])
  claim every i in 0..layout.sector_size {
    byte(layout, group, sector, i) == byte(layout, old group, sector, i) ^ change[i]
  }

  proof format.sector_is_a_range(layout, group, sector)
  kernels.add(edit group[layout.offset(sector)..layout.end(sector)], change)
  proof format.one_sector_changed(layout, group, old group, sector)
  proof format.sector_is_a_range(layout, group, sector)
}

pub fn add_multiple(layout: Layout, edit group: [u8], sector: Position, change: [u8], factor: u8) {
  require group.size == layout.group_size(), layout.has(sector), change.size == layout.sector_size
  claim is_same_except(layout, group, old group, [sector])
  claim every i in 0..layout.sector_size {
    byte(layout, group, sector, i) == byte(layout, old group, sector, i) ^ times(factor, change[i])
  }

  proof format.sector_is_a_range(layout, group, sector)
  kernels.add_multiple(edit group[layout.offset(sector)..layout.end(sector)], change, factor)
  proof format.one_sector_changed(layout, group, old group, sector)
  proof format.sector_is_a_range(layout, group, sector)
}

// Sets a sector to the XOR of the rest of its row.
pub fn restore(layout: Layout, edit group: [u8], sector: Position) {
  require group.size == layout.group_size(), layout.has(sector)
  claim is_same_except(layout, group, old group, [sector])
  claim is_from_own_row(layout, group, old group, sector)

  (start, end) = (sector.row * layout.row_size(), (sector.row + 1) * layout.row_size())
  spec row = group[start..end]
  proof format.row_is_a_range(layout, group, sector.row)
  kernels.restore_parity(layout, edit group[start..end], sector.drive)
  proof format.one_sector_changed(layout, group, old group, sector)
  proof format.sector_is_a_range(layout, group, sector)
  prove every i in 0..layout.sector_size {
    byte(layout, group, sector, i) == rest_of_row(layout, old group, sector, i)
  } by {
    format.sum_of_copied_row(layout, row, old group, sector.row, i, layout.drives)
    unfold byte(layout, row, Position { ..sector, row: 0 }, i)
    prove group[start..end].get(sector.drive * layout.sector_size + i)
      == rest_of_row(layout, row, Position { ..sector, row: 0 }, i)
  }
}
