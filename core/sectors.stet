// The ways to read and change a group's sectors. Each change is proved to leave the others alone.

import ./field { times }
import ./format { byte, holds_in_order, is_from_own_row, is_same_except, rest_of_row }
import ./kernels/buffers
import ./kernels/restoring
import ./layout { Layout, Position, is_rising }

pub fn write(layout: Layout, edit group: [u8], sector: Position, contents: [u8]) {
  require group.size == layout.group_size(), layout.has(sector), contents.size == layout.sector_size
  claim is_same_except(layout, group, old group, [sector])
  claim every i in 0..layout.sector_size { byte(layout, group, sector, i) == contents[i] }

  group[layout.offset(sector)..layout.end(sector)].copy_from(contents)
  proof format.one_sector_changed(layout, group, old group, sector)
}

pub fn add(layout: Layout, edit group: [u8], sector: Position, change: [u8]) {
  require group.size == layout.group_size(), layout.has(sector), change.size == layout.sector_size
  claim is_same_except(layout, group, old group, [sector])
  claim every i in 0..layout.sector_size {
    byte(layout, group, sector, i) == byte(layout, old group, sector, i) ^ change[i]
  }

  buffers.add(edit group[layout.offset(sector)..layout.end(sector)], change)
  proof format.one_sector_changed(layout, group, old group, sector)
}

pub fn add_multiple(layout: Layout, edit group: [u8], sector: Position, change: [u8], factor: u8) {
  require group.size == layout.group_size(), layout.has(sector), change.size == layout.sector_size
  claim is_same_except(layout, group, old group, [sector])
  claim every i in 0..layout.sector_size {
    byte(layout, group, sector, i) == byte(layout, old group, sector, i) ^ times(factor, change[i])
  }

  buffers.add_multiple(edit group[layout.offset(sector)..layout.end(sector)], change, factor)
  proof format.one_sector_changed(layout, group, old group, sector)
}

// Sets a sector to the XOR of the rest of its row.
pub fn restore(layout: Layout, edit group: [u8], sector: Position) {
  require group.size == layout.group_size(), layout.has(sector)
  claim is_same_except(layout, group, old group, [sector])
  claim is_from_own_row(layout, group, old group, sector)

  (start, end) = (sector.row * layout.row_size(), (sector.row + 1) * layout.row_size())
  restoring.restore_parity(layout, edit group[start..end], sector.drive)
  proof row_was_restored(layout, group, old group, sector)
}

// What the kernel does to a row's bytes, in terms of the whole group.
pub proof fn row_was_restored(layout: Layout, group: [u8], before: [u8], sector: Position) {
  spec start = sector.row * layout.row_size()
  spec end = (sector.row + 1) * layout.row_size()

  require group.size == layout.group_size(), layout.has(sector)
  require format.is_same_outside(group, before, start, end)
  require restoring.is_restored(
    layout,
    group[start..end],
    before[start..end],
    sector.drive,
    layout.sector_size,
  )

  claim is_same_except(layout, group, before, [sector])
  claim is_from_own_row(layout, group, before, sector)

  row = before[start..end]
  prove every i in 0..layout.sector_size {
    byte(layout, group, sector, i) == rest_of_row(layout, before, sector, i)
  } by {
    format.sum_of_copied_row(layout, row, before, sector.row, i, layout.drives)
  }
}

// Fills these sectors with the data, one after another.
pub fn write_each(layout: Layout, edit group: [u8], targets: [Position], data: [u8]) {
  require group.size == layout.group_size(), data.size == targets.size * layout.sector_size
  require layout.has_all(targets)
  proved require is_rising(targets)
  claim holds_in_order(layout, group, targets, data, targets.size)
  claim is_same_except(layout, group, old group, targets)

  size = layout.sector_size
  for done, sector in targets {
    invariant holds_in_order(layout, group, targets, data, done)

    write(layout, edit group, sector, data[done * size..(done + 1) * size])
  }
}

pub fn read_each(layout: Layout, group: [u8], sources: [Position]) -> List<u8> {
  require group.size == layout.group_size(), sources.size * layout.sector_size <= group.size
  require layout.has_all(sources)
  claim result.size == sources.size * layout.sector_size
  claim holds_in_order(layout, group, sources, result, sources.size)

  size = layout.sector_size
  var data = List<u8>()
  data.reserve(sources.size * size)
  for done, sector in sources {
    invariant data.size == done * size, holds_in_order(layout, group, sources, data, done)

    contents = group[layout.offset(sector)..layout.end(sector)]
    proof format.sector_is_a_range(layout, group, sector)
    proof format.one_more_piece(data, contents, size, done)
    data.extend(contents)
  }

  data
}
