// The stored format, as README.md gives it, for claims to use. None of this is built.

part proofs/format

import ./field { times }
import ./layout { Layout, Position }
import ./pair { Pair }

// The number of drives, rounded up to a power of two.
pub spec fn width(drives: Int) -> Int {
  match drives {
    2 => 2
    3..=4 => 4
    5..=8 => 8
    9..=16 => 16
    17..=32 => 32
    33..=64 => 64
    65..=128 => 128
    else => 256
  }
}

// What a sector is multiplied by in each global check.
pub spec fn weights(layout: Layout, row: Int, drive: Int) -> Pair {
  opaque

  (j, k) = (u8.wrap(drive), u8.wrap(row * width(layout.drives) + drive))
  Pair { first: j, second: times(j, k) }
}

// Byte `i` of a sector. A buffer that has just one row is read as row 0.
pub spec fn byte(layout: Layout, group: [u8], sector: Position, i: Int) -> u8 {
  opaque

  group.get(sector.row * layout.row_size() + sector.drive * layout.sector_size + i) else 0
}

// The XOR of byte `i` of a row's first `count` sectors.
pub spec fn row_sum(layout: Layout, group: [u8], row: Int, i: Int, count: Int) -> u8 {
  require 0 <= row < layout.rows, 0 <= count <= layout.drives

  if count == 0 { return 0 }
  row_sum(layout, group, row, i, count - 1)
    ^ byte(layout, group, Position { row, drive: count - 1 }, i)
}

// The XOR of byte `i` of the other sectors in this one's row. Its own is in it twice, and so
// cancels out.
pub spec fn rest_of_row(layout: Layout, group: [u8], sector: Position, i: Int) -> u8 {
  require layout.has(sector)

  row_sum(layout, group, sector.row, i, layout.drives) ^ byte(layout, group, sector, i)
}

// Whether two buffers differ at most in the bytes from `start` to `end`.
pub spec fn is_same_outside(a: [u8], b: [u8], start: Int, end: Int) -> Bool {
  a.size == b.size and every at in 0..a.size { start <= at < end or a[at] == b[at] }
}

pub spec fn is_same_sector(layout: Layout, a: [u8], b: [u8], sector: Position) -> Bool {
  every i in 0..layout.sector_size { byte(layout, a, sector, i) == byte(layout, b, sector, i) }
}

pub spec fn is_same_in(layout: Layout, a: [u8], b: [u8], sectors: [Position]) -> Bool {
  every sector in sectors { is_same_sector(layout, a, b, sector) }
}

// Whether two groups differ at most in these sectors.
pub spec fn is_same_except(layout: Layout, a: [u8], b: [u8], sectors: [Position]) -> Bool {
  every sector: Position {
    if layout.has(sector) and not sectors.has(sector) { is_same_sector(layout, a, b, sector) }
  }
}

// Whether a sector now holds the XOR of what the rest of its row held before.
pub spec fn is_from_own_row(layout: Layout, group: [u8], before: [u8], sector: Position) -> Bool {
  opaque

  require layout.has(sector)

  every i in 0..layout.sector_size {
    byte(layout, group, sector, i) == rest_of_row(layout, before, sector, i)
  }
}

// What byte `i` of a row's first `count` sectors adds to the two global checks.
pub spec fn row_checks(layout: Layout, group: [u8], row: Int, i: Int, count: Int) -> Pair {
  require 0 <= row < layout.rows, 0 <= count <= layout.drives

  if count == 0 { return pair.zero }
  value = byte(layout, group, Position { row, drive: count - 1 }, i)
  row_checks(layout, group, row, i, count - 1).plus(weights(layout, row, count - 1).scaled(value))
}

// The same, if `base` is first taken from each sector's weights.
pub spec fn reduced_checks(
  layout: Layout,
  group: [u8],
  row: Int,
  base: Pair,
  i: Int,
  count: Int,
) -> Pair {
  require 0 <= row < layout.rows, 0 <= count <= layout.drives

  if count == 0 { return pair.zero }
  value = byte(layout, group, Position { row, drive: count - 1 }, i)
  reduced_checks(layout, group, row, base, i, count - 1)
    .plus(weights(layout, row, count - 1).minus(base).scaled(value))
}

// What the first `count` rows add to the global checks.
pub spec fn global_sums(layout: Layout, group: [u8], i: Int, count: Int) -> Pair {
  require 0 <= count <= layout.rows

  if count == 0 { return pair.zero }
  global_sums(layout, group, i, count - 1)
    .plus(row_checks(layout, group, count - 1, i, layout.drives))
}

pub spec fn has_row_parity(layout: Layout, group: [u8], i: Int) -> Bool {
  every row in 0..layout.rows { row_sum(layout, group, row, i, layout.drives) == 0 }
}

// Whether a row adds up to zero in the bytes from `start` to `end` of its sectors.
pub spec fn row_adds_up(layout: Layout, group: [u8], row: Int, start: Int, end: Int) -> Bool {
  require 0 <= row < layout.rows

  every i in start..end { row_sum(layout, group, row, i, layout.drives) == 0 }
}

// Whether byte `i` of the sectors adds up to zero in each row, and in both global checks.
pub spec fn is_sound_at(layout: Layout, group: [u8], i: Int) -> Bool {
  has_row_parity(layout, group, i) and global_sums(layout, group, i, layout.rows) == pair.zero
}

// Whether this is a group that satisfies every equation of the format.
pub spec fn is_sound(layout: Layout, group: [u8]) -> Bool {
  opaque

  group.size == layout.group_size()
    and every i in 0..layout.sector_size { is_sound_at(layout, group, i) }
}

// Whether `group` could be what's left of the sound group `healthy`, after it lost these sectors.
pub spec fn has_survivors_of(layout: Layout, group: [u8], healthy: [u8], lost: [Position]) -> Bool {
  is_sound(layout, healthy) and is_same_except(layout, group, healthy, lost)
}

// Whether some sound group has exactly these survivors.
pub spec fn is_clean(layout: Layout, group: [u8], lost: [Position]) -> Bool {
  opaque

  any healthy: List<u8> { has_survivors_of(layout, group, healthy, lost) }
}

pub spec fn holds(layout: Layout, group: [u8], sector: Position, contents: [u8]) -> Bool {
  contents.size == layout.sector_size
    and every i in 0..layout.sector_size { byte(layout, group, sector, i) == contents[i] }
}

// Whether `fresh` is what encoding gives if one data sector of the sound group `healthy` is
// replaced.
pub spec fn is_reencoded(
  layout: Layout,
  fresh: [u8],
  healthy: [u8],
  target: Position,
  contents: [u8],
) -> Bool {
  opaque

  is_sound(layout, healthy)
    and is_sound(layout, fresh)
    and holds(layout, fresh, target, contents)
    and every sector: Position {
      if layout.is_data(sector) and sector != target {
        is_same_sector(layout, fresh, healthy, sector)
      }
    }
}

// Whether the first `count` of these sectors hold the data, one after another.
pub spec fn holds_in_order(
  layout: Layout,
  group: [u8],
  sectors: [Position],
  data: [u8],
  count: Int,
) -> Bool {
  count <= sectors.size and every index: Int, i: Int {
    if 0 <= index < count and 0 <= i < layout.sector_size {
      byte(layout, group, sectors[index], i) == piece_byte(data, layout.sector_size, index, i)
    }
  }
}

// Byte `i` of one of the data's pieces, if it's cut into pieces of this size.
pub spec fn piece_byte(data: [u8], size: Int, index: Int, i: Int) -> u8 {
  opaque

  data.get(index * size + i) else 0
}

// Whether this is what the group's data sectors hold, in the order of its buffer.
pub spec fn stores(layout: Layout, group: [u8], data: [u8]) -> Bool {
  data.size == layout.data_size()
    and holds_in_order(layout, group, layout.data_positions(), data, layout.data_sectors())
}

// Whether no two sound groups have the same survivors.
pub spec fn is_recoverable(layout: Layout, lost: [Position]) -> Bool {
  opaque

  every a: List<u8>, b: List<u8> {
    if is_sound(layout, a) and has_survivors_of(layout, a, b, lost) {
      is_same_except(layout, a, b, [])
    }
  }
}

// Whether nobody could work this sector out. Whichever sound group lost these sectors, another has
// the same survivors, and something else in this one.
pub spec fn is_undetermined(layout: Layout, sector: Position, lost: [Position]) -> Bool {
  opaque

  every healthy: List<u8> {
    if is_sound(layout, healthy) {
      any other: List<u8> { is_lookalike(layout, other, healthy, sector, lost) }
    }
  }
}

pub spec fn is_lookalike(
  layout: Layout,
  other: [u8],
  healthy: [u8],
  sector: Position,
  lost: [Position],
) -> Bool {
  opaque

  has_survivors_of(layout, healthy, other, lost)
    and not is_same_sector(layout, healthy, other, sector)
}
