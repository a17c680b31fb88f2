// The stored format, as README.md gives it, for claims to use. None of this is built.

import ./field { times }
import ./layout { Layout }
import ./pair { Pair }

// The number of drives, rounded up to a power of two.
pub spec fn width(drives: Int) -> Int {
  match drives {
    2 => 2
    3..=4 => 4
    5..=8 => 8
    9..=16 => 16
    17..=32 => 32
    33..=64 => 64
    65..=128 => 128
    else => 256
  }
}

// What a sector is multiplied by in each global check.
pub spec fn weights(layout: Layout, row: Int, drive: Int) -> Pair {
  opaque

  (j, k) = (u8.wrap(drive), u8.wrap(row * width(layout.drives) + drive))
  Pair { first: j, second: times(j, k) }
}

// Byte `i` of a sector. A buffer that has just one row is read as row 0.
pub spec fn byte(layout: Layout, group: [u8], row: Int, drive: Int, i: Int) -> u8 {
  opaque

  group.get(row * layout.row_size() + drive * layout.sector_size + i) else 0
}

// The XOR of byte `i` of a row's first `count` sectors.
pub spec fn row_sum(layout: Layout, group: [u8], row: Int, i: Int, count: Int) -> u8 {
  if count <= 0 { return 0 }
  row_sum(layout, group, row, i, count - 1) ^ byte(layout, group, row, count - 1, i)
}

// The XOR of byte `i` of a row's sectors on the other drives. This drive's is in it twice, and so
// cancels out.
pub spec fn rest_of_row(layout: Layout, group: [u8], row: Int, drive: Int, i: Int) -> u8 {
  row_sum(layout, group, row, i, layout.drives) ^ byte(layout, group, row, drive, i)
}

// Whether two buffers differ at most in the bytes from `start` to `end`.
pub spec fn is_same_outside(a: [u8], b: [u8], start: Int, end: Int) -> Bool {
  a.size == b.size and every at in 0..a.size { start <= at < end or a[at] == b[at] }
}
