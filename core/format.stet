// The stored format, as README.md gives it, for claims to use. None of this is built.

import ./field { times }
import ./layout { Layout }
import ./pair { Pair }

// The number of drives, rounded up to a power of two.
pub spec fn width(drives: Int) -> Int {
  match drives {
    2 => 2
    3..=4 => 4
    5..=8 => 8
    9..=16 => 16
    17..=32 => 32
    33..=64 => 64
    65..=128 => 128
    else => 256
  }
}

// What a sector is multiplied by in each global check.
pub spec fn weights(layout: Layout, row: Int, drive: Int) -> Pair {
  opaque

  (j, k) = (u8.wrap(drive), u8.wrap(row * width(layout.drives) + drive))
  Pair { first: j, second: times(j, k) }
}
