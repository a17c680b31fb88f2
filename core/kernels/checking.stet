// The loop of a scrub. It tests a row's parity and adds up its share of the global checks, without
// writing to the group.

import cpu/simd512
import ../field { times }
import ../format { byte, is_same_outside, row_sum }
import ../layout { Layout, Position }
import ../pair { Pair }
import ./blocks { add_block, load_block, prefetch_distance, store_block }
import ./multipliers { Term, add_products }

// The bytes of a row's sectors from `start` on. A sector's factors are its weights less `base`.
pub data Strip { layout: Layout, group: [u8], row: Size, start: Size, weights: [Pair], base: Pair }
  where group.size == layout.group_size() and row < layout.rows and weights.size == layout.drives

pub spec fn Strip.has_weights(self) -> Bool {
  every drive, own in @weights { own == format.weights(@layout, @row, drive) }
}

// The XOR of the strip's byte `k` in its first `count` sectors.
pub spec fn Strip.parity(self, k: Int, count: Int) -> u8 {
  require 0 <= count <= @layout.drives

  row_sum(@layout, @group, @row, @start + k, count)
}

// The two sums of those bytes, times their factors.
pub spec fn Strip.sums(self, k: Int, count: Int) -> Pair {
  require 0 <= count <= @layout.drives

  format.reduced_checks(@layout, @group, @row, @base, @start + k, count)
}

pub spec fn Strip.adds_up(self, done: Int) -> Bool {
  every k in 0..done { @parity(k, @layout.drives) == 0 }
}

// Whether the strip has been added to the sums' bytes from `from` to `to`, and to no others.
pub spec fn Strip.is_added(
  self,
  first: [u8],
  second: [u8],
  old_first: [u8],
  old_second: [u8],
  from: Int,
  to: Int,
) -> Bool {
  0 <= from
    and to <= first.size
    and first.size == second.size
    and is_same_outside(first, old_first, from, to)
    and is_same_outside(second, old_second, from, to)
    and (every k in from..to { first[k] == old_first[k] ^ @sums(k, @layout.drives).first })
    and every k in from..to { second[k] == old_second[k] ^ @sums(k, @layout.drives).second }
}

// Adds each sector's multiples to the two sums, for as many bytes as they have. Returns whether
// those bytes of the row add up to zero.
pub simd fn check_strip(strip: Strip, edit first: [u8], edit second: [u8]) -> Bool {
  require first.size == second.size, strip.start + first.size <= strip.layout.sector_size
  proved require strip.has_weights()
  claim result == strip.adds_up(first.size)
  claim strip.is_added(first, second, old first, old second, 0, first.size)

  simd512.enable()

  var adds_up = true
  var done = check_blocks<64>(strip, edit first, edit second, edit adds_up, 0)
  done = check_blocks<16>(strip, edit first, edit second, edit adds_up, done)
  _ = check_blocks<1>(strip, edit first, edit second, edit adds_up, done)
  adds_up
}

inline fn check_blocks<n>(
  strip: Strip,
  edit first: [u8],
  edit second: [u8],
  edit adds_up: Bool,
  done: Size,
) -> Size {
  require first.size == second.size, strip.start + first.size <= strip.layout.sector_size
  proved require strip.has_weights(), done <= first.size, adds_up == strip.adds_up(done)
  claim done <= result <= first.size < result + n
  claim adds_up == strip.adds_up(result)
  claim strip.is_added(first, second, old first, old second, done, result)

  var at = done
  while at + n <= first.size {
    // The parity and the sums have both got as far as `at`.
    invariant done <= at <= first.size,
      adds_up == strip.adds_up(at),
      strip.is_added(first, second, old first, old second, done, at)

    var first_sum = load_block<n>(first, at)
    var second_sum = load_block<n>(second, at)
    if not check_block(strip, at, edit first_sum, edit second_sum) { adds_up = false }
    store_block(edit first, at, first_sum)
    store_block(edit second, at, second_sum)
    at += n
  }

  at
}

inline fn check_block<n>(
  strip: Strip,
  at: Size,
  edit first: [u8; n],
  edit second: [u8; n],
) -> Bool {
  proved require strip.has_weights(), strip.start + at + n <= strip.layout.sector_size
  claim result == every k in at..at + n { strip.parity(k, strip.layout.drives) == 0 }
  claim every k in 0..n {
    first[k] == (old first)[k] ^ strip.sums(at + k, strip.layout.drives).first
  }

  claim every k in 0..n {
    second[k] == (old second)[k] ^ strip.sums(at + k, strip.layout.drives).second
  }

  ahead = prefetch_distance(strip.layout.row_size())
  var parity = [u8(0); n]
  for drive, own in strip.weights {
    invariant every k in 0..n { parity[k] == strip.parity(at + k, drive) }
    invariant every k in 0..n { first[k] == (old first)[k] ^ strip.sums(at + k, drive).first }
    invariant every k in 0..n {
      second[k] == (old second)[k] ^ strip.sums(at + k, drive).second
    }

    offset = strip.layout.offset(Position { row: strip.row, drive }) + strip.start + at
    block = strip.group[offset..offset + n]
    strip.group.prefetch(offset + ahead)
    add_block(edit parity, block)
    add_weighted_block(edit first, edit second, own.minus(strip.base), block)
    prove every k in 0..n {
      sums = strip.sums(at + k, drive + 1)
      parity[k] == strip.parity(at + k, drive + 1)
        and first[k] == (old first)[k] ^ sums.first
        and second[k] == (old second)[k] ^ sums.second
    } by {
      strip.next_sector(drive, at + k, block[k])
    }
  }

  is_zero_block(parity)
}

// One sector of each row has factors of 0. Skipping it saves half the products on two drives.
inline fn add_weighted_block<n>(
  edit first: [u8; n],
  edit second: [u8; n],
  factors: Pair,
  block: [u8],
) {
  proved require block.size == n
  claim every k in 0..n { first[k] == (old first)[k] ^ times(factors.first, block[k]) } by {
    field.zero_and_one(block[k])
  }

  claim every k in 0..n {
    second[k] == (old second)[k] ^ times(factors.second, block[k])
  }

  if factors != pair.zero {
    add_products(edit first, edit second, Term.new(0, factors), block)
  }
}

inline fn is_zero_block<n>(block: [u8; n]) -> Bool {
  claim result == every k in 0..n { block[k] == 0 }

  var bits: u8 = 0
  for k in 0..n { bits |= block[k] }

  bits == 0
}

// The rest of this file is for its proofs.

proof fn Strip.next_sector(self, drive: Int, k: Int, value: u8) {
  spec sector = Position { row: @row, drive }

  require @has_weights(), 0 <= drive < @layout.drives, 0 <= k, @start + k < @layout.sector_size
  require @group.get(@layout.offset(sector) + @start + k) == value

  claim @parity(k, drive + 1) == @parity(k, drive) ^ value
  claim @sums(k, drive + 1) == @sums(k, drive).plus(@weights[drive].minus(@base).scaled(value))

  prove byte(@layout, @group, sector, @start + k) == value
}
