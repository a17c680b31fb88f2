// The loops that touch sectors' bytes.
//
// Each works through a row in blocks, and keeps a block's sums in vector registers while it visits
// the sectors, so that a byte is loaded once. Smaller blocks finish a sector of an odd size.

import cpu/simd512
import ./field
import ./format { byte, is_same_outside, rest_of_row, row_sum }
import ./layout { Layout }

// The largest row that's fetched whole while the one before it is summed. A larger one would push
// the current row out of the cache, so there each sector is fetched a little way ahead instead.
const max_prefetched_row = 256 * 1024
const prefetch_within_sector = 1024

// A factor's products with each low and each high half of a byte. Tables of 16 bytes are looked up
// by a vector shuffle.
pub type Multiplier { low: [u8; 16], high: [u8; 16] }

const multipliers = List.filled_by(256, factor => make_multiplier(u8(factor)))

fn make_multiplier(factor: u8) -> Multiplier {
  var low = [u8(0); 16], high = [u8(0); 16]
  for half in 0..16 {
    low[half] = field.multiply(factor, u8(half))
    high[half] = field.multiply(factor, u8(half << 4))
  }

  Multiplier { low, high }
}

// A sector of a row, and its factor in each of two sums.
pub type Term { offset: Size, first: Multiplier, second: Multiplier }

pub fn Term.new(offset: Size, first: u8, second: u8) -> Term {
  Term { offset, first: multipliers[first], second: multipliers[second] }
}

// Whether the lost drive's first `done` bytes are now the XOR of the rest of the row, and nothing
// else has changed.
pub spec fn is_restored(layout: Layout, row: [u8], before: [u8], lost: Int, done: Int) -> Bool {
  start = lost * layout.sector_size
  is_same_outside(row, before, start, start + done) and every at in start..start + done {
    row.get(at) == rest_of_row(layout, before, 0, lost, at - start)
  }
}

// Sets the sector on the lost drive to the XOR of the row's other sectors.
pub simd fn restore_parity(layout: Layout, edit row: [u8], lost: Size) {
  require row.size == layout.row_size(), lost < layout.drives
  claim is_restored(layout, row, old row, lost, layout.sector_size)

  before: ProofOnly<List<u8>> = proof_only(row)
  var done = restore_blocks<256>(layout, edit row, lost, 0, before)
  done = restore_blocks<16>(layout, edit row, lost, done, before)
  _ = restore_blocks<1>(layout, edit row, lost, done, before)
}

// Does as many whole blocks of n bytes as fit after `start`, and returns where they end.
inline fn restore_blocks<n>(
  layout: Layout,
  edit row: [u8],
  lost: Size,
  start: Size,
  before: ProofOnly<List<u8>>,
) -> Size {
  proved require row.size == layout.row_size(), lost < layout.drives, start <= layout.sector_size
  proved require is_restored(layout, row, before, lost, start)
  claim is_restored(layout, row, before, lost, result)
  claim result <= layout.sector_size < result + n

  target = lost * layout.sector_size
  var at = start
  while at + n <= layout.sector_size {
    invariant at <= layout.sector_size, is_restored(layout, row, before, lost, at)

    var parity = [u8(0); n]
    for drive in 0..layout.drives {
      invariant every k in 0..n {
        parity[k] == parity_so_far(layout, before, lost, at + k, drive)
      }

      if drive == lost { continue }
      offset = drive * layout.sector_size
      block = row[offset + at..offset + at + n]
      prove offset + layout.sector_size <= target or target + layout.sector_size <= offset
      prove every k in 0..n { block[k] == byte(layout, before, 0, drive, at + k) }
      add_block(edit parity, block)
    }

    store_block(edit row, target + at, parity)
    at += n
  }

  at
}

// The XOR of byte `i` of the first `count` sectors, leaving out the lost one.
spec fn parity_so_far(layout: Layout, row: [u8], lost: Size, i: Int, count: Int) -> u8 {
  claim result
    == row_sum(layout, row, 0, i, count)
      ^ (if lost < count { byte(layout, row, 0, lost, i) } else { 0 })

  if count <= 0 { return 0 }
  earlier = parity_so_far(layout, row, lost, i, count - 1)
  if count - 1 == lost { earlier } else { earlier ^ byte(layout, row, 0, count - 1, i) }
}

inline fn add_block<n>(edit sum: [u8; n], block: [u8]) {
  proved require block.size == n
  claim every k in 0..n { sum[k] == (old sum)[k] ^ block[k] }

  for k in 0..n { sum[k] ^= block[k] }
}

inline fn store_block<n>(edit bytes: [u8], start: Size, block: [u8; n]) {
  proved require start + n <= bytes.size
  claim is_same_outside(bytes, old bytes, start, start + n)
  claim every at in start..start + n { bytes[at] == block[at - start] }

  edit stored = bytes[start..start + n]
  for k in 0..n { stored[k] = block[k] }
}

// Adds each term's multiples to the two sums, which are a sector long. If there's a `target`, the
// same pass sets the sector at that offset to the XOR of the terms.
pub simd fn sum_row(
  edit row: [u8],
  terms: [Term],
  target: Size?,
  edit first: [u8],
  edit second: [u8],
) {
  require first.size == second.size

  simd512.enable()

  // 64 bytes is the most whose three sums fit in AVX2's registers.
  var done = sum_blocks<64>(edit row, terms, target, edit first, edit second, 0)
  done = sum_blocks<16>(edit row, terms, target, edit first, edit second, done)
  _ = sum_blocks<1>(edit row, terms, target, edit first, edit second, done)
}

inline fn sum_blocks<n>(
  edit row: [u8],
  terms: [Term],
  target: Size?,
  edit first: [u8],
  edit second: [u8],
  start: Size,
) -> Size {
  require first.size == second.size

  ahead = if row.size <= max_prefetched_row { row.size } else { prefetch_within_sector }
  var at = start
  while at + n <= first.size {
    var parity = [u8(0); n], first_sum = [u8(0); n], second_sum = [u8(0); n]
    for k in 0..n { first_sum[k] = first[at + k] }
    for k in 0..n { second_sum[k] = second[at + k] }

    for term in terms {
      block = row[term.offset + at..term.offset + at + n]
      row.prefetch(term.offset + at + ahead)

      var low = [u8(0); n], high = [u8(0); n]
      for k in 0..n {
        parity[k] ^= block[k]
        low[k] = block[k] & 15
        high[k] = block[k] >> 4
      }

      add_products(edit first_sum, term.first, low, high)
      add_products(edit second_sum, term.second, low, high)
    }

    for k in 0..n { first[at + k] = first_sum[k] }
    for k in 0..n { second[at + k] = second_sum[k] }
    if target is some(offset) {
      edit restored = row[offset + at..offset + at + n]
      for k in 0..n { restored[k] = parity[k] }
    }

    at += n
  }

  at
}

inline fn add_products<n>(edit sum: [u8; n], factor: Multiplier, low: [u8; n], high: [u8; n]) {
  for k in 0..n { sum[k] ^= factor.low[low[k]] ^ factor.high[high[k]] }
}

pub simd fn add(edit target: [u8], source: [u8]) {
  require target.size == source.size

  for i in 0..target.size { target[i] ^= source[i] }
}

pub simd fn add_multiple(edit target: [u8], source: [u8], factor: u8) {
  require target.size == source.size

  low = multipliers[factor].low
  high = multipliers[factor].high
  for i in 0..target.size { target[i] ^= low[source[i] & 15] ^ high[source[i] >> 4] }
}
