// The loops that touch sectors' bytes.
//
// Each works through a row in blocks, and keeps a block's sums in vector registers while it visits
// the sectors, so that a byte is loaded once. Smaller blocks finish a sector of an odd size.

import cpu/simd512
import ./field

// The largest row that's fetched whole while the one before it is summed. A larger one would push
// the current row out of the cache, so there each sector is fetched a little way ahead instead.
const max_prefetched_row = 256 * 1024
const prefetch_within_sector = 1024

// A factor's products with each low and each high half of a byte. Tables of 16 bytes are looked up
// by a vector shuffle.
pub type Multiplier { low: [u8; 16], high: [u8; 16] }

const multipliers = List.filled_by(256, factor => make_multiplier(u8(factor)))

fn make_multiplier(factor: u8) -> Multiplier {
  var low = [u8(0); 16], high = [u8(0); 16]
  for half in 0..16 {
    low[half] = field.multiply(factor, u8(half))
    high[half] = field.multiply(factor, u8(half << 4))
  }

  Multiplier { low, high }
}

// A sector of a row, and its factor in each of two sums.
pub type Term { offset: Size, first: Multiplier, second: Multiplier }

pub fn Term.new(offset: Size, first: u8, second: u8) -> Term {
  Term { offset, first: multipliers[first], second: multipliers[second] }
}

// Sets the sector at offset `target` to the XOR of the row's other sectors.
pub simd fn restore_parity(edit row: [u8], sector_size: Size, target: Size) {
  require sector_size > 0

  var done = restore_blocks<256>(edit row, sector_size, target, 0)
  done = restore_blocks<16>(edit row, sector_size, target, done)
  _ = restore_blocks<1>(edit row, sector_size, target, done)
}

// Does as many whole blocks of n bytes as fit after `start`, and returns where they end.
inline fn restore_blocks<n>(edit row: [u8], sector_size: Size, target: Size, start: Size) -> Size {
  require sector_size > 0

  var at = start
  while at + n <= sector_size {
    var parity = [u8(0); n]
    for offset in 0..row.size by sector_size {
      if offset == target { continue }
      block = row[offset + at..offset + at + n]
      for k in 0..n { parity[k] ^= block[k] }
    }

    edit restored = row[target + at..target + at + n]
    for k in 0..n { restored[k] = parity[k] }
    at += n
  }

  at
}

// Adds each term's multiples to the two sums, which are a sector long. If there's a `target`, the
// same pass sets the sector at that offset to the XOR of the terms.
pub simd fn sum_row(
  edit row: [u8],
  terms: [Term],
  target: Size?,
  edit first: [u8],
  edit second: [u8],
) {
  require first.size == second.size

  simd512.enable()

  // 64 bytes is the most whose three sums fit in AVX2's registers.
  var done = sum_blocks<64>(edit row, terms, target, edit first, edit second, 0)
  done = sum_blocks<16>(edit row, terms, target, edit first, edit second, done)
  _ = sum_blocks<1>(edit row, terms, target, edit first, edit second, done)
}

inline fn sum_blocks<n>(
  edit row: [u8],
  terms: [Term],
  target: Size?,
  edit first: [u8],
  edit second: [u8],
  start: Size,
) -> Size {
  require first.size == second.size

  ahead = if row.size <= max_prefetched_row { row.size } else { prefetch_within_sector }
  var at = start
  while at + n <= first.size {
    var parity = [u8(0); n], first_sum = [u8(0); n], second_sum = [u8(0); n]
    for k in 0..n { first_sum[k] = first[at + k] }
    for k in 0..n { second_sum[k] = second[at + k] }

    for term in terms {
      block = row[term.offset + at..term.offset + at + n]
      row.prefetch(term.offset + at + ahead)

      var low = [u8(0); n], high = [u8(0); n]
      for k in 0..n {
        parity[k] ^= block[k]
        low[k] = block[k] & 15
        high[k] = block[k] >> 4
      }

      add_products(edit first_sum, term.first, low, high)
      add_products(edit second_sum, term.second, low, high)
    }

    for k in 0..n { first[at + k] = first_sum[k] }
    for k in 0..n { second[at + k] = second_sum[k] }
    if target is some(offset) {
      edit restored = row[offset + at..offset + at + n]
      for k in 0..n { restored[k] = parity[k] }
    }

    at += n
  }

  at
}

inline fn add_products<n>(edit sum: [u8; n], factor: Multiplier, low: [u8; n], high: [u8; n]) {
  for k in 0..n { sum[k] ^= factor.low[low[k]] ^ factor.high[high[k]] }
}

pub simd fn add(edit target: [u8], source: [u8]) {
  require target.size == source.size

  for i in 0..target.size { target[i] ^= source[i] }
}

pub simd fn add_multiple(edit target: [u8], source: [u8], factor: u8) {
  require target.size == source.size

  low = multipliers[factor].low
  high = multipliers[factor].high
  for i in 0..target.size { target[i] ^= low[source[i] & 15] ^ high[source[i] >> 4] }
}
