// The loops that touch sectors' bytes.
//
// Each works through a row in blocks, and keeps a block's sums in vector registers while it visits
// the sectors, so that a byte is loaded once. Smaller blocks finish a sector of an odd size.
//
// The helpers that several loops share have a plain `require`. With a `proved` one, a program that
// runs one loop, and only reaches another from a claim, can't be released.

part proofs/kernels

import cpu/simd512
import ./field { times }
import ./format { byte, is_same_outside, rest_of_row, row_sum }
import ./layout { Layout, Position }
import ./pair { Pair }

// The largest row that's fetched whole while the one before it is summed. A larger one would push
// the current row out of the cache, so there each sector is fetched a little way ahead instead.
const max_prefetched_row = 256 * 1024
const prefetch_within_sector = 1024

inline fn prefetch_distance(row_size: Size) -> Size {
  if row_size <= max_prefetched_row { row_size } else { prefetch_within_sector }
}

// A factor's products with each low and each high half of a byte. Tables of 16 bytes are looked up
// by a vector shuffle.
pub type Multiplier { low: [u8; 16], high: [u8; 16] }

const multipliers = List.filled_by(256, factor => make_multiplier(u8(factor)))

fn make_multiplier(factor: u8) -> Multiplier {
  var low = [u8(0); 16], high = [u8(0); 16]
  for half in 0..16 {
    low[half] = field.multiply(factor, u8(half))
    high[half] = field.multiply(factor, u8(half << 4))
  }

  Multiplier { low, high }
}

spec fn Multiplier.product(self, value: u8) -> u8 { @low[value & 15] ^ @high[value >> 4] }

spec fn Multiplier.multiplies_by(self, factor: u8) -> Bool {
  opaque

  every value: u8 { @product(value) == times(factor, value) }
}

// A sector of a row, and its factor in each of two sums.
pub type Term { pub readonly offset: Size, first: Multiplier, second: Multiplier }
  claim @first.multiplies_by(@factors().first) and @second.multiplies_by(@factors().second)

// A factor is its product with 1. This isn't a `ProofOnly` field, since a program with one of those
// in a constant `Code` or `Plan` can't be released.
pub spec fn Term.factors(self) -> Pair { Pair { first: @first.low[1], second: @second.low[1] } }

pub fn Term.new(offset: Size, factors: Pair) -> Term {
  claim result.offset == offset and result.factors() == factors

  proof multiplier_was_checked(factors.first)
  proof multiplier_was_checked(factors.second)
  Term { offset, first: multipliers[factors.first], second: multipliers[factors.second] }
}

// Whether the lost drive's first `done` bytes are now the XOR of the rest of the row, and nothing
// else has changed.
pub spec fn is_restored(layout: Layout, row: [u8], before: [u8], lost: Int, done: Int) -> Bool {
  require 0 <= lost < layout.drives

  start = lost * layout.sector_size
  is_same_outside(row, before, start, start + done) and every at in start..start + done {
    row.get(at) == rest_of_row(layout, before, Position { row: 0, drive: lost }, at - start)
  }
}

// Sets the sector on the lost drive to the XOR of the row's other sectors.
pub simd fn restore_parity(layout: Layout, edit row: [u8], lost: Size) {
  require row.size == layout.row_size(), lost < layout.drives
  claim is_restored(layout, row, old row, lost, layout.sector_size)

  before: ProofOnly<List<u8>> = proof_only(row)
  var done = restore_blocks<256>(layout, edit row, lost, 0, before)
  done = restore_blocks<16>(layout, edit row, lost, done, before)
  _ = restore_blocks<1>(layout, edit row, lost, done, before)
}

// Does as many whole blocks of n bytes as fit after `start`, and returns where they end.
inline fn restore_blocks<n>(
  layout: Layout,
  edit row: [u8],
  lost: Size,
  start: Size,
  before: ProofOnly<List<u8>>,
) -> Size {
  proved require row.size == layout.row_size(), lost < layout.drives, start <= layout.sector_size
  proved require is_restored(layout, row, before, lost, start)
  claim is_restored(layout, row, before, lost, result)
  claim result <= layout.sector_size < result + n

  target = lost * layout.sector_size
  var at = start
  while at + n <= layout.sector_size {
    invariant at <= layout.sector_size, is_restored(layout, row, before, lost, at)

    var parity = [u8(0); n]
    for drive in 0..layout.drives {
      invariant every k in 0..n {
        parity[k] == parity_so_far(layout, before, lost, at + k, drive)
      }

      if drive == lost { continue }
      offset = drive * layout.sector_size
      block = row[offset + at..offset + at + n]
      prove offset + layout.sector_size <= target or target + layout.sector_size <= offset
      prove every k in 0..n {
        block[k] == byte(layout, before, Position { row: 0, drive }, at + k)
      }

      add_block(edit parity, block)
    }

    store_block(edit row, target + at, parity)
    at += n
  }

  at
}

inline fn add_block<n>(edit sum: [u8; n], block: [u8]) {
  require block.size == n
  claim every k in 0..n { sum[k] == (old sum)[k] ^ block[k] }

  for k in 0..n { sum[k] ^= block[k] }
}

inline fn store_block<n>(edit bytes: [u8], start: Size, block: [u8; n]) {
  require start + n <= bytes.size
  claim is_same_outside(bytes, old bytes, start, start + n)
  claim every at in start..start + n { bytes[at] == block[at - start] }

  edit stored = bytes[start..start + n]
  for k in 0..n { stored[k] = block[k] }
}

// The XOR of byte `i` of each term's sector.
pub spec fn parity_of(terms: [Term], row: [u8], i: Int) -> u8 {
  last = terms.last() else return 0
  parity_of(terms[..terms.size - 1], row, i) ^ (row.get(last.offset + i) else 0)
}

// The two sums of byte `i` of each term's sector, times its factors.
pub spec fn sums_of(terms: [Term], row: [u8], i: Int) -> Pair {
  last = terms.last() else return pair.zero
  sums_of(terms[..terms.size - 1], row, i)
    .plus(last.factors().scaled(row.get(last.offset + i) else 0))
}

// Whether the terms and the target are all in the row, and no term overlaps the target.
pub spec fn are_placed(terms: [Term], target: Size?, size: Int, row_size: Int) -> Bool {
  (every term in terms { term.offset + size <= row_size })
    and if target is some(start) {
      start + size <= row_size
        and every term in terms { term.offset + size <= start or start + size <= term.offset }
    } else {
      true
    }
}

// Whether the target's first `done` bytes are now the XOR of the terms, and nothing else has
// changed.
pub spec fn has_parity(row: [u8], before: [u8], terms: [Term], target: Size?, done: Int) -> Bool {
  start = target else return row == before
  is_same_outside(row, before, start, start + done)
    and every at in start..start + done { row.get(at) == parity_of(terms, before, at - start) }
}

// What the buffers held when `sum_row` began.
spec data Inputs { row: List<u8>, first: List<u8>, second: List<u8> }

// Whether the terms have been added to the sums' first `done` bytes, and to no others.
spec fn has_sums(first: [u8], second: [u8], before: Inputs, terms: [Term], done: Int) -> Bool {
  0 <= done <= first.size
    and first.size == second.size
    and is_same_outside(first, before.first, 0, done)
    and is_same_outside(second, before.second, 0, done)
    and (every i in 0..done {
      first[i] == before.first[i] ^ sums_of(terms, before.row, i).first
    })
    and every i in 0..done {
      second[i] == before.second[i] ^ sums_of(terms, before.row, i).second
    }
}

// Adds each term's multiples to the two sums, which are a sector long. If there's a `target`, the
// same pass sets the sector at that offset to the XOR of the terms.
pub simd fn sum_row(
  edit row: [u8],
  terms: [Term],
  target: Size?,
  edit first: [u8],
  edit second: [u8],
) {
  require first.size == second.size, terms.all(term => term.offset + first.size <= row.size)
  require if target is some(start) { start + first.size <= row.size }
  proved require are_placed(terms, target, first.size, row.size)
  claim has_parity(row, old row, terms, target, first.size)
  claim every i in 0..first.size {
    first[i] == (old first)[i] ^ sums_of(terms, old row, i).first
  }

  claim every i in 0..first.size {
    second[i] == (old second)[i] ^ sums_of(terms, old row, i).second
  }

  simd512.enable()

  // 64 bytes is the most whose three sums fit in AVX2's registers.
  before: ProofOnly<Inputs> = proof_only(Inputs { row, first, second })
  var done = sum_blocks<64>(edit row, terms, target, edit first, edit second, 0, before)
  done = sum_blocks<16>(edit row, terms, target, edit first, edit second, done, before)
  _ = sum_blocks<1>(edit row, terms, target, edit first, edit second, done, before)
}

inline fn sum_blocks<n>(
  edit row: [u8],
  terms: [Term],
  target: Size?,
  edit first: [u8],
  edit second: [u8],
  start: Size,
  before: ProofOnly<Inputs>,
) -> Size {
  require first.size == second.size
  proved require are_placed(terms, target, first.size, row.size)
  proved require has_parity(row, before.row, terms, target, start)
  proved require has_sums(first, second, before, terms, start)
  claim has_parity(row, before.row, terms, target, result)
  claim has_sums(first, second, before, terms, result)
  claim result <= first.size < result + n

  ahead = prefetch_distance(row.size)
  var at = start
  while at + n <= first.size {
    invariant has_parity(row, before.row, terms, target, at)

    // The sums have got just as far as the parity.
    invariant has_sums(first, second, before, terms, at)

    var parity = [u8(0); n]
    var first_sum = load_block<n>(first, at)
    var second_sum = load_block<n>(second, at)
    for done, term in terms {
      invariant every k in 0..n { parity[k] == parity_of(terms[..done], before.row, at + k) }
      invariant every k in 0..n {
        first_sum[k] == first[at + k] ^ sums_of(terms[..done], before.row, at + k).first
      }

      invariant every k in 0..n {
        second_sum[k] == second[at + k] ^ sums_of(terms[..done], before.row, at + k).second
      }

      block = row[term.offset + at..term.offset + at + n]
      row.prefetch(term.offset + at + ahead)
      prove every k in 0..n { block[k] == before.row[term.offset + at + k] }

      add_block(edit parity, block)
      add_products(edit first_sum, edit second_sum, term, block)
      prove every k in 0..n {
        sums = sums_of(terms[..done + 1], before.row, at + k)
        first_sum[k] == first[at + k] ^ sums.first and second_sum[k] == second[at + k] ^ sums.second
      } by {
        next_term(terms, done, before.row, at + k)
      }
    }

    store_block(edit first, at, first_sum)
    store_block(edit second, at, second_sum)
    if target is some(offset) { store_block(edit row, offset + at, parity) }
    at += n
  }

  at
}

inline fn load_block<n>(bytes: [u8], start: Size) -> [u8; n] {
  require start + n <= bytes.size
  claim every k in 0..n { result[k] == bytes[start + k] }

  var block = [u8(0); n]
  for k in 0..n { block[k] = bytes[start + k] }
  block
}

inline fn add_products<n>(edit first: [u8; n], edit second: [u8; n], term: Term, block: [u8]) {
  require block.size == n
  claim every k in 0..n {
    first[k] == (old first)[k] ^ times(term.factors().first, block[k])
  }

  claim every k in 0..n {
    second[k] == (old second)[k] ^ times(term.factors().second, block[k])
  }

  var low = [u8(0); n], high = [u8(0); n]
  for k in 0..n {
    low[k] = block[k] & 15
    high[k] = block[k] >> 4
  }

  for k in 0..n {
    first[k] ^= term.first.low[low[k]] ^ term.first.high[high[k]]
  }

  for k in 0..n {
    second[k] ^= term.second.low[low[k]] ^ term.second.high[high[k]]
  }
}

// The bytes of a row's sectors from `start` on. A sector's factors are its weights less `base`.
pub data Strip { layout: Layout, group: [u8], row: Size, start: Size, weights: [Pair], base: Pair }
  where group.size == layout.group_size() and row < layout.rows and weights.size == layout.drives

pub spec fn Strip.has_weights(self) -> Bool {
  every drive, own in @weights { own == format.weights(@layout, @row, drive) }
}

// The XOR of the strip's byte `k` in its first `count` sectors.
pub spec fn Strip.parity(self, k: Int, count: Int) -> u8 {
  require 0 <= count <= @layout.drives

  row_sum(@layout, @group, @row, @start + k, count)
}

// The two sums of those bytes, times their factors.
pub spec fn Strip.sums(self, k: Int, count: Int) -> Pair {
  require 0 <= count <= @layout.drives

  format.reduced_checks(@layout, @group, @row, @base, @start + k, count)
}

pub spec fn Strip.has_parity(self, done: Int) -> Bool {
  every k in 0..done { @parity(k, @layout.drives) == 0 }
}

// Whether the strip has been added to the sums' bytes from `from` to `to`, and to no others.
pub spec fn Strip.is_added(
  self,
  first: [u8],
  second: [u8],
  old_first: [u8],
  old_second: [u8],
  from: Int,
  to: Int,
) -> Bool {
  0 <= from
    and to <= first.size
    and first.size == second.size
    and is_same_outside(first, old_first, from, to)
    and is_same_outside(second, old_second, from, to)
    and (every k in from..to { first[k] == old_first[k] ^ @sums(k, @layout.drives).first })
    and every k in from..to { second[k] == old_second[k] ^ @sums(k, @layout.drives).second }
}

// Adds each sector's multiples to the two sums, for as many bytes as they have. Returns whether
// those bytes of the row add up to zero.
pub simd fn check_strip(strip: Strip, edit first: [u8], edit second: [u8]) -> Bool {
  require first.size == second.size, strip.start + first.size <= strip.layout.sector_size
  proved require strip.has_weights()
  claim result == strip.has_parity(first.size)
  claim strip.is_added(first, second, old first, old second, 0, first.size)

  simd512.enable()

  var has_parity = true
  var done = check_blocks<64>(strip, edit first, edit second, edit has_parity, 0)
  done = check_blocks<16>(strip, edit first, edit second, edit has_parity, done)
  _ = check_blocks<1>(strip, edit first, edit second, edit has_parity, done)
  has_parity
}

inline fn check_blocks<n>(
  strip: Strip,
  edit first: [u8],
  edit second: [u8],
  edit has_parity: Bool,
  done: Size,
) -> Size {
  require first.size == second.size, strip.start + first.size <= strip.layout.sector_size
  proved require strip.has_weights(), done <= first.size, has_parity == strip.has_parity(done)
  claim done <= result <= first.size < result + n
  claim has_parity == strip.has_parity(result)
  claim strip.is_added(first, second, old first, old second, done, result)

  var at = done
  while at + n <= first.size {
    // The parity and the sums have both got as far as `at`.
    invariant done <= at <= first.size,
      has_parity == strip.has_parity(at),
      strip.is_added(first, second, old first, old second, done, at)

    var first_sum = load_block<n>(first, at)
    var second_sum = load_block<n>(second, at)
    if not check_block(strip, at, edit first_sum, edit second_sum) { has_parity = false }
    store_block(edit first, at, first_sum)
    store_block(edit second, at, second_sum)
    at += n
  }

  at
}

inline fn check_block<n>(
  strip: Strip,
  at: Size,
  edit first: [u8; n],
  edit second: [u8; n],
) -> Bool {
  proved require strip.has_weights(), strip.start + at + n <= strip.layout.sector_size
  claim result == every k in at..at + n { strip.parity(k, strip.layout.drives) == 0 }
  claim every k in 0..n {
    first[k] == (old first)[k] ^ strip.sums(at + k, strip.layout.drives).first
  }

  claim every k in 0..n {
    second[k] == (old second)[k] ^ strip.sums(at + k, strip.layout.drives).second
  }

  ahead = prefetch_distance(strip.layout.row_size())
  var parity = [u8(0); n]
  for drive, own in strip.weights {
    invariant every k in 0..n { parity[k] == strip.parity(at + k, drive) }
    invariant every k in 0..n { first[k] == (old first)[k] ^ strip.sums(at + k, drive).first }
    invariant every k in 0..n {
      second[k] == (old second)[k] ^ strip.sums(at + k, drive).second
    }

    offset = strip.layout.offset(Position { row: strip.row, drive }) + strip.start + at
    block = strip.group[offset..offset + n]
    strip.group.prefetch(offset + ahead)
    add_block(edit parity, block)
    add_multiples(edit first, edit second, own.minus(strip.base), block)
    prove every k in 0..n {
      sums = strip.sums(at + k, drive + 1)
      parity[k] == strip.parity(at + k, drive + 1)
        and first[k] == (old first)[k] ^ sums.first
        and second[k] == (old second)[k] ^ sums.second
    } by {
      strip.next_sector(drive, at + k, block[k])
    }
  }

  is_zero_block(parity)
}

// One sector of each row has factors of 0. Skipping it saves half the products on two drives.
inline fn add_multiples<n>(edit first: [u8; n], edit second: [u8; n], factors: Pair, block: [u8]) {
  proved require block.size == n
  claim every k in 0..n { first[k] == (old first)[k] ^ times(factors.first, block[k]) } by {
    field.zero_and_one(block[k])
  }

  claim every k in 0..n {
    second[k] == (old second)[k] ^ times(factors.second, block[k])
  }

  if factors != pair.zero {
    add_products(edit first, edit second, Term.new(0, factors), block)
  }
}

inline fn is_zero_block<n>(block: [u8; n]) -> Bool {
  claim result == every k in 0..n { block[k] == 0 }

  var bits: u8 = 0
  for k in 0..n { bits |= block[k] }

  bits == 0
}

pub simd fn is_zero(bytes: [u8]) -> Bool {
  claim result == every value in bytes { value == 0 }

  var bits: u8 = 0
  for value in bytes { bits |= value }

  bits == 0
}

pub simd fn add(edit target: [u8], source: [u8]) {
  require target.size == source.size
  claim every i in 0..target.size { target[i] == (old target)[i] ^ source[i] }

  for i in 0..target.size { target[i] ^= source[i] }
}

pub simd fn add_multiple(edit target: [u8], source: [u8], factor: u8) {
  require target.size == source.size
  claim every i in 0..target.size { target[i] == (old target)[i] ^ times(factor, source[i]) }

  proof multiplier_was_checked(factor)

  low = multipliers[factor].low
  high = multipliers[factor].high
  for i in 0..target.size { target[i] ^= low[source[i] & 15] ^ high[source[i] >> 4] }
}
