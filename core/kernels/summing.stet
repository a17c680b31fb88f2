// The loop that encodes and repairs with the global checks. One pass over a row works out both its
// parity and its share of two sums.

import cpu/simd512
import ../format { is_same_outside }
import ../pair { Pair }
import ./blocks { add_block, load_block, prefetch_distance, store_block }
import ./multipliers { Term, add_products }

// The XOR of byte `i` of each term's sector.
pub spec fn parity_of(terms: [Term], row: [u8], i: Int) -> u8 {
  last = terms.last() else return 0
  parity_of(terms[..terms.size - 1], row, i) ^ (row.get(last.offset + i) else 0)
}

// The two sums of byte `i` of each term's sector, times its factors.
pub spec fn sums_of(terms: [Term], row: [u8], i: Int) -> Pair {
  last = terms.last() else return pair.zero
  sums_of(terms[..terms.size - 1], row, i)
    .plus(last.factors().scaled(row.get(last.offset + i) else 0))
}

// Whether no term overlaps the target, if sectors have this size.
pub spec fn miss_target(terms: [Term], target: Size?, size: Int) -> Bool {
  start = target else return true
  every term in terms { term.offset + size <= start or start + size <= term.offset }
}

// Whether the target's first `done` bytes are now the XOR of the terms, and nothing else has
// changed.
pub spec fn is_target_written(
  row: [u8],
  before: [u8],
  terms: [Term],
  target: Size?,
  done: Int,
) -> Bool {
  start = target else return row == before
  is_same_outside(row, before, start, start + done)
    and every at in start..start + done { row.get(at) == parity_of(terms, before, at - start) }
}

// What the buffers held when `sum_row` began.
spec data Inputs { row: List<u8>, first: List<u8>, second: List<u8> }

// Whether the terms have been added to the sums' first `done` bytes, and to no others.
spec fn has_sums(first: [u8], second: [u8], before: Inputs, terms: [Term], done: Int) -> Bool {
  0 <= done <= first.size
    and first.size == second.size
    and is_same_outside(first, before.first, 0, done)
    and is_same_outside(second, before.second, 0, done)
    and (every i in 0..done {
      first[i] == before.first[i] ^ sums_of(terms, before.row, i).first
    })
    and every i in 0..done {
      second[i] == before.second[i] ^ sums_of(terms, before.row, i).second
    }
}

// Adds each term's multiples to the two sums, which are a sector long. If there's a `target`, the
// same pass sets the sector at that offset to the XOR of the terms.
pub simd fn sum_row(
  edit row: [u8],
  terms: [Term],
  target: Size?,
  edit first: [u8],
  edit second: [u8],
) {
  // The bounds aren't part of the `proved require` (RELEASING.md, rule 1).
  require first.size == second.size, terms.all(term => term.offset + first.size <= row.size)
  require if target is some(start) { start + first.size <= row.size }
  proved require miss_target(terms, target, first.size)
  claim is_target_written(row, old row, terms, target, first.size)
  claim every i in 0..first.size {
    first[i] == (old first)[i] ^ sums_of(terms, old row, i).first
  }

  claim every i in 0..first.size {
    second[i] == (old second)[i] ^ sums_of(terms, old row, i).second
  }

  simd512.enable()

  // 64 bytes is the most whose three sums fit in AVX2's registers.
  before: ProofOnly<Inputs> = proof_only(Inputs { row, first, second })
  var done = sum_blocks<64>(edit row, terms, target, edit first, edit second, 0, before)
  done = sum_blocks<16>(edit row, terms, target, edit first, edit second, done, before)
  _ = sum_blocks<1>(edit row, terms, target, edit first, edit second, done, before)
}

inline fn sum_blocks<n>(
  edit row: [u8],
  terms: [Term],
  target: Size?,
  edit first: [u8],
  edit second: [u8],
  start: Size,
  before: ProofOnly<Inputs>,
) -> Size {
  require first.size == second.size, terms.all(term => term.offset + first.size <= row.size)
  require if target is some(offset) { offset + first.size <= row.size }
  proved require miss_target(terms, target, first.size)
  proved require is_target_written(row, before.row, terms, target, start)
  proved require has_sums(first, second, before, terms, start)
  claim is_target_written(row, before.row, terms, target, result)
  claim has_sums(first, second, before, terms, result)
  claim result <= first.size < result + n

  ahead = prefetch_distance(row.size)
  var at = start
  while at + n <= first.size {
    invariant is_target_written(row, before.row, terms, target, at)

    // The sums have got just as far as the parity.
    invariant has_sums(first, second, before, terms, at)

    var parity = [u8(0); n]
    var first_sum = load_block<n>(first, at)
    var second_sum = load_block<n>(second, at)
    for done, term in terms {
      invariant every k in 0..n { parity[k] == parity_of(terms[..done], before.row, at + k) }
      invariant every k in 0..n {
        first_sum[k] == first[at + k] ^ sums_of(terms[..done], before.row, at + k).first
      }

      invariant every k in 0..n {
        second_sum[k] == second[at + k] ^ sums_of(terms[..done], before.row, at + k).second
      }

      block = row[term.offset + at..term.offset + at + n]
      row.prefetch(term.offset + at + ahead)
      prove every k in 0..n { block[k] == before.row[term.offset + at + k] }

      add_block(edit parity, block)
      add_products(edit first_sum, edit second_sum, term, block)
      prove every k in 0..n {
        sums = sums_of(terms[..done + 1], before.row, at + k)
        first_sum[k] == first[at + k] ^ sums.first and second_sum[k] == second[at + k] ^ sums.second
      } by {
        next_term(terms, done, before.row, at + k)
      }
    }

    store_block(edit first, at, first_sum)
    store_block(edit second, at, second_sum)
    if target is some(offset) { store_block(edit row, offset + at, parity) }
    at += n
  }

  at
}

// The rest of this file is for its proofs.

proof fn next_term(terms: [Term], done: Int, row: [u8], i: Int) {
  spec term = terms[done]
  spec value = row[term.offset + i]

  require 0 <= done < terms.size, 0 <= term.offset + i < row.size

  claim parity_of(terms[..done + 1], row, i) == parity_of(terms[..done], row, i) ^ value
  claim sums_of(terms[..done + 1], row, i)
    == sums_of(terms[..done], row, i).plus(term.factors().scaled(value))
}
