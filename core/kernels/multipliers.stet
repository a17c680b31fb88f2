// The tables that multiply a block of bytes by a factor.

import ../field { times }
import ../pair { Pair }

// A factor's products with each low and each high half of a byte. Tables of 16 bytes are looked up
// by a vector shuffle.
pub type Multiplier { internal readonly low: [u8; 16], internal readonly high: [u8; 16] }

internal const multipliers = List.filled_by(256, factor => make_multiplier(u8(factor)))

fn make_multiplier(factor: u8) -> Multiplier {
  var low = [u8(0); 16], high = [u8(0); 16]
  for half in 0..16 {
    low[half] = field.multiply(factor, u8(half))
    high[half] = field.multiply(factor, u8(half << 4))
  }

  Multiplier { low, high }
}

spec fn Multiplier.product(self, value: u8) -> u8 { @low[value & 15] ^ @high[value >> 4] }

spec fn Multiplier.multiplies_by(self, factor: u8) -> Bool {
  opaque

  every value: u8 { @product(value) == times(factor, value) }
}

// A sector of a row, and its factor in each of two sums.
pub type Term { pub readonly offset: Size, first: Multiplier, second: Multiplier }
  claim @first.multiplies_by(@factors().first) and @second.multiplies_by(@factors().second)

// A factor is its product with 1. This isn't a `ProofOnly` field (RELEASING.md, rule 4).
pub spec fn Term.factors(self) -> Pair { Pair { first: @first.low[1], second: @second.low[1] } }

pub fn Term.new(offset: Size, factors: Pair) -> Term {
  claim result.offset == offset and result.factors() == factors

  proof multiplier_was_checked(factors.first)
  proof multiplier_was_checked(factors.second)
  Term { offset, first: multipliers[factors.first], second: multipliers[factors.second] }
}

// Two loops share this, so it has a plain `require` (RELEASING.md, rule 2).
internal inline fn add_products<n>(
  edit first: [u8; n],
  edit second: [u8; n],
  term: Term,
  block: [u8],
) {
  require block.size == n
  claim every k in 0..n {
    first[k] == (old first)[k] ^ times(term.factors().first, block[k])
  }

  claim every k in 0..n {
    second[k] == (old second)[k] ^ times(term.factors().second, block[k])
  }

  var low = [u8(0); n], high = [u8(0); n]
  for k in 0..n {
    low[k] = block[k] & 15
    high[k] = block[k] >> 4
  }

  for k in 0..n {
    first[k] ^= term.first.low[low[k]] ^ term.first.high[high[k]]
  }

  for k in 0..n {
    second[k] ^= term.second.low[low[k]] ^ term.second.high[high[k]]
  }
}

// The rest of this file is for its proofs.

// The build tries every factor on every byte.
const are_multipliers_right: Bool = check_multipliers()

fn check_multipliers() -> Bool {
  every factor in 0..256 {
    every value in 0..256 { is_right_for(u8(factor), u8(value)) }
  }
}

fn is_right_for(factor: u8, value: u8) -> Bool {
  multipliers[factor].low[value & 15] ^ multipliers[factor].high[value >> 4]
    == field.multiply(factor, value)
}

internal proof fn multiplier_was_checked(factor: u8) {
  claim multipliers[factor].multiplies_by(factor)
  claim multipliers[factor].low[1] == factor

  prove are_multipliers_right
  prove is_right_for(factor, 1), is_right_for(factor, 0)
}
