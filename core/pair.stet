// Pairs of bytes, as vectors over GF(256).

part proofs/pair

import ./field { times }

// One number for each of the two global checks.
pub data Pair { first: u8, second: u8 }

pub const zero = Pair { first: 0, second: 0 }

pub fn Pair.minus(self, other: Pair) -> Pair {
  Pair { first: @first ^ other.first, second: @second ^ other.second }
}

// Adding is the same as subtracting, but claims read better with both.
pub spec fn Pair.plus(self, other: Pair) -> Pair { @minus(other) }

pub spec fn Pair.scaled(self, factor: u8) -> Pair {
  Pair { first: times(@first, factor), second: times(@second, factor) }
}

// This is none if the first number is 0.
pub fn Pair.slope(self) -> u8? {
  if @first == 0 { none } else { field.divide(@second, @first) }
}

pub fn determinant(a: Pair, b: Pair) -> u8 {
  claim result == times(a.first, b.second) ^ times(a.second, b.first)

  field.multiply(a.first, b.second) ^ field.multiply(a.second, b.first)
}

// So much of a, and so much of b.
pub spec fn mix(a: Pair, b: Pair, amounts: Pair) -> Pair {
  opaque

  a.scaled(amounts.first).plus(b.scaled(amounts.second))
}
