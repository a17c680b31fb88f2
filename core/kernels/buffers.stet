// Loops over whole buffers, which the compiler vectorizes as they are.

import ../field { times }
import ./multipliers { multiplier_was_checked, multipliers }

pub simd fn is_zero(bytes: [u8]) -> Bool {
  claim result == every value in bytes { value == 0 }

  var bits: u8 = 0
  for value in bytes { bits |= value }

  bits == 0
}

pub simd fn add(edit target: [u8], source: [u8]) {
  require target.size == source.size
  claim every i in 0..target.size { target[i] == (old target)[i] ^ source[i] }

  for i in 0..target.size { target[i] ^= source[i] }
}

pub simd fn add_multiple(edit target: [u8], source: [u8], factor: u8) {
  require target.size == source.size
  claim every i in 0..target.size { target[i] == (old target)[i] ^ times(factor, source[i]) }

  proof multiplier_was_checked(factor)

  low = multipliers[factor].low
  high = multipliers[factor].high
  for i in 0..target.size { target[i] ^= low[source[i] & 15] ^ high[source[i] >> 4] }
}
