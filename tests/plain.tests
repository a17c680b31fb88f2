// A slow and obvious version of the code, for the tests to compare with. It calls nothing of the
// package's, so that one slip can't be in both.

// Multiplies two polynomials, and takes the remainder by x^8 + x^4 + x^3 + x^2 + 1.
pub fn multiply(a: u8, b: u8) -> u8 {
  var product = 0
  for bit in 0..8 {
    if (b >> bit) & 1 == 1 { product ^= Int(a) << bit }
  }

  for bit in reverse 8..15 {
    if (product >> bit) & 1 == 1 { product ^= 0x11d << (bit - 8) }
  }

  u8(product)
}

expect multiply(2, 0x80) == 0x1d and multiply(3, 7) == 9
