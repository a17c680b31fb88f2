// Arithmetic on bytes as members of the field GF(256). Adding and subtracting are both XOR.

// What x^8 reduces to, modulo the usual polynomial x^8 + x^4 + x^3 + x^2 + 1. It's part of the
// stored format.
const reduction: u8 = 0x1d

// The powers of 2 run through every byte but 0, and then repeat.
const period = 255

// There are two periods here, so that the sum of two logarithms needs no remainder.
const powers = list_powers()
const logarithms = list_logarithms()

pub fn multiply(a: u8, b: u8) -> u8 {
  if a == 0 or b == 0 { 0 } else { powers[Int(logarithms[a]) + logarithms[b]] }
}

pub fn divide(a: u8, b: u8) -> u8 {
  require b != 0

  if a == 0 { 0 } else { powers[Int(logarithms[a]) + period - logarithms[b]] }
}

fn list_powers() -> [u8; 2 * period + 1] {
  var list = [u8(1); 2 * period + 1]
  for i in 1..list.size {
    list[i] = (list[i - 1] <<% 1) ^ (if list[i - 1] >= 0x80 { reduction } else { 0 })
  }

  list
}

fn list_logarithms() -> [u8; 256] {
  var list = [u8(0); 256]
  for exponent in 0..period { list[powers[exponent]] = u8(exponent) }
  list
}
