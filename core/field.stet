// Arithmetic on bytes as members of the field GF(256). Adding and subtracting are both XOR.

part proofs/field

// What x^8 reduces to, modulo the usual polynomial x^8 + x^4 + x^3 + x^2 + 1. It's part of the
// stored format.
const reduction: u8 = 0x1d

// The powers of 2 run through every byte but 0, and then repeat.
const period = 255

// There are two periods here, so that the sum of two logarithms needs no remainder.
const powers = list_powers()
const logarithms = list_logarithms()

// What a product is, without the tables: long multiplication, a bit of b at a time.
pub spec fn times(a: u8, b: u8) -> u8 {
  opaque

  decreases b

  if b == 0 {
    0
  } else {
    times_two(times(a, b >> 1)) ^ (if b & 1 == 1 { a } else { 0 })
  }
}

// This spells the polynomial out again, so that a slip in the tables can't be in both.
fn times_two(a: u8) -> u8 {
  (a <<% 1) ^ (if a >= 0x80 { 0b1_1101 } else { 0 })
}

pub fn multiply(a: u8, b: u8) -> u8 {
  claim result == times(a, b) by { tables_multiply(a, b) }

  look_up_product(a, b)
}

pub fn divide(a: u8, b: u8) -> u8 {
  proved require b != 0
  claim times(result, b) == a by { tables_divide(a, b) }

  look_up_quotient(a, b)
}

fn look_up_product(a: u8, b: u8) -> u8 {
  if a == 0 or b == 0 { 0 } else { powers[Int(logarithms[a]) + logarithms[b]] }
}

fn look_up_quotient(a: u8, b: u8) -> u8 {
  if a == 0 { 0 } else { powers[Int(logarithms[a]) + period - logarithms[b]] }
}

fn list_powers() -> [u8; 2 * period + 1] {
  var list = [u8(1); 2 * period + 1]
  for i in 1..list.size {
    list[i] = (list[i - 1] <<% 1) ^ (if list[i - 1] >= 0x80 { reduction } else { 0 })
  }

  list
}

fn list_logarithms() -> [u8; 256] {
  var list = [u8(0); 256]
  for exponent in 0..period { list[powers[exponent]] = u8(exponent) }
  list
}
