// The tables agree with long multiplication, and that obeys the laws of a field.

part of field

// The build tries every pair of bytes, and the proofs start from what it finds.
const are_tables_right: Bool = check_tables()

fn check_tables() -> Bool {
  every a in 0..256 {
    every b in 0..256 { is_right_for(u8(a), u8(b)) }
  }
}

fn is_right_for(a: u8, b: u8) -> Bool {
  look_up_product(a, b) == times_two(look_up_product(a, b >> 1)) ^ (if b & 1 == 1 { a } else { 0 })
    and (b == 0
      or (look_up_product(look_up_quotient(a, b), b) == a
        and look_up_quotient(look_up_product(a, b), b) == a))
}

proof fn pair_was_checked(a: u8, b: u8) {
  claim is_right_for(a, b)

  prove are_tables_right
}

proof fn tables_multiply(a: u8, b: u8) {
  decreases b
  claim look_up_product(a, b) == times(a, b)

  pair_was_checked(a, b)
  if b != 0 { tables_multiply(a, b >> 1) }
}

proof fn tables_divide(a: u8, b: u8) {
  require b != 0
  claim times(look_up_quotient(a, b), b) == a
  claim look_up_quotient(times(a, b), b) == a

  pair_was_checked(a, b)
  tables_multiply(a, b)
}

pub proof fn cancels(a: u8, b: u8, factor: u8) {
  require factor != 0, times(a, factor) == times(b, factor)
  claim a == b

  tables_divide(a, factor)
  tables_divide(b, factor)
}

pub proof fn zero_and_one(a: u8) {
  decreases a
  claim times(a, 0) == 0 and times(0, a) == 0
  claim times(a, 1) == a and times(1, a) == a

  if a != 0 { zero_and_one(a >> 1) }
}

pub proof fn distributes(a: u8, b: u8, c: u8) {
  decreases c
  claim times(a ^ b, c) == times(a, c) ^ times(b, c)

  if c != 0 { distributes(a, b, c >> 1) }
}

proof fn doubles(a: u8, b: u8) {
  decreases b
  claim times(times_two(a), b) == times_two(times(a, b))

  if b != 0 { doubles(a, b >> 1) }
}

pub proof fn reorders(a: u8, b: u8, c: u8) {
  decreases b
  claim times(times(a, b), c) == times(times(a, c), b)

  if b != 0 {
    reorders(a, b >> 1, c)
    distributes(times_two(times(a, b >> 1)), a, c)
    doubles(times(a, b >> 1), c)
  }
}

pub proof fn commutes(a: u8, b: u8) {
  claim times(a, b) == times(b, a)

  reorders(1, a, b)
  zero_and_one(a)
  zero_and_one(b)
}

pub proof fn associates(a: u8, b: u8, c: u8) {
  claim times(times(a, b), c) == times(a, times(b, c))

  commutes(a, b)
  reorders(b, a, c)
}

pub proof fn distributes_right(a: u8, b: u8, c: u8) {
  claim times(a, b ^ c) == times(a, b) ^ times(a, c)

  distributes(b, c, a)
  commutes(a, b)
}

pub proof fn in_any_order(a: u8, b: u8, c: u8) {
  spec product = times(a, times(b, c))

  claim product == times(b, times(a, c)) and product == times(b, times(c, a))
  claim product == times(c, times(a, b)) and product == times(c, times(b, a))

  commutes(a, b)
  associates(a, b, c)
  associates(b, a, c)
}

pub proof fn regroups(a: u8, b: u8, c: u8, d: u8) { claim (a ^ b) ^ (c ^ d) == (a ^ c) ^ (b ^ d) }
