import ../unit_tests/plain

test "every product matches long multiplication" {
  for a in 0..256 {
    for b in 0..256 {
      expect multiply(u8(a), u8(b)) == plain.multiply(u8(a), u8(b))
    }
  }
}

test "dividing undoes every product" {
  for a in 0..256 {
    for b in 1..256 { expect divide(multiply(u8(a), u8(b)), u8(b)) == a }
  }
}
