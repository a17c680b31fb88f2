import ./layout { max_rows }
import ../tests/plain

// A layout with fewer rows has the same coefficients for those, so this covers every layout.
test "the tallest layout on each number of drives is verified" {
  set_time_limit(120s)
  for drives in 2..=256 {
    tallest = Layout.new(drives, max_rows(drives), 1)
    expect verify(tallest, position => of(tallest, position))
  }
}

test "the coefficients, worked by hand" {
  shape = Layout.new(6, 32, 1)
  expect of(shape, Position { row: 0, drive: 3 }) == Pair { first: 3, second: 5 }
  expect of(shape, Position { row: 1, drive: 2 }) == Pair { first: 2, second: 20 }
  expect of(shape, Position { row: 31, drive: 0 }) == Pair { first: 0, second: 0 }
}

test "coefficients that repeat in each row are refused" {
  shape = Layout.new(4, 2, 1)
  expect not verify(shape, position => of(shape, Position { ..position, row: 0 }))
}

test "coefficients that can't tell two drives apart are refused" {
  shape = Layout.new(4, 2, 1)
  expect not verify(shape, position => of(shape, Position {
    ..position,
    drive: position.drive / 2,
  }))
}

test "a second check that only repeats the first is refused" {
  expect not verify(Layout.new(4, 1, 1), position => {
    Pair { first: u8(position.drive), second: u8(position.drive) }
  })
}

// The textbook choice for a Reed-Solomon code looks as good, but some losses defeat it.
test "the powers of a generator and their squares are refused" {
  shape = Layout.new(8, 16, 1)
  expect not verify(shape, position => {
    var power: u8 = 1
    for _ in 0..position.row * 8 + position.drive { power = plain.multiply(power, 2) }
    Pair { first: power, second: plain.multiply(power, power) }
  })
}
