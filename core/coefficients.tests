import random
import ./layout { max_rows }
import ../unit_tests/plain

fn accepts(shape: Layout, coefficients_of: fn(Position) -> Pair) -> Bool {
  verify(List.filled_by(shape.rows, row => {
    List.filled_by(shape.drives, drive => coefficients_of(Position { row, drive }))
  }))
}

// A layout with fewer rows has the same coefficients for those, so this covers every layout.
test "the tallest layout on each number of drives is verified" {
  set_time_limit(120s)
  for drives in 2..=256 {
    tallest = Layout.new(drives, max_rows(drives), 1)
    expect accepts(tallest, position => of(tallest, position))
  }
}

test "the coefficients, worked by hand" {
  shape = Layout.new(6, 32, 1)
  expect of(shape, Position { row: 0, drive: 3 }) == Pair { first: 3, second: 5 }
  expect of(shape, Position { row: 1, drive: 2 }) == Pair { first: 2, second: 20 }
  expect of(shape, Position { row: 31, drive: 0 }) == Pair { first: 0, second: 0 }
}

test "coefficients that repeat in each row are refused" {
  shape = Layout.new(4, 2, 1)
  expect not accepts(shape, position => of(shape, Position { ..position, row: 0 }))
}

test "coefficients that can't tell two drives apart are refused" {
  shape = Layout.new(4, 2, 1)
  expect not accepts(shape, position => of(shape, Position {
    ..position,
    drive: position.drive / 2,
  }))
}

test "a second check that only repeats the first is refused" {
  expect not accepts(Layout.new(4, 1, 1), position => {
    Pair { first: u8(position.drive), second: u8(position.drive) }
  })
}

// The textbook choice for a Reed-Solomon code looks as good, but some losses defeat it.
test "the powers of a generator and their squares are refused" {
  shape = Layout.new(8, 16, 1)
  expect not accepts(shape, position => {
    var power: u8 = 1
    for _ in 0..position.row * 8 + position.drive { power = plain.multiply(power, 2) }
    Pair { first: power, second: plain.multiply(power, power) }
  })
}

// Every other two of these sectors have a slope of their own, so nothing else is wrong with them.
test "two sectors of a row that the first check can't tell apart are refused" {
  shape = Layout.new(2, 3, 1)
  (row, second) = (each(0..3), u8(each(0, 7)))
  expect not accepts(shape, position => {
    if position == Position { row, drive: 1 } {
      Pair { first: 0, second }
    } else {
      of(shape, position)
    }
  })
}

// Whether Gaussian elimination recovers one sector in every row and two more. If there's only one
// more, it gets only the first global check, since that's all that the solver uses.
fn can_solve_everything(shape: Layout, table: [Pair]) -> Bool {
  for mask in 0..1 << table.size {
    lost = plain.set_bits(mask)
    extras = lost.size - Set.of(lost.map(i => i / shape.drives)).size
    if not (1 <= extras <= 2) { continue }

    var matrix = List.filled_by(shape.rows, row => {
      lost.map(i => u8(if i / shape.drives == row { 1 } else { 0 }))
    })

    matrix.push(lost.map(i => table[i].first))
    if extras == 2 { matrix.push(lost.map(i => table[i].second)) }
    if not plain.undetermined_by(matrix, lost).is_empty() { return false }
  }

  true
}

test "random coefficients are accepted exactly when every promised loss can be solved" {
  set_time_limit(120s)
  (drives, rows) = each((2, 3), (3, 2), (4, 1))
  shape = Layout.new(drives, rows, 1)
  var rng = random.new(drives), accepted = 0
  for _ in 0..500 {
    // With so few values, good and bad tables are both common.
    table = shape.positions().map(_ => Pair { first: u8(rng.below(8)), second: u8(rng.below(8)) })
    is_accepted = accepts(shape, position => table[shape.offset(position)])
    expect is_accepted == can_solve_everything(shape, table)
    if is_accepted { accepted += 1 }
  }

  expect 50 <= accepted <= 450
}
