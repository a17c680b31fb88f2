import random
import ../unit_tests/groups { at }
import ../unit_tests/plain
import ./layout { Layout }

fn expect_exact(shape: Layout, lost: [Int]) {
  positions = shape.positions()
  open = plain.undetermined(shape.drives, shape.rows, lost)
  found = triage(lost.map(i => positions[i]))
  expect found.unrecoverable == open.sorted().map(i => positions[i])
  expect found.recoverable == lost.filter(i => not open.has(i)).sorted().map(i => positions[i])
}

test "every loss in a small group is judged as Gaussian elimination judges it" {
  set_time_limit(120s)
  (drives, rows) = each((2, 6), (3, 4), (4, 3), (6, 2), (9, 1))
  shape = Layout.new(drives, rows, 1)
  for mask in 0..1 << (drives * rows) { expect_exact(shape, plain.set_bits(mask)) }
}

test "scattered losses in any layout are judged the same way" (shape: Layout, seed: u32) {
  var rng = random.new(seed)
  all = List.filled_by(shape.rows * shape.drives, i => i)
  expect_exact(shape, rng.sample(all, rng.below(min(all.size, 24) + 1)))
}

test "a sector that's named twice is lost once" {
  found = triage([at(1, 2), at(0, 1), at(1, 2), at(1, 0), at(1, 2), at(1, 2)])
  expect found.recoverable == [at(0, 1), at(1, 0), at(1, 2)]
  expect found.extras == [at(1, 2)] and found.unrecoverable.is_empty()
}
