import random
import sdcode { Code, Layout, Position, Scrub }
import ./plain
import ./groups { at, code_like, encoded, overwrite }

// Damages a sound group, and compares the scrub with Gaussian elimination.
fn expect_plain_scrub(code: Code, healthy: [u8], lost: [Int], wrong: [Int], edit rng: random.Rng) {
  (drives, rows, all) = (code.layout.drives, code.layout.rows, code.layout.positions())
  var group = copy healthy
  overwrite(code, edit group, (lost + wrong).map(i => all[i]), edit rng)

  found = code.scrub(group, lost.map(i => all[i]))
  totals = plain.sums(drives, rows, group)
  expect (found.verdict == :clean) == plain.can_be_sound(drives, rows, totals, lost)
  expect found.unchecked == plain.unchecked(drives, rows, lost).map(i => all[i])
}

test "every loss in a small group, with up to two wrong sectors, is scrubbed as the ticket says" {
  set_time_limit(120s)
  (drives, rows) = each((2, 4), (3, 3), (4, 2), (5, 1))
  code = Code.new(drives, rows, 2)
  healthy = encoded(code, 1)
  all = List.filled_by(drives * rows, i => i)
  var rng = random.new(1)
  for mask in 0..1 << all.size {
    for count in 0..=2 {
      expect_plain_scrub(code, healthy, plain.set_bits(mask), rng.sample(all, count), edit rng)
    }
  }
}

test "a sound group is clean, whatever is lost" (shape: Layout, size: u8, seed: u32) {
  code = code_like(shape, size)
  var rng = random.new(seed), group = encoded(code, seed)
  all = shape.positions()
  lost = rng.sample(all, rng.below(min(all.size, shape.rows + 4) + 1))
  overwrite(code, edit group, lost, edit rng)
  expect code.scrub(group, lost).verdict == :clean
}

test "a flipped bit is noticed in every byte of every block size" {
  code = Code.new(3, 2, 64 + 16 + 3)
  lost = each(List<Position>(), [at(0, 0), at(1, 1)], [at(0, 1), at(0, 2), at(1, 1)])
  var group = encoded(code, 2)
  for sector in code.layout.positions().filter(sector => not lost.has(sector)) {
    for i in code.layout.offset(sector)..code.layout.end(sector) {
      group[i] ^= u8(1 << (i % 8))
      expect code.scrub(group, lost).verdict != :clean
      group[i] ^= u8(1 << (i % 8))
    }
  }
}

test "the lost sectors may be in any order, and a repeat doesn't use up a check" {
  code = Code.new(4, 3, 1)
  group = encoded(code, 3)
  lost = [at(2, 3), at(0, 2), at(2, 3), at(0, 0), at(0, 2), at(0, 0)]
  expect code.scrub(group, lost) == Scrub { verdict: :clean, unchecked: [] }
  expect code.scrub(group, lost + [at(2, 1)]).unchecked == [at(0, 1), at(0, 3), at(2, 0), at(2, 2)]
}

test "a bad argument is refused as a repair refuses it" {
  code = Code.new(4, 3, 1)
  group = List.filled(13, u8(7))
  outside = each(at(-1, 0), at(3, 0), at(0, -1), at(0, 4), at(Int.max_value(), Int.min_value()))
  expect code.scrub(group[..each(12, 13)], [at(0, 0), outside]) fails :no_such_sector(outside)
  expect code.scrub(group, [at(0, 0)]) fails :wrong_size(sdcode.WrongSize {
    expected: 12,
    actual: 13,
  })
}
