import random
import sdcode { Code, Layout, Position, Unrecoverable }
import ./plain
import ./groups { at, code_like, encoded, expect_plan_kept, overwrite, sector }

fn expect_recovery(code: Code, group: [u8], lost: [Position]) {
  var rng = random.new(lost.size), damaged = copy group
  overwrite(code, edit damaged, lost, edit rng)
  code.repair(edit damaged, lost)
  expect damaged == group
}

test "a dead drive and two more sectors, in every way that small groups can lose them" {
  set_time_limit(120s)
  (drives, rows) = each((2, 3), (2, 8), (3, 2), (3, 6), (4, 1), (4, 4), (5, 3), (6, 4), (9, 2))
  code = Code.new(drives, rows, 2)
  group = encoded(code, 1)
  all = code.layout.positions()
  for drive in 0..drives {
    for i, first in all {
      for second in all[i..] {
        expect_recovery(code, group, code.layout.drive_positions(drive) + [first, second])
      }
    }
  }
}

test "a dead drive and two more sectors, in any layout" (shape: Layout, size: u8, seed: u32) {
  code = code_like(shape, size)
  var rng = random.new(seed)
  lost = shape.drive_positions(rng.below(shape.drives)) + rng.sample(shape.positions(), 2)
  expect_recovery(code, encoded(code, seed), lost)
}

test "a dead drive and two more sectors, at the corners of the largest layouts" {
  (drives, rows) = each((2, 128), (4, 64), (8, 32), (16, 16), (128, 2), (256, 1))
  code = Code.new(drives, rows, 81)
  corners = [at(0, 0), at(0, drives - 1), at(rows - 1, 0), at(rows - 1, drives - 1)]
  lost = code.layout.drive_positions(drives / 2) + [each(corners), each(corners)]
  expect_recovery(code, encoded(code, 2), lost)
}

fn expect_exact_repair(code: Code, group: [u8], lost: [Int], edit rng: random.Rng) {
  all = code.layout.positions()
  open = plain.undetermined(code.layout.drives, code.layout.rows, lost).sorted().map(i => all[i])
  plan = code.plan_repair(lost.map(i => all[i]))
  expect plan.unrecoverable == open
  expect plan.rebuilt == lost.sorted().map(i => all[i]).filter(position => not open.has(position))
  expect not lost.any(i => plan.reads.has(all[i]))
  expect_plan_kept(code, plan, group, edit rng)
}

test "every loss in a small group is repaired as far as it can be, and nothing else changes" {
  set_time_limit(120s)
  (drives, rows) = each((2, 5), (3, 4), (4, 3), (5, 2))
  code = Code.new(drives, rows, 2)
  group = encoded(code, 3)
  var rng = random.new(3)
  for mask in 0..1 << (drives * rows) {
    expect_exact_repair(code, group, plain.set_bits(mask), edit rng)
  }
}

test "so are scattered losses in any layout" (shape: Layout, size: u8, seed: u32) {
  code = code_like(shape, size)
  var rng = random.new(seed)
  all = List.filled_by(shape.rows * shape.drives, i => i)
  lost = rng.sample(all, rng.below(min(all.size, shape.rows + 4) + 1))
  expect_exact_repair(code, encoded(code, seed), lost, edit rng)
}

test "a row that lost one sector reads only its own, even beside a hopeless row" {
  code = Code.new(4, 3, 8)
  expect code.plan_repair([at(1, 2)]).reads == [at(1, 0), at(1, 1), at(1, 3)]

  plan = code.plan_repair([at(0, 0), at(0, 1), at(0, 2), at(0, 3), at(1, 2)])
  expect plan.rebuilt == [at(1, 2)] and plan.reads == [at(1, 0), at(1, 1), at(1, 3)]
}

test "an easy row comes back whatever the other rows hold, even when they're solved together" {
  code = Code.new(4, 3, 70)
  group = encoded(code, 4)
  var rng = random.new(4), damaged = copy group
  overwrite(code, edit damaged, code.layout.positions().filter(other => other.row != 1), edit rng)
  overwrite(code, edit damaged, [at(1, 2)], edit rng)
  code.repair(edit damaged, [at(0, 0), at(0, 1), at(1, 2), at(2, 1), at(2, 3)])
  expect sector(code, damaged, at(1, 2)) == sector(code, group, at(1, 2))
}

test "one plan serves every group that lost the same sectors" {
  code = Code.new(4, 3, 1)
  plan = code.plan_repair([at(0, 0), at(0, 1), at(1, 2), at(1, 3)])
  expect plan.reads
    == [at(0, 2), at(0, 3), at(1, 0), at(1, 1), at(2, 0), at(2, 1), at(2, 2), at(2, 3)]

  var first: List<u8> = [0, 0, 3, 0, 4, 5, 0, 0, 7, 254, 236, 21]
  plan.apply(edit first)
  expect first == code.pack([1, 2, 3, 4, 5, 6, 7])

  var second: List<u8> = [0, 0, 5, 4, 4, 3, 0, 0, 1, 23, 37, 51]
  plan.apply(edit second)
  expect second == [7, 6, 5, 4, 4, 3, 2, 5, 1, 23, 37, 51]
}

test "a repair with a bad argument changes nothing" {
  code = Code.new(4, 3, 1)
  var group = List.filled(13, u8(7))
  outside = each(at(-1, 0), at(3, 0), at(0, -1), at(0, 4), at(Int.max_value(), Int.min_value()))
  expect code.repair(edit group[..12], [at(0, 0), outside]) fails :no_such_sector(_)
  expect code.repair(edit group, [at(0, 0)]) fails :wrong_size(_)
  expect group == List.filled(13, u8(7))
}

test "the failure names each sector that's beyond recovery" {
  problem = Unrecoverable { sectors: [at(0, 1), at(2, 3)] }
  expect "{problem}" == "beyond recovery: row 0 of drive 1, row 2 of drive 3"
}
