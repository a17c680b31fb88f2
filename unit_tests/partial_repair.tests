import random
import sdcode { Code, Layout, Plan, Position, Unrecoverable }
import ./plain
import ./groups {
  at, code_like, drive_1, encoded, expect_plan_kept, overwrite, read_back, sector, small,
}

fn applied(plan: Plan, take group: List<u8>) -> List<u8> {
  plan.apply(edit group)
  group
}

fn expect_lists(
  plan: Plan,
  reads: [Position],
  rebuilt: [Position],
  unrecoverable: [Position] = [],
) {
  expect plan.reads == reads
  expect plan.rebuilt == rebuilt
  expect plan.unrecoverable == unrecoverable
}

test "one sector of a dead drive comes from its own row, whatever the others hold" {
  plan = small().plan_partial_repair(drive_1, [at(1, 1)])
  expect_lists(plan, [at(1, 0), at(1, 2), at(1, 3)], [at(1, 1)])
  expect applied(plan, read_back(drive_1)) == [1, 0, 3, 0, 4, 5, 6, 7, 7, 0, 236, 21]
  expect applied(plan, [9, 9, 9, 9, 4, 9, 6, 7, 9, 9, 9, 9]) == [9, 9, 9, 9, 4, 5, 6, 7, 9, 9, 9, 9]
}

test "the wanted list may be out of order, and have repeats, checks and survivors" {
  plan = small().plan_partial_repair(drive_1, [at(2, 1), at(0, 1), at(2, 1), at(1, 0)])
  reads = [at(0, 0), at(0, 2), at(0, 3), at(2, 0), at(2, 2), at(2, 3)]
  expect_lists(plan, reads, [at(0, 1), at(2, 1)])
  expect applied(plan, read_back(drive_1)) == [1, 2, 3, 0, 4, 0, 6, 7, 7, 254, 236, 21]
}

test "if nothing that's wanted is lost, the plan does nothing" {
  wanted: List<Position> = each([at(0, 0)], List<Position>())
  plan = small().plan_partial_repair(drive_1, wanted)
  expect_lists(plan, [], [])
  expect applied(plan, read_back(drive_1)) == read_back(drive_1)
}

test "a hard row that isn't wanted adds no reads" {
  lost = small().layout.drive_positions(3) + [at(0, 0), at(0, 1)]
  plan = small().plan_partial_repair(lost, [at(2, 3)])
  expect_lists(plan, [at(2, 0), at(2, 1), at(2, 2)], [at(2, 3)])
  expect applied(plan, read_back(lost)) == [0, 0, 3, 0, 4, 5, 6, 0, 7, 254, 236, 21]
}

test "a hopeless row is a failure only for its wanted sectors" {
  lost = [at(0, 0), at(0, 1), at(0, 2), at(0, 3), at(1, 0)]
  reads = [at(1, 1), at(1, 2), at(1, 3)]
  easy = small().plan_partial_repair(lost, [at(1, 0)])
  expect_lists(easy, reads, [at(1, 0)])
  expect applied(easy, read_back(lost)) == [0, 0, 0, 0, 4, 5, 6, 7, 7, 254, 236, 21]

  both = small().plan_partial_repair(lost, [at(1, 0), at(0, 2)])
  expect_lists(both, reads, [at(1, 0)], [at(0, 2)])
  var group = read_back(lost)
  expect both.apply(edit group) fails Unrecoverable { sectors: [at(0, 2)], unchecked: [] }
  expect group == [0, 0, 0, 0, 4, 5, 6, 7, 7, 254, 236, 21]
}

test "on 8 drives by 16 rows, a sector takes 7 reads and a drive 112" {
  code = Code.new(8, 16, 4096)
  group = encoded(code, 6)
  dead = code.layout.drive_positions(1)
  plan = code.plan_partial_repair(dead, [at(3, 1)])
  expect_lists(plan, [0, 2, 3, 4, 5, 6, 7].map(drive => at(3, drive)), [at(3, 1)])

  var rng = random.new(6), damaged = copy group
  overwrite(code, edit damaged, dead, edit rng)
  plan.apply(edit damaged)
  expect sector(code, damaged, at(3, 1)) == sector(code, group, at(3, 1))

  whole = code.plan_repair(dead)
  expect_lists(code.plan_partial_repair(dead, dead), whole.reads, whole.rebuilt)
  expect whole.reads.size == 112 and whole.rebuilt.size == 16
}

test "a position outside the group is refused, and a lost one is named first" {
  code = small()
  outside = each(at(3, 0), at(-1, 0), at(0, -1), at(Int.max_value(), Int.min_value()))
  expect code.plan_partial_repair(drive_1, [outside]) fails :no_such_sector(outside)
  expect code.plan_partial_repair(drive_1 + [at(0, 4)], [outside]) fails :no_such_sector(at(0, 4))
}

test "a buffer of the wrong size is refused, and doesn't change" {
  plan = small().plan_partial_repair(drive_1, [at(1, 1)])
  var group = copy read_back(drive_1)[..11]
  expect plan.apply(edit group) fails :wrong_size(_)
  expect group == read_back(drive_1)[..11]
}

// This is where rules 1 and 4 of NOTES.md outrank reading only the wanted rows.
test "a wanted sector that needs the global checks is rebuilt from every survivor" {
  lost = drive_1 + [at(0, 0)]
  wanted = each(at(0, 0), at(0, 1))
  plan = small().plan_partial_repair(lost, [wanted])
  expect_lists(plan, small().layout.positions().filter(other => not lost.has(other)), [wanted])
  expect applied(plan, read_back(lost)) == read_back(lost.filter(other => other != wanted))
}

// `open` is what Gaussian elimination can't work out.
fn expect_exact(code: Code, group: [u8], lost: [Position], open: [Position], wanted: [Position]) {
  all = code.layout.positions()
  rebuilt = all.filter(one => lost.has(one) and wanted.has(one) and not open.has(one))
  unrecoverable = all.filter(one => wanted.has(one) and open.has(one))
  rows = rebuilt.map(one => one.row)
  is_hard = rows.any(row => lost.count(one => one.row == row) > 1)
  reads = all.filter(one => not lost.has(one) and (is_hard or rows.has(one.row)))
  plan = code.plan_partial_repair(lost, wanted)
  expect_lists(plan, reads, rebuilt, unrecoverable)

  var rng = random.new(wanted.size)
  expect_plan_kept(code, plan, group, edit rng)
}

fn undetermined(shape: Layout, lost: [Int]) -> List<Position> {
  all = shape.positions()
  plain.undetermined(shape.drives, shape.rows, lost).map(i => all[i])
}

test "every part of every loss in a small group is repaired as far as it can be" {
  set_time_limit(120s)
  (drives, rows) = each((2, 4), (3, 3), (4, 2))
  code = Code.new(drives, rows, 2)
  group = encoded(code, 7)
  all = code.layout.positions()
  for mask in 0..1 << all.size {
    lost = plain.set_bits(mask).map(i => all[i])
    open = undetermined(code.layout, plain.set_bits(mask))
    for part in 0..1 << lost.size {
      expect_exact(code, group, lost, open, plain.set_bits(part).map(i => lost[i]))
    }
  }
}

test "so are a dead drive and a few more sectors, in any layout" (
  shape: Layout,
  size: u8,
  seed: u32,
) {
  code = code_like(shape, size)
  var rng = random.new(seed)
  all = shape.positions()
  dead = rng.below(shape.drives)
  others = List.filled_by(all.size, i => i).filter(i => all[i].drive != dead)
  bad = rng.sample(others, rng.below(4))
  numbers = bad + List.filled_by(shape.rows, row => row * shape.drives + dead)
  lost = numbers.map(i => all[i])
  wanted = rng.sample(all, rng.below(all.size + 1)) + rng.sample(lost, 1)
  expect_exact(code, encoded(code, seed), lost, undetermined(shape, numbers), wanted)
}

test "wanting every sector gives the lists of a whole repair" (shape: Layout, seed: u32) {
  code = code_like(shape, 0)
  var rng = random.new(seed)
  all = shape.positions()
  lost = rng.sample(all, rng.below(min(all.size, shape.rows + 4) + 1))
  whole = code.plan_repair(lost)
  expect_lists(code.plan_partial_repair(lost, all), whole.reads, whole.rebuilt, whole.unrecoverable)
}

test "a wanted easy row comes back whatever the others hold, even beside a wanted hard one" {
  plan = small().plan_partial_repair(drive_1 + [at(0, 0)], [at(0, 0), at(1, 1)])
  expect applied(plan, [9, 9, 9, 9, 4, 9, 6, 7, 9, 9, 9, 9])[4..] == [4, 5, 6, 7, 9, 9, 9, 9]
}
