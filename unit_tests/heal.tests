import random
import sdcode { BadArgument, Code, Damaged, Layout, Position, Scrub, Unrecoverable }
import ./groups { at, code_like, drive_1, encoded, overwrite, read_back, small, sound }

fn located(wrong: [Position]) -> Scrub { Scrub { verdict: :located(wrong), unchecked: [] } }

fn expect_heal(code: Code, group: [u8], lost: [Position], found: Scrub, healthy: [u8]) {
  expect code.scrub(group, lost) == found
  var healed = copy group
  expect code.heal(edit healed, lost) == found
  expect healed == healthy
}

fn expect_damaged(code: Code, group: [u8], lost: [Position], unchecked: [Position] = []) {
  expect code.scrub(group, lost) == Scrub { verdict: :damaged, unchecked }
  var healed = copy group
  expect code.heal(edit healed, lost) fails Damaged {}
  expect healed == group
}

test "a clean group is repaired" {
  lost = each(List<Position>(), drive_1, drive_1 + [at(0, 0)])
  expect_heal(small(), read_back(lost), lost, Scrub { verdict: :clean, unchecked: [] }, sound)
}

test "with a drive and two sectors lost, no survivor is checked" {
  lost = drive_1 + [at(0, 0), at(1, 2)]
  unchecked = [at(0, 2), at(0, 3), at(1, 0), at(1, 3), at(2, 0), at(2, 2), at(2, 3)]
  found = Scrub { verdict: :clean, unchecked }
  expect_heal(small(), read_back(lost), lost, found, sound)
  expect small().scrub(read_back(lost, [(at(2, 0), 9)]), lost) == found
}

test "a wrong sector beside a dead drive is healed, though a repair trusts it" {
  var group = read_back(drive_1, [(at(0, 2), 9)])
  expect_heal(small(), group, drive_1, located([at(0, 2)]), sound)
  small().repair(edit group, drive_1)
  expect group[..4] == [1, 8, 9, 0]
}

test "a wrong global check is healed while the parity drive is dead" {
  group: List<u8> = [1, 2, 3, 0, 4, 5, 6, 0, 7, 0, 236, 0]
  expect_heal(small(), group, small().layout.drive_positions(3), located([at(2, 1)]), sound)
}

test "two wrong sectors are healed in different rows, and not in the same one" {
  group = read_back([], [(at(0, 0), 9), (at(2, 3), 0)])
  expect_heal(small(), group, [], located([at(0, 0), at(2, 3)]), sound)
  expect_damaged(small(), read_back([], [(at(0, 0), 2), (at(0, 1), 1)]), [])
}

test "a wrong drive is healed, unless any drive would explain it" {
  expect_heal(small(), read_back(drive_1), [], located(drive_1), sound)
  expect_damaged(Code.new(4, 4, 1), List.filled_by(16, i => u8(if i % 4 == 2 { 1 } else { 0 })), [])
}

test "with one check to spare, a wrong sector is healed only if its row lost nothing" {
  changes: List<(Position, u8)> = [(at(1, 2), 9)]
  (few, many) = ([at(0, 0), at(0, 1)], drive_1 + [at(0, 0)])
  expect_heal(small(), read_back(few, changes), few, located([at(1, 2)]), sound)
  expect_damaged(small(), read_back(many, changes), many)
}

test "a heal gives up on what a repair does, and rebuilds nothing of a damaged group" {
  row_0: List<Position> = [at(0, 0), at(0, 1), at(0, 2), at(0, 3)]
  (lost, unchecked) = (row_0 + [at(1, 0)], [at(1, 1), at(1, 2), at(1, 3)])
  var group = read_back(lost)
  expect small().scrub(group, lost) == Scrub { verdict: :clean, unchecked }
  expect small().heal(edit group, lost) fails Unrecoverable { sectors: row_0, unchecked }
  expect group == read_back(row_0)
  expect_damaged(small(), read_back(lost, [(at(2, 0), 9)]), lost, unchecked)
}

test "a heal that fails says which survivors it rebuilt from, unchecked" {
  row_0: List<Position> = [at(0, 0), at(0, 1), at(0, 2), at(0, 3)]
  (lost, unchecked) = (row_0 + [at(1, 1)], [at(1, 0), at(1, 2), at(1, 3)])
  var healed = read_back(lost, [(at(1, 0), 9)]), repaired = copy healed
  expect small().heal(edit healed, lost) fails Unrecoverable { sectors: row_0, unchecked }
  expect healed == [0, 0, 0, 0, 9, 8, 6, 7, 7, 254, 236, 21]
  expect small().repair(edit repaired, lost) fails Unrecoverable { sectors: row_0, unchecked: [] }
  expect repaired == healed

  var group = read_back(row_0)
  expect small().heal(edit group, row_0) fails Unrecoverable { sectors: row_0, unchecked: [] }
}

test "with two drives lost, a heal changes nothing, and its failure's text names only those" {
  lost = [at(0, 0), at(0, 1), at(1, 0), at(1, 1), at(2, 0), at(2, 1)]
  unchecked = [at(0, 2), at(0, 3), at(1, 2), at(1, 3), at(2, 2), at(2, 3)]
  var group: List<u8> = [0, 0, 3, 0, 0, 0, 6, 7, 0, 0, 236, 21]
  expect small().heal(edit group, lost) fails Unrecoverable { sectors: lost, unchecked }
  expect group == [0, 0, 3, 0, 0, 0, 6, 7, 0, 0, 236, 21]
  expect "{Unrecoverable { sectors: lost, unchecked }}"
    == "beyond recovery: row 0 of drive 0, row 0 of drive 1, row 1 of drive 0, row 1 of drive 1, "
      + "row 2 of drive 0, row 2 of drive 1"
}

test "a repair and a heal name the first lost sector that's outside the group, before its size" {
  lost = [at(0, 0), at(3, 0), at(0, 4)]
  var group = copy sound[..11]
  expect small().repair(edit group, lost) fails :no_such_sector(at(3, 0))
  expect small().heal(edit group, lost) fails :no_such_sector(at(3, 0))
  expect group == sound[..11]
  expect "{BadArgument.no_such_sector(at(3, 0))}" == "the group has no row 3 of drive 0"
}

test "a torn update is undone or finished, if only one sector is out of step" {
  var updated = copy sound
  small().update(edit updated, at(0, 1), [9])
  expect updated == [1, 9, 3, 11, 4, 5, 6, 7, 7, 54, 119, 70]

  expect_heal(small(), read_back([], [(at(0, 1), 9)]), [], located([at(0, 1)]), sound)
  expect_heal(small(), updated[..11] + sound[11..], [], located([at(2, 3)]), updated)
  expect_damaged(small(), updated[..4] + sound[4..], [])
}

// README.md warns of this.
test "beside a dead drive, two wrong sectors can pass for one wrong sector elsewhere" {
  code = Code.new(4, 3, 1)
  (target, good) = (at(0, 0), at(2, 3))
  var mistaken = read_back([], [(target, 9)])
  code.repair(edit mistaken, drive_1 + [at(0, 3), good])

  group = read_back(drive_1, [(target, 9), (at(0, 3), mistaken[3])])
  expect_heal(code, group, drive_1, located([good]), mistaken)
}

test "one flipped bit beside a dead drive is healed in a large group, and a second isn't" {
  code = Code.new(8, 16, 4096)
  (healthy, lost) = (encoded(code, 1), code.layout.drive_positions(1))
  var group = copy healthy
  for sector in lost {
    group[code.layout.offset(sector)..code.layout.end(sector)].fill(0)
  }

  group[code.layout.end(at(3, 4)) - 1] ^= 1
  expect_heal(code, group, lost, located([at(3, 4)]), healthy)

  before = copy group
  expect code.scrub(group[1..], lost) fails :wrong_size(_)
  expect code.heal(edit group[1..], lost) fails :wrong_size(_)
  expect code.scrub(group, lost + [at(16, 0)]) fails :no_such_sector(_)
  expect code.heal(edit group, lost + [at(16, 0)]) fails :no_such_sector(_)
  expect group == before

  group[code.layout.offset(at(9, 0))] ^= 1
  expect_damaged(code, group, lost)
}

test "one wrong sector is healed if no row lost two, in any layout" (
  shape: Layout,
  size: u8,
  seed: u32,
) {
  code = code_like(shape, size)
  var rng = random.new(seed), group = encoded(code, seed)
  wrong = rng.sample(shape.positions(), 1)
  one_per_row = List.filled_by(shape.rows, row => at(row, rng.below(shape.drives)))
  lost = rng.sample(one_per_row, rng.below(shape.rows + 1)).filter(sector => not wrong.has(sector))
  overwrite(code, edit group, lost + wrong, edit rng)
  expect_heal(code, group, lost, located(wrong), encoded(code, seed))
}

test "two wrong sectors are healed unless they share a row, in any layout" (
  shape: Layout,
  size: u8,
  seed: u32,
) {
  code = code_like(shape, size)
  var rng = random.new(seed), group = encoded(code, seed)
  wrong = rng.sample(shape.positions(), 2).sorted()
  overwrite(code, edit group, wrong, edit rng)
  if wrong[0].row == wrong[1].row {
    expect_damaged(code, group, [])
  } else {
    expect_heal(code, group, [], located(wrong), encoded(code, seed))
  }
}

test "any wrong sectors of one drive are healed, in any layout" (shape: Layout, seed: u32) {
  code = Code.new(shape.drives, shape.rows, 8)
  var rng = random.new(seed), group = encoded(code, seed)
  drive = shape.drive_positions(rng.below(shape.drives))
  stale = rng.sample(drive, 1 + rng.below(shape.rows)).sorted()
  overwrite(code, edit group, stale, edit rng)
  expect_heal(code, group, [], located(stale), encoded(code, seed))
}

test "the failure says that the group is damaged" {
  expect "{Damaged {}}" == "the group is damaged, and its wrong sectors can't be located"
}
