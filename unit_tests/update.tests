import random
import sdcode { Code, Layout, Position, WrongSize }
import ./groups { at, code_like, encoded, overwrite, sector }
import ./plain

fn encoded_with(code: Code, group: [u8], target: Position, contents: [u8]) -> List<u8> {
  var fresh = copy group
  fresh[code.layout.offset(target)..code.layout.end(target)].copy_from(contents)
  code.encode(edit fresh)
  fresh
}

test "updating any sector leaves the same bytes as encoding afresh" {
  (drives, rows) = each((2, 3), (2, 128), (3, 2), (3, 5), (4, 1), (6, 7), (16, 16), (256, 1))
  code = Code.new(drives, rows, 3)
  var rng = random.new(1), group = encoded(code, 1)
  for target in code.layout.data_positions() {
    contents = rng.bytes(3)
    expected = encoded_with(code, group, target, contents)
    code.update(edit group, target, contents)
    expect group == expected
  }

  expect plain.is_sound(drives, rows, group)
}

test "an update needs and changes only the few sectors that it lists" (
  shape: Layout,
  size: u8,
  seed: u32,
) {
  code = code_like(shape, size)
  var rng = random.new(seed), group = encoded(code, seed)
  target = shape.data_positions()[rng.below(shape.data_sectors())]
  contents = rng.bytes(code.layout.sector_size)
  expected = encoded_with(code, group, target, contents)

  listed = code.update_positions(target)
  expect listed.size <= if shape.drives == 2 { 6 } else { 5 }
  overwrite(code, edit group, shape.positions().filter(other => not listed.has(other)), edit rng)
  before = copy group
  code.update(edit group, target, contents)
  for position in shape.positions() {
    source = if listed.has(position) { expected[..] } else { before[..] }
    expect sector(code, group, position) == sector(code, source, position)
  }
}

test "the sectors that an update lists" {
  code = Code.new(4, 3, 1)
  expect code.update_positions(at(0, 1)) == [at(0, 1), at(0, 3), at(2, 1), at(2, 2), at(2, 3)]
  expect code.update_positions(at(2, 0)) == [at(2, 0), at(2, 1), at(2, 2), at(2, 3)]
}

test "the smallest group has one data sector, and any one sector gives back the rest" {
  code = Code.new(2, 3, 1)
  var group = code.pack([9])
  expect group == [9, 9, 14, 14, 7, 7]
  expect code.update_positions(at(0, 0)) == code.layout.positions()
  code.update(edit group, at(0, 0), [5])
  expect group == [5, 5, 6, 6, 3, 3]

  var left: List<u8> = [0, 0, 0, 0, 0, 3]
  code.repair(edit left, code.layout.positions().filter(position => position != at(2, 1)))
  expect left == group
}

test "updates that are made while a drive is dead survive its rebuild" {
  code = Code.new(5, 4, 100)
  dead = each(0..5)
  lost = code.layout.drive_positions(dead)
  var rng = random.new(dead), healthy = encoded(code, 2)
  var degraded = copy healthy
  for target in code.layout.data_positions().filter(position => position.drive != dead) {
    contents = rng.bytes(100)
    healthy = encoded_with(code, healthy, target, contents)
    overwrite(code, edit degraded, lost, edit rng)
    code.update(edit degraded, target, contents)
  }

  code.repair(edit degraded, lost + [at(0, 1), at(3, 2)])
  expect degraded == healthy
}

test "a check that's lost during an update stays lost, until it's repaired" {
  code = Code.new(4, 3, 20)
  (target, check) = (at(1, 0), each(at(1, 3), at(2, 1), at(2, 2), at(2, 3)))
  var rng = random.new(5), group = encoded(code, 5)
  contents = rng.bytes(20)
  expected = encoded_with(code, group, target, contents)

  overwrite(code, edit group, [check], edit rng)
  code.update(edit group, target, contents)
  expect sector(code, group, check) != sector(code, expected, check)
  code.repair(edit group, [check])
  expect group == expected
}

test "an update with a bad argument changes nothing" {
  code = Code.new(4, 3, 1)
  var group = encoded(code, 3)
  expect code.update(edit group, each(at(0, 3), at(2, 1), at(2, 2)), [9]) fails :not_data(_)
  expect code.update(edit group, each(at(3, 0), at(0, -1)), [9]) fails :no_such_sector(_)
  expect code.update(edit group, at(0, 0), [9, 9]) fails :wrong_size(_)
  expect code.update(edit group[..11], at(0, 0), [9]) fails :wrong_size(_)
  expect code.update_positions(at(0, 3)) fails :not_data(_)
  expect group == encoded(code, 3)
}

test "an update is refused for the group's size, then the contents' size, and then the target" {
  code = Code.new(4, 3, 1)
  var group = encoded(code, 3)
  (short, long) = (WrongSize { expected: 12, actual: 11 }, WrongSize { expected: 1, actual: 2 })
  expect code.update(edit group[..11], at(0, 3), [9, 9]) fails :wrong_size(short)
  expect code.update(edit group, at(0, 3), [9, 9]) fails :wrong_size(long)
  expect code.update(edit group, at(0, 3), [9]) fails :not_data(at(0, 3))
}
