// README.md's rule for a torn update: don't heal, but repair what's lost, and then encode.

import random
import sdcode { Code, Layout, Position }
import ./groups { at, code_like, drive_1, encoded, overwrite, sector, small, sound }
import ./plain

// The group `sound`, after (0, 0) is updated to 9.
const updated: List<u8> = [9, 2, 3, 8, 4, 5, 6, 7, 7, 214, 164, 117]

fn recovered(code: Code, torn: [u8], lost: [Position]) -> List<u8> {
  var group = copy torn
  code.repair(edit group, lost)
  code.encode(edit group)
  group
}

test "with just the target's row stored and a drive dead, the rule is right and a heal isn't" {
  var torn: List<u8> = [9, 0, 3, 8, 4, 0, 6, 7, 7, 0, 236, 21]
  expect recovered(small(), torn, drive_1) == updated
  expect small().heal(edit torn, drive_1).verdict == :located([at(0, 2)])
  expect torn[..4] == [9, 10, 11, 8]
}

test "encoding before the repair destroys a lost sector" {
  var torn: List<u8> = [9, 2, 3, 0, 4, 0, 6, 7, 7, 254, 236, 21]
  expect recovered(small(), torn, [at(1, 1)]) == updated
  small().encode(edit torn)
  small().repair(edit torn, [at(1, 1)])
  expect torn[5] == 0
}

test "a lost sector comes back wrong if its row holds part of its share of the update" {
  var torn: List<u8> = [9, 0, 3, 0, 4, 0, 6, 7, 7, 0, 236, 21]
  expect recovered(small(), torn, drive_1) == [9, 10, 3, 0, 4, 5, 6, 7, 7, 21, 47, 61]

  // A heal happens to undo this tear.
  _ = small().heal(edit torn, drive_1)
  expect torn == sound
}

test "so does one whose row lost several, though the update has no share in that row" {
  torn: List<u8> = [9, 2, 3, 8, 4, 0, 0, 7, 7, 254, 236, 21]
  group = recovered(small(), torn, [at(1, 1), at(1, 2)])
  expect group[5] != 5 and group[6] != 6
}

test "the rule keeps what it promises after any tear, in any layout" (
  shape: Layout,
  size: u8,
  seed: u32,
) {
  code = code_like(shape, size)
  var rng = random.new(seed)
  target = shape.data_positions()[rng.below(shape.data_sectors())]
  stale = encoded(code, seed)
  var fresh = copy stale
  code.update(edit fresh, target, rng.bytes(code.layout.sector_size))

  // Each of the update's sectors is stored whole, in part or not at all.
  var torn = copy stale
  for position in code.update_positions(target) {
    (start, whole) = (code.layout.offset(position), code.layout.sector_size)
    end = start + [0, rng.below(whole), whole][rng.below(3)]
    torn[start..end].copy_from(fresh[start..end])
  }

  drive = shape.drive_positions(rng.below(shape.drives))
  lost = rng.sample(drive, rng.below(shape.rows + 1)) + rng.sample(shape.positions(), rng.below(3))
  overwrite(code, edit torn, lost, edit rng)

  group = recovered(code, torn, lost)
  expect plain.is_sound(shape.drives, shape.rows, group)
  for position in shape.data_positions() {
    if not lost.has(position) {
      expect sector(code, group, position) == sector(code, torn, position)
      continue
    }

    others = shape.positions().filter(other => other.row == position.row and other != position)
    for whole in [stale, fresh] {
      if others.all(other => sector(code, torn, other) == sector(code, whole, other))
          and not others.any(other => lost.has(other)) {
        expect sector(code, group, position) == sector(code, whole, position)
      }
    }
  }
}
