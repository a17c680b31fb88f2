// Helpers that make, damage and repair groups.

import random
import sdcode { Code, Layout, Plan, Position, Unrecoverable }

pub fn at(row: Int, drive: Int) -> Position { Position { row, drive } }

// The code for most worked examples, its packing of 1 to 7, and the sectors of one of its drives.
pub fn small() -> Code { Code.new(4, 3, 1) }
pub const sound: List<u8> = [1, 2, 3, 0, 4, 5, 6, 7, 7, 254, 236, 21]
pub const drive_1: List<Position> = [at(0, 1), at(1, 1), at(2, 1)]

// That group, with 0 in the lost sectors, and these bytes in some others.
pub fn read_back(lost: [Position], changes: [(Position, u8)] = []) -> List<u8> {
  var group = copy sound
  for position in lost { group[small().layout.offset(position)] = 0 }
  for (position, value) in changes { group[small().layout.offset(position)] = value }
  group
}

// A generated Layout may have sectors too large to allocate, so this takes only its shape.
pub fn code_like(shape: Layout, size: u8) -> Code {
  Code.new(shape.drives, shape.rows, size % 100 + 1)
}

pub fn sector(code: Code, group: [u8], position: Position) -> [u8] {
  group[code.layout.offset(position)..code.layout.end(position)]
}

// A sound group of random data.
pub fn encoded(code: Code, seed: Int) -> List<u8> {
  var rng = random.new(seed)
  var group = rng.bytes(code.layout.group_size())
  code.encode(edit group)
  group
}

// Changes every byte of these sectors.
pub fn overwrite(code: Code, edit group: [u8], sectors: [Position], edit rng: random.Rng) {
  for position in Set.of(sectors) {
    for i in code.layout.offset(position)..code.layout.end(position) {
      group[i] ^= u8(1 + rng.below(255))
    }
  }
}

// Expects a plan to do just what its lists say. Everything that it doesn't ask for is overwritten
// first, so it can't be using any of that.
pub fn expect_plan_kept(code: Code, plan: Plan, healthy: [u8], edit rng: random.Rng) {
  all = code.layout.positions()
  var damaged = copy healthy
  overwrite(code, edit damaged, all.filter(position => not plan.reads.has(position)), edit rng)
  var repaired = copy damaged
  if plan.unrecoverable.is_empty() {
    plan.apply(edit repaired)
  } else {
    sectors = plan.unrecoverable
    expect plan.apply(edit repaired) fails Unrecoverable { sectors, unchecked: [] }
  }

  for position in all {
    source = if plan.rebuilt.has(position) { healthy } else { damaged[..] }
    expect sector(code, repaired, position) == sector(code, source, position)
  }
}
