// Helpers that make and damage groups.

import random
import sdcode { Code, Layout, Position }

pub fn at(row: Int, drive: Int) -> Position { Position { row, drive } }

// A generated Layout may have sectors too large to allocate, so this takes only its shape.
pub fn code_like(shape: Layout, size: u8) -> Code {
  Code.new(shape.drives, shape.rows, size % 100 + 1)
}

pub fn sector(code: Code, group: [u8], position: Position) -> [u8] {
  group[code.layout.offset(position)..code.layout.end(position)]
}

// A sound group of random data.
pub fn encoded(code: Code, seed: Int) -> List<u8> {
  var rng = random.new(seed)
  var group = rng.bytes(code.layout.group_size())
  code.encode(edit group)
  group
}

// Changes every byte of these sectors.
pub fn overwrite(code: Code, edit group: [u8], sectors: [Position], edit rng: random.Rng) {
  for position in Set.of(sectors) {
    for i in code.layout.offset(position)..code.layout.end(position) {
      group[i] ^= u8(1 + rng.below(255))
    }
  }
}
