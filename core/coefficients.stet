// The coefficients of the two global checks, and the test that they're good enough for a layout.
//
// In a sound group, each row's sectors add up to zero. So do all of the group's sectors when each
// is multiplied by its first coefficient, and again by its second.

import ./field
import ./layout { Layout, Position, drive_bits }

// One number for each of the two global checks.
pub data Pair { first: u8, second: u8 }

pub fn Pair.minus(self, other: Pair) -> Pair {
  Pair { first: @first ^ other.first, second: @second ^ other.second }
}

// This formula is part of the stored format.
//
// Two sectors of a row differ by a pair whose slope is the row's label plus both drives' numbers.
// The label has bits of its own, above the drives', so no two rows can share a slope.
pub fn of(layout: Layout, position: Position) -> Pair {
  require layout.has(position)

  drive = u8(position.drive)
  row_label = u8(position.row << drive_bits(layout.drives))
  Pair { first: drive, second: field.multiply(drive, row_label ^ drive) }
}

// Whether these coefficients can recover any one sector in every row, and any two more.
//
// A row's parity gives one of its lost sectors in terms of the others, which then count in the
// global checks by how their coefficients differ from that one's. Two such sectors can be solved
// for exactly when those differences have different slopes. So every difference needs a slope, no
// two from the same sector may share one, and nor may two from different rows.
pub fn verify(layout: Layout, coefficients_of: pure fn(Position) -> Pair) -> Bool {
  var last_used_by: [Position?; 256] = [none; 256]
  for position in layout.positions() {
    own = coefficients_of(position)
    for drive in 0..layout.drives {
      if drive == position.drive { continue }
      difference = coefficients_of(Position { ..position, drive }).minus(own)
      if difference.first == 0 { return false }

      slope = field.divide(difference.second, difference.first)
      if last_used_by[slope] is some(user) and (user == position or user.row != position.row) {
        return false
      }

      last_used_by[slope] = position
    }
  }

  true
}
