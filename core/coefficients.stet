// The coefficients of the two global checks, and the test that they're good enough for a layout.
//
// In a sound group, each row's sectors add up to zero. So do all of the group's sectors when each
// is multiplied by its first coefficient, and again by its second.

part proofs/coefficients

import ./field { times }
import ./format { weights }
import ./layout { Layout, Position, drive_bits }
import ./pair { Pair, determinant }

// This formula is part of the stored format.
//
// Two sectors of a row differ by a pair whose slope is the row's label plus both drives' numbers.
// The label has bits of its own, above the drives', so no two rows can share a slope.
pub fn of(layout: Layout, position: Position) -> Pair {
  require layout.has(position)
  claim result == weights(layout, position.row, position.drive)

  proof weights_by_label(layout, position.row, position.drive)
  drive = u8(position.drive)
  row_label = u8(position.row << drive_bits(layout.drives))
  Pair { first: drive, second: field.multiply(drive, row_label ^ drive) }
}

// Every sector's coefficients, row by row.
fn table_of(layout: Layout) -> List<List<Pair>> {
  claim is_table_of(layout, result)
  claim result.size == layout.rows, result.all(pairs => pairs.size == layout.drives)

  List.filled_by(layout.rows, row => {
    List.filled_by(layout.drives, drive => of(layout, Position { row, drive }))
  })
}

spec fn is_table_of(layout: Layout, table: [List<Pair>]) -> Bool {
  table.size == layout.rows and every row, pairs in table {
    pairs.size == layout.drives and every drive, own in pairs { own == weights(layout, row, drive) }
  }
}

// Two lost sectors of a row, by their drives. The row's parity gives the anchor in terms of the
// extra, which then counts in the global checks by how its coefficients differ from the anchor's.
pub data Link { row: Int, anchor: Int, extra: Int }

pub spec fn Link.is_in(self, layout: Layout) -> Bool {
  0 <= @row < layout.rows
    and 0 <= @anchor < layout.drives
    and 0 <= @extra < layout.drives
    and @anchor != @extra
}

pub spec fn Link.difference(self, layout: Layout) -> Pair {
  weights(layout, @row, @extra).minus(weights(layout, @row, @anchor))
}

// Whether one repair can have both of these. A row has only one anchor.
pub spec fn Link.can_go_with(self, other: Link) -> Bool {
  @row != other.row or (@anchor == other.anchor and @extra != other.extra)
}

// All that the solver needs of the coefficients: the first global check determines any one extra,
// and both together determine any two.
pub spec fn is_solvable(layout: Layout) -> Bool {
  opaque

  (every a: Link {
    if a.is_in(layout) { a.difference(layout).first != 0 }
  })
    and every a: Link, b: Link {
      if a.is_in(layout) and b.is_in(layout) and a.can_go_with(b) {
        determinant(a.difference(layout), b.difference(layout)) != 0
      }
    }
}

// A layout's coefficients, which have been verified. Only `verify_layout` makes these.
//
// A function takes these in place of a `proved require` (RELEASING.md, rule 2).
pub type Coefficients { pub readonly layout: Layout, pub readonly table: List<List<Pair>> }
  where table.size == layout.rows and table.all(pairs => pairs.size == layout.drives)
  claim is_table_of(@layout, @table)
  claim is_solvable(@layout)

pub fn verify_layout(layout: Layout) -> Coefficients? {
  claim any verify(table) returned verdict {
    is_table_of(layout, table) and (result is not none) == verdict
  }

  claim if result is some(verified) { verified.layout == layout }

  // The formula suits every layout.
  claim result is not none

  table = table_of(layout)
  proof formula_has_distinct_slopes(layout, table)
  if not verify(table) { return none }
  proof distinct_slopes_are_solvable(layout, table)
  Coefficients { layout, table }
}

// Whether these coefficients can recover any one sector in every row, and any two more.
//
// Two extras can be solved for exactly when their differences from their anchors have different
// slopes. So every difference needs a slope, no two from the same sector may share one, and nor may
// two from different rows.
fn verify(table: [List<Pair>]) -> Bool {
  claim result == has_distinct_slopes(table)

  var last_used_by: [Position?; 256] = [none; 256]
  for row, pairs in table {
    for anchor, own in pairs {
      position = Position { row, drive: anchor }
      for extra, other in pairs {
        spec link = Link { row, anchor, extra }

        invariant is_checked_before(table, last_used_by, link)

        if extra == anchor { continue }
        prove has_link(table, link), slope_of(table, link) == other.minus(own).slope()
        slope = other.minus(own).slope() else return false
        if last_used_by[slope] is some(user) and (user == position or user.row != row) {
          return false
        }

        last_used_by[slope] = position
      }
    }
  }

  true
}

spec fn has_distinct_slopes(table: [List<Pair>]) -> Bool {
  (every a: Link {
    if has_link(table, a) { slope_of(table, a) is not none }
  })
    and every a: Link, b: Link {
      if has_link(table, a) and has_link(table, b) and a.can_go_with(b) {
        slope_of(table, a) != slope_of(table, b)
      }
    }
}

spec fn has_link(table: [List<Pair>], link: Link) -> Bool {
  table.get(link.row) is some(pairs)
    and 0 <= link.anchor < pairs.size
    and 0 <= link.extra < pairs.size
    and link.anchor != link.extra
}

spec fn slope_of(table: [List<Pair>], link: Link) -> u8? {
  opaque

  require has_link(table, link)

  table[link.row][link.extra].minus(table[link.row][link.anchor]).slope()
}
