// What `verify` accepts can be solved, and it accepts the formula for every layout.

part of coefficients

// The order in which `verify` tries the links.
spec fn is_before(a: Link, b: Link) -> Bool {
  a.row < b.row
    or (a.row == b.row and (a.anchor < b.anchor or (a.anchor == b.anchor and a.extra < b.extra)))
}

// The links before `next` have no clash, and have each left a mark that a later clash would meet.
// If the whole table is good, no later link is stopped by a mark.
spec fn is_checked_before(table: [List<Pair>], marks: [Position?; 256], next: Link) -> Bool {
  are_marked = every a: Link {
    if has_link(table, a) and is_before(a, next) {
      slope_of(table, a) is some(slope)
        and marks[slope] is some(user)
        and user.row == a.row
        and (a.row != next.row or a.anchor != next.anchor or user.drive == a.anchor)
    }
  }

  have_no_clash = every a: Link, b: Link {
    if has_link(table, a)
        and has_link(table, b)
        and is_before(a, next)
        and is_before(b, next)
        and a.can_go_with(b) {
      slope_of(table, a) != slope_of(table, b)
    }
  }

  are_the_rest_free = every a: Link {
    if has_link(table, a)
        and not is_before(a, next)
        and slope_of(table, a) is some(slope)
        and marks[slope] is some(user) {
      user.row == a.row and user.drive != a.anchor
    }
  }

  are_marked and have_no_clash and (are_the_rest_free or not has_distinct_slopes(table))
}

proof fn distinct_slopes_are_solvable(layout: Layout, table: [List<Pair>]) {
  require is_table_of(layout, table), has_distinct_slopes(table)
  claim is_solvable(layout)

  prove every a: Link {
    if a.is_in(layout) { a.difference(layout).first != 0 }
  } by {
    slope_in_table(layout, table, a)
  }

  prove every a: Link, b: Link {
    if a.is_in(layout) and b.is_in(layout) and a.can_go_with(b) {
      determinant(a.difference(layout), b.difference(layout)) != 0
    }
  } by {
    pair.different_slopes_are_independent(a.difference(layout), b.difference(layout))
  }
}

proof fn slope_in_table(layout: Layout, table: [List<Pair>], link: Link) {
  require is_table_of(layout, table), link.is_in(layout)
  claim has_link(table, link) and slope_of(table, link) == link.difference(layout).slope()
}

spec fn label_of(layout: Layout, row: Int) -> u8 {
  opaque

  u8.wrap(row * format.width(layout.drives))
}

proof fn weights_by_label(layout: Layout, row: Int, drive: Int) {
  require 0 <= row < layout.rows, 0 <= drive < layout.drives
  claim label_of(layout, row) == row << drive_bits(layout.drives)
  claim weights(layout, row, drive)
    == Pair { first: u8(drive), second: times(u8(drive), label_of(layout, row) ^ u8(drive)) }

  prove label_of(layout, row) ^ u8(drive) == row * format.width(layout.drives) + drive
}

spec fn expected_slope(layout: Layout, link: Link) -> u8 {
  require link.is_in(layout)

  label_of(layout, link.row) ^ u8(link.anchor) ^ u8(link.extra)
}

proof fn slope_by_label(layout: Layout, link: Link) {
  require link.is_in(layout)
  claim link.difference(layout).slope() == expected_slope(layout, link)

  (label, a, b) = (label_of(layout, link.row), u8(link.anchor), u8(link.extra))
  weights_by_label(layout, link.row, link.anchor)
  weights_by_label(layout, link.row, link.extra)
  difference_factors(label, a, b)
  field.cancels(label ^ a ^ b, field.divide(link.difference(layout).second, b ^ a), b ^ a)
}

proof fn difference_factors(label: u8, a: u8, b: u8) {
  claim times(b, label ^ b) ^ times(a, label ^ a) == times(label ^ a ^ b, b ^ a)

  field.commutes(label ^ a ^ b, b ^ a)
  field.distributes(b, a, label ^ a ^ b)
  field.distributes_right(a, label ^ a, b)
  field.distributes_right(b, label ^ b, a)
  field.commutes(a, b)
  prove label ^ b ^ a == label ^ a ^ b
}

proof fn label_gives_row(layout: Layout, link: Link) {
  require link.is_in(layout)
  claim Int(expected_slope(layout, link)) >> drive_bits(layout.drives) == link.row

  unfold label_of(layout, link.row)
}

proof fn slopes_differ(layout: Layout, a: Link, b: Link) {
  require a.is_in(layout), b.is_in(layout), a.can_go_with(b)
  claim a.difference(layout).slope() != b.difference(layout).slope()

  slope_by_label(layout, a)
  slope_by_label(layout, b)
  label_gives_row(layout, a)
  label_gives_row(layout, b)
}

proof fn formula_has_distinct_slopes(layout: Layout, table: [List<Pair>]) {
  require is_table_of(layout, table)
  claim has_distinct_slopes(table)

  prove every a: Link {
    if has_link(table, a) { slope_of(table, a) is not none }
  } by {
    slope_by_label(layout, a)
  }

  prove every a: Link, b: Link {
    if has_link(table, a) and has_link(table, b) and a.can_go_with(b) {
      slope_of(table, a) != slope_of(table, b)
    }
  } by {
    slopes_differ(layout, a, b)
  }
}
