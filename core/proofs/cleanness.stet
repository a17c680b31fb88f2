// A group fits the equations that are left exactly if some sound group has its survivors.

part of erasures

pub proof fn Erasures.fitting_is_being_clean(self, group: [u8], lost: [Position]) {
  require @is_set_of(lost), group.size == @layout.group_size()
  claim @fits(group, 0, @layout.sector_size) == is_clean(@layout, group, lost)

  if @fits(group, 0, @layout.sector_size) { @can_be_filled_in(group, lost) }
  prove every healthy: List<u8> {
    if format.has_survivors_of(@layout, group, healthy, lost) {
      @fits(group, 0, @layout.sector_size)
    }
  } by {
    prove every i in 0..@layout.sector_size { @fits_at(group, i) } by {
      @survivors_fit(group, healthy, i)
    }
  }
}

// Whether the rows that have no anchor add up to zero, and the first `count` do in any case.
spec fn Erasures.rows_add_up(self, group: [u8], i: Int, count: Int) -> Bool {
  every row in 0..@layout.rows {
    if row < count or @anchors[row] is none { row_sum(@layout, group, row, i, @layout.drives) == 0 }
  }
}

proof fn Erasures.whole_rows_are_kept(self, a: [u8], b: [u8], i: Int) {
  require @has_same_survivors(a, b, i), @rows_add_up(b, i, 0)
  claim @rows_add_up(a, i, 0)

  prove every row in 0..@layout.rows {
    if @anchors[row] is none { row_sum(@layout, a, row, i, @layout.drives) == 0 }
  } by {
    format.sum_of_same_row(@layout, a, b, row, i, @layout.drives)
  }
}

proof fn Erasures.survivors_fit(self, group: [u8], healthy: [u8], i: Int) {
  require @has_same_survivors(group, healthy, i), format.is_sound_at(@layout, healthy, i)
  claim @fits_at(group, i)

  @whole_rows_are_kept(group, healthy, i)
  if @extras.size >= 2 { return }

  // With no extra, any sector will do, since it's either an anchor or unchanged.
  changed = @extras.first() else Position { row: 0, drive: 0 }
  (own, change) = (@reduced(changed), change_in(@layout, group, healthy, changed, i))
  @residue_is_checks(healthy, i, @layout.rows)
  @residue_follows(group, healthy, changed, i, @layout.rows)
  prove @residue(group, i, @layout.rows) == own.scaled(change)
  if @extras.size == 0 {
    prove own == pair.zero or change == 0
    field.zero_and_one(change)
  } else {
    @extra_counts(changed)
    field.associates(field.divide(own.second, own.first), own.first, change)
  }
}

// Whether the anchors are all that's left to fill in, and those of the first `count` rows are done.
spec fn Erasures.is_settled(self, group: [u8], count: Int) -> Bool {
  group.size == @layout.group_size() and every i in 0..@layout.sector_size {
    @residue(group, i, @layout.rows) == pair.zero and @rows_add_up(group, i, count)
  }
}

// What to add to the first two extras to cancel these sums.
spec fn Erasures.amounts(self, sums: Pair) -> Pair {
  opaque

  require @extras.size > 0

  a = @reduced(@extras[0])
  if @extras.size == 1 {
    return Pair { first: quotient(sums.first, a.first), second: 0 }
  }

  b = @reduced(@extras[1])
  whole = pair.determinant(a, b)
  Pair {
    first: quotient(pair.determinant(sums, b), whole),
    second: quotient(pair.determinant(a, sums), whole),
  }
}

spec fn quotient(a: u8, b: u8) -> u8 {
  if b == 0 { 0 } else { field.divide(a, b) }
}

// The second extra, or the first if it's alone.
spec fn Erasures.other_extra(self) -> Position {
  require @extras.size > 0

  @extras[min(1, @extras.size - 1)]
}

proof fn Erasures.amounts_cancel(self, sums: Pair) {
  require @extras.size > 0, @can_cancel(sums)
  claim sums
      .plus(@reduced(@extras[0]).scaled(@amounts(sums).first))
      .plus(@reduced(@other_extra()).scaled(@amounts(sums).second))
    == pair.zero

  (a, b, amounts) = (@reduced(@extras[0]), @reduced(@other_extra()), @amounts(sums))
  unfold @amounts(sums)
  if @extras.size == 1 {
    @extra_counts(@extras[0])
    field.commutes(amounts.first, a.first)
    field.associates(field.divide(a.second, a.first), a.first, amounts.first)
    pair.scaled_by_zero_and_one(b)
    prove a.scaled(amounts.first) == sums
  } else {
    @extras_are_independent()
    pair.cramers_rule(a, b, sums, amounts)
  }
}

// Fill in the extras so that the global checks hold, and then each anchor so that its row does.
proof fn Erasures.can_be_filled_in(self, group: [u8], lost: [Position]) {
  require @is_set_of(lost), group.size == @layout.group_size(), @fits(group, 0, @layout.sector_size)
  claim is_clean(@layout, group, lost)

  if @extras.size == 0 {
    @anchors_can_be_filled_in(group, lost, 0)
    return
  }

  bytes = range_list(0, @layout.sector_size)
  first = bytes.map(i => @amounts(@residue(group, i, @layout.rows)).first)
  second = bytes.map(i => @amounts(@residue(group, i, @layout.rows)).second)
  half = added(@layout, group, @extras[0], first)
  whole = added(@layout, half, @other_extra(), second)
  format.adds_to_one_sector(@layout, group, @extras[0], first)
  format.adds_to_one_sector(@layout, half, @other_extra(), second)
  prove is_same_except(@layout, group, whole, lost)
  prove every i in 0..@layout.sector_size {
    @residue(whole, i, @layout.rows) == pair.zero and @rows_add_up(whole, i, 0)
  } by {
    @whole_rows_are_kept(whole, group, i)
    @adding_moves_residue(group, @extras[0], first, i)
    @adding_moves_residue(half, @other_extra(), second, i)
    @amounts_cancel(@residue(group, i, @layout.rows))
  }

  @anchors_can_be_filled_in(whole, lost, 0)
  format.lost_bytes_are_ignored(@layout, group, whole, lost)
}

proof fn Erasures.anchors_can_be_filled_in(self, group: [u8], lost: [Position], row: Int) {
  require @is_set_of(lost), 0 <= row <= @layout.rows, @is_settled(group, row)
  decreases @layout.rows - row
  claim is_clean(@layout, group, lost)

  if row == @layout.rows {
    prove every i in 0..@layout.sector_size { format.is_sound_at(@layout, group, i) } by {
      @residue_is_checks(group, i, @layout.rows)
    }

    format.sound_is_clean(@layout, group, lost)
  } else if @anchors[row] is some(anchor) {
    sums =
      range_list(0, @layout.sector_size).map(i => row_sum(@layout, group, row, i, @layout.drives))
    next = added(@layout, group, anchor, sums)
    format.adds_to_one_sector(@layout, group, anchor, sums)
    prove every i in 0..@layout.sector_size {
      @residue(next, i, @layout.rows) == pair.zero and @rows_add_up(next, i, row + 1)
    } by {
      @anchor_settles_row(group, anchor, sums, i)
    }

    @anchors_can_be_filled_in(next, lost, row + 1)
    format.lost_bytes_are_ignored(@layout, group, next, lost)
  } else {
    @anchors_can_be_filled_in(group, lost, row + 1)
  }
}

proof fn Erasures.anchor_settles_row(self, group: [u8], anchor: Position, sums: [u8], i: Int) {
  spec next = added(@layout, group, anchor, sums)

  require group.size == @layout.group_size(), sums.size == @layout.sector_size, 0 <= i < sums.size
  require @layout.has(anchor), @anchors[anchor.row] == anchor, @rows_add_up(group, i, anchor.row)
  require sums[i] == row_sum(@layout, group, anchor.row, i, @layout.drives)

  claim @residue(next, i, @layout.rows) == @residue(group, i, @layout.rows)
  claim @rows_add_up(next, i, anchor.row + 1)

  @adding_moves_residue(group, anchor, sums, i)
  field.zero_and_one(sums[i])
  prove @reduced(anchor) == pair.zero
  format.adds_to_one_sector(@layout, group, anchor, sums)
  format.sum_of_changed_row(@layout, next, group, anchor, i, @layout.drives)
  prove change_in(@layout, next, group, anchor, i) == sums[i]
  prove row_sum(@layout, next, anchor.row, i, @layout.drives) == 0
  prove every row in 0..@layout.rows {
    if row != anchor.row {
      row_sum(@layout, next, row, i, @layout.drives)
        == row_sum(@layout, group, row, i, @layout.drives)
    }
  } by {
    format.sum_of_same_row(@layout, next, group, row, i, @layout.drives)
  }
}
