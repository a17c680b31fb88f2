// A survivor can be wrong without a sign exactly if its row's parity and both global checks are
// used up.

part of erasures

pub proof fn Erasures.unchecked_is_exact(self, listed: [Position], lost: [Position]) {
  require @is_set_of(lost), is_rising(listed)
  require every sector: Position { listed.has(sector) == @leaves_unchecked(sector) }
  claim verdicts.lists_the_unchecked(@layout, listed, lost)

  prove every sector: Position {
    if listed.has(sector) { verdicts.is_unchecked(@layout, sector, lost) }
  } by {
    @is_never_noticed(sector, lost)
  }

  prove every sector: Position {
    if not listed.has(sector) { verdicts.is_checked(@layout, sector, lost) }
  } by {
    @is_always_noticed(sector, lost)
  }
}

proof fn Erasures.is_never_noticed(self, sector: Position, lost: [Position]) {
  require @is_set_of(lost), @leaves_unchecked(sector)
  claim verdicts.is_unchecked(@layout, sector, lost)

  prove every healthy: List<u8> {
    if is_sound(@layout, healthy) {
      any group: List<u8> {
        is_wrong_in(@layout, group, healthy, lost, [sector]) and is_clean(@layout, group, lost)
      }
    }
  } by {
    @flip_goes_unnoticed(healthy, sector, lost)
  }
}

proof fn Erasures.flip_goes_unnoticed(self, healthy: [u8], sector: Position, lost: [Position]) {
  spec ones = repeated_byte(1, @layout.sector_size)
  spec group = added(@layout, healthy, sector, ones)

  require @is_set_of(lost), @leaves_unchecked(sector)
  require healthy.size == @layout.group_size(), is_sound(@layout, healthy)

  claim group.size == healthy.size,
    is_wrong_in(@layout, group, healthy, lost, [sector]),
    is_clean(@layout, group, lost)

  format.adds_to_one_sector(@layout, healthy, sector, ones)
  prove change_in(@layout, group, healthy, sector, 0) == 1
  @change_goes_unnoticed(group, healthy, sector, lost)
}

pub proof fn Erasures.change_goes_unnoticed(
  self,
  group: [u8],
  healthy: [u8],
  sector: Position,
  lost: [Position],
) {
  require @is_set_of(lost), @layout.has(sector), @is_unchecked_row(sector.row)
  require group.size == @layout.group_size(),
    format.has_survivors_of(@layout, group, healthy, lost + [sector])
  claim is_clean(@layout, group, lost)

  prove every i in 0..@layout.sector_size, row in 0..@layout.rows {
    if @anchors[row] is none { row_sum(@layout, group, row, i, @layout.drives) == 0 }
  } by {
    format.sum_of_same_row(@layout, group, healthy, row, i, @layout.drives)
  }

  @can_be_filled_in(group, lost)
}

proof fn Erasures.is_always_noticed(self, sector: Position, lost: [Position]) {
  require @is_set_of(lost), not @leaves_unchecked(sector)
  claim verdicts.is_checked(@layout, sector, lost)

  prove every group: List<u8>, healthy: List<u8> {
    if is_wrong_in(@layout, group, healthy, lost, [sector]) { not is_clean(@layout, group, lost) }
  } by {
    @cannot_hide(group, healthy, lost, sector)
  }
}

pub proof fn Erasures.cannot_hide(
  self,
  group: [u8],
  healthy: [u8],
  lost: [Position],
  sector: Position,
) {
  require @is_set_of(lost),
    not @leaves_unchecked(sector),
    is_wrong_in(@layout, group, healthy, lost, [sector])
  claim not is_clean(@layout, group, lost)

  prove every other: List<u8> { not format.has_survivors_of(@layout, group, other, lost) } by {
    if format.has_survivors_of(@layout, group, other, lost) {
      @others_determine(healthy, other, sector, lost)
    }
  }
}

// Two sound groups can't differ in just the erased sectors and one that's checked.
proof fn Erasures.others_determine(self, a: [u8], b: [u8], sector: Position, lost: [Position]) {
  require @is_set_of(lost),
    @layout.has(sector),
    not lost.has(sector),
    not @is_unchecked_row(sector.row)
  require is_sound(@layout, a), is_sound(@layout, b), is_same_except(@layout, a, b, lost + [sector])
  claim format.is_same_sector(@layout, a, b, sector)

  if @anchors[sector.row] is none {
    prove every i in 0..@layout.sector_size {
      byte(@layout, a, sector, i) == byte(@layout, b, sector, i)
    } by {
      prove format.is_sound_at(@layout, a, i), format.is_sound_at(@layout, b, i)
      format.sum_of_changed_row(@layout, a, b, sector, i, @layout.drives)
    }
  } else {
    @plus(sector).survivors_determine(a, b, lost + [sector])
  }
}

// With at most two extras, only one sound group has a given set of survivors.
pub proof fn Erasures.survivors_determine(self, a: [u8], b: [u8], lost: [Position]) {
  require @is_set_of(lost), @extras.size <= 2
  require is_sound(@layout, a), is_sound(@layout, b), is_same_except(@layout, a, b, lost)
  claim is_same_except(@layout, a, b, [])

  prove every sector: Position, i: Int {
    if @layout.has(sector) and 0 <= i < @layout.sector_size {
      byte(@layout, a, sector, i) == byte(@layout, b, sector, i)
    }
  } by {
    @byte_is_determined(a, b, sector, i)
  }
}

proof fn Erasures.byte_is_determined(self, a: [u8], b: [u8], sector: Position, i: Int) {
  require @extras.size <= 2, a.size == @layout.group_size(), 0 <= i < @layout.sector_size
  require @layout.has(sector), @has_same_survivors(a, b, i)
  require format.is_sound_at(@layout, a, i), format.is_sound_at(@layout, b, i)
  claim byte(@layout, a, sector, i) == byte(@layout, b, sector, i)

  @extras_are_determined(a, b, i)
  if @anchors[sector.row] == sector {
    format.sum_of_changed_row(@layout, a, b, sector, i, @layout.drives)
    prove change_in(@layout, a, b, sector, i) == 0
  }
}

proof fn Erasures.extras_are_determined(self, a: [u8], b: [u8], i: Int) {
  require @extras.size <= 2, a.size == @layout.group_size(), 0 <= i < @layout.sector_size
  require @has_same_survivors(a, b, i),
    format.is_sound_at(@layout, a, i),
    format.is_sound_at(@layout, b, i)
  claim every extra in @extras { byte(@layout, a, extra, i) == byte(@layout, b, extra, i) }

  if @extras.size == 0 { return }
  @residue_is_checks(a, i, @layout.rows)
  @residue_is_checks(b, i, @layout.rows)
  first = @extras[0]
  x = change_in(@layout, a, b, first, i)
  if @extras.size == 1 {
    @residue_follows(a, b, first, i, @layout.rows)
    field.commutes(x, @reduced(first).first)
    field.cancels(x, 0, @reduced(first).first)
    return
  }

  // Go from one group to the other, an extra at a time.
  second = @extras[1]
  change = repeated_byte(x, @layout.sector_size)
  half = added(@layout, a, first, change)
  format.adds_to_one_sector(@layout, a, first, change)
  prove change_in(@layout, half, a, first, i) == x
  prove byte(@layout, half, first, i) == byte(@layout, b, first, i)
  @adding_moves_residue(a, first, change, i)
  @residue_follows(half, b, second, i, @layout.rows)
  amounts = Pair { first: x, second: change_in(@layout, half, b, second, i) }
  @extras_are_independent()
  pair.only_zero_mixes_to_zero(@reduced(first), @reduced(second), amounts)

  // An importer needs these steps (RELEASING.md, rule 5).
  prove byte(@layout, a, first, i) == byte(@layout, b, first, i)
  prove byte(@layout, half, second, i) == byte(@layout, a, second, i)
  prove byte(@layout, a, second, i) == byte(@layout, b, second, i)
}
