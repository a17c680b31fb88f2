// The suspects include every explanation, and each of them that fits is one.

part of scrub

spec fn is_listed(suspects: [Suspect], wrong: [Position]) -> Bool {
  any suspect in suspects { suspect.sectors == wrong }
}

spec fn has_explanations(
  suspects: [Suspect],
  layout: Layout,
  group: [u8],
  lost: [Position],
) -> Bool {
  (every wrong: List<Position> {
    if is_explanation(layout, group, lost, wrong) { is_listed(suspects, wrong) }
  })
    and every suspect in suspects {
      is_explanation(layout, group, lost, suspect.sectors)
        == is_clean(layout, group, lost + suspect.sectors)
    }
}

proof fn explanation_fits(layout: Layout, group: [u8], lost: [Position], wrong: [Position]) {
  require is_explanation(layout, group, lost, wrong)
  claim is_clean(layout, group, lost + wrong), is_rising(wrong), verdicts.counts(wrong, lost)
  claim every sector in wrong { layout.has(sector) and not lost.has(sector) }
}

// Whether there's a suspect for each survivor among these sectors, and no other.
spec fn lists_survivors(suspects: [Suspect], erasures: Erasures, sectors: [Position]) -> Bool {
  (every suspect in suspects {
    suspect.sectors.size == 1
      and erasures.layout.has(suspect.sectors[0])
      and not erasures.is_erased(suspect.sectors[0])
  }) and every sector in sectors { erasures.is_erased(sector) or is_listed(suspects, [sector]) }
}

proof fn survivors_give_explanations(
  erasures: Erasures,
  group: [u8],
  lost: [Position],
  suspects: [Suspect],
) {
  spec layout = erasures.layout

  require erasures.is_set_of(lost), not lost.is_empty(), not is_clean(layout, group, lost)
  require lists_survivors(suspects, erasures, layout.positions())

  claim has_explanations(suspects, layout, group, lost)

  prove every suspect in suspects {
    is_explanation(layout, group, lost, suspect.sectors)
      == is_clean(layout, group, lost + suspect.sectors)
  } by {
    if is_clean(layout, group, lost + suspect.sectors) {
      one_that_fits_explains(layout, group, lost, suspect.sectors)
    }
  }
}

// If it kept its contents, the group would have been clean already.
proof fn one_that_fits_explains(layout: Layout, group: [u8], lost: [Position], wrong: [Position]) {
  require wrong.size == 1, layout.has(wrong[0]), not lost.has(wrong[0])
  require not is_clean(layout, group, lost), is_clean(layout, group, lost + wrong)
  claim is_explanation(layout, group, lost, wrong)
}

// Whether these are a sector from each of the rows, in a way that counts.
spec fn is_one_in_each(layout: Layout, rows: [Int], wrong: [Position]) -> Bool {
  has_rows(wrong, rows)
    and (every sector in wrong { layout.has(sector) })
    and (wrong.size == 2 or verdicts.is_on_one_drive(wrong))
}

spec fn lists_one_in_each(suspects: [Suspect], layout: Layout, rows: [Int]) -> Bool {
  (every suspect in suspects { is_one_in_each(layout, rows, suspect.sectors) })
    and every wrong: List<Position> {
      if is_one_in_each(layout, rows, wrong) { is_listed(suspects, wrong) }
    }
}

proof fn pairs_are_listed(suspects: [Suspect], layout: Layout, rows: [Int]) {
  spec drives = layout.drives

  require rows.size == 2,
    every row in rows { 0 <= row < layout.rows },
    suspects.size == drives * drives
  require every i, suspect in suspects {
    suspect.sectors == [
      Position { row: rows[0], drive: i / drives },
      Position { row: rows[1], drive: i % drives },
    ]
  }

  claim lists_one_in_each(suspects, layout, rows)

  prove every wrong: List<Position> {
    if is_one_in_each(layout, rows, wrong) { is_listed(suspects, wrong) }
  } by {
    i = wrong[0].drive * drives + wrong[1].drive
    prove suspects[i].sectors == wrong
  }
}

proof fn drives_are_listed(suspects: [Suspect], layout: Layout, rows: [Int]) {
  require rows.size != 2,
    every row in rows { 0 <= row < layout.rows },
    suspects.size == layout.drives
  require every drive, suspect in suspects {
    suspect.sectors.size == rows.size
      and every j, sector in suspect.sectors { sector.row == rows[j] and sector.drive == drive }
  }

  claim lists_one_in_each(suspects, layout, rows)

  prove every wrong: List<Position> {
    if is_one_in_each(layout, rows, wrong) { is_listed(suspects, wrong) }
  } by {
    prove suspects[wrong.first()?.drive else 0].sectors == wrong
  }
}

spec fn has_rising_rows(sectors: [Position]) -> Bool {
  every j in 0..sectors.size {
    every i in 0..j { sectors[i].row < sectors[j].row }
  }
}

// If a row has at most one sector that could differ from a sound group's, it adds up to zero
// exactly if that one doesn't.
proof fn row_shows_change(
  layout: Layout,
  group: [u8],
  healthy: [u8],
  changed: [Position],
  sector: Position,
) {
  require has_survivors_of(layout, group, healthy, changed), layout.has(sector)
  require every other in changed { other.row != sector.row or other == sector }
  claim row_adds_up(layout, group, sector.row, 0, layout.sector_size)
    == is_same_sector(layout, group, healthy, sector)

  prove every i in 0..layout.sector_size {
    (format.row_sum(layout, group, sector.row, i, layout.drives) == 0)
      == (format.byte(layout, group, sector, i) == format.byte(layout, healthy, sector, i))
  } by {
    prove format.is_sound_at(layout, healthy, i)
    format.sum_of_changed_row(layout, group, healthy, sector, i, layout.drives)
  }
}

// Whether these are the rows that don't add up to zero, in order.
spec fn are_all_bad_rows(rows: [Int], layout: Layout, group: [u8]) -> Bool {
  are_rising(rows) and (every row in rows { 0 <= row < layout.rows }) and every row: Int {
    rows.has(row)
      == (0 <= row < layout.rows and not row_adds_up(layout, group, row, 0, layout.sector_size))
  }
}

proof fn bad_rows_give_explanations(
  erasures: Erasures,
  group: [u8],
  lost: [Position],
  rows: [Int],
  suspects: [Suspect],
) {
  spec layout = erasures.layout

  require lost.is_empty(), erasures.is_set_of(lost), lists_one_in_each(suspects, layout, rows)
  require are_bad_rows(rows, erasures, group, 0, layout.sector_size, layout.rows)
  require every row in rows { 0 <= row < layout.rows }

  claim has_explanations(suspects, layout, group, lost)

  prove are_all_bad_rows(rows, layout, group)
  prove every wrong: List<Position> {
    if is_explanation(layout, group, lost, wrong) { is_listed(suspects, wrong) }
  } by {
    explanation_has_bad_rows(layout, group, lost, rows, wrong)
  }

  prove every suspect in suspects {
    is_explanation(layout, group, lost, suspect.sectors)
      == is_clean(layout, group, lost + suspect.sectors)
  } by {
    if is_clean(layout, group, lost + suspect.sectors) {
      set_that_fits_explains(layout, group, lost, rows, suspect.sectors)
    }
  }
}

proof fn set_that_fits_explains(
  layout: Layout,
  group: [u8],
  lost: [Position],
  rows: [Int],
  wrong: [Position],
) {
  require lost.is_empty(),
    are_all_bad_rows(rows, layout, group),
    is_one_in_each(layout, rows, wrong)
  require is_clean(layout, group, lost + wrong)
  claim is_explanation(layout, group, lost, wrong)

  prove every healthy: List<u8> {
    if has_survivors_of(layout, group, healthy, lost + wrong) {
      is_explanation(layout, group, lost, wrong)
    }
  } by {
    prove every sector in wrong { not is_same_sector(layout, group, healthy, sector) } by {
      row_shows_change(layout, group, healthy, wrong, sector)
    }
  }
}

proof fn explanation_has_bad_rows(
  layout: Layout,
  group: [u8],
  lost: [Position],
  rows: [Int],
  wrong: [Position],
) {
  require lost.is_empty(),
    are_all_bad_rows(rows, layout, group),
    is_explanation(layout, group, lost, wrong)
  claim is_one_in_each(layout, rows, wrong)

  prove every healthy: List<u8> {
    if is_wrong_in(layout, group, healthy, lost, wrong) { has_rows(wrong, rows) }
  } by {
    prove every row in rows { has_row(wrong, row) } by {
      wrong_rows_are_bad(layout, group, healthy, lost, wrong, row)
    }

    same_rows_line_up(wrong, rows)
  }
}

spec fn has_row(sectors: [Position], row: Int) -> Bool {
  opaque

  any sector in sectors { sector.row == row }
}

spec fn has_rows(sectors: [Position], rows: [Int]) -> Bool {
  sectors.size == rows.size and every j, sector in sectors { sector.row == rows[j] }
}

proof fn same_rows_line_up(sectors: [Position], rows: [Int]) {
  require has_rising_rows(sectors), are_rising(rows)
  require every row in rows { has_row(sectors, row) },
    every sector in sectors { rows.has(sector.row) }
  claim has_rows(sectors, rows)

  own = sectors.map(sector => sector.row)

  rising_rows_are_equal(own, rows)
}

proof fn rising_rows_are_equal(a: [Int], b: [Int]) {
  require are_rising(a), are_rising(b)
  require every row in a { b.has(row) }, every row in b { a.has(row) }
  claim a == b
}

proof fn wrong_rows_are_bad(
  layout: Layout,
  group: [u8],
  healthy: [u8],
  lost: [Position],
  wrong: [Position],
  row: Int,
) {
  require lost.is_empty(), is_wrong_in(layout, group, healthy, lost, wrong), has_rising_rows(wrong)
  claim has_row(wrong, row)
    == (0 <= row < layout.rows and not row_adds_up(layout, group, row, 0, layout.sector_size))

  if 0 <= row < layout.rows {
    sector = wrong.first_where(other => other.row == row) else Position { row, drive: 0 }
    row_shows_change(layout, group, healthy, wrong, sector)
  }
}
