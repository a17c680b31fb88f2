// How a survey's buffers, which count from its first byte, stand for the format's sums.

part of survey

spec fn has_residues(
  first: [u8],
  second: [u8],
  erasures: Erasures,
  group: [u8],
  start: Int,
  rows: Int,
) -> Bool {
  require 0 <= rows <= erasures.layout.rows

  (every k, value in first { value == erasures.residue(group, start + k, rows).first })
    and every k, value in second { value == erasures.residue(group, start + k, rows).second }
}

spec fn can_cancel_each(erasures: Erasures, first: [u8], second: [u8]) -> Bool {
  require first.size == second.size

  every k in 0..first.size {
    erasures.can_cancel(Pair { first: first[k], second: second[k] })
  }
}

proof fn strip_adds_up(strip: Strip, end: Int) {
  claim strip.adds_up(end - strip.start)
    == row_adds_up(strip.layout, strip.group, strip.row, strip.start, end)
}

proof fn survey_is_exact(
  survey: Survey,
  first: [u8],
  second: [u8],
  erasures: Erasures,
  group: [u8],
  start: Int,
  end: Int,
) {
  spec rows = erasures.layout.rows

  require first.size == end - start, second.size == first.size
  require are_bad_rows(survey.bad_rows, erasures, group, start, end, rows)
  require erasures.extras.size >= 2 or has_residues(first, second, erasures, group, start, rows)
  require survey.has_global_checks == can_cancel_each(erasures, first, second)

  claim survey.is_clean() == erasures.fits(group, start, end)

  prove every i in start..end {
    erasures.can_cancel(erasures.residue(group, i, rows))
      == erasures.can_cancel(Pair { first: first[i - start], second: second[i - start] })
  }
}
