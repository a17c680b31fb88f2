// Tests a group against the equations that its erased sectors don't use up.

part proofs/survey

import ./coefficients { Coefficients }
import ./erasures { Erasures }
import ./field
import ./format { row_adds_up }
import ./kernels/buffers
import ./kernels/checking { Strip }
import ./pair { Pair }

pub data Survey {
  // The rows that have no erased sector, and don't add up to zero.
  bad_rows: List<Int>,
  // Whether some contents of the erased sectors would satisfy both global checks.
  has_global_checks: Bool,
}

pub fn Survey.is_clean(self) -> Bool { @bad_rows.is_empty() and @has_global_checks }

pub spec fn are_rising(rows: [Int]) -> Bool {
  every j in 0..rows.size {
    every i in 0..j { rows[i] < rows[j] }
  }
}

// Whether these are the bad rows among the first `count`, in order.
pub spec fn are_bad_rows(
  rows: [Int],
  erasures: Erasures,
  group: [u8],
  start: Int,
  end: Int,
  count: Int,
) -> Bool {
  require count <= erasures.layout.rows

  are_rising(rows) and every row: Int {
    rows.has(row)
      == (0 <= row < count
        and erasures.anchors[row] is none
        and not row_adds_up(erasures.layout, group, row, start, end))
  }
}

// Looks at the bytes from `start` to `end` of every sector.
pub fn take_survey(
  coefficients: Coefficients,
  group: [u8],
  erasures: Erasures,
  start: Size,
  end: Size,
) -> Survey {
  require group.size == erasures.layout.group_size(), erasures.layout == coefficients.layout
  require start <= end <= erasures.layout.sector_size
  claim result.bad_rows.all(row => 0 <= row < erasures.layout.rows)
  claim are_bad_rows(result.bad_rows, erasures, group, start, end, erasures.layout.rows)
  claim result.is_clean() == erasures.fits(group, start, end)

  var first = List.filled(end - start, u8(0))
  var second = List.filled(end - start, u8(0))
  var bad_rows = List<Int>()
  for row, weights in coefficients.table {
    invariant are_bad_rows(bad_rows, erasures, group, start, end, row)
    invariant erasures.extras.size >= 2 or has_residues(first, second, erasures, group, start, row)

    if erasures.is_unchecked_row(row) { continue }
    strip = Strip { layout: erasures.layout, group, row, start, weights, base: erasures.base(row) }
    adds_up = checking.check_strip(strip, edit first, edit second)
    proof strip_adds_up(strip, end)
    if not adds_up and erasures.anchors[row] is none { bad_rows.push(row) }
  }

  spec sums = second
  survey = Survey { bad_rows, has_global_checks: can_cancel(erasures, first, edit second) }
  proof survey_is_exact(survey, first, sums, erasures, group, start, end)
  survey
}

// Whether the group is clean in the bytes from `start` to `end` of its sectors.
pub fn fits(
  coefficients: Coefficients,
  group: [u8],
  erasures: Erasures,
  start: Size,
  end: Size,
) -> Bool {
  require group.size == erasures.layout.group_size(), erasures.layout == coefficients.layout
  require start <= end <= erasures.layout.sector_size
  claim result == erasures.fits(group, start, end)

  take_survey(coefficients, group, erasures, start, end).is_clean()
}

// A byte of the sectors in which the group isn't clean, if there is one.
pub fn find_misfit(coefficients: Coefficients, group: [u8], erasures: Erasures) -> Size? {
  require group.size == erasures.layout.group_size(), erasures.layout == coefficients.layout
  claim if result is some(i) { i < erasures.layout.sector_size }
  claim (result is none) == erasures.fits(group, 0, erasures.layout.sector_size)

  var start: Size = 0, end: Size = erasures.layout.sector_size
  if fits(coefficients, group, erasures, start, end) { return none }
  while end - start > 1 {
    decreases end - start

    middle = (start + end) / 2
    if fits(coefficients, group, erasures, start, middle) { start = middle } else { end = middle }
  }

  start
}

// Whether the extras could make up for these sums of the global checks. It spoils `second`.
fn can_cancel(erasures: Erasures, first: [u8], edit second: [u8]) -> Bool {
  require first.size == second.size
  claim result == can_cancel_each(erasures, first, old second)

  match erasures.extras {
    [] => buffers.is_zero(first) and buffers.is_zero(second)
    [extra] => {
      // Whatever the extra holds, it adds to the two sums in the same ratio.
      proof erasures.extra_counts(extra)
      own = erasures.reduced(extra)
      buffers.add_multiple(edit second, first, field.divide(own.second, own.first))
      buffers.is_zero(second)
    }
    else => true
  }
}
