// Looks for sectors that read back wrong, by trying each set that could explain the group. A set
// fits if the group would be clean had those sectors been lost too.

part proofs/scrub, proofs/healing, proofs/blame

import ./coefficients { Coefficients }
import ./erasures { Erasures }
import ./format { is_clean, has_survivors_of, is_same_sector, is_sound, row_adds_up }
import ./layout { Layout, Position, is_one_per_row, is_rising }
import ./survey { are_bad_rows, are_rising, find_misfit, fits, take_survey }
import ./verdicts { Scrub, Verdict, is_explanation, is_only_explanation, is_wrong_in }

// Whether a scrub is fair about mild damage, and finds a lone wrong sector if no row lost two.
pub spec fn is_trustworthy(layout: Layout, group: [u8], lost: [Position], found: Scrub) -> Bool {
  (every healthy: List<u8>, wrong: List<Position> {
    if is_wrong_in(layout, group, healthy, lost, wrong) and verdicts.is_mild(wrong, lost) {
      verdicts.is_fair(found, wrong)
    }
  })
    and every healthy: List<u8>, sector: Position {
      if is_wrong_in(layout, group, healthy, lost, [sector]) and is_one_per_row(lost) {
        found.verdict is :located(blamed) and blamed == [sector]
      }
    }
}

pub fn scrub(coefficients: Coefficients, group: [u8], lost: [Position]) -> Scrub {
  require group.size == coefficients.layout.group_size(), coefficients.layout.has_all(lost)
  claim coefficients.layout.has_all(result.unchecked)
  claim if result.verdict is :located(wrong) { coefficients.layout.has_all(wrong) }
  claim verdicts.is_right_verdict(coefficients.layout, group, lost, result.verdict)
  claim verdicts.lists_the_unchecked(coefficients.layout, result.unchecked, lost)
  claim if result.verdict is :located(wrong) {
    is_clean(coefficients.layout, group, lost + wrong)
      and format.is_recoverable(coefficients.layout, lost + wrong)
  }

  claim is_trustworthy(coefficients.layout, group, lost, result)

  erasures = Erasures.new(coefficients, lost)
  found = Scrub {
    verdict: judge(coefficients, group, lost, erasures),
    unchecked: erasures.unchecked(),
  }

  proof {
    erasures.unchecked_is_exact(found.unchecked, lost)
    if found.verdict is :located(wrong) { located_is_recoverable(erasures, group, lost, wrong) }
    right_is_trustworthy(erasures, group, lost, found)
  }

  found
}

fn judge(coefficients: Coefficients, group: [u8], lost: [Position], erasures: Erasures) -> Verdict {
  require group.size == coefficients.layout.group_size(), coefficients.layout.has_all(lost)
  require erasures.layout == coefficients.layout
  proved require erasures.is_set_of(lost)
  claim if result is :located(wrong) { coefficients.layout.has_all(wrong) }
  claim verdicts.is_right_verdict(coefficients.layout, group, lost, result)

  survey = take_survey(coefficients, group, erasures, 0, coefficients.layout.sector_size)
  proof erasures.fitting_is_being_clean(group, lost)
  if survey.is_clean() { return :clean }

  suspects = if lost.is_empty() {
    one_in_each_row(coefficients.layout, survey.bad_rows)
  } else {
    each_survivor(erasures)
  }

  proof if lost.is_empty() {
    bad_rows_give_explanations(erasures, group, lost, survey.bad_rows, suspects)
  } else {
    survivors_give_explanations(erasures, group, lost, suspects)
  }

  if only_fit(coefficients, group, lost, suspects) is some(wrong) {
    :located(wrong)
  } else {
    :damaged
  }
}

// A set that could be the wrong sectors. It isn't a plain list, so that its `where` can say that
// they're in the group (RELEASING.md, rule 1).
type Suspect { layout: Layout, sectors: List<Position> } where layout.has_all(sectors)

fn each_survivor(erasures: Erasures) -> List<Suspect> {
  claim result.all(suspect => suspect.layout == erasures.layout)
  claim lists_survivors(result, erasures, erasures.layout.positions())

  layout = erasures.layout
  var suspects = List<Suspect>()
  for sector in layout.positions() {
    if not erasures.is_erased(sector) { suspects.push(Suspect { layout, sectors: [sector] }) }
  }

  suspects
}

// With nothing lost, no set that counts has two sectors in a row. So an explanation has one sector
// in each row that doesn't add up to zero, and no other.
fn one_in_each_row(layout: Layout, rows: [Int]) -> List<Suspect> {
  require rows.all(row => 0 <= row < layout.rows)
  claim result.all(suspect => suspect.layout == layout)
  claim lists_one_in_each(result, layout, rows)

  if rows.size == 2 { each_pair(layout, rows) } else { each_drive(layout, rows) }
}

fn each_pair(layout: Layout, rows: [Int]) -> List<Suspect> {
  require rows.all(row => 0 <= row < layout.rows), rows.size == 2
  claim result.all(suspect => suspect.layout == layout)
  claim lists_one_in_each(result, layout, rows) by { pairs_are_listed(result, layout, rows) }

  List.filled_by(layout.drives * layout.drives, i => {
    upper = Position { row: rows[0], drive: i / layout.drives }
    lower = Position { row: rows[1], drive: i % layout.drives }
    Suspect { layout, sectors: [upper, lower] }
  })
}

fn each_drive(layout: Layout, rows: [Int]) -> List<Suspect> {
  require rows.all(row => 0 <= row < layout.rows), rows.size != 2
  claim result.all(suspect => suspect.layout == layout)
  claim lists_one_in_each(result, layout, rows) by { drives_are_listed(result, layout, rows) }

  List.filled_by(layout.drives, drive => {
    Suspect { layout, sectors: rows.map(row => Position { row, drive }) }
  })
}

// The one set that fits. This is none if no set does, or several do.
fn only_fit(
  coefficients: Coefficients,
  group: [u8],
  lost: [Position],
  suspects: [Suspect],
) -> List<Position>? {
  // This is a condition of the claims, and not a `proved require` (RELEASING.md, rule 3).
  spec is_complete = has_explanations(suspects, coefficients.layout, group, lost)

  require group.size == coefficients.layout.group_size(), coefficients.layout.has_all(lost)
  require suspects.all(suspect => suspect.layout == coefficients.layout)
  claim if result is some(wrong) { coefficients.layout.has_all(wrong) }
  claim if is_complete and result is some(wrong) {
    is_only_explanation(coefficients.layout, group, lost, wrong)
  }

  claim if is_complete and result is none {
    every wrong: List<Position> {
      not is_only_explanation(coefficients.layout, group, lost, wrong)
    }
  }

  layout = coefficients.layout
  only_lost = Erasures.new(coefficients, lost)

  // There can be thousands of sets. A byte that rules one out rules out most of the others, so
  // trying those bytes first leaves only a few passes over the whole group.
  var telling_bytes = List<Size>()
  var found: List<Position>? = none
  for done, suspect in suspects {
    invariant if is_complete and found is some(wrong) { is_explanation(layout, group, lost, wrong) }
    invariant every other in suspects[..done] {
      if is_complete and is_explanation(layout, group, lost, other.sectors) {
        found == other.sectors
      }
    }

    erasures = only_lost.along_with(suspect.sectors)
    proof erasures.fitting_is_being_clean(group, lost + suspect.sectors)
    if telling_bytes.any(i => not fits(coefficients, group, erasures, i, i + 1)) { continue }
    if find_misfit(coefficients, group, erasures) is some(i) {
      telling_bytes.push(i)
      continue
    }

    if found is some(other) and other != suspect.sectors { return none }
    found = suspect.sectors
  }

  found
}
