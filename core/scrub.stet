// Looks for sectors that read back wrong, by trying each set that could explain the group. A set
// fits if the group would be clean had those sectors been lost too.

import ./erasures { Erasures }
import ./format { is_clean }
import ./layout { Layout, Position }
import ./survey { Surveyor }
import ./verdicts { Scrub, Verdict }

pub fn scrub(surveyor: Surveyor, group: [u8], lost: [Position]) -> Scrub {
  require group.size == surveyor.layout.group_size(), surveyor.layout.has_all(lost)
  claim surveyor.layout.has_all(result.unchecked)
  claim if result.verdict is :located(wrong) { surveyor.layout.has_all(wrong) }
  claim (result.verdict == :clean) == is_clean(surveyor.layout, group, lost)
  claim verdicts.lists_the_unchecked(surveyor.layout, result.unchecked, lost)

  layout = surveyor.layout
  erasures = Erasures.new(layout, lost)
  unchecked = erasures.unchecked()
  proof erasures.unchecked_is_exact(unchecked, lost)
  survey = surveyor.survey(group, erasures, 0, layout.sector_size)
  proof erasures.fitting_is_being_clean(group, lost)
  if survey.is_clean() { return Scrub { verdict: :clean, unchecked } }

  suspects = if lost.is_empty() {
    one_in_each_row(layout, survey.bad_rows)
  } else {
    each_survivor(erasures)
  }

  wrong = only_fit(surveyor, group, erasures, suspects)
    else return Scrub { verdict: :damaged, unchecked }
  Scrub { verdict: :located(wrong), unchecked }
}

// A set that could be the wrong sectors. A plain list would leave a guard on its positions.
type Suspect { layout: Layout, sectors: List<Position> } where layout.has_all(sectors)

fn each_survivor(erasures: Erasures) -> List<Suspect> {
  claim result.all(suspect => suspect.layout == erasures.layout)

  layout = erasures.layout
  var suspects = List<Suspect>()
  for sector in layout.positions() {
    if not erasures.has(sector) { suspects.push(Suspect { layout, sectors: [sector] }) }
  }

  suspects
}

// With nothing lost, no set that counts has two sectors in a row. So an explanation has one sector
// in each row that doesn't add up to zero, and no other.
fn one_in_each_row(layout: Layout, rows: [Int]) -> List<Suspect> {
  require rows.all(row => 0 <= row < layout.rows)
  claim result.all(suspect => suspect.layout == layout)

  drives = layout.drives
  match rows {
    [upper, lower] => List.filled_by(drives * drives, i => {
      (a, b) =
        (Position { row: upper, drive: i / drives }, Position { row: lower, drive: i % drives })
      Suspect { layout, sectors: [a, b] }
    })
    else => List.filled_by(drives, drive => {
      Suspect { layout, sectors: rows.map(row => Position { row, drive }) }
    })
  }
}

// The one set that fits. This is none if no set does, or several do.
fn only_fit(
  surveyor: Surveyor,
  group: [u8],
  lost: Erasures,
  suspects: [Suspect],
) -> List<Position>? {
  require group.size == surveyor.layout.group_size(), lost.layout == surveyor.layout
  require suspects.all(suspect => suspect.layout == lost.layout)
  claim if result is some(wrong) { lost.layout.has_all(wrong) }

  // There can be thousands of sets. A byte that rules one out rules out most of the others, so
  // trying those bytes first leaves only a few passes over the whole group.
  var telling_bytes = List<Size>()
  var found: List<Position>? = none
  for suspect in suspects {
    erasures = lost.along_with(suspect.sectors)
    if telling_bytes.any(i => not surveyor.fits(group, erasures, i, i + 1)) { continue }
    if surveyor.find_misfit(group, erasures) is some(i) {
      telling_bytes.push(i)
    } else if found is none {
      found = suspect.sectors
    } else {
      return none
    }
  }

  found
}
