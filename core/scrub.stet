// Looks for sectors that read back wrong.

import ./erasures { Erasures }
import ./layout { Position }
import ./survey { Surveyor }
import ./verdicts { Scrub }

pub fn scrub(surveyor: Surveyor, group: [u8], lost: [Position]) -> Scrub {
  require group.size == surveyor.layout.group_size(), surveyor.layout.has_all(lost)

  erasures = Erasures.new(surveyor.layout, lost)
  survey = surveyor.survey(group, erasures, 0, surveyor.layout.sector_size)
  Scrub {
    verdict: if survey.is_clean() { :clean } else { :damaged },
    unchecked: erasures.unchecked(),
  }
}
