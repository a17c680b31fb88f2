// Decides which lost sectors can be rebuilt, from their positions alone.
//
// A row's parity pays for one of its lost sectors, and the global checks for two more in the whole
// group. With verified coefficients, any two such extra losses can be solved for. If there are
// more, then leaving out any one still leaves two that use up both checks, so no sector of a row
// that lost several is determined by what survives.

import ./layout { Position, global_checks }

// Each list is in the order of a group's buffer, with no repeats.
pub data Triage {
  rebuilt: List<Position>,
  unrecoverable: List<Position>,
  // The rebuilt sectors that need the global checks: all but the first that each row lost.
  extras: List<Position>,
}

// `lost` may be in any order, and may name a sector more than once.
pub fn triage(lost: [Position]) -> Triage {
  var sectors = lost.sorted()
  sectors.dedup()

  extras = sectors.filter(sector => follows_another(sector, sectors))
  if extras.size <= global_checks {
    return Triage { rebuilt: sectors, unrecoverable: [], extras }
  }

  Triage {
    rebuilt: sectors.filter(sector => not shares_row(sector, sectors)),
    unrecoverable: sectors.filter(sector => shares_row(sector, sectors)),
    extras: [],
  }
}

fn follows_another(sector: Position, sectors: [Position]) -> Bool {
  sectors.any(other => other.row == sector.row and other.drive < sector.drive)
}

fn shares_row(sector: Position, sectors: [Position]) -> Bool {
  sectors.any(other => other.row == sector.row and other.drive != sector.drive)
}
