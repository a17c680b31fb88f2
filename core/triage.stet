// Decides which lost sectors can be rebuilt, from their positions alone.
//
// A row's parity pays for one of its lost sectors, and the global checks for two more in the whole
// group. With verified coefficients, any two such extra losses can be solved for. If there are
// more, then leaving out any one still leaves two that use up both checks, so no sector of a row
// that lost several is determined by what survives.

import ./layout { Position, global_checks }

// Each list is in the order of a group's buffer, with no repeats.
pub data Triage {
  rebuilt: List<Position>,
  unrecoverable: List<Position>,
  // The rebuilt sectors that need the global checks: all but the first that each row lost.
  extras: List<Position>,
}

// `lost` may be in any order, and may name a sector more than once.
pub fn triage(lost: [Position]) -> Triage {
  // Every lost sector is either rebuilt or reported, and no other sector is.
  claim every sector in lost {
    result.rebuilt.has(sector) != result.unrecoverable.has(sector)
  }

  claim every sector in result.rebuilt { lost.has(sector) }
  claim every sector in result.unrecoverable { lost.has(sector) }

  // The only lost sector of a row is never given up on.
  claim every sector in result.unrecoverable {
    any other in lost { other.row == sector.row and other != sector }
  }

  // Nor is anything, if all that's lost is on one drive or is one of two other sectors.
  claim every dead: Int, a: Position, b: Position {
    if is_within(lost, dead, a, b) { result.unrecoverable.is_empty() }
  }

  sectors = in_order(lost)
  extras = find_extras(sectors)
  if extras.size <= global_checks {
    return Triage { rebuilt: sectors, unrecoverable: [], extras }
  }

  Triage {
    rebuilt: sectors.filter(sector => not shares_row(sector, sectors)),
    unrecoverable: sectors.filter(sector => shares_row(sector, sectors)),
    extras: [],
  }
}

pub spec fn is_within(lost: [Position], dead: Int, a: Position, b: Position) -> Bool {
  every sector in lost { sector.drive == dead or sector == a or sector == b }
}

fn in_order(lost: [Position]) -> List<Position> {
  claim every sector in lost { result.has(sector) }
  claim every sector in result { lost.has(sector) }
  claim is_rising(result)

  var sectors = lost.sorted()
  sectors.dedup()
  sectors
}

spec fn is_rising(sectors: [Position]) -> Bool {
  every j in 0..sectors.size {
    every i in 0..j { sectors[i] < sectors[j] }
  }
}

fn find_extras(sectors: [Position]) -> List<Position> {
  proved require is_rising(sectors)

  claim every dead: Int, a: Position, b: Position {
    if result.size > 2 { not is_within(sectors, dead, a, b) }
  }

  extras = sectors.filter(sector => follows_another(sector, sectors))
  prove if extras.size > 2 {
    every dead: Int, a: Position, b: Position { not is_within(sectors, dead, a, b) }
  } by {
    three_extras_are_too_many(sectors, extras[0], extras[1], extras[2])
  }

  extras
}

// A row that lost k sectors has k - 1 extras, and lost at least k - 1 that aren't on the dead
// drive.
proof fn three_extras_are_too_many(lost: [Position], x: Position, y: Position, z: Position) {
  require x < y and y < z, lost.has(x), lost.has(y), lost.has(z)
  require follows_another(x, lost), follows_another(y, lost), follows_another(z, lost)

  claim every dead: Int, a: Position, b: Position { not is_within(lost, dead, a, b) }
}

fn follows_another(sector: Position, sectors: [Position]) -> Bool {
  sectors.any(other => other.row == sector.row and other.drive < sector.drive)
}

fn shares_row(sector: Position, sectors: [Position]) -> Bool {
  sectors.any(other => other.row == sector.row and other.drive != sector.drive)
}
