// Decides which lost sectors can be rebuilt, from their positions alone.
//
// A row's parity pays for one of its lost sectors, and the global checks for two more in the whole
// group. With verified coefficients, any two such extra losses can be solved for. If there are
// more, then leaving out any one still leaves two that use up both checks, so no sector of a row
// that lost several is determined by what survives.

import ./layout { Layout, Position, global_check_count, in_order, is_only_loss, is_rising }

// Each list is in the order of a group's buffer, with no repeats.
pub type Triage {
  pub readonly rebuilt: List<Position>,
  pub readonly unrecoverable: List<Position>,
  // The rebuilt sectors that need the global checks: all but the first that each row lost.
  pub readonly extras: List<Position>,
} where extras.size <= global_check_count and extras.all(sector => rebuilt.has(sector))
  claim is_rising(@rebuilt), is_rising(@unrecoverable), is_rising(@extras)
  claim every sector in @rebuilt { @extras.has(sector) == follows_another(sector, @rebuilt) }
  // Nothing that's rebuilt depends on a sector that stays lost.
  claim @extras.is_empty() or @unrecoverable.is_empty()
  claim every sector in @rebuilt {
    every other in @unrecoverable { other.row != sector.row }
  }

// `lost` may be in any order, and may name a sector more than once.
pub fn triage(lost: [Position]) -> Triage {
  // Every lost sector is either rebuilt or reported, and no other sector is.
  claim every sector in lost {
    result.rebuilt.has(sector) != result.unrecoverable.has(sector)
  }

  claim every sector in result.rebuilt { lost.has(sector) }
  claim every sector in result.unrecoverable { lost.has(sector) }

  // The only lost sector of a row is never given up on.
  claim every sector in result.unrecoverable {
    any other in lost { other.row == sector.row and other != sector }
  }

  // Nor is anything, if all that's lost is on one drive or is one of two other sectors.
  claim every dead: Int, a: Position, b: Position {
    if is_within(lost, dead, a, b) { result.unrecoverable.is_empty() }
  }

  // It only gives up on a sector if the others use up both global checks.
  claim every sector in result.unrecoverable { has_two_extras_without(sector, lost) }

  sectors = in_order(lost)
  extras = find_extras(sectors)
  if extras.size <= global_check_count {
    return Triage { rebuilt: sectors, unrecoverable: [], extras }
  }

  prove every sector in lost { has_two_extras_without(sector, lost) } by {
    two_of_three_remain(lost, sector, extras[0], extras[1], extras[2])
  }

  (easy, hard) = split_off_hard_rows(sectors)
  Triage { rebuilt: easy, unrecoverable: hard, extras: [] }
}

// The sectors that are their row's only loss, and the others.
fn split_off_hard_rows(sectors: [Position]) -> (List<Position>, List<Position>) {
  claim every sector in result.0 { sectors.has(sector) }
  claim every sector in result.1 { sectors.has(sector) }
  claim if is_rising(sectors) { is_rising(result.0) and is_rising(result.1) }
  claim every sector: Position {
    result.0.has(sector) == (sectors.has(sector) and is_only_loss(sector, sectors))
  }

  claim every sector: Position {
    result.1.has(sector) == (sectors.has(sector) and not is_only_loss(sector, sectors))
  }

  (
    sectors.filter(sector => not shares_row(sector, sectors)),
    sectors.filter(sector => shares_row(sector, sectors)),
  )
}

// Leaves out the sectors that aren't wanted. It's none if a wanted one needs the global checks, as
// those have to allow for the whole loss.
pub fn Triage.narrowed(self, wanted: [Position]) -> Triage? {
  // An importer that mustn't panic needs each of the first three to be short.
  claim if result is none { @extras.size > 0 }
  claim if result is some(part) {
    every sector in part.rebuilt { @rebuilt.has(sector) }
  }

  claim if result is some(part) {
    every sector in part.unrecoverable { @unrecoverable.has(sector) }
  }

  claim (result is none)
    == any sector in @rebuilt { wanted.has(sector) and not is_only_loss(sector, @rebuilt) }
  claim if result is some(part) {
    part.extras.is_empty() and every sector: Position {
      part.rebuilt.has(sector) == (@rebuilt.has(sector) and wanted.has(sector))
        and part.unrecoverable.has(sector) == (@unrecoverable.has(sector) and wanted.has(sector))
    }
  }

  rebuilt = @rebuilt.filter(sector => wanted.has(sector))
  if @extras.size > 0 and rebuilt.any(sector => shares_row(sector, @rebuilt)) { return none }
  Triage { rebuilt, unrecoverable: @unrecoverable.filter(sector => wanted.has(sector)), extras: [] }
}

// The first sector that each row rebuilds, if there is one.
pub fn Triage.anchors(self, layout: Layout) -> List<Position?> {
  require layout.has_all(@rebuilt)
  claim result.size == layout.rows
  claim every entry in result {
    if entry is some(anchor) { layout.has(anchor) }
  }

  claim every sector in @rebuilt { result[sector.row] is not none }
  claim every row, entry in result {
    if entry is some(anchor) { @rebuilt.has(anchor) and anchor.row == row }
  }

  claim every sector in @rebuilt {
    result[sector.row] is some(anchor) and @extras.has(sector) == (sector != anchor)
  }

  var anchors: List<Position?> = List.filled(layout.rows, none)
  for at, sector in reverse @rebuilt {
    invariant every i in at..@rebuilt.size {
      anchors[@rebuilt[i].row] is some(anchor) and anchor.drive <= @rebuilt[i].drive
    }

    anchors[sector.row] = sector
  }

  anchors
}

// Encoding is a repair of the check sectors.
pub fn of_checks(layout: Layout) -> Triage {
  claim every sector: Position { result.rebuilt.has(sector) == layout.is_check(sector) }
  claim result.extras.size == 2, layout.has_all(result.rebuilt)
  claim layout.has_all(result.unrecoverable)

  checks = layout.check_positions()
  spec (a, b) = layout.global_check_positions()
  prove is_within(checks, layout.drives - 1, a, b)

  loss = triage(checks)
  proof follower_is_extra(layout, loss, a)
  proof follower_is_extra(layout, loss, b)
  loss
}

// The sector after a global check is a check too, and so it's an extra.
proof fn follower_is_extra(layout: Layout, loss: Triage, sector: Position) {
  require every other: Position { loss.rebuilt.has(other) == layout.is_check(other) }
  require layout.is_check(sector), sector.drive < layout.drives - 1
  claim loss.extras.has(Position { ..sector, drive: sector.drive + 1 })
}

pub spec fn Triage.is_of(self, lost: [Position]) -> Bool {
  every sector: Position {
    lost.has(sector) == (@rebuilt.has(sector) or @unrecoverable.has(sector))
  }
}

pub spec fn is_within(lost: [Position], dead: Int, a: Position, b: Position) -> Bool {
  every sector in lost { sector.drive == dead or sector == a or sector == b }
}

// Whether `sector` would be an extra even if `ignored` hadn't been lost.
pub spec fn is_extra_without(ignored: Position, sector: Position, lost: [Position]) -> Bool {
  sector != ignored and lost.has(sector) and any other in lost {
    other != ignored and other.row == sector.row and other.drive < sector.drive
  }
}

pub spec fn has_two_extras_without(ignored: Position, lost: [Position]) -> Bool {
  opaque

  any a: Position, b: Position {
    a != b and is_extra_without(ignored, a, lost) and is_extra_without(ignored, b, lost)
  }
}

fn find_extras(sectors: [Position]) -> List<Position> {
  proved require is_rising(sectors)
  claim every sector in result { sectors.has(sector) }
  claim every dead: Int, a: Position, b: Position {
    if result.size > 2 { not is_within(sectors, dead, a, b) }
  }

  extras = sectors.filter(sector => follows_another(sector, sectors))
  prove if extras.size > 2 {
    every dead: Int, a: Position, b: Position { not is_within(sectors, dead, a, b) }
  } by {
    three_extras_are_too_many(sectors, extras[0], extras[1], extras[2])
  }

  extras
}

// A row that lost k sectors has k - 1 extras, and lost at least k - 1 that aren't on the dead
// drive.
proof fn three_extras_are_too_many(lost: [Position], x: Position, y: Position, z: Position) {
  require x < y and y < z, lost.has(x), lost.has(y), lost.has(z)
  require follows_another(x, lost), follows_another(y, lost), follows_another(z, lost)

  claim every dead: Int, a: Position, b: Position { not is_within(lost, dead, a, b) }
}

proof fn two_of_three_remain(
  lost: [Position],
  ignored: Position,
  x: Position,
  y: Position,
  z: Position,
) {
  require x < y and y < z, lost.has(x), lost.has(y), lost.has(z)
  require follows_another(x, lost), follows_another(y, lost), follows_another(z, lost)
  claim has_two_extras_without(ignored, lost)

  // Ignoring a sector costs at most one extra: itself, or else the one that takes its place as
  // anchor.
  prove is_extra_without(ignored, x, lost) or is_extra_without(ignored, y, lost),
    is_extra_without(ignored, x, lost) or is_extra_without(ignored, z, lost),
    is_extra_without(ignored, y, lost) or is_extra_without(ignored, z, lost)
}

fn follows_another(sector: Position, sectors: [Position]) -> Bool {
  sectors.any(other => other.row == sector.row and other.drive < sector.drive)
}

fn shares_row(sector: Position, sectors: [Position]) -> Bool {
  sectors.any(other => other.row == sector.row and other.drive != sector.drive)
}
