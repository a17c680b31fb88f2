// Decides which lost sectors can be rebuilt, from their positions alone.
//
// A row's parity pays for one of its lost sectors, and the global checks for two more in the whole
// group. With verified coefficients, any two such extra losses can be solved for. If there are
// more, then leaving out any one still leaves two that use up both checks, so no sector of a row
// that lost several is determined by what survives.

import ./layout { Layout, Position, global_check_count, in_order, is_only_loss, is_rising }

// Each list is in the order of a group's buffer, with no repeats.
pub type Triage {
  pub readonly recoverable: List<Position>,
  pub readonly unrecoverable: List<Position>,
  // The recoverable sectors that need the global checks: all but the first that each row lost.
  pub readonly extras: List<Position>,
  // The recoverable sectors to write, if a partial repair only has to allow for the others.
  pub readonly only: List<Position>? = none,
}
  where extras.size <= global_check_count
    and extras.all(sector => recoverable.has(sector))
    and if only is some(part) { part.all(sector => recoverable.has(sector)) }
  claim is_rising(@recoverable), is_rising(@unrecoverable), is_rising(@extras)
  claim every sector in @recoverable {
    @extras.has(sector) == follows_another(sector, @recoverable)
  }
  // Nothing that's rebuilt depends on a sector that stays lost.
  claim @extras.is_empty() or @unrecoverable.is_empty()
  claim every sector in @recoverable {
    every other in @unrecoverable { other.row != sector.row }
  }
  // It allows for unwanted sectors only if a wanted one needs the global checks.
  claim if @only is some(part) {
    is_rising(part) and any sector in part { not is_only_loss(sector, @recoverable) }
  }

// `lost` may be in any order, and may name a sector more than once.
pub fn triage(lost: [Position]) -> Triage {
  claim result.only is none

  // Every lost sector is either recoverable or reported, and no other sector is.
  claim every sector in lost {
    result.recoverable.has(sector) != result.unrecoverable.has(sector)
  }

  claim every sector in result.recoverable { lost.has(sector) }
  claim every sector in result.unrecoverable { lost.has(sector) }

  // The only lost sector of a row is never given up on.
  claim every sector in result.unrecoverable { not is_only_loss(sector, lost) }

  // Nor is anything, if all that's lost is on one drive or is one of two other sectors.
  claim every dead: Int, a: Position, b: Position {
    if is_within(lost, dead, a, b) { result.unrecoverable.is_empty() }
  }

  // It only gives up on a sector if the others use up both global checks.
  claim every sector in result.unrecoverable { has_two_extras_without(sector, lost) }

  sectors = in_order(lost)
  extras = find_extras(sectors)
  if extras.size <= global_check_count {
    return Triage { recoverable: sectors, unrecoverable: [], extras }
  }

  prove every sector in lost { has_two_extras_without(sector, lost) } by {
    two_of_three_remain(lost, sector, extras[0], extras[1], extras[2])
  }

  Triage {
    recoverable: sectors.filter(sector => not shares_row(sector, sectors)),
    unrecoverable: sectors.filter(sector => shares_row(sector, sectors)),
    extras: [],
  }
}

// What a partial repair has to do about this loss.
pub fn Triage.narrowed(take self, wanted: [Position]) -> Triage {
  // These two follow from the next, but are short (RELEASING.md, rule 1).
  claim every sector in result.recoverable { @recoverable.has(sector) }
  claim every sector in result.unrecoverable { @unrecoverable.has(sector) }

  claim every sector: Position {
    result.rebuilds(sector) == (@recoverable.has(sector) and wanted.has(sector))
      and result.unrecoverable.has(sector) == (@unrecoverable.has(sector) and wanted.has(sector))
  }

  claim every lost: List<Position> {
    if @is_of(lost) { result.is_enough_for(lost) }
  }

  part = @recoverable.filter(sector => wanted.has(sector))

  // The global checks have to allow for the whole loss.
  if @extras.size > 0 and part.any(sector => shares_row(sector, @recoverable)) {
    return Triage { ..self, only: part }
  }

  Triage {
    recoverable: part,
    unrecoverable: @unrecoverable.filter(sector => wanted.has(sector)),
    extras: [],
  }
}

// The recoverable sectors that aren't to be written.
pub fn Triage.unwanted(self) -> List<Position> {
  part = @only else return []
  @recoverable.filter(sector => not part.has(sector))
}

// The first recoverable sector of each row, if it has one.
pub fn Triage.anchors(self, layout: Layout) -> List<Position?> {
  require layout.has_all(@recoverable)
  claim result.size == layout.rows
  claim every entry in result {
    if entry is some(anchor) { layout.has(anchor) }
  }

  claim every sector in @recoverable { result[sector.row] is not none }
  claim every row, entry in result {
    if entry is some(anchor) { @recoverable.has(anchor) and anchor.row == row }
  }

  claim every sector in @recoverable {
    result[sector.row] is some(anchor) and @extras.has(sector) == (sector != anchor)
  }

  var anchors: List<Position?> = List.filled(layout.rows, none)
  for at, sector in reverse @recoverable {
    invariant every i in at..@recoverable.size {
      anchors[@recoverable[i].row] is some(anchor) and anchor.drive <= @recoverable[i].drive
    }

    anchors[sector.row] = sector
  }

  anchors
}

// Encoding is a repair of the check sectors.
pub fn of_checks(layout: Layout) -> Triage {
  claim every sector: Position { result.recoverable.has(sector) == layout.is_check(sector) }
  claim result.extras.size == 2, layout.has_all(result.recoverable)
  claim layout.has_all(result.unrecoverable)
  claim result.only is none

  checks = layout.check_positions()
  spec (a, b) = layout.global_check_positions()
  prove is_within(checks, layout.drives - 1, a, b)

  loss = triage(checks)
  proof follower_is_extra(layout, loss, a)
  proof follower_is_extra(layout, loss, b)
  loss
}

// The sector after a global check is a check too, and so it's an extra.
proof fn follower_is_extra(layout: Layout, loss: Triage, sector: Position) {
  require every other: Position { loss.recoverable.has(other) == layout.is_check(other) }
  require layout.is_check(sector), sector.drive < layout.drives - 1
  claim loss.extras.has(Position { ..sector, drive: sector.drive + 1 })
}

pub spec fn Triage.rebuilds(self, sector: Position) -> Bool {
  if @only is some(part) { part.has(sector) } else { @recoverable.has(sector) }
}

// Whether it allows for every lost sector that its equations involve, and for no survivor.
pub spec fn Triage.is_enough_for(self, lost: [Position]) -> Bool {
  (every sector in @recoverable {
    lost.has(sector) and (is_only_loss(sector, lost) or not @extras.is_empty())
  }) and (@extras.is_empty() or @is_of(lost))
}

pub spec fn Triage.is_of(self, lost: [Position]) -> Bool {
  every sector: Position {
    lost.has(sector) == (@recoverable.has(sector) or @unrecoverable.has(sector))
  }
}

pub spec fn is_within(lost: [Position], dead: Int, a: Position, b: Position) -> Bool {
  every sector in lost { sector.drive == dead or sector == a or sector == b }
}

// Whether `sector` would be an extra even if `ignored` hadn't been lost.
pub spec fn is_extra_without(ignored: Position, sector: Position, lost: [Position]) -> Bool {
  sector != ignored and lost.has(sector) and any other in lost {
    other != ignored and other.row == sector.row and other.drive < sector.drive
  }
}

pub spec fn has_two_extras_without(ignored: Position, lost: [Position]) -> Bool {
  opaque

  any a: Position, b: Position {
    a != b and is_extra_without(ignored, a, lost) and is_extra_without(ignored, b, lost)
  }
}

fn find_extras(sectors: [Position]) -> List<Position> {
  proved require is_rising(sectors)
  claim every sector in result { sectors.has(sector) }
  claim every dead: Int, a: Position, b: Position {
    if result.size > 2 { not is_within(sectors, dead, a, b) }
  }

  extras = sectors.filter(sector => follows_another(sector, sectors))
  prove if extras.size > 2 {
    every dead: Int, a: Position, b: Position { not is_within(sectors, dead, a, b) }
  } by {
    three_extras_are_too_many(sectors, extras[0], extras[1], extras[2])
  }

  extras
}

// A row that lost k sectors has k - 1 extras, and lost at least k - 1 that aren't on the dead
// drive.
proof fn three_extras_are_too_many(lost: [Position], x: Position, y: Position, z: Position) {
  require x < y and y < z, lost.has(x), lost.has(y), lost.has(z)
  require follows_another(x, lost), follows_another(y, lost), follows_another(z, lost)

  claim every dead: Int, a: Position, b: Position { not is_within(lost, dead, a, b) }
}

proof fn two_of_three_remain(
  lost: [Position],
  ignored: Position,
  x: Position,
  y: Position,
  z: Position,
) {
  require x < y and y < z, lost.has(x), lost.has(y), lost.has(z)
  require follows_another(x, lost), follows_another(y, lost), follows_another(z, lost)
  claim has_two_extras_without(ignored, lost)

  // Ignoring a sector costs at most one extra: itself, or else the one that takes its place as
  // anchor.
  prove is_extra_without(ignored, x, lost) or is_extra_without(ignored, y, lost),
    is_extra_without(ignored, x, lost) or is_extra_without(ignored, z, lost),
    is_extra_without(ignored, y, lost) or is_extra_without(ignored, z, lost)
}

fn follows_another(sector: Position, sectors: [Position]) -> Bool {
  sectors.any(other => other.row == sector.row and other.drive < sector.drive)
}

fn shares_row(sector: Position, sectors: [Position]) -> Bool {
  sectors.any(other => other.row == sector.row and other.drive != sector.drive)
}
