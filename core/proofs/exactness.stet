// Nobody could work out a sector that triage gives up on. Change it, and patch the other lost
// sectors as an update would. That gives a second sound group with the same survivors.

part of solver

pub proof fn is_beyond_recovery(layout: Layout, sector: Position, lost: [Position]) {
  require is_solvable(layout), every other in lost { layout.has(other) }
  require lost.has(sector), not is_only_loss(sector, lost)
  require triage.has_two_extras_without(sector, lost)
  claim format.is_undetermined(layout, sector, lost)

  prove every a: Position, b: Position {
    if a != b
        and triage.is_extra_without(sector, a, lost)
        and triage.is_extra_without(sector, b, lost) {
      format.is_undetermined(layout, sector, lost)
    }
  } by {
    solver_without(layout, sector, lost, a, b).always_has_lookalike(sector, lost)
  }
}

// A row's first lost sector from this drive on, apart from one. If there's none, any will do.
spec fn anchor_without(
  layout: Layout,
  ignored: Position,
  lost: [Position],
  row: Int,
  drive: Int,
) -> Position {
  require 0 <= row < layout.rows, 0 <= drive < layout.drives
  decreases layout.drives - drive
  claim layout.has(result) and result.row == row
  claim every other in lost {
    if other != ignored and other.row == row and drive <= other.drive < layout.drives {
      result.drive <= other.drive and result != ignored and lost.has(result)
    }
  }

  sector = Position { row, drive }
  if drive == layout.drives - 1 or (sector != ignored and lost.has(sector)) { return sector }
  anchor_without(layout, ignored, lost, row, drive + 1)
}

spec fn anchors_without(
  layout: Layout,
  ignored: Position,
  lost: [Position],
  rows: Int,
) -> List<Position?> {
  require 0 <= rows <= layout.rows
  claim result.size == rows
  claim every row in 0..rows { result[row] == anchor_without(layout, ignored, lost, row, 0) }

  if rows == 0 { return [] }
  last: Position? = anchor_without(layout, ignored, lost, rows - 1, 0)
  anchors_without(layout, ignored, lost, rows - 1) + [last]
}

spec fn solver_without(
  layout: Layout,
  ignored: Position,
  lost: [Position],
  a: Position,
  b: Position,
) -> Solver {
  opaque

  require is_solvable(layout), every other in lost { layout.has(other) }
  require lost.has(ignored), not is_only_loss(ignored, lost)
  require a != b,
    triage.is_extra_without(ignored, a, lost),
    triage.is_extra_without(ignored, b, lost)
  claim result.layout == layout and result.can_hide(ignored, lost)

  Erasures.of_parts(layout, anchors_without(layout, ignored, lost, layout.rows), a, b)
}

// Whether this solver makes up for a change to the sector by patching only lost ones.
spec fn Solver.can_hide(self, changed: Position, lost: [Position]) -> Bool {
  @uses_every_equation()
    and @layout.has(changed)
    and not @is_erased(changed)
    and lost.has(changed)
    and (@anchors[changed.row] is some(anchor) and lost.has(anchor))
    and every extra in @extras { lost.has(extra) and lost.has(@anchor_of_extra(extra)) }
}

spec fn Solver.flip_in(self, changed: Position, sector: Position) -> u8 {
  opaque

  require @layout.has(changed)

  if sector == changed { 1 } else { @effect(changed, sector, @extras.size) }
}

// The group with the low bit of each of a sector's bytes flipped, and the patches for that.
spec fn Solver.flipped(self, group: [u8], changed: Position) -> List<u8> {
  opaque

  require group.size == @layout.group_size(), @layout.has(changed)
  claim result.size == group.size
  claim every at in 0..group.size { result[at] == @flipped_byte(group, changed, at) }

  range_list(0, group.size).map(at => @flipped_byte(group, changed, at))
}

spec fn Solver.flipped_byte(self, group: [u8], changed: Position, at: Int) -> u8 {
  opaque

  require group.size == @layout.group_size(), @layout.has(changed)

  value = group.get(at) else return 0
  value ^ @flip_in(changed, format.locate(@layout, at).0)
}

proof fn Solver.flips_sector(self, group: [u8], changed: Position, sector: Position, i: Int) {
  require group.size == @layout.group_size(), @layout.has(changed)
  require @layout.has(sector), 0 <= i < @layout.sector_size
  claim byte(@layout, @flipped(group, changed), sector, i)
    == byte(@layout, group, sector, i) ^ @flip_in(changed, sector)

  format.locates(@layout, sector, i)
  format.sector_is_a_range(@layout, @flipped(group, changed), sector)
  unfold @flipped_byte(group, changed, @layout.offset(sector) + i)
}

proof fn Solver.flipping_is_patching(self, group: [u8], changed: Position) {
  spec other = @flipped(group, changed)

  require group.size == @layout.group_size(), @layout.has(changed)

  claim @is_patched(other, group, changed)
  claim byte(@layout, other, changed, 0) != byte(@layout, group, changed, 0)

  @flips_sector(group, changed, changed, 0)
  prove every sector: Position, i: Int {
    if @layout.has(sector) and sector != changed and 0 <= i < @layout.sector_size {
      byte(@layout, other, sector, i) == @patched(other, group, changed, sector, i)
    }
  } by {
    prove format.change_in(@layout, other, group, changed, i) == 1
    field.zero_and_one(@flip_in(changed, sector))
  }
}

proof fn Solver.flipped_is_lookalike(self, healthy: [u8], changed: Position, lost: [Position]) {
  spec other = @flipped(healthy, changed)

  require @can_hide(changed, lost),
    healthy.size == @layout.group_size(),
    format.is_sound(@layout, healthy)

  claim format.is_lookalike(@layout, other, healthy, changed, lost)

  @flipping_is_patching(healthy, changed)
  @patching_keeps_sound(other, healthy, changed)
  prove every sector: Position, i: Int {
    if @layout.has(sector) and not lost.has(sector) and 0 <= i < @layout.sector_size {
      byte(@layout, healthy, sector, i) == byte(@layout, other, sector, i)
    }
  } by {
    prove @effect(changed, sector, 2) == 0 by { unfold @effect(changed, sector, 2) 3 }
    field.zero_and_one(format.change_in(@layout, other, healthy, changed, i))
  }
}

proof fn Solver.always_has_lookalike(self, changed: Position, lost: [Position]) {
  require @can_hide(changed, lost)
  claim format.is_undetermined(@layout, changed, lost)

  prove every healthy: List<u8> {
    if format.is_sound(@layout, healthy) {
      any other: List<u8> { format.is_lookalike(@layout, other, healthy, changed, lost) }
    }
  } by {
    @flipped_is_lookalike(healthy, changed, lost)
  }
}
