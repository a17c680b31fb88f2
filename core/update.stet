// Changes one data sector without reading the rest of the group.
//
// The code is linear, so each check sector changes by a fixed multiple of the data's change.

import ./coefficients { is_solvable }
import ./kernels
import ./layout { Layout, Position }
import ./sectors
import ./solver { Solver }
import ./triage

// A check sector, and what a change to one data sector is multiplied by on its way there.
type Patch { sector: Position, factor: u8 }

pub type Updater { pub readonly layout: Layout, solver: Solver }
  claim @solver.layout == @layout and @solver.extras.size == 2
  claim every sector: Position { @solver.is_lost(sector) == @layout.is_check(sector) }

pub fn Updater.new(layout: Layout) -> Updater {
  proved require is_solvable(layout)
  claim result.layout == layout

  Updater { layout, solver: Solver.new(layout, triage.of_checks(layout)) }
}

pub fn Updater.apply(self, edit group: [u8], target: Position, contents: [u8]) {
  require @layout.is_data(target),
    group.size == @layout.group_size(),
    contents.size == @layout.sector_size

  var change = copy contents
  kernels.add(edit change, group[@layout.offset(target)..@layout.end(target)])
  sectors.write(@layout, edit group, target, contents)

  for patch in @patches(target) {
    sectors.add_multiple(@layout, edit group, patch.sector, change, patch.factor)
  }
}

// The target and the checks that depend on it, in the order of a group's buffer.
pub fn Updater.touched(self, target: Position) -> List<Position> {
  require @layout.is_data(target)

  (@patches(target).map(patch => patch.sector) + [target]).sorted()
}

fn Updater.patches(self, target: Position) -> List<Patch> {
  require @layout.is_data(target)
  claim every patch in result { @layout.is_check(patch.sector) }

  prove @solver.is_lost(Position { ..target, drive: @layout.drives - 1 })
  anchor = @solver.anchor(target.row) else never
  var patches: List<Patch> = [Patch { sector: anchor, factor: 1 }]

  // An anchor is the XOR of the rest of its row, so it also changes with each extra there.
  factors = @solver.factors(target)
  for i, extra in @solver.extras {
    factor = if i == 0 { factors.first } else { factors.second }
    merge(edit patches, extra, factor)
    merge(edit patches, @solver.anchor_of_extra(extra), factor)
  }

  patches.retain(patch => patch.factor != 0)
  patches
}

fn merge(edit patches: List<Patch>, sector: Position, factor: u8) {
  if edit patches.first_where(patch => patch.sector == sector) is some(earlier) {
    earlier.factor ^= factor
  } else {
    patches.push(Patch { sector, factor })
  }
}
