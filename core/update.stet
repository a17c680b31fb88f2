// Changes one data sector without reading the rest of the group.
//
// The code is linear, so each check sector changes by a fixed multiple of the data's change.

part proofs/update

import ./coefficients { Coefficients }
import ./erasures { Erasures }
import ./field
import ./format { byte, holds, is_reencoded, is_same_except, is_same_sector }
import ./kernels/buffers
import ./layout { Layout, Position, in_order, is_rising }
import ./sectors
import ./solver { Solver }

// A check sector, and what a change to one data sector is multiplied by on its way there.
type Patch { sector: Position, factor: u8 }

pub type Updater { pub readonly layout: Layout, solver: Solver } where solver.layout == layout
  claim @solver.extras.size == 2
  claim every sector: Position { @solver.is_erased(sector) == @layout.is_check(sector) }

pub fn Updater.new(coefficients: Coefficients) -> Updater {
  claim result.layout == coefficients.layout

  Updater { layout: coefficients.layout, solver: Erasures.of_checks(coefficients) }
}

pub fn Updater.apply(self, edit group: [u8], target: Position, contents: [u8]) {
  require @layout.is_data(target),
    group.size == @layout.group_size(),
    contents.size == @layout.sector_size
  claim holds(@layout, group, target, contents), @is_patched(group, old group, target)

  // Both allocations come before the first write, since no proof rules out running out of memory.
  patches = @patches(target)
  var change = copy contents
  proof format.sector_is_a_range(@layout, group, target)
  buffers.add(edit change, group[@layout.offset(target)..@layout.end(target)])
  sectors.write(@layout, edit group, target, contents)
  patch_all(@layout, edit group, patches, change)

  prove not is_listed(patches, target)
  prove every sector: Position, i: Int {
    if @layout.has(sector) and sector != target and 0 <= i < @layout.sector_size {
      byte(@layout, group, sector, i) == @solver.patched(group, old group, target, sector, i)
    }
  } by {
    prove change[i] == format.change_in(@layout, group, old group, target, i)
    prove factor_in(patches, sector) == @solver.effect(target, sector, 2)
    field.zero_and_one(change[i])
  }
}

fn patch_all(layout: Layout, edit group: [u8], patches: [Patch], change: [u8]) {
  require group.size == layout.group_size(), change.size == layout.sector_size
  require are_in(layout, patches)
  proved require are_distinct(patches)
  claim has_patches(layout, group, old group, patches, change)

  for patch in patches {
    sectors.add_multiple(layout, edit group, patch.sector, change, patch.factor)
  }
}

// The target and the checks that depend on it, in the order of a group's buffer.
pub fn Updater.touched(self, target: Position) -> List<Position> {
  require @layout.is_data(target)
  claim every sector: Position { result.has(sector) == @is_touched(target, sector) }
  claim result.has(target), every sector in result { sector == target or @layout.is_check(sector) }
  claim is_rising(result), result.size <= if @layout.drives > 2 { 5 } else { 6 }
  claim @layout.has_all(result)

  var positions = @patches(target).map(patch => patch.sector)
  positions.push(target)
  in_order(positions)
}

fn Updater.patches(self, target: Position) -> List<Patch> {
  require @layout.is_data(target)
  claim are_effects(result, @solver, target, 2)
  claim every patch in result { patch.factor != 0 }
  claim result.size <= if @layout.drives > 2 { 4 } else { 5 }
  claim are_in(@layout, result)

  var patches = List<Patch>()
  if @solver.anchors[target.row] is some(anchor) {
    patches.push(Patch { sector: anchor, factor: 1 })
  }

  // An anchor is the XOR of the rest of its row, so it also changes with each extra there.
  factors = @solver.factors(target)
  proof unfold @solver.factors_of(target)
  for i, extra in @solver.extras {
    invariant are_effects(patches, @solver, target, i), patches.size <= 1 + 2 * i

    // On more than two drives both extras are in the last row, so they share an anchor.
    invariant if @layout.drives > 2 and i > 0 {
      patches.size <= 2 + i and is_listed(patches, @solver.anchor_of_extra(@solver.extras[0]))
    }

    // The list can't fill up (RELEASING.md, rule 3).
    invariant i <= 2, patches.size <= 5

    factor = if i == 0 { factors.first } else { factors.second }
    merge(edit patches, extra, factor)
    merge(edit patches, @solver.anchor_of_extra(extra), factor)
  }

  drop_zeros(edit patches)
  patches
}

fn are_in(layout: Layout, patches: [Patch]) -> Bool {
  patches.all(patch => layout.has(patch.sector))
}

// This and `drop_zeros` are inline, to keep the patches in the group (RELEASING.md, rule 1).
inline fn merge(edit patches: List<Patch>, sector: Position, factor: u8) {
  proved require are_distinct(patches)
  claim are_distinct(patches), patches.size <= old patches.size + 1
  claim if is_listed(old patches, sector) { patches.size == old patches.size }
  claim every other: Position {
    is_listed(patches, other) == (other == sector or is_listed(old patches, other))
  }

  claim every other: Position {
    factor_in(patches, other)
      == if other == sector {
        factor_in(old patches, other) ^ factor
      } else {
        factor_in(old patches, other)
      }
  }

  if edit patches.first_where(patch => patch.sector == sector) is some(earlier) {
    earlier.factor ^= factor
  } else {
    patches.push(Patch { sector, factor })
  }
}

inline fn drop_zeros(edit patches: List<Patch>) {
  proved require are_distinct(patches)
  claim are_distinct(patches), patches.size <= old patches.size
  claim every patch in patches { patch.factor != 0 and (old patches).has(patch) }
  claim every sector: Position { factor_in(patches, sector) == factor_in(old patches, sector) }

  patches.retain(patch => patch.factor != 0)
}
