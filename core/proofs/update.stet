// How the list of patches stands for the solver's effects, and what follows from applying them.

part of update

pub spec fn Updater.is_patched(self, group: [u8], before: [u8], target: Position) -> Bool {
  opaque

  require @layout.is_data(target)

  @solver.is_patched(group, before, target)
}

pub spec fn Updater.is_touched(self, target: Position, sector: Position) -> Bool {
  opaque

  require @layout.is_data(target)

  sector == target or @solver.effect(target, sector, 2) != 0
}

spec fn are_distinct(patches: [Patch]) -> Bool {
  every j in 0..patches.size {
    every i in 0..j { patches[i].sector != patches[j].sector }
  }
}

spec fn is_listed(patches: [Patch], sector: Position) -> Bool {
  any patch in patches { patch.sector == sector }
}

spec fn factor_in(patches: [Patch], sector: Position) -> u8 {
  opaque

  claim is_listed(patches, sector) or result == 0
  claim if are_distinct(patches) {
    every patch in patches { patch.sector != sector or patch.factor == result }
  }

  patches.first_where(patch => patch.sector == sector)?.factor else 0
}

spec fn are_effects(patches: [Patch], solver: Solver, target: Position, placed: Int) -> Bool {
  require solver.layout.has(target), 0 <= placed <= solver.extras.size

  are_distinct(patches)
    and (every patch in patches { solver.is_erased(patch.sector) })
    and every sector: Position {
      factor_in(patches, sector) == solver.effect(target, sector, placed)
    }
}

spec fn has_patches(
  layout: Layout,
  group: [u8],
  before: [u8],
  patches: [Patch],
  change: [u8],
) -> Bool {
  are_applied = every patch in patches {
    every i in 0..change.size {
      byte(layout, group, patch.sector, i)
        == byte(layout, before, patch.sector, i) ^ field.times(patch.factor, change[i])
    }
  }

  are_applied and every sector: Position {
    if layout.has(sector) and not is_listed(patches, sector) {
      is_same_sector(layout, group, before, sector)
    }
  }
}

pub proof fn Updater.keeps_sound(self, group: [u8], before: [u8], target: Position) {
  require @layout.is_data(target), @is_patched(group, before, target)
  require group.size == @layout.group_size(), format.is_sound(@layout, before)
  claim format.is_sound(@layout, group)

  @solver.checks_use_every_equation()
  @solver.patching_keeps_sound(group, before, target)
}

pub proof fn Updater.leaves_the_rest(self, group: [u8], before: [u8], target: Position) {
  require @layout.is_data(target), @is_patched(group, before, target)
  claim every sector: Position {
    if @layout.has(sector) and not @is_touched(target, sector) {
      is_same_sector(@layout, group, before, sector)
    }
  }

  prove every value: u8 { field.times(0, value) == 0 }
}

pub proof fn Updater.encoding_is_patching(
  self,
  fresh: [u8],
  healthy: [u8],
  target: Position,
  contents: [u8],
) {
  require @layout.is_data(target), is_reencoded(@layout, fresh, healthy, target, contents)
  claim @is_patched(fresh, healthy, target)

  @solver.sound_is_patched(fresh, healthy, target)
}

pub proof fn Updater.sector_matches_encoding(
  self,
  group: [u8],
  before: [u8],
  fresh: [u8],
  healthy: [u8],
  target: Position,
  contents: [u8],
  sector: Position,
) {
  require @layout.is_data(target), @layout.has(sector)
  require holds(@layout, group, target, contents), @is_patched(group, before, target)
  require is_reencoded(@layout, fresh, healthy, target, contents)
  require format.is_same_in(@layout, before, healthy, [target, sector])
  claim is_same_sector(@layout, group, fresh, sector)

  @encoding_is_patching(fresh, healthy, target, contents)
  unfold @is_patched(group, before, target)
  unfold @is_patched(fresh, healthy, target)
}

pub proof fn Updater.matches_encoding(
  self,
  group: [u8],
  before: [u8],
  fresh: [u8],
  target: Position,
  contents: [u8],
) {
  require @layout.is_data(target), group.size == @layout.group_size()
  require holds(@layout, group, target, contents), @is_patched(group, before, target)
  require is_reencoded(@layout, fresh, before, target, contents)
  claim group == fresh

  prove every sector: Position {
    if @layout.has(sector) { is_same_sector(@layout, group, fresh, sector) }
  } by {
    @sector_matches_encoding(group, before, fresh, before, target, contents, sector)
  }

  format.same_sectors_are_equal(@layout, group, fresh)
}
