// A sector-disk erasure code. Each row of sectors has ordinary parity, and each group of rows has
// two global checks, so a group survives a dead drive and any two other lost sectors.
//
// A group is one buffer of the caller's, with its sectors in order, row by row. The package does no
// input or output, and has to be told which sectors are lost.
//
// Read RELEASING.md before you change a claim or a contract.

pub module

// A panic partway through a repair or an update would leave a group half written.
must not panic

import ./core/coefficients { Coefficients, verify_layout }
import ./core/format {
  holds, has_survivors_of, is_reencoded, is_same_except, is_same_in, is_same_sector, is_sound,
}
import ./core/kernels/restoring
import ./core/layout
import ./core/plan
import ./core/problems {
  are_valid, check_data_sector, check_sectors, check_size, is_about_group_or_lost, is_about_sectors,
  is_about_size, is_about_target,
}
import ./core/scrub
import ./core/sectors
import ./core/triage
import ./core/update { Updater }
import ./core/verdicts { is_wrong_in }

pub type Layout = layout.Layout
pub type Position = layout.Position
pub type Plan = plan.Plan
pub type Scrub = verdicts.Scrub
pub type Verdict = verdicts.Verdict
pub type DriveCount = layout.DriveCount
pub type RowCount = layout.RowCount
pub type SectorSize = layout.SectorSize

pub type BadLayout = layout.BadLayout
pub type BadArgument = problems.BadArgument
pub type WrongSize = problems.WrongSize
pub type Unrecoverable = problems.Unrecoverable
pub type Damaged = problems.Damaged

// The code for one layout. Make it once, and use it for every group.
pub type Code {
  pub readonly layout: Layout,
  coefficients: Coefficients,
  encoder: Plan,
  updater: Updater,
} where coefficients.layout == layout and encoder.layout == layout and updater.layout == layout
  claim plan.is_encoder(@encoder)

// `drives` includes the one that holds parity. Rounded up to a power of two and multiplied by
// `rows`, it can be at most 256.
pub fn Code.new(drives: Int, rows: Int, sector_size: Int) -> Code fails BadLayout {
  // It accepts every layout that `Layout.new` does.
  claim succeeds == (Layout.new(drives, rows, sector_size) succeeds)
  claim if succeeds { result.layout == Layout.new(drives, rows, sector_size) }

  // A layout is never used until its coefficients have been verified.
  claim before plan.for_loss(used, _) { verify_layout(used.layout) returned some(_) }
  claim before Updater.new(used) { verify_layout(used.layout) returned some(_) }

  shape = Layout.new(drives, rows, sector_size)

  // It's proved that no layout is refused here, but this can't be `never` (RELEASING.md, rule 1).
  coefficients = verify_layout(shape) else fail :too_many_rows(shape.rows - 1)

  Code {
    layout: shape,
    encoder: plan.for_checks(coefficients),
    updater: Updater.new(coefficients),
    coefficients,
  }
}

// Fills in a group's parity and global checks from its data sectors, so repair any that are lost
// first.
pub fn Code.encode(self, edit group: [u8]) fails BadArgument {
  claim fails == (group.size != @layout.group_size())
  claim if fails BadArgument(problem) { is_about_size(problem, group.size, @layout.group_size()) }
  claim if fails { group == old group }

  // The group satisfies the equations of the stored format.
  claim if succeeds { is_sound(@layout, group) }

  // It never changes the data.
  claim every sector: Position {
    if @layout.is_data(sector) { is_same_sector(@layout, group, old group, sector) }
  }

  plan.rebuild(@encoder, edit group)
}

// Makes an encoded group that holds `data`, which has to be exactly `layout.data_size()` bytes.
pub fn Code.pack(self, data: [u8]) -> List<u8> fails BadArgument {
  claim fails == (data.size != @layout.data_size())
  claim if fails BadArgument(problem) { is_about_size(problem, data.size, @layout.data_size()) }
  claim if succeeds { result.size == @layout.group_size() }
  claim if succeeds {
    is_sound(@layout, result) and format.stores(@layout, result, data)
  }

  check_size(data, @layout.data_size())
  var group = List.filled(@layout.group_size(), u8(0))
  sectors.write_each(@layout, edit group, @layout.data_positions(), data)
  @encode(edit group)
  group
}

// Copies out a group's data sectors as they are, so repair any that are lost first.
pub fn Code.unpack(self, group: [u8]) -> List<u8> fails BadArgument {
  claim fails == (group.size != @layout.group_size())
  claim if fails BadArgument(problem) { is_about_size(problem, group.size, @layout.group_size()) }
  claim if succeeds { result.size == @layout.data_size() }
  claim if succeeds { format.stores(@layout, group, result) }

  check_size(group, @layout.group_size())
  sectors.read_each(@layout, group, @layout.data_positions())
}

// Rebuilds all of the lost sectors that it can, and then fails with `Unrecoverable` if any are
// left. `lost` may be in any order and have repeats, and it doesn't matter what those sectors hold.
pub fn Code.repair(self, edit group: [u8], lost: [Position]) fails BadArgument | Unrecoverable {
  spec is_valid = are_valid(@layout, old group, lost)

  claim (fails BadArgument(_)) == not is_valid
  claim if fails BadArgument(_) { group == old group }
  claim if fails BadArgument(problem) { is_about_group_or_lost(problem, @layout, group, lost) }

  // It gives up on just what the plan does.
  claim if is_valid { succeeds == @plan_repair(lost).unrecoverable.is_empty() }
  claim if fails Unrecoverable(problem) { problem.sectors == @plan_repair(lost).unrecoverable }

  // It succeeds after a dead drive and any two other sectors.
  claim every dead: Int, a: Position, b: Position {
    if is_valid and triage.is_within(lost, dead, a, b) { succeeds }
  }

  // It changes only lost sectors, and leaves those that it gives up on as they were.
  claim is_same_except(@layout, group, old group, lost)
  claim if fails Unrecoverable(problem) {
    every sector in problem.sectors { is_same_sector(@layout, group, old group, sector) }
  }

  // A row's only lost sector becomes the XOR of the rest of that row, whatever other rows hold.
  claim if is_valid { plan.uses_own_rows(@layout, group, old group, lost, lost) } by {
    plan.easy_rows_are_rebuilt(@plan_repair(lost), group, old group, lost)
  }

  // If the group was sound before it lost these sectors, all that it doesn't give up on comes back.
  claim every healthy: List<u8> {
    if succeeds and has_survivors_of(@layout, old group, healthy, lost) { group == healthy }
  } by {
    plan.loss_is_undone(@plan_repair(lost), group, old group, healthy, lost)
  }

  claim every healthy: List<u8> {
    if is_valid and has_survivors_of(@layout, old group, healthy, lost) {
      is_same_except(@layout, group, healthy, @plan_repair(lost).unrecoverable)
    }
  } by {
    plan.loss_is_undone(@plan_repair(lost), group, old group, healthy, lost)
  }

  @plan_repair(lost).apply(edit group)
}

// Says what a repair would read, rebuild and give up on, before any sector has been read. The plan
// can be applied to every group that has lost the same sectors, as they do when a drive dies.
pub fn Code.plan_repair(self, lost: [Position]) -> Plan fails BadArgument {
  claim fails == lost.any(sector => not @layout.has(sector))
  claim if fails BadArgument(problem) { is_about_sectors(problem, @layout, lost) }
  claim if succeeds { result.layout == @layout }

  // Every lost sector is either rebuilt or reported, and no other sector is.
  claim if succeeds {
    every sector in lost {
      result.rebuilt.has(sector) != result.unrecoverable.has(sector)
    }
  }

  claim if succeeds {
    every sector in result.rebuilt { lost.has(sector) }
  }

  claim if succeeds {
    every sector in result.unrecoverable { lost.has(sector) }
  }

  // The only lost sector of a row is never given up on.
  claim if succeeds {
    every sector in result.unrecoverable { not layout.is_only_loss(sector, lost) }
  }

  // Nor is anything, if all that's lost is on one drive or is one of two other sectors.
  claim every dead: Int, a: Position, b: Position {
    if succeeds and triage.is_within(lost, dead, a, b) { result.unrecoverable.is_empty() }
  }

  // Nobody could work out a sector that it gives up on.
  claim if succeeds {
    every sector in result.unrecoverable { format.is_undetermined(@layout, sector, lost) }
  }

  // It reads other rows only for a row that lost several sectors.
  claim if succeeds { plan.reads_what_it_needs(result, lost) }

  check_sectors(@layout, lost)
  plan.for_loss(@coefficients, plan.assess(@coefficients, lost))
}

// Plans a repair of just the sectors that are both lost and wanted, and leaves the other lost ones
// as they are. `wanted` may be in any order, and have repeats and survivors. The plan reads only
// the rows that it rebuilds in, unless one of those lost several sectors: then it reads every
// survivor.
pub fn Code.plan_partial_repair(self, lost: [Position], wanted: [Position]) -> Plan
    fails BadArgument {
  spec has_bad_loss = lost.any(sector => not @layout.has(sector))

  claim fails == (has_bad_loss or wanted.any(sector => not @layout.has(sector)))
  claim if fails BadArgument(problem) {
    if has_bad_loss {
      is_about_sectors(problem, @layout, lost)
    } else {
      is_about_sectors(problem, @layout, wanted)
    }
  }

  claim if succeeds { result.layout == @layout }

  // Every sector that's both lost and wanted is either rebuilt or reported, and no other sector is.
  claim every sector: Position {
    if succeeds {
      if lost.has(sector) and wanted.has(sector) {
        result.rebuilt.has(sector) != result.unrecoverable.has(sector)
      } else {
        not result.rebuilt.has(sector) and not result.unrecoverable.has(sector)
      }
    }
  }

  // The only lost sector of a row is never given up on.
  claim if succeeds {
    every sector in result.unrecoverable { not layout.is_only_loss(sector, lost) }
  }

  // Nor is anything, if all that's lost is on one drive or is one of two other sectors.
  claim every dead: Int, a: Position, b: Position {
    if succeeds and triage.is_within(lost, dead, a, b) { result.unrecoverable.is_empty() }
  }

  // Nobody could work out a sector that it gives up on.
  claim if succeeds {
    every sector in result.unrecoverable { format.is_undetermined(@layout, sector, lost) }
  }

  // It reads other rows only for a wanted sector whose row lost several.
  claim if succeeds { plan.reads_what_it_needs(result, lost) }

  check_sectors(@layout, lost)
  check_sectors(@layout, wanted)
  plan.for_loss(@coefficients, plan.assess(@coefficients, lost).narrowed(wanted))
}

// Rebuilds the only lost sector of a row. It takes just that row, and works for any row of a group.
pub fn Code.repair_row(self, edit row: [u8], lost_drive: Int) fails BadArgument {
  claim fails == (row.size != @layout.row_size() or lost_drive < 0 or lost_drive >= @layout.drives)
  claim if fails { row == old row }
  claim if fails BadArgument(problem) {
    is_about_size(problem, row.size, @layout.row_size())
      or (problem == :no_such_drive(lost_drive) and not (0 <= lost_drive < @layout.drives))
  }

  // The lost sector becomes the XOR of the others, which don't change.
  claim if succeeds {
    restoring.is_restored(@layout, row, old row, lost_drive, @layout.sector_size)
  }

  check_size(row, @layout.row_size())
  if not (0 <= lost_drive < @layout.drives) { fail :no_such_drive(lost_drive) }
  restoring.restore_parity(@layout, edit row, lost_drive)
}

// Says whether the survivors are those of a sound group, and if not, which of them are wrong. It
// takes `lost` as `repair` does. README.md says when a verdict can be trusted.
pub fn Code.scrub(self, group: [u8], lost: [Position]) -> Scrub fails BadArgument {
  claim succeeds == are_valid(@layout, group, lost)
  claim if fails BadArgument(problem) { is_about_group_or_lost(problem, @layout, group, lost) }

  claim if succeeds { result.unchecked.all(sector => @layout.has(sector)) }
  claim if succeeds and result.verdict is :located(wrong) {
    wrong.all(sector => @layout.has(sector))
  }

  // It's clean if some sound group has these survivors, and else located if it has one explanation.
  claim if succeeds {
    verdicts.is_right_verdict(@layout, group, lost, result.verdict)
  }

  // What it locates can be rebuilt, along with what's lost.
  claim if succeeds and result.verdict is :located(wrong) {
    format.is_clean(@layout, group, lost + wrong) and format.is_recoverable(@layout, lost + wrong)
  }

  // It lists exactly the survivors that could be wrong, alone, and leave the group clean.
  claim if succeeds {
    verdicts.lists_the_unchecked(@layout, result.unchecked, lost)
  }

  // With little enough damage, it blames no good sector and hides no wrong one.
  claim if succeeds { scrub.is_trustworthy(@layout, group, lost, result) }

  check_sectors(@layout, lost)
  check_size(group, @layout.group_size())
  scrub.scrub(@coefficients, group, lost)
}

// Scrubs the group, and rebuilds the wrong sectors along with the lost ones. A clean group is just
// repaired, and a damaged one is left as it is. Store the lost sectors afterward, and any that the
// result locates. The result and an `Unrecoverable` both list the survivors that were unchecked.
//
// It can overwrite a good sector after a torn update, so follow README.md's rule for a power cut.
pub fn Code.heal(self, edit group: [u8], lost: [Position]) -> Scrub
    fails BadArgument | Damaged | Unrecoverable {
  spec is_valid = are_valid(@layout, old group, lost)

  claim (fails BadArgument(_)) == not is_valid
  claim if fails BadArgument(_) { group == old group }
  claim if fails BadArgument(problem) { is_about_group_or_lost(problem, @layout, group, lost) }

  claim if succeeds { result.unchecked.all(sector => @layout.has(sector)) }
  claim if succeeds and result.verdict is :located(wrong) {
    wrong.all(sector => @layout.has(sector))
  }

  // It says what the scrub found, and leaves a damaged group as it is.
  claim if succeeds { result == @scrub(old group, lost) }
  claim if is_valid {
    (fails Damaged(_)) == (@scrub(old group, lost).verdict == :damaged)
  }

  claim if fails Damaged(_) { group == old group }

  // Whenever it rebuilds anything, it says which survivors were unchecked.
  claim if fails Unrecoverable(problem) { problem.unchecked == @scrub(old group, lost).unchecked }

  // So it never rebuilds from a lone wrong survivor without naming it.
  claim every healthy: List<u8>, sector: Position {
    if is_wrong_in(@layout, old group, healthy, lost, [sector]) and group != old group {
      if fails Unrecoverable(problem) {
        problem.unchecked.has(sector)
      } else {
        succeeds and verdicts.is_fair(result, [sector])
      }
    }
  }

  // For a clean group, it gives up on what a repair does, and the rest comes back.
  claim if is_valid and @scrub(old group, lost).verdict == :clean {
    succeeds == @plan_repair(lost).unrecoverable.is_empty()
  }

  claim if fails Unrecoverable(problem) {
    problem.sectors == @plan_repair(lost).unrecoverable
      and is_same_in(@layout, group, old group, problem.sectors)
  }

  claim every healthy: List<u8> {
    if is_valid and has_survivors_of(@layout, old group, healthy, lost) {
      is_same_except(@layout, group, healthy, @plan_repair(lost).unrecoverable)
    }
  }

  // If it succeeds, the group is sound, and only the lost and the located sectors have changed.
  claim if is_valid and @scrub(old group, lost).verdict is :located(_) { succeeds }
  claim if succeeds { is_sound(@layout, group) }
  claim if succeeds and result.verdict is :located(wrong) {
    is_same_except(@layout, group, old group, lost + wrong)
  } else {
    is_same_except(@layout, group, old group, lost)
  }

  // With little enough damage, it never changes a good survivor.
  claim every healthy: List<u8>, wrong: List<Position> {
    if is_wrong_in(@layout, old group, healthy, lost, wrong) and verdicts.is_mild(wrong, lost) {
      is_same_except(@layout, group, old group, lost + wrong)
    }
  }

  // If no row lost two sectors, it names a lone wrong one, and every byte comes back.
  claim every healthy: List<u8>, sector: Position {
    if is_valid
        and layout.is_one_per_row(lost)
        and is_wrong_in(@layout, old group, healthy, lost, [sector]) {
      succeeds and result.verdict is :located(wrong) and wrong == [sector] and group == healthy
    }
  }

  found = @scrub(group, lost)
  match found.verdict {
    :clean => @repair(edit group, lost) catch Unrecoverable(problem) {
      fail Unrecoverable { sectors: problem.sectors, unchecked: found.unchecked }
    }
    :located(wrong) => {
      erased = lost + wrong
      prove every sector in erased { not format.is_undetermined(@layout, sector, erased) } by {
        format.recoverable_is_determined(@layout, group, erased, sector)
      }

      prove @plan_repair(erased).unrecoverable.is_empty()
      @repair(edit group, erased)
    }
    :damaged => fail Damaged {}
  }

  found
}

// Replaces a data sector, and patches the checks that depend on it. Only the sectors that
// `update_positions` lists are read or written. The old contents have to be right, so if the target
// is lost, repair it first.
pub fn Code.update(self, edit group: [u8], target: Position, contents: [u8]) fails BadArgument {
  claim succeeds
    == (group.size == @layout.group_size()
      and contents.size == @layout.sector_size
      and @layout.is_data(target))
  claim if fails { group == old group }
  claim if fails BadArgument(problem) {
    is_about_size(problem, group.size, @layout.group_size())
      or is_about_size(problem, contents.size, @layout.sector_size)
      or is_about_target(problem, @layout, target)
  }

  // It stores the contents, and changes only the sectors that `update_positions` lists.
  claim if succeeds { holds(@layout, group, target, contents) }
  claim if succeeds {
    is_same_except(@layout, group, old group, @update_positions(target))
  } by {
    @updater.leaves_the_rest(group, old group, target)
  }

  // A sound group stays sound, and has the same bytes as if it were encoded afresh.
  claim if succeeds and is_sound(@layout, old group) { is_sound(@layout, group) } by {
    @updater.keeps_sound(group, old group, target)
  }

  claim every fresh: List<u8> {
    if succeeds and is_reencoded(@layout, fresh, old group, target, contents) { group == fresh }
  } by {
    @updater.matches_encoding(group, old group, fresh, target, contents)
  }

  // A sector comes out right if it and the target were, whatever the rest of the buffer holds.
  claim every healthy: List<u8>, fresh: List<u8>, sector: Position {
    if succeeds
        and is_reencoded(@layout, fresh, healthy, target, contents)
        and @layout.has(sector)
        and is_same_in(@layout, old group, healthy, [target, sector]) {
      is_same_sector(@layout, group, fresh, sector)
    }
  } by {
    @updater.sector_matches_encoding(group, old group, fresh, healthy, target, contents, sector)
  }

  check_size(group, @layout.group_size())
  check_size(contents, @layout.sector_size)
  check_data_sector(@layout, target)
  @updater.apply(edit group, target, contents)
}

// The sectors to load before updating `target`, and to store afterward. There are at most five: the
// target, its row's parity, the global checks and their row's parity. On two drives there can be
// six, as each global check has its own row. A check that couldn't be loaded is still lost after
// the update, so don't store it until it's been repaired.
pub fn Code.update_positions(self, target: Position) -> List<Position> fails BadArgument {
  claim succeeds == @layout.is_data(target)
  claim if fails BadArgument(problem) { is_about_target(problem, @layout, target) }
  claim if succeeds { result.all(sector => @layout.has(sector)) }
  claim if succeeds { result.has(target) and layout.is_rising(result) }
  claim if succeeds {
    result.size <= if @layout.drives > 2 { 5 } else { 6 }
  }

  claim if succeeds {
    every sector in result { sector == target or @layout.is_check(sector) }
  }

  // Encoding afresh would change no other sector.
  claim every healthy: List<u8>, fresh: List<u8>, contents: List<u8> {
    if succeeds and is_reencoded(@layout, fresh, healthy, target, contents) {
      is_same_except(@layout, fresh, healthy, result)
    }
  } by {
    @updater.encoding_is_patching(fresh, healthy, target, contents)
    @updater.leaves_the_rest(fresh, healthy, target)
  }

  check_data_sector(@layout, target)
  @updater.touched(target)
}
