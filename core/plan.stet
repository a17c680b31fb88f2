// The work of rebuilding one set of lost sectors. Encoding is the plan that rebuilds the checks.

part proofs/plan

import ./coefficients { Coefficients }
import ./erasures { Erasures }
import ./format { is_from_own_row, is_same_except, is_same_in, is_sound, rest_of_row }
import ./joint_repair { JointRepair }
import ./layout { Layout, Position, is_one_per_row, is_only_loss, is_rising }
import ./problems { BadArgument, Unrecoverable, check_size, is_about_size }
import ./sectors
import ./solver
import ./triage { Triage }

// Each list is in the order of a group's buffer, with no repeats.
pub type Plan {
  pub readonly layout: Layout,
  // The lost sectors that `apply` fills in. It writes no others.
  pub readonly rebuilt: List<Position>,
  // The lost sectors that nothing could work out from what survives. In a partial repair, both of
  // these lists have only the wanted ones.
  pub readonly unrecoverable: List<Position>,
  // The sectors that `apply` needs. It doesn't matter what the rest of the buffer holds.
  pub readonly reads: List<Position>,
  joint: JointRepair?,
}
  where layout.has_all(rebuilt)
    and layout.has_all(unrecoverable)
    and layout.has_all(reads)
    and if joint is some(repair) { repair.solver.layout == layout }
  claim is_rising(@rebuilt), is_rising(@unrecoverable), is_rising(@reads)
  claim reads_what_it_needs(self, allowed_for(self))
  claim every sector in @unrecoverable { not @reads.has(sector) }
  // It uses the global checks only if a row needs them.
  claim (@joint is none) == every sector in @rebuilt { is_only_loss(sector, allowed_for(self)) }
  claim if @joint is some(joint) {
    (every sector in joint.unwanted { joint.solver.is_erased(sector) }) and every sector: Position {
      @rebuilt.has(sector) == (joint.solver.is_erased(sector) and not joint.unwanted.has(sector))
    }
  }

// The lost sectors that a plan works out, whether or not it writes them. Any others are in rows
// that it doesn't look at.
spec fn allowed_for(plan: Plan) -> [Position] {
  if plan.joint is some(joint) { plan.rebuilt + joint.unwanted } else { plan.rebuilt }
}

// Whether it reads just the survivors of the rows that it rebuilds in, or all of the survivors if
// one of those rows lost several sectors.
pub spec fn reads_what_it_needs(plan: Plan, lost: [Position]) -> Bool {
  every sector: Position {
    plan.reads.has(sector)
      == (plan.layout.has(sector)
        and not lost.has(sector)
        and any other in plan.rebuilt { other.row == sector.row or not is_only_loss(other, lost) })
  }
}

// The triage of a loss, with the proof that nobody could work out a sector that it gives up on.
pub fn assess(coefficients: Coefficients, lost: [Position]) -> Triage {
  spec layout = coefficients.layout

  require coefficients.layout.has_all(lost)
  claim result == triage.triage(lost)
  claim every sector in result.unrecoverable { format.is_undetermined(layout, sector, lost) }

  // These two follow from the first, but are short (RELEASING.md, rule 1).
  claim coefficients.layout.has_all(result.recoverable)
  claim coefficients.layout.has_all(result.unrecoverable)

  loss = triage.triage(lost)
  prove every sector in loss.unrecoverable { format.is_undetermined(layout, sector, lost) } by {
    solver.is_beyond_recovery(layout, sector, lost)
  }

  loss
}

// This isn't a method, so that the package's users can't reach it.
pub fn for_loss(coefficients: Coefficients, take loss: Triage) -> Plan {
  require coefficients.layout.has_all(loss.recoverable),
    coefficients.layout.has_all(loss.unrecoverable)
  claim result.layout == coefficients.layout
  claim every sector: Position { result.rebuilt.has(sector) == loss.rebuilds(sector) }
  claim result.unrecoverable == loss.unrecoverable
  claim if result.joint is some(joint) {
    joint.solver.extras == loss.extras and (loss.only is not none or joint.unwanted.is_empty())
  } else {
    loss.extras.is_empty()
  }

  claim every lost: List<Position> {
    if loss.is_enough_for(lost) { reads_what_it_needs(result, lost) }
  }

  layout = coefficients.layout
  reads = sectors_to_read(layout, loss)
  joint = if loss.extras.is_empty() {
    none
  } else {
    prove loss.recoverable.has(loss.extras[0]), not is_only_loss(loss.extras[0], loss.recoverable)
    JointRepair.new(Erasures.of_loss(coefficients, loss), loss.unwanted())
  }

  rebuilt = if loss.only is some(part) { part } else { loss.recoverable }
  Plan { layout, rebuilt, unrecoverable: loss.unrecoverable, reads, joint }
}

pub fn for_checks(coefficients: Coefficients) -> Plan {
  claim result.layout == coefficients.layout
  claim is_encoder(result)

  for_loss(coefficients, triage.of_checks(coefficients.layout))
}

pub spec fn is_encoder(plan: Plan) -> Bool {
  plan.joint is some(joint)
    and joint.solver.extras.size == 2
    and joint.unwanted.is_empty()
    and every sector: Position { plan.rebuilt.has(sector) == plan.layout.is_check(sector) }
}

// Fills in `rebuilt`, and then fails with `Unrecoverable` if the plan gave up on anything.
pub fn Plan.apply(self, edit group: [u8]) fails BadArgument | Unrecoverable {
  claim (fails BadArgument(_)) == (group.size != @layout.group_size())
  claim if fails BadArgument(_) { group == old group }
  claim if fails BadArgument(problem) { is_about_size(problem, group.size, @layout.group_size()) }

  // A loss is never silent.
  claim succeeds == (group.size == @layout.group_size() and @unrecoverable.is_empty())
  claim if fails Unrecoverable(problem) { problem.sectors == @unrecoverable }

  // It changes only the sectors that it rebuilds.
  claim is_same_except(@layout, group, old group, @rebuilt)

  // A row's only lost sector becomes the XOR of the rest of that row, whatever other rows hold.
  claim if group.size == @layout.group_size() {
    uses_own_rows(@layout, group, old group, @rebuilt, allowed_for(self))
  }

  // Each rebuilt sector holds what was lost, and it only takes `reads` to be right for that.
  claim if group.size == @layout.group_size() { is_recovered(self, group, old group) }

  rebuild(self, edit group)
  if not @unrecoverable.is_empty() { fail Unrecoverable { sectors: @unrecoverable } }
}

// Fills in the plan's `rebuilt` sectors.
pub fn rebuild(plan: Plan, edit group: [u8]) fails BadArgument {
  claim fails == (group.size != plan.layout.group_size())
  claim if fails BadArgument(problem) {
    is_about_size(problem, group.size, plan.layout.group_size())
  }

  claim if fails { group == old group }
  claim is_same_except(plan.layout, group, old group, plan.rebuilt)
  claim if succeeds {
    uses_own_rows(plan.layout, group, old group, plan.rebuilt, allowed_for(plan))
  }

  claim if succeeds { is_recovered(plan, group, old group) }
  claim if succeeds and is_encoder(plan) { is_sound(plan.layout, group) }

  check_size(group, plan.layout.group_size())
  joint = plan.joint else {
    restore_rows(plan.layout, edit group, plan.rebuilt)
    proof rows_recover(plan, group, old group)
    return
  }

  joint.apply(edit group)
  proof joint_repair_is_right(plan, joint, group, old group)
}

// Whether the rebuilt sectors are those of any sound group that the plan's `reads` came from.
pub spec fn is_recovered(plan: Plan, group: [u8], before: [u8]) -> Bool {
  opaque

  every healthy: List<u8> {
    if is_sound(plan.layout, healthy) and is_same_in(plan.layout, before, healthy, plan.reads) {
      is_same_in(plan.layout, group, healthy, plan.rebuilt)
    }
  }
}

// Whether each of these sectors that's the only one its row lost has come from that row alone.
pub spec fn uses_own_rows(
  layout: Layout,
  group: [u8],
  before: [u8],
  sectors: [Position],
  lost: [Position],
) -> Bool {
  require every sector in sectors { layout.has(sector) }

  every sector in sectors {
    if is_only_loss(sector, lost) { is_from_own_row(layout, group, before, sector) }
  }
}

fn restore_rows(layout: Layout, edit group: [u8], lost: [Position]) {
  require group.size == layout.group_size(), layout.has_all(lost)
  proved require is_rising(lost), is_one_per_row(lost)
  claim is_same_except(layout, group, old group, lost)
  claim every sector in lost { is_from_own_row(layout, group, old group, sector) }

  for done, sector in lost {
    invariant is_same_except(layout, group, old group, lost[..done])

    // The earlier sectors were in other rows, so this row is still as it was.
    prove every i in 0..layout.sector_size {
      rest_of_row(layout, group, sector, i) == rest_of_row(layout, old group, sector, i)
    } by {
      format.sum_of_same_row(layout, group, old group, sector.row, i, layout.drives)
    }

    sectors.restore(layout, edit group, sector)
  }
}

// The global checks involve every row, while a row's parity involves only that row.
fn sectors_to_read(layout: Layout, loss: Triage) -> List<Position> {
  require layout.has_all(loss.recoverable)
  claim every sector: Position {
    result.has(sector)
      == (layout.has(sector)
        and not loss.recoverable.has(sector)
        and (not loss.extras.is_empty()
          or any other in loss.recoverable { other.row == sector.row }))
  }

  claim is_rising(result)
  claim layout.has_all(result)

  anchors = loss.anchors(layout)
  layout.positions().filter(sector => {
    is_needed = not loss.extras.is_empty() or anchors[sector.row] is not none
    is_needed and anchors[sector.row] != sector and not loss.extras.has(sector)
  })
}
