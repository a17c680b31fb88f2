// Both kinds of repair keep the claims of `rebuild`.

part of plan

proof fn rows_recover(plan: Plan, group: [u8], before: [u8]) {
  require plan.joint is none
  require every sector in plan.rebuilt { is_from_own_row(plan.layout, group, before, sector) }
  claim is_recovered(plan, group, before)

  prove every healthy: List<u8>, sector: Position {
    if is_sound(plan.layout, healthy)
        and is_same_in(plan.layout, before, healthy, plan.reads)
        and plan.rebuilt.has(sector) {
      format.is_same_sector(plan.layout, group, healthy, sector)
    }
  } by {
    format.own_row_gives_back(plan.layout, group, before, healthy, sector)
  }
}

proof fn joint_repair_is_right(plan: Plan, joint: JointRepair, group: [u8], before: [u8]) {
  spec solver = joint.solver

  require plan.joint == joint
  require group.size == plan.layout.group_size(),
    solver.is_repaired(group, before, joint.unwanted, solver.extras.size)

  claim is_same_except(plan.layout, group, before, plan.rebuilt)
  claim uses_own_rows(plan.layout, group, before, plan.rebuilt, allowed_for(plan))
  claim is_recovered(plan, group, before)
  claim if is_encoder(plan) { is_sound(plan.layout, group) }

  // This gives the first claim, and the rest follow in order.
  solver.the_rest_is_kept(group, before, joint.unwanted)
  prove every sector in plan.rebuilt {
    if is_only_loss(sector, allowed_for(plan)) {
      is_from_own_row(plan.layout, group, before, sector)
    }
  } by {
    solver.only_loss_is_from_own_row(group, before, joint.unwanted, sector)
  }

  prove every healthy: List<u8> {
    if is_sound(plan.layout, healthy) and is_same_in(plan.layout, before, healthy, plan.reads) {
      is_same_in(plan.layout, group, healthy, plan.rebuilt)
    }
  } by {
    solver.recovers(group, before, joint.unwanted, healthy)
  }

  if is_encoder(plan) {
    solver.checks_use_every_equation()
    solver.encodes(group, before)
  }
}

pub proof fn easy_rows_are_rebuilt(plan: Plan, group: [u8], before: [u8], lost: [Position]) {
  require every sector in plan.rebuilt { lost.has(sector) }
  require every sector in lost {
    plan.layout.has(sector) and (plan.rebuilt.has(sector) or not is_only_loss(sector, lost))
  }

  require reads_what_it_needs(plan, lost)
  require uses_own_rows(plan.layout, group, before, plan.rebuilt, allowed_for(plan))
  claim uses_own_rows(plan.layout, group, before, lost, lost)
}

pub proof fn loss_is_undone(
  plan: Plan,
  group: [u8],
  before: [u8],
  healthy: List<u8>,
  lost: [Position],
) {
  require every sector: Position {
    lost.has(sector) == (plan.rebuilt.has(sector) or plan.unrecoverable.has(sector))
  }

  require group.size == plan.layout.group_size(),
    format.has_survivors_of(plan.layout, before, healthy, lost)
  require is_recovered(plan, group, before),
    is_same_except(plan.layout, group, before, plan.rebuilt)
  claim is_same_except(plan.layout, group, healthy, plan.unrecoverable)
  claim if plan.unrecoverable.is_empty() { group == healthy }

  prove healthy.size == group.size
  prove is_same_in(plan.layout, before, healthy, plan.reads)
  prove is_same_in(plan.layout, group, healthy, plan.rebuilt)
  prove is_same_except(plan.layout, group, healthy, plan.unrecoverable)

  if plan.unrecoverable.is_empty() { format.same_sectors_are_equal(plan.layout, group, healthy) }
}
