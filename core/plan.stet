// The work of rebuilding one set of lost sectors. Encoding is the plan that rebuilds the checks.

import ./kernels { Term }
import ./layout { Layout, Position }
import ./problems { BadArgument, check_size }
import ./solver { Solver }
import ./triage { Triage, triage }

pub type Plan { layout: Layout, loss: Triage, joint: JointRepair? }

// What it takes to rebuild sectors that their own rows can't.
type JointRepair { solver: Solver, survivors: List<List<Term>> }

pub fn Plan.new(layout: Layout, lost: [Position]) -> Plan {
  loss = triage(lost)
  joint = if loss.extras.is_empty() { none } else { JointRepair.new(layout, loss) }
  Plan { layout, loss, joint }
}

pub fn Plan.apply(self, edit group: [u8]) fails BadArgument {
  check_size(group, @layout.group_size())
  if @joint is some(joint) { joint.apply(@layout, edit group) }
}

fn JointRepair.new(layout: Layout, loss: Triage) -> JointRepair {
  solver = Solver.new(layout, loss)
  var survivors = List.filled(layout.rows, List<Term>())
  for sector in layout.positions() {
    if solver.anchor(sector.row) == sector or loss.extras.has(sector) { continue }
    factors = solver.factors(sector)
    survivors[sector.row].push(
      Term.new(sector.drive * layout.sector_size, factors.first, factors.second)
    )
  }

  JointRepair { solver, survivors }
}

fn JointRepair.apply(self, layout: Layout, edit group: [u8]) {
  (size, row_size) = (layout.sector_size, layout.row_size())
  var first = List.filled(size, u8(0)), second = List.filled(size, u8(0))

  // One pass repairs the easy rows and adds up the extras. It leaves the anchor of a hard row
  // lacking just that row's extras.
  for row, terms in @survivors {
    target = @solver.anchor(row).map(anchor => anchor.drive * size)
    kernels.sum_row(
      edit group[row * row_size..(row + 1) * row_size],
      terms,
      target,
      edit first,
      edit second,
    )
  }

  for i, extra in @solver.extras {
    solved = if i == 0 { first[..] } else { second[..] }
    anchor = @solver.anchor_of_extra(extra)
    group[layout.offset(extra)..layout.end(extra)].copy_from(solved)
    kernels.add(edit group[layout.offset(anchor)..layout.end(anchor)], solved)
  }
}
