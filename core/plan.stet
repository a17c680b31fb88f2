// The work of rebuilding one set of lost sectors. Encoding is the plan that rebuilds the checks.

import ./coefficients { is_solvable }
import ./kernels { Term }
import ./layout { Layout, Position, is_rising }
import ./problems { BadArgument, Unrecoverable, check_size }
import ./sectors
import ./solver { Solver }
import ./triage { Triage }

// Each list is in the order of a group's buffer, with no repeats.
pub type Plan {
  pub readonly layout: Layout,
  // The lost sectors that `apply` fills in. It writes no others.
  pub readonly rebuilt: List<Position>,
  // The lost sectors that nothing could work out from what survives.
  pub readonly unrecoverable: List<Position>,
  // The sectors that `apply` needs. It doesn't matter what the rest of the buffer holds.
  pub readonly reads: List<Position>,
  joint: JointRepair?,
}
  claim is_rising(@rebuilt), is_rising(@unrecoverable), is_rising(@reads)
  claim every sector in @rebuilt { @layout.has(sector) }
  // It reads the survivors of the rows that it needs, and never a lost sector.
  claim every sector: Position {
    @reads.has(sector) == is_input(@layout, @rebuilt, @joint is not none, sector)
  }
  claim every sector in @unrecoverable { not @reads.has(sector) }
  // It uses the global checks only if a row needs them.
  claim (@joint is none) == is_one_per_row(@rebuilt)
  claim if @joint is some(joint) {
    joint.solver.layout == @layout
      and every sector: Position { joint.solver.is_lost(sector) == @rebuilt.has(sector) }
  }

pub spec fn is_one_per_row(sectors: [Position]) -> Bool {
  every a in sectors {
    every b in sectors { a.row != b.row or a == b }
  }
}

spec fn is_input(layout: Layout, rebuilt: [Position], is_joint: Bool, sector: Position) -> Bool {
  layout.has(sector)
    and not rebuilt.has(sector)
    and (is_joint or any other in rebuilt { other.row == sector.row })
}

// What it takes to rebuild sectors that their own rows can't.
type JointRepair { solver: Solver, survivors: List<List<Term>> }
  claim @survivors.size == @solver.layout.rows
  claim every row, terms in @survivors { fits_row(@solver, row, terms) }

// This isn't a method, so that the package's users can't reach it with an unverified layout.
pub fn for_loss(layout: Layout, take loss: Triage) -> Plan {
  proved require is_solvable(layout), every sector in loss.rebuilt { layout.has(sector) }
  claim result.layout == layout
  claim result.rebuilt == loss.rebuilt and result.unrecoverable == loss.unrecoverable

  joint = if loss.extras.is_empty() { none } else { JointRepair.new(layout, loss) }
  Plan {
    layout,
    rebuilt: loss.rebuilt,
    unrecoverable: loss.unrecoverable,
    reads: sectors_to_read(layout, loss),
    joint,
  }
}

// Rebuilds all that it can, and then fails with `Unrecoverable` if anything is still lost.
pub fn Plan.apply(self, edit group: [u8]) fails BadArgument | Unrecoverable {
  claim (fails BadArgument(_)) == (group.size != @layout.group_size())
  claim if fails BadArgument(_) { group == old group }

  // A loss is never silent.
  claim succeeds == (group.size == @layout.group_size() and @unrecoverable.is_empty())
  claim if fails Unrecoverable(problem) { problem.sectors == @unrecoverable }

  rebuild(self, edit group)
  if not @unrecoverable.is_empty() { fail Unrecoverable { sectors: @unrecoverable } }
}

// Fills in the plan's `rebuilt` sectors.
pub fn rebuild(plan: Plan, edit group: [u8]) fails BadArgument {
  check_size(group, plan.layout.group_size())
  if plan.joint is some(joint) { return joint.apply(edit group) }

  for sector in plan.rebuilt { sectors.restore(plan.layout, edit group, sector) }
}

// The global checks involve every row, while a row's parity involves only that row.
fn sectors_to_read(layout: Layout, loss: Triage) -> List<Position> {
  proved require every sector in loss.rebuilt { layout.has(sector) }
  claim every sector: Position {
    result.has(sector) == is_input(layout, loss.rebuilt, not loss.extras.is_empty(), sector)
  }

  claim is_rising(result)

  anchors = loss.anchors(layout)
  layout.positions().filter(sector => {
    is_needed = not loss.extras.is_empty() or anchors[sector.row] is not none
    is_needed and anchors[sector.row] != sector and not loss.extras.has(sector)
  })
}

fn JointRepair.new(layout: Layout, loss: Triage) -> JointRepair {
  proved require is_solvable(layout), every sector in loss.rebuilt { layout.has(sector) }
  proved require not loss.extras.is_empty()
  claim result.solver.layout == layout and result.solver.extras == loss.extras
  claim every sector: Position { result.solver.is_lost(sector) == loss.rebuilt.has(sector) }

  solver = Solver.new(layout, loss)
  survivors = List.filled_by(layout.rows, row => list_survivors(solver, row))
  JointRepair { solver, survivors }
}

fn list_survivors(solver: Solver, row: Size) -> List<Term> {
  require row < solver.layout.rows
  claim fits_row(solver, row, result)

  var terms = List<Term>()
  for drive in 0..solver.layout.drives {
    invariant fits_row(solver, row, terms)

    sector = Position { row, drive }
    if solver.is_lost(sector) { continue }
    terms.push(Term.new(drive * solver.layout.sector_size, solver.factors(sector)))
  }

  terms
}

spec fn fits_row(solver: Solver, row: Int, terms: [Term]) -> Bool {
  require 0 <= row < solver.layout.rows

  kernels.are_placed(
    terms,
    anchor_offset(solver, row),
    solver.layout.sector_size,
    solver.layout.row_size(),
  )
}

// Where a row's anchor begins in that row.
fn anchor_offset(solver: Solver, row: Size) -> Size? {
  require row < solver.layout.rows

  (try solver.anchor(row)).drive * solver.layout.sector_size
}

fn JointRepair.apply(self, edit group: [u8]) {
  require group.size == @solver.layout.group_size()

  layout = @solver.layout
  (size, row_size) = (layout.sector_size, layout.row_size())
  var first = List.filled(size, u8(0)), second = List.filled(size, u8(0))

  // One pass repairs the easy rows and adds up the extras. It leaves the anchor of a hard row
  // lacking just that row's extras.
  for row, terms in @survivors {
    kernels.sum_row(
      edit group[row * row_size..(row + 1) * row_size],
      terms,
      anchor_offset(@solver, row),
      edit first,
      edit second,
    )
  }

  for i, extra in @solver.extras {
    solved = if i == 0 { first[..] } else { second[..] }
    sectors.write(layout, edit group, extra, solved)
    sectors.add(layout, edit group, @solver.anchor_of_extra(extra), solved)
  }
}
