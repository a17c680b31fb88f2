// What it takes to rebuild sectors that their own rows can't.

part proofs/joint_repair

import ./format { byte, is_row_of, is_same_sector }
import ./kernels/multipliers { Term }
import ./kernels/summing
import ./layout { Layout, Position }
import ./sectors
import ./solver { Solver }

pub type JointRepair {
  pub readonly solver: Solver,
  // The lost sectors that it allows for in its sums, but leaves as they are.
  pub readonly unwanted: List<Position>,
  survivors: List<List<Term>>,
}
  where survivors.size == solver.layout.rows
    and survivors.all(terms => are_in_row(solver.layout, terms))
  claim every row, terms in @survivors {
    miss_anchor(@solver, row, terms) and are_survivors(@solver, row, terms, @solver.layout.drives)
  }

pub fn JointRepair.new(take solver: Solver, take unwanted: List<Position>) -> JointRepair {
  claim result.solver == solver and result.unwanted == unwanted

  survivors = List.filled_by(solver.layout.rows, row => list_survivors(solver, row))
  JointRepair { solver, unwanted, survivors }
}

fn are_in_row(layout: Layout, terms: [Term]) -> Bool {
  terms.all(term => term.offset + layout.sector_size <= layout.row_size())
}

fn list_survivors(solver: Solver, row: Size) -> List<Term> {
  require row < solver.layout.rows
  claim are_in_row(solver.layout, result)
  claim miss_anchor(solver, row, result), are_survivors(solver, row, result, solver.layout.drives)

  var terms = List<Term>()
  for drive in 0..solver.layout.drives {
    invariant miss_anchor(solver, row, terms), are_survivors(solver, row, terms, drive)

    sector = Position { row, drive }
    if solver.is_erased(sector) { continue }
    proof unfold solver.factors_of(sector)
    terms.push(Term.new(drive * solver.layout.sector_size, solver.factors(sector)))
  }

  terms
}

// Where a row's anchor begins in that row.
fn anchor_offset(solver: Solver, row: Size) -> Size? {
  require row < solver.layout.rows

  (try solver.anchors[row]).drive * solver.layout.sector_size
}

// The same, unless that anchor isn't to be written.
fn JointRepair.target(self, row: Size) -> Size? {
  require row < @solver.layout.rows

  if @unwanted.has(try @solver.anchors[row]) { none } else { anchor_offset(@solver, row) }
}

pub fn JointRepair.apply(self, edit group: [u8]) {
  require group.size == @solver.layout.group_size()
  claim @solver.is_repaired(group, old group, @unwanted, @solver.extras.size)

  layout = @solver.layout
  var first = List.filled(layout.sector_size, u8(0))
  var second = List.filled(layout.sector_size, u8(0))
  before: ProofOnly<List<u8>> = proof_only(group)

  // One pass repairs the easy rows and adds up the extras. It leaves the anchor of a hard row
  // lacking just that row's extras.
  for row in 0..layout.rows {
    invariant has_anchors(@solver, group, before, @unwanted, row)

    // The two sums hold what the rows so far add to the extras.
    invariant has_shares(@solver, first, second, before, row)

    @sum_row(row, edit group, edit first, edit second, before)
  }

  prove @solver.is_repaired(group, before, @unwanted, 0)
  place_extra(@solver, @unwanted, 0, edit group, first, before)
  if @solver.extras.size == 2 {
    place_extra(@solver, @unwanted, 1, edit group, second, before)
  }
}

fn JointRepair.sum_row(
  self,
  row: Size,
  edit group: [u8],
  edit first: [u8],
  edit second: [u8],
  before: ProofOnly<List<u8>>,
) {
  require row < @solver.layout.rows, group.size == @solver.layout.group_size()
  require first.size == @solver.layout.sector_size, second.size == first.size
  proved require has_anchors(@solver, group, before, @unwanted, row)
  proved require has_shares(@solver, first, second, before, row)
  claim has_anchors(@solver, group, before, @unwanted, row + 1)
  claim has_shares(@solver, first, second, before, row + 1)

  layout = @solver.layout
  (start, end) = (row * layout.row_size(), (row + 1) * layout.row_size())
  proof format.row_is_a_range(layout, group, row)
  proof terms_add_up(@solver, row, @survivors[row], group[start..end], before)
  summing.sum_row(edit group[start..end], @survivors[row], @target(row), edit first, edit second)

  proof if @solver.anchors[row] is some(anchor) {
    format.one_sector_changed(layout, group, old group, anchor)
    format.sector_is_a_range(layout, group, anchor)
  }
}

fn place_extra(
  solver: Solver,
  unwanted: [Position],
  index: Size,
  edit group: [u8],
  solved: [u8],
  before: ProofOnly<List<u8>>,
) {
  require index < solver.extras.size
  require group.size == solver.layout.group_size(), solved.size == solver.layout.sector_size
  proved require solver.is_repaired(group, before, unwanted, index)
  proved require every i, value in solved { value == solver.solved(before, index, i) }
  claim solver.is_repaired(group, before, unwanted, index + 1)

  layout = solver.layout
  extra = solver.extras[index]
  anchor = solver.anchor_of_extra(extra)
  if not unwanted.has(extra) { sectors.write(layout, edit group, extra, solved) }
  if not unwanted.has(anchor) { sectors.add(layout, edit group, anchor, solved) }
  prove every sector: Position, i: Int {
    if layout.has(sector) and not unwanted.has(sector) and 0 <= i < layout.sector_size {
      byte(layout, group, sector, i) == solver.repaired(before, sector, i, index + 1)
    }
  } by {
    solver.one_more_placed(before, sector, i, index)
  }
}
