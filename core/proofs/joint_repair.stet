// How the kernels' lists of terms stand for the solver's sums.

part of joint_repair

spec fn miss_anchor(solver: Solver, row: Int, terms: [Term]) -> Bool {
  require 0 <= row < solver.layout.rows

  summing.miss_target(terms, anchor_offset(solver, row), solver.layout.sector_size)
}

// Whether there's a term for each survivor among the row's first `count` sectors, and no other.
spec fn are_survivors(solver: Solver, row: Int, terms: [Term], count: Int) -> Bool {
  require 0 <= row < solver.layout.rows, 0 <= count <= solver.layout.drives

  if count == 0 { return terms.size == 0 }
  sector = Position { row, drive: count - 1 }
  if solver.is_erased(sector) { return are_survivors(solver, row, terms, count - 1) }

  terms.last() is some(last)
    and last.offset == sector.drive * solver.layout.sector_size
    and last.factors() == solver.factors_of(sector)
    and are_survivors(solver, row, terms[..terms.size - 1], count - 1)
}

// Whether the wanted anchors of the first `rows` rows hold the XOR of their survivors, and nothing
// else has changed.
spec fn has_anchors(
  solver: Solver,
  group: [u8],
  before: [u8],
  unwanted: [Position],
  rows: Int,
) -> Bool {
  layout = solver.layout
  every sector: Position, i: Int {
    if layout.has(sector) and 0 <= i < layout.sector_size {
      byte(layout, group, sector, i)
        == if sector.row < rows
            and solver.anchors[sector.row] == sector
            and not unwanted.has(sector) {
              solver.row_parity(before, sector.row, i, layout.drives)
            } else {
              byte(layout, before, sector, i)
            }
    }
  }
}

spec fn has_shares(solver: Solver, first: [u8], second: [u8], before: [u8], rows: Int) -> Bool {
  0 <= rows <= solver.layout.rows
    and first.size == solver.layout.sector_size
    and second.size == solver.layout.sector_size
    and (every i, value in first { value == solver.shares(before, i, rows).first })
    and every i, value in second { value == solver.shares(before, i, rows).second }
}

proof fn terms_add_up(solver: Solver, row: Int, terms: [Term], bytes: [u8], group: [u8]) {
  spec drives = solver.layout.drives

  require 0 <= row < solver.layout.rows
  require are_survivors(solver, row, terms, drives), is_row_of(solver.layout, bytes, group, row)

  claim every i in 0..solver.layout.sector_size {
    summing.parity_of(terms, bytes, i) == solver.row_parity(group, row, i, drives)
      and summing.sums_of(terms, bytes, i) == solver.row_share(group, row, i, drives)
  } by {
    first_terms_add_up(solver, row, terms, bytes, group, i, drives)
  }
}

proof fn first_terms_add_up(
  solver: Solver,
  row: Int,
  terms: [Term],
  bytes: [u8],
  group: [u8],
  i: Int,
  count: Int,
) {
  require 0 <= row < solver.layout.rows, 0 <= count <= solver.layout.drives
  require 0 <= i < solver.layout.sector_size
  require are_survivors(solver, row, terms, count), is_row_of(solver.layout, bytes, group, row)
  decreases count
  claim summing.parity_of(terms, bytes, i) == solver.row_parity(group, row, i, count)
  claim summing.sums_of(terms, bytes, i) == solver.row_share(group, row, i, count)

  if count > 0 {
    sector = Position { row, drive: count - 1 }
    earlier = if solver.is_erased(sector) { terms } else { terms[..terms.size - 1] }
    first_terms_add_up(solver, row, earlier, bytes, group, i, count - 1)
  }
}
