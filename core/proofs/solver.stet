// Why the solver's sums give back what was lost.

part of solver

pub proof fn Solver.one_more_placed(self, group: [u8], sector: Position, i: Int, index: Int) {
  spec earlier = @repaired(group, sector, i, index)
  spec value = @solved(group, index, i)

  require @layout.has(sector), 0 <= index < @extras.size

  claim @repaired(group, sector, i, index + 1)
    == if sector == @extras[index] {
      value
    } else if sector == @anchor_of_extra(@extras[index]) {
      earlier ^ value
    } else {
      earlier
    }
}
