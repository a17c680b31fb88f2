import ../tests/plain
import ./coefficients
import ./triage

fn at(row: Int, drive: Int) -> Position { Position { row, drive } }

test "any of the lost sectors can be left as they are, and the others still come back" {
  layout = Layout.new(4, 3, 1)
  sound: List<u8> = [1, 2, 3, 0, 4, 5, 6, 7, 7, 254, 236, 21]
  lost: List<Position> = [at(0, 1), at(1, 1), at(2, 1), at(0, 0), each(at(0, 3), at(2, 2))]
  unwanted = plain.set_bits(each(0..1 << lost.size)).map(i => lost[i])

  var group = copy sound, expected = copy sound
  for sector in lost { group[layout.offset(sector)] = 99 }
  for sector in unwanted { expected[layout.offset(sector)] = 99 }
  verified = try coefficients.verify_layout(layout)
  JointRepair.new(Solver.new(verified, triage.triage(lost)), unwanted).apply(edit group)
  expect group == expected
}
