import ../unit_tests/groups { at, sound }
import ../unit_tests/plain
import ./coefficients { verify_layout }
import ./erasures { Erasures }
import ./triage

test "any of the lost sectors can be left as they are, and the others still come back" {
  layout = Layout.new(4, 3, 1)
  lost: List<Position> = [at(0, 1), at(1, 1), at(2, 1), at(0, 0), each(at(0, 3), at(2, 2))]
  unwanted = plain.set_bits(each(0..1 << lost.size)).map(i => lost[i])

  var group = copy sound, expected = copy sound
  for sector in lost { group[layout.offset(sector)] = 99 }
  for sector in unwanted { expected[layout.offset(sector)] = 99 }
  coefficients = try verify_layout(layout)
  JointRepair.new(Erasures.of_loss(coefficients, triage.triage(lost)), unwanted).apply(edit group)
  expect group == expected
}
