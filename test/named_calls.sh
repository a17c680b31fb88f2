#!/bin/sh
# As test/claims.sh does for a scrub, this releases programs whose claims reach all the other calls.
set -e
. importers/project.sh

# It doesn't even run `Code.new`.
expect_release "claims that name every call that a claim can" 4 <<'END'
import sdcode { Code, Position }

fn drives_of(drives: Int, data: [u8], lost: [Position], target: Position) -> Int {
  claim if Code.new(drives, 3, 1) returns code {
    code.layout.drives == result
      and (if code.plan_repair(lost) returns plan { plan.layout == code.layout })
      and (if code.plan_partial_repair(lost, [target]) returns plan { plan.layout == code.layout })
      and (if code.update_positions(target) returns sectors { sectors.has(target) })
      and if code.pack(data) returns group {
        code.unpack(group).size == data.size and code.scrub(group, []).verdict == :clean
      }
  }

  drives
}

fn main() { Console.print("{drives_of(4, [], [], Position { row: 0, drive: 0 })}") }
END

# A claim can only reach a call that edits through a function that copies the group. What's asked of
# that code depends on which of it also runs, so expect_with_call CALL runs just that call.
expect_with_call() {
  expect_release "a claim that reaches every edit, beside $1" 12 <<END
import sdcode { Code, Position }

fn edited(code: Code, group: [u8], lost: [Position], target: Position, contents: [u8]) -> List<u8> {
  claim if succeeds { result.size == group.size and code.scrub(result, []).verdict == :clean }

  var after = copy group
  code.repair_row(edit after[..min(after.size, code.layout.row_size())], 0)
  code.plan_partial_repair(lost, [target]).apply(edit after)
  code.repair(edit after, lost)
  code.encode(edit after)
  _ = code.heal(edit after, lost)
  code.update(edit after, target, contents)
  after
}

fn size_of(group: [u8], lost: [Position], target: Position) -> Int {
  claim if Code.new(4, 3, 1) returns code and edited(code, group, lost, target, [9]) returns after {
    after.size == result and code.scrub(after, []).verdict == :clean
  }

  group.size
}

fn main() {
  var group = List.filled(12, u8(0))
  sector = Position { row: 0, drive: 0 }
  $1
  Console.print("{size_of(group, [], sector)}")
}
END
}

expect_with_call 'group.fill(1)'
expect_with_call 'Code.new(4, 3, 1).encode(edit group)'
expect_with_call 'Code.new(4, 3, 1).repair_row(edit group[..4], 1)'
expect_with_call 'Code.new(4, 3, 1).update(edit group, sector, [9])'
expect_with_call 'group[0] = u8.wrap(Code.new(4, 3, 1).scrub(group, []).unchecked.size)'

[ "$failures" = 0 ]
