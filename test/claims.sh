#!/bin/sh
# Code that only a claim reaches is proved on stricter terms than code that runs. So this releases
# programs whose claims name calls that they never make.
set -e
. tests/importers/project.sh

expect_release "a claim that names a scrub" 12 <<'END'
import sdcode { Code }

fn store(code: Code, data: [u8]) -> List<u8> {
  claim if succeeds { code.scrub(result, []).verdict == :clean }

  code.pack(data)
}

fn main() {
  code = Code.new(drives: 4, rows: 3, sector_size: 1)
  Console.print("{store(code, [1, 2, 3, 4, 5, 6, 7]).size}")
}
END

expect_release "a type's claim that names a scrub" 12 <<'END'
import sdcode { Code }

type Stored { code: Code, group: List<u8> }
  claim @group.size == @code.layout.group_size() and @code.scrub(@group, []).verdict == :clean

fn store(code: Code, data: [u8]) -> Stored { Stored { code, group: code.pack(data) } }

fn main() {
  code = Code.new(drives: 4, rows: 3, sector_size: 1)
  Console.print("{store(code, [1, 2, 3, 4, 5, 6, 7]).group.size}")
}
END

# It doesn't even run `Code.new`. slow/named_edits.sh has the calls that edit a group.
expect_release "claims that name every call that a claim can" 4 <<'END'
import sdcode { Code, Position }

fn drives_of(drives: Int, data: [u8], lost: [Position], target: Position) -> Int {
  claim if Code.new(drives, 3, 1) returns code {
    code.layout.drives == result
      and (if code.plan_repair(lost) returns plan { plan.layout == code.layout })
      and (if code.plan_partial_repair(lost, [target]) returns plan { plan.layout == code.layout })
      and (if code.update_positions(target) returns sectors { sectors.has(target) })
      and if code.pack(data) returns group {
        code.unpack(group).size == data.size and code.scrub(group, []).verdict == :clean
      }
  }

  drives
}

fn main() { Console.print("{drives_of(4, [], [], Position { row: 0, drive: 0 })}") }
END

[ "$failures" = 0 ]
