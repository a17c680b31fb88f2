#!/bin/sh
# A value in a constant is worked out by the build, which changes what an importer has to prove. So
# this releases programs that keep the package's values in constants.
set -e
. tests/importers/project.sh

expect_release "a code in a constant" "clean: true
[9, 2, 3, 8, 4, 5, 6, 7, 7, 214, 164, 117]" <<'END'
must not panic

import sdcode { Code, Position }

const code = Code.new(drives: 4, rows: 3, sector_size: 1)

fn main() {
  var group = code.pack([1, 2, 3, 4, 5, 6, 7])
  code.update(edit group, Position { row: 0, drive: 0 }, [9])
  code.repair(edit group, code.layout.drive_positions(1))
  Console.print("clean: {code.heal(edit group, []).verdict == :clean}")
  Console.print("{group.map(byte => Int(byte))}")
}
END

expect_release "a plan in a constant" "[1, 2, 3, 0, 4, 5, 6, 7, 7, 254, 236, 21]" <<'END'
import sdcode { Code }

const code = Code.new(drives: 4, rows: 3, sector_size: 1)
const plan = code.plan_repair(code.layout.drive_positions(1))

fn main() {
  var group: List<u8> = [1, 0, 3, 0, 4, 0, 6, 7, 7, 0, 236, 21]
  plan.apply(edit group)
  Console.print("{group.map(byte => Int(byte))}")
}
END

[ "$failures" = 0 ]
