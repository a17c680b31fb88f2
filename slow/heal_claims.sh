#!/bin/sh
# A claim that rests on a heal's promises has the importer prove those too. From an empty cache, that
# would take test/importers.sh over a minute.
set -e
. importers/project.sh

expect_release "a claim about a heal" true <<'END'
import sdcode { Code }

fn heals_or_keeps(code: Code, edit group: [u8]) -> Bool {
  claim if fails sdcode.Damaged(_) { group == old group }
  claim terminates

  code.heal(edit group, []).verdict == :clean
}

fn main() {
  var group = List.filled(12, u8(0))
  Console.print("{heals_or_keeps(Code.new(drives: 4, rows: 3, sector_size: 1), edit group)}")
}
END

[ "$failures" = 0 ]
