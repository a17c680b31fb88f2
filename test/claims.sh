#!/bin/sh
# Code that only a claim reaches is proved on stricter terms than code that runs. So this releases
# programs whose claims name calls that they never make.
set -e
. tests/importers/project.sh

expect_release "a claim that names a scrub" 12 <<'END'
import sdcode { Code }

fn store(code: Code, data: [u8]) -> List<u8> {
  claim if succeeds { code.scrub(result, []).verdict == :clean }

  code.pack(data)
}

fn main() {
  code = Code.new(drives: 4, rows: 3, sector_size: 1)
  Console.print("{store(code, [1, 2, 3, 4, 5, 6, 7]).size}")
}
END

expect_release "a type's claim that names a scrub" 12 <<'END'
import sdcode { Code }

type Stored { code: Code, group: List<u8> }
  claim @group.size == @code.layout.group_size() and @code.scrub(@group, []).verdict == :clean

fn store(code: Code, data: [u8]) -> Stored { Stored { code, group: code.pack(data) } }

fn main() {
  code = Code.new(drives: 4, rows: 3, sector_size: 1)
  Console.print("{store(code, [1, 2, 3, 4, 5, 6, 7]).group.size}")
}
END

[ "$failures" = 0 ]
