#!/bin/sh
# Code that only a claim reaches is proved on stricter terms than code that runs. So this releases
# programs whose claims name calls that they never make.
set -e
. importers/project.sh

expect_release "a claim that names a scrub" 12 <<'END'
import sdcode { Code }

fn store(code: Code, data: [u8]) -> List<u8> {
  claim if succeeds { code.scrub(result, []).verdict == :clean }

  code.pack(data)
}

fn main() {
  code = Code.new(drives: 4, rows: 3, sector_size: 1)
  Console.print("{store(code, [1, 2, 3, 4, 5, 6, 7]).size}")
}
END

expect_release "a type's claim that names a scrub" 12 <<'END'
import sdcode { Code }

type Stored { code: Code, group: List<u8> }
  claim @group.size == @code.layout.group_size() and @code.scrub(@group, []).verdict == :clean

fn store(code: Code, data: [u8]) -> Stored { Stored { code, group: code.pack(data) } }

fn main() {
  code = Code.new(drives: 4, rows: 3, sector_size: 1)
  Console.print("{store(code, [1, 2, 3, 4, 5, 6, 7]).group.size}")
}
END

# A type's claim also needs each call to be proved to return.
expect_release "a type's claim that names the other calls" 12 <<'END'
import sdcode { Code, Position }

type Stored { code: Code, group: List<u8>, lost: List<Position> }
  where group.size == code.layout.group_size() and lost.all(sector => code.layout.has(sector))
  claim @code.pack(@code.unpack(@group)).size == @group.size
  claim @code.plan_repair(@lost).layout == @code.layout
  claim @code.plan_partial_repair(@lost, @lost).layout == @code.layout
  claim @code.update_positions(Position { row: 0, drive: 0 }).size <= 6
  claim @code.scrub(@group, @lost).unchecked.all(sector => @code.layout.has(sector))

fn store(code: Code, data: [u8], lost: [Position]) -> Stored {
  Stored { code, group: code.pack(data), lost }
}

fn main() { Console.print("{store(Code.new(4, 3, 1), [1, 2, 3, 4, 5, 6, 7], []).group.size}") }
END

[ "$failures" = 0 ]
