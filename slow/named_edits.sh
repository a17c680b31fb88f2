#!/bin/sh
# As test/claims.sh does, but for the calls that edit a group, which a claim can only reach through a
# function that copies it. From an empty cache, this takes over a minute.
set -e
. tests/importers/project.sh

expect_release "claims that reach every call that edits" 12 <<'END'
import sdcode { Code, Position }

fn edited(code: Code, group: [u8], lost: [Position], target: Position, contents: [u8]) -> List<u8> {
  var after = copy group
  code.repair_row(edit after[..min(after.size, code.layout.row_size())], 0)
  code.plan_partial_repair(lost, [target]).apply(edit after)
  code.repair(edit after, lost)
  code.encode(edit after)
  _ = code.heal(edit after, lost)
  code.update(edit after, target, contents)
  after
}

fn size_of(group: [u8], lost: [Position], target: Position, contents: [u8]) -> Int {
  claim if Code.new(4, 3, 1) returns code and edited(code, group, lost, target, contents) returns after {
    after.size == result and code.scrub(after, []).verdict == :clean
  }

  group.size
}

fn main() { Console.print("{size_of(List.filled(12, u8(0)), [], Position { row: 0, drive: 0 }, [9])}") }
END

[ "$failures" = 0 ]
