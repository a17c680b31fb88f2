#!/bin/sh
# A value in a constant is worked out by the build, which changes what an importer has to prove. So
# this releases programs that keep the package's values in constants.
set -e
. importers/project.sh

expect_release "a code in a constant" "clean: true
[9, 2, 3, 8, 4, 5, 6, 7, 7, 214, 164, 117]" <<'END'
must not panic

import sdcode { Code, Position }

const code = Code.new(drives: 4, rows: 3, sector_size: 1)

fn main() {
  var group = code.pack([1, 2, 3, 4, 5, 6, 7])
  code.update(edit group, Position { row: 0, drive: 0 }, [9])
  code.repair(edit group, code.layout.drive_positions(1))
  Console.print("clean: {code.heal(edit group, []).verdict == :clean}")
  Console.print("{group.map(byte => Int(byte))}")
}
END

expect_release "a plan in a constant" "[1, 2, 3, 0, 4, 5, 6, 7, 7, 254, 236, 21]" <<'END'
import sdcode { Code }

const code = Code.new(drives: 4, rows: 3, sector_size: 1)
const plan = code.plan_repair(code.layout.drive_positions(1))

fn main() {
  var group: List<u8> = [1, 0, 3, 0, 4, 0, 6, 7, 7, 0, 236, 21]
  plan.apply(edit group)
  Console.print("{group.map(byte => Int(byte))}")
}
END

# Each kind of value that the package returns, on a layout of a real size.
expect_release "every value in a constant" "true true true true" <<'END'
import sdcode { Code, Layout, Position }

const layout = Layout.new(drives: 8, rows: 16, sector_size: 4096)
const large = Code.new(layout.drives, layout.rows, layout.sector_size)
const target = Position { row: 0, drive: 0 }
const lost = layout.drive_positions(1) + [target]
const plans = [
  large.plan_repair(layout.drive_positions(1)),
  large.plan_repair(lost),
  large.plan_partial_repair(lost, [target]),
]
const touched = large.update_positions(target)

const small = Code.new(drives: 4, rows: 3, sector_size: 1)
const packed = small.pack([1, 2, 3, 4, 5, 6, 7])
const found = small.scrub(packed, [])

fn main() {
  healthy = large.pack(List.filled(layout.data_size(), u8(7)))
  var group = copy healthy
  for plan in plans { plan.apply(edit group) }
  is_unpacked = small.unpack(packed).size == 7
  Console.print("{group == healthy} {touched.has(target)} {is_unpacked} {found.verdict == :clean}")
}
END

grep -F 'Code.new(' importers/calls.txt | program_of |
  sed -e 's/Code.new(drives, rows, size)/fixed/' -e 's/Code, Layout,/Code,/' \
    -e 's/(drives: Int, rows: Int, size: Int)/()/' -e 's/(4, 3, 1) catch/() catch/' >"$folder/calls"
{ echo 'must not panic'; cat "$folder/calls"; echo 'const fixed = Code.new(4, 3, 1)'; } >"$folder/fixed"
expect_release "every call, on a code in a constant" done <"$folder/fixed"

[ "$failures" = 0 ]
