// Prints: clean: true
// Prints: [9, 2, 3, 8, 4, 5, 6, 7, 7, 214, 164, 117]

must not panic

import sdcode { Code, Position }

const code = Code.new(drives: 4, rows: 3, sector_size: 1)

fn main() {
  var group = code.pack([1, 2, 3, 4, 5, 6, 7])
  code.update(edit group, Position { row: 0, drive: 0 }, [9])
  code.repair(edit group, code.layout.drive_positions(1))
  Console.print("clean: {code.heal(edit group, []).verdict == :clean}")
  Console.print("{group.map(byte => Int(byte))}")
}
