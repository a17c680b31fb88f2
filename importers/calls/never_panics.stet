// Prints: beyond recovery: row 0 of drive 0, row 0 of drive 1, row 0 of drive 2, row 0 of drive 3
// Prints: [0, 0, 0, 0, 4, 5, 6, 7, 7, 254, 236, 21]

must not panic

import sdcode { Code, Position }

fn main() {
  code = Code.new(drives: 4, rows: 3, sector_size: 1)
  var group: List<u8> = [0, 0, 0, 0, 4, 5, 0, 7, 7, 254, 236, 21]
  lost = List.filled_by(4, drive => Position { row: 0, drive }) + [Position { row: 1, drive: 2 }]
  code.repair(edit group, lost) catch sdcode.Unrecoverable(problem) { Console.print("{problem}") }
  Console.print("{group.map(byte => Int(byte))}")
}
