// A program that only knows of an `Unrecoverable`'s sectors.
//
// Prints: 4 4
// Prints: beyond recovery: row 0 of drive 0, row 0 of drive 1, row 0 of drive 2, row 0 of drive 3
import sdcode { BadArgument, Code, Damaged, Position, Unrecoverable }

fn heal(code: Code, lost: [Position]) -> Int fails BadArgument | Damaged | Unrecoverable {
  var group: List<u8> = [0, 0, 0, 0, 9, 0, 6, 7, 7, 254, 236, 21]
  _ = code.heal(edit group, lost)
  0
}

fn passes_on(code: Code, lost: [Position]) -> Int {
  heal(code, lost) catch Unrecoverable(problem) { fail Unrecoverable { sectors: problem.sectors } }
}

fn main() {
  code = Code.new(drives: 4, rows: 3, sector_size: 1)
  lost = List.filled_by(4, drive => Position { row: 0, drive }) + [Position { row: 1, drive: 1 }]
  by_name = heal(code, lost) catch Unrecoverable(problem) { problem.sectors.size }
  by_pattern = heal(code, lost) catch Unrecoverable { sectors, .. } { sectors.size }
  Console.print("{by_name} {by_pattern}")
  _ = passes_on(code, lost) catch problem { return Console.print("{problem}") }
}
