// Prints: [0, 9, 0, 9, 0, 0, 0, 0, 0, 49, 112, 65]
import sdcode { Code, Position }

fn main() {
  code = Code.new(drives: 4, rows: 3, sector_size: 1)
  var group = List.filled(12, u8(0))
  code.update(edit group, Position { row: 0, drive: 1 }, [9])
  Console.print("{group.map(byte => Int(byte))}")
}
