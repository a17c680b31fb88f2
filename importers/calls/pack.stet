// Prints: [1, 2, 3, 0, 4, 5, 6, 7, 7, 254, 236, 21]
// Prints: [1, 2, 3, 4, 5, 6, 7]
import sdcode { Code }

fn main() {
  code = Code.new(drives: 4, rows: 3, sector_size: 1)
  group = code.pack([1, 2, 3, 4, 5, 6, 7])
  Console.print("{group.map(byte => Int(byte))}")
  Console.print("{code.unpack(group).map(byte => Int(byte))}")
}
