// Prints: [1, 2, 4, 7]
import sdcode { Code }

fn main() {
  code = Code.new(drives: 4, rows: 3, sector_size: 1)
  var row: List<u8> = [1, 99, 4, 7]
  code.repair_row(edit row, 1)
  Console.print("{row.map(byte => Int(byte))}")
}
