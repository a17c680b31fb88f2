// Prints: [1, 2, 3, 0, 4, 5, 6, 7, 7, 254, 236, 21]
import sdcode { Code }

const code = Code.new(drives: 4, rows: 3, sector_size: 1)
const plan = code.plan_repair(code.layout.drive_positions(1))

fn main() {
  var group: List<u8> = [1, 0, 3, 0, 4, 0, 6, 7, 7, 0, 236, 21]
  plan.apply(edit group)
  Console.print("{group.map(byte => Int(byte))}")
}
