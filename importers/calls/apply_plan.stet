// Prints: reads 9, rebuilds 3, gives up on 0
// Prints: [1, 2, 3, 0, 4, 5, 6, 7, 7, 254, 236, 21]
import sdcode { Code }

fn main() {
  code = Code.new(drives: 4, rows: 3, sector_size: 1)
  plan = code.plan_repair(code.layout.drive_positions(2))
  Console.print(
    "reads {plan.reads.size}, rebuilds {plan.rebuilt.size}, gives up on {plan.unrecoverable.size}"
  )

  var group: List<u8> = [1, 2, 0, 0, 4, 5, 0, 7, 7, 254, 0, 21]
  plan.apply(edit group)
  Console.print("{group.map(byte => Int(byte))}")
}
