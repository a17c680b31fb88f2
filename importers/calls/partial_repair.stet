// Reads one sector of a dead drive, without loading the rest of its group.
//
// Prints: read 7 sectors, and got 7
import sdcode { Code, Position }

fn main() {
  code = Code.new(drives: 8, rows: 16, sector_size: 4096)
  stored = code.pack(List.filled(code.layout.data_size(), u8(7)))

  // Drive 1 is dead, and one of its sectors is wanted.
  wanted = Position { row: 3, drive: 1 }
  plan = code.plan_partial_repair(code.layout.drive_positions(1), [wanted])

  // The buffer is a whole group's, but only the plan's reads have to be loaded.
  var group = List.filled(code.layout.group_size(), u8(0))
  for sector in plan.reads {
    (start, end) = (code.layout.offset(sector), code.layout.end(sector))
    group[start..end].copy_from(stored[start..end])
  }

  plan.apply(edit group)
  Console.print("read {plan.reads.size} sectors, and got {group[code.layout.offset(wanted)]}")
}
