// Once one of these calls has accepted a group or some positions, I can use them untested.
//
// Prints: done

must not panic

import sdcode { Code, Position }

fn after_encode(code: Code, edit group: [u8]) {
  code.encode(edit group)
  _ = group[..code.layout.group_size()]
}

fn after_scrub(code: Code, group: [u8], lost: [Position]) {
  _ = code.scrub(group, lost)
  _ = group[..code.layout.group_size()]
  for sector in lost { _ = code.layout.offset(sector) }
}

fn after_plan(code: Code, edit group: [u8], lost: [Position]) {
  code.plan_repair(lost).apply(edit group)
  _ = group[..code.layout.group_size()]
  for sector in lost { _ = code.layout.offset(sector) }
}

fn after_update(code: Code, edit group: [u8], target: Position) {
  code.update(edit group, target, [9])
  _ = group[..code.layout.group_size()]
  _ = code.layout.offset(target)
}

fn main() {
  code = Code.new(drives: 4, rows: 3, sector_size: 1)
  sector = Position { row: 0, drive: 0 }
  var group = List.filled(12, u8(0))
  after_encode(code, edit group)
  after_scrub(code, group, [sector])
  after_plan(code, edit group, [sector])
  after_update(code, edit group, sector)
  Console.print("done")
}
