// Makes the calls of calls/every_call.stet on a code that's in a constant.
//
// Prints: done

must not panic

import sdcode { Code, Position }

const code = Code.new(4, 3, 1)
const sector = Position { row: 0, drive: 1 }

fn call_new() { _ = code }

fn call_encode() {
  var group = List.filled(12, u8(0))
  code.encode(edit group)
}

fn call_pack() {
  _ = code.pack(List.filled(7, u8(0)))[..code.layout.group_size()]
}

fn call_unpack() {
  _ = code.unpack(List.filled(12, u8(0)))[..code.layout.data_size()]
}

fn call_repair() {
  var group = List.filled(12, u8(0))
  code.repair(edit group, [sector])
}

fn call_plan_reads() {
  for each in code.plan_repair([sector]).reads { _ = code.layout.offset(each) }
}

fn call_plan_rebuilt() {
  for each in code.plan_repair([sector]).rebuilt { _ = code.layout.offset(each) }
}

fn call_plan_unrecoverable() {
  for each in code.plan_repair([sector]).unrecoverable { _ = code.layout.offset(each) }
}

fn call_apply() {
  var group = List.filled(12, u8(0))
  code.plan_repair([sector]).apply(edit group)
}

fn call_partial_plan() {
  plan = code.plan_partial_repair([sector], [sector])
  for each in plan.reads { _ = code.layout.offset(each) }
  for each in plan.rebuilt { _ = code.layout.offset(each) }
  for each in plan.unrecoverable { _ = code.layout.offset(each) }
}

fn call_apply_partial() {
  var group = List.filled(12, u8(0))
  code.plan_partial_repair([sector], [sector]).apply(edit group)
}

fn call_scrub_unchecked() {
  for each in code.scrub(List.filled(12, u8(0)), [sector]).unchecked {
    _ = code.layout.offset(each)
  }
}

fn call_scrub_located() {
  if code.scrub(List.filled(12, u8(0)), [sector]).verdict is :located(wrong) {
    for each in wrong { _ = code.layout.offset(each) }
  }
}

fn call_heal_unchecked() {
  var group = List.filled(12, u8(0))
  for each in code.heal(edit group, [sector]).unchecked { _ = code.layout.offset(each) }
}

fn call_heal_located() {
  var group = List.filled(12, u8(0))
  if code.heal(edit group, [sector]).verdict is :located(wrong) {
    for each in wrong { _ = code.layout.offset(each) }
  }
}

fn call_repair_row() {
  var row = List.filled(4, u8(0))
  code.repair_row(edit row, 1)
}

fn call_update() {
  var group = List.filled(12, u8(0))
  code.update(edit group, sector, [9])
}

fn call_update_positions() {
  for each in code.update_positions(sector) { _ = code.layout.offset(each) }
}

fn main() {
  call_new()
  call_encode() catch problem { Console.print("{problem}") }
  call_pack() catch problem { Console.print("{problem}") }
  call_unpack() catch problem { Console.print("{problem}") }
  call_repair() catch problem { Console.print("{problem}") }
  call_plan_reads() catch problem { Console.print("{problem}") }
  call_plan_rebuilt() catch problem { Console.print("{problem}") }
  call_plan_unrecoverable() catch problem { Console.print("{problem}") }
  call_apply() catch problem { Console.print("{problem}") }
  call_partial_plan() catch problem { Console.print("{problem}") }
  call_apply_partial() catch problem { Console.print("{problem}") }
  call_scrub_unchecked() catch problem { Console.print("{problem}") }
  call_scrub_located() catch problem { Console.print("{problem}") }
  call_heal_unchecked() catch problem { Console.print("{problem}") }
  call_heal_located() catch problem { Console.print("{problem}") }
  call_repair_row() catch problem { Console.print("{problem}") }
  call_update() catch problem { Console.print("{problem}") }
  call_update_positions() catch problem { Console.print("{problem}") }
  Console.print("done")
}
