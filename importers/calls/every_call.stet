// Makes each public call in a function of its own. If a call returns bytes or positions, its
// function uses them untested, since a caller who mustn't panic needs to know that they fit.
//
// The layout is a parameter, so that what's proved of a call can't depend on its numbers. A failure
// is printed, so that the code for its message is built.
//
// Prints: done
import sdcode { Code, Layout, Position }

const sector = Position { row: 0, drive: 1 }

fn call_new(drives: Int, rows: Int, size: Int) { _ = Code.new(drives, rows, size) }

fn call_encode(drives: Int, rows: Int, size: Int) {
  var group = List.filled(12, u8(0))
  Code.new(drives, rows, size).encode(edit group)
}

fn call_pack(drives: Int, rows: Int, size: Int) {
  code = Code.new(drives, rows, size)
  _ = code.pack(List.filled(7, u8(0)))[..code.layout.group_size()]
}

fn call_unpack(drives: Int, rows: Int, size: Int) {
  code = Code.new(drives, rows, size)
  _ = code.unpack(List.filled(12, u8(0)))[..code.layout.data_size()]
}

fn call_repair(drives: Int, rows: Int, size: Int) {
  var group = List.filled(12, u8(0))
  Code.new(drives, rows, size).repair(edit group, [sector])
}

fn call_plan_reads(drives: Int, rows: Int, size: Int) {
  code = Code.new(drives, rows, size)
  for each in code.plan_repair([sector]).reads { _ = code.layout.offset(each) }
}

fn call_plan_rebuilt(drives: Int, rows: Int, size: Int) {
  code = Code.new(drives, rows, size)
  for each in code.plan_repair([sector]).rebuilt { _ = code.layout.offset(each) }
}

fn call_plan_unrecoverable(drives: Int, rows: Int, size: Int) {
  code = Code.new(drives, rows, size)
  for each in code.plan_repair([sector]).unrecoverable { _ = code.layout.offset(each) }
}

fn call_apply(drives: Int, rows: Int, size: Int) {
  var group = List.filled(12, u8(0))
  Code.new(drives, rows, size).plan_repair([sector]).apply(edit group)
}

fn call_partial_plan(drives: Int, rows: Int, size: Int) {
  code = Code.new(drives, rows, size)
  plan = code.plan_partial_repair([sector], [sector])
  for each in plan.reads { _ = code.layout.offset(each) }
  for each in plan.rebuilt { _ = code.layout.offset(each) }
  for each in plan.unrecoverable { _ = code.layout.offset(each) }
}

fn call_apply_partial(drives: Int, rows: Int, size: Int) {
  var group = List.filled(12, u8(0))
  Code.new(drives, rows, size).plan_partial_repair([sector], [sector]).apply(edit group)
}

fn call_scrub_unchecked(drives: Int, rows: Int, size: Int) {
  code = Code.new(drives, rows, size)
  for each in code.scrub(List.filled(12, u8(0)), [sector]).unchecked {
    _ = code.layout.offset(each)
  }
}

fn call_scrub_located(drives: Int, rows: Int, size: Int) {
  code = Code.new(drives, rows, size)
  if code.scrub(List.filled(12, u8(0)), [sector]).verdict is :located(wrong) {
    for each in wrong { _ = code.layout.offset(each) }
  }
}

fn call_heal_unchecked(drives: Int, rows: Int, size: Int) {
  code = Code.new(drives, rows, size)
  var group = List.filled(12, u8(0))
  for each in code.heal(edit group, [sector]).unchecked { _ = code.layout.offset(each) }
}

fn call_heal_located(drives: Int, rows: Int, size: Int) {
  code = Code.new(drives, rows, size)
  var group = List.filled(12, u8(0))
  if code.heal(edit group, [sector]).verdict is :located(wrong) {
    for each in wrong { _ = code.layout.offset(each) }
  }
}

fn call_repair_row(drives: Int, rows: Int, size: Int) {
  var row = List.filled(4, u8(0))
  Code.new(drives, rows, size).repair_row(edit row, 1)
}

fn call_update(drives: Int, rows: Int, size: Int) {
  var group = List.filled(12, u8(0))
  Code.new(drives, rows, size).update(edit group, sector, [9])
}

fn call_update_positions(drives: Int, rows: Int, size: Int) {
  code = Code.new(drives, rows, size)
  for each in code.update_positions(sector) { _ = code.layout.offset(each) }
}

fn call_row_size(drives: Int, rows: Int, size: Int) {
  _ = Layout.new(drives, rows, size).row_size()
}

fn call_group_size(drives: Int, rows: Int, size: Int) {
  _ = Layout.new(drives, rows, size).group_size()
}

fn call_data_size(drives: Int, rows: Int, size: Int) {
  _ = Layout.new(drives, rows, size).data_size()
}

fn call_data_sectors(drives: Int, rows: Int, size: Int) {
  _ = Layout.new(drives, rows, size).data_sectors()
}

fn call_has(drives: Int, rows: Int, size: Int) { _ = Layout.new(drives, rows, size).has(sector) }

fn call_offset(drives: Int, rows: Int, size: Int) {
  layout = Layout.new(drives, rows, size)
  if layout.has(sector) { _ = layout.offset(sector) }
}

fn call_end(drives: Int, rows: Int, size: Int) {
  layout = Layout.new(drives, rows, size)
  if layout.has(sector) { _ = layout.end(sector) }
}

fn call_is_data(drives: Int, rows: Int, size: Int) {
  _ = Layout.new(drives, rows, size).is_data(sector)
}

fn call_positions(drives: Int, rows: Int, size: Int) {
  layout = Layout.new(drives, rows, size)
  for each in layout.positions() { _ = layout.offset(each) }
}

fn call_data_positions(drives: Int, rows: Int, size: Int) {
  layout = Layout.new(drives, rows, size)
  for each in layout.data_positions() { _ = layout.offset(each) }
}

fn call_check_positions(drives: Int, rows: Int, size: Int) {
  layout = Layout.new(drives, rows, size)
  for each in layout.check_positions() { _ = layout.offset(each) }
}

fn call_drive_positions(drives: Int, rows: Int, size: Int) {
  layout = Layout.new(drives, rows, size)
  for each in layout.drive_positions(1) { _ = layout.offset(each) }
}

fn main() {
  call_new(4, 3, 1) catch problem { Console.print("{problem}") }
  call_encode(4, 3, 1) catch problem { Console.print("{problem}") }
  call_pack(4, 3, 1) catch problem { Console.print("{problem}") }
  call_unpack(4, 3, 1) catch problem { Console.print("{problem}") }
  call_repair(4, 3, 1) catch problem { Console.print("{problem}") }
  call_plan_reads(4, 3, 1) catch problem { Console.print("{problem}") }
  call_plan_rebuilt(4, 3, 1) catch problem { Console.print("{problem}") }
  call_plan_unrecoverable(4, 3, 1) catch problem { Console.print("{problem}") }
  call_apply(4, 3, 1) catch problem { Console.print("{problem}") }
  call_partial_plan(4, 3, 1) catch problem { Console.print("{problem}") }
  call_apply_partial(4, 3, 1) catch problem { Console.print("{problem}") }
  call_scrub_unchecked(4, 3, 1) catch problem { Console.print("{problem}") }
  call_scrub_located(4, 3, 1) catch problem { Console.print("{problem}") }
  call_heal_unchecked(4, 3, 1) catch problem { Console.print("{problem}") }
  call_heal_located(4, 3, 1) catch problem { Console.print("{problem}") }
  call_repair_row(4, 3, 1) catch problem { Console.print("{problem}") }
  call_update(4, 3, 1) catch problem { Console.print("{problem}") }
  call_update_positions(4, 3, 1) catch problem { Console.print("{problem}") }
  call_row_size(4, 3, 1) catch problem { Console.print("{problem}") }
  call_group_size(4, 3, 1) catch problem { Console.print("{problem}") }
  call_data_size(4, 3, 1) catch problem { Console.print("{problem}") }
  call_data_sectors(4, 3, 1) catch problem { Console.print("{problem}") }
  call_has(4, 3, 1) catch problem { Console.print("{problem}") }
  call_offset(4, 3, 1) catch problem { Console.print("{problem}") }
  call_end(4, 3, 1) catch problem { Console.print("{problem}") }
  call_is_data(4, 3, 1) catch problem { Console.print("{problem}") }
  call_positions(4, 3, 1) catch problem { Console.print("{problem}") }
  call_data_positions(4, 3, 1) catch problem { Console.print("{problem}") }
  call_check_positions(4, 3, 1) catch problem { Console.print("{problem}") }
  call_drive_positions(4, 3, 1) catch problem { Console.print("{problem}") }
  Console.print("done")
}
