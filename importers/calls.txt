_ = Code.new(drives, rows, size)
var group = List.filled(12, u8(0)); Code.new(drives, rows, size).encode(edit group)
code = Code.new(drives, rows, size); _ = code.pack(List.filled(7, u8(0)))[..code.layout.group_size()]
code = Code.new(drives, rows, size); _ = code.unpack(List.filled(12, u8(0)))[..code.layout.data_size()]
var group = List.filled(12, u8(0)); Code.new(drives, rows, size).repair(edit group, [sector])
code = Code.new(drives, rows, size); for each in code.plan_repair([sector]).reads { _ = code.layout.offset(each) }
code = Code.new(drives, rows, size); for each in code.plan_repair([sector]).rebuilt { _ = code.layout.offset(each) }
code = Code.new(drives, rows, size); for each in code.plan_repair([sector]).unrecoverable { _ = code.layout.offset(each) }
var group = List.filled(12, u8(0)); Code.new(drives, rows, size).plan_repair([sector]).apply(edit group)
code = Code.new(drives, rows, size); plan = code.plan_partial_repair([sector], [sector]); for each in plan.reads { _ = code.layout.offset(each) }; for each in plan.rebuilt { _ = code.layout.offset(each) }; for each in plan.unrecoverable { _ = code.layout.offset(each) }
var group = List.filled(12, u8(0)); Code.new(drives, rows, size).plan_partial_repair([sector], [sector]).apply(edit group)
code = Code.new(drives, rows, size); for each in code.scrub(List.filled(12, u8(0)), [sector]).unchecked { _ = code.layout.offset(each) }
code = Code.new(drives, rows, size); if code.scrub(List.filled(12, u8(0)), [sector]).verdict is :located(wrong) { for each in wrong { _ = code.layout.offset(each) } }
code = Code.new(drives, rows, size); var group = List.filled(12, u8(0)); for each in code.heal(edit group, [sector]).unchecked { _ = code.layout.offset(each) }
code = Code.new(drives, rows, size); var group = List.filled(12, u8(0)); if code.heal(edit group, [sector]).verdict is :located(wrong) { for each in wrong { _ = code.layout.offset(each) } }
var row = List.filled(4, u8(0)); Code.new(drives, rows, size).repair_row(edit row, 1)
var group = List.filled(12, u8(0)); Code.new(drives, rows, size).update(edit group, sector, [9])
code = Code.new(drives, rows, size); for each in code.update_positions(sector) { _ = code.layout.offset(each) }
_ = Layout.new(drives, rows, size).row_size()
_ = Layout.new(drives, rows, size).group_size()
_ = Layout.new(drives, rows, size).data_size()
_ = Layout.new(drives, rows, size).data_sectors()
_ = Layout.new(drives, rows, size).has(sector)
layout = Layout.new(drives, rows, size); if layout.has(sector) { _ = layout.offset(sector) }
layout = Layout.new(drives, rows, size); if layout.has(sector) { _ = layout.end(sector) }
_ = Layout.new(drives, rows, size).is_data(sector)
layout = Layout.new(drives, rows, size); for each in layout.positions() { _ = layout.offset(each) }
layout = Layout.new(drives, rows, size); for each in layout.data_positions() { _ = layout.offset(each) }
layout = Layout.new(drives, rows, size); for each in layout.check_positions() { _ = layout.offset(each) }
layout = Layout.new(drives, rows, size); for each in layout.drive_positions(1) { _ = layout.offset(each) }
