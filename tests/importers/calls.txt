_ = Code.new(4, 3, 1)
var group = List.filled(12, u8(0)); Code.new(4, 3, 1).encode(edit group)
_ = Code.new(4, 3, 1).pack(List.filled(7, u8(0)))
_ = Code.new(4, 3, 1).unpack(List.filled(12, u8(0)))
var group = List.filled(12, u8(0)); Code.new(4, 3, 1).repair(edit group, [sector])
_ = Code.new(4, 3, 1).plan_repair([sector])
var group = List.filled(12, u8(0)); Code.new(4, 3, 1).plan_repair([sector]).apply(edit group)
var row = List.filled(4, u8(0)); Code.new(4, 3, 1).repair_row(edit row, 1)
var group = List.filled(12, u8(0)); Code.new(4, 3, 1).update(edit group, sector, [9])
_ = Code.new(4, 3, 1).update_positions(sector)
_ = Layout.new(4, 3, 1).row_size()
_ = Layout.new(4, 3, 1).group_size()
_ = Layout.new(4, 3, 1).data_size()
_ = Layout.new(4, 3, 1).data_sectors()
_ = Layout.new(4, 3, 1).has(sector)
layout = Layout.new(4, 3, 1); if layout.has(sector) { _ = layout.offset(sector) }
layout = Layout.new(4, 3, 1); if layout.has(sector) { _ = layout.end(sector) }
_ = Layout.new(4, 3, 1).is_data(sector)
_ = Layout.new(4, 3, 1).positions()
_ = Layout.new(4, 3, 1).data_positions()
_ = Layout.new(4, 3, 1).check_positions()
_ = Layout.new(4, 3, 1).drive_positions(1)
