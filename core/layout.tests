import ../unit_tests/groups { at }

test "4 drives by 3 rows, as it's drawn" {
  layout = Layout.new(4, 3, 512)
  expect layout.check_positions() == [at(0, 3), at(1, 3), at(2, 1), at(2, 2), at(2, 3)]
  expect layout.data_positions().size == 7 and layout.data_size() == 7 * 512
  expect layout.drive_positions(1) == [at(0, 1), at(1, 1), at(2, 1)]
  expect layout.offset(at(2, 1)) == 9 * 512 and layout.group_size() == 12 * 512
}

test "on two drives, the global checks take a row each" {
  expect Layout.new(2, 3, 1).data_positions() == [at(0, 0)]
}

test "the most rows for each number of drives" {
  expect [2, 3, 4, 5, 8, 9, 16, 17, 128, 129, 256].map(drives => max_rows(drives))
    == [128, 64, 64, 32, 32, 16, 16, 8, 2, 1, 1]
}

test "impossible layouts are refused" {
  expect Layout.new(each(Int.min_value(), 1, 257), 4, 512) fails :bad_drive_count
  expect Layout.new(6, each(33, Int.max_value()), 512) fails :too_many_rows(32)
  expect Layout.new(4, each(Int.min_value(), 0), 512) fails :no_room_for_data
  expect Layout.new(3, 1, 512) fails :no_room_for_data
  expect Layout.new(2, 2, 512) fails :no_room_for_data
  expect Layout.new(4, 4, each(0, (1 << 40) + 1)) fails :bad_sector_size
}

test "the largest group's size doesn't overflow" {
  expect Layout.new(16, 16, 1 << 40).group_size() == 1 << 48
}

test "the sectors fill the buffer, with one parity to a row and two global checks" (
  layout: Layout,
) {
  for i, position in layout.positions() { expect layout.offset(position) == i * layout.sector_size }
  expect layout.positions().size * layout.sector_size == layout.group_size()
  expect layout.check_positions().size == layout.rows + 2
  expect layout.data_positions().size == layout.data_sectors()
}
