import random
import ./unit_tests/groups { code_like, sector }
import ./unit_tests/plain

// These end in each of the kernels' block sizes, and on either side of them.
const sector_sizes = [1, 15, 16, 17, 63, 64, 65, 255, 256, 257, 520]

fn expect_sound_encoding(code: Code, seed: Int) {
  var rng = random.new(seed)
  before = rng.bytes(code.layout.group_size())
  var group = copy before
  code.encode(edit group)
  expect plain.is_sound(code.layout.drives, code.layout.rows, group)
  for position in code.layout.data_positions() {
    expect sector(code, group, position) == sector(code, before, position)
  }
}

test "encoding satisfies every equation, and leaves the data alone" (
  shape: Layout,
  size: u8,
  seed: u32,
) {
  expect_sound_encoding(code_like(shape, size), seed)
}

test "sectors of any size are encoded" {
  (drives, rows) = each((2, 3), (3, 2), (4, 1), (6, 5))
  expect_sound_encoding(Code.new(drives, rows, each(sector_sizes)), 1)
}

// If this fails, groups that are already on disk can no longer be repaired.
test "the stored format" {
  var group: List<u8> = [1, 2, 3, 0, 4, 5, 6, 0, 7, 0, 0, 0]
  Code.new(4, 3, 1).encode(edit group)
  expect group == [1, 2, 3, 0, 4, 5, 6, 7, 7, 254, 236, 21]
}

test "a buffer of the wrong size isn't encoded" {
  size = each(0, 11, 13)
  var group = List.filled(size, u8(7))
  expect Code.new(4, 3, 1).encode(edit group) fails :wrong_size(WrongSize { expected: 12, .. })
  expect group == List.filled(size, u8(7))
}

test "packed data fills the data sectors in order" {
  expect Code.new(4, 3, 1).pack([1, 2, 3, 4, 5, 6, 7]) == [1, 2, 3, 0, 4, 5, 6, 7, 7, 254, 236, 21]
}

test "each byte of a sector is encoded by itself" {
  expect Code.new(3, 2, 2).pack([1, 2, 3, 4]) == [1, 2, 3, 4, 2, 6, 15, 18, 252, 239, 243, 253]
}

test "unpacking undoes packing" (shape: Layout, size: u8, seed: u32) {
  code = code_like(shape, size)
  var rng = random.new(seed)
  data = rng.bytes(code.layout.data_size())
  expect code.unpack(code.pack(data)) == data
}

test "packing and unpacking refuse the wrong size" {
  code = Code.new(4, 3, 1)
  bytes = List.filled(each(0, 6, 8, 13), u8(0))
  expect code.pack(bytes) fails :wrong_size(_)
  expect code.unpack(bytes) fails :wrong_size(_)
}

test "a row is repaired from its own sectors" {
  size = each(sector_sizes)
  code = Code.new(5, 4, size)
  var rng = random.new(size)
  var row = rng.bytes(4 * size)
  for i in 0..size {
    row.push(row[i] ^ row[size + i] ^ row[2 * size + i] ^ row[3 * size + i])
  }

  for drive in 0..5 {
    var damaged = copy row
    damaged[drive * size..(drive + 1) * size].copy_from(rng.bytes(size))
    code.repair_row(edit damaged, drive)
    expect damaged == row
  }
}

test "a row's repair is refused for a wrong size or drive, and changes nothing" {
  code = Code.new(4, 2, 1)
  var row: List<u8> = [1, 2, 3, 4]
  drive = each(-1, 4)
  expect code.repair_row(edit row, drive) fails :no_such_drive(_)
  expect code.repair_row(edit row[..3], 0) fails :wrong_size(_)
  expect row == [1, 2, 3, 4]
}

test "a row's repair is refused for its size before its drive" {
  var row: List<u8> = [1, 2, 3]
  size = WrongSize { expected: 4, actual: 3 }
  expect Code.new(4, 3, 1).repair_row(edit row, 4) fails :wrong_size(size)
}

test "a code is refused for its drives, its rows, its room for data, and then its sector size" {
  expect Code.new(1, 0, 0) fails :bad_drive_count
  expect Code.new(6, 33, 0) fails :too_many_rows(32)
  expect Code.new(3, 1, 0) fails :no_room_for_data
  expect Code.new(4, 3, 0) fails :bad_sector_size
}

test "each refusal says what's wrong" {
  expect "{BadLayout.bad_drive_count}" == "a group needs from 2 to 256 drives"
  expect "{BadLayout.too_many_rows(32)}" == "a group on this many drives can have at most 32 rows"
  expect "{BadLayout.too_many_rows(1)}" == "a group on this many drives can have at most 1 row"
  expect "{BadLayout.no_room_for_data}"
    == "the parity and the global checks would leave no sector for data"
  expect "{BadLayout.bad_sector_size}" == "a sector needs from 1 to 1099511627776 bytes"

  size = WrongSize { expected: 12, actual: 11 }
  position = Position { row: 2, drive: 3 }
  expect "{BadArgument.wrong_size(size)}" == "expected 12 bytes, but was given 11"
  expect "{BadArgument.no_such_drive(4)}" == "the group has no drive 4"
  expect "{BadArgument.no_such_sector(position)}" == "the group has no row 2 of drive 3"
  expect "{BadArgument.not_data(position)}"
    == "row 2 of drive 3 is a check sector, and can't hold data"
}
