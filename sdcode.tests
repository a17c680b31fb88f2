import random

// These end in each of the kernels' block sizes, and on either side of them.
const sector_sizes = [1, 15, 16, 17, 63, 64, 65, 255, 256, 257, 520]

test "a row is repaired from its own sectors" {
  size = each(sector_sizes)
  code = Code.new(5, 4, size)
  var rng = random.new(size)
  var row = rng.bytes(4 * size)
  for i in 0..size {
    row.push(row[i] ^ row[size + i] ^ row[2 * size + i] ^ row[3 * size + i])
  }

  for drive in 0..5 {
    var damaged = copy row
    damaged[drive * size..(drive + 1) * size].copy_from(rng.bytes(size))
    code.repair_row(edit damaged, drive)
    expect damaged == row
  }
}

test "a row's repair is refused for a wrong size or drive, and changes nothing" {
  code = Code.new(4, 2, 1)
  var row: List<u8> = [1, 2, 3, 4]
  drive = each(-1, 4)
  expect code.repair_row(edit row, drive) fails :no_such_drive(_)
  expect code.repair_row(edit row[..3], 0) fails :wrong_size(_)
  expect row == [1, 2, 3, 4]
}
