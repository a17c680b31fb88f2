// Checks what the built code writes against the stored format, as unit_tests/plain.stet works it
// out. The equations allow only one set of checks for the same data, so this pins every byte.
import random
import sdcode { Code, Position }
import /unit_tests/plain

const shapes = [(2, 3), (3, 2), (4, 1), (6, 5), (2, 128), (6, 32), (16, 16), (256, 1)]

// These end in each of the kernels' block sizes, and on either side of them. The last uses them
// all.
const sector_sizes = [1, 15, 16, 17, 63, 64, 65, 255, 256, 257, 4177]

fn main() {
  for (drives, rows) in shapes {
    for sector_size in sector_sizes { check_layout(drives, rows, sector_size) }
  }

  check_layout(5, 3, 100_003)  // A row this long isn't fetched whole.
}

fn check_layout(drives: Int, rows: Int, size: Size) {
  name = "{drives} drives by {rows} rows by {size} bytes"
  code = Code.new(drives, rows, size)
  var rng = random.new(size)
  var data = rng.bytes((rows * (drives - 1) - 2) * size)
  var group = code.pack(data)
  if not is_stored(drives, rows, data, group) { panic("{name}: encoding broke the format") }

  for index in [0, data.size / size / 2, data.size / size - 1] {
    contents = rng.bytes(size)
    data[index * size..(index + 1) * size].copy_from(contents)
    code.update(
      edit group,
      Position { row: index / (drives - 1), drive: index % (drives - 1) },
      contents,
    )
    if not is_stored(drives, rows, data, group) { panic("{name}: an update broke the format") }
  }

  // A repair takes a different path for none, one and two sectors beyond the dead drive.
  dead = rng.below(drives)
  others = code.layout.positions().filter(sector => sector.drive != dead)
  for extras in 0..=2 {
    lost = code.layout.drive_positions(dead) + rng.sample(others, extras)
    var damaged = copy group
    for sector in lost {
      start = (sector.row * drives + sector.drive) * size
      for edit byte in damaged[start..start + size] { byte = ~byte }
    }

    code.repair(edit damaged, lost)
    if damaged != group {
      panic("{name}: a drive and {extras} sectors came back wrong")
    }
  }

  // A scrub has to notice a bit at either end of a sector, and anywhere between.
  for lost in [List<Position>(), code.layout.drive_positions(dead)] {
    if code.scrub(group, lost).verdict != :clean { panic("{name}: a sound group wasn't clean") }
    for i in [0, rng.below(size), size - 1] {
      wrong = rng.sample(others, 1)
      var healed = copy group
      healed[code.layout.offset(wrong[0]) + i] ^= u8(1 << rng.below(8))
      if code.heal(edit healed, lost).verdict != :located(wrong) or healed != group {
        panic("{name}: byte {i} of {wrong[0]} wasn't healed")
      }
    }
  }

  var row = copy group[..drives * size]
  for edit byte in row[dead * size..(dead + 1) * size] { byte = ~byte }
  code.repair_row(edit row, dead)
  if row != group[..drives * size] { panic("{name}: a row came back wrong") }
}

// Whether the group satisfies every equation, and has the data in order on all but the last drive.
fn is_stored(drives: Int, rows: Int, data: [u8], group: [u8]) -> Bool {
  var stored = List<u8>()
  for row in group.chunks(group.size / rows) { stored.extend(row[..row.size - row.size / drives]) }
  stored.starts_with(data) and plain.is_sound(drives, rows, group)
}
