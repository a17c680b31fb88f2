// The shape of a group: how many sectors it has, what each is for, and where it is in a buffer.
//
// This is 4 drives by 3 rows, where d is data, P is a row's parity and G is a global check:
//
//   d d d P
//   d d d P
//   d G G P
//
// A buffer holds the sectors in that order, row by row.

// A sector's coefficients come from a byte that holds the numbers of its row and its drive.
const max_sectors = 256

// No buffer can be larger than 2^48 bytes.
const max_sector_size = (1 << 48) / max_sectors

pub const global_check_count = 2

// A sector of a group. Rows and drives both count from 0.
pub data Position { row: Int, drive: Int }

pub Position is Ordered

pub Position is Shown {
  fn text(self) -> Text { "row {@row} of drive {@drive}" }
}

// Whether the sectors are in the order of a group's buffer, with no repeats.
pub spec fn is_rising(sectors: [Position]) -> Bool {
  every j in 0..sectors.size {
    every i in 0..j { sectors[i] < sectors[j] }
  }
}

// The same sectors in that order, with each just once.
pub fn in_order(given: [Position]) -> List<Position> {
  claim every sector in given { result.has(sector) }
  claim every sector in result { given.has(sector) }
  claim is_rising(result), result.size <= given.size

  // A sort would hide that these sectors are in the group (RELEASING.md, rule 1).
  var sectors = List<Position>()
  sectors.reserve(given.size)
  for sector in given {
    at = sectors.partition_point(other => other < sector)
    if sectors.get(at) != sector { sectors.insert(at, sector) }
  }

  sectors
}

// Whether its row lost no other sector.
pub spec fn is_only_loss(sector: Position, lost: [Position]) -> Bool {
  every other in lost { other.row != sector.row or other == sector }
}

pub spec fn is_one_per_row(lost: [Position]) -> Bool {
  every sector in lost { is_only_loss(sector, lost) }
}

pub type BadLayout = bad_drive_count | too_many_rows(Int) | no_room_for_data | bad_sector_size

pub BadLayout is Shown {
  fn text(self) -> Text {
    match self {
      :bad_drive_count => "a group needs from 2 to {max_sectors} drives"
      :too_many_rows(limit) =>
        "a group on this many drives can have at most {limit.with_noun("row", "rows")}"
      :no_room_for_data => "the parity and the global checks would leave no sector for data"
      :bad_sector_size => "a sector needs from 1 to {max_sector_size} bytes"
    }
  }
}

pub type DriveCount = Int where 2 <= it <= max_sectors
pub type RowCount = Int where 1 <= it <= max_sectors / 2
pub type SectorSize = Int where 1 <= it <= max_sector_size

pub type Layout {
  pub readonly drives: DriveCount,
  pub readonly rows: RowCount,
  pub readonly sector_size: SectorSize,
} where rows <= max_rows(drives) and rows * (drives - 1) > global_check_count

// The most rows that a group on this many drives can have.
pub fn max_rows(drives: DriveCount) -> RowCount { max_sectors >> drive_bits(drives) }

// How many bits it takes to number the drives.
pub fn drive_bits(drives: DriveCount) -> Int { u64(drives - 1).bit_width() }

pub fn Layout.new(drives: Int, rows: Int, sector_size: Int) -> Layout fails BadLayout {
  claim if succeeds {
    result.drives == drives and result.rows == rows and result.sector_size == sector_size
  }

  if not (2 <= drives <= max_sectors) { fail :bad_drive_count }
  if rows > max_rows(drives) { fail :too_many_rows(max_rows(drives)) }
  if rows < 1 or rows * (drives - 1) <= global_check_count { fail :no_room_for_data }
  if not (1 <= sector_size <= max_sector_size) { fail :bad_sector_size }
  Layout { drives, rows, sector_size }
}

// The bytes in one row, with its parity.
pub fn Layout.row_size(self) -> Size { @drives * @sector_size }

// The bytes in a whole group, with its parity and global checks.
pub fn Layout.group_size(self) -> Size { @rows * @row_size() }

// The bytes of the caller's own data that a group holds.
pub fn Layout.data_size(self) -> Size { @data_sectors() * @sector_size }

pub fn Layout.data_sectors(self) -> Size { @rows * (@drives - 1) - global_check_count }

pub fn Layout.has(self, position: Position) -> Bool {
  0 <= position.row < @rows and 0 <= position.drive < @drives
}

internal fn Layout.has_all(self, positions: [Position]) -> Bool {
  positions.all(position => @has(position))
}

// Where a sector begins in a group's buffer.
pub fn Layout.offset(self, position: Position) -> Size {
  require @has(position)

  position.row * @row_size() + position.drive * @sector_size
}

// Where a sector ends in a group's buffer.
pub fn Layout.end(self, position: Position) -> Size {
  require @has(position)
  claim result == @offset(position) + @sector_size, result <= @group_size()

  @offset(position) + @sector_size
}

// Whether this is one of the group's data sectors.
pub fn Layout.is_data(self, position: Position) -> Bool {
  @has(position)
    and position.drive < @drives - 1
    and position.row * (@drives - 1) + position.drive < @data_sectors()
}

pub spec fn Layout.is_check(self, position: Position) -> Bool {
  @has(position) and not @is_data(position)
}

// Every sector of a group, in the order of its buffer.
pub fn Layout.positions(self) -> List<Position> {
  claim every sector: Position { result.has(sector) == @has(sector) }
  claim is_rising(result)

  first_positions(@rows * @drives, @drives)
}

pub fn Layout.data_positions(self) -> List<Position> {
  claim every sector: Position { result.has(sector) == @is_data(sector) }
  claim result.size == @data_sectors(), is_rising(result)

  first_positions(@data_sectors(), @drives - 1)
}

// The first `count` sectors of rows that are `width` sectors long.
fn first_positions(count: Size, width: Size) -> List<Position> {
  require width > 0
  claim every sector: Position { result.has(sector) == is_among_first(sector, count, width) }
  claim result.size == count
  claim is_rising(result)
  claim every sector in result {
    0 <= sector.row and 0 <= sector.drive < width and sector.row * width < count
  }

  List.filled_by(count, i => Position { row: i / width, drive: i % width })
}

spec fn is_among_first(sector: Position, count: Int, width: Int) -> Bool {
  0 <= sector.row and 0 <= sector.drive < width and sector.row * width + sector.drive < count
}

// The parity sectors and the global checks.
pub fn Layout.check_positions(self) -> List<Position> {
  claim every sector: Position { result.has(sector) == @is_check(sector) }
  claim @has_all(result)

  @positions().filter(position => not @is_data(position))
}

internal fn Layout.global_check_positions(self) -> (Position, Position) {
  claim @has(result.0), @has(result.1)  // The next implies this (RELEASING.md, rule 3).
  claim every sector: Position {
    @is_check(sector)
      == ((@has(sector) and sector.drive == @drives - 1)
        or sector == result.0
        or sector == result.1)
  }

  last = Position { row: @rows - 1, drive: @drives - 2 }
  other = if last.drive == 0 {
    Position { ..last, row: last.row - 1 }
  } else {
    Position { ..last, drive: last.drive - 1 }
  }

  (other, last)
}

// The sectors that are lost if this drive dies.
pub fn Layout.drive_positions(self, drive: Int) -> List<Position> {
  claim every sector in result { sector.drive == drive and 0 <= sector.row < @rows }
  claim result.size == @rows, is_rising(result)

  List.filled_by(@rows, row => Position { row, drive })
}
