// The package's promises, as a caller would try them. Each makes the real calls, and is proved for
// every layout and all contents. None is worded in the terms of core/format.stet, so a slip there
// can't weaken them.

must not panic

import ./core/format
import ./core/layout { is_one_per_row }
import ./core/sectors
import ./core/triage
import ./core/verdicts
import ./sdcode { Code, Layout, Position }

// Whatever the lost sectors are left holding, the whole group comes back.
pub fn survives_a_drive_and_two_sectors(
  code: Code,
  data: [u8],
  dead: Int,
  a: Position,
  b: Position,
  junk: [u8],
) -> Bool {
  require data.size == code.layout.data_size(), junk.size == code.layout.group_size()
  require 0 <= dead < code.layout.drives, code.layout.has(a), code.layout.has(b)
  claim succeeds and result
  claim terminates

  healthy = code.pack(data)
  lost = code.layout.drive_positions(dead) + [a, b]
  prove triage.is_within(lost, dead, a, b)

  var group = copy healthy
  overwrite(code, edit group, lost, junk)
  code.repair(edit group, lost)
  group == healthy
}

// The junk is in every sector that the plan doesn't read. Just the wanted lost ones come back.
pub fn repairs_just_what_is_wanted(
  code: Code,
  data: [u8],
  dead: Int,
  a: Position,
  b: Position,
  wanted: [Position],
  junk: [u8],
) -> Bool {
  require data.size == code.layout.data_size(), junk.size == code.layout.group_size()
  require 0 <= dead < code.layout.drives, code.layout.has(a), code.layout.has(b)
  require wanted.all(sector => code.layout.has(sector))
  claim succeeds and result
  claim terminates

  healthy = code.pack(data)
  lost = code.layout.drive_positions(dead) + [a, b]
  prove triage.is_within(lost, dead, a, b)
  partial = code.plan_partial_repair(lost, wanted)

  var group = copy healthy
  overwrite(
    code,
    edit group,
    code.layout.positions().filter(sector => not partial.reads.has(sector)),
    junk,
  )
  prove format.is_same_in(code.layout, group, healthy, partial.reads)
  var expected = copy group
  overwrite(code, edit expected, lost.filter(sector => wanted.has(sector)), healthy)

  partial.apply(edit group)
  prove format.is_same_in(code.layout, group, healthy, partial.rebuilt)
  proof format.same_sectors_are_equal(code.layout, group, expected)
  group == expected
}

pub fn a_row_repairs_itself(code: Code, data: [u8], lost: Position, junk: [u8]) -> Bool {
  require data.size == code.layout.data_size(), junk.size == code.layout.group_size()
  require code.layout.has(lost)
  claim succeeds and result
  claim terminates

  healthy = code.pack(data)
  var group = copy healthy
  overwrite(code, edit group, [lost], junk)
  spec left = group

  (start, end) = (lost.row * code.layout.row_size(), (lost.row + 1) * code.layout.row_size())
  code.repair_row(edit group[start..end], lost.drive)
  proof {
    sectors.row_was_restored(code.layout, group, left, lost)
    format.own_row_gives_back(code.layout, group, left, healthy, lost)
    format.same_sectors_are_equal(code.layout, group, healthy)
  }

  group == healthy
}

pub fn updating_matches_encoding(code: Code, data: [u8], target: Position, contents: [u8]) -> Bool {
  require data.size == code.layout.data_size(), contents.size == code.layout.sector_size
  require code.layout.is_data(target)
  claim succeeds and result
  claim terminates

  var updated = code.pack(data)
  var fresh = copy updated
  sectors.write(code.layout, edit fresh, target, contents)
  code.encode(edit fresh)

  prove format.is_reencoded(code.layout, fresh, updated, target, contents)
  code.update(edit updated, target, contents)
  updated == fresh
}

pub fn unpacking_undoes_packing(code: Code, data: [u8]) -> Bool {
  require data.size == code.layout.data_size()
  claim succeeds and result
  claim terminates

  group = code.pack(data)
  unpacked = code.unpack(group)
  proof format.stores_one_thing(code.layout, group, unpacked, data)
  unpacked == data
}

// The junk is also in one survivor, which doesn't say that it's wrong.
pub fn heals_a_drive_and_a_wrong_sector(
  code: Code,
  data: [u8],
  dead: Int,
  wrong: Position,
  junk: [u8],
) -> Bool {
  require data.size == code.layout.data_size(), junk.size == code.layout.group_size()
  require 0 <= dead < code.layout.drives, code.layout.has(wrong), wrong.drive != dead
  claim succeeds and result
  claim terminates

  healthy = code.pack(data)
  lost = code.layout.drive_positions(dead)
  var group = copy healthy
  overwrite(code, edit group, lost + [wrong], junk)
  prove is_one_per_row(lost), triage.is_within(lost, dead, wrong, wrong)
  proof if format.is_same_sector(code.layout, group, healthy, wrong) {
    prove format.has_survivors_of(code.layout, group, healthy, lost),
      format.is_clean(code.layout, group, lost)
  } else {
    prove verdicts.is_wrong_in(code.layout, group, healthy, lost, [wrong])
  }

  _ = code.heal(edit group, lost)
  group == healthy
}

// README.md's rule for a power cut, on a group that may hold anything.
pub fn recovery_keeps_surviving_data(
  code: Code,
  torn: [u8],
  lost: [Position],
  survivor: Position,
) -> Bool {
  require torn.size == code.layout.group_size(), lost.all(sector => code.layout.has(sector))
  require code.layout.is_data(survivor), not lost.has(survivor)
  claim succeeds == code.plan_repair(lost).unrecoverable.is_empty()
  claim if succeeds { result }
  claim terminates

  var group = copy torn
  code.repair(edit group, lost)
  code.encode(edit group)
  is_same(code, group, torn, survivor)
}

// The rest of the sector's row is all from after the update, or all from before it. The junk is in
// every other sector.
pub fn recovery_restores_an_untorn_row(
  code: Code,
  data: [u8],
  target: Position,
  contents: [u8],
  is_updated: Bool,
  lost: [Position],
  sector: Position,
  junk: [u8],
) -> Bool {
  require data.size == code.layout.data_size(), junk.size == code.layout.group_size()
  require code.layout.is_data(target), contents.size == code.layout.sector_size
  require lost.all(other => code.layout.has(other) and (other.row != sector.row or other == sector))
  require code.layout.is_data(sector), lost.has(sector)
  claim succeeds == code.plan_repair(lost).unrecoverable.is_empty()
  claim if succeeds { result }
  claim terminates

  var healthy = code.pack(data)
  if is_updated { code.update(edit healthy, target, contents) }

  var group = copy junk
  rest = code.layout.positions().filter(other => other.row == sector.row and other != sector)
  overwrite(code, edit group, rest, healthy)
  spec torn = group

  code.repair(edit group, lost)
  proof format.own_row_gives_back(code.layout, group, torn, healthy, sector)
  code.encode(edit group)
  is_same(code, group, healthy, sector)
}

fn is_same(code: Code, a: [u8], b: [u8], sector: Position) -> Bool {
  require a.size == code.layout.group_size(), b.size == a.size, code.layout.has(sector)
  claim result == format.is_same_sector(code.layout, a, b, sector)

  proof format.sector_is_a_range(code.layout, a, sector)
  proof format.sector_is_a_range(code.layout, b, sector)
  (start, end) = (code.layout.offset(sector), code.layout.end(sector))
  a[start..end] == b[start..end]
}

fn overwrite(code: Code, edit group: [u8], lost: [Position], junk: [u8]) {
  require group.size == code.layout.group_size(), junk.size == group.size
  proved require every sector in lost { code.layout.has(sector) }
  claim format.is_same_except(code.layout, group, old group, lost)
  claim format.is_same_in(code.layout, group, junk, lost)

  layout = code.layout
  for done, sector in lost {
    invariant format.is_same_except(layout, group, old group, lost)
    invariant format.is_same_in(layout, group, junk, lost[..done])

    sectors.write(layout, edit group, sector, junk[layout.offset(sector)..layout.end(sector)])
  }
}

// The rest is README.md's account of a layout, which the other claims take from `Layout`.

pub fn accepts_every_small_layout(drives: Int, rows: Int, sector_size: Int) -> Code
    fails sdcode.BadLayout {
  spec has_drives = 2 <= drives <= 256
  spec has_data = rows * (drives - 1) > 2
  spec has_bytes = 1 <= sector_size <= 1 << 40

  claim succeeds == (has_drives and is_small(drives, rows) and has_data and has_bytes)
  claim if succeeds {
    result.layout.drives == drives
      and result.layout.rows == rows
      and result.layout.sector_size == sector_size
  }

  // A refusal names something that really is wrong.
  claim if fails :bad_drive_count { not has_drives }
  claim if fails :too_many_rows(limit) {
    rows > limit and is_small(drives, limit) and not is_small(drives, limit + 1)
  }

  claim if fails :no_room_for_data { not has_data }
  claim if fails :bad_sector_size { not has_bytes }
  claim terminates

  Code.new(drives, rows, sector_size)
}

// The drives, rounded up to a power of two, times the rows can be at most 256.
spec fn is_small(drives: Int, rows: Int) -> Bool {
  any width in [2, 4, 8, 16, 32, 64, 128, 256] { drives <= width and rows * width <= 256 }
}

pub proof fn sectors_fill_the_buffer(layout: Layout, sector: Position) {
  spec size = layout.sector_size
  spec earlier = sector.row * layout.drives + sector.drive

  claim layout.has(sector) == (0 <= sector.row < layout.rows and 0 <= sector.drive < layout.drives)
  claim layout.row_size() == layout.drives * size
  claim layout.group_size() == layout.rows * layout.drives * size
  claim if layout.has(sector) {
    layout.offset(sector) == earlier * size and layout.end(sector) == (earlier + 1) * size
  }
}

// The last drive holds parity, and the last two sectors on the others hold the global checks.
pub proof fn only_the_checks_take_space(layout: Layout, sector: Position) {
  spec (last_row, parity) = (layout.rows - 1, layout.drives - 1)
  spec is_global = if layout.drives == 2 {
    sector.row >= last_row - 1
  } else {
    sector.row == last_row and sector.drive >= parity - 2
  }

  claim layout.is_data(sector) == (layout.has(sector) and sector.drive != parity and not is_global)
  claim layout.data_sectors() == layout.rows * layout.drives - layout.rows - 2
  claim layout.data_size() == layout.data_sectors() * layout.sector_size
}
