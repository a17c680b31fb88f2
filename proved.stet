// The package's promises, as a caller would try them. Each makes the real calls, and is proved for
// every layout and all contents. None is worded in the terms of core/format.stet, so a slip there
// can't weaken them.

must not panic

import ./core/format
import ./core/sectors
import ./core/triage
import ./sdcode { Code, Position }

// Whatever the lost sectors are left holding, the whole group comes back.
pub fn survives_a_drive_and_two_sectors(
  code: Code,
  data: [u8],
  dead: Int,
  a: Position,
  b: Position,
  junk: [u8],
) -> Bool {
  require data.size == code.layout.data_size(), junk.size == code.layout.group_size()
  require 0 <= dead < code.layout.drives, code.layout.has(a), code.layout.has(b)
  claim succeeds and result
  claim terminates

  healthy = code.pack(data)
  lost = code.layout.drive_positions(dead) + [a, b]
  prove triage.is_within(lost, dead, a, b)

  var group = copy healthy
  overwrite(code, edit group, lost, junk)
  code.repair(edit group, lost)
  group == healthy
}

pub fn a_row_repairs_itself(code: Code, data: [u8], lost: Position, junk: [u8]) -> Bool {
  require data.size == code.layout.data_size(), junk.size == code.layout.group_size()
  require code.layout.has(lost)
  claim succeeds and result
  claim terminates

  healthy = code.pack(data)
  var group = copy healthy
  overwrite(code, edit group, [lost], junk)
  spec damaged = group

  (start, end) = (lost.row * code.layout.row_size(), (lost.row + 1) * code.layout.row_size())
  code.repair_row(edit group[start..end], lost.drive)
  proof {
    sectors.row_was_restored(code.layout, group, damaged, lost)
    format.own_row_gives_back(code.layout, group, damaged, healthy, lost)
    format.same_sectors_are_equal(code.layout, group, healthy)
  }

  group == healthy
}

pub fn updating_matches_encoding(code: Code, data: [u8], target: Position, contents: [u8]) -> Bool {
  require data.size == code.layout.data_size(), contents.size == code.layout.sector_size
  require code.layout.is_data(target)
  claim succeeds and result
  claim terminates

  var updated = code.pack(data)
  var fresh = copy updated
  sectors.write(code.layout, edit fresh, target, contents)
  code.encode(edit fresh)

  prove format.is_reencoded(code.layout, fresh, updated, target, contents)
  code.update(edit updated, target, contents)
  updated == fresh
}

pub fn unpacking_undoes_packing(code: Code, data: [u8]) -> Bool {
  require data.size == code.layout.data_size()
  claim succeeds and result
  claim terminates

  group = code.pack(data)
  unpacked = code.unpack(group)
  proof format.stores_one_thing(code.layout, group, unpacked, data)
  unpacked == data
}

fn overwrite(code: Code, edit group: [u8], lost: [Position], junk: [u8]) {
  require group.size == code.layout.group_size(), junk.size == group.size
  proved require every sector in lost { code.layout.has(sector) }
  claim format.is_same_except(code.layout, group, old group, lost)
  claim format.is_same_in(code.layout, group, junk, lost)

  layout = code.layout
  for done, sector in lost {
    invariant format.is_same_except(layout, group, old group, lost)
    invariant format.is_same_in(layout, group, junk, lost[..done])

    sectors.write(layout, edit group, sector, junk[layout.offset(sector)..layout.end(sector)])
  }
}
