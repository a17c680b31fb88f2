// Times each operation on many groups, and checks that it gave the right bytes.
//
// The arguments are the drives, the rows, the sector size and the number of groups.
import random
import sdcode { Code, Position }

// Each timing goes through the groups often enough to cover this many bytes.
const timed_bytes = 1 << 30

fn main() -> u8 {
  numbers = Env.args().map(arg => arg.to_int())
  [some(drives), some(rows), some(sector_size), some(count)] = numbers else return usage()
  if count < 1 { return usage() }

  code = Code.new(drives, rows, sector_size)
  layout = code.layout
  var rng = random.new(1)
  var groups = List.filled_by(count, _ => rng.bytes(layout.group_size()))
  time("encode", edit groups, layout.group_size(), (edit group) => code.encode(edit group))

  target = Position { row: 0, drive: 0 }
  var contents = rng.bytes(sector_size)
  time("update a sector", edit groups, sector_size, (edit group) => {
    contents[0] +%= 1
    code.update(edit group, target, contents)
  })

  // Any slip in an update's patches would now show up as a wrong repair.
  dead = layout.drive_positions(0)
  bad = [Position { row: 0, drive: 1 }, Position { row: rows - 1, drive: drives - 1 }]
  time_repair("rebuild a drive", code, edit groups, dead)
  time_repair("rebuild a drive and two sectors", code, edit groups, dead + bad)
  time("the same, planned for each group", edit groups, layout.group_size(), (edit group) => {
    code.repair(edit group, dead + bad)
  })

  time_read("plan and rebuild one sector", code, edit groups, dead, target)
  time_read("the same, if its row lost two", code, edit groups, dead + bad, target)

  time_scrub("scrub", code, edit groups, [])
  time_scrub("scrub with a dead drive", code, edit groups, dead)

  last = Position { row: rows - 1, drive: drives - 1 }
  time_heal("heal a sector and a dead drive", code, edit groups, dead, [last])
  time_heal("heal a drive", code, edit groups, [], layout.drive_positions(drives - 1))
  if rows > 1 { time_heal("heal two sectors", code, edit groups, [], bad) }

  0
}

fn usage() -> u8 {
  Log.line("usage: bench DRIVES ROWS SECTOR_SIZE GROUPS")
  2
}

fn time_repair(name: Str, code: Code, edit groups: [List<u8>], lost: [Position]) {
  healthy = copy groups
  for edit group in groups {
    for sector in lost {
      group[code.layout.offset(sector)..code.layout.end(sector)].fill(0xee)
    }
  }

  plan = code.plan_repair(lost)
  time(name, edit groups, code.layout.group_size(), (edit group) => plan.apply(edit group))
  if groups != healthy { panic("a repair gave the wrong bytes") }
}

fn time_read(name: Str, code: Code, edit groups: [List<u8>], lost: [Position], wanted: Position) {
  healthy = copy groups
  for edit group in groups {
    group[code.layout.offset(wanted)..code.layout.end(wanted)].fill(0xee)
  }

  time(name, edit groups, code.layout.sector_size, (edit group) => {
    code.plan_partial_repair(lost, [wanted]).apply(edit group)
  })

  if groups != healthy { panic("a partial repair gave the wrong bytes") }
}

fn time_scrub(name: Str, code: Code, edit groups: [List<u8>], lost: [Position]) {
  time(name, edit groups, code.layout.group_size(), (edit group) => {
    if code.scrub(group, lost).verdict != :clean { panic("a sound group wasn't clean") }
  })
}

fn time_heal(name: Str, code: Code, edit groups: [List<u8>], lost: [Position], wrong: [Position]) {
  healthy = copy groups
  time(name, edit groups, code.layout.group_size(), (edit group) => {
    // If a whole drive were wrong by the same amounts, any drive might explain it.
    for sector in wrong {
      group[code.layout.end(sector) - 1] ^= if sector == wrong[0] { 1 } else { 2 }
    }

    if code.heal(edit group, lost).verdict != :located(wrong) {
      panic("a heal blamed the wrong sectors")
    }
  })

  if groups != healthy { panic("a heal gave the wrong bytes") }
}

fn time<E>(name: Str, edit groups: [List<u8>], bytes_per_call: Size, work: fn(edit [u8]) fails E)
    fails E {
  passes = max(1, timed_bytes / (groups.size * groups[0].size))
  start = Clock.monotonic()
  for _ in 0..passes {
    for edit group in groups { work(edit group) }
  }

  seconds = (Clock.monotonic() - start).float_seconds() / F64(passes * groups.size)
  speed = (F64(bytes_per_call) / seconds / 1e9).to_fixed(1)
  Console.print(
    "{name.pad_end(34)}{speed.pad_start(6)} GB/s{(seconds * 1e6).to_fixed(2).pad_start(12)} us a call"
  )
}
