// Stores some text on five drives, and then breaks them in worse and worse ways.
import sdcode { Code, Position }

const text =
  "Monday: one drive dies, and its rebuild meets a bad sector on another. Nothing is lost."

fn main() {
  code = Code.new(drives: 5, rows: 4, sector_size: 7)
  var group = code.pack(text.pad_end(code.layout.data_size()))
  show("A healthy group, where P is parity and G is a global check:", code, group, [])

  target = Position { row: 0, drive: 0 }
  code.update(edit group, target, "Friday:")
  Console.print("Updating {target} wrote {code.update_positions(target).size} of the 20 sectors.\n")

  dead = code.layout.drive_positions(1)
  bad = [Position { row: 0, drive: 3 }, Position { row: 2, drive: 0 }]
  break_and_repair("Drive 1 dies, and two more sectors are unreadable:", code, group, dead + bad)

  worse = dead + bad + [Position { row: 2, drive: 2 }]
  break_and_repair("A third bad sector is one too many:", code, group, worse)

  corrupt_and_heal("Drive 1 dies, and a sector reads back wrong:", code, group, dead, bad[..1])
  corrupt_and_heal("A second wrong sector is one too many:", code, group, dead, bad)
}

fn corrupt_and_heal(title: Str, code: Code, healthy: [u8], lost: [Position], wrong: [Position]) {
  var group = copy healthy
  for sector in lost + wrong {
    group[code.layout.offset(sector)..code.layout.end(sector)].fill('?')
  }

  show(title, code, group, lost)

  match code.scrub(group, lost).verdict {
    :clean => Console.print("A scrub finds nothing wrong.")
    :damaged =>
      Console.print("A scrub says that the group is damaged, so a heal would change nothing.")
    :located(sectors) => {
      _ = code.heal(edit group, lost)
      names = sectors.map(sector => sector.text()).join(", ")
      show("A scrub blames {names}, and a heal rebuilds it:", code, group, [])
    }
  }
}

fn break_and_repair(title: Str, code: Code, healthy: [u8], lost: [Position]) {
  var group = copy healthy
  for sector in lost {
    group[code.layout.offset(sector)..code.layout.end(sector)].fill(0)
  }

  show(title, code, group, lost)

  code.repair(edit group, lost) catch sdcode.Unrecoverable(problem) {
    outcome = "The easy rows come back, and {problem.sectors.size} sectors are beyond recovery:"
    return show(outcome, code, group, problem.sectors)
  }

  show("Everything is rebuilt:", code, group, [])
}

fn show(title: Str, code: Code, group: [u8], lost: [Position]) {
  var picture = "{title}\n"
  for sector in code.layout.positions() {
    is_last = sector.drive == code.layout.drives - 1
    cell: Text = if lost.has(sector) {
      "#".repeat(code.layout.sector_size)
    } else if code.layout.is_data(sector) {
      group[code.layout.offset(sector)..code.layout.end(sector)].utf8_lossy()
    } else if is_last {
      "   P   "
    } else {
      "   G   "
    }

    picture.add("|{cell}")
    if is_last { picture.add("|\n") }
  }

  Console.print(picture)
}
