// Scrubs and heals a group, and looks at the unchecked list whether the heal succeeds or fails.
//
// Prints: wrong: [row 3 of drive 4]
// Prints: every survivor was checked
import sdcode { Code, Position }

fn main() {
  code = Code.new(drives: 6, rows: 16, sector_size: 4096)
  var group = code.pack(List.filled(code.layout.data_size(), u8(7)))

  // Drive 1 is dead, and another drive returns a flipped bit with no error.
  lost = code.layout.drive_positions(1)
  group[code.layout.offset(Position { row: 3, drive: 4 })] ^= 1

  found = code.scrub(group, lost)
  match found.verdict {
    :clean => Console.print("clean, with {found.unchecked.size} sectors unchecked")
    :located(wrong) => Console.print("wrong: {wrong}")
    :damaged => Console.print("damaged")
  }

  // A heal does its own scrub, and returns it. Store the lost sectors, and those that it located.
  unchecked = code.heal(edit group, lost).unchecked catch problem {
    Console.print("{problem}")
    sdcode.Unrecoverable(failure) = problem else return  // Nothing has changed.
    failure.unchecked  // Every lost sector but failure.sectors has been rebuilt.
  }

  if unchecked.is_empty() {
    Console.print("every survivor was checked")
  } else {
    Console.print("the rebuilt sectors are only right if these were: {unchecked}")
  }
}
