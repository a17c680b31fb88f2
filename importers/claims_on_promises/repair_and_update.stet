// A claim that rests on the package's promises has the importer prove those too.
//
// Prints: true true true
import sdcode { Code, Position }

fn repairs_to_itself(code: Code, data: [u8], lost: [Position]) -> Bool {
  claim if succeeds { result }

  healthy = code.pack(data)
  var group = copy healthy
  code.repair(edit group, lost)
  group == healthy
}

fn updates_cheaply(code: Code, edit group: [u8], target: Position, contents: [u8]) -> Bool {
  claim if succeeds { result }
  claim if fails { group == old group }

  is_cheap = code.update_positions(target).size <= 6
  code.update(edit group, target, contents)
  is_cheap
}

fn keeps_its_size(code: Code, data: [u8]) -> Bool {
  claim if succeeds { result }
  claim terminates

  code.unpack(code.pack(data)).size == data.size
}

fn main() {
  code = Code.new(drives: 4, rows: 3, sector_size: 1)
  data: List<u8> = [1, 2, 3, 4, 5, 6, 7]
  (a, b) = (Position { row: 0, drive: 0 }, Position { row: 1, drive: 1 })
  var group = code.pack(data)
  is_cheap = updates_cheaply(code, edit group, a, [9])
  Console.print("{repairs_to_itself(code, data, [a, b])} {is_cheap} {keeps_its_size(code, data)}")
}
