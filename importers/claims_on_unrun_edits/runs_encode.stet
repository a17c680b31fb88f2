// Prints: 12
import sdcode { Code, Position }
import ./edits { size_of }

fn main() {
  var group = List.filled(12, u8(0))
  sector = Position { row: 0, drive: 0 }
  Code.new(4, 3, 1).encode(edit group)
  Console.print("{size_of(group, [], sector)}")
}
