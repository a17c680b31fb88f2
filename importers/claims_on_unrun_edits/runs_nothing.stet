// Prints: 12
import sdcode { Position }
import ./edits { size_of }

fn main() {
  var group = List.filled(12, u8(0))
  sector = Position { row: 0, drive: 0 }
  group.fill(1)
  Console.print("{size_of(group, [], sector)}")
}
