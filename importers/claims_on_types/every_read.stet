// A type's claim also needs each call to be proved to return.
//
// Prints: 12
import sdcode { Code, Position }

type Stored { code: Code, group: List<u8>, lost: List<Position> }
  where group.size == code.layout.group_size() and lost.all(sector => code.layout.has(sector))
  claim @code.pack(@code.unpack(@group)).size == @group.size
  claim @code.plan_repair(@lost).layout == @code.layout
  claim @code.plan_partial_repair(@lost, @lost).layout == @code.layout
  claim @code.update_positions(Position { row: 0, drive: 0 }).size <= 6
  claim @code.scrub(@group, @lost).unchecked.all(sector => @code.layout.has(sector))

fn store(code: Code, data: [u8], lost: [Position]) -> Stored {
  Stored { code, group: code.pack(data), lost }
}

fn main() {
  Console.print("{store(Code.new(4, 3, 1), [1, 2, 3, 4, 5, 6, 7], []).group.size}")
}
