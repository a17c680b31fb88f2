// Prints: 12
import sdcode { Code }

type Stored { code: Code, group: List<u8> }
  claim @group.size == @code.layout.group_size() and @code.scrub(@group, []).verdict == :clean

fn store(code: Code, data: [u8]) -> Stored { Stored { code, group: code.pack(data) } }

fn main() {
  code = Code.new(drives: 4, rows: 3, sector_size: 1)
  Console.print("{store(code, [1, 2, 3, 4, 5, 6, 7]).group.size}")
}
