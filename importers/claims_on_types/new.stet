// Prints: 12
import sdcode { Code }

type Stored { code: Code, group: List<u8> }
  claim Code.new(@code.layout.drives, @code.layout.rows, @code.layout.sector_size).layout
    == @code.layout

fn store(code: Code, data: [u8]) -> Stored { Stored { code, group: code.pack(data) } }

fn main() {
  Console.print("{store(Code.new(4, 3, 1), [1, 2, 3, 4, 5, 6, 7]).group.size}")
}
