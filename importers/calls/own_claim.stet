// Prints: [1, 2, 3, 0, 4, 5, 6, 7, 7, 254, 236, 21]
import sdcode { Code }

fn store(code: Code, data: [u8]) -> List<u8> {
  claim fails == (data.size != code.layout.data_size())

  code.pack(data)
}

fn main() {
  code = Code.new(drives: 4, rows: 3, sector_size: 1)
  Console.print("{store(code, [1, 2, 3, 4, 5, 6, 7]).map(byte => Int(byte))}")
}
