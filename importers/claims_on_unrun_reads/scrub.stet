// Prints: 12
import sdcode { Code }

fn store(code: Code, data: [u8]) -> List<u8> {
  claim if succeeds { code.scrub(result, []).verdict == :clean }

  code.pack(data)
}

fn main() {
  code = Code.new(drives: 4, rows: 3, sector_size: 1)
  Console.print("{store(code, [1, 2, 3, 4, 5, 6, 7]).size}")
}
