// Prints: true
import sdcode { Code }

fn heals_or_keeps(code: Code, edit group: [u8]) -> Bool {
  claim if fails sdcode.Damaged(_) { group == old group }
  claim terminates

  code.heal(edit group, []).verdict == :clean
}

fn main() {
  var group = List.filled(12, u8(0))
  Console.print("{heals_or_keeps(Code.new(drives: 4, rows: 3, sector_size: 1), edit group)}")
}
