// Prints: row 0 of drive 1 holds [2]
// Prints: row 1 of drive 1 holds [5]
// Prints: row 2 of drive 1 holds [254]

must not panic

import sdcode { Code }

fn main() {
  code = Code.new(drives: 4, rows: 3, sector_size: 1)
  layout = code.layout
  group = code.pack([1, 2, 3, 4, 5, 6, 7])
  for sector in layout.drive_positions(1) {
    if not layout.has(sector) { continue }
    contents = group[layout.offset(sector)..layout.end(sector)]
    Console.print("{sector} holds {contents.map(byte => Int(byte))}")
  }
}
