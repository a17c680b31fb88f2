// Each kind of value that the package returns, on a layout of a real size.
//
// Prints: true true true true
import sdcode { Code, Layout, Position }

const layout = Layout.new(drives: 8, rows: 16, sector_size: 4096)
const large = Code.new(layout.drives, layout.rows, layout.sector_size)
const target = Position { row: 0, drive: 0 }
const lost = layout.drive_positions(1) + [target]

const plans = [
  large.plan_repair(layout.drive_positions(1)),
  large.plan_repair(lost),
  large.plan_partial_repair(lost, [target]),
]

const touched = large.update_positions(target)

const small = Code.new(drives: 4, rows: 3, sector_size: 1)
const packed = small.pack([1, 2, 3, 4, 5, 6, 7])
const found = small.scrub(packed, [])

fn main() {
  healthy = large.pack(List.filled(layout.data_size(), u8(7)))
  var group = copy healthy
  for plan in plans { plan.apply(edit group) }
  is_unpacked = small.unpack(packed).size == 7
  Console.print("{group == healthy} {touched.has(target)} {is_unpacked} {found.verdict == :clean}")
}
