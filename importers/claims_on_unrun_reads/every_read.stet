// It doesn't even run `Code.new`.
//
// Prints: 4
import sdcode { Code, Position }

fn drives_of(drives: Int, data: [u8], lost: [Position], target: Position) -> Int {
  claim if Code.new(drives, 3, 1) returns code {
    code.layout.drives == result
      and (if code.plan_repair(lost) returns plan { plan.layout == code.layout })
      and (if code.plan_partial_repair(lost, [target]) returns plan { plan.layout == code.layout })
      and (if code.update_positions(target) returns sectors { sectors.has(target) })
      and if code.pack(data) returns group {
        code.unpack(group).size == data.size and code.scrub(group, []).verdict == :clean
      }
  }

  drives
}

fn main() {
  Console.print("{drives_of(4, [], [], Position { row: 0, drive: 0 })}")
}
