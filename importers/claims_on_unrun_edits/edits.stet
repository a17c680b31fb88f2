// The claims that each program in this folder has. A claim can only reach a call that edits through
// a function that copies the group.
import sdcode { Code, Position }

fn edited(code: Code, group: [u8], lost: [Position], target: Position, contents: [u8]) -> List<u8> {
  claim if succeeds {
    result.size == group.size and code.scrub(result, []).verdict == :clean
  }

  var after = copy group
  code.repair_row(edit after[..min(after.size, code.layout.row_size())], 0)
  code.plan_partial_repair(lost, [target]).apply(edit after)
  code.repair(edit after, lost)
  code.encode(edit after)
  _ = code.heal(edit after, lost)
  code.update(edit after, target, contents)
  after
}

pub fn size_of(group: [u8], lost: [Position], target: Position) -> Int {
  claim if Code.new(4, 3, 1) returns code and edited(code, group, lost, target, [9]) returns after {
    after.size == result and code.scrub(after, []).verdict == :clean
  }

  group.size
}
