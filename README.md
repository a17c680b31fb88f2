# sdcode

A sector-disk erasure code, as a Stet package. It survives a dead drive and any two unreadable
sectors elsewhere in a group, without giving up a second whole drive to parity.

    d d d P      Each column is a drive, and each row has one parity sector, P.
    d d d P      Each group of rows has two global checks, G.
    d G G P      On 8 drives by 16 rows, 86% of the space holds data, where RAID 6 has 75%.

Any one sector in every row, and any two more, can be rebuilt. They needn't be on the same drive.

## Using it
Add it with `stet add DIR home/sdcode`, where DIR is this folder.

```stet
import home/sdcode { Code, Position }

fn main() {
  code = Code.new(drives: 6, rows: 16, sector_size: 4096)
  var group = code.pack(List.filled(code.layout.data_size(), u8(7)))

  // An update reads and writes only the sectors in code.update_positions(target).
  target = Position { row: 3, drive: 1 }
  code.update(edit group, target, List.filled(4096, u8(9)))
  data = code.unpack(group)

  // Drive 1 dies, and two more sectors can't be read.
  lost = code.layout.drive_positions(1) + [Position { row: 3, drive: 4 }, Position { row: 9, drive: 0 }]
  for sector in lost { group[code.layout.offset(sector)..code.layout.end(sector)].fill(0) }

  code.repair(edit group, lost) catch sdcode.Unrecoverable(problem) {
    Console.print("{problem}")  // Every lost sector but problem.sectors has been rebuilt.
  }

  Console.print("intact: {code.unpack(group) == data}")
}
```

A group is one buffer of yours, with its sectors in order, row by row. You do the reading and writing.

| Call | What it does |
|-|-|
| `Code.new(drives, rows, sector_size)` | Verifies the coefficients for a layout. `code.layout` has its sizes, positions and offsets. |
| `encode(edit group)` | Fills in the checks, in place. `pack` and `unpack` copy data into and out of a group. |
| `repair(edit group, lost)` | Rebuilds all that it can, and fails with the exact list of whatever is left. |
| `plan_repair(lost)` | Lists the `reads`, `rebuilt` and `unrecoverable` sectors before you read any. Its `apply` can be reused for every group on a dead drive. |
| `repair_row(edit row, drive)` | Rebuilds a row's one lost sector, given only that row. |
| `update(edit group, target, contents)` | Changes one sector and at most four checks, or five on two drives. |

- The drives, rounded up to a power of two, times the rows can be at most 256. So 3 or 4 drives can
  have 64 rows, 5 to 8 can have 32, and 9 to 16 can have 16. Sectors can be any size up to 1 TiB.
- It has to be told what's lost. A sector that reads back wrong gives a wrong repair, so keep
  checksums if your drives might do that.
- An update's sectors have to reach the drives together. As with RAID 5, use a journal, or encode
  the group again after a power cut.

`stet build demo/main.stet -o tmp/demo && tmp/demo` draws a small group as it's broken and repaired.

## The format
Bytes are members of GF(256), modulo x^8 + x^4 + x^3 + x^2 + 1. The last drive holds parity, and the
last two sectors on the others hold the global checks. Let `j` be a sector's drive, and `k` be
`row * width + j`, where `width` is the number of drives rounded up to a power of two. Then each row
adds up to zero, and so do the whole group's `j × sector` and `j × k × sector`.

## Speed
On one core of a Xeon with AVX-512, 1 GiB of groups of 8 drives by 16 rows by 4 KiB is encoded or
repaired at about 10 GB/s, and an update takes under 4 µs. To time a layout, give its drives, rows,
sector size and number of groups:

    stet build bench/main.stet -o tmp/bench && tmp/bench 8 16 4096 2048

## What's proved, and what's tested
**Proved,** for every call that returns:
- A plan never gives up on anything when one drive and two other sectors are lost, and never on a
  row's only lost sector.
- A plan lists each lost sector as either rebuilt or unrecoverable, and lists no other as either.
  Applying it to a buffer of the right size fails exactly when it lists something as unrecoverable.
- `encode`, `repair`, `apply`, `repair_row` and `update` change nothing when they refuse an argument.

**Checked at run time:** `Code.new` verifies that the coefficients can solve every such loss. The
tests run that check on the tallest layout for each number of drives. Many indexes are also checked
as the code runs, so it isn't proved that no call panics.

**Only tested** is everything about the bytes themselves:
- Encoding satisfies the equations above, as a separate plain version works them out.
- A dead drive and two more sectors come back right: in every way on nine small layouts, and on
  samples of the rest.
- The unrecoverable list is the one that Gaussian elimination gives, a repair uses only the sectors
  that it lists, and it changes only those that it rebuilds: for every loss in small groups, and
  samples in larger ones.
- A row with one loss is repaired without the other rows, and an update gives the same bytes as
  encoding afresh.
