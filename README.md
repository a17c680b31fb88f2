# sdcode

This Stet package protects data that's spread over several drives. It gets every byte back after you
lose one whole drive and any two other sectors, without giving up a second whole drive to parity. It
can also find sectors that read back wrong, and heal them.

    d d d P      Each column is a drive, and each row has one parity sector, P.
    d d d P      Each group of rows has two global checks, G.
    d G G P      On 8 drives by 16 rows, 86% of the space holds data, where RAID 6 has 75%.

A *group* is one buffer of yours, with its sectors in order, row by row. You read and write the
drives, and the package works on the buffer. It can rebuild any one sector in every row, and any two
more, whichever drives they're on.

## Storing and repairing a group
In your project, run `stet add DIR home/sdcode`, where DIR is this folder. Put this in src/main.stet,
and start it with `stet run src/main.stet`.

```stet
import home/sdcode { Code, Position }

fn main() {
  code = Code.new(drives: 6, rows: 16, sector_size: 4096)
  var group = code.pack(List.filled(code.layout.data_size(), u8(7)))

  // An update reads and writes only the sectors in code.update_positions(target).
  target = Position { row: 3, drive: 1 }
  code.update(edit group, target, List.filled(4096, u8(9)))
  data = code.unpack(group)

  // Drive 1 dies, and two more sectors can't be read.
  lost = code.layout.drive_positions(1) + [Position { row: 3, drive: 4 }, Position { row: 9, drive: 0 }]
  for sector in lost { group[code.layout.offset(sector)..code.layout.end(sector)].fill(0) }

  code.repair(edit group, lost) catch sdcode.Unrecoverable(problem) {
    Console.print("{problem}")  // Every lost sector but problem.sectors has been rebuilt.
  }

  Console.print("intact: {code.unpack(group) == data}")
}
```

It prints:

```text
intact: true
```

To watch a small group being broken and repaired, run
`stet build demo/main.stet -o tmp/demo && tmp/demo` in this folder.

| Call | What it does |
|-|-|
| `Code.new(drives, rows, sector_size)` | Makes the code for a layout. `code.layout` has its sizes, positions and offsets. |
| `encode(edit group)` | Fills in the checks. `pack` and `unpack` copy data into and out of a group. |
| `repair(edit group, lost)` | Rebuilds all that it can, and fails with `Unrecoverable` if any sectors are left. |
| `plan_repair(lost)` | Lists the `reads`, `rebuilt` and `unrecoverable` sectors before you read any. Its `apply` repairs any group that lost those sectors. |
| `plan_partial_repair(lost, wanted)` | Gives the same kind of plan, for just the lost sectors that you want. |
| `repair_row(edit row, drive)` | Rebuilds a row's one lost sector, given only that row. |
| `scrub(group, lost)` | Says whether any surviving sectors are wrong, and which, if it can tell. |
| `heal(edit group, lost)` | Scrubs, and rebuilds the wrong sectors along with the lost ones. |
| `update(edit group, target, contents)` | Changes one data sector and at most four checks, or five on two drives. |

## Limits
- A group needs at least two drives, and room for one data sector. The drives, rounded up to a power
  of two, times the rows can be at most 256, so 5 to 8 drives can have 32 rows. A sector can be up to
  1 TiB.
- You have to say what's lost. Repairs, plans and updates trust every other sector, so one that reads
  back wrong gives a wrong repair. Only a scrub or a heal looks for those.
- **Label each drive, and check their order before you load a group.** Even a scrub can't do that.
  On 4, 8 or 16 drives, reversing them or exchanging their halves leaves any group clean, with nothing
  unchecked, and `unpack` then gives scrambled data.
- Repair a lost target before you update it. A check that you couldn't read is still lost after the
  update, so repair it before you store it, or a later repair will give wrong bytes.
- An update's sectors have to reach the drives together, so use a journal, as with RAID 5.
- `layout.offset` and `layout.end` panic for a position outside the group. If your program says
  `must not panic`, test `layout.has` first for your own positions and those in an `Unrecoverable`.
  Those from a plan, a scrub or `update_positions` need no test.
- Your first proof or release takes up to a minute, as it proves part of the package again.

## Reading while a drive is dead
A partial repair rebuilds only the sectors that are both lost and wanted, and you only have to load
its plan's `reads`. [partial_repair.stet](importers/calls/partial_repair.stet) is an example.
- List every lost sector, wanted or not. One that you don't want is in none of the plan's lists, and
  is still lost afterward, so don't store it.
- A wanted sector that isn't lost adds nothing to the plan, so read it yourself.
- As in a whole repair, a row's only lost sector takes just the rest of that row. One whose row lost
  several takes **every survivor of the group,** or none if it's beyond recovery.

## Scrubbing and healing
A group is *sound* if it satisfies the equations of [the format](#the-format). An *explanation* is a
set of survivors that would make the group clean if each were given different contents. It can be any
one survivor. When nothing is lost, it can also be two in different rows, or any number on one drive.
One explanation has to cover every byte of the sectors.

| Verdict | What it means | What `heal` does |
|-|-|-|
| `:clean` | Some sound group has exactly these survivors. | It does what `repair` does, so it may fail with `Unrecoverable`. |
| `:located(wrong)` | The group isn't clean, and has exactly one explanation. | It rebuilds the wrong and the lost sectors, which you then store. |
| `:damaged` | It isn't clean, and has no explanation, or several. | It changes nothing, not even a lost sector, and fails with `Damaged`. |

A scrub's `unchecked` list has the survivors that could be wrong, alone, and leave the group clean.
It's empty until the rows have lost two sectors beyond one each. Then it has every survivor of each
row that lost any, so with a drive and two other sectors lost, a scrub checks nothing.

**Look at that list after every heal,** as [scrub_and_heal.stet](importers/calls/scrub_and_heal.stet)
does. If a sector on it is wrong, the heal can rebuild wrong bytes, which later scrubs call clean. The
list is in the heal's result, or in the `Unrecoverable` that it fails with. In a repair's failure it's
always empty, and tells you nothing. A pattern for the failure names both fields or ends in `..`, as
`Unrecoverable { sectors, .. }` does.

**You can trust a verdict** if at most one survivor is wrong, or if nothing is lost and the wrong
sectors are any two, or all on one drive. Then no good survivor is blamed or changed, and the
verdict isn't clean unless the wrong sector is listed as unchecked. One wrong sector is always
healed if no row has lost more than one. Other such damage, like two wrong sectors in one row, may
only be reported.

**If more is wrong,** a verdict of damaged is still true, but the other two can mislead you:
- With anything lost, two wrong sectors can pass for one wrong sector elsewhere, and with nothing lost
  three can. A heal then overwrites a good sector, and leaves a sound group with the wrong data.
- Wrong sectors can cancel out, and leave the group clean. That takes as few as four with nothing
  lost, three with a drive dead, and two with a drive and a sector lost.
- A group that missed a whole update is clean, so keep checksums or a journal if you need to tell. A
  group with its rows reversed can be clean too, as can one of nothing but 0 or 255.

## After a power cut
A power cut can tear an update, so that only some of its sectors are stored.

**Replay your journal, if you have one. Otherwise don't heal. Repair what's lost, and encode only
once that succeeds.** Do this for each group that an update may have been writing.

```stet
import home/sdcode { Code }

fn main() {
  code = Code.new(drives: 4, rows: 3, sector_size: 1)

  // This held 1 to 7. An update of the 1 to 9 was stored only in row 0, and then drive 1 died.
  var group: List<u8> = [9, 0, 3, 8, 4, 0, 6, 7, 7, 0, 236, 21]
  lost = code.layout.drive_positions(1)

  code.repair(edit group, lost) catch sdcode.Unrecoverable(problem) {
    return Console.print("{problem}")  // Encoding now would pass those sectors off as good data.
  }

  // Store the lost sectors afterward, and every check.
  code.encode(edit group)
  Console.print("{code.unpack(group).map(byte => Int(byte))}")
}
```

It prints:

```text
[9, 2, 3, 4, 5, 6, 7]
```

Encoding first would destroy a lost sector that the repair brings back. A heal can blame a good
sector for the tear, overwrite it and succeed, as it would here. On 8 drives, it usually does if a
drive is dead and the global checks weren't stored.

The rule changes no surviving data sector. A row's only lost sector comes back right if that row holds
all of its *share* of the update, or none. Its share is its sectors among the `update_positions`.

**Without a journal, a lost sector can still come back wrong,** with no warning, if its row holds
only part of its share, or lost several sectors. A heal happens to undo some of those tears, but the
bytes can't tell you which.

## The format
The format is fixed. Bytes are members of GF(256), modulo x^8 + x^4 + x^3 + x^2 + 1. The last drive
holds parity, and the last two sectors on the others hold the global checks. Let `j` be a sector's
drive, and `k` be `row * width + j`, where `width` is the number of drives rounded up to a power of
two. Then each row adds up to zero, and so do the whole group's `j × sector` and `j × k × sector`.

## Speed
On one core of a Xeon with AVX-512, groups of 8 drives by 16 rows by 4 KiB are encoded or repaired
at about 10 GB/s. An update takes under 4 µs, and so does planning and rebuilding one sector. A
clean scrub takes about 1.2 times as long as encoding, or nearer twice on few drives or tiny
sectors, and healing a wrong sector about 7 times. With nothing lost and exactly two rows wrong, a
scrub tries every pair of drives, which takes about 10 ms on 128 of them. To time a layout, give its
drives, rows, sector size and number of groups:

    stet build bench/main.stet -o tmp/bench && tmp/bench 8 16 4096 2048

## What's proved, and what's only tested
**These are proved,** for every layout, sector size and contents:
- `Code.new` accepts exactly the layouts within the limits. It verifies their coefficients before it
  uses them, and that check passes only coefficients that a repair can use.
- The sectors are laid out as the format says. `encode` and `pack` give a sound group, `encode` leaves
  the data alone, and `unpack` undoes `pack`.
- If a sound group loses one drive and any two other sectors, `repair` gives every byte back.
- Whatever a sound group loses, each lost sector gets its bytes back, or is listed as unrecoverable.
  The call fails if any is listed, and nobody could work those out from the survivors. A partial
  repair does the same for the wanted ones, and lists none if only a drive and two sectors are lost.
- A repair changes only the sectors that it rebuilds. Its plan reads just what's described above, and
  only those sectors have to be right. A row's only lost sector comes from that row alone.
- Updating a sound group gives the same bytes as encoding it afresh, and changes only the few sectors
  in `update_positions`. Each of those comes out right if it and the target were right before.
- The rule for a power cut changes no surviving data sector. A data sector that's its row's only loss
  comes back as it was before the update, or after it, if the rest of that row is all from that time.
- A scrub's verdict is the one in the table, and its `unchecked` list is exact. A heal acts as the
  table says, and gives that list. It changes only lost and located sectors, and leaves a sound group
  if it succeeds.
- The promises under "You can trust a verdict" hold.
- A refusal names a real fault in an argument, and changes nothing.
- No call panics, apart from `offset` and `end`.

The proofs are about the source, and not the machine code. They don't cover speed or running out of
memory, and they assume the claims of Stet's standard library.

**These are only tested:**
- The built vector code writes the format as a separate plain version does, with AVX-512 (if the
  machine has it) and without. It also notices a flipped bit, and heals it.
- The equations that the proofs use are those of the format above.
- Two wrong sectors in different rows are always healed when nothing is lost.
- Each refusal has the right wording.
- A program that adds the package can be released, even if it says `must not panic`, keeps a `Code` or
  a `Plan` in a constant, or has claims that name calls that it never makes.

## Changing the package
Run `stet prove --thorough` and `stet test --thorough --scripts`. If you change a claim or a contract,
read [RELEASING.md](RELEASING.md), and run the scripts in slow/ too.

| Where | What's there |
|-|-|
| sdcode.stet, core/ | The calls, with their claims at the top of each function. Most lemmas are in core/proofs/. |
| proved.stet | The main promises, as short programs of real calls. |
| unit_tests/, and .tests files | The tests in Stet, and the plain version that they compare with. |
| test/ | The scripts that build or release the programs in importers/, format_check/ and bench/. |
