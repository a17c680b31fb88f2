# sdcode

A sector-disk erasure code, as a Stet package. It survives a dead drive and any two unreadable
sectors elsewhere in a group, without giving up a second whole drive to parity.

    d d d P      Each column is a drive, and each row has one parity sector, P.
    d d d P      Each group of rows has two global checks, G.
    d G G P      On 8 drives by 16 rows, 86% of the space holds data, where RAID 6 has 75%.

Any one sector in every row, and any two more, can be rebuilt. They needn't be on the same drive.
Checks that are left over can find sectors that read back wrong, and heal them.

## Using it
Add it with `stet add DIR home/sdcode`, where DIR is this folder. Your first proof or release takes
up to a minute, as it proves part of the package again. You can keep a `Code` or a `Plan` in a
constant, and your claims can name calls that your program never makes.

Your program may say `must not panic`. It then has to show that a position of its own, or one in an
`Unrecoverable`, is in the group before it calls `offset` or `end`, as a test of `layout.has` does.
Those in a plan or a scrub, and those from `update_positions`, need no test.

```stet
import home/sdcode { Code, Position }

fn main() {
  code = Code.new(drives: 6, rows: 16, sector_size: 4096)
  var group = code.pack(List.filled(code.layout.data_size(), u8(7)))

  // An update reads and writes only the sectors in code.update_positions(target).
  target = Position { row: 3, drive: 1 }
  code.update(edit group, target, List.filled(4096, u8(9)))
  data = code.unpack(group)

  // Drive 1 dies, and two more sectors can't be read.
  lost = code.layout.drive_positions(1) + [Position { row: 3, drive: 4 }, Position { row: 9, drive: 0 }]
  for sector in lost { group[code.layout.offset(sector)..code.layout.end(sector)].fill(0) }

  code.repair(edit group, lost) catch sdcode.Unrecoverable(problem) {
    Console.print("{problem}")  // Every lost sector but problem.sectors has been rebuilt.
  }

  Console.print("intact: {code.unpack(group) == data}")
}
```

A group is one buffer of yours, with its sectors in order, row by row. You do the reading and writing.

| Call | What it does |
|-|-|
| `Code.new(drives, rows, sector_size)` | Verifies the coefficients for a layout. `code.layout` has its sizes, positions and offsets. |
| `encode(edit group)` | Fills in the checks, in place. `pack` and `unpack` copy data into and out of a group. |
| `repair(edit group, lost)` | Rebuilds all that it can, and fails with the exact list of whatever is left. |
| `plan_repair(lost)` | Lists the `reads`, `rebuilt` and `unrecoverable` sectors before you read any. Its `apply` can be reused for every group on a dead drive. |
| `plan_partial_repair(lost, wanted)` | Gives the same kind of plan, for just the lost sectors that you want. |
| `repair_row(edit row, drive)` | Rebuilds a row's one lost sector, given only that row. |
| `scrub(group, lost)` | Says whether the survivors are sound, and if it can tell, which are wrong. It changes nothing. |
| `heal(edit group, lost)` | Scrubs, and rebuilds the wrong sectors along with the lost ones. |
| `update(edit group, target, contents)` | Changes one sector and at most four checks, or five on two drives. |

- The drives, rounded up to a power of two, times the rows can be at most 256. So 3 or 4 drives can
  have 64 rows, 5 to 8 can have 32, and 9 to 16 can have 16. Sectors can be any size up to 1 TiB.
- It has to be told what's lost. Repairs, plans and updates trust every other sector, so one that
  reads back wrong gives a wrong repair. Use `heal` if your drives might do that, but not straight
  [after a power cut](#after-a-power-cut).
- It can't tell which drive is which, and [even a scrub](#scrubbing-and-healing) may not notice the
  wrong order. Label each drive, and check their order before you load a group.
- An update patches the checks by how the target changes, so repair a lost target first. A check
  that you couldn't read stays lost, so repair it before you store it. Otherwise the drives hold a
  wrong check that reads well, and a later repair gives wrong bytes.
- An update's sectors have to reach the drives together, so use a journal, as with RAID 5. With or
  without one, follow the rule for [after a power cut](#after-a-power-cut).

`stet build demo/main.stet -o tmp/demo && tmp/demo` draws a small group as it's broken, repaired,
scrubbed and healed.

## Reading while a drive is dead
```stet
import home/sdcode { Code, Position }

fn main() {
  code = Code.new(drives: 8, rows: 16, sector_size: 4096)
  stored = code.pack(List.filled(code.layout.data_size(), u8(7)))

  // Drive 1 is dead, and one of its sectors is wanted.
  wanted = Position { row: 3, drive: 1 }
  plan = code.plan_partial_repair(code.layout.drive_positions(1), [wanted])

  // The buffer is a whole group's, but only the plan's reads have to be loaded.
  var group = List.filled(code.layout.group_size(), u8(0))
  for sector in plan.reads {
    (start, end) = (code.layout.offset(sector), code.layout.end(sector))
    group[start..end].copy_from(stored[start..end])
  }

  plan.apply(edit group)
  Console.print("read {plan.reads.size} sectors, and got {group[code.layout.offset(wanted)]}")
}
```

The plan rebuilds the sectors that are both lost and wanted, data or checks, and changes no others.
- List every lost sector, wanted or not. One that you don't want is in none of the plan's lists and
  isn't a failure. It's still lost afterward, so don't store it.
- A wanted sector that isn't lost adds nothing to the plan, so read it yourself.
- A wanted sector that's the only one its row lost takes just the rest of that row.
- **A wanted sector whose row lost several takes every survivor of the group,** as in a whole
  repair, since only the global checks can give it back. The plan's `reads` tell you beforehand.
- A wanted sector that even those can't give back is listed as `unrecoverable`, and adds no reads.
  `apply` rebuilds the others, and then fails with that list.

## Scrubbing and healing
```stet
import home/sdcode { Code, Position }

fn main() {
  code = Code.new(drives: 6, rows: 16, sector_size: 4096)
  var group = code.pack(List.filled(code.layout.data_size(), u8(7)))

  // Drive 1 is dead, and another drive returns a flipped bit with no error.
  lost = code.layout.drive_positions(1)
  group[code.layout.offset(Position { row: 3, drive: 4 })] ^= 1

  found = code.scrub(group, lost)
  match found.verdict {
    :clean => Console.print("clean, with {found.unchecked.size} sectors unchecked")
    :located(wrong) => Console.print("wrong: {wrong}")
    :damaged => Console.print("damaged")
  }

  // A heal does its own scrub, and returns it. Store the lost sectors, and those that it located.
  unchecked = code.heal(edit group, lost).unchecked catch problem {
    Console.print("{problem}")
    sdcode.Unrecoverable(failure) = problem else return  // Nothing has changed.
    failure.unchecked  // Every lost sector but failure.sectors has been rebuilt.
  }

  if unchecked.is_empty() {
    Console.print("every survivor was checked")
  } else {
    Console.print("the rebuilt sectors are only right if these were: {unchecked}")
  }
}
```

An *explanation* is a set of survivors that would make the group clean if each were given different
contents. One sector counts, whatever is lost. When nothing is lost, so do two sectors in different
rows, and any number on one drive. One explanation has to cover every byte of the sectors.

| Verdict | What it means | What `heal` does |
|-|-|-|
| `:clean` | Some sound group has exactly these survivors. | Just what `repair` does, so it may fail with `Unrecoverable`. |
| `:located(wrong)` | The group isn't clean, and has exactly one explanation. | Rebuilds the wrong and the lost sectors, which leaves a sound group. |
| `:damaged` | It isn't clean, and has no explanation, or several. | Changes nothing, not even a lost sector, and fails with `Damaged`. |

With every verdict, `unchecked` lists the survivors that could be wrong, alone, and leave the group
clean. It's empty until the rows have lost two sectors beyond one each, and then it has every
survivor of each row that lost any. So with a drive and two other sectors lost, a scrub checks
nothing.

A heal gives that list whenever it rebuilds anything: in the scrub that it returns, or as the
`unchecked` of the `Unrecoverable` that it fails with. A repair checks no survivor, so the list in
its failure is always empty, and tells you nothing. A pattern for the failure has to name both
fields, or end in `..`, as `Unrecoverable { sectors, .. }` does.

**You can trust a verdict** if at most one survivor is wrong, or if nothing is lost and the wrong
sectors are any two, or all on one drive. Then no good sector is blamed or changed, and the verdict
isn't clean unless the wrong sector is listed as unchecked. One wrong sector is always healed if no
row has lost more than one, as when a drive is dead. Other such damage may only be reported, as two
wrong sectors in one row are.

**You can't trust it** if more is wrong, since some damage looks exactly like less damage. A verdict
of damaged always means that something is wrong, but the other two can mislead:
- With anything lost, two wrong sectors can pass for one wrong sector elsewhere, as a torn update
  beside a dead drive can. A heal then overwrites a good sector, and leaves a sound group with the
  wrong data. Three wrong sectors can do the same with nothing lost.
- Wrong sectors can also cancel out, and leave the group clean. That takes as few as four with
  nothing lost, three with a drive dead, and two with a drive and a sector lost.
- **A scrub can't check the order of your drives, so label each one, and check their order yourself.**
  On 4, 8 or 16 drives, reversing them or exchanging their halves leaves any group clean, with nothing
  unchecked, and `unpack` then gives scrambled data. A group with its rows reversed can be clean too,
  as can one of nothing but 0 or 255.
- Sound doesn't mean up to date. A group that missed a whole update is clean. Keep checksums or a
  journal if you need to tell.

## After a power cut
A power cut can tear an update, so that only some of its sectors are stored.

**Replay your journal, if you have one. Otherwise don't heal. Repair what's lost, and encode only
once that succeeds.** Do this for each group that an update may have been writing.

```stet
import home/sdcode { Code }

fn main() {
  code = Code.new(drives: 4, rows: 3, sector_size: 1)

  // This held 1 to 7. An update of the 1 to 9 was stored only in row 0, and then drive 1 died.
  var group: List<u8> = [9, 0, 3, 8, 4, 0, 6, 7, 7, 0, 236, 21]
  lost = code.layout.drive_positions(1)

  code.repair(edit group, lost) catch sdcode.Unrecoverable(problem) {
    return Console.print("{problem}")  // Encoding now would pass those sectors off as good data.
  }

  // Store the lost sectors afterward, and every check.
  code.encode(edit group)
  Console.print("{code.unpack(group).map(byte => Int(byte))}")
}
```

Encoding first would destroy a lost sector that the repair brings back. A heal can blame a good
sector for the tear, overwrite it and succeed, as it would here. On 8 drives, it usually does if a
drive is dead and the global checks weren't stored.

The rule changes no surviving data sector, so a target that survives keeps whatever reached it. A
row's only lost sector comes back right if that row holds all of its share of the update, or none.
A row's *share* is its sectors among the `update_positions`.

**Without a journal, a lost sector can still come back wrong,** with no warning, if its row holds
only part of its share, or lost several sectors. A heal happens to undo some of those tears, but the
bytes can't tell you which, so neither way is safe without a journal.

## The format
Bytes are members of GF(256), modulo x^8 + x^4 + x^3 + x^2 + 1. The last drive holds parity, and the
last two sectors on the others hold the global checks. Let `j` be a sector's drive, and `k` be
`row * width + j`, where `width` is the number of drives rounded up to a power of two. Then each row
adds up to zero, and so do the whole group's `j × sector` and `j × k × sector`.

## Speed
On one core of a Xeon with AVX-512, 1 GiB of groups of 8 drives by 16 rows by 4 KiB is encoded or
repaired at about 10 GB/s, and an update takes under 4 µs. Scrubbing such a group takes about 1.2
times as long as encoding it if it's clean, and healing a wrong sector about 7 times. On few drives
or tiny sectors, a clean scrub takes nearer twice as long as encoding. With nothing lost and exactly
two rows wrong, a scrub tries every pair of drives, which takes about a hundredth of a second on 128
of them. Planning and rebuilding one sector of a dead drive takes about as long as an update. To
time a layout, give its drives, rows, sector size and number of groups:

    stet build bench/main.stet -o tmp/bench && tmp/bench 8 16 4096 2048

## What's proved, and what's tested
**Proved,** for every layout, sector size and contents. A group is *sound* if it satisfies the
equations above, which core/format.stet states for the claims. core/verdicts.stet does the same for
the rules of a scrub.
- `Code.new` accepts exactly the layouts within the limits above that have two drives or more and
  room for data. A refusal names a limit that really is broken.
- The sectors fill the buffer row by row, and all of them hold data but the checks that the format
  names.
- `encode` and `pack` give a sound group. `encode` leaves the data alone, and `unpack` undoes `pack`.
- If a sound group loses one drive and any two other sectors, `repair` succeeds and every byte comes
  back, whatever the lost sectors were left holding.
- Whatever a sound group loses, a whole repair gives each lost sector its bytes back, or lists it as
  unrecoverable. `repair` and `apply` fail with that list whenever it isn't empty. Nobody could work
  out a listed sector: another sound group has the same survivors, and differs there.
- A partial repair does the same for the sectors that are both lost and wanted, and changes or lists
  no other lost ones. If no more than one drive and two other sectors are lost, it gives up on none.
- A repair sets a row's only lost sector to the XOR of the rest of that row, whatever the other rows
  hold.
- A repair changes only the sectors that it rebuilds, and gets them right as long as the plan's
  `reads` are right. Those are exactly the survivors of the rows that it repairs, or every survivor
  if one of those rows lost several sectors.
- Updating a sound group gives the same bytes as encoding it afresh. An update changes only the
  sectors in `update_positions`, at most five (six on two drives). Each of them comes out right if
  it and the target were right before, whatever the rest of the buffer holds.
- Repairing and then encoding changes no surviving data sector, however an update was torn. A data
  sector that's the only one its row lost comes back as it was before the update, or after it, if the
  rest of that row is all from that time.
- A scrub's verdict is the one in the table above, and its `unchecked` list is exact. It can't
  change the group, which it only borrows.
- A heal returns that scrub, or gives its `unchecked` list if it fails with `Unrecoverable`. It
  changes nothing in a damaged group, and treats a clean one as a repair does. If the scrub locates
  sectors, the heal succeeds, and changes only those and the lost ones. Whenever it succeeds, the
  group is sound.
- Say that just one survivor is wrong, or that nothing is lost and the wrong sectors are any two, or
  all on one drive. Then no good survivor is blamed or changed, and the verdict isn't clean unless
  the wrong sector is listed as unchecked.
- If just one survivor is wrong and no row has lost more than one sector, a heal names the wrong
  one, and every byte comes back.
- `encode`, `repair`, `apply`, `repair_row`, `update` and `heal` change nothing when they refuse an
  argument. Every `BadArgument` names a real fault in an argument, with the right sizes or position.
  If both of a partial repair's lists have one, it names the lost sector.
- `Code.new` verifies the coefficients before it uses them. That check passes for every layout, and
  passes only coefficients that a repair can use.
- No call panics, except `Layout.offset` and `Layout.end` for a position outside the group.

proved.stet has the spec's three promises, a partial repair, a heal and the rule for a power cut as
short programs of real calls, and the claims about layouts. The others are at the top of each
function, starting from sdcode.stet, and most of their lemmas are in core/proofs/.

**Where the proofs stop.** They're about the source, vector loops included, and not about the
machine code that's built from it. They don't cover speed or running out of memory, and they assume
the claims of Stet's standard library.

**Sound doesn't mean that the data is right.** Only a scrub or a heal looks for wrong survivors, and
they can miss some. If even one wrong survivor is in the `unchecked` list, a heal can rebuild lost
sectors from it with wrong bytes, which later scrubs call clean. So look at that list, whether the
heal succeeds or fails.

**Only tested:**
- The built vector code writes the format above, as a separate plain version works it out, both with
  AVX-512 (if the machine has it) and without. So do the ordinary tests' calls, which shows that
  core/format.stet has the right equations.
- The built vector code notices a flipped bit, and heals it.
- That two wrong sectors in different rows are always healed when nothing is lost. The proofs only
  say that their verdict follows the rule, and does no harm.
- The wording of each refusal.
- A separate program that adds the package can be released, with or without `must not panic`.
  test/readme.sh releases the examples above, test/importers.sh one that makes every call and uses
  its result, test/constants.sh those that keep a `Code` or a `Plan` in a `const`, and
  test/promises.sh one whose own claims rest on a repair and an update. test/claims.sh and
  test/named_calls.sh release those whose claims name calls that they don't make. The scripts in slow/
  release each call alone, and a claim about a heal, so run those by hand after you change a claim.

The tests also repeat much of what's proved, and compare the unrecoverable list, a scrub's answers and
the check of the coefficients with Gaussian elimination.
