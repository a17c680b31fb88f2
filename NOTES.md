# Notes

## Rules that always hold
1. If I lose one whole drive and any two other sectors of a group, I get every byte back.
2. A row that's missing one sector is repaired from that row alone, whatever happened to the others.
3. Updating a sector leaves the same bytes as encoding the group afresh.
4. Each lost sector gets its bytes back, or is listed as beyond recovery, and nobody could work out
   one that's listed from what survives. It only takes the plan's reads to be right, whatever the
   rest of the buffer holds. For a partial repair, this goes for the lost sectors that I want.
5. A call changes no more than it has to. A repair changes only the sectors that it rebuilds, which
   in a partial repair are both lost and wanted. Encoding never changes my data. A scrub, a heal of a
   damaged group and a call that's refused for a bad argument change nothing.
6. A layout is never used until its coefficients have been verified.
7. No call on a `Code` or a `Plan` panics, which could leave my group half written.
8. My program can be released with the package as it comes, whichever calls it makes, and even if
   it says `must not panic`, keeps a `Code` or a `Plan` in a constant, or has claims that name calls
   that it never makes. It needn't test the size of a buffer that a call gives it.
9. Say that just one survivor is wrong, whatever is lost, or that nothing is lost and the wrong
   sectors are any two, or all on one drive. Then a scrub or a heal never blames or changes a good
   survivor, and the verdict is never clean unless the wrong sector is listed as unchecked. If just
   one is wrong and no row has lost more than one sector, a heal names it and gives me every byte
   back.
10. Repairing and then encoding after a torn update changes no surviving data sector. A row's only
    lost sector comes back right if that row holds all of its share of the update, or none.
11. Whenever a heal rebuilds anything, whether it succeeds or fails, it tells me which survivors were
    unchecked.

## Other rules
- The lists of lost and wanted sectors may be in any order, and have repeats. The lists that come
  back are in the order of the buffer, without repeats.
- If the rows have lost more than two sectors beyond one each, no sector of a row that lost several
  is rebuilt.
- `pack` takes exactly one group's worth of data, and doesn't pad it.
- A heal that fails with `Damaged` gives no unchecked list.
- The text of an `Unrecoverable` names only the sectors beyond recovery, and not the unchecked ones.
- If several arguments are bad, the refusal names the first in this order:
  - for a repair, a scrub or a heal, a lost sector and then the buffer's size
  - for a partial repair, a lost sector and then a wanted one
  - for an update, the group's size, the size of the contents and then the target
  - for a row's repair, the row's size and then the drive
  - for a new code, the drives, too many rows, no room for data and then the sector size
