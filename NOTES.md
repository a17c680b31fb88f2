# Notes

## Open questions
- Is it all right that the pattern `Unrecoverable { sectors }` now needs a `..`? A heal's failure has
  to give the unchecked list, and programs that catch it have to go on building. Stet can't have both
  for a pattern that names every field. Rule 16 won, as it guards against wrong bytes, and the
  compiler points out each such pattern. Every other way of catching the failure still builds.

## Rules that always hold
1. If I lose one whole drive and any two other sectors of a group, I get every byte back.
2. A row that's missing one sector is repaired from that row alone, whatever happened to the others.
3. Updating a sector leaves the same bytes as encoding the group afresh.
4. The list of what's beyond recovery is exact. Every lost sector that isn't on it is rebuilt
   correctly, and nobody could work out one that's on it from what survives. For a partial repair,
   that goes for the lost sectors that I want.
5. A repair never changes a sector that it doesn't rebuild, and encoding never changes my data.
6. A layout is never used until its coefficients have been verified.
7. A call that's refused for a bad argument changes nothing.
8. No call on a `Code` or a `Plan` panics, which could leave my group half written.
9. My program can be released with the package as it comes, whichever calls it makes, and even if
   it says `must not panic`, keeps a `Code` or a `Plan` in a constant, or has claims that name calls
   that it never makes. It needn't test the size of a buffer that a call gives it.
10. Say that just one survivor is wrong, whatever is lost, or that nothing is lost and the wrong
    sectors are any two, or all on one drive. Then a scrub or a heal never blames or changes a good
    survivor, and the verdict is never clean unless the wrong sector is listed as unchecked.
11. If no row has lost more than one sector, and one survivor is wrong, a heal names it and gives me
    every byte back.
12. A scrub changes nothing, and neither does a heal of a damaged group.
13. Each sector that a plan rebuilds gets back the bytes that it lost, as long as the plan's reads
    are right, whatever the rest of the buffer holds.
14. A partial repair changes only sectors that are both lost and wanted.
15. Repairing and then encoding after a torn update changes no surviving data sector. A row's only
    lost sector comes back right if that row holds all of its share of the update, or none.
16. Whenever a heal rebuilds anything, whether it succeeds or fails, it tells me which survivors were
    unchecked.

## Other rules
- A "small layout" has at most 256 sectors, with the drives counted up to a power of two. That limit
  and the stored format are settled.
- A layout needs at least 2 drives, and at least one sector left for data.
- The lists of lost and wanted sectors may be in any order, and have repeats. The lists that come
  back are in the order of the buffer, without repeats.
- If the rows have lost more than two sectors beyond one each, no sector of a row that lost several
  is rebuilt. Those sectors are left as they were.
- A partial repair rebuilds a wanted sector whose row lost several, by reading every survivor. A plan
  has no list of sectors that it passed over. That's settled.
- A repair that needs the global checks reads every surviving sector of the group. It still takes a
  row's only lost sector from that row alone.
- Only a data sector can be updated. Other sectors, including checks, may be lost during an update,
  and are still lost after it.
- A heal of a damaged group doesn't even rebuild a row's only lost sector. A repair still does.
- A heal that fails with `Damaged` has rebuilt nothing, and gives no unchecked list. A scrub does.
- The text of an `Unrecoverable` names only the sectors beyond recovery, and not the unchecked ones.
- If both the list of lost sectors and the buffer's size are bad, a repair, a scrub and a heal all
  name the lost sector. If the lost and the wanted lists are both bad, so does a partial repair.
- `pack` takes exactly one group's worth of data, and doesn't pad it.
- `Layout.offset` and `Layout.end` panic for a position outside the group, as an index would. The
  calls on a `Code` fail with `BadArgument` instead.
