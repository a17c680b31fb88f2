# Notes

## Open questions
1. Should `update` be told which sectors are lost? It trusts the buffer, so updating a lost sector,
   or storing a check that was lost during an update, spoils a later repair with no error. It could
   take the list, refuse a lost target, and leave lost checks out of `update_positions`.
2. Should the package look for sectors that read back wrong? The spec only speaks of unreadable
   ones, so it doesn't, and a wrong survivor or a torn update gives a wrong repair with no error. It
   could offer a call that tests a group, and a repair could test any global check that it has to
   spare, though it would then have to read the whole group.

## Rules that always hold
1. If I lose one whole drive and any two other sectors of a group, I get every byte back.
2. A row that's missing one sector is repaired from that row alone, whatever happened to the others.
3. Updating a sector leaves the same bytes as encoding the group afresh.
4. The list of what's beyond recovery is exact. Every lost sector that isn't on it is rebuilt
   correctly, and nobody could work out one that's on it from what survives.
5. A repair never changes a sector that it doesn't rebuild, and encoding never changes my data.
6. A layout is never used until its coefficients have been verified.
7. A call that's refused for a bad argument changes nothing.
8. No call on a `Code` or a `Plan` panics, which could leave my group half written.
9. My program can be released with the package as it comes, whichever calls it makes, and even if
   it says `must not panic`. It needn't test the size of a buffer that a call gives it.

## Other rules
- A "small layout" has at most 256 sectors, with the drives counted up to a power of two. That limit
  and the stored format are settled.
- A layout needs at least 2 drives, and at least one sector left for data.
- The list of lost sectors may be in any order, and have repeats. The lists that come back are in
  the order of the buffer, without repeats.
- If the rows have lost more than two sectors beyond one each, no sector of a row that lost several
  is rebuilt. Those sectors are left as they were.
- A repair that needs the global checks reads every surviving sector of the group. It still takes a
  row's only lost sector from that row alone.
- Only a data sector can be updated. Other sectors, including checks, may be lost during an update,
  and are still lost after it.
- `pack` takes exactly one group's worth of data, and doesn't pad it.
- `Layout.offset` and `Layout.end` panic for a position outside the group, as an index would. The
  calls on a `Code` fail with `BadArgument` instead.
