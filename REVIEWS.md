# Reviews

## 2027-01-09, at a8a4f58
One bug, which stops a release and harms no data. I found no wrong byte, list or verdict.

### Bug: a program that keeps its `Code` in a constant can't be released
In a new project (`stet new . tool empty`, then `stet add DIR home/sdcode`), run `stet release` on:

    import home/sdcode { Code }
    const code = Code.new(drives: 4, rows: 3, sector_size: 1)
    fn main() { Console.print("{code.pack([1, 2, 3, 4, 5, 6, 7]).size}") }

**The right answer** is a release that prints 12. NOTES.md's rule 9 says that my program can be
released with the package as it comes, whichever calls it makes. `Code`'s comment says to make it
once and use it for every group, and a constant is a natural way to do that for a fixed layout.

**What it did:** `stet build` works and the program prints 12, but `stet release` exits with 1:

    deps/home.sdcode/core/kernels.stet:54: not proved: the prover wasn't run on it, because it leads
    to an `every` or an `any` over a type whose values depend on this line, [...]
    release: FAILED: the claim at deps/home.sdcode/core/kernels.stet:54 isn't proved.

`stet prove` refuses it too, with `--thorough`. So does a release on 8 x 16 x 4096, with either
`must` line, or with a `Plan` in the constant. With `repair` and `heal` as well, it also names
solver.stet:29, survey.stet:15 and update.stet:21. The program is released if `code` is a local of
`main`, or if only its `Layout` is a constant.

### Gaps for the owner to decide
README.md or NOTES.md names each of these, and I saw each happen. The layout is 4 drives by 3 rows
of 1 byte, and the group began as `1 2 3 0 / 4 5 6 7 / 7 254 236 21`.
1. **A heal can overwrite good data after a torn update.** Updating (0,0) to 9 stores just that
   sector and its parity, and drive 1 dies: `9 0 3 8 / 4 0 6 7 / 7 0 236 21`. A heal blames the good
   (0,2) and succeeds, with `9 10 11 8` in row 0, where parity alone gives `9 2 3 8`. Of 240 ways to
   tear one of two updates and lose a drive, 22 healed to neither the old group nor the new one.
   Should a caller be able to have a heal refuse to blame a survivor while anything is lost?
2. **A heal can succeed with wrong bytes when just one survivor is wrong.** Drive 1, (0,0) and (0,2)
   are lost, and (1,0) reads 9. A heal returns clean, and leaves
   `22 232 254 0 / 9 8 6 7 / 7 254 236 21`, which later scrubs call clean. The only warning is its
   `unchecked` list, and README.md's example throws a heal's result away. Should a heal fail if it
   would rebuild from unchecked sectors?
3. **An update trusts what it reads.** If (0,0) reads 0 and is updated to 9, the next heal changes
   that 9 to 8. If (0,3) is lost and holds 99, and is stored after an update of (0,0) to 9, a repair
   of drive 1 gives 97 for (0,1), and not 2. Should an update take the list of what's lost?
4. **A partial repair may read more than the ticket allows** (NOTES.md's open question). With drive
   1 and (1,0) lost, wanting (1,1) reads all 8 survivors, and not just row 1's. The bytes are right.

Two small things, which break no rule. Under `must not panic`, the positions in an `Unrecoverable`
need a `layout.has` test before `offset`, though a plan's don't. And a caller can't put a `Scrub` or
a `Verdict` in a string.

### What I tried
- About 158,000 calls from a separate built program, with and without AVX-512, against a model that
  uses Gaussian elimination on README.md's equations. They covered every call on a group, all 1,021
  shapes, sectors of 1 to 699 bytes, unsorted lists with repeats, junk outside a plan's reads, and
  up to three wrong sectors or a wrong drive. Every byte, list and verdict agreed.
- The least and greatest Ints as layouts, positions and drives. Nothing panicked, and no refused
  call changed the group.
- One plan applied by 64 tasks, to groups at odd offsets inside larger buffers.
- Scrubs and heals of the widest and tallest layouts, with 1 MiB sectors and the damage in their last
  bytes (0.3 s a scrub at worst), and of a 4.8 GB group (3.3 s). The benchmark meets README.md's speeds.
- Releases of importers that keep a `Code` in a record, a `Frozen` or a constant, read through a
  port, or have their own claim about a partial repair.
