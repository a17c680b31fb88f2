# Reviews

## 2027-01-09, at a8a4f58
One bug, which stops a release and harms no data. I found no wrong byte, list or verdict.

### Bug: a program that keeps its `Code` in a constant can't be released
In a new project (`stet new . tool empty`, then `stet add DIR home/sdcode`), run `stet release` on:

    import home/sdcode { Code }
    const code = Code.new(drives: 4, rows: 3, sector_size: 1)
    fn main() { Console.print("{code.pack([1, 2, 3, 4, 5, 6, 7]).size}") }

**The right answer** is a release that prints 12. NOTES.md's rule 9 says that my program can be
released with the package as it comes, whichever calls it makes. `Code`'s comment says to make it
once and use it for every group, and a constant is a natural way to do that for a fixed layout.

**What it did:** `stet build` works and the program prints 12, but `stet release` exits with 1:

    deps/home.sdcode/core/kernels.stet:54: not proved: the prover wasn't run on it, because it leads
    to an `every` or an `any` over a type whose values depend on this line, [...]
    release: FAILED: the claim at deps/home.sdcode/core/kernels.stet:54 isn't proved.

`stet prove` refuses it too, with `--thorough`. So does a release on 8 x 16 x 4096, with either
`must` line, or with a `Plan` in the constant. With `repair` and `heal` as well, it also names
solver.stet:29, survey.stet:15 and update.stet:21. The program is released if `code` is a local of
`main`, or if only its `Layout` is a constant.

### Gaps for the owner to decide
README.md or NOTES.md names each of these, and I saw each happen. The layout is 4 drives by 3 rows
of 1 byte, and the group began as `1 2 3 0 / 4 5 6 7 / 7 254 236 21`.
1. **A heal can overwrite good data after a torn update.** Updating (0,0) to 9 stores just that
   sector and its parity, and drive 1 dies: `9 0 3 8 / 4 0 6 7 / 7 0 236 21`. A heal blames the good
   (0,2) and succeeds, with `9 10 11 8` in row 0, where parity alone gives `9 2 3 8`. Of 240 ways to
   tear one of two updates and lose a drive, 22 healed to neither the old group nor the new one.
   Should a caller be able to have a heal refuse to blame a survivor while anything is lost?
2. **A heal can succeed with wrong bytes when just one survivor is wrong.** Drive 1, (0,0) and (0,2)
   are lost, and (1,0) reads 9. A heal returns clean, and leaves
   `22 232 254 0 / 9 8 6 7 / 7 254 236 21`, which later scrubs call clean. The only warning is its
   `unchecked` list, and README.md's example throws a heal's result away. Should a heal fail if it
   would rebuild from unchecked sectors?
3. **An update trusts what it reads.** If (0,0) reads 0 and is updated to 9, the next heal changes
   that 9 to 8. If (0,3) is lost and holds 99, and is stored after an update of (0,0) to 9, a repair
   of drive 1 gives 97 for (0,1), and not 2. Should an update take the list of what's lost?
4. **A partial repair may read more than the ticket allows** (NOTES.md's open question). With drive
   1 and (1,0) lost, wanting (1,1) reads all 8 survivors, and not just row 1's. The bytes are right.

Two small things, which break no rule. Under `must not panic`, the positions in an `Unrecoverable`
need a `layout.has` test before `offset`, though a plan's don't. And a caller can't put a `Scrub` or
a `Verdict` in a string.

### What I tried
- About 158,000 calls from a separate built program, with and without AVX-512, against a model that
  uses Gaussian elimination on README.md's equations. They covered every call on a group, all 1,021
  shapes, sectors of 1 to 699 bytes, unsorted lists with repeats, junk outside a plan's reads, and
  up to three wrong sectors or a wrong drive. Every byte, list and verdict agreed.
- The least and greatest Ints as layouts, positions and drives. Nothing panicked, and no refused
  call changed the group.
- One plan applied by 64 tasks, to groups at odd offsets inside larger buffers.
- Scrubs and heals of the widest and tallest layouts, with 1 MiB sectors and the damage in their last
  bytes (0.3 s a scrub at worst), and of a 4.8 GB group (3.3 s). The benchmark meets README.md's speeds.
- Releases of importers that keep a `Code` in a record, a `Frozen` or a constant, read through a
  port, or have their own claim about a partial repair.

## 2027-01-09, at d57b488
A second review, of what the first didn't try. One more bug, which also stops a release and harms no
data. I found no wrong byte, list or verdict, but gap 5 could lose data. The bug above is still there.

### Bug: a program whose claim names a scrub can't be released, unless it also runs one
In a new project, made as above, run `stet release` on:

    import home/sdcode { Code }
    fn store(code: Code, data: [u8]) -> List<u8> {
      claim if succeeds { code.scrub(result, []).verdict == :clean }
      code.pack(data)
    }
    fn main() {
      code = Code.new(drives: 4, rows: 3, sector_size: 1)
      group = store(code, [1, 2, 3, 4, 5, 6, 7])
      Console.print("{group.size}")
    }

**The right answer** is a release that prints 12, by NOTES.md's rule 9. The claim follows from two
things that README.md calls proved, and a scrub is the natural way for a caller to say "sound".

**What it did:** `stet build` works and the program prints 12, but `stet release` fails:

    src/main.stet:3: not proved: the prover wasn't run on it, because it assumes a claim that isn't
    confirmed

It doesn't say which claim. `stet prove --thorough` refuses it too, and running `stet prove deps`
first doesn't help. A type's claim that names a scrub fails in the same way. The same claim is proved
and released if `main` also calls `code.scrub`, and proved if the program is in this package's folder.

### More gaps for the owner to decide
README.md or NOTES.md allows each of these, and I saw each happen. The small group is the one above.

5. **Drives in the wrong order can scrub clean, whatever the data.** With its drives reversed, the
   group is `0 3 2 1 / 7 6 5 4 / 21 236 254 7`. A scrub says clean, with nothing unchecked, and
   `unpack` gives `0 3 2 7 6 5 21`. Update (0,0) to 9 and put the drives back in order, and the group
   is clean again, but holds `8 2 3 4 5 6 107`: two data sectors are lost. On 4, 8 and 16 drives, 100
   of 100 random groups of 4 KiB sectors were clean with the drives reversed, and again with their
   two halves exchanged, as two swapped cables would leave them. So were groups with their 16 rows
   reversed, and a group of nothing but 0xff. On 6 drives, neither order of drives was clean.
   README.md says only that wrong sectors "can also cancel out". As the format is settled, should it
   tell callers to label each drive, since a scrub can't confirm their order?
6. **On 8 drives, gap 1 is certain for an ordinary tear, and large sectors don't help.** I stored an
   update's target and its row's parity but not the global checks, and lost a third drive. On
   8 x 16 x 4096 with random bytes, 630 of 630 heals succeeded with neither the old group nor the new
   one, while a plain `repair` gave the new data every time. On 6 drives it was 180 of 300. Two
   exchanged sectors of a row beside a dead drive got a good sector blamed 168 times of 168. With
   drive 2 dead and row 0 reading `2 1 0 0`, a heal leaves `2 1 0 3`, where a repair gets the lost 3
   back. README.md says to use `heal` if drives might read back wrong. Should it say not to after a
   power cut?
7. **"Encode the group again after a power cut" can destroy a sector that was recoverable.** An update
   of (0,0) stores only its target, and (1,1) can't be read: `9 2 3 0 / 4 0 6 7 / 7 254 236 21`. A
   repair gives (1,1) its 5 back. After an `encode`, it gives 0, and succeeds. Should that advice say
   to repair first?
8. **A heal that fails can still write wrong bytes, with no warning.** Row 0 and (1,1) are lost, and
   (1,0) reads 9. A heal puts 8 in (1,1), and not 5, and fails with just row 0. A scrub would list
   (1,0) as unchecked, but the failure has no such list. Should it?

Two small things, which break no rule. A caller can't save a record that holds a `Position` by
`is Json` or `is Bytes`, so a list of bad sectors needs a type of its own. And under `must not panic`,
a `repair` or a `heal` that succeeds doesn't show that the caller's buffer has the group's size,
though `encode`, `apply`, `update`, `scrub` and `unpack` do.

### What I tried
- About 50 importers: with `must` lines about panics, termination, proofs and wiping, their own claims
  and tests, a `Code` in a shared type, plans in a map, results in constants, and groups from a file.
- A second package that wraps this one, released for Python, C, JavaScript and Wasm. I ran the last
  two. A program was released for aarch64 and WASI, and not run. This package's own `stet release`
  and `stet publish` pass.
- 48,000 steps in the life of an array, as JavaScript and again as Wasm, on 12 shapes with 4 sector
  sizes each. They mixed reads, updates (2,611 of a lost target), dead drives, bad sectors and heals,
  and loaded only the sectors that the package listed. Every read was right, and after each heal the
  drives held the data and met README.md's equations.
- Lists of a million positions (under 0.3 s), and 128 drives with each byte wrong on another pair
  (0.03 s).
- Not tried, as this machine lacks their tools: `stet verify`, and releases for macOS and Windows.
