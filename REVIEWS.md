# Reviews

## 2027-01-08, at e4647cd (after `accumulate`)
**No bug found.**

### What I tried
- 60,000 random jobs, through a separate project that imports the package, against a new model in
  Python with its own encoder. They had every instruction, operation and form of address, sparse and
  empty masks, shared cells, NaNs, -0, subnormals and the integers' limits, at 1 to 67 lanes. Registers,
  memory, traps, usage, verdicts, differences, assessments and both reports all matched.
- Regriddings of 4 to 26 million floats into 1 to 40 million cells, at 1 to 4 million lanes, and beside
  500,000 other arrays. Each matched a plain loop exactly, and the slowest took 4.4 s.
- Single steps over a large memory, and short rows on a million lanes. Nothing was slow.
- Repeated lengths and none, and array names that are empty, look like `x2` or `a[1]`, or have control
  characters.
- A binary cut at every byte, doubled, and with each bit flipped. README.md's two whole examples.

### Gaps for the owner to decide
README.md or NOTES.md gives each of these, so none is a bug. I tried them, and each could hurt a user.
The first five give no warning.
1. **An answer in a scalar that isn't listed is never compared.** With x2 at -1 on 1 lane and 1 on 2,
   the report says "The results are the same".
2. **An index of 2^40 reaches the next array.** Accumulating 2.5 into `coarse[2^40]` added it to the
   array after `coarse`, and the survey agreed. Indexes of -9999 and -2^63 trap, as they should.
3. **A binary has no checksum.** One flipped bit turned the constant 273.15 into 136.575. Of the 680
   single flips in a regridding's binary, 237 read back as another program.
4. **Another Builder's label is taken for the local one with its number.** A jump to one skipped an
   instruction, and the program halted.
5. **With a relative limit over 1, another length can turn a failure into a pass.** With 1.5, the values
   -1 and 1 failed, and -1, 1 and 10 passed.
6. **A survey with no `max_steps` hangs** on a program that loops forever at one of its lengths.
7. **A length that's too large for memory stops the caller's program.** I tried 2^50 lanes.

Two accumulates into one cell in a loop's body can depend on the length, as README.md warns. The survey
flagged that, so it needs no decision.

## 2027-01-08, at 282fcc7 (a second look, where the first didn't)
**One bug found.** It stops a caller from shipping. I found no wrong answer from the emulator.

### Bug: a program that runs a survey can't be released
- **Input.** Make a project with `stet new app tool`. In it, run
  `stet add PATH/TO/anywidth climate/anywidth`, as README.md says. Empty src/ and test/, put README.md's
  first example in src/main.stet, unchanged, and run `stet release`.
- **The right answer** is a released program in out/. SPEC.md asks for "a package that other programs
  import", and a release is the only build that's meant for shipping. The example has no claim or `must`
  line of its own.
- **What it did.** After about a minute it exited with 1, and built nothing:
  ```text
  release: FAILED: 2 claims aren't proved (deps/climate.anywidth/src/lanewise.stet:167, deps/climate.anywidth/src/survey.stet:32).
  ```
  So did `stet release --thorough --fresh`, and a second, larger caller that runs surveys. The caller's
  `stet prove` says NOT READY, for the same two claims.
- **What does work.** The example's `stet run` and `stet build` pass, and so does `stet prove deps`,
  though the release still fails after it. The package's own `stet release` passes, and its gate did, so
  neither shows this. A small caller that uses only `Machine` is released.
- It's older than `accumulate`. With the package at dbb14f5, the release fails on survey.stet:32 alone.

### What I tried
- 100 whole routines with known answers, each at 18 lengths from 1 to 1,000: a sparse matrix product,
  lanes that each loop their own number of times, a backward tentative scan, and nested strip loops.
  Each run was also paused, copied and resumed, and given exactly enough steps and one too few.
- Every operation and condition on 32 awkward words, with signaling and negative NaNs. These and the
  routines gave the same output in plain, `--dev`, `--no-avx512` and JavaScript builds.
- 200,000 assessments at the edge of their limits, with ties, from subnormals to 1e308, against Python.
  The outcomes, worst values and lengths all matched, and each float in a report read back exactly.
- The limit of 2^23 - 1 arrays (9 s) and one more, which panics. A program of 8 million instructions (1 s).
- Each character below U+2100 in an array's name, in a trap, a difference and a finding. A trap's row
  drops U+061C, U+200E and U+200F, where the other lines show U+FFFD. That's cosmetic.
- Strip loops whose bodies fail, jump out and back, load tentatively, or share a mask with an inner loop.
  `finish` refused the first, and a survey at 1, 2, 4 and 8 lanes flagged each of the others.
- The demo and its benchmark.

### More gaps for the owner to decide
None is a bug, since each follows a rule that the owner gave or README.md states, or is fair as it is.
1. **An integer that's marked as a float passes almost any absolute limit, with no warning.** A count was
   1,000 at 1 lane and 250 at 4. Listed as `:floats`, or stored in an array of floats, it passed with
   `absolute: 1e-12`, as "3.705e-321 apart". Listed as `:ints`, that limit is refused. Yet README.md and
   NOTES.md still say that the choice affects only how a report shows a scalar.
2. **Each run copies the read-only arrays too.** A survey of one read-only grid of 100 MB took 0.5 GB at 4
   lengths and 6 GB at 64. So a grid of a few GB can run out of memory, and stop the caller's program.
3. **Rounding can turn a failure into a pass with a relative limit under 1 too,** though README.md warns
   only of those over 1. With `absolute: 12.995442111531826` and `relative: 0.9`, the values
   9.212405648949533 and -37.83036462582294 failed, and passed once -37.830364625822945 was added. I saw
   it only within rounding of the limit.
4. **`copy_mask` takes time for the whole register, however few lanes are active.** 100,000 rows of 10
   cells took 0.02 s at 1,024 lanes and 15 s at a million. With no `copy_mask` or comparison, that was 0.1 s.
