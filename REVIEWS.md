# Reviews

## 2027-01-08, at e4647cd (after `accumulate`)
**No bug found.**

### What I tried
- 60,000 random jobs, through a separate project that imports the package, against a new model in
  Python with its own encoder. They had every instruction, operation and form of address, sparse and
  empty masks, shared cells, NaNs, -0, subnormals and the integers' limits, at 1 to 67 lanes. Registers,
  memory, traps, usage, verdicts, differences, assessments and both reports all matched.
- Regriddings of 4 to 26 million floats into 1 to 40 million cells, at 1 to 4 million lanes, and beside
  500,000 other arrays. Each matched a plain loop exactly, and the slowest took 4.4 s.
- Single steps over a large memory, and short rows on a million lanes. Nothing was slow.
- Repeated lengths and none, and array names that are empty, look like `x2` or `a[1]`, or have control
  characters.
- A binary cut at every byte, doubled, and with each bit flipped. README.md's two whole examples.

### Gaps for the owner to decide
README.md or NOTES.md gives each of these, so none is a bug. I tried them, and each could hurt a user.
The first five give no warning.
1. **An answer in a scalar that isn't listed is never compared.** With x2 at -1 on 1 lane and 1 on 2,
   the report says "The results are the same".
2. **An index of 2^40 reaches the next array.** Accumulating 2.5 into `coarse[2^40]` added it to the
   array after `coarse`, and the survey agreed. Indexes of -9999 and -2^63 trap, as they should.
3. **A binary has no checksum.** One flipped bit turned the constant 273.15 into 136.575. Of the 680
   single flips in a regridding's binary, 237 read back as another program.
4. **Another Builder's label is taken for the local one with its number.** A jump to one skipped an
   instruction, and the program halted.
5. **With a relative limit over 1, another length can turn a failure into a pass.** With 1.5, the values
   -1 and 1 failed, and -1, 1 and 10 passed.
6. **A survey with no `max_steps` hangs** on a program that loops forever at one of its lengths.
7. **A length that's too large for memory stops the caller's program.** I tried 2^50 lanes.

Two accumulates into one cell in a loop's body can depend on the length, as README.md warns. The survey
flagged that, so it needs no decision.
