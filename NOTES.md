# Notes

## Open questions about the spec
None.

## Rules that must always hold
1. A masked-off lane never reads, writes or faults.
2. A tentative load traps only on its first active lane, and otherwise reports exactly how many
   lanes it loaded.
3. A job is flagged as length-dependent exactly when two of its runs really differ in their results.
   A scalar that isn't listed, or that belongs to a run that didn't halt, never flags it.
4. A program is never said to agree at every length if a run differs, traps or doesn't finish.
5. An instruction that traps changes nothing.
6. A program that's saved as a binary reads back as the same program, in later versions too.
7. A listed scalar has the value that a machine of that length halts with, when it runs the job by
   itself.
8. The differences leave out no listed scalar that differs, and name none that doesn't.
9. An assessment never passes if a run trapped or didn't finish, or if any two runs are further apart
   in any cell than its tolerance allows.
10. A result is called outside only when two runs that halted really are too far apart in it.
11. With no tolerances, an assessment passes exactly when its survey agrees.
12. Accumulating gives each cell the bits that a scalar loop over the same elements would, at every
    length, even for floats.
13. When lanes accumulate into the same cell, each counts exactly once.
14. A program that imports the package can be released, whichever parts of it the program uses.
15. No run of a survey changes its job's memory, or another run's.

## Other rules that a user would notice
- Scalars that aren't arguments and all vectors start at 0, and all masks start with no active lane.
- Integers and addresses wrap at 64 bits. Division rounds toward zero, a shift uses the low six bits
  of its count, and a right shift keeps the sign.
- Dividing an integer by zero traps, and so does converting a NaN or a too-large float to an integer.
  Other float operations never trap, and all the NaNs that they make have the same bits.
- `min_float` and `max_float` give NaN if either side is NaN, and put -0 below 0.
- If several active lanes fault, the trap names the first. If a store's lanes share an address, the
  last one wins.
- A lane of an `accumulate` faults where a store's would, or else where its operation does. So a zero
  divisor is named before a later lane's bad address, but not before its own lane's.
- An `accumulate` changes no register, and counts in steps and lane usage as a store does. Its time
  keeps in step with the number of lanes, whatever the arrays' sizes and however many lanes share a cell.
- Copying or combining masks takes no time for the lanes beyond the last active one in the masks that
  it reads and overwrites. The next such instruction may pay for clearing the one that's overwritten.
- A tentative load with no active lane doesn't trap, and reports 0. One never stops early without a
  fault, as real processors may.
- Arrays are 2^40 cells apart, so an array has to be smaller than that, and an index that large can
  reach another array. There are addresses for 2^23 - 1 arrays, and adding another panics. Two arrays
  can't share a name.
- A run's results are its ending and, if it halts, its memory and the scalars that its job lists. A
  run that trapped or ran out of steps has no values for those scalars.
- A scalar or an array is marked as integers or floats. That decides how a report shows it, how an
  assessment orders and measures its values, and whether it can have limits. An assessment trusts the
  marking, and a survey's verdict ignores it.
- A scalar that's listed twice counts once, as it was first listed.
- Results are compared by their bits, so a NaN agrees with the same NaN, -0 differs from 0, and a
  difference in a float's last bit counts.
- Two traps differ if their instructions, their kinds or their addresses do. Runs with the same trap
  don't differ, whatever they had stored.
- The differences have an entry for each listed scalar in which a run that halted differs from the
  first that halted. These follow all those for endings and arrays, in the order of the runs, and
  within a run in the job's order. A report writes their values as it does an array's cells.
- The reasons to refuse a tolerance are tried in the order that README.md gives them, even if there
  are no runs. A limit of -0 counts as 0.
- An assessment compares all the runs that halted, together. In finding a cell's lowest and highest
  values, -0 is below 0, and NaNs are above infinity, ordered by their bits, unsigned. Each value comes
  with the length of the first halted run that has it.
- The spread of integers is exact. That of floats is infinite if either is infinite or NaN, or if the
  subtraction overflows, and no limits allow an infinite spread.
- An assessment has a finding for each result with a differing cell, whatever its outcome: arrays in
  memory's order, then scalars in the job's. An ignored result has no cells outside.
- A finding's worst cell has the largest spread among those outside or, if none is, among those that
  differ. Ties go to the lowest index.
- An assessment's time keeps in step with the number of runs times the number of cells.
- A difference's or a finding's line has commas in its lengths and counts, as in 1,200, but not in its
  values, index or spread. The table of runs has them in its steps, but not in its lengths.
- A report rounds lane usage to one decimal, so 99.99% shows as 100.0%.
- A report shows each control character in an array's name as U+FFFD.
- A machine takes about 300 bytes for each lane, and its own copy of each writable array. No machine,
  run or copy of a job takes more memory for a read-only array's cells. Running out of memory stops the
  caller's program.
- A memory with a read-only array can't be a caller's `const`, since Stet's constants can't hold
  shared values. Its cells can be, and a function can add them.
- `max_steps` is optional, with no default limit, so a program that loops forever at one length hangs
  a survey that has none.
- A binary has no checksum, so a flipped bit in a constant or a register's number can read back as
  another program.
- A label from another Builder needn't be refused. It's taken for this Builder's label with the same
  number, and panics only if there's none.
- Lane usage counts the lanes that were active as each vector instruction began. A tentative load
  counts only those that it loaded, and an instruction that traps isn't counted, even as a step.
- A branch to a label that was never placed makes `finish` fail. These mistakes of a caller panic: a
  register above 31, no lanes, a negative `max_steps`, placing a label twice, using one scalar for
  two of a strip loop's index, size and count, and writing to one of those in the loop's body.
