# Notes

## Open questions about the spec
None.

## Rules that must always hold
1. A masked-off lane never reads, writes or faults.
2. A tentative load traps only on its first active lane, and otherwise reports exactly how many
   lanes it loaded.
3. An instruction that traps changes nothing.
4. Accumulating gives each cell the bits that a scalar loop over the same elements would, at every
   length, even for floats. So lanes that share a cell each count exactly once.
5. Each run of a survey has the results that a machine of its length gets by itself, its listed
   scalars included. No run changes its job's memory, or another run's.
6. A job is flagged as length-dependent exactly when two of its runs really differ in their results,
   and its differences name just the results that do. A scalar that isn't listed, or that belongs to a
   run that didn't halt, never flags it.
7. A program is never said to agree at every length if a run differs, traps or doesn't finish.
8. An assessment never passes if a run trapped or didn't finish, or if any two runs are further apart
   in any cell than its tolerance allows.
9. A result is called outside only when two runs that halted really are too far apart in it.
10. With no tolerances, an assessment passes exactly when its survey agrees.
11. A program that's saved as a binary reads back as the same program, in later versions too.
12. A program that imports the package can be released, whichever parts of it the program uses.

## Other rules that a user would notice
### Building a program
- A branch to a label that was never placed makes `finish` fail. These mistakes of a caller panic: a
  register above 31, no lanes, a negative `max_steps`, placing a label twice, using one scalar for
  two of a strip loop's index, size and count, and writing to one of those in the loop's body.
- A label from another Builder needn't be refused. It's taken for this Builder's label with the same
  number, and panics only if there's none.
- A binary has no checksum, so a flipped bit in a constant or a register's number can read back as
  another program.

### Running it
- Scalars that aren't arguments and all vectors start at 0, and all masks start with no active lane.
- Integers and addresses wrap at 64 bits. Division rounds toward zero, a shift uses the low six bits
  of its count, and a right shift keeps the sign.
- Dividing an integer by zero traps, and so does converting a NaN or a too-large float to an integer.
  Other float operations never trap, and all the NaNs that they make have the same bits.
- `min_float` and `max_float` give NaN if either side is NaN, and put -0 below 0.
- A lane of an `accumulate` faults where a store's would, or else where its operation does. So a zero
  divisor is named before a later lane's bad address, but not before its own lane's.
- A tentative load with no active lane doesn't trap, and reports 0.
- An instruction that traps isn't counted in lane usage, or even as a step.
- Arrays are 2^40 cells apart, so an array has to be smaller than that, and an index that large can
  reach another array, with no trap. There are addresses for 2^23 - 1 arrays, and adding another panics.

### Comparing runs
- A scalar that's listed twice counts once, as it was first listed.
- Two traps differ if their instructions, their kinds or their addresses do. Runs with the same trap
  don't differ, whatever they had stored.
- The differences in scalars follow all those in endings and arrays. They're in the order of the runs,
  and within a run in the job's order.
- A limit of -0 counts as 0.
- In finding a cell's lowest and highest values, -0 is below 0, and NaNs are above infinity, ordered by
  their bits, unsigned. Each value comes with the length of the first halted run that has it.
- The spread of integers is exact. That of floats is infinite if either is infinite or NaN, or if the
  subtraction overflows.
- Findings are given whatever the outcome: arrays in memory's order, and then scalars in the job's. An
  ignored result has no cells outside, and a tie for the worst cell goes to the lowest index.

### Reports
- A difference's or a finding's line has commas in its lengths and counts, as in 1,200, but not in its
  values, index or spread. The table of runs has them in its steps, but not in its lengths.
- Lane usage is rounded to one decimal, so 99.99% shows as 100.0%.
- Each control character in an array's name shows as U+FFFD, except that a trap's row drops the
  direction marks U+061C, U+200E and U+200F.

### Time and memory
- An accumulate's time keeps in step with the number of lanes, whatever the arrays' sizes and however
  many lanes share a cell. An assessment's keeps in step with the number of runs times that of cells.
- After a mask is overwritten by copying or combining, the next such instruction may take time for the
  lanes that it had.
- Finding an array by its name takes constant time, unless many names were chosen to have one FNV hash.
- A machine takes about 300 bytes for each lane. Running out of memory, as with a length that's too
  large, stops the caller's program.
- A memory with a read-only array can't be a caller's `const`, since Stet's constants can't hold
  shared values. Its cells can be, and a function can add them.
