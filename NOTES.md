# Notes

## Open questions about the spec
- **What is a "result"?** We take it to be how a run ends and, if it halts, what it leaves in memory.
  Registers and step counts differ from one length to the next even in a correct program, so they
  aren't results. So a sum that depends on the length, and is left in a scalar, gets `:agrees`. The
  alternative is for a job to name the scalars that hold its results.
- **Do two runs that hit the same trap "really differ"** if one had stored more cells by then? We
  say no. A run that traps has no results, and the verdict is that the program always traps.
- **Does a difference in the last bit of a float count?** We say yes, since a climate run has to be
  reproducible. There is no tolerance.
- **Should a survey have to be given `max_steps`?** We say no, so a program that loops forever at
  one length hangs a survey that has none. Any default would cut some real runs short, so the
  alternative is to require the argument.
- **Should a label from another Builder be refused?** It's taken for this Builder's label with the
  same number, and panics only if there's none. Telling them apart needs a name from the caller for
  each Builder, or a grant to use random numbers.
- **Should a binary have a checksum?** It has none, so a flipped bit in a constant or a register's
  number can read back as another program. Adding one needs a second version of the format.

## Rules that must always hold
1. A masked-off lane never reads, writes or faults.
2. A tentative load traps only on its first active lane, and otherwise reports exactly how many
   lanes it loaded.
3. A program is flagged as length-dependent only when two runs really differ.
4. A program is never said to agree at every length if a run differs, traps or doesn't finish.
5. An instruction that traps changes nothing.
6. A program that's saved as a binary reads back as the same program, in later versions too.

## Other rules that a user would notice
- Scalars that aren't arguments and all vectors start at 0, and all masks start with no active lane.
- Integers and addresses wrap at 64 bits. Division rounds toward zero, a shift uses the low six bits
  of its count, and a right shift keeps the sign.
- Dividing an integer by zero traps, and so does converting a NaN or a too-large float to an integer.
  Other float operations never trap, and all the NaNs that they make have the same bits.
- If several active lanes fault, the trap names the first. If a store's lanes share an address, the
  last one wins.
- A tentative load with no active lane doesn't trap, and reports 0. One never stops early without a
  fault, as real processors may.
- Arrays are 2^40 cells apart, so an array has to be smaller than that, and an index that large can
  reach another array. There are addresses for 2^23 - 1 arrays, and adding another panics. Two arrays
  can't share a name.
- Results are compared by their bits, so a NaN agrees with the same NaN, and -0 differs from 0.
- Two traps differ if their instructions, their kinds or their addresses do.
- A report shows each control character in an array's name as U+FFFD.
- A machine takes about 300 bytes for each lane. Running out of memory stops the caller's program.
- There's no limit on steps unless the caller gives `max_steps`.
- Lane usage counts the lanes that were active as each vector instruction began. A tentative load
  counts only those that it loaded, and an instruction that traps isn't counted, even as a step.
- A branch to a label that was never placed makes `finish` fail. These mistakes of a caller panic: a
  register above 31, no lanes, a negative `max_steps`, placing a label twice, using one scalar for
  two of a strip loop's index, size and count, and writing to one of those in the loop's body.
