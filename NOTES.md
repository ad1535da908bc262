# Notes

## Open questions about the spec
- **What is a "result"?** We take it to be how a run ends and, if it halts, what it leaves in memory.
  Registers and step counts differ from one length to the next even in a correct program, so they
  aren't results.
- **Do two runs that hit the same trap "really differ"** if one had stored more cells by then? We
  say no. A run that traps has no results, and the verdict is that the program always traps.
- **Does a difference in the last bit of a float count?** We say yes, since a climate run has to be
  reproducible. There is no tolerance.

## Rules that must always hold
1. A masked-off lane never reads, writes or faults.
2. A tentative load traps only on its first active lane, and otherwise reports exactly how many
   lanes it loaded.
3. A program is flagged as length-dependent only when two runs really differ.
4. A program is never said to agree at every length if a run differs, traps or doesn't finish.
5. An instruction that traps changes nothing.
6. A program that's saved as a binary reads back as the same program.
