# anywidth
This Stet package helps you find out whether a grid routine will survive a change of computer. It
emulates an invented vector processor whose programs never know its register length. You build a
routine once, and the package runs it at several lengths, finds the results that depend on the length,
and says whether those are close enough.

These words are used throughout:
- A **vector** is a register that holds many numbers, and a **lane** is the place for one of them. A
  machine's **length** is how many lanes its vectors have. A **scalar** is a register with one number.
- A **mask** says which lanes an instruction works on. Those are *active*, and the rest are *masked
  off*.
- A **strip** is the part of an array that a loop handles in one pass, which is as many of its cells as
  fit in a vector. The last strip may be short, so the leftover lanes are masked off.
- A **job** is a program together with its input, which is its arrays and its starting scalars.
- A **survey** runs one job once at each of several lengths, and compares the runs bit for bit. A run
  *halts* at the program's end, *traps* at a fault such as a bad address, or runs out of steps.
- An **assessment** judges a survey by the *tolerances* that you give, which say how far each result
  may differ.

## Build a routine, survey it and assess it
Add the package to your program with `stet add PATH/TO/anywidth climate/anywidth`. This program
converts temperatures from Celsius to kelvin, and adds them up with a partial sum in each lane.

```stet
import climate/anywidth { Assessment, Builder, Job, Memory, Strip, Survey, Tolerance, m, v, x }

fn main() {
  (cells, count, offset, total) = (x(0), x(1), x(2), x(3))
  (values, offsets, sums) = (v(0), v(1), v(2))
  strip = Strip { index: x(4), size: x(5), mask: m(0) }

  // Build the routine. Each pass asks how many cells fit, and masks off the other lanes.
  var code = Builder.new()
  code.set_float(offset, 273.15)
  code.for_each_strip(strip, count, (edit body) => {
    body.load(values, strip.of(cells), strip.mask)
    body.broadcast(offsets, offset, strip.mask)
    body.vector(:add_float, values, values, offsets, strip.mask)
    body.store(values, strip.of(cells), strip.mask)
    body.vector(:add_float, sums, sums, values, strip.mask)
  })

  code.mask_all(m(1))
  code.reduce(:add_float, total, sums, m(1))

  // Give it its input, and say that `total` is one of its results.
  var memory = Memory.new()
  address = memory.add_floats("temperature", [2.0, 4.6, 5.8, 9.6, 21.1])
  job = Job {
    program: code.finish(),
    memory,
    arguments: [(cells, address), (count, 5)],
    result_scalars: [(total, :floats)],
  }

  // Survey it, and read the first run's results.
  survey = Survey.run(job, [1, 3, 8], max_steps: 1_000_000)
  Console.print(anywidth.report(survey))
  run = survey.runs[0]
  if run.memory.floats("temperature") is some(kelvin) and run.scalars.get(total) is some(bits) {
    Console.print("\n{kelvin} add up to {anywidth.float_from_word(bits)}\n")
  }

  // Assess it. The total may differ by rounding, and the temperatures have to match exactly.
  assessment = Assessment.of(survey, [Tolerance.limit(:scalar(total), relative: 1e-12)])
  Console.print(anywidth.report_assessment(assessment))
}
```
```text
lanes  steps  lanes used  ending
    1     56      100.0%  halted
    3     26       84.8%  halted
    8     16       68.8%  halted
The results DEPEND ON THE LENGTH.
  1 against 3 lanes: x3 is 1408.85 against 1408.8500000000001

[275.15, 277.75, 278.95, 282.75, 294.25] add up to 1408.85

lanes  steps  lanes used  ending
    1     56      100.0%  halted
    3     26       84.8%  halted
    8     16       68.8%  halted
The results are within tolerance at each of these lengths.
  within: x3 is 1408.85 at 1 lane and 1408.8500000000001 at 3 lanes, 2.2737367544323206e-13 apart
```

The partial sums round differently at 3 lanes, so the survey flags the total. The assessment passes,
because that difference is within the total's tolerance.

demo/routines.stet has a stencil, a gather, a tentative scan and another such sum. To see their
reports, run `stet build demo/main.stet -o tmp/demo && tmp/demo`.

## The processor
The processor has 32 scalars `x(n)`, 32 vectors `v(n)` and 32 masks `m(n)`. A machine can have any
number of lanes, from 1 up. A scalar, a lane and a memory cell each hold a 64-bit word, which an
operation reads as an integer or, if its name ends in `_float`, as a double.

Memory is a set of named arrays, each writable or `:read_only`. An address counts cells, and the
addresses around an array are unmapped. `memory.ints(name)` and `memory.floats(name)` copy an array's
cells out. `memory.named(name)` lends the array itself, with its `name`, `format`, `access()` and
`cells()`.

| Builder's calls | What they do |
|-|-|
| `set`, `set_float`, `scalar`, `scalar_constant`, `scalar_unary` | Compute on scalars |
| `load_scalar`, `store_scalar` | Move one cell |
| `label`, `place`, `branch`, `jump` | Branch. A program halts at its end |
| `fit` | Ask how many elements fit in a vector |
| `mask_first`, `mask_all`, `combine_masks`, `copy_mask`, `count_active` | Make masks, and count their lanes |
| `for_each_strip` | Loop over an array with `fit` and `mask_first` |
| `broadcast`, `sequence`, `vector`, `vector_unary` | Compute in the active lanes |
| `keep_where`, `keep_while` | Compare, and mask off the lanes that fail, or all from the first that does |
| `reduce` | Fold the active lanes into a scalar, in order |
| `load`, `store` | Move cells that are `:consecutive`, `:strided` or `:indexed` (a gather or a scatter) |
| `load_tentative` | Load up to the first fault, count the lanes loaded, and mask off the rest |
| `accumulate` | Fold each active lane into its cell, in order, so that lanes can share a cell |

src/builder.stet describes each call, and src/word.stet lists the operations and conditions.
`encode` and `decode` convert a program to and from its binary.

To run at one length, call `Machine.new(job, lanes)` and then `run()`. `run(1)` takes a single step,
and `scalar`, `vector`, `mask`, `memory` and `usage` show the machine's state.

### Regridding
Regridding adds many fine cells into one coarse cell. A gather, an add and a scatter would lose mass,
since only the last lane to store to a cell counts. `accumulate` takes any operation that `reduce`
does, and then what `store` takes. Its active lanes take turns from the lowest, and each replaces its
cell with "cell op lane's value". So a cell gets a scalar loop's bits at every length, even for floats.

```stet
import climate/anywidth { Builder, Job, Memory, Strip, Survey, m, v, x }

fn main() {
  (fine, targets, coarse, count) = (x(0), x(1), x(2), x(3))
  strip = Strip { index: x(4), size: x(5), mask: m(0) }

  // coarse[targets[n]] += fine[n]
  var code = Builder.new()
  code.for_each_strip(strip, count, (edit body) => {
    body.load(v(0), strip.of(fine), strip.mask)
    body.load(v(1), strip.of(targets), strip.mask)
    body.accumulate(:add_float, v(0), :indexed(coarse, v(1)), strip.mask)
  })

  var job = Job { program: code.finish(), memory: Memory.new() }
  job.arguments = [
    (fine, job.memory.add_floats("fine", List.filled(1000, 1.0), :read_only)),
    (targets, job.memory.add_ints("targets", List.filled_by(1000, cell => cell / 4), :read_only)),
    (coarse, job.memory.add_floats("coarse", List.filled(250, 0.0))),
    (count, 1000),
  ]

  for run in Survey.run(job, [1, 4], max_steps: 1_000_000).runs {
    if run.memory.floats("coarse") is some(masses) { Console.print("{run.lanes}: {masses.sum()}") }
  }
}
```
```text
1: 1000
4: 1000
```

A loop can still depend on the length if its body has another instruction that reads or writes the
cells that it accumulates into, since each instruction finishes a whole strip before the next begins.

## Surveys
A run's results are how it ended and, if it halted, its arrays and the scalars that the job lists in
`result_scalars`. **No other register is compared,** so an answer that's neither listed nor stored isn't
checked. Results are compared by their bits, so a NaN agrees with the same NaN, and -0 differs from 0.

| `survey.verdict()` | Meaning |
|-|-|
| `:agrees` | Every run halted, with the same bits in every cell and listed scalar |
| `:length_dependent` | Two runs ended differently, or halted with different memory or listed scalars. `survey.differences()` says where |
| `:always_traps` | Every run had the same fault at the same instruction |
| `:inconclusive` | None differ, but a run reached `max_steps`, or there weren't two different lengths |

A verdict is only about the input and the lengths that you tried. **Give a `max_steps`,** since there's
no limit by default, and a program that loops forever at one length would hang the survey.

Each of `survey.runs` keeps its memory, its lane usage for every instruction and, if it halted, its
listed `scalars`. A run has its own copy of each writable array, but all of them share the job's
read-only ones, so **add a large input grid as `:read_only`.**

## Assessments
A verdict goes by bits, so it flags rounding and work arrays too. `Assessment.of(survey, tolerances)`
says whether a routine is close enough, and doesn't run the job again. Each tolerance names one result,
as `:array(name)` or `:scalar(register)`:
- `Tolerance.ignore` lets the result differ by any amount.
- `Tolerance.limit` gives a result of floats an `absolute` and a `relative` limit, which are both 0 by
  default.
- **A result with no tolerance has to match bit for bit.**

The runs that halted are compared all together. A cell's spread is its highest value minus its lowest.
A cell that differs is within its limits if its spread is finite, and at most `absolute` + `relative` ×
the larger magnitude of those two values.

A cell has one allowance for all the runs, which grows with its largest value. So **adding a length can
turn a failure into a pass.** That happens with a relative limit over 1: with `relative: 1.5`, -1 and 1
are outside, but -1, 1 and 10 are within. Rounding can do it under 1 too, when a spread is at the very
edge of its limit.

A word's bits can't tell what it is, so a report and an assessment trust how a result is marked. A
scalar is listed as `:ints` or `:floats`, and an array comes from `add_ints` or `add_floats`. **An
integer that's marked as a float passes almost any absolute limit,** since its bits read as a tiny
float. Counts of 1,000 and 250 are then 3.705e-321 apart, and pass `absolute: 1e-12`. If you mark a
count as an integer, such a limit is refused.

| `assessment.outcome` | Meaning |
|-|-|
| `:passed` | Every run halted, and no cell is outside its tolerance |
| `:failed` | A run trapped, or a cell is outside its tolerance |
| `:inconclusive` | Nothing failed, but a run reached `max_steps`, or there weren't two different lengths |

`assessment.findings` has an entry for each result that differs:

| A finding's field | What it holds |
|-|-|
| `subject` | `:array(name)` or `:scalar(register)`. A scalar counts as one cell |
| `standing` | `:ignored`, `:within`, or `:outside` if any cell is |
| `cells_differing`, `cells_outside` | How many cells differ, and how many of those are outside |
| `worst` | The cell with the largest spread among those outside or, if none is, among those that differ. It has an `index`, a `format`, a `spread()`, and a `lowest` and a `highest` value, each with its `bits` and its run's `lanes` |

`Assessment.of` fails with a `BadTolerance` if a tolerance names no result of the job, names one again,
gives limits to integers, or has a negative, infinite or NaN limit. The failure has the first such
`tolerance`, its position `at`, and the first `reason` in that list that applies.

## Speed
demo/bench.stet times the demo's routines on a grid of 1440 by 720 cells. On one Xeon core, the
stencil takes about 120 ms at 1 lane, 10 ms at 16 and 4 ms at 64. Assessing five runs of that grid
takes about 40 ms if every cell differs.

## What's proved
It's proved that `decode` never panics, whatever its bytes, and that an instruction never does unless
a 64-bit usage counter overflows. Both assume that memory doesn't run out. The other proofs are about
calls that return, and all of them take the first row of the next section's table for granted.

**For every instruction,** length, mask and state of the machine:
- **A masked-off lane never reads.** A vector instruction's results, trap and lane usage don't depend on
  what such lanes hold, or on any cell that no active lane points to, even if it's unmapped. That's
  about what a program can see, and not about which bytes the emulator itself touches.
- **A masked-off lane never writes.** It keeps its value in every vector, and a vector instruction
  changes a cell only by storing or accumulating an active lane's value at that lane's address.
- **A masked-off lane never faults.** A vector instruction other than a tentative load traps exactly
  when one of its active lanes faults, and the trap names the first.
- **A tentative load traps exactly when its first active lane faults.** Otherwise it loads just the
  active lanes before the first fault, and its count and its mask report those.
- **An instruction that traps changes no register and no cell.**
- **One `accumulate` that doesn't trap gives each cell the bits that a scalar loop would.** Lanes that
  share a cell each count exactly once, from the lowest up, and no register changes.
- Each active lane computes and compares as a scalar instruction would, a reduction goes in order, and
  a store's last active lane at an address wins.
- `fit`, `mask_first` and `mask_all` use the machine's whole length, and masks are combined and
  counted lane by lane. An instruction with no mask traps exactly when it faults, and changes no
  register or cell but the one that it names.
- An instruction adds to its usage the lanes that were active, or those that a tentative load loaded.
- `run(1)` carries out the next instruction, passes on its fault and follows its branch.

**For every survey** of any job, at any lengths and with any `max_steps`:
- **There's one run for each length, in order,** with the ending, memory and usage that a `Machine` of
  that length gives by itself. If it halted, it has just the listed scalars, with that machine's values,
  and otherwise it has none. A machine starts with the job's program, memory and arguments, keeps its
  length, and is out of steps only after exactly `max_steps`.
- **The verdict is `:length_dependent` exactly when the job finishes differently at two of those
  lengths.** It's `:agrees` exactly when all the runs halted with the same memory and listed scalars,
  and `:always_traps` exactly when they all had the same trap, in each case at two lengths or more.
- Each of `differences()` is real, with an array's first cell and count right, and none is left out.
  Endings are compared with the first run that halted or trapped, and arrays and listed scalars with
  the first that halted.

**For every assessment** of any survey, with any tolerances:
- **It passes only if every run halted, and every cell is close enough.** Such a cell has the same bits
  in all the runs, or is ignored, or has a lowest and a highest value that are within its limits.
- **A result is called outside only when two runs that halted are too far apart in it.** Every result
  that differs has a finding, whose two values differ, and are what runs of those lengths halted with.
- **With no tolerances, it passes exactly when the survey agrees.**
- It fails exactly when a run trapped or a result is outside. Otherwise it passes exactly when every
  run halted, at two lengths or more.
- A list is refused exactly when it has a bad tolerance, even if the survey has no runs. The failure
  gives the first bad one, and the first reason that applies to it.

**For every memory and program:**
- A new memory has nothing mapped. Adding an array maps just its cells, with the access that you gave
  it, and fails exactly when its name is taken. `ints` and `floats` return all of the named array.
- **A program's binary reads back as the same program.**

## What's only tested
The tests use examples, and compare random programs and assessments with slow, plain models.

| Part | What's only tested |
|-|-|
| Arithmetic | Each operation and condition in src/word.stet is right, as is converting a float to and from a word. `x`, `v`, `m` and the other small functions in anywidth.stet pass on what they're given. |
| Builder | Each call adds the right instructions, and branches go to their labels. A strip loop visits each element once, or else refuses its body, though the test's bodies don't branch. |
| Machines | A longer run does what its single steps do, and a whole strip loop of accumulates matches a scalar loop. The totals and shares of lane usage are right. `vector`, `mask` and `memory` show the state that the proofs are about. |
| Surveys | The differences come in order and once each, and the report is right. |
| Tolerances | `limit` and `ignore` make the tolerance that you asked for. `add_ints` and `add_floats` mark their arrays as they should. |
| Findings | Their order, their counts and the report are right, each comes once, and each rightly says ignored or within. So are the worst cell, its lowest and highest values, its spread and the first run to have each value. Even with rounding, no two values are further apart than those. |
| Binaries | One that was saved earlier keeps its meaning, by the hand-written bytes in tests/format.tests. A damaged one is refused, unless it's exactly another program's. |
| Time | It keeps in step with a job's size, up to 100,000 arrays, cells or instructions, 50,000 runs, and a million lanes or cells in an accumulate. On a million lanes, no instruction takes time for those beyond its masks' last active one. |
| Memory use | Read-only arrays aren't copied, in random jobs and for a grid of 100 MB at 64 lengths. |
| Mistakes | A caller's mistakes, which NOTES.md lists, are checked on every call, and panic. Using a label with another Builder isn't checked. Some of the emulator's own indexes and counters are checked at run time too. |
| Releases | A caller's `stet release` proves again the claims that it depends on, with no extra step. `stet test --scripts` releases four callers, including both examples above and one whose claims rely on each part of the package. |
