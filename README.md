# anywidth
A Stet package that emulates an invented vector processor, whose programs never know its register
length. You build a program by calls, and the package runs that one binary at several lengths. It
reports how busy the lanes were, and any results that depend on the length.

Add it to a program with `stet add PATH/TO/anywidth climate/anywidth`.

```stet
import climate/anywidth { Builder, Job, Memory, Strip, Survey, m, v, x }

fn main() {
  (cells, count, offset) = (x(0), x(1), x(2))
  strip = Strip { index: x(3), size: x(4), mask: m(0) }

  // Converts Celsius to kelvin. Each pass asks how many cells fit, and masks off the other lanes.
  var code = Builder.new()
  code.set_float(offset, 273.15)
  code.for_each_strip(strip, count, (edit body) => {
    body.load(v(0), strip.of(cells), strip.mask)
    body.broadcast(v(1), offset, strip.mask)
    body.vector(:add_float, v(0), v(0), v(1), strip.mask)
    body.store(v(0), strip.of(cells), strip.mask)
  })

  var memory = Memory.new()
  address = memory.add_floats("temperature", [0.0, 1.0, 12.5, 20.0, 31.0])
  job = Job { program: code.finish(), memory, arguments: [(cells, address), (count, 5)] }

  survey = Survey.run(job, [1, 3, 8], max_steps: 1_000_000)
  Console.print(anywidth.report(survey))
  if survey.verdict() is :agrees and survey.runs[0].memory.floats("temperature") is some(kelvin) {
    Console.print("{kelvin}")
  }
}
```
```text
lanes  steps  lanes used  ending
    1     49      100.0%  halted
    3     22       83.3%  halted
    8     13       62.5%  halted
The results are the same at each of these lengths.
[273.15, 274.15, 285.65, 293.15, 304.15]
```

demo/routines.stet has a stencil, a gather, a tentative scan and a sum that does depend on the
length. To see their reports, run `stet build demo/main.stet -o tmp/demo && tmp/demo`.

## The processor
It has 32 scalar registers `x(n)`, 32 vectors `v(n)` and 32 masks `m(n)`. A machine can have any
number of lanes, from 1 up. A scalar, a lane and a memory cell each hold a 64-bit word, which an
operation reads as an integer or, if its name ends in `_float`, as a double.

Memory is a set of named arrays, each writable or `:read_only`. An address counts cells, and the
addresses around an array are unmapped.

| Builder's calls | What they do |
|-|-|
| `set`, `set_float`, `scalar`, `scalar_constant`, `scalar_unary` | Compute on scalars |
| `load_scalar`, `store_scalar` | Move one cell |
| `label`, `place`, `branch`, `jump` | Branch. A program halts at its end |
| `fit` | Ask how many elements fit in a vector |
| `mask_first`, `mask_all`, `combine_masks`, `copy_mask`, `count_active` | Make masks, and count their lanes |
| `for_each_strip` | Loop over an array with `fit` and `mask_first` |
| `broadcast`, `sequence`, `vector`, `vector_unary` | Compute in the active lanes |
| `keep_where`, `keep_while` | Compare, and mask off the lanes that fail, or all from the first that does |
| `reduce` | Fold the active lanes into a scalar, in order |
| `load`, `store` | Move cells that are `:consecutive`, `:strided` or `:indexed` (a gather or a scatter) |
| `load_tentative` | Load up to the first fault, count the lanes loaded, and mask off the rest |

src/builder.stet describes each call, and src/word.stet lists the operations and conditions.
`encode` and `decode` convert a program to and from its binary.

To run at one length, call `Machine.new(job, lanes)` and then `run()`. `run(1)` takes a single step,
and `scalar`, `vector`, `mask`, `memory` and `usage` show the machine's state.

## Verdicts
| `survey.verdict()` | Meaning |
|-|-|
| `:agrees` | Every run halted, with the same bits in every cell |
| `:length_dependent` | Two runs ended differently, or halted with different memory. `survey.differences()` says where |
| `:always_traps` | Every run had the same fault at the same instruction |
| `:inconclusive` | None differ, but a run reached `max_steps`, or there weren't two different lengths |

A verdict is only about the input and the lengths that you tried. Each of `survey.runs` keeps its own
copy of memory, and its lane usage for every instruction.

## Speed
demo/bench.stet times the demo's routines on a grid of 1440 by 720 cells. On one Xeon core, the
stencil takes about 120 ms at 1 lane, 10 ms at 16 and 4 ms at 64.

## What's proved, and what's only tested
These are proved for every length, mask and state of the machine, for calls that return:
- **A masked-off lane never faults.** A vector instruction other than a tentative load traps exactly
  when one of its active lanes faults.
- **A masked-off lane never writes.** It keeps its value in every vector, and a vector instruction
  changes a cell only by storing an active lane's value at that lane's address.
- **A tentative load traps exactly when its first active lane faults.** Otherwise it loads the active
  lanes before the first fault and no others, and its count and its mask report just those.
- **An instruction that traps changes no register and no cell.**
- **A survey's verdict is `:length_dependent` exactly when two of its runs finished and differ.** It's
  `:agrees` exactly when they all halted with the same memory, at two lengths or more.

It's also proved that `decode` doesn't panic, whatever bytes it's given.

These are only tested:
- A masked-off lane is never read: its contents don't affect a result.
- The other values that instructions compute, which addresses are mapped or read-only, branches, and
  lane usage. Random programs are compared with a plain model after every step, at ten lengths.
- A survey starts each run from the same job, and its list of differences and its report are right.
- Builder adds the right instructions, and a binary reads back as the same program.

Some of the emulator's own indexes and counters are checked at run time.
