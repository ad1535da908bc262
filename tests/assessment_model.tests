// Compares the assessments of random jobs with a slow, plain model, which shares none of their
// code.

import anywidth {
  Allowance, Assessment, Format, Job, Lanes, Outcome, Reading, Spread, Standing, Subject, Survey,
  Tolerance, float_from_word, word_from_float, x,
}
import random { Rng }
import ./helpers/generator { pick }
import ./helpers/scripted_jobs { Script, float_array, scripted_then }

// A random job halts at 1 to 4 lanes. At these two lengths it stores its results, and doesn't halt.
const traps_at = 5
const spins_at = 6

// A small float, whose differences are near the limits below, or else one of the oddest.
fn any_cell_value(edit rng: Rng, is_odd: Bool) -> Int {
  if not is_odd {
    return word_from_float(F64(rng.below(9) - 3) / pick(edit rng, [2.0, 10.0]))
  }

  numbers = [0.0, -0.0, 1.0, 5e-324, 1e308, -1e308, F64.infinity(), -F64.infinity(), F64.nan()]
  pick(edit rng, numbers.map(word_from_float) + [Int.max_value(), -1, -2])
}

fn any_script(edit rng: Rng, subject: Subject) -> Script {
  is_odd = rng.below(3) == 0
  size = if subject is :scalar(_) { 1 } else { rng.below(5) }
  usual = List.filled_by(size, _ => any_cell_value(edit rng, is_odd))
  words = List.filled_by(spins_at, at => {
    (
      Lanes(at + 1),
      usual.map(bits => if rng.below(3) == 0 { any_cell_value(edit rng, is_odd) } else { bits }),
    )
  })

  Script { subject, format: if rng.below(4) == 0 { :ints } else { :floats }, words }
}

fn any_allowance(edit rng: Rng, format: Format) -> Allowance {
  limits = [0.0, 0.1, 0.5, 1.0, 1.5, 2.0, 1e308]
  if format is :ints or rng.below(4) == 0 { return :ignored }
  :limits(pick(edit rng, limits), pick(edit rng, limits))
}

fn job_for(scripts: [Script]) -> Job {
  scripted_then(scripts, (edit code) => {
    code.scalar_constant(:subtract, x(30), x(31), traps_at)
    code.scalar(:divide, x(30), x(30), x(30))
    code.set(x(30), spins_at)
    spin = code.label()
    code.place(spin)
    code.branch(:equal, x(30), x(31), spin)
  })
}

data PlainCell { index: Int, lowest: Reading, highest: Reading, spread: Spread }

data PlainFinding {
  subject: Subject,
  standing: Standing,
  differing: Int,
  outside: Int,
  worst: PlainCell,
}

// Numbers the words in order, going by a float's sign and magnitude bits.
fn rank(bits: Int, format: Format) -> i128 {
  magnitude = bits & Int.max_value()
  if format is :ints { return bits }
  if magnitude > 0x7ff0_0000_0000_0000 { return u64.wrap(bits) }
  if bits < 0 { -1 - magnitude } else { magnitude }
}

fn plain_cell(script: Script, halted: [Lanes], index: Int) -> PlainCell? {
  readings = halted.map(lanes => Reading { bits: script.words[lanes - 1].1[index], lanes })
  if readings.all(reading => reading.bits == readings[0].bits) { return none }

  sorted = readings.sorted_by(reading => rank(reading.bits, script.format))
  lowest = try readings.first_where(reading => reading.bits == sorted[0].bits)
  highest = try readings.first_where(reading => reading.bits == sorted[sorted.size - 1].bits)
  distance = float_from_word(highest.bits) - float_from_word(lowest.bits)
  spread: Spread = match script.format {
    :ints => :ints(u64.wrap(highest.bits) -% u64.wrap(lowest.bits))
    :floats => :floats(if distance.is_finite() { distance } else { F64.infinity() })
  }

  PlainCell { index, lowest, highest, spread }
}

fn is_outside(cell: PlainCell, allowance: Allowance?) -> Bool {
  if allowance is some(:limits(absolute, relative)) and cell.spread is :floats(spread) {
    magnitudes = [cell.lowest, cell.highest].map(reading => float_from_word(reading.bits).abs())
    return spread == F64.infinity() or magnitudes.all(size => spread > absolute + relative * size)
  }

  allowance is none
}

// A spread is never negative, so a float's bits are in the order of its values.
fn width(cell: PlainCell) -> i128 {
  match cell.spread {
    :ints(spread) => spread
    :floats(spread) => spread.bits()
  }
}

fn plain_finding(script: Script, halted: [Lanes], tolerances: [Tolerance]) -> PlainFinding? {
  allowance = tolerances.first_where(tolerance => tolerance.subject == script.subject)?.allowance
  var differing = List<PlainCell>()
  for index in 0..script.words[0].1.size {
    if plain_cell(script, halted, index) is some(cell) { differing.push(cell) }
  }

  outside = differing.filter(cell => is_outside(cell, allowance))
  candidates = if outside.is_empty() { differing } else { outside }
  worst = try candidates.min_by(cell => (-width(cell), cell.index))
  var standing: Standing = if outside.is_empty() { :within } else { :outside }
  if allowance is some(:ignored) { standing = :ignored }
  PlainFinding {
    subject: script.subject,
    standing,
    differing: differing.size,
    outside: outside.size,
    worst,
  }
}

fn expect_as_model(scripts: [Script], lengths: [Lanes], tolerances: [Tolerance]) {
  halted = lengths.filter(lanes => lanes != traps_at and lanes != spins_at)
  expected = scripts.filter_map(script => plain_finding(script, halted, tolerances))
  var outcome: Outcome = :passed
  if lengths.has(spins_at) or Set.of(lengths).size < 2 { outcome = :inconclusive }
  if lengths.has(traps_at) or expected.any(finding => finding.outside > 0) { outcome = :failed }

  assessment = Assessment.of(Survey.run(job_for(scripts), lengths, max_steps: 200), tolerances)
  expect assessment.outcome == outcome
  expect expected == assessment.findings.map(finding => {
    worst = finding.worst
    PlainFinding {
      subject: finding.subject,
      standing: finding.standing,
      differing: finding.cells_differing,
      outside: finding.cells_outside,
      worst: PlainCell {
        index: worst.index,
        lowest: worst.lowest,
        highest: worst.highest,
        spread: worst.spread(),
      },
    }
  })
}

test "a random job's assessment is a plain model's" (seed: u32) {
  var rng = random.new(seed)
  subjects: List<Subject> = [:array("t"), :array("p"), :scalar(x(7)), :scalar(x(2))]
  for _ in 0..30 {
    scripts = subjects.filter(_ => rng.below(3) > 0).map(subject => any_script(edit rng, subject))
    var tolerances = scripts.filter(_ => rng.below(4) > 0).map(script => {
      Tolerance { subject: script.subject, allowance: any_allowance(edit rng, script.format) }
    })

    rng.shuffle(edit tolerances)
    longest = pick(edit rng, [traps_at - 1, spins_at])
    lengths = List.filled_by(rng.below(7), _ => Lanes(1 + rng.below(longest)))
    expect_as_model(scripts, lengths, tolerances)
  }
}

test "a cell needs a limit as large as the distance between any two runs" (values: [F64; 4]) {
  widest = values.flat_map(a => values.map(b => a - b)).max() else panic("there are values")
  if not widest.is_finite() { return }

  t = float_array("t", List.filled_by(4, at => (Lanes(at + 1), List.filled(1, values[at]))))
  survey = Survey.run(job_for([t]), [1, 2, 3, 4])
  expect Assessment.of(survey, [Tolerance.limit(t.subject, widest)]).outcome == :passed
  if widest > 0.0 {
    tighter = Tolerance.limit(t.subject, widest.nextafter(0.0))
    expect Assessment.of(survey, [tighter]).outcome == :failed
  }
}
