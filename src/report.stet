// Writes a survey or an assessment out for a person to read.

import ./assessment { Assessment, Outcome }
import ./cell_range { Reading }
import ./finding { Finding, Standing }
import ./isa { Lanes, Scalar }
import ./memory { Format }
import ./run_table { table_of_runs }
import ./subject { Subject }
import ./survey { Difference, Run, Survey, Verdict }
import ./word

const inconclusive = "INCONCLUSIVE: it takes two lengths or more, and every run has to finish."

pub fn survey_text(survey: Survey) -> Text {
  var out = table_of_runs(survey)
  out.add(describe_verdict(survey.verdict()))

  // A search for each difference's runs would take time that grows with the square of their number.
  var positions = Map<Lanes, Size>()
  for at, run in survey.runs { positions[run.lanes] = at }
  for difference in survey.differences() {
    out.add("\n  {describe_difference(survey, positions, difference)}")
  }

  out
}

table describe_verdict(verdict: Verdict) -> Str {
  :agrees           => "The results are the same at each of these lengths."
  :length_dependent => "The results DEPEND ON THE LENGTH."
  :always_traps     => "The program TRAPS in the same way at each of these lengths."
  :inconclusive     => inconclusive
}

fn describe_difference(
  survey: Survey,
  positions: Map<Lanes, Size>,
  difference: Difference,
) -> Text {
  other_length = difference.other_lanes.with_noun("lane", "lanes")
  heading = "{difference.lanes.with_commas()} against {other_length}"
  run = run_at(survey, positions, difference.lanes)
  other_run = run_at(survey, positions, difference.other_lanes)
  match difference.place {
    :ending => "{heading}: the runs end differently"
    :cells(name, first, count) => {
      (value, other) = (describe_cell(run, name, first), describe_cell(other_run, name, first))
      extent = count.with_noun("cell differs", "cells differ")
      "{heading}: {Subject.array(name)}[{first}] is {value} against {other} ({extent})"
    }
    :scalar(register) => {
      value = describe_scalar(survey, run, register)
      other = describe_scalar(survey, other_run, register)
      "{heading}: {Subject.scalar(register)} is {value} against {other}"
    }
  }
}

fn run_at(survey: Survey, positions: Map<Lanes, Size>, lanes: Lanes) -> read Run {
  survey.runs[positions.get(lanes) else panic("a difference names a run")]
}

fn describe_cell(run: Run, name: Str, index: Size) -> Text {
  array = run.memory.named(name) else panic("a difference names an array")
  describe_word(array.cells()[index], array.format)
}

fn describe_scalar(survey: Survey, run: Run, register: Scalar) -> Text {
  format = survey.formats.get(register) else panic("a difference names a listed scalar")
  describe_word(run.scalars.get(register) else panic("its runs halted"), format)
}

pub fn assessment_text(assessment: Assessment) -> Text {
  var out = assessment.table_of_runs + describe_outcome(assessment.outcome)
  for finding in assessment.findings { out.add("\n  {describe_finding(finding)}") }
  out
}

table describe_outcome(outcome: Outcome) -> Str {
  :passed       => "The results are within tolerance at each of these lengths."
  :failed       => "FAILED: a run trapped, or a result is outside its tolerance."
  :inconclusive => inconclusive
}

table describe_standing(standing: Standing) -> Str {
  :ignored => "ignored"
  :within  => "within"
  :outside => "OUTSIDE"
}

fn describe_finding(finding: Finding) -> Text {
  worst = finding.worst
  heading = "{describe_standing(finding.standing)}: {finding.subject}"
  lowest = describe_reading(worst.lowest, worst.format)
  highest = describe_reading(worst.highest, worst.format)
  spread = match worst.spread() {
    :ints(distance) => "{distance}"
    :floats(distance) => "{distance}"
  }

  values = "{lowest} and {highest}, {spread} apart"
  if finding.subject is :scalar(_) { return "{heading} is {values}" }

  var extent = finding.cells_differing.with_noun("cell differs", "cells differ")
  if finding.cells_outside > 0 {
    extent.add(", {finding.cells_outside.with_commas()} outside")
  }

  "{heading}[{worst.index}] is {values} ({extent})"
}

fn describe_reading(reading: Reading, format: Format) -> Text {
  "{describe_word(reading.bits, format)} at {reading.lanes.with_noun("lane", "lanes")}"
}

// Words that differ never look the same here, so a NaN shows its bits and a zero its sign.
fn describe_word(bits: Int, format: Format) -> Text {
  if format is :ints { return "{bits}" }

  number = word.to_float(bits)
  if number.is_nan() { return "NaN 0x{u64.wrap(bits).hex(16)}" }
  if bits == word.from_float(-0.0) { "-0" } else { "{number}" }
}
