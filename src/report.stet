// Writes a survey out for a person to read.

import printf
import unicode
import ./isa { Lanes, Scalar }
import ./memory { Format, Memory }
import ./survey { Difference, Run, Survey, Verdict }
import ./word { Fault }

pub fn text(survey: Survey) -> Text {
  var rows: List<List<Text>> = [["lanes", "steps", "lanes used", "ending"]]
  for run in survey.runs {
    used = run.usage.share_used().map(share => "{(share * 100.0).to_fixed(1)}%") else "-"
    rows.push(["{run.lanes}", run.usage.steps.with_commas(), used, describe_ending(run)])
  }

  var out = unicode.format_table(rows, [:right, :right, :right, :left])
  out.add(describe_verdict(survey.verdict()))

  // A search for each difference's runs would take time that grows with the square of their number.
  var positions = Map<Lanes, Size>()
  for at, run in survey.runs { positions[run.lanes] = at }
  for difference in survey.differences() {
    out.add("\n  {describe(survey, positions, difference)}")
  }

  out
}

table describe_verdict(verdict: Verdict) -> Str {
  :agrees           => "The results are the same at each of these lengths."
  :length_dependent => "The results DEPEND ON THE LENGTH."
  :always_traps     => "The program TRAPS in the same way at each of these lengths."
  :inconclusive     => "INCONCLUSIVE: it takes two lengths or more, and every run has to finish."
}

fn describe_ending(run: Run) -> Text {
  match run.ending {
    :halted => "halted"
    :out_of_steps => "stopped at max_steps"
    :trapped(trap) => "trapped at instruction {trap.at}: {describe_fault(run.memory, trap.fault)}"
  }
}

fn describe_fault(memory: Memory, fault: Fault) -> Text {
  match fault {
    :unmapped(address) => "{memory.describe(address)} is unmapped"
    :read_only(address) => "{memory.describe(address)} is read-only"
    :division_by_zero => "division by zero"
    :float_out_of_range => "a float doesn't fit in an integer"
  }
}

fn describe(survey: Survey, positions: Map<Lanes, Size>, difference: Difference) -> Text {
  heading = "{difference.lanes} against {difference.other_lanes.with_noun("lane", "lanes")}"
  run = run_at(survey, positions, difference.lanes)
  other_run = run_at(survey, positions, difference.other_lanes)
  match difference.place {
    :ending => "{heading}: the runs end differently"
    :cells(name, first, count) => {
      cell = "{printf.replace_control_chars(name)}[{first}]"
      (value, other) = (describe_cell(run, name, first), describe_cell(other_run, name, first))
      extent = count.with_noun("cell differs", "cells differ")
      "{heading}: {cell} is {value} against {other} ({extent})"
    }
    :scalar(register) => {
      value = describe_scalar(survey, run, register)
      other = describe_scalar(survey, other_run, register)
      "{heading}: x{register.number} is {value} against {other}"
    }
  }
}

fn run_at(survey: Survey, positions: Map<Lanes, Size>, lanes: Lanes) -> read Run {
  survey.runs[positions.get(lanes) else panic("a difference names a run")]
}

fn describe_cell(run: Run, name: Str, index: Size) -> Text {
  array = run.memory.named(name) else panic("a difference names an array")
  describe_word(array.cells[index], array.format)
}

fn describe_scalar(survey: Survey, run: Run, register: Scalar) -> Text {
  format = survey.formats.get(register) else panic("a difference names a listed scalar")
  describe_word(run.scalars.get(register) else panic("its runs halted"), format)
}

// Words that differ never look the same here, so a NaN shows its bits and a zero its sign.
fn describe_word(bits: Int, format: Format) -> Text {
  if format is :ints { return "{bits}" }

  number = word.to_float(bits)
  if number.is_nan() { return "NaN 0x{u64.wrap(bits).hex(16)}" }
  if bits == word.from_float(-0.0) { "-0" } else { "{number}" }
}
