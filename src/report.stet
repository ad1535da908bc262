// Writes a survey out for a person to read.

import printf
import unicode
import ./isa { Lanes }
import ./memory { Array, Memory }
import ./survey { Difference, Run, Survey, Verdict }
import ./word { Fault }

pub fn text(survey: Survey) -> Text {
  var rows: List<List<Text>> = [["lanes", "steps", "lanes used", "ending"]]
  for run in survey.runs {
    used = run.usage.share_used().map(share => "{(share * 100.0).to_fixed(1)}%") else "-"
    rows.push(["{run.lanes}", run.usage.steps.with_commas(), used, describe_ending(run)])
  }

  var out = unicode.format_table(rows, [:right, :right, :right, :left])
  out.add(describe_verdict(survey.verdict()))
  for difference in survey.differences() { out.add("\n  {describe(survey, difference)}") }
  out
}

table describe_verdict(verdict: Verdict) -> Str {
  :agrees           => "The results are the same at each of these lengths."
  :length_dependent => "The results DEPEND ON THE LENGTH."
  :always_traps     => "The program TRAPS in the same way at each of these lengths."
  :inconclusive     => "INCONCLUSIVE: it takes two lengths or more, and every run has to finish."
}

fn describe_ending(run: Run) -> Text {
  match run.ending {
    :halted => "halted"
    :out_of_steps => "stopped at max_steps"
    :trapped(trap) => "trapped at instruction {trap.at}: {describe_fault(run.memory, trap.fault)}"
  }
}

fn describe_fault(memory: Memory, fault: Fault) -> Text {
  match fault {
    :unmapped(address) => "{memory.describe(address)} is unmapped"
    :read_only(address) => "{memory.describe(address)} is read-only"
    :division_by_zero => "division by zero"
    :float_out_of_range => "a float doesn't fit in an integer"
  }
}

fn describe(survey: Survey, difference: Difference) -> Text {
  heading = "{difference.lanes} against {difference.other_lanes.with_noun("lane", "lanes")}"
  :cells(name, first, count) = difference.place else return "{heading}: the runs end differently"
  value = describe_cell(array_at(survey, difference.lanes, name), first)
  other = describe_cell(array_at(survey, difference.other_lanes, name), first)
  extent = count.with_noun("cell differs", "cells differ")
  "{heading}: {printf.replace_control_chars(name)}[{first}] is {value} against {other} ({extent})"
}

fn array_at(survey: Survey, lanes: Lanes, name: Str) -> read Array {
  run = survey.runs.first_where(each => each.lanes == lanes) else panic("a difference names a run")
  run.memory.named(name) else panic("a difference names an array")
}

// Words that differ never look the same here, so a NaN shows its bits and a zero its sign.
fn describe_cell(array: Array, index: Size) -> Text {
  bits = array.cells[index]
  if array.format is :ints { return "{bits}" }

  number = word.to_float(bits)
  if number.is_nan() { return "NaN 0x{u64.wrap(bits).hex(16)}" }
  if bits == word.from_float(-0.0) { "-0" } else { "{number}" }
}
