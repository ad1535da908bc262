// The table of a survey's runs, which starts its report. An assessment keeps one for its own
// report.

import unicode
import ./memory { Memory }
import ./survey { Run, Survey }
import ./word { Fault }

internal fn table_of_runs(survey: Survey) -> Text {
  var rows: List<List<Text>> = [["lanes", "steps", "lanes used", "ending"]]
  for run in survey.runs {
    used = run.usage.share_used().map(share => "{(share * 100.0).to_fixed(1)}%") else "-"
    rows.push(["{run.lanes}", run.usage.steps.with_commas(), used, describe_ending(run)])
  }

  unicode.format_table(rows, [:right, :right, :right, :left])
}

fn describe_ending(run: Run) -> Text {
  match run.ending {
    :halted => "halted"
    :out_of_steps => "stopped at max_steps"
    :trapped(trap) => "trapped at instruction {trap.at}: {describe_fault(run.memory, trap.fault)}"
  }
}

fn describe_fault(memory: Memory, fault: Fault) -> Text {
  match fault {
    :unmapped(address) => "{memory.describe(address)} is unmapped"
    :read_only(address) => "{memory.describe(address)} is read-only"
    :division_by_zero => "division by zero"
    :float_out_of_range => "a float doesn't fit in an integer"
  }
}
