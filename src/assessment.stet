// Says whether a survey's results are close enough to each other, without running its job again.

import ./finding { Finding, Sample }
import ./report
import ./survey { Run, Subject, Survey }
import ./tolerance { BadTolerance, Tolerance, allowances }

// Whatever the outcome, there's a finding for each result with a differing cell: arrays in memory's
// order, and then scalars in the job's.
pub type Assessment {
  pub readonly outcome: Outcome,
  pub readonly findings: List<Finding>,

  // The start of its report. It keeps this and not the survey, whose memories may be large.
  pub readonly table_of_runs: Text,
}

pub type Outcome =
  | passed        // Every run halted, and no cell is outside its tolerance.
  | failed        // A run trapped, or a cell is outside its tolerance.
  | inconclusive  // Nothing failed, but a run was out of steps, or there weren't two lengths.

// Compares all the runs that halted. A result with no tolerance has to match bit for bit.
pub fn Assessment.of(survey: Survey, tolerances: [Tolerance]) -> Assessment fails BadTolerance {
  allowed = allowances(survey, tolerances)
  var findings = List<Finding>()
  for subject in subjects(survey) {
    format = survey.format_of(subject) else panic("each of a job's results has a format")
    found = Finding.of(subject, format, allowed.get(subject), samples_of(survey, subject))
    if found is some(finding) { findings.push(finding) }
  }

  outcome = outcome_of(survey.runs, findings)
  Assessment { outcome, findings, table_of_runs: report.table_of_runs(survey) }
}

// The results that there are to compare, in the order of their findings.
fn subjects(survey: Survey) -> List<Subject> {
  first = survey.runs.first() else return []
  first.memory.arrays.map(array => Subject.array(array.name))
    + survey.formats.keys().map(register => Subject.scalar(register))
}

fn samples_of(survey: Survey, subject: Subject) -> List<Sample> {
  var samples = List<Sample>()
  for run in survey.runs {
    if run.ending is :halted { samples.push(sample_of(run, subject)) }
  }

  samples
}

fn sample_of(run: Run, subject: Subject) -> Sample {
  match subject {
    :array(name) => {
      array = run.memory.named(name) else panic("every run has the same arrays")
      Sample { lanes: run.lanes, cells: :array(array.cells) }
    }
    :scalar(register) => Sample { lanes: run.lanes, cells: :scalar(run.scalars[register]) }
  }
}

fn outcome_of(runs: [Run], findings: [Finding]) -> Outcome {
  if runs.any(run => run.ending is :trapped(_)) { return :failed }
  if findings.any(finding => finding.standing is :outside) { return :failed }
  if runs.any(run => run.ending is :out_of_steps) { return :inconclusive }
  if runs.all(run => run.lanes == runs[0].lanes) { :inconclusive } else { :passed }
}
