// Says whether a survey's results are close enough to each other, without running its job again.

part assessment_proofs

import ./assessment_spec {
  all_match, are_too_far_apart, halted_at_two_lengths, is_close_enough, is_uniform, reading_in,
  readings,
}
import ./finding { Finding, Sample, cell_at }
import ./isa { Scalar }
import ./memory { Format }
import ./run_table { table_of_runs }
import ./subject { Subject }
import ./survey { Run, Survey }
import ./tolerance {
  Allowance, BadTolerance, Tolerance, allowance_in, allowances, is_first_refusal, reason_to_refuse,
}

// Whatever the outcome, there's a finding for each result with a differing cell: arrays in memory's
// order, and then scalars in the job's.
pub type Assessment {
  pub readonly outcome: Outcome,
  pub readonly findings: List<Finding>,

  // The start of its report. It keeps this and not the survey, whose memories may be large.
  pub readonly table_of_runs: Text,
}

pub type Outcome =
  | passed        // Every run halted, and no cell is outside its tolerance.
  | failed        // A run trapped, or a cell is outside its tolerance.
  | inconclusive  // Nothing failed, but a run was out of steps, or there weren't two lengths.

// Compares all the runs that halted. A result with no tolerance has to match bit for bit.
pub fn Assessment.of(survey: Survey, tolerances: [Tolerance]) -> Assessment fails BadTolerance {
  claim fails
    == any at in 0..tolerances.size { reason_to_refuse(survey, tolerances, at) is not none }
  claim if fails bad { is_first_refusal(bad, survey, tolerances) }

  // Nobody is told to trust a routine that trapped or didn't finish, or whose runs are too far
  // apart.
  claim if succeeds and result.outcome is :passed {
    (every run in survey.runs { run.ending is :halted }) and every subject: Subject {
      is_close_enough(survey, subject, allowance_in(tolerances, subject))
    }
  }

  // A finding shows two runs that halted, and is outside just when those are too far apart.
  claim if succeeds {
    every finding in result.findings {
      is_borne_out(finding, survey, allowance_in(tolerances, finding.subject))
    }
  }

  // No result that differs is left out.
  claim if succeeds {
    every subject: Subject {
      (any finding in result.findings { finding.subject == subject }) or is_uniform(survey, subject)
    }
  }

  claim if succeeds {
    (result.outcome is :failed)
      == ((any run in survey.runs { run.ending is :trapped(_) })
        or (any finding in result.findings { finding.standing is :outside }))
  }

  claim if succeeds and result.outcome is not :failed {
    (result.outcome is :passed) == halted_at_two_lengths(survey.runs)
  }

  claim if tolerances.is_empty() {
    succeeds and (result.outcome is :passed) == (survey.verdict() is :agrees)
  }

  allowed = allowances(survey, tolerances)
  results = results_of(survey)
  var findings = List<Finding>()
  for at, (subject, format) in results {
    invariant (any finding in findings { finding.standing is :outside })
      or every done in results[..at] {
        is_close_enough(survey, done.0, allowance_in(tolerances, done.0))
      }

    invariant every done in results[..at] {
      is_uniform(survey, done.0) or any finding in findings { finding.subject == done.0 }
    }

    if examine(survey, subject, format, allowed.get(subject)) is some(finding) {
      findings.push(finding)
    }
  }

  proof agrees_if_uniform(survey)
  prove every finding in findings { not is_uniform(survey, finding.subject) }
  outcome = outcome_of(survey.runs, findings)
  Assessment { outcome, findings, table_of_runs: table_of_runs(survey) }
}

// True if two runs that halted have a finding's two values, and its standing follows from those.
spec fn is_borne_out(finding: Finding, survey: Survey, allowance: Allowance?) -> Bool {
  (low, high) = (finding.worst.lowest, finding.worst.highest)
  cell = readings(survey.runs, finding.subject, finding.worst.index)
  cell.has(low)
    and cell.has(high)
    and low.bits != high.bits
    and (finding.standing is :outside) == are_too_far_apart(low, high, allowance)
}

// Returns none if no cell of the result differs.
fn examine(survey: Survey, subject: Subject, format: Format, allowance: Allowance?) -> Finding? {
  proved require format is :floats or allowance is not some(:limits(_, _))

  claim if result?.standing != :outside { is_close_enough(survey, subject, allowance) }

  claim if result is some(finding) {
    finding.subject == subject and is_borne_out(finding, survey, allowance)
  } else {
    is_uniform(survey, subject)
  }

  Finding.of(subject, format, allowance, samples_of(survey, subject))
}

// The results that there are to compare, in the order of their findings.
fn results_of(survey: Survey) -> List<(Subject, Format)> {
  claim every each in result { each.0.format_in(survey) == each.1 }
  claim every subject: Subject {
    (any each in result { each.0 == subject }) or is_uniform(survey, subject)
  }

  prove every subject: Subject {
    subject.format_in(survey) is not none or is_uniform(survey, subject)
  } by {
    absent_is_uniform(survey, subject)
  }

  if survey.runs.size < 2 { return [] }
  survey.array_formats.map((name, format) => (Subject.array(name), format))
    + survey.formats.map((register, format) => (Subject.scalar(register), format))
}

fn samples_of(survey: Survey, subject: Subject) -> List<Sample> {
  claim every sample in result { sample.size() == result[0].size() }
  claim every index: Int {
    cell_at(result, index) == readings(survey.runs, subject, index)
  }

  var samples = List<Sample>()
  for at, run in survey.runs {
    invariant every sample in samples { sample.size() == size_in(survey.runs[0], subject) }
    invariant every index: Int {
      cell_at(samples, index) == readings(survey.runs[..at], subject, index)
    }

    proof have_same_arrays(run, survey.runs[0])
    if run.ending is :halted { samples.push(sample_of(run, subject)) }
  }

  samples
}

fn sample_of(run: Run, subject: Subject) -> Sample {
  claim result.size() == size_in(run, subject)
  claim every index: Int {
    result.reading_or_zero(index) == reading_in(run, subject, index)
  }

  match subject {
    :array(name) => {
      array = run.memory.named(name) else panic("every run has the same arrays")
      Sample { lanes: run.lanes, cells: :array(array.cells()) }
    }
    :scalar(register) => Sample { lanes: run.lanes, cells: :scalar(run.scalars[register]) }
  }
}

fn outcome_of(runs: [Run], findings: [Finding]) -> Outcome {
  if runs.any(run => run.ending is :trapped(_)) { return :failed }
  if findings.any(finding => finding.standing is :outside) { return :failed }
  if runs.any(run => run.ending is :out_of_steps) { return :inconclusive }
  if runs.all(run => run.lanes == runs[0].lanes) { :inconclusive } else { :passed }
}
