// How far a caller lets each of a job's results differ from one length to another.

import ./memory { Format }
import ./subject { Subject }
import ./survey { Survey }

pub data Tolerance { subject: Subject, allowance: Allowance }

pub type Allowance = ignored | limits(absolute: F64, relative: F64)

// Lets a result differ by any amount.
pub fn Tolerance.ignore(take subject: Subject) -> Tolerance {
  Tolerance { subject, allowance: :ignored }
}

// Lets each cell of a result have a spread of up to `absolute`, plus `relative` times the cell's
// largest magnitude. Only floats can have limits.
pub fn Tolerance.limit(
  take subject: Subject,
  absolute: F64 = 0.0,
  relative: F64 = 0.0,
) -> Tolerance {
  Tolerance { subject, allowance: :limits(absolute, relative) }
}

// The first tolerance that was refused. `at` is its position in the list, counting from 0.
pub data BadTolerance { at: Size, tolerance: Tolerance, reason: Refusal }

// If several of these apply, the first is given.
pub type Refusal = no_such_result | named_again | limits_on_integers | bad_limit

pub BadTolerance is Shown {
  fn text(self) -> Text {
    "tolerance {@at}, for {@tolerance.subject}, {describe(@reason)}"
  }
}

table describe(reason: Refusal) -> Str {
  :no_such_result     => "names no array or listed scalar of the job"
  :named_again        => "names a result that already has one"
  :limits_on_integers => "gives limits to integers"
  :bad_limit          => "has a negative, infinite or NaN limit"
}

// Checks a list against a survey's job, and returns what it allows each result that it names.
internal fn allowances(survey: Survey, tolerances: [Tolerance]) -> Map<Subject, Allowance>
    fails BadTolerance {
  claim fails
    == any at in 0..tolerances.size { reason_to_refuse(survey, tolerances, at) is not none }
  claim if fails bad { is_first_refusal(bad, survey, tolerances) }
  claim if succeeds {
    every named: Subject {
      identical(result.get(named), allowance_in(tolerances, named))
    }
  }

  claim if succeeds {
    every named: Subject {
      if result.get(named) is some(:limits(_, _)) { named.format_in(survey) == :floats }
    }
  }

  var allowed = Map<Subject, Allowance>()
  for at, tolerance in tolerances {
    Tolerance { subject, allowance } = tolerance
    if refusal(allowance, subject.format_in(survey), allowed.has(subject)) is some(reason) {
      fail BadTolerance { at, tolerance, reason }
    }

    allowed[subject] = allowance
  }

  allowed
}

internal spec fn allowance_in(tolerances: [Tolerance], subject: Subject) -> Allowance? {
  tolerances.first_where(tolerance => tolerance.subject == subject)?.allowance
}

internal spec fn is_first_refusal(bad: BadTolerance, survey: Survey, list: [Tolerance]) -> Bool {
  bad.at < list.size
    and identical(bad.tolerance, list[bad.at])
    and reason_to_refuse(survey, list, bad.at) == bad.reason
    and every at in 0..bad.at { reason_to_refuse(survey, list, at) is none }
}

// The first thing that's wrong with one of a list's tolerances. This checks `refusal`, so keep the
// two apart.
internal spec fn reason_to_refuse(survey: Survey, tolerances: [Tolerance], at: Int) -> Refusal? {
  Tolerance { subject, allowance } = tolerances[at]
  format = subject.format_in(survey) else return :no_such_result
  if any earlier in 0..at { tolerances[earlier].subject == subject } { return :named_again }
  match allowance {
    :ignored => none
    :limits(_, _) if format is :ints => :limits_on_integers
    :limits(a, r) if 0.0 <= a < F64.infinity() and 0.0 <= r < F64.infinity() => none
    :limits(_, _) => :bad_limit
  }
}

fn refusal(allowance: Allowance, format: Format?, is_repeat: Bool) -> Refusal? {
  if format is none { return :no_such_result }
  if is_repeat { return :named_again }
  :limits(absolute, relative) = allowance else return none
  if format == :ints { return :limits_on_integers }
  if is_valid_limit(absolute) and is_valid_limit(relative) { none } else { :bad_limit }
}

fn is_valid_limit(limit: F64) -> Bool { limit.is_finite() and limit >= 0.0 }
