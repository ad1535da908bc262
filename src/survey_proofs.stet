// Proves that a survey flags a job only when real runs of it differ.

part of survey

// A job is flagged exactly when it differs at two of the lengths that were asked for, if each is
// run by itself on a machine of that length.
pub proof fn is_flagged_by_real_runs(job: Job, lengths: [Lanes], max_steps: Int) {
  require max_steps >= 0

  claim if Survey.run(job, lengths, max_steps) returns survey
      and every lanes in lengths { run_alone(job, lanes, max_steps) returns _ } {
    (survey.verdict() is :length_dependent) == any a in lengths {
      any b in lengths {
        a != b and really_differ(run_alone(job, a, max_steps), run_alone(job, b, max_steps))
      }
    }
  }

  if Survey.run(job, lengths, max_steps) returns survey
      and every lanes in lengths { run_alone(job, lanes, max_steps) returns _ } {
    prove every at, run in survey.runs { run == run_alone(job, lengths[at], max_steps) }
    prove every at, run in survey.runs {
      every register: Scalar {
        run.scalars.get(register) == run_alone(job, lengths[at], max_steps).scalars.get(register)
      }
    }

    prove every i, a in survey.runs {
      every j, b in survey.runs {
        really_differ(a, b) == really_differ(
          run_alone(job, lengths[i], max_steps),
          run_alone(job, lengths[j], max_steps),
        )
      }
    } by {
      equal_runs_differ_alike(
        a,
        b,
        run_alone(job, lengths[i], max_steps),
        run_alone(job, lengths[j], max_steps),
      )
    }
  }
}

proof fn equal_runs_differ_alike(a: Run, b: Run, like_a: Run, like_b: Run) {
  require a == like_a, b == like_b

  claim really_differ(a, b) == really_differ(like_a, like_b)

  // These two make the proof quick.
  prove (a.memory == b.memory) == (like_a.memory == like_b.memory)
  prove every register: Scalar {
    differ_in(a, b, register) == differ_in(like_a, like_b, register)
  }
}

// A lemma for `Survey.run`.
proof fn have_same_formats(a: Memory, b: Memory) {
  require a.has_layout_of(b)

  claim every name: Text { a.named(name)?.format == b.named(name)?.format }
}

// A lemma for `Survey.differences`. Without it that proof only just passes, and each caller has to
// find it too.
proof fn none_differ(survey: Survey, found: [Difference]) {
  require found.is_empty(), survey.has_every_ending(found)
  require survey.has_every_array(found), survey.has_every_scalar(found)

  claim every a in survey.runs {
    every b in survey.runs { not really_differ(a, b) }
  }

  if survey.runs.first_where(run => run.ending is :halted) is some(first) {
    prove every run in survey.runs {
      if run.ending is :halted {
        every at, array in first.memory.arrays { array.cells() == run.memory.arrays[at].cells() }
      }
    }

    prove every run in survey.runs {
      if run.ending is :halted { run.memory == first.memory }
    }

    prove every run in survey.runs {
      if run.ending is :halted {
        every register: Scalar { run.scalars.get(register) == first.scalars.get(register) }
      }
    }
  }
}
