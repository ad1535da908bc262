// Lemmas that tie an assessment, which goes cell by cell, to a survey, which compares whole runs.

part of assessment

spec fn size_in(run: Run, subject: Subject) -> Int {
  if subject is :array(name) { run.memory.named(name)?.cells().size else 0 } else { 1 }
}

proof fn have_same_arrays(a: Run, b: Run) {
  require a.memory.has_layout_of(b.memory)

  claim every subject: Subject { size_in(a, subject) == size_in(b, subject) }
}

spec fn match_in(a: Run, b: Run, subject: Subject) -> Bool {
  every index: Int {
    reading_in(a, subject, index).bits == reading_in(b, subject, index).bits
  }
}

proof fn uniform_by_pairs(survey: Survey, subject: Subject) {
  claim is_uniform(survey, subject) == every a in survey.runs {
    every b in survey.runs {
      if a.ending is :halted and b.ending is :halted { match_in(a, b, subject) }
    }
  }

  prove every run in survey.runs {
    every index: Int {
      if run.ending is :halted {
        readings(survey.runs, subject, index).has(reading_in(run, subject, index))
      }
    }
  }
}

proof fn absent_is_uniform(survey: Survey, subject: Subject) {
  claim if subject.format_in(survey) is none { is_uniform(survey, subject) }

  uniform_by_pairs(survey, subject)
}

proof fn runs_match(a: Run, b: Run) {
  require a.memory.has_layout_of(b.memory)
  require every register: Scalar { a.scalars.has(register) == b.scalars.has(register) }

  claim (every subject: Subject { match_in(a, b, subject) })
    == (a.memory == b.memory and a.scalars == b.scalars)

  prove every at, array in a.memory.arrays {
    match_in(a, b, :array(array.name)) == (array.cells() == b.memory.arrays[at].cells())
  }

  prove every register: Scalar {
    if match_in(a, b, :scalar(register)) { a.scalars.get(register) == b.scalars.get(register) }
  }
}

proof fn agrees_if_uniform(survey: Survey) {
  claim (survey.verdict() is :agrees)
    == (halted_at_two_lengths(survey.runs)
      and every subject: Subject { is_uniform(survey, subject) })

  if halted_at_two_lengths(survey.runs) {
    first = survey.runs[0]
    prove every subject: Subject {
      is_uniform(survey, subject) == every run in survey.runs { match_in(run, first, subject) }
    } by {
      uniform_by_pairs(survey, subject)
    }

    prove every run in survey.runs {
      (every subject: Subject { match_in(run, first, subject) })
        == (run.memory == first.memory and run.scalars == first.scalars)
    } by {
      runs_match(run, first)
    }
  }
}
