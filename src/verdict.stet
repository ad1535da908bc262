// Says whether a survey's results depend on the length.

part of survey

pub type Verdict =
  | agrees            // Every run halted, with the same bits in every cell and listed scalar.
  | length_dependent  // Two runs finished, with different results.
  | always_traps      // Every run ended in the same trap.
  | inconclusive      // None differ, but a run was out of steps, or there weren't two lengths.

pub fn Survey.verdict(self) -> Verdict {
  claim (result is :length_dependent) == any a in @runs {
    any b in @runs { really_differ(a, b) }
  }

  // Nobody is told to trust a program that trapped, didn't finish, or ran at only one length.
  claim (result is :agrees)
    == ((any a in @runs {
      any b in @runs { a.lanes != b.lanes }
    })
      and (every run in @runs {
        run.ending is :halted and run.memory == @runs[0].memory and run.scalars == @runs[0].scalars
      }))

  claim (result is :always_traps)
    == ((any a in @runs {
      any b in @runs { a.lanes != b.lanes }
    }) and (every run in @runs { run.ending is :trapped(_) and run.ending == @runs[0].ending }))

  reference = @runs.first_where(run => run.is_finished()) else return :inconclusive
  if @runs.any(run => run.is_finished() and not run.has_same_results(reference)) {
    return :length_dependent
  }

  if @runs.any(run => not run.is_finished()) { return :inconclusive }
  if @runs.all(run => run.lanes == reference.lanes) { return :inconclusive }
  if reference.ending is :halted { :agrees } else { :always_traps }
}

// A short machine needs more steps for the same work, so running out of them proves nothing.
fn Run.is_finished(self) -> Bool { @ending is not :out_of_steps }

fn Run.has_same_results(self, other: Run) -> Bool {
  @ending == other.ending
    and (@ending is not :halted or (@memory == other.memory and @scalars == other.scalars))
}
