// How a tolerance, a finding or a report names one of a job's results.

import printf
import ./isa { Scalar }
import ./memory { Format }
import ./survey { Survey }

// An array, or a scalar that the job lists.
pub type Subject = array(Text) | scalar(Scalar)

pub Subject is Shown {
  fn text(self) -> Text {
    match self {
      :array(name) => printf.replace_control_chars(name)
      :scalar(register) => "x{register.number}"
    }
  }
}

// Says whether a result holds integers or floats, or returns none if the job has no such result.
internal fn Subject.format_in(self, survey: Survey) -> Format? {
  // An assessment's claims call this too. `Survey.run` claims that these are the job's formats.
  claim if self is :array(name) { result == survey.array_formats.get(name) }

  match self {
    :array(name) => survey.array_formats.get(name)
    :scalar(register) => survey.formats.get(register)
  }
}
