import ./builder { Builder }
import ./isa { Lanes, Scalar }
import ./machine { Job }
import ./memory { Memory }

const work = Subject.array("work")
const out = Subject.array("out")
const typo = Subject.array("wrok")

fn scalar(number: u8) -> Subject { :scalar(Scalar { number }) }

// `work` and x1 hold integers, and `out` and x3 hold floats. A test that calls this is run with no
// lengths, and then with two.
fn any_survey() -> Survey {
  var job = Job { program: Builder.new().finish(), memory: Memory.new() }
  _ = job.memory.add_ints("work", [0, 0])
  _ = job.memory.add_floats("out", [0.0])
  (x1, x3) = (Scalar { number: 1 }, Scalar { number: 3 })
  job.result_scalars = [(x1, :ints), (x3, :floats), (x1, :floats), (x3, :ints)]
  Survey.run(job, List.filled_by(each(0, 2), at => Lanes(at + 1)))
}

fn expect_refused(tolerances: [Tolerance], at: Size, reason: Refusal) {
  _ = allowances(any_survey(), tolerances) catch BadTolerance(bad) {
    expect bad.at == at and bad.tolerance.subject == tolerances[at].subject and bad.reason == reason
    return
  }

  panic("the list was accepted")
}

test "any result can be ignored, and floats can have limits, which are 0 by default" {
  list = [
    Tolerance.ignore(work),
    Tolerance.ignore(scalar(1)),
    Tolerance.limit(out, relative: F64.max_value()),
    Tolerance.limit(scalar(3), absolute: -0.0),
  ]

  allowed = allowances(any_survey(), list)
  expect allowed.keys() == [work, scalar(1), out, scalar(3)]
  expect allowed.values() == [:ignored, :ignored, :limits(0.0, F64.max_value()), :limits(0.0, 0.0)]
}

test "a tolerance has to name an array or a listed scalar" {
  expect_refused([Tolerance.ignore(each(typo, scalar(2), :array("x1")))], 0, :no_such_result)
}

test "a result can't be named twice, and the first bad tolerance is given" {
  list = [Tolerance.ignore(out), Tolerance.limit(out, absolute: 1.0), Tolerance.ignore(typo)]
  expect_refused(list, 1, :named_again)
}

test "integers can't have limits, even of 0" {
  expect_refused([Tolerance.limit(each(work, scalar(1)))], 0, :limits_on_integers)
}

test "a limit can't be negative, infinite or NaN" {
  bad = each(-1.0, -5e-324, F64.nan(), F64.infinity(), -F64.infinity())
  expect_refused([Tolerance.limit(out, absolute: bad)], 0, :bad_limit)
  expect_refused([Tolerance.limit(out, relative: bad)], 0, :bad_limit)
}

test "a tolerance with several faults is refused for the first" {
  expect_refused([Tolerance.limit(typo, -1.0)], 0, :no_such_result)
  expect_refused([Tolerance.ignore(work), Tolerance.limit(work, -1.0)], 1, :named_again)
  expect_refused([Tolerance.limit(work, -1.0)], 0, :limits_on_integers)
}

test "a refusal's message names the tolerance and the reason" {
  tolerance = Tolerance.limit(scalar(2))
  expect Refusal.all.map(reason => "{BadTolerance { at: 3, tolerance, reason }}") == [
    "tolerance 3, for x2, names no array or listed scalar of the job",
    "tolerance 3, for x2, names a result that already has one",
    "tolerance 3, for x2, gives limits to integers",
    "tolerance 3, for x2, has a negative, infinite or NaN limit",
  ]
}
