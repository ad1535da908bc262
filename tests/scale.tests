// These are large enough that work which grows with the square of a size runs past a test's limit.

import anywidth { Survey, report }
import ./survey { marking }

const many = 100_000

test "a job can have an array for each of many weather stations" {
  lines = report(Survey.run(marking(List.filled(many, [true])), [1, 2])).lines()
  expect lines.size == 4 + many
  expect lines.last() == "  1 against 2 lanes: array{many - 1}[0] is 1 against 2 (1 cell differs)"
}
