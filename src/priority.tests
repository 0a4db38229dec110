const x: Name = Name { text: "x" }
const age: Name = Name { text: "age" }

const yes: Outcome = :value(:boolean(true))
const no: Outcome = :value(:boolean(false))
const unknown: Outcome = :problem(:unknown(age))
const faulty: Outcome = :problem(:division_by_zero(1, none))

// Rule 0 overrides 1. Rules 1 and 2 both override 3, and neither outranks the other.
fn judge(conditions: [Outcome]) -> List<Verdict> {
  var contest = Contest(Frozen.of(Ranking { exceptions: [[], [0], [], [1, 2]] }))
  while contest.next_rule() is some(rule) { contest.record(conditions[rule]) }

  contest.verdicts
}

test "the general rule governs when no exception applies" {
  expect governing_rule(x, judge([no, no, no, yes])) == 3
  expect governing_rule(x, judge([no, no, no, no])) fails Problem.no_rule(x)
}

test "priority carries through an exception, whether or not that one would apply" {
  verdicts = judge([yes, each(yes, no, unknown), no, yes])
  expect verdicts == [:applies, :overridden(0), :condition_false, :overridden(0)]
  expect governing_rule(x, verdicts) == 0
}

test "two exceptions without priority conflict" {
  expect governing_rule(x, judge([no, yes, yes, yes])) fails Problem.conflict(x)
  expect governing_rule(x, judge([yes, no, yes, yes])) fails Problem.conflict(x)
  expect governing_rule(x, [
    :undecided(:too_large(1, none)),
    :applies,
    :applies,
  ]) fails Problem.conflict(x)
}

test "an exception that may apply leaves the amount unknown" {
  verdicts = judge([unknown, yes, no, yes])
  expect verdicts == [:undecided(:unknown(age)), :blocked(0), :condition_false, :blocked(0)]
  expect governing_rule(x, verdicts) fails Problem.unknown(age)

  // It might conflict with the one that does apply.
  expect governing_rule(x, judge([no, unknown, yes, yes])) fails Problem.unknown(age)
}

test "a fault in one condition is reported before an unknown in another" {
  expect governing_rule(x, judge([no, unknown, faulty, yes])) fails Problem.division_by_zero(
    1,
    none,
  )
}
