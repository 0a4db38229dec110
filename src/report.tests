import ./calculation { Calculation }
import ./checker

// Explains x, for a household whose facts are all unknown.
fn explained(text: Str) -> List<RuleReport> {
  var calculation = Calculation("ann", Frozen.of(checker.read_draft("fact b: boolean {text}")), "x")
  while calculation.question is not none { calculation.answer(none) }

  rules(calculation.work, Name { text: "x" })
}

fn statuses(first: Str, second: Str) -> Text {
  reports = explained("""
    rule general: x = 1
    rule first: x = 2 when {first} overrides general
    rule second: x = 3 when {second} overrides general
    """)
  reports.map(report => "{report.rule} {report.status.name} {report.by else "-"}").join(", ")
}

test "each rule says whether it applied, and why not" {
  expect statuses("false", "false")
    == "first condition_false -, second condition_false -, general governs -"
  expect statuses("false", "true")
    == "first condition_false -, second governs -, general overridden second"
  expect statuses("true", "true")
    == "first conflicts -, second conflicts -, general overridden first"
  expect statuses("b", "false")
    == "first undecided -, second condition_false -, general blocked first"
  expect statuses("b", "true")
    == "first undecided -, second may_govern -, general overridden second"
}

fn operations(formula: Str) -> List<Text> {
  explained("rule r: x = {formula}")[0].formula.steps.filter_map(step => step.operation)
}

test "the steps show each operation's operands, in the order that they were worked out" {
  expect operations("round(max(0, 10 / 3) * -2, 0.01, half_up)")
    == ["10 / 3", "max(0, (10/3))", "-(2)", "(10/3) * -2", "round((-20/3), 0.01, half_up)"]
  expect operations("if not b or 1 < 2 then 5 else 1 + 1")
    == ["not ?", "1 < 2", "? or true", "if true then 5 else _"]
}

test "brackets show each one's share" {
  report = explained("rule r: x = brackets(150, 10% above 0, 20% above 100, 30% above 200)")[0]
  expect report.formula.steps[0].shares == [
    Share { from: "0", to: "100", rate: "0.1", value: "10" },
    Share { from: "100", to: "150", rate: "0.2", value: "10" },
  ]
}

test "a rule that was overridden shows no work" {
  report = explained("rule r: x = 1 + 1 when b rule s: x = 2 overrides r")[1]
  expect report.when == Working { text: "b", steps: [], outcome: none }
  expect report.formula == Working { text: "1 + 1", steps: [], outcome: none }
}

test "a blocked rule names the undecided one, wherever that's listed" {
  expect statuses("false", "b")
    == "first condition_false -, second undecided -, general blocked second"
}

test "a rule doesn't conflict just because its rival's condition needs an amount that does" {
  reports = explained("""
    rule first: x = 1
    rule second: x = 2 when y
    rule yes: y = true
    rule no: y = false
    """)
  expect reports.map(report => report.status) == [:may_govern, :undecided]
}
