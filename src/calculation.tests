import ./checker
import ./findings { Outcome }
import ./number

const allowances = """
  fact income: number
  fact age: number
  fact is_blind: boolean
  fact is_diplomat: boolean

  rule general: tax = max(0, income - allowance) * 20%
  rule immunity: tax = 0 when is_diplomat overrides general

  rule standard: allowance = 12_000
  rule senior: allowance = 15_000 + age when age >= 65 overrides standard
  rule blind: allowance = 16_000 when is_blind overrides standard
  """

fn whole(n: Int) -> Value { :number(number.whole(n)) }

const yes: Value = :boolean(true)
const no: Value = :boolean(false)

// Expects just these questions, in this order. A member's fact is written as in `age.ada`.
fn calculate(text: Str, amount: Str, answers: [(Str, Value?)]) -> Outcome {
  var calculation = Calculation("ann", Frozen.of(checker.read_draft(text)), amount)
  for (fact, value) in answers {
    (name, member) = fact.cut('.')
    expect calculation.question == Name { text: name, member }
    calculation.answer(value)
  }

  expect calculation.question is none
  calculation.work.found.names[Name { text: amount }]
}

test "an exception that applies spares the questions of the rule that it overrides" {
  expect calculate(allowances, "tax", [("is_diplomat", yes)]) == :value(whole(0))
}

test "a fact that's used twice is asked for once" {
  outcome = calculate(allowances, "allowance", [("age", whole(70)), ("is_blind", no)])
  expect outcome == :value(whole(15_070))
}

test "an unknown fact isn't asked for again" {
  text = "fact a: boolean rule r: x = a or a or y rule s: y = a"
  expect calculate(text, "x", [("a", none)]) == :problem(:unknown(Name { text: "a" }))
}

test "a conflict reaches the amounts that need it" {
  outcome = calculate(allowances, "tax", [
    ("is_diplomat", no),
    ("income", whole(30_000)),
    ("age", whole(70)),
    ("is_blind", yes),
  ])
  expect outcome == :problem(:conflict(Name { text: "allowance" }))
}

test "the general rule isn't used while an exception may apply" {
  expect calculate(allowances, "tax", [("is_diplomat", none)])
    == :problem(:unknown(Name { text: "is_diplomat" }))
}

test "a long chain of amounts, each used twice, takes no stack and little time" {
  var text = "fact a0: number"
  for i in 1..=3_000 { text.add("\nrule r{i}: a{i} = max(a{i - 1}, a{i - 1}) + 1") }

  expect calculate(text, "a3000", [("a0", whole(5))]) == :value(whole(3_005))
}

const conflicting = "fact a: boolean rule s: y = true rule t: y = false"

test "an unknown doesn't hide a conflict to its right" {
  condition = each("a and y and false", "a or y or true", "a and y", "a or y")
  text = "{conflicting} rule general: x = 100 rule exempt: x = 0 when {condition} overrides general"
  expect calculate(text, "x", [("a", none)]) == :problem(:conflict(Name { text: "y" }))
}

test "a fault in one condition doesn't hide a conflict in another, whichever is written first" {
  (first, second) = each(("1 / 0 > 0", "y"), ("y", "1 / 0 > 0"))
  text = "{conflicting} rule p: x = 1 when {first} rule q: x = 2 when {second}"
  expect calculate(text, "x", []) == :problem(:conflict(Name { text: "y" }))
}

test "a division that's guarded by an unknown leaves that unknown" {
  text = "fact a: boolean rule r: x = a and 1 / 0 > 0"
  expect calculate(text, "x", [("a", none)]) == :problem(:unknown(Name { text: "a" }))
}

// ## Totals

const family = """
  fact kids: group fact jobs: group
  fact n of kids: number fact b of kids: boolean fact pay of jobs: number
  """

const three: Value = :members(["ada", "ben", "cy"])

fn total(formula: Str, answers: [(Str, Value?)]) -> Outcome {
  calculate("{family} rule r: x = {formula}", "x", answers)
}

test "totals take each member in order, and share the group and its facts" {
  outcome = total("sum(kids, n) * count(kids, n > 1)", [
    ("kids", three),
    ("n.ada", whole(1)),
    ("n.ben", whole(10)),
    ("n.cy", whole(100)),
  ])
  expect outcome == :value(whole(222))
}

test "an unknown group isn't an empty one" {
  (formula, if_empty) = each(
    ("sum(kids, 0)", whole(0)),
    ("count(kids, false)", whole(0)),
    ("any(kids, false)", no),
    ("all(kids, true)", yes),
  )
  expect total(formula, [("kids", :members([]))]) == :value(if_empty)
  expect total(formula, [("kids", none)]) == :problem(:unknown(Name { text: "kids" }))
}

test "namesakes in two groups are unrelated" {
  ada: Value = :members(["ada"])
  outcome = total("sum(kids, n) - sum(jobs, pay)", [
    ("kids", ada),
    ("n.ada", whole(7)),
    ("jobs", ada),
    ("pay.ada", whole(2)),
  ])
  expect outcome == :value(whole(5))
}

test "past a member's unknown, `any` passes on a conflict, but no other fault" {
  rules = "any(kids, y) rule s: y of kids = true when 1 / n > 0 rule t: y of kids = true when n > 1"
  expect total(rules, [("kids", three), ("n.ada", none), ("n.ben", whole(2))])
    == :problem(:conflict(Name { text: "y", member: "ben" }))
  expect total(rules, [("kids", three), ("n.ada", none), ("n.ben", whole(0)), ("n.cy", whole(1))])
    == :value(yes)
  expect total(rules, [("kids", three), ("n.ada", whole(-1))])
    == :problem(:no_rule(Name { text: "y", member: "ada" }))
}

test "a fault names a member only if it arises in that member's own working" {
  nines = "9".repeat(200)
  expect total("sum(kids, 1 / 0)", [("kids", three)]) == :problem(:division_by_zero(2, "ada"))
  expect total("sum(kids, y) rule s: y = 1 / 0", [("kids", three)])
    == :problem(:division_by_zero(2, none))
  expect total("sum(kids,\n{nines} + 1)", [("kids", three)]) == :problem(:too_large(3, "ada"))
  expect total("sum(kids,\n{nines} * n)", [
    ("kids", three),
    ("n.ada", whole(1)),
    ("n.ben", whole(1)),
  ]) == :problem(:too_large(2, none))
}
