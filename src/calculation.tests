import ./checker
import ./number

const allowances = """
  fact income: number
  fact age: number
  fact is_blind: boolean
  fact is_diplomat: boolean

  rule general: tax = max(0, income - allowance) * 20%
  rule immunity: tax = 0 when is_diplomat overrides general

  rule standard: allowance = 12_000
  rule senior: allowance = 15_000 + age when age >= 65 overrides standard
  rule blind: allowance = 16_000 when is_blind overrides standard
  """

fn whole(n: Int) -> Value { :number(number.whole(n)) }

const yes: Value = :boolean(true)
const no: Value = :boolean(false)

// Expects just these questions, in this order, and returns the outcome.
fn calculate(text: Str, amount: Str, interview: [(Str, Value?)]) -> Outcome {
  var calculation = Calculation(Frozen.of(checker.read_draft(text)), amount)
  for (fact, value) in interview {
    expect calculation.question == fact
    calculation.answer(value)
  }

  expect calculation.question is none
  calculation.work.found.names[amount]
}

test "an exception that applies spares the questions of the rule that it overrides" {
  expect calculate(allowances, "tax", [("is_diplomat", yes)]) == :value(whole(0))
}

test "a fact that's used twice is asked for once" {
  outcome = calculate(allowances, "allowance", [("age", whole(70)), ("is_blind", no)])
  expect outcome == :value(whole(15_070))
}

test "an unknown fact isn't asked for again" {
  text = "fact a: boolean rule r: x = a or a or y rule s: y = a"
  expect calculate(text, "x", [("a", none)]) == :problem(:unknown("a"))
}

test "a conflict reaches the amounts that need it" {
  outcome = calculate(allowances, "tax", [
    ("is_diplomat", no),
    ("income", whole(30_000)),
    ("age", whole(70)),
    ("is_blind", yes),
  ])
  expect outcome == :problem(:conflict("allowance"))
}

test "the general rule isn't used while an exception may apply" {
  expect calculate(allowances, "tax", [("is_diplomat", none)]) == :problem(:unknown("is_diplomat"))
}

test "a long chain of amounts, each used twice, takes no stack and little time" {
  var text = "fact a0: number"
  for i in 1..=3_000 { text.add("\nrule r{i}: a{i} = max(a{i - 1}, a{i - 1}) + 1") }

  expect calculate(text, "a3000", [("a0", whole(5))]) == :value(whole(3_005))
}

test "a conflict to the right of an unknown leaves an unknown, which `and false` can make up for" {
  rules = "fact a: boolean rule s: y = true rule t: y = false rule r: x ="
  expect calculate("{rules} a and y", "x", [("a", none)]) == :problem(:unknown("a"))
  expect calculate("{rules} a and y and false", "x", [("a", none)]) == :value(no)
  expect calculate("{rules} a and y and false", "x", [("a", yes)]) == :problem(:conflict("y"))
}
