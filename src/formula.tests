import ./checker
import ./findings { Findings }

// Works out a formula in which every fact is unknown. Returns the outcome, and the facts it needed.
fn worked(formula: Str, member: Text? = none) -> Text {
  checked = checker.read_draft(
    "fact n: number fact m: number fact b: boolean fact kids: group fact age of kids: number "
      + "rule r: x {if member is none { "" } else { "of kids" }} = {formula}"
  )
  root = checked.amounts["x"].rules[0].formula.root
  var found = Findings(checked)
  while found.scope(member).get(root) is none { find(checked.terms, root, member, edit found) }

  outcome: Text = match found.scope(member).of_term(root) {
    :value(:number(n)) => "{n}"
    :value(:boolean(truth)) => "{truth}"
    :problem(:unknown(fact)) => "unknown {fact.text}{whose(fact.member)}"
    :problem(:division_by_zero(line, who)) => "division by zero on line {line}{whose(who)}"
    :problem(:too_large(line, who)) => "too large on line {line}{whose(who)}"
    :value(:members(_)) | :problem(:conflict(_) | :no_rule(_)) =>
      panic("these formulas use no group or amount")
  }

  "{outcome} [{found.names.keys().map(fact => fact.text + whose(fact.member)).join(" ")}]"
}

fn whose(member: Text?) -> Text { member.map(name => " of {name}") else "" }

fn find(terms: [Term], id: TermId, member: Text?, edit found: Findings) {
  outcome = evaluate(terms[id], found.scope(member)) catch goal {
    match goal {
      :term(operand, who) => find(terms, operand, who, edit found)
      :name(fact) => found.names[fact] = :problem(:unknown(fact))
      :subtotal(_) => panic("every group is unknown")
    }

    return
  }

  found.set_term(id, member, outcome)
}

test "each operator gives its exact value" {
  expect worked("100 / 3 * 3 - -0.5 + 10%") == "100.6 []"
  expect worked("min(2, 3) * max(-1, 1 / 7)") == "2/7 []"
  for (sign, wanted) in [
    ("<", "100"),
    ("<=", "110"),
    (">", "001"),
    (">=", "011"),
    ("==", "010"),
    ("!=", "101"),
  ] {
    outcomes = [1, 2, 3].map(n => worked("if {n} {sign} 4 / 2 then 1 else 0"))
    expect outcomes.join("").replace(" []", "") == wanted
  }
}

test "an unknown is neither zero nor false" {
  formula =
    each("n + 1", "1 - n", "2 * n", "n * 0", "0 / n", "-n", "max(n, 0)", "n == 0", "not n > 0")
  expect worked(formula) == "unknown n [n]"
  expect worked("if b then 1 else 2") == "unknown b [b]"
  expect worked("b and true") == "unknown b [b]"
  expect worked("false or b") == "unknown b [b]"
}

test "an operand that can't make a difference isn't needed" {
  expect worked("n + m") == "unknown n [n]"
  expect worked("(2 - 2) * n") == "0 []"
  expect worked("if true then 1 else n") == "1 []"
  expect worked("false and b") == "false []"
  expect worked("true or b") == "true []"
}

test "the right side of `and` or `or` can make up for an unknown, but not for a fault" {
  expect worked("b and false") == "false [b]"
  expect worked("b or true") == "true [b]"
  expect worked("b or n > 0") == "unknown b [b n]"
  expect worked("1\n / 0 > 0 or true") == "division by zero on line 2 []"
}

test "a number that outgrows the limit is a problem, and isn't rounded" {
  expect worked("{"9".repeat(200)} + 1") == "too large on line 1 []"
  expect worked("1 / {"9".repeat(200)} / 2") == "too large on line 1 []"
}

test "only `round` rounds, and brackets don't" {
  expect worked("round(100 / 3, 0.01, half_up) * 3") == "99.99 []"
  expect worked("round(-1_249, 50, floor)") == "-1250 []"
  expect worked("brackets(200 / 3, 10% above 0, -1.5% above 50)") == "4.75 []"
  expect worked("brackets(100 / 3, 10% above 0)") == "10/3 []"
  expect worked(each("round(n, 1, down)", "brackets(n, 0% above 0)")) == "unknown n [n]"
}

test "a member's formula reads that member's facts, and its problems say whose they are" {
  expect worked("age + 1", "ada") == "unknown age of ada [age of ada]"
  expect worked("b or age > 1", "ada") == "unknown b [b age of ada]"
  expect worked("1 / 0", "ada") == "division by zero on line 1 of ada []"
  expect worked("{"9".repeat(200)} + 1", "ada") == "too large on line 1 of ada []"
}
