import ./draft { Arithmetic, Comparison }

fn mistake_in(rules: Str) -> Text {
  _ = read_draft("fact n: number fact b: boolean {rules}") catch mistake {
    return "{mistake.line}: {mistake.message}"
  }

  "none"
}

test "a name may be used before it's defined, but has to be defined" {
  expect mistake_in("rule r: x = if y then late else 0 rule s: y = n > 1 fact late: number")
    == "none"
  expect mistake_in("rule r: x = n +\n m") == "2: no fact or amount is named m"
}

test "an amount can't depend on itself" {
  expect mistake_in("rule r: x = x + 1") == "1: an amount depends on itself: x uses x"
  expect mistake_in("rule q: w = x\nrule r: x = y\nrule s: y = if b then 0 else x")
    == "2: an amount depends on itself: x uses y uses x"
}

test "a circle is reported at a rule that's part of it" {
  expect mistake_in("rule a: x = 1\nrule b: x = x + 1 overrides a")
    == "2: an amount depends on itself: x uses x"
  expect mistake_in("rule a: x = z rule b: z = 1\nrule c: x = 2 when y > 0\nrule d: y = x")
    == "2: an amount depends on itself: x uses y uses x"
}

test "numbers and booleans don't mix" {
  for (formula, message) in [
    ("n + b", "`+` needs a number, but has a boolean"),
    ("-b", "`-` needs a number, but has a boolean"),
    ("max(b, 0)", "`max` needs a number, but has a boolean"),
    ("0 < n < 9", "`<` needs a number, but has a boolean"),
    ("round(b, 1, up)", "`round` needs a number, but has a boolean"),
    ("brackets(b, 1% above 0)", "`brackets` needs a number, but has a boolean"),
    ("not n", "`not` needs a boolean, but has a number"),
    ("b or n", "`or` needs a boolean, but has a number"),
    ("if n then 1 else 2", "`if` needs a boolean, but has a number"),
    ("if b then 1 else b", "`else` needs a number, but has a boolean"),
  ] {
    expect mistake_in("rule r: x = {formula}") == "1: {message}"
  }

  expect mistake_in("rule r: x = n\nrule s: x = b")
    == "2: s makes x a boolean, but another rule makes it a number"
}

test "a condition is checked as a formula is" {
  expect mistake_in("rule r: x = 1 when m") == "1: no fact or amount is named m"
  expect mistake_in("rule r: x = 1 when x > 0") == "1: an amount depends on itself: x uses x"
  expect mistake_in("rule r: x = 1\n when n") == "2: `when` needs a boolean, but has a number"
}

test "an exception overrides rules for its own amount, and never in a circle" {
  expect mistake_in("rule r: x = 1\nrule s: y = 1 overrides r") == "2: no rule for y is named r"
  expect mistake_in("rule r: x = 1 overrides r") == "1: a rule overrides itself: r overrides r"
  expect mistake_in("rule r: x = 1 overrides s rule s: x = 2 overrides t rule t: x = 3 overrides r")
    == "1: a rule overrides itself: r overrides s overrides t overrides r"
}

test "each rule is put after its exceptions" {
  amount =
    read_draft("rule r: x = 1 rule s: x = 2 overrides r rule t: x = 3 overrides r, s").amounts["x"]
  expect amount.rules.map(rule => rule.name) == ["t", "s", "r"]
  expect amount.ranking.exceptions == [[], [0], [1, 0]]
}

// The proofs only cover calculations that don't panic, and one would on an operand of the wrong
// kind.
test "each operand's kind is checked, wherever it stands" {
  (a, b, c) = (each("n", "b"), each("n", "b"), each("n", "b"))
  for sign in Arithmetic.all.map(operator => operator.sign)
      + Comparison.all.map(operator => operator.sign) {
    formula: Text = if sign is "min" | "max" { "{sign}({a}, {b})" } else { "{a} {sign} {b}" }
    expect is_accepted(formula) == (a == "n" and b == "n")
  }

  for sign in ["and", "or"] {
    expect is_accepted("{a} {sign} {b}") == (a == "b" and b == "b")
  }

  expect is_accepted("if {a} then {b} else {c}") == (a == "b" and b == c)
  expect is_accepted("1 + if b then {b} else {c}") == (b == "n" and c == "n")
  expect is_accepted("y + 1 rule s: y = {a}") == (a == "n")
}

fn is_accepted(formula: Str) -> Bool { mistake_in("rule r: x = {formula}") == "none" }

// The groups are declared after what uses them.
fn mistake_with_groups(rules: Str) -> Text {
  mistake_in("\n{rules}\nfact age of kids: number fact kids: group fact jobs: group")
}

test "a member's rule may use that member's facts and amounts, and the household's" {
  expect mistake_with_groups(
    "rule r: x of kids = age + n + y + z rule s: y of kids = 1 rule t: z = 1"
  ) == "none"
}

test "no other rule may use a member's fact or amount" {
  name = each("age", "y")
  rule = each(
    "x = #",
    "x = 1 when # > 0",
    "x of jobs = #",
    "x = sum(jobs, #)",
    "x = # + sum(kids, 1)",
    "x = sum(kids, 1) + #",
  ).replace("#", name)
  expect mistake_with_groups("rule r: {rule} rule s: y of kids = 1")
    == "2: {name} is of kids, so only that group's rules and totals can use it"
}

test "a group isn't a value, and nothing else is a group" {
  expect mistake_with_groups(
    "rule r: x = {each("kids", "kids + 1", "sum(kids, kids)", "if b then kids else kids")}"
  ) == "2: kids is a group, so it has no value"
  name = each("n", "age", "y", "missing")
  use = each("fact f of #: number", "rule r: x of # = 1", "rule r: x = sum(#, 1)")
    .replace("#", name)
  expect mistake_with_groups("{use} rule s: y = 1") == "2: {name} isn't a group"
}

test "a total is only in a household's rule, and has operands of the right kinds" {
  for (rule, message) in [
    ("x = sum(kids, count(jobs, true))", "`count` can't be inside another total"),
    ("x of kids = sum(kids, age)", "`sum` can't be inside a member's rule"),
    ("x of kids = 1 when any(jobs, b)", "`any` can't be inside a member's rule"),
    ("x = sum(kids, b)", "`sum` needs a number, but has a boolean"),
    ("x = count(kids, age)", "`count` needs a boolean, but has a number"),
    ("x = any(kids, age)", "`any` needs a boolean, but has a number"),
    ("x = all(kids, age)", "`all` needs a boolean, but has a number"),
    ("x = not count(kids, b)", "`not` needs a boolean, but has a number"),
    ("x = 1 + all(kids, b)", "`+` needs a number, but has a boolean"),
  ] {
    expect mistake_with_groups("rule r: {rule}") == "2: {message}"
  }

  expect mistake_with_groups("rule r: x = sum(kids, age) + count(jobs, b) when all(kids, age > n)")
    == "none"
}

test "a circle is found through a total" {
  expect mistake_with_groups("rule r: x = sum(kids, x)")
    == "2: an amount depends on itself: x uses x"
  expect mistake_with_groups(
    "rule q: y of kids = 0 rule r: x = sum(kids, y)\nrule s: y of kids = x"
  ) == "3: an amount depends on itself: y uses x uses y"
}
