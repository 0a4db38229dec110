fn mistake_in(text: Str) -> Text {
  _ = parse(text) catch mistake { return "{mistake.line}: {mistake.message}" }
  "none"
}

test "facts are declared with their kinds, among comments" {
  parsed = parse("# Déjà vu\nfact income: number # yearly\r\n\nfact is_blind : boolean")
  expect parsed.facts == Map.of_pairs([("income", Kind.number), ("is_blind", Kind.boolean)])
}

test "a mistake in a fact is reported with its line" {
  expect mistake_in("fact a: number\nfact a: number") == "2: there are two facts named a"
  expect mistake_in("\n\nfact a: money")
    == "3: expected `number`, `boolean` or `group`, but found `money`"
  expect mistake_in("fact when: number") == "1: expected a name, but found `when`"
  expect mistake_in("fact a\n\n") == "1: expected `:`, but found the end"
  expect mistake_in("fact é") == "1: unexpected character `é`"
  expect mistake_in("fact {"a".repeat(100)}: number") == "none"
  expect mistake_in("fact {"a".repeat(101)}: number") == "1: a name may have 100 characters"
}

// Writes a formula again, with parentheses around each operation.
fn grouped(formula: Str) -> Text {
  parsed = parse("rule r: x = {formula}")
  show(parsed.terms, parsed.rules["x"][0].formula.root)
}

fn show(terms: [Term], id: TermId) -> Text {
  match terms[id].form {
    :literal(:number(value)) => "{value}"
    :literal(:boolean(value)) => "{value}"
    :literal(:members(_)) => panic("a draft lists no members")
    :name(name) | :member_name(name) => name
    :negative(a) => "(-{show(terms, a)})"
    :negation(a) => "(not {show(terms, a)})"
    :arithmetic(operator, a, b) => "({show(terms, a)} {operator.sign} {show(terms, b)})"
    :comparison(operator, a, b) => "({show(terms, a)} {operator.sign} {show(terms, b)})"
    :logic(operator, a, b) => "({show(terms, a)} {operator.sign} {show(terms, b)})"
    :choice(a, b, c) => "({show(terms, a)} ? {show(terms, b)} : {show(terms, c)})"
    :rounding(a, step, mode) => "({show(terms, a)} {mode} to {step})"
    :brackets(a, rising) =>
      "({show(terms, a)} at {rising.map(each => (each.threshold, each.rate))})"
    :total(total) => "({total.operator.name} {show(terms, total.operand)} over {total.group})"
  }
}

test "operators bind as they do in arithmetic and logic" {
  expect grouped("a - b - c * d / e") == "((a - b) - ((c * d) / e))"
  expect grouped("-a * (b + 12_500) + 7.5%") == "(((-a) * (b + 12500)) + 0.075)"
  expect grouped("a or not b <= c + 1 and true") == "(a or ((not (b <= (c + 1))) and true))"
  expect grouped("if a then 1 else if b then 2 else 3 + 4") == "(a ? 1 : (b ? 2 : (3 + 4)))"
  expect grouped("max(0, min(a, b))") == "(0 max (a min b))"
}

test "a rule keeps its line and its formula's text" {
  rule = parse("\nrule r: x = (a +\n b) # why\nfact a: number").rules["x"][0]
  expect rule.line == 2 and rule.formula.text == "(a +\n b)"
}

test "a rule may have a condition, and override other rules" {
  rule = parse("rule r: x = 1 when a > 2 overrides s, t").rules["x"][0]
  expect rule.condition?.text == "a > 2" and rule.overrides == ["s", "t"]
}

test "a mistake in a rule is reported with its line" {
  expect mistake_in("rule r: x = 1\nrule r: y = 1") == "2: there are two rules named r"
  expect mistake_in("rule r: x = 1\nfact x: number") == "2: x is a fact, so no rule can define it"
  expect mistake_in("fact x: number\nrule r: x = 1") == "2: x is a fact, so no rule can define it"
  expect mistake_in("rule r: x = 1 +\nrule s: y = 1") == "2: expected a formula, but found `rule`"
  expect mistake_in("rule r: x = 1,000") == "1: expected `fact` or `rule`, but found `,`"
  expect mistake_in("rule r: x = 1.2.3") == "1: `1.2.3` isn't a well-formed number"
}

test "a formula may be long, but not endlessly deep" {
  expect mistake_in("rule r: x = {"1 + ".repeat(5000)}1") == "none"
  expect mistake_in("rule r: x = {"(".repeat(199)}1{")".repeat(199)}") == "none"
  opener = each("(", "-", "not ", "if a then b else ", "min(")
  expect mistake_in("rule r: x = {opener.repeat(200)}1") == "1: a formula may nest 200 levels deep"
}

test "each way to nest is one level, whatever operators come before it" {
  operators = each("", "1 + ", "a or b and 1 < 2 + 3 * ")
  (opener, closer) = each(
    ("(", ")"),
    ("if ", " then 1 else 2"),
    ("if a then 1 else ", ""),
    ("min(1, ", ")"),
    ("sum(g, ", ")"),
    ("round(", ", 1, up)"),
    ("brackets(", ", 1% above 0)"),
  )
  count = each(199, 200)  // The innermost number is a level too.
  mistake = mistake_in("rule r: x = {"{operators}{opener}".repeat(count)}1{closer.repeat(count)}")
  expect mistake == if count == 199 { "none" } else { "1: a formula may nest 200 levels deep" }
}

test "rounding names its step and mode, and thresholds rise" {
  expect grouped("round(a + 1, 0.05, half_even)") == "((a + 1) half_even to 0.05)"
  expect grouped("brackets(a, 10% above -5, -2% above 9)") == "(a at [(-5, 0.1), (9, -0.02)])"
  expect mistake_in("rule r: x = round(a, 0, up)") == "1: a rounding step can't be 0"
  expect mistake_in("rule r: x = round(a, 1)") == "1: expected `,`, but found `)`"
  expect mistake_in("rule r: x = round(a, 1, near)").starts_with("1: expected one of up, down,")
  expect mistake_in("rule r: x = brackets(a, 1% above 5,\n 2% above 5)")
    == "2: each threshold has to be higher than the one before"
  expect mistake_in("rule r: x = brackets(a, 1% above 0, 2% above 9, 3% above 5)")
    == "1: each threshold has to be higher than the one before"
}

test "a refused number says what's wrong with it" {
  expect mistake_in("fact n: number rule t: top = 5 rule r: x = brackets(n, 10% above top)")
    == "1: a threshold must be a plain number, but found `top`"
  expect mistake_in("rule r: x = round(1, -1, up)")
    == "1: a step must be a plain number above zero, but found `-`"
  expect mistake_in("rule r: x = 1.") == "1: `1.` isn't a well-formed number"
  expect mistake_in("rule r: x = 5%%") == "1: `5%%` isn't a well-formed number"
  nines = "9".repeat(201)
  expect mistake_in("rule r: x = {nines}")
    == "1: expected a number of up to 200 digits, but found `{nines}`"
}

// Each place where only a number will do, and what's said of anything else there.
const number_places: List<(Text, Text)> = [
  ("round(1,\n#, up)", "a step must be a plain number above zero"),
  ("brackets(1,\n# above 0)", "a rate must be a plain number"),
  ("brackets(1, -\n# above 0)", "a rate must be a plain number"),
  ("brackets(1, 1% above\n#)", "a threshold must be a plain number"),
  ("brackets(1, 1% above -\n#)", "a threshold must be a plain number"),
]

test "wherever a number is needed, anything else is refused for not being one" {
  (place, reason) = each(number_places)
  other = each("top", "n_1", "true", "min", "(", ")", "+", ",")
  expect mistake_in("rule r: x = {place.replace("#", other)}") == "2: {reason}, but found `{other}`"
}

test "wherever a number stands, only a well-formed one is refused for its length" {
  place = each(number_places.map(pair => pair.0) + ["1 +\n#"])
  digits = "7".repeat(each(1, 190, 201, 2_000))
  good: List<Text> = ["", "_007", ".3", "%", ".3_3%"]
  ending = each(good + [".", "._", ".%", "..3", ".3.3", "%%", "%3", "%.3"])
  wanted: Text = if not good.has(ending) {
    "2: `{digits}{ending}` isn't a well-formed number"
  } else if digits.size > 200 {
    "2: expected a number of up to 200 digits, but found `{digits}{ending}`"
  } else {
    "none"
  }

  expect mistake_in("rule r: x = {place.replace("#", digits + ending)}") == wanted
}

test "a draft has 50,000 tokens at most" {
  largest = "rule r: x = 1{"+1".repeat(24_997)}"
  expect mistake_in(largest) == "none"
  expect mistake_in("{largest}\n+") == "2: a draft may have 50000 words, numbers and signs"
}

test "a percentage has the same limit as any number" {
  expect mistake_in("rule r: x = 0.{"0".repeat(196)}1%") == "none"
  expect mistake_in("rule r: x = 0.{"0".repeat(197)}1%")
    .starts_with("1: expected a number of up to")
}

test "`of` and `group` can still be names" {
  parsed = parse("fact group: group fact of of group: number rule of: x of group = of")
  expect parsed.facts == Map.of_pairs([("group", Kind.group), ("of", Kind.number)])
  expect parsed.group_of.keys() == ["of", "x"] and parsed.group_of.values() == ["group", "group"]
}

test "a group isn't of a group, and an amount's rules agree about its group" {
  expect mistake_in("\nfact toys of g: group") == "2: toys is a group, so it can't be of g"
  (first, second) = each(("", "of g"), ("of g", ""), ("of g", "of h"))
  expect mistake_in("rule r: x {first} = 1\nrule s: x {second} = 2")
    == "2: s and r disagree about x's group"
}

test "a total's word is a name unless a parenthesis follows it" {
  word = each("sum", "count", "any", "all")
  expect grouped("# * #(#, # + 1) - 2".replace("#", word))
    == "((# * (# (# + 1) over #)) - 2)".replace("#", word)
}
