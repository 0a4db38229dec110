// Random drafts, for the tests that compare the server with a model. They use every part of the
// language that README.md describes.
import random

// The facts are n0 to n2 and b0 to b2. The amounts are a0 to a3, and each may use those before it.
// If there are groups, they're g0, whose members have the facts ng0 and bg0, and likewise g1.
pub data Draft { amounts: List<Amount>, text: Text }

pub data Amount { is_boolean: Bool, group: Text?, rules: List<Rule> }

pub data Rule {
  name: Text,
  formula: Expression,
  condition: Expression?,
  overrides: List<Int>,
  line: Int = 0,
}

// Each number that's written in a draft is a count of hundredths.
pub type Expression =
  | number(hundredths: Int)
  | truth(Bool)
  | fact(Text)
  | member_fact(Text)
  | amount(Int)
  | apply(Operator, List<Expression>)

// The signs include `if`, `min` and `max`. A minus before one operand is "negative", and
// parentheses that weren't needed are "()".
pub type Operator =
  | sign(Text)
  | round(step: Int, mode: Text)
  | brackets(List<Bracket>)
  | total(word: Text, group: Text)

pub data Bracket { rate: Int, threshold: Int }

const modes: List<Text> = ["up", "down", "ceiling", "floor", "half_up", "half_down", "half_even"]

// ## Drawing

// What a formula is for, which settles what it may use.
type Place = without_groups | household | member(group: Text)

pub fn any_draft(edit rng: random.Rng, has_groups: Bool) -> Draft {
  var amounts = List<Amount>()
  for at in 0..4 {
    is_boolean = rng.below(4) == 0
    group: Text? = if has_groups and at < 3 and rng.below(3) > 0 {
      any_group(edit rng)
    } else {
      none
    }

    place: Place = match group {
      some(name) => :member(name)
      none => if has_groups { :household } else { :without_groups }
    }

    rules = any_rules(edit rng, amounts, place, is_boolean)
    amounts.push(Amount { is_boolean, group, rules })
  }

  lines = shuffled_lines(edit rng, amounts, has_groups)
  for edit amount in amounts {
    for edit rule in amount.rules {
      rule.line = 1
        + (lines.find_where(line => line.starts_with("rule {rule.name}:"))
          else panic("it was written"))
    }
  }

  Draft { amounts, text: lines.join("\n") }
}

// Most are of one group, so that they can use each other.
fn any_group(edit rng: random.Rng) -> Text {
  if rng.below(4) > 0 { "g0" } else { "g1" }
}

fn any_rules(
  edit rng: random.Rng,
  amounts: [Amount],
  place: Place,
  is_boolean: Bool,
) -> List<Rule> {
  var rules = List<Rule>()
  for at in 0..1 + rng.below(5) {
    overrides = List.filled_by(at, earlier => earlier).filter(_ => rng.below(3) > 0)
    is_general = at == 0 and rng.below(8) > 0
    rules.push(Rule {
      name: "r{amounts.size}_{at}",
      formula: if is_boolean {
        any_test(edit rng, amounts, place, 2)
      } else {
        any_number(edit rng, amounts, place, 2)
      },
      condition: if is_general { none } else { any_test(edit rng, amounts, place, 2) },
      overrides,
    })
  }

  rules
}

fn any_number(edit rng: random.Rng, amounts: [Amount], place: Place, depth: Int) -> Expression {
  if place is :household and rng.below(3) == 0 {
    return any_total(edit rng, amounts, ["sum", "count"])
  }

  if depth == 0 or rng.below(4) == 0 {
    if any_use(edit rng, amounts, place, false) is some(amount) { return amount }
    if place is :member(group) and rng.below(2) == 0 { return :member_fact("n{group}") }
    if rng.below(2) == 0 { return :fact("n{rng.below(3)}") }
    return :number([0, 0, 100, 200, 300, 50, 250, 7][rng.below(8)])
  }

  signs = ["+", "-", "min", "max", "*", "/", "if", "round", "brackets", "negative", "()"]
  sign = signs[rng.below(signs.size)]
  first = any_number(edit rng, amounts, place, depth - 1)
  match sign {
    "round" => :apply(:round([1, 50, 100, 200, 200][rng.below(5)], modes[rng.below(7)]), [first])
    "brackets" => :apply(:brackets(any_brackets(edit rng)), [first])
    "negative" | "()" => :apply(:sign(sign), [first])
    // Leaving out the amounts keeps the numbers short.
    "*" | "/" => :apply(:sign(sign), [first, any_number(edit rng, [], place, depth - 1)])
    "if" => :apply(:sign(sign), [
      any_test(edit rng, amounts, place, depth - 1),
      first,
      any_number(edit rng, amounts, place, depth - 1),
    ])
    else => :apply(:sign(sign), [first, any_number(edit rng, amounts, place, depth - 1)])
  }
}

fn any_test(edit rng: random.Rng, amounts: [Amount], place: Place, depth: Int) -> Expression {
  if place is :household and rng.below(3) == 0 {
    return any_total(edit rng, amounts, ["any", "all"])
  }

  if depth == 0 or rng.below(3) == 0 {
    if any_use(edit rng, amounts, place, true) is some(amount) { return amount }
    if place is :member(group) and rng.below(2) == 0 { return :member_fact("b{group}") }
    return if rng.below(8) == 0 { :truth(rng.below(2) == 0) } else { :fact("b{rng.below(3)}") }
  }

  if rng.below(2) == 0 {
    sign = ["<", "<=", ">", ">=", "==", "!="][rng.below(6)]
    return :apply(
      :sign(sign),
      List.filled_by(2, _ => any_number(edit rng, amounts, place, depth - 1)),
    )
  }

  (sign, count) =
    [("not", 1), ("and", 2), ("or", 2), ("and", 2), ("or", 2), ("if", 3), ("()", 1)][rng.below(7)]
  :apply(:sign(sign), List.filled_by(count, _ => any_test(edit rng, amounts, place, depth - 1)))
}

fn any_total(edit rng: random.Rng, amounts: [Amount], words: [Str]) -> Expression {
  word = words[rng.below(words.size)]
  group = any_group(edit rng)
  operand = if word == "sum" {
    any_number(edit rng, amounts, :member(group), 1)
  } else {
    any_test(edit rng, amounts, :member(group), 1)
  }

  :apply(:total(word, group), [operand])
}

// Sometimes returns an earlier amount of this kind.
fn any_use(edit rng: random.Rng, amounts: [Amount], place: Place, is_boolean: Bool) -> Expression? {
  if amounts.is_empty() or rng.below(3) == 0 { return none }
  at = rng.below(amounts.size)
  if amounts[at].group is some(group) and place != :member(group) { return none }
  if amounts[at].is_boolean == is_boolean { :amount(at) } else { none }
}

fn any_brackets(edit rng: random.Rng) -> List<Bracket> {
  var threshold = 50 * rng.below(6) - 200
  List.filled_by(1 + rng.below(4), _ => {
    threshold += 50 + 50 * rng.below(4)
    Bracket { rate: [0, 10, 25, 50, 120, -15][rng.below(6)], threshold }
  })
}

// ## Writing

// The lines are shuffled, since their order isn't meant to matter.
fn shuffled_lines(edit rng: random.Rng, amounts: [Amount], has_groups: Bool) -> List<Text> {
  var lines = List.filled_by(3, i => "fact n{i}: number fact b{i}: boolean")
  if has_groups {
    lines += ["g0", "g1"].map(
      g => "fact {g}: group fact n{g} of {g}: number fact b{g} of {g}: boolean"
    )
  }

  for at, amount in amounts {
    defined: Text = if amount.group is some(group) { "a{at} of {group}" } else { "a{at}" }
    for rule in amount.rules { lines.push(written_rule(defined, rule, amount.rules)) }
  }

  rng.shuffle(edit lines)
  lines
}

pub fn written_rule(defined: Str, rule: Rule, rules: [Rule]) -> Text {
  var line = "rule {rule.name}: {defined} = {written(rule.formula)}"
  if rule.condition is some(condition) { line.add(" when {written(condition)}") }
  weaker = rule.overrides.map(weak => copy rules[weak].name)
  if not weaker.is_empty() { line.add(" overrides {weaker.join(", ")}") }
  line
}

// Adds only the parentheses that are needed, so that the parser has to know what binds tightest.
pub fn written(expression: Expression) -> Text {
  match expression {
    :number(hundredths) => decimal(hundredths)
    :truth(holds) => "{holds}"
    :fact(name) | :member_fact(name) => name
    :amount(n) => "a{n}"
    :apply(:round(step, mode), operands) => "round({written(operands[0])}, {decimal(step)}, {mode})"
    :apply(:total(word, group), operands) => "{word}({group}, {written(operands[0])})"
    :apply(:brackets(rising), operands) => {
      parts = rising.map(bracket => "{bracket.rate}% above {decimal(bracket.threshold)}")
      "brackets({written(operands[0])}, {parts.join(", ")})"
    }
    :apply(:sign(sign), operands) => {
      parts = operands.map(operand => written(operand))
      level = tightness(sign)
      match sign {
        "()" => "({parts[0]})"
        "min" | "max" => "{sign}({parts[0]}, {parts[1]})"
        "if" => "if {parts[0]} then {parts[1]} else {parts[2]}"
        "not" => "not {bound(operands[0], level)}"
        "negative" => "-{bound(operands[0], level)}"
        else => "{bound(operands[0], level)} {sign} {bound(operands[1], level + 1)}"
      }
    }
  }
}

// Writes an operand so that it binds at least this tightly.
fn bound(operand: Expression, level: Int) -> Text {
  is_loose = operand is :apply(:sign(sign), _) and tightness(sign) < level
  if is_loose { "({written(operand)})" } else { written(operand) }
}

table tightness(sign: Str) -> Int {
  "if"                                       => 0
  "or"                                       => 1
  "and"                                      => 2
  "not"                                      => 3
  "<" or "<=" or ">" or ">=" or "==" or "!=" => 4
  "+" or "-"                                 => 5
  "*" or "/"                                 => 6
  else                                       => 7
}

fn decimal(hundredths: Int) -> Text {
  if hundredths < 0 { return "-{decimal(-hundredths)}" }
  if hundredths % 100 == 0 { return "{hundredths / 100}" }
  "{hundredths / 100}.{(hundredths % 100).zero_pad(2)}"
}

// ## What was reached

// A random test shows little if it seldom gets anywhere. This expects that each of the wanted cases
// was seen at least this many times, and that no other was seen.
pub fn expect_reached(seen: [Text], times: Int, wanted: [Text]) {
  expect Set.of(seen).keys().sorted() == wanted.sorted()
  expect wanted.filter(case => seen.count(each => each == case) < times) == []
}
