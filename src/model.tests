// Compares a session with a plain model, on random drafts and households. The model is written from
// README.md, and calls none of the server's code.
import big { Integer }
import json
import random
import ./session { Session }

// ## Random drafts

// The facts are n0 to n2 and b0 to b2. The amounts are a0 to a3, and each may use those before it.
type Expression = whole(Int) | fact(Text) | amount(Int) | apply(Text, List<Expression>)

type Rule { name: Text, formula: Expression, condition: Expression?, overrides: List<Int> }

fn any_number(edit rng: random.Rng, amounts: Int, depth: Int) -> Expression {
  if depth == 0 or rng.below(4) == 0 {
    if amounts > 0 and rng.below(2) == 0 { return :amount(rng.below(amounts)) }
    return if rng.below(2) == 0 { :whole(rng.below(4)) } else { :fact("n{rng.below(3)}") }
  }

  sign = ["+", "-", "min", "max", "*", "/", "if", "round", "brackets"][rng.below(9)]
  first = any_number(edit rng, amounts, depth - 1)
  :apply(sign, match sign {
    "round" | "brackets" => [first]
    "*" | "/" => [first, any_number(edit rng, 0, 0)]  // This keeps the numbers short.
    "if" => [
      any_test(edit rng, amounts, depth - 1),
      first,
      any_number(edit rng, amounts, depth - 1),
    ]
    else => [first, any_number(edit rng, amounts, depth - 1)]
  })
}

fn any_test(edit rng: random.Rng, amounts: Int, depth: Int) -> Expression {
  if depth == 0 or rng.below(3) == 0 { return :fact("b{rng.below(3)}") }
  sign = ["not", "and", "or", "and", "or", "<", ">=", "=="][rng.below(8)]
  :apply(sign, match sign {
    "not" => [any_test(edit rng, amounts, depth - 1)]
    "and" | "or" => [any_test(edit rng, amounts, depth - 1), any_test(edit rng, amounts, depth - 1)]
    else => [any_number(edit rng, amounts, depth - 1), any_number(edit rng, amounts, depth - 1)]
  })
}

fn any_rules(edit rng: random.Rng, amount: Int) -> List<Rule> {
  var rules = List<Rule>()
  for at in 0..1 + rng.below(5) {
    var overrides = List<Int>()
    for earlier in 0..at {
      if rng.below(3) > 0 { overrides.push(earlier) }
    }

    is_general = at == 0 and rng.below(8) > 0
    condition: Expression? = if is_general { none } else { any_test(edit rng, amount, 2) }
    rules.push(Rule {
      name: "r{amount}_{at}",
      formula: any_number(edit rng, amount, 2),
      condition,
      overrides,
    })
  }

  rules
}

fn written(expression: Expression) -> Text {
  match expression {
    :whole(n) => "{n}"
    :fact(name) => name
    :amount(n) => "a{n}"
    :apply(sign, operands) => {
      parts = operands.map(operand => written(operand))
      match sign {
        "not" => "(not {parts[0]})"
        "min" | "max" => "{sign}({parts[0]}, {parts[1]})"
        "if" => "(if {parts[0]} then {parts[1]} else {parts[2]})"
        "round" => "round({parts[0]}, 0.5, floor)"
        "brackets" => "brackets({parts[0]}, 10% above 0, 50% above 2)"
        else => "({parts[0]} {sign} {parts[1]})"
      }
    }
  }
}

// The lines are shuffled, since their order isn't meant to matter.
fn draft_text(edit rng: random.Rng, amounts: [List<Rule>]) -> Text {
  var lines = List.filled_by(3, i => "fact n{i}: number fact b{i}: boolean")
  for amount, rules in amounts {
    for rule in rules {
      var line = "rule {rule.name}: a{amount} = {written(rule.formula)}"
      if rule.condition is some(condition) { line.add(" when {written(condition)}") }
      weaker = rule.overrides.map(at => copy rules[at].name)
      if not weaker.is_empty() { line.add(" overrides {weaker.join(", ")}") }
      lines.push(line)
    }
  }

  rng.shuffle(edit lines)
  lines.join("\n")
}

// ## The model

// It isn't reduced, and `bottom` is positive. True is 1 and false is 0.
type Ratio { top: Integer, bottom: Integer }

fn ratio(top: Int, bottom: Int = 1) -> Ratio {
  Ratio { top: Integer.from_int(top), bottom: Integer.from_int(bottom) }
}

fn truth(holds: Bool) -> Ratio {
  ratio(if holds { 1 } else { 0 })
}

fn sum(a: Ratio, b: Ratio) -> Ratio {
  Ratio { top: a.top.mul(b.bottom).add(b.top.mul(a.bottom)), bottom: a.bottom.mul(b.bottom) }
}

fn product(a: Ratio, b: Ratio) -> Ratio {
  Ratio { top: a.top.mul(b.top), bottom: a.bottom.mul(b.bottom) }
}

fn difference(a: Ratio, b: Ratio) -> Ratio { sum(a, product(b, ratio(-1))) }
fn order(a: Ratio, b: Ratio) -> Int { difference(a, b).top.sign() }

fn larger(a: Ratio, b: Ratio) -> Ratio {
  if order(a, b) > 0 { a } else { b }
}

// If several conditions have problems, README.md doesn't say which is reported, so this lists each.
type NoValue { is_unknown: Bool, problems: List<Text> }

fn fault(problem: Str) -> NoValue { NoValue { is_unknown: false, problems: [problem] } }

// A fact that isn't in `facts` is unknown.
type Model { facts: Map<Text, Int>, needed: Set<Text> = Set() }

fn Model.value(edit self, amounts: [List<Rule>], expression: Expression) -> Ratio fails NoValue {
  match expression {
    :whole(n) => ratio(n)
    :fact(name) => {
      @needed.add(name)
      ratio(@facts.get(name) else fail NoValue { is_unknown: true, problems: ["unknown {name}"] })
    }
    :amount(n) => @amount(amounts, n)
    :apply(sign, operands) => @apply(amounts, sign, operands)
  }
}

fn Model.apply(edit self, amounts: [List<Rule>], sign: Str, operands: [Expression]) -> Ratio
    fails NoValue {
  a = @value(amounts, operands[0]) catch left {
    if not left.is_unknown or sign is not "and" | "or" { fail left }
    right = @value(amounts, operands[1]) catch _ { fail left }
    if right != truth(sign == "or") { fail left }
    return right
  }

  is_zero = a.top.is_zero()
  match sign {
    "not" => return truth(is_zero)
    "and" | "*" => if is_zero { return a }
    "or" => if not is_zero { return a }
    "if" => return @value(amounts, operands[if is_zero { 2 } else { 1 }])
    "round" => {
      halves = a.top.mul_int(2).div_rem_floor(a.bottom) else panic("bottom is positive")
      return Ratio { top: halves.quotient, bottom: Integer.from_int(2) }
    }
    "brackets" => {
      surcharge = product(larger(difference(a, ratio(2)), ratio(0)), ratio(4, 10))
      return sum(product(larger(a, ratio(0)), ratio(1, 10)), surcharge)
    }
    else => {}
  }

  b = @value(amounts, operands[1])
  if sign == "/" and b.top.is_zero() { fail fault("division_by_zero") }
  match sign {
    "+" => sum(a, b)
    "-" => difference(a, b)
    "*" => product(a, b)
    "/" => product(a, Ratio { top: b.bottom.mul_int(b.top.sign()), bottom: b.top.abs() })
    "min" => if order(a, b) < 0 { a } else { b }
    "max" => larger(a, b)
    "<" => truth(order(a, b) < 0)
    ">=" => truth(order(a, b) >= 0)
    "==" => truth(order(a, b) == 0)
    else => b  // `and` and `or`
  }
}

fn outranks(rules: [Rule], strong: Int, weak: Int) -> Bool {
  rules[strong].overrides.any(next => next == weak or outranks(rules, next, weak))
}

fn Model.amount(edit self, amounts: [List<Rule>], amount: Int) -> Ratio fails NoValue {
  rules = amounts[amount]
  var applying = List<Int>(), in_doubt = List<Int>(), faults = List<Text>(), unknowns = List<Text>()
  for at, rule in reverse rules {
    if (applying + in_doubt).any(strong => outranks(rules, strong, at)) { continue }
    holds = @value(amounts, rule.condition else :whole(1)) catch e {
      if e.is_unknown { unknowns += e.problems } else { faults += e.problems }
      in_doubt.push(at)
      continue
    }

    if not holds.top.is_zero() { applying.push(at) }
  }

  if applying.size > 1 {
    fail fault("conflict {applying.sorted().map(at => copy rules[at].name).join(" ")}")
  }

  if not faults.is_empty() { fail NoValue { is_unknown: false, problems: faults } }
  if not unknowns.is_empty() { fail NoValue { is_unknown: true, problems: unknowns } }
  @value(amounts, rules[applying.first() else fail fault("no_rule a{amount}")].formula)
}

// ## The comparison

fn ratio_in(text: Str) -> Ratio {
  (top, bottom) = text.cut('/')
  places = text.cut('.').1?.size else 0
  Ratio {
    top: Integer.parse_decimal(top.replace(".", "")) else panic("{text} isn't a number"),
    bottom: Integer.parse_decimal(bottom else "1{"0".repeat(places)}") else panic("no bottom"),
  }
}

fn problem_in(outcome: json.Node) -> Text {
  kind = outcome.at("kind").text()
  match kind {
    "unknown" => "unknown {outcome.at("fact").text()}"
    "conflict" => "conflict {outcome.at("rules").decode<List<Text>>().join(" ")}"
    "no_rule" => "no_rule {outcome.at("amount").text()}"
    else => kind
  }
}

type Household { facts: Map<Text, Int>, asked: List<Text> = [], reply: Text = "" }

fn Household.answer(edit self, edit server: Session, name: Str) {
  fact = json.parse(@reply).at("fact").text()
  @asked.push(fact)
  request = json.object().put("type", "answer").put("household", name).put("fact", fact)
  line = match @facts.get(fact) {
    none => request.put("value", json.Tree.null).finish()
    some(n) => if fact[0] == 'b' {
      request.put("value", n == 1).finish()
    } else {
      request.put("value", n).finish()
    }
  }

  @reply = json.encode(server.respond(line))
}

// Runs the households through a3 on one session, answering their questions in a random order.
fn run_together(edit rng: random.Rng, text: Str, edit households: [Household]) {
  var server = Session()
  expect server.respond(
    json.object().put("type", "load").put("draft", "d").put("text", text).finish()
  ) is :loaded(_)
  for at, edit household in households {
    open = `{"type":"open","draft":"d","amount":"a3","household":"#"}`.replace("#", "{at}")
    household.reply = json.encode(server.respond(open))
  }

  while households.any(household => is_ask(household.reply)) {
    at = rng.below(households.size)
    if is_ask(households[at].reply) { households[at].answer(edit server, "{at}") }
  }
}

fn is_ask(reply: Str) -> Bool { reply.starts_with(`{"type":"ask"`) }

fn any_facts(edit rng: random.Rng) -> Map<Text, Int> {
  var facts = Map<Text, Int>()
  for i in 0..3 {
    facts["n{i}"] = rng.below(9) - 2
    facts["b{i}"] = rng.below(2)
  }

  facts
}

// Returns the kind of each household's outcome.
fn compare_with_model(seed: u64) -> List<Text> {
  var rng = random.new(seed), kinds = List<Text>()
  amounts = List.filled_by(4, amount => any_rules(edit rng, amount))
  var households = List.filled_by(6, _ => Household {
    facts: any_facts(edit rng).filter((_, _) => rng.below(6) > 0),
  })

  run_together(edit rng, draft_text(edit rng, amounts), edit households)
  for household in households {
    reply = json.parse(household.reply)
    outcome = reply.at("outcome")
    var model = Model { facts: household.facts }
    {
      wanted = model.amount(amounts, 3)
      expect order(ratio_in(outcome.at("value").text()), wanted) == 0
    } catch NoValue(wanted) {
      expect wanted.problems.has(problem_in(outcome))
    }

    expect household.asked.sorted() == model.needed.keys().sorted()
    kinds.push(outcome.at("kind").text())
  }

  kinds
}

test "outcomes and questions match the model's" (seed: u64) { _ = compare_with_model(seed) }

test "the random drafts often reach each kind of outcome" {
  var counts = Map<Text, Int>()
  for seed in 0..200 {
    for kind in compare_with_model(u64(seed)) { counts.increment(kind) }
  }

  expect counts.size == 5 and counts.all((_, count) => count >= 10)
}

// This doesn't use the model's rules, so it would catch a mistake that they share.
test "an amount that's given despite an unknown fact doesn't depend on that fact" (seed: u64) {
  var rng = random.new(seed)
  amounts = List.filled_by(4, amount => any_rules(edit rng, amount))
  known = any_facts(edit rng).filter((_, _) => rng.below(4) > 0)
  var households: List<Household> = [Household { facts: known }]
  for _ in 0..6 {
    var facts = any_facts(edit rng)
    for name, value in known { facts[name] = value }

    households.push(Household { facts })
  }

  run_together(edit rng, draft_text(edit rng, amounts), edit households)
  values =
    households.map(household => json.parse(household.reply).at("outcome").at("value").opt_text())
  despite_unknowns = values[0] else return
  for value in values { expect value is none or value == despite_unknowns }
}
