// Compares a session with a plain model, on random drafts and households. The model is written from
// README.md, and calls none of the server's code.
import big { Integer }
import json
import random
import ./samples { Amount, Bracket, Expression, Operator, Rule }
import ./session { Session }

// ## Numbers

// It's in lowest terms, and `bottom` is positive.
type Ratio { top: Integer, bottom: Integer }

fn reduced(top: Integer, bottom: Integer) -> Ratio {
  var common = bottom.abs(), rest = top.abs()
  while common.div_rem_floor(rest) is some(division) {
    common = replace(edit rest, division.remainder)
  }

  divisor = common.mul_int(bottom.sign())
  Ratio { top: floor_of(top, divisor), bottom: floor_of(bottom, divisor) }
}

fn floor_of(top: Integer, bottom: Integer) -> Integer {
  top.div_rem_floor(bottom)?.quotient else panic("bottom isn't 0")
}

fn ratio(top: Int, bottom: Int = 1) -> Ratio {
  reduced(Integer.from_int(top), Integer.from_int(bottom))
}

fn sum(a: Ratio, b: Ratio) -> Ratio {
  reduced(a.top.mul(b.bottom).add(b.top.mul(a.bottom)), a.bottom.mul(b.bottom))
}

fn product(a: Ratio, b: Ratio) -> Ratio { reduced(a.top.mul(b.top), a.bottom.mul(b.bottom)) }
fn quotient(a: Ratio, b: Ratio) -> Ratio { reduced(a.top.mul(b.bottom), a.bottom.mul(b.top)) }
fn difference(a: Ratio, b: Ratio) -> Ratio { sum(a, product(b, ratio(-1))) }
fn order(a: Ratio, b: Ratio) -> Int { difference(a, b).top.sign() }

fn larger(a: Ratio, b: Ratio) -> Ratio {
  if order(a, b) > 0 { a } else { b }
}

// Chooses between the multiples of `step` on either side.
fn rounded(a: Ratio, step: Ratio, mode: Str) -> Ratio {
  steps = quotient(a, step)
  count = floor_of(steps.top, steps.bottom)
  below = product(reduced(count, Integer.from_int(1)), step)
  if below == a { return a }
  above = sum(below, step)
  is_positive = a.top.sign() > 0
  past_half = order(difference(a, below), difference(above, a))
  goes_up = match mode {
    "ceiling" => true
    "floor" => false
    "up" => is_positive
    "down" => not is_positive
    _ if past_half != 0 => past_half > 0
    "half_up" => is_positive
    "half_down" => not is_positive
    else => count.magnitude.is_odd()
  }

  if goes_up { above } else { below }
}

// Each threshold changes the rate on all of the base that's above it.
fn marginal_tax(rising: [Bracket], base: Ratio) -> Ratio {
  var tax = ratio(0), rate = 0
  for bracket in rising {
    excess = larger(difference(base, ratio(bracket.threshold, 100)), ratio(0))
    tax = sum(tax, product(excess, ratio(bracket.rate - rate, 100)))
    rate = bracket.rate
  }

  tax
}

// A decimal by long division, or a fraction if that doesn't end.
fn Ratio.text(self) -> Text {
  size = @top.abs()
  var text = "{floor_of(size, @bottom)}", rest = size.sub(floor_of(size, @bottom).mul(@bottom))
  for place in 0..@bottom.magnitude.bit_length() {
    if rest.is_zero() { break }
    digit = floor_of(rest.mul_int(10), @bottom)
    text.add("{if place == 0 { "." } else { "" }}{digit}")
    rest = rest.mul_int(10).sub(digit.mul(@bottom))
  }

  if not rest.is_zero() { "{@top}/{@bottom}" } else if @top.negative { "-{text}" } else { text }
}

// ## The model

type Value = number(Ratio) | boolean(Bool)

// If several conditions have problems, README.md doesn't say which is reported, so this lists each.
type NoValue { is_unknown: Bool, problems: List<Text> }

fn fault(problem: Str) -> NoValue { NoValue { is_unknown: false, problems: [problem] } }

// A fact that isn't in `facts` is unknown.
type Model { facts: Map<Text, Int>, needed: Set<Text> = Set() }

fn Model.value(edit self, amounts: [Amount], expression: Expression) -> Value fails NoValue {
  match expression {
    :number(hundredths) => :number(ratio(hundredths, 100))
    :truth(holds) => :boolean(holds)
    :fact(name) => {
      @needed.add(name)
      n = @facts.get(name) else fail NoValue { is_unknown: true, problems: ["unknown {name}"] }
      if name[0] == 'b' { :boolean(n == 1) } else { :number(ratio(n)) }
    }
    :amount(n) => @amount(amounts, n)
    :apply(operator, operands) => @apply(amounts, operator, operands)
  }
}

fn Model.apply(edit self, amounts: [Amount], operator: Operator, operands: [Expression]) -> Value
    fails NoValue {
  first = @value(amounts, operands[0]) catch left {
    if not left.is_unknown or operator is not :sign("and" | "or") { fail left }
    right = @value(amounts, operands[1]) catch _ { fail left }
    if right != :boolean(operator is :sign("or")) { fail left }
    return right
  }

  match (operator, first) {
    (:sign("()"), _) | (:sign("and"), :boolean(false)) | (:sign("or"), :boolean(true)) => first
    (:sign("and" | "or"), _) => @value(amounts, operands[1])
    (:sign("not"), :boolean(holds)) => :boolean(not holds)
    (:sign("if"), :boolean(holds)) => @value(amounts, operands[if holds { 1 } else { 2 }])
    (:sign("negative"), :number(a)) => :number(difference(ratio(0), a))
    (:round(step, mode), :number(a)) => :number(rounded(a, ratio(step, 100), mode))
    (:brackets(rising), :number(a)) => :number(marginal_tax(rising, a))
    (:sign("*"), :number(a)) if a == ratio(0) => first
    (:sign(sign), :number(a)) => {
      :number(b) = @value(amounts, operands[1]) else panic("{sign} needs a number")
      on_numbers(sign, a, b)
    }
    else => panic("the kinds are mixed")
  }
}

fn on_numbers(sign: Str, a: Ratio, b: Ratio) -> Value fails NoValue {
  match sign {
    "+" => :number(sum(a, b))
    "-" => :number(difference(a, b))
    "*" => :number(product(a, b))
    "/" => if b == ratio(0) { fail fault("division_by_zero") } else { :number(quotient(a, b)) }
    "min" => :number(if order(a, b) < 0 { a } else { b })
    "max" => :number(larger(a, b))
    "<" => :boolean(order(a, b) < 0)
    "<=" => :boolean(order(a, b) <= 0)
    ">" => :boolean(order(a, b) > 0)
    ">=" => :boolean(order(a, b) >= 0)
    "==" => :boolean(order(a, b) == 0)
    "!=" => :boolean(order(a, b) != 0)
    else => panic("{sign} isn't an operator")
  }
}

fn outranks(rules: [Rule], strong: Int, weak: Int) -> Bool {
  rules[strong].overrides.any(next => next == weak or outranks(rules, next, weak))
}

fn Model.amount(edit self, amounts: [Amount], amount: Int) -> Value fails NoValue {
  rules = amounts[amount].rules
  var applying = List<Int>(), in_doubt = List<Int>(), faults = List<Text>(), unknowns = List<Text>()
  for at, rule in reverse rules {
    if (applying + in_doubt).any(strong => outranks(rules, strong, at)) { continue }
    holds = @value(amounts, rule.condition else :truth(true)) catch e {
      if e.is_unknown { unknowns += e.problems } else { faults += e.problems }
      in_doubt.push(at)
      continue
    }

    if holds is :boolean(true) { applying.push(at) }
  }

  if applying.size > 1 {
    fail fault("conflict {applying.sorted().map(at => copy rules[at].name).join(" ")}")
  }

  if not faults.is_empty() { fail NoValue { is_unknown: false, problems: faults } }
  if not unknowns.is_empty() { fail NoValue { is_unknown: true, problems: unknowns } }
  @value(amounts, rules[applying.first() else fail fault("no_rule a{amount}")].formula)
}

// ## The comparison

fn Value.json(self) -> Text {
  match self {
    :number(n) => json.quote(n.text())
    :boolean(holds) => "{holds}"
  }
}

fn problem_in(outcome: json.Node) -> Text {
  kind = outcome.at("kind").text()
  match kind {
    "unknown" => "unknown {outcome.at("fact").text()}"
    "conflict" => "conflict {outcome.at("rules").decode<List<Text>>().join(" ")}"
    "no_rule" => "no_rule {outcome.at("amount").text()}"
    else => kind
  }
}

type Household { facts: Map<Text, Int>, asked: List<Text> = [], reply: Text = "" }

fn Household.answer(edit self, edit server: Session, name: Str) {
  fact = json.parse(@reply).at("fact").text()
  @asked.push(fact)
  request = json.object().put("type", "answer").put("household", name).put("fact", fact)
  line = match @facts.get(fact) {
    none => request.put("value", json.Tree.null).finish()
    some(n) => if fact[0] == 'b' {
      request.put("value", n == 1).finish()
    } else {
      request.put("value", n).finish()
    }
  }

  @reply = json.encode(server.respond(line))
}

// Runs the households through a3 on one session, answering their questions in a random order.
fn run_together(edit rng: random.Rng, text: Str, edit households: [Household]) {
  var server = Session()
  expect server.respond(
    json.object().put("type", "load").put("draft", "d").put("text", text).finish()
  ) is :loaded(_)
  for at, edit household in households {
    open = `{"type":"open","draft":"d","amount":"a3","household":"#"}`.replace("#", "{at}")
    household.reply = json.encode(server.respond(open))
  }

  while households.any(household => is_ask(household.reply)) {
    at = rng.below(households.size)
    if is_ask(households[at].reply) { households[at].answer(edit server, "{at}") }
  }
}

fn is_ask(reply: Str) -> Bool { reply.starts_with(`{"type":"ask"`) }

fn any_facts(edit rng: random.Rng) -> Map<Text, Int> {
  var facts = Map<Text, Int>()
  for i in 0..3 {
    facts["n{i}"] = rng.below(9) - 2
    facts["b{i}"] = rng.below(2)
  }

  facts
}

// Returns the kind of each household's outcome.
fn compare_with_model(seed: u64) -> List<Text> {
  var rng = random.new(seed), kinds = List<Text>()
  amounts = samples.any_amounts(edit rng)
  var households = List.filled_by(6, _ => Household {
    facts: any_facts(edit rng).filter((_, _) => rng.below(6) > 0),
  })

  run_together(edit rng, samples.draft_text(edit rng, amounts), edit households)
  for household in households {
    reply = json.parse(household.reply)
    outcome = reply.at("outcome")
    var model = Model { facts: household.facts }
    {
      wanted = model.amount(amounts, 3)
      expect outcome.at("value").json() == wanted.json()
    } catch NoValue(wanted) {
      expect wanted.problems.has(problem_in(outcome))
    }

    expect household.asked.sorted() == model.needed.keys().sorted()
    kinds.push(outcome.at("kind").text())
  }

  kinds
}

test "outcomes and questions match the model's" (seed: u64) { _ = compare_with_model(seed) }

test "the random drafts often reach each kind of outcome" {
  var counts = Map<Text, Int>()
  for seed in 0..200 {
    for kind in compare_with_model(u64(seed)) { counts.increment(kind) }
  }

  expect counts.size == 5 and counts.all((_, count) => count >= 10)
}

// This doesn't use the model's rules, so it would catch a mistake that they share.
test "an amount that's given despite an unknown fact doesn't depend on that fact" (seed: u64) {
  var rng = random.new(seed)
  amounts = samples.any_amounts(edit rng)
  known = any_facts(edit rng).filter((_, _) => rng.below(4) > 0)
  var households: List<Household> = [Household { facts: known }]
  for _ in 0..6 {
    var facts = any_facts(edit rng)
    for name, value in known { facts[name] = value }

    households.push(Household { facts })
  }

  run_together(edit rng, samples.draft_text(edit rng, amounts), edit households)
  outcomes = households.map(household => json.parse(household.reply).at("outcome").json())
  if not is_value(outcomes[0]) { return }
  for outcome in outcomes { expect not is_value(outcome) or outcome == outcomes[0] }
}

fn is_value(outcome: Str) -> Bool { outcome.starts_with(`{"kind":"value"`) }
