// A slow, plain model of what a draft gives for a household, and of how that's explained. It's
// written from README.md, and calls none of the server's code.
import ./households { Facts, owned }
import ./ratios { Ratio, difference, larger, order, product, quotient, ratio, rounded, sum }
import ./samples { Amount, Bracket, Expression, Operator, Rule }

// ## Outcomes

pub type Value = number(Ratio) | boolean(Bool)

// If several conditions' problems rank alike, README.md doesn't say which is reported, so this
// lists each.
pub data NoValue { is_unknown: Bool, problems: List<Text> }

fn fault(problem: Str) -> NoValue { NoValue { is_unknown: false, problems: [problem] } }

fn unknown(name: Str) -> NoValue { NoValue { is_unknown: true, problems: ["unknown {name}"] } }

fn is_conflict(problem: Str) -> Bool { problem.starts_with("conflict") }

pub type Outcome = value(Value) | no_value(NoValue)

fn Outcome.or_fail(self) -> Value fails NoValue {
  match self {
    :value(value) => value
    :no_value(why) => fail why
  }
}

// What an expression came to, and the same for each operand. One that wasn't needed has none. A
// total has an operand for each of `members`.
pub data Trace { outcome: Outcome, operands: List<Trace?>, members: List<Text> = [] }

// What became of a rule. If it was set aside, `by` has each rule that could be named for that.
pub data Finding { status: Text, by: List<Text> = [], when: Trace? = none, formula: Trace? = none }

pub data Account { outcome: Outcome, rules: List<Finding> }

pub data Model {
  facts: Facts,
  needed: Set<Text> = Set(),
  line: Int = 0,                         // Where the rule that's being worked out is written.
  member: Text? = none,                  // Whom it's being worked out for.
  accounts: Map<Text, Account> = Map(),  // One for each amount that was reached.
}

fn Model.trace_on(edit self, line: Int, amounts: [Amount], expression: Expression) -> Trace {
  outer = replace(edit @line, line)
  worked = @trace(amounts, expression)
  @line = outer
  worked
}

fn Model.trace(edit self, amounts: [Amount], expression: Expression) -> Trace {
  if expression is :apply(:total(word, group), [operand]) {
    return @total(amounts, word, group, operand)
  }

  count = if expression is :apply(_, parts) { parts.size } else { 0 }
  var operands: List<Trace?> = List.filled_by(count, _ => none)
  value = @value(amounts, expression, edit operands) catch why {
    return Trace { outcome: :no_value(why), operands }
  }

  Trace { outcome: :value(value), operands }
}

fn Model.value(edit self, amounts: [Amount], expression: Expression, edit traces: [Trace?]) -> Value
    fails NoValue {
  match expression {
    :number(hundredths) => :number(ratio(hundredths, 100))
    :truth(holds) => :boolean(holds)
    :fact(name) => @fact(name)
    :member_fact(name) => @fact(owned(name, @member))
    :amount(n) => {
      outer = copy @member
      if amounts[n].group is none { @member = none }
      outcome = @amount(amounts, n)
      @member = outer
      outcome.or_fail()
    }
    :apply(operator, operands) => @apply(amounts, operator, operands, edit traces)
  }
}

fn Model.fact(edit self, name: Str) -> Value fails NoValue {
  @needed.add(name)
  n = @facts.values.get(name) else fail unknown(name)
  if name[0] == 'b' { :boolean(n == 1) } else { :number(ratio(n)) }
}

fn Model.total(edit self, amounts: [Amount], word: Str, group: Str, operand: Expression) -> Trace {
  @needed.add(group)
  members = @facts.groups.get(group)
    else return Trace { outcome: :no_value(unknown(group)), operands: [] }
  is_logic = word is "any" | "all"
  var operands = List<Trace?>(), added = ratio(0), first_unknown: NoValue? = none
  for member in members {
    @member = member
    worked = @trace(amounts, operand)
    @member = none
    operands.push(worked)
    settled = Trace { outcome: worked.outcome, operands, members }
    match worked.outcome {
      :value(:number(n)) => added = sum(added, n)
      :value(:boolean(holds)) => {
        if is_logic and holds == (word == "any") { return settled }
        if holds { added = sum(added, ratio(1)) }
      }
      :no_value(why) => if first_unknown is none {
        if not (is_logic and why.is_unknown) { return settled }
        first_unknown = why
      } else if why.problems.any(is_conflict) {
        return settled
      }
    }
  }

  if first_unknown is some(why) { return Trace { outcome: :no_value(why), operands, members } }
  Trace {
    outcome: :value(if is_logic { :boolean(word == "all") } else { :number(added) }),
    operands,
    members,
  }
}

fn Model.operand(edit self, amounts: [Amount], operand: Expression, edit kept: Trace?) -> Value
    fails NoValue {
  worked = @trace(amounts, operand)
  kept = worked
  worked.outcome.or_fail()
}

fn Model.apply(
  edit self,
  amounts: [Amount],
  operator: Operator,
  operands: [Expression],
  edit traces: [Trace?],
) -> Value fails NoValue {
  first = @operand(amounts, operands[0], edit traces[0]) catch left {
    if not left.is_unknown or operator is not :sign("and" | "or") { fail left }
    right = @operand(amounts, operands[1], edit traces[1]) catch why {
      fail if why.problems.any(is_conflict) { why } else { left }
    }

    if right != :boolean(operator is :sign("or")) { fail left }
    return right
  }

  match (operator, first) {
    (:sign("()"), _) | (:sign("and"), :boolean(false)) | (:sign("or"), :boolean(true)) => first
    (:sign("and" | "or"), _) => @operand(amounts, operands[1], edit traces[1])
    (:sign("not"), :boolean(holds)) => :boolean(not holds)
    (:sign("if"), :boolean(holds)) => {
      taken = if holds { 1 } else { 2 }
      @operand(amounts, operands[taken], edit traces[taken])
    }
    (:sign("negative"), :number(a)) => :number(difference(ratio(0), a))
    (:round(step, mode), :number(a)) => :number(rounded(a, ratio(step, 100), mode))
    (:brackets(rising), :number(a)) => :number(marginal_tax(rising, a))
    (:sign("*"), :number(a)) if a == ratio(0) => first
    (:sign(sign), :number(a)) => {
      :number(b) =
        @operand(amounts, operands[1], edit traces[1]) else panic("{sign} needs a number")
      on_numbers(sign, a, b, owned("{@line}", @member))
    }
    else => panic("the kinds are mixed")
  }
}

fn on_numbers(sign: Str, a: Ratio, b: Ratio, place: Str) -> Value fails NoValue {
  match sign {
    "+" => :number(sum(a, b))
    "-" => :number(difference(a, b))
    "*" => :number(product(a, b))
    "/" => if b == ratio(0) {
      fail fault("division_by_zero {place}")
    } else {
      :number(quotient(a, b))
    }
    "min" => :number(if order(a, b) < 0 { a } else { b })
    "max" => :number(larger(a, b))
    "<" => :boolean(order(a, b) < 0)
    "<=" => :boolean(order(a, b) <= 0)
    ">" => :boolean(order(a, b) > 0)
    ">=" => :boolean(order(a, b) >= 0)
    "==" => :boolean(order(a, b) == 0)
    "!=" => :boolean(order(a, b) != 0)
    else => panic("{sign} isn't an operator")
  }
}

// Each threshold changes the rate on all of the base that's above it.
fn marginal_tax(rising: [Bracket], base: Ratio) -> Ratio {
  var tax = ratio(0), rate = 0
  for bracket in rising {
    excess = larger(difference(base, ratio(bracket.threshold, 100)), ratio(0))
    tax = sum(tax, product(excess, ratio(bracket.rate - rate, 100)))
    rate = bracket.rate
  }

  tax
}

fn outranks(rules: [Rule], strong: Int, weak: Int) -> Bool {
  rules[strong].overrides.any(next => next == weak or outranks(rules, next, weak))
}

pub fn Model.amount(edit self, amounts: [Amount], amount: Int) -> Outcome {
  name = owned("a{amount}", @member)
  rules = amounts[amount].rules
  var findings = List.filled_by(rules.size, _ => Finding { status: "" })
  var applying = List<Int>(), in_doubt = List<Int>(), faults = List<Text>(), unknowns = List<Text>()
  for at, rule in reverse rules {
    overriding = applying.filter(strong => outranks(rules, strong, at))
    blocking = in_doubt.filter(strong => outranks(rules, strong, at))
    if not overriding.is_empty() {
      findings[at] = Finding { status: "overridden", by: names(rules, overriding) }
    } else if not blocking.is_empty() {
      findings[at] = Finding { status: "blocked", by: names(rules, blocking) }
    } else {
      when = @trace_on(rule.line, amounts, rule.condition else :truth(true))
      findings[at] = Finding { status: "condition_false", when }
      if when.outcome is :value(:boolean(true)) { applying.push(at) }
      :no_value(why) = when.outcome else continue
      if why.is_unknown { unknowns += why.problems } else { faults += why.problems }
      findings[at].status = "undecided"
      in_doubt.push(at)
    }
  }

  for at in applying {
    findings[at].status = if applying.size > 1 { "conflicts" } else { "may_govern" }
  }

  outcome: Outcome = if applying.size > 1 {
    :no_value(fault("conflict {name} {names(rules, applying).join(" ")}"))
  } else if faults.any(is_conflict) {
    :no_value(NoValue { is_unknown: false, problems: faults.filter(is_conflict) })
  } else if not faults.is_empty() {
    :no_value(NoValue { is_unknown: false, problems: faults })
  } else if not unknowns.is_empty() {
    :no_value(NoValue { is_unknown: true, problems: unknowns })
  } else if applying is [at] {
    formula = @trace_on(rules[at].line, amounts, rules[at].formula)
    findings[at].status = "governs"
    findings[at].formula = formula
    formula.outcome
  } else {
    :no_value(fault("no_rule {name}"))
  }

  @accounts[name] = Account { outcome, rules: findings }
  outcome
}

fn names(rules: [Rule], chosen: [Int]) -> List<Text> {
  chosen.map(at => copy rules[at].name).sorted()
}

// ## Explanations

fn reaches(worked: Trace?, member: Str) -> Bool {
  Trace { operands, members, .. } = worked else return false
  members.first_items(operands.size).has(member) or operands.any(inner => reaches(inner, member))
}

// Returns none if the request is `not_reached`.
pub fn Model.account(self, name: Str, amount: Amount, focus: Text?) -> Account? {
  if amount.group is not none { return @accounts.get(owned(name, try focus)) }
  account = try @accounts.get(name)
  member = focus else return account
  is_reached =
    account.rules.any(rule => reaches(rule.when, member) or reaches(rule.formula, member))
  if is_reached { account } else { none }
}

pub data Step {
  name: Text? = none,
  operation: Text? = none,
  shares: List<List<Text>>? = none,
  members: List<Entry>? = none,
  outcome: Outcome,
}

pub data Entry { member: Text, outcome: Outcome, steps: List<Step> }

// Each operation comes after its operands.
pub fn steps(expression: Expression, worked: Trace?) -> List<Step> {
  Trace { outcome, operands: traces, members } = worked else return []
  match expression {
    :number(_) | :truth(_) => []
    :fact(name) | :member_fact(name) => [Step { name, outcome }]
    :amount(n) => [Step { name: "a{n}", outcome }]
    :apply(:total(word, group), operands) => {
      var entries = List<Entry>()
      for at, own in traces {
        reached = own else continue
        entries.push(Entry {
          member: members[at],
          outcome: reached.outcome,
          steps: steps(operands[0], own),
        })
      }

      [Step { operation: "{word}({group})", members: entries, outcome }]
    }
    :apply(operator, operands) => {
      var all = List<Step>()
      for at, operand in operands { all += steps(operand, traces[at]) }

      if operator is not :sign("()") {
        all.push(Step {
          operation: operation(operator, traces),
          shares: shares(operator, traces[0]),
          outcome,
        })
      }

      all
    }
  }
}

fn operation(operator: Operator, traces: [Trace?]) -> Text {
  parts = traces.map(worked => shown(worked))
  match operator {
    :round(step, mode) => "round({parts[0]}, {ratio(step, 100).text()}, {mode})"
    :brackets(_) => "brackets({parts[0]})"
    :total(_, _) => panic("a total shows no operands")
    :sign(sign) => match sign {
      "negative" => "-({parts[0]})"
      "not" => "not {parts[0]}"
      "min" | "max" => "{sign}({parts[0]}, {parts[1]})"
      "if" => "if {parts[0]} then {parts[1]} else {parts[2]}"
      else => "{parts[0]} {sign} {parts[1]}"
    }
  }
}

fn shown(operand: Trace?) -> Text {
  match operand?.outcome else return "_" {
    :value(:number(n)) => if n.text().has('/') { "({n.text()})" } else { n.text() }
    :value(:boolean(holds)) => "{holds}"
    :no_value(_) => "?"
  }
}

// Each is the `from`, `to`, `rate` and `value` of a bracket that the base reaches into.
fn shares(operator: Operator, operand: Trace?) -> List<List<Text>>? {
  :brackets(rising) = operator else return none
  some(:value(:number(base))) = operand?.outcome else return none
  var all = List<List<Text>>()
  for at, bracket in rising {
    from = ratio(bracket.threshold, 100)
    top = rising.get(at + 1).map(next => ratio(next.threshold, 100)) else base
    to = if order(top, base) < 0 { top } else { base }
    rate = ratio(bracket.rate, 100)
    if order(from, to) < 0 {
      all.push([from, to, rate, product(difference(to, from), rate)].map(n => n.text()))
    }
  }

  all
}
