// Decides what can be explained, and puts what a calculation found into the protocol's terms.
// Nothing is worked out again here, apart from a bracket's share, so an explanation shows what the
// calculation really did.
import json
import ./brackets
import ./draft { Amount, Form, Formula, Term, TermId, Total }
import ./findings { Findings, Name, Outcome, Scope }
import ./meaning
import ./priority { Verdict }
import ./protocol {
  Conflict, Known, MemberReport, NoRule, Place, Refusal, RuleReport, Share, Status, Step, Unknown,
  Working,
}
import ./refusals { no_such_amount, not_reached }
import ./soundness
import ./work { Work }

// ## What can be explained

// The member says whose amount is meant, or if that's the household's, whose part in its totals.
pub fn reached_amount(work: Work, text: Str, member: Text?) -> Name fails Refusal {
  if not work.draft.amounts.has(text) { fail no_such_amount(text) }
  is_of_group = work.draft.group_of.has(text)
  if is_of_group and member is none { fail not_reached("{text} needs a member") }
  amount = Name { text, member: if is_of_group { member } else { none } }
  if not work.found.names.has(amount) {
    fail not_reached("this calculation didn't need {amount.described()}")
  }

  if not is_of_group and member is some(name) and not totals_reach(work, text, name) {
    fail not_reached("no total in the rules for {text} reached {name}")
  }

  amount
}

// Whether a total in one of the amount's own rules reached the member.
fn totals_reach(work: Work, amount: Str, member: Str) -> Bool {
  scope = work.found.scope(member)
  work.draft.amounts[amount].rules.any(rule => {
    rule.terms_in(work.draft.terms)
      .any(term => term.form is :total(total) and scope.get(total.operand) is not none)
  })
}

// ## Outcomes

// The outcome of an amount that the calculation reached.
pub fn outcome(work: Work, name: Name) -> protocol.Outcome {
  proved require work.is_sound() and work.found.names.has(name)

  claim tells_outcome(result, work, name)

  found = work.found.names[name]
  :problem(:conflict(amount)) = found else return brief_outcome(found)
  :conflict(Conflict { amount: amount.text, member: amount.member, rules: rivals(work, amount) })
}

pub spec fn tells_outcome(told: protocol.Outcome, work: Work, name: Name) -> Bool {
  work.found.names.get(name) is some(found)
    and tells(told, found)
    and if told is :conflict(conflict) {
      work.draft.amounts.get(conflict.amount) is some(amount)
        and conflict.rules is some(names)
        and names_rivals(names, amount, work.found.scope(conflict.member))
    }
}

// How a number is written is left to the tests.
spec fn tells(told: protocol.Outcome, found: Outcome) -> Bool {
  match (found, told) {
    (:value(:number(_)), :value(_)) => true
    (:value(:boolean(truth)), :value(known)) => known.value is :bool(given) and given == truth
    (:problem(:unknown(fact)), :unknown(unknown)) => fact
      == Name { text: unknown.fact, member: unknown.member }
    (:problem(:conflict(amount)), :conflict(conflict)) => amount
      == Name { text: conflict.amount, member: conflict.member }
    (:problem(:no_rule(amount)), :no_rule(no_rule)) => amount
      == Name { text: no_rule.amount, member: no_rule.member }
    (:problem(:division_by_zero(line, member)), :division_by_zero(place)) =>
      place.line == line and place.member == member
    (:problem(:too_large(line, member)), :too_large(place)) =>
      place.line == line and place.member == member
    else => false
  }
}

// **A conflict names each rule that applies,** and no other.
spec fn names_rivals(names: [Text], amount: Amount, found: Scope) -> Bool {
  meaning.is_conflict(amount, found)
    and (every at, rule in amount.rules {
      not meaning.applies(amount, at, found) or names.has(rule.name)
    })
    and every name in names {
      any at, rule in amount.rules { rule.name == name and meaning.applies(amount, at, found) }
    }
}

// Leaves out the rules in a conflict, which would otherwise be repeated for each step it spoils.
fn brief_outcome(found: Outcome) -> protocol.Outcome {
  claim tells(result, found)

  match found {
    :value(:number(n)) => :value(Known { value: json.from_text("{n}") })
    :value(:boolean(truth)) => :value(Known { value: :bool(truth) })
    :value(:members(_)) => panic("the checker lets no group be a value")
    :problem(:unknown(fact)) => :unknown(Unknown { fact: fact.text, member: fact.member })
    :problem(:conflict(amount)) =>
      :conflict(Conflict { amount: amount.text, member: amount.member, rules: none })
    :problem(:no_rule(amount)) => :no_rule(NoRule { amount: amount.text, member: amount.member })
    :problem(:division_by_zero(line, member)) => :division_by_zero(Place { line, member })
    :problem(:too_large(line, member)) => :too_large(Place { line, member })
  }
}

// The names of an amount's rules that apply and aren't overridden, in alphabetical order.
fn rivals(work: Work, amount: Name) -> List<Text> {
  proved require work.is_sound()
    and soundness.is_real(:problem(:conflict(amount)), work.draft.value, work.found)

  claim names_rivals(result, work.draft.amounts[amount.text], work.found.scope(amount.member))

  ranked = work.draft.amounts[amount.text].rules
  verdicts = work.contests[amount].verdicts
  proof soundness.verdicts_decide(
    verdicts,
    work.draft.amounts[amount.text],
    work.found.scope(amount.member),
  )
  var names = List<Text>()
  for rule, verdict in verdicts {
    invariant every name in names {
      any at in 0..rule { ranked[at].name == name and verdicts[at] is :applies }
    }

    if verdict is :applies { names.push(ranked[rule].name) }
  }

  names.sorted()
}

// ## Rules

// Reports on each rule for an amount that the calculation reached, exceptions first. In a total,
// the member named by `focus` is shown with its steps.
pub fn rules(work: Work, amount: Name, focus: Text? = none) -> List<RuleReport> {
  proved require work.is_sound()
    and work.draft.amounts.has(amount.text)
    and work.found.names.has(amount)

  claim tells_rules(result, work, amount)

  ranked = work.draft.amounts[amount.text]
  verdicts = work.contests[amount].verdicts
  found = work.found.scope(amount.member)
  proof soundness.verdicts_decide(verdicts, ranked, found)
  if_it_applies = status_of_applying_rules(verdicts)
  prove every at, verdict in verdicts {
    if verdict is :applies { is_status(if_it_applies, none, at, ranked, found) }
  }

  List.filled_by(
    ranked.rules.size,
    at => rule_report(work.draft.terms, found, ranked, at, verdicts[at], if_it_applies, focus),
  )
}

fn rule_report(
  terms: [Term],
  found: Scope,
  amount: Amount,
  at: Size,
  verdict: Verdict,
  if_it_applies: Status,
  focus: Text?,
) -> RuleReport {
  proved require meaning.is_verdict(amount, at, verdict, found)
  proved require if verdict is :applies { is_status(if_it_applies, none, at, amount, found) }

  claim tells_rule(result, at, amount, found)

  (status, stronger): (Status, Size?) = match verdict {
    :applies => (if_it_applies, none)
    :condition_false => (:condition_false, none)
    :undecided(_) => (:undecided, none)
    :overridden(by) => (:overridden, by)
    :blocked(by) => (:blocked, by)
  }

  rule = amount.rules[at]
  RuleReport {
    rule: rule.name,
    line: rule.line,
    status,
    by: stronger.map(by => copy amount.rules[by].name),
    when: rule.condition.map(condition => working(terms, found, condition, focus)),
    formula: working(terms, found, rule.formula, focus),
  }
}

fn status_of_applying_rules(verdicts: [Verdict]) -> Status {
  if verdicts.count(v => v is :applies) > 1 { return :conflicts }
  if verdicts.any(v => v is :undecided(_)) { :may_govern } else { :governs }
}

pub spec fn tells_rules(reports: [RuleReport], work: Work, name: Name) -> Bool {
  work.draft.amounts.get(name.text) is some(amount)
    and reports.size == amount.rules.size
    and every at, report in reports {
      tells_rule(report, at, amount, work.found.scope(name.member))
    }
}

spec fn tells_rule(report: RuleReport, at: Int, amount: Amount, found: Scope) -> Bool {
  amount.rules.get(at) is some(rule)
    and report.rule == rule.name
    and report.line == rule.line
    and is_status(report.status, report.by, at, amount, found)
    and tells_formula(report.formula, rule.formula, found)
    and if rule.condition is some(condition) {
      report.when is some(when) and tells_formula(when, condition, found)
    } else {
      report.when is none
    }
}

// **A status is true of its rule,** as README.md's table defines it.
spec fn is_status(status: Status, by: Text?, at: Int, amount: Amount, found: Scope) -> Bool {
  (by is not none) == (status is :overridden | :blocked) and match status {
    :governs => meaning.governs(amount, at, found)
    :conflicts => meaning.applies(amount, at, found) and meaning.is_conflict(amount, found)
    :may_govern => meaning.applies(amount, at, found)
      and not meaning.is_conflict(amount, found)
      and any rival in 0..amount.rules.size { meaning.is_undecided(amount, rival, found) }
    :condition_false =>
      meaning.is_examined(amount, at, found) and meaning.is_ruled_out(amount, at, found)
    :undecided => meaning.is_undecided(amount, at, found)
    :overridden => any strong, rule in amount.rules {
      by == rule.name
        and amount.ranking.outranks(strong, at)
        and meaning.applies(amount, strong, found)
    }
    :blocked => any strong, rule in amount.rules {
      by == rule.name
        and amount.ranking.outranks(strong, at)
        and meaning.is_undecided(amount, strong, found)
    }
  }
}

// The steps are left to the tests.
spec fn tells_formula(told: Working, formula: Formula, found: Scope) -> Bool {
  told.text == formula.text
    and if found.at(formula.root) is some(worked) {
      told.outcome is some(given) and tells(given, worked)
    } else {
      told.outcome is none
    }
}

// ## Formulas

fn working(terms: [Term], found: Scope, formula: Formula, focus: Text?) -> Working {
  claim tells_formula(result, formula, found)

  var steps = List<Step>()
  for id in formula.first..=formula.root {
    var step = step_at(terms, found, id) else continue
    if terms[id].form is :total(total) { step.members = members(terms, found.all, total, focus) }
    steps.push(step)
  }

  outcome = found.get(formula.root).map(worked => brief_outcome(worked))
  Working { text: formula.text, steps, outcome }
}

// The terms inside a total were only found for its members, so they aren't the household's steps.
fn step_at(terms: [Term], found: Scope, id: TermId) -> Step? {
  worked = try found.get(id)
  form = terms[id].form
  if form is :literal(_) { return none }
  Step {
    name: if form is :name(name) | :member_name(name) { name } else { none },
    operation: operation(found, form),
    shares: shares(found, form),
    members: none,
    outcome: brief_outcome(worked),
  }
}

// Writes an operation with its operands' values in their places.
fn operation(found: Scope, form: Form) -> Text? {
  match form {
    :literal(_) | :name(_) | :member_name(_) => none
    :negative(a) => "-({shown(found, a)})"
    :negation(a) => "not {shown(found, a)}"
    :arithmetic(operator, a, b) => if operator is :min | :max {
      "{operator.sign}({shown(found, a)}, {shown(found, b)})"
    } else {
      "{shown(found, a)} {operator.sign} {shown(found, b)}"
    }
    :comparison(operator, a, b) => "{shown(found, a)} {operator.sign} {shown(found, b)}"
    :logic(operator, a, b) => "{shown(found, a)} {operator.sign} {shown(found, b)}"
    :choice(a, b, c) => "if {shown(found, a)} then {shown(found, b)} else {shown(found, c)}"
    :rounding(a, step, mode) => "round({shown(found, a)}, {step}, {mode.name})"
    :brackets(a, _) => "brackets({shown(found, a)})"
    :total(total) => "{total.operator.name}({total.group})"
  }
}

// An operand is `_` if it wasn't needed, and `?` if it has no value.
fn shown(found: Scope, operand: TermId) -> Text {
  match found.get(operand) else return "_" {
    :value(:number(n)) => {
      text = "{n}"
      if text.has('/') { "({text})" } else { text }
    }
    :value(:boolean(truth)) => "{truth}"
    :value(:members(_)) => panic("the checker lets no group be a value")
    :problem(_) => "?"
  }
}

fn shares(found: Scope, form: Form) -> List<Share>? {
  :brackets(operand, rising) = form else return none
  some(:value(:number(base))) = found.get(operand) else return none
  brackets.slices(rising, base).map(slice => Share {
    from: "{slice.from}",
    to: "{slice.to}",
    rate: "{slice.rate}",
    value: "{slice.tax()}",
  })
}

// ## Totals

// Reports on each member that the total reached.
fn members(terms: [Term], found: Findings, total: Total, focus: Text?) -> List<MemberReport> {
  var reports = List<MemberReport>()
  for member in found.members(total.group) else return reports {
    scope = found.scope(member)
    worked = scope.get(total.operand) else break
    reports.push(MemberReport {
      member,
      outcome: brief_outcome(worked),
      steps: if focus == member { member_steps(terms, scope, total) } else { none },
    })
  }

  reports
}

fn member_steps(terms: [Term], found: Scope, total: Total) -> List<Step> {
  var steps = List<Step>()
  for id in total.first..=total.operand { steps.push(step_at(terms, found, id) else continue) }

  steps
}
