// Puts what a calculation found into the protocol's terms. Nothing is worked out again here, apart
// from a bracket's share, so an explanation shows what the calculation really did.
import json
import ./brackets
import ./calculation { Work }
import ./draft { Form, Formula, TermId }
import ./findings { Outcome }
import ./priority { Verdict }
import ./protocol {
  Conflict, Known, NoRule, Place, RuleReport, Share, Status, Step, Unknown, Working,
}

// ## Outcomes

pub fn outcome(work: Work, found: Outcome) -> protocol.Outcome {
  :problem(:conflict(amount)) = found else return brief_outcome(found)
  :conflict(Conflict { amount, rules: rivals(work, amount) })
}

// Leaves out the rules in a conflict, which would otherwise be repeated for each step it spoils.
fn brief_outcome(found: Outcome) -> protocol.Outcome {
  match found {
    :value(:number(n)) => :value(Known { value: json.from_text("{n}") })
    :value(:boolean(truth)) => :value(Known { value: :bool(truth) })
    :problem(:unknown(fact)) => :unknown(Unknown { fact })
    :problem(:conflict(amount)) => :conflict(Conflict { amount, rules: none })
    :problem(:no_rule(amount)) => :no_rule(NoRule { amount })
    :problem(:division_by_zero(line)) => :division_by_zero(Place { line })
    :problem(:too_large(line)) => :too_large(Place { line })
  }
}

// The names of an amount's rules that apply and aren't overridden, in alphabetical order.
fn rivals(work: Work, amount: Str) -> List<Text> {
  var names = List<Text>()
  for rule, verdict in work.contests[amount].verdicts {
    if verdict is :applies { names.push(work.draft.amounts[amount].rules[rule].name) }
  }

  names.sorted()
}

// ## Rules

// Reports on each rule for an amount that the calculation reached, exceptions first.
pub fn rules(work: Work, amount: Str) -> List<RuleReport> {
  ranked = work.draft.amounts[amount].rules
  verdicts = work.contests[amount].verdicts
  if_it_applies = status_of_applying_rules(amount, verdicts)
  List.filled_by(ranked.size, at => {
    (status, stronger): (Status, Size?) = match verdicts[at] {
      :applies => (if_it_applies, none)
      :condition_false => (:condition_false, none)
      :undecided(_) => (:undecided, none)
      :overridden(by) => (:overridden, by)
      :blocked(by) => (:blocked, by)
    }

    rule = ranked[at]
    RuleReport {
      rule: rule.name,
      line: rule.line,
      status,
      by: stronger.map(by => copy ranked[by].name),
      when: rule.condition.map(condition => working(work, condition)),
      formula: working(work, rule.formula),
    }
  })
}

fn status_of_applying_rules(amount: Str, verdicts: [Verdict]) -> Status {
  _ = priority.governing_rule(amount, verdicts) catch problem {
    return if problem == :conflict(amount) { :conflicts } else { :may_govern }
  }

  :governs
}

// ## Formulas

fn working(work: Work, formula: Formula) -> Working {
  var steps = List<Step>()
  for id in formula.first..=formula.root {
    found = work.found.terms[id] else continue
    form = work.draft.terms[id].form
    if form is :literal(_) { continue }
    steps.push(Step {
      name: if form is :name(name) { name } else { none },
      operation: operation(work, form),
      shares: shares(work, form),
      outcome: brief_outcome(found),
    })
  }

  outcome = work.found.terms[formula.root].map(found => brief_outcome(found))
  Working { text: formula.text, steps, outcome }
}

// Writes an operation with its operands' values in their places.
fn operation(work: Work, form: Form) -> Text? {
  match form {
    :literal(_) | :name(_) => none
    :negative(a) => "-({shown(work, a)})"
    :negation(a) => "not {shown(work, a)}"
    :arithmetic(operator, a, b) => if operator is :min | :max {
      "{operator.sign}({shown(work, a)}, {shown(work, b)})"
    } else {
      "{shown(work, a)} {operator.sign} {shown(work, b)}"
    }
    :comparison(operator, a, b) => "{shown(work, a)} {operator.sign} {shown(work, b)}"
    :logic(operator, a, b) => "{shown(work, a)} {operator.sign} {shown(work, b)}"
    :choice(a, b, c) => "if {shown(work, a)} then {shown(work, b)} else {shown(work, c)}"
    :rounding(a, step, mode) => "round({shown(work, a)}, {step}, {mode.name})"
    :brackets(a, _) => "brackets({shown(work, a)})"
  }
}

// An operand is `_` if it wasn't needed, and `?` if it has no value.
fn shown(work: Work, operand: TermId) -> Text {
  match work.found.terms[operand] else return "_" {
    :value(:number(n)) => {
      text = "{n}"
      if text.has('/') { "({text})" } else { text }
    }
    :value(:boolean(truth)) => "{truth}"
    :problem(_) => "?"
  }
}

fn shares(work: Work, form: Form) -> List<Share>? {
  :brackets(operand, rising) = form else return none
  some(:value(:number(base))) = work.found.terms[operand] else return none
  brackets.slices(rising, base).map(slice => Share {
    from: "{slice.from}",
    to: "{slice.to}",
    rate: "{slice.rate}",
    value: "{slice.tax()}",
  })
}
