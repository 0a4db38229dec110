// What a draft's formulas and rules mean, as README.md gives it. Only claims use this.
import ./brackets
import ./draft {
  Aggregate, Amount, Arithmetic, Comparison, Draft, Form, Term, TermId, Total, Value,
}
import ./findings { Findings, Goal, Name, Outcome, Problem, Scope, Subtotal }
import ./number { Number, Ratio }
import ./priority { Verdict }

// ## Formulas

// Whether the term comes to this, given what its operands were found to be.
pub spec fn is_outcome(term: Term, outcome: Outcome, found: Scope) -> Bool {
  match outcome {
    :value(value) => is_value(term.form, value, found)
    :problem(problem) => is_problem(term, problem, found)
      or (problem == :too_large(term.line, found.member)
        and any n: Number { is_value(term.form, :number(n), found) })
  }
}

// **Values are exact, and nothing stands in for an unknown.** The operands that have values settle
// the term, whatever the others are.
pub spec fn is_value(form: Form, value: Value, found: Scope) -> Bool {
  match form {
    :literal(written) => value == written
    :name(_) | :member_name(_) => name_in(form, found) is some(name)
      and found.all.names.get(name) is some(:value(named))
      and named == value
    :negative(operand) => number_at(found, operand) is some(a)
      and value is :number(n)
      and n.is_exactly(-a.top(), a.bottom())
    :negation(operand) => value is :boolean(truth) and has(found, operand, :boolean(not truth))
    :arithmetic(operator, left, right) => number_at(found, left) is some(a)
      and value is :number(n)
      and if operator is :times and a.top() == 0 {
        n == a
      } else {
        number_at(found, right) is some(b) and is_result(operator, a, b, n)
      }
    :comparison(operator, left, right) => number_at(found, left) is some(a)
      and number_at(found, right) is some(b)
      and value == :boolean(holds(operator, a.excess_over(b)))
    :logic(operator, left, right) => value is :boolean(truth)
      and if truth == (operator is :either) {
        has(found, left, value) or (needs_operand(form, right, found) and has(found, right, value))
      } else {
        has(found, left, value) and has(found, right, value)
      }
    :choice(condition, if_true, if_false) => found.at(condition) is some(:value(:boolean(truth)))
      and has(found, if truth { if_true } else { if_false }, value)
    :rounding(operand, step, mode) =>
      number_at(found, operand) is some(a) and value is :number(n) and a.rounds_to(n, step, mode)
    :brackets(base, rising) => number_at(found, base) is some(a)
      and value is :number(n)
      and n.has_value(brackets.owed(rising, a))
    :total(total) => outcome_of_total(total, found.all) is some(:value(whole)) and whole == value
  }
}

pub spec fn is_result(operator: Arithmetic, a: Number, b: Number, n: Number) -> Bool {
  opaque

  match operator {
    :plus => n.has_value(a.ratio().plus(b.ratio()))
    :minus => n.has_value(a.ratio().minus(b.ratio()))
    :times => n.has_value(a.ratio().times(b.ratio()))
    :divided_by => b.top() != 0 and n.is_exactly(a.top() * b.bottom(), a.bottom() * b.top())
    :min => (n == a or n == b) and n.excess_over(a) <= 0 and n.excess_over(b) <= 0
    :max => (n == a or n == b) and n.excess_over(a) >= 0 and n.excess_over(b) >= 0
  }
}

// `excess` has the sign of the left side minus the right.
pub spec fn holds(operator: Comparison, excess: Int) -> Bool {
  match operator {
    :below => excess < 0
    :at_most => excess <= 0
    :above => excess > 0
    :at_least => excess >= 0
    :equal => excess == 0
    :unequal => excess != 0
  }
}

// A term has the problem of the first operand that it needs and that has one, or divides by zero.
// But a conflict comes before an unknown.
pub spec fn is_problem(term: Term, problem: Problem, found: Scope) -> Bool {
  match term.form {
    :literal(_) => false
    :name(_) | :member_name(_) => name_in(term.form, found) is some(name)
      and found.all.names.get(name) is some(:problem(named))
      and named == problem
    :negative(operand) | :negation(operand) | :rounding(operand, _, _) | :brackets(operand, _) =>
      lacks(found, operand, problem)
    :arithmetic(_, left, right) | :comparison(_, left, right) => lacks(found, left, problem)
      or (needs_operand(term.form, right, found) and lacks(found, right, problem))
      or (term.form is :arithmetic(:divided_by, _, _)
        and number_at(found, left) is not none
        and number_at(found, right) is some(b)
        and b.top() == 0
        and problem == :division_by_zero(term.line, found.member))
    :logic(operator, left, right) => if found.at(left) is some(:problem(:unknown(_))) {
      lacks(
        found,
        if found.at(right) is some(:problem(:conflict(_))) { right } else { left },
        problem,
      )
        and found.at(right) is not none
        and not has(found, right, :boolean(operator is :either))
    } else {
      lacks(found, left, problem)
        or (has(found, left, :boolean(operator is :both)) and lacks(found, right, problem))
    }
    :choice(condition, if_true, if_false) => lacks(found, condition, problem)
      or (found.at(condition) is some(:value(:boolean(truth)))
        and lacks(found, if truth { if_true } else { if_false }, problem))
    :total(total) => outcome_of_total(total, found.all) is some(:problem(met)) and met == problem
  }
}

// **Nobody is given another's facts.** A formula that's worked out for a member reads only that
// member's facts and amounts, and the household's.
spec fn name_in(form: Form, found: Scope) -> Name? {
  match form {
    :name(text) => Name { text, member: none }
    :member_name(text) => Name { text, member: found.member }
    :total(total) => Name { text: total.group, member: none }
    else => none
  }
}

pub spec fn needs(form: Form, goal: Goal, found: Scope) -> Bool {
  match goal {
    :term(id, member) => member == found.member and needs_operand(form, id, found)
    :name(name) => name_in(form, found) == name
    :subtotal(subtotal) => form is :total(total)
      and subtotal.total == total
      and found.all.names.get(Name { text: total.group }) is some(:value(:members(members)))
      and subtotal.count == members.size
  }
}

// **Only what matters.** An untaken branch is never needed, and nor is the right side of
// `false and`, `true or` or `0 *`, or of an operand that spoils the term.
spec fn needs_operand(form: Form, id: TermId, found: Scope) -> Bool {
  match form {
    :literal(_) | :name(_) | :member_name(_) | :total(_) => false
    :negative(operand) | :negation(operand) | :rounding(operand, _, _) | :brackets(operand, _) =>
      id == operand
    :arithmetic(operator, left, right) => id == left
      or (id == right
        and number_at(found, left) is some(a)
        and not (operator is :times and a.top() == 0))
    :comparison(_, left, right) =>
      id == left or (id == right and number_at(found, left) is not none)
    :logic(operator, left, right) => id == left
      or (id == right
        and (has(found, left, :boolean(operator is :both))
          or found.at(left) is some(:problem(:unknown(_)))))
    :choice(condition, if_true, if_false) => id == condition
      or (id == if_true and has(found, condition, :boolean(true)))
      or (id == if_false and has(found, condition, :boolean(false)))
  }
}

spec fn has(found: Scope, id: TermId, value: Value) -> Bool {
  found.at(id) is some(:value(held)) and held == value
}

spec fn lacks(found: Scope, id: TermId, problem: Problem) -> Bool {
  found.at(id) is some(:problem(held)) and held == problem
}

spec fn number_at(found: Scope, id: TermId) -> Number? {
  if found.at(id) is some(:value(:number(n))) { n } else { none }
}

// ## Totals

// **An unknown group is never empty.** A total has its group's problem, or else is the subtotal
// over all of the members.
spec fn outcome_of_total(total: Total, found: Findings) -> Outcome? {
  match try found.names.get(Name { text: total.group }) {
    :value(:members(members)) => found.subtotals.get(Subtotal { total, count: members.size })
    :value(_) => none
    :problem(problem) => :problem(problem)
  }
}

// Whether the subtotal comes to this, given the one before it and its last member's operand.
pub spec fn is_subtotal(subtotal: Subtotal, outcome: Outcome, found: Findings) -> Bool {
  Subtotal { total, count } = subtotal
  if count == 0 {
    return match total.operator {
      :sum | :count => outcome is :value(:number(n)) and n.top() == 0
      :any | :all => outcome is :value(:boolean(truth)) and truth == (total.operator is :all)
    }
  }

  member = last_member(subtotal, found) else return false
  earlier = before_last_member(subtotal, found) else return false
  if not needs_next_member(total.operator, earlier) { return outcome == earlier }
  next = found.at(total.operand, member) else return false
  if total.operator is :any | :all {
    passes_unknown =
      next is :problem(:conflict(_)) or next == :value(:boolean(total.operator is :any))
    if earlier is :problem(_) and not passes_unknown { return outcome == earlier }
    return next is :value(:boolean(_)) | :problem(_) and outcome == next
  }

  if next is :problem(_) { return outcome == next }
  outcome == :problem(:too_large(total.line, none))
    or (earlier is :value(:number(a))
      and outcome is :value(:number(n))
      and n.has_value(a.ratio().plus(added_by(next))))
}

// What a member's operand adds to a sum or a count, if it has a value.
pub spec fn added_by(operand: Outcome?) -> Ratio {
  match operand {
    some(:value(:number(n))) => n.ratio()
    some(:value(:boolean(true))) => Ratio { top: 1, bottom: 1 }
    else => Ratio { top: 0, bottom: 1 }
  }
}

// **Only what matters.** A member isn't needed once those before it have settled or spoiled the
// total.
pub spec fn subtotal_needs(subtotal: Subtotal, goal: Goal, found: Findings) -> Bool {
  Subtotal { total, count } = subtotal
  match goal {
    :name(_) => false
    :subtotal(earlier) => earlier.total == total and earlier.count == count - 1
    :term(id, member) => id == total.operand
      and last_member(subtotal, found) is some(last)
      and member == last
      and before_last_member(subtotal, found) is some(earlier)
      and needs_next_member(total.operator, earlier)
  }
}

spec fn needs_next_member(operator: Aggregate, earlier: Outcome) -> Bool {
  match operator {
    :sum | :count => earlier is :value(:number(_))
    :any => earlier is :value(:boolean(false)) | :problem(:unknown(_))
    :all => earlier is :value(:boolean(true)) | :problem(:unknown(_))
  }
}

spec fn last_member(subtotal: Subtotal, found: Findings) -> Text? {
  some(:value(:members(members))) =
    found.names.get(Name { text: subtotal.total.group }) else return none
  members.get(subtotal.count - 1)
}

spec fn before_last_member(subtotal: Subtotal, found: Findings) -> Outcome? {
  if subtotal.count == 0 { return none }
  found.subtotals.get(Subtotal { total: subtotal.total, count: subtotal.count - 1 })
}

// ## Amounts

// Here a rule is its position among an amount's rules.
pub spec fn condition_of(amount: Amount, rule: Int, found: Scope) -> Outcome? {
  written = amount.rules.get(rule) else return none
  if written.condition is some(condition) {
    found.at(condition.root)
  } else {
    :value(:boolean(true))
  }
}

pub spec fn is_ruled_out(amount: Amount, rule: Int, found: Scope) -> Bool {
  condition_of(amount, rule, found) is some(:value(:boolean(false)))
}

// Whether every rule that outranks this one was found not to apply.
pub spec fn is_examined(amount: Amount, rule: Int, found: Scope) -> Bool {
  every strong in 0..rule {
    if amount.ranking.outranks(strong, rule) { is_ruled_out(amount, strong, found) }
  }
}

pub spec fn applies(amount: Amount, rule: Int, found: Scope) -> Bool {
  is_examined(amount, rule, found)
    and condition_of(amount, rule, found) is some(:value(:boolean(true)))
}

pub spec fn is_undecided(amount: Amount, rule: Int, found: Scope) -> Bool {
  is_examined(amount, rule, found) and condition_of(amount, rule, found) is some(:problem(_))
}

// Whether the rule applies, and outranks each other one that wasn't ruled out.
pub spec fn governs(amount: Amount, rule: Int, found: Scope) -> Bool {
  applies(amount, rule, found) and every other in 0..amount.rules.size {
    other == rule or is_ruled_out(amount, other, found) or amount.ranking.outranks(rule, other)
  }
}

pub spec fn is_conflict(amount: Amount, found: Scope) -> Bool {
  any a in 0..amount.rules.size {
    any b in 0..a { applies(amount, a, found) and applies(amount, b, found) }
  }
}

pub spec fn is_verdict(amount: Amount, rule: Int, verdict: Verdict, found: Scope) -> Bool {
  match verdict {
    :applies => applies(amount, rule, found)
    :condition_false => is_examined(amount, rule, found) and is_ruled_out(amount, rule, found)
    :undecided(problem) => is_examined(amount, rule, found)
      and condition_of(amount, rule, found) is some(:problem(held))
      and held == problem
    :overridden(by) => amount.ranking.outranks(by, rule) and applies(amount, by, found)
    :blocked(by) => amount.ranking.outranks(by, rule) and is_undecided(amount, by, found)
  }
}

// **Conflicts.** If two rules apply, that's the outcome. Otherwise a condition with no value spoils
// the amount, and only a rule that governs can give it a value.
pub spec fn is_decision(name: Name, amount: Amount, outcome: Outcome, found: Scope) -> Bool {
  if is_conflict(amount, found) {
    return outcome is :problem(:conflict(named)) and named == name
  }

  if every rule in 0..amount.rules.size { is_ruled_out(amount, rule, found) } {
    return outcome is :problem(:no_rule(named)) and named == name
  }

  any rule, written in amount.rules {
    (is_undecided(amount, rule, found)
        and condition_of(amount, rule, found) == outcome
        and (outcome is :problem(:conflict(_)) or not has_conflict_in_condition(amount, found)))
      or (governs(amount, rule, found) and found.at(written.formula.root) == outcome)
  }
}

spec fn has_conflict_in_condition(amount: Amount, found: Scope) -> Bool {
  any rule in 0..amount.rules.size {
    is_examined(amount, rule, found)
      and condition_of(amount, rule, found) is some(:problem(:conflict(_)))
  }
}

// **Only what matters.** An overridden rule's condition is never needed, and nor is the formula of
// a rule that doesn't govern.
pub spec fn amount_needs(amount: Amount, goal: Goal, found: Scope) -> Bool {
  goal is :term(id, member) and member == found.member and any rule, written in amount.rules {
    (written.condition is some(condition)
        and id == condition.root
        and is_examined(amount, rule, found))
      or (id == written.formula.root and governs(amount, rule, found))
  }
}

// ## Questions

// Whether the goals lead from the requested amount, each to something that it needs.
pub spec fn is_chain(amount: Name, goals: [Goal], draft: Draft, found: Findings) -> Bool {
  goals.first() is some(:name(first))
    and first == amount
    and every at in 1..goals.size { leads_to(goals[at - 1], goals[at], draft, found) }
}

pub spec fn leads_to(goal: Goal, next: Goal, draft: Draft, found: Findings) -> Bool {
  match goal {
    :term(id, member) =>
      draft.terms.get(id) is some(term) and needs(term.form, next, found.scope(member))
    :name(name) => draft.amounts.get(name.text) is some(amount)
      and amount_needs(amount, next, found.scope(name.member))
    :subtotal(subtotal) => subtotal_needs(subtotal, next, found)
  }
}
