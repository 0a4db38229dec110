// Works out one term of a formula from its operands. They're needed from left to right, and only
// while they can still make a difference.
import ./brackets
import ./draft { Arithmetic, Comparison, Logic, Term, TermId, Total, Value }
import ./findings { Findings, Goal, Name, Outcome, Problem, Scope, Subtotal }
import ./meaning
import ./number { Number }

// Fails with the next thing that it needs, if that hasn't been found yet.
pub fn evaluate(term: Term, found: Scope) -> Outcome fails Goal {
  claim if succeeds { meaning.is_outcome(term, result, found) }
  claim if fails needed {
    meaning.needs(term.form, needed, found) and not found.all.has(needed)
  }

  // A value is only withheld if it's too large.
  claim if value_of_term(term, found) returns value {
    succeeds and (result == :value(value) or (value is :number(n) and n.is_too_large()))
  }

  value = value_of_term(term, found) catch Problem(problem) { return :problem(problem) }
  if value is :number(n) and n.is_too_large() {
    return :problem(:too_large(term.line, found.member))
  }

  :value(value)
}

fn value_of_term(term: Term, found: Scope) -> Value fails Goal | Problem {
  claim if succeeds { meaning.is_value(term.form, result, found) }
  claim if fails Problem(problem) { meaning.is_problem(term, problem, found) }
  claim if fails Goal(needed) {
    meaning.needs(term.form, needed, found) and not found.all.has(needed)
  }

  match term.form {
    :literal(value) => value
    :name(text) => value_in(found.all.of_name(Name { text }))
    :member_name(text) => value_in(found.all.of_name(Name { text, member: found.member }))
    :negative(operand) => :number(number_in(found.of_term(operand)).negated())
    :negation(operand) => :boolean(not boolean_in(found.of_term(operand)))
    :arithmetic(operator, left, right) => {
      a = number_in(found.of_term(left))
      if operator is :times and a.is_zero() { return :number(a) }
      b = number_in(found.of_term(right))
      :number(calculate(operator, a, b) else fail Problem.division_by_zero(term.line, found.member))
    }
    :comparison(operator, left, right) => {
      a = number_in(found.of_term(left))
      :boolean(compare(operator, a, number_in(found.of_term(right))))
    }
    :logic(operator, left, right) => :boolean(combine(operator, found.of_term(left), right, found))
    :choice(condition, if_true, if_false) =>
      value_in(found.of_term(if boolean_in(found.of_term(condition)) { if_true } else { if_false }))
    :rounding(operand, step, mode) => :number(number_in(found.of_term(operand)).round(step, mode))
    :brackets(base, rising) => :number(brackets.tax(rising, number_in(found.of_term(base))))
    :total(total) => {
      if found.all.of_name(Name { text: total.group }) is :problem(problem) { fail problem }
      count = members_of(total, found.all).size
      value_in(found.all.of_subtotal(Subtotal { total, count }))
    }
  }
}

// Returns none for a division by zero.
fn calculate(operator: Arithmetic, a: Number, b: Number) -> Number? {
  claim (result is none) == (operator is :divided_by and b.top() == 0)
  claim if result is some(n) { meaning.is_result(operator, a, b, n) }

  match operator {
    :plus => a.plus(b)
    :minus => a.minus(b)
    :times => a.times(b)
    :divided_by => a.divided_by(b)
    :min => if b.is_below(a) { b } else { a }
    :max => if a.is_below(b) { b } else { a }
  }
}

fn compare(operator: Comparison, a: Number, b: Number) -> Bool {
  claim result == meaning.holds(operator, a.excess_over(b))

  match operator {
    :below => a.is_below(b)
    :at_most => not b.is_below(a)
    :above => b.is_below(a)
    :at_least => not a.is_below(b)
    :equal => a.equals(b)
    :unequal => not a.equals(b)
  }
}

// The right side can make up for an unknown on the left, as in `unknown and false`. It can't make
// up for a fault in the draft, which the rule writer has to hear about.
fn combine(operator: Logic, first: Outcome, right: TermId, found: Scope) -> Bool {
  deciding = operator.deciding_value
  if first is :problem(:unknown(_)) {
    second = found.of_term(right)
    if second == :value(:boolean(deciding)) { return deciding }

    // An unknown can be made up for further out, so it mustn't stand in for a conflict.
    if second is :problem(:conflict(amount)) { fail Problem.conflict(amount) }
  }

  if boolean_in(first) == deciding { deciding } else { boolean_in(found.of_term(right)) }
}

// ## Totals

// Takes one more member into a total. Like `evaluate`, it fails with the next thing that it needs.
pub fn evaluate_subtotal(subtotal: Subtotal, found: Findings) -> Outcome fails Goal {
  claim if succeeds { meaning.is_subtotal(subtotal, result, found) }
  claim if fails needed {
    meaning.subtotal_needs(subtotal, needed, found) and not found.has(needed)
  }

  // A value is only withheld if it's too large.
  claim if value_of_subtotal(subtotal, found) returns value {
    succeeds and (result == :value(value) or (value is :number(n) and n.is_too_large()))
  }

  value = value_of_subtotal(subtotal, found) catch Problem(problem) { return :problem(problem) }
  if value is :number(n) and n.is_too_large() {
    return :problem(:too_large(subtotal.total.line, none))
  }

  :value(value)
}

fn value_of_subtotal(subtotal: Subtotal, found: Findings) -> Value fails Goal | Problem {
  Subtotal { total, count } = subtotal
  if count == 0 {
    return match total.operator {
      :sum | :count => :number(number.whole(0))
      :any => :boolean(false)
      :all => :boolean(true)
    }
  }

  member = found.scope(members_of(total, found)[count - 1])
  earlier = found.of_subtotal(Subtotal { total, count: count - 1 })
  match total.operator {
    :sum => :number(number_in(earlier).plus(number_in(member.of_term(total.operand))))
    :count => {
      counted = number_in(earlier)
      added = if boolean_in(member.of_term(total.operand)) { 1 } else { 0 }
      :number(counted.plus(number.whole(added)))
    }
    :any => :boolean(combine(:either, earlier, total.operand, member))
    :all => :boolean(combine(:both, earlier, total.operand, member))
  }
}

fn members_of(total: Total, found: Findings) -> [Text] {
  found.members(total.group) else panic("the group is known by now")
}

// ## Operands

fn value_in(outcome: Outcome) -> Value fails Problem {
  match outcome {
    :value(value) => value
    :problem(problem) => fail problem
  }
}

fn number_in(outcome: Outcome) -> Number fails Problem {
  :number(n) = value_in(outcome) else panic("the checker found a number here")
  n
}

fn boolean_in(outcome: Outcome) -> Bool fails Problem {
  :boolean(truth) = value_in(outcome) else panic("the checker found a boolean here")
  truth
}
