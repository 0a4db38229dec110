// Decides which of an amount's rules governs. Here a rule is its position among those rules, which
// are ordered so that each comes after its exceptions.
import ./findings { Name, Outcome, Problem }

// For each rule, the rules that say they override it.
pub data Ranking { exceptions: List<List<Size>> }
  where every rule in 0..exceptions.size { exceptions[rule].all(exception => exception < rule) }

// Whether `strong` takes priority over `weak`, directly or through other exceptions.
pub spec fn Ranking.outranks(self, strong: Int, weak: Int) -> Bool {
  decreases weak
  claim if result { strong < weak }

  0 <= weak < @exceptions.size
    and any exception in @exceptions[weak] { exception == strong or @outranks(strong, exception) }
}

// The first three come from the rule's condition. With the other two, it's never looked at.
pub type Verdict =
  | applies
  | condition_false
  | undecided(Problem)
  | overridden(by: Size)
  | blocked(by: Size)  // A stronger rule is undecided.

// The verdicts on an amount's rules so far, for one household.
pub type Contest {
  pub readonly ranking: Frozen<Ranking>,
  pub readonly verdicts: List<Verdict> = [],
}
  claim @verdicts.size <= @ranking.exceptions.size
  claim every rule in 0..@verdicts.size {
    is_fair(@ranking.value, @verdicts[..rule], @verdicts[rule])
  }

// **Priority.** A rule is examined only if every rule that outranks it was found not to apply, and
// it's set aside only for one that outranks it, and applies or may apply.
spec fn is_fair(ranking: Ranking, earlier: [Verdict], verdict: Verdict) -> Bool {
  rule = earlier.size
  match verdict {
    :overridden(by) => by < rule and ranking.outranks(by, rule) and earlier[by] is :applies
    :blocked(by) => by < rule and ranking.outranks(by, rule) and earlier[by] is :undecided(_)
    :applies | :condition_false | :undecided(_) => every strong in 0..rule {
      if ranking.outranks(strong, rule) { earlier[strong] is :condition_false }
    }
  }
}

pub fn Contest.new(ranking: Frozen<Ranking>) -> Contest { Contest { ranking } }

// Whether there's a next rule, and nothing sets it aside.
pub spec fn Contest.needs_condition(self) -> Bool {
  @verdicts.size < @ranking.exceptions.size and @reason_to_set_aside() is none
}

// Sets aside the rules that it can, and returns the next one whose condition is needed.
pub fn Contest.next_rule(edit self) -> Size? {
  claim if result is some(rule) { rule == @verdicts.size and @needs_condition() }
  claim if result is none { @verdicts.size == @ranking.exceptions.size }
  claim only_sets_aside(old @verdicts, @verdicts)

  while @verdicts.size < @ranking.exceptions.size {
    verdict = @reason_to_set_aside() else return @verdicts.size
    @verdicts.push(verdict)
  }

  none
}

spec fn only_sets_aside(before: [Verdict], after: [Verdict]) -> Bool {
  before.size <= after.size and every rule, verdict in after {
    if rule < before.size {
      verdict == before[rule]
    } else {
      verdict is :overridden(_) | :blocked(_)
    }
  }
}

// Gives the outcome of the condition that `next_rule` asked for.
pub fn Contest.record(edit self, condition: Outcome) {
  proved require @needs_condition()

  // A condition that has no value is never taken as false.
  claim @verdicts.size == (old @verdicts).size + 1
  claim every rule, verdict in old @verdicts { @verdicts[rule] == verdict }
  claim match @verdicts[@verdicts.size - 1] {
    :applies => condition is :value(:boolean(true))
    :condition_false => condition is :value(:boolean(false))
    :undecided(problem) => condition == :problem(problem)
    :overridden(_) | :blocked(_) => false
  }

  @verdicts.push(match condition {
    :value(:boolean(true)) => :applies
    :value(:boolean(false)) => :condition_false
    :value(_) => panic("the checker found a boolean here")
    :problem(problem) => :undecided(problem)
  })
}

// The verdict on the next rule, if its exceptions' verdicts settle it.
fn Contest.reason_to_set_aside(self) -> Verdict? {
  require @verdicts.size < @ranking.exceptions.size

  claim is_fair(@ranking.value, @verdicts, result else :applies)
  claim result is none | some(:overridden(_) | :blocked(_))

  var reason: Verdict? = none
  exceptions = @ranking.exceptions[@verdicts.size]
  for at, exception in exceptions {
    invariant if reason is some(verdict) {
      verdict is :blocked(_) and is_fair(@ranking.value, @verdicts, verdict)
    } else {
      every earlier in exceptions[..at] { @verdicts[earlier] is :condition_false }
    }

    match @verdicts[exception] {
      :applies => return :overridden(exception)
      :overridden(by) => return :overridden(by)
      :undecided(_) => reason = :blocked(exception)
      :blocked(by) => reason = :blocked(by)
      :condition_false => {}
    }
  }

  // Each exception was examined, so whatever outranks it doesn't apply either.
  prove if reason is none {
    every exception in exceptions {
      every strong in 0..@verdicts.size {
        if @ranking.outranks(strong, exception) { @verdicts[strong] is :condition_false }
      }
    }
  }

  reason
}

// Returns the rule that governs `amount`, given a verdict on each of its rules.
pub fn governing_rule(amount: Name, verdicts: [Verdict]) -> Size fails Problem {
  // **Conflicts.** Two rules that both still apply are a conflict, whatever else is undecided.
  claim every a in 0..verdicts.size {
    every b in 0..a {
      if verdicts[a] is :applies and verdicts[b] is :applies { fails Problem.conflict(amount) }
    }
  }

  // A rule governs exactly when it's the only one that applies, and none is undecided.
  claim succeeds
    == (verdicts.count(v => v is :applies) == 1 and not verdicts.any(v => v is :undecided(_)))
  claim if succeeds { result < verdicts.size and verdicts[result] is :applies }

  // With no conflict, the problem is a condition's, unless no rule applies or may apply.
  claim if fails problem {
    if verdicts.count(v => v is :applies) > 1 {
      problem == :conflict(amount)
    } else if verdicts.any(v => v is :undecided(_)) {
      verdicts.has(:undecided(problem))
    } else {
      problem == :no_rule(amount) and not verdicts.any(v => v is :applies)
    }
  }

  // No other problem hides a conflict in a condition.
  claim if verdicts.any(v => v is :undecided(:conflict(_))) { fails Problem.conflict(_) }

  if verdicts.count(v => v is :applies) > 1 { fail Problem.conflict(amount) }

  for verdict in verdicts {
    if verdict is :undecided(problem) and problem is :conflict(_) { fail problem }
  }

  // Any other fault in the draft comes before an unknown fact, since no answer would mend it.
  for verdict in verdicts {
    if verdict is :undecided(problem) and problem is not :unknown(_) { fail problem }
  }

  for verdict in verdicts {
    if verdict is :undecided(problem) { fail problem }
  }

  verdicts.find_where(v => v is :applies) else fail Problem.no_rule(amount)
}
