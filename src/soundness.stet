// Says that all a calculation has found follows from its draft, and shows that finding more doesn't
// undo that. Only proofs use this.
import ./draft { Amount, Draft, Term, TermId }
import ./findings { Findings, Goal, Name, Outcome, Scope, Subtotal }
import ./meaning
import ./priority { Contest, Verdict }

pub spec fn is_sound(draft: Draft, found: Findings, contests: Map<Name, Contest>) -> Bool {
  terms_follow(draft, found)
    and subtotals_follow(found)
    and amounts_follow(draft, found, contests)
    and conflicts_are_real(draft, found)
}

spec fn terms_follow(draft: Draft, found: Findings) -> Bool {
  every member: Text? {
    every id: TermId {
      if found.at(id, member) is some(outcome) {
        id < draft.terms.size and meaning.is_outcome(draft.terms[id], outcome, found.scope(member))
      }
    }
  }
}

pub spec fn subtotals_follow(found: Findings) -> Bool {
  every subtotal: Subtotal {
    if found.subtotals.get(subtotal) is some(outcome) {
      meaning.is_subtotal(subtotal, outcome, found)
    }
  }
}

spec fn amounts_follow(draft: Draft, found: Findings, contests: Map<Name, Contest>) -> Bool {
  every name: Name {
    if draft.amounts.get(name.text) is some(amount) {
      (contests.get(name) is not some(contest)
          or is_faithful(contest, amount, found.scope(name.member)))
        and if found.names.get(name) is some(outcome) {
          contests.get(name) is some(decided)
            and decided.verdicts.size == amount.rules.size
            and meaning.is_decision(name, amount, outcome, found.scope(name.member))
        }
    }
  }
}

spec fn conflicts_are_real(draft: Draft, found: Findings) -> Bool {
  (every member: Text? {
    every id: TermId { is_real(found.at(id, member), draft, found) }
  })
    and (every subtotal: Subtotal { is_real(found.subtotals.get(subtotal), draft, found) })
    and every name: Name { is_real(found.names.get(name), draft, found) }
}

// If the outcome is a conflict, it names an amount that was reached, and two of its rules apply.
pub spec fn is_real(outcome: Outcome?, draft: Draft, found: Findings) -> Bool {
  some(:problem(:conflict(name))) = outcome else return true
  found.names.has(name)
    and draft.amounts.get(name.text) is some(amount)
    and meaning.is_conflict(amount, found.scope(name.member))
}

// Whether the contest is this amount's, and its verdicts come from the conditions that were found.
pub spec fn is_faithful(contest: Contest, amount: Amount, found: Scope) -> Bool {
  contest.ranking == amount.ranking
    and every rule, verdict in contest.verdicts { meaning.is_verdict(amount, rule, verdict, found) }
}

// Once each rule has a verdict, the verdicts tell which rules apply.
pub proof fn verdicts_decide(verdicts: [Verdict], amount: Amount, found: Scope) {
  require verdicts.size == amount.rules.size
  require every rule, verdict in verdicts { meaning.is_verdict(amount, rule, verdict, found) }

  claim every rule, verdict in verdicts {
    (verdict is :applies) == meaning.applies(amount, rule, found)
  }

  claim every rule, verdict in verdicts {
    (verdict is :undecided(_)) == meaning.is_undecided(amount, rule, found)
  }

  claim (verdicts.count(v => v is :applies) > 1) == meaning.is_conflict(amount, found)
}

// ## Passing a conflict on

// Whether any conflict that was found has reached the requested amount, or is on its way there.
pub spec fn loses_no_conflict(amount: Name, goals: [Goal], draft: Draft, found: Findings) -> Bool {
  (every goal: Goal { not found.has_conflict(goal) })
    or found.has_conflict(:name(amount))
    or any at in 0..goals.size { needs_conflict(goals[at], draft, found) }
}

spec fn needs_conflict(goal: Goal, draft: Draft, found: Findings) -> Bool {
  any needed: Goal {
    found.has_conflict(needed) and meaning.leads_to(goal, needed, draft, found)
  }
}

// Whatever needs a conflict comes to a conflict.
proof fn conflict_spreads(
  goal: Goal,
  needed: Goal,
  draft: Draft,
  found: Findings,
  contests: Map<Name, Contest>,
) {
  require is_sound(draft, found, contests), found.has(goal)
  require found.has_conflict(needed), meaning.leads_to(goal, needed, draft, found)

  claim found.has_conflict(goal)

  if goal is :name(name) {
    amount_passes_conflict(
      name,
      draft.amounts[name.text],
      found.names[name],
      needed,
      found.scope(name.member),
    )
  }
}

proof fn amount_passes_conflict(
  name: Name,
  amount: Amount,
  outcome: Outcome,
  needed: Goal,
  found: Scope,
) {
  require meaning.is_decision(name, amount, outcome, found)
  require found.all.has_conflict(needed), meaning.amount_needs(amount, needed, found)

  claim outcome is :problem(:conflict(_))
}

pub proof fn conflicts_are_found(draft: Draft, found: Findings, contests: Map<Name, Contest>) {
  require is_sound(draft, found, contests)

  claim every name: Name {
    if found.names.has(name)
        and draft.amounts.get(name.text) is some(amount)
        and meaning.is_conflict(amount, found.scope(name.member)) {
      found.has_conflict(:name(name))
    }
  }
}

// Once the last goal is found, any conflict in it is needed by the goal before.
pub proof fn finishing_goal(
  amount: Name,
  goals: [Goal],
  draft: Draft,
  before: Findings,
  after: Findings,
  contests: Map<Name, Contest>,
) {
  require after.extends(before), is_sound(draft, after, contests)
  require meaning.is_chain(amount, goals, draft, after)
  require loses_no_conflict(amount, goals, draft, before)
  require goals.last() is some(last) and after.adds_only(last, before)

  claim loses_no_conflict(amount, goals[..goals.size - 1], draft, after)

  prove every goal: Goal {
    every needed: Goal {
      if meaning.leads_to(goal, needed, draft, before) {
        meaning.leads_to(goal, needed, draft, after)
      }
    }
  } by {
    link_stays(goal, needed, draft, before, after)
  }

  done = goals[goals.size - 1]
  prove every needed: Goal {
    if after.has_conflict(needed) and meaning.leads_to(done, needed, draft, after) {
      after.has_conflict(done)
    }
  } by {
    conflict_spreads(done, needed, draft, after, contests)
  }
}

// ## Finding more

pub proof fn adding_term(
  draft: Draft,
  before: Findings,
  after: Findings,
  contests: Map<Name, Contest>,
  id: TermId,
  member: Text?,
) {
  require is_sound(draft, before, contests)
  require id < draft.terms.size and before.at(id, member) is none
  require after.at(id, member) is some(outcome)
    and meaning.is_outcome(draft.terms[id], outcome, before.scope(member))
  require identical(after.names, before.names) and after.has_same_terms_but(id, member, before)
  require identical(after.subtotals, before.subtotals)

  claim after.extends(before) and is_sound(draft, after, contests)

  all_stay(draft, before, after, contests)
  prove is_real(after.at(id, member), draft, before)
}

pub proof fn adding_subtotal(
  draft: Draft,
  before: Findings,
  after: Findings,
  contests: Map<Name, Contest>,
  subtotal: Subtotal,
) {
  require is_sound(draft, before, contests) and not before.subtotals.has(subtotal)
  require identical(after.names, before.names) and after.has_same_terms(before)
  require after.subtotals.get(subtotal) is some(outcome)
    and meaning.is_subtotal(subtotal, outcome, before)
  require every other: Subtotal {
    other == subtotal or after.subtotals.get(other) == before.subtotals.get(other)
  }

  claim after.extends(before) and is_sound(draft, after, contests)

  all_stay(draft, before, after, contests)
  prove is_real(after.subtotals.get(subtotal), draft, before)
}

pub proof fn adding_name(
  draft: Draft,
  before: Findings,
  after: Findings,
  contests: Map<Name, Contest>,
  name: Name,
) {
  require is_sound(draft, before, contests)
  require not before.names.has(name) and after.has_same_terms(before)
  require identical(after.subtotals, before.subtotals)
  require every other: Name {
    other == name or after.names.get(other) == before.names.get(other)
  }

  require after.names.get(name) is some(outcome)
    and if draft.amounts.get(name.text) is some(amount) {
      contests.get(name) is some(contest)
        and contest.verdicts.size == amount.rules.size
        and meaning.is_decision(name, amount, outcome, before.scope(name.member))
    } else {
      outcome is not :problem(:conflict(_))
    }

  claim after.extends(before) and is_sound(draft, after, contests)

  all_stay(draft, before, after, contests)
  prove conflicts_are_real(draft, after)
}

pub proof fn chain_stays(
  amount: Name,
  goals: [Goal],
  draft: Draft,
  before: Findings,
  after: Findings,
) {
  require after.extends(before), meaning.is_chain(amount, goals, draft, before)
  claim meaning.is_chain(amount, goals, draft, after)

  prove every at in 1..goals.size { meaning.leads_to(goals[at - 1], goals[at], draft, after) } by {
    link_stays(goals[at - 1], goals[at], draft, before, after)
  }
}

proof fn link_stays(goal: Goal, next: Goal, draft: Draft, before: Findings, after: Findings) {
  require after.extends(before), meaning.leads_to(goal, next, draft, before)
  claim meaning.leads_to(goal, next, draft, after)
}

// What followed from the earlier findings follows from the later ones too.
proof fn all_stay(draft: Draft, before: Findings, after: Findings, contests: Map<Name, Contest>) {
  require after.extends(before)

  claim every subtotal: Subtotal {
    every outcome: Outcome {
      if meaning.is_subtotal(subtotal, outcome, before) {
        meaning.is_subtotal(subtotal, outcome, after)
      }
    }
  }

  claim every term in draft.terms {
    every member: Text? {
      every outcome: Outcome {
        if meaning.is_outcome(term, outcome, before.scope(member)) {
          meaning.is_outcome(term, outcome, after.scope(member))
        }
      }
    }
  }

  claim every name: Name {
    if draft.amounts.get(name.text) is some(amount)
        and meaning.is_conflict(amount, before.scope(name.member)) {
      meaning.is_conflict(amount, after.scope(name.member))
    }
  }

  claim every name: Name {
    if draft.amounts.get(name.text) is some(amount)
        and contests.get(name) is some(contest)
        and is_faithful(contest, amount, before.scope(name.member)) {
      is_faithful(contest, amount, after.scope(name.member)) and every outcome: Outcome {
        if contest.verdicts.size == amount.rules.size
            and meaning.is_decision(name, amount, outcome, before.scope(name.member)) {
          meaning.is_decision(name, amount, outcome, after.scope(name.member))
        }
      }
    }
  } by {
    contest_stays(
      name,
      contests[name],
      draft.amounts[name.text],
      before.scope(name.member),
      after.scope(name.member),
    )
  }
}

proof fn rules_stay(amount: Amount, before: Scope, after: Scope) {
  require after.extends(before)

  claim every rule in 0..amount.rules.size {
    if meaning.condition_of(amount, rule, before) is some(outcome) {
      meaning.condition_of(amount, rule, after) == outcome
    }
  }

  claim every rule in 0..amount.rules.size {
    if meaning.is_examined(amount, rule, before) { meaning.is_examined(amount, rule, after) }
  }

  claim every rule in 0..amount.rules.size {
    if meaning.governs(amount, rule, before) { meaning.governs(amount, rule, after) }
  }

  claim if meaning.is_conflict(amount, before) { meaning.is_conflict(amount, after) }
}

proof fn contest_stays(name: Name, contest: Contest, amount: Amount, before: Scope, after: Scope) {
  require after.extends(before), is_faithful(contest, amount, before)

  claim is_faithful(contest, amount, after)
  claim every outcome: Outcome {
    if contest.verdicts.size == amount.rules.size
        and meaning.is_decision(name, amount, outcome, before) {
      meaning.is_decision(name, amount, outcome, after)
    }
  }

  rules_stay(amount, before, after)
  if contest.verdicts.size == amount.rules.size { verdicts_decide(contest.verdicts, amount, after) }
}
