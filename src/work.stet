// The backward search, from a requested amount to the facts that it needs.
import ./draft { Amount, Draft, TermId, Value }
import ./findings { Findings, Goal, Name, Outcome, Scope, Subtotal }
import ./formula
import ./meaning
import ./priority { Contest }
import ./soundness { is_faithful }

// The search for one amount's outcome. `goals` starts with that amount, and `run` keeps trying the
// last goal. If that needs something that hasn't been found, that becomes the next goal. Otherwise
// its outcome goes into `found`, and the goal before it is tried again. So only what's needed is
// worked out, and each outcome is found once.
//
// A fact can't be worked out, so the search stops there until it learns the answer. Its place is
// kept as data, so while it waits it holds no task and no stack.
pub data Work {
  draft: Frozen<Draft>,
  amount: Name,
  found: Findings,
  contests: Map<Name, Contest> = Map(),  // One for each amount that has been reached.
  goals: List<Goal>,                     // Each is waiting for the one after it.
}

pub fn Work.new(draft: Frozen<Draft>, take amount: Name) -> Work {
  Work { draft, amount, found: Findings(draft.value), goals: [:name(amount)] }
}

// Returns the next fact to ask for, or none once the amount has its outcome.
pub fn Work.run(edit self) -> Name? {
  proved require @is_sound() and @is_on_track() and @loses_no_conflict()

  claim if result is some(fact) { @draft.facts.has(fact.text) and not @found.names.has(fact) }
  claim @found.extends(old @found) and @loses_no_conflict()
  claim @is_sound() and knows_same_facts(@draft.value, old @found, @found)
  claim if result is some(fact) {
    @is_on_track() and @is_waiting_for(fact)
  } else {
    @found.names.has(@amount) and @goals.is_empty()
  }

  while @goals.last() is some(goal) {
    // Each turn finds one more outcome that follows from the others, or one more goal that's
    // needed.
    invariant @is_sound() and @found.extends(old @found)
    invariant if @goals.is_empty() { @found.names.has(@amount) } else { @is_on_track() }

    // A conflict passes from each goal to the one that's waiting for it.
    invariant @loses_no_conflict()

    spec before = @found
    {
      match goal {
        :term(id, member) => if @found.scope(member).get(id) is none {
          find_term(id, member, @draft.value, edit @found, @contests)
        }
        :name(name) => if not @found.names.has(name) {
          if @draft.facts.has(name.text) { return name }
          find_amount(name, @draft.value, edit @found, edit @contests)
        }
        :subtotal(subtotal) => if not @found.subtotals.has(subtotal) {
          find_subtotal(subtotal, @draft.value, edit @found, @contests)
        }
      }
    } catch needed {
      @goals.push(needed)
      continue
    }

    proof soundness.finishing_goal(@amount, @goals, @draft.value, before, @found, @contests)
    _ = @goals.pop()
  }

  @goals = List<Goal>()  // A result may be kept for long, so this frees the empty list's memory.
  none
}

// Records the fact that `run` stopped at. With no value, it's unknown.
pub fn Work.learn(edit self, fact: Name, value: Value?) {
  proved require @is_sound() and @is_on_track() and @loses_no_conflict()
  proved require @draft.facts.has(fact.text) and not @found.names.has(fact)

  claim @is_sound() and @is_on_track() and @loses_no_conflict()
  claim @was_told(fact, value) and @found.extends(old @found)
  claim every other: Name {
    other == fact or @found.names.has(other) == (old @found).names.has(other)
  }

  @found.names[fact] = if value is some(given) { :value(given) } else { :problem(:unknown(fact)) }
  proof soundness.adding_name(@draft.value, old @found, @found, @contests, fact)
  proof soundness.chain_stays(@amount, @goals, @draft.value, old @found, @found)
}

// ## Finding one goal

fn find_term(
  id: TermId,
  member: Text?,
  draft: Draft,
  edit found: Findings,
  contests: Map<Name, Contest>,
) fails Goal {
  proved require soundness.is_sound(draft, found, contests) and found.at(id, member) is none

  claim soundness.is_sound(draft, found, contests) and found.extends(old found)
  claim if succeeds {
    found.adds_only(:term(id, member), old found) and identical(found.names, old found.names)
  }

  claim if fails needed {
    identical(found, old found) and meaning.leads_to(:term(id, member), needed, draft, found)
  }

  outcome = formula.evaluate(draft.terms[id], found.scope(member))
  found.set_term(id, member, outcome)
  proof soundness.adding_term(draft, old found, found, contests, id, member)
}

fn find_subtotal(
  subtotal: Subtotal,
  draft: Draft,
  edit found: Findings,
  contests: Map<Name, Contest>,
) fails Goal {
  proved require soundness.is_sound(draft, found, contests) and not found.subtotals.has(subtotal)

  claim soundness.is_sound(draft, found, contests) and found.extends(old found)
  claim if succeeds {
    found.adds_only(:subtotal(subtotal), old found) and identical(found.names, old found.names)
  }

  claim if fails needed {
    identical(found, old found) and meaning.leads_to(:subtotal(subtotal), needed, draft, found)
  }

  found.subtotals[subtotal] = formula.evaluate_subtotal(subtotal, found)
  proof soundness.adding_subtotal(draft, old found, found, contests, subtotal)
}

fn find_amount(name: Name, draft: Draft, edit found: Findings, edit contests: Map<Name, Contest>)
    fails Goal {
  proved require soundness.is_sound(draft, found, contests) and not found.names.has(name)

  claim soundness.is_sound(draft, found, contests) and found.extends(old found)
  claim if succeeds {
    found.adds_only(:name(name), old found) and knows_same_facts(draft, old found, found)
  }

  claim if fails needed {
    identical(found, old found) and meaning.leads_to(:name(name), needed, draft, found)
  }

  amount = draft.amounts[name.text]
  edit contest = contests.get_or_insert_by(name, () => Contest(amount.ranking))
  found.names[name] = decide(name, amount, found.scope(name.member), edit contest)
  prove soundness.is_sound(draft, old found, contests)
  proof soundness.adding_name(draft, old found, found, contests, name)
}

// Judges an amount's rules from the strongest down, and then uses the one that governs.
fn decide(name: Name, amount: Amount, found: Scope, edit contest: Contest) -> Outcome fails Goal {
  proved require is_faithful(contest, amount, found)

  claim is_faithful(contest, amount, found)
  claim if succeeds { contest.verdicts.size == amount.rules.size }
  claim if succeeds { meaning.is_decision(name, amount, result, found) }
  claim if fails needed { meaning.amount_needs(amount, needed, found) }

  while contest.next_rule() is some(next) {
    invariant is_faithful(contest, amount, found)

    if amount.rules[next].condition is some(condition) {
      contest.record(found.of_term(condition.root))
    } else {
      contest.record(:value(:boolean(true)))
    }
  }

  proof soundness.verdicts_decide(contest.verdicts, amount, found)
  governing = priority.governing_rule(name, contest.verdicts) catch problem {
    return :problem(problem)
  }

  prove meaning.governs(amount, governing, found)
  found.of_term(amount.rules[governing].formula.root)
}

// ## For claims

pub spec fn Work.is_sound(self) -> Bool { soundness.is_sound(@draft.value, @found, @contests) }

pub spec fn Work.is_on_track(self) -> Bool {
  meaning.is_chain(@amount, @goals, @draft.value, @found)
}

pub spec fn Work.loses_no_conflict(self) -> Bool {
  soundness.loses_no_conflict(@amount, @goals, @draft.value, @found)
}

pub spec fn Work.is_waiting_for(self, fact: Name) -> Bool {
  @goals.last() is some(:name(name)) and name == fact
}

pub spec fn Work.was_told(self, fact: Name, value: Value?) -> Bool {
  @found.names.get(fact) is some(kept)
    and if value is some(given) {
      kept == :value(given)
    } else {
      kept is :problem(:unknown(named)) and named == fact
    }
}

spec fn knows_same_facts(draft: Draft, a: Findings, b: Findings) -> Bool {
  every fact: Name {
    if draft.facts.has(fact.text) { a.names.has(fact) == b.names.has(fact) }
  }
}
