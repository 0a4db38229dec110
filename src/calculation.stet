// One household's calculation. It works backward from an amount, and stops at each fact that it
// needs. Its place is kept as data, so a waiting calculation holds no task and no stack.
import ./draft { Amount, Draft, TermId, Value }
import ./findings { Findings, Goal, Outcome, Problem }
import ./formula
import ./meaning
import ./priority { Contest }
import ./soundness { is_faithful }

pub type Calculation {
  pub readonly work: Work,
  pub readonly question: Text?,  // The fact that it's waiting for. With none, it has its result.
  asked: ProofOnly<List<Text>>,  // Every question so far.
}
  // **No fact is asked for twice.**
  claim every fact in @asked { @asked.count_of(fact) == 1 }
  claim every fact in @asked { @work.found.names.has(fact) or @question == fact }
  claim if @question is some(fact) {
    @work.draft.facts.has(fact) and not @work.found.names.has(fact)
  }

  // **Every outcome follows from the draft and the answers.**
  claim @work.is_sound()

pub fn Calculation.new(draft: Frozen<Draft>, amount: Str) -> Calculation {
  require draft.amounts.has(amount)

  claim result.asked == list_of(result.question)

  var work = Work { draft, amount, found: Findings(draft.value), goals: [:name(amount)] }
  question = work.run()
  Calculation { work, question, asked: proof_only(list_of(question)) }
}

// Answers the question, with none if the fact is unknown, and goes on to the next or to the result.
pub fn Calculation.answer(edit self, value: Value?) {
  require @question is some(fact)
    and (value is not some(given) or given.kind() == @work.draft.facts[fact])

  claim @asked == old @asked + list_of(@question)

  // An unknown is kept as an unknown, and nothing that was found before is changed.
  claim if old @question is some(fact) {
    @work.found.names.get(fact) is some(kept)
      and if value is some(given) {
        kept == :value(given)
      } else {
        kept == :problem(:unknown(fact))
      }
  }

  claim @work.found.extends(old @work.found)

  fact = @question else panic("it's waiting")
  @work.found.names[fact] = if value is some(given) {
    :value(given)
  } else {
    :problem(:unknown(fact))
  }

  proof soundness.adding_name(@work.draft.value, old @work.found, @work.found, @work.contests, fact)

  @question = @work.run()
  @asked = proof_only(@asked + list_of(@question))
}

pub fn Calculation.outcome(self) -> read Outcome {
  require @question is none

  @work.found.names[@work.amount]
}

spec fn list_of(question: Text?) -> [Text] {
  if question is some(fact) { [fact] } else { [] }
}

pub data Work {
  draft: Frozen<Draft>,
  amount: Text,
  found: Findings,
  contests: Map<Text, Contest> = Map(),  // One for each amount that has been reached.
  goals: List<Goal>,                     // Each is waiting for the one after it.
}

pub spec fn Work.is_sound(self) -> Bool { soundness.is_sound(@draft.value, @found, @contests) }

// Returns the next fact to ask for, or none once the amount has its outcome.
fn Work.run(edit self) -> Text? {
  proved require @is_sound()

  claim if result is some(fact) { @draft.facts.has(fact) and not @found.names.has(fact) }
  claim @found.extends(old @found)
  claim @is_sound()

  while @goals.last() is some(goal) {
    invariant @is_sound() and @found.extends(old @found)

    {
      match goal {
        :term(id) => if @found.terms[id] is none {
          find_term(id, @draft.value, edit @found, @contests)
        }
        :name(name) => if not @found.names.has(name) {
          if @draft.facts.has(name) { return name }
          find_amount(name, @draft.value, edit @found, edit @contests)
        }
      }
    } catch needed {
      @goals.push(needed)
      continue
    }

    _ = @goals.pop()
  }

  none
}

fn find_term(id: TermId, draft: Draft, edit found: Findings, contests: Map<Text, Contest>)
    fails Goal {
  proved require soundness.is_sound(draft, found, contests) and found.at(id) is none

  claim soundness.is_sound(draft, found, contests) and found.extends(old found)

  found.terms[id] = formula.evaluate(draft.terms[id], found)
  proof soundness.adding_term(draft, old found, found, contests, id)
}

fn find_amount(name: Text, draft: Draft, edit found: Findings, edit contests: Map<Text, Contest>)
    fails Goal {
  proved require soundness.is_sound(draft, found, contests) and not found.names.has(name)

  claim soundness.is_sound(draft, found, contests) and found.extends(old found)

  amount = draft.amounts[name]
  edit contest = contests.get_or_insert_by(name, () => Contest(amount.ranking))
  found.names[name] = decide(name, amount, found, edit contest)
  prove soundness.is_sound(draft, old found, contests)
  proof soundness.adding_name(draft, old found, found, contests, name)
}

// Judges an amount's rules from the strongest down, and then uses the one that governs.
fn decide(name: Str, amount: Amount, found: Findings, edit contest: Contest) -> Outcome fails Goal {
  proved require is_faithful(contest, amount, found)

  claim is_faithful(contest, amount, found)
  claim if succeeds { contest.verdicts.size == amount.rules.size }
  claim if succeeds { meaning.is_decision(name, amount, result, found) }
  claim if fails needed { meaning.amount_needs(amount, needed, found) }

  while contest.next_rule() is some(next) {
    invariant is_faithful(contest, amount, found)

    if amount.rules[next].condition is some(condition) {
      contest.record(found.of_term(condition.root))
    } else {
      contest.record(:value(:boolean(true)))
    }
  }

  prove is_faithful(contest, amount, found)
  proof soundness.verdicts_decide(contest.verdicts, amount, found)
  governing = priority.governing_rule(name, contest.verdicts) catch problem {
    return :problem(problem)
  }

  prove meaning.governs(amount, governing, found)
  found.of_term(amount.rules[governing].formula.root)
}
