// One household's calculation. It works backward from an amount, and stops at each fact that it
// needs. Its place is kept as data, so a waiting calculation holds no task and no stack.
import ./draft { Draft, Value }
import ./findings { Findings, Goal, Outcome, Problem }
import ./formula
import ./priority { Contest }

pub type Calculation {
  pub readonly work: Work,
  pub readonly question: Text?,  // The fact that it's waiting for. With none, it has its result.
  asked: ProofOnly<List<Text>>,  // Every question so far.
}
  // **No fact is asked for twice.**
  claim every fact in @asked { @asked.count_of(fact) == 1 }
  claim every fact in @asked { @work.found.names.has(fact) or @question == fact }
  claim if @question is some(fact) {
    @work.draft.facts.has(fact) and not @work.found.names.has(fact)
  }

pub fn Calculation.new(draft: Frozen<Draft>, amount: Str) -> Calculation {
  require draft.amounts.has(amount)

  claim result.asked == list_of(result.question)

  var work = Work { draft, amount, found: Findings(draft.value), goals: [:name(amount)] }
  question = work.run()
  Calculation { work, question, asked: proof_only(list_of(question)) }
}

// Answers the question, with none if the fact is unknown, and goes on to the next or to the result.
pub fn Calculation.answer(edit self, value: Value?) {
  require @question is some(fact)
    and (value is not some(given) or given.kind() == @work.draft.facts[fact])

  claim @asked == old @asked + list_of(@question)

  // An unknown is kept as an unknown, and nothing that was found before is changed.
  claim if old @question is some(fact) {
    @work.found.names.get(fact) is some(kept)
      and if value is some(given) {
        kept == :value(given)
      } else {
        kept == :problem(:unknown(fact))
      }
  }

  claim keeps_names(old @work.found, @work.found)

  fact = @question else panic("it's waiting")
  @work.found.names[fact] = if value is some(given) {
    :value(given)
  } else {
    :problem(:unknown(fact))
  }

  @question = @work.run()
  @asked = proof_only(@asked + list_of(@question))
}

pub fn Calculation.outcome(self) -> read Outcome {
  require @question is none

  @work.found.names[@work.amount]
}

spec fn list_of(question: Text?) -> [Text] {
  if question is some(fact) { [fact] } else { [] }
}

spec fn keeps_names(before: Findings, after: Findings) -> Bool {
  every name, outcome in before.names { after.names.get(name) == outcome }
}

pub data Work {
  draft: Frozen<Draft>,
  amount: Text,
  found: Findings,
  contests: Map<Text, Contest> = Map(),  // One for each amount that has been reached.
  goals: List<Goal>,                     // Each is waiting for the one after it.
}

// Returns the next fact to ask for, or none once the amount has its outcome.
fn Work.run(edit self) -> Text? {
  claim if result is some(fact) { @draft.facts.has(fact) and not @found.names.has(fact) }
  claim keeps_names(old @found, @found)

  while @goals.last() is some(goal) {
    {
      match goal {
        :term(id) => @found.terms[id] = formula.evaluate(@draft.terms[id], @found)
        :name(name) => if not @found.names.has(name) {
          if @draft.facts.has(name) { return name }
          @found.names[name] = decide(name, @draft.value, @found, edit @contests)
        }
      }
    } catch needed {
      @goals.push(needed)
      continue
    }

    _ = @goals.pop()
  }

  none
}

// Judges an amount's rules from the strongest down, and then uses the one that governs.
fn decide(name: Str, draft: Draft, found: Findings, edit contests: Map<Text, Contest>) -> Outcome
    fails Goal {
  amount = draft.amounts[name]
  edit contest = contests.get_or_insert_by(name, () => Contest(amount.ranking))
  while contest.next_rule() is some(next) {
    if amount.rules[next].condition is some(condition) {
      contest.record(found.of_term(condition.root))
    } else {
      contest.record(:value(:boolean(true)))
    }
  }

  governing = priority.governing_rule(name, contest.verdicts) catch problem {
    return :problem(problem)
  }

  found.of_term(amount.rules[governing].formula.root)
}
