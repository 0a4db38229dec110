// One household's calculation: the question that it's waiting on, and what it weighs. Its `Work`
// does the search that leads to each question.
import ./draft { Draft, Value }
import ./findings { Findings, Name }
import ./meaning
import ./soundness
import ./totals
import ./work { Work }

pub type Calculation {
  pub readonly household: Text,
  pub readonly work: Work,
  pub readonly question: Name?,  // The fact that it's waiting for. With none, it has its result.
  pub readonly weight: Size,     // What it takes of the quota.

  // Each fact that it has stopped at, whether the tool was asked for it or it was taken over.
  pub readonly reached: ProofOnly<List<Name>>,
}
  // **No fact is asked for twice,** since none is reached twice, whether it's a group, the
  // household's or one member's.
  claim every fact in @reached { @reached.count_of(fact) == 1 }
  claim every fact: Name { @reached.has(fact) == (@knows(fact) or @question == fact) }
  claim if @question is some(fact) {
    @work.draft.facts.has(fact.text) and not @work.found.names.has(fact)
  }

  // **Each member adds the draft's weight,** whether it was listed or taken over.
  claim @weight == @work.draft.weight * (1 + member_count_in(@reached, @work.found))

  // **Every outcome follows from the draft and the answers.**
  claim @work.is_sound()
  claim if @question is none { @work.found.names.has(@work.amount) }

  // **No conflict is hidden.** If two rules apply for any amount that was reached, the result is a
  // conflict.
  claim every name: Name {
    if @question is none
        and @work.found.names.has(name)
        and @work.draft.amounts.get(name.text) is some(amount)
        and meaning.is_conflict(amount, @work.found.scope(name.member)) {
      @work.found.has_conflict(:name(@work.amount))
    }
  }

  claim @work.loses_no_conflict()

  // **Nobody is left out or counted twice.** A total only has a value if its group is known, and
  // that value takes in each member once, unless one member settles it.
  claim totals.are_complete(@work.draft.value, @work.found)

  // **A fact is only asked for if the requested amount needs it.**
  claim if @question is some(fact) { @work.is_on_track() and @work.is_waiting_for(fact) }

pub fn Calculation.new(household: Str, draft: Frozen<Draft>, amount: Str) -> Calculation {
  require draft.amounts.has(amount)

  claim result.household == household and result.reached == list_of(result.question)
  claim identical(result.work.draft, draft) and result.work.amount == Name { text: amount }

  claim result.weight == draft.weight

  // It knows no fact until it's told.
  claim every fact: Name {
    if draft.facts.has(fact.text) { not result.work.found.names.has(fact) }
  }

  var work = Work(draft, Name { text: amount })
  question = work.run()
  proof soundness.conflicts_are_found(draft.value, work.found, work.contests)
  proof totals.soundness_suffices(draft.value, work.found, work.contests)
  Calculation {
    household,
    work,
    question,
    reached: proof_only(list_of(question)),
    weight: draft.weight,
  }
}

// Answers the question, with none if the fact is unknown, and goes on to the next or to the result.
pub fn Calculation.answer(edit self, value: Value?) {
  require @question is some(fact)
    and (value is not some(given) or given.kind() == @work.draft.facts[fact.text])

  claim @reached == old @reached + list_of(@question)

  // **Each member adds the draft's weight,** and no other answer adds any.
  claim @weight == old @weight + @work.draft.weight * member_count(value)

  // An unknown is kept as an unknown, and nothing that was found before is changed.
  claim if old @question is some(fact) { @work.was_told(fact, value) }
  claim @work.found.extends(old @work.found)
  claim identical(@work.draft, old @work.draft) and @work.amount == old @work.amount

  // It learns no other fact.
  claim every fact: Name {
    if @work.draft.facts.has(fact.text) and old @question != fact {
      @work.found.names.has(fact) == (old @work.found).names.has(fact)
    }
  }

  fact = @question else panic("it's waiting")
  @work.learn(fact, value)
  spec answered = fact
  @question = @work.run()
  proof soundness.conflicts_are_found(@work.draft.value, @work.found, @work.contests)
  proof totals.soundness_suffices(@work.draft.value, @work.found, @work.contests)
  @reached = proof_only(@reached + list_of(@question))
  proof counting_members(old @reached, old @work.found, @work.found, answered)
  prove member_count_in(@reached, @work.found) == member_count_in(old @reached, @work.found)
  prove member_count_in(@reached, @work.found)
    == member_count_in(old @reached, old @work.found) + member_count(value)
  @weight += added_weight(@work.draft.value, value)
}

pub fn added_weight(draft: Draft, answer: Value?) -> Size {
  claim result == draft.weight * member_count(answer)

  if answer is some(:members(members)) { draft.weight * members.size } else { 0 }
}

// ## For claims

pub spec fn member_count(answer: Value?) -> Int {
  if answer is some(:members(members)) { members.size } else { 0 }
}

// Whether the fact has been answered or taken over, even as an unknown.
pub spec fn Calculation.knows(self, fact: Name) -> Bool {
  @work.draft.facts.has(fact.text) and @work.found.names.has(fact)
}

spec fn member_count_in(facts: [Name], found: Findings) -> Int {
  facts.sum(fact => member_count_of(fact, found))
}

spec fn member_count_of(fact: Name, found: Findings) -> Int {
  if found.names.get(fact) is some(:value(:members(members))) { members.size } else { 0 }
}

proof fn counting_members(facts: [Name], before: Findings, after: Findings, learned: Name) {
  require after.extends(before), not before.names.has(learned)
  require every fact in facts { before.names.has(fact) or fact == learned }

  claim member_count_in(facts, after)
    == member_count_in(facts, before) + facts.count_of(learned) * member_count_of(learned, after)

  if not facts.is_empty() {
    counting_members(facts[..facts.size - 1], before, after, learned)
  }
}

spec fn list_of(question: Name?) -> [Name] {
  if question is some(fact) { [fact] } else { [] }
}
