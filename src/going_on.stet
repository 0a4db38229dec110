// Going on from a result. A result *passes on* the answers that it used, and a calculation that's
// opened from it *takes over* each one that it reaches, instead of asking for it.
//
// - A `Finished` is a kept result, and `Answers` are what it passes on.
// - An `Interview` is a calculation that's under way. If it goes on from a result, it holds those
//   answers as its `Source`, until it finishes or is canceled.
// - The quota pays for the answers once. While their result is kept, its weight covers them. Once
//   that's released, they add to `Interview.weight`.
import ./calculation { Calculation, added_weight, member_count }
import ./draft { Draft, Value }
import ./findings { Name }
import ./work { Work }

// ## Taking answers over

pub type Interview {
  pub readonly calculation: Calculation,
  pub readonly source: Source?,  // With none, it was opened afresh.
}

// The result that an interview goes on from.
pub data Source { handle: Int, answers: Frozen<Answers>, is_released: Bool = false }

pub fn Interview.new(take calculation: Calculation, take source: Source?) -> Interview {
  Interview { calculation, source }
}

// What it takes of the quota.
pub fn Interview.weight(self) -> Int {
  if @source is some(source) and source.is_released {
    @calculation.weight + source.answers.weight
  } else {
    @calculation.weight
  }
}

// Tells it that a result was released, which only matters if that's its source.
pub fn Interview.note_release(edit self, handle: Int) {
  if edit @source is some(source) and source.handle == handle { source.is_released = true }
}

pub fn Interview.answer(edit self, value: Value?) { @calculation.answer(value) }

// Answers each question with what its source passes on. It stops at a question that has no such
// answer, or at a group whose members would take it past `max_weight`.
pub fn Interview.take_over(edit self, max_weight: Size) {
  proved require @weight() <= max_weight

  claim @weight() <= max_weight and @only_took_over(old self)
  claim identical(@source, old @source)
  claim if @next_to_take_over() is some(value) {
    @weight() + @calculation.work.draft.weight * member_count(value) > max_weight
  }

  while @next_to_take_over() is some(value) {
    invariant @weight() <= max_weight and @only_took_over(old self)
    invariant identical(@source, old @source)

    if added_weight(@calculation.work.draft.value, value) > max_weight - @weight() { return }
    @calculation.answer(value)
  }
}

// What its source passes on for the question that it's waiting on.
pub fn Interview.next_to_take_over(self) -> Value? {
  (try @source).answers.value.get(try @calculation.question, @calculation.work.draft.value)
}

// This lets go of its source's answers, and so of their weight.
pub fn Interview.finish(take self) -> Finished {
  proved require @calculation.question is none

  Finished { calculation: take @calculation }
}

// ## Passing answers on

pub type Finished {
  pub readonly calculation: Calculation,

  // Its answers, once an interview has been opened from it. A household may go on from one result
  // many times, and with 25,000 members an `open` takes 13 ms if it gathers them, and 0.1 ms if
  // not.
  cached_answers: Frozen<Answers>? = none,
}
  claim @calculation.question is none
  claim if @cached_answers is some(answers) { answers.value.are_those_of(@calculation.work) }

pub fn Finished.answers(self) -> Frozen<Answers> {
  claim result.value.are_those_of(@calculation.work)

  @cached_answers else Frozen.of(Answers(@calculation.work))
}

// This is apart from `answers` because an `open` may yet be refused, and then changes nothing.
pub fn Finished.cache_answers(edit self, answers: Frozen<Answers>) {
  proved require answers.value.are_those_of(@calculation.work)

  @cached_answers = answers
}

// What an answer or a listed member weighs. It takes at least this many words and signs to declare
// a fact, so a result outweighs its answers, and releasing it never needs room.
const item_weight = 4

// They hold nothing else of their result or of its draft, so that releasing it still frees those.
pub type Answers { pub readonly weight: Size, given: Map<Name, Given> }
  // **Each answer weighs 4, and so does each member that's listed.**
  claim @weight == 4 * @given.size + 4 * @given.values().sum(given => member_count(given.value))

type Given { value: Value, group: Text? }

// The facts that a calculation reached, apart from those that were unknown.
fn Answers.new(work: Work) -> Answers {
  claim result.are_those_of(work)

  Work { draft, found, .. } = work
  var given = Map<Name, Given>()
  for name, outcome in found.names {
    if draft.facts.has(name.text) and outcome is :value(value) {
      given[name] = Given { value, group: draft.group_of.get(name.text) }
    }
  }

  var items = given.size
  for _, answer in given {
    if answer.value is :members(members) { items += members.size }
  }

  Answers { weight: item_weight * items, given }
}

// If `draft` gives the name another kind or another group, it's another fact, and has no answer.
fn Answers.get(self, fact: Name, draft: Draft) -> read Value? {
  claim if result is some(value) { draft.facts.get(fact.text) == value.kind() }

  given = try @given.get(fact)
  is_same_fact = draft.facts.get(fact.text) == given.value.kind()
    and draft.group_of.get(fact.text) == given.group
  if is_same_fact { given.value } else { none }
}

// ## For claims

pub spec fn Answers.are_those_of(self, work: Work) -> Bool {
  Work { draft, found, .. } = work
  every fact: Name {
    if draft.facts.has(fact.text) and found.names.get(fact) is some(:value(value)) {
      @given.get(fact) is some(given)
        and given.value == value
        and given.group == draft.group_of.get(fact.text)
    } else {
      not @given.has(fact)
    }
  }
}

// The answer that it would take over, if it reached the fact.
pub spec fn Interview.passed_on(self, fact: Name) -> Value? {
  (try @source).answers.value.get(fact, @calculation.work.draft.value)
}

// Whether it has kept all that it had, and learned no fact but those that are passed on to it.
spec fn Interview.only_took_over(self, before: Interview) -> Bool {
  now = @calculation
  then = before.calculation
  now.household == then.household
    and identical(now.work.draft, then.work.draft)
    and now.work.amount == then.work.amount
    and now.work.found.extends(then.work.found)
    and (every fact in then.reached { now.reached.has(fact) })
    and every fact: Name {
      if now.knows(fact) and not then.knows(fact) {
        before.passed_on(fact) is some(value) and now.work.was_told(fact, value)
      }
    }
}

pub spec fn Interview.differs_only_in_weight(self, before: Interview) -> Bool {
  identical(@calculation, before.calculation)
    and @source?.handle == before.source?.handle
    and identical(@source?.answers, before.source?.answers)
}
