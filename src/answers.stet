// The answers that a result passes on to later calculations. They hold nothing else of the result
// or of its draft, so that releasing it still frees those.
import ./calculation { member_count }
import ./draft { Draft, Value }
import ./findings { Findings, Name }

// What an answer or a listed member weighs. It takes at least this many words and signs to declare
// a fact, so a result outweighs its answers, and releasing it never needs room.
const item_weight = 4

pub type Answers {
  pub readonly handle: Int,   // The result's.
  pub readonly weight: Size,  // What they take of the quota if they outlast the result.
  given: Map<Name, Given>,
}
  // **Each answer weighs 4, and so does each member that's listed.**
  claim @weight == 4 * @given.size + 4 * @given.values().sum(given => member_count(given.value))

type Given { value: Value, group: Text? }

// The facts that a calculation reached, apart from those that were unknown.
pub fn Answers.new(handle: Int, draft: Draft, found: Findings) -> Answers {
  claim result.handle == handle and result.are_those_of(draft, found)

  var given = Map<Name, Given>()
  for name, outcome in found.names {
    if draft.facts.has(name.text) and outcome is :value(value) {
      given[name] = Given { value, group: draft.group_of.get(name.text) }
    }
  }

  var items = given.size
  for _, answer in given {
    if answer.value is :members(members) { items += members.size }
  }

  Answers { handle, weight: item_weight * items, given }
}

// If `draft` gives the name another kind or another group, it's another fact, and has no answer.
pub fn Answers.get(self, fact: Name, draft: Draft) -> read Value? {
  claim if result is some(value) { draft.facts.get(fact.text) == value.kind() }

  given = try @given.get(fact)
  is_same_fact = draft.facts.get(fact.text) == given.value.kind()
    and draft.group_of.get(fact.text) == given.group
  if is_same_fact { given.value } else { none }
}

// ## For claims

pub spec fn Answers.are_those_of(self, draft: Draft, found: Findings) -> Bool {
  every fact: Name {
    if draft.facts.has(fact.text) and found.names.get(fact) is some(:value(value)) {
      @given.get(fact) is some(given)
        and given.value == value
        and given.group == draft.group_of.get(fact.text)
    } else {
      not @given.has(fact)
    }
  }
}
