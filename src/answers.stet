// The answers that a result passes on to later calculations. They hold nothing else of the result
// or of its draft, so that releasing it still frees those.
import ./draft { Draft, Value }
import ./findings { Findings, Name }

pub type Answers { given: Map<Name, Given> }

type Given { value: Value, group: Text? }

// The facts that a calculation reached, apart from those that were unknown.
pub fn Answers.new(draft: Draft, found: Findings) -> Answers {
  claim result.are_those_of(draft, found)

  var given = Map<Name, Given>()
  for name, outcome in found.names {
    if draft.facts.has(name.text) and outcome is :value(value) {
      given[name] = Given { value, group: draft.group_of.get(name.text) }
    }
  }

  Answers { given }
}

// If `draft` gives the name another kind or another group, it's another fact, and has no answer.
pub fn Answers.get(self, fact: Name, draft: Draft) -> read Value? {
  claim if result is some(value) { draft.facts.get(fact.text) == value.kind() }

  given = try @given.get(fact)
  is_same_fact = draft.facts.get(fact.text) == given.value.kind()
    and draft.group_of.get(fact.text) == given.group
  if is_same_fact { given.value } else { none }
}

// ## For claims

pub spec fn Answers.are_those_of(self, draft: Draft, found: Findings) -> Bool {
  every fact: Name {
    if draft.facts.has(fact.text) and found.names.get(fact) is some(:value(value)) {
      @given.get(fact) is some(given)
        and given.value == value
        and given.group == draft.group_of.get(fact.text)
    } else {
      not @given.has(fact)
    }
  }
}
