// The answers that a result passes on to later calculations. They hold nothing else of the result
// or of its draft, so that releasing it still frees those.
import ./draft { Draft, Value }
import ./findings { Findings, Name }

pub type Answers { given: Map<Name, Given> }

type Given { value: Value, group: Text? }

// The facts that a calculation reached, apart from those that were unknown.
pub fn Answers.new(draft: Draft, found: Findings) -> Answers {
  var given = Map<Name, Given>()
  for name, outcome in found.names {
    if draft.facts.has(name.text) and outcome is :value(value) {
      given[name] = Given { value, group: draft.group_of.get(name.text) }
    }
  }

  Answers { given }
}

// If `draft` gives the name another kind or another group, it's another fact, and has no answer.
pub fn Answers.get(self, fact: Name, draft: Draft) -> read Value? {
  given = try @given.get(fact)
  is_same_fact = draft.facts.get(fact.text) == given.value.kind()
    and draft.group_of.get(fact.text) == given.group
  if is_same_fact { given.value } else { none }
}
