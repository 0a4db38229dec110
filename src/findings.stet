// What a calculation has found out so far.
import ./draft { Draft, TermId, Value }

pub type Outcome = value(Value) | problem(Problem)

// Why something has no value. A problem passes unchanged to whatever needs that value.
pub type Problem =
  | unknown(fact: Text)
  | conflict(amount: Text)
  | no_rule(amount: Text)
  | division_by_zero(line: Int)
  | too_large(line: Int)

// Something to find out: a term of a formula, or a fact or an amount. Code that needs one that
// hasn't been found yet fails with it, and is run again once it has.
pub type Goal = term(TermId) | name(Text)

pub data Findings { terms: List<Outcome?>, names: Map<Text, Outcome> = Map() }

pub fn Findings.new(draft: Draft) -> Findings {
  Findings { terms: List.filled_by(draft.terms.size, _ => none) }
}

pub fn Findings.of_term(self, id: TermId) -> read Outcome fails Goal {
  @terms[id] else fail Goal.term(id)
}

pub fn Findings.of_name(self, name: Str) -> read Outcome fails Goal {
  @names.get(name) else fail Goal.name(name)
}

// ## For claims

pub spec fn Findings.at(self, id: Int) -> Outcome? {
  if 0 <= id < @terms.size { @terms[id] } else { none }
}

pub spec fn Findings.has(self, goal: Goal) -> Bool {
  match goal {
    :term(id) => @at(id) is not none
    :name(name) => @names.has(name)
  }
}

pub spec fn Findings.has_conflict(self, goal: Goal) -> Bool {
  match goal {
    :term(id) => @at(id) is some(:problem(:conflict(_)))
    :name(name) => @names.get(name) is some(:problem(:conflict(_)))
  }
}

// Whether all that was found before is still there, unchanged.
pub spec fn Findings.extends(self, before: Findings) -> Bool {
  @terms.size == before.terms.size
    and (every id in 0..@terms.size { before.at(id) is none or @at(id) == before.at(id) })
    and every name: Text {
      not before.names.has(name) or @names.get(name) == before.names.get(name)
    }
}

// Whether the goal has been found, and nothing else is new.
pub spec fn Findings.adds_only(self, goal: Goal, before: Findings) -> Bool {
  @has(goal) and every other: Goal { other == goal or @has(other) == before.has(other) }
}
