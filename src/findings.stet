// What a calculation has found out so far.
import ./draft { Draft, TermId, Total, Value }

pub type Outcome = value(Value) | problem(Problem)

// A fact or an amount. With no member, it's the household's.
pub data Name { text: Text, member: Text? = none }

pub fn Name.described(self) -> Text {
  if @member is some(member) { "{member}'s {@text}" } else { @text }
}

// Why something has no value. A problem passes unchanged to whatever needs that value.
pub type Problem =
  | unknown(fact: Name)
  | conflict(amount: Name)
  | no_rule(amount: Name)
  | division_by_zero(line: Int, member: Text?)
  | too_large(line: Int, member: Text?)

// A total over its group's first `count` members. Each builds on the one before, as the steps of
// `a + b + c` do, so a total never starts again after it has waited for a fact.
pub data Subtotal { total: Total, count: Size }

// Something to find out: a term of a formula, a fact or an amount, or a subtotal. Code that needs
// one that hasn't been found yet fails with it, and is run again once it has.
pub type Goal = term(id: TermId, member: Text?) | name(Name) | subtotal(Subtotal)

// A member is known here by name alone. No term, fact or amount belongs to two groups, so namesakes
// in different groups never meet.
pub data Findings {
  terms: List<Outcome?>,
  member_terms: Map<Text, List<Outcome?>> = Map(),
  names: Map<Name, Outcome> = Map(),
  subtotals: Map<Subtotal, Outcome> = Map(),
}

pub fn Findings.new(draft: Draft) -> Findings { Findings { terms: blank(draft.terms.size) } }

fn blank(size: Size) -> List<Outcome?> { List.filled_by(size, _ => none) }

pub fn Findings.of_name(self, name: Name) -> read Outcome fails Goal {
  @names.get(name) else fail Goal.name(name)
}

pub fn Findings.of_subtotal(self, subtotal: Subtotal) -> read Outcome fails Goal {
  @subtotals.get(subtotal) else fail Goal.subtotal(subtotal)
}

// Returns none unless the group is known.
pub fn Findings.members(self, group: Str) -> [Text]? {
  some(:value(:members(members))) = @names.get(Name { text: group }) else return none
  members
}

pub fn Findings.set_term(edit self, id: TermId, member: Text?, take outcome: Outcome) {
  claim @at(id, member) == old outcome and @has_same_terms_but(id, member, old self)

  if member is some(name) {
    size = @terms.size
    edit terms = @member_terms.get_or_insert_by(name, () => blank(size))
    terms[id] = outcome
  } else {
    @terms[id] = outcome
  }
}

// The findings as a formula sees them when it's worked out for one member, or for the household.
pub data Scope { all: read Findings, member: Text? }

pub fn Findings.scope(self, member: Text?) -> Scope { Scope { all: self, member } }

pub fn Scope.get(self, id: TermId) -> read Outcome? {
  claim result == @at(id)

  name = @member else return @all.terms[id]
  (try @all.member_terms.get(name))[id]
}

pub fn Scope.of_term(self, id: TermId) -> read Outcome fails Goal {
  @get(id) else fail Goal.term(id, @member)
}

// ## For claims

pub spec fn Findings.at(self, id: Int, member: Text?) -> Outcome? {
  terms = if member is some(name) { try @member_terms.get(name) } else { @terms }
  if 0 <= id < terms.size { terms[id] } else { none }
}

pub spec fn Scope.at(self, id: Int) -> Outcome? { @all.at(id, @member) }

pub spec fn Findings.has(self, goal: Goal) -> Bool {
  match goal {
    :term(id, member) => @at(id, member) is not none
    :name(name) => @names.has(name)
    :subtotal(subtotal) => @subtotals.has(subtotal)
  }
}

pub spec fn Findings.has_conflict(self, goal: Goal) -> Bool {
  match goal {
    :term(id, member) => @at(id, member) is some(:problem(:conflict(_)))
    :name(name) => @names.get(name) is some(:problem(:conflict(_)))
    :subtotal(subtotal) => @subtotals.get(subtotal) is some(:problem(:conflict(_)))
  }
}

// Whether all that was found before is still there, unchanged.
pub spec fn Findings.extends(self, before: Findings) -> Bool {
  (every member: Text? {
    every id: TermId {
      before.at(id, member) is none or @at(id, member) == before.at(id, member)
    }
  })
    and every name: Name {
      not before.names.has(name) or @names.get(name) == before.names.get(name)
    }
    and every subtotal: Subtotal {
      not before.subtotals.has(subtotal)
        or @subtotals.get(subtotal) == before.subtotals.get(subtotal)
    }
}

pub spec fn Scope.extends(self, before: Scope) -> Bool {
  @member == before.member and @all.extends(before.all)
}

pub spec fn Findings.has_same_terms(self, before: Findings) -> Bool {
  identical(@terms, before.terms) and identical(@member_terms, before.member_terms)
}

pub spec fn Findings.has_same_terms_but(self, id: TermId, member: Text?, before: Findings) -> Bool {
  every whose: Text? {
    every other: TermId {
      (other == id and whose == member) or @at(other, whose) == before.at(other, whose)
    }
  }
}

// Whether the goal has been found, and nothing else is new.
pub spec fn Findings.adds_only(self, goal: Goal, before: Findings) -> Bool {
  @has(goal) and every other: Goal { other == goal or @has(other) == before.has(other) }
}
