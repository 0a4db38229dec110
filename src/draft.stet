// A draft of tax rules, in the form that calculations use.
import ./brackets { Bracket }
import ./number { Number }
import ./priority { Ranking }

pub type Kind = number | boolean | group

// Only a group has `members`, and only a total reads them.
pub type Value = number(Number) | boolean(Bool) | members(List<Text>)

pub fn Value.kind(self) -> Kind {
  match self {
    :number(_) => :number
    :boolean(_) => :boolean
    :members(_) => :group
  }
}

pub data Draft {
  facts: Map<Text, Kind>,
  amounts: Map<Text, Amount>,
  group_of: Map<Text, Text>,  // For each fact or amount that's a member's.
  terms: List<Term>,          // The parts of all the formulas.

  // A measure of the memory that the draft can take, and so can each calculation that uses it, and
  // each member in one.
  weight: Size,
} where amounts.all((name, _) => not facts.has(name))

// Anything that rules define, even if it's true or false and not a number.
pub type Amount {
  pub readonly rules: List<Rule>,  // Each comes after those that override it.
  pub readonly ranking: Frozen<Ranking>,
}
  // **Priority comes from `overrides`,** and from nothing else.
  claim @ranking.exceptions.size == @rules.size
  claim every weak, exceptions in @ranking.exceptions {
    every strong, rule in @rules {
      exceptions.has(strong) == rule.overrides.has(@rules[weak].name)
    }
  }

// Making the ranking panics if a rule comes before one that overrides it.
pub fn Amount.new(take rules: List<Rule>) -> Amount {
  claim result.rules == old rules

  overriding = overriding_each(rules)

  // A rule's exceptions are tried as they were written, which settles the one that `by` names.
  exceptions = List.filled_by(rules.size, weak => {
    positions = overriding.get(rules[weak].name) else return List<Size>()
    positions.sorted_by(strong => rules[strong].formula.first)
  })

  Amount { rules, ranking: Frozen.of(Ranking { exceptions }) }
}

// For each name that's overridden, the positions of the rules that do so.
fn overriding_each(rules: [Rule]) -> Map<Text, List<Size>> {
  claim every name: Text {
    every strong, rule in rules { is_listed(result, name, strong) == rule.overrides.has(name) }
  }

  var overriding = Map<Text, List<Size>>()
  for position, rule in rules {
    invariant every name: Text {
      every strong, other in rules {
        is_listed(overriding, name, strong) == (strong < position and other.overrides.has(name))
      }
    }

    for at, weaker in rule.overrides {
      invariant every name: Text {
        every strong, other in rules {
          is_listed(overriding, name, strong)
            == ((strong < position and other.overrides.has(name))
              or (strong == position and rule.overrides[..at].has(name)))
        }
      }

      overriding.get_or_insert(weaker, []).push(position)
    }
  }

  overriding
}

spec fn is_listed(overriding: Map<Text, List<Size>>, name: Str, position: Int) -> Bool {
  overriding.get(name) is some(positions) and positions.any(listed => listed == position)
}

pub data Rule {
  name: Text,
  line: Int,
  formula: Formula,
  condition: Formula?,  // A rule without one always applies.
  overrides: List<Text>,
}

// A condition's terms come straight after the formula's.
pub fn Rule.terms_in(self, terms: [Term]) -> [Term] {
  last = @condition?.root else @formula.root
  terms[@formula.first..last + 1]
}

// A formula's terms are those from `first` to `root`, and each comes after its operands.
pub data Formula { text: Text, first: TermId, root: TermId }

// A position in `Draft.terms`.
pub type TermId = Size

pub data Term { form: Form, line: Int }

pub type Form =
  | literal(Value)
  | name(Text)
  | member_name(Text)  // The checker changes a name to this if it's of a group.
  | negative(TermId)
  | negation(TermId)
  | arithmetic(Arithmetic, TermId, TermId)
  | comparison(Comparison, TermId, TermId)
  | logic(Logic, TermId, TermId)
  | choice(condition: TermId, if_true: TermId, if_false: TermId)
  | rounding(operand: TermId, step: Number, mode: Round)
  | brackets(base: TermId, rising: List<Bracket>)
  | total(Total)

// The terms from `first` to `operand` are worked out for each member of the group.
pub data Total { operator: Aggregate, group: Text, first: TermId, operand: TermId, line: Int }

pub type Aggregate = sum | count | any | all

pub table Arithmetic | sign: Str {
  plus               | "+"
  minus              | "-"
  times              | "*"
  divided_by         | "/"
  min                | "min"
  max                | "max"
}

pub table Comparison | sign: Str {
  below              | "<"
  at_most            | "<="
  above              | ">"
  at_least           | ">="
  equal              | "=="
  unequal            | "!="
}

// If either side has the deciding value, the other side doesn't matter.
pub table Logic | sign: Str | deciding_value: Bool {
  both          | "and"     | false
  either        | "or"      | true
}

// Why a draft's text was refused.
pub data Mistake { line: Int, message: Text }
