// A draft of tax rules, in the form that calculations use.
import ./brackets { Bracket }
import ./number { Number }
import ./priority { Ranking }

pub type Kind = number | boolean
pub type Value = number(Number) | boolean(Bool)

pub fn Value.kind(self) -> Kind {
  match self {
    :number(_) => :number
    :boolean(_) => :boolean
  }
}

pub data Draft {
  facts: Map<Text, Kind>,
  amounts: Map<Text, Amount>,
  terms: List<Term>,  // The parts of all the formulas.

  // A measure of the memory that the draft can take, and so can each calculation that uses it.
  weight: Size,
}

// Anything that rules define, even if it's true or false and not a number.
pub data Amount {
  rules: List<Rule>,  // Each comes after those that override it.
  ranking: Frozen<Ranking>,
}

pub data Rule {
  name: Text,
  line: Int,
  formula: Formula,
  condition: Formula?,  // A rule without one always applies.
  overrides: List<Text>,
}

// A formula's terms are those from `first` to `root`, and each comes after its operands.
pub data Formula { text: Text, first: TermId, root: TermId }

// A position in `Draft.terms`.
pub type TermId = Size

pub data Term { form: Form, line: Int }

pub type Form =
  | literal(Value)
  | name(Text)
  | negative(TermId)
  | negation(TermId)
  | arithmetic(Arithmetic, TermId, TermId)
  | comparison(Comparison, TermId, TermId)
  | logic(Logic, TermId, TermId)
  | choice(condition: TermId, if_true: TermId, if_false: TermId)
  | rounding(operand: TermId, step: Number, mode: Round)
  | brackets(base: TermId, rising: List<Bracket>)

pub table Arithmetic | sign: Str {
  plus               | "+"
  minus              | "-"
  times              | "*"
  divided_by         | "/"
  min                | "min"
  max                | "max"
}

pub table Comparison | sign: Str {
  below              | "<"
  at_most            | "<="
  above              | ">"
  at_least           | ">="
  equal              | "=="
  unequal            | "!="
}

// If either side has the deciding value, the other side doesn't matter.
pub table Logic | sign: Str | deciding_value: Bool {
  both          | "and"     | false
  either        | "or"      | true
}

// Why a draft's text was refused.
pub data Mistake { line: Int, message: Text }
