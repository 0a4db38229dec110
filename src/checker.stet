// Refuses a draft that no household could be run through: one with an undefined name, an amount
// that depends on itself, or a number where true or false belongs.
import graph
import ./draft { Amount, Draft, Formula, Kind, Mistake, Term, TermId }
import ./parser

// A calculation can rely on these checks, and so never meets a cycle or a value of the wrong kind.
pub fn read_draft(text: Str) -> Draft fails Mistake {
  parsed = parser.parse(text)
  var kinds = Kinds { of_names: parsed.facts }
  for name in amounts_in_order(parsed) {
    kinds.of_names[name] = kinds.check_amount(parsed.terms, name, parsed.amounts[name])
  }

  parsed
}

// Returns the amounts' names, each after those that it uses.
fn amounts_in_order(parsed: Draft) -> List<Text> {
  var uses = List<(Text, Text)>()
  for name, amount in parsed.amounts {
    for rule in amount.rules {
      for term in parsed.terms[rule.formula.first..rule.formula.root + 1] {
        :name(used) = term.form else continue
        if parsed.amounts.has(used) {
          uses.push((name, used))
        } else if not parsed.facts.has(used) {
          fail Mistake { line: term.line, message: "no fact or amount is named {used}" }
        }
      }
    }
  }

  match take graph.dependency_order(parsed.amounts.keys(), uses) {
    :sorted(names) => names
    :cycle(names) => fail Mistake {
      line: parsed.amounts[names[0]].rules[0].line,
      message: "an amount depends on itself: {names.join(" uses ")} uses {names[0]}",
    }
  }
}

// The kinds of the names and terms that have been checked so far.
type Kinds { of_names: Map<Text, Kind>, of_terms: Map<TermId, Kind> = Map() }

fn Kinds.check_amount(edit self, terms: [Term], name: Str, amount: Amount) -> Kind {
  var agreed: Kind? = none
  for rule in amount.rules {
    kind = @check_formula(terms, rule.formula)
    if agreed is some(earlier) and kind != earlier {
      message = "{rule.name} makes {name} a {kind.name}, but another rule makes it a {earlier.name}"
      fail Mistake { line: rule.line, message }
    }

    agreed = kind
  }

  agreed else panic("an amount has a rule")
}

fn Kinds.check_formula(edit self, terms: [Term], formula: Formula) -> Kind {
  for id in formula.first..=formula.root { @of_terms[id] = @check_term(terms[id]) }

  @of_terms[formula.root]
}

fn Kinds.check_term(self, term: Term) -> Kind {
  match term.form {
    :literal(value) => value.kind()
    :name(name) => @of_names[name]
    :negative(operand) => @all_are(:number, [operand], "-", term.line)
    :negation(operand) => @all_are(:boolean, [operand], "not", term.line)
    :arithmetic(operator, left, right) => @all_are(:number, [left, right], operator.sign, term.line)
    :logic(operator, left, right) => @all_are(:boolean, [left, right], operator.sign, term.line)
    :comparison(operator, left, right) => {
      _ = @all_are(:number, [left, right], operator.sign, term.line)
      :boolean
    }
    :choice(condition, if_true, if_false) => {
      _ = @all_are(:boolean, [condition], "if", term.line)
      @all_are(@of_terms[if_true], [if_false], "else", term.line)
    }
  }
}

// Returns `wanted`, or fails if an operand has the other kind.
fn Kinds.all_are(self, wanted: Kind, operands: [TermId], sign: Str, line: Int) -> Kind {
  for operand in operands {
    found = @of_terms[operand]
    if found != wanted {
      fail Mistake { line, message: "`{sign}` needs a {wanted.name}, but has a {found.name}" }
    }
  }

  wanted
}
