// Refuses a draft that no household could be run through: one with an undefined name, an amount
// that depends on itself, a circle of exceptions, a number where true or false belongs, or a
// member's fact where there's no such member.
import graph
import ./draft { Amount, Draft, Form, Formula, Kind, Mistake, Rule, Term, TermId, Total }
import ./parser { Parsed }

// A calculation can rely on these checks, and so never meets a cycle or a value of the wrong kind.
pub fn read_draft(text: Str) -> Draft fails Mistake {
  var parsed = parser.parse(text)
  check_groups(parsed)
  var kinds = Kinds { of_names: parsed.facts }, amounts = Map<Text, Amount>()
  for name in amounts_in_order(parsed) {
    kinds.of_names[name] = kinds.check_rules(parsed.terms, name, parsed.rules[name])
    amounts[name] = ranked(name, parsed.rules[name])
  }

  for edit term in parsed.terms {
    if term.form is :name(name) and parsed.group_of.has(name) { term.form = :member_name(name) }
  }

  weight = 10 + parsed.token_count + text.size / 100
  Draft { facts: parsed.facts, amounts, group_of: parsed.group_of, terms: parsed.terms, weight }
}

// Returns the amounts' names, each after those that it uses.
fn amounts_in_order(parsed: Parsed) -> List<Text> {
  var uses = List<(Text, Text)>()
  for name, rules in parsed.rules {
    for rule in rules {
      for term in rule.terms_in(parsed.terms) {
        :name(used) = term.form else continue
        if parsed.rules.has(used) {
          uses.push((name, used))
        } else if not parsed.facts.has(used) {
          fail Mistake { line: term.line, message: "no fact or amount is named {used}" }
        }
      }
    }
  }

  match take graph.dependency_order(parsed.rules.keys(), uses) {
    :sorted(names) => names
    :cycle(names) => fail Mistake {
      line: line_of_circle(parsed, names),
      message: "an amount depends on itself: {names.join(" uses ")} uses {names[0]}",
    }
  }
}

// Each amount in the circle uses the next. Returns the line of a rule in which the first does so.
fn line_of_circle(parsed: Parsed, circle: [Text]) -> Int {
  rules = parsed.rules[circle[0]]
  next: Form = :name(circle[1 % circle.size])
  rules.first_where(rule => rule.terms_in(parsed.terms).any(term => term.form == next))?.line
    else panic("a rule uses the next amount")
}

// ## Groups

fn check_groups(parsed: Parsed) {
  for used in parsed.used_as_groups {
    if parsed.facts.get(used.text) is not some(:group) {
      fail Mistake { line: used.line, message: "{used.text} isn't a group" }
    }
  }

  for name, rules in parsed.rules {
    for rule in rules { check_scopes(parsed, rule, parsed.group_of.get(name)) }
  }
}

// The rule is for each member of `rule_group`, or with none, for the household.
fn check_scopes(parsed: Parsed, rule: Rule, rule_group: Text?) {
  // Going backward, a total comes before the terms inside it.
  var around: Total? = none
  for at, term in reverse rule.terms_in(parsed.terms) {
    if around is some(total) and rule.formula.first + at < total.first { around = none }
    group = around?.group else rule_group
    if term.form is :name(name) { check_use(parsed, name, group, term.line) }
    :total(total) = term.form else continue
    if group is not none {
      place: Str = if around is none { "a member's rule" } else { "another total" }
      fail Mistake { line: term.line, message: "`{total.operator.name}` can't be inside {place}" }
    }

    around = total
  }
}

fn check_use(parsed: Parsed, name: Str, group: Text?, line: Int) {
  if parsed.facts.get(name) is some(:group) {
    fail Mistake { line, message: "{name} is a group, so it has no value" }
  }

  if parsed.group_of.get(name) is some(owner) and group != owner {
    message = "{name} is of {owner}, so only that group's rules and totals can use it"
    fail Mistake { line, message }
  }
}

// ## Priority

// Puts each of an amount's rules after its exceptions.
fn ranked(amount: Str, written: [Rule]) -> Amount {
  claim if succeeds { is_permutation(result.rules, written) }

  lines = Map.of(written, rule => (rule.name, rule.line))
  var yields_to = List<(Text, Text)>()
  for rule in written {
    for weaker in rule.overrides {
      if not lines.has(weaker) {
        fail Mistake { line: rule.line, message: "no rule for {amount} is named {weaker}" }
      }

      yields_to.push((weaker, rule.name))
    }
  }

  order = match take graph.dependency_order(lines.keys(), yields_to) {
    :sorted(names) => names
    :cycle(names) => fail Mistake {
      line: lines[names[0]],
      message: "a rule overrides itself: {names[0]} overrides {names.reversed().join(" overrides ")}",
    }
  }

  var positions = Map<Text, Size>()
  for position, name in order { positions[name] = position }

  Amount(written.sorted_by(rule => positions[rule.name]))
}

// ## Kinds

// The kinds of the names and terms that have been checked so far.
type Kinds { of_names: Map<Text, Kind>, of_terms: Map<TermId, Kind> = Map() }

fn Kinds.check_rules(edit self, terms: [Term], name: Str, rules: [Rule]) -> Kind {
  var agreed: Kind? = none
  for rule in rules {
    if rule.condition is some(condition) {
      _ = @check_formula(terms, condition)
      _ = @all_are(:boolean, [condition.root], "when", terms[condition.root].line)
    }

    kind = @check_formula(terms, rule.formula)
    if agreed is some(earlier) and kind != earlier {
      message = "{rule.name} makes {name} a {kind.name}, but another rule makes it a {earlier.name}"
      fail Mistake { line: rule.line, message }
    }

    agreed = kind
  }

  agreed else panic("an amount has a rule")
}

fn Kinds.check_formula(edit self, terms: [Term], formula: Formula) -> Kind {
  for id in formula.first..=formula.root { @of_terms[id] = @check_term(terms[id]) }

  @of_terms[formula.root]
}

fn Kinds.check_term(self, term: Term) -> Kind {
  match term.form {
    :literal(value) => value.kind()
    :name(name) | :member_name(name) => @of_names[name]
    :negative(operand) => @all_are(:number, [operand], "-", term.line)
    :rounding(operand, _, _) => @all_are(:number, [operand], "round", term.line)
    :brackets(base, _) => @all_are(:number, [base], "brackets", term.line)
    :negation(operand) => @all_are(:boolean, [operand], "not", term.line)
    :arithmetic(operator, left, right) => @all_are(:number, [left, right], operator.sign, term.line)
    :logic(operator, left, right) => @all_are(:boolean, [left, right], operator.sign, term.line)
    :comparison(operator, left, right) => {
      _ = @all_are(:number, [left, right], operator.sign, term.line)
      :boolean
    }
    :choice(condition, if_true, if_false) => {
      _ = @all_are(:boolean, [condition], "if", term.line)
      @all_are(@of_terms[if_true], [if_false], "else", term.line)
    }
    :total(total) => {
      wanted: Kind = if total.operator is :sum { :number } else { :boolean }
      _ = @all_are(wanted, [total.operand], total.operator.name, term.line)
      if total.operator is :count { :number } else { wanted }
    }
  }
}

// Returns `wanted`, or fails if an operand has the other kind.
fn Kinds.all_are(self, wanted: Kind, operands: [TermId], sign: Str, line: Int) -> Kind {
  for operand in operands {
    found = @of_terms[operand]
    if found != wanted {
      fail Mistake { line, message: "`{sign}` needs a {wanted.name}, but has a {found.name}" }
    }
  }

  wanted
}
