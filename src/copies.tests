// Runs a random draft beside one that has its rules copied for each member, and its totals written
// out, as a rule writer would do by hand. The server runs both, so this doesn't rest on the model.
import random
import ./households { Facts, Household, owned, partial_facts, run_together }
import ./samples { Amount, Expression, Rule }
import ./tool { Reply, Tool }

type Copier { amounts: List<Amount>, groups: Map<Text, List<Text>> }

// Each copy is on its rule's line, so that faults have the same lines.
fn Copier.text(self) -> Text {
  var lines = List<Text>()
  for at, amount in @amounts {
    for member in @owners(amount) {
      rules = amount.rules.map(rule => Rule {
        ..rule,
        name: owned(rule.name, member),
        formula: @copied(rule.formula, member),
        condition: rule.condition.map(condition => @copied(condition, member)),
      })

      for rule in rules {
        while lines.size < rule.line { lines.push("") }
        lines[rule.line - 1].add(" {samples.written_rule(owned("a{at}", member), rule, rules)}")
      }
    }
  }

  var endings: List<Text> = ["0", "1", "2"]
  for group, members in @groups { endings += members.map(member => owned(group, member)) }

  (lines + endings.map(ending => "fact n{ending}: number fact b{ending}: boolean")).join("\n")
}

fn Copier.owners(self, amount: Amount) -> List<Text?> {
  group = amount.group else return [none]
  @groups[group].map(member => some(copy member))
}

fn Copier.copied(self, expression: Expression, member: Text?) -> Expression {
  match expression {
    :member_fact(name) => :fact(owned(name, member))
    :amount(n) if @amounts[n].group is not none => :fact(owned("a{n}", member))
    :apply(:total(word, group), operands) =>
      written_out(word, @groups[group].map(each => @copied(operands[0], each)))
    :apply(operator, operands) => :apply(operator, operands.map(each => @copied(each, member)))
    else => expression
  }
}

fn written_out(word: Str, operands: [Expression]) -> Expression {
  (sign, if_empty): (Str, Expression) = match word {
    "any" => ("or", :truth(false))
    "all" => ("and", :truth(true))
    else => ("+", :number(0))
  }

  var whole = if_empty
  for at, operand in operands {
    next: Expression = if word == "count" {
      :apply(:sign("if"), [operand, :number(100), :number(0)])
    } else {
      operand
    }

    whole = if at == 0 { next } else { :apply(:sign(sign), [whole, next]) }
  }

  whole
}

// The outcome, with the names that the copied draft has.
fn outcome_in(reply: Reply) -> Text {
  outcome = reply.at("outcome")
  member = outcome.at("member").opt_text()
  names = ["fact", "amount"].filter_map(key => outcome.at(key).opt_text())
    + (outcome.at("rules").opt_list(f: rule => copy rule.text()) else [])
  fields = ["kind", "value", "line"].filter(key => outcome.at(key).has_value())
  "{fields.map(key => outcome.at(key).json())} {names.map(name => owned(name, member))}"
}

fn run(edit rng: random.Rng, text: Str, facts: Facts) -> Household {
  var tool = Tool(text)
  run_together(edit rng, edit tool, [facts])[0]
}

test "outcomes and questions are those of the rules copied for each member" (seed: u64) {
  var rng = random.new(seed)
  draft = samples.any_draft(edit rng, has_groups: true)
  for _ in 0..6 {
    facts = partial_facts(edit rng, 8)
    if facts.groups.size < 2 { continue }  // Nobody can copy the rules for an unknown group.
    once = run(edit rng, draft.text, facts)
    copied = run(edit rng, Copier { amounts: draft.amounts, groups: facts.groups }.text(), facts)
    expect outcome_in(once.reply) == outcome_in(copied.reply)
    expect once.asked.filter(fact => not facts.groups.has(fact)) == copied.asked
  }
}
