// Random households for the drafts in samples.tests, and ways to run them through the server.
import json
import random
import /test/requests { answer, load, open }
import ./samples
import ./tool { Reply, Tool }

// What's a member's is named as a copy of it would be, as in `a1_ada`.
pub fn owned(name: Str, member: Str?) -> Text {
  if member is some(whose) { "{name}_{whose}" } else { name }
}

// A fact or a group that isn't here is unknown.
pub data Facts { values: Map<Text, Int>, groups: Map<Text, List<Text>> }

// Both groups draw on these, so they often have namesakes.
pub const people: List<Text> = ["ada", "ben", "cy"]

pub fn any_facts(edit rng: random.Rng) -> Facts {
  var values = Map<Text, Int>()
  var groups = Map<Text, List<Text>>()
  var endings: List<Text> = ["0", "1", "2"]
  for group in ["g0", "g1"] {
    var members = people.filter(_ => rng.below(4) > 0)
    rng.shuffle(edit members)
    groups[group] = members
    endings += people.map(member => owned(group, member))
  }

  for ending in endings {
    values["n{ending}"] = rng.below(9) - 2
    values["b{ending}"] = rng.below(2)
  }

  Facts { values, groups }
}

// About one in `odds` is unknown.
pub fn partial_facts(edit rng: random.Rng, odds: Size) -> Facts {
  Facts { values, groups } = any_facts(edit rng)
  Facts {
    values: values.filter((_, _) => rng.below(odds) > 0),
    groups: groups.filter((_, _) => rng.below(odds) > 0),
  }
}

// ## Running households

// `reply` is the latest about this household, and `asked` has the questions that it has answered.
pub data Household { name: Text, facts: Facts, reply: Reply, asked: List<Text> = [] }

// Opens a3, which may use all of the other amounts.
fn Household.new(edit tool: Tool, name: Str, facts: Facts, from: Int? = none) -> Household {
  Household { name, facts, reply: tool.send(open("a3", name, from: from)) }
}

fn Household.is_waiting(self) -> Bool { @reply.question() is not none }

fn Household.answer_next(edit self, edit tool: Tool) {
  question = @reply.question() else panic("it's waiting")
  (fact, member) = question.cut('.')
  @asked.push(owned(fact, member))
  value: Text = match (@facts.values.get(owned(fact, member)), @facts.groups.get(fact)) {
    (some(n), _) if fact[0] == 'b' => "{n == 1}"
    (some(n), _) => "{n}"
    (_, some(members)) => json.encode(members)
    else => "null"
  }

  @reply = tool.send(answer(question, value, @name))
}

// Runs a household with each of these facts to its result, answering their questions in a random
// order. Once they've begun, the draft is replaced by another with the same names, which mustn't
// show.
pub fn run_together(edit rng: random.Rng, edit tool: Tool, facts: [Facts]) -> List<Household> {
  var households = List.filled_by(facts.size, at => Household(edit tool, "{at}", facts[at]))
  _ = tool.send_ok(load(samples.any_draft(edit rng, has_groups: true).text))
  while households.any(household => household.is_waiting()) {
    at = rng.below(households.size)
    if households[at].is_waiting() { households[at].answer_next(edit tool) }
  }

  households
}

pub fn run_alone(edit tool: Tool, facts: Facts, from: Int?) -> Household {
  var household = Household(edit tool, "ann", facts, from)
  while household.is_waiting() { household.answer_next(edit tool) }

  household
}
