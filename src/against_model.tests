// Compares the server with the model in model.tests, on random drafts and households.
import json
import random
import /test/requests { explain, load }
import ./households { owned, partial_facts, people, run_alone, run_together }
import ./model { Account, Entry, Model, Outcome, Step, Trace, steps }
import ./samples { Draft, Expression, Rule }
import ./tool { Reply, Tool }

// Returns the kind of each household's outcome, and the status of each rule that was explained.
// With groups, it returns only those that are a member's.
fn compare_with_model(seed: u64, has_groups: Bool) -> List<Text> {
  var rng = random.new(seed), seen = List<Text>()
  Draft { amounts, text } = samples.any_draft(edit rng, has_groups)
  var tool = Tool(text)
  facts = List.filled_by(6, _ => partial_facts(edit rng, 6))
  focuses: List<Text?> = [none, "ada", "ben"]
  for household in run_together(edit rng, edit tool, facts) {
    outcome = household.reply.at("outcome")
    var model = Model { facts: household.facts }
    expect_outcome(outcome, model.amount(amounts, 3))
    expect household.asked.sorted() == model.needed.keys().sorted()
    if outcome.at("member").has_value() == has_groups { seen.push(outcome.at("kind").text()) }

    for at, amount in amounts {
      for focus in focuses {
        explanation = tool.send(explain(household.reply.handle(), "a{at}", focus))
        if model.account("a{at}", amount, focus) is some(account) {
          expect_explanation(explanation, amount.rules, account, focus)
          if (amount.group is not none) == has_groups {
            seen += account.rules.map(rule => copy rule.status)
          }
        } else {
          expect explanation.code() == "not_reached"
        }
      }
    }
  }

  seen
}

test "outcomes, questions and explanations match the model's" (seed: u64) {
  for has_groups in [false, true] { _ = compare_with_model(seed, has_groups) }
}

test "the random drafts often reach each kind of outcome but `too_large`, and each status" {
  has_groups = each(false, true)
  var seen = List<Text>()
  for seed in 0..if has_groups { 600 } else { 200 } {
    seen += compare_with_model(u64(seed), has_groups)
  }

  var outcomes: List<Text> = ["unknown", "conflict", "no_rule", "division_by_zero"]
  if not has_groups { outcomes.push("value") }  // A value never names a member.
  statuses: List<Text> = [
    "governs", "conflicts", "may_govern", "condition_false", "undecided", "overridden", "blocked",
  ]
  samples.expect_reached(seen, 10, outcomes + statuses)
}

// A result and all of its explanations, without their handle.
fn all_replies(edit tool: Tool, result: Reply) -> List<Text> {
  handle = result.handle()
  var replies: List<Text> = [result.line]
  for at in 0..4 {
    replies.push(tool.send(explain(handle, "a{at}")).line)
    for member in people {
      replies.push(tool.send(explain(handle, "a{at}", member)).line)
    }
  }

  replies.map(reply => reply.replace("\"handle\":{handle}", ""))
}

// Each draft goes on from the last one's result, and some unknowns are found out in between.
test "going on from a result is like opening afresh, less the answered questions" (seed: u64) {
  var rng = random.new(seed), tool = Tool {}
  var facts = partial_facts(edit rng, 4), answered = List<Text>()
  var from: Int? = none
  for _ in 0..5 {
    Draft { amounts, text } = samples.any_draft(edit rng, has_groups: true)
    _ = tool.send_ok(load(text))
    fresh = run_alone(edit tool, facts, none)
    going_on = run_alone(edit tool, facts, from)
    expect going_on.asked == fresh.asked.filter(fact => not answered.has(fact))
    wanted = all_replies(edit tool, fresh.reply)
    expect all_replies(edit tool, going_on.reply) == wanted
    var model = Model { facts }
    expect_outcome(going_on.reply.at("outcome"), model.amount(amounts, 3))

    from = going_on.reply.handle()
    answered = model.needed.keys().filter(fact => facts.values.has(fact) or facts.groups.has(fact))
    found_out = partial_facts(edit rng, 2)
    for name, value in found_out.values { _ = facts.values.get_or_insert(name, value) }
    for name, members in found_out.groups { _ = facts.groups.get_or_insert(name, members) }
  }
}

// ## Comparing outcomes

// Inside a rule's working, a conflict leaves out its rules.
fn expect_outcome(given: json.Node, wanted: Outcome, is_brief: Bool = false) {
  kind = given.at("kind").text()
  member = given.at("member").opt_text()
  match wanted {
    :value(:number(n)) => expect kind == "value" and given.at("value").text() == n.text()
    :value(:boolean(holds)) => expect kind == "value" and given.at("value").json() == "{holds}"
    :no_value(why) => match kind {
      "unknown" => expect why.problems.has("unknown {owned(given.at("fact").text(), member)}")
      "no_rule" => expect why.problems.has("no_rule {owned(given.at("amount").text(), member)}")
      "conflict" => {
        start = "conflict {owned(given.at("amount").text(), member)} "
        rivals = given.at("rules").opt_list(f: name => copy name.text())
        expect (rivals is none) == is_brief
        expect why.problems.any(problem => {
          problem.strip_prefix(start) is some(rest)
            and (rivals is not some(named) or named.join(" ") == rest)
        })
      }
      else => expect why.problems.has("{kind} {owned(given.at("line").json(), member)}")
    }
  }
}

// ## Comparing explanations

fn expect_explanation(given: Reply, rules: [Rule], wanted: Account, focus: Text?) {
  expect given.at("member").opt_text() == focus
  expect_outcome(given.at("outcome"), wanted.outcome)
  listed = given.at("rules").items().list()
  expect listed.size == rules.size
  positions = rules.map(rule => {
    listed.find_where(report => report.at("rule").text() == rule.name)
      else panic("{rule.name} is left out")
  })

  for at, rule in rules {
    report = listed[positions[at]]
    finding = wanted.rules[at]
    expect rule.overrides.all(weak => positions[at] < positions[weak])
    expect report.at("line").int() == rule.line
    expect report.at("status").text() == finding.status
    if report.at("by").opt_text() is some(by) {
      expect finding.by.has(by)
    } else {
      expect finding.by.is_empty()
    }

    expect_working(report.at("formula"), rule.formula, finding.formula, focus)
    if rule.condition is some(condition) {
      expect_working(report.at("when"), condition, finding.when, focus)
    } else {
      expect not report.at("when").has_value()
    }
  }
}

fn expect_working(given: json.Node, expression: Expression, worked: Trace?, focus: Text?) {
  expect given.at("text").text() == samples.written(expression)
  if worked is some(whole) {
    expect_outcome(given.at("outcome"), whole.outcome, is_brief: true)
  } else {
    expect not given.at("outcome").has_value()
  }

  expect_steps(given.at("steps"), steps(expression, worked), focus)
}

fn expect_steps(given: json.Node, wanted: [Step], focus: Text?) {
  listed = given.items().list()
  expect listed.size == wanted.size
  for at, step in listed {
    expect step.at("name").opt_text() == wanted[at].name
    expect step.at("operation").opt_text() == wanted[at].operation
    expect_outcome(step.at("outcome"), wanted[at].outcome, is_brief: true)
    shares = step.at("shares").opt_list(f: share => {
      ["from", "to", "rate", "value"].map(key => copy share.at(key).text())
    })

    expect shares == wanted[at].shares
    if wanted[at].members is some(entries) {
      expect_entries(step.at("members"), entries, focus)
    } else {
      expect not step.at("members").has_value()
    }
  }
}

fn expect_entries(given: json.Node, wanted: [Entry], focus: Text?) {
  listed = given.items().list()
  expect listed.size == wanted.size
  for at, entry in listed {
    expect entry.at("member").text() == wanted[at].member
    expect_outcome(entry.at("outcome"), wanted[at].outcome, is_brief: true)
    if focus == wanted[at].member {
      expect_steps(entry.at("steps"), wanted[at].steps, none)
    } else {
      expect not entry.at("steps").has_value()
    }
  }
}
