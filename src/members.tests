// Rules that are written once for each member of a group, and the totals over them.
import /test/requests { answer, explain, load, open }
import ./examples { family }
import ./tool { Reply, Tool, children, value_of }

table usual_answer(fact: Str) -> Str {
  "children" => `["ada","ben","cy"]`
  "income"   => "100000"
  "age"      => "5"
  else       => "false"
}

type Run { reply: Reply, asked: List<Text> = [] }

// Answers each question as `special` says, or else with the usual answer.
fn finish(edit tool: Tool, take first: Reply, special: [(Str, Str)]) -> Run {
  var done = Run { reply: first }
  while done.reply.question() is some(question) {
    value = special.first_where(pair => pair.0 == question)?.1
      else usual_answer(done.reply.at("fact").text())
    done.reply = tool.send(answer(question, value))
    done.asked.push(question)
  }

  done
}

fn run_on(edit tool: Tool, amount: Str, special: [(Str, Str)]) -> Run {
  finish(edit tool, tool.send(open(amount)), special)
}

fn run(amount: Str, special: [(Str, Str)]) -> Run {
  var tool = Tool(family)
  run_on(edit tool, amount, special)
}

fn outcome(amount: Str, special: [(Str, Str)]) -> Text { run(amount, special).reply.outcome() }

const yes = `{"kind":"value","value":true}`
const no = `{"kind":"value","value":false}`
const age_unknown = `{"kind":"unknown","fact":"age","member":"ada"}`

test "each child has a credit by its own rule, and is asked only what that needs" {
  done = run("tax", [("disabled.ben", "true"), ("age.cy", "17")])
  expect done.reply.outcome() == value_of("15000")
  expect done.asked == [
    "income", "children", "disabled.ada", "fostered.ada", "age.ada", "disabled.ben", "fostered.ben",
    "disabled.cy", "fostered.cy", "age.cy",
  ]
}

test "there may be seven children, or none, or an unknown number" {
  expect outcome("tax", [("children", children(7))]) == value_of("6000")
  expect outcome("tax", [("children", "[]")]) == value_of("20000")
  expect outcome("tax", [("children", "null")]) == `{"kind":"unknown","fact":"children"}`
  expect outcome("has_baby", [("children", "[]")]) == no
  expect outcome("all_minors", [("children", "[]")]) == yes
  done = run("shared", [("children", "[]")])
  expect done.reply.outcome() == value_of("0") and done.asked == ["children"]
}

test "a sum stops at a child's conflict" {
  done = run("tax", [("disabled.ben", "true"), ("fostered.ben", "true"), ("age.cy", "17")])
  expect done.reply.outcome()
    == `{"kind":"conflict","amount":"credit","member":"ben","rules":["care","foster"]}`
  expect not done.asked.any(question => question.ends_with(".cy"))
}

test "a sum stops at a child's unknown" {
  done = run("tax", [("age.ada", "null"), ("disabled.ben", "true"), ("age.cy", "17")])
  expect done.reply.outcome() == age_unknown
  expect done.asked == ["income", "children", "disabled.ada", "fostered.ada", "age.ada"]
}

test "a later child can make up for an unknown in `any` or `all`" {
  done = run("has_baby", [("age.ada", "null"), ("age.ben", "0")])
  expect done.reply.outcome() == yes and done.asked == ["children", "age.ada", "age.ben"]
  expect outcome("all_minors", [("age.ada", "null"), ("age.ben", "20")]) == no
  amount = each("has_baby", "all_minors", "minors")
  expect outcome(amount, [("age.ada", "null"), ("age.ben", "3"), ("age.cy", "4")]) == age_unknown
}

test "a child's rule may use a household's amount that's a total of the same children" {
  done = run("shared", [("income", "100")])
  expect done.reply.outcome() == value_of("100")
  expect done.asked == ["children", "income", "age.ada", "age.ben", "age.cy"]
  expect outcome("shared", [
    ("income", "100"),
    ("age.ada", "20"),
    ("age.ben", "20"),
    ("age.cy", "20"),
  ]) == `{"kind":"division_by_zero","line":15,"member":"ada"}`
  expect outcome("shared", [("income", "null")]) == `{"kind":"unknown","fact":"income"}`
}

test "a sum of 60 unlike ratios is too large, even if it's then rounded" {
  (count, wanted) = each((59, value_of("0.001965")), (60, copy `{"kind":"too_large","line":1}`))
  var tool =
    Tool("fact g: group fact n of g: number rule r: x = round(sum(g, 1 / n), 0.000001, half_up)")
  _ = tool.send(open("x"))
  var reply = tool.send(answer("g", children(count)))
  for i in 0..count { reply = tool.send(answer("n.c{i}", "{30_001 + i}")) }

  expect reply.outcome() == wanted
}

test "an answer for the wrong member leaves the question open" {
  var tool = Tool(family)
  _ = tool.send(open("credits"))
  expect tool.send(answer("children.c0", children(1))).code() == "not_asked"
  expect tool.send(answer("children", children(1_000))).line
    == `{"type":"ask","household":"ann","fact":"disabled","member":"c0","kind":"boolean"}`
  for question in ["disabled", "disabled.c1", "disabled."] {
    expect tool.send(answer(question, "true")).code() == "not_asked"
  }

  next = tool.send(answer("disabled.c0", "false"))
  expect finish(edit tool, next, []).reply.outcome() == value_of("2000000")
  expect tool.send(open("credit")).code() == "no_such_amount"
}

test "each misuse of a group is refused at its line" {
  added = each(
    "rule r: x = age",
    "rule r: x = children + 1",
    "rule r: x = sum(income, 1)",
    "rule r: x = count(children, age)",
    "rule r: x = sum(children, count(children, true))",
    "rule r: x of children = sum(children, age)",
    "rule r: credit = 1",
    "rule r: credit of children = credits",
    "fact toys of children: group",
    "fact jobs: group rule r: x = sum(jobs, age)",
  )
  var tool = Tool {}
  refusal = tool.send(load("{family}\n{added}"))
  expect refusal.code() == "bad_draft" and refusal.at("line").int() == 17
}

test "the words for groups and totals can still be names" {
  var tool =
    Tool("fact group: number fact of: number rule all: sum = group + of rule any: count = sum * 2")
  expect run_on(edit tool, "count", [("group", "1"), ("of", "2")]).reply.outcome() == value_of("6")
}

// ## Explanations

// The amount's result has handle 1.
fn with_result(amount: Str, special: [(Str, Str)]) -> Tool {
  var tool = Tool(family)
  _ = run_on(edit tool, amount, special)
  tool
}

fn steps_in(explanation: Reply) -> Text {
  explanation.at("rules").item(0).at("formula").at("steps").json()
}

test "a total is one step, and only the member that's asked about has steps of its own" {
  var tool = with_result("tax", [("disabled.ben", "true"), ("age.cy", "17")])
  up_to_ben = `[{"operation":"sum(children)","members":[`
    + `{"member":"ada","outcome":{"kind":"value","value":"2000"}},`
    + `{"member":"ben","outcome":{"kind":"value","value":"3000"}`
  bens_steps = `,"steps":[{"name":"credit","outcome":{"kind":"value","value":"3000"}}]`
  rest = `},{"member":"cy","outcome":{"kind":"value","value":"0"}}],`
    + `"outcome":{"kind":"value","value":"5000"}}]`

  whole = tool.send(explain(1, "credits"))
  expect steps_in(whole) == up_to_ben + rest
  expect not whole.at("member").has_value()
  bens = tool.send(explain(1, "credits", "ben"))
  expect bens.at("member").text() == "ben" and bens.outcome() == value_of("5000")
  expect steps_in(bens) == up_to_ben + bens_steps + rest
}

test "a member's amount is explained by that member's rules" {
  var tool = with_result("tax", [("disabled.ben", "true"), ("age.cy", "17")])
  bens = tool.send(explain(1, "credit", "ben"))
  expect bens.at("member").text() == "ben" and bens.outcome() == value_of("3000")
  expect bens.statuses() == [
    "care governs -",
    "foster condition_false -",
    "young overridden care",
    "nothing overridden care",
  ]

  tool = with_result("shared", [("income", "100")])
  expect tool.send(explain(1, "share", "ben")).outcome() == value_of("100/3")
}

test "a member that wasn't reached has no explanation" {
  var tool = with_result("tax", [("disabled.ben", "true"), ("fostered.ben", "true")])
  unreached: List<(Text, Text?)> = [
    ("credit", "cy"),
    ("credit", "di"),
    ("credit", none),
    ("credits", "cy"),
    ("credits", "di"),
    ("tax", "ada"),
    ("share", "ada"),
    ("minors", "ada"),
  ]
  for (amount, member) in unreached {
    expect tool.send(explain(1, amount, member)).code() == "not_reached"
  }
}

test "a total over an unknown group shows that unknown, and no members" {
  var tool = with_result("credits", [("children", "null")])
  expect steps_in(tool.send(explain(1, "credits")))
    == `[{"operation":"sum(children)","members":[],"outcome":{"kind":"unknown","fact":"children"}}]`
}
