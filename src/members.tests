// The rule writer's own cases for rules that are written once for each member of a group.
import json
import ./session { Session }
import ./protocol

const family = """
  fact children: group
  fact income: number
  fact age of children: number
  fact disabled of children: boolean
  fact fostered of children: boolean
  rule nothing: credit of children = 0
  rule young: credit of children = 2_000 when age < 17 overrides nothing
  rule care: credit of children = 3_000 when disabled overrides young
  rule foster: credit of children = 2_500 when fostered overrides young
  rule added: credits = sum(children, credit)
  rule due: tax = max(0, 20% * income - credits)
  rule baby: has_baby = any(children, age < 1)
  rule school: all_minors = all(children, age < 18)
  rule heads: minors = count(children, age < 18)
  rule split: share of children = income / minors
  rule back: shared = sum(children, share)
  """

table usual_answer(fact: Str) -> Str {
  "children" => `["ada","ben","cy"]`
  "income"   => "100000"
  "age"      => "5"
  else       => "false"
}

// A question about a member is written as in `age.ada`.
type Tool { server: Session, reply: Text = "", asked: List<Text> = [] }

fn Tool.new(text: Str = family) -> Tool {
  var tool = Tool { server: Session() }
  tool.send(json.object().put("type", "load").put("draft", "d").put("text", text).finish())
  tool
}

fn Tool.send(edit self, request: Str) { @reply = protocol.text_of(@server.respond(request)) }
fn Tool.got(self, field: Str) -> Text { json.parse(@reply).at(field).json() }

fn Tool.open(edit self, amount: Str) {
  @send(`{"type":"open","household":"h","draft":"d","amount":"#"}`.replace("#", amount))
}

fn Tool.answer(edit self, fact: Str, member: Str?, value: Str) {
  @send(
    `{"type":"answer","household":"h","fact":"#","value":`.replace("#", fact)
      + value
      + ending(member)
  )
}

fn ending(member: Str?) -> Text {
  if member is some(name) { `,"member":"#"}`.replace("#", name) } else { "}" }
}

// Answers each question as `special` says, or else with the usual answer.
fn Tool.finish(edit self, special: [(Str, Str)]) {
  while @got("type") == `"ask"` {
    ask = json.parse(copy @reply)
    (fact, member) = (ask.at("fact").text(), ask.at("member").opt_text())
    question: Text = if member is some(name) { "{fact}.{name}" } else { fact }
    @answer(
      fact,
      member,
      special.first_where(pair => pair.0 == question)?.1 else usual_answer(fact),
    )
    @asked.push(question)
  }
}

fn run(amount: Str, special: [(Str, Str)]) -> Tool {
  var tool = Tool()
  tool.open(amount)
  tool.finish(special)
  tool
}

fn outcome(amount: Str, special: [(Str, Str)]) -> Text { run(amount, special).got("outcome") }
fn number(digits: Str) -> Text { `{"kind":"value","value":"#"}`.replace("#", digits) }
fn children(count: Size) -> Text { json.encode(List.filled_by(count, i => "child{i}")) }

const yes = `{"kind":"value","value":true}`
const no = `{"kind":"value","value":false}`
const age_unknown = `{"kind":"unknown","fact":"age","member":"ada"}`

test "each child has a credit by its own rule, and is asked only what that needs" {
  tool = run("tax", [("disabled.ben", "true"), ("age.cy", "17")])
  expect tool.got("outcome") == number("15000")
  expect tool.asked == [
    "income", "children", "disabled.ada", "fostered.ada", "age.ada", "disabled.ben", "fostered.ben",
    "disabled.cy", "fostered.cy", "age.cy",
  ]
}

test "there may be seven children, or none, or an unknown number" {
  expect outcome("tax", [("children", children(7))]) == number("6000")
  expect outcome("tax", [("children", "[]")]) == number("20000")
  expect outcome("tax", [("children", "null")]) == `{"kind":"unknown","fact":"children"}`
  expect outcome("has_baby", [("children", "[]")]) == no
  expect outcome("all_minors", [("children", "[]")]) == yes
  tool = run("shared", [("children", "[]")])
  expect tool.got("outcome") == number("0") and tool.asked == ["children"]
}

test "a sum stops at a child's conflict" {
  tool = run("tax", [("disabled.ben", "true"), ("fostered.ben", "true"), ("age.cy", "17")])
  expect tool.got("outcome")
    == `{"kind":"conflict","amount":"credit","member":"ben","rules":["care","foster"]}`
  expect not tool.asked.any(question => question.ends_with(".cy"))
}

test "a sum stops at a child's unknown" {
  tool = run("tax", [("age.ada", "null"), ("disabled.ben", "true"), ("age.cy", "17")])
  expect tool.got("outcome") == age_unknown
  expect tool.asked == ["income", "children", "disabled.ada", "fostered.ada", "age.ada"]
}

test "a later child can make up for an unknown in `any` or `all`" {
  tool = run("has_baby", [("age.ada", "null"), ("age.ben", "0")])
  expect tool.got("outcome") == yes and tool.asked == ["children", "age.ada", "age.ben"]
  expect outcome("all_minors", [("age.ada", "null"), ("age.ben", "20")]) == no
  amount = each("has_baby", "all_minors", "minors")
  expect outcome(amount, [("age.ada", "null"), ("age.ben", "3"), ("age.cy", "4")]) == age_unknown
}

test "a child's rule may use a household's amount that's a total of the same children" {
  tool = run("shared", [("income", "100")])
  expect tool.got("outcome") == number("100")
  expect tool.asked == ["children", "income", "age.ada", "age.ben", "age.cy"]
  expect outcome("shared", [
    ("income", "100"),
    ("age.ada", "20"),
    ("age.ben", "20"),
    ("age.cy", "20"),
  ]) == `{"kind":"division_by_zero","line":15,"member":"ada"}`
  expect outcome("shared", [("income", "null")]) == `{"kind":"unknown","fact":"income"}`
}

test "a refused list, or an answer for the wrong member, leaves the question open" {
  var tool = Tool()
  tool.open("credits")
  for value in ["3", `["ada","ada"]`, `[""]`] {
    tool.answer("children", none, value)
    expect tool.got("code") == `"bad_value"`
  }

  tool.answer("children", none, children(20_000))
  expect tool.got("code") == `"over_quota"`
  tool.answer("children", "child0", children(1))
  expect tool.got("code") == `"not_asked"`
  tool.answer("children", none, children(1_000))
  expect tool.reply
    == `{"type":"ask","household":"h","fact":"disabled","member":"child0","kind":"boolean"}`
  wrong_members: List<Text?> = [none, "child1", ""]
  for member in wrong_members {
    tool.answer("disabled", member, "true")
    expect tool.got("code") == `"not_asked"`
  }

  tool.answer("disabled", "child0", "false")
  tool.finish([])
  expect tool.got("outcome") == number("2000000")
  tool.open("credit")
  expect tool.got("code") == `"no_such_amount"`
}

test "a refused list names the first name at fault, and says what's wrong with it" {
  var tool = Tool()
  tool.open("credits")
  tool.answer("children", none, `["ada","Mary Ann","Zoé"]`)
  expect tool.got("code") == `"bad_value"`
  expect tool.got("message") == json.quote("`Mary Ann` isn't a name, which is {name_form}")
  tool.answer("children", none, `["ada","ben","ada"]`)
  expect tool.got("code") == `"bad_value"`
  expect tool.got("message") == json.quote("`ada` is repeated in the list")
  tool.answer("children", none, `["Mary_Ann"]`)
  tool.finish([])
  expect tool.got("outcome") == number("2000")
}

const name_form = "a letter (A-Z or a-z) followed by letters, digits and `_`, up to 100 characters"

test "any list of names is refused for its first fault, or else accepted" {
  good: List<Text> = ["ada", "Ada", "a".repeat(100)]
  pool = good + ["", "Zoé", "a".repeat(101)]
  names: List<Text> = [each(pool), each(pool), each(pool)]
  var tool = Tool()
  tool.open("credits")
  tool.answer("children", none, json.encode(names))
  var faults = List<Text>()
  for at, name in names {
    if not good.has(name) { faults.push("`{name}` isn't a name, which is {name_form}") }
    if names[..at].has(name) { faults.push("`{name}` is repeated in the list") }
  }

  expect json.parse(tool.reply).at("message").opt_text() == faults.first()
}

test "each misuse of a group is refused at its line" {
  added = each(
    "rule r: x = age",
    "rule r: x = children + 1",
    "rule r: x = sum(income, 1)",
    "rule r: x = count(children, age)",
    "rule r: x = sum(children, count(children, true))",
    "rule r: x of children = sum(children, age)",
    "rule r: credit = 1",
    "rule r: credit of children = credits",
    "fact toys of children: group",
    "fact jobs: group rule r: x = sum(jobs, age)",
  )
  tool = Tool("{family}\n{added}")
  expect tool.got("code") == `"bad_draft"` and tool.got("line") == "17"
}

test "the words for groups and totals can still be names" {
  var tool =
    Tool("fact group: number fact of: number rule all: sum = group + of rule any: count = sum * 2")
  tool.open("count")
  tool.finish([("group", "1"), ("of", "2")])
  expect tool.got("outcome") == number("6")
}

// ## Explanations

fn Tool.explain(edit self, amount: Str, member: Str?) {
  @send(`{"type":"explain","handle":1,"amount":"#"`.replace("#", amount) + ending(member))
}

fn Tool.steps(self) -> Text {
  json.parse(@reply).at("rules").item(0).at("formula").at("steps").json()
}

test "a total is one step, and only the member that's asked about has steps of its own" {
  var tool = run("tax", [("disabled.ben", "true"), ("age.cy", "17")])
  wanted = [
    `[{"operation":"sum(children)","members":[`,
    `{"member":"ada","outcome":{"kind":"value","value":"2000"}},`,
    `{"member":"ben","outcome":{"kind":"value","value":"3000"}#},`,
    `{"member":"cy","outcome":{"kind":"value","value":"0"}}],`,
    `"outcome":{"kind":"value","value":"5000"}}]`,
  ].join("")
  tool.explain("credits", none)
  expect tool.steps() == wanted.replace("#", "")
  expect not json.parse(tool.reply).at("member").has_value()
  tool.explain("credits", "ben")
  expect tool.got("member") == `"ben"` and tool.got("outcome") == number("5000")
  expect tool.steps()
    == wanted.replace("#", `,"steps":[{"name":"credit","outcome":` + number("3000") + "}]")
}

test "a member's amount is explained by that member's rules" {
  var tool = run("tax", [("disabled.ben", "true"), ("age.cy", "17")])
  tool.explain("credit", "ben")
  expect tool.got("member") == `"ben"` and tool.got("outcome") == number("3000")
  statuses = json.parse(tool.reply).at("rules").items().map(report => {
    "{report.at("rule").text()} {report.at("status").text()} {report.at("by").opt_text() else "-"}"
  })

  expect statuses == [
    "care governs -",
    "foster condition_false -",
    "young overridden care",
    "nothing overridden care",
  ]

  tool = run("shared", [("income", "100")])
  tool.explain("share", "ben")
  expect tool.got("outcome") == number("100/3")
}

test "a member that wasn't reached has no explanation" {
  var tool = run("tax", [("disabled.ben", "true"), ("fostered.ben", "true")])
  unreached: List<(Text, Text?)> = [
    ("credit", "cy"),
    ("credit", "di"),
    ("credit", none),
    ("credits", "cy"),
    ("credits", "di"),
    ("tax", "ada"),
    ("share", "ada"),
    ("minors", "ada"),
  ]
  for (amount, member) in unreached {
    tool.explain(amount, member)
    expect tool.got("code") == `"not_reached"`
  }
}

test "a total over an unknown group shows that unknown, and no members" {
  var tool = run("credits", [("children", "null")])
  tool.explain("credits", none)
  expect tool.steps()
    == `[{"operation":"sum(children)","members":[],"outcome":{"kind":"unknown","fact":"children"}}]`
}
