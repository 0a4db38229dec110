// The rule writer's own cases for going on from a result's answers, and how that meets the quota.
import json
import ./session { Session }
import ./protocol

pub const v1 = """
  fact children: group
  fact income: number
  fact age of children: number
  rule nothing: credit of children = 0
  rule young: credit of children = 2_000 when age < 17 overrides nothing
  rule added: credits = sum(children, credit)
  rule due: tax = max(0, 20% * income - credits)
  """

const care = """
  fact disabled of children: boolean
  rule care: credit of children = 3_000 when disabled overrides young
  """

// Its requests are about `household`.
type Tool { server: Session, household: Text = "ann", reply: Text = "" }

fn Tool.new() -> Tool {
  var tool = Tool { server: Session() }
  tool.load("v1", v1)
  tool
}

fn Tool.send(edit self, request: Str) { @reply = protocol.text_of(@server.respond(request)) }
fn Tool.got(self, field: Str) -> Text { json.parse(@reply).at(field).json() }

fn Tool.load(edit self, draft: Str, text: Str) {
  @send(json.object().put("type", "load").put("draft", draft).put("text", text).finish())
  expect @got("type") == `"loaded"`
}

// `from` is any JSON.
fn Tool.open(edit self, draft: Str, amount: Str, from: Str) {
  names = `"draft":"` + draft + `","amount":"` + amount
  @send(`{"type":"open","household":"` + @household + `",` + names + `","from":` + from + "}")
}

fn Tool.cancel(edit self, household: Str) {
  @send(json.object().put("type", "cancel").put("household", household).finish())
}

fn Tool.release(edit self, handle: Int) {
  @send(json.object().put("type", "release").put("handle", handle).finish())
  expect @got("type") == `"released"`
}

// Each answer has to be the one that's being asked for. A member's is written as in `age.ada`.
fn Tool.answer(edit self, interview: [(Str, Str)]) {
  for (question, value) in interview {
    @try_answer(question, value)
    expect @got("type") != `"error"`
  }
}

fn Tool.try_answer(edit self, question: Str, value: Str) {
  (fact, member) = question.cut('.')
  whose = member.map(name => json.quote(name)) else "null"
  names = `"fact":"` + fact + `","member":` + whose
  @send(`{"type":"answer","household":"` + @household + `",` + names + `,"value":` + value + "}")
}

fn number(digits: Str) -> Text { `{"kind":"value","value":"#"}`.replace("#", digits) }

fn with_first_result(bens_age: Str = "17") -> Tool {
  var tool = Tool()
  tool.open("v1", "tax", "null")
  tool.answer([
    ("income", "50000"),
    ("children", `["ada","ben"]`),
    ("age.ada", "5"),
    ("age.ben", bens_age),
  ])
  expect tool.got("handle") == "1"
  tool
}

test "a second amount asks nothing again, and passes on just the answers that it used" {
  var tool = with_first_result()
  expect tool.got("outcome") == number("8000")
  tool.open("v1", "credits", "1")
  expect tool.got("outcome") == number("2000") and tool.got("handle") == "2"
  tool.send(`{"type":"explain","handle":2}`)
  expect tool.reply.contains(
    [
      `{"operation":"sum(children)","members":[`,
      `{"member":"ada","outcome":{"kind":"value","value":"2000"}},`,
      `{"member":"ben","outcome":{"kind":"value","value":"0"}}]`,
    ].join("")
  )

  tool.open("v1", "tax", "2")
  tool.answer([("income", "60000")])
  expect tool.got("outcome") == number("10000")
}

test "a revised draft asks only for its new facts, even if the earlier result is released" {
  var tool = with_first_result()
  tool.load("v2", "{v1.replace("age < 17", "age < 18")}\n{care}")
  tool.open("v2", "tax", "1")
  if each(false, true) { tool.release(1) }
  tool.answer([("disabled.ada", "true"), ("disabled.ben", "false")])
  expect tool.got("outcome") == number("5000")

  tool.send(`{"type":"explain","handle":2,"amount":"credit","member":"ben"}`)
  explanation = json.parse(tool.reply)
  young = explanation.at("rules").item(1)
  expect young.at("rule").text() == "young" and young.at("status").text() == "governs"
  expect young.at("when").at("steps").item(0).json()
    == `{"name":"age","outcome":` + number("17") + "}"
}

test "`from` has to be the handle of a kept result" {
  var tool = with_first_result()
  tool.open("v1", "credits", "1")
  tool.release(1)
  for from in ["1", "99", "0", "-1"] {
    tool.open("v1", "tax", from)
    expect tool.got("code") == `"no_such_handle"` and tool.got("household") == `"ann"`
  }

  for from in [`"two"`, `"2"`, "2.5", "true", "[2]", "99999999999999999999"] {
    tool.open("v1", "tax", from)
    expect tool.got("code") == `"bad_request"`
  }
}

test "a household can't go on from another's result" {
  var tool = with_first_result()
  for other in ["bo", "Ann", "ann "] {
    tool.household = other
    tool.open("v1", "tax", "1")
    expect tool.got("code") == `"other_household"` and tool.got("household") == json.quote(other)
    expect tool.got("message") == `"that result belongs to the household ann"`
    tool.cancel(other)
    expect tool.got("code") == `"not_open"`
  }

  tool.household = "bo"
  tool.open("v1", "tax", "null")
  tool.answer([("income", "90000"), ("children", "[]")])
  expect tool.got("outcome") == number("18000") and tool.got("handle") == "2"
  tool.household = "ann"
  tool.open("v1", "credits", "1")
  expect tool.got("outcome") == number("2000") and tool.got("handle") == "3"

  tool.household = "bo"
  tool.open("v1", "tax", "3")
  expect tool.got("code") == `"other_household"`
  tool.release(1)
  tool.open("v1", "tax", "1")
  expect tool.got("code") == `"no_such_handle"`
}

test "a fact that was unknown is asked for again" {
  var tool = with_first_result(bens_age: "null")
  expect tool.got("outcome") == `{"kind":"unknown","fact":"age","member":"ben"}`
  tool.open("v1", "tax", "1")
  tool.answer([("age.ben", "3")])
  expect tool.got("outcome") == number("6000")
}

// ## The quota

fn children(count: Size) -> Text { json.encode(List.filled_by(count, i => "child{i}")) }

fn Tool.get_credits(edit self, child_count: Size) {
  @open("v1", "credits", "null")
  @try_answer("children", children(child_count))
  for i in 0..child_count { @try_answer("age.child{i}", "5") }

  expect @got("outcome") == number("{2_000 * child_count}")
}

// Result 1 takes more than half of the quota.
fn with_heavy_result() -> Tool {
  var tool = Tool()
  tool.get_credits(15_000)
  tool
}

test "an open is refused if the members that it takes over don't fit" {
  var tool = with_heavy_result()
  tool.open("v1", "credits", "1")
  expect tool.got("code") == `"over_quota"`
  tool.cancel("ann")
  expect tool.got("code") == `"not_open"`
}

test "members don't add the draft's weight until they're reached" {
  var tool = with_heavy_result()
  tool.open("v1", "tax", "1")
  tool.release(1)
  tool.answer([("income", "200000000")])
  expect tool.got("outcome") == number("10000000")
}

test "an answer that leads to members who don't fit is accepted, and their group is asked for" {
  var tool = with_heavy_result()
  tool.open("v1", "tax", "1")
  tool.answer([("income", "200000000")])
  expect tool.got("fact") == `"children"`
  tool.try_answer("children", children(15_000))
  expect tool.got("code") == `"over_quota"`
  tool.release(1)
  tool.try_answer("children", children(15_000))
  expect tool.got("outcome") == number("10000000")
}

fn Tool.in_use(self) -> Int { 2_000_000 - @server.room }

// Leaves the household waiting for its income, on a released result with 10,000 children.
fn Tool.wait_on_released(edit self, household: Str) {
  @household = household
  @get_credits(10_000)
  handle = json.parse(@reply).at("handle").int()
  @open("v1", "tax", "{handle}")
  expect @got("fact") == `"income"`
  @release(handle)
}

test "households that wait on released results fill the quota" {
  set_time_limit(120s)
  var tool = Tool()
  for round in 1..=16 {
    tool.wait_on_released("h{round}")
    expect tool.in_use() == 74 + round * (74 + 80_004)
  }

  tool.household = "h17"
  tool.open("v1", "credits", "null")
  tool.try_answer("children", children(10_000))
  expect tool.got("code") == `"over_quota"`
  tool.cancel("h1")
  tool.answer([("children", children(10_000))])
  tool.cancel("h17")
  tool.household = "h2"
  tool.answer([("income", "150000000")])
  expect tool.got("outcome") == number("10000000")
}

test "a released result's answers take room until the calculation has its result" {
  var tool = Tool()
  tool.wait_on_released("h1")
  tool.expect_room_for(25_942)
  tool.household = "h1"
  tool.answer([("income", "150000000")])
  tool.release(2)
  tool.expect_room_for(27_025)
}

fn Tool.expect_room_for(edit self, child_count: Size) {
  @household = "bo"
  @open("v1", "credits", "null")
  @try_answer("children", children(child_count + 1))
  expect @got("code") == `"over_quota"`
  @answer([("children", children(child_count))])
  @cancel("bo")
}

test "a released result's answers can leave its own group without room" {
  (count, fits) = each((24_388, true), (24_389, false))  // Each child takes 74 + 8.
  var tool = Tool()
  tool.get_credits(count)
  tool.open("v1", "tax", "1")
  tool.release(1)
  tool.answer([("income", "0")])
  if fits {
    expect tool.got("outcome") == number("0") and tool.in_use() == 74 * (2 + count)
  } else {
    expect tool.got("fact") == `"children"` and tool.in_use() == 74 * 2 + 4 + 8 * count
  }
}

// This draft is little but its facts, so its answers are as heavy as they can be beside a result.
test "a release needs no room, however many facts and members there are" {
  (own, theirs, count) = (each(0, 1, 40), each(0, 1, 40), each(0, 1, 40))
  var text = "fact last:number rule w:waits=last fact g:group ", formula = "0"
  for i in 0..own + theirs {
    text.add("fact n{i}{if i < own { "" } else { " of g" }}:number ")
    formula.add("+n{i}")
  }

  var tool = Tool()
  tool.load("d", "{text}rule r:x=sum(g,{formula})")
  tool.open("d", "x", "null")
  tool.answer([("g", children(count))])
  for child in 0..count {
    for i in (if child == 0 { 0 } else { own })..own + theirs {
      tool.try_answer(if i < own { "n{i}" } else { "n{i}.child{child}" }, "1")
    }
  }

  tool.open("d", "waits", "1")
  expect tool.got("fact") == `"last"`
  before = tool.in_use()
  tool.release(1)
  expect tool.in_use() < before
}
