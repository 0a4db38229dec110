// The rule writer's own cases for going on from a result's answers, and how that meets the quota.
import /test/requests { answer, cancel, explain, load, open, release, unload, with_field }
import ./checker
import ./examples { care, v1 }
import ./number
import ./tool { Tool, children, value_of }

// Result 1 is ann's tax.
fn with_first_result(bens_age: Str = "17", outcome: Text = value_of("8000")) -> Tool {
  var tool = Tool(v1)
  _ = tool.send(open("tax"))
  first = tool.answer_each([
    ("income", "50000"),
    ("children", `["ada","ben"]`),
    ("age.ada", "5"),
    ("age.ben", bens_age),
  ])
  expect first.handle() == 1 and first.outcome() == outcome
  tool
}

test "a second amount asks nothing again, and passes on just the answers that it used" {
  var tool = with_first_result()
  second = tool.send(open("credits", from: 1))
  expect second.outcome() == value_of("2000") and second.handle() == 2
  expect tool.send(explain(2)).line.contains(
    [
      `{"operation":"sum(children)","members":[`,
      `{"member":"ada","outcome":{"kind":"value","value":"2000"}},`,
      `{"member":"ben","outcome":{"kind":"value","value":"0"}}]`,
    ].join("")
  )

  _ = tool.send(open("tax", from: 2))
  expect tool.send(answer("income", "60000")).outcome() == value_of("10000")
}

test "a revised draft asks only for its new facts, even if the earlier result is released" {
  var tool = with_first_result()
  _ = tool.send_ok(load("{v1.replace("age < 17", "age < 18")}\n{care}", "v2"))
  _ = tool.send(open("tax", draft: "v2", from: 1))
  if each(false, true) { _ = tool.send_ok(release(1)) }
  revised = tool.answer_each([("disabled.ada", "true"), ("disabled.ben", "false")])
  expect revised.outcome() == value_of("5000")

  explanation = tool.send(explain(2, "credit", "ben"))
  young = explanation.at("rules").item(1)
  expect young.at("rule").text() == "young" and young.at("status").text() == "governs"
  expect young.at("when").at("steps").item(0).json()
    == `{"name":"age","outcome":{"kind":"value","value":"17"}}`
}

test "`from` has to be the handle of a kept result" {
  var tool = with_first_result()
  _ = tool.send(open("credits", from: 1))
  _ = tool.send_ok(release(1))
  for from in [1, 99, 0, -1] {
    refusal = tool.send(open("tax", from: from))
    expect refusal.code() == "no_such_handle" and refusal.at("household").text() == "ann"
  }

  for from in [`"two"`, `"2"`, "2.5", "true", "[2]", "99999999999999999999"] {
    expect tool.send(with_field(open("tax"), "from", from)).code() == "bad_request"
  }
}

test "a household can't go on from another's result" {
  var tool = with_first_result()
  for other in ["bo", "Ann", "ann "] {
    refusal = tool.send(open("tax", other, from: 1))
    expect refusal.code() == "other_household" and refusal.at("household").text() == other
    expect refusal.at("message").text() == "that result belongs to the household ann"
    expect tool.send(cancel(other)).code() == "not_open"
  }

  _ = tool.send(open("tax", "bo"))
  bos = tool.answer_each([("income", "90000"), ("children", "[]")], "bo")
  expect bos.outcome() == value_of("18000") and bos.handle() == 2
  anns = tool.send(open("credits", from: 1))
  expect anns.outcome() == value_of("2000") and anns.handle() == 3

  expect tool.send(open("tax", "bo", from: 3)).code() == "other_household"
  _ = tool.send_ok(release(1))
  expect tool.send(open("tax", "bo", from: 1)).code() == "no_such_handle"
}

test "a fact that was unknown is asked for again" {
  var tool = with_first_result("null", `{"kind":"unknown","fact":"age","member":"ben"}`)
  _ = tool.send(open("tax", from: 1))
  expect tool.send(answer("age.ben", "3")).outcome() == value_of("6000")
}

// Result 1 is ann's credits, so it passes on no income.
fn with_credits() -> Tool {
  var tool = Tool(v1)
  _ = tool.send(open("credits"))
  first = tool.answer_each([("children", `["ada","ben"]`), ("age.ada", "5"), ("age.ben", "17")])
  expect first.handle() == 1 and first.outcome() == value_of("2000")
  tool
}

test "a canceled calculation adds nothing to what its result passes on" {
  var tool = with_credits()
  _ = tool.send_ok(load("{v1}\n{care}", "v2"))
  _ = tool.send(open("tax", draft: "v2", from: 1))
  expect tool.send(answer("income", "90000")).question() == "disabled.ada"
  _ = tool.send_ok(cancel())

  _ = tool.send(open("tax", draft: "v2", from: 1))
  second =
    tool.answer_each([("income", "50000"), ("disabled.ada", "true"), ("disabled.ben", "false")])
  expect second.outcome() == value_of("7000") and second.handle() == 2
}

test "a calculation goes on after its draft is unloaded and its result is released" {
  var tool = with_credits()
  for request in [open("tax", from: 1), unload(), release(1)] { _ = tool.send_ok(request) }

  second = tool.send(answer("income", "50000"))
  expect second.outcome() == value_of("8000") and second.handle() == 2
  expect tool.send(explain(2, "credit", "ben")).statuses()
    == ["young condition_false -", "nothing governs -"]
  expect tool.send(open("tax", from: 1)).code() == "no_such_draft"
}

test "a mended draft goes on from a conflict, which is still explained as one" {
  text = "fact age: number fact blind: boolean rule g: x = 1 "
    + "rule s: x = 2 when age >= 65 overrides g rule b: x = 2 when blind overrides g"
  conflict = `{"kind":"conflict","amount":"x","rules":["b","s"]}`  // Though both give 2.
  var tool = Tool(text)
  _ = tool.send(open("x"))
  first = tool.answer_each([("age", "70"), ("blind", "true")])
  expect first.outcome() == conflict and first.handle() == 1

  _ = tool.send_ok(load("{text}, s"))
  expect tool.send(open("x", from: 1)).outcome() == value_of("2")
  expect tool.send(explain(1)).outcome() == conflict
}

// ## Which facts are taken over

const kids = "fact kids: group fact n of kids: number"

// Goes on to the draft's x from a result in which m is 10, u is unknown, ada's n is 7, and the
// amount y is 20. It expects just these questions, and returns the outcome.
fn go_on(text: Str, answers: [(Str, Str)]) -> Text {
  var tool =
    Tool("{kids} fact m: number fact u: number rule r: x = y + sum(kids, n) + u rule s: y = 2 * m")
  _ = tool.send(open("x"))
  _ = tool.answer_each([("m", "10"), ("kids", `["ada"]`), ("n.ada", "7"), ("u", "null")])
  _ = tool.send_ok(load(text))
  opened = tool.send_ok(open("x", from: 1))
  if answers.is_empty() { opened.outcome() } else { tool.answer_each(answers).outcome() }
}

test "answers are taken over before and after a question, but an unknown is asked for again" {
  text = "{kids} fact m: number fact u: number rule r: x = m + u + sum(kids, n)"
  expect go_on(text, [("u", "100")]) == value_of("117")
}

test "a fact whose kind has changed is asked for" {
  expect go_on("fact m: boolean rule r: x = m", [("m", "true")]) == `{"kind":"value","value":true}`
  expect go_on("fact m: group rule r: x = sum(m, 1)", [("m", `["ada","ben","cy"]`)])
    == value_of("3")
  expect go_on("fact kids: number rule r: x = kids", [("kids", "2")]) == value_of("2")
}

test "a fact whose group has changed is asked for, even of a namesake" {
  expect go_on("fact n: number rule r: x = n", [("n", "1")]) == value_of("1")
  text = "fact kids: group fact m of kids: number rule r: x = sum(kids, m)"
  expect go_on(text, [("m.ada", "1")]) == value_of("1")
  moved = "fact kids: group fact jobs: group fact n of jobs: number rule r: x = sum(jobs, n)"
  expect go_on(moved, [("jobs", `["ada"]`), ("n.ada", "1")]) == value_of("1")
}

test "an amount is never taken over as a fact, nor a fact as an amount" {
  expect go_on("fact y: number rule r: x = y", [("y", "1")]) == value_of("1")
  expect go_on("rule r: x = m rule s: m = 1", []) == value_of("1")
}

test "a group is only taken over if its members fit" {
  draft = Frozen.of(checker.read_draft("{kids} rule r: x = sum(kids, n)"))
  var first = Interview(Calculation("ann", draft, "x"), none)
  first.answer(:members(["ada"]))
  first.answer(:number(number.whole(7)))
  source = Source { handle: 1, answers: first.finish().answers() }

  var second = Interview(Calculation("ann", draft, "x"), source)
  second.take_over(2 * draft.weight - 1)
  expect second.calculation.question == Name { text: "kids" } and second.weight() == draft.weight
  second.take_over(2 * draft.weight)
  expect second.calculation.question is none and second.weight() == 2 * draft.weight
}

// ## The quota

// Gets the credits for this many young children, and returns the result's handle.
fn get_credits(edit tool: Tool, child_count: Size, household: Str = "ann") -> Int {
  _ = tool.send(open("credits", household))
  var reply = tool.send(answer("children", children(child_count), household))
  for i in 0..child_count { reply = tool.send(answer("age.c{i}", "5", household)) }

  expect reply.outcome() == value_of("{2_000 * child_count}")
  reply.handle()
}

// Result 1 takes more than half of the quota.
fn with_heavy_result() -> Tool {
  var tool = Tool(v1)
  _ = get_credits(edit tool, 15_000)
  tool
}

test "an open is refused if the members that it takes over don't fit" {
  var tool = with_heavy_result()
  expect tool.send(open("credits", from: 1)).code() == "over_quota"
  expect tool.send(cancel()).code() == "not_open"
}

test "members don't add the draft's weight until they're reached" {
  var tool = with_heavy_result()
  _ = tool.send(open("tax", from: 1))
  _ = tool.send_ok(release(1))
  expect tool.send(answer("income", "200000000")).outcome() == value_of("10000000")
}

test "an answer that leads to members who don't fit is accepted, and their group is asked for" {
  var tool = with_heavy_result()
  _ = tool.send(open("tax", from: 1))
  expect tool.send(answer("income", "200000000")).question() == "children"
  expect tool.send(answer("children", children(15_000))).code() == "over_quota"
  _ = tool.send_ok(release(1))
  expect tool.send(answer("children", children(15_000))).outcome() == value_of("10000000")
}

test "a group without room may be listed anew, and its members' facts are taken over by name" {
  var tool = with_heavy_result()
  _ = tool.send(open("tax", from: 1))
  expect tool.send(answer("income", "50000")).question() == "children"
  expect tool.send(answer("children", `["c7","zoe"]`)).question() == "age.zoe"
  expect tool.send(answer("age.zoe", "17")).outcome() == value_of("8000")
}

fn in_use(tool: Tool) -> Int { 2_000_000 - tool.session.room }

// Leaves the household waiting for its income, on a released result with 10,000 children.
fn wait_on_released(edit tool: Tool, household: Str) {
  handle = get_credits(edit tool, 10_000, household)
  expect tool.send(open("tax", household, from: handle)).question() == "income"
  _ = tool.send_ok(release(handle))
}

test "households that wait on released results fill the quota" {
  set_time_limit(120s)
  var tool = Tool(v1)
  for round in 1..=16 {
    wait_on_released(edit tool, "h{round}")
    expect in_use(tool) == 74 + round * (74 + 80_004)
  }

  _ = tool.send(open("credits", "h17"))
  expect tool.send(answer("children", children(10_000), "h17")).code() == "over_quota"
  _ = tool.send(cancel("h1"))
  _ = tool.send_ok(answer("children", children(10_000), "h17"))
  _ = tool.send(cancel("h17"))
  expect tool.send(answer("income", "150000000", "h2")).outcome() == value_of("10000000")
}

test "a released result's answers take room until the calculation has its result" {
  var tool = Tool(v1)
  wait_on_released(edit tool, "h1")
  expect_room_for(edit tool, 25_942)
  _ = tool.send_ok(answer("income", "150000000", "h1"))
  _ = tool.send_ok(release(2))
  expect_room_for(edit tool, 27_025)
}

fn expect_room_for(edit tool: Tool, child_count: Size) {
  _ = tool.send(open("credits", "bo"))
  expect tool.send(answer("children", children(child_count + 1), "bo")).code() == "over_quota"
  _ = tool.send_ok(answer("children", children(child_count), "bo"))
  _ = tool.send(cancel("bo"))
}

test "a released result's answers can leave its own group without room" {
  (count, fits) = each((24_388, true), (24_389, false))  // Each child takes 74 + 8.
  var tool = Tool(v1)
  _ = get_credits(edit tool, count)
  _ = tool.send(open("tax", from: 1))
  _ = tool.send_ok(release(1))
  reply = tool.send(answer("income", "0"))
  if fits {
    expect reply.outcome() == value_of("0") and in_use(tool) == 74 * (2 + count)
  } else {
    expect reply.question() == "children" and in_use(tool) == 74 * 2 + 4 + 8 * count
  }
}

// This draft is little but its facts, so its answers are as heavy as they can be beside a result.
test "a release needs no room, however many facts and members there are" {
  (own, theirs, count) = (each(0, 1, 40), each(0, 1, 40), each(0, 1, 40))
  var text = "fact last:number rule w:waits=last fact g:group ", formula = "0"
  for i in 0..own + theirs {
    text.add("fact n{i}{if i < own { "" } else { " of g" }}:number ")
    formula.add("+n{i}")
  }

  var tool = Tool("{text}rule r:x=sum(g,{formula})")
  _ = tool.send(open("x"))
  _ = tool.send_ok(answer("g", children(count)))
  for child in 0..count {
    for i in (if child == 0 { 0 } else { own })..own + theirs {
      _ = tool.send(answer(if i < own { "n{i}" } else { "n{i}.c{child}" }, "1"))
    }
  }

  expect tool.send(open("waits", from: 1)).question() == "last"
  before = in_use(tool)
  _ = tool.send_ok(release(1))
  expect in_use(tool) < before
}
