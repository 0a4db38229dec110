// Going on from a result's answers. How that meets the quota is in quota.tests.
import /test/requests { answer, cancel, explain, load, open, release, unload, with_field }
import ./examples { care, v1 }
import ./tool { Tool, value_of }

// Result 1 is ann's tax.
fn with_first_result(bens_age: Str = "17", outcome: Text = value_of("8000")) -> Tool {
  var tool = Tool(v1)
  _ = tool.send(open("tax"))
  first = tool.answer_each([
    ("income", "50000"),
    ("children", `["ada","ben"]`),
    ("age.ada", "5"),
    ("age.ben", bens_age),
  ])
  expect first.handle() == 1 and first.outcome() == outcome
  tool
}

test "a second amount asks nothing again, and passes on just the answers that it used" {
  var tool = with_first_result()
  second = tool.send(open("credits", from: 1))
  expect second.outcome() == value_of("2000") and second.handle() == 2
  expect tool.send(explain(2)).line.contains(
    [
      `{"operation":"sum(children)","members":[`,
      `{"member":"ada","outcome":{"kind":"value","value":"2000"}},`,
      `{"member":"ben","outcome":{"kind":"value","value":"0"}}]`,
    ].join("")
  )

  _ = tool.send(open("tax", from: 2))
  expect tool.send(answer("income", "60000")).outcome() == value_of("10000")
}

test "a revised draft asks only for its new facts, even if the earlier result is released" {
  var tool = with_first_result()
  _ = tool.send_ok(load("{v1.replace("age < 17", "age < 18")}\n{care}", "v2"))
  _ = tool.send(open("tax", draft: "v2", from: 1))
  if each(false, true) { _ = tool.send_ok(release(1)) }
  revised = tool.answer_each([("disabled.ada", "true"), ("disabled.ben", "false")])
  expect revised.outcome() == value_of("5000")

  explanation = tool.send(explain(2, "credit", "ben"))
  young = explanation.at("rules").item(1)
  expect young.at("rule").text() == "young" and young.at("status").text() == "governs"
  expect young.at("when").at("steps").item(0).json()
    == `{"name":"age","outcome":{"kind":"value","value":"17"}}`
}

test "`from` has to be the handle of a kept result" {
  var tool = with_first_result()
  _ = tool.send(open("credits", from: 1))
  _ = tool.send_ok(release(1))
  for from in [1, 99, 0, -1] {
    refusal = tool.send(open("tax", from: from))
    expect refusal.code() == "no_such_handle" and refusal.at("household").text() == "ann"
  }

  for from in [`"two"`, `"2"`, "2.5", "true", "[2]", "99999999999999999999"] {
    expect tool.send(with_field(open("tax"), "from", from)).code() == "bad_request"
  }
}

test "a household can't go on from another's result" {
  var tool = with_first_result()
  for other in ["bo", "Ann", "ann "] {
    refusal = tool.send(open("tax", other, from: 1))
    expect refusal.code() == "other_household" and refusal.at("household").text() == other
    expect refusal.at("message").text() == "that result belongs to the household ann"
    expect tool.send(cancel(other)).code() == "not_open"
  }

  _ = tool.send(open("tax", "bo"))
  bos = tool.answer_each([("income", "90000"), ("children", "[]")], "bo")
  expect bos.outcome() == value_of("18000") and bos.handle() == 2
  anns = tool.send(open("credits", from: 1))
  expect anns.outcome() == value_of("2000") and anns.handle() == 3

  expect tool.send(open("tax", "bo", from: 3)).code() == "other_household"
  _ = tool.send_ok(release(1))
  expect tool.send(open("tax", "bo", from: 1)).code() == "no_such_handle"
}

test "a fact that was unknown is asked for again" {
  var tool = with_first_result("null", `{"kind":"unknown","fact":"age","member":"ben"}`)
  _ = tool.send(open("tax", from: 1))
  expect tool.send(answer("age.ben", "3")).outcome() == value_of("6000")
}

// Result 1 is ann's credits, so it passes on no income.
fn with_credits() -> Tool {
  var tool = Tool(v1)
  _ = tool.send(open("credits"))
  first = tool.answer_each([("children", `["ada","ben"]`), ("age.ada", "5"), ("age.ben", "17")])
  expect first.handle() == 1 and first.outcome() == value_of("2000")
  tool
}

test "a canceled calculation adds nothing to what its result passes on" {
  var tool = with_credits()
  _ = tool.send_ok(load("{v1}\n{care}", "v2"))
  _ = tool.send(open("tax", draft: "v2", from: 1))
  expect tool.send(answer("income", "90000")).question() == "disabled.ada"
  _ = tool.send_ok(cancel())

  _ = tool.send(open("tax", draft: "v2", from: 1))
  second =
    tool.answer_each([("income", "50000"), ("disabled.ada", "true"), ("disabled.ben", "false")])
  expect second.outcome() == value_of("7000") and second.handle() == 2
}

test "a calculation goes on after its draft is unloaded and its result is released" {
  var tool = with_credits()
  for request in [open("tax", from: 1), unload(), release(1)] { _ = tool.send_ok(request) }

  second = tool.send(answer("income", "50000"))
  expect second.outcome() == value_of("8000") and second.handle() == 2
  expect tool.send(explain(2, "credit", "ben")).statuses()
    == ["young condition_false -", "nothing governs -"]
  expect tool.send(open("tax", from: 1)).code() == "no_such_draft"
}

test "a mended draft goes on from a conflict, which is still explained as one" {
  text = "fact age: number fact blind: boolean rule g: x = 1 "
    + "rule s: x = 2 when age >= 65 overrides g rule b: x = 2 when blind overrides g"
  conflict = `{"kind":"conflict","amount":"x","rules":["b","s"]}`  // Though both give 2.
  var tool = Tool(text)
  _ = tool.send(open("x"))
  first = tool.answer_each([("age", "70"), ("blind", "true")])
  expect first.outcome() == conflict and first.handle() == 1

  _ = tool.send_ok(load("{text}, s"))
  expect tool.send(open("x", from: 1)).outcome() == value_of("2")
  expect tool.send(explain(1)).outcome() == conflict
}

// ## Which facts are taken over

const kids = "fact kids: group fact n of kids: number"

// Goes on to the draft's x from a result in which m is 10, u is unknown, ada's n is 7, and the
// amount y is 20. It expects just these questions, and returns the outcome.
fn go_on(text: Str, answers: [(Str, Str)]) -> Text {
  var tool =
    Tool("{kids} fact m: number fact u: number rule r: x = y + sum(kids, n) + u rule s: y = 2 * m")
  _ = tool.send(open("x"))
  _ = tool.answer_each([("m", "10"), ("kids", `["ada"]`), ("n.ada", "7"), ("u", "null")])
  _ = tool.send_ok(load(text))
  opened = tool.send_ok(open("x", from: 1))
  if answers.is_empty() { opened.outcome() } else { tool.answer_each(answers).outcome() }
}

test "answers are taken over before and after a question, but an unknown is asked for again" {
  text = "{kids} fact m: number fact u: number rule r: x = m + u + sum(kids, n)"
  expect go_on(text, [("u", "100")]) == value_of("117")
}

test "a fact whose kind has changed is asked for" {
  expect go_on("fact m: boolean rule r: x = m", [("m", "true")]) == `{"kind":"value","value":true}`
  expect go_on("fact m: group rule r: x = sum(m, 1)", [("m", `["ada","ben","cy"]`)])
    == value_of("3")
  expect go_on("fact kids: number rule r: x = kids", [("kids", "2")]) == value_of("2")
}

test "a fact whose group has changed is asked for, even of a namesake" {
  expect go_on("fact n: number rule r: x = n", [("n", "1")]) == value_of("1")
  text = "fact kids: group fact m of kids: number rule r: x = sum(kids, m)"
  expect go_on(text, [("m.ada", "1")]) == value_of("1")
  moved = "fact kids: group fact jobs: group fact n of jobs: number rule r: x = sum(jobs, n)"
  expect go_on(moved, [("jobs", `["ada"]`), ("n.ada", "1")]) == value_of("1")
}

test "an amount is never taken over as a fact, nor a fact as an amount" {
  expect go_on("fact y: number rule r: x = y", [("y", "1")]) == value_of("1")
  expect go_on("rule r: x = m rule s: m = 1", []) == value_of("1")
}
