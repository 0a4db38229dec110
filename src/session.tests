import random
import /test/requests { answer, cancel, explain, load, open, release }
import ./samples
import ./tool { Tool, value_of }

const allowances = """
  fact income: number
  fact age: number
  fact is_blind: boolean
  rule general: tax = max(0, income - allowance) * 20%
  rule standard: allowance = 12_000
  rule senior: allowance = 15_000 when age >= 65 overrides standard
  rule blind: allowance = 16_000 when is_blind overrides standard
  """

test "households take turns, and each keeps its own facts" {
  var tool = Tool(allowances)
  expect tool.send(open("tax")).line
    == `{"type":"ask","household":"ann","fact":"income","kind":"number"}`
  expect tool.send(open("allowance", "bo")).question() == "age"
  expect tool.send(answer("income", `"30000.01"`)).question() == "age"
  expect tool.send(answer("age", "70", "bo")).at("kind").text() == "boolean"
  expect tool.send(answer("age", "40")).question() == "is_blind"
  expect tool.send(answer("is_blind", "true", "bo")).outcome()
    == `{"kind":"conflict","amount":"allowance","rules":["blind","senior"]}`
  expect tool.send(answer("is_blind", "false")).outcome() == value_of("3600.002")
}

test "each kind of outcome is reported" {
  for (rule, value, outcome) in [
    ("n", "0.10000000000000000000001", `{"kind":"value","value":"0.10000000000000000000001"}`),
    ("1 / n", "3", `{"kind":"value","value":"1/3"}`),
    ("n > 0", "3", `{"kind":"value","value":true}`),
    ("n + 1", "null", `{"kind":"unknown","fact":"n"}`),
    ("1 when n > 0", "0", `{"kind":"no_rule","amount":"x"}`),
    ("1 / n", "0", `{"kind":"division_by_zero","line":2}`),
    ("n * {"9".repeat(200)}", "2", `{"kind":"too_large","line":2}`),
  ] {
    var tool = Tool("fact n: number\nrule r: x = {rule}")
    _ = tool.send(open("x"))
    expect tool.send(answer("n", value)).outcome() == outcome
  }
}

test "a refused answer leaves the question open" {
  var tool = Tool(allowances)
  _ = tool.send(open("allowance"))
  for value in [`""`, `"ten"`, "1e3", "true", "[]", "[".repeat(500) + "]".repeat(500)] {
    expect tool.send(answer("age", value)).code() == "bad_value"
  }

  expect tool.send(answer("income", "1")).line
    == `{"type":"error","household":"ann","code":"not_asked","message":"this household is waiting for age"}`
  without_value = tool.send(`{"type":"answer","household":"ann","fact":"age"}`)
  expect without_value.code() == "bad_request" and without_value.at("household").text() == "ann"
  expect tool.send(open("tax")).code() == "already_open"
  expect tool.send(answer("age", "40")).question() == "is_blind"
  expect tool.send(answer("is_blind", "0")).code() == "bad_value"
}

test "a calculation needs a draft and one of its amounts" {
  var tool = Tool {}
  expect tool.send(open("tax")).code() == "no_such_draft"
  _ = tool.send(load(allowances))
  expect tool.send(open("income")).code() == "no_such_amount"
  expect tool.send(answer("income", "1")).code() == "not_open"
}

test "neither a member's amount nor a group can be opened" {
  var tool = Tool("fact kids: group rule r: x of kids = 1")
  expect tool.send(open(each("x", "kids"))).code() == "no_such_amount"
}

test "a canceled household starts afresh" {
  var tool = Tool(allowances)
  _ = tool.send(open("tax"))
  _ = tool.send(answer("income", "1"))
  expect tool.send(cancel()).line == `{"type":"canceled","household":"ann"}`
  expect tool.send(cancel()).code() == "not_open"
  expect tool.send(open("tax")).question() == "income"
}

test "a new version of a draft is only for new calculations, and a bad one replaces nothing" {
  var tool = Tool("fact n: number rule r: x = n + 1")
  _ = tool.send(open("x"))
  _ = tool.send(load("rule r: x = 7"))
  expect tool.send(load("rule r: x = y")).code() == "bad_draft"
  expect tool.send(open("x", "bo")).outcome() == value_of("7")
  expect tool.send(answer("n", "1")).outcome() == value_of("2")
}

test "a handle explains its result after the draft has changed, until it's released" {
  var tool = Tool("fact n: number rule r: x = y rule s: y = n rule t: z = 1")
  _ = tool.send(open("x"))
  expect tool.send(answer("n", "5")).handle() == 1
  _ = tool.send(load("rule other: x = 2"))
  expect tool.send(open("x")).handle() == 2

  five = `"outcome":{"kind":"value","value":"5"}`
  expect tool.send(explain(1)).line
    == [
      `{"type":"explanation","handle":1,"amount":"x",`,
      five,
      `,"rules":[{"rule":"r","line":1,"status":"governs","formula":{"text":"y","steps":[{"name":"y",`,
      five,
      "}],",
      five,
      "}}]}",
    ].join("")
  expect tool.send(explain(1, "y")).line.contains(`"rule":"s"`)
  expect tool.send(explain(1, "z")).code() == "not_reached"
  expect tool.send(explain(1, "n")).code() == "no_such_amount"

  expect tool.send(release(1)).line == `{"type":"released","handle":1}`
  expect tool.send(release(1)).code() == "no_such_handle"
  expect tool.send(open("x")).handle() == 3
  expect tool.send(explain(1, "x")).code() == "no_such_handle"
}

// Adds, drops or replaces a word, or cuts the draft short.
fn damaged(edit rng: random.Rng, text: Str) -> Text {
  var words: List<Text> = text.split(' ').map(word => copy word)
  at = rng.below(words.size)
  other = copy words[rng.below(words.size)]
  match rng.below(8) {
    0 => words.truncate(at)
    1 => _ = words.remove(at)
    2 => words.insert(at, other)
    3 => words[at].push_char(Char(u8(rng.below(256))))
    else => words[at] = other
  }

  words.join(" ")
}

test "a damaged draft is refused at one of its lines, or else runs to a result" (seed: u64) {
  var rng = random.new(seed), tool = Tool {}
  whole = samples.any_draft(edit rng, has_groups: each(false, true)).text
  for _ in 0..10 {
    text = damaged(edit rng, whole)
    var reply = tool.send(load(text))
    if reply.code() is some(code) {
      expect code == "bad_draft"
      breaks = ["\n", "\r", "\u{b}", "\u{c}", "\u{85}"].sum(line_break => text.count(line_break))
      expect 1 <= reply.at("line").int() <= 1 + breaks
      continue
    }

    reply = tool.send(open("a3"))
    while reply.question() is some(question) {
      value: Str = match reply.at("kind").text() {
        "number" => "2"
        "group" => `["ada","ben"]`
        else => "false"
      }

      reply = tool.send(answer(question, value))
    }

    // The damage may have taken away a3's only rule.
    if reply.code() == "no_such_amount" { continue }
    expect tool.send(explain(reply.handle(), "a3")).outcome() == reply.outcome()
  }
}
