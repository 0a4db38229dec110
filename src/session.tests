import random
import ./samples

const allowances = """
  fact income: number
  fact age: number
  fact is_blind: boolean
  rule general: tax = max(0, income - allowance) * 20%
  rule standard: allowance = 12_000
  rule senior: allowance = 15_000 when age >= 65 overrides standard
  rule blind: allowance = 16_000 when is_blind overrides standard
  """

fn Session.send(edit self, request: Str) -> Text { protocol.text_of(@respond(request)) }

fn Session.send_load(edit self, text: Str) -> Text {
  @send(`{"type":"load","draft":"d","text":` + json.quote(text) + "}")
}

fn Session.send_open(edit self, household: Str, amount: Str) -> Text {
  @send(`{"type":"open","draft":"d","household":"` + household + `","amount":"` + amount + `"}`)
}

fn Session.send_answer(edit self, household: Str, fact: Str, value: Str) -> Text {
  @send(
    `{"type":"answer","household":"` + household + `","fact":"` + fact + `","value":` + value + "}"
  )
}

fn session_with(text: Str) -> Session {
  var session = Session()
  expect session.send_load(text) == `{"type":"loaded","draft":"d"}`
  session
}

fn part(reply: Str, name: Str) -> Text { json.parse(reply).at(name).json() }

test "households take turns, and each keeps its own facts" {
  var session = session_with(allowances)
  expect session.send_open("ann", "tax")
    == `{"type":"ask","household":"ann","fact":"income","kind":"number"}`
  expect part(session.send_open("bo", "allowance"), "fact") == `"age"`
  expect part(session.send_answer("ann", "income", `"30000.01"`), "fact") == `"age"`
  expect part(session.send_answer("bo", "age", "70"), "kind") == `"boolean"`
  expect part(session.send_answer("ann", "age", "40"), "fact") == `"is_blind"`
  expect part(session.send_answer("bo", "is_blind", "true"), "outcome")
    == `{"kind":"conflict","amount":"allowance","rules":["blind","senior"]}`
  expect part(session.send_answer("ann", "is_blind", "false"), "outcome")
    == `{"kind":"value","value":"3600.002"}`
}

test "each kind of outcome is reported" {
  for (rule, value, outcome) in [
    ("n", "0.10000000000000000000001", `{"kind":"value","value":"0.10000000000000000000001"}`),
    ("1 / n", "3", `{"kind":"value","value":"1/3"}`),
    ("n > 0", "3", `{"kind":"value","value":true}`),
    ("n + 1", "null", `{"kind":"unknown","fact":"n"}`),
    ("1 when n > 0", "0", `{"kind":"no_rule","amount":"x"}`),
    ("1 / n", "0", `{"kind":"division_by_zero","line":2}`),
    ("n * {"9".repeat(200)}", "2", `{"kind":"too_large","line":2}`),
  ] {
    var session = session_with("fact n: number\nrule r: x = {rule}")
    _ = session.send_open("ann", "x")
    expect part(session.send_answer("ann", "n", value), "outcome") == outcome
  }
}

test "a refused answer leaves the question open" {
  var session = session_with(allowances)
  _ = session.send_open("ann", "allowance")
  for value in [`""`, `"ten"`, "1e3", "true", "[]", "[".repeat(500) + "]".repeat(500)] {
    expect part(session.send_answer("ann", "age", value), "code") == `"bad_value"`
  }

  expect session.send_answer("ann", "income", "1")
    == `{"type":"error","household":"ann","code":"not_asked","message":"this household is waiting for age"}`
  without_value = session.send(`{"type":"answer","household":"ann","fact":"age"}`)
  expect part(without_value, "code") == `"bad_request"`
    and part(without_value, "household") == `"ann"`
  expect part(session.send_open("ann", "tax"), "code") == `"already_open"`
  expect part(session.send_answer("ann", "age", "40"), "fact") == `"is_blind"`
  expect part(session.send_answer("ann", "is_blind", "0"), "code") == `"bad_value"`
}

test "a calculation needs a draft and one of its amounts" {
  var session = Session()
  expect part(session.send_open("ann", "tax"), "code") == `"no_such_draft"`
  _ = session.send_load(allowances)
  expect part(session.send_open("ann", "income"), "code") == `"no_such_amount"`
  expect part(session.send_answer("ann", "income", "1"), "code") == `"not_open"`
}

test "neither a member's amount nor a group can be opened" {
  var session = session_with("fact kids: group rule r: x of kids = 1")
  expect part(session.send_open("ann", each("x", "kids")), "code") == `"no_such_amount"`
}

test "a rule after a form feed, a vertical tab or U+0085 is on a line of its own" {
  start = "rule g: x = 100\n{each("# relief", "")}{each("\u{c}", "\u{b}", "\u{85}")}"
  var session = session_with("{start}rule e: x = 0 overrides g")
  expect part(session.send_open("ann", "x"), "outcome") == `{"kind":"value","value":"0"}`
  refusal = session.send_load("{start}rule e: x = y overrides g")
  expect part(refusal, "code") == `"bad_draft"` and part(refusal, "line") == "3"
}

test "a canceled household starts afresh" {
  var session = session_with(allowances)
  _ = session.send_open("ann", "tax")
  _ = session.send_answer("ann", "income", "1")
  cancel = `{"type":"cancel","household":"ann"}`
  expect session.send(cancel) == `{"type":"canceled","household":"ann"}`
  expect part(session.send(cancel), "code") == `"not_open"`
  expect part(session.send_open("ann", "tax"), "fact") == `"income"`
}

test "a new version of a draft is only for new calculations, and a bad one replaces nothing" {
  var session = session_with("fact n: number rule r: x = n + 1")
  _ = session.send_open("ann", "x")
  _ = session.send_load("rule r: x = 7")
  expect part(session.send_load("rule r: x = y"), "code") == `"bad_draft"`
  expect part(session.send_open("bo", "x"), "outcome") == `{"kind":"value","value":"7"}`
  expect part(session.send_answer("ann", "n", "1"), "outcome") == `{"kind":"value","value":"2"}`
}

fn Session.send_explain(edit self, handle: Int, amount: Str) -> Text {
  @send(json.object().put("type", "explain").put("handle", handle).put("amount", amount).finish())
}

test "a handle explains its result after the draft has changed, until it's released" {
  var session = session_with("fact n: number rule r: x = y rule s: y = n rule t: z = 1")
  _ = session.send_open("ann", "x")
  expect part(session.send_answer("ann", "n", "5"), "handle") == "1"
  _ = session.send_load("rule other: x = 2")
  expect part(session.send_open("ann", "x"), "handle") == "2"

  five = `"outcome":{"kind":"value","value":"5"}`
  expect session.send(`{"type":"explain","handle":1}`)
    == [
      `{"type":"explanation","handle":1,"amount":"x",`,
      five,
      `,"rules":[{"rule":"r","line":1,"status":"governs","formula":{"text":"y","steps":[{"name":"y",`,
      five,
      "}],",
      five,
      "}}]}",
    ].join("")
  expect session.send_explain(1, "y").contains(`"rule":"s"`)
  expect part(session.send_explain(1, "z"), "code") == `"not_reached"`
  expect part(session.send_explain(1, "n"), "code") == `"no_such_amount"`

  release = `{"type":"release","handle":1}`
  expect session.send(release) == `{"type":"released","handle":1}`
  expect part(session.send(release), "code") == `"no_such_handle"`
  expect part(session.send_open("ann", "x"), "handle") == "3"
  expect part(session.send_explain(1, "x"), "code") == `"no_such_handle"`
}

test "a full connection finishes what it has begun, and gets its room back" {
  text = "fact n: number rule r: x = n"  // This weighs 20.
  var session = Session(quota: 60)
  _ = session.send_load(text)
  for household in ["ann", "bo"] {
    expect part(session.send_open(household, "x"), "fact") == `"n"`
  }

  expect part(session.send_open("cy", "x"), "code") == `"over_quota"`
  expect part(session.send_load("{text} + 1"), "code") == `"over_quota"`
  expect part(session.send_load(text), "type") == `"loaded"`

  unload = `{"type":"unload","draft":"d"}`
  expect session.send(unload) == `{"type":"unloaded","draft":"d"}`
  expect part(session.send(unload), "code") == `"no_such_draft"`
  expect part(session.send_answer("ann", "n", "1"), "handle") == "1"
  _ = session.send(`{"type":"release","handle":1}`)
  _ = session.send(`{"type":"cancel","household":"bo"}`)
  expect session.room == 60
}

const head_count = "fact kids: group fact jobs: group rule r: x = sum(kids, 1) + sum(jobs, 10)"

test "a group's answer is a list of distinct names" {
  var session = session_with(head_count)
  expect session.send_open("ann", "x")
    == `{"type":"ask","household":"ann","fact":"kids","kind":"group"}`
  for value in [
    "3",
    "true",
    `"ada"`,
    `{}`,
    "[1]",
    "[null]",
    `[["ada"]]`,
    `["ada","ben","\u0061da"]`,
  ] {
    expect part(session.send_answer("ann", "kids", value), "code") == `"bad_value"`
  }

  bad_names: List<Text> = ["", "1a", "_a", "a b", " a", "a\n", "a#", "zoé", "a".repeat(101)]
  for name in bad_names {
    expect part(session.send_answer("ann", "kids", "[{json.quote(name)}]"), "code") == `"bad_value"`
  }

  names: List<Text> = ["ada", "Ada", "max", "a_1", "a".repeat(100)]
  _ = session.send_answer("ann", "kids", json.encode(names))
  expect part(session.send_answer("ann", "jobs", `["ada"]`), "outcome")
    == `{"kind":"value","value":"15"}`
}

test "each member weighs as much as the draft, until a cancel or a release" {
  weight = 36
  var session = Session(quota: 5 * weight)
  _ = session.send_load(head_count)
  _ = session.send_open("ann", "x")
  expect part(session.send_answer("ann", "kids", `["a","b","c","d"]`), "code") == `"over_quota"`
  expect part(session.send_answer("ann", "kids", `["a","b","c"]`), "fact") == `"jobs"`
  expect part(session.send_answer("ann", "jobs", `["a"]`), "code") == `"over_quota"`
  if each(true, false) {
    _ = session.send(`{"type":"cancel","household":"ann"}`)
  } else {
    expect part(session.send_answer("ann", "jobs", each("[]", "null")), "handle") == "1"
    expect session.room == 0
    _ = session.send(`{"type":"release","handle":1}`)
  }

  expect session.room == 4 * weight
}

test "a misspelled member is refused, and isn't ignored" {
  var session = session_with("rule r: x = y rule s: y = 1")
  _ = session.send_open("ann", "x")
  expect part(session.send(`{"type":"explain","handle":1,"amont":"y"}`), "code") == `"bad_request"`
}

test "a household's name has 1 to 200 bytes" {
  var session = session_with("rule r: x = 1")
  expect part(session.send_open("h".repeat(200), "x"), "type") == `"result"`
  expect part(session.send_open("h".repeat(each(0, 201)), "x"), "code") == `"bad_request"`
}

// Adds, drops or replaces a word, or cuts the draft short.
fn damaged(edit rng: random.Rng, text: Str) -> Text {
  var words: List<Text> = text.split(' ').map(word => copy word)
  at = rng.below(words.size)
  other = copy words[rng.below(words.size)]
  match rng.below(8) {
    0 => words.truncate(at)
    1 => _ = words.remove(at)
    2 => words.insert(at, other)
    3 => words[at].push_char(Char(u8(rng.below(256))))
    else => words[at] = other
  }

  words.join(" ")
}

test "a damaged draft is refused at one of its lines, or else runs to a result" (seed: u64) {
  var rng = random.new(seed), session = Session()
  whole = samples.any_draft(edit rng, has_groups: each(false, true)).text
  for _ in 0..10 {
    text = damaged(edit rng, whole)
    var reply = session.send_load(text)
    if part(reply, "type") == `"error"` {
      expect part(reply, "code") == `"bad_draft"`
      breaks = ["\n", "\r", "\u{b}", "\u{c}", "\u{85}"].sum(line_break => text.count(line_break))
      expect 1 <= json.parse(reply).at("line").int() <= 1 + breaks
      continue
    }

    reply = session.send_open("ann", "a3")
    while part(reply, "type") == `"ask"` {
      var value: Text = match part(reply, "kind") {
        `"number"` => "2"
        `"group"` => `["ada","ben"]`
        else => "false"
      }

      if reply.contains(`"member"`) { value.add(`,"member":` + part(reply, "member")) }
      reply = session.send_answer("ann", json.parse(reply).at("fact").text(), value)
    }

    // The damage may have taken away a3's only rule.
    if reply.contains(`"code":"no_such_amount"`) { continue }
    handle = json.parse(reply).at("handle").int()
    expect part(session.send_explain(handle, "a3"), "outcome") == part(reply, "outcome")
  }
}
