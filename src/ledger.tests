// Sends a session random requests, many of which it has to refuse, and compares each reply with a
// plain ledger of what the connection keeps. The ledger is written from README.md.
import json
import random
import /test/requests
import ./samples { expect_reached }
import ./session { Session }
import ./tool { Tool, children, value_of }

// In each version, x is the constant plus the facts, which it asks for in this order. The fact
// g is a group, which adds its count of members.
type Version { text: Text, weight: Int, constant: Int, facts: List<Text> }

fn any_version(edit rng: random.Rng) -> Version {
  constant = 100 * rng.below(9)
  var names: List<Text> = ["m", "n", "g"]
  rng.shuffle(edit names)
  facts = copy names[..rng.below(4)]
  var text = "fact m: number fact n: number fact g: group rule r: x = {constant}", words = 18
  for fact in facts {
    text.add(if fact == "g" { " + count(g, true)" } else { " + {fact} * 2 - {fact}" })
    words += if fact == "g" { 7 } else { 6 }
  }

  text.add(" #{"-".repeat(rng.below(300))}")
  Version { text, weight: 10 + words + text.size / 100, constant, facts }
}

type Request =
  | load(draft: Text, version: Version?)  // With no version, the text has a mistake.
  | unload(draft: Text)
  | open(household: Text, draft: Text, amount: Text, from: Int?)
  | answer(household: Text, fact: Text, value: Answer)
  | cancel(household: Text)
  | explain(handle: Int)
  | release(handle: Int)
  | nonsense

type Answer = number(Size) | unknown | wrong_kind  // For g, a number is a count of members.

fn blind_request(edit rng: random.Rng, ledger: Ledger) -> Request {
  last_handle = ledger.last_handle
  draft = "d{rng.below(2)}"
  household = "h{rng.below(3)}"
  handle = last_handle + 1 - rng.below(min(last_handle + 2, 1 + rng.below(30)))
  match rng.below(23) {
    0..=1 => :load(draft, if rng.below(5) > 0 { any_version(edit rng) } else { none })
    2 => :unload(draft)
    3..=6 => :open(household, draft, if rng.below(6) > 0 { "x" } else { "n" }, none)
    7..=12 => :answer(household, ["m", "n", "g"][rng.below(3)], match rng.below(6) {
      0 => :unknown
      1 => :wrong_kind
      2..=3 => :number(rng.below(4))
      else => :number(rng.below(50))
    })
    13 => :cancel(household)
    14 => :explain(handle)
    15 => :nonsense
    16..=18 => :open(household, draft, if rng.below(6) > 0 { "x" } else { "n" }, handle)
    else => :release(handle)
  }
}

fn Request.line(self) -> Text {
  match self {
    :load(draft, version) => requests.load(version?.text else "rule", draft)
    :unload(draft) => requests.unload(draft)
    :open(household, draft, amount, from) => requests.open(amount, household, draft, from)
    :answer(household, fact, value) => requests.answer(fact, value.written_for(fact), household)
    :cancel(household) => requests.cancel(household)
    :explain(handle) => requests.explain(handle)
    :release(handle) => requests.release(handle)
    :nonsense => `{"type":"cancel"}`
  }
}

fn Answer.written_for(self, fact: Str) -> Text {
  match self {
    :number(n) => if fact == "g" { children(n) } else { "{n}" }
    :unknown => "null"
    :wrong_kind => "true"
  }
}

// ## The ledger

type Waiting {
  draft_weight: Int,
  weight: Int,
  total: Int,
  facts_left: List<Text>,
  from: Int?,
  passed_on: Map<Text, Int>,
  used: Map<Text, Int> = Map(),
}

fn Waiting.added_by(self, answer: Int) -> Int {
  if @facts_left[0] == "g" { answer * @draft_weight } else { 0 }
}

fn Waiting.use(edit self, answer: Int) {
  @weight += @added_by(answer)
  @total += answer
  fact = @facts_left.remove(0)
  @used[fact] = answer
}

type Finished { household: Text, weight: Int, outcome: Text, used: Map<Text, Int> }
type Refused { code: Text }

type Ledger {
  quota: Size,
  drafts: Map<Text, Version> = Map(),
  waiting: Map<Text, Waiting> = Map(),
  finished: Map<Int, Finished> = Map(),
  last_handle: Int = 0,
  take_overs: List<Text> = [],  // What became of each passed-on answer that was reached.
}

// It's added up afresh each time, so it can't drift as a running total could.
fn Ledger.weight(self) -> Int {
  @drafts.values().sum(version => version.weight)
    + @waiting.values().sum(waiting => waiting.weight)
    + @finished.values().sum(finished => finished.weight)
    + @waiting.values().sum(waiting => @released_weight(waiting))
}

fn Ledger.released_weight(self, waiting: Waiting) -> Int {
  if waiting.from is not some(handle) or @finished.has(handle) { return 0 }
  4 * waiting.passed_on.size + 4 * (waiting.passed_on.get("g") else 0)
}

// Returns how the reply has to start. A refusal leaves the ledger alone, so if one changed the
// session, the room or a later reply would differ.
fn Ledger.carry_out(edit self, request: Request) -> Text fails Refused {
  match request {
    :load(draft, version) => {
      loaded = version else fail Refused { code: "bad_draft" }
      @expect_room(loaded.weight - (@drafts.get(draft)?.weight else 0))
      @drafts[draft] = loaded
      `{"type":"loaded","draft":"` + draft + `"}`
    }
    :unload(draft) => {
      _ = @drafts.swap_remove(draft) else fail Refused { code: "no_such_draft" }
      `{"type":"unloaded","draft":"` + draft + `"}`
    }
    :open(household, draft, amount, from) => {
      if @waiting.has(household) { fail Refused { code: "already_open" } }
      Version { weight, constant, facts, .. } = @drafts.get(draft)
        else fail Refused { code: "no_such_draft" }
      if amount != "x" { fail Refused { code: "no_such_amount" } }
      var passed_on = Map<Text, Int>()
      if from is some(handle) {
        done = @finished.get(handle) else fail Refused { code: "no_such_handle" }
        if done.household != household { fail Refused { code: "other_household" } }
        passed_on = done.used
      }

      @expect_room(weight)
      var begun = Waiting {
        draft_weight: weight,
        weight,
        total: constant,
        facts_left: facts,
        from,
        passed_on,
      }

      if not @take_over(household, edit begun) { fail Refused { code: "over_quota" } }
      @go_on(household, begun)
    }
    :answer(household, fact, value) => {
      var waiting = copy (@waiting.get(household) else fail Refused { code: "not_open" })
      if fact != waiting.facts_left[0] { fail Refused { code: "not_asked" } }
      match value {
        :wrong_kind => fail Refused { code: "bad_value" }
        :unknown => @finish(household, waiting, `{"kind":"unknown","fact":"` + fact + `"}`)
        :number(n) => {
          @expect_room(waiting.added_by(n))
          waiting.use(n)
          _ = @take_over(household, edit waiting)
          @go_on(household, waiting)
        }
      }
    }
    :cancel(household) => {
      _ = @waiting.swap_remove(household) else fail Refused { code: "not_open" }
      `{"type":"canceled","household":"` + household + `"}`
    }
    :explain(handle) => {
      finished = @finished.get(handle) else fail Refused { code: "no_such_handle" }
      `{"type":"explanation","handle":` + "{handle}" + `,"amount":"x","outcome":` + finished.outcome
    }
    :release(handle) => {
      _ = @finished.swap_remove(handle) else fail Refused { code: "no_such_handle" }
      `{"type":"released","handle":` + "{handle}}"
    }
    :nonsense => fail Refused { code: "bad_request" }
  }
}

fn Ledger.expect_room(self, added: Int) {
  if @weight() + added > @quota { fail Refused { code: "over_quota" } }
}

// Returns false if it stops at members who don't fit.
fn Ledger.take_over(edit self, household: Str, edit waiting: Waiting) -> Bool {
  others = @weight() - (@waiting.get(household)?.weight else 0)
  var request: Text = if @waiting.has(household) { "answer" } else { "open" }
  if @released_weight(waiting) > 0 { request.add(", after a release") }
  while waiting.facts_left.first() is some(fact) and waiting.passed_on.get(fact) is some(answer) {
    fits = others + waiting.weight + waiting.added_by(answer) <= @quota
    @take_overs.push("{if fits { "taken over" } else { "too heavy" }} at {request}")
    if not fits { return false }
    waiting.use(answer)
  }

  true
}

fn Ledger.go_on(edit self, household: Str, take waiting: Waiting) -> Text {
  if waiting.facts_left.is_empty() {
    return @finish(household, waiting, value_of("{waiting.total}"))
  }

  ask = json.object().put("type", "ask").put("household", household)
  kind: Str = if waiting.facts_left[0] == "g" { "group" } else { "number" }
  reply = ask.put("fact", waiting.facts_left[0]).put("kind", kind).finish()
  @waiting[household] = waiting
  reply
}

fn Ledger.finish(edit self, household: Str, done: Waiting, outcome: Str) -> Text {
  _ = @waiting.swap_remove(household)
  @last_handle += 1
  @finished[@last_handle] = Finished { household, weight: done.weight, outcome, used: done.used }
  `{"type":"result","household":"`
    + household
    + `","amount":"x","outcome":`
    + "{outcome},\"handle\":{@last_handle}}"
}

// ## The comparison

// Blind requests would seldom reach a passed-on answer. Here a household that's waiting answers, or
// releases the result that it waits on. Any other revises a draft, gives up a light result, or
// opens from a result that's usually its own.
fn apt_request(edit rng: random.Rng, ledger: Ledger) -> Request {
  household = "h{rng.below(3)}"
  if ledger.waiting.get(household) is some(waiting) {
    if waiting.from is some(handle) and rng.below(2) == 0 { return :release(handle) }
    most_members = (ledger.quota - ledger.weight()) / waiting.draft_weight
    n = if rng.below(2) == 0 { rng.below(6) } else { max(most_members - 1, 0) }
    return :answer(household, waiting.facts_left[0], :number(n))
  }

  own = ledger.finished.filter((_, done) => done.household == household)
  draft = "d{rng.below(2)}"
  if rng.below(3) == 0 { return :load(draft, any_version(edit rng)) }
  if own.size > 1 and own.keys().min_by(handle => own[handle].weight) is some(lightest) {
    return :release(lightest)
  }

  :open(household, draft, "x", rng.choice(own.keys() + [rng.below(ledger.last_handle + 2)]))
}

fn mixed_request(edit rng: random.Rng, ledger: Ledger) -> Request {
  if rng.below(2) == 0 { apt_request(edit rng, ledger) } else { blind_request(edit rng, ledger) }
}

// What one run met: each reply's type, or its code if it's a refusal, and the ledger's
// `take_overs`.
type Seen { replies: List<Text>, take_overs: List<Text> }

fn compare_with_ledger(seed: u64, next_request: fn(edit random.Rng, Ledger) -> Request) -> Seen {
  var rng = random.new(seed), replies = List<Text>()
  var ledger = Ledger { quota: 20 + rng.below(600) }
  var tool = Tool { session: Session(ledger.quota) }
  for _ in 0..300 {
    request = next_request(edit rng, ledger)
    reply = tool.send(request.line())
    {
      wanted = ledger.carry_out(request)
      expect reply.line.starts_with(wanted)
      replies.push(reply.at("type").text())
    } catch Refused(refused) {
      expect reply.code() == refused.code
      replies.push(refused.code)
    }

    expect tool.session.room == ledger.quota - ledger.weight()
  }

  Seen { replies, take_overs: ledger.take_overs }
}

test "replies and room match the ledger's, and a refused request changes nothing" (seed: u64) {
  _ = compare_with_ledger(seed, blind_request)
  _ = compare_with_ledger(seed, mixed_request)
}

test "the random requests often reach each reply, and each refusal that they can" {
  var seen = List<Text>()
  for seed in 0..60 {
    seen += compare_with_ledger(u64(seed), blind_request).replies
  }

  replies: List<Text> = [
    "loaded", "unloaded", "ask", "result", "canceled", "explanation", "released",
  ]
  refusals: List<Text> = [
    "bad_request", "bad_draft", "no_such_draft", "no_such_amount", "already_open", "not_open",
    "not_asked", "bad_value", "no_such_handle", "other_household", "over_quota",
  ]
  expect_reached(seen, 30, replies + refusals)
}

test "apt requests often reach passed-on answers that fit and that don't, released or not" {
  var seen = List<Text>()
  for seed in 0..1200 {
    seen += compare_with_ledger(u64(seed), mixed_request).take_overs
  }

  expect_reached(seen, 20, [
    "taken over at open",
    "taken over at answer",
    "taken over at answer, after a release",
    "too heavy at open",
    "too heavy at answer",
    "too heavy at answer, after a release",
  ])
}
