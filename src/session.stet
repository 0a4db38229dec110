// One connection's drafts and calculations, and the requests that use them. Nothing here waits, and
// connections share nothing.
import json
import ./calculation { Calculation }
import ./checker
import ./draft { Draft, Kind, Value }
import ./number
import ./protocol { Answer, Ask, Household, Load, Loaded, Open, Refusal, Reply, Result }
import ./report

pub type Session {
  drafts: Map<Text, Frozen<Draft>> = Map(),
  waiting: Map<Text, Calculation> = Map(),  // By household. Each is waiting for a fact.
}

pub fn Session.new() -> Session { Session {} }

pub fn Session.respond(edit self, line: [u8]) -> Reply {
  @carry_out(line) catch refusal {
    :error(Refusal { ..refusal, household: protocol.household_in(line) })
  }
}

fn Session.carry_out(edit self, line: [u8]) -> Reply fails Refusal {
  match protocol.parse_request(line) {
    :load(request) => @load(request)
    :open(request) => @open(request)
    :answer(request) => @answer(request)
    :cancel(request) => @cancel(request)
  }
}

// A calculation that has begun keeps the version of the draft that it began with.
fn Session.load(edit self, request: Load) -> Reply {
  draft = checker.read_draft(request.text) catch mistake {
    fail Refusal { code: :bad_draft, message: mistake.message, line: mistake.line }
  }

  @drafts[request.draft] = Frozen.of(draft)
  :loaded(Loaded { draft: request.draft })
}

fn Session.open(edit self, request: Open) -> Reply {
  Open { household, draft: name, amount } = request
  if @waiting.has(household) {
    fail Refusal { code: :already_open, message: "this household is waiting for a fact" }
  }

  draft = @drafts.get(name) else fail no_such_draft(name)
  if not draft.amounts.has(amount) {
    fail Refusal { code: :no_such_amount, message: "no rule in {name} defines {amount}" }
  }

  @report_progress(household, Calculation(draft, amount))
}

fn Session.answer(edit self, request: Answer) -> Reply {
  Answer { household, fact, .. } = request
  waiting = @waiting.get(household) else fail not_open()
  question = waiting.question else panic("it's waiting")
  if fact != question {
    fail Refusal { code: :not_asked, message: "this household is waiting for {question}" }
  }

  value = read_value(request.value, waiting.work.draft.facts[fact])
  var calculation = @waiting.swap_remove(household) else panic("it was just found")
  calculation.answer(value)
  @report_progress(household, calculation)
}

fn Session.cancel(edit self, request: Household) -> Reply {
  if @waiting.swap_remove(request.household) is none { fail not_open() }
  :canceled(request)
}

// Returns the calculation's next question, or its result.
fn Session.report_progress(edit self, household: Str, take calculation: Calculation) -> Reply {
  if calculation.question is some(fact) {
    ask = Ask { household, fact, kind: calculation.work.draft.facts[fact] }
    @waiting[household] = calculation
    return :ask(ask)
  }

  outcome = report.outcome(calculation.work, calculation.outcome())
  :result(Result { household, amount: calculation.work.amount, outcome })
}

// Returns none for null. A JSON number is read from its digits, and never through a float.
fn read_value(raw: json.RawJson, kind: Kind) -> Value? fails Refusal {
  refusal = Refusal { code: :bad_value, message: wanted_value(kind) }
  parsed = json.parse(raw.text()) catch _ { fail refusal }
  match (parsed.root().value(), kind) {
    (:null, _) => none
    (:bool(truth), :boolean) => :boolean(truth)
    (:text(digits) | :number(digits), :number) => :number(number.parse(digits) else fail refusal)
    else => fail refusal
  }
}

fn wanted_value(kind: Kind) -> Text {
  match kind {
    :number => "expected null, or a number such as -12.5 of up to {number.max_digits} digits"
    :boolean => "expected null, true or false"
  }
}

fn no_such_draft(name: Str) -> Refusal {
  Refusal { code: :no_such_draft, message: "no draft named {name} is loaded" }
}

fn not_open() -> Refusal {
  Refusal { code: :not_open, message: "this household has no open calculation" }
}
