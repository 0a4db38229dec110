// One connection's drafts and calculations, and the requests that use them. Nothing here waits, and
// connections share nothing.
import json
import ./calculation { Calculation }
import ./checker
import ./draft { Draft, Kind, Value }
import ./number
import ./protocol {
  Answer, Ask, Explain, Explanation, Handle, Household, Load, Loaded, Open, Refusal, Reply, Result,
}
import ./report

pub type Session {
  drafts: Map<Text, Frozen<Draft>> = Map(),
  waiting: Map<Text, Calculation> = Map(),  // By household. Each is waiting for a fact.
  finished: Map<Int, Calculation> = Map(),  // By handle.
  // A handle is never used again, so a stale one can't explain the wrong result.
  last_handle: Int = 0,
}

pub fn Session.new() -> Session { Session {} }

pub fn Session.respond(edit self, line: [u8]) -> Reply {
  @carry_out(line) catch refusal {
    :error(Refusal { ..refusal, household: protocol.household_in(line) })
  }
}

fn Session.carry_out(edit self, line: [u8]) -> Reply fails Refusal {
  match protocol.parse_request(line) {
    :load(request) => @load(request)
    :open(request) => @open(request)
    :answer(request) => @answer(request)
    :cancel(request) => @cancel(request)
    :explain(request) => @explain(request)
    :release(request) => @release(request)
  }
}

// A calculation that has begun keeps the version of the draft that it began with.
fn Session.load(edit self, request: Load) -> Reply {
  draft = checker.read_draft(request.text) catch mistake {
    fail Refusal { code: :bad_draft, message: mistake.message, line: mistake.line }
  }

  @drafts[request.draft] = Frozen.of(draft)
  :loaded(Loaded { draft: request.draft })
}

fn Session.open(edit self, request: Open) -> Reply {
  Open { household, draft: name, amount } = request
  if @waiting.has(household) {
    fail Refusal { code: :already_open, message: "this household is waiting for a fact" }
  }

  draft = @drafts.get(name) else fail no_such_draft(name)
  if not draft.amounts.has(amount) { fail no_such_amount(amount) }

  @report_progress(household, Calculation(draft, amount))
}

fn Session.answer(edit self, request: Answer) -> Reply {
  Answer { household, fact, .. } = request
  waiting = @waiting.get(household) else fail not_open()
  question = waiting.question else panic("it's waiting")
  if fact != question {
    fail Refusal { code: :not_asked, message: "this household is waiting for {question}" }
  }

  value = read_value(request.value, waiting.work.draft.facts[fact])
  var calculation = @waiting.swap_remove(household) else panic("it was just found")
  calculation.answer(value)
  @report_progress(household, calculation)
}

fn Session.cancel(edit self, request: Household) -> Reply {
  if @waiting.swap_remove(request.household) is none { fail not_open() }
  :canceled(request)
}

fn Session.explain(self, request: Explain) -> Reply {
  calculation = @finished.get(request.handle) else fail no_such_handle()
  work = calculation.work
  amount: Str = request.amount else work.amount
  if not work.draft.amounts.has(amount) { fail no_such_amount(amount) }
  found = work.found.names.get(amount)
    else fail Refusal { code: :not_reached, message: "this calculation didn't need {amount}" }
  :explanation(Explanation {
    handle: request.handle,
    amount,
    outcome: report.outcome(work, found),
    rules: report.rules(work, amount),
  })
}

fn Session.release(edit self, request: Handle) -> Reply {
  if @finished.swap_remove(request.handle) is none { fail no_such_handle() }
  :released(request)
}

// Returns the calculation's next question, or its result.
fn Session.report_progress(edit self, household: Str, take calculation: Calculation) -> Reply {
  if calculation.question is some(fact) {
    ask = Ask { household, fact, kind: calculation.work.draft.facts[fact] }
    @waiting[household] = calculation
    return :ask(ask)
  }

  @last_handle += 1
  reply: Reply = :result(Result {
    household,
    amount: calculation.work.amount,
    outcome: report.outcome(calculation.work, calculation.outcome()),
    handle: @last_handle,
  })

  @finished[@last_handle] = calculation
  reply
}

// Returns none for null. A JSON number is read from its digits, and never through a float.
fn read_value(raw: json.RawJson, kind: Kind) -> Value? fails Refusal {
  refusal = Refusal { code: :bad_value, message: wanted_value(kind) }
  parsed = json.parse(raw.text()) catch _ { fail refusal }
  match (parsed.root().value(), kind) {
    (:null, _) => none
    (:bool(truth), :boolean) => :boolean(truth)
    (:text(digits) | :number(digits), :number) => :number(number.parse(digits) else fail refusal)
    else => fail refusal
  }
}

fn wanted_value(kind: Kind) -> Text {
  match kind {
    :number => "expected null, or a number such as -12.5 of up to {number.max_digits} digits"
    :boolean => "expected null, true or false"
  }
}

fn no_such_draft(name: Str) -> Refusal {
  Refusal { code: :no_such_draft, message: "no draft named {name} is loaded" }
}

fn no_such_amount(name: Str) -> Refusal {
  Refusal { code: :no_such_amount, message: "no rule in the draft defines {name}" }
}

fn no_such_handle() -> Refusal {
  Refusal { code: :no_such_handle, message: "no result on this connection has that handle" }
}

fn not_open() -> Refusal {
  Refusal { code: :not_open, message: "this household has no open calculation" }
}
