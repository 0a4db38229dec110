// One connection's drafts and calculations, and the requests that use them. Nothing here waits, and
// connections share nothing.
part promises

import ./answer_value { read_value }
import ./calculation { Calculation, added_weight, member_count }
import ./checker
import ./draft { Draft, Value }
import ./findings { Name }
import ./going_on { Finished, Interview, Source }
import ./protocol {
  Answer, Ask, DraftName, Explain, Explanation, Handle, Household, Load, Open, Refusal, Reply,
  Request, Result,
}
import ./refusals
import ./report
import ./work { Work }

// The total weight of the drafts and calculations that one connection may keep.
const default_quota = 2_000_000

pub type Session {
  drafts: Map<Text, Frozen<Draft>> = Map(),
  waiting: Map<Text, Interview> = Map(),  // By household. Each is waiting for a fact.
  finished: Map<Int, Finished> = Map(),   // By handle.
  // A handle is never used again, so a stale one can't explain the wrong result.
  last_handle: Int = 0,
  pub readonly room: Size,  // What's left of the quota.
  quota: ProofOnly<Size>,
}
  // **The room is always what the kept drafts and calculations leave.**
  claim @room
      + @drafts.values().sum(draft => draft.weight)
      + @waiting.values().sum(interview => interview.weight())
      + @finished.values().sum(done => done.calculation.weight)
    == @quota

  claim every household, interview in @waiting {
    interview.calculation.household == household
      and counts_its_answers(interview, @finished, @last_handle)
  }

  claim every handle, _ in @finished { handle <= @last_handle }

pub fn Session.new(quota: Size = default_quota) -> Session {
  claim result.room == quota

  Session { room: quota, quota: proof_only(quota) }
}

pub fn Session.respond(edit self, line: [u8]) -> Reply {
  // **A refused request changes nothing.**
  claim if result is :error(_) { identical(self, old self) }
  claim @quota == old @quota
  claim @is_truthful(result, old self) and @leaves_others_alone(result, old self)
  claim if protocol.parse_request(line) returns request {
    result is :error(_) or @carried_out(request, result, old self)
  }

  // A good request to open or to answer is accepted if it fits, whatever other households are
  // waiting for.
  claim if protocol.parse_request(line) returns :open(request) {
    if result is :error(refusal) {
      (old self).may_refuse(request, refusal.code)
    } else {
      (old self).can_open(request)
    }
  }

  claim if protocol.parse_request(line) returns :answer(request)
      and (old self).calculation_of(request.household) is some(asking)
      and asking.question == answered_in(request)
      and read_value(request.value, asking.work.draft.facts[request.fact]) returns given {
    if asking.work.draft.weight * member_count(given) <= old @room {
      @calculation_in(result) is some(after) and after.work.was_told(answered_in(request), given)
    } else {
      result is :error(refusal) and refusal.code is :over_quota
    }
  }

  // **A release is never refused for room.**
  claim if protocol.parse_request(line) returns :release(request)
      and (old @finished).has(request.handle) {
    result == :released(request)
  }

  @carry_out(line) catch refusal {
    :error(Refusal { ..refusal, household: protocol.household_in(line) })
  }
}

fn Session.carry_out(edit self, line: [u8]) -> Reply fails Refusal {
  match protocol.parse_request(line) {
    :load(request) => @load(request)
    :unload(request) => @unload(request)
    :open(request) => @open(request)
    :answer(request) => @answer(request)
    :cancel(request) => @cancel(request)
    :explain(request) => @explain(request)
    :release(request) => @release(request)
  }
}

// A calculation that has begun keeps the version of the draft that it began with.
fn Session.load(edit self, request: Load) -> Reply {
  draft = checker.read_draft(request.text) catch mistake { fail refusals.bad_draft(mistake) }

  growth = draft.weight - (@drafts.get(request.draft)?.weight else 0)
  @check_room(growth)
  @room -= growth
  @drafts[request.draft] = Frozen.of(draft)
  :loaded(DraftName { draft: request.draft })
}

fn Session.unload(edit self, request: DraftName) -> Reply {
  draft = @drafts.swap_remove(request.draft) else fail refusals.no_such_draft(request.draft)
  @room += draft.weight
  :unloaded(request)
}

fn Session.open(edit self, request: Open) -> Reply fails Refusal {
  claim @quota == old @quota
  claim if fails refusal {
    identical(self, old self) and (old self).may_refuse(request, refusal.code)
  }

  claim if succeeds {
    (old self).can_open(request) and @carried_out(:open(request), result, old self)
  }

  claim if succeeds {
    @is_truthful(result, old self) and @leaves_others_alone(result, old self)
  }

  Open { household, draft: name, amount, from } = request
  if @waiting.has(household) { fail refusals.already_open() }

  draft = @drafts.get(name) else fail refusals.no_such_draft(name)
  if not draft.amounts.has(amount) { fail refusals.no_such_amount(amount) }
  if draft.group_of.get(amount) is some(group) { fail refusals.members_amount(amount, group) }

  source = from.map(handle => @source_for(household, handle))

  // It's charged now, so that no answer but a list of members is ever refused for lack of room.
  @check_room(draft.weight)
  var interview = Interview(Calculation(household, draft, amount), source)
  prove every fact: Name {
    interview.passed_on(fact) == @passes_on(request, fact, draft.value)
  }

  interview.take_over(@room)

  // The only answer that's ever left untaken is a list of members that don't fit.
  if interview.next_to_take_over() is not none {
    prove @runs_out_of_room(request, interview)
    fail refusals.over_quota()
  }

  if source is some(used) { @finished[used.handle].cache_answers(used.answers) }
  @keep_and_reply(interview)
}

fn Session.source_for(self, household: Str, handle: Int) -> Source fails Refusal {
  claim if @result_of(handle) is some(done) and done.household == household {
    succeeds
      and result.handle == handle
      and not result.is_released
      and result.answers.value.are_those_of(done.work)
  } else {
    fails
  }

  done = @finished.get(handle) else fail refusals.no_such_handle()
  owner = done.calculation.household
  if owner != household { fail refusals.other_household(owner) }
  Source { handle, answers: done.answers() }
}

fn Session.answer(edit self, request: Answer) -> Reply fails Refusal {
  claim if succeeds { @carried_out(:answer(request), result, old self) }
  claim if succeeds {
    @is_truthful(result, old self) and @leaves_others_alone(result, old self)
  }

  claim if (old self).calculation_of(request.household) is some(asking)
      and asking.question == answered_in(request)
      and read_value(request.value, asking.work.draft.facts[request.fact]) returns given {
    if asking.work.draft.weight * member_count(given) <= old @room {
      succeeds
        and @calculation_in(result) is some(after)
        and after.work.was_told(answered_in(request), given)
    } else {
      fails refusal and refusal.code is :over_quota
    }
  }

  Answer { household, fact, member, .. } = request
  waiting = @waiting.get(household)?.calculation else fail refusals.not_open()
  question = waiting.question else panic("it's waiting")
  if fact != question.text or member != question.member { fail refusals.not_asked(question) }

  value = read_value(request.value, waiting.work.draft.facts[fact])
  @check_room(added_weight(waiting.work.draft.value, value))
  var interview = @waiting.swap_remove(household) else panic("it was just found")
  @room += interview.weight()
  interview.answer(value)
  interview.take_over(@room)  // A group that doesn't fit is asked for, so this answer stands.
  spec after = interview.calculation
  prove after.household == household
  prove (old self).leads_to(household, after)
  prove if after.question is some(next) { not (old self).reached_by(household).has(next) }
  prove if after.question is some(next) and interview.passed_on(next) is some(list) {
    after.work.draft.weight * member_count(list) > @room - interview.weight()
  }

  @keep_and_reply(interview)
}

fn Session.cancel(edit self, request: Household) -> Reply {
  interview = @waiting.swap_remove(request.household) else fail refusals.not_open()
  @room += interview.weight()
  :canceled(request)
}

fn Session.explain(self, request: Explain) -> Reply {
  done = @finished.get(request.handle) else fail refusals.no_such_handle()
  work = done.calculation.work
  amount = report.reached_amount(work, request.amount else work.amount.text, request.member)
  :explanation(Explanation {
    handle: request.handle,
    amount: amount.text,
    member: request.member,
    outcome: report.outcome(work, amount),
    rules: report.rules(work, amount, request.member),
  })
}

fn Session.release(edit self, request: Handle) -> Reply fails Refusal {
  claim @quota == old @quota and fails == not (old @finished).has(request.handle)
  claim if fails {
    identical(self, old self)
  } else {
    result == :released(request)
      and @is_truthful(result, old self)
      and @leaves_others_alone(result, old self)
  }

  done = @finished.swap_remove(request.handle) else fail refusals.no_such_handle()
  @room += done.calculation.weight

  // Only its own household can be waiting on it.
  if edit @waiting.get(done.calculation.household) is some(interview) {
    @room += interview.weight()
    interview.note_release(request.handle)
    @room -= interview.weight()
  }

  :released(request)
}

fn Session.check_room(self, weight: Int) {
  if weight > @room { fail refusals.over_quota() }
}

// Keeps the interview, charges the quota for it, and returns its next question or its result.
fn Session.keep_and_reply(edit self, take interview: Interview) -> Reply {
  proved require not @waiting.has(interview.calculation.household) and interview.weight() <= @room
  proved require counts_its_answers(interview, @finished, @last_handle)

  claim @quota == old @quota and @leaves_others_alone(result, old self)
  claim @has_kept(old interview, result, old self)

  Calculation { household, work, question, .. } = interview.calculation
  fact = question else return @keep_with_new_handle(interview.finish())
  ask = Ask { household, fact: fact.text, member: fact.member, kind: work.draft.facts[fact.text] }
  @room -= interview.weight()
  @waiting[ask.household] = interview
  :ask(ask)
}

fn Session.keep_with_new_handle(edit self, take done: Finished) -> Reply {
  Calculation { household, work, weight, .. } = done.calculation
  @room -= weight
  @last_handle += 1
  reply: Reply = :result(Result {
    household,
    amount: work.amount.text,
    outcome: report.outcome(work, work.amount),
    handle: @last_handle,
  })

  @finished[@last_handle] = done
  reply
}
