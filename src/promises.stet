// What a session's claims say of each reply. `self` is the session after it, and `before` is the
// session that got the request.
part of session

spec fn Session.is_truthful(self, reply: Reply, before: Session) -> Bool {
  match reply {
    // **No household is asked for a fact twice.** Its calculation's list gets each `ask`.
    :ask(ask) => @calculation_of(ask.household) is some(asking)
      and asking.question == asked_in(ask)
      and not before.reached_by(ask.household).has(asked_in(ask))
      and asking.reached.has(asked_in(ask))
      and (every fact in before.reached_by(ask.household) { asking.reached.has(fact) })
      and before.leads_to(ask.household, asking)
      and @has_to_ask(ask.household, asked_in(ask))
    :result(told) => @result_of(told.handle) is some(done)
      and done.question is none
      and done.household == told.household
      and told.handle > before.last_handle
      and not @waiting.has(told.household)
      and before.leads_to(told.household, done)
      and told.amount == done.work.amount.text
      and report.tells_outcome(told.outcome, done.work, done.work.amount)
    :explanation(told) => before.result_of(told.handle) is some(done)
      and report.tells_outcome(told.outcome, done.work, explained_in(told, done.work))
      and report.tells_rules(told.rules, done.work, explained_in(told, done.work))
    :canceled(canceled) => not @waiting.has(canceled.household)
    :released(released) => not @finished.has(released.handle)
    :loaded(_) | :unloaded(_) | :error(_) => true
  }
}

spec fn asked_in(ask: Ask) -> Name { Name { text: ask.fact, member: ask.member } }
spec fn answered_in(answer: Answer) -> Name { Name { text: answer.fact, member: answer.member } }

spec fn explained_in(told: Explanation, work: Work) -> Name {
  Name {
    text: told.amount,
    member: if work.draft.group_of.has(told.amount) { told.member } else { none },
  }
}

spec fn Session.calculation_of(self, household: Str) -> Calculation? {
  @waiting.get(household)?.calculation
}

spec fn Session.result_of(self, handle: Int) -> Calculation? { @finished.get(handle)?.calculation }

spec fn Session.reached_by(self, household: Str) -> [Name] {
  if @calculation_of(household) is some(asking) { asking.reached } else { [] }
}

// A calculation keeps its draft, and all that it has found.
spec fn Session.leads_to(self, household: Str, next: Calculation) -> Bool {
  Work { draft, amount, found, .. } = next.work
  previous = @calculation_of(household) else return true
  identical(draft, previous.work.draft)
    and amount == previous.work.amount
    and found.extends(previous.work.found)
}

// What the household's own result in `from` passes on to a calculation on `draft`. That's the
// answers that it used, other than unknowns, for facts that still have the same kind and group.
spec fn Session.passes_on(self, request: Open, fact: Name, draft: Draft) -> Value? {
  done = try @result_of(try request.from)
  if done.household != request.household { return none }
  some(:value(value)) = done.work.found.names.get(fact) else return none
  is_same_fact = done.work.draft.facts.has(fact.text)
    and draft.facts.get(fact.text) == value.kind()
    and draft.group_of.get(fact.text) == done.work.draft.group_of.get(fact.text)
  if is_same_fact { value } else { none }
}

// **A household's facts are its own.** Its calculation starts with none but those that its own
// result passes on.
spec fn Session.begins(self, request: Open, begun: Calculation) -> Bool {
  begun.work.amount == Name { text: request.amount }
    and @drafts.get(request.draft) is some(draft)
    and identical(begun.work.draft, draft)
    and every fact: Name {
      if begun.knows(fact) {
        @passes_on(request, fact, draft.value) is some(value) and begun.work.was_told(fact, value)
      }
    }
}

// Its interview holds just those answers for later.
spec fn Session.is_source_of(self, request: Open, interview: Interview) -> Bool {
  every fact: Name {
    interview.passed_on(fact) == @passes_on(request, fact, interview.calculation.work.draft.value)
  }
}

// After that, it learns only the fact that it asked for and those that were passed on.
spec fn learns_nothing_else(asking: Interview, next: Calculation) -> Bool {
  every fact: Name {
    if next.knows(fact)
        and not asking.calculation.knows(fact)
        and asking.calculation.question != fact {
      asking.passed_on(fact) is some(value) and next.work.was_told(fact, value)
    }
  }
}

// **No answer is kept outside the quota.** Those that an interview may take over count as part of
// their result, and once that's released, as part of the interview.
spec fn counts_its_answers(
  interview: Interview,
  finished: Map<Int, Finished>,
  last_handle: Int,
) -> Bool {
  Calculation { household, weight, .. } = interview.calculation
  source = interview.source else return interview.weight() == weight
  if finished.get(source.handle) is some(done) {
    done.calculation.household == household and interview.weight() == weight
  } else {
    source.handle <= last_handle and interview.weight() == weight + source.answers.weight
  }
}

// **What was answered isn't asked for again,** unless it's a group whose members don't fit.
spec fn Session.has_to_ask(self, household: Str, fact: Name) -> Bool {
  @waiting.get(household) is some(asking)
    and if asking.passed_on(fact) is some(value) {
      asking.calculation.work.draft.weight * member_count(value) > @room
    }
}

// **A request touches only the household and the handle that its reply names.** So loading a draft
// changes no calculation and no explanation. A release changes only the weight of one that waits.
spec fn Session.leaves_others_alone(self, reply: Reply, before: Session) -> Bool {
  @last_handle >= before.last_handle
    and (every household: Text {
      household_of(reply) == household
        or identical(@waiting.get(household), before.waiting.get(household))
        or (reply is :released(released)
          and before.waiting.get(household) is some(asking)
          and asking.source?.handle == released.handle
          and @waiting.get(household) is some(next)
          and next.differs_only_in_weight(asking))
    })
    and every handle: Int {
      handle_of(reply) == handle or identical(@result_of(handle), before.result_of(handle))
    }
}

spec fn household_of(reply: Reply) -> Text? {
  match reply {
    :ask(ask) => ask.household
    :result(told) => told.household
    :canceled(canceled) => canceled.household
    else => none
  }
}

spec fn handle_of(reply: Reply) -> Int? {
  match reply {
    :result(told) => told.handle
    :released(released) => released.handle
    else => none
  }
}

// Whether the reply is to this request, and about what it named.
spec fn Session.carried_out(self, request: Request, reply: Reply, before: Session) -> Bool {
  match request {
    :load(load) => reply is :loaded(loaded) and loaded.draft == load.draft
    :unload(named) => reply == :unloaded(named)
    :open(open) => household_of(reply) == open.household
      and not before.waiting.has(open.household)
      and @calculation_in(reply) is some(begun)
      and before.begins(open, begun)
      and if begun.question is some(fact) {
        @waiting.get(open.household) is some(interview)
          and before.is_source_of(open, interview)
          and interview.passed_on(fact) is none
      }
    :answer(answer) => household_of(reply) == answer.household
      and reply is :ask(_) | :result(_)
      and before.waiting.get(answer.household) is some(asking)
      and asking.calculation.question == answered_in(answer)
      and @calculation_in(reply) is some(next)
      and learns_nothing_else(asking, next)
      and if next.question is not none {
        @waiting.get(answer.household) is some(interview)
          and identical(interview.source, asking.source)
      }
    :cancel(named) => reply == :canceled(named)
    :explain(explain) => reply is :explanation(told)
      and told.handle == explain.handle
      and told.member == explain.member
      and before.result_of(told.handle) is some(done)
      and if explain.amount is some(amount) {
        told.amount == amount
      } else {
        told.amount == done.work.amount.text
      }
    :release(named) => reply == :released(named)
  }
}

spec fn Session.calculation_in(self, reply: Reply) -> Calculation? {
  match reply {
    :ask(ask) => @calculation_of(ask.household)
    :result(told) => @result_of(told.handle)
    else => none
  }
}

// Whether the interview now waits for the reply's question, or has finished with its result.
spec fn Session.has_kept(self, interview: Interview, reply: Reply, before: Session) -> Bool {
  Calculation { household, work, question, .. } = interview.calculation
  household_of(reply) == household and match reply {
    :ask(ask) => question == asked_in(ask)
      and @waiting.get(household) is some(asking)
      and identical(asking, interview)
      and @room == before.room - interview.weight()
    :result(told) => question is none
      and @result_of(told.handle) is some(done)
      and identical(done, interview.calculation)
      and told.handle > before.last_handle
      and not @waiting.has(household)
      and told.amount == work.amount.text
      and report.tells_outcome(told.outcome, work, work.amount)
    else => false
  }
}

spec fn Session.can_open(self, request: Open) -> Bool {
  not @waiting.has(request.household)
    and @drafts.get(request.draft) is some(draft)
    and draft.amounts.has(request.amount)
    and not draft.group_of.has(request.amount)
    and draft.weight <= @room
    and if request.from is some(handle) { @result_of(handle)?.household == request.household }
}

spec fn Session.may_refuse(self, request: Open, code: protocol.Code) -> Bool {
  not @can_open(request)
    or (code is :over_quota and any begun: Interview { @runs_out_of_room(request, begun) })
}

// Whether the request's calculation needs a group that's passed on, and whose members don't fit.
spec fn Session.runs_out_of_room(self, request: Open, interview: Interview) -> Bool {
  begun = interview.calculation
  @begins(request, begun)
    and @is_source_of(request, interview)
    and begun.question is some(group)
    and interview.passed_on(group) is some(:members(members))
    and begun.weight + begun.work.draft.weight * members.size > @room
}
