# Notes

## Open questions
SPEC.md is a short brief. These are the readings that the owner should confirm.

- **Does an exception need the condition of the rule that it overrides?** Taken as no: it applies whenever its own condition holds.
- **Does priority carry through a chain?** Taken as yes: if A overrides B and B overrides C, then A beats C, even when B doesn't apply.
- **Is it a conflict if both exceptions give the same amount?** Taken as yes, since the draft still doesn't say which one governs. It isn't a conflict if a third rule applies and overrides them.
- **What is an "unknown fact"?** Both one that hasn't been asked for yet, and one that the tool says it doesn't know. The calculation waits for the first, and goes on without the second where it can.
- **Which facts "matter"?** Those that the calculation reaches, going from the strongest rule down and from left to right in a formula. The server does no algebra, so `income - income` asks for `income`.
- **Should an undecided exception's rivals still be asked about?** Taken as yes, since they may show a conflict or a fault, and the explanation gives their status. That can cost a question whose answer can't change the outcome: in README.md's draft with `age` unknown, `is_blind` is asked for, and the result is unknown either way. The alternative is to stop at the first undecided exception, and miss any conflict among the rest.
- **Is a conflict reported if the result doesn't need that amount?** Taken as no. A conflict is found only in an amount that this household's calculation reaches. With `n` unknown, `n + b` stops before `b`. So `n + b > 0 and false` is false, though any known `n` would have shown a conflict in `b`. The alternative is to go on past an unknown, and ask for facts that can't give a value.
- **Should a fault other than a conflict get past an unknown?** Taken as no, since the unknown may be its guard. With `has_kids` unknown and `kids` 0, `has_kids and cost / kids > 5` is unknown, and the division by zero shows only in the explanation. The same goes for `no_rule` and `too_large`.

## What must always hold
1. When two exceptions apply and neither takes priority, I get a conflict that names both, and never an amount. That goes for every amount that my calculation reaches, and if several conflict, I get one of them.
2. A fact that I don't know is never treated as zero, or as false.
3. I'm never asked for the same fact twice in one calculation, nor for one that only an overridden rule or an untaken branch needs.
4. Amounts are exact. Nothing is rounded unless a rule says so.
5. A household that's waiting for a fact holds up no other, and its facts never reach another's result.
6. A result's explanation shows what was really used, even if I've changed the draft since.

## Other rules
- An outcome names one unknown fact, even if several were met. The explanation shows them all.
- A circle of amounts is refused even if no household could go all the way around it.
- A conflict's rules are in alphabetical order. The order of rules in a draft never gives priority.
- If several rules could be a rule's `by`, it names just one. One that applies comes before one that's undecided.
- A request that repeats a member, or has one that its type doesn't, is a `bad_request`.
- Handles count up from 1 on each connection, and are never used again.
- A blank line isn't JSON, so it closes the connection.
- A draft's line, and so its comment, ends at LF, CR LF, CR, U+2028 or U+2029.
- A request ends with its line break. If the tool stops sending before that, the request gets no reply.
- A draft that starts with a byte-order mark is refused.
