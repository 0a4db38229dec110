# Notes

## Open questions
SPEC.md is a short brief. These are the readings that the owner should confirm.

- **Does an exception need the condition of the rule that it overrides?** Taken as no: it applies whenever its own condition holds.
- **Does priority carry through a chain?** Taken as yes: if A overrides B and B overrides C, then A beats C, even when B doesn't apply.
- **Is it a conflict if both exceptions give the same amount?** Taken as yes, since the draft still doesn't say which one governs. It isn't a conflict if a third rule applies and overrides them.
- **What is an "unknown fact"?** Both one that hasn't been asked for yet, and one that the tool says it doesn't know. The calculation waits for the first, and goes on without the second where it can.
- **Which facts "matter"?** Those that the calculation reaches, going from the strongest rule down and from left to right in a formula. The server does no algebra, so `income - income` asks for `income`.

## What must always hold
1. When two exceptions apply and neither takes priority, I get a conflict that names both, and never an amount.
2. A fact that I don't know is never treated as zero, or as false.
3. I'm never asked for the same fact twice in one calculation, nor for one that only an overridden rule or an untaken branch needs.
4. Amounts are exact. Nothing is rounded unless a rule says so.
5. A household that's waiting for a fact holds up no other, and its facts never reach another's result.
6. A result's explanation shows what was really used, even if I've changed the draft since.
