# Notes

## What must always hold
1. When two exceptions apply and neither takes priority, I get a conflict that names both, and never an amount. That goes for every amount that my calculation reaches, and if several conflict, I get one of them.
2. A fact that I don't know, the household's or a member's, is never treated as zero or as false. An unknown group is never treated as empty.
3. In one calculation I'm never asked twice for a group, a household's fact, or the same fact of the same member. Nor am I asked for one that only an overridden rule or an untaken branch needs.
4. Amounts are exact. Nothing is rounded unless a rule says so.
5. A household that's waiting for a fact holds up no other, and its facts never reach another's result.
6. A result's explanation shows what was really used, even if I've changed the draft since.
7. I get the amounts and conflicts that I'd get by copying the rules for each member: nobody is left out, counted twice or given another's facts.
8. Going on from a result, I get the outcome and the explanations that I'd get by opening afresh and describing the same household.
9. Going on from a result, I'm asked nothing that a fresh calculation wouldn't ask me.
10. Every draft, calculation and answer that a connection keeps counts toward its quota, and gives its weight back when it goes.
11. A refused request changes nothing.

## Other rules
- An exception applies whenever its own condition holds. It doesn't need the condition of the rule that it overrides.
- Priority carries through a chain. If A overrides B and B overrides C, then A beats C, even when B doesn't apply.
- Two exceptions conflict even if they give the same amount, unless a third rule applies and overrides them.
- A calculation waits for a fact that it hasn't been told yet. It goes on where it can without one that the tool says it doesn't know.
- The facts that matter are those that the calculation reaches, from the strongest rule down and from left to right. The server does no algebra, so `income - income` asks for `income`.
- An undecided exception's rivals are still asked about, since they may show a conflict or a fault. That can cost a question whose answer only changes the explanation.
- A conflict is found only in an amount that the calculation reaches. With `n` unknown, `n + b` stops before `b`, so `n + b > 0 and false` is false even if `b` would conflict.
- No fault but a conflict gets past an unknown, which may be its guard. With `has_kids` unknown and `kids` 0, `has_kids and cost / kids > 5` is unknown, and the division by zero shows only in the explanation. The same goes for `no_rule` and `too_large`.
- A `sum` that outgrows the limit partway is `too_large` at the line of the word `sum`, with no `member`, even if later members would bring it back.
- A total over an unknown group has an empty list of `members`, and its outcome is the unknown.
- If two groups each have a member of the name given to `explain`, a household's amount has `steps` for both.
- A list of members that's both malformed and too long for the quota is `bad_value`.
- A refused list's message names the first name at fault, and says that it's repeated or what form a name must have. If an item that isn't a string comes first, it just asks for a list of names.
- A draft's refusal mentions the 200 digits only for a well-formed number that's too long.
- A member's name may be one of a draft's reserved words, so a child can be `max`. It has a name's form and its limit of 100 characters, and `Ada` and `ada` are two members.
- In the explanation of a `count`, a member's outcome is the condition's, true or false, and not the 1 or 0 that it adds.
- When an amount is explained with a `member`, its totals are those written in its own rules. So if `tax` only uses `credits`, which is a `sum`, then `tax` with a member is `not_reached`.
- `from` may name any of the household's kept results, whatever its outcome.
- A group that doesn't fit when an `answer` leads to it is asked for, as it would be afresh. Its members' facts are still taken over, by name.
- A fact isn't the same one if a revised draft changes its kind or its group, so it's asked for. That includes the facts of a group that's renamed.
- All of a released result's answers weigh, even those that the waiting calculation has already taken over or will never use.
- Only answers are taken over. If a revised draft turns an amount into a fact, that fact is asked for.
- An `open` with several faults gets the first of `already_open`, `no_such_draft`, `no_such_amount`, `no_such_handle`, `other_household` and `over_quota`.
- A `member` of `null` in a request is the same as none.
- An outcome names one unknown fact, even if several were met. The explanation shows them all.
- A circle of amounts is refused even if no household could go all the way around it. It's reported at the line of a rule that's part of it.
- A conflict's rules are in alphabetical order. The order of rules in a draft never gives priority.
- If several rules could be a rule's `by`, it names just one. One that applies comes before one that's undecided.
- A request that repeats a JSON field, or has one that its type doesn't, is a `bad_request`.
- Handles count up from 1 on each connection, and are never used again.
- A `not_json` names no household, even if its line would but for a `NaN`. The string `"NaN"` is JSON, and is a `bad_value`.
- A draft's line, and so its comment, ends at LF, CR LF, CR, a form feed, a vertical tab, U+0085, U+2028 or U+2029.
- A request ends with its line break. If the tool stops sending before that, the request gets no reply.
- A draft that starts with a byte-order mark is refused.
