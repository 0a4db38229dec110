# Notes

## What must always hold
1. When two exceptions apply and neither takes priority, I get a conflict that names both, and never an amount. That goes for every amount that my calculation reaches, and if several conflict, I get one of them.
2. A fact that I don't know, the household's or a member's, is never treated as zero or as false. An unknown group is never treated as empty.
3. In one calculation I'm never asked twice for a group, a household's fact, or the same fact of the same member. Nor am I asked for one that only an overridden rule or an untaken branch needs.
4. Amounts are exact. Nothing is rounded unless a rule says so.
5. A household that's waiting for a fact holds up no other, and its facts never reach another's result.
6. A result's explanation shows what was really used, even if I've changed the draft since.
7. I get the amounts and conflicts that I'd get by copying the rules for each member: nobody is left out, counted twice or given another's facts.
8. Going on from a result, I get the outcome and the explanations that I'd get by opening afresh and describing the same household, and I'm asked nothing that a fresh calculation wouldn't ask me.
9. Every draft, calculation and answer that a connection keeps counts toward its quota, and gives its weight back when it goes.
10. A refused request changes nothing.

## Other rules
### Reading a draft
- A draft's line, and so its comment, ends at LF, CR LF, CR, a form feed, a vertical tab, U+0085, U+2028 or U+2029.
- A draft that starts with a byte-order mark is refused.
- A draft's refusal mentions the 200 digits only for a well-formed number that's too long.
- A circle of amounts is refused even if no household could go all the way around it. It's reported at the line of a rule that's part of it.

### Exceptions and conflicts
- An exception doesn't need the condition of the rule that it overrides to hold.
- Two exceptions conflict even if they give the same amount. A conflict's rules are in alphabetical order.
- An undecided exception's rivals are still asked about, since they may show a conflict or a fault. That can cost a question whose answer only changes the explanation.

### Unknowns and faults
- Only a conflict that the calculation reaches gets past an unknown, since the unknown may be the guard of any other fault. With `has_kids` unknown and `kids` 0, `has_kids and cost / kids > 5` is unknown, and the division by zero shows only in the explanation, as a `no_rule` or a `too_large` would.
- An outcome names one unknown fact, even if several were met. The explanation shows them all.
- A `sum` that outgrows the limit partway is `too_large` at the line of the word `sum`, with no `member`, even if later members would bring it back.

### Lists of members
- A member's name may be one of a draft's reserved words, so a child can be `max`. It has at most 100 characters, and `Ada` and `ada` are two members.
- A malformed list is `bad_value`, even if it's also too long for the quota. The message names the first name at fault, and says that it's repeated or what form a name must have. If an item that isn't a string comes first, it just asks for a list of names.

### Going on from a result
- Only answers are taken over. If a revised draft turns an amount into a fact, that fact is asked for.
- If a revised draft renames a group, its members' facts are asked for again.
- All of a released result's answers weigh, even those that the waiting calculation has already taken over or will never use.

### Explanations
- If several rules could be a rule's `by`, it names just one. One that applies comes before one that's undecided.
- A total over an unknown group has an empty list of `members`, and its outcome is the unknown.
- In a `count`, a member's outcome is the condition's, true or false, and not the 1 or 0 that it adds.
- If two groups each have a member of the name given to `explain`, a household's amount has `steps` for both.

### Requests and replies
- A request ends with its line break. If the tool stops sending before that, the request gets no reply.
- A request that repeats a JSON field, or has one that its type doesn't, is a `bad_request`.
- A `member` of `null` in a request is the same as none.
- A `not_json` names no household, even if its line would but for a `NaN`. The string `"NaN"` is JSON, and is a `bad_value`.
- An `open` with several faults gets the first of `already_open`, `no_such_draft`, `no_such_amount`, `no_such_handle`, `other_household` and `over_quota`.
- Handles count up from 1 on each connection, and are never used again.
