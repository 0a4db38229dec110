# Tax Rules That Ask

This server lets the rule writers at a tax office try draft tax rules on made-up households. A draft is made of formulas, brackets and exceptions to other rules.

The writer's own program, which this page calls the tool, connects over TCP, loads a draft, and asks for an amount, such as one household's tax. The server works backward from that amount, and asks the tool for each fact only when it needs it. While one household waits for an answer, the others on the connection keep moving. Each result has a handle, which the tool can use to see which rules applied and why, or to try a revised draft without answering the same questions again.

To build the server and start it, run:

    stet build
    tmp/main --listen 127.0.0.1:9000

There's no sign-in, and nothing is saved. Drafts, calculations and handles belong to their connection, and end with it.

## Try it
### One household, by hand
Each request and each reply is one line of JSON. Connect with `nc 127.0.0.1 9000` or any other TCP client, and send the lines that are marked `>`, without that mark. The server's replies are marked `<`.

First load a draft, and ask for ann's tax. The server needs two facts.

```
> {"type":"load","draft":"v1","text":"fact income: number fact age: number rule flat: tax = 20% * income rule child: tax = 0 when age < 18 overrides flat"}
< {"type":"loaded","draft":"v1"}
> {"type":"open","household":"ann","draft":"v1","amount":"tax"}
< {"type":"ask","household":"ann","fact":"age","kind":"number"}
> {"type":"answer","household":"ann","fact":"age","value":40}
< {"type":"ask","household":"ann","fact":"income","kind":"number"}
> {"type":"answer","household":"ann","fact":"income","value":50000}
< {"type":"result","household":"ann","amount":"tax","outcome":{"kind":"value","value":"10000"},"handle":1}
```

Now load a revised draft, and go on `from` that result's handle. The server takes over ann's income, and asks only for the new fact.

```
> {"type":"load","draft":"v2","text":"fact income: number fact rent: number rule flat: tax = 20% * (income - rent)"}
< {"type":"loaded","draft":"v2"}
> {"type":"open","household":"ann","draft":"v2","amount":"tax","from":1}
< {"type":"ask","household":"ann","fact":"rent","kind":"number"}
> {"type":"answer","household":"ann","fact":"rent","value":12000}
< {"type":"result","household":"ann","amount":"tax","outcome":{"kind":"value","value":"7600"},"handle":2}
```

### Several households, from a program
Save this draft as income.tax:

```
fact income: number
fact age: number
fact is_blind: boolean
fact is_diplomat: boolean

rule schedule: tax = round(brackets(taxable, 10% above 0, 25% above 20_000), 0.01, half_up)
rule immunity: tax = 0 when is_diplomat overrides schedule

rule deduction: taxable = max(0, income - allowance)

# Nothing says which wins for a blind senior, so that's a conflict.
rule standard: allowance = 12_000
rule senior: allowance = 15_000 when age >= 65 overrides standard
rule blind: allowance = 16_000 when is_blind overrides standard
```

Then run this in Python, while the server is running:

```python
import json, socket

households = {
    "ann": {"is_diplomat": False, "income": "41234.57", "age": 40, "is_blind": False},
    "bo": {"is_diplomat": False, "income": 30000, "age": 70, "is_blind": True},
    "cy": {"is_diplomat": True},
    "di": {"is_diplomat": False},
}
server = socket.create_connection(("127.0.0.1", 9000))

def send(**request):
    server.sendall(json.dumps(request).encode() + b"\n")

send(type="load", draft="v1", text=open("income.tax").read())
for name in households:
    send(type="open", household=name, draft="v1", amount="tax")

for line in server.makefile():
    reply = json.loads(line)
    name = reply.get("household")
    if reply["type"] == "ask":
        send(type="answer", household=name, fact=reply["fact"], value=households[name].get(reply["fact"]))
    elif reply["type"] == "result":
        print(name, reply["outcome"])
        if name == "bo":
            send(type="explain", handle=reply["handle"], amount="allowance")
    elif reply["type"] == "explanation":
        print([(rule["rule"], rule["status"]) for rule in reply["rules"]])
        break
    elif reply["type"] == "error":
        raise SystemExit(reply)
```

It prints:

```
cy {'kind': 'value', 'value': '0'}
di {'kind': 'unknown', 'fact': 'income'}
ann {'kind': 'value', 'value': '4308.64'}
bo {'kind': 'conflict', 'amount': 'allowance', 'rules': ['blind', 'senior']}
[('senior', 'conflicts'), ('blind', 'conflicts'), ('standard', 'overridden')]
```

cy is a diplomat, and so was asked nothing else. The tool didn't know di's income and answered `null`, so di's tax is unknown. Two exceptions apply to bo, and the last line shows which.

## Drafts
A draft has facts and rules, in any order. Line breaks don't matter, and `#` starts a comment.

    fact GROUP: group
    fact NAME [of GROUP]: number
    fact NAME [of GROUP]: boolean
    rule NAME: AMOUNT [of GROUP] = FORMULA [when CONDITION] [overrides RULE, RULE…]

A name is a letter followed by letters, digits and `_`. An amount is a number or a boolean, as its rules make it. A draft is refused if it uses an undefined name, mixes numbers with booleans, or has a circle of amounts or of overrides.

| In a formula | |
|-|-|
| `12_500`, `0.35`, `7.5%`, `true`, `false`, a fact, an amount | Numbers are exact fractions, so `100 / 3 * 3` is 100. |
| `-a`; `*` `/`; `+` `-`; `<` `<=` `>` `>=` `==` `!=`; `not`; `and`; `or` | From the tightest to the loosest, and from the left within a level. Parentheses group, and only numbers are compared. |
| `if c then a else b`, `min(a, b)`, `max(a, b)` | An `else` reaches as far to the right as it can. |
| `brackets(base, 10% above 0, 25% above 20_000)` | Each rate applies to the part of the base between its threshold and the next. Rates and thresholds are plain numbers, and thresholds rise. |
| `round(a, 0.01, half_up)` | Rounds to a multiple of the step. `up` and `down` are away from and toward zero, and the other modes are `ceiling`, `floor`, `half_up`, `half_down` and `half_even`. |

**Which rule governs.** A rule outranks those that it overrides, and all that they outrank. Its condition is examined only once every rule that outranks it has been found not to apply. Then, among an amount's examined rules:
1. If two or more apply, the outcome is a conflict that names them all.
2. Otherwise, if a condition has no value, the amount has that condition's problem. A conflict is reported first, then any other fault in the draft, and then an unknown fact.
3. Otherwise the one that applies governs, and only its formula is worked out. If none applies, the outcome is `no_rule`.

**Which facts are asked for.** The server asks for the facts that it reaches, from the strongest rule down. It does no algebra, so `income - income` asks for `income`. A formula is worked out from left to right. It skips the untaken branch of an `if`, and the right side of `false and`, `true or` and `0 *`. It stops at the first operand that has no value, and has that operand's problem. The exception is an unknown on the left of `and` or `or`, since `unknown and false` is false, and `unknown or true` is true. A conflict on the right is passed on, and anything else there leaves the unknown.

### Rules for each member
```
fact children: group
fact age of children: number

rule nothing: credit of children = 0
rule young: credit of children = 2_000 when age < 17 overrides nothing
rule added: credits = sum(children, credit)
```

A draft may have several groups. Each member has its own value of its group's facts and amounts, and which rule governs is decided for each member separately. A member's rule may use that member's facts and amounts, and the household's.

A household's rule reaches the members through a total. Its second operand is worked out for each member, and may use what a member's rule may. A total behaves just like its operator written out over the members in their order, including what's skipped and how unknowns and conflicts pass.

| Total | Written out | With no members |
|-|-|-|
| `sum(GROUP, FORMULA)` | `a + b + …` | 0 |
| `count(GROUP, CONDITION)` | `(if a then 1 else 0) + …` | 0 |
| `any(GROUP, CONDITION)` | `a or b or …` | false |
| `all(GROUP, CONDITION)` | `a and b and …` | true |

A draft is refused if it has:
- a member's fact or amount outside its group's rules and totals;
- a total inside another total or a member's rule;
- a group that's used as a value or is `of` a group, or anything else used as a group;
- an amount whose rules disagree about its group;
- a circle through a total.

`group`, `of`, `sum`, `count`, `any` and `all` can also be names.

## Protocol
Each message is one line of JSON, whose `type` says what it is. Every request gets exactly one reply, in order, and a tool needn't wait for one before it sends the next. The server calls back by replying with `ask`.

| Request | Reply |
|-|-|
| `load` {draft, text} | `loaded` {draft}. It replaces a draft of that name, for later calculations only. |
| `open` {household, draft, amount, from?} | `ask` {household, fact, member?, kind}, or `result` {household, amount, outcome, handle}. A member's amount is `no_such_amount`. |
| `answer` {household, fact, member?, value} | The next `ask`, or the `result`. After a result, the household's name is free again. |
| `cancel` {household} | `canceled` {household} |
| `explain` {handle, amount?, member?} | `explanation` {handle, amount, member?, outcome, rules}, for the requested amount or any that it needed |
| `release` {handle} | `released` {handle} |
| `unload` {draft} | `unloaded` {draft} |

An answer's value is `true`, `false`, a number without an exponent, a string such as `"-12.50"` or `"1/3"`, or `null` if the fact is unknown. Numbers in replies are strings: a decimal where one is exact, and otherwise a fraction.

A group is asked for when one of its totals is first reached, as a fact of kind `group`. Its value is a list of distinct names, each formed like a name in a draft, or `null`. The same name in two groups means two unrelated members. An `ask` for a member's fact has `member`, and the `answer` has to repeat it. A wrong, missing or unwanted `member` is `not_asked`.

An `open` may go on **`from`** the handle of the same household's earlier result, whatever that one's draft, amount and outcome. When it reaches a fact or a group that was answered for that result, it takes the answer over instead of asking.
- A result passes on just the answers that it used, whether it asked for them or took them over.
- A fact is asked for again if it was answered with `null`, or if the new draft gives it another kind or group.
- Once the `open` is accepted, the earlier result may be released.
- A `from` that names no kept result is `no_such_handle`, and `null` is the same as none.
- A `from` that names another household's result is `other_household`, and the message says whose it is. A household is known only by its exact name. So `Ann` isn't `ann`, and if you use `ann` again for a different family, the server takes them for the same household.

An **outcome**'s `kind` is `value` {value}, `unknown` {fact}, `conflict` {amount, rules}, `no_rule` {amount}, `division_by_zero` {line} or `too_large` {line}. It also has `member` if its fact or amount is a member's. The last two have it if they arise in a member's rule or a total's second operand.

An **explanation** lists each of the amount's rules as {rule, line, status, by?, when?, formula}, with exceptions first.

| Status | The rule |
|-|-|
| `governs` | applies, and gives the amount |
| `conflicts` | applies, and so does another |
| `may_govern` | applies, but a rival is undecided |
| `condition_false` | doesn't apply |
| `undecided` | has a condition with no value |
| `overridden` | wasn't examined, because the rule in `by` applies |
| `blocked` | wasn't examined, because the rule in `by` is undecided |

`when` and `formula` are {text, steps, outcome?}, with no steps or outcome if they weren't needed. A step is {name, outcome} for a fact or an amount, or else {operation, outcome}, as in `"round(4308.6425, 0.01, half_up)"`. There `?` is an operand with no value, and `_` is one that wasn't needed. Brackets also have `shares`, each {from, to, rate, value}. Inside `when` and `formula`, a conflict names only its amount, which you can explain in turn.

A total is one step, whose operation reads like `"sum(children)"`. It has `members`, with {member, outcome} for each member that it reached, in order. With a `member`, `explain` gives that member's rules for a member's amount, and for a household's amount it adds `steps` to that member's entries. It's `not_reached` if that amount, or the totals in its rules, never reached the member, or if a member's amount is requested without one. So if `tax` only uses `credits`, which is a `sum`, then `tax` with a member is `not_reached`.

Any request may get an **`error`** {household?, code, message, line?}, and then it has changed nothing. The codes are `not_json`, `bad_request`, `bad_draft`, `no_such_draft`, `no_such_amount`, `already_open`, `not_open`, `not_asked`, `bad_value`, `no_such_handle`, `other_household`, `not_reached` and `over_quota`. The connection closes after two others, `too_long` and `full`. It also closes after `not_json` if none of its requests has been accepted yet. A blank line isn't JSON, and nor is `NaN` or `Infinity`, so send `null` for a missing number.

## What may surprise you
- **An unknown can skip an amount that would conflict or have no rule.** With `n` unknown, `n > limit` stops before it reaches `limit`. So if `k` is false, an exception `when n > limit and k` doesn't apply, and you get the general rule's value, though any known `n` would have shown the fault in `limit`. Try a draft with its facts known too.
- **A sum of unlike ratios can be `too_large`,** because its exact denominator keeps growing. `sum(g, 1 / n)`, where the members' `n` are 30001, 30002 and so on, is `too_large` at the 60th member. Rounding the sum doesn't help, but rounding inside it does.
- **A result that an unknown cut short passes on few answers.** If you go on from a full result, and a `null` for a new fact ends the calculation early, the new result passes on only what it had used by then. Keep the full result's handle, and go on from that one.
- **A group that was answered can be asked for again.** That happens when an answer leads to a group whose members don't fit in the quota, and the `ask` doesn't say why. The same list is then `over_quota` until you make room. Whichever members you list, their facts are still taken over, by name.
- **A refused `load` leaves the old draft in use.** Later results under that name come from the old draft, and don't say so. Check for `loaded` before you trust them.

## Limits
- A line has at most 1 MiB, and a tool may send 16 MiB before it reads a reply. A connection closes after an hour of silence, of a line that's unfinished, or of replies that can't be sent.
- A draft has at most 50,000 words, numbers and signs, nested 200 deep, counting the innermost name or number. Its names have 100 characters, and the name of a draft or a household has 200 bytes.
- A number's numerator and denominator have at most 200 digits each. A longer result is `too_large`, and is never rounded to fit.

### The quota
The server limits how much one connection may keep. Each draft and each calculation has a **weight**, which is a rough measure of its memory, and a connection's weights may add up to 2,000,000. That's its **quota**, and it's enough for over 18,000 households with income.tax. A request that would exceed it is `over_quota`. To make room, release a result, cancel a household or unload a draft.

| What | Weighs | Until |
|-|-|-|
| A draft | 10, plus its count of words, numbers and signs, plus 1 for each 100 bytes | it's unloaded or replaced |
| A calculation | as much as its draft | it's canceled, or its result is released |
| Each member of each group | as much as the draft again, from when its group is listed or taken over | its calculation is canceled or released |
| A released result's answers, while a calculation that goes on from it is waiting | 4 for each answer that it passes on, a group's included, plus 4 for each member listed | that calculation has its result or is canceled |

- A list of members that doesn't fit is `over_quota`, and its question stays open. No other answer is refused for room, and nor is a `release`.
- A group is taken over when it's reached. If an `open` reaches members that don't fit, it's `over_quota`. If an `answer` leads to them, it's accepted, and their group is asked for.
- A released result's answers weigh on top of the members that are taken over, so they can leave a group without room.

### Memory
A connection may use 2 GiB. If the server runs out of memory, it drops connections. These figures were measured by hand.

| What | Takes about |
|-|-|
| A full quota, at worst | 750 MB |
| A quota that's filled with the longest answers of released results | 350 MB |
| Writing the largest explanation without totals, which is about 70 MB long | 230 MB more |
| Writing an explanation of 229 MB. With totals, the largest is about 250 MB long | 740 MB more |

## What's proved, and what's tested
What's proved is checked by the compiler for every draft and household. What's tested is tried on examples and on random cases. In short, these things are proved:
- If the calculation finds that two rules apply to one amount, and neither takes priority, the result is a conflict.
- An unknown fact is never taken as zero or false, and an unknown group is never taken as empty.
- One calculation never asks for a fact twice, nor for the sake of an overridden rule or an untaken branch.
- Any number that's worked out is exact, unless a rule rounds it.
- A household's facts never reach the result of a household with another name.
- The status that an explanation gives each rule is true.
- A refused request changes nothing, and a connection stays within its quota.

Reading your drafts and requests is only tested, and so is writing the replies, including their numbers. So are an explanation's steps, that `from` gives the same outcome as opening afresh, and that every request gets a reply.

To run the proofs and the tests, use `stet prove --thorough` and `stet test --thorough --scripts`.

### Proved, in full
The proofs start once a draft and a request have been read, and end before the reply is written. They cover each request that gets a reply, with or without `from`, and members' amounts as well as the household's.

- **Conflicts.** Priority comes from `overrides`, and from nothing else. If two rules apply for an amount that's reached, and no rule that outranks them applies or is undecided, that amount is a conflict. So is the result, though it may name another amount's. A conflict in a result or an explanation's `outcome` is always a real one, and names just the rules that apply. Only a rule that governs gives an amount its value.
- **Unknowns.** An answer is kept as it was read, and an unknown is never taken as zero or false. A formula has a value only if what's known settles it. Unknowns and faults pass through a formula as "Which facts are asked for" says, and a condition with no value is never taken as false.
- **Totals.** A total has a value only if its group is known. A `sum` or a `count` that has a value is exact, and takes in each listed member once. `any` and `all` give what `or` and `and` would over the members. Unknowns and faults pass as if the total were written out, and it stops at the member who settles it. A formula that's worked out for a member reads only that member's facts and amounts, and the household's.
- **Questions.** A calculation never asks twice for a group, a household's fact, or the same fact of the same member. It asks only for facts that the requested amount needs, and never for the sake of an overridden rule or an untaken branch. An answer is only accepted for the fact and member that were asked about.
- **Going on from a result.** A fact is only taken over if that result knew it, with the same kind and group, and it keeps its value. Such a fact is never asked for, even once that result is released. The exception is a group that's reached after an `answer`, and whose members don't fit in the quota.
- **Exact amounts.** Any value that an operator, a comparison, `min`, `max` or `if` gives is exact. `round` gives the multiple that its mode calls for, and `brackets` gives the sum of each rate on its own slice.
- **Households stay apart.** A request changes no calculation but the one that its reply names, though a `release` adds weight to one that waits on its result. A household's facts never reach another's result: a calculation learns only its own answers and those of the result in its `from`, and an `open` is only accepted if that result has the same household's name. A calculation keeps the draft that it began with. A valid `open` or `answer` is refused only as `over_quota`, whatever other households are waiting for.
- **Explanations.** An explanation comes from its handle's calculation, which stays the same until it's released. It lists each of the amount's rules, and each status and `by` is true of that rule. Its `when` and `formula` have that rule's text, and the outcome that was found.
- **Refusals and the quota.** A request that gets an `error` has changed nothing. A connection's drafts and calculations never weigh more than its quota, and each gives its weight back when it goes. Each member adds its draft's weight, whether it's listed or taken over. A released result's answers add theirs for just as long as a calculation waits on it, and a kept result's `release` is never refused. A valid `answer` is `over_quota` exactly when it lists members that don't fit, and a valid `open` only when its draft or the members from its `from` don't.

Nothing is proved about memory.

### Checked as it runs
Two things are checked because they come from a library's unproved code: that reducing a fraction leaves no remainder, on each operation, and that each rule is sorted after its exceptions, on each `load`. It's also checked, on each `release`, that the result's answers fit in the room that it leaves.

### Only tested
- That a request never panics, and always ends.
- Reading drafts, requests and numbers, and refusing bad ones. That includes precedence, kinds, circles, which names are a member's, misused groups, that members' names are well formed and distinct, rising thresholds, what a draft weighs, and reading `null` as unknown.
- Which numbers are `too_large`. The proofs allow that outcome in place of any number.
- That a `no_rule`, `division_by_zero` or `too_large` in one rule's condition is reported before an unknown in another's.
- That a whole draft gives what its rules would if they were copied for each member.
- That `from` gives the outcome and explanations of opening afresh, and asks nothing more. Also that it takes over only the facts that it reaches, and so weighs and passes on no others.
- An explanation's steps, shares and members, and when a member is `not_reached`.
- Writing replies. That includes every number in an outcome, that fractions are in lowest terms, the `kind` in an `ask`, and the order of a conflict's rules.
- That valid requests other than `open`, `answer` and `release` are accepted, which code an invalid one gets, and that a draft stays under its name until it's replaced or unloaded.
- Connections: the order of replies, the limits on a line and on a pause, when `not_json` closes one, and that one connection can't see or change another's work.

## The code
The program is in src/. To follow a request, start at `Session.carry_out`, and to see how an amount is found, start at `Work`.

| Modules | What they do |
|-|-|
| main, talk | Listen, and read and write each connection's lines. |
| protocol, answer_value, refusals | Define the messages, read an answer's value, and word the errors. |
| session | Carries out one connection's requests, and keeps its quota. |
| lexer, parser, checker, draft | Turn text into a checked draft. |
| going_on | Passes a result's answers on, takes them over, and says what they weigh. |
| calculation | Holds one household's next question and its weight. |
| work, findings | Search backward from an amount, and keep what's been found. |
| formula, priority, brackets, number | Work out one term, one member's step in a total, or which rule governs. |
| report | Decides what can be explained, and explains it. |

Four files are only for proofs. meaning says what formulas and rules mean, soundness says that a calculation's findings follow from that, totals says what a total's value means for all of its members, and promises says what holds of each reply.

### The tests
A test writes a request with test/requests.stet, and reads its reply with src/tool.tests, as in `tool.send(open("tax")).question() == "income"`. A module's tests are beside it, and main.tests covers whole connections. The other .tests files in src/ are these.

| Files | What they hold |
|-|-|
| members, quota | The cases on those two subjects, which span several modules. |
| against_model | Compares outcomes, questions and whole explanations with a plain model's, and going on from a result with opening afresh. |
| copies | Compares random drafts with their rules copied for each member. |
| unknowns | Checks that a value that's given despite an unknown fact doesn't depend on that fact. |
| ledger | Compares replies, refusals and the room with a plain ledger's, on random requests. |
| model, ratios | The plain model, and its own arithmetic. |
| examples, samples, households | Shared drafts, random drafts, and random households with a way to run them. |

The spec functions, the model, the ledger and the copier are written apart from the code that they check, and have to stay so. test/run.stet runs the largest inputs through the built server.
