# Tax Rules That Ask

A TCP server that evaluates draft tax rules with exceptions. A tool loads a draft and opens a calculation for each made-up household. The server works backward from the requested amount, and asks for each fact when it needs it. Many households can be waiting on one connection, and each result has a handle for exploring which rules applied and why.

    stet build
    tmp/main --listen 127.0.0.1:9000

There's no sign-in, and nothing is saved. Drafts, calculations and handles belong to their connection, and end with it.

## Try it
Save this draft as income.tax:

```
fact income: number
fact age: number
fact is_blind: boolean
fact is_diplomat: boolean

rule schedule: tax = round(brackets(taxable, 10% above 0, 25% above 20_000), 0.01, half_up)
rule immunity: tax = 0 when is_diplomat overrides schedule

rule deduction: taxable = max(0, income - allowance)

# Nothing says which wins for a blind senior, so that's a conflict.
rule standard: allowance = 12_000
rule senior: allowance = 15_000 when age >= 65 overrides standard
rule blind: allowance = 16_000 when is_blind overrides standard
```

Then run this in Python, while the server is running:

```python
import json, socket

households = {
    "ann": {"is_diplomat": False, "income": "41234.57", "age": 40, "is_blind": False},
    "bo": {"is_diplomat": False, "income": 30000, "age": 70, "is_blind": True},
    "cy": {"is_diplomat": True},
    "di": {"is_diplomat": False},
}
server = socket.create_connection(("127.0.0.1", 9000))

def send(**request):
    server.sendall(json.dumps(request).encode() + b"\n")

send(type="load", draft="v1", text=open("income.tax").read())
for name in households:
    send(type="open", household=name, draft="v1", amount="tax")

for line in server.makefile():
    reply = json.loads(line)
    name = reply.get("household")
    if reply["type"] == "ask":
        send(type="answer", household=name, fact=reply["fact"], value=households[name].get(reply["fact"]))
    elif reply["type"] == "result":
        print(name, reply["outcome"])
        if name == "bo":
            send(type="explain", handle=reply["handle"], amount="allowance")
    elif reply["type"] == "explanation":
        print([(rule["rule"], rule["status"]) for rule in reply["rules"]])
        break
    elif reply["type"] == "error":
        raise SystemExit(reply)
```

It prints:

```
cy {'kind': 'value', 'value': '0'}
di {'kind': 'unknown', 'fact': 'income'}
ann {'kind': 'value', 'value': '4308.64'}
bo {'kind': 'conflict', 'amount': 'allowance', 'rules': ['blind', 'senior']}
[('senior', 'conflicts'), ('blind', 'conflicts'), ('standard', 'overridden')]
```

## Drafts
A draft has facts and rules, in any order. Line breaks don't matter, and `#` starts a comment.

    fact NAME: number
    fact NAME: boolean
    rule NAME: AMOUNT = FORMULA [when CONDITION] [overrides RULE, RULE…]

A name is a letter followed by letters, digits and `_`. An amount is a number or a boolean, as its rules make it. A draft is refused if it uses an undefined name, mixes numbers with booleans, or has a circle of amounts or of overrides.

| In a formula | |
|-|-|
| `12_500`, `0.35`, `7.5%`, `true`, `false`, a fact, an amount | Numbers are exact fractions, so `100 / 3 * 3` is 100. |
| `-a`; `*` `/`; `+` `-`; `<` `<=` `>` `>=` `==` `!=`; `not`; `and`; `or` | From the tightest to the loosest, and from the left within a level. Parentheses group, and only numbers are compared. |
| `if c then a else b`, `min(a, b)`, `max(a, b)` | An `else` reaches as far to the right as it can. |
| `brackets(base, 10% above 0, 25% above 20_000)` | Each rate applies to the part of the base between its threshold and the next. Rates and thresholds are plain numbers, and thresholds rise. |
| `round(a, 0.01, half_up)` | Rounds to a multiple of the step. `up` and `down` are away from and toward zero, and the other modes are `ceiling`, `floor`, `half_up`, `half_down` and `half_even`. |

**Which rule governs.** A rule outranks those that it overrides, and all that they outrank. Its condition is examined only once every rule that outranks it has been found not to apply. Then, among an amount's examined rules:
1. If two or more apply, the outcome is a conflict that names them all.
2. Otherwise, if a condition has no value, the amount has that condition's problem. A fault in the draft is reported before an unknown fact.
3. Otherwise the one that applies governs, and only its formula is worked out. If none applies, the outcome is `no_rule`.

**Which facts are asked for.** A formula is worked out from left to right. It skips the untaken branch of an `if`, and the right side of `false and`, `true or` and `0 *`. It stops at the first operand that has no value, and has that operand's problem. The exception is an unknown on the left of `and` or `or`, since `unknown and false` is false, and `unknown or true` is true.

## Protocol
Each message is one line of JSON, whose `type` says what it is. Every request gets exactly one reply, in order, and a tool needn't wait for one before it sends the next. The server calls back by replying with `ask`.

| Request | Reply |
|-|-|
| `load` {draft, text} | `loaded` {draft}. It replaces a draft of that name, for later calculations only. |
| `open` {household, draft, amount} | `ask` {household, fact, kind}, or `result` {household, amount, outcome, handle} |
| `answer` {household, fact, value} | The next `ask`, or the `result`. After a result, the household's name is free again. |
| `cancel` {household} | `canceled` {household} |
| `explain` {handle, amount?} | `explanation` {handle, amount, outcome, rules}, for the requested amount or any that it needed |
| `release` {handle} | `released` {handle} |
| `unload` {draft} | `unloaded` {draft} |

An answer's value is `true`, `false`, a number without an exponent, a string such as `"-12.50"` or `"1/3"`, or `null` if the fact is unknown. Numbers in replies are strings: a decimal where one is exact, and otherwise a fraction.

An **outcome**'s `kind` is `value` {value}, `unknown` {fact}, `conflict` {amount, rules}, `no_rule` {amount}, `division_by_zero` {line} or `too_large` {line}.

An **explanation** lists each of the amount's rules as {rule, line, status, by?, when?, formula}, with exceptions first.

| Status | The rule |
|-|-|
| `governs` | applies, and gives the amount |
| `conflicts` | applies, and so does another |
| `may_govern` | applies, but a rival is undecided |
| `condition_false` | doesn't apply |
| `undecided` | has a condition with no value |
| `overridden` | wasn't examined, because the rule in `by` applies |
| `blocked` | wasn't examined, because the rule in `by` is undecided |

`when` and `formula` are {text, steps, outcome?}, with no steps or outcome if they weren't needed. A step is {name, outcome} for a fact or an amount, or else {operation, outcome}, as in `"round(4308.6425, 0.01, half_up)"`. There `?` is an operand with no value, and `_` is one that wasn't needed. Brackets also have `shares`, each {from, to, rate, value}. Inside `when` and `formula`, a conflict names only its amount, which you can explain in turn.

Any request may get an **`error`** {household?, code, message, line?}, and then it has changed nothing. The codes are `bad_request`, `bad_draft`, `no_such_draft`, `no_such_amount`, `already_open`, `not_open`, `not_asked`, `bad_value`, `no_such_handle`, `not_reached` and `over_quota`. The connection closes after three others: `not_json`, `too_long` and `full`.

## Limits
- A line has at most 1 MiB, and a tool may send 16 MiB before it reads a reply. A connection closes after an hour of silence.
- A draft has at most 50,000 words, numbers and signs, nested 200 deep. Its names have 100 characters, and the name of a draft or a household has 200 bytes.
- A number's numerator and denominator have at most 200 digits each. A longer result is `too_large`, and is never rounded to fit.
- A draft weighs 10, plus its count of words, numbers and signs, plus 1 for each 100 bytes. Each calculation weighs as much as its draft, until it's canceled or released. A connection may keep 2,000,000, which is over 18,000 households for the draft above, and at worst about 750 MB. If the server runs out of memory, it drops connections.

## What's proved, and what's tested
Proved:
- A calculation never asks for the same fact twice. It keeps each answer as it was given, and an unknown as an unknown.
- A step of a formula has a value only if the operands that it rests on have values, so nothing stands in for an unknown. A condition with no value is never taken as false.
- A rule's condition is examined only if every rule that outranks it was found not to apply. If two examined rules apply, the decision is a conflict, and a rule governs exactly when it's the only one that applies and none is undecided. Turning `overrides` into that ranking, carrying the decision through to the result, and listing a conflict's names are only tested.
- Adding, subtracting, multiplying and dividing two numbers is exact, and `round` gives the multiple that its mode calls for. This rests on a common divisor really dividing, which is checked on every call. That each sign in a formula does the right operation is only tested.
- Brackets cut the base into slices that meet end to end, each with its own bracket's rate. Adding up their tax is only tested.

The rest is only tested, including reading drafts and numbers, explanations, quotas, and that households and connections stay apart. src/model.tests compares outcomes and questions with a plain model on random drafts, and test/run.stet runs the largest inputs through the built server.

## The code
In src/, lexer, parser and checker turn text into a draft. calculation works backward through one, using formula for each term and priority for each amount, and report explains what it found. session carries out one connection's requests, and talk reads and writes its lines.
