# Reviews

## 2027-01-07, at 28e9c56
One bug, in memory use. I found no wrong amount, question or explanation.

The cases below use this draft, loaded as `v1`:

    fact children: group
    fact income: number
    fact age of children: number
    rule nothing: credit of children = 0
    rule young: credit of children = 2_000 when age < 17 overrides nothing
    rule added: credits = sum(children, credit)
    rule due: tax = max(0, 20% * income - credits)

### Bug: one connection can hold far more than its 2 GiB, and another is dropped for it
**Input.** Open `credits` with 10,000 children, `c0` to `c9999`, all aged 5. That's handle 1. Then repeat this round, which takes about 0.1 s:
1. Open `credits` from 1, which gives a new handle at once.
2. Open `tax` from the new handle, under a new household's name, and leave it waiting for `income`.
3. Release the new handle.

**Right answer.** README.md says that these answers are kept outside the quota, but also that "A connection may use 2 GiB". So this connection should be refused or ended at about that size, and shouldn't cost others their work.

**What happened.** Every request was accepted, and the server grew by 2.8 MB a round. It passed 2 GiB near round 700, and held 8.5 GB at round 3,000, where I stopped.

With `STET_MEMORY=4G`, I stopped after 900 rounds, at 2.6 GB, and left the connection open. A second connection then loaded `fact n: number rule r: x = n+n+…` with 24,996 `n`s, and ran the 38 households of `heaviest_draft` in test/run.stet. After 21 results, at under 300 MB of its own, it was reset with no error reply, and lost its draft and handles. The first connection carried on. Without the rounds, all 38 finish.

### For the owner to decide
README.md or NOTES.md allows each of these, but they could hurt a user.
- **A group that was answered can be asked for again.** Open `credits` with 15,000 children, open `tax` from it, and answer `income`. The server asks for `children` without saying why, and the same list is then `over_quota` until the first result is released. This is NOTES.md's first open question, and the bug above bears on its second.
- **A wrong handle silently gives another household's amount.** Opening `credits` for `bob` from another household's result gives that household's amount at once, under bob's name.
- **One unknown can cost all of the earlier answers.** Add `fact exempt: boolean` and `rule free: tax = 0 when exempt overrides due`, open `tax` from a full result, and answer `null` for `exempt`. Going on from that new result asks for `income` again, since it used none of the old answers. The ticket asks for this, but a tool that keeps only its latest handle loses them.
- **An unknown can hide a conflict behind an amount.** With `n` unknown and `b` in conflict, an exception `when n + b > 0 and false` doesn't apply, and the general rule's amount is given. Any value of `n` would give the conflict.
- **A sum of ordinary ratios can be `too_large`.** `round(sum(g, 1 / n), 0.01, half_up)`, with `n` of 30001, 30002 and so on, fails at the 60th member.
- **A comment runs on past a form feed, a vertical tab or U+0085.** A rule after one of those on the comment's line is silently left out, though some editors show it on a line of its own.

### Tried, with nothing found
- The ticket's seven cases.
- 361,000 calculations against a separate model in Python, comparing each question and outcome, and 474,000 whole explanations. The random drafts had two groups with namesakes, unknowns, and facts that changed kind or group. Five households took turns, amid reloads, releases, cancels and chains of `from`.
- 30,000 random drafts, 25,000 of them with circles. Each circle was reported at a rule that's part of one.
- About 120 odd handles, numbers, lists of members, drafts and JSON lines.
- A chain, a circle and a conflict of 8,300 rules each, 4,100 rules that override one another, and 12,400 brackets. Each took about 0.1 s or less.
- Eight ways to fill the quota without `from`, which took at most 710 MB. Writing a 230 MB explanation took 720 MB more, a little over README.md's 600 MB. A chain of 2,000 results with 10,000 members, each released in turn, stayed at 65 MB.
- 100,000 requests followed by a half-close or by junk, which lost no reply, and a second connection during a 7 s calculation, which was answered at once.

## 2027-01-08, at 27eb380
No new bug. The code is the same as in the review above, and its memory bug is still there: 900 rounds held 2.6 GB, with nothing refused. Closing that connection gave all of it back.

### For the owner to decide
README.md or NOTES.md allows each of these, but they could hurt a user.
- **One `NaN` loses every household on the connection.** Python's `json.dumps` writes `NaN` for `float("nan")`, which is how many tables mark a missing number, and README.md's example passes its values straight to it. That answer gets `not_json`, and the connection closes with all of its drafts, waiting households and handles. An unsuitable value that's valid JSON only costs its own request.
- **An unknown can hide a missing rule behind an amount,** as it can a conflict. In the draft below, with `k` false, an `n` of `null` gives the value "100". An `n` of 1 gives `no_rule` for `limit`, as any other number would.

      fact n: number
      fact k: boolean
      rule a: limit = 5 when false
      rule g: x = 100
      rule e: x = 0 when n > limit and k overrides g

- **After a refused revision, results come from the old draft, and don't say so.** Load `fact income: number rule r: x = 20% * income`, and open `x` with an income of 50000. Load it again with the typo `25 %`, which is `bad_draft`, and open from the first result. The value is the old "10000". A tool that sends its requests without waiting has only the earlier `error` to warn it.

### Tried, with nothing found
- 100,000 random formulas against Python's own precedence, fractions and decimal rounding, comparing the text of each value. They had all seven modes, negative numbers and brackets. Also 100,000 sums, quotients and roundings of answers of up to 200 digits, including which are `too_large`.
- 739,000 damaged drafts, with households run and explained on the 31,000 that loaded, and 222,000 damaged request lines. Each got a reply, and `not_json` agreed with Python's reader.
- README.md's example, line numbers under each of the five line breaks, eight kinds of nesting at and past the limit, and first requests that resemble HTTP.
- 16 MiB of requests before any read, and junk or an overlong line behind 3,000 unread replies. No reply was lost. Real pauses of eight minutes lost nothing either: before a first request, between requests, inside a line, and with replies unread.
- 753 connections at once, after which the next got `full`. A newcomer beside 12 busy connections was answered at once. The server stopped 3.5 s after a SIGTERM under that load, and restarted on the same port.
- Leaks: 120 connections closed or reset with large results, and 1,500 rounds of load, open, unload, explain and release on one connection. Memory stayed at 50 MB or less.
- Fourteen ways to fill most or all of the quota, including a replaced draft for each result. They took at most 700 MB before any explanation. Writing a 216 MB explanation took 715 MB more, much as in the review above.
- 8,000 facts, 3,500 exceptions, 4,400 groups, 4,000 levels of shared amounts, and 20,000 members' shares of a total. Each took under 2 s, and going on from it gave the same outcome.
