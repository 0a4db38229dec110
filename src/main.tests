// These tests run the real main on a simulated network and clock.
import json
import random
import tasks
import server/scenarios { checkpoint, close, send_sigterm, wait, write_bytes }
import ./examples

with scenarios

fn with_server(scenario: fn()) {
  scenarios.run(main, settings: ["--listen", "127.0.0.1:8090"], scenario)
}

// Sends a line on the named connection, which stays open, and returns the reply.
fn send(connection: Str, request: Str) -> Text {
  write_bytes(connection, "{request}\n", 1s).bytes().utf8_lossy().trim_end()
}

const load_empty = `{"type":"load","draft":"d","text":""}`
const loaded = `{"type":"loaded","draft":"d"}`

const load_double = `{"type":"load","draft":"d","text":"fact n: number rule r: x = 2 * n"}`

fn open(household: Str) -> Text {
  `{"type":"open","household":"#","draft":"d","amount":"x"}`.replace("#", household)
}

fn answer(household: Str, n: Int) -> Text {
  `{"type":"answer","household":"#","fact":"n","value":`.replace("#", household) + "{n}}"
}

test "a household that waits for a fact holds up no other" {
  with_server(() => {
    expect send("a", load_double) == loaded
    expect send("a", open("slow")) == `{"type":"ask","household":"slow","fact":"n","kind":"number"}`
    expect send("a", "{open("quick")}\n{answer("quick", 4)}").contains(`"value":"8"`)
    wait(50m)
    expect send("a", answer("slow", 5)).contains(`"value":"10"`)
  })
}

test "connections that use the same names at once share nothing" {
  with_server(() => {
    results = simulate(only: [], () => tasks.map_index(3, i => {
      for request in [copy load_double, open("ann")] { _ = send("tool-{i}", request) }

      send("tool-{i}", answer("ann", i))
    }))

    for i, result in results {
      expect result.ends_with("\"value\":\"{2 * i}\"},\"handle\":1}")
    }

    close("tool-0")
    expect send("tool-0", `{"type":"explain","handle":1}`).contains(`"code":"no_such_handle"`)
    expect send("tool-0", open("ann")).contains(`"code":"no_such_draft"`)
  })
}

test "a refused request leaves the connection open" {
  with_server(() => {
    expect send("a", `{"type":"load","draft":"d","text":"\nfact"}`)
      == `{"type":"error","code":"bad_draft","message":"expected a name, but found the end","line":2}`
    expect send("a", `{"type":"dance"}`).contains(`"code":"bad_request"`)
    expect send("a", load_empty) == loaded
  })
}

test "one household's refused answer costs another nothing" {
  with_server(() => {
    for request in [copy load_double, open("ann"), open("bo")] { _ = send("a", request) }

    expect send("a", answer("ann", 1).replace(":1}", ":true}")).contains(`"code":"bad_value"`)
    expect send("a", answer("ann", 1).replace(`"n"`, `"m"`)).contains(`"code":"not_asked"`)
    expect send("a", answer("cy", 1)).contains(`"code":"not_open"`)
    expect send("a", answer("bo", 4)).contains(`"value":"8"`)
  })
}

test "a request that repeats a member is refused, and costs no household anything" {
  with_server(() => {
    for request in [copy load_double, open("ann")] { _ = send("a", request) }

    for ending in [`:1,"value":2}`, `:1,"type":"answer"}`, `:{"a":1,"a":2}}`] {
      expect send("a", answer("ann", 1).replace(":1}", ending))
        .contains(`"household":"ann","code":"bad_request"`)
    }

    expect send("a", answer("ann", 4)).contains(`"value":"8"`)
  })
}

test "one NaN loses no draft, household or handle" {
  with_server(() => {
    _ = send("a", load_empty.replace(`""`, json.quote(examples.v1)))
    for household in ["ann", "bo"] { _ = send("a", open(household).replace(`"x"`, `"tax"`)) }

    _ = tell("ann", "income", "50000")
    _ = tell("ann", "children", `["ada","ben"]`)
    _ = tell("ann", "age", `5,"member":"ada"`)
    expect tell("ann", "age", `17,"member":"ben"`).ends_with(`"value":"8000"},"handle":1}`)

    for value in ["NaN", "Infinity"] { expect is_not_json(tell("bo", "income", value)) }

    expect is_not_json(send("a", ""))
    expect tell("bo", "income", `"NaN"`).contains(`"code":"bad_value"`)
    _ = tell("bo", "income", "90000")
    expect tell("bo", "children", "[]").ends_with(`"value":"18000"},"handle":2}`)
    expect send("a", `{"type":"explain","handle":1}`)
      .contains(`"amount":"tax","outcome":{"kind":"value","value":"8000"}`)

    reply = write_bytes("b", "hello\n", 1s)
    expect is_not_json(reply.bytes().utf8_lossy()) and reply.is_closed()
  })
}

fn tell(household: Str, fact: Str, value: Str) -> Text {
  names = `"household":"` + household + `","fact":"` + fact
  send("a", `{"type":"answer",` + names + `","value":` + value + "}")
}

fn is_not_json(reply: Str) -> Bool { reply.starts_with(`{"type":"error","code":"not_json"`) }

test "a first line that isn't JSON closes the connection, and the lines after it aren't run" {
  with_server(() => {
    reply = write_bytes("a", "HELLO\n{load_empty}\n", 1s)
    expect reply.bytes().utf8_lossy().lines() is [only] and only.contains(`"code":"not_json"`)
    expect reply.is_closed()
  })
}

// Cuts the request short, or adds something that JSON doesn't allow.
fn spoiled(edit rng: random.Rng, request: Str) -> List<u8> {
  at = rng.below(request.size)
  match rng.below(5) {
    0 => concat([" ".repeat(rng.below(2))])
    1 => concat([request[..at]])
    2 => concat([request[..at], [[u8(0), 0x80, 0xff][rng.below(3)]], request[at..]])
    3 => concat([request, request[at..]])
    else => concat([request.replace("}", `,"n":` + ["NaN}", "-Infinity}", "None}"][rng.below(3)])])
  }
}

test "what isn't JSON closes a connection until a request is accepted, and then does nothing" (
  seed: u64,
) {
  requests: List<Text> = [
    load_double,
    open("ann"),
    answer("ann", 4),
    `{"type":"explain","handle":1}`,
    `{"type":"unload","draft":"d"}`,
    `{"type":"dance"}`,
  ]
  with_server(() => {
    var rng = random.new(seed), has_accepted = false
    for _ in 0..20 {
      request = requests[rng.below(requests.size)]
      refused = write_bytes("noisy", concat([spoiled(edit rng, request), "\n"]), 1s)
      expect refused.bytes().utf8_lossy().lines() is [only] and is_not_json(only)
      expect refused.is_closed() == not has_accepted

      reply = send("clean", request)
      expect send("noisy", request) == reply
      if not reply.starts_with(`{"type":"error"`) { has_accepted = true }
    }
  })
}

test "a tool that pauses before it reads its replies loses nothing" {
  with_server(() => {
    _ = write_bytes("a", "{load_empty}\n".repeat(5_000), 0s)
    wait(5m)
    expect write_bytes("a", "", 1s).bytes().utf8_lossy().count(loaded) == 5_000
  })
}

test "a tool has an hour, wherever it pauses" {
  count = each(1, 5_000)  // The larger batch's replies fill the socket.
  batch = "{load_empty}\n".repeat(count)
  sent = each(0, 1, batch.size - 1, batch.size)
  with_server(() => {
    _ = write_bytes("a", batch[..sent], 0s)
    wait(59m)
    replies = write_bytes("a", batch[sent..], 1s)
    expect replies.bytes().utf8_lossy().count(loaded) == count and not replies.is_closed()

    _ = write_bytes("a", batch[..sent], 0s)
    wait(65m)
    expect write_bytes("a", "", 1s).is_closed()
  })
}

test "a shutdown gives a client that isn't reading only a few seconds" {
  with_server(() => {
    _ = write_bytes("a", "{load_empty}\n".repeat(5_000), 0s)
    wait(1s)
    since = checkpoint()
    send_sigterm()
    expect since.exit_codes() == [0]
    expect checkpoint().at - since.at < 5000
  })
}

test "a shutdown doesn't wait for an idle client" {
  with_server(() => {
    expect send("a", load_empty) == loaded
    since = checkpoint()
    send_sigterm()
    expect since.exit_codes() == [0]
    expect checkpoint().at - since.at < 1000
  })
}
