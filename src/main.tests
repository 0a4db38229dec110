// These tests run the real main on a simulated network and clock.
import random
import tasks
import server/scenarios { checkpoint, close, send_sigterm, wait, write_bytes }
import /test/requests { answer, explain, load, open, unload, with_field }
import ./examples { v1 }
import ./tool { Reply, loaded, value_of }

with scenarios

fn with_server(scenario: fn()) {
  scenarios.run(main, settings: ["--listen", "127.0.0.1:8090"], scenario)
}

// Sends a line on the named connection, which stays open, and returns the reply.
fn send(connection: Str, request: Str) -> Reply {
  only_reply(write_bytes(connection, "{request}\n", 1s).bytes())
}

fn replies_in(received: [u8]) -> List<Reply> {
  received.utf8_lossy().lines().map(line => Reply(line))
}

fn only_reply(received: [u8]) -> Reply {
  replies = replies_in(received)
  expect replies.size == 1
  replies[0]
}

const double = "fact n: number rule r: x = 2 * n"

test "a household that waits for a fact holds up no other" {
  with_server(() => {
    expect send("a", load(double)).line == loaded
    expect send("a", open("x", "slow")).line
      == `{"type":"ask","household":"slow","fact":"n","kind":"number"}`
    quick = write_bytes("a", "{open("x", "quick")}\n{answer("n", "4", "quick")}\n", 1s)
    expect replies_in(quick.bytes()) is [_, second] and second.outcome() == value_of("8")
    wait(50m)
    expect send("a", answer("n", "5", "slow")).outcome() == value_of("10")
  })
}

test "connections that use the same names at once share nothing" {
  with_server(() => {
    results = simulate(only: [], () => tasks.map_index(3, i => {
      for request in [load(double), open("x")] { _ = send("tool-{i}", request) }

      send("tool-{i}", answer("n", "{i}"))
    }))

    for i, result in results {
      expect result.outcome() == value_of("{2 * i}") and result.handle() == 1
    }

    close("tool-0")
    expect send("tool-0", explain(1)).code() == "no_such_handle"
    expect send("tool-0", open("x")).code() == "no_such_draft"
  })
}

test "a refused request leaves the connection open" {
  with_server(() => {
    expect send("a", load("\nfact")).line
      == `{"type":"error","code":"bad_draft","message":"expected a name, but found the end","line":2}`
    expect send("a", `{"type":"dance"}`).code() == "bad_request"
    expect send("a", load("")).line == loaded
  })
}

test "one household's refused answer costs another nothing" {
  with_server(() => {
    for request in [load(double), open("x"), open("x", "bo")] { _ = send("a", request) }

    expect send("a", answer("n", "true")).code() == "bad_value"
    expect send("a", answer("m", "1")).code() == "not_asked"
    expect send("a", answer("n", "1", "cy")).code() == "not_open"
    expect send("a", answer("n", "4", "bo")).outcome() == value_of("8")
  })
}

test "a request that repeats a field is refused, and costs no household anything" {
  with_server(() => {
    for request in [load(double), open("x")] { _ = send("a", request) }

    for request in [
      with_field(answer("n", "1"), "value", "2"),
      with_field(answer("n", "1"), "type", `"answer"`),
      answer("n", `{"a":1,"a":2}`),
    ] {
      refusal = send("a", request)
      expect refusal.code() == "bad_request" and refusal.at("household").text() == "ann"
    }

    expect send("a", answer("n", "4")).outcome() == value_of("8")
  })
}

test "one NaN loses no draft, household or handle" {
  with_server(() => {
    for request in [
      load(v1),
      open("tax"),
      open("tax", "bo"),
      answer("income", "50000"),
      answer("children", `["ada","ben"]`),
      answer("age.ada", "5"),
    ] {
      _ = send("a", request)
    }

    anns = send("a", answer("age.ben", "17"))
    expect anns.outcome() == value_of("8000") and anns.handle() == 1

    for value in ["NaN", "Infinity"] {
      expect is_not_json(send("a", answer("income", value, "bo")))
    }

    expect is_not_json(send("a", ""))
    expect send("a", answer("income", `"NaN"`, "bo")).code() == "bad_value"
    _ = send("a", answer("income", "90000", "bo"))
    bos = send("a", answer("children", "[]", "bo"))
    expect bos.outcome() == value_of("18000") and bos.handle() == 2
    explanation = send("a", explain(1))
    expect explanation.at("amount").text() == "tax" and explanation.outcome() == value_of("8000")

    received = write_bytes("b", "hello\n", 1s)
    expect is_not_json(only_reply(received.bytes())) and received.is_closed()
  })
}

// It names no household, even if the line was meant to.
fn is_not_json(reply: Reply) -> Bool { reply.line.starts_with(`{"type":"error","code":"not_json"`) }

test "a first line that isn't JSON closes the connection, and the lines after it aren't run" {
  with_server(() => {
    received = write_bytes("a", "HELLO\n{load("")}\n", 1s)
    expect is_not_json(only_reply(received.bytes())) and received.is_closed()
  })
}

// Cuts the request short, or adds something that JSON doesn't allow.
fn spoiled(edit rng: random.Rng, request: Str) -> List<u8> {
  at = rng.below(request.size)
  match rng.below(5) {
    0 => concat([" ".repeat(rng.below(2))])
    1 => concat([request[..at]])
    2 => concat([request[..at], [[u8(0), 0x80, 0xff][rng.below(3)]], request[at..]])
    3 => concat([request, request[at..]])
    else => concat([request.replace("}", `,"n":` + ["NaN}", "-Infinity}", "None}"][rng.below(3)])])
  }
}

test "what isn't JSON closes a connection until a request is accepted, and then does nothing" (
  seed: u64,
) {
  requests: List<Text> = [
    load(double),
    open("x"),
    answer("n", "4"),
    explain(1),
    unload(),
    `{"type":"dance"}`,
  ]
  with_server(() => {
    var rng = random.new(seed), has_accepted = false
    for _ in 0..20 {
      request = requests[rng.below(requests.size)]
      refused = write_bytes("noisy", concat([spoiled(edit rng, request), "\n"]), 1s)
      expect is_not_json(only_reply(refused.bytes()))
      expect refused.is_closed() == not has_accepted

      reply = send("clean", request)
      expect send("noisy", request).line == reply.line
      if reply.code() is none { has_accepted = true }
    }
  })
}

test "a tool has an hour, wherever it pauses" {
  count = each(1, 5_000)  // The larger batch's replies fill the socket.
  batch = "{load("")}\n".repeat(count)
  sent = each(0, 1, batch.size - 1, batch.size)
  with_server(() => {
    _ = write_bytes("a", batch[..sent], 0s)
    wait(59m)
    replies = write_bytes("a", batch[sent..], 1s)
    expect replies.bytes().utf8_lossy().count(loaded) == count and not replies.is_closed()

    _ = write_bytes("a", batch[..sent], 0s)
    wait(65m)
    expect write_bytes("a", "", 1s).is_closed()
  })
}

test "a shutdown gives a client that isn't reading only a few seconds" {
  with_server(() => {
    _ = write_bytes("a", "{load("")}\n".repeat(5_000), 0s)
    wait(1s)
    since = checkpoint()
    send_sigterm()
    expect since.exit_codes() == [0]
    expect checkpoint().at - since.at < 5000
  })
}

test "a shutdown doesn't wait for an idle client" {
  with_server(() => {
    expect send("a", load("")).line == loaded
    since = checkpoint()
    send_sigterm()
    expect since.exit_codes() == [0]
    expect checkpoint().at - since.at < 1000
  })
}
