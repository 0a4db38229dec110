// These tests run the real main on a simulated network and clock.
import server/scenarios { checkpoint, send_sigterm, write_bytes }

with scenarios

fn with_server(scenario: fn()) {
  scenarios.run(main, settings: ["--listen", "127.0.0.1:8090"], scenario)
}

// Sends a line on the named connection, which stays open, and returns the reply.
fn send(connection: Str, request: Str) -> Text {
  write_bytes(connection, "{request}\n", 1s).bytes().utf8_lossy().trim_end()
}

const load_empty = `{"type":"load","draft":"d","text":""}`
const loaded = `{"type":"loaded","draft":"d"}`

test "a refused request leaves the connection open" {
  with_server(() => {
    expect send("a", `{"type":"load","draft":"d","text":"\nfact"}`)
      == `{"type":"error","code":"bad_draft","message":"expected a name, but found the end","line":2}`
    expect send("a", `{"type":"dance"}`).contains(`"code":"bad_request"`)
    expect send("a", load_empty) == loaded
  })
}

test "a line that isn't JSON closes the connection, and the lines after it aren't run" {
  with_server(() => {
    reply = write_bytes("a", "HELLO\n{load_empty}\n", 1s)
    expect reply.bytes().utf8_lossy().lines() is [only] and only.contains(`"code":"not_json"`)
    expect reply.is_closed()
  })
}

test "a shutdown doesn't wait for an idle client" {
  with_server(() => {
    expect send("a", load_empty) == loaded
    since = checkpoint()
    send_sigterm()
    expect since.exit_codes() == [0]
    expect checkpoint().at - since.at < 1000
  })
}
