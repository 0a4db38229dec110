// Runs the built server over real sockets, with the largest inputs that it allows.
// Its path is in PROGRAM, and a free port is in PORT.
import big
import exec
import json
import net
import settings
import tasks
import server/listener

const max_reply_size = 1 << 30

fn main() {
  program = Env.get("PROGRAM") else panic("PROGRAM isn't set")
  port = settings.port("PORT") else panic("PORT isn't set")
  command = exec.any_program(program, ["--listen", "127.0.0.1:{port}"])
  :started(server) = exec.start(command, exec.Start { output: :pipe, error: :inherit })
    else panic("the server didn't start")
  if Exec.stream(server, :output)?.next() is none { panic("the server didn't start") }

  with_connection(port, many_households)
  with_connection(port, heaviest_draft)
  with_connection(port, largest_group)
  with_connection(port, most_taken_over)
  with_connection(port, most_totals)
  with_connection(port, deepest_formula)
  with_connection(port, longest_line)
  _ = tasks.map_index(
    20,
    i => with_connection(port, connection => one_household(edit connection, i)),
  )

  if exec.stop(server, :term, 10s) is not :exited(0) { panic("the server didn't stop cleanly") }
}

fn one_household(edit connection: listener.Connection, n: Int) {
  connection.send(load("fact n: number rule r: x = 2 * n") + open(0) + answer(0, "{n}"))
  for part in ["loaded", "ask", "\"value\":\"{2 * n}\""] { expect_reply(edit connection, part) }
}

// The households all wait at once, and no reply is read until every request has been sent.
fn many_households(edit connection: listener.Connection) {
  count = 80_000
  var requests = load("fact n: number rule r: x = 2 * n")
  for i in 0..count { requests.add(open(i)) }
  for i in reverse 0..count { requests.add(answer(i, "{i}")) }

  connection.send(requests)
  expect_reply(edit connection, "loaded")
  for i in 0..count {
    expect_reply(edit connection, "\"household\":\"{i}\",\"fact\"")
  }

  for i in reverse 0..count { expect_reply(edit connection, "\"value\":\"{2 * i}\"") }
}

// Fills the quota with the longest formula and the longest numbers, and then explains one result.
fn heaviest_draft(edit connection: listener.Connection) {
  connection.send(load("fact n: number rule r: x = n{"+n".repeat(24_995)}"))
  expect_reply(edit connection, "loaded")
  longest = "{"7".repeat(195)}/{big.Integer.from_int(2).pow(664)}"
  for i in 0..38 {
    connection.send(open(i) + answer(i, longest))
    for part in ["ask", `"kind":"value"`] { expect_reply(edit connection, part) }
  }

  connection.send(open(38) + `{"type":"explain","handle":1}` + "\n")
  for part in ["over_quota", `"status":"governs"`] { expect_reply(edit connection, part) }
}

// The draft weighs 31, so these members fill the quota. Each is asked for a fact.
fn largest_group(edit connection: listener.Connection) {
  count = 64_514
  connection.send(load("fact g: group fact n of g: number rule r: x = sum(g, n)") + open(0))
  var requests = members(count + 1) + members(count)
  for i in 0..count { requests.add(answer(0, "{i}", member(i))) }

  connection.send(requests)
  for part in ["loaded", `"kind":"group"`, "over_quota"] { expect_reply(edit connection, part) }

  for i in 0..count { expect_reply(edit connection, "\"member\":\"{member(i)}\"") }

  expect_reply(edit connection, "\"value\":\"{count * (count - 1) / 2}\"")
}

// The drafts weigh 31 and 37. The household takes over a released result's answers, and that fills
// the quota.
fn most_taken_over(edit connection: listener.Connection) {
  count = 44_442
  draft = "fact g: group fact n of g: number rule r: x = sum(g, n)"
  var requests = load(draft) + open(0) + members(count)
  for i in 0..count { requests.add(answer(0, "{i}", member(i))) }

  requests.add(load("fact m: number " + draft.replace("sum", "m + sum")))
  requests.add(open(0, from: 1) + `{"type":"release","handle":1}` + "\n")
  connection.send(requests + `{"type":"answer","household":"0","fact":"m","value":1}` + "\n")
  expect_reply(edit connection, "loaded")
  for _ in 0..=count { expect_reply(edit connection, "ask") }
  for part in [`"handle":1`, "loaded", `"fact":"m"`, "released"] {
    expect_reply(edit connection, part)
  }

  expect_reply(edit connection, "\"value\":\"{1 + count * (count - 1) / 2}\"")
}

// The largest explanation: each total lists each member, with the longest name and number.
fn most_totals(edit connection: listener.Connection) {
  count = 558
  connection.send(load("fact g: group fact n: number rule r: x = 0{"+sum(g,n)".repeat(500)}"))
  longest = "{"7".repeat(194)}/{big.Integer.from_int(2).pow(664)}"
  connection.send(open(0) + members(count, 100) + answer(0, longest))
  for part in ["loaded", "ask", "ask", `"kind":"value"`] { expect_reply(edit connection, part) }

  request = json.object().put("type", "explain").put("handle", 1)
  connection.send(request.put("member", member(count - 1, 100)).finish() + "\n")
  expect_reply(edit connection, `"steps":[{"name":"n"`)
}

// Each level has an operator of each tightness, which takes the most stack.
fn deepest_formula(edit connection: listener.Connection) {
  opening = "if false or true and 1 < 2 + 3 * ".repeat(199)
  connection.send(load("rule r: x = {opening}1{" then 7 else 0".repeat(199)}") + open(0))
  for part in ["loaded", `"value":"7"`] { expect_reply(edit connection, part) }
}

fn longest_line(edit connection: listener.Connection) {
  spare = (1 << 20) - load("").trim_end().size
  connection.send(load("#".repeat(spare)) + load("#".repeat(spare + 1)))
  for part in ["loaded", "too_long"] { expect_reply(edit connection, part) }
}

fn load(text: Str) -> Text {
  json.object().put("type", "load").put("draft", "d").put("text", text).finish() + "\n"
}

fn open(household: Int, from: Int? = none) -> Text {
  request = json.object().put("type", "open").put("household", "{household}")
  request.put("draft", "d").put("amount", "x").put("from", from).finish() + "\n"
}

fn answer(household: Int, value: Str, whose: Text? = none) -> Text {
  request = json.object().put("type", "answer").put("household", "{household}")
  request.put("fact", "n").put("member", whose).put("value", value).finish() + "\n"
}

fn member(i: Int, size: Size = 0) -> Text { "m{i}".pad_end(size, '_') }

fn members(count: Size, name_size: Size = 0) -> Text {
  request = json.object().put("type", "answer").put("household", "0").put("fact", "g")
  request.put("value", List.filled_by(count, i => member(i, name_size))).finish() + "\n"
}

fn with_connection(port: net.Port, talk: fn(edit listener.Connection) fails listener.EndReason) {
  socket = net.connect("127.0.0.1", port)
  var connection = listener.wrap_outgoing(socket.id(), 60s)
  talk(edit connection)
}

fn expect_reply(edit connection: listener.Connection, part: Str) {
  reply = connection.read_line(max_reply_size).utf8_lossy()
  if not reply.contains(part) { panic("expected {part} in {reply.first_bytes(500)}") }
}
