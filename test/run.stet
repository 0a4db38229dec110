// Runs the built server over real sockets, with the largest inputs that it allows, and with a
// socket that's half closed. Its path is in PROGRAM, and a free port is in PORT.
import big
import exec
import json
import net
import settings
import tasks
import server/listener
import ./requests { answer, explain, load, open, release, unload }

const max_reply_size = 1 << 30

fn main() {
  program = Env.get("PROGRAM") else panic("PROGRAM isn't set")
  port = settings.port("PORT") else panic("PORT isn't set")
  command = exec.any_program(program, ["--listen", "127.0.0.1:{port}"])
  :started(server) = exec.start(command, exec.Start { output: :pipe, error: :inherit })
    else panic("the server didn't start")
  if Exec.stream(server, :output)?.next() is none { panic("the server didn't start") }

  with_connection(port, many_households)
  with_connection(port, heaviest_draft)
  with_connection(port, largest_group)
  with_connection(port, most_taken_over)
  with_connection(port, most_totals)
  with_connection(port, deepest_formula)
  with_connection(port, longest_line)
  with_connection(port, unfinished_line)
  _ = tasks.map_index(
    20,
    i => with_connection(port, connection => one_household(edit connection, i)),
  )

  if exec.stop(server, :term, 10s) is not :exited(0) { panic("the server didn't stop cleanly") }
}

fn one_household(edit connection: listener.Connection, n: Int) {
  send(edit connection, [load("fact n: number rule r: x = 2 * n"), open("x"), answer("n", "{n}")])
  for part in ["loaded", "ask", "\"value\":\"{2 * n}\""] { expect_reply(edit connection, part) }
}

// The households all wait at once, and no reply is read until every request has been sent.
fn many_households(edit connection: listener.Connection) {
  count = 80_000
  var batch: List<Text> = [load("fact n: number rule r: x = 2 * n")]
  for i in 0..count { batch.push(open("x", "{i}")) }
  for i in reverse 0..count { batch.push(answer("n", json.quote("{i}"), "{i}")) }

  send(edit connection, batch)
  expect_reply(edit connection, "loaded")
  for i in 0..count {
    expect_reply(edit connection, "\"household\":\"{i}\",\"fact\"")
  }

  for i in reverse 0..count { expect_reply(edit connection, "\"value\":\"{2 * i}\"") }
}

// Fills the quota with the longest formula and the longest numbers, and then explains one result.
fn heaviest_draft(edit connection: listener.Connection) {
  send(edit connection, [load("fact n: number rule r: x = n{"+n".repeat(24_995)}")])
  expect_reply(edit connection, "loaded")
  longest = json.quote("{"7".repeat(195)}/{big.Integer.from_int(2).pow(664)}")
  for i in 0..38 {
    send(edit connection, [open("x", "{i}"), answer("n", longest, "{i}")])
    for part in ["ask", `"kind":"value"`] { expect_reply(edit connection, part) }
  }

  send(edit connection, [open("x"), explain(1)])
  for part in ["over_quota", `"status":"governs"`] { expect_reply(edit connection, part) }
}

// The draft weighs 31, so these members fill the quota. Each is asked for a fact.
fn largest_group(edit connection: listener.Connection) {
  count = 64_514
  send(edit connection, [
    load("fact g: group fact n of g: number rule r: x = sum(g, n)"),
    open("x"),
  ])
  send(edit connection, [members(count + 1), members(count)])
  send(edit connection, members_facts(count))
  for part in ["loaded", `"kind":"group"`, "over_quota"] { expect_reply(edit connection, part) }

  for i in 0..count { expect_reply(edit connection, "\"member\":\"{member(i)}\"") }

  expect_reply(edit connection, "\"value\":\"{count * (count - 1) / 2}\"")
}

// The drafts weigh 31 and 37. The household takes over a released result's answers, and that fills
// the quota.
fn most_taken_over(edit connection: listener.Connection) {
  count = 44_442
  draft = "fact g: group fact n of g: number rule r: x = sum(g, n)"
  send(edit connection, [load(draft), open("x"), members(count)])
  send(edit connection, members_facts(count))
  revised = "fact m: number " + draft.replace("sum", "m + sum")
  send(edit connection, [load(revised), open("x", from: 1), release(1), answer("m", "1")])
  expect_reply(edit connection, "loaded")
  for _ in 0..=count { expect_reply(edit connection, "ask") }
  for part in [`"handle":1`, "loaded", `"fact":"m"`, "released"] {
    expect_reply(edit connection, part)
  }

  expect_reply(edit connection, "\"value\":\"{1 + count * (count - 1) / 2}\"")
}

// The largest explanation: each total lists each member, with the longest name and number.
fn most_totals(edit connection: listener.Connection) {
  count = 558
  draft = "fact g: group fact n: number rule r: x = 0{"+sum(g,n)".repeat(500)}"
  longest = json.quote("{"7".repeat(194)}/{big.Integer.from_int(2).pow(664)}")
  send(edit connection, [load(draft), open("x"), members(count, 100), answer("n", longest)])
  for part in ["loaded", "ask", "ask", `"kind":"value"`] { expect_reply(edit connection, part) }

  send(edit connection, [explain(1, member: member(count - 1, 100))])
  expect_reply(edit connection, `"steps":[{"name":"n"`)
}

// Each level has an operator of each tightness, which takes the most stack.
fn deepest_formula(edit connection: listener.Connection) {
  opening = "if false or true and 1 < 2 + 3 * ".repeat(199)
  send(edit connection, [load("rule r: x = {opening}1{" then 7 else 0".repeat(199)}"), open("x")])
  for part in ["loaded", `"value":"7"`] { expect_reply(edit connection, part) }
}

fn longest_line(edit connection: listener.Connection) {
  spare = (1 << 20) - load("").size
  send(edit connection, [load("#".repeat(spare)), load("#".repeat(spare + 1))])
  for part in ["loaded", "too_long"] { expect_reply(edit connection, part) }
}

// A request without its line break gets no reply, even once the tool has stopped sending.
fn unfinished_line(edit connection: listener.Connection) {
  send(edit connection, [load("")])
  expect_reply(edit connection, "loaded")
  connection.send(unload())
  connection.flush()
  Net.shutdown(connection.socket)
  received = connection.read_some(500) catch :closed { return }
  panic("expected no reply, but got {received.utf8_lossy()}")
}

fn member(i: Int, size: Size = 0) -> Text { "m{i}".pad_end(size, '_') }

// The answer that lists g's members.
fn members(count: Size, name_size: Size = 0) -> Text {
  answer("g", json.encode(List.filled_by(count, i => member(i, name_size))))
}

// The answers that give each member's position as its n.
fn members_facts(count: Size) -> List<Text> {
  List.filled_by(count, i => answer("n.{member(i)}", json.quote("{i}")))
}

fn send(edit connection: listener.Connection, batch: [Text]) {
  connection.send(batch.join("\n") + "\n")
}

fn with_connection(port: net.Port, talk: fn(edit listener.Connection) fails listener.EndReason) {
  socket = net.connect("127.0.0.1", port)
  var connection = listener.wrap_outgoing(socket.id(), 60s)
  talk(edit connection)
}

// Some replies have hundreds of megabytes, so this searches them instead of parsing them.
fn expect_reply(edit connection: listener.Connection, part: Str) {
  reply = connection.read_line(max_reply_size).utf8_lossy()
  if not reply.contains(part) { panic("expected {part} in {reply.first_bytes(500)}") }
}
