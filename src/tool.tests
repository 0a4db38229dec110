// How a test talks to the server. It writes a request with test/requests.stet, sends it, and reads
// the reply, as in `tool.send(open("tax")).question() == "income"`.
import json
import /test/requests { answer, load }
import ./protocol
import ./session { Session }

// A rule writer's tool, with a session of its own and no network in between.
pub data Tool { session: Session = Session() }

// Starts with this draft loaded.
pub fn Tool.new(text: Str, take session: Session = Session()) -> Tool {
  var tool = Tool { session }
  expect tool.send(load(text)).line == loaded
  tool
}

pub fn Tool.send(edit self, request: Str) -> Reply {
  Reply(protocol.text_of(@session.respond(request)))
}

// Fails the test if the request is refused.
pub fn Tool.send_ok(edit self, request: Str) -> Reply {
  reply = @send(request)
  expect reply.code() == none
  reply
}

// Sends each question's answer, and returns the last reply. None may be refused, so these have to
// be the questions that are asked, in order.
pub fn Tool.answer_each(edit self, answers: [(Str, Str)], household: Str = "ann") -> Reply {
  replies = answers.map(((question, value)) => @send_ok(answer(question, value, household)))
  replies[replies.size - 1]
}

// ## Replies

pub type Reply { pub readonly line: Text, parsed: json.Doc }

pub fn Reply.new(line: Str) -> Reply { Reply { line, parsed: json.parse(line) } }

pub fn Reply.at(self, field: Str) -> json.Node { @parsed.at(field) }

// Returns none unless it's an `error`.
pub fn Reply.code(self) -> Text? {
  if @at("type").text() == "error" { @at("code").text() } else { none }
}

// Returns none unless it's an `ask`. A question about a member is written as in `age.ada`.
pub fn Reply.question(self) -> Text? {
  if @at("type").text() != "ask" { return none }
  fact = @at("fact").text()
  if @at("member").opt_text() is some(member) { "{fact}.{member}" } else { fact }
}

pub fn Reply.outcome(self) -> Text { @at("outcome").json() }
pub fn Reply.handle(self) -> Int { @at("handle").int() }

// An explanation's rules, each with its status and `by`, as in "young overridden care".
pub fn Reply.statuses(self) -> List<Text> {
  @at("rules").items().map(report => {
    "{report.at("rule").text()} {report.at("status").text()} {report.at("by").opt_text() else "-"}"
  })
}

// ## JSON that many tests need

pub const loaded = `{"type":"loaded","draft":"v1"}`

// The outcome that's this number.
pub fn value_of(digits: Str) -> Text {
  json.object().put("kind", "value").put("value", digits).finish()
}

// The list of members c0, c1 and so on.
pub fn children(count: Size) -> Text { json.encode(List.filled_by(count, i => "c{i}")) }
