// Which fields a request may have.
import /test/requests { answer, explain, open, with_field }
import ./tool { Tool, value_of }

test "a misspelled field is refused, and isn't ignored" {
  var tool = Tool("rule r: x = y rule s: y = 1")
  _ = tool.send(open("x"))
  expect tool.send(with_field(explain(1), "amont", `"y"`)).code() == "bad_request"
}

test "a `from` or a `member` of null is the same as none" {
  var tool = Tool("fact n: number rule r: x = n")
  expect tool.send(with_field(open("x"), "from", "null")).question() == "n"
  expect tool.send(with_field(answer("n", "5"), "member", "null")).outcome() == value_of("5")
  explanation = tool.send_ok(explain(1))
  expect tool.send(with_field(explain(1), "member", "null")).line == explanation.line
  expect tool.send(with_field(open("x"), "from", "null")).question() == "n"
}

test "a household's name has 1 to 200 bytes" {
  var tool = Tool("rule r: x = 1")
  expect tool.send(open("x", "h".repeat(200))).at("type").text() == "result"
  expect tool.send(open("x", "h".repeat(each(0, 201)))).code() == "bad_request"
}
