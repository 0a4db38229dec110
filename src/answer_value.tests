// Which lists of members are refused, and what the tool is told.
import /test/requests { answer, open }
import ./examples { head_count, v1 }
import ./tool { Tool, value_of }

test "a group's answer is a list of distinct names" {
  var tool = Tool(head_count)
  expect tool.send(open("x")).line
    == `{"type":"ask","household":"ann","fact":"kids","kind":"group"}`
  for value in [
    "3",
    "true",
    `"ada"`,
    `{}`,
    "[1]",
    "[null]",
    `[["ada"]]`,
    `["ada","ada"]`,
    `["ada","ben","\u0061da"]`,
  ] {
    expect tool.send(answer("kids", value)).code() == "bad_value"
  }

  bad_names: List<Text> = ["", "1a", "_a", "a b", " a", "a\n", "a#", "zoé", "a".repeat(101)]
  for name in bad_names {
    expect tool.send(answer("kids", "[{json.quote(name)}]")).code() == "bad_value"
  }

  names: List<Text> = ["ada", "Ada", "max", "a_1", "a".repeat(100)]
  _ = tool.send(answer("kids", json.encode(names)))
  expect tool.send(answer("jobs", `["ada"]`)).outcome() == value_of("15")
}

const name_form = "a letter (A-Z or a-z) followed by letters, digits and `_`, up to 100 characters"

test "a refused list names the first name at fault, and says what's wrong with it" {
  var tool = Tool(v1)
  _ = tool.send(open("credits"))
  for (list, message) in [
    (`["ada","Mary Ann","Zoé"]`, "`Mary Ann` isn't a name, which is {name_form}"),
    (`["ada","ben","ada"]`, "`ada` is repeated in the list"),
  ] {
    refusal = tool.send(answer("children", list))
    expect refusal.code() == "bad_value" and refusal.at("message").text() == message
  }

  mended = tool.answer_each([("children", `["Mary_Ann"]`), ("age.Mary_Ann", "5")])
  expect mended.outcome() == value_of("2000")
}

test "a list's first fault comes before its later ones, and before its weight" {
  var tool = Tool(v1)
  _ = tool.send(open("credits"))
  names = List.filled_by(30_000, i => "c{i}")
  expect tool.send(answer("children", json.encode(names))).code() == "over_quota"
  repeated = tool.send(answer("children", json.encode(names + ["c0"])))
  expect repeated.code() == "bad_value"
  expect repeated.at("message").text() == "`c0` is repeated in the list"
  mixed = tool.send(answer("children", `[3,"Mary Ann"]`))
  expect mixed.code() == "bad_value"
  expect mixed.at("message").text() == "expected null, or a list of distinct names"
}

test "any list of names is refused for its first fault, or else accepted" {
  good: List<Text> = ["ada", "Ada", "a".repeat(100)]
  pool = good + ["", "Zoé", "a".repeat(101)]
  names: List<Text> = [each(pool), each(pool), each(pool)]
  var tool = Tool(v1)
  _ = tool.send(open("credits"))
  reply = tool.send(answer("children", json.encode(names)))
  var faults = List<Text>()
  for at, name in names {
    if not good.has(name) { faults.push("`{name}` isn't a name, which is {name_form}") }
    if names[..at].has(name) { faults.push("`{name}` is repeated in the list") }
  }

  expect reply.at("message").opt_text() == faults.first()
}
