// What drafts, calculations, members and answers weigh, and what happens when they don't fit.
import /test/requests { answer, cancel, load, open, release, unload }
import ./calculation { Calculation }
import ./checker
import ./examples { family, head_count, v1 }
import ./findings { Name }
import ./going_on { Interview, Source }
import ./number
import ./session { Session }
import ./tool { Tool, children, loaded, value_of }

test "a full connection finishes what it has begun, and gets its room back" {
  text = "fact n: number rule r: x = n"  // This weighs 20.
  var tool = Tool(text, Session(quota: 60))
  for household in ["ann", "bo"] { expect tool.send(open("x", household)).question() == "n" }

  expect tool.send(open("x", "cy")).code() == "over_quota"
  expect tool.send(load("{text} + 1")).code() == "over_quota"
  expect tool.send(load(text)).line == loaded

  expect tool.send(unload()).line == `{"type":"unloaded","draft":"v1"}`
  expect tool.send(unload()).code() == "no_such_draft"
  expect tool.send(answer("n", "1")).handle() == 1
  _ = tool.send(release(1))
  _ = tool.send(cancel("bo"))
  expect tool.session.room == 60
}

test "each member weighs as much as the draft, until a cancel or a release" {
  weight = 36
  var tool = Tool(head_count, Session(quota: 5 * weight))
  _ = tool.send(open("x"))
  expect tool.send(answer("kids", `["a","b","c","d"]`)).code() == "over_quota"
  expect tool.send(answer("kids", `["a","b","c"]`)).question() == "jobs"
  expect tool.send(answer("jobs", `["a"]`)).code() == "over_quota"
  if each(true, false) {
    _ = tool.send(cancel())
  } else {
    expect tool.send(answer("jobs", each("[]", "null"))).handle() == 1
    expect tool.session.room == 0
    _ = tool.send(release(1))
  }

  expect tool.session.room == 4 * weight
}

test "a list that doesn't fit leaves the question open for a shorter one" {
  var tool = Tool(family)
  _ = tool.send(open("credits"))
  expect tool.send(answer("children", children(20_000))).code() == "over_quota"
  expect tool.send(answer("children", children(1_000))).question() == "disabled.c0"
}

// ## Members that are taken over

test "a group is only taken over if its members fit" {
  text = "fact kids: group fact n of kids: number rule r: x = sum(kids, n)"
  draft = Frozen.of(checker.read_draft(text))
  var first = Interview(Calculation("ann", draft, "x"), none)
  first.answer(:members(["ada"]))
  first.answer(:number(number.whole(7)))
  source = Source { handle: 1, answers: first.finish().answers() }

  var second = Interview(Calculation("ann", draft, "x"), source)
  second.take_over(2 * draft.weight - 1)
  expect second.calculation.question == Name { text: "kids" } and second.weight() == draft.weight
  second.take_over(2 * draft.weight)
  expect second.calculation.question is none and second.weight() == 2 * draft.weight
}

// Gets the credits for this many young children, and returns the result's handle.
fn get_credits(edit tool: Tool, child_count: Size, household: Str = "ann") -> Int {
  _ = tool.send(open("credits", household))
  var reply = tool.send(answer("children", children(child_count), household))
  for i in 0..child_count { reply = tool.send(answer("age.c{i}", "5", household)) }

  expect reply.outcome() == value_of("{2_000 * child_count}")
  reply.handle()
}

// Result 1 takes more than half of the quota.
fn with_heavy_result() -> Tool {
  var tool = Tool(v1)
  _ = get_credits(edit tool, 15_000)
  tool
}

test "an open is refused if the members that it takes over don't fit" {
  var tool = with_heavy_result()
  expect tool.send(open("credits", from: 1)).code() == "over_quota"
  expect tool.send(cancel()).code() == "not_open"
}

test "members don't add the draft's weight until they're reached" {
  var tool = with_heavy_result()
  _ = tool.send(open("tax", from: 1))
  _ = tool.send_ok(release(1))
  expect tool.send(answer("income", "200000000")).outcome() == value_of("10000000")
}

test "an answer that leads to members who don't fit is accepted, and their group is asked for" {
  var tool = with_heavy_result()
  _ = tool.send(open("tax", from: 1))
  expect tool.send(answer("income", "200000000")).question() == "children"
  expect tool.send(answer("children", children(15_000))).code() == "over_quota"
  _ = tool.send_ok(release(1))
  expect tool.send(answer("children", children(15_000))).outcome() == value_of("10000000")
}

test "a group without room may be listed anew, and its members' facts are taken over by name" {
  var tool = with_heavy_result()
  _ = tool.send(open("tax", from: 1))
  expect tool.send(answer("income", "50000")).question() == "children"
  expect tool.send(answer("children", `["c7","zoe"]`)).question() == "age.zoe"
  expect tool.send(answer("age.zoe", "17")).outcome() == value_of("8000")
}

// ## A released result's answers

fn in_use(tool: Tool) -> Int { 2_000_000 - tool.session.room }

// Leaves the household waiting for its income, on a released result with 10,000 children.
fn wait_on_released(edit tool: Tool, household: Str) {
  handle = get_credits(edit tool, 10_000, household)
  expect tool.send(open("tax", household, from: handle)).question() == "income"
  _ = tool.send_ok(release(handle))
}

test "households that wait on released results fill the quota" {
  set_time_limit(120s)
  var tool = Tool(v1)
  for round in 1..=16 {
    wait_on_released(edit tool, "h{round}")
    expect in_use(tool) == 74 + round * (74 + 80_004)
  }

  _ = tool.send(open("credits", "h17"))
  expect tool.send(answer("children", children(10_000), "h17")).code() == "over_quota"
  _ = tool.send(cancel("h1"))
  _ = tool.send_ok(answer("children", children(10_000), "h17"))
  _ = tool.send(cancel("h17"))
  expect tool.send(answer("income", "150000000", "h2")).outcome() == value_of("10000000")
}

test "a released result's answers take room until the calculation has its result" {
  var tool = Tool(v1)
  wait_on_released(edit tool, "h1")
  expect_room_for(edit tool, 25_942)
  _ = tool.send_ok(answer("income", "150000000", "h1"))
  _ = tool.send_ok(release(2))
  expect_room_for(edit tool, 27_025)
}

fn expect_room_for(edit tool: Tool, child_count: Size) {
  _ = tool.send(open("credits", "bo"))
  expect tool.send(answer("children", children(child_count + 1), "bo")).code() == "over_quota"
  _ = tool.send_ok(answer("children", children(child_count), "bo"))
  _ = tool.send(cancel("bo"))
}

test "a released result's answers can leave its own group without room" {
  (count, fits) = each((24_388, true), (24_389, false))  // Each child takes 74 + 8.
  var tool = Tool(v1)
  _ = get_credits(edit tool, count)
  _ = tool.send(open("tax", from: 1))
  _ = tool.send_ok(release(1))
  reply = tool.send(answer("income", "0"))
  if fits {
    expect reply.outcome() == value_of("0") and in_use(tool) == 74 * (2 + count)
  } else {
    expect reply.question() == "children" and in_use(tool) == 74 * 2 + 4 + 8 * count
  }
}

// This draft is little but its facts, so its answers are as heavy as they can be beside a result.
test "a release needs no room, however many facts and members there are" {
  (own, theirs, count) = (each(0, 1, 40), each(0, 1, 40), each(0, 1, 40))
  var text = "fact last:number rule w:waits=last fact g:group ", formula = "0"
  for i in 0..own + theirs {
    text.add("fact n{i}{if i < own { "" } else { " of g" }}:number ")
    formula.add("+n{i}")
  }

  var tool = Tool("{text}rule r:x=sum(g,{formula})")
  _ = tool.send(open("x"))
  _ = tool.send_ok(answer("g", children(count)))
  for child in 0..count {
    for i in (if child == 0 { 0 } else { own })..own + theirs {
      _ = tool.send(answer(if i < own { "n{i}" } else { "n{i}.c{child}" }, "1"))
    }
  }

  expect tool.send(open("waits", from: 1)).question() == "last"
  before = in_use(tool)
  _ = tool.send_ok(release(1))
  expect in_use(tool) < before
}
