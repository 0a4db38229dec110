// Line breaks, and the other characters that a rule writer can't see.
import /test/requests { load, open }
import ./examples { v1 }
import ./parser
import ./tool { Tool, value_of }

test "each kind of line break ends a comment, and counts as one line" {
  breaks: List<Text> = ["\n", "\r\n", "\r", "\u{b}", "\u{c}", "\u{85}", "\u{2028}", "\u{2029}"]
  (a, b) = (each(breaks), each(breaks))
  rules = parser.parse("# é{a}{a}rule r: x = 1 + # why{b}2{a}#{b}rule s: x = 3 # last").rules["x"]
  expect rules.map(rule => rule.line) == [3, 6]
  expect rules.map(rule => rule.formula.text) == ["1 + # why{b}2", "3"]
}

test "a character ends a comment just if Unicode says that it ends a line" {
  for code in 0..=0x10ffff {
    character = Char.of(u32(code)) else continue
    is_break = code is 0x0a..=0x0d | 0x85 | 0x2028 | 0x2029  // UAX #14's mandatory breaks.
    words = tokenize("# a{character}b").filter(token => token.kind is :word)
    wanted: List<Int> = if is_break { [2] } else { [] }
    expect (code, words.map(token => token.line)) == (code, wanted)
  }
}

test "an exception after a comment counts, if lines end in a carriage return" {
  var tool = Tool("rule general: x = 100 # for most\rrule exempt: x = 0 overrides general")
  expect tool.send(open("x")).outcome() == value_of("0")
}

test "a rule after a form feed, a vertical tab or U+0085 is on a line of its own" {
  start = "rule g: x = 100\n{each("# relief", "")}{each("\u{c}", "\u{b}", "\u{85}")}"
  var tool = Tool("{start}rule e: x = 0 overrides g")
  expect tool.send(open("x")).outcome() == value_of("0")
  refusal = tool.send(load("{start}rule e: x = y overrides g"))
  expect refusal.code() == "bad_draft" and refusal.at("line").int() == 3
}

test "a draft that starts with a byte-order mark is refused" {
  var tool = Tool(v1)
  refusal = tool.send(load("\u{feff}{v1}"))
  expect refusal.code() == "bad_draft" and refusal.at("line").int() == 1
}
