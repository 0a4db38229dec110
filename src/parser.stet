// Reads a draft's text. README.md describes the language.
import ./draft { Draft, Kind, Mistake }
import ./lexer { Token }

const keywords: List<Text> = [
  "fact", "rule", "when", "overrides", "if", "then", "else", "and", "or", "not", "true", "false",
  "min", "max", "round", "brackets", "above",
]

type Parser { tokens: List<Token>, at: Size = 0, draft: Draft = Draft {} }

pub fn parse(text: Str) -> Draft fails Mistake {
  var parser = Parser { tokens: lexer.tokenize(text) }
  while parser.peek().kind is not :end {
    parser.expect_token("fact")
    parser.fact()
  }

  take parser.draft
}

// ## Declarations

// fact NAME: KIND
fn Parser.fact(edit self) {
  line = @peek().line
  name = @name()
  @expect_token(":")
  kind = Kind.from_name(@peek().text) else fail @expected("`number` or `boolean`")
  @at += 1
  if @draft.facts.has(name) {
    fail Mistake { line, message: "there are two facts named {name}" }
  }

  @draft.facts[name] = kind
}

// ## Tokens

fn Parser.peek(self) -> Token { @tokens[@at] }

fn Parser.eat(edit self, text: Str) -> Bool {
  if @peek().text != text { return false }
  @at += 1
  true
}

fn Parser.expect_token(edit self, text: Str) {
  if not @eat(text) { fail @expected("`{text}`") }
}

fn Parser.name(edit self) -> Text {
  token = @peek()
  if token.kind is not :word or keywords.has(token.text) { fail @expected("a name") }
  name: Text = token.text
  @at += 1
  name
}

fn Parser.expected(self, wanted: Str) -> Mistake {
  token = @peek()
  found: Text = if token.kind is :end { "the end" } else { "`{token.text}`" }
  Mistake { line: token.line, message: "expected {wanted}, but found {found}" }
}
