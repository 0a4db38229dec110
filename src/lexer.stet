// Splits a draft's text into tokens.
import scan
import ./draft { Mistake }

const max_name_size = 100
const max_tokens = 50_000

const letters = ascii_set_where(c => c is 'a'..='z' | 'A'..='Z')
const digits = ascii_set("0123456789")
const word_bytes = ascii_set_where(c => c is 'a'..='z' | 'A'..='Z' | '0'..='9' | '_')
const number_bytes = ascii_set("0123456789._%")

const other_line_breaks: List<Text> = [
  "\r\n",
  "\r",
  "\u{b}",
  "\u{c}",
  "\u{85}",
  "\u{2028}",
  "\u{2029}",
]

// A sign comes before any that it starts with.
const signs: List<Text> = [
  "<=", ">=", "==", "!=", "<", ">", "=", "+", "-", "*", "/", "(", ")", ",", ":",
]

pub type TokenKind = word | number | sign | end

pub data Token { kind: TokenKind, text: Text, offset: Size, line: Int }

// The last token is always an `:end`, which has no text.
pub fn tokenize(written: Str) -> List<Token> fails Mistake {
  text = with_line_feeds(written)
  lines = scan.LineIndex.new(text)
  var input = scan.new(text, scan.Comments { line: "#" }), tokens = List<Token>()
  while input.skip_to_token() is some(first) {
    offset = input.offset()
    line = lines.line_at(offset)
    kind = eat_token(edit input, first) else {
      character = input.peek() else panic("a byte was left")
      fail Mistake { line, message: "unexpected character `{character}`" }
    }

    token = Token { kind, text: text[offset..input.offset()], offset, line }
    if kind is :word and token.text.size > max_name_size {
      fail Mistake { line, message: "a name may have {max_name_size} characters" }
    }

    if tokens.size == max_tokens {
      fail Mistake { line, message: "a draft may have {max_tokens} words, numbers and signs" }
    }

    tokens.push(token)
  }

  tokens.push(Token { kind: :end, text: "", offset: text.size, line: tokens.last()?.line else 1 })
  tokens
}

pub const word_form: Text =
  "a letter (A-Z or a-z) followed by letters, digits and `_`, up to {max_name_size} characters"

// Whether the text has the form of a name, as a keyword does too.
pub fn is_word(text: Str) -> Bool {
  1 <= text.size <= max_name_size
    and letters.has(text[0])
    and text.bytes.all(c => word_bytes.has(c))
}

// The scanner only ends a line at LF. Each break keeps its size, so that offsets don't move.
fn with_line_feeds(written: Str) -> Text {
  var text: Text = written
  for line_break in other_line_breaks {
    text = text.replace(line_break, "\n".pad_start(line_break.size))
  }

  text
}

fn eat_token(edit input: scan.Scanner, first: u8) -> TokenKind? {
  if letters.has(first) {
    input.skip_while(word_bytes)
    return :word
  }

  if digits.has(first) {
    input.skip_while(number_bytes)
    return :number
  }

  for sign in signs {
    if input.eat(sign) { return :sign }
  }

  none
}
