// Reads the JSON value in an `answer`, as the kind of fact that was asked for.
import json
import ./draft { Kind, Value }
import ./lexer
import ./number
import ./protocol { Refusal }
import ./refusals { bad_value }

// Returns none for null. A JSON number is read from its digits, and never through a float.
pub fn read_value(raw: json.RawJson, kind: Kind) -> Value? fails Refusal {
  refusal = bad_value(wanted_value(kind))
  parsed = json.parse(raw.text()) catch _ { fail refusal }
  match (parsed.root().value(), kind) {
    (:null, _) => none
    (:bool(truth), :boolean) => :boolean(truth)
    (:text(digits) | :number(digits), :number) => :number(number.parse(digits) else fail refusal)
    (:list(items), :group) => :members(read_members(items))
    else => fail refusal
  }
}

fn read_members(items: json.Items) -> List<Text> fails Refusal {
  var names = Set<Text>()
  for item in items {
    name = item.as_text() else fail bad_value(wanted_value(:group))
    if not lexer.is_word(name) {
      fail bad_value("`{name}` isn't a name, which is {lexer.word_form}")
    }

    if not names.add(name) { fail bad_value("`{name}` is repeated in the list") }
  }

  names.keys()
}

fn wanted_value(kind: Kind) -> Text {
  match kind {
    :number => "expected null, or a number such as -12.5 of up to {number.max_digits} digits"
    :boolean => "expected null, true or false"
    :group => "expected null, or a list of distinct names"
  }
}
