// Puts what a calculation found into the protocol's terms.
import json
import ./calculation { Work }
import ./findings { Outcome }
import ./protocol { Conflict, Known, NoRule, Place, Unknown }

pub fn outcome(work: Work, found: Outcome) -> protocol.Outcome {
  match found {
    :value(:number(n)) => :value(Known { value: json.from_text("{n}") })
    :value(:boolean(truth)) => :value(Known { value: :bool(truth) })
    :problem(:unknown(fact)) => :unknown(Unknown { fact })
    :problem(:conflict(amount)) => :conflict(Conflict { amount, rules: rivals(work, amount) })
    :problem(:no_rule(amount)) => :no_rule(NoRule { amount })
    :problem(:division_by_zero(line)) => :division_by_zero(Place { line })
    :problem(:too_large(line)) => :too_large(Place { line })
  }
}

// The names of an amount's rules that apply and aren't overridden, in alphabetical order.
fn rivals(work: Work, amount: Str) -> List<Text> {
  var names = List<Text>()
  for rule, verdict in work.contests[amount].verdicts {
    if verdict is :applies { names.push(work.draft.amounts[amount].rules[rule].name) }
  }

  names.sorted()
}
