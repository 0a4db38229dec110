// What a total's value says about all of its members, whatever steps led to it. Only proofs use
// this.
import ./draft { Draft, Term, TermId, Total, Value }
import ./findings { Findings, Name, Outcome, Subtotal }
import ./meaning
import ./number { Ratio }
import ./priority { Contest }
import ./soundness

pub spec fn are_complete(draft: Draft, found: Findings) -> Bool {
  every id, term in draft.terms { covers_everyone(term, found.at(id, none), found) }
}

spec fn covers_everyone(term: Term, outcome: Outcome?, found: Findings) -> Bool {
  :total(total) = term.form else return true
  some(:value(value)) = outcome else return true
  found.names.get(Name { text: total.group }) is some(:value(:members(members)))
    and covers(total, members, members.size, value, found)
}

// Whether the value is the total of the first `count` members.
spec fn covers(total: Total, members: [Text], count: Int, value: Value, found: Findings) -> Bool {
  count <= members.size and match total.operator {
    :sum | :count => value is :number(n)
      and n.has_value(added_up(total.operand, members, count, found))
      and every at in 0..count { found.at(total.operand, members[at]) is some(:value(_)) }
    :any | :all => value is :boolean(_)
      and if value == :boolean(total.operator is :any) {
        any at in 0..count { found.at(total.operand, members[at]) == Outcome.value(value) }
      } else {
        every at in 0..count { found.at(total.operand, members[at]) == Outcome.value(value) }
      }
  }
}

spec fn added_up(operand: TermId, members: [Text], count: Int, found: Findings) -> Ratio {
  if not (0 < count <= members.size) { return Ratio { top: 0, bottom: 1 } }
  added_up(operand, members, count - 1, found)
    .plus(meaning.added_by(found.at(operand, members[count - 1])))
}

pub proof fn soundness_suffices(draft: Draft, found: Findings, contests: Map<Name, Contest>) {
  require soundness.is_sound(draft, found, contests)
  claim are_complete(draft, found)

  prove every id, term in draft.terms { covers_everyone(term, found.at(id, none), found) } by {
    if term.form is :total(total)
        and found.at(id, none) is some(:value(value))
        and found.names.get(Name { text: total.group }) is some(:value(:members(members))) {
      subtotal_covers(total, members, members.size, value, found)
    }
  }
}

proof fn subtotal_covers(
  total: Total,
  members: [Text],
  count: Size,
  value: Value,
  found: Findings,
) {
  require soundness.subtotals_follow(found)
  require found.names.get(Name { text: total.group }) is some(:value(:members(listed)))
    and listed == members
  require found.subtotals.get(Subtotal { total, count }) == Outcome.value(value)
  decreases count

  claim covers(total, members, count, value, found)

  prove meaning.is_subtotal(Subtotal { total, count }, :value(value), found)

  if count > 0
      and found.subtotals.get(Subtotal { total, count: count - 1 }) is some(:value(earlier)) {
    subtotal_covers(total, members, count - 1, earlier, found)
    if total.operator is :sum | :count and earlier is :number(a) and value is :number(n) {
      number.adding_is_exact(
        a,
        added_up(total.operand, members, count - 1, found),
        meaning.added_by(found.at(total.operand, members[count - 1])),
        n,
      )
    }
  }
}
