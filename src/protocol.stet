// The messages on the wire. Each is one line of JSON, whose field "type" says what it is.
import json { Json }
import ./draft { Kind }

// A name that the client chooses for a draft or a household.
pub type Label = Text where 1 <= it.size <= 200

// ## Requests

pub type Request =
  | load(Load)
  | unload(DraftName)
  | open(Open)
  | answer(Answer)
  | cancel(Household)
  | explain(Explain)
  | release(Handle)

pub Request is Json { tag = :member("type") }

pub data Load { draft: Label, text: Text }
pub data DraftName { draft: Label }
pub data Household { household: Label }

// `from` is the handle of a result whose answers are to be taken over.
pub data Open { household: Label, draft: Label, amount: Label, from: Int? = none }

pub data Handle { handle: Int }

// With no amount, it's about the one that the calculation was opened for.
pub data Explain { handle: Int, amount: Label? = none, member: Text? = none }

// The value has to be there. It's null if the fact is unknown.
pub data Answer { household: Label, fact: Label, member: Text? = none, value: json.RawJson }

// Any JSON passes, so that a bad request isn't taken for another protocol.
const any_json: json.Options = json.Options { allow_duplicates: true, keep_deeper_raw: true }

pub fn parse_request(line: [u8]) -> Request fails Refusal {
  _ = json.parse_with(line, any_json) catch e { fail Refusal { code: :not_json, message: "{e}" } }
  json.decode_strict<Request>(line) catch e { fail Refusal { code: :bad_request, message: "{e}" } }
}

// The household that a line names, even if the rest of it makes no sense.
pub fn household_in(line: [u8]) -> Label? {
  message = json.parse_with(line, any_json) catch _ { return none }
  Label.of(try message.at("household").as_text())
}

// ## Replies

pub type Reply =
  | loaded(DraftName)
  | unloaded(DraftName)
  | ask(Ask)
  | result(Result)
  | canceled(Household)
  | explanation(Explanation)
  | released(Handle)
  | error(Refusal)

pub Reply is Json { tag = :member("type") }

pub data Ask { household: Text, fact: Text, member: Text?, kind: Kind }
pub data Result { household: Text, amount: Text, outcome: Outcome, handle: Int }

pub type Outcome =
  | value(Known)
  | unknown(Unknown)
  | conflict(Conflict)
  | no_rule(NoRule)
  | division_by_zero(Place)
  | too_large(Place)

pub Outcome is Json { tag = :member("kind") }

// A number is sent as a string, so that no JSON reader rounds it.
pub data Known { value: json.Tree }
pub data Unknown { fact: Text, member: Text? }
pub data Conflict { amount: Text, member: Text?, rules: List<Text>? }
pub data NoRule { amount: Text, member: Text? }
pub data Place { line: Int, member: Text? }

pub data Explanation {
  handle: Int,
  amount: Text,
  member: Text?,
  outcome: Outcome,
  rules: List<RuleReport>,
}

pub data RuleReport {
  rule: Text,
  line: Int,
  status: Status,
  by: Text?,  // The stronger rule, if this one is overridden or blocked.
  when: Working?,
  formula: Working,
}

pub type Status =
  | governs
  | conflicts
  | may_govern
  | condition_false
  | undecided
  | overridden
  | blocked

// A formula that wasn't needed has no steps and no outcome.
pub data Working { text: Text, steps: List<Step>, outcome: Outcome? }

// A step either looks up a name or does an operation. Only brackets have shares, and only totals
// have members.
pub data Step {
  name: Text?,
  operation: Text?,
  shares: List<Share>?,
  members: List<MemberReport>?,
  outcome: Outcome,
}

pub data Share { from: Text, to: Text, rate: Text, value: Text }

// Only the member that the request named has steps.
pub data MemberReport { member: Text, outcome: Outcome, steps: List<Step>? }

// A refused request changes nothing.
pub data Refusal {
  household: Text? = none,
  code: Code,
  message: Text,
  line: Int? = none,  // Where a draft's mistake is.
}

pub type Code =
  | not_json
  | too_long
  | full
  | bad_request
  | bad_draft
  | no_such_draft
  | no_such_amount
  | already_open
  | not_open
  | not_asked
  | bad_value
  | no_such_handle
  | other_household
  | not_reached
  | over_quota

pub fn text_of(reply: Reply) -> Text {
  json.encode_deep(reply) catch _ { panic("totals don't nest, so a reply is shallow") }
}

pub fn line_of(reply: Reply) -> Text { text_of(reply) + "\n" }
