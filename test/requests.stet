// Writes each request as a line of JSON, without its line break. The tests in src/ and run.stet all
// use these. They follow README.md, and share no code with the server.
import json

pub fn load(text: Str, draft: Str = "v1") -> Text {
  request("load").put("draft", draft).put("text", text).finish()
}

pub fn unload(draft: Str = "v1") -> Text { request("unload").put("draft", draft).finish() }

pub fn open(amount: Str, household: Str = "ann", draft: Str = "v1", from: Int? = none) -> Text {
  named = request("open").put("household", household).put("draft", draft).put("amount", amount)
  if from is some(handle) { named.put("from", handle).finish() } else { named.finish() }
}

// A question about a member is written as in `age.ada`. The value is JSON, and is sent just as it's
// written, even if it isn't valid.
pub fn answer(question: Str, value: Str, household: Str = "ann") -> Text {
  (fact, member) = question.cut('.')
  var named = request("answer").put("household", household).put("fact", fact)
  if member is some(name) { named = named.put("member", name) }
  with_field(named.finish(), "value", value)
}

pub fn cancel(household: Str = "ann") -> Text {
  request("cancel").put("household", household).finish()
}

pub fn explain(handle: Int, amount: Str? = none, member: Str? = none) -> Text {
  var named = request("explain").put("handle", handle)
  if amount is some(name) { named = named.put("amount", name) }
  if member is some(name) { named = named.put("member", name) }
  named.finish()
}

pub fn release(handle: Int) -> Text { request("release").put("handle", handle).finish() }

// Adds a field without checking it, so it may be misspelled, repeated or of the wrong type.
pub fn with_field(line: Str, name: Str, value: Str) -> Text {
  "{line.trim_suffix("}")},{json.quote(name)}:{value}}"
}

fn request(kind: Str) -> json.Writer { json.object().put("type", kind) }
