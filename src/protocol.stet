// The messages on the wire. Each is one line of JSON, whose member "type" says what it is.
import json { Json }

// A name that the client chooses for a draft or a household.
pub type Label = Text where 1 <= it.size <= 200

// ## Requests

pub type Request = load(Load)
pub Request is Json { tag = :member("type") }

pub data Load { draft: Label, text: Text }

pub fn parse_request(line: [u8]) -> Request fails Refusal {
  _ = json.parse(line) catch e { fail Refusal { code: :not_json, message: "{e}" } }
  json.decode_strict<Request>(line) catch e { fail Refusal { code: :bad_request, message: "{e}" } }
}

// ## Replies

pub type Reply = loaded(Loaded) | error(Refusal)
pub Reply is Json { tag = :member("type") }

pub data Loaded { draft: Text }

// A refused request changes nothing.
pub data Refusal {
  code: Code,
  message: Text,
  line: Int? = none,  // Where a draft's mistake is.
}

pub type Code = not_json | too_long | full | bad_request | bad_draft

pub fn line_of(reply: Reply) -> Text { "{json.encode(reply)}\n" }
