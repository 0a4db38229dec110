// What one connection has loaded, and the requests that use it. Nothing here waits, and
// connections share nothing.
import ./draft { Draft }
import ./checker
import ./protocol { Load, Loaded, Refusal, Reply }

pub type Session { drafts: Map<Text, Frozen<Draft>> = Map() }

pub fn Session.new() -> Session { Session {} }

pub fn Session.respond(edit self, line: [u8]) -> Reply {
  @carry_out(line) catch refusal { :error(refusal) }
}

fn Session.carry_out(edit self, line: [u8]) -> Reply fails Refusal {
  match protocol.parse_request(line) {
    :load(request) => @load(request)
  }
}

fn Session.load(edit self, request: Load) -> Reply {
  draft = checker.read_draft(request.text) catch mistake {
    fail Refusal { code: :bad_draft, message: mistake.message, line: mistake.line }
  }

  @drafts[request.draft] = Frozen.of(draft)
  :loaded(Loaded { draft: request.draft })
}
