// Why a well-formed request may be refused, and what the tool is told.
import ./draft { Mistake }
import ./findings { Name }
import ./protocol { Refusal }

pub fn bad_draft(mistake: Mistake) -> Refusal {
  Refusal { code: :bad_draft, message: mistake.message, line: mistake.line }
}

pub fn no_such_draft(name: Str) -> Refusal {
  Refusal { code: :no_such_draft, message: "no draft named {name} is loaded" }
}

pub fn no_such_amount(name: Str) -> Refusal {
  Refusal { code: :no_such_amount, message: "no rule in the draft defines {name}" }
}

pub fn members_amount(name: Str, group: Str) -> Refusal {
  Refusal { code: :no_such_amount, message: "{name} is of {group}, not of the household" }
}

pub fn already_open() -> Refusal {
  Refusal { code: :already_open, message: "this household is waiting for a fact" }
}

pub fn not_asked(question: Name) -> Refusal {
  Refusal { code: :not_asked, message: "this household is waiting for {question.described()}" }
}

pub fn no_such_handle() -> Refusal {
  Refusal { code: :no_such_handle, message: "no result on this connection has that handle" }
}

pub fn other_household(owner: Str) -> Refusal {
  Refusal { code: :other_household, message: "that result belongs to the household {owner}" }
}

pub fn over_quota() -> Refusal {
  message = "this connection is full, so release a result, cancel a household or unload a draft"
  Refusal { code: :over_quota, message }
}

pub fn bad_value(message: Str) -> Refusal { Refusal { code: :bad_value, message } }

pub fn not_reached(message: Str) -> Refusal { Refusal { code: :not_reached, message } }

pub fn not_open() -> Refusal {
  Refusal { code: :not_open, message: "this household has no open calculation" }
}
