// The messages. Each is a JSON object on one line, and each request gets exactly one reply.
import json { Json }
import ./callers { Caller, Role }
import ./rejection { Rejection }
import ./translator { Capacity, Pairs }

// ## Requests

pub type Request = sign_in(SignIn) | register(Registration)

pub Request is Json { tag = :member("op") }

pub data SignIn { role: Role, token: Text }
pub data Registration { pairs: Pairs, daily_capacity: Capacity }

// Unknown fields are refused, so that a misspelled one isn't silently ignored.
pub fn parse(line: [u8]) -> Request { json.decode_strict<Request>(line) }

// ## Replies

pub type Reply = ok | error(Problem) | welcome(Caller)

pub Reply is Json { tag = :member("reply") }

pub data Problem { code: Text, message: Text }

pub fn Reply.rejected(reason: Rejection) -> Reply {
  :error(Problem { code: reason.name, message: reason.message })
}

pub fn Reply.malformed(problem: json.Error) -> Reply {
  :error(Problem { code: "malformed", message: "{problem}" })
}

pub fn Reply.line(self) -> Text { "{json.encode(self)}\n" }
