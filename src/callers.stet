// Who is on a connection.
import json { Json }
import net
import server/auth_throttle
import server/config
import ./rejection { Rejection }

pub type Role = translator | requester

// A translator and a requester who have the same name are different callers.
pub data Caller is Json { name: Text, role: Role }

pub type Accounts { translators: config.Tokens, requesters: config.Tokens }

pub fn Accounts.from_env() -> Accounts {
  translators = config.tokens_from_env("TRANSLATORS")
  requesters = config.tokens_from_env("REQUESTERS")
  if translators.overlaps(requesters) {
    fail config.invalid("REQUESTERS", "has a token that's also in TRANSLATORS")
  }

  Accounts { translators, requesters }
}

pub fn Accounts.has_translator(self, name: Str) -> Bool { @translators.has(name) }

pub fn Accounts.sign_in(self, socket: net.Conn, role: Role, token: Str) -> Caller {
  tokens = match role {
    :translator => @translators
    :requester => @requesters
  }

  match auth_throttle.verify_token_text(socket, token, tokens) {
    :valid(name) => Caller { name, role }
    :invalid => fail Rejection.bad_token
    :try_later => fail Rejection.try_later
  }
}

// Returns the caller's name, provided that they have this role.
pub fn Caller.name_as(self, role: Role) -> Text {
  claim succeeds == (@role == role)
  claim if succeeds { result == @name }

  if @role != role { fail Rejection.wrong_role }
  @name
}
