// The callers in a scene, and their connections. Each begins with one that's named after them.
import json
import server/scenarios { close, kill, start, write_bytes }
import ./requests { sign_in_request }

pub const translators: List<Text> = ["ann", "bo", "cy", "di"]

pub const requesters: List<Text> = ["rita", "ray"]

pub fn token_of(name: Str) -> Text { "secret-token-of-{name}" }

pub fn token_list(names: [Text]) -> Text { names.map(name => "{name}:{token_of(name)}").join(",") }

// Returns the reply, which is empty if there wasn't one.
pub fn send(connection: Str, line: Str, patience: Duration = 10s) -> Text {
  write_bytes(connection, "{line}\n", patience).bytes().utf8_lossy().trim_end()
}

// Returns an error's code, or else the kind of reply.
pub fn kind(reply: Str) -> Text {
  message = json.parse(reply) catch _ { return "no reply" }
  message.at("code").as_text() else message.at("reply").as_text() else "no kind"
}

// Opens a connection, and signs one of the usual callers in on it.
pub fn connect(connection: Str, name: Str) {
  connect_as(connection, if translators.has(name) { "translator" } else { "requester" }, name)
}

pub fn connect_as(connection: Str, role: Str, name: Str) {
  expect kind(send(connection, sign_in_request(role, token_of(name)))) == "welcome"
}

pub fn sign_everyone_in() {
  for name in translators + requesters { connect(name, name) }
}

pub fn sign_everyone_in_again() {
  for name in translators + requesters { close(name) }
  sign_everyone_in()
}

// Kills the server, starts it with these changes to its settings, and signs everyone in.
pub fn restart(settings: [Text] = []) {
  kill()
  start(settings)
  sign_everyone_in_again()
}
