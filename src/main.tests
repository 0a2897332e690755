// These tests run the real main on a simulated network, disk and clock. Each client has a
// connection that's named after them.
import json
import server/scenarios { checkpoint, send_sigterm, stored_rows, write_bytes }

with scenarios

const translators: List<Text> = ["ann", "bo", "cy", "di"]
const requesters: List<Text> = ["rita", "ray"]
const ok = `{"reply":"ok"}`

fn token_of(name: Str) -> Text { "secret-token-of-{name}" }

fn token_list(names: [Text]) -> Text { names.map(name => "{name}:{token_of(name)}").join(",") }

// Starts the server, and signs everyone in.
fn with_server(scenario: fn()) {
  translator_tokens = "TRANSLATORS={token_list(translators)}"
  requester_tokens = "REQUESTERS={token_list(requesters)}"
  settings: List<Str> = ["--listen", "127.0.0.1:8090", translator_tokens, requester_tokens]
  scenarios.run(main, settings: settings, () => {
    sign_everyone_in()
    scenario()
  })
}

fn sign_everyone_in() {
  for name in translators { connect(name, "translator") }
  for name in requesters { connect(name, "requester") }
}

fn connect(name: Str, role: Str) {
  expect kind(send(name, sign_in_request(role, token_of(name)))) == "welcome"
}

// Returns the reply, which is empty if there wasn't one.
fn send(connection: Str, request: Str) -> Text {
  write_bytes(connection, "{request}\n", 10s).bytes().utf8_lossy().trim_end()
}

// Returns an error's code, or else the kind of reply.
fn kind(reply: Str) -> Text {
  message = json.parse(reply) catch _ { return "no reply" }
  message.at("code").as_text() else message.at("reply").as_text() else "no kind"
}

fn request(op: Str) -> json.Writer { json.object().put("op", op) }

fn sign_in_request(role: Str, token: Str) -> Text {
  request("sign_in").put("role", role).put("token", token).finish()
}

// ## Connections

test "a client signs in once, with a token for its role" {
  with_server(() => {
    greeting = sign_in_request("translator", token_of("ann"))
    expect send("laptop", greeting) == `{"reply":"welcome","name":"ann","role":"translator"}`
    expect kind(send("laptop", greeting)) == "already_signed_in"
  })
}

test "any other first line closes the connection, and the lines after it aren't run" {
  with_server(() => {
    registration = `{"op":"register","pairs":[{"from":"en","to":"fr"}],"daily_capacity":5}`
    (line, code) = each(
      (sign_in_request("translator", "guess"), "bad_token"),
      (sign_in_request("translator", token_of("rita")), "bad_token"),
      (copy registration, "not_signed_in"),
      ("hello", "not_signed_in"),
      ("x".repeat(2_000), "too_long"),
    )
    reply = write_bytes("stranger", "{line}\n{registration}\n", 1s)
    expect kind(reply.bytes().utf8_lossy()) == code
    expect reply.is_closed()
    expect stored_rows("translators").is_empty()
  })
}

test "a shutdown doesn't wait for idle clients" {
  with_server(() => {
    since = checkpoint()
    send_sigterm()
    expect since.exit_codes() == [0]
    expect checkpoint().at - since.at < 1000
  })
}

// ## Registering

test "only a translator can register, and a malformed request is explained" {
  with_server(() => {
    registration = `{"op":"register","pairs":[{"from":"en","to":"fr"}],"daily_capacity":5}`
    expect kind(send("rita", registration)) == "wrong_role"
    for (good, bad) in [("fr", "en"), ("fr", "FR"), ("5", "-1"), ("daily_", ""), ("}]", "")] {
      expect kind(send("ann", registration.replace(good, bad))) == "malformed"
    }

    expect send("ann", registration.replace("fr\"", "FR\"")).contains("must be a lower-case code")
    expect stored_rows("translators").is_empty()
    expect send("ann", registration) == ok
    expect stored_rows("translators").size == 1
  })
}
