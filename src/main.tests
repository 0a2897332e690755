// A scene runs the real main on a simulated network, disk and clock. Those here are about
// connections, and scenes/ has a file for each other subject.
import server/scenarios { checkpoint, close, send_sigterm, write_bytes }
import ./scenes/helpers/clients {
  connect, kind, requesters, send, sign_everyone_in, token_list, token_of, translators,
}
import ./scenes/helpers/requests { sign_in_request }
import ./scenes/helpers/steps { begin_waiting, progress, register, submit, take_task }

with scenarios

// Starts the server, and signs everyone in.
pub fn with_server(scenario: fn()) {
  translator_tokens = "TRANSLATORS={token_list(translators)}"
  requester_tokens = "REQUESTERS={token_list(requesters)}"
  settings: List<Str> = ["--listen", "127.0.0.1:8090", translator_tokens, requester_tokens]
  scenarios.run(main, settings: settings, () => {
    sign_everyone_in()
    scenario()
  })
}

// ## Connections

test "a client signs in once, with a token for its role" {
  with_server(() => {
    greeting = sign_in_request("translator", token_of("ann"))
    expect send("laptop", greeting) == `{"reply":"welcome","name":"ann","role":"translator"}`
    expect kind(send("laptop", greeting)) == "already_signed_in"
  })
}

test "any other first line closes the connection, and the lines after it aren't run" {
  with_server(() => {
    registration = `{"op":"register","pairs":[{"from":"en","to":"fr"}],"daily_capacity":5}`
    (line, code) = each(
      (sign_in_request("translator", "guess"), "bad_token"),
      (sign_in_request("translator", token_of("rita")), "bad_token"),
      (copy registration, "not_signed_in"),
      ("hello", "not_signed_in"),
      ("x".repeat(2_000), "too_long"),
    )
    reply = write_bytes("stranger", "{line}\n{registration}\n", 1s)
    expect kind(reply.bytes().utf8_lossy()) == code
    expect reply.is_closed()
    submit("memo", "fr")
    expect progress() == "fr unrouted"
  })
}

test "a caller can use 100 connections at once, and another when one of them closes" {
  with_server(() => {
    register("ann", "en>fr")
    for i in 1..100 {
      connect("laptop {i}", "ann")
      expect take_task("laptop {i}") == "nothing_ready"
    }

    greeting = sign_in_request("translator", token_of("ann"))
    refusal = write_bytes("one more", "{greeting}\n", 1s)
    expect kind(refusal.bytes().utf8_lossy()) == "too_many_connections" and refusal.is_closed()
    connect("bo's laptop", "bo")

    begin_waiting("ann")
    close("ann")
    connect("phone", "ann")
  })
}

test "a shutdown doesn't wait for idle clients" {
  with_server(() => {
    since = checkpoint()
    send_sigterm()
    expect since.exit_codes() == [0]
    expect checkpoint().at - since.at < 1000
  })
}
