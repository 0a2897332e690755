// A scene runs the real main on a simulated network, disk and clock. There are more in scenes/.
import json
import runtime
import tasks
import server/scenarios { checkpoint, close, send_sigterm, wait, write_bytes }
import ./protocol { Reply }
import ./scenes/helpers/clients {
  connect, kind, requesters, restart, send, sign_everyone_in, token_list, token_of, translators,
}
import ./scenes/helpers/requests {
  assignment_request, correct_request, decline_request, delete_request, held_request, limit_request,
  list_request, read_request, request, return_request, sign_in_request, status_request,
  submit_request, take_request,
}
import ./scenes/helpers/steps {
  begin_waiting, correct, excluded, finish, finish_relay, held, leave, limit_of, listed, ok,
  progress, recall, register, register_french_relay, set_limit, submit, submit_timed, take_task,
  text_of, translate, turn_down,
}
import ./work { Task }

with scenarios

// Starts the server, and signs everyone in.
pub fn with_server(scenario: fn()) {
  translator_tokens = "TRANSLATORS={token_list(translators)}"
  requester_tokens = "REQUESTERS={token_list(requesters)}"
  settings: List<Str> = ["--listen", "127.0.0.1:8090", translator_tokens, requester_tokens]
  scenarios.run(main, settings: settings, () => {
    sign_everyone_in()
    scenario()
  })
}

// ## Connections

test "a client signs in once, with a token for its role" {
  with_server(() => {
    greeting = sign_in_request("translator", token_of("ann"))
    expect send("laptop", greeting) == `{"reply":"welcome","name":"ann","role":"translator"}`
    expect kind(send("laptop", greeting)) == "already_signed_in"
  })
}

test "any other first line closes the connection, and the lines after it aren't run" {
  with_server(() => {
    registration = `{"op":"register","pairs":[{"from":"en","to":"fr"}],"daily_capacity":5}`
    (line, code) = each(
      (sign_in_request("translator", "guess"), "bad_token"),
      (sign_in_request("translator", token_of("rita")), "bad_token"),
      (copy registration, "not_signed_in"),
      ("hello", "not_signed_in"),
      ("x".repeat(2_000), "too_long"),
    )
    reply = write_bytes("stranger", "{line}\n{registration}\n", 1s)
    expect kind(reply.bytes().utf8_lossy()) == code
    expect reply.is_closed()
    submit("memo", "fr")
    expect progress() == "fr unrouted"
  })
}

test "a caller can use 100 connections at once, and another when one of them closes" {
  with_server(() => {
    register("ann", "en>fr")
    for i in 1..100 {
      connect("laptop {i}", "ann")
      expect take_task("laptop {i}") == "nothing_ready"
    }

    greeting = sign_in_request("translator", token_of("ann"))
    refusal = write_bytes("one more", "{greeting}\n", 1s)
    expect kind(refusal.bytes().utf8_lossy()) == "too_many_connections" and refusal.is_closed()
    connect("bo's laptop", "bo")

    begin_waiting("ann")
    close("ann")
    connect("phone", "ann")
  })
}

test "a shutdown doesn't wait for idle clients" {
  with_server(() => {
    since = checkpoint()
    send_sigterm()
    expect since.exit_codes() == [0]
    expect checkpoint().at - since.at < 1000
  })
}

// ## Changing the limit

test "a lower limit drops a route that nobody has started, and outlasts a restart" {
  with_server(() => {
    register_french_relay()
    submit("memo", "mt", limit: 1)
    expect set_limit(0) == "ok" and progress() == "mt unrouted"
    expect take_task("ann") == "nothing_ready"

    restart()
    register("cy", "en>de de>mt")
    expect limit_of() == 0 and progress() == "mt unrouted"
  })
}

test "a new limit leaves held and finished versions as they are, with their deadlines" {
  with_server(() => {
    register("ann", "en>de en>fr")
    register("bo", "fr>mt")
    submit_timed("memo", "de fr mt", 600, limit: 0)
    translate("ann", "Hallo")
    expect take_task("ann") == "1 en>fr: Hello"
    :status(before) = json.decode<Reply>(send("rita", status_request(1))) else panic("no status")
    expect before.versions[1].revision == 2 and before.versions[2].due_at is not none

    :status(after) = json.decode<Reply>(send("rita", limit_request(1))) else panic("no status")
    expect after.versions[..3] == before.versions
    expect progress() == "en>de finished, en>fr held, en>fr>mt blocked"
    expect send("ann", return_request(held("ann")[0], "Bonjour"))
      == `{"reply":"confirmed","revision":3}`
    expect take_task("bo") == "1 fr>mt: Bonjour"
  })
}

test "a higher limit plans no route through an excluded translator" {
  with_server(() => {
    register("ann", "en>mt fr>mt")
    register("bo", "en>fr")
    submit("memo", "mt", limit: 0)
    turn_down("ann")
    expect set_limit(1) == "ok" and excluded() == "mt ann declined" and progress() == "mt unrouted"
    register("cy", "fr>mt")
    expect progress() == "en>fr ready, en>fr>mt blocked"
  })
}

test "the same limit again replans nothing, and another one does" {
  with_server(() => {
    register_french_relay()
    submit("memo", "mt", limit: 1)
    for (name, text) in [("ann", "Bonjour"), ("bo", "Bonġu")] { translate(name, text) }
    register("cy", "en>mt")
    expect correct("rita", "fr", 2, "Salut") == "mt"
    expect progress() == "en>fr finished, en>fr>mt ready"
    expect set_limit(1) == "ok" and progress() == "en>fr finished, en>fr>mt ready"
    expect set_limit(each(2, 0)) == "ok" and progress() == "en>fr finished, en>mt ready"
  })
}

test "only its owner sets a document's limit, to a whole number from 0 to 10" {
  with_server(() => {
    submit("memo", "mt", limit: 1)
    before = send("rita", status_request(1))
    expect kind(send("rita", `{"op":"set_limit","document":1}`)) == "malformed"
    for number in ["-1", "11", "1.5", "2.0", "1e0", "null", `"2"`] {
      line = request("set_limit").put("document", 1).raw("max_intermediates", number).finish()
      expect kind(send("rita", line)) == "malformed"
    }

    expect set_limit(2, id: 99) == "not_found"
    for limit in [1, 2] {
      expect kind(send("ray", limit_request(limit))) == "not_found"
    }

    expect kind(send("ann", limit_request(2))) == "wrong_role"
    expect send("rita", status_request(1)) == before and limit_of() == 1
  })
}

test "a limit can't go below the intermediates of a version that's held or finished" {
  with_server(() => {
    register_french_relay()
    submit("memo", "mt", limit: 5)
    translate("ann", "Bonjour")
    expect take_task("bo") == "1 fr>mt: Bonjour"
    is_finished = each(false, true)
    if is_finished { finish("bo", "Bonġu") }
    expect set_limit(0) == "limit_too_low" and set_limit(1) == "ok"

    if is_finished {
      expect correct("rita", "fr", 2, "Salut") == "mt"
    } else {
      expect recall("mt", "bo") == "ok"
    }

    expect set_limit(0) == "ok" and progress() == "en>fr finished, mt unrouted"
  })
}

test "a higher limit reaches a target by way of a finished version's own route" {
  with_server(() => {
    register("ann", "en>fr fr>it")
    submit("memo", "it ga", limit: 1)
    for text in ["Bonjour", "Ciao"] { translate("ann", text) }
    register("bo", "en>it it>mt mt>ga")
    expect set_limit(2) == "ok" and progress().ends_with("en>fr>it finished, ga unrouted")
    expect set_limit(3) == "ok" and progress().ends_with("en>fr>it>mt>ga blocked")
  })
}

test "when a lower limit races with taking a task that's too deep for it, only one succeeds" {
  with_server(() => {
    register_french_relay()
    submit("memo", "mt", limit: 1)
    translate("ann", "Bonjour")
    (lowered, taken) = simulate(only: [], () => {
      tasks.all(() => send("rita", limit_request(0)), () => take_task("bo"))
    })

    expect (kind(lowered), taken, limit_of(), progress()) is (
      "status",
      "nothing_ready",
      0,
      "en>fr finished, mt unrouted",
    ) | ("limit_too_low", "1 fr>mt: Bonjour", 1, "en>fr finished, en>fr>mt held")
  })
}

test "a higher limit that races with a registration still gets its route" {
  with_server(() => {
    register("ann", "en>fr")
    submit("memo", "mt", limit: 0)
    (raised, _) = simulate(only: [], () => {
      tasks.all(() => send("rita", limit_request(1)), () => register("bo", "fr>mt"))
    })

    expect kind(raised) == "status" and progress() == "en>fr ready, en>fr>mt blocked"
  })
}

// ## Privacy

// Ray uses up two document numbers in each of these, since that much can be learned.
type RaysWork = deleted | waiting | under_way | declined | finished

fn let_ray_work(work: RaysWork) {
  register("di", "en>de")
  for reference in ["memo", "merger"] {
    expect kind(send("ray", submit_request(reference, "de ga"))) == "status"
  }

  match work {
    :deleted => for id in [1, 2] { expect send("ray", delete_request(id)) == ok }
    :waiting => {}
    :under_way => { expect take_task("di") == "1 en>de: Hello" }
    :declined => turn_down("di")
    :finished => {
      for text in ["Hallo", "Servus"] { translate("di", text) }
      expect correct("ray", "de", 2, "Fusion") == ""
    }
  }
}

// Returns the replies to each kind of request from Rita and Ann, about Ray's documents, about
// Rita's own and about one that doesn't exist.
fn outsiders_replies(work: RaysWork) -> List<Text> {
  var replies = List<Text>()
  with_server(() => {
    let_ray_work(work)
    register("ann", "en>fr")
    replies.push(send("rita", submit_request("memo", "fr de")))
    for _ in 0..2 { replies.push(send("ann", take_request)) }
    for id in 1..=4 {
      lines = [submit_request("memo", "fr"), list_request, held_request, status_request(id)]
      for line in lines + guesses_about(id) + [limit_request(2, id), limit_request(0, id)] {
        for name in ["rita", "ann"] { replies.push(send(name, line)) }
      }

      replies.push(send("rita", delete_request(id)))
    }
  })

  replies.map(reply => without_time_taken(reply))
}

// Ray's work takes time, so what follows it happens at another moment in each scene.
fn without_time_taken(reply: Str) -> Text {
  (before, some(rest)) = reply.cut_text(`"taken_at":"`) else return reply
  "{before}a time{rest.cut('"').1 else panic("the time has a closing quote")}"
}

fn guesses_about(id: Int) -> List<Text> {
  [("en", "Hello"), ("de", "Servus"), ("de", "Fusion"), ("fr", "Bonjour")].flat_map(
    ((to, text)) => [
      read_request(to, id),
      correct_request(to, 2, text, id),
      return_request(Task { document: id, from: "en", to, source_revision: 1 }, text),
      decline_request(to, id),
      assignment_request("recall", to, "di", id),
      assignment_request("readmit", to, "di", id),
    ]
  )
}

test "outsiders get the same replies, whatever another requester's documents hold" {
  replies = outsiders_replies(:deleted)
  expect replies == outsiders_replies(each(RaysWork.waiting, :under_way, :declined, :finished))

  // They were answered, and not just refused.
  for expected in [
    "status", "exists", "list", "task", "held", "version", "corrected", "confirmed",
  ] {
    expect replies.any(reply => kind(reply) == expected)
  }
}

test "document numbers show how many documents others have submitted" {
  with_server(() => {
    submit("first", "fr")
    for reference in ["a", "b"] { _ = send("ray", submit_request(reference, "fr")) }
    submit("second", "fr")
    expect listed("rita") == [1, 4]
  })
}

test "a translator learns their version's route, and the languages that their correction requeues" {
  with_server(() => {
    finish_relay()
    expect send("bo", read_request("it")).contains(`{"from":"en","to":"fr","translator":"ann"}`)
    expect correct("ann", "fr", 2, "Salut") == "it mt"
    for language in ["en", "de", "it", "mt"] { expect text_of("ann", language) == "not_found" }
  })
}

test "someone who has left can't test a guess at a corrected text by returning it" {
  with_server(() => {
    register("ann", "en>fr")
    submit("memo", "fr")
    _ = take_task("ann")
    task = held("ann")[0]
    finish("ann", "Bonjour")
    leave("ann")
    expect correct("rita", "fr", 2, "Oui") == "" and text_of("ann", "fr") == "not_found"
    for guess in ["Oui", "Non"] {
      expect kind(send("ann", return_request(task, guess))) == "not_held"
    }
  })
}

// ## Full memory

test "when memory is full, whatever would add to the plans waits until there's room" {
  with_server(() => {
    register("ann", "en>de")
    register("bo", "en>it it>de")
    submit("memo", "de")
    translate("ann", "Hallo")
    for reference in ["a", "b"] { submit(reference, "de") }

    runtime.simulate_memory_shortage(true)
    leave("ann")
    expect progress(2) == "en>de ready"
    expect correct("rita", "en", 1, "Hi") == "try_later" and text_of("rita", "de") == "Hallo"
    expect kind(send("rita", submit_request("late", "fr"))) == "try_later"
    expect kind(send("rita", submit_request("memo", "fr"))) == "exists"
    expect correct("rita", "de", 2, "Servus") == ""

    runtime.simulate_memory_shortage(false)
    wait(6s)
    for id in [2, 3] { expect progress(id) == "en>it ready, en>it>de blocked" }
    expect correct("rita", "en", 1, "Hi") == "de"
    submit("late", "fr")
  })
}

test "when memory is full, a new limit is refused only if it makes the plan larger" {
  with_server(() => {
    register_french_relay()
    for (reference, limit) in [("a", 0), ("b", 1)] { submit(reference, "mt", limit) }

    runtime.simulate_memory_shortage(true)
    expect set_limit(1) == "try_later" and set_limit(0) == "ok"
    expect set_limit(10, id: 2) == "ok" and progress(2) == "en>fr ready, en>fr>mt blocked"
    expect set_limit(0, id: 2) == "ok" and progress(2) == "mt unrouted"

    runtime.simulate_memory_shortage(false)
    expect set_limit(1) == "ok" and progress() == "en>fr ready, en>fr>mt blocked"
  })
}
