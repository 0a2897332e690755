// Each of these runs many times, with a different crash, power loss or disk fault in `simulate`.
import server/scenarios { move_clock, wait }
import /src/main { with_server }
import ./helpers/clients { kind, send, sign_everyone_in_again }
import ./helpers/requests { assignment_request, leave_request, limit_request, return_request }
import ./helpers/steps {
  correct, excluded, held, limit_of, ok, progress, register, register_french_relay, submit,
  submit_timed, take_task, text_of, translate,
}

with scenarios

test "whatever fails, a returned text is kept if it was confirmed, and is otherwise still held" {
  with_server(() => {
    register_french_relay()
    submit("memo", "mt")
    _ = take_task("ann")
    returning = return_request(held("ann")[0], "Bonjour")
    reply = simulate(() => send("ann", returning))

    sign_everyone_in_again()
    if progress() != "en>fr finished, en>fr>mt ready" {
      expect kind(reply) != "confirmed" and progress() == "en>fr held, en>fr>mt blocked"
    }

    expect kind(send("ann", returning)) == "confirmed"
    expect take_task("bo") == "1 fr>mt: Bonjour"
  })
}

test "whatever fails, a correction and its requeuing happen together or not at all" {
  with_server(() => {
    register("ann", "en>fr")
    submit("memo", "fr")
    translate("ann", "Bonjour")
    reply = simulate(() => correct("rita", "en", 1, "Goodbye"))

    sign_everyone_in_again()
    texts = "{text_of("rita", "en")} {text_of("rita", "fr")}"
    expect texts == "Goodbye not_finished" or (texts == "Hello Bonjour" and reply != "fr")
  })
}

test "whatever fails, a task is either held or still in the queue" {
  with_server(() => {
    register("ann", "en>fr", capacity: 1)
    submit("memo", "fr")
    reply = simulate(() => take_task("ann"))

    sign_everyone_in_again()
    if held("ann").is_empty() {
      expect reply != "1 en>fr: Hello" and take_task("ann") == "1 en>fr: Hello"
    } else {
      expect text_of("ann", "en") == "Hello" and take_task("ann") == "at_capacity"
    }
  })
}

test "whatever fails, someone who has left loses their task and the document is replanned" {
  with_server(() => {
    register("ann", "en>fr")
    register("bo", "en>de de>fr")
    submit("memo", "fr")
    _ = take_task("ann")
    reply = simulate(() => send("ann", leave_request))

    sign_everyone_in_again()
    wait(10s)
    if take_task("ann") == "not_registered" {
      expect progress() == "en>de ready, en>de>fr blocked"
    } else {
      expect reply != ok and progress() == "en>fr held"
    }
  })
}

test "whatever fails, a recall excludes and replans, or does nothing" {
  with_server(() => {
    register("ann", "en>fr")
    register("bo", "en>de de>fr")
    submit("memo", "fr")
    _ = take_task("ann")
    reply = simulate(() => send("rita", assignment_request("recall", "fr", "ann")))

    sign_everyone_in_again()
    if held("ann").is_empty() {
      expect progress() == "en>de ready, en>de>fr blocked" and excluded() == "fr ann recalled"
    } else {
      expect kind(reply) != "status" and progress() == "en>fr held" and excluded() == ""
    }
  })
}

test "whatever fails, a takeover leaves the task with exactly one holder" {
  with_server(() => {
    for name in ["ann", "bo"] { register(name, "en>fr") }
    submit_timed("memo", "fr", 600)
    _ = take_task("ann")
    move_clock(10m)
    reply = simulate(() => take_task("bo"))

    sign_everyone_in_again()
    if held("bo").is_empty() {
      expect reply != "1 en>fr: Hello" and held("ann").size == 1 and excluded() == ""
    } else {
      expect held("ann").is_empty() and excluded() == "fr ann overdue"
    }
  })
}

test "whatever fails, a new limit and its plan are saved together or not at all" {
  with_server(() => {
    register_french_relay()
    submit("memo", "mt", limit: 0)
    reply = simulate(() => send("rita", limit_request(1)))

    sign_everyone_in_again()
    if limit_of() == 1 {
      expect kind(reply) != "try_later" and progress() == "en>fr ready, en>fr>mt blocked"
    } else {
      expect kind(reply) != "status" and limit_of() == 0 and progress() == "mt unrouted"
    }
  })
}
