// Changing a document's limit on intermediates.
import json
import tasks
import server/scenarios
import /src/main { with_server }
import /src/protocol { Reply }
import ./helpers/clients { kind, restart, send }
import ./helpers/requests { limit_request, request, return_request, status_request }
import ./helpers/steps {
  correct, excluded, finish, held, limit_of, progress, recall, register, register_french_relay,
  set_limit, submit, submit_timed, take_task, translate, turn_down,
}

with scenarios

test "a lower limit drops a route that nobody has started, and outlasts a restart" {
  with_server(() => {
    register_french_relay()
    submit("memo", "mt", limit: 1)
    expect set_limit(0) == "ok" and progress() == "mt unrouted"
    expect take_task("ann") == "nothing_ready"

    restart()
    register("cy", "en>de de>mt")
    expect limit_of() == 0 and progress() == "mt unrouted"
  })
}

test "a new limit leaves held and finished versions as they are, with their deadlines" {
  with_server(() => {
    register("ann", "en>de en>fr")
    register("bo", "fr>mt")
    submit_timed("memo", "de fr mt", 600, limit: 0)
    translate("ann", "Hallo")
    expect take_task("ann") == "1 en>fr: Hello"
    :status(before) = json.decode<Reply>(send("rita", status_request(1))) else panic("no status")
    expect before.versions[1].revision == 2 and before.versions[2].due_at is not none

    :status(after) = json.decode<Reply>(send("rita", limit_request(1))) else panic("no status")
    expect after.versions[..3] == before.versions
    expect progress() == "en>de finished, en>fr held, en>fr>mt blocked"
    expect send("ann", return_request(held("ann")[0], "Bonjour"))
      == `{"reply":"confirmed","revision":3}`
    expect take_task("bo") == "1 fr>mt: Bonjour"
  })
}

test "a higher limit plans no route through an excluded translator" {
  with_server(() => {
    register("ann", "en>mt fr>mt")
    register("bo", "en>fr")
    submit("memo", "mt", limit: 0)
    turn_down("ann")
    expect set_limit(1) == "ok" and excluded() == "mt ann declined" and progress() == "mt unrouted"
    register("cy", "fr>mt")
    expect progress() == "en>fr ready, en>fr>mt blocked"
  })
}

test "the same limit again replans nothing, and another one does" {
  with_server(() => {
    register_french_relay()
    submit("memo", "mt", limit: 1)
    for (name, text) in [("ann", "Bonjour"), ("bo", "Bonġu")] { translate(name, text) }
    register("cy", "en>mt")
    expect correct("rita", "fr", 2, "Salut") == "mt"
    expect progress() == "en>fr finished, en>fr>mt ready"
    expect set_limit(1) == "ok" and progress() == "en>fr finished, en>fr>mt ready"
    expect set_limit(each(2, 0)) == "ok" and progress() == "en>fr finished, en>mt ready"
  })
}

test "only its owner sets a document's limit, to a whole number from 0 to 10" {
  with_server(() => {
    submit("memo", "mt", limit: 1)
    before = send("rita", status_request(1))
    expect kind(send("rita", `{"op":"set_limit","document":1}`)) == "malformed"
    for number in ["-1", "11", "1.5", "2.0", "1e0", "null", `"2"`] {
      line = request("set_limit").put("document", 1).raw("max_intermediates", number).finish()
      expect kind(send("rita", line)) == "malformed"
    }

    expect set_limit(2, id: 99) == "not_found"
    for limit in [1, 2] {
      expect kind(send("ray", limit_request(limit))) == "not_found"
    }

    expect kind(send("ann", limit_request(2))) == "wrong_role"
    expect send("rita", status_request(1)) == before and limit_of() == 1
  })
}

test "a limit can't go below the intermediates of a version that's held or finished" {
  with_server(() => {
    register_french_relay()
    submit("memo", "mt", limit: 5)
    translate("ann", "Bonjour")
    expect take_task("bo") == "1 fr>mt: Bonjour"
    is_finished = each(false, true)
    if is_finished { finish("bo", "Bonġu") }
    expect set_limit(0) == "limit_too_low" and set_limit(1) == "ok"

    if is_finished {
      expect correct("rita", "fr", 2, "Salut") == "mt"
    } else {
      expect recall("mt", "bo") == "ok"
    }

    expect set_limit(0) == "ok" and progress() == "en>fr finished, mt unrouted"
  })
}

test "a higher limit reaches a target by way of a finished version's own route" {
  with_server(() => {
    register("ann", "en>fr fr>it")
    submit("memo", "it ga", limit: 1)
    for text in ["Bonjour", "Ciao"] { translate("ann", text) }
    register("bo", "en>it it>mt mt>ga")
    expect set_limit(2) == "ok" and progress().ends_with("en>fr>it finished, ga unrouted")
    expect set_limit(3) == "ok" and progress().ends_with("en>fr>it>mt>ga blocked")
  })
}

test "when a lower limit races with taking a task that's too deep for it, only one succeeds" {
  with_server(() => {
    register_french_relay()
    submit("memo", "mt", limit: 1)
    translate("ann", "Bonjour")
    (lowered, taken) = simulate(only: [], () => {
      tasks.all(() => send("rita", limit_request(0)), () => take_task("bo"))
    })

    expect (kind(lowered), taken, limit_of(), progress()) is (
      "status",
      "nothing_ready",
      0,
      "en>fr finished, mt unrouted",
    ) | ("limit_too_low", "1 fr>mt: Bonjour", 1, "en>fr finished, en>fr>mt held")
  })
}

test "a higher limit that races with a registration still gets its route" {
  with_server(() => {
    register("ann", "en>fr")
    submit("memo", "mt", limit: 0)
    (raised, _) = simulate(only: [], () => {
      tasks.all(() => send("rita", limit_request(1)), () => register("bo", "fr>mt"))
    })

    expect kind(raised) == "status" and progress() == "en>fr ready, en>fr>mt blocked"
  })
}
