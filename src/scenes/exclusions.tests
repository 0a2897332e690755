// Declining, recalling and readmitting. waiting.tests has what they do to a wait.
import tasks
import server/scenarios
import /src/main { with_server }
import ./helpers/clients { kind, restart, send }
import ./helpers/requests {
  assignment_request, correct_request, decline_request, return_request, status_request,
  take_request,
}
import ./helpers/steps {
  correct, excluded, finish, finish_relay, held, leave, ok, progress, readmit, recall, register,
  register_french_relay, submit, take_task, text_of, translate, turn_down,
}

with scenarios

// ## Declining

test "only its holder can decline a task, and they still get the document's other languages" {
  with_server(() => {
    register("ann", "en>fr fr>mt")
    register("bo", "en>fr")
    submit("memo", "mt", limit: 1)
    expect kind(send("ann", decline_request("fr"))) == "not_held"
    expect take_task("ann") == "1 en>fr: Hello"
    for name in ["bo", "cy"] { expect kind(send(name, decline_request("fr"))) == "not_held" }
    for wrong in [decline_request("mt"), decline_request("fr", 2), decline_request("fr", 1, 2)] {
      expect kind(send("ann", wrong)) == "not_held"
    }

    expect not send("rita", status_request(1)).contains("excluded")
    expect send("ann", decline_request("fr")) == ok
    expect kind(send("ann", decline_request("fr"))) == "not_held"
    expect take_task("ann") == "nothing_ready" and text_of("ann", "en") == "not_found"
    translate("bo", "Salut")
    expect kind(send("bo", decline_request("fr"))) == "not_held"
    expect take_task("ann") == "1 fr>mt: Salut"
  })
}

test "a declined target takes a detour within its limit, and other documents are unaffected" {
  with_server(() => {
    register("ann", "en>mt")
    register("bo", "en>fr")
    register("cy", "fr>mt")
    for (reference, limit) in [("a", 0), ("b", 1), ("c", 1)] { submit(reference, "mt", limit) }
    for _ in 0..2 { turn_down("ann") }
    expect progress(1) == "mt unrouted" and progress(2) == "en>fr ready, en>fr>mt blocked"
    expect take_task("bo") == "2 en>fr: Hello"
    expect progress(3) == "en>mt ready" and take_task("ann") == "3 en>mt: Hello"
  })
}

test "a declined task counts toward capacity, and the exclusion shapes a correction's plan" {
  with_server(() => {
    for name in ["ann", "bo"] { register(name, "en>fr", capacity: 1) }
    for reference in ["a", "b"] { submit(reference, "fr", limit: 1) }
    turn_down("ann")
    expect take_task("ann") == "at_capacity"
    expect take_task("bo") == "1 en>fr: Hello"
    finish("bo", "Salut")
    expect take_task("bo") == "at_capacity"
    leave("bo")
    expect send("rita", correct_request("en", 1, "Hi"))
      == `{"reply":"corrected","revision":3,"requeued":["fr"]}`
    expect progress(1) == "fr unrouted" and progress(2) == "en>fr ready"
  })
}

test "exclusions are listed by language, and then by translator" {
  with_server(() => {
    for name in ["ann", "bo"] { register(name, "en>fr") }
    register("cy", "en>de")
    submit("memo", "fr de")
    for name in ["bo", "ann", "cy"] { turn_down(name) }
    expect excluded() == "de cy declined, fr ann declined, fr bo declined"
    expect progress() == "fr unrouted, de unrouted"
  })
}

// ## Recalling and readmitting

test "only its owner can recall a task, from its holder, and the document is replanned" {
  with_server(() => {
    register_french_relay()
    submit("memo", "mt", limit: 1)
    expect send("ann", take_request)
      == `{"reply":"task","task":{"document":1,"from":"en","to":"fr","source_revision":1},"text":"Hello"}`
    register("cy", "en>de de>mt")
    expect progress() == "en>fr held, en>fr>mt blocked"

    expect recall("fr", "bo") == "not_held" and recall("mt", "bo") == "not_held"
    expect kind(send("ray", assignment_request("recall", "fr", "ann"))) == "not_found"
    expect recall("fr", "ann") == "ok"
    expect progress() == "en>de ready, en>de>mt blocked" and excluded() == "fr ann recalled"
    expect recall("fr", "ann") == "not_held" and held("ann").is_empty()

    expect kind(send("ray", assignment_request("readmit", "fr", "ann"))) == "not_found"
    translate("cy", "Hallo")
    expect recall("de", "cy") == "not_held" and excluded() == "fr ann recalled"
  })
}

test "an exclusion covers every source, and only readmitting ends it" {
  with_server(() => {
    register("ann", "en>mt fr>mt")
    register("bo", "en>fr")
    submit("memo", "mt", limit: 1)
    turn_down("ann")
    for step in 0..5 {
      match step {
        0 => {}
        1 => {
          leave("ann")
          register("ann", "en>mt fr>mt")
        }
        2 => {
          expect send("rita", correct_request("en", 1, "Hi")).contains(`"revision":2`)
        }
        3 => restart()
        else => {
          expect readmit("mt", "bo") == "ok" and readmit("fr", "ann") == "ok"
        }
      }

      expect progress() == "mt unrouted" and excluded() == "mt ann declined"
      expect take_task("ann") == "nothing_ready" and take_task("bo") == "nothing_ready"
    }

    expect readmit("mt", "ann") == "ok"
    expect progress() == "en>mt ready" and not send("rita", status_request(1)).contains("excluded")
    expect take_task("ann") == "1 en>mt: Hi"
  })
}

test "readmitting someone who isn't excluded doesn't even replan" {
  with_server(() => {
    finish_relay()
    register("di", "en>de de>mt")
    _ = correct("rita", "it", 3, "Salve")
    expect readmit("mt", "di") == "ok" and progress().ends_with("en>fr>it>mt ready")
  })
}

test "a return that races with a recall is either confirmed or refused" {
  with_server(() => {
    for name in ["ann", "bo"] { register(name, "en>fr") }
    submit("memo", "fr")
    _ = take_task("ann")
    returning = return_request(held("ann")[0], "Bonjour")
    (returned, recalled) =
      simulate(only: [], () => tasks.all(() => send("ann", returning), () => recall("fr", "ann")))
    expect (kind(returned), recalled, text_of("rita", "fr"), excluded()) is (
      "confirmed",
      "not_held",
      "Bonjour",
      "",
    ) | ("not_held", "ok", "not_finished", "fr ann recalled")
  })
}
