// What works when memory is said to be full. The scripts in test/ really fill it.
import runtime
import server/scenarios { wait }
import /src/main { with_server }
import ./helpers/clients { kind, send }
import ./helpers/requests { submit_request }
import ./helpers/steps {
  correct, leave, progress, register, register_french_relay, set_limit, submit, text_of, translate,
}

with scenarios

test "when memory is full, whatever would add to the plans waits until there's room" {
  with_server(() => {
    register("ann", "en>de")
    register("bo", "en>it it>de")
    submit("memo", "de")
    translate("ann", "Hallo")
    for reference in ["a", "b"] { submit(reference, "de") }

    runtime.simulate_memory_shortage(true)
    leave("ann")
    expect progress(2) == "en>de ready"
    expect correct("rita", "en", 1, "Hi") == "try_later" and text_of("rita", "de") == "Hallo"
    expect kind(send("rita", submit_request("late", "fr"))) == "try_later"
    expect kind(send("rita", submit_request("memo", "fr"))) == "exists"
    expect correct("rita", "de", 2, "Servus") == ""

    runtime.simulate_memory_shortage(false)
    wait(6s)
    for id in [2, 3] { expect progress(id) == "en>it ready, en>it>de blocked" }
    expect correct("rita", "en", 1, "Hi") == "de"
    submit("late", "fr")
  })
}

test "when memory is full, a new limit is refused only if it makes the plan larger" {
  with_server(() => {
    register_french_relay()
    for (reference, limit) in [("a", 0), ("b", 1)] { submit(reference, "mt", limit) }

    runtime.simulate_memory_shortage(true)
    expect set_limit(1) == "try_later" and set_limit(0) == "ok"
    expect set_limit(10, id: 2) == "ok" and progress(2) == "en>fr ready, en>fr>mt blocked"
    expect set_limit(0, id: 2) == "ok" and progress(2) == "mt unrouted"

    runtime.simulate_memory_shortage(false)
    expect set_limit(1) == "ok" and progress() == "en>fr ready, en>fr>mt blocked"
  })
}
