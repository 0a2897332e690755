// Leaving, dropping a pair, and the replanning that follows a change to the roster.
import json
import tasks
import server/scenarios { close, kill, power_loss, set_disk_fault, start, wait, write_bytes }
import /src/main { with_server }
import ./helpers/clients { connect, kind, send, sign_everyone_in_again, token_list }
import ./helpers/requests { leave_request, return_request, status_request }
import ./helpers/steps {
  arrived, finish, held, leave, ok, progress, register, submit, take_task, translate,
}

with scenarios

test "a leaver's task goes to a colleague, and their late text is refused" {
  with_server(() => {
    for name in ["ann", "bo"] { register(name, "en>fr") }
    submit("memo", "fr")
    _ = take_task("ann")
    task = held("ann")[0]
    for _ in 0..2 { leave("ann") }
    expect kind(send("ann", return_request(task, "Bonjour"))) == "not_held"
    expect take_task("ann") == "not_registered"
    expect take_task("bo") == "1 en>fr: Hello"
  })
}

test "when someone leaves, only the unfinished branches are replanned" {
  with_server(() => {
    register("ann", "en>fi en>de")
    register("bo", "fi>et fi>lt fi>lv")
    register("cy", "de>lt")
    submit("memo", "et lt lv")
    for name in ["ann", "bo"] { translate(name, "Hei") }
    expect take_task("bo") == "1 fi>lt: Hei"
    leave("bo")
    expect progress()
      == "en>de ready, en>fi finished, en>fi>et finished, en>de>lt blocked, lv unrouted"
  })
}

test "a newcomer gives a target a route or a shorter one, but work under way stays" {
  with_server(() => {
    register("ann", "en>fr fr>it fr>mt")
    submit("memo", "it mt ga")
    translate("ann", "Bonjour")
    expect take_task("ann") == "1 fr>it: Bonjour"

    register("bo", "en>it en>mt en>ga")
    expect progress() == "en>fr finished, en>ga ready, en>mt ready, en>fr>it held"
  })
}

test "an unneeded intermediate doesn't keep a document unfinished, and goes when its holder does" {
  with_server(() => {
    register("ann", "en>fr fr>mt")
    submit("memo", "mt")
    _ = take_task("ann")
    register("bo", "en>mt")
    translate("bo", "Bonġu")
    expect progress() == "en>fr held, en>mt finished"
    expect json.parse(send("rita", status_request(1))).at("finished").bool()

    leave("ann")
    expect progress() == "en>mt finished"
  })
}

test "dropping a pair gives up its tasks, and pausing doesn't" {
  with_server(() => {
    register("ann", "en>de en>fr")
    submit("memo", "de fr")
    for _ in 0..2 { _ = take_task("ann") }
    register("ann", "en>fr", capacity: 0)
    expect progress() == "en>fr held, de unrouted"
    finish("ann", "Bonjour")
  })
}

test "a translator whose token is withdrawn has left after the restart" {
  with_server(() => {
    register("ann", "en>fr")
    register("bo", "en>de de>fr")
    submit("memo", "fr")
    _ = take_task("ann")

    kill()
    start(["TRANSLATORS={token_list(["bo"])}"])
    close("rita")
    connect("rita", "rita")
    expect progress() == "en>de ready, en>de>fr blocked"
  })
}

test "a return that races with leaving is either confirmed or requeued" {
  with_server(() => {
    for name in ["ann", "bo"] { register(name, "en>fr") }
    submit("memo", "fr")
    _ = take_task("ann")
    connect("laptop", "ann")
    returning = return_request(held("ann")[0], "Bonjour")
    (reply, _) =
      simulate(only: [], () => tasks.all(() => send("ann", returning), () => leave("laptop")))
    expect (kind(reply), progress()) is ("confirmed", "en>fr finished")
      | ("not_held", "en>fr ready")
  })
}

// Ann holds three tasks, whose plans are so large that each is released by a change of its own.
fn hold_tasks_in_large_plans() {
  targets = List.filled_by(100, i => "xx-{i}")
  for name in ["ann", "cy"] { register(name, "en>fr") }
  register("bo", targets.map(target => "fr>{target}").join(" "))
  for reference in ["a", "b", "c"] {
    submit(reference, targets.join(" "))
    _ = take_task("ann")
  }
}

test "a crash while someone's tasks are being released leaves them with none" {
  with_server(() => {
    hold_tasks_in_large_plans()
    connect("laptop", "ann")
    set_disk_fault(:slow(1s))
    expect write_bytes("ann", "{leave_request}\n", 2_500ms).bytes().is_empty()
    expect held("laptop").size == 2
    power_loss()
    set_disk_fault(:ok)
    start([])
    sign_everyone_in_again()
    expect held("ann").is_empty() and take_task("ann") == "not_registered"
    expect take_task("cy") == "1 en>fr: Hello"
  })
}

test "someone who registers again while they're leaving gets none of their tasks back" {
  with_server(() => {
    hold_tasks_in_large_plans()
    connect("laptop", "ann")
    set_disk_fault(:slow(1s))
    expect write_bytes("ann", "{leave_request}\n", each(1ms, 1_500ms, 2_500ms)).bytes().is_empty()
    register("laptop", "en>fr en>de")
    expect arrived("ann") == "ok" and held("laptop").is_empty()
    expect take_task("laptop") == "1 en>fr: Hello"
  })
}

test "whatever fails, someone who is leaving ends up with all of their tasks or none" {
  with_server(() => {
    hold_tasks_in_large_plans()
    reply = simulate(() => send("ann", leave_request))

    sign_everyone_in_again()
    wait(10s)
    if take_task("ann") == "not_registered" {
      expect kind(reply) != "try_later" and held("ann").is_empty()
    } else {
      expect reply != ok and held("ann").size == 3
    }
  })
}

test "replanning that has many batches goes on by itself, even after a kill" {
  with_server(() => {
    for i in 0..210 { submit("memo {i}", "fr") }
    if each(false, true) {
      set_disk_fault(:slow(1s))
      register("ann", "en>fr")
      expect progress(210) == "fr unrouted"
      kill()
      set_disk_fault(:ok)
      start([])
      close("rita")
      connect("rita", "rita")
    } else {
      register("ann", "en>fr")
    }

    wait(1s)
    expect progress(210) == "en>fr ready"
  })
}
