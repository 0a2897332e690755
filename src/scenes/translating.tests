// Taking and returning tasks, within a daily capacity.
import json
import tasks
import server/scenarios { close, day, move_clock }
import /src/main { with_server }
import /src/work { Task }
import ./helpers/clients { connect, kind, send, translators }
import ./helpers/requests { return_request, status_request }
import ./helpers/steps { finish, held, progress, register, submit, take_task }

with scenarios

test "a task goes to someone who handles its pair, once its source is confirmed" {
  with_server(() => {
    register("ann", "en>fr")
    register("bo", "fr>mt fr>en")
    submit("memo", "mt")
    expect take_task("bo") == "nothing_ready"
    expect take_task("cy") == "not_registered"
    expect take_task("ann") == "1 en>fr: Hello"
    expect take_task("bo") == "nothing_ready"
    expect progress() == "en>fr held, en>fr>mt blocked"

    finish("ann", "Bonjour")
    expect take_task("ann") == "nothing_ready"
    expect take_task("bo") == "1 fr>mt: Bonjour"
    finish("bo", "Bonġu")

    status = json.parse(send("rita", status_request(1)))
    expect status.at("finished").bool()
    expect status.at("versions").item(2).at("route").json()
      == `[{"from":"en","to":"fr","translator":"ann"},{"from":"fr","to":"mt","translator":"bo"}]`
  })
}

test "the oldest document goes first, and within it the version that others wait for" {
  with_server(() => {
    register("ann", "en>de en>fr")
    register("bo", "fr>mt")
    submit("first", "de mt")
    submit("second", "de")
    expect List.filled_by(3, _ => take_task("ann"))
      == ["1 en>fr: Hello", "1 en>de: Hello", "2 en>de: Hello"]
  })
}

test "a task stays held through a lost connection, and only its holder can return it" {
  with_server(() => {
    for name in ["ann", "bo"] { register(name, "en>fr") }
    submit("memo", "fr")
    expect take_task("ann") == "1 en>fr: Hello"
    close("ann")
    move_clock(day * 30)
    expect take_task("bo") == "nothing_ready"

    connect("ann", "ann")
    task = Task { document: 1, from: "en", to: "fr", source_revision: 1 }
    expect held("ann") == [task] and held("bo").is_empty()
    expect kind(send("bo", return_request(task, "Salut"))) == "not_held"
    finish("ann", "Bonjour")
  })
}

test "returning the same text again is harmless, and a different one is refused" {
  with_server(() => {
    register("ann", "en>fr")
    submit("memo", "fr")
    _ = take_task("ann")
    task = held("ann")[0]
    for _ in 0..2 {
      expect send("ann", return_request(task, "Bonjour")) == `{"reply":"confirmed","revision":2}`
    }

    expect kind(send("ann", return_request(task, "Salut"))) == "not_held"
    expect kind(send("bo", return_request(task, "Bonjour"))) == "not_held"
  })
}

test "capacity comes back with a new day, and not by registering again or a clock set back" {
  with_server(() => {
    register("ann", "en>fr", capacity: 1)
    for reference in ["a", "b", "c"] { submit(reference, "fr") }
    expect take_task("ann") == "1 en>fr: Hello"
    finish("ann", "Bonjour")
    register("ann", "en>fr", capacity: 1)
    expect take_task("ann") == "at_capacity"

    move_clock(day)
    expect take_task("ann") == "2 en>fr: Hello"
    move_clock(-day)
    expect take_task("ann") == "at_capacity"
  })
}

test "when translators ask at once, a task goes to just one of them" {
  with_server(() => {
    for name in translators { register(name, "en>fr") }
    submit("memo", "fr")
    replies = simulate(only: [], () => tasks.map(translators[..3], name => take_task(name)))
    expect replies.sorted() == ["1 en>fr: Hello", "nothing_ready", "nothing_ready"]
  })
}

test "a translator's connections share one capacity" {
  with_server(() => {
    register("ann", "en>fr", capacity: 1)
    for reference in ["a", "b"] { submit(reference, "fr") }
    connect("laptop", "ann")
    replies = simulate(only: [], () => tasks.map(["ann", "laptop"], name => take_task(name)))
    expect replies.sorted() == ["1 en>fr: Hello", "at_capacity"]
  })
}
