// Waiting for a task: all that can end a wait, and who is served first.
import time
import server/scenarios { checkpoint, close, day, move_clock, send_sigterm, wait, write_bytes }
import /src/main { with_server }
import ./helpers/clients { connect, kind, send, sign_everyone_in_again, translators }
import ./helpers/requests {
  assignment_request, correct_request, decline_request, held_request, limit_request, read_request,
  return_request, status_request, submit_request, wait_request,
}
import ./helpers/steps {
  arrived, begin_waiting, correct, excluded, finish, held, leave, limit_of, ok, progress, readmit,
  recall, register, register_french_relay, set_limit, submit, submit_timed, summary, take_task,
  text_of, times, turn_down,
}

with scenarios

// ## Who is given a task

test "a waiting translator gets the next stage as soon as its source is confirmed" {
  with_server(() => {
    register_french_relay()
    for name in ["ann", "bo"] { begin_waiting(name) }
    submit("memo", "mt")
    expect arrived("ann") == "1 en>fr: Hello" and arrived("bo") == "no reply"
    finish("ann", "Bonjour")
    expect arrived("bo") == "1 fr>mt: Bonjour"
  })
}

test "of several who wait, one gets the task and the rest wait for the next" {
  with_server(() => {
    names = translators[..3]
    for name in names {
      register(name, "en>fr")
      begin_waiting(name)
    }

    simulate(only: [], () => submit("first", "fr"))
    expect names.map(name => arrived(name)).sorted() == ["1 en>fr: Hello", "no reply", "no reply"]
    submit("second", "fr")
    expect names.map(name => arrived(name)).sorted() == ["2 en>fr: Hello", "no reply", "no reply"]
  })
}

test "tasks go to those who wait in the order that they began" {
  with_server(() => {
    for name in ["ann", "bo", "cy"] { register(name, "en>fr") }
    for name in ["cy", "ann", "bo"] { begin_waiting(name, seconds: 60) }
    submit("1", "fr", limit: 1)
    expect arrived("cy") == "1 en>fr: Hello"
    begin_waiting("cy", seconds: 60)
    for (id, name) in [(2, "ann"), (3, "bo"), (4, "cy")] {
      submit("{id}", "fr", limit: 1)
      expect arrived(name) == "{id} en>fr: Hello"
    }
  })
}

test "a task goes on down the line if whoever is called for it takes another" {
  with_server(() => {
    register("ann", "en>de en>fr")
    register("bo", "en>fr")
    for name in ["ann", "bo"] { begin_waiting(name) }
    first = each(submit_request("memo", "fr de"), submit_request("memo", "de fr"))
    simulate(only: [], () => expect kind(send("rita", first)) == "status")
    expect arrived("ann") == "1 en>de: Hello" and arrived("bo") == "1 en>fr: Hello"
  })
}

// ## How a wait ends

test "a wait ends at its time, at the next request, or when the translator leaves" {
  with_server(() => {
    register("ann", "en>fr")
    begin_waiting("ann", seconds: 60)
    wait(45s)
    expect arrived("ann") == "no reply"
    wait(5s)
    expect arrived("ann") == "nothing_ready"

    begin_waiting("ann")
    expect send("ann", held_request).lines().map(line => kind(line)) == ["no_task", "held"]

    begin_waiting("ann")
    connect("laptop", "ann")
    leave("laptop")
    expect arrived("ann") == "not_registered"
  })
}

test "a client that disconnects while it waits is given nothing, and a shutdown ends a wait" {
  with_server(() => {
    register("ann", "en>fr")
    register("bo", "en>de")
    for name in ["ann", "bo"] { begin_waiting(name) }
    close("ann")
    submit("memo", "fr")
    expect progress() == "en>fr ready"

    since = checkpoint()
    send_sigterm()
    expect since.exit_codes() == [0] and checkpoint().at - since.at < 1000
  })
}

// ## A translator's several connections

// Ann's first connection is the one that watches for a task, until its wait ends.
fn wait_on_three_connections(first_seconds: Int = 3_600, last_seconds: Int = 3_600) {
  for device in ["laptop", "phone"] { connect(device, "ann") }

  begin_waiting("ann", first_seconds)
  begin_waiting("laptop")
  begin_waiting("phone", last_seconds)
}

test "each of a translator's waiting connections gets a task, if there are enough" {
  with_server(() => {
    register("ann", "en>de en>fr")
    wait_on_three_connections()
    devices = ["ann", "laptop", "phone"]
    simulate(only: [], () => submit("first", "de fr"))
    expect devices.map(device => arrived(device)).sorted()
      == ["1 en>de: Hello", "1 en>fr: Hello", "no reply"]
    submit("second", "fr")
    expect devices.map(device => arrived(device)).sorted()
      == ["2 en>fr: Hello", "no reply", "no reply"]
  })
}

test "a translator's other connections wait on, however the first one's wait ends" {
  with_server(() => {
    register("ann", "en>de en>fr")
    wait_on_three_connections(first_seconds: 60)
    match each(0..3) {
      0 => close("ann")
      1 => { _ = send("ann", held_request) }
      else => wait(1m)
    }

    submit("memo", "de fr")
    expect [arrived("laptop"), arrived("phone")].sorted() == ["1 en>de: Hello", "1 en>fr: Hello"]
  })
}

test "a wait behind another connection's ends in the usual ways, with the present reason" {
  with_server(() => {
    register("ann", "en>fr")
    wait_on_three_connections(last_seconds: 60)
    connect("tablet", "ann")
    register("tablet", "en>fr", capacity: 0)
    expect summary(send("laptop", held_request).lines()[0]) == "at_capacity"
    expect arrived("phone") == "no reply"
    wait(1m)
    expect arrived("phone") == "at_capacity"

    begin_waiting("phone")
    leave("tablet")
    expect arrived("ann") == "not_registered" and arrived("phone") == "not_registered"
  })
}

// ## Midnight

test "a wait for capacity ends at midnight" {
  with_server(() => {
    register("ann", "en>fr", capacity: 1)
    for reference in ["a", "b"] { submit(reference, "fr") }
    _ = take_task("ann")
    move_clock(14h + 30m)  // A scene begins just after 09:00.
    begin_waiting("ann")
    wait(28m)
    expect arrived("ann") == "no reply"
    wait(2m)
    expect arrived("ann") == "2 en>fr: Hello"
  })
}

fn move_clock_past_midnight(by: Duration) {
  now = Moment.from_ms(checkpoint().at)
  move_clock(time.date(now).start_of_day() + day + by - now)
}

test "a wait for capacity goes on quietly when the clock is set back over midnight" {
  with_server(() => {
    register("ann", "en>fr", capacity: 1)
    for reference in ["a", "b"] { submit(reference, "fr") }
    move_clock_past_midnight(5s)
    _ = take_task("ann")
    move_clock(-50s)
    begin_waiting("ann", seconds: 30)
    expect progress(2) == "en>fr ready"
    wait(20s)
    expect arrived("ann") == "at_capacity"
  })
}

test "however the clock moves around midnight, a wait is answered in time and within capacity" {
  with_server(() => {
    register("ann", "en>fr", capacity: 1)
    for reference in ["a", "b", "c"] { submit(reference, "fr") }
    if each(false, true) { _ = take_task("ann") }
    move_clock_past_midnight(5s)
    if each(false, true) { _ = take_task("ann") } else { submit("d", "fr") }
    taken = held("ann").size

    move_clock(each(-2s, -20s, -55s, -2m, -day, 1h))
    reply = summary(send("ann", wait_request(30), patience: 31s))
    if reply == "at_capacity" {
      expect held("ann").size == taken and taken > 0
    } else {
      expect reply == "{taken + 1} en>fr: Hello" and taken < 2
    }
  })
}

// ## New plans

test "a waiting translator is given a task that replanning makes in the background" {
  with_server(() => {
    register("ann", "en>fr")
    register("bo", "en>mt")
    for i in 0..150 {
      submit("{i}", if i == 149 { "mt" } else { "de" })
    }

    _ = take_task("bo")
    begin_waiting("ann")
    register("bo", "en>de fr>mt")  // This replans them all, in two batches.
    expect arrived("ann") == "150 en>fr: Hello"
  })
}

test "a higher limit routes that document alone, and a waiting translator is given its task" {
  with_server(() => {
    register_french_relay()
    for reference in ["a", "b"] { submit(reference, "mt", limit: 0) }
    expect progress(1) == "mt unrouted" and progress(2) == "mt unrouted"
    expect set_limit(1, id: 2) == "ok" and progress(2) == "en>fr ready, en>fr>mt blocked"
    expect limit_of(1) == 0 and progress(1) == "mt unrouted"

    expect take_task("ann") == "2 en>fr: Hello"
    begin_waiting("ann", seconds: 60)
    expect kind(send("rita", limit_request(10))) == "status"
    expect arrived("ann") == "1 en>fr: Hello"
  })
}

// ## Exclusions

test "a translator who waits is given a colleague's declined task, and not their own" {
  with_server(() => {
    for name in ["ann", "bo"] { register(name, "en>fr") }
    for reference in ["a", "b"] { submit(reference, "fr") }
    turn_down("ann")
    expect take_task("ann") == "2 en>fr: Hello"
    begin_waiting("ann")
    expect take_task("bo") == "1 en>fr: Hello"
    begin_waiting("bo")
    connect("laptop", "ann")
    expect send("laptop", decline_request("fr", 2)) == ok
    expect arrived("bo") == "2 en>fr: Hello" and arrived("ann") == "no reply"
    submit("c", "fr")
    expect arrived("ann") == "3 en>fr: Hello"
  })
}

test "a declined task goes past the waiting translators who can't take it" {
  with_server(() => {
    for name in ["ann", "cy", "di"] { register(name, "en>fr") }
    register("bo", "en>fr", capacity: 1)
    for reference in ["a", "b"] { submit(reference, "fr") }
    expect take_task("ann") == "1 en>fr: Hello" and take_task("bo") == "2 en>fr: Hello"
    expect send("ann", decline_request("fr")) == ok and take_task("cy") == "1 en>fr: Hello"
    for name in ["bo", "ann", "di"] { begin_waiting(name) }
    expect send("cy", decline_request("fr")) == ok and arrived("di") == "1 en>fr: Hello"
    wait(1h)
    expect arrived("ann") == "nothing_ready" and arrived("bo") == "at_capacity"
  })
}

test "a translator who is waiting gets a task as soon as they're readmitted to it" {
  with_server(() => {
    for name in ["ann", "bo"] { register(name, "en>fr") }
    for reference in ["a", "b", "c"] { submit(reference, "fr") }
    for _ in 0..3 { turn_down("ann") }
    begin_waiting("ann")
    id = each(1, 2, 3)
    expect kind(send("rita", assignment_request("readmit", "fr", "ann", id))) == "status"
    expect arrived("ann") == "{id} en>fr: Hello"
  })
}

// ## Deadlines

test "a waiting translator takes a task over when it's due, and its holder is excluded" {
  with_server(() => {
    for name in ["ann", "bo"] { register(name, "en>fr") }
    seconds = each(3, 1_500)
    allowed = Duration.from_seconds(seconds)
    submit_timed("memo", "fr", seconds)
    _ = take_task("ann")
    task = held("ann")[0]
    due_at = task.due_at else panic("it has no deadline")
    expect times() == (some(due_at - allowed), some(due_at)) and take_task("bo") == "nothing_ready"

    expect summary(send("bo", wait_request(3_600), patience: 1h)) == "1 en>fr: Hello"
    sign_everyone_in_again()  // The longer wait outlasts the idle connections.
    (some(taken_at), some(next_due)) = times() else panic("it has no times")
    expect due_at <= taken_at <= due_at + 2s and next_due == taken_at + allowed

    expect held("ann").is_empty() and text_of("ann", "en") == "not_found"
    expect kind(send("ann", return_request(task, "Bonjour"))) == "not_held"
    finish("bo", "Salut")
    expect send("rita", read_request("fr"))
      == `{"reply":"version","revision":2,"route":[{"from":"en","to":"fr","translator":"bo"}],"text":"Salut"}`
    expect send("rita", status_request(1))
      .ends_with(`"excluded":[{"language":"fr","translator":"ann","why":"overdue"}]}`)
  })
}

test "a readmitted translator who is waiting takes their task back once it's overdue again" {
  with_server(() => {
    for name in ["ann", "bo"] { register(name, "en>fr") }
    submit_timed("memo", "fr", 60)
    _ = take_task("ann")
    begin_waiting("ann")
    wait(1m)
    expect take_task("bo") == "1 en>fr: Hello"

    is_late = each(false, true)
    if is_late { wait(2m) }
    expect arrived("ann") == "no reply"
    expect kind(send("rita", assignment_request("readmit", "fr", "ann"))) == "status"
    if not is_late {
      expect arrived("ann") == "no reply"
      wait(1m)
    }

    expect arrived("ann") == "1 en>fr: Hello" and excluded() == "fr bo overdue"
  })
}

test "of two who wait, one gets the task, and the other takes it over when it's due" {
  with_server(() => {
    for name in ["ann", "bo"] {
      register(name, "en>fr")
      begin_waiting(name)
    }

    simulate(only: [], () => submit_timed("memo", "fr", 60))
    expect [arrived("ann"), arrived("bo")].sorted() == ["1 en>fr: Hello", "no reply"]
    wait(1m)
    expect [arrived("ann"), arrived("bo")].sorted() == ["1 en>fr: Hello", "no reply"]
  })
}

test "a waiting translator is given the tasks that a slow clock hid, once it's put right" {
  with_server(() => {
    for name in ["ann", "bo"] { register(name, "en>fr", capacity: 1) }
    submit_timed("first", "fr", 600)
    _ = take_task("ann")
    begin_waiting("bo")
    move_clock(10m)
    wait(1s)
    expect arrived("bo") == "1 en>fr: Hello"

    submit("second", "fr")
    begin_waiting("bo")
    move_clock(day)
    wait(1s)
    expect arrived("bo") == "2 en>fr: Hello"
  })
}

// ## Nobody is left waiting

type Who = ann | bo | cy | di

type Few = Int where 1 <= it <= 3

type Event =
  | submit(to_fr: Bool, to_mt: Bool, is_timed: Bool)
  | register(Who, from_en: Bool, from_fr: Bool, capacity: Few)
  | leave(Who)
  | finish(Who)
  | decline(Who)
  | recall(Who)
  | readmit(Who, Few)
  | correct(Few)
  | raise_limit(Few)
  | time_passes
  | clock_jumps(to_next_day: Bool)

// Translators do all but their waiting at a second connection.
fn desk(who: Who) -> Text { "{who.name}'s desk" }

// Any of these requests may be refused.
fn bring_about(event: Event, reference: Str) {
  match event {
    :submit(to_fr, to_mt, is_timed) => {
      targets = "{if to_fr { "fr de" } else { "de" }} {if to_mt { "mt" } else { "" }}"
      if is_timed { submit_timed(reference, targets, 20) } else { submit(reference, targets, 0) }
    }
    :register(who, from_en, from_fr, capacity) => {
      pairs = "{if from_en { "en>fr" } else { "en>de" }} {if from_fr { "fr>mt" } else { "" }}"
      register(desk(who), pairs, capacity)
    }
    :leave(who) => leave(desk(who))
    :finish(who) | :decline(who) | :recall(who) => {
      [task, ..] = held(desk(who)) else return
      _ = match event {
        :finish(_) => send(desk(who), return_request(task, "Bonjour"))
        :decline(_) =>
          send(desk(who), decline_request(task.to, task.document, task.source_revision))
        else => send("rita", assignment_request("recall", task.to, who.name, task.document))
      }
    }
    :readmit(who, id) => for language in ["de", "fr", "mt"] {
      _ = send("rita", assignment_request("readmit", language, who.name, id))
    }
    :correct(id) => _ = send("rita", correct_request("en", 1, "Hi", id))
    :raise_limit(id) => _ = send("rita", limit_request(2, id))
    :time_passes => wait(11s)
    :clock_jumps(to_next_day) => move_clock(if to_next_day { day } else { 1m })
  }
}

fn is_answered(who: Who, line: Str = "") -> Bool {
  not write_bytes(who.name, line, 100ms).bytes().is_empty()
}

test "whoever is still waiting wouldn't be given a task if they asked" (
  events: List<(Event, Who?)>,
) {
  with_server(() => {
    for (who, pairs) in [(Who.ann, "en>fr en>de"), (:bo, "en>fr"), (:cy, "en>de fr>mt")] {
      register(who.name, pairs, capacity: 4)
    }

    for who in Who.all { connect(desk(who), who.name) }

    var waiting = Set<Who>()
    for i, (event, resting) in events.first_items(30) {
      for who in Who.all {
        if waiting.has(who) or resting == some(who) { continue }
        if not is_answered(who, "{wait_request(3_600)}\n") { waiting.add(who) }
      }

      bring_about(event, "{i}")
      if event is :clock_jumps(_) { wait(1s) }  // Nothing tells a server that its clock was set.
      waiting = Set.of(waiting.keys().filter(who => not is_answered(who)))
      for who in waiting {
        expect take_task(desk(who)) is "nothing_ready" | "at_capacity"
      }
    }
  })
}
