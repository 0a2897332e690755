// Deadlines and takeovers. waiting.tests has what they do to a wait.
import json
import tasks
import time
import server/scenarios { day, kill, move_clock, start, wait }
import /src/main { with_server }
import ./helpers/clients { kind, send, sign_everyone_in_again }
import ./helpers/requests {
  list_request, return_request, status_request, take_request, timed_request,
}
import ./helpers/steps {
  excluded, held, leave, progress, register, submit, submit_timed, take_task, text_of, times,
}

with scenarios

test "task_seconds is a whole number, up to thirty days" {
  with_server(() => {
    for seconds in ["0", "-1", "1.5", "2592001", "1e99", `"5"`] {
      expect kind(send("rita", timed_request("memo", "fr", seconds))) == "malformed"
    }

    for seconds in [1, 2_592_000] { submit_timed("{seconds}", "fr", seconds) }
  })
}

fn is_marked_overdue() -> Bool {
  listing = send("rita", list_request)
  expect listing.contains("overdue") == listing.contains(`"overdue":true`)
  listing.contains("overdue")
}

test "a task falls due while the server is down, and its holder can still return it" {
  with_server(() => {
    register("ann", "en>fr")
    submit_timed("memo", "fr", 5)
    expect times() == (none, none)
    delivery = json.parse(send("ann", take_request))
    (some(taken_at), some(due_at)) = times() else panic("it has no times")
    expect due_at == taken_at + 5s
      and delivery.at("task").at("due_at").text() == time.format(due_at)
    expect progress() == "en>fr held" and not is_marked_overdue()

    kill()
    wait(6s)
    start([])
    sign_everyone_in_again()
    expect progress() == "en>fr overdue" and is_marked_overdue()
    expect times() == (some(taken_at), some(due_at))
    expect take_task("ann") == "nothing_ready"
    [task] = held("ann") else panic("she doesn't hold it")
    expect task.due_at == due_at

    expect send("ann", return_request(task, "Bonjour")) == `{"reply":"confirmed","revision":2}`
    expect times() == (none, none) and excluded() == "" and not is_marked_overdue()
  })
}

test "a task with no deadline shows when it was taken, and is never overdue" {
  with_server(() => {
    register("ann", "en>fr")
    submit("memo", "fr")
    _ = take_task("ann")
    move_clock(day * 365)
    expect times() is (some(_), none) and progress() == "en>fr held" and not is_marked_overdue()
  })
}

test "an overdue task is offered in the usual order, and counts toward both capacities" {
  with_server(() => {
    register("ann", "en>fr", capacity: 2)
    register("bo", "en>fr en>de", capacity: 3)
    submit("first", "de")
    for (reference, seconds) in [("second", 60), ("third", 30)] {
      submit_timed(reference, "fr", seconds)
    }

    submit("fourth", "fr")
    for _ in 0..2 { _ = take_task("ann") }
    wait(1m)
    expect List.filled_by(4, _ => take_task("bo"))
      == ["1 en>de: Hello", "2 en>fr: Hello", "3 en>fr: Hello", "at_capacity"]
    expect take_task("ann") == "at_capacity"
  })
}

test "overdue tasks go out oldest document first, whenever each fell due" {
  with_server(() => {
    for name in ["ann", "bo"] { register(name, "en>fr") }
    for seconds in [4, 600, 1, 2] { submit_timed("{seconds}", "fr", seconds) }
    for _ in 0..4 { _ = take_task("ann") }
    submit("fifth", "fr")
    wait(5s)
    expect take_task("ann") == "5 en>fr: Hello"
    submit("sixth", "fr")
    for id in [1, 3, 4, 6] { expect take_task("bo") == "{id} en>fr: Hello" }
    expect take_task("bo") == "nothing_ready" and held("ann").map(task => task.document) == [2, 5]
  })
}

test "a translator can renew their deadline by leaving and registering again" {
  with_server(() => {
    register("ann", "en>fr", capacity: 2)
    register("bo", "en>fr")
    submit_timed("memo", "fr", 2)
    _ = take_task("ann")
    first_due = held("ann")[0].due_at else panic("it has no deadline")
    wait(3s)
    expect is_marked_overdue()

    leave("ann")
    register("ann", "en>fr", capacity: 2)
    expect take_task("ann") == "1 en>fr: Hello"
    expect held("ann")[0].due_at is some(next_due) and next_due > first_due
    expect progress() == "en>fr held" and not send("rita", status_request(1)).contains("excluded")
    expect take_task("bo") == "nothing_ready" and take_task("ann") == "at_capacity"
  })
}

test "a task is in time again when a fast clock is put right" {
  with_server(() => {
    for name in ["ann", "bo"] { register(name, "en>fr") }
    submit_timed("memo", "fr", 600)
    _ = take_task("ann")
    move_clock(1h)
    expect progress() == "en>fr overdue"
    move_clock(-1h)
    expect progress() == "en>fr held" and take_task("bo") == "nothing_ready"
  })
}

test "when a late return races with two takeovers, only one of the three succeeds" {
  with_server(() => {
    for name in ["ann", "bo", "cy"] { register(name, "en>fr") }
    submit_timed("memo", "fr", 600)
    _ = take_task("ann")
    returning = return_request(held("ann")[0], "Bonjour")
    move_clock(10m)
    (returned, bos, cys) = simulate(only: [], () => {
      tasks.all(() => send("ann", returning), () => take_task("bo"), () => take_task("cy"))
    })

    expect (kind(returned), [bos, cys].sorted().join(", "), text_of("rita", "fr"), excluded()) is (
      "confirmed",
      "nothing_ready, nothing_ready",
      "Bonjour",
      "",
    ) | ("not_held", "1 en>fr: Hello, nothing_ready", "not_finished", "fr ann overdue")
    expect held("bo").size + held("cy").size == if kind(returned) == "confirmed" { 0 } else { 1 }
  })
}
