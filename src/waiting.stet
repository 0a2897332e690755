// Lets a translator's client wait for a task, so that it doesn't have to poll.
import time
import server/listener
import server/rules
import ./reply_memory
import ./state { database }
import ./turns { Turn }
import ./work { NoTask, Taken }

// The wait also ends when the client sends another request, so a connection is never stuck in it.
pub fn take_within(edit connection: listener.Connection, name: Str, patience: Duration) -> Taken {
  deadline = Clock.monotonic() + patience
  (taken, _) = try_to_take(edit connection, name)
  if taken is :delivery(_) or patience == 0s { return taken }

  match turns.wait_for_turn(edit connection, name, deadline) {
    :turn(turn) => take_in_turn(edit connection, turn, deadline)
    :input => :nothing(present_reason(name))
    :timed_out => try_to_take(edit connection, name).0
  }
}

// Another of the translator's connections may have used up their capacity during the wait.
fn present_reason(name: Str) -> NoTask {
  match work.offer_for(database.state(), name, time.date(Clock.now())) {
    :nothing(reason) => reason
    :ready(_, _) => :nothing_ready
  }
}

fn take_in_turn(
  edit connection: listener.Connection,
  turn: Turn,
  deadline: MonotonicTime,
) -> Taken {
  name = turn.name
  loop {
    (taken, now) = try_to_take(edit connection, name)
    :nothing(reason) = taken else return taken

    time_left = deadline - Clock.monotonic()
    if time_left <= 0s { return :nothing(reason) }

    // Capacity comes back at midnight, with no change to the store.
    today = time.date(now)
    timeout = min(time_left, today.start_of_day() + 24h - now)
    news = database.watch(state => {
      (work.offer_for(state, name, today) catch _ { return true }) is :ready(_, _)
    })

    connection.mark_idle()
    if connection.wait_for_input_or(news.key, timeout, () => news.is_due()) is :input {
      return :nothing(reason)
    }
  }
}

// Looks before it makes a change, so that clients who have nothing to take don't hold up writes.
//
// It also returns the time that the answer goes by. A change's can differ from the clock's, and a
// wait that went by another day would keep seeing a task that it can't take.
fn try_to_take(edit connection: listener.Connection, name: Str) -> (Taken, Moment) {
  now = Clock.now()
  if work.offer_for(database.state(), name, time.date(now)) is :nothing(reason) {
    return (:nothing(reason), now)
  }

  reply_memory.reserve(edit connection)
  database.change(rules.no_caller(), (state, tx) => {
    tx.allow_when_full()  // It adds a few bytes, and without it no document could be finished.
    (work.take_task(edit state, name, tx.now), tx.now)
  })
}
