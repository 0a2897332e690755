// Lets a translator's client wait for a task, so that it doesn't have to poll.
import time
import server/listener
import server/rules
import ./containment { contained }
import ./damage { Finding }
import ./rejection { Rejection }
import ./reply_memory
import ./state { database }
import ./turns { Turn }
import ./work { Taken, Wait }

// The wait also ends when the client sends another request, so a connection is never stuck in it.
pub fn take_within(edit connection: listener.Connection, name: Str, patience: Duration) -> Taken {
  deadline = Clock.monotonic() + patience
  (taken, _) = try_to_take(edit connection, name)
  if taken is :delivery(_) or patience == 0s { return taken }

  match turns.wait_for_turn(edit connection, name, deadline) {
    :turn(turn) => take_in_turn(edit connection, turn, deadline)
    :input => :nothing(present_wait(name))
    :timed_out => try_to_take(edit connection, name).0
  }
}

// Another of the translator's connections may have used up their capacity during the wait.
fn present_wait(name: Str) -> Wait {
  match contained(() => work.offer_for(database.state(), name, Clock.now())) {
    :nothing(wait) => wait
    :ready(_, _) => Wait { reason: :nothing_ready }
  }
}

fn take_in_turn(
  edit connection: listener.Connection,
  turn: Turn,
  deadline: MonotonicTime,
) -> Taken {
  name = turn.name
  loop {
    (taken, now) = try_to_take(edit connection, name)
    :nothing(wait) = taken else return taken

    time_left = deadline - Clock.monotonic()
    if time_left <= 0s { return :nothing(wait) }

    // Capacity comes back at midnight, and tasks fall due, with no change to the store.
    midnight = time.date(now).start_of_day() + 24h
    timeout = min(time_left, min(midnight, wait.next_due else midnight) - now)
    news = database.watch(state => {
      (work.offer_for(state, name, now) catch _ { return true }) != :nothing(wait)
    })

    connection.mark_idle()
    if connection.wait_for_input_or(news.key, timeout, () => news.is_due()) is :input {
      return :nothing(wait)
    }
  }
}

// Passes over the tasks whose sources turn out to be damaged.
fn try_to_take(edit connection: listener.Connection, name: Str) -> (Taken, Moment) {
  var earlier: Finding? = none
  loop {
    return take_next(edit connection, name) catch Rejection.damaged {
      // A colleague may have marked the text already. But if the same intact one is next twice in a
      // row, the damage is elsewhere.
      finding = contained(() => damage.check_next_source(name))
      if finding is :intact(_, _) and earlier == some(finding) { fail Rejection.damaged }
      earlier = finding
      continue
    }
  }
}

// Looks before it makes a change, so that clients who have nothing to take don't hold up writes.
//
// It also returns the time that the answer goes by. A change's can differ from the clock's, and a
// wait that went by another day would keep seeing a task that it can't take.
fn take_next(edit connection: listener.Connection, name: Str) -> (Taken, Moment) {
  now = Clock.now()
  if contained(() => work.offer_for(database.state(), name, now)) is :nothing(wait) {
    return (:nothing(wait), now)
  }

  room = reply_memory.reserve(edit connection)
  contained(() => database.change(rules.no_caller(), (state, tx) => {
    tx.allow_when_full()  // It adds a few bytes, and without it no document could be finished.
    taken = work.take_task(edit state, name, tx.now)
    if taken is :delivery(delivery) and not reply_memory.fits(delivery.text, room) {
      fail Rejection.try_later
    }

    (taken, tx.now)
  }))
}
