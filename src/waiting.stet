// Lets a translator's client wait for a task, so that it doesn't have to poll.
import tasks
import time
import server/listener
import server/rules
import ./containment { contained }
import ./damage { Finding }
import ./rejection { Rejection }
import ./reply_memory
import ./state { database }
import ./waiting_room { Room, Turn }
import ./work { NoTask, Taken }

// The wait also ends when the client sends another request, so a connection is never stuck in it.
pub fn take_within(edit connection: listener.Connection, name: Str, patience: Duration) -> Taken {
  deadline = Clock.monotonic() + patience
  (taken, now) = try_to_take(edit connection, name)
  if taken is :delivery(_) or patience == 0s { return taken }

  match waiting_room.wait_for_turn(edit connection, name, deadline) {
    :turn(turn) => take_in_turn(edit connection, turn, deadline, now)
    :input => :nothing(present_reason(name))
    :timed_out => try_to_take(edit connection, name).0
  }
}

// Another of the translator's connections may have used up their capacity during the wait.
fn present_reason(name: Str) -> NoTask {
  work.limit_reached(database.state(), name, time.date(Clock.now())) else :nothing_ready
}

fn take_in_turn(
  edit connection: listener.Connection,
  turn: Turn,
  deadline: MonotonicTime,
  first_tried_at: Moment,
) -> Taken {
  name = turn.name
  var tried_at = first_tried_at
  loop {
    now = max(tried_at, Clock.now())

    // This is due when their registration, their count or what they hold changes.
    today = time.date(now)
    limit = work.limit_reached(database.state(), name, today)
    news = database.watch(state => work.limit_reached(state, name, today) != limit)

    bell = news.key
    if contained(() => line_up(name, now, bell)) is some(reason) {
      connection.mark_idle()
      time_left = deadline - Clock.monotonic()
      end = connection.wait_for_input_or(
        bell,
        time_left,
        () => news.is_due() or Room.is_called(name),
      )
      if end is :input { return :nothing(reason) }
    }

    (taken, latest) = try_to_take(edit connection, name)
    if taken is :delivery(_) or Clock.monotonic() >= deadline { return taken }
    tried_at = latest
  }
}

// Returns none if they have a task to take. Nothing here waits, so no task can be announced between
// their look and their joining.
fn line_up(name: Str, now: Moment, bell: tasks.Notify) -> NoTask? {
  Room.step_out(name)
  state = database.state()
  :nothing(reason) = work.offer_for(state, name, now) else return none
  pairs = state.translators.read(name, it => it.pairs.keys()) else panic("they're registered")
  Room.join(name, if reason is :nothing_ready { pairs } else { [] }, bell)
  reason
}

// Passes over the tasks whose sources turn out to be damaged.
fn try_to_take(edit connection: listener.Connection, name: Str) -> (Taken, Moment) {
  var earlier: Finding? = none
  loop {
    return take_next(edit connection, name) catch Rejection.damaged {
      // A colleague may have marked the text already. But if the same intact one is next twice in a
      // row, the damage is elsewhere.
      finding = contained(() => damage.check_next_source(name))
      if finding is :intact(_, _) and earlier == some(finding) { fail Rejection.damaged }
      earlier = finding
      continue
    }
  }
}

// Looks before it makes a change, so that clients who have nothing to take don't hold up writes.
//
// It also returns the time that the answer goes by. A change's can differ from the clock's, and a
// wait that went by another day would keep seeing a task that it can't take.
fn take_next(edit connection: listener.Connection, name: Str) -> (Taken, Moment) {
  now = Clock.now()
  if contained(() => work.offer_for(database.state(), name, now)) is :nothing(reason) {
    return (:nothing(reason), now)
  }

  room = reply_memory.reserve(edit connection)
  contained(() => database.change(rules.no_caller(), (state, tx) => {
    tx.allow_when_full()  // It adds a few bytes, and without it no document could be finished.
    taken = work.take_task(edit state, name, tx.now)
    if taken is :delivery(delivery) and not reply_memory.fits(delivery.text, room) {
      fail Rejection.try_later
    }

    (taken, tx.now)
  }))
}
