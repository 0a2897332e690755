// Lets a translator's client wait for a task, so that it doesn't have to poll.
import tasks
import time
import server/listener
import ./containment { contained }
import ./state { database }
import ./taking
import ./waiting_room { Room, Turn }
import ./work { NoTask, Taken }

// The wait also ends when the client sends another request, so a connection is never stuck in it.
pub fn wait_for_task(edit connection: listener.Connection, name: Str, patience: Duration) -> Taken {
  deadline = Clock.monotonic() + patience
  first = taking.attempt(edit connection, name)
  if first.outcome is :delivery(_) or patience == 0s { return first.outcome }

  match waiting_room.wait_for_turn(edit connection, name, deadline) {
    :turn(turn) => stand_in_line(edit connection, turn, deadline, first.at)
    :input => :nothing(present_reason(name))
    :timed_out => taking.attempt(edit connection, name).outcome
  }
}

// Another of the translator's connections may have used up their capacity during the wait.
fn present_reason(name: Str) -> NoTask {
  work.limit_reached(database.state(), name, time.date(Clock.now())) else :nothing_ready
}

// Makes another attempt whenever they're called or what they may take changes, and a last one at
// the deadline.
fn stand_in_line(
  edit connection: listener.Connection,
  turn: Turn,
  deadline: MonotonicTime,
  first_tried_at: Moment,
) -> Taken {
  name = turn.name
  var tried_at = first_tried_at
  loop {
    now = max(tried_at, Clock.now())

    // This is due when their registration, their count or what they hold changes.
    today = time.date(now)
    limit = work.limit_reached(database.state(), name, today)
    news = database.watch(state => work.limit_reached(state, name, today) != limit)

    bell = news.key
    if contained(() => look_or_join(name, now, bell)) is some(reason) {
      connection.mark_idle()
      time_left = deadline - Clock.monotonic()
      end = connection.wait_for_input_or(
        bell,
        time_left,
        () => news.is_due() or Room.is_called(name),
      )
      if end is :input { return :nothing(reason) }
    }

    latest = taking.attempt(edit connection, name)
    if latest.outcome is :delivery(_) or Clock.monotonic() >= deadline { return latest.outcome }
    tried_at = latest.at
  }
}

// Returns none if they have a task to take. Nothing here waits, so no task can be announced between
// their look and their joining.
fn look_or_join(name: Str, now: Moment, bell: tasks.Notify) -> NoTask? {
  Room.step_out(name)
  state = database.state()
  :nothing(reason) = work.offer_for(state, name, now) else return none
  pairs = state.translators.read(name, it => it.pairs.keys()) else panic("they're registered")
  Room.join(name, if reason is :nothing_ready { pairs } else { [] }, bell)
  reason
}
