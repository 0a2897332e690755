// Tells the waiting room of each document that may have a new task on offer. That comes of a change
// to the document, or of time passing. Both loops run until the server shuts down.
import tasks
import time
import server/rules
import server/store
import ./containment { contained }
import ./state { database }
import ./waiting_room { Room }

// Nothing says when the clock is set, so it's read at least this often while anyone waits.
const longest_sleep = 1s

pub fn follow_changes() {
  var seen = position()
  while store.on_sync.wait_until(forever, () => position() != seen) {
    is_complete = database.state().visit_writes_since(seen, id => Room.announce(id))
    if not is_complete { Room.call_everyone() }
    seen = position()
  }
}

fn position() -> Int { database.state().writes_position() }

pub fn follow_clock() {
  var since = Clock.now()
  while waiting_room.wait_until_occupied() {
    if not database.state().is_recording_writes() { begin_recording() }

    now = Clock.now()
    for row in database.state().submissions.all_by(it => it.announce_at).after(since).through(now) {
      Room.announce(row.key())
    }

    // Capacity comes back with a new day, and a clock that was set back may have passed anything.
    if time.date(now) != time.date(since) or now < since { Room.call_everyone() }
    since = now
    if tasks.sleep(time_to_sleep(now)) is not :woke { return }
  }
}

// Changes record what they write only from here on, so everyone has to look. If the store is too
// full even for this, it's tried again after the next sleep.
fn begin_recording() {
  contained(() => database.change(rules.no_caller(), (state, tx) => {
    tx.allow_when_full()  // as for taking a task
    state.begin_recording_writes()
  })) catch _ {}

  Room.call_everyone()
}

fn time_to_sleep(now: Moment) -> Duration {
  midnight = time.date(now).start_of_day() + 24h
  due = database.state().submissions.all_by(it => it.announce_at).after(now)
  next_due = due.limit(1).map(row => row.walk_key()).pop() else midnight
  min(longest_sleep, min(midnight, next_due) - now)
}
