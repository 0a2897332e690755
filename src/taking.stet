// One attempt to take a task for a connection. It doesn't wait for one to come.
import server/listener
import server/rules
import ./containment { contained }
import ./damage
import ./rejection { Rejection }
import ./reply_memory
import ./state { database }
import ./work { Taken }

pub data Attempt {
  outcome: Taken,

  // The time that the outcome goes by. A change's can differ from the clock's, and a wait that went
  // by another day would keep seeing a task that it can't take.
  at: Moment,
}

pub fn attempt(edit connection: listener.Connection, name: Str) -> Attempt {
  damage.passing_over_damaged_sources(name, () => {
    // This looks before it makes a change, so that those with nothing to take don't hold up writes.
    now = Clock.now()
    match contained(() => work.offer_for(database.state(), name, now)) {
      :nothing(reason) => Attempt { outcome: :nothing(reason), at: now }
      :ready(_, _) => save_as_held(name, reply_room: reply_memory.reserve(edit connection))
    }
  })
}

// A colleague may have got there first. A task isn't given out if there's no room to send it.
fn save_as_held(name: Str, reply_room: Int) -> Attempt {
  contained(() => database.change(rules.no_caller(), (state, tx) => {
    tx.allow_when_full()  // It adds a few bytes, and without it no document could be finished.
    outcome = work.take_task(edit state, name, tx.now)
    if outcome is :delivery(delivery) and not reply_memory.fits(delivery.text, reply_room) {
      fail Rejection.try_later
    }

    Attempt { outcome, at: tx.now }
  }))
}
