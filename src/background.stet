// Keeps the roster, the plans and the waiting room up to date, whether or not a request asks.
import tasks
import server/rules
import server/store
import ./announcing
import ./callers { Accounts }
import ./plan_memory
import ./replanning { NoRoom }
import ./roster
import ./state { database }

// Runs until the server shuts down. Its progress is saved, so it resumes after a restart.
pub fn run(accounts: Accounts) {
  _ = tasks.all(
    () => announcing.follow_changes(),
    () => announcing.follow_clock(),
    () => keep_trying("release tasks", () => keep_releasing()),
    () => keep_trying("update the plans", () => {
      dismiss_withdrawn(accounts)
      keep_replanning()
    }),
  )
}

fn keep_trying<E: Shown>(job: Literal, work: fn() fails E) {
  loop {
    return work() catch failure {
      if tasks.is_canceled() { return }
      Log.line("can't {job}, and will try again: {failure}")
      if tasks.sleep(5s) is not :woke { return }
      continue
    }
  }
}

// A translator whose token has been withdrawn can't sign in to leave.
fn dismiss_withdrawn(accounts: Accounts) {
  for name in database.state().translators.all().keys() {
    if accounts.has_translator(name) { continue }
    tasks.isolated(() => remove_translator(name))
    Log.line("{name} no longer has a token, and so has left")
  }
}

// This has to work when the store is full too, or their tasks could never go to anyone else.
pub fn remove_translator(name: Str) {
  database.change(rules.no_caller(), (state, tx) => {
    tx.allow_when_full()
    roster.leave(edit state, name)
  })
}

fn keep_releasing() {
  while store.on_sync.wait_until(forever, () => database.state().releasing.size() > 0) {
    release_all()
  }
}

// Translators take turns, with one batch at a time between them, since memory may be short.
pub fn release_all() {
  while database.state().releasing.size() > 0 {
    for name in database.state().releasing.all().keys() {
      tasks.isolated(() => database.change(rules.no_caller(), (state, tx) => {
        tx.allow_when_full()  // as for leaving
        roster.release_batch(edit state, name)
      }))
    }
  }
}

// Returns false if the tasks that this translator has given up aren't all released in good time.
pub fn wait_until_released(name: Str) -> Bool {
  store.on_sync.wait_until(30s, () => not database.state().releasing.has(name))
}

// Replans a small queue before a roster change is answered. That change is already saved, so it
// gets its reply even if this fails or runs out of memory. `run` then tries again, and logs why.
pub fn replan_now() {
  if database.state().replanning() is none { return }
  replan_batch() catch _ {}
}

fn replan_batch() {
  allowance = plan_memory.allowance()
  tasks.isolated(() => database.change(rules.no_caller(), (state, _) => {
    replanning.next_batch(edit state, allowance)
  }))
}

fn keep_replanning() {
  while store.on_sync.wait_until(forever, () => database.state().replanning() is not none) {
    replan_batch()
  }
}
