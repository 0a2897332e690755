// The work that no request waits for.
import tasks
import server/rules
import server/store
import ./callers { Accounts }
import ./replanning
import ./roster
import ./state { database }

// Runs until the server shuts down. Its progress is saved, so it resumes after a restart.
pub fn run(accounts: Accounts) {
  loop {
    {
      dismiss_withdrawn(accounts)
      return keep_replanning()
    } catch failure {
      if tasks.is_canceled() { return }
      Log.line("can't update the plans, and will try again: {failure}")
      if tasks.sleep(5s) is not :woke { return }
    }
  }
}

// A translator whose token has been withdrawn can't sign in to leave.
fn dismiss_withdrawn(accounts: Accounts) {
  for name in database.state().translators.all().keys() {
    if accounts.has_translator(name) { continue }
    database.change(rules.no_caller(), (state, _) => roster.leave(edit state, name))
    Log.line("{name} no longer has a token, and so has left")
  }
}

fn keep_replanning() {
  while store.on_sync.wait_until(forever, () => database.state().replanning() is not none) {
    database.change(rules.no_caller(), (state, _) => replanning.next_batch(edit state))
  }
}
