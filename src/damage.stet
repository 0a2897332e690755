// Keeps a damaged text from holding up the tasks that are queued behind it.
import error
import server/rules
import server/store
import ./containment { contained }
import ./languages { Language }
import ./rejection { Rejection }
import ./state { Damage, DocumentId, database }
import ./work

type Finding = marked | intact(DocumentId, Language) | no_task

// Repeats this translator's attempt to take a task, for as long as a damaged source stops it. Each
// such text is marked, so that the queue passes over it from then on.
pub fn passing_over_damaged_sources<T, E>(name: Str, attempt: fn() -> T fails E | Rejection) -> T {
  var earlier: Finding? = none
  loop {
    return attempt() catch Rejection.damaged {
      // A colleague may have marked the text already. But if the same intact one is next twice in a
      // row, the damage is elsewhere.
      finding = contained(() => check_next_source(name))
      if finding is :intact(_, _) and earlier == some(finding) { fail Rejection.damaged }
      earlier = finding
      continue
    }
  }
}

// The store doesn't say which row it couldn't read. So this tries the source of the task that this
// translator would be given next, and marks it if it's damaged.
fn check_next_source(name: Str) -> Finding {
  // Only a change sees the queue as the stopped one did, with the changes that aren't synced yet.
  offer = database.change(rules.no_caller(), (state, tx) => work.offer_for(state, name, tx.now))
  :ready(id, pair) = offer else return :no_task

  _ = store.read_state(
    database.state(),
    state => state.texts.get((id, pair.from)) is not none,
  ) catch error.Error { cause: :damaged, .. } {
    mark(id, pair.from)
    return :marked
  }

  :intact(id, pair.from)
}

fn mark(id: DocumentId, language: Language) {
  database.change(rules.no_caller(), (state, tx) => {
    tx.allow_when_full()
    state.damaged.put((id, language), Damage {})
  })

  Log.line("document {id}'s text in {language} is damaged, so tasks from it are passed over")
}
