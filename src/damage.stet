// Finds the damaged text that has stopped a change from giving out a task, so that the queue can
// pass over it. The store doesn't say which row it couldn't read.
import error
import server/rules
import server/store
import ./languages { Language }
import ./state { Damage, DocumentId, database }
import ./work

pub type Finding = marked | intact(DocumentId, Language) | no_task

// Tries the source of the task that this translator would be given next, and marks it if it's
// damaged.
pub fn check_next_source(name: Str) -> Finding {
  // Only a change sees the queue as the stopped one did, with the changes that aren't synced yet.
  offer = database.change(rules.no_caller(), (state, tx) => work.offer_for(state, name, tx.now))
  :ready(id, pair) = offer else return :no_task

  _ = store.read_state(
    database.state(),
    state => state.texts.get((id, pair.from)) is not none,
  ) catch error.Error { cause: :damaged, .. } {
    mark(id, pair.from)
    return :marked
  }

  :intact(id, pair.from)
}

fn mark(id: DocumentId, language: Language) {
  database.change(rules.no_caller(), (state, tx) => {
    tx.allow_when_full()
    state.damaged.put((id, language), Damage {})
  })

  Log.line("document {id}'s text in {language} is damaged, so tasks from it are passed over")
}
