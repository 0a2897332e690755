// Translators joining and leaving the service.
import ./languages { Language, Pair }
import ./rejection { Rejection }
import ./replanning
import ./state { DocumentId, State, Supply }
import ./terms { keeps_documents, keeps_exclusions, leaves_translators, offers, started_version }
import ./translator { Translator }
import ./work

// This is for the whole service, and bounds the work of planning a document.
const max_languages = 200

// Replaces whatever the translator had registered before. They keep the tasks that they hold,
// except in a pair that they've dropped.
pub fn register(edit state: State, name: Str, translator: Translator) {
  claim if succeeds { state.translators.row(name) == some(translator) }
  claim if succeeds { changes_one_registration(old state, state, name) }
  claim touches_only_held_documents(old state, state, name)

  // Registering the same again changes nothing.
  claim if (old state).translators.row(name) == some(translator) {
    succeeds and identical(state, old state)
  } else if succeeds {
    releases_unhandled(old state, state, name)
  }

  if state.translators.get(name) is some(earlier) {
    if earlier == translator { return }  // A client may well register whenever it connects.
    add_supply(edit state, earlier, -earlier.daily_capacity)
  }

  add_supply(edit state, translator, translator.daily_capacity)
  if language_count(state) > max_languages { fail Rejection.too_many_languages }
  state.translators.put(name, translator)
  release_unhandled_tasks(edit state, name)
  replanning.begin(edit state)
}

// What they've returned stays finished. Leaving twice is harmless.
pub fn leave(edit state: State, name: Str) {
  claim state.translators.row(name) is none
  claim changes_one_registration(old state, state, name)
  claim touches_only_held_documents(old state, state, name)
  claim if (old state).translators.row(name) is none {
    identical(state, old state)
  } else {
    releases_unhandled(old state, state, name)
  }

  translator = state.translators.get(name) else return
  add_supply(edit state, translator, -translator.daily_capacity)
  state.translators.remove(name)
  release_unhandled_tasks(edit state, name)
  replanning.begin(edit state)
}

// Nobody else's registration changes, nor any day's count, and no document, text or exclusion comes
// or goes.
spec fn changes_one_registration(before: State, after: State, name: Str) -> Bool {
  keeps_documents(before, after)
    and keeps_exclusions(before, after)
    and identical(after.deliveries, before.deliveries)
    and every other: Text {
      other == name or identical(after.translators.row(other), before.translators.row(other))
    }
}

// No document is written unless this translator held a task in it. So however large the others'
// plans are, they can't make the store refuse the change.
spec fn touches_only_held_documents(before: State, after: State, name: Str) -> Bool {
  every id: DocumentId {
    identical(after.submissions.row(id), before.submissions.row(id))
      or (before.submissions.row(id) is some(row) and row.document.is_held_by(name))
  }
}

// This translator has given up exactly the tasks whose pairs they no longer handle. All other work
// that's held or finished is as it was.
spec fn releases_unhandled(before: State, after: State, name: Str) -> Bool {
  every id: DocumentId {
    every language: Language {
      started_version(after, id, language)
        == if is_unhandled(before, after, name, id, language) {
          none
        } else {
          started_version(before, id, language)
        }
    }
  }
}

spec fn is_unhandled(
  before: State,
  after: State,
  name: Str,
  id: DocumentId,
  language: Language,
) -> Bool {
  started_version(before, id, language) is some(version)
    and version.stage is :held(job)
    and job.translator == name
    and version.source() is some(from)
    and not offers(after, name, from, language)
}

fn release_unhandled_tasks(edit state: State, name: Str) {
  claim releases_unhandled(old state, state, name)
  claim touches_only_held_documents(old state, state, name)
  claim keeps_documents(old state, state) and leaves_translators(old state, state)
  claim keeps_exclusions(old state, state)

  tasks = work.held_tasks(state, name)
  for done, task in tasks {
    invariant keeps_documents(old state, state) and leaves_translators(old state, state)
    invariant keeps_exclusions(old state, state)
    invariant touches_only_held_documents(old state, state, name)
    invariant every id: DocumentId {
      every language: Language {
        started_version(state, id, language)
          == if is_unhandled(old state, old state, name, id, language)
              and tasks[..done].any(it => it.document == id and it.to == language) {
                none
              } else {
                started_version(old state, id, language)
              }
      }
    }

    if state.handles(name, Pair { from: task.from, to: task.to }) { continue }
    var document = state.document(task.document)
    document.release(task.to)
    state.set_document(task.document, document)
  }
}

fn add_supply(edit state: State, translator: Translator, change: Int) {
  for pair in translator.pairs {
    key = (pair.from, pair.to)
    capacity = (state.supplies.get(key)?.capacity else 0) + change
    if capacity == 0 {
      state.supplies.remove(key)
    } else {
      state.supplies.put(key, Supply { capacity })
    }
  }
}

fn language_count(state: State) -> Size {
  var languages = Set<Language>()
  for (from, to) in state.supplies.all().keys() {
    languages.add(from)
    languages.add(to)
  }

  languages.size
}
