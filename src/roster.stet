// Translators joining and leaving the service.
import ./languages { Language, Pair }
import ./rejection { Rejection }
import ./replanning
import ./state { State, Supply }
import ./translator { Translator }
import ./work

// This is for the whole service, and bounds the work of planning a document.
const max_languages = 200

// Replaces whatever the translator had registered before. They keep the tasks that they hold,
// except in a pair that they've dropped.
pub fn register(edit state: State, name: Str, translator: Translator) {
  if state.translators.get(name) is some(earlier) {
    if earlier == translator { return }  // A client may well register whenever it connects.
    add_supply(edit state, earlier, -earlier.daily_capacity)
  }

  add_supply(edit state, translator, translator.daily_capacity)
  if language_count(state) > max_languages { fail Rejection.too_many_languages }
  state.translators.put(name, translator)
  release_unhandled_tasks(edit state, name)
  replanning.begin(edit state)
}

// What they've returned stays finished. Leaving twice is harmless.
pub fn leave(edit state: State, name: Str) {
  translator = state.translators.get(name) else return
  add_supply(edit state, translator, -translator.daily_capacity)
  state.translators.remove(name)
  release_unhandled_tasks(edit state, name)
  replanning.begin(edit state)
}

fn release_unhandled_tasks(edit state: State, name: Str) {
  for task in work.held_tasks(state, name) {
    if state.handles(name, Pair { from: task.from, to: task.to }) { continue }
    var document = state.document(task.document)
    document.release(task.to)
    state.set_document(task.document, document)
  }
}

fn add_supply(edit state: State, translator: Translator, change: Int) {
  for pair in translator.pairs {
    key = (pair.from, pair.to)
    capacity = (state.supplies.get(key)?.capacity else 0) + change
    if capacity == 0 {
      state.supplies.remove(key)
    } else {
      state.supplies.put(key, Supply { capacity })
    }
  }
}

fn language_count(state: State) -> Size {
  var languages = Set<Language>()
  for (from, to) in state.supplies.all().keys() {
    languages.add(from)
    languages.add(to)
  }

  languages.size
}
