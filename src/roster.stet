// Translators joining the service.
import ./languages { Language }
import ./rejection { Rejection }
import ./state { State, Supply }
import ./translator { Translator }

// This is for the whole service, and bounds the work of planning a document.
const max_languages = 200

// Replaces whatever the translator had registered before.
pub fn register(edit state: State, name: Str, translator: Translator) {
  if state.translators.get(name) is some(earlier) {
    add_supply(edit state, earlier, -earlier.daily_capacity)
  }

  add_supply(edit state, translator, translator.daily_capacity)
  if language_count(state) > max_languages { fail Rejection.too_many_languages }
  state.translators.put(name, translator)
}

fn add_supply(edit state: State, translator: Translator, change: Int) {
  for pair in translator.pairs {
    key = (pair.from, pair.to)
    capacity = (state.supplies.get(key)?.capacity else 0) + change
    if capacity == 0 {
      state.supplies.remove(key)
    } else {
      state.supplies.put(key, Supply { capacity })
    }
  }
}

fn language_count(state: State) -> Size {
  var languages = Set<Language>()
  for (from, to) in state.supplies.all().keys() {
    languages.add(from)
    languages.add(to)
  }

  languages.size
}
