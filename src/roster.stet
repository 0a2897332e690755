// Translators joining the service.
import ./state { State }
import ./translator { Translator }

// Replaces whatever the translator had registered before.
pub fn register(edit state: State, name: Str, translator: Translator) {
  state.translators.put(name, translator)
}
