import ./languages { Pair }
import ./protocol { NewDocument }
import ./roster
import ./submissions
import ./translator { Translator }

fn offer(edit state: State, name: Str, to: Str) {
  pairs = Set.of([Pair { from: "en", to }])
  roster.register(edit state, name, Translator { pairs, daily_capacity: 1 })
  next_batch(edit state)
}

fn routed_count(state: State, language: Str) -> Size {
  state.submissions.all().values().count(each => each.document.versions.has(language))
}

test "a change during a pass doesn't restart it, and still reaches every document" {
  var state = State()
  count = each(2 * batch_size, 2 * batch_size + 50)
  for i in 0..count {
    _ = submissions.submit(edit state, "rita", NewDocument {
      reference: "{i}",
      language: "en",
      targets: ["fr", "de"],
      max_intermediates: 0,
      text: "Hello",
    })
  }

  offer(edit state, "ann", "fr")
  expect routed_count(state, "fr") == batch_size
  offer(edit state, "bo", "de")
  expect routed_count(state, "fr") == 2 * batch_size

  for _ in 0..4 { next_batch(edit state) }
  expect state.replanning() is none
  expect routed_count(state, "fr") == count and routed_count(state, "de") == count
}
