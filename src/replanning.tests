import ./languages { Pair }
import ./plan_memory { unlimited }
import ./protocol { NewDocument }
import ./roster
import ./submissions
import ./translator { Translator }

fn with_room(state: State, room: Int) -> Allowance {
  Allowance { total: state.plans_size() + room, can_plan: true }
}

fn register(edit state: State, name: Str, to: Str) {
  pairs = Set.of([Pair { from: "en", to }])
  roster.register(edit state, name, Translator { pairs, daily_capacity: 1 })
  next_batch(edit state, unlimited)
}

fn submit(edit state: State, reference: Str) {
  new = NewDocument {
    reference,
    language: "en",
    targets: ["fr", "de"],
    max_intermediates: 1,
    text: "Hello",
  }

  _ = submissions.submit(edit state, "rita", new, submissions.default_target_quota)
}

fn routed_count(state: State, language: Str) -> Size {
  state.submissions.all().values().count(each => each.document.versions.has(language))
}

test "a change during a pass doesn't restart it, and still reaches every document" {
  var state = State()
  count = each(2 * batch_size, 2 * batch_size + 50)
  for i in 0..count { submit(edit state, "{i}") }
  register(edit state, "ann", "fr")
  expect routed_count(state, "fr") == batch_size
  register(edit state, "bo", "de")
  expect routed_count(state, "fr") == 2 * batch_size

  for _ in 0..4 { next_batch(edit state, unlimited) }
  expect state.replanning() is none
  expect routed_count(state, "fr") == count and routed_count(state, "de") == count
}

// Each document gets a direct plan, and is then due a longer one through French.
fn outgrowing(count: Size) -> State {
  var state = State()
  register(edit state, "ann", "de")
  for i in 0..count { submit(edit state, "{i}") }
  pairs = Set.of([Pair { from: "en", to: "fr" }, Pair { from: "fr", to: "de" }])
  roster.register(edit state, "ann", Translator { pairs, daily_capacity: 1 })
  state
}

type Room = Int where -1_000 <= it <= 10_000

test "plans grow by no more than the room, and the pass goes on when there's more" (room: Room) {
  var state = outgrowing(5)
  size_before = state.plans_size()
  next_batch(edit state, with_room(state, room)) catch NoRoom(_) {
    expect routed_count(state, "fr") == 0
  }

  expect state.plans_size() - size_before <= max(room, 0)

  routed = routed_count(state, "fr")
  next_batch(edit state, unlimited)
  expect state.replanning() is none and routed_count(state, "fr") == 5
  expect routed == min(max(room, 0) / state.document(1).plan_size(), 5)
}

test "plans shrink even when there's no room" {
  var state = outgrowing(5)
  next_batch(edit state, unlimited)
  roster.leave(edit state, "ann")
  for _ in 0..5 { next_batch(edit state, with_room(state, -1)) }
  expect state.replanning() is none and routed_count(state, "fr") == 0
}

test "one document's larger plan waits for room and a pass, but a smaller one is saved at once" {
  var state = outgrowing(1)
  state.set_replanning(none)
  too_little = each(with_room(state, -1), Allowance { ..unlimited, can_plan: false })
  save_replanned(edit state, 1, state.document(1), too_little)
  expect routed_count(state, "fr") == 0 and state.replanning() is not none
  next_batch(edit state, unlimited)
  expect routed_count(state, "fr") == 1

  roster.leave(edit state, "ann")
  state.set_replanning(none)
  save_replanned(edit state, 1, state.document(1), with_room(state, -1))
  expect routed_count(state, "fr") == 0 and state.replanning() is none
}
