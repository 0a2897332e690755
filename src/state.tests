// These tests break each rule in `State.rules` on purpose, which the commands never do.
import ./document { Document }

const en_fr = Pair { from: "en", to: "fr" }
const fr_en = Pair { from: "fr", to: "en" }

fn State.enroll(edit self, name: Str, pair: Pair) {
  @translators.put(name, Translator { pairs: Set.of([pair]), daily_capacity: 1 })
}

fn State.give_task_to(edit self, name: Str) {
  var document = Document("en", ["fr"], 0)
  document.set_plan([en_fr])
  _ = document.assign(en_fr, name)
  @submissions.put(1, Submission { owner: "rita", reference: "memo", document })
}

// Returns whether the rules allow this edit, starting from a State in which Ann holds a task.
fn is_allowed(make_edit: fn(edit State)) -> Bool {
  var before = State {}
  before.enroll("ann", en_fr)
  before.enroll("bo", en_fr)
  before.enroll("cy", fr_en)
  before.give_task_to("ann")

  var after = copy before, tx = saved_state.fake_tx("", Moment.epoch())
  make_edit(edit after)
  saved_state.run_rules(before, after, edit tx)
  tx.broken_rule is none
}

test "a task can't be given to someone who doesn't handle its pair" {
  expect is_allowed(state => state.give_task_to("bo"))
  expect not is_allowed(state => state.give_task_to("cy"))
  expect not is_allowed(state => state.give_task_to("nobody"))
}

test "a translator can't drop a pair or leave while they still hold a task in it" {
  expect is_allowed(state => state.translators.remove("bo"))
  expect not is_allowed(state => state.translators.remove("ann"))
  expect not is_allowed(state => state.enroll("ann", fr_en))
}
