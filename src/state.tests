// These tests break each rule in `State.rules` on purpose, which the commands never do.
import ./document { Corrector, Document }

const en_fr = Pair { from: "en", to: "fr" }
const fr_en = Pair { from: "fr", to: "en" }
const fr_mt = Pair { from: "fr", to: "mt" }

// These are the three documents that each test starts with. Each goes from English to Maltese by
// way of French. Ann has the French of the last two, which uses up her capacity for today.
const ready = 1
const held = 2
const finished = 3

fn State.enroll(edit self, name: Str, pairs: [Pair]) {
  @translators.put(name, Translator { pairs: Set.of(pairs), daily_capacity: 2 })
}

fn State.edit_document(edit self, id: DocumentId, make_edit: fn(edit Document)) {
  var document = @document(id)
  make_edit(edit document)
  @set_document(id, document)
}

fn State.put_text(edit self, id: DocumentId, language: Language, text: Content = "new") {
  @texts.put((id, language), SavedText { text })
}

fn State.add_document(edit self, id: DocumentId) {
  var document = Document("en", ["mt"], 1, task_seconds: 60)
  document.set_plan([en_fr, fr_mt])
  @submissions.put(id, Submission { owner: "rita", reference: "memo {id}", document })
}

const today = time.Date { year: 2027, month: 1, day: 7 }
const yesterday = time.Date { year: 2027, month: 1, day: 6 }

fn State.add_to_count(edit self, name: Str, amount: Int = 1, day: time.Date = today) {
  count = (@deliveries.get((name, day))?.count else 0) + amount
  @deliveries.put((name, day), Deliveries { count })
}

fn State.assign(edit self, name: Str, id: DocumentId = ready, pair: Pair = en_fr) {
  @edit_document(id, document => { _ = document.assign(pair, name, today.start_of_day()) })
}

fn State.give_task_to(edit self, name: Str, id: DocumentId = ready, pair: Pair = en_fr) {
  @assign(name, id, pair)
  @add_to_count(name)
}

fn State.confirm(edit self, id: DocumentId, language: Language) {
  @edit_document(id, document => {
    job = document.versions[language].job() else panic("it's held")
    _ = document.confirm(language, job)
  })
}

fn State.correct_french(edit self) {
  @edit_document(finished, document => { _ = document.correct("fr", 2, :requester) })
}

fn sample_state() -> State {
  var state = State {}
  state.enroll("ann", [en_fr])
  state.enroll("bo", [en_fr, fr_mt])
  state.enroll("cy", [fr_en])
  for id in [ready, held, finished] {
    state.add_document(id)
    state.put_text(id, "en", "Hello")
  }

  state.give_task_to("ann", held)
  for (name, pair) in [("ann", en_fr), ("bo", fr_mt)] {
    state.give_task_to(name, finished, pair)
    state.confirm(finished, pair.to)
    state.put_text(finished, pair.to, "old")
  }

  state
}

// Returns the name of the first rule that this edit breaks, or else "allowed".
fn verdict(make_edit: fn(edit State)) -> Text { verdict_from(sample_state(), make_edit) }

fn verdict_from(before: State, make_edit: fn(edit State)) -> Text {
  verdict_at(today.start_of_day(), before, make_edit)
}

fn verdict_at(now: Moment, before: State, make_edit: fn(edit State)) -> Text {
  var after = copy before, tx = saved_state.fake_tx("", now)
  make_edit(edit after)
  saved_state.run_rules(before, after, edit tx)
  tx.broken_rule?.text() else "allowed"
}

const holder_rule = "a task's holder handles its pair"

test "a task can't be given to someone who doesn't handle its pair" {
  expect verdict(state => state.give_task_to("bo")) == "allowed"
  expect verdict(state => state.give_task_to("cy")) == holder_rule
  expect verdict(state => state.give_task_to("nobody")) == holder_rule
}

test "a translator can't drop a pair or leave while they still hold a task in it" {
  expect verdict(state => state.translators.remove("bo")) == "allowed"
  expect verdict(state => state.translators.remove("ann")) == holder_rule
  expect verdict(state => state.enroll("ann", [fr_en])) == holder_rule
}

fn State.give_up_french(edit self) {
  @translators.remove("ann")
  @enroll("bo", [fr_mt])
  for name in ["ann", "bo"] { @releasing.put(name, Releasing {}) }
}

fn releasing_state() -> State {
  var state = sample_state()
  state.give_up_french()
  state
}

test "someone who has left holds a task only until their release ends, and is given no more" {
  expect verdict(state => state.give_up_french()) == "allowed"
  (is_released, expected) = each((true, "allowed"), (false, holder_rule))
  expect verdict_from(releasing_state(), state => {
    if is_released {
      state.edit_document(held, document => document.release("fr"))
    }

    state.releasing.remove("ann")
  }) == expected

  expect verdict_from(releasing_state(), state => state.give_task_to("bo"))
    == "a task is given only in a handled pair"
}

const text_rule = "a version has a text exactly when it's confirmed"

test "a version is confirmed together with its text" {
  expect verdict(state => state.confirm(held, "fr")) == text_rule
  expect verdict(state => state.put_text(held, "fr")) == text_rule
  expect verdict(state => state.add_document(4)) == text_rule
  expect verdict(state => state.put_text(4, "en")) == text_rule
  expect verdict(state => {
    state.confirm(held, "fr")
    state.put_text(held, "fr")
  }) == "allowed"
}

test "a confirmed text can't be removed, or replaced under the same revision" {
  expect verdict(state => state.texts.remove((finished, "mt"))) == text_rule
  expect verdict(state => state.put_text(finished, "mt")) == text_rule
}

test "a correction or a deletion can't leave a text behind" {
  (removed, expected) = each((true, "allowed"), (false, text_rule))
  expect verdict(state => {
    state.correct_french()
    state.put_text(finished, "fr")
    if removed { state.texts.remove((finished, "mt")) }
  }) == expected

  expect verdict(state => {
    state.submissions.remove(held)
    if removed { state.texts.remove((held, "en")) }
  }) == expected
}

const work_rule = "no work is lost"

test "a task is taken from its holder only when they give up its pair, or are excluded" {
  has_left = each(false, true)
  expect verdict(state => {
    state.edit_document(held, document => document.release("fr"))
    if has_left { state.translators.remove("ann") } else { state.translators.remove("bo") }
  }) == if has_left { "allowed" } else { work_rule }

  expect verdict(state => {
    state.edit_document(held, document => document.release("fr"))
    state.give_task_to("bo", held)
  }) == work_rule

  expect verdict(state => state.edit_document(held, document => document.revoke("fr", :declined)))
    == "allowed"
}

test "a finished version isn't undone, even when its translator leaves" {
  expect verdict(state => {
    state.translators.remove("bo")
    state.add_document(finished)
    state.give_task_to("ann", finished)
    state.confirm(finished, "fr")
    state.texts.remove((finished, "mt"))
  }) == work_rule
}

// Ann's French is revision 2, and Bo's Maltese is 3. Rita then corrects the Maltese.
fn overruled_state() -> State {
  var state = sample_state()
  state.edit_document(finished, document => { _ = document.correct("mt", 3, :requester) })
  state
}

test "only the requester replaces their correction, unless its source is corrected" {
  (corrector, expected) =
    each((Corrector.requester, "allowed"), (:translator, "the requester's correction stands"))
  expect verdict_from(overruled_state(), state => {
    state.edit_document(finished, document => { _ = document.correct("mt", 4, corrector) })
    state.put_text(finished, "mt")
  }) == expected

  expect verdict_from(overruled_state(), state => {
    state.edit_document(finished, document => { _ = document.correct("fr", 2, corrector) })
    state.put_text(finished, "fr")
    state.texts.remove((finished, "mt"))
  }) == "allowed"
}

const capacity_rule = "a task is counted, within the day's capacity"
const count_rule = "only a task changes a day's count"

test "a task can't be given uncounted, or beyond the day's capacity" {
  expect verdict(state => state.assign("bo")) == capacity_rule
  expect verdict(state => state.give_task_to("ann")) == capacity_rule
  expect verdict(state => {
    state.assign("ann")
    state.add_to_count("ann", day: yesterday)
  }) == capacity_rule
}

test "two tasks can't be counted as one" {
  expect verdict(state => {
    state.give_task_to("bo")
    state.confirm(ready, "fr")
    state.put_text(ready, "fr")
    state.assign("bo", ready, fr_mt)
  }) == capacity_rule
}

test "a day's count can't be reset, lowered, or raised without a task" {
  expect verdict(state => state.deliveries.remove(("ann", today))) == count_rule
  expect verdict(state => state.add_to_count("ann", each(-1, 1))) == count_rule
  expect verdict(state => {
    state.give_task_to("bo")
    if each(false, true) {
      state.add_to_count("cy")
    } else {
      state.add_to_count("bo", day: yesterday)
    }
  }) == count_rule
}

const deadline_rule = "a task is taken over only when it's due"

test "a task can't be taken over early, or be given a false starting time" {
  (elapsed, backdated, expected) =
    each((1m, 0s, "allowed"), (1m - 1ms, 0s, deadline_rule), (1m, 1s, deadline_rule))
  now = today.start_of_day() + elapsed
  expect verdict_at(now, sample_state(), state => {
    state.edit_document(held, document => {
      document.revoke("fr", :overdue)
      _ = document.assign(en_fr, "bo", now - backdated)
    })

    state.add_to_count("bo")
  }) == expected
}

test "a document can't be given another owner or other targets" {
  expect verdict(state => {
    _ = state.submissions.update(ready, submission => {
      if each(false, true) {
        submission.owner = "ray"
      } else {
        submission.document = Document("en", ["de"], 1, task_seconds: 60)
      }
    })
  }) == "a document's owner and request never change"
}

const others_rule = "other documents are left alone"

fn State.delete(edit self, id: DocumentId) {
  @submissions.remove(id)
  @texts.remove((id, "en"))
}

test "only replanning and giving up tasks may reach two documents" {
  expect verdict(state => {
    state.edit_document(ready, document => document.set_plan([]))
    state.edit_document(held, document => document.release("fr"))
    state.translators.remove("ann")
  }) == "allowed"

  expect verdict(state => {
    state.confirm(held, "fr")
    state.put_text(held, "fr")
    state.edit_document(ready, document => document.set_plan([]))
  }) == others_rule

  expect verdict(state => {
    state.give_task_to("bo")
    state.delete(held)
  }) == others_rule

  expect verdict(state => for id in [ready, held] { state.delete(id) }) == others_rule
}

test "a change to one document's limit can't reach another document" {
  (reaches_another, expected) = each((false, "allowed"), (true, others_rule))
  expect verdict(state => {
    state.edit_document(ready, document => { expect document.set_limit(2) })
    if reaches_another { state.edit_document(held, document => document.set_plan([])) }
  }) == expected
}
