const en_fr = Pair { from: "en", to: "fr" }
const en_de = Pair { from: "en", to: "de" }
const fr_mt = Pair { from: "fr", to: "mt" }
const de_mt = Pair { from: "de", to: "mt" }
const noon = Moment.epoch() + 12h

fn relayed() -> Document {
  var document = Document("en", ["mt"], 1)
  document.set_plan([en_fr, fr_mt])
  document
}

fn Document.translate(edit self, pair: Pair) {
  job = @assign(pair, "ann", noon) else panic("it isn't ready")
  expect @confirm(pair.to, job) is not none
}

test "each stage is released when its source is confirmed" {
  var document = relayed()
  expect document.tasks_on_offer(noon) == [en_fr]
  expect document.assign(fr_mt, "bo", noon) is none

  job = document.assign(en_fr, "ann", noon) else panic("it isn't ready")
  expect document.tasks_on_offer(noon).is_empty()
  expect document.confirm("fr", job) == 2
  expect document.tasks_on_offer(noon) == [fr_mt] and not document.is_finished()

  document.translate(fr_mt)
  expect document.is_finished()
}

test "a task has one holder, and only they can return it" {
  var document = relayed()
  job = document.assign(en_fr, "ann", noon) else panic("it isn't ready")
  expect document.assign(en_fr, "bo", noon) is none
  expect document.confirm("fr", Job { ..job, translator: "bo" }) is none
  expect document.confirm("fr", Job { ..job, source_revision: 2 }) is none
}

test "a new plan replaces only what nobody has started" {
  var document = relayed()
  document.translate(en_fr)
  document.set_plan([en_de, de_mt])
  expect document.revision_of("fr") == 2
  expect document.versions["mt"].ancestors == ["en", "de"]
}

test "a document isn't finished while a target has no route" {
  expect not Document("en", ["mt"], 1).is_finished()
}

test "a task is overdue from the moment that it's due, and only while it's held" {
  var document = Document("en", ["fr"], 0, task_seconds: 60)
  document.set_plan([en_fr])
  expect not document.has_overdue_task(noon + 1h)

  job = document.assign(en_fr, "ann", noon) else panic("it isn't ready")
  expect not document.has_overdue_task(noon + 1m - 1us)
  expect document.has_overdue_task(noon + 1m)

  _ = document.confirm("fr", job)
  expect not document.has_overdue_task(noon + 1h)
}
