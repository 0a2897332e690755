// Handing out tasks and taking back their texts. A task isn't reserved for anyone in advance: it
// goes to the first translator of its pair who asks, and is on offer to the others again once it's
// overdue.
import time
import ./document { Confirmation, Document, Job, Revision, Version, keeps_request }
import ./languages { Language, Pair }
import ./protocol { Translation }
import ./queues
import ./rejection { Rejection }
import ./state { Content, Deliveries, DocumentId, SavedText, State }
import ./terms {
  exclusion, holder, is_due, keeps_documents, keeps_exclusions, sets_exclusion, keeps_requests,
  leaves_other_versions, leaves_translators, saved_text, saved_version,
}
import ./translator { Translator }

// This bounds the work of releasing all that someone holds when they leave.
const max_held_tasks = 500

pub data Task {
  document: DocumentId,
  from: Language,
  to: Language,
  source_revision: Revision,
  due_at: Moment? = none,
}

pub data Delivery { task: Task, text: Content }

pub type NoTask = nothing_ready | at_capacity | holding_too_many

pub type Offer = ready(DocumentId, Pair) | nothing(NoTask)

// Finds the task that this translator would be given now.
pub fn offer_for(state: State, name: Str, now: Moment) -> Offer {
  claim if succeeds and result is :ready(_, pair) { may_take(state, name, pair, time.date(now)) }

  translator = state.translators.get(name) else fail Rejection.not_registered
  if limit_reached(state, name, time.date(now)) is some(reason) { return :nothing(reason) }

  id = queues.search(state, name, translator.pairs, now) else return :nothing(:nothing_ready)
  :ready(id, most_awaited_pair(state, id, name, translator, now))
}

// Returns why this translator can't be given any task, whatever is on offer.
pub fn limit_reached(state: State, name: Str, today: time.Date) -> NoTask? {
  claim if result is none {
    state.translators.row(name) is some(translator)
      and delivered_on(state, name, today) < translator.daily_capacity
  }

  capacity = state.translators.read(name, it => it.daily_capacity) else 0
  if (state.deliveries.get((name, today))?.count else 0) >= capacity { return :at_capacity }
  if state.submissions.sum_by(it => it.holder, name) >= max_held_tasks { return :holding_too_many }
  none
}

// An intermediate version goes first, since other translators are waiting for it.
fn most_awaited_pair(
  state: State,
  id: DocumentId,
  name: Str,
  translator: Translator,
  now: Moment,
) -> Pair {
  claim translator.pairs.has(result)

  document = state.document(id)
  pairs = document.tasks_on_offer(now).filter(pair => {
    translator.pairs.has(pair)
      and document.offers(pair.to, name, now)
      and not state.damaged.has((id, pair.from))
  })

  pairs.min_by(pair => (-document.derived_from(pair.to).size, pair.to[..]))
    else panic("the search finds only documents that offer a task")
}

spec fn may_take(state: State, name: Str, pair: Pair, today: time.Date) -> Bool {
  state.translators.row(name) is some(translator)
    and translator.pairs.has(pair)
    and delivered_on(state, name, today) < translator.daily_capacity
}

spec fn delivered_on(state: State, name: Str, day: time.Date) -> Int {
  state.deliveries.row((name, day))?.count else 0
}

spec fn is_held_by(state: State, name: Str, task: Task) -> Bool {
  saved_version(state, task.document, task.to) is some(version)
    and version.source() == some(task.from)
    and version.stage is :held(job)
    and job.translator == name
    and job.source_revision == task.source_revision
}

pub type Taken = delivery(Delivery) | nothing(NoTask)

pub fn take_task(edit state: State, name: Str, now: Moment) -> Taken {
  spec day = time.date(now)

  // A task goes only to someone who handles its pair and has capacity left, and it's counted.
  claim if succeeds and result is :delivery(Delivery { task, .. }) {
    may_take(old state, name, Pair { from: task.from, to: task.to }, day)
      and delivered_on(state, name, day) == delivered_on(old state, name, day) + 1
  }

  // Its source was confirmed, and either nobody had it or their time was up.
  claim if succeeds and result is :delivery(Delivery { task, .. }) {
    (old state).submissions.row(task.document) is some(before)
      and before.document.revision_of(task.from) == some(task.source_revision)
      and (before.document.versions.get(task.to)?.stage == some(:waiting)
        or is_due(before.document, task.to, now))
  }

  // It wasn't theirs already, and they weren't excluded from it.
  claim if succeeds and result is :delivery(Delivery { task, .. }) {
    holder(old state, task.document, task.to) != some(name)
      and exclusion(old state, task.document, task.to, name) is none
  }

  // Whoever held it is excluded. Nobody else is, and nobody is readmitted.
  claim if succeeds and result is :delivery(Delivery { task, .. }) {
    if holder(old state, task.document, task.to) is some(late) {
      sets_exclusion(old state, state, task.document, task.to, late, :overdue)
    } else {
      keeps_exclusions(old state, state)
    }
  }

  // It has the document's full time from now, and they're told when that ends.
  claim if succeeds and result is :delivery(Delivery { task, .. }) {
    state.submissions.row(task.document) is some(after)
      and after.document.versions.get(task.to)?.job()?.taken_at == some(now)
      and task.due_at
        == after.document.task_seconds.map(seconds => now + Duration.from_seconds(seconds))
  }

  // It comes with the text that's saved for its source.
  claim if succeeds and result is :delivery(Delivery { task, text }) {
    state.texts.row((task.document, task.from))?.text == some(text)
  }

  // Afterward it's saved as held by this translator, in the pair that they were told.
  claim if succeeds and result is :delivery(Delivery { task, .. }) { is_held_by(state, name, task) }

  // No other version changes, and no other count.
  claim if succeeds and result is :delivery(Delivery { task, .. }) {
    leaves_other_versions(old state, state, task.document, task.to)
      and state.submissions.differs_only_at(old state.submissions, task.document)
      and state.deliveries.differs_only_at(old state.deliveries, (name, day))
  }

  claim keeps_documents(old state, state)
  claim identical(state.translators, old state.translators)
  claim identical(state.releasing, old state.releasing)
  claim if fails or result is :nothing(_) { identical(state, old state) }

  (id, pair) = match offer_for(state, name, now) {
    :ready(id, pair) => (id, pair)
    :nothing(reason) => return :nothing(reason)
  }

  var document = state.document(id)
  job = give(edit document, pair, name, now)
  state.set_document(id, document)

  today = time.date(now)
  count = (state.deliveries.get((name, today))?.count else 0) + 1
  state.deliveries.put((name, today), Deliveries { count })

  :delivery(Delivery { task: task_of(id, document, pair, job), text: state.text(id, pair.from) })
}

// The part of taking a task that's about its document. An overdue one is taken from its holder.
fn give(edit document: Document, pair: Pair, name: Str, now: Moment) -> Job {
  claim (old document).versions.get(pair.to) is some(earlier)
    and earlier.source() == some(pair.from)
    and (earlier.stage is :waiting or is_due(old document, pair.to, now))
    and earlier.job()?.translator != some(name)
    and not (old document).exclusions.has((pair.to, name))
    and document.versions.get(pair.to) == some(Version { ..earlier, stage: :held(result) })
  claim result.translator == name and result.taken_at == some(now)
  claim (old document).revision_of(pair.from) == some(result.source_revision)
  claim every other: Language {
    other == pair.to or document.versions.get(other) == (old document).versions.get(other)
  }

  claim if (old document).held_job(pair.to) is some(late) {
    every key: (Language, Text) {
      document.exclusions.get(key)
        == if key == (pair.to, late.translator) {
          some(:overdue)
        } else {
          (old document).exclusions.get(key)
        }
    }
  } else {
    identical(document.exclusions, old document.exclusions)
  }

  claim keeps_request(old document, document)

  if document.is_overdue(pair.to, now) { document.revoke(pair.to, :overdue) }
  document.assign(pair, name, now) else panic("a task that's offered is ready or overdue")
}

fn task_of(id: DocumentId, document: Document, pair: Pair, job: Job) -> Task {
  Task {
    document: id,
    from: pair.from,
    to: pair.to,
    source_revision: job.source_revision,
    due_at: document.due_at(pair.to),
  }
}

// A client that has lost a reply or restarted finds its work here.
pub fn held_tasks(state: State, name: Str) -> List<Task> {
  // It lists only what this translator holds, and all of that.
  claim every task in result { is_held_by(state, name, task) }
  claim every id: DocumentId {
    every language: Language {
      if saved_version(state, id, language)?.stage is some(:held(job)) and job.translator == name {
        result.any(task => task.document == id and task.to == language)
      }
    }
  }

  ids = state.submissions.all_with_key(it => it.holder, name).keys()
  prove every id: DocumentId {
    if state.submissions.row(id) is some(submission) and submission.document.is_held_by(name) {
      state.submissions.rows_with(it => it.holder, name).has(id)
    }
  }

  prove every id: DocumentId {
    if state.submissions.row(id) is some(submission) and submission.document.is_held_by(name) {
      ids.has(id)
    }
  }

  ids.flat_map(id => held_in_row(state, id, name))
}

// This reads the document in place, since there may be no memory for a copy of it.
fn held_in_row(state: State, id: DocumentId, name: Str) -> List<Task> {
  claim every task in result { is_held_by(state, name, task) }
  claim every language: Language {
    if saved_version(state, id, language)?.stage is some(:held(job)) and job.translator == name {
      result.any(task => task.document == id and task.to == language)
    }
  }

  state.submissions.read(id, submission => held_in(id, submission.document, name))
    else panic("an index finds only rows that exist")
}

fn held_in(id: DocumentId, document: Document, name: Str) -> List<Task> {
  claim every language, version in document.versions {
    if version.stage is :held(job) and job.translator == name {
      result.any(task => task.document == id and task.to == language)
    }
  }

  document.holds().filter_map(((pair, job)) => {
    if job.translator != name { return none }
    task_of(id, document, pair, job)
  })
}

// Confirms a translation, which releases the next stage. Sending the same one again is harmless.
pub fn return_task(edit state: State, name: Str, returned: Translation) -> Revision {
  spec before = saved_version(old state, returned.document, returned.language)
  spec is_theirs = before?.job() is some(job)
    and job.translator == name
    and job.source_revision == returned.source_revision
  spec is_held = is_theirs and before?.stage is some(:held(_))
  spec is_repeat = is_theirs
    and before?.stage is some(:confirmed(earlier))
    and earlier.corrected_by is none
    and saved_text(old state, returned.document, returned.language) == some(returned.text)

  // Its holder can always return it. Nothing else changes anything, so no text is overwritten.
  claim if is_held or is_repeat { succeeds } else { fails :not_held }
  claim if not is_held { identical(state, old state) }
  claim if succeeds and is_held and (old state).submissions.row(returned.document) is some(row) {
    result == row.document.last_revision + 1
  }

  // Whoever is told that it's confirmed has their own text saved, under that revision.
  claim if succeeds {
    saved_version(state, returned.document, returned.language) is some(version)
      and version.revision() == some(result)
      and version.job() == before?.job()
      and version.corrected_by() is none
      and some(version.ancestors) == before?.ancestors
      and saved_text(state, returned.document, returned.language) == some(returned.text)
  }

  claim leaves_other_versions(old state, state, returned.document, returned.language)
  claim keeps_requests(old state, state) and leaves_translators(old state, state)
  claim keeps_exclusions(old state, state)

  Translation { document: id, language, source_revision, text } = returned
  var document = state.submissions.get(id)?.document else fail Rejection.not_held
  job = document.versions.get(language)?.job() else fail Rejection.not_held
  if not job.is_for(name, source_revision) { fail Rejection.not_held }

  // A corrected text isn't compared, or someone who may no longer read it could test a guess.
  if document.versions.get(language)?.stage is some(:confirmed(earlier))
      and earlier.corrected_by is none
      and state.text(id, language) == text {
    return earlier.revision
  }

  revision = document.confirm(language, job) else fail Rejection.not_held
  state.set_document(id, document)
  state.texts.put((id, language), SavedText { text })
  revision
}
