// Translators joining and leaving the service.
//
// Releasing a task rewrites its whole document, and there may be no memory to do that for hundreds
// at once. So a change to a registration only marks its translator, and batches release the tasks.
import ./document { Document }
import ./languages { Language, Pair }
import ./rejection { Rejection }
import ./replanning
import ./state { DocumentId, Releasing, State, Supply }
import ./terms {
  keeps_documents, keeps_exclusions, leaves_registrations, leaves_translators, is_registered_for,
  started_version,
}
import ./translator { Translator }

// This is for the whole service, and bounds the work of planning a document.
const max_languages = 200

// A batch rewrites plans of up to this size in all, or else just one.
const batch_bytes = 64 << 10

// The tasks that this translator gave up earlier have to go first, or they might get some back.
pub data StillReleasing {}

// Replaces whatever the translator had registered before. They keep the tasks that they hold,
// except in a pair that they've dropped.
pub fn register(edit state: State, name: Str, translator: Translator) {
  claim if succeeds { state.translators.row(name) == some(translator) }
  claim if succeeds { changes_one_registration(old state, state, name) }

  // Registering the same again changes nothing.
  claim if (old state).translators.row(name) == some(translator) {
    succeeds and identical(state, old state)
  } else if succeeds {
    (old state).releasing.row(name) is none and releases_if_needed(state, name)
  }

  earlier = state.translators.get(name)
  if earlier == some(translator) { return }  // A client may well register whenever it connects.
  if state.releasing.has(name) { fail StillReleasing {} }

  move_supply(edit state, earlier, translator)
  if language_count(state) > max_languages { fail Rejection.too_many_languages }
  state.translators.put(name, translator)
  begin_releasing(edit state, name)
}

// Whether this registration drops a pair, and has no more pairs than the one that it replaces.
pub fn is_cutting_back(state: State, name: Str, translator: Translator) -> Bool {
  state.translators.read(name, earlier => {
    translator.pairs.size <= earlier.pairs.size and not translator.pairs.has_all(earlier.pairs)
  }) == some(true)
}

// What they've returned stays finished. Leaving twice is harmless.
pub fn leave(edit state: State, name: Str) {
  claim state.translators.row(name) is none
  claim changes_one_registration(old state, state, name)
  claim if (old state).translators.row(name) is none {
    identical(state, old state)
  } else {
    releases_if_needed(state, name)
  }

  earlier = state.translators.get(name) else return
  move_supply(edit state, earlier, none)
  state.translators.remove(name)
  begin_releasing(edit state, name)
}

// Nobody else's registration changes, nor any day's count. No document is written either, so
// however large the plans are, they can't make the store refuse the change.
spec fn changes_one_registration(before: State, after: State, name: Str) -> Bool {
  identical(after.submissions, before.submissions)
    and identical(after.texts, before.texts)
    and identical(after.deliveries, before.deliveries)
    and after.releasing.differs_only_at(before.releasing, name)
    and every other: Text {
      other == name or identical(after.translators.row(other), before.translators.row(other))
    }
}

// If this translator holds a task whose pair they don't handle, it's going to be released.
spec fn releases_if_needed(state: State, name: Str) -> Bool {
  state.releasing.row(name) is not none or every id: DocumentId {
    every language: Language { not is_unhandled(state, name, id, language) }
  }
}

spec fn is_unhandled(state: State, name: Str, id: DocumentId, language: Language) -> Bool {
  started_version(state, id, language) is some(version)
    and version.stage is :held(job)
    and job.translator == name
    and version.source() is some(from)
    and not is_registered_for(state, name, from, language)
}

// The queue is replanned once there's nothing to release, so that the plans cover those tasks too.
fn begin_releasing(edit state: State, name: Str) {
  claim releases_if_needed(state, name)
  claim changes_one_registration(old state, state, name) and leaves_registrations(old state, state)

  if documents_to_release(state, name).is_empty() {
    replanning.begin(edit state)
  } else {
    state.releasing.put(name, Releasing {})
  }
}

// Releases the next few of the tasks that this translator has given up. Their mark goes with the
// last.
pub fn release_batch(edit state: State, name: Str) {
  claim releases_only_unhandled(old state, state, name) and releases_if_needed(state, name)
  claim keeps_documents(old state, state) and keeps_exclusions(old state, state)
  claim leaves_registrations(old state, state)
  claim state.releasing.differs_only_at(old state.releasing, name)

  ids = documents_to_release(state, name)
  var written = 0
  for done, id in ids {
    invariant keeps_documents(old state, state) and leaves_translators(old state, state)
    invariant keeps_exclusions(old state, state)
    invariant releases_only_unhandled(old state, state, name)
    invariant every earlier in ids[..done] {
      every language: Language { not is_unhandled(state, name, earlier, language) }
    }

    size = state.submissions.read(id, it => it.document.plan_size()) else panic("it has a task")
    is_batch_full = written > 0 and written + size > batch_bytes
    if is_batch_full { return state.releasing.put(name, Releasing {}) }
    written += size
    requeue_given_up(edit state, name, id)
  }

  state.releasing.remove(name)
  replanning.begin(edit state)
}

// All other work that's held or finished is as it was.
spec fn releases_only_unhandled(before: State, after: State, name: Str) -> Bool {
  every id: DocumentId {
    every language: Language {
      started_version(after, id, language) == started_version(before, id, language)
        or (is_unhandled(before, name, id, language)
          and started_version(after, id, language) is none)
    }
  }
}

// This reads each document in place, since there may be no memory for copies of them.
fn documents_to_release(state: State, name: Str) -> List<DocumentId> {
  claim every id: DocumentId {
    every language: Language {
      if is_unhandled(state, name, id, language) { result.has(id) }
    }
  }

  state.submissions.all_with_key(it => it.holder, name).keys().filter(id => {
    state.submissions.read(id, it => not given_up(state, name, it.document).is_empty())
      == some(true)
  })
}

// Returns the versions that this translator holds in pairs that they don't handle.
fn given_up(state: State, name: Str, document: Document) -> List<Language> {
  claim every language: Language {
    result.has(language)
      == (document.versions.get(language) is some(version)
        and version.stage is :held(job)
        and job.translator == name
        and version.source() is some(from)
        and not is_registered_for(state, name, from, language))
  }

  document.holds().filter_map(((pair, job)) => {
    if job.translator == name and not state.handles(name, pair) { copy pair.to } else { none }
  })
}

// Puts the tasks that they've given up in one document back in the queue.
fn requeue_given_up(edit state: State, name: Str, id: DocumentId) {
  claim releases_only_unhandled(old state, state, name)
  claim every language: Language { not is_unhandled(state, name, id, language) }
  claim keeps_documents(old state, state) and leaves_translators(old state, state)
  claim keeps_exclusions(old state, state)

  var document = state.document(id)
  languages = given_up(state, name, document)
  spec before = copy document
  for done, language in languages {
    invariant every other: Language {
      document.started(other)
        == if languages[..done].has(other) { none } else { before.started(other) }
    }

    document.release(language)
  }

  state.set_document(id, document)
}

// This writes only the pairs whose capacity changes, so dropping one pair of many is a small
// change.
fn move_supply(edit state: State, earlier: read Translator?, later: read Translator?) {
  if earlier is some(translator) {
    for pair in translator.pairs {
      add_supply(edit state, pair, share(later, pair) - translator.daily_capacity)
    }
  }

  if later is some(translator) {
    for pair in translator.pairs {
      if earlier?.pairs.has(pair) != some(true) {
        add_supply(edit state, pair, translator.daily_capacity)
      }
    }
  }
}

fn share(registration: read Translator?, pair: Pair) -> Int {
  translator = registration else return 0
  if translator.pairs.has(pair) { translator.daily_capacity } else { 0 }
}

fn add_supply(edit state: State, pair: Pair, change: Int) {
  if change == 0 { return }
  key = (pair.from, pair.to)
  capacity = (state.supplies.get(key)?.capacity else 0) + change
  if capacity == 0 {
    state.supplies.remove(key)
  } else {
    state.supplies.put(key, Supply { capacity })
  }
}

fn language_count(state: State) -> Size {
  var languages = Set<Language>()
  for row in state.supplies.all() {
    (from, to) = row.key()
    languages.add(from)
    languages.add(to)
  }

  languages.size
}
