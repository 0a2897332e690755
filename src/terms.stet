// The terms in which claims describe the saved state, and what a request does to it.
import ./document { Cause, Document, Version, keeps_request }
import ./languages { Language, Pair }
import ./state { Content, DocumentId, State, Submission }

pub spec fn saved_version(state: State, id: DocumentId, language: Language) -> Version? {
  (try state.submissions.row(id)).document.versions.get(language)
}

// This is none unless the version is held or finished.
pub spec fn started_version(state: State, id: DocumentId, language: Language) -> Version? {
  (try state.submissions.row(id)).document.started(language)
}

pub spec fn saved_text(state: State, id: DocumentId, language: Language) -> Content? {
  state.texts.row((id, language))?.text
}

// This is none unless the translator is excluded from that version.
pub spec fn exclusion(state: State, id: DocumentId, language: Language, name: Text) -> Cause? {
  (try state.submissions.row(id)).document.exclusions.get((language, name))
}

// Whether this version is held, and its document's time for a task has passed since it was taken.
pub spec fn is_due(document: Document, language: Language, now: Moment) -> Bool {
  document.versions.get(language)?.stage is some(:held(job))
    and job.taken_at is some(taken_at)
    and document.task_seconds is some(seconds)
    and now >= taken_at + Duration.from_seconds(seconds)
}

// This is none unless the version is held.
pub spec fn holder(state: State, id: DocumentId, language: Language) -> Text? {
  if saved_version(state, id, language)?.stage is some(:held(job)) { job.translator } else { none }
}

pub spec fn is_registered_for(state: State, name: Str, from: Language, to: Language) -> Bool {
  from != to
    and state.translators.row(name) is some(translator)
    and translator.pairs.has(Pair { from, to })
}

// Every other document is as it was, and so are its texts.
pub spec fn leaves_other_documents(before: State, after: State, id: DocumentId) -> Bool {
  every other: DocumentId {
    if other != id {
      identical(after.submissions.row(other), before.submissions.row(other))
        and every language: Language {
          saved_text(after, other, language) == saved_text(before, other, language)
        }
    }
  }
}

// So is every other version of this document.
pub spec fn leaves_other_versions(
  before: State,
  after: State,
  id: DocumentId,
  language: Language,
) -> Bool {
  leaves_other_documents(before, after, id) and every other: Language {
    if other != language {
      saved_version(after, id, other) == saved_version(before, id, other)
        and saved_text(after, id, other) == saved_text(before, id, other)
    }
  }
}

// Nobody's registration has changed, and nor has any day's count of their tasks.
pub spec fn leaves_registrations(before: State, after: State) -> Bool {
  identical(after.translators, before.translators)
    and identical(after.supplies, before.supplies)
    and identical(after.deliveries, before.deliveries)
}

// And nobody's tasks have begun or finished being released.
pub spec fn leaves_translators(before: State, after: State) -> Bool {
  leaves_registrations(before, after) and identical(after.releasing, before.releasing)
}

// The same documents are there, with the same owners and limits.
pub spec fn keeps_requests(before: State, after: State) -> Bool {
  every id: DocumentId {
    match (before.submissions.row(id), after.submissions.row(id)) {
      (some(earlier), some(later)) => keeps_owner_and_reference(earlier, later)
        and keeps_request(earlier.document, later.document)
      (earlier, later) => earlier is none and later is none
    }
  }
}

// And no text has changed.
pub spec fn keeps_documents(before: State, after: State) -> Bool {
  keeps_requests(before, after) and identical(after.texts, before.texts)
}

pub spec fn keeps_owner_and_reference(earlier: Submission, later: Submission) -> Bool {
  later.owner == earlier.owner and later.reference == earlier.reference
}

// No exclusion has begun or ended.
pub spec fn keeps_exclusions(before: State, after: State) -> Bool {
  every id: DocumentId {
    identical(
      after.submissions.row(id)?.document.exclusions,
      before.submissions.row(id)?.document.exclusions,
    )
  }
}

// This translator's exclusion from this version is now `cause`, and the document's others are as
// they were.
pub spec fn sets_exclusion(
  before: State,
  after: State,
  id: DocumentId,
  language: Language,
  name: Text,
  cause: Cause?,
) -> Bool {
  before.submissions.row(id) is some(earlier)
    and after.submissions.row(id) is some(later)
    and every key: (Language, Text) {
      later.document.exclusions.get(key)
        == if key == (language, name) { cause } else { earlier.document.exclusions.get(key) }
    }
}

// Nothing has changed but the plans for work that nobody has started.
pub spec fn only_replans(before: State, after: State) -> Bool {
  keeps_documents(before, after)
    and leaves_translators(before, after)
    and keeps_exclusions(before, after)
    and every id: DocumentId {
      every language: Language {
        started_version(after, id, language) == started_version(before, id, language)
      }
    }
}
