// Reading and correcting a finished version.
import ./access { may_correct, may_read }
import ./callers { Caller }
import ./document { Confirmation, Corrector, Document, Revision, keeps_request }
import ./languages { Language }
import ./planner { Network }
import ./protocol { Correction }
import ./rejection { Rejection }
import ./replanning
import ./reports { Leg }
import ./state { Content, DocumentId, SavedText, State, is_kept_or_outdated, stands_or_is_outdated }
import ./terms {
  keeps_exclusions, keeps_requests, leaves_other_documents, leaves_translators, saved_text,
  saved_version, started_version,
}

pub data FinishedVersion { revision: Revision, route: List<Leg>, text: Content }

pub fn read_version(
  state: State,
  caller: Caller,
  id: DocumentId,
  language: Language,
) -> FinishedVersion {
  // A finished version goes to just those who may read it. To the rest, it doesn't exist.
  claim if may_read(state, caller, id, language) {
    if saved_version(state, id, language)?.revision() is none {
      fails :not_finished
    } else {
      succeeds
    }
  } else {
    fails :not_found
  }

  // It's the text, the revision and the route of the version that was asked for.
  claim if succeeds {
    saved_text(state, id, language) == some(result.text)
      and state.submissions.row(id) is some(row)
      and row.document.revision_of(language) == some(result.revision)
      and result.route == reports.route(row.document, language)
      and reports.is_route_to(result.route, row.document, language)
  }

  document = access.document_to_read(state, caller, id, language)
  revision = document.revision_of(language) else fail Rejection.not_finished
  FinishedVersion {
    revision,
    route: reports.route(document, language),
    text: state.text(id, language),
  }
}

// `requeued` leaves out the derived versions that nobody had started, since those are still queued.
pub data Corrected { revision: Revision, requeued: List<Language> }

// The same text again corrects nothing, so it's safe to repeat this after a lost reply.
pub fn correct(edit state: State, caller: Caller, correction: Correction) -> Corrected {
  spec before = saved_version(old state, correction.document, correction.language)
  spec is_new_text =
    saved_text(old state, correction.document, correction.language) != some(correction.text)

  // Those who may correct it can, by naming its present revision, and nobody else can.
  claim if not may_read(old state, caller, correction.document, correction.language) {
    fails :not_found
  } else if not may_correct(old state, caller, correction.document, correction.language) {
    fails :not_yours
  } else if before?.revision() is none {
    fails :not_finished
  } else if is_new_text and before?.revision() != some(correction.revision) {
    fails :outdated
  } else {
    succeeds
  }

  // No translator can correct a text that the requester wrote.
  claim if caller.role is :translator and before?.corrected_by() == some(:requester) { fails }

  // The reply is worked out from this document alone, which privacy.stet relies on.
  claim if succeeds
      and is_new_text
      and (old state).submissions.row(correction.document) is some(row) {
    result.revision == row.document.last_revision + 1
      and result.requeued == started_from(row.document, correction.language)
  }

  // The text is saved under the revision in the reply. The version keeps its route and translator.
  claim if succeeds {
    saved_text(state, correction.document, correction.language) == some(correction.text)
      and saved_version(state, correction.document, correction.language) is some(version)
      and version.revision() == some(result.revision)
      and some(version.ancestors) == before?.ancestors
      and version.job() == before?.job()
  }

  // A new text replaces only the revision that the caller named, and their role is recorded.
  claim if succeeds and is_new_text {
    before?.revision() == some(correction.revision)
      and result.revision > correction.revision
      and saved_version(state, correction.document, correction.language)?.corrected_by()
        == some(if caller.role is :requester { :requester } else { :translator })
  }

  // **Exactly.** The reply names the held and finished versions that are derived from it. Those are
  // no longer held or finished, and have no text. The others are untouched, and none is added.
  claim if succeeds and is_new_text {
    every other: Language {
      result.requeued.has(other)
        == (started_version(old state, correction.document, other) is some(version)
          and version.ancestors.has(correction.language))
    }
  }

  claim if succeeds {
    every other: Language {
      if result.requeued.has(other) {
        started_version(state, correction.document, other) is none
          and saved_text(state, correction.document, other) is none
      } else if other != correction.language {
        started_version(state, correction.document, other)
            == started_version(old state, correction.document, other)
          and saved_text(state, correction.document, other)
            == saved_text(old state, correction.document, other)
      }
    }
  }

  claim if succeeds
      and (old state).submissions.row(correction.document) is some(earlier)
      and state.submissions.row(correction.document) is some(later) {
    every other: Language {
      if result.requeued.has(other) {
        later.document.revision_of(other) is none
      } else if other != correction.language {
        later.document.revision_of(other) == earlier.document.revision_of(other)
      }
    }
  }

  // Whatever the reply says, the only work that's lost was made from an outdated text.
  claim if (old state).submissions.row(correction.document) is some(earlier)
      and state.submissions.row(correction.document) is some(later) {
    every other, version in earlier.document.versions {
      is_kept_or_outdated(earlier.document, later.document, other, version)
    }
  }

  // And only the requester replaces a text of theirs that isn't outdated.
  claim if (old state).submissions.row(correction.document) is some(earlier)
      and state.submissions.row(correction.document) is some(later) {
    every other, version in earlier.document.versions {
      stands_or_is_outdated(earlier.document, later.document, other, version)
    }
  }

  // Unless there's a reason to replan, each of them is back in the queue on the same route.
  claim if succeeds
      and (old state).submissions.row(correction.document) is some(row)
      and replanning.is_workable(row.document, (old state).network_for(row.document)) {
    every other: Language {
      saved_version(state, correction.document, other)?.ancestors
        == row.document.versions.get(other)?.ancestors
    }
  }

  claim if fails or not is_new_text { identical(state, old state) }
  claim if succeeds and not is_new_text { result.requeued.is_empty() }
  claim leaves_other_documents(old state, state, correction.document)
  claim keeps_requests(old state, state) and leaves_translators(old state, state)
  claim keeps_exclusions(old state, state)

  Correction { document: id, language, revision: replaced, text } = correction
  var document = access.document_to_correct(state, caller, id, language)
  present = document.revision_of(language) else fail Rejection.not_finished
  if state.text(id, language) == text { return Corrected { revision: present, requeued: [] } }

  requeued = started_from(document, language)
  corrector: Corrector = match caller.role {
    :requester => :requester
    :translator => :translator
  }

  revision = revise(edit document, language, replaced, corrector, state.network_for(document))
  state.set_document(id, document)
  state.texts.put((id, language), SavedText { text })
  state.remove_texts(id, requeued)

  Corrected { revision, requeued }
}

// The part of a correction that's about the document, and not its texts.
fn revise(
  edit document: Document,
  language: Language,
  replaced: Revision,
  corrector: Corrector,
  network: Network,
) -> Revision {
  claim if (old document).revision_of(language) == some(replaced) {
    succeeds
  } else {
    fails :outdated
  }

  claim if succeeds {
    result == old document.last_revision + 1
      and result > replaced
      and (old document).versions.get(language) is some(earlier)
      and document.versions.get(language) is some(later)
      and later.ancestors == earlier.ancestors
      and later.stage == :confirmed(Confirmation {
        revision: result,
        job: earlier.job(),
        corrected_by: corrector,
      })
      and not earlier.ancestors.has(language)
  }

  claim if succeeds {
    every other: Language {
      if (old document).started(other) is some(version) and version.ancestors.has(language) {
        document.started(other) is none
      } else if other != language {
        document.started(other) == (old document).started(other)
      }
    }
  }

  claim every other, version in (old document).versions {
    is_kept_or_outdated(old document, document, other, version)
  }

  claim if replanning.is_workable(old document, network) {
    every other: Language {
      document.versions.get(other)?.ancestors == (old document).versions.get(other)?.ancestors
    }
  }

  claim keeps_request(old document, document)
  claim identical(document.exclusions, old document.exclusions)

  revision = document.correct(language, replaced, corrector) else fail Rejection.outdated
  prove every other: Language {
    document.versions.get(other)?.ancestors == (old document).versions.get(other)?.ancestors
  }

  replanning.mend(edit document, network)
  prove document.started(language)?.revision() == some(revision)
  prove every other, version in (old document).versions {
    version.stage is :waiting
      or other == language
      or version.ancestors.has(language)
      or document.started(other) == some(version)
  }

  revision
}

// Returns the held and finished versions whose routes pass through this one, in order.
fn started_from(document: Document, ancestor: Language) -> List<Language> {
  claim every language: Language {
    result.has(language)
      == (document.started(language) is some(version) and version.ancestors.has(ancestor))
  }

  document.derived_from(ancestor)
    .filter(derived => document.versions[derived].stage is not :waiting)
    .sorted()
}
