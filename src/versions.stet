// Reading and correcting a finished version.
import ./access
import ./callers { Caller }
import ./document { Corrector, Revision }
import ./languages { Language }
import ./protocol { Correction }
import ./rejection { Rejection }
import ./replanning
import ./reports { Leg }
import ./state { Content, DocumentId, SavedText, State }

pub data FinishedVersion { revision: Revision, route: List<Leg>, text: Content }

pub fn read_version(
  state: State,
  caller: Caller,
  id: DocumentId,
  language: Language,
) -> FinishedVersion {
  document = access.document_to_read(state, caller, id, language)
  revision = document.revision_of(language) else fail Rejection.not_finished
  FinishedVersion {
    revision,
    route: reports.route(document, language),
    text: state.text(id, language),
  }
}

// `requeued` leaves out the derived versions that nobody had started, since those are still queued.
pub data Corrected { revision: Revision, requeued: List<Language> }

// The same text again corrects nothing, so it's safe to repeat this after a lost reply.
pub fn correct(edit state: State, caller: Caller, correction: Correction) -> Corrected {
  Correction { document: id, language, revision: replaced, text } = correction
  var document = access.document_to_correct(state, caller, id, language)
  present = document.revision_of(language) else fail Rejection.not_finished
  if state.text(id, language) == text { return Corrected { revision: present, requeued: [] } }

  requeued = document.derived_from(language)
    .filter(derived => document.versions[derived].stage is not :waiting)
  corrector: Corrector = match caller.role {
    :requester => :requester
    :translator => :translator
  }

  revision = document.correct(language, replaced, corrector) else fail Rejection.outdated
  replanning.mend(edit document, state.network())
  state.set_document(id, document)
  state.texts.put((id, language), SavedText { text })
  for derived in requeued { state.texts.remove((id, derived)) }

  Corrected { revision, requeued: requeued.sorted() }
}
