// Reading a finished version.
import ./access
import ./callers { Caller }
import ./document { Revision }
import ./languages { Language }
import ./rejection { Rejection }
import ./reports { Leg }
import ./state { Content, DocumentId, State }

pub data FinishedVersion { revision: Revision, route: List<Leg>, text: Content }

pub fn read_version(
  state: State,
  caller: Caller,
  id: DocumentId,
  language: Language,
) -> FinishedVersion {
  document = access.document_to_read(state, caller, id, language)
  revision = document.revision_of(language) else fail Rejection.not_finished
  FinishedVersion {
    revision,
    route: reports.route(document, language),
    text: state.text(id, language),
  }
}
