// Who may do what with a version. Whatever a caller can't read looks as if it didn't exist.
import ./callers { Caller }
import ./document { Document }
import ./languages { Language, Pair }
import ./rejection { Rejection }
import ./state { DocumentId, State }
import ./terms { is_registered_for }

// The owner can read any version. A translator can read the source of a task that they hold, and
// a version that they may correct.
pub spec fn may_read(state: State, caller: Caller, id: DocumentId, language: Language) -> Bool {
  may_correct(state, caller, id, language)
    or (caller.role is :translator
      and state.submissions.row(id) is some(row)
      and any _, version in row.document.versions {
        version.stage is :held(job)
          and job.translator == caller.name
          and version.source() == some(language)
      })
}

// The owner can correct any version, and a translator their own, while they handle its pair and
// until the owner has corrected it.
pub spec fn may_correct(state: State, caller: Caller, id: DocumentId, language: Language) -> Bool {
  state.submissions.row(id) is some(row) and match caller.role {
    :requester => row.owner == caller.name
    :translator => row.document.versions.get(language) is some(version)
      and version.stage is :confirmed(confirmation)
      and confirmation.job?.translator == some(caller.name)
      and confirmation.corrected_by != some(:requester)
      and version.source() is some(from)
      and is_registered_for(state, caller.name, from, language)
  }
}

pub fn document_to_read(
  state: State,
  caller: Caller,
  id: DocumentId,
  language: Language,
) -> Document {
  claim if may_read(state, caller, id, language) { succeeds } else { fails :not_found }
  claim if succeeds {
    state.submissions.row(id) is some(row) and identical(result, row.document)
  }

  // No requester reads another's document.
  claim if succeeds and caller.role is :requester {
    state.submissions.row(id)?.owner == some(caller.name)
  }

  submission = state.submissions.get(id) else fail Rejection.not_found
  document = submission.document
  is_allowed = match caller.role {
    :requester => submission.owner == caller.name
    :translator => has_say(state, caller.name, document, language)
      or document.holds()
        .any(((pair, job)) => pair.from == language and job.translator == caller.name)
  }

  if not is_allowed { fail Rejection.not_found }
  document
}

pub fn document_to_correct(
  state: State,
  caller: Caller,
  id: DocumentId,
  language: Language,
) -> Document {
  claim succeeds == may_correct(state, caller, id, language)
  claim if fails {
    if may_read(state, caller, id, language) { fails :not_yours } else { fails :not_found }
  }

  claim if succeeds {
    state.submissions.row(id) is some(row) and identical(result, row.document)
  }

  // Nobody corrects a version that they neither asked for nor translated.
  claim if succeeds {
    state.submissions.row(id) is some(row) and match caller.role {
      :requester => row.owner == caller.name
      :translator => row.document.versions.get(language)?.job()?.translator == some(caller.name)
    }
  }

  document = document_to_read(state, caller, id, language)
  if caller.role is :translator and not has_say(state, caller.name, document, language) {
    fail Rejection.not_yours
  }

  document
}

// A version's translator has no say while they don't handle its pair, or once the requester has
// corrected it.
fn has_say(state: State, name: Str, document: Document, language: Language) -> Bool {
  version = document.versions.get(language) else return false
  :confirmed(confirmation) = version.stage else return false
  from = version.source() else return false
  confirmation.job?.translator == some(name)
    and confirmation.corrected_by != some(:requester)
    and state.handles(name, Pair { from, to: language })
}
