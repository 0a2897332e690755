// Taking a task away from its translator, who is then excluded from that version until its
// requester readmits them. Each of these replans the document, now or when there's memory for it.
import ./document { Cause }
import ./languages { Language }
import ./plan_memory { Allowance }
import ./protocol { Assignment, TaskName }
import ./rejection { Rejection }
import ./replanning
import ./state { DocumentId, State }
import ./submissions
import ./terms {
  exclusion, holder, keeps_documents, leaves_translators, saved_version, sets_exclusion,
  started_version,
}

pub fn decline(edit state: State, name: Str, task: TaskName, allowance: Allowance) {
  // Its holder can always decline it, and nobody else can.
  claim if saved_version(old state, task.document, task.language)?.stage is some(:held(job))
      and job.translator == name
      and job.source_revision == task.source_revision {
    succeeds
  } else {
    fails :not_held
  }

  claim if succeeds {
    revokes(old state, state, task.document, task.language, name, :declined)
  }

  claim if fails { identical(state, old state) }

  var document = state.submissions.get(task.document)?.document else fail Rejection.not_held
  job = document.held_job(task.language) else fail Rejection.not_held
  if not job.is_for(name, task.source_revision) { fail Rejection.not_held }

  document.revoke(task.language, :declined)
  replanning.save_replanned(edit state, task.document, document, allowance)
}

pub fn recall(edit state: State, owner: Str, named: Assignment, allowance: Allowance) {
  // The owner can always recall it from its holder, and nobody else can.
  claim if (old state).submissions.row(named.document)?.owner != some(owner) {
    fails :not_found
  } else if holder(old state, named.document, named.language) != some(named.translator) {
    fails :not_held
  } else {
    succeeds
  }

  claim if succeeds {
    revokes(old state, state, named.document, named.language, named.translator, :recalled)
  }

  claim if fails { identical(state, old state) }

  var document = submissions.owned_by(state, owner, named.document).document
  job = document.held_job(named.language) else fail Rejection.not_held
  if job.translator != named.translator { fail Rejection.not_held }

  document.revoke(named.language, :recalled)
  replanning.save_replanned(edit state, named.document, document, allowance)
}

// The translator held this version, and is now excluded from it. Nobody holds it, and no other work
// is lost.
spec fn revokes(
  before: State,
  after: State,
  id: DocumentId,
  language: Language,
  name: Text,
  cause: Cause,
) -> Bool {
  holder(before, id, language) == some(name)
    and sets_exclusion(before, after, id, language, name, cause)
    and changes_one_document(before, after, id)
    and every other: Language {
      started_version(after, id, other)
        == if other == language { none } else { started_version(before, id, other) }
    }
}

// No other document changes, and in this one no text or revision does.
spec fn changes_one_document(before: State, after: State, id: DocumentId) -> Bool {
  after.submissions.differs_only_at(before.submissions, id)
    and keeps_documents(before, after)
    and leaves_translators(before, after)
    and every other: DocumentId {
      every language: Language {
        after.submissions.row(other)?.document.revision_of(language)
          == before.submissions.row(other)?.document.revision_of(language)
      }
    }
}

pub fn readmit(edit state: State, owner: Str, named: Assignment, allowance: Allowance) {
  // Only the owner can end an exclusion. It ends just that one, and no work is lost.
  claim if (old state).submissions.row(named.document)?.owner == some(owner) {
    succeeds
  } else {
    fails :not_found
  }

  claim if succeeds {
    sets_exclusion(old state, state, named.document, named.language, named.translator, none)
      and changes_one_document(old state, state, named.document)
      and every other: Language {
        started_version(state, named.document, other)
          == started_version(old state, named.document, other)
      }
  }

  claim if fails or exclusion(old state, named.document, named.language, named.translator) is none {
    identical(state, old state)
  }

  var document = submissions.owned_by(state, owner, named.document).document
  if not document.excludes(named.language, named.translator) { return }

  document.readmit(named.language, named.translator)
  replanning.save_replanned(edit state, named.document, document, allowance)
}
