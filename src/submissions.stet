// What a requester does with their own documents.
import json { Json }
import ./document {
  Confirmation, Document, is_within, keeps_request_but_for_limit, keeps_started_work,
}
import ./languages { Language }
import ./plan_memory { Allowance }
import ./planner
import ./protocol { NewDocument, NewLimit }
import ./rejection { Rejection }
import ./reports { has_every_target }
import ./state { DocumentId, Reference, SavedText, State, Submission }
import ./terms {
  is_due, keeps_exclusions, keeps_owner_and_reference, leaves_other_documents, leaves_translators,
  saved_text, saved_version, started_version,
}

const max_documents_per_requester = 100_000
const page_size = 100

// The most targets that one requester's documents may have between them.
pub type TargetQuota = Int where it >= 1

pub const default_target_quota = 250_000

// The owner already has a document with this reference.
pub data AlreadySubmitted { id: DocumentId }

// A target that has no route is accepted too, since a translator for it may yet register.
pub fn submit(edit state: State, owner: Str, new: NewDocument, quota: TargetQuota) -> DocumentId {
  // It's saved as a new document of this owner's, with the text and the limit that they gave.
  claim if succeeds {
    (old state).submissions.row(result) is none
      and state.submissions.row(result) is some(row)
      and row.owner == owner
      and row.reference == new.reference
      and row.document.original == new.language
      and row.document.targets == new.targets
      and row.document.max_intermediates == new.max_intermediates
      and row.document.task_seconds == new.task_seconds
      and saved_text(state, result, new.language) == some(new.text)
  }

  // Only its original is finished, and nobody holds any of it.
  claim if succeeds {
    saved_version(state, result, new.language)?.stage
        == some(:confirmed(Confirmation { revision: 1, job: none }))
      and every other: Language {
        if other != new.language {
          started_version(state, result, other) is none
            and saved_text(state, result, other) == saved_text(old state, result, other)
        }
      }
  }

  claim if succeeds and state.submissions.row(result) is some(row) {
    row.document.exclusions.is_empty()
      and every _, version in row.document.versions { version.job() is none }
  }

  // It's accepted only within the quota, and isn't refused for that unless it would go over.
  spec fits = target_count(old state, owner) + new.targets.size <= quota
  claim if succeeds { fits }
  claim if fails :too_many_targets { not fits }

  claim if succeeds { leaves_other_documents(old state, state, result) }
  claim if fails { identical(state, old state) }
  claim if fails AlreadySubmitted(earlier) {
    state.submissions.row(earlier.id) is some(row)
      and row.owner == owner
      and row.reference == new.reference
  }

  claim leaves_translators(old state, state)

  if state.submissions.find(it => it.reference, (owner, new.reference)) is some((id, _)) {
    fail AlreadySubmitted { id }
  }

  if state.submissions.count_by(it => it.owner, owner) >= max_documents_per_requester {
    fail Rejection.too_many_documents
  }

  if target_count(state, owner) > quota - new.targets.size { fail Rejection.too_many_targets }

  var document = Document(new.language, new.targets, new.max_intermediates, new.task_seconds)
  document.set_plan(planner.plan(document, state.network()))

  id = state.new_document_id()
  state.submissions.insert(id, Submission { owner, reference: new.reference, document })
  state.texts.put((id, new.language), SavedText { text: new.text })
  id
}

fn target_count(state: State, owner: Str) -> Size {
  state.submissions.sum_by(it => it.owner, owner)
}

// Someone else's document looks the same as one that doesn't exist.
pub fn owned_by(state: State, owner: Str, id: DocumentId) -> Submission {
  claim succeeds == (state.submissions.row(id) is some(submission) and submission.owner == owner)
  claim if succeeds { identical(state.submissions.row(id), some(result)) } else { fails :not_found }

  submission = state.submissions.get(id) else fail Rejection.not_found
  if submission.owner != owner { fail Rejection.not_found }
  submission
}

pub data Summary {
  document: DocumentId,
  reference: Reference,
  finished: Bool,
  overdue: Bool = false,
}

pub Summary is Json { omits_defaults = true }

// Returns a page of the owner's documents, oldest first.
pub fn list(state: State, owner: Str, after: DocumentId?, now: Moment) -> List<Summary> {
  claim every summary in result {
    state.submissions.row(summary.document)?.owner == some(owner)
      and is_true_of(state, summary, now)
  }

  page = state.submissions.all_with_key(it => it.owner, owner).after(after).limit(page_size)
  page.keys().map(id => summary_of(state, id, now))
}

spec fn is_true_of(state: State, summary: Summary, now: Moment) -> Bool {
  state.submissions.row(summary.document) is some(row)
    and row.reference == summary.reference
    and summary.finished == has_every_target(row.document)
    and summary.overdue
      == any language, _ in row.document.versions { is_due(row.document, language, now) }
}

// This reads the document in place, since there may be no memory for a copy of it.
fn summary_of(state: State, id: DocumentId, now: Moment) -> Summary {
  claim result.document == id and is_true_of(state, result, now)

  state.submissions.read(id, submission => Summary {
    document: id,
    reference: submission.reference,
    finished: submission.document.is_finished(),
    overdue: submission.document.has_overdue_task(now),
  }) else panic("an index finds only rows that exist")
}

// A new limit is saved only together with its plan, so it's refused if there's no memory to plan
// in.
pub fn set_limit(edit state: State, owner: Str, new: NewLimit, allowance: Allowance) {
  spec before = (old state).submissions.row(new.document)
  spec is_same = before?.document.max_intermediates == some(new.max_intermediates)

  // Only its owner can set it, and they can unless some work has already gone beyond it.
  claim if before is some(row) and row.owner == owner {
    if not is_within(row.document, new.max_intermediates) {
      fails :limit_too_low
    } else if is_same or allowance.can_plan {
      succeeds
    } else {
      fails :try_later
    }
  } else {
    fails :not_found
  }

  claim if fails or is_same { identical(state, old state) }

  // It has the new limit, and the rest of the request is as it was. No work is lost.
  claim if succeeds {
    before is some(earlier)
      and state.submissions.row(new.document) is some(later)
      and later.document.max_intermediates == new.max_intermediates
      and keeps_owner_and_reference(earlier, later)
      and keeps_request_but_for_limit(earlier.document, later.document)
      and keeps_started_work(earlier.document, later.document)
  }

  // With a new limit, every target that can be reached within it has a route.
  claim if succeeds and not is_same and before is some(row) {
    every target in row.document.targets {
      if planner.can_reach(
        row.document,
        (old state).network_for(row.document),
        target,
        new.max_intermediates + 1,
      ) {
        saved_version(state, new.document, target) is not none
      }
    }
  }

  // No other document changes, and no text, exclusion or registration does.
  claim state.submissions.differs_only_at(old state.submissions, new.document)
  claim identical(state.texts, old state.texts)
  claim keeps_exclusions(old state, state) and leaves_translators(old state, state)

  var document = owned_by(state, owner, new.document).document
  if document.max_intermediates == new.max_intermediates { return }

  spec earlier = document
  if not document.set_limit(new.max_intermediates) { fail Rejection.limit_too_low }
  if not allowance.can_plan { fail Rejection.try_later }

  network = state.network_for(document)
  proof planner.reach_follows_started_work(earlier, document, network, new.max_intermediates + 1)
  document.set_plan(planner.plan(document, network))
  state.set_document(new.document, document)
}

// Its tasks go with it, even those that are held.
pub fn delete(edit state: State, owner: Str, id: DocumentId) {
  // Its owner can always delete it, and nobody else can.
  claim if (old state).submissions.row(id)?.owner == some(owner) {
    succeeds
  } else {
    fails :not_found
  }

  claim if succeeds { state.submissions.row(id) is none } else { identical(state, old state) }
  claim leaves_other_documents(old state, state, id)
  claim leaves_translators(old state, state)

  document = owned_by(state, owner, id).document
  state.remove_texts(id, document.versions.keys())
  state.submissions.remove(id)
}
