// Brings the unfinished documents' plans up to date after the roster changes. That's done in
// batches, so that other requests go on meanwhile. An outdated plan can only delay a task, since
// the pair and the exclusions are checked when a task is taken.
import ./document { Document, keeps_request, keeps_started_work }
import ./languages { Pair }
import ./plan_memory { Allowance }
import ./planner { Network }
import ./state { DocumentId, Replanning, State, Submission }
import ./terms { leaves_translators, only_replans }

const batch_size = 100

// Only asks for a pass. Its batches are changes of their own.
pub fn begin(edit state: State) {
  claim only_replans(old state, state) and identical(state.submissions, old state.submissions)

  // A pass that's under way goes on to its end, or frequent changes would starve later documents.
  state.set_replanning(match state.replanning() {
    some(pass) => Replanning { ..pass, is_outdated: true }
    none => Replanning {}
  })
}

// There's no memory to plan in, or the next document's new plan is larger and doesn't fit.
pub data NoRoom {}

pub NoRoom is Shown {
  fn text(self) -> LogLine { "there's no memory for larger plans" }
}

// The new plans have to fit beside the old ones, since those stay until the change is saved. A
// first one that's no larger than before is always saved, so that plans can shrink when it's full.
pub fn next_batch(edit state: State, allowance: Allowance) {
  claim only_replans(old state, state)

  if not allowance.can_plan { fail NoRoom {} }
  room = allowance.room(state)

  pass = state.replanning() else return
  unfinished = state.submissions.all_with_key(it => it.has_unstarted_work, true)
  batch = unfinished.after(pass.last_done).limit(batch_size).keys()

  network = state.network()
  var written = 0
  for at, id in batch {
    invariant only_replans(old state, state)

    earlier = state.document(id)
    var document = copy earlier
    document.set_plan(plan_within(state, document, network))
    if document == earlier { continue }

    written += document.plan_size()
    if written > room {
      if at > 0 {
        return state.set_replanning(Replanning { ..pass, last_done: batch[at - 1] })
      }

      if document.plan_size() > earlier.plan_size() { fail NoRoom {} }
    }

    state.set_document(id, document)
  }

  remaining: Replanning? = if batch.size == batch_size {
    Replanning { ..pass, last_done: batch[batch_size - 1] }
  } else if pass.is_outdated {
    Replanning {}
  } else {
    none
  }

  state.set_replanning(remaining)
}

// Most documents exclude nobody, and need no copy of the network.
fn plan_within(state: State, document: Document, network: Network) -> List<Pair> {
  if document.exclusions.is_empty() { return planner.plan(document, network) }
  planner.plan(document, state.without_excluded(network, document))
}

// Saves a document whose exclusions have changed, with a new plan. It keeps the old one until a
// pass reaches it if there's no memory to plan in, or if the new one is larger and doesn't fit.
pub fn save_replanned(edit state: State, id: DocumentId, document: Document, allowance: Allowance) {
  claim (old state).submissions.row(id) is some(earlier)
    and state.submissions.row(id) is some(later)
    and identical(later, Submission { ..earlier, document: later.document })
    and is_replan_of(later.document, document)
  claim state.submissions.differs_only_at(old state.submissions, id)
  claim identical(state.texts, old state.texts) and leaves_translators(old state, state)

  if allowance.can_plan {
    var replanned = copy document
    replanned.set_plan(planner.plan(document, state.network_for(document)))
    if replanned.plan_size() <= max(document.plan_size(), allowance.room(state)) {
      return state.set_document(id, replanned)
    }
  }

  state.set_document(id, document)
  begin(edit state)
}

spec fn is_replan_of(later: Document, earlier: Document) -> Bool {
  keeps_started_work(earlier, later)
    and identical(later.exclusions, earlier.exclusions)
    and keeps_request(earlier, later)
}

// Versions that a correction requeues keep their routes, so that the corrected text is used. But
// the roster may have changed since they were planned, so this replans if a route has lost its
// translator, or if a target that had no route can now have one.
pub fn mend(edit document: Document, network: Network) {
  claim keeps_started_work(old document, document)
  claim identical(document.exclusions, old document.exclusions)
  claim if is_workable(old document, network) { identical(document, old document) }

  var replanned = copy document
  replanned.set_plan(planner.plan(document, network))

  has_broken_route = document.versions.any((language, version) => {
    version.stage is :waiting
      and version.source() is some(from)
      and not network.links(from, language)
  })

  reaches_more = document.targets.any(
    target => replanned.versions.has(target) and not document.versions.has(target)
  )
  if has_broken_route or reaches_more { document = replanned }
}

// Every target has a route, and somebody handles each of its pairs.
pub spec fn is_workable(document: Document, network: Network) -> Bool {
  every target in document.targets { document.versions.has(target) }
    and every language, version in document.versions {
      if version.source() is some(from) { network.links(from, language) }
    }
}
