// Taking a task away from its translator, who is then excluded from that version until its
// requester readmits them. Each of these passes `room` on to `replanning.save_replanned`.
import ./protocol { Assignment, TaskName }
import ./rejection { Rejection }
import ./replanning
import ./state { State }
import ./submissions

pub fn decline(edit state: State, name: Str, task: TaskName, room: Int?) {
  var document = state.submissions.get(task.document)?.document else fail Rejection.not_held
  job = document.held_job(task.language) else fail Rejection.not_held
  if not job.is_for(name, task.source_revision) { fail Rejection.not_held }

  document.revoke(task.language, :declined)
  replanning.save_replanned(edit state, task.document, document, room)
}

pub fn recall(edit state: State, owner: Str, named: Assignment, room: Int?) {
  var document = submissions.owned_by(state, owner, named.document).document
  job = document.held_job(named.language) else fail Rejection.not_held
  if job.translator != named.translator { fail Rejection.not_held }

  document.revoke(named.language, :recalled)
  replanning.save_replanned(edit state, named.document, document, room)
}

pub fn readmit(edit state: State, owner: Str, named: Assignment, room: Int?) {
  var document = submissions.owned_by(state, owner, named.document).document
  if not document.excludes(named.language, named.translator) { return }

  document.readmit(named.language, named.translator)
  replanning.save_replanned(edit state, named.document, document, room)
}
