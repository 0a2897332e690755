// Taking a task away from its translator, who is then excluded from that version.
import ./document { Document, Job }
import ./protocol { TaskName }
import ./rejection { Rejection }
import ./replanning
import ./state { State }

// `room` is the memory that there is for a larger plan.
pub fn decline(edit state: State, name: Str, task: TaskName, room: Int) {
  var document = state.submissions.get(task.document)?.document else fail Rejection.not_held
  job = Job { translator: name, source_revision: task.source_revision }
  if document.versions.get(task.language)?.stage != some(:held(job)) { fail Rejection.not_held }

  document.revoke(task.language, :declined)
  replanning.save_replanned(edit state, task.document, document, room)
}
