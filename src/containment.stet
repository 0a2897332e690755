// A task that panics, runs out of memory or meets a damaged text in a change is stopped, and its
// `catch` doesn't run. So a connection does its requests' work in other tasks, and is still there
// to answer if one of those is stopped.
import tasks
import ./rejection { Rejection }

pub fn contained<T: Copy + Owned, E: Copy>(work: concurrent fn() -> T fails E | Rejection) -> T {
  tasks.isolated(work) catch tasks.StopReport(report) {
    if report.had_side_effect { fail Rejection.outcome_unknown }
    if report.code == some("damaged_row") { fail Rejection.damaged }
    fail Rejection.try_later
  }
}
