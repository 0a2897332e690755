// Records which documents each change writes, so that the waiting room knows where to look. Each
// change replaces one row, and that row's history is the record. A history of the documents
// themselves would keep their old plans in memory.
//
// A full store would refuse whichever change happened to add the row. So it's added by a change of
// its own, and nothing is recorded until then.
part of state

const latest = 0

pub fn State.is_recording_writes(self) -> Bool { @written.has(latest) }

pub fn State.begin_recording_writes(edit self) { @written.put(latest, []) }

fn State.record_writes(edit self, before: State) {
  if not @is_recording_writes() { return }

  var ids = List<DocumentId>()
  _ = @submissions.all_changes(before.submissions, (id, _, changed) => {
    if changed is not none { ids.push(id) }
    true
  })

  if not ids.is_empty() { @written.put(latest, ids) }
}

// This moves on with each change that's recorded.
pub fn State.writes_position(self) -> Int { @written.watch_position() }

// Visits each document that was written after this position. Returns false if the record no longer
// goes back that far.
pub fn State.visit_writes_since(self, position: Int, visit: fn(DocumentId)) -> Bool {
  @written.edits_since(position, (_, row) => {
    ids = row else return
    for id in ids.value { visit(id) }
  })
}
