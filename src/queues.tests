import runtime
import system
import server/rules
import server/saved_state
import server/store
import ./state { Damage, Submission }

const en_fr = Pair { from: "en", to: "fr" }
const now = Moment.from_seconds(1_800_000_000)

// Where a document's one task stands, for Ann.
type Place =
  | ready
  | declined   // She's excluded from it.
  | elsewhere  // It isn't in this pair.
  | overdue
  | overdue_declined  // Bo took it after she declined it.
  | overdue_hers
  | in_time

// The tasks fall due in no particular order.
fn submission(id: DocumentId, place: Place) -> Submission {
  var document = Document("en", ["fr"], 0, task_seconds: 1_000)
  if place is not :elsewhere { document.set_plan([en_fr]) }
  if place is :declined | :overdue_declined {
    _ = document.assign(en_fr, "ann", now - 1h)
    document.revoke("fr", :declined)
  }

  overdue_since = now - 1_000s - Duration.from_seconds(id * 7 % 10)
  match place {
    :overdue | :overdue_declined => _ = document.assign(en_fr, "bo", overdue_since)
    :overdue_hers => _ = document.assign(en_fr, "ann", overdue_since)
    :in_time => _ = document.assign(en_fr, "bo", now - 999_999ms)
    :ready | :declined | :elsewhere => {}
  }

  Submission { owner: "rita", reference: "{id}", document }
}

fn State.oldest_for(self, name: Str) -> DocumentId? { search(self, name, Set.of([en_fr]), now) }

type Gap = Int where it is 1 | 2 | 63 | 64 | 4_095 | 4_096

test "the oldest task on offer is found among any others" (queue: List<(Gap, Place, Bool)>) {
  var state = State(), id = 0, for_ann = List<DocumentId>(), for_cy = List<DocumentId>()
  for (gap, place, is_damaged) in queue {
    id += gap
    state.submissions.put(id, submission(id, place))
    if is_damaged {
      state.damaged.put((id, "en"), Damage {})
      continue
    }

    if place is :ready | :overdue { for_ann.push(id) }
    if place is not (:elsewhere | :in_time) { for_cy.push(id) }
  }

  expect state.oldest_for("ann") == for_ann.min() and state.oldest_for("cy") == for_cy.min()
}

// The store is quick only with rows that it has synced. This saves some without State's rules.
type Backlog {
  submissions: store.Table<DocumentId, Submission, store.InMemory, SubmissionIndexes> =
    store.Table(),
}

Backlog is store.Tables

Backlog is saved_state.Stored {
  fn rules(_before: Backlog, _after: Backlog, edit _tx: saved_state.Tx) {}
}

fn Backlog.new() -> Backlog { Backlog {} }

const backlog = saved_state.Database<Backlog>.new()

// Returns the steps that it takes to find Ann's task, if `count` documents come before a backlog.
fn steps_to_search(count: Int, ahead: Place) -> Int {
  var state = State()
  with Fs, Disk, FileInfo, FileControl = system.FakeDisk.new() {
    with saved_state.Store = backlog.open_in("data") {
      backlog.change(rules.no_caller(), (saved, _) => {
        for id in 1..=count * 5 / 4 {
          saved.submissions.put(id, submission(id, if id <= count { ahead } else { :overdue }))
        }
      })

      state.submissions = copy backlog.state().submissions
    }
  }

  start = runtime.read(:test_steps) else panic("a test counts its steps")
  expect state.oldest_for("ann") == if ahead is :ready | :overdue { 1 } else { count + 1 }
  (runtime.read(:test_steps) else panic("a test counts its steps")) - start
}

// Her own tasks are left out, since she can't hold more than 500.
test "a queue that's three times as long takes about as long to search" {
  set_time_limit(120s)
  ahead = each(Place.ready, :declined, :overdue, :overdue_declined, :in_time)
  expect steps_to_search(12_000, ahead) < steps_to_search(4_000, ahead) * 3 / 2
}
