// Carries out a signed-in caller's requests. A change gets its reply only once it's safely on disk,
// and one that's rejected partway changes nothing.
import error
import json
import server/listener
import server/rules
import server/store
import ./background
import ./callers { Caller }
import ./containment { contained }
import ./exclusions
import ./plan_memory { change_even_if_full, change_if_it_fits }
import ./protocol {
  Assignment, Correction, HeldTasks, Idle, Listing, NewDocument, NewLimit, Patience, Receipt,
  Registration, Reply, Request, TaskName, Translation, VersionName,
}
import ./rejection { Rejection }
import ./reply_memory
import ./reports
import ./roster { StillReleasing }
import ./state { DocumentId, State, database }
import ./submissions { AlreadySubmitted, TargetQuota }
import ./translator { Translator }
import ./versions
import ./waiting
import ./work

// Returns the line to send.
pub fn respond(
  edit connection: listener.Connection,
  caller: Caller,
  line: [u8],
  quota: TargetQuota,
) -> Text {
  run(edit connection, caller, line, quota) catch e {
    refusal = match e {
      json.Error(problem) => Reply.malformed(problem)
      Rejection(reason) => Reply.rejected(reason)
      AlreadySubmitted(earlier) => Reply.already_submitted(earlier.id)
      listener.EndReason(reason) => fail reason
      error.Error(failure) => {
        Log.line("the store failed: {failure}")
        Reply.rejected(rejection_for(failure))
      }
    }

    refusal.line()
  }
}

fn rejection_for(failure: error.Error) -> Rejection {
  if not failure.had_no_effect() { return :outcome_unknown }
  if failure.cause is :damaged { :damaged } else { :try_later }
}

// Two requests may have to wait on their connection, which a contained task can't do.
type Begun = answered(line: Text) | take_task(Patience) | read_version(VersionName)

fn run(
  edit connection: listener.Connection,
  caller: Caller,
  line: [u8],
  quota: TargetQuota,
) -> Text {
  match contained(() => begin(caller, protocol.parse(line), quota)) {
    :answered(reply) => reply
    :take_task(patience) => take_task(edit connection, caller.name_as(:translator), patience)
    :read_version(named) => read_version(edit connection, caller, named)
  }
}

fn begin(caller: Caller, request: Request, quota: TargetQuota) -> Begun {
  reply = match request {
    :sign_in(_) => fail Rejection.already_signed_in
    :register(registration) => register(caller.name_as(:translator), registration)
    :leave => leave(caller.name_as(:translator))
    :take_task(patience) => return :take_task(patience)
    :held => held_tasks(caller.name_as(:translator))
    :return_task(translation) => return_task(caller.name_as(:translator), translation)
    :decline(task) => decline(caller.name_as(:translator), task)
    :submit(new) => submit(caller.name_as(:requester), new, quota)
    :status(named) =>
      status(database.state(), caller.name_as(:requester), named.document, Clock.now())
    :list(page) => list(caller.name_as(:requester), page.after)
    :delete(named) => delete(caller.name_as(:requester), named.document)
    :set_limit(new) => set_limit(caller.name_as(:requester), new)
    :recall(named) => recall(caller.name_as(:requester), named)
    :readmit(named) => readmit(caller.name_as(:requester), named)
    :read_version(named) => return :read_version(named)
    :correct(correction) => correct(caller, correction)
  }

  :answered(reply.line())
}

// ## Translators

fn register(name: Str, registration: Registration) -> Reply {
  Registration { pairs, daily_capacity } = registration
  translator = Translator { pairs: Set.of(pairs), daily_capacity }
  loop {
    database.change(rules.no_caller(), (state, tx) => {
      if roster.is_cutting_back(state, name, translator) { tx.allow_when_full() }  // as for leaving
      roster.register(edit state, name, translator)
    }) catch StillReleasing(_) {
      if not background.wait_until_released(name) { fail Rejection.try_later }
      continue
    }

    return settle(name)
  }
}

fn leave(name: Str) -> Reply {
  background.remove_translator(name)
  settle(name)
}

// Waits for what follows from a change to this translator's registration.
fn settle(name: Str) -> Reply {
  if not background.wait_until_released(name) { fail Rejection.outcome_unknown }
  background.replan_now()
  :ok
}

fn take_task(edit connection: listener.Connection, name: Str, patience: Patience) -> Text {
  taken = waiting.wait_for_task(edit connection, name, Duration.from_seconds(patience.wait_seconds))
  match taken {
    :delivery(delivery) => contained(() => Reply.task(delivery).line()) catch _ {
      fail Rejection.outcome_unknown  // They hold it, so they mustn't be told that nothing changed.
    }
    :nothing(reason) => Reply.no_task(Idle { reason }).line()
  }
}

fn held_tasks(name: Str) -> Reply {
  :held(HeldTasks { tasks: work.held_tasks(database.state(), name) })
}

fn return_task(name: Str, translation: Translation) -> Reply {
  database.change(rules.no_caller(), (state, tx) => {
    tx.allow_when_full()  // The text goes to the disk, and the translator's work is already done.
    Reply.confirmed(Receipt { revision: work.return_task(edit state, name, translation) })
  })
}

fn decline(name: Str, task: TaskName) -> Reply {
  change_even_if_full(
    (state, allowance, _) => exclusions.decline(edit state, name, task, allowance)
  )
  :ok
}

// ## Requesters

fn submit(owner: Str, new: NewDocument, quota: TargetQuota) -> Reply {
  change_if_it_fits((state, _, now) => {
    id = submissions.submit(edit state, owner, new, quota)
    status(state, owner, id, now)
  })
}

fn status(state: State, owner: Str, id: DocumentId, now: Moment) -> Reply {
  :status(reports.status(id, submissions.owned_by(state, owner, id), now))
}

fn list(owner: Str, after: DocumentId?) -> Reply {
  :list(Listing { documents: submissions.list(database.state(), owner, after, Clock.now()) })
}

fn delete(owner: Str, id: DocumentId) -> Reply {
  database.change(rules.no_caller(), (state, _) => submissions.delete(edit state, owner, id))
  :ok
}

fn set_limit(owner: Str, new: NewLimit) -> Reply {
  change_if_it_fits((state, allowance, now) => {
    submissions.set_limit(edit state, owner, new, allowance)
    status(state, owner, new.document, now)
  })
}

fn recall(owner: Str, named: Assignment) -> Reply {
  change_even_if_full((state, allowance, now) => {
    exclusions.recall(edit state, owner, named, allowance)
    status(state, owner, named.document, now)
  }) catch Rejection.not_held {
    Reply.nothing_to_recall()
  }
}

fn readmit(owner: Str, named: Assignment) -> Reply {
  change_even_if_full((state, allowance, now) => {
    exclusions.readmit(edit state, owner, named, allowance)
    status(state, owner, named.document, now)
  })
}

// ## Either role

fn read_version(edit connection: listener.Connection, caller: Caller, named: VersionName) -> Text {
  _ = reply_memory.reserve(edit connection)
  contained(
    () => Reply.version(store.read_state(database.state(), state => {
      versions.read_version(state, caller, named.document, named.language)
    })).line()
  )
}

// A correction can replan its document.
fn correct(caller: Caller, correction: Correction) -> Reply {
  change_if_it_fits(
    (state, _, _) => Reply.corrected(versions.correct(edit state, caller, correction))
  )
}
