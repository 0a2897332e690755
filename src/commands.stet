// Carries out a signed-in caller's requests. A change gets its reply only once it's safely on disk,
// and one that's rejected partway changes nothing.
import error
import server/rules
import ./callers { Caller }
import ./protocol { DocumentName, Reply, Request }
import ./rejection { Rejection }
import ./reports
import ./roster
import ./state { database }
import ./submissions { AlreadySubmitted }
import ./translator { Translator }

pub fn respond(caller: Caller, request: Request) -> Reply {
  run(caller, request) catch e {
    match e {
      Rejection(reason) => Reply.rejected(reason)
      AlreadySubmitted(earlier) => Reply.already_submitted(earlier.id)
      error.Error(failure) => {
        Log.line("the store failed: {failure}")
        Reply.rejected(if failure.had_no_effect() { :try_later } else { :outcome_unknown })
      }
    }
  }
}

fn run(caller: Caller, request: Request) -> Reply {
  match request {
    :sign_in(_) => fail Rejection.already_signed_in
    :register(offer) => {
      name = caller.name_as(:translator)
      translator = Translator { pairs: Set.of(offer.pairs), daily_capacity: offer.daily_capacity }
      database.change(
        rules.no_caller(),
        (state, _) => roster.register(edit state, name, translator),
      )
      :ok
    }
    :submit(new) => {
      owner = caller.name_as(:requester)
      :status(database.change(rules.no_caller(), (state, _) => {
        id = submissions.submit(edit state, owner, new)
        reports.status(id, submissions.owned_by(state, owner, id))
      }))
    }
    :status(DocumentName { document: id }) => {
      owner = caller.name_as(:requester)
      :status(reports.status(id, submissions.owned_by(database.state(), owner, id)))
    }
  }
}
