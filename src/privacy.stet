// Proves that a reply doesn't depend on what its caller may not see, even if it's a refusal. Each
// proof answers one request twice, in states that differ in a secret. Nothing calls this code.
import ./access { may_read }
import ./callers { Caller }
import ./exclusions
import ./languages { Language }
import ./plan_memory { Allowance }
import ./protocol { Assignment, Correction, NewLimit, TaskName, Translation, VersionName }
import ./rejection { Rejection }
import ./reports
import ./state { Content, DocumentId, SavedText, State, Submission }
import ./submissions
import ./terms { saved_version }
import ./versions
import ./work

// A document is added, replaced or removed, or a text is replaced.
pub type Secret = document(DocumentId, Submission?) | text(DocumentId, Language, Content)

// A document is hidden from a caller who has no part in it, either before or after. A text is
// hidden from a caller who may not read it, unless it's their own uncorrected translation.
spec fn is_hidden(state: State, caller: Caller, secret: Secret) -> Bool {
  match secret {
    :document(id, replacement) =>
      has_no_part(caller, state.submissions.row(id)) and has_no_part(caller, replacement)
    :text(id, language, _) =>
      not may_read(state, caller, id, language) and not is_written_by(state, caller, id, language)
  }
}

spec fn has_no_part(caller: Caller, row: Submission?) -> Bool {
  submission = row else return true
  match caller.role {
    :requester => submission.owner != caller.name
    :translator => every _, version in submission.document.versions {
      version.job()?.translator != some(caller.name)
    }
  }
}

spec fn is_written_by(state: State, caller: Caller, id: DocumentId, language: Language) -> Bool {
  caller.role is :translator
    and saved_version(state, id, language) is some(version)
    and version.job()?.translator == some(caller.name)
    and version.corrected_by() is none
}

inline fn with_secret(state: State, secret: Secret) -> State {
  var changed = copy state
  match secret {
    :document(id, some(row)) => changed.submissions.put(id, row)
    :document(id, none) => changed.submissions.remove(id)
    :text(id, language, text) => changed.texts.put((id, language), SavedText { text })
  }

  changed
}

type Outcome<T> = replied(T) | refused(Rejection)

fn outcome<T>(answer: fn() -> T fails Rejection) -> Outcome<T> {
  :replied(answer() catch reason { return :refused(reason) })
}

pub fn status_hides(
  state: State,
  secret: Secret,
  name: Str,
  id: DocumentId,
  now: Moment,
) -> ProofOnly<Bool> fails nothing {
  claim if is_hidden(state, Caller { name, role: :requester }, secret) { result }

  other = with_secret(state, secret)
  first = outcome(() => reports.status(id, submissions.owned_by(state, name, id), now))
  second = outcome(() => reports.status(id, submissions.owned_by(other, name, id), now))
  proof_only(identical(first, second))
}

pub fn delete_hides(edit state: State, secret: Secret, name: Str, id: DocumentId) -> ProofOnly<Bool>
    fails nothing {
  claim if is_hidden(old state, Caller { name, role: :requester }, secret) { result }

  var other = with_secret(state, secret)
  first = outcome(() => submissions.delete(edit state, name, id))

  // allow(lost-edit): only the reply matters
  second = outcome(() => submissions.delete(edit other, name, id))
  proof_only(identical(first, second))
}

pub fn read_version_hides(
  state: State,
  secret: Secret,
  caller: Caller,
  named: VersionName,
) -> ProofOnly<Bool> fails nothing {
  claim if is_hidden(state, caller, secret) { result }

  other = with_secret(state, secret)
  first = outcome(() => versions.read_version(state, caller, named.document, named.language))
  second = outcome(() => versions.read_version(other, caller, named.document, named.language))
  proof_only(identical(first, second))
}

pub fn correct_hides(
  edit state: State,
  secret: Secret,
  caller: Caller,
  correction: Correction,
) -> ProofOnly<Bool> fails nothing {
  claim if is_hidden(old state, caller, secret) { result }

  var other = with_secret(state, secret)
  first = outcome(() => versions.correct(edit state, caller, correction))

  // allow(lost-edit): only the reply matters
  second = outcome(() => versions.correct(edit other, caller, correction))
  proof_only(identical(first, second))
}

pub fn return_task_hides(
  edit state: State,
  secret: Secret,
  name: Str,
  returned: Translation,
) -> ProofOnly<Bool> fails nothing {
  claim if is_hidden(old state, Caller { name, role: :translator }, secret) { result }

  var other = with_secret(state, secret)
  first = outcome(() => work.return_task(edit state, name, returned))

  // allow(lost-edit): only the reply matters
  second = outcome(() => work.return_task(edit other, name, returned))
  proof_only(identical(first, second))
}

pub fn decline_hides(
  edit state: State,
  secret: Secret,
  name: Str,
  task: TaskName,
  allowance: Allowance,
) -> ProofOnly<Bool> fails nothing {
  claim if is_hidden(old state, Caller { name, role: :translator }, secret) { result }

  var other = with_secret(state, secret)
  first = outcome(() => exclusions.decline(edit state, name, task, allowance))

  // allow(lost-edit): only the reply matters
  second = outcome(() => exclusions.decline(edit other, name, task, allowance))
  proof_only(identical(first, second))
}

// These three cover whether the request is refused, and not the new plan that its reply shows.
pub fn recall_hides(
  edit state: State,
  secret: Secret,
  name: Str,
  named: Assignment,
  allowance: Allowance,
) -> ProofOnly<Bool> fails nothing {
  claim if is_hidden(old state, Caller { name, role: :requester }, secret) { result }

  var other = with_secret(state, secret)
  first = outcome(() => exclusions.recall(edit state, name, named, allowance))

  // allow(lost-edit): only the reply matters
  second = outcome(() => exclusions.recall(edit other, name, named, allowance))
  proof_only(identical(first, second))
}

pub fn readmit_hides(
  edit state: State,
  secret: Secret,
  name: Str,
  named: Assignment,
  allowance: Allowance,
) -> ProofOnly<Bool> fails nothing {
  claim if is_hidden(old state, Caller { name, role: :requester }, secret) { result }

  var other = with_secret(state, secret)
  first = outcome(() => exclusions.readmit(edit state, name, named, allowance))

  // allow(lost-edit): only the reply matters
  second = outcome(() => exclusions.readmit(edit other, name, named, allowance))
  proof_only(identical(first, second))
}

pub fn set_limit_hides(
  edit state: State,
  secret: Secret,
  name: Str,
  new: NewLimit,
  allowance: Allowance,
) -> ProofOnly<Bool> fails nothing {
  claim if is_hidden(old state, Caller { name, role: :requester }, secret) { result }

  var other = with_secret(state, secret)
  first = outcome(() => submissions.set_limit(edit state, name, new, allowance))

  // allow(lost-edit): only the reply matters
  second = outcome(() => submissions.set_limit(edit other, name, new, allowance))
  proof_only(identical(first, second))
}
