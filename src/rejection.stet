// Why a request was rejected. The client gets the case's name as a code, along with its message.
pub table Rejection    | message: Str {
  bad_token            | "the token isn't known"
  try_later            | "nothing was changed, so try again later"
  not_signed_in        | "the first request has to be sign_in"
  already_signed_in    | "this connection is already signed in"
  too_long             | "the line is too long"
  outcome_unknown      | "the change may or may not have been saved"
  damaged              | "saved data that this needs is damaged, and nothing was changed"
  wrong_role           | "this request isn't for your role"
  not_registered       | "you have to register first"
  not_held             | "you don't hold that task, or its source has changed"
  not_found            | "you have no such document"
  not_finished         | "that version isn't finished"
  not_yours            | "you can read that version, but not correct it"
  outdated             | "that isn't the version's present revision"
  limit_too_low        | "a held or finished version already has more intermediates than that"
  too_many_languages   | "the service can't have more languages"
  too_many_connections | "you have to close one of your other connections first"
  too_many_documents   | "you can't have more documents"
  too_many_targets     | "your documents would have more targets than your quota"
}
