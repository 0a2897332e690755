// What callers do in many scenes. Each step sends requests, and checks or sums up their replies.
import json
import server/scenarios { write_bytes }
import /src/protocol { Reply }
import /src/work { Task }
import ./clients { kind, send }
import ./requests {
  assignment_request, correct_request, decline_request, held_request, leave_request, limit_request,
  list_request, read_request, register_request, return_request, status_request, submit_request,
  take_request, timed_request, wait_request,
}

pub const ok = `{"reply":"ok"}`

// ## Translators

pub fn register(name: Str, pairs: Str, capacity: Int = 100) {
  expect send(name, register_request(pairs, capacity)) == ok
}

pub fn leave(name: Str) { expect send(name, leave_request) == ok }

// Sums up a reply to take_task, as in "1 en>fr: Hello" or "at_capacity".
pub fn summary(reply: Str) -> Text {
  match json.try_decode<Reply>(reply) {
    some(:task(given)) => "{given.task.document} {given.task.from}>{given.task.to}: {given.text}"
    some(:no_task(idle)) => idle.reason.name
    else => kind(reply)
  }
}

pub fn take_task(name: Str) -> Text { summary(send(name, take_request)) }

pub fn begin_waiting(name: Str, seconds: Int = 3_600) {
  expect send(name, wait_request(seconds)) == ""
}

pub fn arrived(name: Str) -> Text { summary(write_bytes(name, "", 1s).bytes().utf8_lossy()) }

pub fn held(name: Str) -> List<Task> {
  :held(list) = json.decode<Reply>(send(name, held_request)) else panic("it isn't a list")
  list.tasks
}

// Returns the text for the one task that this translator holds.
pub fn finish(name: Str, text: Str) {
  [task] = held(name) else panic("they don't hold exactly one task")
  expect kind(send(name, return_request(task, text))) == "confirmed"
}

// Takes the next task and returns this text for it.
pub fn translate(name: Str, text: Str) {
  _ = take_task(name)
  finish(name, text)
}

// Takes the next task, and declines it.
pub fn turn_down(name: Str) {
  :task(given) = json.decode<Reply>(send(name, take_request)) else panic("it isn't a task")
  Task { document, to, source_revision, .. } = given.task
  expect send(name, decline_request(to, document, source_revision)) == ok
}

// ## Requesters

// Rita submits an English text.
pub fn submit(reference: Str, targets: Str, limit: Int = 2) {
  expect kind(send("rita", submit_request(reference, targets, limit))) == "status"
}

pub fn submit_timed(reference: Str, targets: Str, seconds: Int, limit: Int = 1) {
  expect kind(send("rita", timed_request(reference, targets, "{seconds}", limit))) == "status"
}

// Sums up the translations of one of Rita's documents, as in "en>fr held, en>fr>mt blocked".
pub fn progress(id: Int = 1) -> Text {
  :status(status) = json.decode<Reply>(send("rita", status_request(id))) else return "no status"
  routed = status.versions[1..].map(version => {
    "en{version.route.map(leg => ">{leg.to}").join("")} {version.state.name}"
  })

  (routed + status.unrouted.map(language => "{language} unrouted")).join(", ")
}

pub fn limit_of(id: Int = 1) -> Int {
  json.parse(send("rita", status_request(id))).at("max_intermediates").int()
}

// Sums up the exclusions of one of Rita's documents, as in "fr ann declined, mt bo recalled".
pub fn excluded(id: Int = 1) -> Text {
  :status(status) = json.decode<Reply>(send("rita", status_request(id))) else return "no status"
  status.excluded.map(entry => "{entry.language} {entry.translator} {entry.why.name}").join(", ")
}

// Returns `taken_at` and `due_at` for the first translation of the first document.
pub fn times() -> (Moment?, Moment?) {
  :status(status) = json.decode<Reply>(send("rita", status_request(1))) else panic("no status")
  (status.versions[1].taken_at, status.versions[1].due_at)
}

pub fn listed(name: Str, line: Str = list_request) -> List<Int> {
  :list(listing) = json.decode<Reply>(send(name, line)) else panic("it isn't a list")
  listing.documents.map(entry => entry.document)
}

// Rita sets a limit. Returns "ok" if she gets the new status, or else an error's code, in which
// case her status is as it was.
pub fn set_limit(limit: Int, id: Int = 1) -> Text {
  before = send("rita", status_request(id))
  reply = send("rita", limit_request(limit, id))
  if kind(reply) != "status" {
    expect send("rita", status_request(id)) == before
    return kind(reply)
  }

  expect reply == send("rita", status_request(id)) and limit_of(id) == limit
  "ok"
}

// Rita recalls or readmits in the first document. Returns "ok" if she gets its new status, or else
// an error's code.
fn reassign(op: Str, language: Str, name: Str) -> Text {
  reply = send("rita", assignment_request(op, language, name))
  if kind(reply) != "status" { return kind(reply) }
  expect reply == send("rita", status_request(1))
  "ok"
}

pub fn recall(language: Str, name: Str) -> Text { reassign("recall", language, name) }

pub fn readmit(language: Str, name: Str) -> Text { reassign("readmit", language, name) }

// ## Either role

// Returns a version of the first document, or else an error's code.
pub fn text_of(name: Str, language: Str) -> Text {
  reply = send(name, read_request(language))
  if json.try_decode<Reply>(reply) is some(:version(version)) { version.text } else { kind(reply) }
}

// Corrects the first document. Returns what was requeued, as in "it mt", or else an error's code.
pub fn correct(name: Str, language: Str, revision: Int, text: Str) -> Text {
  reply = send(name, correct_request(language, revision, text))
  some(:corrected(corrected)) = json.try_decode<Reply>(reply) else return kind(reply)
  corrected.requeued.join(" ")
}

// ## Common beginnings

pub fn register_french_relay() {
  register("ann", "en>fr")
  register("bo", "fr>mt")
}

// Finishes en>fr>it>mt and en>de. Their revisions are fr 2, it 3, mt 4 and de 5.
pub fn finish_relay() {
  register("ann", "en>fr")
  register("bo", "fr>it")
  register("cy", "it>mt")
  register("di", "en>de")
  submit("memo", "mt de")
  for (name, text) in [("ann", "Bonjour"), ("bo", "Ciao"), ("cy", "Bonġu"), ("di", "Hallo")] {
    translate(name, text)
  }
}
