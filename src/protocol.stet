// The messages. Each is a JSON object on one line, and each request gets exactly one reply.
import json { Json }
import ./callers { Caller, Role }
import ./document { MaxIntermediates, Revision, Targets, TaskSeconds }
import ./languages { Language, Pair }
import ./rejection { Rejection }
import ./reports { Status }
import ./state { Content, DocumentId, Reference }
import ./submissions { Summary }
import ./translator { Capacity }
import ./versions { Corrected, FinishedVersion }
import ./work { Delivery, NoTask, Task }

// ## Requests

pub type Request =
  | sign_in(SignIn)
  | register(Registration)
  | leave
  | take_task(Patience)
  | held
  | return_task(Translation)
  | decline(TaskName)
  | submit(NewDocument)
  | status(DocumentName)
  | list(Page)
  | delete(DocumentName)
  | set_limit(NewLimit)
  | recall(Assignment)
  | readmit(Assignment)
  | read_version(VersionName)
  | correct(Correction)

pub Request is Json { tag = :member("op") }

pub data SignIn { role: Role, token: Text }

pub type Pairs = List<Pair> where 1 <= it.size <= 1_000
pub data Registration { pairs: Pairs, daily_capacity: Capacity }

pub type WaitSeconds = Int where 0 <= it <= 3_600
pub data Patience { wait_seconds: WaitSeconds = 0 }

pub data TaskName { document: DocumentId, language: Language, source_revision: Revision }

pub data Translation {
  document: DocumentId,
  language: Language,
  source_revision: Revision,
  text: Content,
}

pub data NewDocument {
  reference: Reference,
  language: Language,
  targets: Targets,
  max_intermediates: MaxIntermediates,
  task_seconds: TaskSeconds? = none,
  text: Content,
}
  where not targets.has(language) and Set.of(targets).size == targets.size,
    "targets must differ from each other and from the original's language"

pub data Page { after: DocumentId? }
pub data DocumentName { document: DocumentId }
pub data NewLimit { document: DocumentId, max_intermediates: MaxIntermediates }
pub data VersionName { document: DocumentId, language: Language }
pub data Assignment { document: DocumentId, language: Language, translator: Text }

// `revision` is the one that was corrected, so that a newer text isn't overwritten unseen.
pub data Correction { document: DocumentId, language: Language, revision: Revision, text: Content }

// Unknown fields are refused, so that a misspelled one isn't silently ignored.
pub fn parse(line: [u8]) -> Request { json.decode_strict<Request>(line) }

// ## Replies

pub type Reply =
  | ok
  | error(Problem)
  | welcome(Caller)
  | status(Status)
  | list(Listing)
  | task(Delivery)
  | no_task(Idle)
  | held(HeldTasks)
  | confirmed(Receipt)
  | version(FinishedVersion)
  | corrected(Corrected)

pub Reply is Json { tag = :member("reply") }

pub data Problem { code: Text, message: Text, document: DocumentId? = none }
pub data Idle { reason: NoTask }
pub data HeldTasks { tasks: List<Task> }
pub data Listing { documents: List<Summary> }
pub data Receipt { revision: Revision }

pub fn Reply.rejected(reason: Rejection) -> Reply {
  :error(Problem { code: reason.name, message: reason.message })
}

pub fn Reply.malformed(problem: json.Error) -> Reply {
  :error(Problem { code: "malformed", message: "{problem}" })
}

pub fn Reply.already_submitted(id: DocumentId) -> Reply {
  :error(Problem { code: "exists", message: "you already have this reference", document: id })
}

// The usual message is worded for a translator.
pub fn Reply.nothing_to_recall() -> Reply {
  :error(Problem { code: Rejection.not_held.name, message: "they don't hold that version" })
}

pub fn Reply.line(self) -> Text { "{json.encode(self)}\n" }
