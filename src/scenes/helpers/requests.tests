// Builds each kind of request, as a line without its end.
import json
import /src/languages { Pair }
import /src/work { Task }

pub fn request(op: Str) -> json.Writer { json.object().put("op", op) }

pub fn sign_in_request(role: Str, token: Str) -> Text {
  request("sign_in").put("role", role).put("token", token).finish()
}

// ## Translators

// Takes pairs such as "en>fr fr>mt".
pub fn register_request(pairs: Str, capacity: Int) -> Text {
  listed = pairs.words().map(word => {
    (from, to) = word.cut('>')
    Pair { from, to: to else panic("a pair has a >") }
  })

  request("register").put("pairs", listed).put("daily_capacity", capacity).finish()
}

pub const leave_request = `{"op":"leave"}`

pub const take_request = `{"op":"take_task"}`

pub fn wait_request(seconds: Int) -> Text {
  request("take_task").put("wait_seconds", seconds).finish()
}

pub const held_request = `{"op":"held"}`

pub fn return_request(task: Task, text: Str) -> Text {
  request("return_task")
    .put("document", task.document)
    .put("language", task.to)
    .put("source_revision", task.source_revision)
    .put("text", text)
    .finish()
}

pub fn decline_request(language: Str, id: Int = 1, source_revision: Int = 1) -> Text {
  request("decline")
    .put("document", id)
    .put("language", language)
    .put("source_revision", source_revision)
    .finish()
}

// ## Requesters

fn submission(reference: Str, targets: Str, limit: Int, text: Str) -> json.Writer {
  request("submit")
    .put("reference", reference)
    .put("language", "en")
    .put("targets", targets.words().map(word => Text(word)))
    .put("max_intermediates", limit)
    .put("text", text)
}

pub fn submit_request(reference: Str, targets: Str, limit: Int = 2, text: Str = "Hello") -> Text {
  submission(reference, targets, limit, text).finish()
}

// `seconds` is JSON, so that a test can send what isn't a whole number.
pub fn timed_request(reference: Str, targets: Str, seconds: Str, limit: Int = 1) -> Text {
  submission(reference, targets, limit, "Hello").raw("task_seconds", seconds).finish()
}

pub fn status_request(id: Int) -> Text { request("status").put("document", id).finish() }

pub const list_request = `{"op":"list"}`

pub fn delete_request(id: Int) -> Text { request("delete").put("document", id).finish() }

pub fn limit_request(limit: Int, id: Int = 1) -> Text {
  request("set_limit").put("document", id).put("max_intermediates", limit).finish()
}

pub fn assignment_request(op: Str, language: Str, name: Str, id: Int = 1) -> Text {
  request(op).put("document", id).put("language", language).put("translator", name).finish()
}

// ## Either role

pub fn read_request(language: Str, id: Int = 1) -> Text {
  request("read_version").put("document", id).put("language", language).finish()
}

pub fn correct_request(language: Str, revision: Int, text: Str, id: Int = 1) -> Text {
  request("correct")
    .put("document", id)
    .put("language", language)
    .put("revision", revision)
    .put("text", text)
    .finish()
}
