// Submitting, listing and deleting documents.
import json
import tasks
import server/scenarios
import /src/main { with_server }
import /src/protocol { Reply }
import ./helpers/clients { connect, kind, restart, send }
import ./helpers/requests {
  delete_request, list_request, return_request, status_request, submit_request,
}
import ./helpers/steps {
  held, limit_of, listed, ok, progress, register, submit, take_task, text_of,
}

with scenarios

// ## Submitting

test "a submitted document gets a tree that shares its intermediate version" {
  with_server(() => {
    register("ann", "en>fi en>de")
    register("bo", "fi>et fi>lv de>lv")
    submit("memo", "lv et ga")
    expect progress() == "en>fi ready, en>fi>et blocked, en>fi>lv blocked, ga unrouted"

    submit("direct only", "fi et", limit: 0)
    expect progress(2) == "en>fi ready, et unrouted"
  })
}

test "routes use only what's registered now, by someone who isn't pausing" {
  with_server(() => {
    register("ann", "en>fr en>de")
    register("ann", "en>fr en>fr")
    register("bo", "en>it", capacity: 0)
    submit("memo", "fr de it")
    expect progress() == "en>fr ready, de unrouted, it unrouted"
  })
}

test "a repeated submission names the first, and each requester has their own references" {
  with_server(() => {
    submit("memo", "fr")
    expect send("rita", submit_request("memo", "fr"))
      == `{"reply":"error","code":"exists","message":"you already have this reference","document":1}`
    expect kind(send("ray", submit_request("memo", "fr"))) == "status"
  })
}

test "a status has the document's limit, even if that's 0" {
  with_server(() => {
    limit = each(0, 1, 10)
    expect send("rita", submit_request("memo", "fr", limit)) == send("rita", status_request(1))
    expect limit_of() == limit
  })
}

test "only its owner sees a document's status" {
  with_server(() => {
    submit("memo", "fr")
    expect send("ray", status_request(1)) == send("ray", status_request(2))
    expect kind(send("ray", status_request(1))) == "not_found"
    expect kind(send("ann", status_request(1))) == "wrong_role"
  })
}

test "a submission needs distinct targets, a limit in range and a text" {
  with_server(() => {
    for targets in ["", "fr fr", "fr en"] {
      expect kind(send("rita", submit_request("memo", targets))) == "malformed"
    }

    for limit in [-1, 11] {
      expect kind(send("rita", submit_request("memo", "fr", limit))) == "malformed"
    }

    expect kind(send("rita", submit_request("memo", "fr", text: ""))) == "malformed"
  })
}

// ## Listing and deleting

test "a requester lists their own documents, a page at a time" {
  with_server(() => {
    _ = send("ray", submit_request("memo", "fr"))
    for i in 0..101 { submit("memo {i}", "fr") }
    expect send("ray", list_request)
      == `{"reply":"list","documents":[{"document":1,"reference":"memo","finished":false}]}`
    expect listed("rita") == List.filled_by(100, i => i + 2)
    expect listed("rita", `{"op":"list","after":101}`) == [102]
    expect listed("rita", `{"op":"list","after":102}`).is_empty()
  })
}

test "deleting a document withdraws its tasks, and frees its reference but not its number" {
  with_server(() => {
    register("ann", "en>de en>fr")
    submit("memo", "de fr")
    _ = take_task("ann")
    task = held("ann")[0]
    expect kind(send("ray", delete_request(1))) == "not_found"
    expect send("rita", delete_request(1)) == ok

    expect held("ann").is_empty() and take_task("ann") == "nothing_ready"
    expect text_of("rita", "en") == "not_found"
    submit("memo", "de")
    expect take_task("ann") == "2 en>de: Hello"
    expect kind(send("ann", return_request(task, "Hallo"))) == "not_held"
  })
}

// ## The quota on targets

// Returns the document's number, or else an error's code.
fn try_submit(name: Str, reference: Str, targets: Str) -> Text {
  reply = send(name, submit_request(reference, targets, limit: 10))
  some(:status(status)) = json.try_decode<Reply>(reply) else return kind(reply)
  "{status.document}"
}

// Leaves Rita with documents 2 and 4, which have five targets between them.
fn use_up_quota_of_five() {
  restart(["TARGET_QUOTA=5"])
  register("ann", "en>es es>fr")
  expect try_submit("rita", "a", "fr de it") == "1"
  expect progress(1) == "en>es ready, en>es>fr blocked, de unrouted, it unrouted"
  expect try_submit("rita", "b", "fr de mt") == "too_many_targets"
  expect try_submit("rita", "b", "fr de") == "2"
  expect try_submit("rita", "c", "fr") == "too_many_targets"
  expect send("rita", submit_request("a", "fr de it")).ends_with(`reference","document":1}`)
  expect try_submit("ray", "a", "fr de it mt ga") == "3"
  expect send("rita", delete_request(1)) == ok
  expect try_submit("rita", "c", "fr de it") == "4"
}

test "each requester can reach the quota exactly, and deleting frees targets at once" {
  with_server(use_up_quota_of_five)
}

test "a requester who is over a lowered quota keeps their documents, but can't add one" {
  with_server(() => {
    use_up_quota_of_five()
    restart(["TARGET_QUOTA=2"])
    expect listed("rita") == [2, 4]
    expect take_task("ann") == "2 en>es: Hello"
    expect send("rita", delete_request(4)) == ok
    expect try_submit("rita", "d", "fr") == "too_many_targets"
  })
}

test "submissions that arrive at once share one quota" {
  with_server(() => {
    restart(["TARGET_QUOTA=5"])
    devices = ["laptop", "phone", "tablet"]
    for device in devices { connect(device, "rita") }

    replies =
      simulate(only: [], () => tasks.map(devices, device => try_submit(device, device, "fr de")))
    expect replies.sorted() == ["1", "2", "too_many_targets"]
  })
}
