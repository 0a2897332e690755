// Who may read a version, and what they get.
import server/scenarios { kill, start }
import /src/main { with_server }
import ./helpers/clients {
  connect_as, kind, requesters, restart, send, token_list, token_of, translators,
}
import ./helpers/requests {
  assignment_request, decline_request, delete_request, held_request, leave_request, limit_request,
  list_request, read_request, register_request, return_request, status_request, submit_request,
  take_request,
}
import ./helpers/steps {
  correct, finish, held, leave, progress, register, submit, take_task, text_of, translate,
}

with scenarios

test "a finished version comes with its route" {
  with_server(() => {
    register("ann", "en>fr")
    submit("memo", "fr")
    expect text_of("rita", "fr") == "not_finished" and text_of("rita", "de") == "not_finished"
    translate("ann", "« Bonjour »\n")
    expect send("rita", read_request("fr"))
      == `{"reply":"version","revision":2,"route":[{"from":"en","to":"fr","translator":"ann"}],"text":"« Bonjour »\n"}`
    expect text_of("ray", "fr") == "not_found"
  })
}

test "a translator reads only the source of a task that they hold, and their own version" {
  with_server(() => {
    register("ann", "en>fr")
    register("bo", "fr>mt en>fr")
    submit("memo", "mt")
    expect text_of("ann", "en") == "not_found"
    _ = take_task("ann")
    expect text_of("ann", "en") == "Hello" and text_of("bo", "en") == "not_found"

    finish("ann", "Bonjour")
    expect text_of("ann", "fr") == "Bonjour" and text_of("bo", "fr") == "not_found"
    _ = take_task("bo")
    expect text_of("bo", "fr") == "Bonjour" and text_of("bo", "en") == "not_found"

    leave("ann")
    expect text_of("ann", "fr") == "not_found"
  })
}

test "a translator with a requester's name doesn't own their documents" {
  with_server(() => {
    submit("memo", "fr")
    kill()
    start(["TRANSLATORS=rita:{token_of("namesake")}"])
    connect_as("other", "translator", "namesake")
    expect text_of("other", "en") == "not_found"
  })
}

test "a namesake in the other role can make none of a caller's requests" {
  with_server(() => {
    register("ann", "en>fr")
    for reference in ["a", "b"] { submit(reference, "fr") }
    _ = take_task("ann")
    returning = return_request(held("ann")[0], "Bonjour")

    restart([
      "TRANSLATORS={token_list(translators)},rita:{token_of("other-rita")}",
      "REQUESTERS={token_list(requesters)},ann:{token_of("other-ann")}",
    ])
    connect_as("other-rita", "translator", "other-rita")
    connect_as("other-ann", "requester", "other-ann")

    for line in [
      submit_request("c", "fr"),
      status_request(1),
      list_request,
      delete_request(1),
      limit_request(0),
      assignment_request("recall", "fr", "ann"),
      assignment_request("readmit", "fr", "ann"),
    ] {
      expect kind(send("other-rita", line)) == "wrong_role"
    }

    for line in [
      register_request("en>de", 1),
      leave_request,
      take_request,
      held_request,
      returning,
      decline_request("fr"),
    ] {
      expect kind(send("other-ann", line)) == "wrong_role"
    }

    for name in ["other-rita", "other-ann"] {
      expect text_of(name, "en") == "not_found" and correct(name, "en", 1, "Hi") == "not_found"
    }

    expect progress(1) == "en>fr held" and progress(2) == "en>fr ready"
  })
}
