// Who may correct a version, and what that requeues.
import json
import tasks
import server/scenarios
import /src/main { with_server }
import ./helpers/clients { kind, send }
import ./helpers/requests { correct_request, read_request, return_request, status_request }
import ./helpers/steps {
  correct, finish, finish_relay, held, leave, progress, register, register_french_relay, submit,
  take_task, text_of, translate,
}

with scenarios

test "a correction requeues what's derived from it, and nothing else" {
  with_server(() => {
    finish_relay()
    expect correct("ann", "fr", 2, "Salut") == "it mt"
    expect progress() == "en>de finished, en>fr finished, en>fr>it ready, en>fr>it>mt blocked"
    expect text_of("rita", "mt") == "not_finished" and text_of("rita", "de") == "Hallo"
    expect send("rita", read_request("fr"))
      .contains(`"translator":"ann","corrected_by":"translator"`)
    expect take_task("bo") == "1 fr>it: Salut"
  })
}

test "correcting the original requeues everything, and correcting a leaf nothing" {
  with_server(() => {
    finish_relay()
    expect correct("rita", "mt", 4, "Ħello") == "" and text_of("rita", "mt") == "Ħello"
    expect correct("rita", "en", 1, "Hi") == "de fr it mt"
    expect take_task("ann") == "1 en>fr: Hi"
  })
}

test "a translation of the old text is refused, even from someone who has taken the task again" {
  with_server(() => {
    register("ann", "en>fr")
    submit("memo", "fr")
    _ = take_task("ann")
    old_task = held("ann")[0]
    expect correct("rita", "en", 1, "Goodbye") == "fr"
    expect held("ann").is_empty()
    expect take_task("ann") == "1 en>fr: Goodbye"
    expect kind(send("ann", return_request(old_task, "Bonjour"))) == "not_held"
  })
}

test "a repeated correction requeues nothing, and one of an older revision is refused" {
  with_server(() => {
    finish_relay()
    expect correct("rita", "it", 3, "Salve") == "mt"
    translate("cy", "Sliem")
    expect correct("rita", "it", 3, "Salve") == ""
    expect correct("rita", "it", 3, "Buongiorno") == "outdated"
    expect text_of("rita", "it") == "Salve" and text_of("rita", "mt") == "Sliem"
  })
}

test "only the requester or its translator can correct a version, and only a finished one" {
  with_server(() => {
    finish_relay()
    for name in ["ray", "bo"] { expect correct(name, "fr", 2, "Salut") == "not_found" }
    _ = correct("ann", "fr", 2, "Salut")
    _ = take_task("bo")
    expect correct("bo", "fr", 6, "Coucou") == "not_yours"
    expect correct("rita", "it", 3, "Salve") == "not_finished"
  })
}

// Rita corrects Ann's French, and Bo makes the Maltese from that. The next revision is 5.
fn overrule_ann() {
  register_french_relay()
  submit("memo", "mt")
  translate("ann", "Bonjour")
  expect correct("rita", "fr", 2, "Salut") == ""
  expect take_task("bo") == "1 fr>mt: Salut"
  finish("bo", "Bonġu")
}

fn expect_no_say(name: Str) {
  expect text_of(name, "fr") == "not_found"
  for text in ["Bonjour", "Salut"] { expect correct(name, "fr", 3, text) == "not_found" }
}

test "the requester's correction ends the translator's say, even if they register anew" {
  with_server(() => {
    overrule_ann()
    expect_no_say("ann")
    leave("ann")
    register("ann", "en>fr")
    expect_no_say("ann")

    expect send("rita", read_request("fr"))
      == `{"reply":"version","revision":3,"route":[{"from":"en","to":"fr","translator":"ann","corrected_by":"requester"}],"text":"Salut"}`
    expect progress() == "en>fr finished, en>fr>mt finished"
    expect correct("rita", "fr", 3, "Coucou") == "mt"
  })
}

test "a fresh translation has the usual say, and a correction with the same text doesn't end it" {
  with_server(() => {
    overrule_ann()
    expect send("rita", correct_request("en", 1, "Hi"))
      == `{"reply":"corrected","revision":5,"requeued":["fr","mt"]}`
    translate("ann", "Coucou")
    expect send("rita", correct_request("fr", 6, "Coucou"))
      == `{"reply":"corrected","revision":6,"requeued":[]}`
    expect send("ann", correct_request("fr", 6, "Allô"))
      == `{"reply":"corrected","revision":7,"requeued":[]}`
    expect correct("ann", "fr", 6, "Salut") == "outdated"
  })
}

test "a translator's correction further up the route erases the requester's" {
  with_server(() => {
    register_french_relay()
    submit("memo", "mt", limit: 1)
    for (name, text) in [("ann", "Bonjour"), ("bo", "Bonġu")] { translate(name, text) }
    expect send("rita", correct_request("mt", 3, "Ħello"))
      == `{"reply":"corrected","revision":4,"requeued":[]}`
    expect send("ann", correct_request("fr", 2, "Bonjour."))
      == `{"reply":"corrected","revision":5,"requeued":["mt"]}`
    expect text_of("rita", "mt") == "not_finished"

    expect take_task("bo") == "1 fr>mt: Bonjour." and held("bo")[0].source_revision == 5
    finish("bo", "Bonġu.")
    expect send("rita", read_request("mt"))
      == `{"reply":"version","revision":6,"route":[{"from":"en","to":"fr","translator":"ann","corrected_by":"translator"},{"from":"fr","to":"mt","translator":"bo"}],"text":"Bonġu."}`
  })
}

test "an overruled translator can read the correction only while they hold a task made from it" {
  with_server(() => {
    register("ann", "en>fr fr>mt")
    submit("memo", "mt")
    translate("ann", "Bonjour")
    expect correct("rita", "fr", 2, "Salut") == ""
    expect take_task("ann") == "1 fr>mt: Salut"
    expect text_of("ann", "fr") == "Salut" and correct("ann", "fr", 3, "Bonjour") == "not_yours"
    finish("ann", "Bonġu")
    expect_no_say("ann")
  })
}

test "when both correct a version at once, the first stands and the other is refused" {
  with_server(() => {
    register("ann", "en>fr")
    submit("memo", "fr")
    translate("ann", "Bonjour")
    (ritas, anns) = simulate(only: [], () => {
      tasks.all(() => correct("rita", "fr", 2, "Salut"), () => correct("ann", "fr", 2, "Coucou"))
    })

    expect (ritas, anns, text_of("rita", "fr")) is ("", "not_found", "Salut")
      | ("outdated", "", "Coucou")
  })
}

test "requeued versions keep their routes, unless a translator has gone" {
  with_server(() => {
    finish_relay()
    register("di", "en>de de>mt")
    _ = correct("rita", "it", 3, "Salve")
    expect progress().ends_with("en>fr>it finished, en>fr>it>mt ready")

    translate("cy", "Sliem")
    leave("bo")
    _ = correct("rita", "fr", 2, "Salut")
    expect progress() == "en>de finished, en>fr finished, en>de>mt ready"
  })
}

test "a correction requeues an intermediate that no target needs, until the next replan drops it" {
  with_server(() => {
    register("ann", "en>fr fr>mt")
    submit("memo", "mt")
    translate("ann", "Bonjour")
    register("bo", "en>mt")
    translate("bo", "Bonġu")

    expect correct("rita", "en", 1, "Goodbye") == "fr mt"
    expect text_of("rita", "fr") == "not_finished"
    translate("bo", "Saħħa")
    expect progress() == "en>fr ready, en>mt finished"
    expect json.parse(send("rita", status_request(1))).at("finished").bool()

    if each(false, true) {
      expect take_task("ann") == "1 en>fr: Goodbye"
    } else {
      register("cy", "en>de")
      expect progress() == "en>mt finished" and take_task("ann") == "nothing_ready"
    }
  })
}

test "a correction lets a target use a route that a finished version was too deep for" {
  with_server(() => {
    register("ann", "en>fr fr>it")
    submit("memo", "it mt", limit: 1)
    for text in ["Bonjour", "Ciao"] { translate("ann", text) }
    register("bo", "en>it it>mt")
    expect progress() == "en>fr finished, en>fr>it finished, mt unrouted"

    _ = correct("rita", "en", 1, "Hi")
    expect progress() == "en>it ready, en>it>mt blocked"
  })
}

test "a return that races with a correction of its source never stays finished" {
  with_server(() => {
    register("ann", "en>fr")
    submit("memo", "fr")
    _ = take_task("ann")
    returning = return_request(held("ann")[0], "Bonjour")
    (_, requeued) = simulate(only: [], () => {
      tasks.all(() => send("ann", returning), () => correct("rita", "en", 1, "Goodbye"))
    })

    expect requeued == "fr" and progress() == "en>fr ready"
  })
}
