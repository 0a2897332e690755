// What callers can and can't learn of other people's documents.
import server/scenarios
import /src/main { with_server }
import /src/work { Task }
import ./helpers/clients { kind, send }
import ./helpers/requests {
  assignment_request, correct_request, decline_request, delete_request, held_request, limit_request,
  list_request, read_request, return_request, status_request, submit_request, take_request,
}
import ./helpers/steps {
  correct, finish, finish_relay, held, leave, listed, ok, register, submit, take_task, text_of,
  translate, turn_down,
}

with scenarios

// Ray uses up two document numbers in each of these, since that much can be learned.
type RaysWork = deleted | waiting | under_way | declined | finished

fn let_ray_work(work: RaysWork) {
  register("di", "en>de")
  for reference in ["memo", "merger"] {
    expect kind(send("ray", submit_request(reference, "de ga"))) == "status"
  }

  match work {
    :deleted => for id in [1, 2] { expect send("ray", delete_request(id)) == ok }
    :waiting => {}
    :under_way => { expect take_task("di") == "1 en>de: Hello" }
    :declined => turn_down("di")
    :finished => {
      for text in ["Hallo", "Servus"] { translate("di", text) }
      expect correct("ray", "de", 2, "Fusion") == ""
    }
  }
}

// Returns the replies to each kind of request from Rita and Ann, about Ray's documents, about
// Rita's own and about one that doesn't exist.
fn outsiders_replies(work: RaysWork) -> List<Text> {
  var replies = List<Text>()
  with_server(() => {
    let_ray_work(work)
    register("ann", "en>fr")
    replies.push(send("rita", submit_request("memo", "fr de")))
    for _ in 0..2 { replies.push(send("ann", take_request)) }
    for id in 1..=4 {
      lines = [submit_request("memo", "fr"), list_request, held_request, status_request(id)]
      for line in lines + guesses_about(id) + [limit_request(2, id), limit_request(0, id)] {
        for name in ["rita", "ann"] { replies.push(send(name, line)) }
      }

      replies.push(send("rita", delete_request(id)))
    }
  })

  replies.map(reply => without_time_taken(reply))
}

// Ray's work takes time, so what follows it happens at another moment in each scene.
fn without_time_taken(reply: Str) -> Text {
  (before, some(rest)) = reply.cut_text(`"taken_at":"`) else return reply
  "{before}a time{rest.cut('"').1 else panic("the time has a closing quote")}"
}

fn guesses_about(id: Int) -> List<Text> {
  [("en", "Hello"), ("de", "Servus"), ("de", "Fusion"), ("fr", "Bonjour")].flat_map(
    ((to, text)) => [
      read_request(to, id),
      correct_request(to, 2, text, id),
      return_request(Task { document: id, from: "en", to, source_revision: 1 }, text),
      decline_request(to, id),
      assignment_request("recall", to, "di", id),
      assignment_request("readmit", to, "di", id),
    ]
  )
}

test "outsiders get the same replies, whatever another requester's documents hold" {
  replies = outsiders_replies(:deleted)
  expect replies == outsiders_replies(each(RaysWork.waiting, :under_way, :declined, :finished))

  // They were answered, and not just refused.
  for expected in [
    "status", "exists", "list", "task", "held", "version", "corrected", "confirmed",
  ] {
    expect replies.any(reply => kind(reply) == expected)
  }
}

test "document numbers show how many documents others have submitted" {
  with_server(() => {
    submit("first", "fr")
    for reference in ["a", "b"] { _ = send("ray", submit_request(reference, "fr")) }
    submit("second", "fr")
    expect listed("rita") == [1, 4]
  })
}

test "a translator learns their version's route, and the languages that their correction requeues" {
  with_server(() => {
    finish_relay()
    expect send("bo", read_request("it")).contains(`{"from":"en","to":"fr","translator":"ann"}`)
    expect correct("ann", "fr", 2, "Salut") == "it mt"
    for language in ["en", "de", "it", "mt"] { expect text_of("ann", language) == "not_found" }
  })
}

test "someone who has left can't test a guess at a corrected text by returning it" {
  with_server(() => {
    register("ann", "en>fr")
    submit("memo", "fr")
    _ = take_task("ann")
    task = held("ann")[0]
    finish("ann", "Bonjour")
    leave("ann")
    expect correct("rita", "fr", 2, "Oui") == "" and text_of("ann", "fr") == "not_found"
    for guess in ["Oui", "Non"] {
      expect kind(send("ann", return_request(task, guess))) == "not_held"
    }
  })
}
