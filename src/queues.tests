import ./document { Document }
import ./state { Damage, Submission }

const en_fr = Pair { from: "en", to: "fr" }

type Place = ready | declined | damaged | elsewhere

test "the oldest task is found among any that were declined or are damaged" (places: List<Place>) {
  var state = State()
  for at, place in places {
    var document = Document("en", ["fr"], 0)
    if place is not :elsewhere { document.set_plan([en_fr]) }
    if place is :declined {
      _ = document.assign(en_fr, "ann", Moment.epoch())
      document.revoke("fr", :declined)
    }

    if place is :damaged { state.damaged.put((at + 1, "en"), Damage {}) }
    state.submissions.put(at + 1, Submission { owner: "rita", reference: "{at}", document })
  }

  expect oldest_ready(state, "ann", en_fr).map(id => id - 1) == places.find(:ready)
  expect oldest_ready(state, "bo", en_fr).map(id => id - 1)
    == places.find_where(place => place is :ready | :declined)
}
