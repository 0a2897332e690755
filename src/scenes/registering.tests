// Registering, and the limit on languages.
import server/scenarios
import /src/main { with_server }
import ./helpers/clients { kind, send }
import ./helpers/requests { register_request }
import ./helpers/steps { ok, progress, register, submit, take_task }

with scenarios

test "only a translator can register, and a malformed request is explained" {
  with_server(() => {
    registration = `{"op":"register","pairs":[{"from":"en","to":"fr"}],"daily_capacity":5}`
    expect kind(send("rita", registration)) == "wrong_role"
    for (good, bad) in [("fr", "en"), ("fr", "FR"), ("5", "-1"), ("daily_", ""), ("}]", "")] {
      expect kind(send("ann", registration.replace(good, bad))) == "malformed"
    }

    expect send("ann", registration.replace("fr\"", "FR\"")).contains("must be a lower-case code")
    submit("before", "fr")
    expect progress(1) == "fr unrouted"

    expect send("ann", registration) == ok
    submit("after", "fr")
    expect progress(2) == "en>fr ready"
  })
}

test "a registration that would be a 201st language is refused, and changes nothing" {
  with_server(() => {
    register("ann", List.filled_by(199, i => "en>xx-{i}").join(" "))
    expect kind(send("bo", register_request("xx-1>en en>fr", 1))) == "too_many_languages"
    submit("memo", "fr xx-198")
    expect progress() == "en>xx-198 ready, fr unrouted"

    register("ann", "en>de")
    register("bo", "xx-1>en en>fr")
  })
}

test "a translator who has paused can't resume while others have taken up all the languages" {
  with_server(() => {
    for capacity in [100, 0] { register("ann", "en>ga", capacity) }
    pairs = List.filled_by(100, i => "zz-{i}>xx-{i}")
    register("bo", pairs.join(" "))
    expect kind(send("ann", register_request("en>ga", 100))) == "too_many_languages"
    expect take_task("ann") == "at_capacity"

    register("bo", pairs[..99].join(" "))
    register("ann", "en>ga")
  })
}
