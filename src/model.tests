// Runs random histories of one document against a plain record of who did what. The record doesn't
// plan. It accepts any task that the spec allows, and works out the rest from what was delivered.
import random
import time
import ./callers { Caller }
import ./languages { Pair }
import ./protocol { Correction, NewDocument, Translation }
import ./reports
import ./roster
import ./state { State }
import ./submissions
import ./translator { Translator }
import ./versions
import ./work { Task }

const codes: List<Text> = ["en", "de", "fr", "it", "es", "mt"]
const names: List<Text> = ["ann", "bo", "cy", "di"]
const rita = Caller { name: "rita", role: :requester }

type Limit = Int where 0 <= it <= 3

// A task that was delivered, and hasn't been taken back. It has a text once it's returned.
data Given { task: Task, translator: Text, text: Text? = none }

type World {
  state: State = State(),
  limit: Limit,
  today: time.Date = time.Date { year: 2027, month: 1, day: 1 },
  roster: Map<Text, Translator> = Map(),
  taken_today: Map<Text, Int> = Map(),
  original: Text = "Hello",
  given: Map<Text, Given> = Map(),  // by language
  withdrawn: List<Given> = [],
}

fn World.text_of(self, language: Str) -> Text? {
  if language == "en" { @original } else { (try @given.get(language)).text }
}

// Returns the translations that led to a language, first to last.
fn World.history(self, language: Str) -> List<Given> {
  given = @given.get(language) else return []
  @history(given.task.from) + [given]
}

fn World.handles(self, name: Str, task: Task) -> Bool {
  @roster.get(name) is some(offer) and offer.pairs.has(Pair { from: task.from, to: task.to })
}

fn World.withdraw(edit self, languages: [Text]) {
  for language in languages {
    @withdrawn.push(@given.swap_remove(language) else panic("it was given"))
  }
}

// ## Steps

fn World.change_roster(edit self, name: Str, offer: Translator?) {
  if offer is some(translator) {
    roster.register(edit @state, name, translator)
    @roster[name] = translator
  } else {
    roster.leave(edit @state, name)
    @roster.swap_remove(name)
  }

  lost =
    @given.filter((_, given) => given.text is none and not @handles(given.translator, given.task))
  @withdraw(lost.keys())
}

fn World.take_task(edit self, name: Str) {
  offer = copy @roster.get(name) else return
  :delivery(delivery) = work.take_task(edit @state, name, @today) else return
  task = delivery.task
  expect @handles(name, task)
  expect @text_of(task.from) == some(delivery.text)
  expect task.to != "en" and not @given.has(task.to)
  expect @history(task.from).size <= @limit

  @taken_today.increment(name)
  expect @taken_today[name] <= offer.daily_capacity
  @given[task.to] = Given { task, translator: name }
}

fn World.send_back(edit self, given: Given, text: Str) {
  Task { document, to: language, source_revision, .. } = given.task
  translation = Translation { document, language, source_revision, text }
  _ = work.return_task(edit @state, given.translator, translation)
}

fn World.return_task(edit self, language: Str) {
  given = copy @given.get(language) else return
  if given.text is not none { return }
  text = "{language} from ({@text_of(given.task.from) else panic("its source is confirmed")})"
  @send_back(given, text)
  @given[language].text = text
}

// A task that was taken back can't be returned, unless the very same one was given again.
fn World.return_late(edit self, given: Given) {
  if @given.get(given.task.to) != some(given) {
    expect @send_back(Given { ..given, text: none }, "late") fails :not_held
  }
}

fn World.correct(edit self, language: Str) {
  text = "{@text_of(language) else return}!"
  revision = versions.read_version(@state, rita, 1, language).revision
  corrected =
    versions.correct(edit @state, rita, Correction { document: 1, language, revision, text })

  derived = @given.keys().filter(other => @history(other).any(step => step.task.from == language))
  expect corrected.requeued == derived.sorted()
  @withdraw(derived)
  if language == "en" { @original = text } else { @given[language].text = text }
}

fn World.next_day(edit self) {
  @today = @today.plus_days(1) else panic("it isn't that late")
  @taken_today.clear()
}

// ## Checks

fn World.status(self) -> reports.Status {
  reports.status(1, submissions.owned_by(@state, "rita", 1))
}

fn World.check_versions(self) {
  for language in codes {
    found = versions.read_version(@state, rita, 1, language) catch _ {
      expect @text_of(language) is none and not @state.texts.has((1, language))
      continue
    }

    expect @text_of(language) == some(found.text)
    expect found.route.map(leg => "{leg.from}>{leg.to} {leg.translator else "nobody"}")
      == @history(language).map(step => "{step.task.from}>{step.task.to} {step.translator}")
  }

  for name in names {
    holds = @given.filter((_, given) => given.translator == name and given.text is none)
    expect work.held_tasks(@state, name).map(task => Text(task.to)).sorted()
      == holds.keys().sorted()
  }
}

// Whether a language is settled or could be reached, in at most this many translations.
fn World.can_reach(self, to: Str, translations: Int) -> Bool {
  if translations < 0 { return false }
  if to == "en" or @given.has(to) { return @history(to).size <= translations }
  @roster.any((_, offer) => {
    offer.daily_capacity > 0
      and offer.pairs.any(pair => pair.to == to and @can_reach(pair.from, translations - 1))
  })
}

// If everyone keeps working, every target that can be reached is finished.
fn World.check_that_it_finishes(edit self, targets: [Text]) {
  for _ in 0..codes.size {
    @next_day()
    for name in names { @take_task(name) }
    for language in codes { @return_task(language) }
  }

  for target in targets {
    expect (@text_of(target) is not none) == @can_reach(target, @limit + 1)
  }

  expect @status().finished == targets.all(target => @text_of(target) is not none)
}

fn random_offer(edit rng: random.Rng) -> Translator {
  var pairs = Set<Pair>()
  while pairs.size < 3 {
    (from, to) = (codes[rng.below(codes.size)], codes[rng.below(codes.size)])
    if from != to { pairs.add(Pair { from, to }) }
  }

  Translator { pairs, daily_capacity: [0, 1, 2, 9, 9][rng.below(5)] }
}

test "any history keeps the rules" (seed: u64, limit: Limit) {
  var rng = random.new(seed), world = World { limit }
  targets = codes[1..].filter(code => code == "mt" or rng.below(2) == 0)
  _ = submissions.submit(edit world.state, "rita", NewDocument {
    reference: "memo",
    language: "en",
    targets: targets.map(code => languages.Language(code)),
    max_intermediates: limit,
    text: world.original,
  })

  for name in names { world.change_roster(name, random_offer(edit rng)) }
  for _ in 0..rng.below(120) {
    (name, language) = (names[rng.below(names.size)], codes[rng.below(codes.size)])
    match rng.below(24) {
      0..=1 => world.change_roster(name, random_offer(edit rng))
      2 => world.change_roster(name, none)
      3..=4 => world.correct(language)
      5 => world.next_day()
      6 => if rng.choice(world.withdrawn) is some(given) { world.return_late(copy given) }
      7..=14 => world.take_task(name)
      else => world.return_task(language)
    }

    world.check_versions()
    expect world.status().unrouted
      == targets.filter(target => not world.can_reach(target, limit + 1))
  }

  world.check_that_it_finishes(targets)
}
