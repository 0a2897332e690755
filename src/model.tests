// Runs random histories of several documents against a plain record of who did what. The record
// doesn't plan. It accepts any task that the spec allows, and works out the rest from what was
// delivered.
import random
import time
import ./callers { Caller }
import ./document { TaskSeconds }
import ./exclusions
import ./languages { Language, Pair }
import ./plan_memory { unlimited }
import ./protocol { Assignment, Correction, NewDocument, NewLimit, TaskName, Translation }
import ./replanning
import ./reports
import ./roster
import ./state { State }
import ./submissions
import ./translator { Translator }
import ./versions
import ./work { Task }

const codes: List<Text> = ["en", "de", "fr", "it", "es", "mt"]
const names: List<Text> = ["ann", "bo", "cy", "di"]

// One requester has the same name as a translator.
const owners: List<Text> = ["rita", "ann"]

const everyone: List<Caller> = owners.map(name => Caller { name, role: :requester })
  + names.map(name => Caller { name, role: :translator })

const max_documents = 3
const target_quota = 6

type Limit = Int where 0 <= it <= 3

// A task that was delivered, and hasn't been taken back. It has a text once it's returned.
data Given { task: Task, translator: Text, text: Text? = none, corrected_by: Text = "nobody" }

data Record {
  owner: Text,
  limit: Limit,
  targets: List<Text>,
  original: Text,
  task_seconds: Int?,
  given: Map<Text, Given> = Map(),            // by language
  excluded: Map<(Text, Text), Text> = Map(),  // why, by language and translator
}

fn Record.text_of(self, language: Str) -> Text? {
  if language == "en" { @original } else { (try @given.get(language)).text }
}

// Returns the translations that led to a language, first to last.
fn Record.history(self, language: Str) -> List<Given> {
  given = @given.get(language) else return []
  @history(given.task.from) + [given]
}

// The most that any held or finished version has passed through.
fn Record.most_intermediates(self) -> Int {
  @given.values().map(given => @history(given.task.from).size).max() else 0
}

type World {
  state: State = State(),
  now: Moment = time.Date { year: 2027, month: 1, day: 1 }.start_of_day(),
  roster: Map<Text, Translator> = Map(),
  taken_today: Map<Text, Int> = Map(),
  last_id: Int = 0,
  records: Map<Int, Record> = Map(),  // oldest first
  withdrawn: List<Given> = [],
}

fn World.handles(self, name: Str, from: Str, to: Str) -> Bool {
  @roster.get(name) is some(registration) and registration.pairs.has(Pair { from, to })
}

fn World.may_correct(self, caller: Caller, id: Int, language: Str) -> Bool {
  record = @records.get(id) else return false
  if caller.role is :requester { return caller.name == record.owner }
  record.given.get(language) is some(given)
    and given.text is not none
    and given.translator == caller.name
    and given.corrected_by != "requester"
    and @handles(caller.name, given.task.from, language)
}

fn World.may_read(self, caller: Caller, id: Int, language: Str) -> Bool {
  @may_correct(caller, id, language)
    or (caller.role is :translator
      and @holds(caller.name).any(task => task.document == id and task.from == language))
}

fn World.holds(self, name: Str) -> List<Task> {
  @records.values()
    .flat_map(record => record.given.values())
    .filter(given => given.translator == name and given.text is none)
    .map(given => copy given.task)
}

// A request names a task without its deadline.
fn World.is_holder(self, name: Str, task: Task) -> Bool {
  @holds(name).any(held => {
    held.document == task.document
      and held.to == task.to
      and held.source_revision == task.source_revision
  })
}

fn World.withdraw(edit self, id: Int, languages: [Text]) {
  for language in languages {
    @withdrawn.push(@records[id].given.swap_remove(language) else panic("it was given"))
  }
}

fn World.is_excluded(self, name: Str, id: Int, language: Str) -> Bool {
  @records[id].excluded.has((language, name))
}

fn World.is_overdue(self, given: Given) -> Bool {
  given.text is none and given.task.due_at is some(due) and @now >= due
}

// Whether nobody has this version, or its holder is someone else who is out of time.
fn World.is_open_to(self, name: Str, id: Int, language: Str) -> Bool {
  given = @records[id].given.get(language) else return true
  given.translator != name and @is_overdue(given)
}

fn World.exclude(edit self, name: Str, id: Int, language: Str, why: Str) {
  @withdraw(id, [Text(language)])
  @records[id].excluded[(language, name)] = why
}

// ## Steps

fn World.submit(edit self, owner: Str, targets: [Text], limit: Limit, task_seconds: TaskSeconds?) {
  id = @last_id + 1
  original = "Hello {id}"
  new = NewDocument {
    reference: "memo {id}",
    language: "en",
    targets: targets.map(code => Language(code)),
    max_intermediates: limit,
    task_seconds,
    text: original,
  }

  owned = @records.values().filter(record => record.owner == owner)
  if owned.sum(record => record.targets.size) + targets.size > target_quota {
    expect submissions.submit(edit @state, owner, new, target_quota) fails :too_many_targets
    return
  }

  expect submissions.submit(edit @state, owner, new, target_quota) == id
  @last_id = id
  @records[id] = Record { owner, limit, targets, original, task_seconds }
}

fn World.delete(edit self, owner: Str, id: Int) {
  if @records.get(id)?.owner != some(owner) {
    expect submissions.delete(edit @state, owner, id) fails :not_found
    return
  }

  submissions.delete(edit @state, owner, id)
  @withdraw(id, @records[id].given.keys())
  @records.retain((other, _) => other != id)
}

fn World.set_limit(edit self, owner: Str, id: Int, limit: Limit) {
  new = NewLimit { document: id, max_intermediates: limit }
  if @records.get(id)?.owner != some(owner) {
    expect submissions.set_limit(edit @state, owner, new, unlimited) fails :not_found
  } else if @records[id].most_intermediates() > limit {
    expect submissions.set_limit(edit @state, owner, new, unlimited) fails :limit_too_low
  } else {
    submissions.set_limit(edit @state, owner, new, unlimited)
    @records[id].limit = limit
  }
}

fn World.change_roster(edit self, name: Str, registration: Translator?) {
  if registration is some(translator) {
    roster.register(edit @state, name, translator)
    @roster[name] = translator
  } else {
    roster.leave(edit @state, name)
    @roster.swap_remove(name)
  }

  while @state.releasing.has(name) { roster.release_batch(edit @state, name) }
  replanning.next_batch(edit @state, unlimited)
  for task in @holds(name) {
    if not @handles(name, task.from, task.to) { @withdraw(task.document, [task.to]) }
  }
}

fn World.take_task(edit self, name: Str) {
  registration = copy @roster.get(name) else return
  has_room = (@taken_today.get(name) else 0) < registration.daily_capacity
  oldest = @records.keys().first_where(id => @has_task_for(name, id)).map(id => id)
  delivery = match work.take_task(edit @state, name, @now) {
    :delivery(delivery) => delivery
    :nothing(reason) => {
      expect if has_room {
        reason == :nothing_ready and oldest is none
      } else {
        reason == :at_capacity
      }

      return
    }
  }

  task = delivery.task
  expect has_room and oldest == some(task.document)
  expect @handles(name, task.from, task.to) and not @is_excluded(name, task.document, task.to)
  expect @is_open_to(name, task.document, task.to)
  if @records[task.document].given.get(task.to) is some(late) {
    @exclude(copy late.translator, task.document, task.to, "overdue")
  }

  edit record = @records[task.document]
  expect task.due_at == record.task_seconds.map(seconds => @now + Duration.from_seconds(seconds))
  expect record.text_of(task.from) == some(delivery.text)
  expect task.to != "en" and not record.given.has(task.to)
  expect record.history(task.from).size <= record.limit
  record.given[task.to] = Given { task, translator: name }
  @taken_today.increment(name)
}

// Whether the document's plan has a step that this translator could start now.
fn World.has_task_for(self, name: Str, id: Int) -> Bool {
  record = @records[id]
  @status(id).versions.any(version => {
    version.route.last() is some(leg)
      and @handles(name, leg.from, leg.to)
      and not @is_excluded(name, id, leg.to)
      and record.text_of(leg.from) is not none
      and @is_open_to(name, id, leg.to)
  })
}

fn World.send_back(edit self, given: Given, text: Str) {
  Task { document, to: language, source_revision, .. } = given.task
  translation = Translation { document, language, source_revision, text }
  _ = work.return_task(edit @state, given.translator, translation)
}

fn World.return_task(edit self, name: Str, task: Task) {
  source = @records[task.document].text_of(task.from) else panic("its source is confirmed")
  text = "{task.to} from ({source})"
  @send_back(Given { task, translator: name }, text)
  @records[task.document].given[task.to].text = text
}

// A task that was taken back can't be returned, unless the very same one was given again.
fn World.return_late(edit self, given: Given) {
  if not @is_holder(given.translator, given.task) {
    expect @send_back(given, "late") fails :not_held
  }
}

fn World.decline(edit self, name: Str, task: Task) {
  Task { document, to: language, source_revision, .. } = task
  named = TaskName { document, language, source_revision }
  if @is_holder(name, task) {
    exclusions.decline(edit @state, name, named, unlimited)
    @exclude(name, document, language, "declined")
  } else {
    expect exclusions.decline(edit @state, name, named, unlimited) fails :not_held
  }
}

fn World.recall(edit self, owner: Str, named: Assignment) {
  Assignment { document: id, language, translator: name } = named
  if @records.get(id)?.owner != some(owner) {
    expect exclusions.recall(edit @state, owner, named, unlimited) fails :not_found
  } else if @holds(name).any(task => task.document == id and task.to == language) {
    exclusions.recall(edit @state, owner, named, unlimited)
    @exclude(name, id, language, "recalled")
  } else {
    expect exclusions.recall(edit @state, owner, named, unlimited) fails :not_held
  }
}

fn World.readmit(edit self, owner: Str, named: Assignment) {
  if @records.get(named.document)?.owner != some(owner) {
    expect exclusions.readmit(edit @state, owner, named, unlimited) fails :not_found
  } else {
    exclusions.readmit(edit @state, owner, named, unlimited)
    @records[named.document].excluded.swap_remove((named.language, named.translator))
  }
}

fn World.correct(edit self, caller: Caller, id: Int, language: Str) {
  record = copy @records.get(id) else return
  text = "{record.text_of(language) else return}!"
  owner = Caller { name: record.owner, role: :requester }
  revision = versions.read_version(@state, owner, id, language).revision
  correction = Correction { document: id, language, revision, text }
  if not @may_correct(caller, id, language) {
    if @may_read(caller, id, language) {
      expect versions.correct(edit @state, caller, correction) fails :not_yours
    } else {
      expect versions.correct(edit @state, caller, correction) fails :not_found
    }

    return
  }

  derived = record.given.keys()
    .filter(other => record.history(other).any(step => step.task.from == language))
  expect versions.correct(edit @state, caller, correction).requeued == derived.sorted()
  @withdraw(id, derived)
  if language == "en" {
    @records[id].original = text
  } else {
    edit given = @records[id].given[language]
    given.text = text
    given.corrected_by = caller.role.name
  }
}

fn World.pass_time(edit self, time_passed: Duration) {
  if time.date(@now + time_passed) != time.date(@now) { @taken_today.clear() }
  @now += time_passed
}

// ## Checks

fn World.status(self, id: Int) -> reports.Status {
  reports.status(id, submissions.owned_by(@state, @records[id].owner, id), @now)
}

// The caller reads a version exactly if they may and it's finished, and gets its text and history.
fn World.check_reading(self, caller: Caller, id: Int, language: Str) {
  if not @may_read(caller, id, language) {
    expect versions.read_version(@state, caller, id, language) fails :not_found
  } else if @records[id].text_of(language) is some(text) {
    found = versions.read_version(@state, caller, id, language)
    expect found.text == text
    expect found.route.map(leg => {
      "{leg.from}>{leg.to} {leg.translator else "nobody"} {leg.corrected_by?.name else "nobody"}"
    })
      == @records[id].history(language).map(step => {
        "{step.task.from}>{step.task.to} {step.translator} {step.corrected_by}"
      })
  } else {
    expect versions.read_version(@state, caller, id, language) fails :not_finished
  }
}

// Checks each owner's view of their documents, and one other caller's view of any that there's
// been.
fn World.check_all(self, onlooker: Caller, watched_id: Int) {
  for language in codes { @check_reading(onlooker, watched_id, language) }
  for id, record in @records {
    for language in codes {
      @check_reading(Caller { name: record.owner, role: :requester }, id, language)
    }

    expect @status(id).max_intermediates == record.limit
    expect @status(id).versions.all(version => version.route.size <= record.limit + 1)
    expect @status(id).unrouted
      == record.targets.filter(target => not @can_reach(record, target, record.limit + 1))
    overdue = record.given.keys().filter(language => @is_overdue(record.given[language]))
    expect @status(id).versions
        .filter(it => it.state is :overdue)
        .map(it => Text(it.language))
        .sorted()
      == overdue.sorted()
    expect submissions.list(@state, record.owner, none, @now)
        .any(it => it.document == id and it.overdue)
      == not overdue.is_empty()
    expect @status(id).excluded.map(entry => "{entry.language} {entry.translator} {entry.why.name}")
      == record.excluded.map(((language, name), why) => "{language} {name} {why}").sorted()
  }

  expect @state.texts.size()
    == @records.values().sum(record => codes.count(code => record.text_of(code) is not none))
  for owner in owners {
    expect submissions.list(@state, owner, none, @now).map(summary => Int(summary.document))
      == @records.keys().filter(id => @records[id].owner == owner)
  }

  for name in names {
    expect work.held_tasks(@state, name).sorted_by(task => (task.document, task.to[..]))
      == @holds(name).sorted_by(task => (task.document, task.to[..]))
  }
}

// Whether a language is settled or could be reached, in at most this many translations.
fn World.can_reach(self, record: Record, to: Str, translations: Int) -> Bool {
  if translations < 0 { return false }
  if to == "en" or record.given.has(to) { return record.history(to).size <= translations }
  @roster.any((name, registration) => {
    registration.daily_capacity > 0
      and not record.excluded.has((to, name))
      and registration.pairs.any(
        pair => pair.to == to and @can_reach(record, pair.from, translations - 1)
      )
  })
}

// If everyone keeps working, every target that can be reached is finished.
fn World.check_that_it_finishes(edit self) {
  for _ in 0..codes.size * @records.size {
    @pass_time(24h)
    for name in names {
      @take_task(name)
      for task in @holds(name) { @return_task(name, task) }
    }
  }

  for id, record in @records {
    for target in record.targets {
      expect (record.text_of(target) is not none) == @can_reach(record, target, record.limit + 1)
    }

    expect @status(id).finished == record.targets.all(target => record.text_of(target) is not none)
  }
}

// ## Random histories

fn pick<T: Copy>(edit rng: random.Rng, choices: [T]) -> T { choices[rng.below(choices.size)] }

fn random_registration(edit rng: random.Rng) -> Translator {
  var pairs = Set<Pair>()
  while pairs.size < 3 {
    (from, to) = (pick(edit rng, codes), pick(edit rng, codes))
    if from != to { pairs.add(Pair { from, to }) }
  }

  Translator { pairs, daily_capacity: pick(edit rng, [0, 1, 2, 9, 9]) }
}

fn random_targets(edit rng: random.Rng) -> List<Text> {
  codes[1..].filter(code => code == "mt" or rng.below(2) == 0)
}

fn random_task_seconds(edit rng: random.Rng) -> TaskSeconds? {
  choices: List<TaskSeconds?> = [none, 1, 1, 86_400]
  pick(edit rng, choices)
}

// Each kind of step is sometimes taken by someone who has no right to.
fn World.random_step(edit self, edit rng: random.Rng) {
  (name, owner, language) = (pick(edit rng, names), pick(edit rng, owners), pick(edit rng, codes))
  id = copy rng.choice(@records.keys()) else 1
  match rng.below(66) {
    0..=3 => @change_roster(name, random_registration(edit rng))
    4 => @change_roster(name, none)
    5..=6 => if @records.size < max_documents {
      @submit(owner, random_targets(edit rng), rng.below(4), random_task_seconds(edit rng))
    }
    7 => @delete(owner, id)
    8..=11 => @correct(Caller { name: owner, role: :requester }, id, language)
    12 => @correct(pick(edit rng, everyone), id, language)
    13..=15 => if @records.get(id) is some(record)
        and rng.choice(record.given.values()) is some(given) {
      corrected = pick(edit rng, [given.task.to, given.task.to, given.task.from])
      @correct(Caller { name: given.translator, role: :translator }, id, corrected)
    }
    16..=18 => @pass_time(24h)
    19..=20 => if rng.choice(@withdrawn) is some(given) { @return_late(copy given) }
    21..=34 => @take_task(name)
    35..=37 => if rng.choice(@holds(name)) is some(task) { @decline(name, task) }
    38 => if rng.choice(@withdrawn) is some(given) { @decline(name, copy given.task) }
    39..=41 => if rng.choice(@holds(name)) is some(task) {
      translator = pick(edit rng, [name, name, pick(edit rng, names)])
      @recall(owner, Assignment { document: task.document, language: task.to, translator })
    }
    42..=45 => if rng.choice(@withdrawn) is some(Given { task, translator, .. }) {
      @readmit(owner, Assignment { document: task.document, language: task.to, translator })
    }
    46..=48 => @pass_time(pick(edit rng, [1ms, 999ms, 1s, 12h]))
    49..=52 => @set_limit(owner, id, rng.below(4))
    else => if rng.choice(@holds(name)) is some(task) { @return_task(name, task) }
  }
}

test "any history keeps the rules" (seed: u64, limit: Limit) {
  var rng = random.new(seed), world = World {}
  for owner in owners {
    world.submit(owner, random_targets(edit rng), limit, random_task_seconds(edit rng))
  }

  for name in names { world.change_roster(name, random_registration(edit rng)) }
  for _ in 0..rng.below(240) {
    world.random_step(edit rng)
    world.check_all(pick(edit rng, everyone), 1 + rng.below(world.last_id))
  }

  world.check_that_it_finishes()
}
