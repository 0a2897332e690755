// One document, and its tree of versions. The original is the root, and every other version is
// translated from its parent, which is called its source. The texts are kept elsewhere.
//
// Other modules can't write a Document's fields, so its claims hold whatever they do.
import server/store
import ./languages { Language, Pair }

pub type Targets = List<Language> where 1 <= it.size <= 100
pub type MaxIntermediates = Int where 0 <= it <= 10
pub type TaskSeconds = Int where 1 <= it <= 2_592_000

// Each text that's confirmed takes its document's next number. So a revision stands for one exact
// text, and work on an outdated text can be told from work on the present one.
pub type Revision = Int where it >= 1

// Who translates a version, from which text, and since when. Earlier builds didn't record the time.
pub data Job { translator: Text, source_revision: Revision, taken_at: Moment? = none }

pub fn Job.is_for(self, name: Str, source_revision: Revision) -> Bool {
  @translator == name and @source_revision == source_revision
}

pub type Corrector = requester | translator

// The original has no job.
pub data Confirmation { revision: Revision, job: Job?, corrected_by: Corrector? = none }

pub type Stage = waiting | held(Job) | confirmed(Confirmation)

// `ancestors` are the languages that lead to this version, from the original's to its source's.
pub data Version { ancestors: List<Language>, stage: Stage }

pub fn Version.source(self) -> Language? { copy (try @ancestors.last()) }

pub fn Version.revision(self) -> Revision? {
  if @stage is :confirmed(confirmation) { confirmation.revision } else { none }
}

pub fn Version.corrected_by(self) -> Corrector? {
  if @stage is :confirmed(confirmation) { confirmation.corrected_by } else { none }
}

pub fn Version.job(self) -> Job? {
  match @stage {
    :waiting => none
    :held(job) => job
    :confirmed(confirmation) => confirmation.job
  }
}

// How an excluded translator lost their task.
pub type Cause = declined | recalled | overdue

// A target that has no version has no route yet.
pub type Document {
  pub readonly original: Language,
  pub readonly targets: Targets,
  pub readonly max_intermediates: MaxIntermediates,
  pub readonly task_seconds: TaskSeconds? = none,  // Without it, no task is ever due.
  pub readonly versions: Map<Language, Version>,
  pub readonly last_revision: Revision,

  // The translators who may not be given a language, whether or not it's in the plan.
  pub readonly exclusions: Map<(Language, Text), Cause> = Map(),
}
  // **The limit.** The first ancestor is the original, and the rest are intermediate languages.
  claim every _, version in @versions { version.ancestors.size <= @max_intermediates + 1 }

  // **One tree.** The original is the only root, and a version's route is its source's route and
  // one more step.
  claim @versions.get(@original) is some(root)
    and root.ancestors.is_empty()
    and root.stage is :confirmed(_)
  claim every language, version in @versions {
    if version.source() is some(source) {
      @versions.get(source) is some(parent) and version.ancestors == parent.ancestors + [source]
    } else {
      language == @original
    }
  }

  // **Nothing is early or outdated.** A translation that's under way or finished was made from the
  // confirmed text that its source has now.
  claim every _, version in @versions {
    if version.source() is some(source) and version.stage is not :waiting {
      version.job() is some(job)
        and @versions.get(source) is some(parent)
        and parent.revision() == some(job.source_revision)
    }
  }

  // **Exclusion.** Nobody holds, or has finished, a version that they're excluded from.
  claim every language, version in @versions {
    if version.job() is some(job) { not @exclusions.has((language, job.translator)) }
  }

  // No revision is used again for a later text.
  claim every _, version in @versions {
    if version.revision() is some(revision) { revision <= @last_revision }
  }

  // **The route is history.** While a version stays under way or finished, nothing can change
  // where it came from or who translated it.
  claim every method { keeps_history(old self, self) }

  // What the requester asked for never changes, apart from the limit, which one method sets.
  claim every method { keeps_request_but_for_limit(old self, self) }
  claim every method except [set_limit] { @max_intermediates == old @max_intermediates }

pub Document is store.Row

spec fn keeps_history(before: Document, after: Document) -> Bool {
  every language, earlier in before.versions {
    if earlier.stage is not :waiting
        and after.versions.get(language) is some(later)
        and later.stage is not :waiting {
      later.ancestors == earlier.ancestors and later.job() == earlier.job()
    }
  }
}

// What the requester asked for is as it was.
pub spec fn keeps_request(before: Document, after: Document) -> Bool {
  keeps_request_but_for_limit(before, after) and after.max_intermediates == before.max_intermediates
}

pub spec fn keeps_request_but_for_limit(before: Document, after: Document) -> Bool {
  after.original == before.original
    and after.targets == before.targets
    and after.task_seconds == before.task_seconds
}

pub fn Document.new(
  original: Language,
  targets: Targets,
  max_intermediates: MaxIntermediates,
  task_seconds: TaskSeconds? = none,
) -> Document {
  claim result.original == original and result.targets == targets
  claim result.max_intermediates == max_intermediates and result.task_seconds == task_seconds

  var versions = Map<Language, Version>()
  stage = Stage.confirmed(Confirmation { revision: 1, job: none })
  versions[original] = Version { ancestors: [], stage }
  Document { original, targets, max_intermediates, task_seconds, versions, last_revision: 1 }
}

// Returns none unless this language's version is confirmed.
pub fn Document.revision_of(self, language: Language) -> Revision? {
  (try @versions.get(language)).revision()
}

// Someone may still hold an intermediate version that a later plan did without.
pub fn Document.is_finished(self) -> Bool {
  @targets.all(target => @revision_of(target) is not none)
}

// Whether a change to the roster could change its plan.
pub fn Document.has_unstarted_work(self) -> Bool {
  @versions.any((_, version) => version.stage is :waiting)
    or @targets.any(target => not @versions.has(target))
}

pub fn Document.excludes(self, language: Language, name: Str) -> Bool {
  @exclusions.has((language, name))
}

// About how many bytes of memory its versions and exclusions take, erring on the high side.
pub fn Document.plan_size(self) -> Size {
  @versions.map((_, version) => 300 + 64 * version.ancestors.size).sum() + 300 * @exclusions.size
}

// Returns the languages whose routes pass through this one.
pub fn Document.derived_from(self, ancestor: Language) -> List<Language> {
  claim every language: Language {
    result.has(language)
      == (@versions.get(language) is some(version) and version.ancestors.has(ancestor))
  }

  @versions.keys().filter(language => @versions[language].ancestors.has(ancestor))
}

// ## Planning

// Replaces the versions that nobody has started. Each step adds one, after the step for its source.
// This panics if the planner's steps aren't a tree within the limit.
pub fn Document.set_plan(edit self, steps: [Pair]) {
  claim keeps_started_work(old self, self)
  claim every step in steps { @versions.has(step.to) }

  @drop_waiting()
  for step in steps { @add_step(step) }
}

// Drops the versions that nobody has started, so it then needs a new plan. Returns false if one
// that's held or finished has too many intermediates for this limit.
pub fn Document.set_limit(edit self, limit: MaxIntermediates) -> Bool {
  claim result == is_within(old self, limit)
  claim if result { @max_intermediates == limit } else { identical(self, old self) }
  claim keeps_started_work(old self, self)

  if @versions.any((_, it) => it.stage is not :waiting and it.ancestors.size > limit + 1) {
    return false
  }

  @drop_waiting()
  @max_intermediates = limit
  true
}

// No version that's held or finished has more than this many intermediates.
pub spec fn is_within(document: Document, limit: Int) -> Bool {
  every _, version in document.versions {
    version.stage is :waiting or version.ancestors.size - 1 <= limit
  }
}

// Work that's under way or finished is left exactly as it was, and no more is started.
pub spec fn keeps_started_work(before: Document, after: Document) -> Bool {
  every language: Language { after.started(language) == before.started(language) }
}

// This is none unless the version is held or finished.
pub spec fn Document.started(self, language: Language) -> Version? {
  version = try @versions.get(language)
  if version.stage is :waiting { none } else { version }
}

fn Document.drop_waiting(edit self) {
  claim keeps_started_work(old self, self)

  @versions.retain((_, version) => version.stage is not :waiting)
}

fn Document.add_step(edit self, step: Pair) {
  claim keeps_started_work(old self, self)

  parent = @versions.get(step.from) else panic("a step comes after the step for its source")
  if @versions.has(step.to) { panic("a plan has one version of each language") }
  if parent.ancestors.size > @max_intermediates { panic("a plan keeps within the limit") }
  @versions[step.to] = Version { ancestors: parent.ancestors + [step.from], stage: :waiting }
}

// ## Translating

// Whether nobody holds this version, and its source is confirmed.
pub fn Document.is_ready(self, language: Language) -> Bool {
  @versions.get(language) is some(version)
    and version.stage is :waiting
    and version.source() is some(source)
    and @revision_of(source) is not none
}

// Returns the pair of each task that's ready or overdue.
pub fn Document.tasks_on_offer(self, now: Moment) -> List<Pair> {
  @versions.filter_map((language, version) => {
    if not (@is_ready(language) or @is_overdue(language, now)) { return none }
    Pair { from: try version.source(), to: language }
  })
}

// Whether this translator could be given a version now, if they handled its pair.
pub fn Document.offers(self, language: Language, name: Str, now: Moment) -> Bool {
  if @excludes(language, name) { return false }
  match @held_job(language) {
    some(job) => job.translator != name and @is_overdue(language, now)
    none => @is_ready(language)
  }
}

// Returns the translations that are under way.
pub fn Document.holds(self) -> List<(Pair, Job)> {
  claim every (pair, job) in result {
    @versions.get(pair.to) is some(version)
      and version.source() == some(pair.from)
      and version.stage == :held(job)
  }

  claim every language, version in @versions {
    if version.stage is :held(job) { result.any(hold => hold.0.to == language and hold.1 == job) }
  }

  @versions.filter_map((language, version) => {
    :held(job) = version.stage else return none
    (Pair { from: try version.source(), to: language }, job)
  })
}

// Returns none unless this version is held.
pub fn Document.held_job(self, language: Language) -> Job? {
  :held(job) = (try @versions.get(language)).stage else return none
  job
}

// Returns none unless this version is held, and has a deadline.
pub fn Document.due_at(self, language: Language) -> Moment? {
  (try @held_job(language)?.taken_at) + Duration.from_seconds(try @task_seconds)
}

pub fn Document.is_overdue(self, language: Language, now: Moment) -> Bool {
  @due_at(language) is some(due) and due <= now
}

pub fn Document.has_overdue_task(self, now: Moment) -> Bool {
  @task_seconds is not none and @versions.any((language, _) => @is_overdue(language, now))
}

pub spec fn Document.is_held_by(self, name: Str) -> Bool {
  any _, version in @versions { version.stage is :held(job) and job.translator == name }
}

// Gives a translation to a translator. Returns none unless it's ready and they aren't excluded.
pub fn Document.assign(edit self, pair: Pair, translator: Str, now: Moment) -> Job? {
  claim (result is not none)
    == (old @versions.get(pair.to) is some(version)
      and version.stage is :waiting
      and version.source() == some(pair.from)
      and old @revision_of(pair.from) is not none
      and not old @excludes(pair.to, translator))
  claim if result is some(job) {
    job.translator == translator
      and job.taken_at == some(now)
      and @revision_of(pair.from) == some(job.source_revision)
      and @versions.get(pair.to)?.stage == some(:held(job))
  }

  claim every other: Language {
    if result is none or other != pair.to { @versions.get(other) == (old @versions).get(other) }
  }

  version = try @versions.get(pair.to)
  if version.stage is not :waiting or version.source() != some(pair.from) { return none }
  if @excludes(pair.to, translator) { return none }
  job = Job { translator, source_revision: try @revision_of(pair.from), taken_at: now }
  @versions[pair.to].stage = :held(job)
  job
}

// Confirms a returned translation. Returns none unless the version is held for this very job.
pub fn Document.confirm(edit self, language: Language, job: Job) -> Revision? {
  claim (result is not none) == (old @versions.get(language)?.stage == some(:held(job)))
  claim if result is some(revision) {
    revision > old @last_revision
      and @versions.get(language)?.stage == some(:confirmed(Confirmation { revision, job }))
  }

  claim every other: Language {
    if result is none or other != language { @versions.get(other) == (old @versions).get(other) }
  }

  if @versions.get(language)?.stage != some(:held(job)) { return none }
  revision = @last_revision + 1
  @last_revision = revision
  @versions[language].stage = :confirmed(Confirmation { revision, job })
  revision
}

// Puts a task back in the queue, for someone else to take.
pub fn Document.release(edit self, language: Language) {
  claim if old @versions.get(language) is some(version) and version.stage is :held(_) {
    @versions.get(language) == some(Version { ..version, stage: :waiting })
  } else {
    @versions.get(language) == (old @versions).get(language)
  }

  claim every other: Language {
    other == language or @versions.get(other) == (old @versions).get(other)
  }

  if @versions.get(language)?.stage is some(:held(_)) { @versions[language].stage = :waiting }
}

// Puts a task back in the queue, and excludes the translator who held it.
pub fn Document.revoke(edit self, language: Language, cause: Cause) {
  claim (old @versions).get(language) is some(version)
    and version.stage is :held(job)
    and @versions.get(language) == some(Version { ..version, stage: :waiting })
    and every key: (Language, Text) {
      @exclusions.get(key)
        == if key == (language, job.translator) { some(cause) } else { (old @exclusions).get(key) }
    }

  claim every other: Language {
    other == language or @versions.get(other) == (old @versions).get(other)
  }

  job = @held_job(language) else panic("only a held task is revoked")
  @release(language)
  @exclusions[(language, job.translator)] = cause
}

pub fn Document.readmit(edit self, language: Language, name: Str) {
  @exclusions.swap_remove((language, name))
}

// ## Correcting

// Gives a confirmed version a new revision. Returns none unless `replaced` is its present one.
pub fn Document.correct(
  edit self,
  language: Language,
  replaced: Revision,
  corrector: Corrector,
) -> Revision? {
  claim (result is not none) == (old @revision_of(language) == some(replaced))
  claim if result is none { identical(self, old self) }
  claim if result is some(revision) {
    revision > old @last_revision and @revision_of(language) == some(revision)
  }

  // It keeps its route and its translator, and records who corrected it.
  claim if result is some(revision) {
    old @versions.get(language) is some(before)
      and @versions.get(language) is some(after)
      and after.ancestors == before.ancestors
      and after.stage
        == :confirmed(Confirmation { revision, job: before.job(), corrected_by: corrector })
  }

  // **Exactly.** What's derived from it waits again, on the same route, and nothing else changes.
  claim if result is not none {
    every other, version in old @versions {
      if version.ancestors.has(language) {
        @versions.get(other) == some(Version { ..version, stage: :waiting })
      } else {
        other == language or @versions.get(other) == some(version)
      }
    }
  }

  claim every other: Language { @versions.has(other) == (old @versions).has(other) }

  if @revision_of(language) != some(replaced) { return none }
  proof ancestors_are_shallower(self, language, language)  // So it isn't derived from itself.

  revision = @last_revision + 1
  @last_revision = revision
  job = @versions[language].job()
  @versions[language].stage = :confirmed(Confirmation { revision, job, corrected_by: corrector })
  requeue_derived(edit @versions, language)
  revision
}

fn requeue_derived(edit versions: Map<Language, Version>, corrected: Language) {
  claim every language: Language {
    versions.get(language) == match (old versions).get(language) {
      some(version) if version.ancestors.has(corrected) =>
        some(Version { ..version, stage: :waiting })
      else => (old versions).get(language)
    }
  }

  for _, edit version in versions {
    if version.ancestors.has(corrected) { version.stage = :waiting }
  }
}

proof fn ancestors_are_shallower(document: Document, language: Language, ancestor: Language) {
  claim if document.versions.get(language) is some(version) and version.ancestors.has(ancestor) {
    document.versions.get(ancestor) is some(found) and found.ancestors.size < version.ancestors.size
  }

  decreases document.versions.get(language)?.ancestors.size else 0

  if document.versions.get(language)?.source() is some(source) {
    ancestors_are_shallower(document, source, ancestor)
  }
}
