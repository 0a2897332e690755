// The rules that every change to the stored data has to follow. `State.rules` applies them. Each
// looks only at what changed, and none of them knows who asked for the change.
part of state

// ## Texts

// A version has a text exactly when it's confirmed, and a revision's text never changes.
fn texts_match_versions(before: State, after: State) -> Bool {
  texts_fit = after.texts.all_changes(before.texts, ((id, language), _, text) => {
    revision = after.revision_of(id, language)
    if text is none {
      revision is none
    } else {
      revision is not none and revision != before.revision_of(id, language)
    }
  })

  // Looking for a text reads it from the disk, so this looks only where a version has changed.
  texts_fit and after.submissions.all_changes(before.submissions, (id, earlier, later) => {
    newly_confirmed(earlier, later).all(language => after.texts.has((id, language)))
      and newly_confirmed(later, earlier).all(language => not after.texts.has((id, language)))
  })
}

fn State.revision_of(self, id: DocumentId, language: Language) -> Revision? {
  try @submissions.read(id, submission => submission.document.revision_of(language))
}

// Returns the versions that are confirmed in the second and not in the first.
fn newly_confirmed(first: Submission?, second: Submission?) -> List<Language> {
  claim every language: Language {
    result.has(language)
      == (second?.document.revision_of(language) is not none
        and first?.document.revision_of(language) is none)
  }

  document = second?.document else return []
  document.versions.filter_map((language, version) => {
    if version.stage is :confirmed(_) and first?.document.revision_of(language) is none {
      copy language
    } else {
      none
    }
  })
}

// ## Work

// This goes even for someone whose tasks are still being released.
fn new_jobs_are_handled(before: State, after: State) -> Bool {
  after.submissions.all_changes(before.submissions, (_, earlier, later) => {
    all_new_jobs(earlier, later, (language, job) => {
      later?.document.versions.get(language)?.source() is some(from)
        and after.handles(job.translator, Pair { from, to: language })
    })
  })
}

// What's held or finished stays so, with the same route and translator, unless a version that it's
// derived from is corrected, or its holder gives up the pair or is excluded. This allows deleting a
// document.
fn no_work_is_lost(before: State, after: State) -> Bool {
  after.submissions.all_changes(before.submissions, (_, old_row, new_row) => {
    (some(earlier), some(later)) = (old_row, new_row) else return true
    earlier.document.versions.all((language, version) => {
      is_kept_or_outdated(earlier.document, later.document, language, version)
        or after.is_given_up(language, version)
        or is_revoked(later.document, language, version)
    })
  })
}

pub fn is_kept_or_outdated(
  earlier: Document,
  later: Document,
  language: Language,
  version: Version,
) -> Bool {
  version.stage is :waiting
    or is_kept(version, later.versions.get(language))
    or version.ancestors.any(ancestor => is_corrected(earlier, later, ancestor))
}

fn is_kept(earlier: Version, found: read Version?) -> Bool {
  later = found else return false
  later.stage is not :waiting
    and later.ancestors == earlier.ancestors
    and later.job() == earlier.job()
    and (later.revision() else 0) >= (earlier.revision() else 0)
}

fn is_corrected(earlier: Document, later: Document, language: Language) -> Bool {
  earlier.revision_of(language) is some(replaced)
    and later.revision_of(language) is some(revision)
    and revision > replaced
}

fn State.is_given_up(self, language: Language, version: Version) -> Bool {
  version.stage is :held(job)
    and version.source() is some(from)
    and not @handles(job.translator, Pair { from, to: language })
}

fn is_revoked(later: Document, language: Language, version: Version) -> Bool {
  version.stage is :held(job) and later.excludes(language, job.translator)
}

// What the requester wrote is replaced only by them, unless a version that it's derived from is
// corrected. This allows deleting a document.
fn corrections_stand(before: State, after: State) -> Bool {
  after.submissions.all_changes(before.submissions, (_, old_row, new_row) => {
    (some(earlier), some(later)) = (old_row, new_row) else return true
    earlier.document.versions.all((language, version) => {
      stands_or_is_outdated(earlier.document, later.document, language, version)
    })
  })
}

pub fn stands_or_is_outdated(
  earlier: Document,
  later: Document,
  language: Language,
  version: Version,
) -> Bool {
  version.corrected_by() != some(:requester)
    or later.versions.get(language)?.corrected_by() == some(:requester)
    or version.ancestors.any(ancestor => is_corrected(earlier, later, ancestor))
}

// ## Capacity

// A count only ever goes up by one, for today, when that translator is given a task.
fn counts_follow_tasks(before: State, after: State, today: time.Date) -> Bool {
  after.deliveries.all_changes(before.deliveries, ((name, day), earlier, later) => {
    day == today
      and (later?.count else 0) - 1 == (earlier?.count else 0)
      and is_given_a_task(before, after, name)
  })
}

fn is_given_a_task(before: State, after: State, name: Str) -> Bool {
  claim every id: DocumentId {
    every language: Language {
      if after.submissions.has_same_origin(before.submissions)
          and after.submissions.row(id)?.document.versions.get(language)?.job()?.translator
            == some(name)
          and before.submissions.row(id) is some(row)
          and row.document.versions.get(language)?.job()?.translator != some(name) {
        result
      }
    }
  }

  not after.submissions.all_changes(before.submissions, (_, earlier, later) => {
    all_new_jobs(earlier, later, (_, job) => job.translator != name)
  })
}

// A document gives out at most one task at a time. It's counted, within its translator's capacity.
fn tasks_are_counted(before: State, after: State, today: time.Date) -> Bool {
  after.submissions.all_changes(before.submissions, (_, earlier, later) => {
    all_new_jobs(earlier, later, (language, job) => {
      count = after.deliveries.get((job.translator, today))?.count else 0
      capacity = before.translators.read(job.translator, it => it.daily_capacity) else 0
      count > (before.deliveries.get((job.translator, today))?.count else 0)
        and count <= capacity
        and all_new_jobs(earlier, later, (other, _) => other == language)
    })
  })
}

// Tests each task that has been given out between these two states of a document.
fn all_new_jobs(earlier: Submission?, later: Submission?, rule: fn(Language, Job) -> Bool) -> Bool {
  submission = later else return true
  submission.document.versions.all((language, version) => {
    job = version.job() else return true
    earlier?.document.versions.get(language)?.job() == some(job) or rule(language, job)
  })
}

// ## Deadlines

// A task's time starts when it's given out, and it passes to another holder only once that's up.
fn deadlines_stand(before: State, after: State, now: Moment) -> Bool {
  after.submissions.all_changes(before.submissions, (_, earlier, later) => {
    all_new_jobs(earlier, later, (language, job) => {
      job.taken_at == some(now)
        and (earlier?.document.held_job(language) is none
          or earlier?.document.is_overdue(language, now) == some(true))
    })
  })
}

// ## Documents

// A document's owner and what they asked for never change, apart from its limit.
fn requests_are_fixed(before: State, after: State) -> Bool {
  after.submissions.all_changes(before.submissions, (_, old_row, new_row) => {
    (some(earlier), some(later)) = (old_row, new_row) else return true
    later.owner == earlier.owner
      and later.reference == earlier.reference
      and later.document.original == earlier.document.original
      and later.document.targets == earlier.document.targets
      and later.document.task_seconds == earlier.document.task_seconds
  })
}

// Only replanning and giving up tasks reach several documents. A change that adds or deletes one,
// sets its limit, or gives out, confirms or corrects one of its versions, leaves the rest alone.
fn leaves_others_alone(before: State, after: State) -> Bool {
  after.submissions.all_changes(before.submissions, (id, earlier, later) => {
    (adds_no_work(earlier, later)
        and later?.document.max_intermediates == earlier?.document.max_intermediates)
      or after.submissions.all_changes(before.submissions, (other, _, _) => other == id)
  })
}

fn adds_no_work(old_row: Submission?, new_row: Submission?) -> Bool {
  (some(earlier), some(later)) = (old_row, new_row) else return false
  later.document.versions.all((language, version) => {
    version.stage is :waiting or earlier.document.versions.get(language) == some(version)
  })
}

// ## What's always true

// The exception is for the time that it takes to release the tasks that someone has given up.
spec fn holders_handle_their_pairs(state: State) -> Bool {
  every id: DocumentId {
    every language: Language {
      if saved_version(state, id, language) is some(version)
          and version.stage is :held(job)
          and version.source() is some(from) {
        is_registered_for(state, job.translator, from, language)
          or state.releasing.row(job.translator) is not none
      }
    }
  }
}

// So a deleted document has no texts, and nor has a version that's been requeued.
spec fn has_right_texts(state: State) -> Bool {
  every id: DocumentId {
    every language: Language {
      (saved_text(state, id, language) is not none)
        == (saved_version(state, id, language)?.revision() is not none)
    }
  }
}

pub proof fn a_new_state_is_valid() {
  claim holders_handle_their_pairs(State {}) and has_right_texts(State {})
}
