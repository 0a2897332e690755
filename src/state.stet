// The stored data, and the rules that every change to it has to follow.
part state_rules, state_writes

import time
import server/saved_state
import server/store
import ./document { Document, Job, Revision, Version }
import ./indexes { SubmissionIndexes }
import ./languages { Language, Pair }
import ./planner { Network }
import ./terms { is_registered_for, saved_text, saved_version }
import ./translator { Translator }

pub const max_text_size = 1 << 20

pub type Content = Text where 1 <= it.size <= max_text_size, "must be 1 byte to 1 MiB"

// Documents are numbered in the order that they arrive, and a number is never used again.
pub type DocumentId = Int where it >= 1

// A requester's own name for a document. No two of theirs share one, so it's safe to submit again
// after a lost reply.
pub type Reference = Text where 1 <= it.size <= 200, "must be 1 to 200 bytes"

pub data Submission { owner: Text, reference: Reference, document: Document }

pub data SavedText { text: Content }
pub data Damage {}

// The daily capacities of all who handle a pair, added up. A pair with none has no row.
pub data Supply { capacity: Int }

// How many tasks a translator was given on one day. It outlasts their registration, and each day
// has its own row, so neither registering again nor a clock that's set back gives them more.
pub data Deliveries { count: Size }

// A translator who has left or dropped a pair, and whose tasks in it are still being released.
pub data Releasing {}

// A pass over the unfinished documents. It's outdated if the roster has changed since it began.
pub data Replanning { last_done: DocumentId? = none, is_outdated: Bool = false }

data Counters { submitted: Size = 0, replanning: Replanning? = none }

pub type State {
  pub translators: store.Table<Text, Translator> = store.Table(),
  pub supplies: store.Table<(Language, Language), Supply> = store.Table(),
  pub releasing: store.Table<Text, Releasing> = store.Table(),
  pub deliveries: store.Table<(Text, time.Date), Deliveries> = store.Table(),
  pub submissions: store.Table<DocumentId, Submission, store.InMemory, SubmissionIndexes> =
    store.Table(),

  // This has one row. Saving a field of State that isn't a table would wake every waiting client.
  counters: store.Table<Int, Counters> = store.Table(),

  // The text of each confirmed version.
  pub texts: store.Table<(DocumentId, Language), SavedText, store.OnDisk> = store.Table(),

  // The texts that were found to be damaged. This isn't saved, so one that's restored is used
  // again.
  pub damaged: store.Table<(DocumentId, Language), Damage, store.Unsaved> = store.Table(),

  // The documents that the latest change wrote. Only state_writes.stet uses this.
  written: store.Table<Int, List<DocumentId>, store.Unsaved> = store.Table(max_history: 1_000),
}

pub State is store.Tables

pub fn State.new() -> State { State {} }

pub const database = saved_state.Database<State>.new()

pub State is saved_state.Stored {
  fn add_to_change(before: State, edit after: State, edit _tx: saved_state.Tx) {
    after.record_writes(before)
  }

  // This runs after every change, and nothing is saved if a rule is broken.
  fn rules(before: State, after: State, edit tx: saved_state.Tx) {
    // Either a document or a translator can change so as to break this one.
    documents_fit = after.submissions.all_changes(before.submissions, (_, _, changed) => {
      if changed is some(submission) { after.holders_fit(submission.document) } else { true }
    })

    translators_fit = after.translators.all_changes(
      before.translators,
      (name, _, _) => after.holdings_fit(name),
    ) and after.releasing.all_changes(before.releasing, (name, _, _) => after.holdings_fit(name))

    tx.guard_rule("a task's holder handles its pair", documents_fit and translators_fit)

    kept_pairs =
      tx.keeps_rule("a task is given only in a handled pair", new_jobs_are_handled(before, after))
    proved require kept_pairs

    kept_texts = tx.keeps_rule(
      "a version has a text exactly when it's confirmed",
      texts_match_versions(before, after),
    )
    proved require kept_texts

    kept_work = tx.keeps_rule("no work is lost", no_work_is_lost(before, after))
    proved require kept_work

    kept_corrections =
      tx.keeps_rule("the requester's correction stands", corrections_stand(before, after))
    proved require kept_corrections

    today = time.date(tx.now)
    kept_capacity = tx.keeps_rule(
      "a task is counted, within the day's capacity",
      tasks_are_counted(before, after, today),
    )
    proved require kept_capacity

    kept_counts =
      tx.keeps_rule("only a task changes a day's count", counts_follow_tasks(before, after, today))
    proved require kept_counts

    kept_deadlines = tx.keeps_rule(
      "a task is taken over only when it's due",
      deadlines_stand(before, after, tx.now),
    )
    proved require kept_deadlines

    kept_requests = tx.keeps_rule(
      "a document's owner and request never change",
      requests_are_fixed(before, after),
    )
    proved require kept_requests

    kept_others =
      tx.keeps_rule("other documents are left alone", leaves_others_alone(before, after))
    proved require kept_others

    // Those are about one change. These say what's then true of everything that's saved.
    if not tx.skips_proof {
      proved require if holders_handle_their_pairs(before) { holders_handle_their_pairs(after) }
      proved require if has_right_texts(before) { has_right_texts(after) }
    }
  }
}

fn State.holders_fit(self, document: Document) -> Bool {
  document.holds().all(((pair, job)) => {
    @handles(job.translator, pair) or @releasing.has(job.translator)
  })
}

// This reads each document in place, since there may be no memory for copies of them.
fn State.holdings_fit(self, name: Str) -> Bool {
  ids = @submissions.all_with_key(it => it.holder, name).keys()
  ids.all(id => @submissions.read(id, it => @holders_fit(it.document)) == some(true))
}

pub fn State.handles(self, name: Str, pair: Pair) -> Bool {
  @translators.read(name, translator => translator.pairs.has(pair)) == some(true)
}

// These three are for an id that came from the State itself.
pub fn State.document(self, id: DocumentId) -> Document {
  @submissions.get(id)?.document else panic("the document exists")
}

pub fn State.set_document(edit self, id: DocumentId, document: Document) {
  exists = @submissions.update(id, submission => { submission.document = document })
  if not exists { panic("the document exists") }
}

pub fn State.text(self, id: DocumentId, language: Language) -> Content {
  claim @texts.row((id, language))?.text == some(result)

  @texts.get((id, language))?.text else panic("a confirmed version has a text")
}

pub fn State.remove_texts(edit self, id: DocumentId, languages: [Language]) {
  claim identical(self, State { ..old self, texts: @texts })
  claim every other: DocumentId {
    every language: Language {
      @texts.row((other, language))
        == if other == id and languages.has(language) {
          none
        } else {
          (old @texts).row((other, language))
        }
    }
  }

  for language in languages { @texts.remove((id, language)) }
}

pub fn State.plans_size(self) -> Size { @submissions.sum_by(it => it.plan_size, 0) }

pub fn State.network(self) -> Network {
  Network(
    @supplies.all().to_list().map((((from, to), supply)) => (Pair { from, to }, supply.capacity))
  )
}

// Narrows the whole service's network to what one document's plan may use.
pub fn State.without_excluded(self, take network: Network, document: Document) -> Network {
  for name in Set.of(document.exclusions.map((key, _) => copy key.1)) {
    translator = @translators.get(name) else continue
    for pair in translator.pairs {
      if document.excludes(pair.to, name) { network.subtract(pair, translator.daily_capacity) }
    }
  }

  network
}

pub fn State.network_for(self, document: Document) -> Network {
  @without_excluded(@network(), document)
}

fn State.current_counters(self) -> Counters { @counters.get(0) else Counters {} }

pub fn State.new_document_id(edit self) -> DocumentId {
  counters = @current_counters()
  id = counters.submitted + 1
  @counters.put(0, Counters { ..counters, submitted: id })
  id
}

// Returns none when every plan is up to date.
pub fn State.replanning(self) -> Replanning? { @current_counters().replanning }

pub fn State.set_replanning(edit self, pass: Replanning?) {
  @counters.put(0, Counters { ..@current_counters(), replanning: pass })
}
