// The stored data, and the rules that every change to it has to follow.
import server/saved_state
import server/store
import ./document { Document }
import ./languages { Language, Pair }
import ./planner { Network }
import ./translator { Translator }

pub const max_text_size = 1 << 20

pub type Content = Text where 1 <= it.size <= max_text_size, "must be 1 byte to 1 MiB"

// Documents are numbered in the order that they arrive, and a number is never used again.
pub type DocumentId = Int where it >= 1

// A requester's own name for a document. No two of theirs share one, so it's safe to submit again
// after a lost reply.
pub type Reference = Text where 1 <= it.size <= 200, "must be 1 to 200 bytes"

pub data Submission { owner: Text, reference: Reference, document: Document }

pub data SubmissionIndexes { owner: store.Index<Text>, reference: store.Index<(Text, Text)> }

pub SubmissionIndexes is store.Indexes<DocumentId, Submission> {
  fn add_keys(edit self, _id: DocumentId, submission: Submission) {
    @owner.add(submission.owner)
    @reference.add_unique((submission.owner, submission.reference))
  }
}

pub data SavedText { text: Content }

// The daily capacities of all who handle a pair, added up. A pair with none has no row.
pub data Supply { capacity: Int }

pub type State {
  pub translators: store.Table<Text, Translator> = store.Table(),
  pub supplies: store.Table<(Language, Language), Supply> = store.Table(),
  pub submissions: store.Table<DocumentId, Submission, store.InMemory, SubmissionIndexes> =
    store.Table(),
  pub submission_count: Size = 0,

  // The text of each confirmed version.
  pub texts: store.Table<(DocumentId, Language), SavedText, store.OnDisk> = store.Table(),
}

pub State is store.Tables

pub const database = saved_state.Database<State>.new()

pub State is saved_state.Stored {
  // This runs after every change, and nothing is saved if a rule is broken.
  fn rules(_before: State, _after: State, edit _tx: saved_state.Tx) {}
}

pub fn State.network(self) -> Network {
  Network(
    @supplies.all().to_list().map((((from, to), supply)) => (Pair { from, to }, supply.capacity))
  )
}
