// The ways to find saved documents, other than by their numbers.
import server/store
import ./languages { Language }
import ./queues { Block }
import ./state { DocumentId, Submission }

pub data SubmissionIndexes {
  owner: store.Index<Text>,  // Its amounts count each requester's targets.
  reference: store.Index<(Text, Text)>,
  has_unstarted_work: store.Index<Bool>,
  holder: store.Index<Text>,    // Its amounts count each translator's tasks.
  plan_size: store.Index<Int>,  // It has one key, whose amounts add up all the plans.

  // The moments at which to tell waiting translators that a task has become overdue.
  announce_at: store.Index<Moment>,

  // queues.stet fills and searches the rest, whose keys begin with a pair. This one has the pair's
  // tasks, by when they're on offer.
  queue: store.Index<(Language, Language, Moment)>,

  // Its held tasks, by their block of documents, and then by when they can be taken over.
  takeovers: store.Index<(Language, Language, Block, Moment)>,

  // The ready tasks, and the takeovers, that the named translator is excluded from.
  excluded_from_ready: store.Index<(Language, Language, Text)>,
  excluded_from_takeovers: store.Index<(Language, Language, Text, Block, Moment)>,
}

pub SubmissionIndexes is store.Indexes<DocumentId, Submission> {
  fn add_keys(edit self, id: DocumentId, submission: Submission) {
    claim every name: Text {
      @owner.has(name) == ((old @owner).has(name) or name == submission.owner)
    }

    claim every key: (Text, Text) {
      @reference.has(key)
        == ((old @reference).has(key) or key == (submission.owner, submission.reference))
    }

    claim every name: Text {
      @holder.has(name) == ((old @holder).has(name) or submission.document.is_held_by(name))
    }

    document = submission.document
    @owner.add_amount(submission.owner, document.targets.size)
    @reference.add_unique((submission.owner, submission.reference))
    @has_unstarted_work.add(document.has_unstarted_work())
    @plan_size.add_amount(0, document.plan_size())
    queues.add_tasks(edit self, id, document)
    queues.add_exclusions(edit self, id, document)

    holds = document.holds()
    for done, (pair, job) in holds {
      invariant every name: Text {
        @holder.has(name)
          == ((old @holder).has(name) or holds[..done].any(hold => hold.1.translator == name))
      }

      @holder.add_amount(job.translator, 1)
      if document.due_at(pair.to) is some(due) { @announce_at.add(due) }
    }
  }
}
