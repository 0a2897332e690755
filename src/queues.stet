// Searches a pair's queue for one translator, by way of the store's indexes.
import ./languages { Pair }
import ./state { DocumentId, State }

// Returns the oldest document in which this pair is ready, and that doesn't exclude them from it.
pub fn oldest_ready(state: State, name: Str, pair: Pair) -> DocumentId? {
  first = try next_ready(state, pair, after: none)
  barred = state.submissions.all_with_key(it => it.barred, (pair.from, pair.to, name))
  [last_barred] = barred.reversed().limit(1).keys() else return first

  // They may have declined thousands of these, so this bisects to find where their run ends.
  var low = first, high = last_barred + 1
  while low < high {
    middle = low + (high - low) / 2
    if is_barred_through(state, name, pair, middle) { low = middle + 1 } else { high = middle }
  }

  if low == first { first } else { next_ready(state, pair, after: low - 1) }
}

fn next_ready(state: State, pair: Pair, after: DocumentId?) -> DocumentId? {
  ready = state.submissions.all_with_key(it => it.ready, (pair.from, pair.to))
  ready.after(after).limit(1).keys().pop()
}

// Whether they're excluded from all of the queue up to this document. Counting visits no rows.
fn is_barred_through(state: State, name: Str, pair: Pair, last: DocumentId) -> Bool {
  ready = state.submissions.all_with_key(it => it.ready, (pair.from, pair.to))
  barred = state.submissions.all_with_key(it => it.barred, (pair.from, pair.to, name))
  barred.through(last).count() == ready.through(last).count()
}
