// Each pair's queue of tasks, which is kept in the store's indexes, and the search for one
// translator's next task.
import ./document { Document }
import ./indexes { SubmissionIndexes }
import ./languages { Pair }
import ./state { DocumentId, State }

// ## Keys

// A task that's ready is in its pair's queue under this time, and one that's held under its
// deadline.
const at_once = Moment.epoch()

// The oldest overdue task is the first by document among the first by deadline, and no one order
// gives that. So deadlines are also sorted within blocks of documents, of each of these sizes.
const block_sizes = [4_096, 64]

pub data Block { size: Int, number: Int }
pub Block is Ordered

fn block_of(id: DocumentId, size: Int) -> Block { Block { size, number: id / size } }

pub fn add_tasks(edit keys: SubmissionIndexes, id: DocumentId, document: Document) {
  for to, version in document.versions {
    from = version.ancestors.last() else continue
    match version.stage {
      :waiting => if document.is_ready(to) { keys.queue.add((from, to, at_once)) }
      :held(_) => if document.due_at(to) is some(due) {
        keys.queue.add((from, to, due))
        for size in block_sizes { keys.takeovers.add((from, to, block_of(id, size), due)) }
      }
      :confirmed(_) => {}
    }
  }
}

pub fn add_exclusions(edit keys: SubmissionIndexes, id: DocumentId, document: Document) {
  for (to, name), _ in document.exclusions {
    from = document.versions.get(to)?.source() else continue
    if document.is_ready(to) {
      keys.excluded_from_ready.add((from, to, name))
    } else if document.due_at(to) is some(due) {
      for size in block_sizes {
        keys.excluded_from_takeovers.add((from, to, name, block_of(id, size), due))
      }
    }
  }
}

// ## Searching

// Finds the oldest document that offers this translator a task in one of these pairs.
pub fn search(state: State, name: Str, pairs: Set<Pair>, now: Moment) -> DocumentId? {
  var ids = List<DocumentId>()
  for pair in pairs {
    // Most of a translator's queues may be empty, so that takes just one lookup.
    queue = state.submissions.all_by(it => it.queue).under((pair.from, pair.to))
    if queue.limit(1).keys().is_empty() { continue }

    if oldest_ready(state, name, pair) is some(id) { ids.push(id) }
    if oldest_overdue(state, name, pair, now) is some(id) { ids.push(id) }
  }

  ids.min()
}

fn oldest_overdue(state: State, name: Str, pair: Pair, now: Moment) -> DocumentId? {
  queue = state.submissions.all_by(it => it.queue)
  overdue = queue.after((pair.from, pair.to, at_once)).through((pair.from, pair.to, now))
  if overdue.limit(1).keys().is_empty() { return none }

  oldest_in_blocks(state, name, pair, now, block_sizes, 0, Int.max_value() - 1)
}

// Goes through these blocks of the first size, and looks inside those that may have a task for
// them.
fn oldest_in_blocks(
  state: State,
  name: Str,
  pair: Pair,
  now: Moment,
  sizes: [Int],
  first: Int,
  last: Int,
) -> DocumentId? {
  var next = first
  loop {
    (_, _, block, earliest) = try state.submissions
      .all_by(it => it.takeovers)
      .from((pair.from, pair.to, Block { size: sizes[0], number: next }))
      .through((pair.from, pair.to, Block { size: sizes[0], number: last }))
      .limit(1)
      .map(row => row.walk_key())
      .pop()

    next = block.number + 1
    if earliest > now or is_excluded_from_block(state, name, pair, now, block) { continue }

    found = if sizes.get(1) is some(smaller) {
      parts = block.size / smaller

      // allow(may-not-terminate): each call has one size fewer
      oldest_in_blocks(state, name, pair, now, sizes[1..], block.number * parts, next * parts - 1)
    } else {
      oldest_in_block(state, name, pair, now, block)
    }

    if found is not none { return found }
  }
}

// A task that they aren't excluded from may still be their own, or have a damaged source.
fn oldest_in_block(state: State, name: Str, pair: Pair, now: Moment, block: Block) -> DocumentId? {
  in_block = state.submissions.all_by(it => it.takeovers).under((pair.from, pair.to, block))
  var overdue = in_block.through((pair.from, pair.to, block, now)).keys()
  overdue.sort_by_int(id => id)
  copy (try overdue.first_where(id => {
    state.submissions.read(id, it => it.document.offers(pair.to, name, now)) == some(true)
      and not state.damaged.has((id, pair.from))
  }))
}

// Whether this block has overdue tasks, and they're excluded from all of those.
fn is_excluded_from_block(state: State, name: Str, pair: Pair, now: Moment, block: Block) -> Bool {
  Pair { from, to } = pair
  excluded =
    state.submissions.all_by(it => it.excluded_from_takeovers).under((from, to, name, block))
  held = state.submissions.all_by(it => it.takeovers).under((from, to, block))
  count = excluded.through((from, to, name, block, now)).count()
  count > 0 and count == held.through((from, to, block, now)).count()
}

// Returns the oldest document in which this pair is ready for them, from a text that can be read.
fn oldest_ready(state: State, name: Str, pair: Pair) -> DocumentId? {
  var id = try next_ready_for(state, name, pair, after: none)
  while state.damaged.has((id, pair.from)) { id = try next_ready_for(state, name, pair, after: id) }
  id
}

// Returns the next document in which this pair is ready, and that doesn't exclude them from it.
fn next_ready_for(state: State, name: Str, pair: Pair, after: DocumentId?) -> DocumentId? {
  first = try next_ready(state, pair, after)
  excluded =
    state.submissions.all_with_key(it => it.excluded_from_ready, (pair.from, pair.to, name))
  [last_excluded] = excluded.reversed().limit(1).keys() else return first

  // They may have declined thousands of these, so this bisects to find where their run ends.
  var low = first, high = last_excluded + 1
  while low < high {
    middle = low + (high - low) / 2
    if is_excluded_from_range(state, name, pair, first, middle) {
      low = middle + 1
    } else {
      high = middle
    }
  }

  if low == first { first } else { next_ready(state, pair, after: low - 1) }
}

fn next_ready(state: State, pair: Pair, after: DocumentId?) -> DocumentId? {
  ready = state.submissions.all_with_key(it => it.queue, (pair.from, pair.to, at_once))
  ready.after(after).limit(1).keys().pop()
}

// Whether they're excluded from all of this part of the queue. Counting visits no rows.
fn is_excluded_from_range(
  state: State,
  name: Str,
  pair: Pair,
  first: DocumentId,
  last: DocumentId,
) -> Bool {
  ready = state.submissions.all_with_key(it => it.queue, (pair.from, pair.to, at_once))
  excluded =
    state.submissions.all_with_key(it => it.excluded_from_ready, (pair.from, pair.to, name))
  excluded.from(first).through(last).count() == ready.from(first).through(last).count()
}
