// The translators who are waiting for a task stand in a line for each of their pairs. A task calls
// just one of them, since looking for it costs about as much as taking it.
//
// One connection at a time waits for a translator, as they'd all be offered the same task.
import tasks
import server/listener
import ./languages { Pair }
import ./protocol { VersionName }
import ./state { DocumentId, database }

const turn_ended = tasks.Notify.new()
const occupied = tasks.Notify.new()

type Ticket = Int

type Call = for_task(VersionName) | to_look

data Waiter { name: Text, pairs: List<Pair>, bell: tasks.Notify, call: Call? = none }

pub type WaitingRoom {
  turns: Map<Text, Ticket> = Map(),
  last_ticket: Ticket = 0,
  waiters: Map<Ticket, Waiter> = Map(),
  lines: Map<Pair, List<Ticket>> = Map(),  // Each is in order of arrival.
  called_for: Set<VersionName> = Set(),    // Someone is on their way to take each of these.
}

pub shared port Room = WaitingRoom {
  begin_turn,
  end_turn,
  is_free,
  is_empty,
  join,
  step_out,
  is_called,
  announce,
  call_everyone,
}

pub fn WaitingRoom.new() -> WaitingRoom { WaitingRoom {} }

// ## Turns

// The turn lasts until it's dropped.
pub unique type Turn { pub readonly name: Text } cleanup Room.end_turn(name)

pub type WaitEnd = turn(Turn) | input | timed_out

pub fn wait_for_turn(
  edit connection: listener.Connection,
  name: Str,
  deadline: MonotonicTime,
) -> WaitEnd {
  connection.flush()  // A client that's slow to read mustn't hold the turn meanwhile.
  loop {
    if Room.begin_turn(name) is some(turn) { return :turn(turn) }

    key = turn_ended.derive_from_text(name)
    connection.mark_idle()
    match connection.wait_for_input_or(
      key,
      deadline - Clock.monotonic(),
      () => Room.is_free(name),
    ) {
      :condition_met => {}
      :input => return :input
      :timed_out => return :timed_out
    }
  }
}

fn WaitingRoom.begin_turn(edit self, name: Str) -> Turn? {
  if @turns.has(name) { return none }
  @last_ticket += 1
  @turns[name] = @last_ticket
  occupied.wake_all()
  Turn { name }
}

fn WaitingRoom.end_turn(edit self, name: Str) {
  @step_out(name)
  @turns.swap_remove(name)
  turn_ended.derive_from_text(name).wake_all()
}

fn WaitingRoom.is_free(self, name: Str) -> Bool { not @turns.has(name) }

fn WaitingRoom.is_empty(self) -> Bool { @turns.is_empty() }

// Returns false if the server is shutting down.
pub fn wait_until_occupied() -> Bool { occupied.wait_until(forever, () => not Room.is_empty()) }

// ## Lines

// This is for a translator whose turn it is, and who isn't in the lines. A call rings the bell.
fn WaitingRoom.join(edit self, name: Str, take pairs: List<Pair>, bell: tasks.Notify) {
  ticket = @turns.get(name) else panic("it's their turn")
  for pair in pairs {
    edit line = @lines.get_or_insert(pair, [])
    line.insert(line.partition_point(it => it < ticket), ticket)
  }

  @waiters[ticket] = Waiter { name, pairs, bell }
}

// They may not have taken the task that they were called for, so it's announced again.
fn WaitingRoom.step_out(edit self, name: Str) {
  ticket = @turns.get(name) else return
  waiter = @waiters.swap_remove(ticket) else return
  for pair in waiter.pairs {
    edit line = @lines.get(pair) else panic("they're in each of their lines")
    _ = line.remove(line.partition_point(it => it < ticket))
    if line.is_empty() { @lines.swap_remove(pair) }
  }

  if waiter.call is some(:for_task(named)) {
    @called_for.swap_remove(named)
    @announce(named.document)
  }
}

// ## Calls

fn WaitingRoom.is_called(self, name: Str) -> Bool {
  @turns.get(name) is some(ticket) and @waiters.get(ticket)?.call is not none
}

// Calls someone for each task that this document has on offer. Whoever has been called already is
// passed over, since they'll look in all their queues before they wait again.
fn WaitingRoom.announce(edit self, id: DocumentId) {
  if @lines.is_empty() { return }
  state = database.state()
  now = Clock.now()
  _ = state.submissions.read(id, submission => {
    for pair in submission.document.tasks_on_offer(now) {
      named = VersionName { document: id, language: pair.to }
      if @called_for.has(named) or state.damaged.has((id, pair.from)) { continue }

      line = @lines.get(pair) else continue
      place = line.find_where(ticket => {
        @waiters[ticket].call is none
          and submission.document.offers(pair.to, @waiters[ticket].name, now)
      }) else continue

      @waiters[line[place]].ring(:for_task(named))
      @called_for.add(named)
    }
  })
}

fn WaitingRoom.call_everyone(edit self) {
  for _, edit waiter in @waiters {
    if waiter.call is none { waiter.ring(:to_look) }
  }
}

fn Waiter.ring(edit self, call: Call) {
  @call = call
  @bell.wake_all()
}
