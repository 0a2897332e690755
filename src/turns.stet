// Lets one connection at a time wait for a translator's next task. They'd all be offered the same
// one, and watching for it costs several times as much as looking.
import tasks
import server/listener

const turn_ended = tasks.Notify.new()

// The translators who have a connection whose turn it is.
type Watchers { names: Set<Text> = Set() }

shared port Turns = Watchers { begin, end, is_free }
default Turns = Watchers {}

pub unique type Turn { pub readonly name: Text } cleanup Turns.end(name)

fn Watchers.begin(edit self, name: Str) -> Turn? {
  if @names.add(name) { Turn { name } } else { none }
}

fn Watchers.end(edit self, name: Str) {
  @names.swap_remove(name)
  turn_ended.derive_from_text(name).wake_all()
}

fn Watchers.is_free(self, name: Str) -> Bool { not @names.has(name) }

// The turn lasts until it's dropped.
pub type WaitEnd = turn(Turn) | input | timed_out

pub fn wait_for_turn(
  edit connection: listener.Connection,
  name: Str,
  deadline: MonotonicTime,
) -> WaitEnd {
  connection.flush()  // A client that's slow to read mustn't hold the turn meanwhile.
  loop {
    if Turns.begin(name) is some(turn) { return :turn(turn) }

    key = turn_ended.derive_from_text(name)
    connection.mark_idle()
    match connection.wait_for_input_or(
      key,
      deadline - Clock.monotonic(),
      () => Turns.is_free(name),
    ) {
      :condition_met => {}
      :input => return :input
      :timed_out => return :timed_out
    }
  }
}
