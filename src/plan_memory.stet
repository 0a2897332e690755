// Stops plans from growing while there's still room to take and return tasks. The store would let
// them reach three quarters of the memory limit, and there a long text can't even be received.
import runtime
import server/config
import server/rules
import ./rejection { Rejection }
import ./state { State, database }

// What the memory allows a change to do.
pub data Allowance {
  // How large the saved plans may become in all, by `State.plans_size`. A change can't read the
  // memory, and others may run before it, so it gets a total and not the room that was left.
  total: Int,

  // This is false if there's too little memory even to work out a plan.
  can_plan: Bool,
}

pub const unlimited = Allowance { total: Int.max_value(), can_plan: true }

// This is negative once the plans are over the allowance.
pub fn Allowance.room(self, state: State) -> Int { @total - state.plans_size() }

// ## Changes that may add to the plans

// Makes a change that can't do without its new plan, and refuses it if that doesn't fit.
pub fn change_if_it_fits<T: Copy + Owned, E: Copy + Owned>(
  make_edit: fn(edit State, Allowance, Moment) -> T fails E | Rejection,
) -> T {
  allowed = allowance()
  database.change(rules.no_caller(), (state, tx) => {
    size_before = state.plans_size()
    answer = make_edit(edit state, allowed, tx.now)
    if state.plans_size() > max(size_before, allowed.total) { fail Rejection.try_later }
    answer
  })
}

// Makes a change that has to work even when the store is full. It may add only a few bytes then, so
// it has to save its plan by `replanning.save_replanned`, which puts off one that doesn't fit.
pub fn change_even_if_full<T: Copy + Owned, E: Copy + Owned>(
  make_edit: fn(edit State, Allowance, Moment) -> T fails E,
) -> T {
  allowed = allowance()
  database.change(rules.no_caller(), (state, tx) => {
    tx.allow_when_full()
    make_edit(edit state, allowed, tx.now)
  })
}

// ## Measuring

pub fn allowance() -> Allowance {
  limit = runtime.read(:memory_limit) else return unlimited
  used = runtime.read(:memory_long_lived) else panic("a runtime that has a limit measures memory")
  state = database.state()
  Allowance {
    total: state.plans_size() + most_in_use(limit) - used,
    can_plan: has_memory_to_plan(state),
  }
}

// Planning copies all the pairs that anyone handles, at about this many bytes each.
const bytes_per_pair = 400

// A copy up to this size is safe even on a full store.
const small_copy = 256 << 10

// If plans were saved under a higher limit, a large copy can use up the store's reserve, or have
// its request stopped.
fn has_memory_to_plan(state: State) -> Bool {
  bytes = bytes_per_pair * state.supplies.size()
  bytes <= small_copy or config.has_memory_for_growth(bytes)
}

// Plans stop growing at three fifths of the limit, less this much. The rest of the three quarters
// is for work on the plans that are already there:
// - Plans grow by up to a fifth as they're carried out.
// - The texts' caches take up to a fifth of the limit, and at most about 64 MB.
// - Receiving the longest line takes about 18 MB.
const kept_for_texts = 48 << 20

// A limit under 96 MB can't spare all that, and keeps a third for its queue.
fn most_in_use(limit: Int) -> Int { max(limit / 5 * 3 - kept_for_texts, limit / 3) }

expect most_in_use(96 << 20) == 32 << 20
expect most_in_use(1_000 << 20) == 552 << 20
