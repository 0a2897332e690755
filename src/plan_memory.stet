// Stops plans from growing while there's still room to take and return tasks. The store would let
// them reach three quarters of the memory limit, and there a long text can't even be received.
import runtime
import server/config
import ./rejection { Rejection }
import ./state { State, database }

// How large the saved plans may become in all, by `State.plans_size`. A change can't read the
// memory, and others may run before it, so it gets a total and not the room that was left.
pub data Allowance { total: Int, can_plan: Bool = true }

pub fn allowance() -> Allowance {
  limit = runtime.read(:memory_limit) else return Allowance { total: Int.max_value() }
  used = runtime.read(:memory_long_lived) else panic("a runtime that has a limit measures memory")
  state = database.state()
  Allowance {
    total: state.plans_size() + most_in_use(limit) - used,
    can_plan: has_memory_to_plan(state),
  }
}

// Planning copies all the pairs on offer. If plans were saved under a higher limit, a large copy
// can use up the store's reserve, or have its request stopped.
fn has_memory_to_plan(state: State) -> Bool {
  bytes = 400 * state.supplies.size()
  bytes <= 256 << 10 or config.has_memory_for_growth(bytes)
}

// The rest of the three quarters is for work on the plans that are already there:
// - Plans grow by up to a fifth as they're carried out.
// - The texts' caches take up to a fifth of the limit, and at most about 64 MB.
// - Receiving the longest line takes about 18 MB.
// A limit under 96 MB can't spare all that, and keeps a third for its queue.
fn most_in_use(limit: Int) -> Int { max(limit / 5 * 3 - (48 << 20), limit / 3) }

expect most_in_use(96 << 20) == 32 << 20
expect most_in_use(1_000 << 20) == 552 << 20

// This is negative once the plans are over the allowance.
pub fn Allowance.room(self, state: State) -> Int { @total - state.plans_size() }

// This is none if there's too little memory even to work out a plan.
pub fn Allowance.room_to_replan(self, state: State) -> Int? {
  if @can_plan { @room(state) } else { none }
}

// Call this last in a change that may add to the plans, with the size that they had at its start.
pub fn Allowance.check(self, state: State, size_before: Size) {
  if state.plans_size() > max(size_before, @total) { fail Rejection.try_later }
}
