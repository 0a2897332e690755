// How much memory one of the runtime's tasks may use, and how much a line of JSON needs.
import net
import runtime
import serving

// The bytes that one task may hold before it's stopped, going by this measure of what's in use.
pub fn room(in_use: net.Metric) -> Int {
  limit = runtime.read(:memory_limit) else return Int.max_value()
  used = runtime.read(in_use) else return Int.max_value()  // A simulation stops no task.
  serving.may_hold(used + (runtime.read(:code_memory) else 0), limit)
}

// JSON writes a control character in this many bytes, as in \u0001.
pub const longest_escape = 6

// How much larger than its contents a buffer may be, as one part in so many.
pub table Spare | parts: Int {
  half          | 2
  quarter       | 4
}

// The memory that it takes to gather this many bytes in a buffer, and then copy them.
pub fn to_buffer_and_copy(size: Int, spare: Spare) -> Int {
  buffer_parts = spare.parts + 1
  size / spare.parts * (buffer_parts + spare.parts)
}

test to_buffer_and_copy {
  1_000, :half    => 2_500
  1_000, :quarter => 2_250
}
