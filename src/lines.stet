// Reads a request's line. Only the connection's own task can do that, so it mustn't be stopped.
import net
import server/listener
import ./state { max_text_size }
import ./task_memory { longest_escape }

// All of a request apart from its text.
const max_fields_size = 64 << 10

const max_line_size = longest_escape * max_text_size + max_fields_size

// A line is read this much at a time when memory is short.
const step = 32 << 10

// Returns none if it has skipped a line that there's no memory for.
pub fn read(edit connection: listener.Connection) -> List<u8>? {
  var size = step
  while size < max_line_size {
    return connection.read_line(size) catch :too_long {
      // If the stored data leaves room for any line, the listener has long ones take turns at it.
      if fits(max_line_size, :memory_long_lived) { break }

      size += step
      if fits(size, :memory) { continue }
      connection.skip_line()
      return none
    }
  }

  connection.read_line(max_line_size)
}

fn fits(size: Int, in_use: net.Metric) -> Bool {
  task_memory.to_buffer_and_copy(size, spare: :half) <= task_memory.room(in_use)
}
