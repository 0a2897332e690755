// Has replies that carry a text take turns when memory is short. Otherwise slow readers could use
// it all, and then any request that needed more would be refused.
import server/config
import server/listener
import ./state { Content, max_text_size }
import ./task_memory { longest_escape }

// The longest text, and two copies of its JSON.
const most_for_a_reply = max_text_size + 2 * longest_escape * max_text_size

// Any text fits in this much, so it needn't be measured.
const ample_room = 2 * most_for_a_reply

// Giving out a task reads its text, and copies it into the reply.
const text_copies = 2

// Call this before the text is read, and before any change, since it may end in `try_later`.
// Returns the bytes that the reply may take.
pub fn reserve(edit connection: listener.Connection) -> Int {
  // If the stored data leaves no such room, none will come, and a short text can still be sent.
  if not config.has_memory_for_growth(most_for_a_reply) { return task_memory.room(:memory) }

  connection.flush()
  connection.reserve_memory(most_for_a_reply)
  Int.max_value()
}

// Whether a task with this text can be given out and sent in this many bytes.
pub fn fits(text: Content, room: Int) -> Bool {
  if room >= ample_room { return true }
  text_copies * text.size + task_memory.to_buffer_and_copy(json_size(text), spare: :quarter) <= room
}

fn json_size(text: Content) -> Int {
  text.bytes.sum(byte => match byte {
    0..' ' => longest_escape
    '"' | '\\' => 2
    else => 1
  })
}

expect json_size("a \"b\"\u{1}") == `a \"b\"\u0001`.size
