// Has replies that carry a text take turns when memory is short. Otherwise slow readers could use
// it all, and then any request that needed more would lose its connection.
import server/config
import server/listener
import ./state { max_text_size }

// The text and two copies of its JSON, which may write one byte as six.
const most_for_a_reply = 13 * max_text_size

// Call this before the text is read, and before any change, since it may end in `try_later`.
pub fn reserve(edit connection: listener.Connection) {
  // If the stored data leaves no such room, none will come, and a short text can still be sent.
  if not config.has_memory_for_growth(most_for_a_reply) { return }

  connection.flush()
  connection.reserve_memory(most_for_a_reply)
}
