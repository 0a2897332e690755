// Has replies that carry a text take turns when memory is short. Otherwise slow readers could use
// it all, and then any request that needed more would lose its connection.
import server/config
import server/listener
import ./containment { room_for_a_task }
import ./state { Content, max_text_size }

// The text and two copies of its JSON, which may write one byte as six.
const most_for_a_reply = 13 * max_text_size

// Call this before the text is read, and before any change, since it may end in `try_later`.
// Returns the bytes that the reply may take.
pub fn reserve(edit connection: listener.Connection) -> Int {
  // If the stored data leaves no such room, none will come, and a short text can still be sent.
  if not config.has_memory_for_growth(most_for_a_reply) { return room_for_a_task(:memory) }

  connection.flush()
  connection.reserve_memory(most_for_a_reply)
  Int.max_value()
}

// Whether there's room for two copies of this text, and two of its JSON with some to spare.
pub fn fits(text: Content, room: Int) -> Bool {
  if room >= 2 * most_for_a_reply { return true }
  json_size =
    text.bytes.sum(byte => if byte < ' ' { 6 } else if byte is '"' | '\\' { 2 } else { 1 })
  2 * text.size + json_size / 4 * 9 <= room
}
