// Handles one connection: it signs the client in, and then answers each line.
import json
import net
import server/listener
import server/slots
import ./callers { Accounts, Caller }
import ./commands
import ./protocol { Reply }
import ./rejection { Rejection }
import ./state { max_text_size }
import ./submissions { TargetQuota }

const max_sign_in_size = 1_024

// JSON may write one byte of a text as six.
const max_line_size = 6 * max_text_size + (64 << 10)

// All callers share the server's connections.
const connections_per_caller = slots.Limit { name: "connections", max_per_key: 100 }

pub const options: listener.Options = listener.Options {
  idle_timeout: 10m,
  read_timeout: 30s,
  request_read_timeout: 2m,
  shutdown_timeout: 10s,
  files_per_connection: 0,
}

pub fn handle_connection(
  edit connection: listener.Connection,
  accounts: Accounts,
  quota: TargetQuota,
) {
  connection.mark_idle()  // A shutdown doesn't wait for a connection that is between requests.
  first_line = connection.read_line(max_sign_in_size)

  // The client may be guessing tokens or speaking another protocol, so it gets only one try.
  caller = sign_in(connection.socket, first_line, accounts) catch reason {
    return connection.send(Reply.rejected(reason).line())
  }

  key = "{caller.role.name} {caller.name}"
  answered =
    slots.try_run(connections_per_caller, key, () => answer(edit connection, caller, quota))
  if answered is none {
    connection.send(Reply.rejected(:too_many_connections).line())
  }
}

fn answer(edit connection: listener.Connection, caller: Caller, quota: TargetQuota) {
  connection.send(Reply.welcome(caller).line())
  loop {
    connection.mark_idle()
    request = protocol.parse(connection.read_line(max_line_size)) catch json.Error(problem) {
      connection.send(Reply.malformed(problem).line())
      continue
    }

    reply = commands.respond(edit connection, caller, request, quota)
    connection.send(reply.line())
  }
}

fn sign_in(socket: net.Conn, line: [u8], accounts: Accounts) -> Caller {
  request = protocol.parse(line) catch _ { fail Rejection.not_signed_in }
  :sign_in(credentials) = request else fail Rejection.not_signed_in
  accounts.sign_in(socket, credentials.role, credentials.token)
}

// The listener calls this whenever a connection ends, unless handle_connection returned normally.
pub fn send_goodbye(socket: net.Conn, reason: listener.EndReason) {
  match reason {
    :full => _ = Net.write(socket, Reply.rejected(:try_later).line())
    :too_long => _ = Net.write(socket, Reply.rejected(:too_long).line())
    :draining | :idle | :stopped(_) | :closed | :aborted => {}
  }
}
