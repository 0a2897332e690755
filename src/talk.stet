// Handles one connection: it signs the client in, and then answers each line.
import net
import server/listener
import server/slots
import ./callers { Accounts, Caller }
import ./commands
import ./lines
import ./protocol { Reply }
import ./rejection { Rejection }
import ./submissions { TargetQuota }

const max_sign_in_size = 1_024

// All callers share the server's connections.
const connections_per_caller = slots.Limit { name: "connections", max_per_key: 100 }

pub const options: listener.Options = listener.Options {
  idle_timeout: 10m,
  read_timeout: 30s,
  request_read_timeout: 2m,
  shutdown_timeout: 10s,
  files_per_connection: 0,
}

pub fn handle_connection(
  edit connection: listener.Connection,
  accounts: Accounts,
  quota: TargetQuota,
) {
  connection.mark_idle()  // A shutdown doesn't wait for a connection that is between requests.
  first_line = connection.read_line(max_sign_in_size)

  // The client may be guessing tokens or speaking another protocol, so it gets only one try.
  caller = sign_in(connection.socket, first_line, accounts) catch reason {
    return connection.send(Reply.rejected(reason).line())
  }

  key = "{caller.role.name} {caller.name}"
  answered =
    slots.try_run(connections_per_caller, key, () => answer(edit connection, caller, quota))
  if answered is none {
    connection.send(Reply.rejected(:too_many_connections).line())
  }
}

fn answer(edit connection: listener.Connection, caller: Caller, quota: TargetQuota) {
  connection.send(Reply.welcome(caller).line())
  loop {
    connection.mark_idle()
    line = lines.read(edit connection) else {
      connection.send(Reply.rejected(:try_later).line())
      continue
    }

    connection.send(commands.respond(edit connection, caller, line, quota))
  }
}

fn sign_in(socket: net.Conn, line: [u8], accounts: Accounts) -> Caller {
  request = protocol.parse(line) catch _ { fail Rejection.not_signed_in }
  :sign_in(credentials) = request else fail Rejection.not_signed_in
  accounts.sign_in(socket, credentials.role, credentials.token)
}

// The listener calls this whenever a connection ends, unless handle_connection returned normally.
pub fn send_goodbye(socket: net.Conn, reason: listener.EndReason) {
  match reason {
    :full => _ = Net.write(socket, Reply.rejected(:try_later).line())
    :too_long => _ = Net.write(socket, Reply.rejected(:too_long).line())

    // The connection's own task was stopped, at any point. Half a reply and this aren't valid JSON.
    :stopped(:memory | :panic | :cpu) =>
      _ = Net.write(socket, Reply.rejected(:outcome_unknown).line())
    :draining | :idle | :stopped(:canceled | :shutdown) | :closed | :aborted => {}
  }
}
