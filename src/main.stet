// relay --listen HOST:PORT [--data DIR]
//
// A work queue that routes documents through intermediate languages. The variables TRANSLATORS and
// REQUESTERS list who may sign in, as name:token pairs, and TARGET_QUOTA limits the targets of each
// requester's documents. README.md describes the protocol.

import cli
import net
import settings
import system
import tasks
import server/listener
import server/saved_state
import server/saved_state_disk
import ./background
import ./callers { Accounts }
import ./privacy
import ./state { database }
import ./submissions { TargetQuota, default_target_quota }
import ./talk
import ./waiting_room { Room, WaitingRoom }

data Options is cli.Cli {
  listen: net.Address,  // where clients connect
  data: cli.File?,      // the folder that holds the queue (data by default)
}

fn target_quota() -> TargetQuota {
  // `settings` would take an empty value as unset.
  if Env.get("TARGET_QUOTA") == some("") { fail settings.invalid("TARGET_QUOTA", "it's empty") }
  settings.int("TARGET_QUOTA", min: 1) else default_target_quota
}

fn serve(address: net.Address, accounts: Accounts, quota: TargetQuota) {
  // So nobody sees a departure that a crash left half done. If this fails, it's tried again later.
  background.release_all() catch _ {}

  has_listened = listener.serve(
    address.host,
    address.port,
    talk.options,
    port => Console.line("listening on {address.line_with_port(port)}"),
    connection => talk.handle_connection(edit connection, accounts, quota),
    talk.send_goodbye,
    background: () => background.run(accounts),
  )
  if not has_listened { tasks.quit(1) }
}

// The exit code is 2 for a bad setting, 3 if the data is in use, 4 if it's damaged, and 1 for any
// other failure.
fn main() {
  system.private_file_modes()  // so that this machine's other users can't read what it saves
  options = cli.read<Options>("relay")
  accounts = Accounts.from_env()
  quota = target_quota()
  data: Path = options.data?.path() else "data"
  with saved_state.Store = saved_state_disk.open_in(database, data) {
    with Room = WaitingRoom() {
      database.upkeep().run(() => serve(options.listen, accounts, quota))
    }
  }
}
