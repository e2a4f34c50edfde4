// pianos --listen HOST:PORT [--data DIR]
//
// Pianos to the Summit, a cooperative moving game for plain line-by-line clients.

import cli
import net
import system
import tasks
import server/listener
import server/saved_state
import ./book
import ./clerk
import ./surveyor
import ./talk
import ./timekeeper
import ./town { Shared }

data Options is cli.Cli {
  listen: net.Address,  // where players connect
  data: cli.File?,      // the folder that holds the delivery book (data by default)
}

// The exit code is 2 for a bad option, 3 if the book is in use, 4 if it's damaged, and 1 for any
// other failure.
fn main() {
  system.private_file_modes()  // so that this machine's other users can't read what it saves
  options = cli.read<Options>("pianos")
  data: Path = options.data?.path() else "data"
  with saved_state.Store = book.database.open_in(data), Shared = town.new() {
    book.database.upkeep().run(() => serve(options.listen))
  }
}

fn serve(address: net.Address) {
  has_listened = listener.serve(
    address.host,
    address.port,
    talk.options,
    port => Console.line("listening on {address.line_with_port(port)}"),
    connection => talk.handle_connection(edit connection),
    talk.send_goodbye,
    background: () => _ = tasks.all(timekeeper.run, clerk.run, surveyor.run),
  )

  // The shutdown stopped the clerk, who may not have caught up.
  is_all_saved = clerk.save_all()
  if not (has_listened and is_all_saved) { tasks.quit(1) }
}
