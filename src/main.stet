// pianos --listen HOST:PORT
//
// Pianos to the Summit, a cooperative moving game for plain line-by-line clients.

import cli
import net
import system
import tasks
import server/listener
import ./talk
import ./timekeeper
import ./town { Shared }

data Options is cli.Cli {
  listen: net.Address,  // where players connect
}

// The exit code is 2 for a bad option, and 1 for any other failure.
fn main() {
  system.private_file_modes()  // so that this machine's other users can't read what it saves
  options = cli.read<Options>("pianos")
  with Shared = town.new() { serve(options.listen) }
}

fn serve(address: net.Address) {
  has_listened = listener.serve(
    address.host,
    address.port,
    talk.options,
    port => Console.line("listening on {address.line_with_port(port)}"),
    connection => talk.handle_connection(edit connection),
    talk.send_goodbye,
    background: timekeeper.run,
  )
  if not has_listened { tasks.quit(1) }
}
