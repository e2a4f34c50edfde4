// Handles one connection: it asks for a name, and then passes on commands and news.
import net
import rate_limit { Bucket, BucketLimit }
import shared_state
import tasks
import server/listener
import ./book
import ./commands
import ./names { Name }
import ./surveyor
import ./timekeeper
import ./town { Shared }

const max_line_size = 400
const max_players = 1000

// A player who sends lines faster than this is slowed down, so that they can't flood their crew.
const pace = BucketLimit { n: 10, per: 1s, burst: 60 }

pub const options: listener.Options = listener.Options {
  max_connections: max_players,
  files_per_connection: 0,
  memory_per_connection: 256 << 10,
  idle_timeout: 30m,
  shutdown_timeout: 4s,
  limits: tasks.Limits { cpu: :per_slice(10s), memory: 16 << 20 },
}

// However the connection ends, even in a panic, this is dropped and its player leaves.
unique type Presence { name: Name } cleanup depart(name)

fn depart(name: Name) {
  claim town.Town.depart(name: name) returned _

  shared_state.change(Shared, (state, tx) => state.depart(edit tx, name))
}

pub fn handle_connection(edit connection: listener.Connection) {
  // **Hanging up.** Whoever signs in departs, whether they quit or their connection fails.
  claim after sign_in returned presence { depart(presence.name) called }

  var allowance = Bucket.full(pace, Clock.monotonic())
  connection.send("PIANOS TO THE SUMMIT\nEveryone on the hill has ordered a piano.\n")
  presence = sign_in(edit connection, edit allowance)
  name = presence.name
  loop {
    outbox = shared_state.change(Shared, (state, _) => state.take_outbox(name))
    connection.send(outbox.text)
    if outbox.is_last { return }

    connection.mark_idle()
    line = next_line(edit connection, edit allowance, name) else continue
    if line.trim().equals_no_case_ascii("quit") { return connection.send("Goodbye.\n") }
    if not line.is_blank() { run_line(name, line) }
  }
}

// A refusal goes through the outbox too, so that a player sees everything in order.
fn run_line(name: Name, line: Str) {
  {
    command = commands.parse(line)
    if command is :hint { surveyor.wait_for_chart(name) }
    now = timekeeper.now()
    saved = book.database.state()
    shared_state.change(Shared, (state, tx) => state.obey(edit tx, name, command, now, saved))
  } catch refusal {
    shared_state.change(Shared, (state, tx) => state.tell(edit tx, name, refusal.why))
  }
}

fn sign_in(edit connection: listener.Connection, edit allowance: Bucket) -> Presence {
  loop {
    connection.send("What's your name?\n")
    connection.mark_idle()
    line = connection.read_line(max_line_size).utf8_lossy()
    keep_pace(edit connection, edit allowance)
    name = names.parse_name(line) else {
      connection.send("{names.name_rule}\n")
      continue
    }

    if shared_state.change(Shared, (state, tx) => state.arrive(edit tx, name)) {
      return Presence { name }
    }

    connection.send("Someone in town is already called {name}.\n")
  }
}

// Returns none if there's news to send first, or if the line was too long.
fn next_line(edit connection: listener.Connection, edit allowance: Bucket, name: Name) -> Text? {
  line = connection.read_line_or(
    max_line_size,
    town.output_key(name),
    () => shared_state.read(Shared, state => state.has_output(name)),
  ) catch :too_long {
    connection.skip_line()
    keep_pace(edit connection, edit allowance)
    connection.send("That line is too long.\n")
    return none
  }

  text = (try line).utf8_lossy()
  keep_pace(edit connection, edit allowance)
  text
}

fn keep_pace(edit connection: listener.Connection, edit allowance: Bucket) {
  while allowance.try_take(pace, Clock.monotonic()) is :wait(delay) {
    connection.flush()
    if tasks.sleep(delay) is not :woke { fail listener.EndReason.draining }
  }
}

// The listener calls this whenever a connection ends, unless handle_connection returned normally.
pub fn send_goodbye(socket: net.Conn, reason: listener.EndReason) {
  match reason {
    :full => _ = Net.write(socket, "The town is full. Try again later.\n")
    :idle => _ = Net.write(socket, "You've been quiet too long. Goodbye.\n")
    :draining => _ = Net.write(socket, "The server is shutting down. Goodbye.\n")
    :too_long | :stopped(_) | :closed | :aborted => {}
  }
}
