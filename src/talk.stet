// Handles one connection: it asks for a name, and then passes on commands and news.
import net
import rate_limit { Bucket, BucketLimit }
import shared_state
import tasks
import server/listener
import ./book
import ./commands
import ./crew { Refusal }
import ./names { Name }
import ./timekeeper
import ./town { Shared }

const max_line_size = 400
const max_players = 1000

// A player who sends lines faster than this is slowed down, so that they can't flood their crew.
const pace = BucketLimit { n: 10, per: 1s, burst: 60 }

// A chart takes a few milliseconds, so this only runs out if the surveyor has failed.
const chart_patience = 30s

pub const options: listener.Options = listener.Options {
  max_connections: max_players,
  files_per_connection: 0,
  memory_per_connection: 256 << 10,
  idle_timeout: 30m,
  shutdown_timeout: 4s,
  limits: tasks.Limits { cpu: :per_slice(10s), memory: 16 << 20 },
}

// However the connection ends, even in a panic, this is dropped and its player leaves.
unique type Presence { name: Name } cleanup depart(name)

fn depart(name: Name) {
  claim town.Town.depart(name: name) returned _

  shared_state.change(Shared, (state, tx) => state.depart(edit tx, name))
}

// The player's outbox overflowed, and they've been sent the last of it.
type FellBehind {}

pub fn handle_connection(edit connection: listener.Connection) {
  // **Hanging up.** Whoever signs in departs, whether they quit or their connection fails.
  claim after sign_in returned presence { depart(presence.name) called }

  converse(edit connection) catch FellBehind(_) {}
}

// Returns when the player quits.
fn converse(edit connection: listener.Connection) {
  var allowance = Bucket.full(pace, Clock.monotonic())
  connection.send("PIANOS TO THE SUMMIT\nEveryone on the hill has ordered a piano.\n")
  presence = sign_in(edit connection, edit allowance)
  name = presence.name
  loop {
    send_news(edit connection, name)
    connection.mark_idle()
    line = next_line(edit connection, edit allowance, name) else continue
    if line.trim().equals_no_case_ascii("quit") { return connection.send("Goodbye.\n") }
    if not line.is_blank() { run_line(edit connection, name, line) }
  }
}

// A refusal goes through the outbox too, so that a player sees everything in order.
fn run_line(edit connection: listener.Connection, name: Name, line: Str) {
  {
    command = commands.parse(line)
    if command is :hint { wait_for_chart(edit connection, name) }
    now = timekeeper.now()
    saved = book.database.state()
    shared_state.change(Shared, (state, tx) => state.obey(edit tx, name, command, now, saved))
  } catch Refusal(refusal) {
    shared_state.change(Shared, (state, tx) => state.tell(edit tx, name, refusal.why))
  }
}

fn sign_in(edit connection: listener.Connection, edit allowance: Bucket) -> Presence {
  loop {
    connection.send("What's your name?\n")
    connection.mark_idle()
    line = connection.read_line(max_line_size).utf8_lossy()
    keep_pace(edit connection, edit allowance, none)
    name = names.parse_name(line) else {
      connection.send("{names.name_rule}\n")
      continue
    }

    if shared_state.change(Shared, (state, tx) => state.arrive(edit tx, name)) {
      return Presence { name }
    }

    connection.send("Someone in town is already called {name}.\n")
  }
}

// Returns none if there's news to send first, or if the line was too long.
fn next_line(edit connection: listener.Connection, edit allowance: Bucket, name: Name) -> Text? {
  line = read_line_or_news(edit connection, name) catch :too_long {
    skip_line(edit connection, name)
    keep_pace(edit connection, edit allowance, name)
    connection.send("That line is too long.\n")
    return none
  }

  text = (try line).utf8_lossy()
  keep_pace(edit connection, edit allowance, name)
  text
}

// ## Waiting
// A player's outbox fills up unless it's emptied, so their news is sent during every wait.

fn has_news(name: Name) -> Bool { shared_state.read(Shared, state => state.has_output(name)) }

fn send_news(edit connection: listener.Connection, name: Name) {
  outbox = shared_state.change(Shared, (state, _) => state.take_outbox(name))
  connection.send(outbox.text)
  if outbox.is_last { fail FellBehind {} }
}

fn read_line_or_news(edit connection: listener.Connection, name: Name) -> List<u8>? {
  connection.read_line_or(max_line_size, town.output_key(name), () => has_news(name))
}

// The connection's own `skip_line` would hold up the news until the line ended.
fn skip_line(edit connection: listener.Connection, name: Name) {
  loop {
    send_news(edit connection, name)
    connection.skip(connection.buffered().find_or_end('\n'))
    end = read_line_or_news(edit connection, name) catch :too_long { continue }
    if end is not none { return }
  }
}

// Returns false if the time runs out first, or the task is canceled. Whatever makes `is_ready` true
// has to wake the player's `output_key`.
fn send_news_until(
  edit connection: listener.Connection,
  name: Name,
  limit: Duration,
  is_ready: nonblocking fn() -> Bool,
) -> Bool {
  deadline = Clock.monotonic() + limit
  while not is_ready() {
    if Clock.monotonic() >= deadline or tasks.is_canceled() { return false }
    send_news(edit connection, name)
    connection.flush()
    _ = town.output_key(name)
      .wait_until(deadline - Clock.monotonic(), () => is_ready() or has_news(name))
  }

  true
}

// Returns once the street that this player's crew is on has been charted. A crewmate may start
// another order during a wait, so it's looked at again after each.
fn wait_for_chart(edit connection: listener.Connection, name: Name) {
  while shared_state.change(Shared, (state, tx) => state.ask_for_chart(edit tx, name))
      is some(order) {
    is_charted = send_news_until(
      edit connection,
      name,
      chart_patience,
      () => shared_state.read(Shared, state => state.has_chart(order)),
    )
    if not is_charted { fail Refusal { why: "The foreman can't be found just now." } }
  }
}

// There's no name, and so no news, until they've signed in.
fn keep_pace(edit connection: listener.Connection, edit allowance: Bucket, signed_in: Name?) {
  while allowance.try_take(pace, Clock.monotonic()) is :wait(delay) {
    if signed_in is some(name) {
      _ = send_news_until(edit connection, name, delay, () => false)
    } else {
      connection.flush()
      _ = tasks.sleep(delay)
    }

    if tasks.is_canceled() { fail listener.EndReason.draining }
  }
}

// ## Goodbyes

// The listener calls this whenever a connection ends, unless handle_connection returned normally.
pub fn send_goodbye(socket: net.Conn, reason: listener.EndReason) {
  match reason {
    :full => _ = Net.write(socket, "The town is full. Try again later.\n")
    :idle => _ = Net.write(socket, "You've been quiet too long. Goodbye.\n")
    :draining => _ = Net.write(socket, "The server is shutting down. Goodbye.\n")
    :too_long | :stopped(_) | :closed | :aborted => {}
  }
}
