// Handles one connection: it asks for a name, and then passes on commands and news.
import net
import rate_limit { Bucket, BucketLimit }
import shared_state
import tasks
import server/listener { Connection, EndReason }
import ./book
import ./commands
import ./crew { Refusal }
import ./names { Name }
import ./orders { Order }
import ./timekeeper
import ./town { Shared }

const max_line_size = 400
const max_players = 1000

// A player who sends lines faster than this is slowed down, so that they can't flood their crew.
const pace = BucketLimit { n: 10, per: 1s, burst: 60 }

// A chart takes a few milliseconds, so this only runs out if the surveyor has failed.
const chart_patience = 30s

pub const options: listener.Options = listener.Options {
  max_connections: max_players,
  files_per_connection: 0,
  memory_per_connection: 256 << 10,
  idle_timeout: 30m,
  shutdown_timeout: 4s,
  limits: tasks.Limits { cpu: :per_slice(10s), memory: 16 << 20 },
}

// A player who has signed in. However the connection ends, even in a panic, this is dropped and
// they leave.
unique type Session { name: Name, allowance: Bucket } cleanup depart(name)

fn depart(name: Name) {
  claim town.Town.depart(name: name) returned _

  shared_state.change(Shared, (state, tx) => state.depart(edit tx, name))
}

// The player's outbox overflowed, and they've been sent the last of it.
type FellBehind {}

pub fn handle_connection(edit connection: Connection) {
  // **Hanging up.** Whoever signs in departs, whether they quit or their connection fails.
  claim after sign_in returned session { depart(session.name) called }

  converse(edit connection) catch FellBehind(_) {}
}

// Returns when the player quits.
fn converse(edit connection: Connection) {
  connection.send("PIANOS TO THE SUMMIT\nEveryone on the hill has ordered a piano.\n")
  var session = sign_in(edit connection)
  loop {
    session.send_news(edit connection)
    connection.mark_idle()
    match session.wait_for_input(edit connection) {
      :line(line) => {
        session.keep_pace(edit connection)
        if line.trim().equals_no_case_ascii("quit") { return connection.send("Goodbye.\n") }
        if not line.is_blank() { session.run_line(edit connection, line) }
      }
      :long_line => {
        session.skip_line(edit connection)
        session.keep_pace(edit connection)
        connection.send("That line is too long.\n")
      }
      :news => {}
    }
  }
}

fn sign_in(edit connection: Connection) -> Session {
  var allowance = Bucket.full(pace, Clock.monotonic())
  loop {
    connection.send("What's your name?\n")
    connection.mark_idle()
    line = connection.read_line(max_line_size).utf8_lossy()
    keep_pace_at_sign_in(edit connection, edit allowance)
    name = names.parse_name(line) else {
      connection.send("{names.name_rule}\n")
      continue
    }

    if shared_state.change(Shared, (state, tx) => state.arrive(edit tx, name)) {
      return Session { name, allowance }
    }

    connection.send("Someone in town is already called {name}.\n")
  }
}

// Nobody has news until they've signed in, so this only has to sleep.
fn keep_pace_at_sign_in(edit connection: Connection, edit allowance: Bucket) {
  while allowance.try_take(pace, Clock.monotonic()) is :wait(delay) {
    connection.flush()
    if tasks.sleep(delay) is not :woke { fail EndReason.draining }
  }
}

// A refusal goes through the outbox too, so that a player sees everything in order.
fn Session.run_line(self, edit connection: Connection, line: Str) {
  {
    command = commands.parse(line)
    if command is :hint { @wait_for_chart(edit connection) }
    now = timekeeper.now()
    saved = book.database.state()
    shared_state.change(Shared, (state, tx) => state.obey(edit tx, @name, command, now, saved))
  } catch Refusal(refusal) {
    shared_state.change(Shared, (state, tx) => state.tell(edit tx, @name, refusal.why))
  }
}

// ## Waiting
// A player's outbox fills up unless it's emptied. So each wait also ends when there's news, and is
// in a loop that sends it.

fn Session.has_news(self) -> Bool { shared_state.read(Shared, state => state.has_news(@name)) }

fn Session.send_news(self, edit connection: Connection) {
  outbox = shared_state.change(Shared, (state, _) => state.take_outbox(@name))
  connection.send(outbox.text)
  if outbox.is_last { fail FellBehind {} }
}

// Whichever came first. A long line is one that's over the limit, and has yet to be skipped.
type Input = line(Text) | long_line | news

fn Session.wait_for_input(self, edit connection: Connection) -> Input {
  key = town.news_or_chart_key(@name)
  line = connection.read_line_or(max_line_size, key, () => @has_news()) catch :too_long {
    return :long_line
  }

  if line is some(bytes) { :line(bytes.utf8_lossy()) } else { :news }
}

// The connection's own `skip_line` would hold up the news until the line ended.
fn Session.skip_line(self, edit connection: Connection) {
  loop {
    @send_news(edit connection)
    connection.skip(connection.buffered().find_or_end('\n'))
    if @wait_for_input(edit connection) is :line(_) { return }
  }
}

fn Session.keep_pace(edit self, edit connection: Connection) {
  while @allowance.try_take(pace, Clock.monotonic()) is :wait(delay) {
    deadline = Clock.monotonic() + delay
    @send_news(edit connection)
    connection.flush()
    _ = town.news_or_chart_key(@name).wait_until(deadline - Clock.monotonic(), () => @has_news())
    if tasks.is_canceled() { fail EndReason.draining }
  }
}

fn is_charted(order: Order) -> Bool { shared_state.read(Shared, state => state.has_chart(order)) }

// Returns once the street that this player's crew is on has been charted. A crewmate may start
// another order during a wait, so it's looked at again after each chart.
fn Session.wait_for_chart(self, edit connection: Connection) {
  while shared_state.change(Shared, (state, tx) => state.ask_for_chart(edit tx, @name))
      is some(order) {
    deadline = Clock.monotonic() + chart_patience
    while not is_charted(order) {
      if Clock.monotonic() >= deadline or tasks.is_canceled() {
        fail Refusal { why: "The foreman can't be found just now." }
      }

      @send_news(edit connection)
      connection.flush()
      _ = town.news_or_chart_key(@name)
        .wait_until(deadline - Clock.monotonic(), () => is_charted(order) or @has_news())
    }
  }
}

// ## Goodbyes

// The listener calls this whenever a connection ends, unless handle_connection returned normally.
pub fn send_goodbye(socket: net.Conn, reason: EndReason) {
  match reason {
    :full => _ = Net.write(socket, "The town is full. Try again later.\n")
    :idle => _ = Net.write(socket, "You've been quiet too long. Goodbye.\n")
    :draining => _ = Net.write(socket, "The server is shutting down. Goodbye.\n")
    :too_long | :stopped(_) | :closed | :aborted => {}
  }
}
