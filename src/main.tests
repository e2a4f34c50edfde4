// These tests run the real main on a simulated network and clock, as do those in talk.tests and
// play/ that use these helpers.
import tasks
import server/scenarios { checkpoint, send_sigterm, write_bytes, write_bytes_until }

with scenarios

// ## Helpers that run a server

pub fn with_server(scenario: fn()) {
  scenarios.run(main, settings: ["--listen", "127.0.0.1:8090"], scenario)
}

// Charting takes no time in a scene, so this server's surveyor starts late instead.
pub fn with_late_surveyor(delay: Duration, scenario: fn()) {
  scenarios.run(() => serve_with_late_surveyor(delay), scenario)
}

fn serve_with_late_surveyor(delay: Duration) -> u8 {
  with saved_state.Store = book.database.open_in("data"), Shared = town.new() {
    _ = listener.serve(
      "127.0.0.1",
      scenarios.port,
      talk.options,
      _ => {},
      connection => talk.handle_connection(edit connection),
      talk.send_goodbye,
      background: () => if tasks.sleep(delay) is :woke { surveyor.run() },
    )
  }

  0
}

// ## Helpers that talk to it

// Sends a line on the named connection, which stays open, and returns all that has arrived.
pub fn send(connection: Str, line: Str) -> Text {
  write_bytes(connection, "{line}\n", 200ms).bytes().utf8_lossy()
}

pub fn receive(connection: Str) -> Text { write_bytes(connection, "", 200ms).bytes().utf8_lossy() }

// Waits up to a minute for something to arrive.
pub fn next_news(connection: Str) -> Text { write_bytes(connection, "", 1m).bytes().utf8_lossy() }

// Sends these bytes, and reads all that arrives in that time.
pub fn send_and_read_on(connection: Str, bytes: Str, time: Duration) -> Text {
  write_bytes_until(connection, bytes, time, _ => false).bytes().utf8_lossy()
}

// Signs in and joins a crew.
pub fn enter(name: Str, crew: Str = "movers") {
  expect send(name, "{name}\njoin {crew}").contains("{name} joins the crew.")
}

// Ann has the front of the baker's upright, and Bo has the back.
pub fn enter_pair() {
  enter("ann")
  enter("bo")
  _ = send("ann", "hold 1")
  _ = send("bo", "hold 3")
  _ = receive("ann")
}

// Sends Ann's call and then Bo's, and returns what Bo is told.
pub fn both(ann: Str, bo: Str) -> Text {
  _ = send("ann", ann)
  send("bo", bo)
}

// ## Shutting down

test "a shutdown doesn't wait for an idle player" {
  with_server(() => {
    _ = send("ann", "ann")
    since = checkpoint()
    send_sigterm()
    expect since.exit_codes() == [0]
    expect checkpoint().at - since.at < 1000
  })
}
