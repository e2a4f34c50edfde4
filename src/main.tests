// These tests run the real main on a simulated network and clock.
import tasks
import server/scenarios {
  checkpoint, close, power_loss, send_sigterm, set_disk_fault, start, wait, write_bytes,
  write_bytes_until,
}
import ./play/helpers { deliver_with_a_porter, records }

with scenarios

// ## Helpers that run a server

pub fn with_server(scenario: fn()) {
  scenarios.run(main, settings: ["--listen", "127.0.0.1:8090"], scenario)
}

// Charting takes no time in a scene, so this server's surveyor starts late instead.
pub fn with_late_surveyor(delay: Duration, scenario: fn()) {
  scenarios.run(() => serve_with_late_surveyor(delay), scenario)
}

fn serve_with_late_surveyor(delay: Duration) -> u8 {
  with saved_state.Store = book.database.open_in("data"), Shared = town.new() {
    _ = listener.serve(
      "127.0.0.1",
      scenarios.port,
      talk.options,
      _ => {},
      connection => talk.handle_connection(edit connection),
      talk.send_goodbye,
      background: () => if tasks.sleep(delay) is :woke { surveyor.run() },
    )
  }

  0
}

// ## Helpers that talk to it

// Sends a line on the named connection, which stays open, and returns all that has arrived.
pub fn send(connection: Str, line: Str) -> Text {
  write_bytes(connection, "{line}\n", 200ms).bytes().utf8_lossy()
}

pub fn receive(connection: Str) -> Text { write_bytes(connection, "", 200ms).bytes().utf8_lossy() }

// Waits up to a minute for something to arrive.
pub fn next_news(connection: Str) -> Text { write_bytes(connection, "", 1m).bytes().utf8_lossy() }

// Sends these bytes, and reads all that arrives in that time.
pub fn send_and_read_on(connection: Str, bytes: Str, time: Duration) -> Text {
  write_bytes_until(connection, bytes, time, _ => false).bytes().utf8_lossy()
}

// Signs in and joins a crew.
pub fn enter(name: Str, crew: Str = "movers") {
  expect send(name, "{name}\njoin {crew}").contains("{name} joins the crew.")
}

// Ann has the front of the baker's upright, and Bo has the back.
pub fn enter_pair() {
  enter("ann")
  enter("bo")
  _ = send("ann", "hold 1")
  _ = send("bo", "hold 3")
  _ = receive("ann")
}

// Sends Ann's call and then Bo's, and returns what Bo is told.
pub fn both(ann: Str, bo: Str) -> Text {
  _ = send("ann", ann)
  send("bo", bo)
}

// ## Connections

test "a shutdown doesn't wait for an idle player" {
  with_server(() => {
    _ = send("ann", "ann")
    since = checkpoint()
    send_sigterm()
    expect since.exit_codes() == [0]
    expect checkpoint().at - since.at < 1000
  })
}

// ## The foreman

const marked =
  "This delivery will be marked \"with the foreman's help\", so it can't rank or set a record."

test "a hint is refused from a player who has no crew" {
  with_server(() => {
    expect send("cy", "cy\nhint").ends_with("Join a crew first, as in `join movers`.\n")
  })
}

test "a hint is told to the whole crew, and changes no call, wait or missed call" {
  with_server(() => {
    enter("cy", "rivals")
    enter_pair()
    began = checkpoint().at
    _ = send("ann", "push e") + receive("bo")
    wait(20s)
    hint = "The foreman says: 1 push e 10, 3 push e 10.\n{marked}\n"
    expect send("bo", "hint") == hint and receive("ann") == hint and receive("cy") == ""
    view = send("bo", "look")
    expect view.contains("Beat 0: on the ground") and view.ends_with("\nWaiting for bo.\n")

    news = next_news("bo")
    expect 30_000 <= checkpoint().at - began <= 30_500
    expect news.starts_with("The crew stops waiting for bo,")
    expect news.contains("\nThe piano slides 1 square east.\n")
    expect send("bo", "hint") == "The foreman says: 1 push e 9, 3 push e 9.\n"
    expect send("ann", "dismiss 3").contains("ann waves bo off the piano.")
  })
}

test "hints that race with each other and with a new order are each for the piano at hand" {
  set_time_limit(120s)
  with_server(() => {
    enter_pair()
    enter("cy", "rivals")
    lines = [("ann", "hint"), ("bo", "order 2"), ("cy", "hint")]
    replies = simulate(only: [], () => tasks.map(lines, ((name, line)) => send(name, line)))
    wait(1s)
    expect replies[2] + receive("cy") == "The foreman says: 1 push e 7, 4 push e 7.\n{marked}\n"

    (before, after) = (replies[0] + receive("ann")).cut_text("bo sends for another piano.")
    since = after else panic("the new order was started")
    is_marked = since.contains("The foreman says: ")
    expect before.contains("The foreman says: 1 push e 10,") != is_marked
    expect not since.contains("push e 10")
    expect send("ann", "hint").contains(marked) != is_marked
  })
}

test "a delivery is marked though whoever asked has left, and doesn't rank even after a restart" {
  with_server(() => {
    enter("ann")
    enter("bo")
    _ = send("ann", "hint\nleave")
    expect deliver_with_a_porter("bo")
      .ends_with("Your delivery up Cobblers' Lane is in the book.\n")
    for _ in 0..2 {
      expect records().ends_with("""
        1 piano delivered. Order 1 has no best yet.
        The latest:
          Cobblers' Lane   38 beats  movers (bo)  2027-03-01  with the foreman's help

        """)
      expect send("reader", "records 1") == "Order 1 has no best yet.\n"
      close("reader")
      power_loss()
      start([])
    }
  })
}

test "the next piano starts unmarked, and a quicker delivery with a hint takes no record" {
  with_server(() => {
    enter("ann")
    _ = send("ann", "hint\norder 1")
    expect deliver_with_a_porter("ann", extra_rests: 2).contains("and it's a new record!")
    best = "The best:\n  Cobblers' Lane   40 beats  movers (ann)  2027-03-01\n"
    expect send("ann", "records 1") == best
    listing = send("ann", "orders")
    expect listing.lines()[0].ends_with("up Cobblers' Lane (easy, record 40 beats).")
    expect listing.count("record") == 1

    expect send("ann", "order 1\nhint").contains(marked)
    news = deliver_with_a_porter("ann")
    expect news.contains("in 38 beats") and news.ends_with("is in the book.\n")
    expect send("ann", "records 1") == best and send("ann", "orders") == listing
    expect send("ann", "hint").contains(marked)
  })
}
