// These tests run the real main on a simulated network and clock.
import tasks
import server/scenarios { checkpoint, close, send_sigterm, wait, write_bytes }

with scenarios

fn with_server(scenario: fn()) {
  scenarios.run(main, settings: ["--listen", "127.0.0.1:8090"], scenario)
}

// Sends a line on the named connection, which stays open, and returns all that has arrived.
fn send(connection: Str, line: Str) -> Text {
  write_bytes(connection, "{line}\n", 200ms).bytes().utf8_lossy()
}

fn receive(connection: Str) -> Text { write_bytes(connection, "", 200ms).bytes().utf8_lossy() }

// ## Connections

test "a player is asked for a name until they give a good one that's free" {
  with_server(() => {
    expect receive("ann").ends_with("What's your name?\n")
    expect send("ann", "Ann Lee") == "A name is 1 to 12 letters or digits.\nWhat's your name?\n"
    expect send("ann", "Ann").starts_with("Hello, ann.")
    expect send("other", "ann").contains("Someone in town is already called ann.")

    close("ann")
    wait(1s)
    expect send("other", "ann").starts_with("Hello, ann.")
  })
}

test "of the players who ask for one name at once, one gets it" {
  with_server(() => {
    replies = simulate(only: [], () => tasks.map_index(3, i => send("client-{i}", "ann")))
    expect replies.count(reply => reply.contains("Hello, ann.")) == 1
  })
}

test "a line that's too long is skipped, and quit closes the connection" {
  with_server(() => {
    _ = send("ann", "ann")
    expect send("ann", "x".repeat(5000)) == "That line is too long.\n"
    reply = write_bytes("ann", "quit\r\n", 1s)
    expect reply.bytes() == "Goodbye.\n"
    expect reply.is_closed()
  })
}

test "a shutdown doesn't wait for an idle player" {
  with_server(() => {
    _ = send("ann", "ann")
    since = checkpoint()
    send_sigterm()
    expect since.exit_codes() == [0]
    expect checkpoint().at - since.at < 1000
  })
}
