import server/scenarios { checkpoint, close, wait, write_bytes, write_bytes_until }
import ./main {
  enter, enter_pair, next_news, receive, send, send_and_read_on, with_late_surveyor, with_server,
}

with scenarios

// ## Signing in

test "a player is asked for a name until they give a good one that's free" {
  with_server(() => {
    expect receive("ann").ends_with("What's your name?\n")
    expect send("ann", "Ann Lee") == "A name is 1 to 12 letters or digits.\nWhat's your name?\n"
    expect send("ann", "Ann").starts_with("Hello, ann.")
    expect send("other", "ann").contains("Someone in town is already called ann.")

    close("ann")
    wait(1s)
    expect send("other", "ann").starts_with("Hello, ann.")
  })
}

test "of the players who ask for one name at once, one gets it" {
  with_server(() => {
    replies = simulate(only: [], () => tasks.map_index(3, i => send("client-{i}", "ann")))
    expect replies.count(reply => reply.contains("Hello, ann.")) == 1
  })
}

// ## Long lines and pace

test "a line that's too long is skipped, and quit closes the connection" {
  with_server(() => {
    _ = send("ann", "ann")
    expect send("ann", "x".repeat(5000)) == "That line is too long.\n"
    reply = write_bytes("ann", "quit\r\n", 1s)
    expect reply.bytes() == "Goodbye.\n"
    expect reply.is_closed()
  })
}

test "a line of 400 bytes is read, and one of 401 is too long" {
  with_server(() => {
    enter("ann")
    expect send("ann", "say {"x".repeat(396)}") == "ann says: {"x".repeat(396)}\n"
    expect send("ann", "say {"x".repeat(397)}") == "That line is too long.\n"
  })
}

test "before a name has been given, a line of over 400 bytes closes the connection" {
  with_server(() => {
    _ = receive("ann")
    expect send("ann", "x".repeat(400))
      == "A name is 1 to 12 letters or digits.\nWhat's your name?\n"
    reply = write_bytes("ann", "{"x".repeat(401)}\n", 1s)
    expect reply.is_closed() and reply.bytes().is_empty()
  })
}

// How many of these lines are answered in the first three seconds, if they're all sent at once.
fn answered_soon(lines: [Text]) -> Int {
  began = checkpoint().at
  var heard = send("ann", lines.join("\n"))
  while checkpoint().at - began < 3000 { heard.add(receive("ann")) }
  heard.count("\n")
}

test "lines that are too long are slowed to ten a second" {
  with_server(() => {
    _ = send("ann", "ann")
    expect 85 <= answered_soon(List.filled(150, "x".repeat(401))) <= 95
  })
}

test "every kind of line is slowed to ten a second after the first sixty" {
  (opening, line) = each<(Text, Text)>(
    ("ann", "tram"),
    ("ann", "dance"),
    ("ann", ""),
    ("ann", "x".repeat(401)),
    ("", "not a name"),
    ("", ""),
  )
  with_server(() => {
    began = checkpoint().at
    var heard = send("ann", "{opening}\n{"{line}\n".repeat(150)}ann\norders")
    while not heard.contains("Order 4:") { heard.add(receive("ann")) }
    expect 9000 <= checkpoint().at - began <= 10_000
  })
}

// ## Keeping up with the news

test "a player who waits for a hint gets all the news, and the hint" {
  set_time_limit(120s)
  with_late_surveyor(5s, () => {
    for name in ["ann", "bo", "cy"] { enter(name) }
    paste = "order 40\n".repeat(60)
    typed = [("ann", "hint\n"), ("bo", paste), ("cy", paste)]
    heard = tasks.map(typed, ((name, bytes)) => send_and_read_on(name, bytes, 10s))[0]
    expect heard.count("sends for another piano.") == 120 and heard.count("The foreman says: ") == 1
    expect send("ann", "tram").contains("It comes every 45 s")
  })
}

// What a player's connection can be waiting for.
type Pause = line | rest_of_line | rest_of_long_line | pace | pace_of_long_lines | chart

fn typed_to_cause(pause: Pause) -> Text {
  match pause {
    :line => ""
    :rest_of_line => "x"
    :rest_of_long_line => "x".repeat(500)
    :pace => "\n".repeat(100)
    :pace_of_long_lines => "{"x".repeat(500)}\n".repeat(100)
    :chart => "hint\n"
  }
}

fn orders_told(news: Str) -> List<Text> {
  news.lines()
    .filter(line => line.ends_with(" another piano.") or line.starts_with("Order "))
    .map(line => copy line)
}

test "whatever a player's connection is waiting for, they get all their crew's news, in order" {
  set_time_limit(120s)
  pause = each(Pause.all)
  with_late_surveyor(6s, () => {
    crew = ["ann", "bo", "cy", "di", "ed", "flo"]
    for name in crew { enter(name) }
    for name in crew { _ = receive(name) }
    _ = send_and_read_on("ann", typed_to_cause(pause), 50ms)
    paste = List.filled_by(50, at => "order {40 + at % 3}\n").join("")
    heard =
      tasks.map(crew, name => send_and_read_on(name, if name == "ann" { "" } else { paste }, 10s))
    expect orders_told(heard[0]).size == 2 * 250 and orders_told(heard[0]) == orders_told(heard[1])
    expect heard[0].count("The foreman says: ") == if pause is :chart { 1 } else { 0 }
    expect send("ann", "\ntram").contains("It comes every 45 s")
  })
}

test "a player who stops reading while they wait for a hint is dropped" {
  set_time_limit(120s)
  with_late_surveyor(20s, () => {
    for name in ["ann", "bo", "cy"] { enter(name) }
    _ = send("ann", "hint")
    _ = tasks.map(["bo", "cy"], name => send_and_read_on(name, "order 40\n".repeat(80), 5s))
    last = write_bytes_until("ann", "", 5s, _ => false)
    expect last.is_closed() and last.bytes().ends_with("You fell too far behind.\n")
    expect receive("bo") == "ann leaves the crew.\n"
  })
}

test "news doesn't put off the refusal of a hint whose chart never comes" {
  with_late_surveyor(1h, () => {
    enter_pair()
    began = checkpoint().at
    _ = send("ann", "hint")
    wait(20s)
    expect send("bo", "say Well?") == receive("ann")
    expect next_news("ann") == "The foreman can't be found just now.\n"
    expect 30_000 <= checkpoint().at - began <= 30_500
  })
}

test "news doesn't keep a player connected who has gone silent in the middle of a long line" {
  with_server(() => {
    enter_pair()
    _ = write_bytes("ann", "x".repeat(500), 200ms)
    wait(29m)
    expect send("bo", "say Well?") == receive("ann")
    wait(2m)
    expect receive("ann") == "You've been quiet too long. Goodbye.\n"
  })
}
