// Getting a piano onto the tram, and its delivery into the book.
import server/scenarios { checkpoint, power_loss, send_sigterm, set_disk_fault, start, wait }
import ../main { both, enter_pair, receive, send, with_server }
import ./helpers { records, route_to_the_summit }

with scenarios

fn carry_to_the_summit() {
  enter_pair()
  for (ann, bo) in route_to_the_summit() { expect not both(ann, bo).contains("STUCK") }
}

fn wait_for_news(text: Str) {
  _ = receive("ann")
  expect scenarios.becomes_true(46s, () => receive("ann").contains(text))
}

// Leaves the piano one call from Bo away from boarding.
fn get_ready_to_board() {
  carry_to_the_summit()
  wait_for_news("Ding ding!")
  _ = send("ann", "push n")
}

// ## The tram

test "the tram comes and goes by its timetable, and takes a piano only while it's in" {
  with_server(() => {
    carry_to_the_summit()
    wait_for_news("Ding ding!")
    arrived = checkpoint().at

    // A call that's waiting doesn't hold the tram.
    _ = send("ann", "push n")
    wait_for_news("The tram pulls away.")
    expect (checkpoint().at - arrived - 15_000).abs() < 1500
    expect send("bo", "push n").contains("It's lined up, but the tram isn't in.")

    wait_for_news("Ding ding!")
    expect (checkpoint().at - arrived - 45_000).abs() < 1500
    news = both("push n", "push n")
    expect news.contains("DELIVERED: the baker's upright") and news.contains("Order 2:")
  })
}

test "a crew on the stairs doesn't hear the tram's bell" {
  with_server(() => {
    enter_pair()
    for (ann, bo) in route_to_the_summit()[..5] { _ = both(ann, bo) }
    expect both("pull 3", "push 3").contains("slides 3 squares north")
    _ = receive("ann")
    wait(46s)
    expect receive("ann") == ""
  })
}

test "the tram's bell doesn't keep a silent player connected" {
  with_server(() => {
    carry_to_the_summit()
    _ = send("bo", "tram")
    wait(29m)
    expect not receive("bo").contains("quiet too long")
    wait(2m)
    expect receive("bo").ends_with("You've been quiet too long. Goodbye.\n")
  })
}

// ## The book

test "a delivery that's confirmed survives a power failure" {
  with_server(() => {
    get_ready_to_board()
    expect (send("bo", "push n") + receive("bo")).contains("is in the book, and it's a new record!")
    power_loss()
    start([])
    expect records()
      .contains("1 piano delivered. The best:\n  Cobblers' Lane   38 beats  movers (ann, bo)")
  })
}

test "records go by the order that's given, or else by the crew's, or else by the first" {
  with_server(() => {
    get_ready_to_board()
    _ = send("bo", "push n") + receive("bo")
    expect send("bo", "records")
      .starts_with("1 piano delivered. Order 2 has no best yet.\nThe latest:\n  Cobblers' Lane ")
    best = "The best:\n  Cobblers' Lane   38 beats  movers (ann, bo)  2027-03-01\n"
    expect send("bo", "records 1") == best
    expect send("bo", "leave\nrecords").contains("1 piano delivered. {best}The latest:")
  })
}

test "a delivery that's made without a silent carrier goes into the book too" {
  with_server(() => {
    carry_to_the_summit()
    wait_for_news("The tram pulls away.")
    wait(5s)
    _ = send("ann", "push n")
    wait(31s)
    news = receive("ann")
    expect news.contains("The crew stops waiting for bo") and news.contains("is in the book")
    expect records().contains("38 beats  movers (ann, bo)")
  })
}

test "a delivery waits out a full disk, and isn't confirmed until it's saved" {
  with_server(() => {
    get_ready_to_board()
    set_disk_fault(:full)
    news = send("bo", "push n")
    wait(20s)
    expect news.contains("DELIVERED") and not (news + receive("bo")).contains("in the book")

    set_disk_fault(:ok)
    wait(10s)
    expect receive("bo").contains("is in the book")
    expect records().contains("1 piano delivered.")
  })
}

test "a shutdown saves a delivery that the clerk hasn't finished with" {
  with_server(() => {
    get_ready_to_board()
    set_disk_fault(:full)
    _ = send("bo", "push n")
    set_disk_fault(:ok)
    send_sigterm()
    start([])
    expect records().contains("1 piano delivered.")
  })
}

test "whatever fails, a delivery is in the book at most once, and a confirmed one is there" {
  set_time_limit(120s)
  with_server(() => {
    get_ready_to_board()
    news = simulate(() => send("bo", "push n") + receive("bo"))
    wait(10s)
    listing = records()
    is_missing = listing.contains("No pianos have been delivered yet.")
    expect listing.contains("1 piano delivered.")
      or (is_missing and not news.contains("in the book"))
  })
}
