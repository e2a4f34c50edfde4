// Listing the orders, and starting one.
import server/scenarios { close, send_sigterm, start, wait }
import ../main { both, enter, enter_pair, receive, send, with_server }
import ../town { Town, play, refusal_of, town_of }

with scenarios

// ## The list

// The number and grade of each order that's listed.
fn listed(edit state: Town, lines: Str) -> Text {
  orders_listed = play(edit state, "ann", lines).lines().filter_map(line => {
    number = (try line.strip_prefix("Order ")).cut(':').0
    "{number} {try line.cut_last('(').1?.strip_suffix(").")}"
  })

  orders_listed.join(", ")
}

fn graded(first: Int, last: Int, grade: Str) -> Text {
  List.filled_by(last - first + 1, at => "{first + at} {grade}").join(", ")
}

test "orders lists the ten that have the given order, or the crew's, or the first" {
  var state = town_of(["ann"])
  first_ten = "1 easy, {graded(2, 4, "tricky")}, {graded(5, 10, "easy")}"
  expect listed(edit state, "orders") == first_ten
  expect listed(edit state, "join red, orders") == first_ten
  expect listed(edit state, "orders 30") == graded(21, 30, "easy")
  expect listed(edit state, "orders 40") == graded(31, 40, "tricky")
  expect listed(edit state, "orders 61") == graded(61, 70, "tricky")
  expect listed(edit state, "order 71, orders") == graded(71, 80, "fiendish")
  expect play(edit state, "ann", "orders").ends_with("as in `orders 81`.\n")
  expect play(edit state, "ann", "orders 100").ends_with("as in `orders 1`.\n")
}

// ## Starting an order

// The picture in what a crew is told as it starts this order, without the tram, which comes and
// goes.
fn street_of(name: Str, order: Int) -> Text {
  lines = send(name, "order {order}").replace("==", "::").lines().map(line => copy line)
  expect lines[1].starts_with("Order {order}: ")
  lines[1..lines.size - 1].join("\n")
}

test "an order is the same for every crew, and after a restart" {
  with_server(() => {
    enter("ann")
    enter("cy", "rivals")
    expect street_of("ann", 100).contains("[]")
    street = street_of("ann", 57)
    expect street_of("cy", 57) == street
    send_sigterm()
    start([])
    enter("di")
    expect street_of("di", 57) == street
  })
}

test "a number that isn't an order's is refused, with the range" {
  with_server(() => {
    enter("ann")
    for line in ["order 0", "order 101", "orders 101", "records 0"] {
      expect send("ann", line) == "The orders are numbered 1 to 100. Type `orders` to list them.\n"
    }
  })
}

// ## Giving up a piano

test "once a beat has passed, only an order that says `anyway` gives up the piano" {
  var state = town_of(["ann"])
  _ = play(edit state, "ann", "join red, hold 1, hire 3, pull 12")
  expect refusal_of(edit state, "ann", "order 40")
    == "That would give up this piano, at beat 12. To do it, type `order 40 anyway`. To list the orders, type `orders 40`."
  expect refusal_of(edit state, "ann", "order 1")
    == "That would give up this piano, at beat 12. To do it, type `order 1 anyway`. To list the orders, type `orders 1`."
  rows = play(edit state, "ann", "look").lines().last_items(3).map(row => copy row)
  expect rows[0].starts_with("Beat 12: carried")
  expect rows[1].ends_with("breath 45%") and rows[2].ends_with("breath 55%")
  expect refusal_of(edit state, "ann", "order 101 anyway")
    .starts_with("The orders are numbered 1 to 100.")

  for (line, number) in [("order 40 anyway", 40), ("order 2", 2), ("order 3 anyway", 3)] {
    news = play(edit state, "ann", line)
    expect news.starts_with("ann sends for another piano.\nOrder {number}: ")
    expect news.contains("Beat 0: on the ground")
  }
}

test "a piano is kept from a plain order, whoever has let go, hung up or joined since" {
  with_server(() => {
    enter_pair()
    _ = both("push e 2", "push e 2") + receive("ann")
    for line in ["order 5", "order 5 anyway"] {
      expect send("ann", line)
        == "The others have to let go of this piano first. To go on without a silent player, `nudge` (or make a call, if you have hold) and wait 30 seconds.\n"
    }

    _ = send("bo", "let go") + receive("ann")
    refusal = "That would give up this piano, at beat 2. To do it, type `order 5 anyway`. To list the orders, type `orders 5`.\n"
    expect send("ann", "order 5") == refusal and receive("bo") == ""

    for name in ["ann", "bo"] { close(name) }
    wait(1s)
    enter("cy")
    expect send("cy", "order 5") == refusal
    expect send("cy", "order 5 anyway").starts_with("cy sends for another piano.\nOrder 5: ")
  })
}
