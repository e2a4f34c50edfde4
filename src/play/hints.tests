// Asking the foreman, and doing as he says.
import random
import shared_state { Tx }
import tasks
import server/scenarios { checkpoint, close, power_loss, start, wait }
import ../chart { Chart }
import ../main { enter, enter_pair, next_news, receive, send, with_server }
import ../moves { Repertoire }
import ../orders { Order }
import ../scene { Scene, scene_at }
import ../survey { Survey }
import ../town { Town, play, red_haul, start_red_at, town_of, type_in }
import ./helpers { blunder, deliver_with_a_porter, random_line, records }

with scenarios

// ## Asking

const marked =
  "This delivery will be marked \"with the foreman's help\", so it can't rank or set a record."

test "a hint is refused from a player who has no crew" {
  with_server(() => {
    expect send("cy", "cy\nhint").ends_with("Join a crew first, as in `join movers`.\n")
  })
}

test "a hint is told to the whole crew, and changes no call, wait or missed call" {
  with_server(() => {
    enter("cy", "rivals")
    enter_pair()
    began = checkpoint().at
    _ = send("ann", "push e") + receive("bo")
    wait(20s)
    hint = "The foreman says: 1 push e 10, 3 push e 10.\n{marked}\n"
    expect send("bo", "hint") == hint and receive("ann") == hint and receive("cy") == ""
    view = send("bo", "look")
    expect view.contains("Beat 0: on the ground") and view.ends_with("\nWaiting for bo.\n")

    news = next_news("bo")
    expect 30_000 <= checkpoint().at - began <= 30_500
    expect news.starts_with("The crew stops waiting for bo,")
    expect news.contains("\nThe piano slides 1 square east.\n")
    expect send("bo", "hint") == "The foreman says: 1 push e 9, 3 push e 9.\n"
    expect send("ann", "dismiss 3").contains("ann waves bo off the piano.")
  })
}

test "hints that race with each other and with a new order are each for the piano at hand" {
  set_time_limit(120s)
  with_server(() => {
    enter_pair()
    enter("cy", "rivals")
    lines = [("ann", "hint"), ("bo", "order 2"), ("cy", "hint")]
    replies = simulate(only: [], () => tasks.map(lines, ((name, line)) => send(name, line)))
    wait(1s)
    expect replies[2] + receive("cy") == "The foreman says: 1 push e 7, 4 push e 7.\n{marked}\n"

    (before, after) = (replies[0] + receive("ann")).cut_text("bo sends for another piano.")
    since = after else panic("the new order was started")
    is_marked = since.contains("The foreman says: ")
    expect before.contains("The foreman says: 1 push e 10,") != is_marked
    expect not since.contains("push e 10")
    expect send("ann", "hint").contains(marked) != is_marked
  })
}

// ## The mark

test "a delivery is marked though whoever asked has left, and doesn't rank even after a restart" {
  with_server(() => {
    enter("ann")
    enter("bo")
    _ = send("ann", "hint\nleave")
    expect deliver_with_a_porter("bo")
      .ends_with("Your delivery up Cobblers' Lane is in the book.\n")
    for _ in 0..2 {
      expect records().ends_with("""
        1 piano delivered. Order 1 has no best yet.
        The latest:
          Cobblers' Lane   38 beats  movers (bo)  2027-03-01  with the foreman's help

        """)
      expect send("reader", "records 1") == "Order 1 has no best yet.\n"
      close("reader")
      power_loss()
      start([])
    }
  })
}

test "the next piano starts unmarked, and a quicker delivery with a hint takes no record" {
  with_server(() => {
    enter("ann")
    _ = send("ann", "hint\norder 1")
    expect deliver_with_a_porter("ann", extra_rests: 2).contains("and it's a new record!")
    best = "The best:\n  Cobblers' Lane   40 beats  movers (ann)  2027-03-01\n"
    expect send("ann", "records 1") == best
    listing = send("ann", "orders")
    expect listing.lines()[0].ends_with("up Cobblers' Lane (easy, record 40 beats).")
    expect listing.count("record") == 1

    expect send("ann", "order 1\nhint").contains(marked)
    news = deliver_with_a_porter("ann")
    expect news.contains("in 38 beats") and news.ends_with("is in the book.\n")
    expect send("ann", "records 1") == best and send("ann", "orders") == listing
    expect send("ann", "hint").contains(marked)
  })
}

// ## Doing as he says

// Ann is alone in a crew, on an order that has been charted.
fn town_on(order: Order, repertoire: Repertoire) -> Town {
  var state = town_of(["ann"]), tx = Tx.for_test()
  state.file_charts(edit tx, [Chart(order, repertoire)])
  _ = play(edit state, "ann", "join red, order {order.number()}")
  state
}

// Unless she already has one of these grips and they're the ones that are held, Ann takes any of
// them and puts porters at the rest. Returns hers.
fn take_grips(edit state: Town, grips: [Int], edit rng: random.Rng) -> Int {
  haul = copy red_haul(state)
  held = haul.grips().map(grip => grip.number()).sorted()
  if held == grips and haul.grip_of("ann") is some(grip) { return grip.number() }

  own = grips[rng.below(grips.size)]
  for carrier in haul.carriers {
    type_in(
      edit state,
      "ann",
      if carrier.name == "ann" { "let go" } else { "dismiss {carrier.grip.number()}" },
    )
  }

  for grip in grips {
    type_in(edit state, "ann", if grip == own { "hold {grip}" } else { "hire {grip}" })
  }

  own
}

// Ann goes by the words of each hint until the piano is delivered, and nothing may go wrong on the
// way. The tram is away until she's told to wait for it. Returns the most grips that were asked
// for.
fn do_as_told(edit state: Town, edit rng: random.Rng) -> Int {
  order = red_haul(state).scene.order
  var time = Moment.from_ms(20_000), has_waited = false, most = 0
  for _ in 0..500 {
    _ = state.take_outbox("ann")
    type_in(edit state, "ann", "hint", time)
    hint = copy state.take_outbox("ann").text.lines()[0]
    advice = hint.strip_prefix("The foreman says: ")?.strip_suffix(".") else panic("{hint}")
    if advice == "rest" {
      expect not has_waited
      type_in(edit state, "ann", "rest")
      continue
    }

    if advice == "wait for the tram" {
      expect not has_waited
      has_waited = true
      time = Moment.from_ms(45_000)
      continue
    }

    calls = advice.split_text(", ").map(part => (Int(part[0] - '0'), part[2..]))
    grips = calls.map(((grip, _)) => grip)
    expect grips.is_sorted()
    most = max(most, grips.size)
    own = take_grips(edit state, grips, edit rng)
    for (grip, call) in calls.sorted_by(((grip, _)) => grip == own) {
      _ = state.take_outbox("ann")
      type_in(edit state, "ann", if grip == own { call } else { "porter {grip} {call}" }, time)
    }

    news = state.take_outbox("ann").text
    if has_waited {
      expect news.contains("DELIVERED: {order.customer}'s")
        and red_haul(state).scene.order == order.following()
      expect state.next_unsaved()?.delivery.is_helped == true
      return most
    }

    // The line after the one that says how it moved is the top of the picture.
    lines = news.lines()
    expect lines[1].starts_with("The piano s") and lines[2][..2] is "##" | "--" | "DD"
    expect news.contains(": carried, facing") and not news.contains("breath 0%")
  }

  panic("order {order.number()} was never delivered")
}

test "a lone player who does as the foreman says delivers every order" {
  set_time_limit(120s)
  repertoire = Repertoire()
  var rng = random.new(1)
  for order in orders.each_ten() {
    var state = town_on(order, repertoire)
    _ = do_as_told(edit state, edit rng)
  }
}

test "the foreman gets a crew past a step that was too steep" {
  var state = town_on(:doctor, Repertoire()), rng = random.new(1)
  news = play(edit state, "ann", "hold 1, hire 3, pull 9")
  expect news.contains(
    "slides 1 square north.\nYou can't take that step: porter 3 would bear 128 kg"
  )
  expect do_as_told(edit state, edit rng) >= 3
}

// Anywhere that a crew could have carried the piano, with the neighbors some way into their
// errands.
fn somewhere_on_the_way(order: Order, repertoire: Repertoire, edit rng: random.Rng) -> Scene {
  surveyed = Survey(order, repertoire)
  reached = survey.turns_from(surveyed, order.start())
  poses = surveyed.places.filter((_, place) => reached.has(place)).keys()
  pose = poses[rng.below(poses.size)]
  var place = scene_at(order, pose.center.x, pose.center.y, pose.heading)
  for _ in 0..rng.below(40) { place.stroll([]) }
  place
}

test "from wherever a player has blundered to, doing as the foreman says delivers the piano" (
  order: Order,
  seed: u64,
) {
  set_time_limit(120s)
  repertoire = Repertoire()
  var state = town_on(order, repertoire), rng = random.new(seed)
  place = somewhere_on_the_way(order, repertoire, edit rng)
  start_red_at(edit state, place)
  for _ in 0..rng.below(100) { _ = blunder(edit state, random_line(edit rng)) }
  _ = do_as_told(edit state, edit rng)
}
