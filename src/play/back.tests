// Taking a move back.
import random
import tasks
import server/scenarios { wait }
import ../grid { Cell }
import ../haul { Haul }
import ../main { both, enter, enter_pair, receive, send, with_server }
import ../orders { Order }
import ../piano { Pose }
import ../scene
import ../town { play, red_haul, refusal_of, start_red_at, town_of }
import ./helpers { blunder, breath_shown, deliver_with_a_porter, random_line }

with scenarios

// ## What counts as the last move

const no_move = "There's no move to take back."

test "a whole run is taken back, once, and its beats and breath stay spent" {
  var state = town_of(["ann"])
  carried = play(edit state, "ann", "join red, hold 1, hire 3, push e 3")
  neighbors = copy red_haul(state).scene.neighbors
  news = play(edit state, "ann", "back")
  expect news == "ann takes the last move back.\n{play(edit state, "ann", "look")}"
  expect red_haul(state).scene.pose == Order.baker.start()
  expect red_haul(state).scene.neighbors == neighbors
  expect carried.contains("Beat 3: carried")
    and news.contains("Beat 3: on the ground, facing east.")
  for view in [carried, news] {
    rows = view.lines().last_items(2)
    expect rows[0].contains(" ann ") and rows[0].ends_with("breath 87%")
    expect rows[1].contains(" porter 3 ") and rows[1].ends_with("breath 89%")
  }

  expect refusal_of(edit state, "ann", "back") == no_move
  expect play(edit state, "ann", "push e, back").contains("Beat 4: on the ground")
  expect red_haul(state).scene.pose == Order.baker.start()
}

test "a swing is taken back, and the move before it isn't" {
  var state = town_of(["ann"])
  expect play(edit state, "ann", "join red, order 12, hold 1, hire 3, porter 3 push e, push e")
    .contains("slides 1 square east")
  expect play(edit state, "ann", "porter 3 brace, push e").contains("facing northeast")
  expect play(edit state, "ann", "back").contains("Beat 2: on the ground, facing north.")
  expect red_haul(state).scene.pose
    == Pose { center: Order.weaver.start().center.toward(:e), heading: :n }
  expect refusal_of(edit state, "ann", "back") == no_move
}

test "being stuck, resting and changing grips aren't moves" {
  var state = town_of(["ann"])
  expect play(edit state, "ann", "join red, hold 1, hire 3, push e 2, porter 3 push n, push n")
    .contains("STUCK")
  expect play(edit state, "ann", "rest, dismiss 3, hire 4, back").contains("Beat 4: on the ground")
  expect red_haul(state).scene.pose == Order.baker.start()
  haul = red_haul(state)
  expect haul.grips() == [:front_left, :back_right]
  expect haul.holder(:front_left) == "ann" and haul.holder(:back_right) == "porter 4"
}

test "a run that was cut short is taken back" {
  var state = town_of(["ann"])
  expect play(edit state, "ann", "join red, order 2, hold 1, hire 3, pull 9")
    .contains("slides 1 square north.\nYou can't take that step: porter 3 would bear 128 kg")
  expect play(edit state, "ann", "back").contains("Beat 2: on the ground")
  expect red_haul(state).scene.pose == Order.doctor.start()
}

test "there's nothing to take back without a crew, or on a new piano" {
  var state = town_of(["ann"])
  expect refusal_of(edit state, "ann", "back") == "Join a crew first, as in `join movers`."
  for lines in ["join red, hold 1", "hire 3, push e 2, order 1 anyway, hold 1"] {
    _ = play(edit state, "ann", lines)
    expect refusal_of(edit state, "ann", "back") == no_move
  }
}

test "the last move stays with a deserted piano" {
  var state = town_of(["ann", "bo"])
  _ = play(edit state, "ann", "join red, hold 1, hire 3, push e 2, leave")
  _ = play(edit state, "bo", "join red, hold 2, back")
  expect red_haul(state).scene.pose == Order.baker.start()
}

// ## Room and breath

test "a move isn't taken back onto a neighbor, until they've gone by" {
  (first, part) = each(
    (6, "ann, at the front-left corner, would walk into"),
    (7, "the front-left corner would hit"),
  )
  var state = town_of(["ann"])
  _ = play(edit state, "ann", "join red, hold 1, hire 3, push e {first}")
  stood = red_haul(state).scene.pose
  _ = play(edit state, "ann", "push w 3")
  while red_haul(state).scene.neighbors[0].cell != Cell { x: 13, y: 17 } {
    _ = play(edit state, "ann", "rest")
  }

  expect refusal_of(edit state, "ann", "back")
    == "You can't take the move back: {part} the postman. Rest to let them by."
  _ = play(edit state, "ann", "rest, rest, back")
  expect red_haul(state).scene.pose == stood
}

test "a move isn't taken back while a grip that's held has no room there" {
  var state = town_of(["ann"])
  _ = play(edit state, "ann", "join red, hold 1, hire 3, push e 4")
  in_the_gate = red_haul(state).scene.pose
  _ = play(edit state, "ann", "push w 4, hire 5")
  expect refusal_of(edit state, "ann", "back")
    == "You can't take the move back: porter 5, at the left side, would walk into a gatepost. Try other grips."
  _ = play(edit state, "ann", "dismiss 5, back")
  expect red_haul(state).scene.pose == in_the_gate
}

test "a neighbor who is between the two places doesn't stop it" {
  var state = town_of(["ann"])
  _ = play(edit state, "ann", "join red, hold 1, hire 3, push e 12")
  while red_haul(state).scene.neighbors[0].cell != Cell { x: 13, y: 17 } {
    _ = play(edit state, "ann", "rest")
  }

  _ = play(edit state, "ann", "back")
  expect red_haul(state).scene.pose == Order.baker.start()
}

test "a carrier who is alone and out of breath can take a move back, and stays out of breath" {
  var state = town_of(["ann"])
  _ = play(edit state, "ann", "join red, hold 1, hire 3, push e 12")
  stood = red_haul(state).scene.pose
  expect play(edit state, "ann", "push w 12").contains("ann is out of breath")
  _ = play(edit state, "ann", "dismiss 3, back")
  expect red_haul(state).scene.pose == stood and breath_shown(edit state, "ann") == "0%"
}

// Whether the piano and its carriers could stand in this pose, going by the plan itself.
fn has_room(haul: Haul, pose: Pose) -> Bool {
  shape = haul.scene.order.shape
  cells = piano.footprint(shape, pose) + haul.grips().map(grip => piano.stand(shape, pose, grip))
  cells.all(cell => haul.scene.tile(cell) is :paving | :stairs)
    and not haul.scene.neighbors.any(neighbor => neighbor.cell is some(cell) and cells.has(cell))
}

test "after any play, `back` undoes the last move that the crew was told of, if there's room" (
  order: Order,
  seed: u64,
) {
  var state = town_of(["ann"]), rng = random.new(seed)
  _ = play(edit state, "ann", "join red")
  start_red_at(edit state, scene.anywhere(order, seed))
  var stood: Pose? = none
  for _ in 0..200 {
    before = copy red_haul(state)
    line = random_line(edit rng)
    if line != "back" {
      told = blunder(edit state, line)
      if ["slides", "spins", "swings"].any(verb => told.contains("The piano {verb}")) {
        stood = before.scene.pose
      }
    } else if stood is some(pose) and before.grip_of("ann") is not none and has_room(before, pose) {
      expect blunder(edit state, line).starts_with("ann takes the last move back.")
      haul = red_haul(state)
      expect haul.scene.pose == pose and not haul.is_lifted and haul.beats == before.beats
      expect haul.carriers == before.carriers and haul.scene.neighbors == before.scene.neighbors
      expect haul.carriers.all(carrier => haul.breath(carrier.name) == before.breath(carrier.name))
      stood = none
    } else {
      _ = refusal_of(edit state, "ann", "back")
    }
  }
}

// ## The rest of the crew, and the book

test "a carrier takes a move back for the whole crew, and that ends a wait" {
  with_server(() => {
    enter("cy")
    enter_pair()
    _ = both("push e 2", "push e 2")
    expect send("ann", "push e").ends_with("Waiting for bo.\n")
    _ = receive("bo") + receive("cy")
    expect send("cy", "back") == "You don't have hold of it. Try `hold 1`.\n"
    expect receive("ann") + receive("bo") == ""
    expect send("cy", "look").ends_with("\nWaiting for bo.\n")

    news = send("bo", "back")
    expect news.starts_with("bo takes the last move back.\n")
    expect receive("ann") == news and receive("cy") == news
    wait(31s)
    expect receive("bo") == ""
    for view in [news, send("bo", "look")] {
      // The piano is where it began, and the postman is still two beats into his errand.
      expect view.contains("Beat 2: on the ground")
      expect view.contains("\n## .BO[][][][]AN . . . . .o/ .")
    }

    expect send("ann", "dismiss 3").starts_with("bo has to let go for themselves.")
    expect send("bo", "push e") == "bo pushes east. Waiting for ann.\n"
  })
}

test "of the carriers who take a move back at once, one does" {
  with_server(() => {
    enter_pair()
    for _ in 0..2 { _ = both("push e", "push e") }
    replies = simulate(only: [], () => tasks.map(["ann", "bo"], name => send(name, "back")))
    expect replies.all(reply => reply.count("takes the last move back.") == 1)
    expect replies.count(reply => reply.contains("There's no move to take back.")) == 1
    expect send("ann", "look").contains("\n## . .BO[][][][]AN")
  })
}

test "a delivery ranks though a move was taken back, and the next piano has none to take back" {
  with_server(() => {
    enter("ann")
    expect send("ann", "hold 1\nhire 3\npush e 3\nback\nlet go\ndismiss 3")
      .contains("ann takes the last move back.")

    // After these rests, the postman is where he'd be on a new piano.
    news = deliver_with_a_porter("ann", extra_rests: 11)
    expect news.contains("in {3 + 11 + 38} beats") and news.contains("and it's a new record!")
    expect news.contains("Order 2:")
    expect send("ann", "hold 1\nback").ends_with("\nThere's no move to take back.\n")
  })
}
