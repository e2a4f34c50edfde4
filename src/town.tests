fn Town.type_in(edit self, name: Name, line: Str) {
  var tx = Tx.for_test()
  @obey(
    edit tx,
    name,
    commands.parse(line),
    Now { time: Moment.epoch(), steady: Clock.monotonic() },
    Book(),
  )
}

fn town_of(players: [Str]) -> Town {
  var state = Town {}, tx = Tx.for_test()
  for name in players { expect state.arrive(edit tx, Name(name)) }
  state
}

test "a player who is refused by a full crew stays in their own" {
  var state = town_of(["a", "b", "c", "d", "e", "f", "late"])
  for name in ["a", "b", "c", "d", "e", "f"] { state.type_in(Name(name), "join full") }
  state.type_in("late", "join own")
  expect state.type_in("late", "join full") fails Refusal { .. }
  expect state.crew_of("late") == "own"
}

test "when there are too many crews, the one that has been deserted longest makes room" {
  var state = town_of(["ann"])
  for index in 0..=max_crews {
    state.type_in("ann", "join c{index}")
    state.type_in("ann", "rest")
    _ = state.take_outbox("ann")
  }

  expect state.crews.size() == max_crews
  expect not state.crews.has("c0") and state.crews.has("c1")
}

test "a player who doesn't read is cut off, and their outbox stops growing" {
  var state = town_of(["ann"])
  for _ in 0..1000 { state.type_in("ann", "help") }
  outbox = state.take_outbox("ann")
  expect outbox.is_last and outbox.text.size < max_outbox_size + 100
}
