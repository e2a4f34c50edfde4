// What each carrier bears, and how they tire and rest.
import ../orders { Order }
import ../town { play, red_haul, town_of }
import ./helpers { breath_shown, carrier_rows }

// ## Shares

test "a step that puts exactly 120 kg on someone is taken" {
  var state = town_of(["ann"])
  for lines in [
    "join red, order 4, hold 1, hire 2, hire 3, hire 4, rest, rest, push e 10, porter 3 push w",
    "push se, push e, porter 3 push s, push e, rest, push e 8, porter 3 push nw, push e",
    "porter 3 push e, push se, rest, push n 7, hire 5, dismiss 2",
  ] {
    _ = play(edit state, "ann", lines)
  }

  news = play(edit state, "ann", "push n")
  expect news.lines()[1] == "The piano slides 1 square north."
  expect news.contains("Beat 35: carried")
  for share in ["ann          120", "porter 5     103", "porter 3      69", "porter 4      68"] {
    expect news.contains("{share} kg")
  }
}

test "two carriers on one step share its leftover kilos, whoever took hold first" {
  var state = town_of(["ann"])
  grips = each("hold 1, hire 2, hire 3, hire 4", "hire 4, hire 3, hire 2, hold 1")
  news = play(edit state, "ann", "join red, order 2, {grips}, pull n 2")
  for share in ["ann           56", "porter 2      56", "porter 3      64", "porter 4      64"] {
    expect news.contains("{share} kg")
  }
}

test "of the carriers who would bear too much, the one who took hold first is named" {
  var state = town_of(["ann"])
  _ = play(edit state, "ann", "join red, order 4")
  for (grips, named) in [("hire 3, hold 1", "porter 3"), ("dismiss 3, hire 3", "ann")] {
    news = play(edit state, "ann", "{grips}, pull")
    expect news.lines()[1]
      == "You can't lift it: {named} would bear 180 kg, and 120 kg is the limit, so it needs another carrier."
    expect news.contains("Beat 0: on the ground")
  }
}

// ## Breath and rests

test "taking hold gives no breath back" {
  var state = town_of(["ann"])
  _ = play(edit state, "ann", "join red, hold 1, hire 3, pull 3")
  expect breath_shown(edit state, "ann") == "87%"
  for lines in ["hold 2", "let go, hold 1"] {
    _ = play(edit state, "ann", lines)
    expect breath_shown(edit state, "ann") == "87%"
  }
}

test "whoever stands clear gets breath back with each beat" {
  var state = town_of(["ann", "bo"])
  _ = play(edit state, "ann", "join red, hold 1, hire 3, pull 4")
  expect breath_shown(edit state, "ann") == "82%"
  _ = play(edit state, "ann", "let go")
  _ = play(edit state, "bo", "join red, hold 1, pull 1, let go")
  _ = play(edit state, "ann", "hold 1")
  expect breath_shown(edit state, "ann") == "90%"
}

test "a rest drops the calls that were waiting" {
  var state = town_of(["ann", "bo"])
  _ = play(edit state, "bo", "join red, hold 3")
  _ = play(edit state, "ann", "join red, hold 1, push e 3")
  expect play(edit state, "bo", "rest, push e 3")
    == "bo pushes east for 3 beats. Waiting for ann.\n"
  expect red_haul(state).scene.pose == Order.baker.start()
}

test "a rest on the stairs is a poor one, and the crew is told so" {
  var state = town_of(["ann"])
  climbed = play(edit state, "ann", "join red, order 2, hold 1, hire 4, hire 3, push nw, push n 5")
  expect climbed.count("breath 79%") == 3
  news = play(edit state, "ann", "rest")
  expect news.lines()[0]
    == "ann calls a rest. You get some breath back, though it's a poor rest on the stairs."
  expect news.contains("Beat 7: on the ground")
  expect carrier_rows(news) == [
    "1 front-left ann breath 95%",
    "4 back-right porter 4 breath 96%",
    "3 back-left porter 3 breath 95%",
  ]
}
