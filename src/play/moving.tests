// The move that a crew's calls come to, and what they're told when it's stuck.
import ../town { play, town_of }
import ./helpers { carrier_rows }

// ## Calls

test "pushes go diagonally only if the weaker axis has at least half the force" {
  five = "hold 1, hire 2, hire 3, hire 4, hire 5"
  (lines, way) = each<(Text, Text)>(
    ("{five}, porter 2 push e, porter 4 push e, porter 5 push se, porter 3 push n, push n", "east"),
    (
      "{five}, hire 6, porter 2 push s, porter 3 push ne, porter 4 push se, porter 5 push se, porter 6 push se, push ne",
      "east",
    ),
    ("hold 1, hire 3, hire 4, porter 3 push n, porter 4 push e, push e", "northeast"),
  )
  var state = town_of(["ann"])
  news = play(edit state, "ann", "join red, {lines}")
  expect news.lines()[1] == "The piano slides 1 square {way}." and news.contains("Beat 1: carried")
}

test "of two braces in one half, the lower-numbered grip is the pivot" {
  var state = town_of(["ann"])
  _ = play(edit state, "ann", "join red, order 12, hold 1, hire 4, hire 3")
  _ = play(edit state, "ann", "porter 3 push e, porter 4 push e, push e")
  news = play(edit state, "ann", "porter 4 brace, porter 3 brace, push e")
  expect news.lines()[1] == "The piano swings 45 degrees clockwise around porter 3."
  expect news.contains("Beat 2: carried, facing northeast.")
}

test "pushes at right angles slide and turn the piano at once" {
  var state = town_of(["ann"])
  news = play(edit state, "ann", "join red, order 12, hold 1, hire 3, porter 3 push n, push e")
  expect news.lines()[1] == "The piano slides 1 square northeast, turning 45 degrees clockwise."
  expect news.contains("Beat 1: carried") and news.count(" 110 kg") == 2
}

test "calls that move nothing say why, and each takes a beat and some breath" {
  var state = town_of(["ann"])
  expect play(edit state, "ann", "join red, hold 1, hire 3, porter 3 push, push").lines()[1]
    == "You strain against each other, and it goes nowhere."
  expect play(edit state, "ann", "porter 3 brace, pull").lines()[1]
    == "The bracing holds it fast. To swing it, brace one end and push the other sideways."
  news = play(edit state, "ann", "wait")
  expect news.lines()[..2] == ["ann follows.", "Nobody pushes or pulls, and a beat goes by."]
  expect news.contains("Beat 3: carried")
  expect carrier_rows(news)
    == ["1 front-left ann 90 kg breath 88%", "3 back-left porter 3 90 kg breath 90%"]
}

// ## Being stuck

const beside_a_corner =
  "join red, order 2, hold 2, hire 3, hire 1, push nw, push n 2, push ne, hire 6"

test "a side carrier isn't stopped by a wall whose corner they only pass" {
  var state = town_of(["ann"])
  news = play(edit state, "ann", "{beside_a_corner}, push nw")
  expect news.lines()[1] == "The piano slides 1 square northwest."
  expect news.contains("Beat 5: carried")
  for share in ["ann           49", "porter 3      74", "porter 1      49", "porter 6      68"] {
    expect news.contains("{share} kg")
  }
}

test "a side carrier is stopped by a wall that they would walk into" {
  var state = town_of(["ann"])
  expect play(edit state, "ann", "{beside_a_corner}, push n").lines()[1]
    == "STUCK: porter 6, at the right side, would walk into the wall."
}

const by_the_fountain = "join red, order 4, hold 1, hire 2, hire 3, hire 4"

test "a crew is told when the neighbor who stopped it has stepped aside" {
  var state = town_of(["ann"])
  news = play(edit state, "ann", "{by_the_fountain}, rest, push e 10")
  expect news.lines()[1..5] == [
    "The piano slides 5 squares east.",
    "STUCK: porter 2, at the front-right corner, would walk into the flower seller.",
    "They've stepped aside, so that move has room now.",
    "There's room to: slide e w.",
  ]
  expect news.contains("Beat 7: carried")
  expect play(edit state, "ann", "push e").lines()[1] == "The piano slides 1 square east."
}

test "a neighbor who steps in front of another carrier hasn't stepped aside" {
  var state = town_of(["ann"])
  news = play(edit state, "ann", "{by_the_fountain}, push e 10")
  expect news.lines()[2..4] == [
    "STUCK: ann, at the front-left corner, would walk into the flower seller.",
    "There's room to: slide w.",
  ]
  expect news.contains("Beat 6: carried")
}
