// What the tests in this folder share, besides the helpers of town.tests and main.tests.
import random
import server/scenarios
import ../grid { Direction }
import ../main { receive, send }
import ../names { Name }
import ../town { Town, play, type_in }

// ## In a town

// Each carrier's row from the end of a reply, with single spaces, as in
// "1 front-left ann 90 kg breath 97%".
pub fn carrier_rows(news: Str) -> List<Text> {
  news.lines().filter(line => line.ends_with("%")).map(row => row.words().list().join(" "))
}

// The breath that `look` shows for this carrier, such as "87%".
pub fn breath_shown(edit state: Town, name: Name) -> Text {
  view = play(edit state, name, "look")
  row = view.lines().first_where(line => line.contains(" {name} ")) else panic("they have hold")
  row.cut_last(' ').1 else panic("a row has several words")
}

// Ann changes grips, shoves the piano about and takes moves back, at random.
pub fn random_line(edit rng: random.Rng) -> Text {
  grip = 1 + rng.below(6)
  call = match rng.below(6) {
    0 => "brace"
    else => "push {Direction.all[rng.below(8)].name} {1 + rng.below(8)}"
  }

  match rng.below(13) {
    0 => "hold {grip}"
    1 | 2 => "hire {grip}"
    3 => "dismiss {grip}"
    4 => "rest"
    5 | 6 | 7 => "porter {grip} {call}"
    8 => "back"
    else => call
  }
}

// The tram is away. Returns what her crew is told.
pub fn blunder(edit state: Town, line: Str) -> Text {
  type_in(edit state, "ann", line, Moment.from_ms(20_000)) catch _ {}
  state.take_outbox("ann").text
}

// ## On a server

// Ann's and Bo's calls that take the baker's upright to the edge of the track.
pub fn route_to_the_summit() -> List<(Text, Text)> {
  [
    ("pull 12", "push 12"),
    ("pull ne", "push ne"),
    ("push n", "brace"),
    ("push nw", "push se"),
    ("rest", "rest"),
    ("pull 8", "push 8"),
    ("push w 3", "push w 3"),
    ("push w", "brace"),
    ("push sw", "brace"),
    ("push e", "push e"),
    ("rest", "rest"),
    ("push n 4", "push n 4"),
  ]
}

// A player takes the baker's upright to the tram with a porter, and returns what they're last told.
pub fn deliver_with_a_porter(name: Str, extra_rests: Int = 0) -> Text {
  _ = send(name, "hold 1\nhire 3{"\nrest".repeat(extra_rests)}")
  for (own, porters) in route_to_the_summit() {
    lines = if own == "rest" { "rest\nrest" } else { "porter 3 {porters}\n{own}" }
    expect not send(name, lines).contains("STUCK")
  }

  _ = receive(name)
  expect scenarios.becomes_true(46s, () => receive(name).contains("Ding ding!"))
  send(name, "push n") + receive(name)
}

pub fn records() -> Text { send("reader", "reader\nrecords") }
