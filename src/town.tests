import ./haul { Haul }
import ./scene { Scene }

// ## Helpers
// These type straight into a town, with no server. The tests in play/ use them too.

pub fn town_of(players: [Text]) -> Town {
  var state = Town {}, tx = Tx.for_test()
  for name in players { expect state.arrive(edit tx, Name(name)) }
  state
}

pub fn type_in(edit state: Town, name: Name, line: Str, time: Moment = Moment.epoch()) {
  var tx = Tx.for_test()
  state.obey(edit tx, name, commands.parse(line), Now { time, steady: Clock.monotonic() }, Book())
}

// Returns what the player is told in answer to the last of these lines.
pub fn play(edit state: Town, name: Name, lines: Str) -> Text {
  for line in lines.split(',') {
    _ = state.take_outbox(name)
    type_in(edit state, name, line)
  }

  state.take_outbox(name).text
}

// Why this line is refused, which has to change nothing and tell nobody.
pub fn refusal_of(edit state: Town, name: Name, line: Str) -> Text {
  before = state.contents()
  type_in(edit state, name, line) catch refusal {
    expect state.contents() == before
    return refusal.why
  }

  panic("`{line}` wasn't refused")
}

// All that there is to know about the town, in an order that doesn't depend on its tables.
fn Town.contents(self) -> (List<(Name, Player)>, List<(Name, Crew, Bool)>) {
  players = @players.keys().sorted().map(name => (name, copy @players.at(name)))
  (players, @crews.keys().sorted().map(name => (name, copy @crews.at(name), @deserted.has(name))))
}

// The piano of the crew called red, which is the one that most tests join.
pub fn red_haul(state: Town) -> read Haul { state.crews.at("red").haul }

// Ann is alone in that crew, and gets a new piano in this place.
pub fn start_red_at(edit state: Town, place: Scene) {
  state.crews.put("red", crew.ann_alone_at(place))
}

// ## Crews and outboxes

test "a player who is refused by a full crew stays in their own" {
  var state = town_of(["a", "b", "c", "d", "e", "f", "late"])
  for name in ["a", "b", "c", "d", "e", "f"] { type_in(edit state, Name(name), "join full") }
  type_in(edit state, "late", "join own")
  expect type_in(edit state, "late", "join full") fails Refusal { .. }
  expect state.crew_of("late") == "own"
}

test "when there are too many crews, the one that has been deserted longest makes room" {
  var state = town_of(["ann"])
  for index in 0..=max_crews {
    type_in(edit state, "ann", "join c{index}")
    type_in(edit state, "ann", "rest")
    _ = state.take_outbox("ann")
  }

  expect state.crews.size() == max_crews
  expect not state.crews.has("c0") and state.crews.has("c1")
}

test "a player who doesn't read is cut off, and their outbox stops growing" {
  var state = town_of(["ann"])
  for _ in 0..1000 { type_in(edit state, "ann", "help") }
  outbox = state.take_outbox("ann")
  expect outbox.is_last and outbox.text.size < max_outbox_size + 100
}

// ## Any play at all

type Someone = ann | bo | cy

type Typed =
  | join_red
  | join_blue
  | leave
  | hold_1
  | hold_3
  | let_go
  | hire_3
  | hire_4
  | dismiss_3
  | porter_3_brace
  | push_e
  | nudge
  | rest
  | back
  | order_1
  | order_2
  | order_2_anyway

type Step = types(Someone, Typed) | hangs_up(Someone) | time_passes

fn Town.expect_rosters_agree(self) {
  for name in @players.keys() {
    crews = @crews.keys_where((_, crew) => crew.members.has(name))
    expect crews == if @players.at(name).crew is some(crew_name) { [crew_name] } else { [] }
  }

  for crew_name in @crews.keys() {
    crew = @crews.at(crew_name)
    expect crew.members.all(member => @players.has(member))
    expect @deserted.has(crew_name) == crew.members.is_empty()
    for carrier in crew.haul.carriers {
      expect carrier.name.starts_with("porter ") or crew.members.has(Name(carrier.name))
    }
  }
}

// No step here gets a piano as far as the tram.
fn Town.expect_pianos_kept(self, earlier: Town) {
  for crew_name in earlier.crews.keys_where((_, crew) => crew.haul.beats > 0) {
    was = earlier.crews.at(crew_name).haul
    expect @crews.get(crew_name) is some(crew)
      and crew.haul.scene.order == was.scene.order
      and crew.haul.beats >= was.beats
  }
}

fn Town.let_30_seconds_pass(edit self) {
  var tx = Tx.for_test()
  later = Now { time: Moment.epoch(), steady: Clock.monotonic() + 30s }
  for crew_name in @overdue_crews(later) { @hurry(edit tx, crew_name, later) }
}

// Three players who are carrying a piano take these steps, and the town is checked after each.
fn town_after(steps: [Step]) -> Town {
  var state = town_of(["ann", "bo", "cy"]), tx = Tx.for_test()
  for (name, grip) in [("ann", 1), ("bo", 3), ("cy", 4)] {
    for line in ["join red", "hold {grip}"] { type_in(edit state, Name(name), line) }
  }

  for name in ["ann", "bo", "cy"] { type_in(edit state, Name(name), "push e") }
  for step in steps {
    earlier = copy state
    match step {
      :types(who, typed) => {
        name = Name(who.name)
        _ = state.arrive(edit tx, name)
        before = state.contents()
        type_in(edit state, name, typed.name.replace("_", " ")) catch _ {
          expect state.contents() == before
        }
      }
      :hangs_up(who) => if state.players.has(Name(who.name)) {
        state.depart(edit tx, Name(who.name))
      }
      :time_passes => state.let_30_seconds_pass()
    }

    state.expect_rosters_agree()
    if step is not :types(_, :order_2_anyway) { state.expect_pianos_kept(earlier) }
  }

  state
}

test "whatever is typed, a refusal changes nothing, no piano is lost, and leavers let go" (
  steps: [Step],
) {
  _ = town_after(steps)
}

// Only this player types, and they don't reach for a grip, since there may be none with room.
fn Town.wait_out_the_others(edit self, name: Name) {
  for line in ["nudge", "follow"] {
    type_in(edit self, name, line) catch _ {}
  }

  @let_30_seconds_pass()
}

test "whatever has happened, any member can get past silent carriers in 30 seconds" (
  steps: [Step],
  who: Someone,
) {
  var state = town_after(steps), tx = Tx.for_test()
  name = Name(who.name)
  _ = state.arrive(edit tx, name)
  if state.players.at(name).crew is none { type_in(edit state, name, "join red") }

  // Someone whose call is waiting isn't silent, so those calls are played first.
  state.let_30_seconds_pass()
  state.wait_out_the_others(name)

  if each("order", "dismiss") == "order" {
    expect type_in(edit state, name, "order 2 anyway") succeeds
  } else {
    for carrier in copy state.crews.at(state.crew_of(name)).haul.carriers {
      if carrier.name == name { continue }
      expect type_in(edit state, name, "dismiss {carrier.grip.number()}") succeeds
    }
  }
}
