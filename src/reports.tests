import random
import ./haul { held, held_where_room }
import ./moves { Repertoire }
import ./piano { Grip }
import ./scene { Scene, ends }

// Bo pushes from the back-right grip, and the others follow. Returns the words for that beat.
fn Haul.bo_pushes(edit self, direction: Direction) -> Text {
  beat = @beat([Attempt { grip: :back_right, effort: :push(direction) }], false)
  beat_line(self, beat, 1)
}

test "a stuck piano's corner is named, with the ways out" {
  var haul = held(Scene(:baker), ends)
  expect haul.bo_pushes(:se) == "The piano slides 1 square southeast."
  _ = haul.bo_pushes(:e)
  expect haul.bo_pushes(:e) == """
    STUCK: the front-right corner would hit a gatepost.
    There's room to: slide w nw n.
    """
}

test "a carrier who has no room is named, with their corner" {
  var haul = held(Scene(:baker), ends)
  _ = haul.bo_pushes(:ne)
  expect haul.bo_pushes(:e)
    .starts_with("STUCK: ann, at the front-left corner, would walk into a gatepost.")
}

table kind_of(motion: Motion) -> Str {
  :slide(_)    => "slide"
  :spin(_)     => "spin"
  :veer(_, _)  => "veer"
  :swing(_, _) => "swing"
}

test "a stuck crew is told that its move has room exactly if the same calls would now get by" {
  set_time_limit(120s)
  repertoire = Repertoire()
  var rng = random.new(1), cleared = Set<Text>()
  for seed in 0..400 {
    order = Order.all[rng.below(Order.all.size)]
    start =
      held_where_room(scene.anywhere(order, u64(seed)), Grip.all.filter(_ => rng.below(4) > 0))
    for move in repertoire.open_to(order.shape, start.scene.pose.heading) {
      if not moves.includes(move.teams, moves.team_of(start.grips())) { continue }
      attempts = move.attempts(start.grips())
      var haul = copy start
      beat = haul.beat(attempts, false)
      reply = beat_line(haul, beat, 1)
      was_stuck = reply.starts_with("STUCK: ") and not reply.contains("on the way aboard")
      if was_stuck and haul.beat(attempts, false) is :moved(_) | :too_steep(_) {
        expect reply.lines()[1] == "They've stepped aside, so that move has room now."
        cleared.add(kind_of(move.motion))
      } else {
        expect not reply.contains("stepped aside")
      }
    }
  }

  expect cleared.size == 4
}

test "the status gives each carrier's share and breath" {
  var haul = held(Scene(:baker), ends)
  _ = haul.bo_pushes(:e)
  expect status(haul, :away(12)) == """
    Beat 1: carried, facing east. The tram is due in 12 s.
      1 front-left  ann           90 kg  breath 97%
      4 back-right  bo            90 kg  breath 96%
    """
}

test "on the stairs, the status gives each carrier their own share" {
  var haul = held(Scene(:doctor), [:front_left, :back_right, :back_left])
  _ = haul.bo_pushes(:nw)
  for _ in 0..5 { _ = haul.bo_pushes(:n) }
  expect status(haul, :away(12)) == """
    Beat 6: carried, facing north. The tram is due in 12 s.
      1 front-left  ann           56 kg  breath 84%
      4 back-right  bo            92 kg  breath 74%
      3 back-left   cy            92 kg  breath 79%
    """
}
