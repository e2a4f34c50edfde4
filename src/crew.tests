import ./grid { Cell, Direction, Turn }
import ./haul { held }
import ./piano { Motion, Pose }
import ./scene { Scene, scene_at }

fn now() -> Now { Now { time: Moment.epoch(), steady: Clock.monotonic() } }

fn Crew.push(edit self, name: Name, direction: Direction, beats: RunLength = 1) -> Text {
  @act(name, :call(Call { effort: :push(direction), beats }), now())
}

// Ann has the front of the baker's upright, and Bo has the back.
fn pair() -> Crew {
  var crew = Crew()
  _ = crew.join("ann")
  _ = crew.join("bo")
  _ = crew.act("ann", :hold(:front_left), now())
  _ = crew.act("bo", :hold(:back_left), now())
  crew
}

// Nobody has hold of the piano yet.
pub fn ann_alone_at(place: Scene) -> Crew { Crew { members: ["ann"], haul: held(place, []) } }

test "the piano waits for everyone's call, and goes as far as the shortest" {
  var crew = pair()
  expect crew.push("ann", :e, 5) == "ann pushes east for 5 beats. Waiting for bo."
  expect crew.haul.beats == 0
  expect crew.push("bo", :e, 3).contains("\nThe piano slides 3 squares east.\n")
  expect crew.haul.scene.pose.center == Cell { x: 8, y: 18 }
  expect crew.push("bo", :e) == "bo pushes east. Waiting for ann."
}

test "calls that are just enough to turn the piano do so, whoever typed first" {
  calls: List<(Name, Grip, Direction)> = [
    ("ann", :front_left, :w),
    ("bo", :front_right, :s),
    ("cy", :back_left, :s),
    ("di", :left, :n),
  ]
  var crew = Crew { haul: Haul(:mayor) }
  for (name, grip, _) in calls {
    _ = crew.join(name)
    _ = crew.act(name, :hold(grip), now())
  }

  // A turn here hits the wall, where a plain slide would have room.
  var news = ""
  for (name, _, direction) in each(calls, calls.reversed()) { news = crew.push(name, direction) }
  expect news.contains("STUCK: the back-right corner would hit the wall.")
}

test "a run stops at the first snag, which is marked on the drawing" {
  var crew = pair()
  _ = crew.act("ann", :call(Call { effort: :follow }), now())
  news = crew.push("bo", :w, 20)
  expect news.contains("slides 1 square west.\nSTUCK: bo, at the back-left corner")
  expect news.contains("\n!!BO[][][][]AN")
  expect crew.haul.beats == 2
}

test "a run stops when someone's breath gives out" {
  var crew = pair()
  for direction in [Direction.e, Direction.w] {
    _ = crew.push("ann", direction, 12)
    news = crew.push("bo", direction, 12)
    expect news.contains("set down safely where it is: ann is out of breath") == (direction == :w)
  }

  expect crew.haul.beats == 22
}

test "when someone leaves, the piano is set down, and a call that was waiting doesn't move it" {
  var crew = pair()
  for name in ["ann", "bo", "ann"] { _ = crew.push(Name(name), :e) }
  expect crew.leave("bo") == """
    bo leaves the crew.
    The piano is set down safely where it is: it needs a carrier in front (grip 1, 2 or 5) and one behind (3, 4 or 6).
    The grips have changed, so call again.
    """
  expect crew.haul.scene.pose.center == Cell { x: 6, y: 18 }
}

test "someone who isn't carrying can come and go without upsetting a call" {
  var crew = pair()
  _ = crew.push("ann", :e)
  _ = crew.join("cy")
  expect crew.push("cy", :e) fails Refusal { why: "You don't have hold of it. Try `hold 1`." }
  expect crew.leave("cy") == "cy leaves the crew."
  expect crew.push("bo", :e).contains("slides 1 square east")
}

test "nobody can swap a piano that others are moving" {
  var crew = pair()
  for name in ["ann", "bo"] { _ = crew.push(Name(name), :e) }
  expect crew.act("ann", :start(:mayor, each(false, true)), now()) fails Refusal { .. }
  _ = crew.act("bo", :let_go, now())
  expect crew.act("ann", :start(:mayor, says_anyway: true), now())
    .contains("Order 4: the mayor's concert grand")
}

test "a call that was waiting doesn't outlast its piano" {
  var crew = pair()
  _ = crew.push("ann", :e)
  _ = crew.act("bo", :start(:mayor, says_anyway: false), now())
  expect crew.hurry(after(30s)) is none and crew.haul.beats == 0
}

test "a crew has room for six" {
  var crew = Crew()
  for index in 0..6 { _ = crew.join(Name("p{index}")) }
  expect crew.join("late") fails Refusal { why: "That crew is full." }
}

fn after(delay: Duration) -> Now { Now { ..now(), steady: now().steady + delay } }

test "a carrier who goes quiet holds the crew up once, and is waited for again after they act" {
  var crew = pair()
  _ = crew.push("ann", :e)
  expect crew.hurry(after(29s)) is none
  expect crew.hurry(after(30s)) is some(news) and news.contains("slides 1 square east")
  expect crew.hurry(after(60s)) is none
  expect crew.push("ann", :e).contains("slides 1 square east")

  expect crew.push("bo", :e).ends_with("Waiting for ann.")
  _ = crew.push("ann", :e)
  expect crew.push("ann", :e).ends_with("Waiting for bo.")
}

test "changing a call doesn't put off its deadline" {
  var crew = pair()
  _ = crew.push("ann", :e)
  _ = crew.act("ann", :call(Call { effort: :brace }), after(20s))
  expect crew.is_overdue(after(30s))
}

test "one player can slide and turn a piano with a porter, who otherwise follows" {
  var crew = Crew()
  _ = crew.join("ann")
  _ = crew.act("ann", :hold(:front_left), now())
  _ = crew.act("ann", :hire(:back_left), now())
  expect crew.push("ann", :e, 12).contains("slides 12 squares east")
  _ = crew.push("ann", :ne)

  expect crew.act("ann", :direct(:back_left, Call { effort: :brace }), now())
    == "At ann's word, porter 3 braces."
  expect crew.push("ann", :n).contains("swings 45 degrees anticlockwise around porter 3")
}

test "a porter or a daydreamer can be sent off, but not a player who's paying attention" {
  var crew = pair()
  expect crew.act("ann", :dismiss(:back_left), now()) fails Refusal { .. }
  expect crew.act("ann", :direct(:back_left, Call { effort: :brace }), now()) fails Refusal { .. }

  _ = crew.act("ann", :hire(:back_right), now())
  _ = crew.push("ann", :e)
  _ = crew.hurry(after(30s))
  expect crew.act("ann", :dismiss(:back_left), now()) == "ann waves bo off the piano."
  expect crew.act("ann", :dismiss(:back_right), now()).contains("set down safely")
}

// ## Nudges

// Ann and Bo have hold, and Cy doesn't.
fn trio() -> Crew {
  var crew = pair()
  _ = crew.join("cy")
  crew
}

test "a nudge that no player answers drops the porters' calls, and takes no beat" {
  var crew = Crew()
  for name in ["ann", "bo"] { _ = crew.join(Name(name)) }
  _ = crew.act("ann", :hold(:front_left), now())
  _ = crew.act("ann", :hire(:back_left), now())
  _ = crew.act("ann", :direct(:back_left, Call { effort: :push(:e) }), now())
  before = copy crew.haul
  expect crew.act("ann", :nudge, now()) fails Refusal {
    why: "You have hold of it, so make a call instead, such as `follow`.",
  }

  expect crew.act("bo", :nudge, now()) == "bo nudges the crew. Waiting for ann."
  expect crew.hurry(after(29s)) is none
  expect crew.hurry(after(30s)) == """
    The crew stops waiting for ann, who will just follow until they call again.
    No player has called, so the piano stays as it is.
    """
  expect crew.haul == before
  expect crew.act("bo", :nudge, now()) fails Refusal { why: "There's no player to wait for." }
  expect crew.act("ann", :call(Call { effort: :follow }), now()).contains("Nobody pushes or pulls")
  expect crew.haul.scene.pose == before.scene.pose
}

test "a nudge doesn't put off the wait that a call began, or drop the call" {
  var crew = trio()
  _ = crew.push("ann", :e)
  expect crew.act("cy", :nudge, after(20s)) == "cy nudges the crew. Waiting for bo."
  expect crew.hurry(after(30s)) is some(news) and news.contains("slides 1 square east")
}

test "whatever ends a call's wait ends a nudge's too" {
  var crew = trio()
  _ = crew.act("cy", :nudge, now())
  (name, action, news) = each<(Name, Action, Text)>(
    ("cy", :hold(:back_right), "The grips have changed, so the nudge is off."),
    ("cy", :hire(:back_right), "The grips have changed, so the nudge is off."),
    ("bo", :let_go, "The grips have changed, so the nudge is off."),
    ("bo", :rest, "bo calls a rest."),
    ("bo", :start(:mayor, says_anyway: false), "bo sends for another piano."),
  )
  expect crew.act(name, action, now()).contains(news)
  expect crew.hurry(after(30s)) is none and crew.is_attentive("ann")
}

test "carriers who all answer a nudge move at once, and miss nothing" {
  var crew = trio()
  _ = crew.act("cy", :nudge, now())
  _ = crew.push("ann", :e)
  expect crew.push("bo", :e).contains("slides 1 square east")
  expect crew.hurry(after(30s)) is none
}

test "a player who is refused because someone has hold is told how to go on without them" {
  var crew = trio()
  for name in ["ann", "bo"] { _ = crew.push(Name(name), :e) }
  action = each<Action>(:dismiss(:back_left), :start(:mayor, says_anyway: false))
  why = crew.act(each<Name>("ann", "cy"), action, now()) catch refusal { refusal.why }
  expect why.ends_with(
    ". To go on without a silent player, `nudge` (or make a call, if you have hold) and wait 30 seconds."
  )
}

// ## Taking a move back

test "a carrier who missed a call can take back the move that was made without them" {
  var crew = pair()
  _ = crew.push("ann", :e, 3)
  _ = crew.hurry(after(30s))
  expect crew.act("bo", :back, now()).starts_with("bo takes the last move back.")
  expect crew.haul.scene.pose == Order.baker.start()
  expect crew.push("ann", :e).ends_with("Waiting for bo.")
}

test "taking a move back ends a nudge's wait, and drops the porters' calls" {
  var crew = trio()
  for name in ["ann", "bo"] { _ = crew.push(Name(name), :e) }
  _ = crew.act("ann", :hire(:back_right), now())
  _ = crew.act("ann", :direct(:back_right, Call { effort: :brace }), now())
  _ = crew.act("cy", :nudge, now())
  _ = crew.act("ann", :back, now())
  expect crew.hurry(after(30s)) is none
  _ = crew.push("ann", :e)
  expect crew.push("bo", :e).contains("slides 1 square east")
}

test "a run that comes full circle is the last move" {
  place = scene_at(:butcher, 16, 10, :e)
  var crew = ann_alone_at(place)
  for action in [Action.hold(:back_right), :hire(:left), :direct(:left, Call { effort: :brace })] {
    _ = crew.act("ann", action, now())
  }

  expect crew.act("ann", :call(Call { effort: :push(none), beats: 8 }), now())
    .contains("swings 360 degrees")
  expect crew.haul.scene.pose == place.pose
  expect crew.act("ann", :back, now()).contains("Beat 8: on the ground")
  expect crew.haul.scene.pose == place.pose
}

// ## Whole deliveries

// The fewest moves that get the piano aboard, or none if it can't be done.
fn shortest_route(order: Order, grips: [Grip]) -> List<Motion>? {
  var motions = Direction.all.map(direction => Motion.slide(direction))
  for turn in Turn.all {
    motions.push(:spin(turn))
    for grip in grips { motions.push(:swing(grip, turn)) }
  }

  var waiting = Deque<(Scene, List<Motion>)>(), seen = Set<Pose>()
  waiting.push_back((Scene(order), []))
  while waiting.pop_front() is some((scene, route)) {
    if scene.is_aboard() { return route }
    for motion in motions {
      var next = copy scene
      if next.shift(motion, grips, motion == :slide(:n)) is none and seen.add(next.pose) {
        waiting.push_back((next, route + [motion]))
      }
    }
  }

  none
}

// The effort at this grip that helps to make this motion.
fn effort_for(motion: Motion, heading: Direction, grip: Grip) -> Effort {
  side = if grip.is_in_front { 2 } else { -2 }
  match motion {
    :slide(direction) => :push(direction)
    :swing(pivot, _) if pivot == grip => :brace
    :swing(pivot, _) if pivot.is_in_front == grip.is_in_front => :follow
    :spin(turn) | :swing(_, turn) => :push(heading.rotated(side * turn.eighths))
    :veer(_, _) => panic("a route has no veers")
  }
}

// Everyone calls for this motion, resting or trying again until it's made. Returns the last news.
fn Crew.make(edit self, motion: Motion) -> Text {
  pose = @haul.scene.pose
  var news = ""
  for _ in 0..20 {
    if @haul.trouble() is not none { _ = @act("p1", :rest, now()) }
    for carrier in copy @haul.carriers {
      // Two against one would slide the piano as well as spin it, so one from each end does that.
      first = @haul.grips().first_where(grip => grip.is_in_front == carrier.grip.is_in_front)
      is_spare = motion is :spin(_) and first != carrier.grip
      effort: Effort = if is_spare {
        :follow
      } else {
        effort_for(motion, pose.heading, carrier.grip)
      }

      news = @act(Name(carrier.name), :call(Call { effort }), now())
    }

    if @haul.scene.pose != pose { return news }
  }

  panic("the crew got stuck at {motion}: {news}")
}

fn grips_at(numbers: [Int]) -> List<Grip> { numbers.map(number => Grip.all[number - 1]) }

test "a crew of players can deliver each of orders 1 to 4, past its neighbors and up its stairs" {
  set_time_limit(120s)
  (order, grips) = each(
    (Order.baker, grips_at([1, 4])),
    (Order.baker, grips_at([1, 2, 3, 4])),
    (Order.doctor, grips_at([1, 2, 3, 4])),
    (Order.doctor, grips_at([1, 3, 4])),
    (Order.priest, grips_at([2, 4])),
    (Order.priest, grips_at([1, 2, 3, 4])),
    (Order.mayor, grips_at([1, 2, 3, 4])),
  )
  var crew = Crew { haul: Haul(order) }
  for index, grip in grips {
    name = Name("p{index + 1}")
    _ = crew.join(name)
    _ = crew.act(name, :hold(grip), now())
  }

  for motion in shortest_route(order, grips) else panic("there's no way up") {
    if crew.make(motion).contains("DELIVERED") { break }
  }

  expect crew.take_finish()?.order == order
  expect crew.haul.scene.order == order.following() and crew.haul.carriers.is_empty()
}

// ## Any play at all

type Player = ann | bo | cy

type Step =
  | come(Player)
  | go(Player)
  | act(Player, Action)
  | push(Player, Direction)
  | nudge(Player)
  | time_passes

test "whatever players do, the crew never waits without a deadline or for someone who has left" (
  steps: [Step],
) {
  var crew = trio(), is_nudged = false
  for step in steps {
    {
      crew.try_step(step)
      if step is :nudge(who) | :act(who, :nudge) and crew.has(who) { is_nudged = true }
    } catch _ {}

    if crew.deadline is none { is_nudged = false } else { expect not crew.awaited().is_empty() }
    for name in crew.awaited() { expect crew.members.has(Name(name)) }
    has_player_call = crew.calls.any((grip, _) => crew.haul.holder(grip) != porter_name(grip))
    expect (crew.deadline is not none) == (has_player_call or is_nudged)
    expect crew.look(now()).contains("[]")
  }
}

fn Crew.try_step(edit self, step: Step) {
  match step {
    :come(who) if not @has(who) => _ = @join(Name(who.name))
    :go(who) if @has(who) => _ = @leave(Name(who.name))
    :act(who, action) if @has(who) => _ = @act(Name(who.name), action, now())
    :push(who, direction) if @has(who) => _ = @push(Name(who.name), direction, 5)
    :nudge(who) if @has(who) => {
      _ = @act(Name(who.name), :nudge, now())
      expect @deadline is not none
    }
    :time_passes => {
      _ = @hurry(after(30s))
      expect @deadline is none
    }
    else => {}
  }
}

fn Crew.has(self, who: Player) -> Bool { @members.has(Name(who.name)) }
