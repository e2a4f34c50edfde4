// Puts what happens to a piano into words.
import ./drawing
import ./efforts { Attempt }
import ./grid { Direction, Turn }
import ./haul { Beat, Haul, Run, Trouble, shares }
import ./load
import ./orders { Order }
import ./piano { Motion }
import ./scene { Snag }
import ./tram { Tram }

pub fn order_summary(order: Order) -> Text {
  "{order.customer}'s {order.instrument}, {order.weight} kg, up {order.address}"
}

pub fn tram_line(tram_now: Tram) -> Text {
  match tram_now {
    :standing(seconds) => "The tram is in, and leaves in {seconds} s."
    :away(seconds) => "The tram is due in {seconds} s."
  }
}

pub fn tram_bell(tram_now: Tram) -> Text {
  match tram_now {
    :standing(seconds) => "Ding ding! The tram is in, for {seconds} s."
    :away(seconds) => "The tram pulls away. It's back in {seconds} s."
  }
}

pub fn timetable(tram_now: Tram) -> Text {
  "{tram_line(tram_now)} It comes every {tram.period_seconds} s, and stops for {tram.stop_seconds} s."
}

// The order, the whole street, and the state of the piano and its carriers.
pub fn briefing(haul: Haul, tram_now: Tram) -> Text {
  order = haul.scene.order
  [
    "Order {order.number()}: {order_summary(order)}. Get it onto the tram at the top.",
    drawing.whole_street(haul, tram_now.is_in()),
    drawing.legend,
    status(haul, tram_now),
  ].join("\n")
}

// The close view, and the state of the piano and its carriers.
pub fn situation(haul: Haul, tram_now: Tram, snag: Snag? = none) -> Text {
  "{drawing.close_view(haul, tram_now.is_in(), snag?.cell)}\n{status(haul, tram_now)}"
}

fn status(haul: Haul, tram_now: Tram) -> Text {
  posture = if haul.is_lifted { "carried" } else { "on the ground" }
  var text = "Beat {haul.beats}: {posture}, facing {haul.scene.pose.heading.title}. "
  text.add(tram_line(tram_now))
  kilos = shares(haul.scene, haul.carriers)
  for index, carrier in haul.carriers {
    place = "{carrier.grip.number()} {carrier.grip.title}"
    share = if haul.is_lifted { "{kilos[index]} kg" } else { "" }
    breath = "breath {load.percent(haul.breath(carrier.name))}%"
    text.add("\n  {place.pad_end(14)}{carrier.name.pad_end(13)}{share.pad_start(6)}  {breath}")
  }

  text
}

pub fn call_line(haul: Haul, name: Str, attempt: Attempt, beats: Int) -> Text {
  direction = attempt.direction(haul.scene.pose.heading)
  way = direction?.title else ""
  length = if beats > 1 { " for {beats} beats" } else { "" }
  match attempt.effort {
    :push(_) => "{name} pushes {way}{length}."
    :pull(_) => "{name} pulls {way}{length}."
    :brace => "{name} braces."
    :follow => "{name} follows."
  }
}

// How each beat went, and where that leaves the crew. `haul` is as the run left it.
pub fn run_lines(haul: Haul, run: Run, tram_now: Tram) -> Text {
  var lines = run.beats.chunks_by(beat => beat).map(same => beat_line(haul, same[0], same.size))
  if run.is_set_down { lines.push(set_down_line(haul)) }
  lines.push(match run.beats.last() {
    some(:boarded) => drawing.close_view(haul, is_tram_in: true)
    some(:stuck(_, snag) | :misses_tram(snag)) => situation(haul, tram_now, snag)
    else => situation(haul, tram_now)
  })

  lines.join("\n")
}

// `haul` is as the beat left it. `count` is how many beats in a row went the same way.
fn beat_line(haul: Haul, beat: Beat, count: Int) -> Text {
  match beat {
    :moved(motion) => "The piano {motion_words(haul, motion, count)}."
    :boarded => "HEAVE! The piano rolls aboard the tram."
    :stalled(:no_effort) => "Nobody pushes or pulls, and a beat goes by."
    :stalled(:canceled_out) => "You strain against each other, and it goes nowhere."
    :stalled(:held_fast) =>
      "The bracing holds it fast. To swing it, brace one end and push the other sideways."
    :stuck(motion, snag) => stuck_lines(haul, motion, snag)
    :misses_tram(snag) =>
      "STUCK: on the way aboard, {snag_words(haul, snag)}. Line it up with the berth, side on."
    :tram_away => "It's lined up, but the tram isn't in. Push again when it is."
    :cannot_lift(trouble) => "You can't lift it: {trouble_words(trouble)}."
    :too_steep(trouble) => "You can't take that step: {trouble_words(trouble)}."
  }
}

// The snag is from the start of the beat, and the neighbors have taken a step since.
fn stuck_lines(haul: Haul, motion: Motion, snag: Snag) -> Text {
  var text = "STUCK: {snag_words(haul, snag)}.\n"
  if haul.scene.snag(motion, haul.grips()) is none {
    text.add("They've stepped aside, so that move has room now.\n")
  }

  text + room_line(haul)
}

pub fn set_down_line(haul: Haul) -> Text {
  why = haul.trouble() else panic("a piano is only set down unasked if it can't be held")
  "The piano is set down safely where it is: {trouble_words(why)}."
}

fn trouble_words(trouble: Trouble) -> Text {
  match trouble {
    :unbalanced => "it needs a carrier in front (grip 1, 2 or 5) and one behind (3, 4 or 6)"
    :spent(name) => "{name} is out of breath, and needs a rest"
    :overloaded(name, kilos) => "{name} would bear {kilos} kg, and {load.max_share} kg is the limit, so it needs another carrier"
  }
}

fn motion_words(haul: Haul, motion: Motion, count: Int) -> Text {
  squares = count.with_noun("square", "squares")
  degrees = "{45 * count} degrees"
  match motion {
    :slide(direction) => "slides {squares} {direction.title}"
    :spin(turn) => "spins {degrees} {turn.title}"
    :veer(direction, turn) => "slides {squares} {direction.title}, turning {degrees} {turn.title}"
    :swing(grip, turn) =>
      "swings {degrees} {turn.title} around {haul.holder(grip) else panic("a pivot is held")}"
  }
}

pub fn snag_words(haul: Haul, snag: Snag) -> Text {
  obstacle: Str = match snag.obstacle {
    :fixture(tile) => tile.title
    :neighbor(name) => name
    :empty_berth => "the edge of the track, which you can only cross in a straight push"
  }

  match snag.part {
    :corner(corner) => "the {corner.title} corner would hit {obstacle}"
    :carrier(grip) => {
      name = haul.holder(grip) else panic("only a carrier's walk is checked")
      place = if grip is :left | :right { "side" } else { "corner" }
      "{name}, at the {grip.title} {place}, would walk into {obstacle}"
    }
  }
}

// The ways out of a tight spot.
fn room_line(haul: Haul) -> Text {
  grips = haul.grips()
  var ways = List<Text>()
  slides = Direction.all.filter(direction => haul.scene.snag(:slide(direction), grips) is none)
  if not slides.is_empty() {
    ways.push("slide {slides.map(direction => direction.name).join(" ")}")
  }

  for turn in Turn.all {
    if haul.scene.snag(:spin(turn), grips) is none { ways.push("spin {turn.title}") }
    pivots =
      haul.carriers.filter(carrier => haul.scene.snag(:swing(carrier.grip, turn), grips) is none)
    if not pivots.is_empty() {
      ways.push("swing {turn.title} around {pivots.map(carrier => carrier.name).join(" or ")}")
    }
  }

  if ways.is_empty() {
    "There's no room to move. Wait a beat, or try other grips."
  } else {
    "There's room to: {ways.join("; ")}."
  }
}
