// The outcome for an upright that faces east, with one carrier at each end.
fn outcome_of(front: Effort, back: Effort) -> Outcome {
  attempts = [
    Attempt { grip: :front_left, effort: front },
    Attempt { grip: :back_right, effort: back },
  ]
  combine(:short, :e, attempts)
}

expect outcome_of(:pull(none), :push(none)) == :moves(:slide(:e))
expect outcome_of(:follow, :pull(none)) == :moves(:slide(:w))
expect outcome_of(:push(:n), :push(:s)) == :moves(:spin(:anticlockwise))
expect outcome_of(:push(:s), :brace) == :moves(:swing(:back_right, :clockwise))
expect outcome_of(:pull(:n), :push(:e)) == :moves(:veer(:ne, :anticlockwise))
expect outcome_of(:push(none), :push(none)) == :stalls(:canceled_out)
expect outcome_of(:pull(none), :brace) == :stalls(:held_fast)
expect outcome_of(:brace, :follow) == :stalls(:no_effort)

test "a crew that agrees slides the piano without turning it" (grips: [Grip], shape: Shape) {
  heading = each(Direction.all)
  direction = each(Direction.all)
  attempts = ([Grip.left] + grips).map(grip => Attempt { grip, effort: :push(direction) })
  expect combine(shape, heading, attempts) == :moves(:slide(direction))
}

test "any two carriers at opposite ends can spin it or swing it, either way" {
  shape = each(Shape.all)
  heading = each(Direction.all)
  turn = each(Turn.all)
  front = each(Grip.front_left, Grip.front_right)
  back = each(Grip.back_left, Grip.back_right)
  lead = Attempt { grip: front, effort: :push(heading.rotated(2 * turn.eighths)) }
  against = Attempt { grip: back, effort: :push(heading.rotated(-2 * turn.eighths)) }
  expect combine(shape, heading, [lead, against]) == :moves(:spin(turn))
  expect combine(shape, heading, [lead, Attempt { grip: back, effort: :brace }])
    == :moves(:swing(back, turn))
}

test "braces in both halves hold it against any effort" (effort: Effort, heading: Direction) {
  attempts = [
    Attempt { grip: :front_left, effort: :brace },
    Attempt { grip: :right, effort: :brace },
    Attempt { grip: :back_left, effort },
  ]
  expect combine(:long, heading, attempts) is :stalls(_)
}

// The digits of `code` give each grip one of the eight pushes, a brace or nothing.
fn attempts_for(code: Int, eighths: Int) -> List<Attempt> {
  Grip.all.filter_map(grip => {
    match code / 10.pow(Int(grip)) % 10 {
      8 => Attempt { grip, effort: :brace }
      9 => none
      digit => Attempt { grip, effort: :push(Direction.all[digit].rotated(eighths)) }
    }
  })
}

fn rotated(outcome: Outcome, eighths: Int) -> Outcome {
  match outcome {
    :moves(:slide(direction)) => :moves(:slide(direction.rotated(eighths)))
    :moves(:veer(direction, turn)) => :moves(:veer(direction.rotated(eighths), turn))
    :moves(:spin(_) | :swing(_, _)) | :stalls(_) => outcome
  }
}

test "any six calls come to the same move in reverse order, and with the street turned around" {
  set_time_limit(120s)
  shape = each(Shape.all)
  heading = each(Direction.e, Direction.se)
  for code in 0..1_000_000 {
    eighths = 2 * (code % 3 + 1)
    expected = rotated(combine(shape, heading, attempts_for(code, 0)), eighths)
    expect combine(shape, heading.rotated(eighths), attempts_for(code, eighths).reversed())
      == expected
  }
}

// The rule in NOTES.md for one axis, given the true forces along it and across it. The allowance is
// for rounding, where a force is exactly half.
fn step_along(along: F64, across: F64) -> Int {
  if along.abs() + 1e-9 < max(0.5, across.abs() / 2.0) { return 0 }
  if along > 0.0 { 1 } else { -1 }
}

test "any pushes, from up to six carriers, slide it the way that their true forces say" {
  set_time_limit(120s)
  for code in 0..1_000_000 {
    attempts = attempts_for(code, 0)
    if attempts.any(attempt => attempt.effort is :brace) { continue }
    angles = attempts.filter_map(attempt => F64(45 * Int(try attempt.direction(:e))).to_radians())
    east = angles.sum(angle => angle.cos())
    south = angles.sum(angle => angle.sin())
    step = match combine(:short, :e, attempts) {
      :moves(:slide(direction) | :veer(direction, _)) => (direction.dx, direction.dy)
      else => (0, 0)
    }

    expect step == (step_along(east, south), step_along(south, east))
  }
}
