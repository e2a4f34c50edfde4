// How the carriers' efforts combine into one move of the piano.
import math { pi }
import ./grid { Direction, Turn }
import ./load { Work }
import ./piano { Grip, Motion, Shape, Spot }

// With no direction, a push is into the piano and a pull is toward the carrier. To follow is to
// bear one's share and go along with the others.
pub type Effort = push(Direction?) | pull(Direction?) | brace | follow

pub data Attempt { grip: Grip, effort: Effort }

// Why the piano didn't try to move.
pub type Stall = no_effort | canceled_out | held_fast

pub type Outcome = moves(Motion) | stalls(Stall)

// It takes one carrier's force at this many squares' leverage to turn a piano. That's more than its
// width, so that a push along its length doesn't twist it.
const min_torque = 1.75

pub fn Effort.work(self) -> Work {
  match self {
    :push(_) | :pull(_) => :shoving
    :brace => :bracing
    :follow => :carrying
  }
}

// The way that this attempt drives a piano with this heading.
pub fn Attempt.direction(self, heading: Direction) -> Direction? {
  inward = heading.rotated(@grip.inward)
  match @effort {
    :push(direction) => direction else inward
    :pull(direction) => direction else inward.rotated(4)
    :brace | :follow => none
  }
}

data Force { at: Spot, toward: Direction }

pub fn combine(shape: Shape, heading: Direction, attempts: [Attempt]) -> Outcome {
  forces = attempts.filter_map(attempt => {
    Force { at: shape.spot(attempt.grip), toward: try attempt.direction(heading) }
  })

  if forces.is_empty() { return :stalls(:no_effort) }

  // Braces in one half of the piano make a pivot, and braces in both hold it still.
  braced = attempts.filter(attempt => attempt.effort is :brace).map(attempt => attempt.grip)
  if braced.min_by(grip => grip.number()) is some(pivot) {
    if braced.any(grip => grip.is_in_front != pivot.is_in_front) { return :stalls(:held_fast) }
    turn = turn_around(shape.spot(pivot), heading, forces) else return :stalls(:held_fast)
    return :moves(:swing(pivot, turn))
  }

  // Measuring from the middle of the forces means that those who agree never turn it by accident.
  match (slide_of(forces), turn_around(middle_of(forces), heading, forces)) {
    (some(direction), some(turn)) => :moves(:veer(direction, turn))
    (some(direction), none) => :moves(:slide(direction))
    (none, some(turn)) => :moves(:spin(turn))
    (none, none) => :stalls(:canceled_out)
  }
}

fn middle_of(forces: [Force]) -> Spot {
  count = F64(forces.size)
  Spot {
    along: forces.sum(force => force.at.along) / count,
    across: forces.sum(force => force.at.across) / count,
  }
}

fn turn_around(pivot: Spot, heading: Direction, forces: [Force]) -> Turn? {
  torque = forces.sum(force => {
    angle = F64(Int(force.toward) - Int(heading)) * pi / 4.0
    (force.at.along - pivot.along) * angle.sin() - (force.at.across - pivot.across) * angle.cos()
  })

  // Some calls come to exactly `min_torque`, and rounding mustn't decide whether they turn it.
  if torque.abs() < min_torque - 1e-9 { return none }
  if torque > 0.0 { :clockwise } else { :anticlockwise }
}

// It slides along each axis on which the forces add up to at least half of one carrier's, and to
// at least half of what they do on the other. That isn't always the nearest direction to their sum.
fn slide_of(forces: [Force]) -> Direction? {
  x = forces.sum(force => force.toward.dx * tenths_per_axis(force.toward))
  y = forces.sum(force => force.toward.dy * tenths_per_axis(force.toward))
  strongest = max(max(x.abs(), y.abs()), 10)
  dx = if 2 * x.abs() >= strongest { x.sign() } else { 0 }
  dy = if 2 * y.abs() >= strongest { y.sign() } else { 0 }
  Direction.all.first_where(direction => direction.dx == dx and direction.dy == dy)
}

// Seven tenths is near enough to a diagonal's true share that no six pushes come out differently.
fn tenths_per_axis(direction: Direction) -> Int {
  if direction.dx != 0 and direction.dy != 0 { 7 } else { 10 }
}
