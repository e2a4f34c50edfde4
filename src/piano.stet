// The shape of a piano, and the squares that it and its carriers cross as it moves.
//
// A piano is a true rectangle, which rests with its center where four squares meet. It takes up
// every square that it touches.
part proofs/piano

import math { pi }
import ./grid { Cell, Direction, Turn }

// A move is looked at in this many frames, counting its start and its end, with the piano grown by
// `margin` on every side. A point would have to travel twice the margin to slip between two frames,
// and a test shows that none travels one and a half times.
const frame_count = 97
const margin = 0.05

// Lengths are in squares. `reach` is how far from the center the carriers at the ends stand.
pub table Shape | half_length: F64 | half_width: F64 | reach: F64 {
  short         | 1.7              | 0.65            | 2.6
  long          | 2.85             | 0.65            | 3.9
}

// `center` is the square to the southeast of the piano's center. Its front faces `heading`.
pub data Pose { center: Cell, heading: Direction }

pub table Corner | title: Str {
  front_left     | "front-left"
  front_right    | "front-right"
  back_left      | "back-left"
  back_right     | "back-right"
}

// Where a carrier can take hold. The side grips are just off the middle, one in each half.
// `inward` is the way that the carrier faces, in eighths of a turn from the piano's heading.
pub table Grip | title: Str    | is_in_front: Bool | inward: Int {
  front_left   | "front-left"  | true              | 4
  front_right  | "front-right" | true              | 4
  back_left    | "back-left"   | false             | 0
  back_right   | "back-right"  | false             | 0
  left         | "left"        | true              | 2
  right        | "right"       | false             | -2
}

// The number that players see on the map.
pub fn Grip.number(self) -> Int { Int(self) + 1 }

// A veer slides and turns at once. A swing turns around a carrier, who stays on their square.
pub type Motion = slide(Direction) | spin(Turn) | veer(Direction, Turn) | swing(Grip, Turn)

// A position on the piano: toward its front, and toward its right.
pub data Spot { along: F64, across: F64 }

pub fn Shape.spot(self, grip: Grip) -> Spot {
  match grip {
    :front_left => Spot { along: @reach, across: -0.7 }
    :front_right => Spot { along: @reach, across: 0.7 }
    :back_left => Spot { along: -@reach, across: -0.7 }
    :back_right => Spot { along: -@reach, across: 0.7 }
    :left => Spot { along: 0.5, across: -1.5 }
    :right => Spot { along: -0.5, across: 1.5 }
  }
}

// Whether a spot is on the true piano, or within 0.04 of a square of it. No point is ever that far
// from where it is in the nearest frame.
pub spec fn Shape.covers(self, spot: Spot) -> Bool {
  spot.along.abs() <= @half_length + 0.04 and spot.across.abs() <= @half_width + 0.04
}

// ## At rest

pub fn footprint(shape: Shape, pose: Pose) -> List<Cell> {
  claim every spot: Spot {
    if shape.covers(spot) {
      result.has(resting(pose.heading).cell_at(spot).plus(pose.center))
    }
  }

  resting(pose.heading).cells(shape).map(cell => cell.plus(pose.center))
}

// The square that the carrier at this grip stands on.
pub fn stand(shape: Shape, pose: Pose, grip: Grip) -> Cell {
  resting(pose.heading).cell_at(shape.spot(grip)).plus(pose.center)
}

// ## In motion

pub fn moved(shape: Shape, pose: Pose, motion: Motion) -> Pose {
  heading = pose.heading.rotated(motion.eighths())
  center = match motion {
    :slide(direction) | :veer(direction, _) => pose.center.toward(direction)
    :spin(_) => pose.center
    :swing(grip, _) => stand(shape, pose, grip).minus(resting(heading).cell_at(shape.spot(grip)))
  }

  Pose { center, heading }
}

fn Motion.eighths(self) -> Int {
  match self {
    :slide(_) => 0
    :spin(turn) | :veer(_, turn) | :swing(_, turn) => turn.eighths
  }
}

// A square that the piano moves over, and the corner that's nearest when it first gets there.
pub data Touch { cell: Cell, corner: Corner }

spec fn is_offset(cell: Cell, offset: Cell, from: Cell) -> Bool {
  cell.x == from.x + offset.x and cell.y == from.y + offset.y
}

// Whether any point of the piano is over this square, in any frame of the move.
pub spec fn crosses(shape: Shape, pose: Pose, motion: Motion, cell: Cell) -> Bool {
  opaque
  frames(shape, pose, motion) returns _ and any frame in frames(shape, pose, motion) {
    any near: Cell {
      frame.is_over(shape, near) and is_offset(cell, near, pose.center)
    }
  }
}

// Every square that the piano touches during the move, in the order that it reaches them. Those
// that it comes to rest on are listed again at the end.
pub fn sweep(shape: Shape, pose: Pose, motion: Motion) -> List<Touch> {
  claim every cell in footprint(shape, moved(shape, pose, motion)) {
    any touch in result { touch.cell == cell }
  }

  claim every cell: Cell {
    if crosses(shape, pose, motion, cell) {
      any touch in result { touch.cell == cell }
    }
  }

  end = moved(shape, pose, motion)
  at_rest = footprint(shape, end).map(cell => Touch { cell, corner: nearest_corner(end, cell) })
  first_touches(shape, pose, motion) + at_rest
}

pub fn nearest_corner(pose: Pose, cell: Cell) -> Corner {
  resting(pose.heading).corner_toward(cell.minus(pose.center))
}

fn first_touches(shape: Shape, pose: Pose, motion: Motion) -> List<Touch> {
  claim every cell: Cell {
    if crosses(shape, pose, motion, cell) {
      any touch in result { touch.cell == cell }
    }
  }

  var touches = List<Touch>(), seen = Set<Cell>()
  all = frames(shape, pose, motion)
  for at, frame in all {
    invariant every cell in seen {
      any touch in touches { is_offset(touch.cell, cell, pose.center) }
    }

    invariant every earlier in all[..at] {
      every cell: Cell {
        if earlier.is_over(shape, cell) { seen.has(cell) }
      }
    }

    for cell in frame.cells(shape) {
      if seen.add(cell) {
        touches.push(Touch { cell: cell.plus(pose.center), corner: frame.corner_toward(cell) })
      }
    }
  }

  touches
}

// Whether the carrier at this grip is on this square, in any frame of the move. At the very corner
// where four squares meet, they're on none of them.
pub spec fn treads(shape: Shape, pose: Pose, motion: Motion, grip: Grip, cell: Cell) -> Bool {
  opaque
  frames(shape, pose, motion) returns _ and any frame in frames(shape, pose, motion) {
    frame.cell_at(shape.spot(grip)) returns _
      and not is_at_corner(frame.point_at(shape.spot(grip)))
      and is_offset(cell, frame.cell_at(shape.spot(grip)), pose.center)
  }
}

// The squares that the carrier at this grip walks through, ending with the one that they stop on.
pub fn walk(shape: Shape, pose: Pose, motion: Motion, grip: Grip) -> List<Cell> {
  claim result.has(stand(shape, moved(shape, pose, motion), grip))
  claim every cell: Cell {
    if treads(shape, pose, motion, grip, cell) { result.has(cell) }
  }

  spot = shape.spot(grip)
  points = frames(shape, pose, motion)
    .map(frame => frame.point_at(spot))
    .filter(point => not is_at_corner(point))
  var cells: List<Cell> = [cell_under(points[0])]
  for index in 1..points.size {
    invariant every i in 0..index { cells.has(cell_under(points[i])) }

    if corner_cut(points[index - 1], points[index]) is some(cell) { cells.push(cell) }
    cells.push(cell_under(points[index]))
  }

  var path = cells.map(cell => cell.plus(pose.center))
  path.push(stand(shape, moved(shape, pose, motion), grip))
  path.dedup()
  path
}

// ## Passing a corner
// A carrier who goes diagonally through the point where four squares meet enters neither square at
// the side. Rounding could put them in one in two ways, so it takes two checks:
// - A frame may catch them at that very point, where `cell_under` could give any of the four. So
//   `walk` leaves out a frame that `is_at_corner`.
// - The frames before and after it are then in diagonal squares, as they also are if no frame
//   caught them there. So `corner_cut` has to see that they crossed both edges at the same instant.

// Two places, or two instants, that are this close differ only by rounding.
const place_tolerance = 1e-9    // in squares
const instant_tolerance = 1e-9  // as a fraction of the time between two frames

fn is_at_corner(point: (F64, F64)) -> Bool {
  (point.0 - point.0.round()).abs() < place_tolerance
    and (point.1 - point.1.round()).abs() < place_tolerance
}

// A carrier has no margin, so on the way from one frame to the next they can cut the corner of a
// square that neither frame has them in.
fn corner_cut(from: (F64, F64), to: (F64, F64)) -> Cell? {
  start = cell_under(from)
  end = cell_under(to)
  if start.x == end.x or start.y == end.y { return none }
  x_crossed_at = (F64(max(start.x, end.x)) - from.0) / (to.0 - from.0)
  y_crossed_at = (F64(max(start.y, end.y)) - from.1) / (to.1 - from.1)
  if (x_crossed_at - y_crossed_at).abs() < instant_tolerance { return none }
  if x_crossed_at < y_crossed_at { Cell { ..start, x: end.x } } else { Cell { ..start, y: end.y } }
}

// ## Frames

// Where the piano's center is at one instant, measured from where it began, and how it's turned.
// The prover can't follow a sine, so it's checked as it runs that a frame doesn't stretch the
// piano.
data Frame { x: F64, y: F64, cos: F64, sin: F64 }
  where x.abs() <= 10.0
    and y.abs() <= 10.0
    and cos.abs() <= 1.0
    and sin.abs() <= 1.0
    and (cos * cos + sin * sin - 1.0).abs() <= 1e-9

fn turned_by(eighths: F64) -> Frame {
  angle = eighths * pi / 4.0
  Frame { x: 0.0, y: 0.0, cos: angle.cos(), sin: angle.sin() }
}

fn resting(heading: Direction) -> Frame { turned_by(F64(Int(heading))) }

// One spot, the pivot, travels in a straight line while the piano turns evenly around it.
fn frames(shape: Shape, pose: Pose, motion: Motion) -> List<Frame> {
  end = moved(shape, pose, motion)
  shift = end.center.minus(pose.center)
  pivot = if motion is :swing(grip, _) {
    shape.spot(grip)
  } else {
    Spot { along: 0.0, across: 0.0 }
  }

  (from_x, from_y) = resting(pose.heading).point_at(pivot)
  (to_x, to_y) = Frame { ..resting(end.heading), x: F64(shift.x), y: F64(shift.y) }.point_at(pivot)
  List.filled_by(frame_count, index => {
    done = F64(index) / F64(frame_count - 1)
    turned = turned_by(F64(Int(pose.heading)) + F64(motion.eighths()) * done)
    (pivot_x, pivot_y) = turned.point_at(pivot)
    x = from_x + (to_x - from_x) * done - pivot_x
    y = from_y + (to_y - from_y) * done - pivot_y
    Frame { ..turned, x, y }
  })
}

fn Frame.point_at(self, spot: Spot) -> (F64, F64) {
  (@x + spot.along * @cos - spot.across * @sin, @y + spot.along * @sin + spot.across * @cos)
}

fn Frame.cell_at(self, spot: Spot) -> Cell { cell_under(@point_at(spot)) }

fn cell_under(point: (F64, F64)) -> Cell { Cell { x: whole(point.0), y: whole(point.1) } }

// Where the middle of a square is, as seen from the piano.
fn Frame.spot_of(self, cell: Cell) -> Spot {
  x = F64(cell.x) + 0.5 - @x
  y = F64(cell.y) + 0.5 - @y
  Spot { along: x * @cos + y * @sin, across: y * @cos - x * @sin }
}

spec fn Frame.is_over(self, shape: Shape, cell: Cell) -> Bool {
  opaque
  any spot: Spot {
    shape.covers(spot) and @cell_at(spot) returns _ and @cell_at(spot) == cell
  }
}

// Two rectangles overlap unless there's a gap along one of their four axes. The bounds cover the
// squares' axes, and `lines_up` covers the piano's.
fn Frame.cells(self, shape: Shape) -> List<Cell> {
  // **The true piano.** No point of it is over a square that's left out.
  claim every spot: Spot {
    if shape.covers(spot) { result.has(@cell_at(spot)) }
  } by {
    point_is_in_reach(self, shape, spot)
  }

  claim every cell: Cell {
    if @is_over(shape, cell) { result.has(cell) }
  }

  length = shape.half_length + margin
  width = shape.half_width + margin
  (first, last) = @bounds(length, width)
  var cells = List<Cell>()
  for y in first.y..last.y + 1 {
    invariant every cell: Cell {
      if first.y <= cell.y < y and first.x <= cell.x <= last.x and @lines_up(cell, length, width) {
        cells.has(cell)
      }
    }

    for x in first.x..last.x + 1 {
      invariant every cell: Cell {
        if (first.y <= cell.y < y or (cell.y == y and cell.x < x))
            and first.x <= cell.x <= last.x
            and @lines_up(cell, length, width) {
          cells.has(cell)
        }
      }

      if @lines_up(Cell { x, y }, length, width) { cells.push(Cell { x, y }) }
    }
  }

  cells
}

// The northwest and southeast squares of a box around a rectangle of this half length and width.
fn Frame.bounds(self, length: F64, width: F64) -> (Cell, Cell) {
  extent_x = length * @cos.abs() + width * @sin.abs()
  extent_y = length * @sin.abs() + width * @cos.abs()
  (cell_under((@x - extent_x, @y - extent_y)), cell_under((@x + extent_x, @y + extent_y)))
}

fn Frame.lines_up(self, cell: Cell, length: F64, width: F64) -> Bool {
  spot = @spot_of(cell)
  half_square = (@cos.abs() + @sin.abs()) / 2.0
  spot.along.abs() < length + half_square and spot.across.abs() < width + half_square
}

fn Frame.corner_toward(self, cell: Cell) -> Corner {
  spot = @spot_of(cell)
  corner_of(spot.along >= 0.0, spot.across < 0.0)
}

table corner_of(is_in_front: Bool, is_on_left: Bool) -> Corner {
  true  | true  => :front_left
  true  | false => :front_right
  false | true  => :back_left
  false | false => :back_right
}

fn whole(length: F64) -> Int {
  length.floor().to_int() else panic("a piano's size is finite")
}
