// The shapes don't depend on where the piano is, so one center with each shape, heading and motion
// covers every move in the game.
const origin = Cell { x: 0, y: 0 }

fn all_motions() -> List<Motion> {
  var motions = Direction.all.map(direction => Motion.slide(direction))
  for turn in Turn.all {
    motions.push(:spin(turn))
    for direction in Direction.all { motions.push(:veer(direction, turn)) }
    for grip in Grip.all { motions.push(:swing(grip, turn)) }
  }

  motions
}

// Points all over the true piano, or one that's `grown` on every side. They're closest together
// around its edge.
fn sample_spots(shape: Shape, grown: F64 = 0.0) -> List<Spot> {
  var spots = List<Spot>()
  for i in -12..=12 {
    for j in -3..=3 {
      if i.abs() == 12 or j.abs() == 3 or j == 0 {
        along = (shape.half_length + grown) * F64(i) / 12.0
        spots.push(Spot { along, across: (shape.half_width + grown) * F64(j) / 3.0 })
      }
    }
  }

  spots
}

// A plain model of a move, which says where a spot is when the fraction `done` of it is over.
data Model { pivot: Spot, from: (F64, F64), to: (F64, F64), angle: F64, turn: F64 }

fn offset(along: F64, across: F64, angle: F64) -> (F64, F64) {
  (along * angle.cos() - across * angle.sin(), along * angle.sin() + across * angle.cos())
}

fn Model.new(shape: Shape, start: Pose, motion: Motion) -> Model {
  end = moved(shape, start, motion)
  pivot = if motion is :swing(grip, _) {
    shape.spot(grip)
  } else {
    Spot { along: 0.0, across: 0.0 }
  }

  angle = F64(45 * Int(start.heading)).to_radians()
  turn = F64(45 * ((Int(end.heading) - Int(start.heading) + 4).floor_mod(8) - 4)).to_radians()
  (x, y) = offset(pivot.along, pivot.across, angle + turn)
  to = (F64(end.center.x) + x, F64(end.center.y) + y)
  Model { pivot, from: offset(pivot.along, pivot.across, angle), to, angle, turn }
}

fn Model.point(self, spot: Spot, done: F64) -> (F64, F64) {
  (x, y) = offset(spot.along - @pivot.along, spot.across - @pivot.across, @angle + @turn * done)
  (@from.0 * (1.0 - done) + @to.0 * done + x, @from.1 * (1.0 - done) + @to.1 * done + y)
}

fn Model.cell(self, spot: Spot, done: F64) -> Cell {
  (x, y) = @point(spot, done)
  Cell { x: x.floor().to_int_clamped(-99, 99), y: y.floor().to_int_clamped(-99, 99) }
}

test "a sweep has every square that the true piano crosses, even between frames" {
  set_time_limit(120s)
  shape = each(Shape.all)
  pose = Pose { center: origin, heading: each(Direction.all) }
  spots = sample_spots(shape)
  for motion in all_motions() {
    swept = Set.of(sweep(shape, pose, motion).map(touch => touch.cell))
    model = Model(shape, pose, motion)
    for instant in 0..=251 {
      expect spots.all(spot => swept.has(model.cell(spot, F64(instant) / 251.0)))
    }
  }
}

test "a sweep has no square that the true piano misses by over a fifth of a square" {
  set_time_limit(120s)
  shape = each(Shape.all)
  pose = Pose { center: origin, heading: each(Direction.all) }
  spots = sample_spots(shape) + sample_spots(shape, grown: 0.2)
  for motion in all_motions() {
    model = Model(shape, pose, motion)
    var near = Set<Cell>()
    for instant in 0..=20 {
      for spot in spots { near.add(model.cell(spot, F64(instant) / 20.0)) }
    }

    for touch in sweep(shape, pose, motion) { expect near.has(touch.cell) }
  }
}

test "a move is the same wherever it's made" (
  shape: Shape,
  heading: Direction,
  motion: Motion,
  grip: Grip,
  x: i8,
  y: i8,
) {
  center = Cell { x, y }
  home = Pose { center: origin, heading }
  away = Pose { center, heading }
  expect moved(shape, away, motion).center == moved(shape, home, motion).center.plus(center)
  expect sweep(shape, away, motion)
    == sweep(shape, home, motion).map(touch => Touch { ..touch, cell: touch.cell.plus(center) })
  expect walk(shape, away, motion, grip)
    == walk(shape, home, motion, grip).map(cell => cell.plus(center))
}

// To be at a square's edge or corner isn't to be in it.
fn Model.is_well_inside(self, spot: Spot, done: F64) -> Bool {
  (x, y) = @point(spot, done)
  min((x - x.round()).abs(), (y - y.round()).abs()) > 1e-6
}

test "a walk has just the squares that the true carrier enters, even between frames" {
  set_time_limit(120s)
  shape = each(Shape.all)
  pose = Pose { center: origin, heading: each(Direction.all) }
  for motion in all_motions() {
    model = Model(shape, pose, motion)
    for grip in Grip.all {
      spot = shape.spot(grip)
      walked = walk(shape, pose, motion, grip)
      var entered = Set<Cell>()
      for instant in 0..=1009 {
        done = F64(instant) / 1009.0
        expect walked.has(model.cell(spot, done))
        if model.is_well_inside(spot, done) { entered.add(model.cell(spot, done)) }
      }

      expect Set.of(walked) == entered
    }
  }
}

// Half of this limit is within the 0.04 that `Shape.covers` allows for, so the proof about frames
// covers the instants between them too.
test "no corner travels one and a half margins between frames, so the grown frames leave no gap" {
  shape = each(Shape.all)
  pose = Pose { center: origin, heading: each(Direction.all) }
  for motion in all_motions() {
    steps = frames(shape, pose, motion)
    for (along, across) in [(1.0, 1.0), (1.0, -1.0), (-1.0, 1.0), (-1.0, -1.0)] {
      corner = Spot { along: along * shape.half_length, across: across * shape.half_width }
      for index in 1..steps.size {
        (x0, y0) = steps[index - 1].point_at(corner)
        (x1, y1) = steps[index].point_at(corner)
        expect ((x1 - x0).powi(2) + (y1 - y0).powi(2)).sqrt() < min(1.5 * margin, 0.075)
      }
    }
  }
}

test "a move's sweep and walks end where the piano and its carriers come to rest" {
  shape = each(Shape.all)
  pose = Pose { center: Cell { x: 7, y: -3 }, heading: each(Direction.all) }
  for motion in all_motions() {
    end = moved(shape, pose, motion)
    swept = sweep(shape, pose, motion).map(touch => touch.cell)
    expect footprint(shape, end).all(cell => swept.has(cell))
    for grip in Grip.all {
      expect walk(shape, pose, motion, grip).last() == stand(shape, end, grip)
    }
  }
}

test "a walk begins where the carrier stood, and never jumps" {
  shape = each(Shape.all)
  pose = Pose { center: origin, heading: each(Direction.all) }
  for motion in all_motions() {
    for grip in Grip.all {
      path = walk(shape, pose, motion, grip)
      expect path[0] == stand(shape, pose, grip)
      for index in 1..path.size {
        expect Direction.all.any(direction => path[index - 1].toward(direction) == path[index])
      }
    }
  }
}

test "carriers stand apart from each other and from the piano" {
  shape = each(Shape.all)
  pose = Pose { center: origin, heading: each(Direction.all) }
  stands = Grip.all.map(grip => stand(shape, pose, grip))
  expect Set.of(stands).size == 6
  expect not footprint(shape, pose).any(cell => stands.has(cell))

  // A carrier keeps their spot all through a move, and it's more than half a square from the case.
  spot = shape.spot(each(Grip.all))
  expect spot.along.abs() > shape.half_length + 0.5 or spot.across.abs() > shape.half_width + 0.5
}

test "the carrier that a piano swings around stays on their square, and it stays off that square" {
  shape = each(Shape.all)
  pose = Pose { center: origin, heading: each(Direction.all) }
  grip = each(Grip.all)
  motion: Motion = :swing(grip, each(Turn.all))
  expect walk(shape, pose, motion, grip) == [stand(shape, pose, grip)]
  expect sweep(shape, pose, motion).all(touch => touch.cell != stand(shape, pose, grip))
}

test "a piano that's square to the street takes up two rows, and slides along them" {
  pose = Pose { center: origin, heading: :e }
  expect footprint(:short, pose).size == 8
  expect footprint(:long, pose).size == 12
  expect first_touches(:short, pose, :slide(:e))[8..] == [
    Touch { cell: Cell { x: 2, y: -1 }, corner: :front_left },
    Touch { cell: Cell { x: 2, y: 0 }, corner: :front_right },
  ]
}

test "a swing crosses squares that are clear both before and after it" {
  pose = Pose { center: origin, heading: :e }
  motion: Motion = :swing(:back_left, :clockwise)
  at_rest = footprint(:long, pose) + footprint(:long, moved(:long, pose, motion))
  expect sweep(:long, pose, motion).any(touch => not at_rest.has(touch.cell))
}

// ## The stuck corner

// This goes by the words that a player is shown.
fn spot_called(title: Str, shape: Shape) -> Spot {
  Spot {
    along: if title.starts_with("front") { shape.half_length } else { -shape.half_length },
    across: if title.ends_with("left") { -shape.half_width } else { shape.half_width },
  }
}

fn Model.distance(self, spot: Spot, done: F64, cell: Cell) -> F64 {
  (x, y) = @point(spot, done)
  ((F64(cell.x) + 0.5 - x).powi(2) + (F64(cell.y) + 0.5 - y).powi(2)).sqrt()
}

test "front and left are as someone facing the piano's heading would say" {
  shape = each(Shape.all)
  pose = Pose { center: origin, heading: each(Direction.all) }
  model = Model(shape, pose, :slide(:e))
  corners = Corner.all.map(corner => (corner.title, spot_called(corner.title, shape)))
  grips = Grip.all.map(grip => (grip.title, shape.spot(grip)))
  left = pose.heading.rotated(-2)
  for (title, spot) in corners + grips {
    (x, y) = model.point(spot, 0.0)
    is_ahead = x * F64(pose.heading.dx) + y * F64(pose.heading.dy) > 0.0
    expect (x * F64(left.dx) + y * F64(left.dy) > 0.0) == title.ends_with("left")
    if title.contains("-") { expect is_ahead == title.starts_with("front") }
  }
}

test "a sweep lists squares as they're reached, each with the corner that's nearest to it then" {
  set_time_limit(120s)
  shape = each(Shape.all)
  pose = Pose { center: origin, heading: each(Direction.all) }
  for motion in all_motions() {
    model = Model(shape, pose, motion)
    covered = frames(shape, pose, motion).map(frame => frame.cells(shape))
    var seen = Set<Cell>(), latest = 0
    for touch in sweep(shape, pose, motion) {
      if not seen.add(touch.cell) { continue }  // A snag is at a square's first mention.
      reached = covered.find_where(cells => cells.has(touch.cell)) else panic("no frame has it")
      expect reached >= latest
      latest = reached

      done = F64(reached) / F64(frame_count - 1)
      named = model.distance(spot_called(touch.corner.title, shape), done, touch.cell)
      for other in Corner.all {
        expect named <= model.distance(spot_called(other.title, shape), done, touch.cell) + 1e-9
      }
    }
  }
}
