import ./grid { Direction, Turn }

const ends: List<Grip> = [:front_left, :back_right]

fn scene_at(order: Order, x: Int, y: Int, heading: Direction) -> Scene {
  Scene { ..Scene(order), pose: Pose { center: Cell { x, y }, heading } }
}

test "a gate lets the piano through when it's lined up, and names the corner when it isn't" {
  var scene = scene_at(:baker, 5, 18, :e)
  for _ in 0..8 { expect scene.shift(:slide(:e), ends) is none }

  scene = scene_at(:baker, 7, 19, :e)
  expect scene.shift(:slide(:e), ends) == Snag {
    part: :corner(:front_right),
    obstacle: :fixture(:gatepost),
    cell: Cell { x: 9, y: 19 },
  }

  expect scene.pose.center == Cell { x: 7, y: 19 }
}

test "a carrier at the side doesn't fit through a gate" {
  expect scene_at(:baker, 8, 18, :e).snag(:slide(:e), [:left, :back_right])
    is some(Snag { part: :carrier(:left), obstacle: :fixture(:gatepost), .. })
}

test "a move is refused if it would cut a corner, though the piano would fit where it ends" {
  scene = scene_at(:baker, 7, 19, :e)
  end = piano.moved(:short, scene.pose, :slide(:ne))
  expect piano.footprint(:short, end).all(cell => scene.obstacle_at(cell) is none)
  expect scene.snag(:slide(:ne), []) is some(Snag { obstacle: :fixture(:gatepost), .. })
}

// The fewest moves that get the piano aboard, or none if it can't be done.
fn shortest_route(order: Order, grips: [Grip]) -> List<Motion>? {
  var motions = Direction.all.map(direction => Motion.slide(direction))
  for turn in Turn.all {
    motions.push(:spin(turn))
    for grip in grips { motions.push(:swing(grip, turn)) }
  }

  var waiting = Deque<(Scene, List<Motion>)>(), seen = Set<Pose>()
  waiting.push_back((Scene(order), []))
  while waiting.pop_front() is some((scene, route)) {
    if scene.is_aboard() { return route }
    for motion in motions {
      var next = copy scene
      if next.shift(motion, grips, motion == :slide(:n)) is none and seen.add(next.pose) {
        waiting.push_back((next, route + [motion]))
      }
    }
  }

  none
}

test "every piano can get to the tram, even with four carriers at its ends" {
  set_time_limit(120s)
  order = each(Order.all)
  grips: List<Grip> = [:front_left, :front_right, :back_left, :back_right]
  expect grips.all(grip => Scene(order).obstacle_at(Scene(order).stand(grip)) is none)
  expect shortest_route(order, grips) is not none
}

test "no plan has paving beside its stairs, since a whole row is at one height" {
  street = each(Order.all).street()
  for y in 0..street.depth() {
    row = List.filled_by(street.width(), x => street.tile(Cell { x, y }))
    expect not (row.has(:stairs) and row.has(:paving))
  }
}
