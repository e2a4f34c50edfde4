import random
import ./grid { Direction }
import ./neighbors { squares_of }

pub const ends: List<Grip> = [:front_left, :back_right]

// The piano set down there while the neighbors are indoors, or none if it doesn't fit.
fn placed(order: Order, x: Int, y: Int, heading: Direction) -> Scene? {
  start = Scene(order)
  pose = Pose { center: Cell { x, y }, heading }
  if piano.footprint(order.shape, pose).any(cell => start.obstacle_at(cell) is not none) {
    return none
  }

  Scene { ..start, pose }
}

pub fn scene_at(order: Order, x: Int, y: Int, heading: Direction) -> Scene {
  placed(order, x, y, heading) else panic("the piano doesn't fit there")
}

// Everywhere in the street that the piano fits.
pub fn places(order: Order) -> List<Scene> {
  var scenes = List<Scene>()
  for y in 0..order.street().depth() {
    for x in 0..order.street().width() {
      scenes.append(Direction.all.filter_map(heading => placed(order, x, y, heading)))
    }
  }

  scenes
}

// One of those places, with the neighbors some way into their errands.
pub fn anywhere(order: Order, seed: u64) -> Scene {
  var rng = random.new(seed)
  loop {
    x = rng.below(order.street().width())
    y = rng.below(order.street().depth())
    var scene = placed(order, x, y, Direction.all[rng.below(8)]) else continue
    for _ in 0..rng.below(24) { scene.stroll([]) }
    return scene
  }
}

test "a gate lets the piano through when it's lined up, and names the corner when it isn't" {
  var scene = scene_at(:baker, 5, 18, :e)
  for _ in 0..8 { expect scene.shift(:slide(:e), ends) is none }

  scene = scene_at(:baker, 7, 19, :e)
  expect scene.shift(:slide(:e), ends) == Snag {
    part: :corner(:front_right),
    obstacle: :fixture(:gatepost),
    cell: Cell { x: 9, y: 19 },
  }

  expect scene.pose.center == Cell { x: 7, y: 19 }
}

test "a carrier at the side doesn't fit through a gate" {
  expect scene_at(:baker, 8, 18, :e).snag(:slide(:e), [:left, :back_right])
    is some(Snag { part: :carrier(:left), obstacle: :fixture(:gatepost), .. })
}

test "a move is refused if it would cut a corner, though the piano would fit where it ends" {
  scene = scene_at(:baker, 7, 19, :e)
  end = piano.moved(:short, scene.pose, :slide(:ne))
  expect piano.footprint(:short, end).all(cell => scene.obstacle_at(cell) is none)
  expect scene.snag(:slide(:ne), []) is some(Snag { obstacle: :fixture(:gatepost), .. })
}

test "a carrier can't clip the corner of a wall, however briefly" {
  expect scene_at(:baker, 17, 16, :e).snag(:swing(:front_right, :anticlockwise), [:left])
    == Snag { part: :carrier(:left), obstacle: :fixture(:wall), cell: Cell { x: 16, y: 14 } }
}

test "a carrier can pass right by the corner of a wall" {
  expect scene_at(:baker, 17, 8, :e).snag(:slide(:se), [:right]) is none
}

test "a neighbor in the way stops the piano, and is gone within a few beats" {
  var scene = scene_at(:baker, 11, 18, :e)
  for _ in 0..3 { scene.stroll([]) }
  postman = Snag {
    part: :corner(:front_right),
    obstacle: :neighbor("the postman"),
    cell: Cell { x: 13, y: 18 },
  }

  expect scene.shift(:slide(:e), []) == postman

  scene.stroll([])
  expect scene.shift(:slide(:e), []) is none
}

test "a piano isn't put where it or a carrier would be on a neighbor, a gatepost or the track" {
  var scene = Scene(:baker)
  for _ in 0..3 { scene.stroll([]) }
  before = copy scene
  (x, y, part, obstacle) = each<(Int, Int, Part, Obstacle)>(
    (12, 18, :corner(:front_right), :neighbor("the postman")),
    (11, 18, :carrier(:front_right), :neighbor("the postman")),
    (9, 18, :carrier(:left), :fixture(:gatepost)),
    (14, 5, :carrier(:left), :empty_berth),
  )
  pose = Pose { center: Cell { x, y }, heading: :e }
  snag = scene.put_at(pose, [:front_right, :left]) else panic("there's no room")
  expect snag.part == part and snag.obstacle == obstacle
  expect scene == before

  // With nobody at those grips, only the piano needs room.
  expect (scene.put_at(pose, [:back_left]) is none) == (part is :carrier(_))
  expect (scene.pose == pose) == (part is :carrier(_))
}

test "a neighbor turns back from the piano, or from a carrier" {
  var scene = scene_at(:baker, each(11, 13), 18, :e)
  var rows = Set<Int>()
  for _ in 0..20 {
    scene.stroll(ends)
    if scene.neighbors[0].cell is some(cell) { rows.add(cell.y) }
  }

  expect rows.keys() == [16]
}

test "every errand goes from a wall to a wall, across paving that no other errand crosses" {
  order = each(Order.all)
  var crossed = Set<Cell>()
  for errand in order.errands() {
    for step, cell in squares_of(errand) {
      expect order.street().tile(cell) == if 0 < step < errand.length { :paving } else { :wall }
      expect crossed.add(cell)
    }
  }
}

test "no plan has paving beside its stairs, since a whole row is at one height" {
  street = each(Order.all).street()
  for y in 0..street.depth() {
    row = List.filled_by(street.width(), x => street.tile(Cell { x, y }))
    expect not (row.has(:stairs) and row.has(:paving))
  }
}
