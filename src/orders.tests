import codec
import sha256
import ./grid { Cell, Direction }
import ./moves { Repertoire }
import ./neighbors { squares_of }
import ./piano { Grip }
import ./scene { Scene }
import ./streets { Tile }
import ./survey { Survey }

// Orders 5 to 100, whose streets are laid out from recipes.
fn recipe_orders() -> [Order] { Order.all[4..] }

// Runs a test once for each ten orders, which can then share a repertoire.
pub fn each_ten() -> [Order] { each(Order.all.chunks(10).list()) }

fn tiles_of(order: Order) -> List<List<Tile>> {
  street = order.street()
  List.filled_by(street.depth(), y => List.filled_by(street.width(), x => street.tile(Cell {
    x,
    y,
  })))
}

test "each order has its own customer, address and street, and none mirrors another" {
  expect Set.of(Order.all.map(order => copy order.customer)).size == Order.all.size
  expect Set.of(Order.all.map(order => copy order.address)).size == Order.all.size
  var seen = Set<List<List<Tile>>>()
  for order in Order.all {
    tiles = tiles_of(order)
    expect not seen.has(tiles.map(row => row.reversed())) and seen.add(tiles)
  }
}

// Whether someone on foot can get from the piano to the tram, without stepping on these squares.
fn can_walk_up(order: Order, closed: [Cell]) -> Bool {
  street = order.street()
  var seen = Set.of(closed), waiting: List<Cell> = [order.start().center]
  while waiting.pop() is some(cell) {
    if street.tile(cell) is :berth { return true }
    for direction in Direction.all {
      next = cell.toward(direction)
      if not street.tile(next).is_solid and seen.add(next) { waiting.push(next) }
    }
  }

  false
}

test "streets 5 to 100 fit the screen, and have a gate, stairs, a neighbor in the way and the tram" {
  order = each(recipe_orders())
  tiles = tiles_of(order)
  expect 2 * tiles[0].size <= 80 and tiles.size <= 40
  expect tiles.flatten().count(tile => tile is :gatepost) >= 2
  expect order.street().steps > 0
  expect tiles[1..4].all(row => row.has(:berth)) and not tiles[4..].flatten().has(:berth)
  expect can_walk_up(order, [])
  expect order.errands().any(errand => not can_walk_up(order, squares_of(errand)))
  expect 180 <= order.weight <= 480
}

test "there's room at every grip of orders 5 to 100, where the piano starts" {
  start = Scene(each(recipe_orders()))
  expect Grip.all.all(grip => start.obstacle_at(start.stand(grip)) is none)
}

table least_turns(grade: Grade) -> Int {
  :easy     => 2
  :tricky   => 4
  :fiendish => 8
}

// Whether the piano can be delivered without ever having more carriers than this.
fn is_enough(surveyed: Survey, order: Order, carriers: Int) -> Bool {
  teams = moves.teams_where(grips => grips.size <= carriers)
  survey.turns_from(surveyed, order.start(), teams).has(surveyed.aboard())
}

test "by any route, orders 5 to 100 take their grade's turns, and two can carry any easy order" {
  set_time_limit(120s)
  repertoire = Repertoire()
  for order in each_ten() {
    surveyed = Survey(order, repertoire)
    turns = survey.turns_from(surveyed, order.start()).get(surveyed.aboard())
    if recipe_orders().has(order) {
      expect turns is some(count) and count >= least_turns(order.grade())
    }

    if order.grade() is :easy { expect is_enough(surveyed, order, 2) }
  }
}

test "at least ten orders need five carriers, and both lengths and the extreme weights are used" {
  set_time_limit(120s)
  repertoire = Repertoire()
  heavy = Order.all.filter(order => order.weight > 400)
  expect heavy.count(order => not is_enough(Survey(order, repertoire), order, 4)) >= 10
  expect Shape.all.all(shape => recipe_orders().any(order => order.shape == shape))
  expect [180, 480].all(weight => recipe_orders().any(order => order.weight == weight))
}

test "with one branch of a fork closed, someone on foot gets by but the piano doesn't" {
  (order, door, toward, length) = each(
    (Order.potter, Cell { x: 12, y: 20 }, Direction.e, 4),
    (Order.clockmaker, Cell { x: 11, y: 19 }, Direction.s, 3),
    (Order.architect, Cell { x: 28, y: 16 }, Direction.e, 3),
    (Order.botanist, Cell { x: 27, y: 20 }, Direction.e, 3),
  )
  closed = squares_of(Errand { name: "a barrier", door, toward, length })[..length]
  expect can_walk_up(order, closed)

  var surveyed = Survey(order, Repertoire())
  is_closed = surveyed.places.map((pose, _) => {
    piano.footprint(order.shape, pose).any(cell => closed.has(cell))
  })

  surveyed.passages.retain(passage => not is_closed[passage.from])
  expect not is_enough(surveyed, order, 6)
}

test "there are a hundred orders, and the first follows the last" {
  expect Order.all.size == 100
  expect Order.mayor.following().number() == 5 and Order.all[99].following() == :baker
}

// The records in the book only compare while their orders stay as they are.
test "no order's street, piano or neighbors have changed" {
  all = Order.all.map(order => {
    "{order.name} {order.shape} {order.weight} {order.start()} {order.errands()} {tiles_of(order)}"
  })

  expect codec.hex(sha256.sha256(all.join("\n")))
    == "55614756a518d2d83e2b44435f68e1cc978f5ac00cff2a36efb3495a1c5f0fb6"
}
