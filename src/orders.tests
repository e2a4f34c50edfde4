import ./grid { Direction }
import ./moves { Repertoire }
import ./streets { Tile }
import ./survey { Survey }

fn new_orders() -> [Order] { Order.all[4..] }

// Runs a test once for each ten orders, which can then share a repertoire.
pub fn each_ten() -> [Order] { each(Order.all.chunks(10).list()) }

fn tiles_of(order: Order) -> List<List<Tile>> {
  street = order.street()
  List.filled_by(street.depth(), y => List.filled_by(street.width(), x => street.tile(Cell {
    x,
    y,
  })))
}

test "each order has its own customer, address and street, and none mirrors another" {
  expect Set.of(Order.all.map(order => copy order.customer)).size == Order.all.size
  expect Set.of(Order.all.map(order => copy order.address)).size == Order.all.size
  var seen = Set<List<List<Tile>>>()
  for order in Order.all {
    tiles = tiles_of(order)
    expect not seen.has(tiles.map(row => row.reversed())) and seen.add(tiles)
  }
}

// Whether someone on foot can get from the piano to the tram, without stepping on these squares.
fn can_walk_up(order: Order, closed: [Cell]) -> Bool {
  street = order.street()
  var seen = Set.of(closed), waiting: List<Cell> = [order.start().center]
  while waiting.pop() is some(cell) {
    if street.tile(cell) is :berth { return true }
    for direction in Direction.all {
      next = cell.toward(direction)
      if not street.tile(next).is_solid and seen.add(next) { waiting.push(next) }
    }
  }

  false
}

fn squares_of(errand: Errand) -> List<Cell> {
  List.filled_by(errand.length, steps => {
    errand.door.plus(Cell { x: errand.toward.dx * steps, y: errand.toward.dy * steps })
  })
}

test "a new street fits the screen, and has a gate, stairs, a neighbor across the way and the tram" {
  order = each(new_orders())
  tiles = tiles_of(order)
  expect 2 * tiles[0].size <= 80 and tiles.size <= 40
  expect tiles.flatten().count(tile => tile is :gatepost) >= 2
  expect order.street().steps > 0
  expect tiles[1..4].all(row => row.has(:berth)) and not tiles[4..].flatten().has(:berth)
  expect can_walk_up(order, [])
  expect order.errands().any(errand => not can_walk_up(order, squares_of(errand)))
  expect 180 <= order.weight <= 480
}

table least_turns(grade: Grade) -> Int {
  :easy     => 2
  :tricky   => 4
  :fiendish => 8
}

// Whether the piano can be delivered without ever having more carriers than this.
fn is_enough(surveyed: Survey, order: Order, carriers: Int) -> Bool {
  teams = moves.teams_where(grips => grips.size <= carriers)
  survey.turns_from(surveyed, order.start(), teams).has(surveyed.aboard())
}

test "however it's carried, a new order takes its grade's turns, and two can carry an easy one" {
  set_time_limit(120s)
  repertoire = Repertoire()
  for order in each_ten() {
    surveyed = Survey(order, repertoire)
    turns = survey.turns_from(surveyed, order.start()).get(surveyed.aboard())
    if order.number() > 4 {
      expect turns is some(count) and count >= least_turns(order.grade())
    }

    if order.grade() is :easy { expect is_enough(surveyed, order, 2) }
  }
}
