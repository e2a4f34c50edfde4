// The streets that lead to the summit. North is uphill, and each row of stairs is one step.
import ./grid { Cell }

// The berth is where the tram's flatbed stands when it's in.
pub table Tile | symbol: u8 | title: Str          | is_solid: Bool {
  paving       | '.'        | "the paving"        | false
  stairs       | '^'        | "the stairs"        | false
  berth        | 'T'        | "the tram's berth"  | false
  wall         | '#'        | "the wall"          | true
  gatepost     | 'G'        | "a gatepost"        | true
  fountain     | 'O'        | "the fountain"      | true
  fence        | '-'        | "the tramway fence" | true
}

// `steps` is the height of the summit.
pub type Street { rows: List<List<Tile>>, pub readonly steps: Size }
  claim @steps == @rows.count(row => row.has(:stairs))

pub fn Street.new(plan: Str) -> Street {
  rows = plan.lines().map(line => line.bytes.map(symbol => tile_for(symbol)))
  Street { rows, steps: rows.count(row => row.has(:stairs)) }
}

fn tile_for(symbol: u8) -> Tile {
  Tile.all.first_where(tile => tile.symbol == symbol) else panic("a plan has an unknown symbol")
}

pub fn Street.width(self) -> Size { @rows[0].size }

pub fn Street.depth(self) -> Size { @rows.size }

// Everything off the plan is wall.
pub fn Street.tile(self, cell: Cell) -> Tile {
  row = @rows.get(cell.y) else return :wall
  row.get(cell.x) else :wall
}

// How many steps up from the bottom of the street a square is.
pub fn Street.height(self, cell: Cell) -> Size {
  claim result <= @steps

  @rows[cell.y..].count(row => row.has(:stairs))
}

// **Heights.** A square is one step above its southern neighbor if its row has stairs, and level
// with it otherwise.
pub proof fn north_is_uphill(street: Street, upper: Cell, lower: Cell) {
  require 0 <= upper.y < street.depth(), lower.y == upper.y + 1
  claim street.height(upper)
    == street.height(lower) + if street.rows[upper.y].has(:stairs) { 1 } else { 0 }
}
