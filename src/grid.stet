// The squares of a street, and the directions across it. x runs east and y runs south, as drawn.

pub data Cell { x: Int, y: Int }

// These go clockwise, an eighth of a turn apart.
pub table Direction | dx: Int | dy: Int | title: Str {
  e                 | 1       | 0       | "east"
  se                | 1       | 1       | "southeast"
  s                 | 0       | 1       | "south"
  sw                | -1      | 1       | "southwest"
  w                 | -1      | 0       | "west"
  nw                | -1      | -1      | "northwest"
  n                 | 0       | -1      | "north"
  ne                | 1       | -1      | "northeast"
}

pub table Turn  | eighths: Int | title: Str {
  clockwise     | 1            | "clockwise"
  anticlockwise | -1           | "anticlockwise"
}

pub fn Cell.plus(self, other: Cell) -> Cell { Cell { x: @x + other.x, y: @y + other.y } }

pub fn Cell.minus(self, other: Cell) -> Cell { Cell { x: @x - other.x, y: @y - other.y } }

pub fn Cell.toward(self, direction: Direction) -> Cell {
  Cell { x: @x + direction.dx, y: @y + direction.dy }
}

pub fn Direction.rotated(self, eighths: Int) -> Direction {
  Direction.all[(Int(self) + eighths).floor_mod(8)]
}

expect Direction.ne.rotated(1) == :e
expect Direction.e.rotated(-2) == :n
