// The people who live on a street, and cross it from one door to another.
import ./grid { Cell, Direction }

// `door` and the square `length` steps from it are doors, and the squares between are in the open.
pub data Errand { name: Text, door: Cell, toward: Direction, length: Int }

fn Errand.square(self, steps: Int) -> Cell {
  Cell { x: @door.x + @toward.dx * steps, y: @door.y + @toward.dy * steps }
}

pub fn Errand.doors(self) -> [Cell; 2] { [@door, @square(@length)] }

// This is none for a step that's indoors.
fn Errand.cell_at(self, steps: Int) -> Cell? {
  if 0 < steps < @length { @square(steps) } else { none }
}

// `cell` is none while they're indoors.
pub data Neighbor { errand: Errand, cell: Cell? = none, steps: Int = 0, is_returning: Bool = false }

// How many steps they take past a door before they turn around.
const steps_indoors = 1

// Takes one step, or turns back if the way is blocked, so that nobody blocks a street for long.
pub fn Neighbor.strolled(self, blocked: [Cell]) -> Neighbor {
  claim if result.cell is some(cell) and blocked.has(cell) { @cell == cell }

  steps = @steps + if @is_returning { -1 } else { 1 }
  cell = @errand.cell_at(steps)
  is_blocked = cell is some(ahead) and blocked.has(ahead)
  if is_blocked or not -steps_indoors <= steps <= @errand.length + steps_indoors {
    return Neighbor { ..self, is_returning: not @is_returning }
  }

  Neighbor { ..self, steps, cell }
}
