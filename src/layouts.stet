// Lays a street out from a recipe, which names its stretches from the bottom up, as in
// "gatehouse 4x3 terrace~". `4x3` is a flight of 3 steps that's 4 squares wide, and `~` mirrors.
import ./grid { Cell, Direction }
import ./neighbors { Errand }
import ./piano { Pose }
import ./streets { Street }
import ./stretches

pub data Layout { street: Street, start: Pose, errands: List<Errand> }

const walkers: List<Text> = [
  "the milkman",
  "the chimney sweep",
  "the paperboy",
  "the nanny",
  "the knife grinder",
  "the constable",
  "the coalman",
  "the muffin man",
  "the window cleaner",
  "the dog walker",
  "the town crier",
]

// The neighbors are named in turn, beginning at a place in the list that `number` picks.
pub fn Layout.new(recipe: Str, number: Int) -> Layout {
  rows = stacked(recipe)
  var start: Pose? = none, errands = List<Errand>()
  for y, row in rows {
    for (mark, heading) in [(">>", Direction.e), ("<<", :w), ("AA", :n)] {
      if row.find_bytes(mark) is some(x) { start = Pose { center: Cell { x: x + 1, y }, heading } }
    }

    for x in 0..row.size {
      name = walkers[(number + errands.size) % walkers.size]
      if errand_from(rows, Cell { x, y }, name) is some(errand) { errands.push(errand) }
    }
  }

  var plan = rows.join("\n")
  for mark in [">", "<", "A", "|", "="] { plan = plan.replace(mark, ".") }
  Layout { street: Street(plan), start: start else panic("a recipe begins with a yard"), errands }
}

// The errand that has its north or west door on this square, if there is one.
fn errand_from(rows: [Text], door: Cell, name: Str) -> Errand? {
  for (mark, toward) in [(u8('|'), Direction.s), ('=', :e)] {
    if rows[door.y][door.x] == mark { return none }
    var length = 1, cell = door.toward(toward)
    while rows.get(cell.y)?.get(cell.x) == mark {
      length += 1
      cell = cell.toward(toward)
    }

    if length > 1 { return Errand { name, door, toward, length } }
  }

  none
}

// The stretches one above another with their joins lined up, and walled in.
fn stacked(recipe: Str) -> List<Text> {
  var placed = List<(Int, Text)>(), join_at = 0
  for word in recipe.words() {
    rows = stretch(word)
    left = join_at - (rows[rows.size - 1].find('+') else 0)
    join_at = left + (rows[0].find('+') else 0)
    is_flight = word[0].is_digit()
    for row in rows.reversed() {
      placed.push((left, row.replace("+", if is_flight or row.has('^') { "^" } else { "." })))
    }
  }

  west = (placed.map(((left, _)) => left).min() else panic("a recipe has a stretch")) - 1
  east =
    (placed.map(((left, row)) => left + row.size).max() else panic("a recipe has a stretch")) + 1
  var rows = placed.reversed().map(((left, row)) => {
    filler = if row.has('-') { "-" } else { "#" }
    "{filler.repeat(left - west)}{row}{filler.repeat(east - left - row.size)}"
  })

  rows.push("#".repeat(east - west))
  rows
}

fn stretch(word: Str) -> List<Text> {
  if word.strip_suffix("~") is some(name) {
    return stretch(name).map(row => row.bytes.reversed().utf8_lossy().replace(">", "<"))
  }

  (before, after) = word.cut('x')
  if before.to_int() is some(width) and after?.to_int() is some(steps) {
    return List.filled(steps, "{"^".repeat((width - 2) / 2)}++{"^".repeat((width - 1) / 2)}")
  }

  stretches.picture(word).lines().map(line => copy line)
}
