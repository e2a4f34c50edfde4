// Draws a street from above, with two characters for each square and north at the top.
import ./grid { Cell }
import ./haul { Haul }
import ./piano { Grip }
import ./streets { Tile }

const rows_each_way = 6  // from the piano's center, in a close view
const door_mark = "DD"

pub const legend = """
  [] piano   AN or P3 a carrier   1 a free grip   o/ a neighbor   !! where it's stuck
  ## wall    || gatepost    DD door         () fountain     ^^ stairs, up to the north
  -- fence   == the tram    :: its berth, while it's away
  """

table glyph(tile: Tile, is_tram_in: Bool) -> Str {
  :paving   | _     => " ."
  :stairs   | _     => "^^"
  :berth    | true  => "=="
  :berth    | false => "::"
  :wall     | _     => "##"
  :gatepost | _     => "||"
  :fountain | _     => "()"
  :fence    | _     => "--"
}

pub fn whole_street(haul: Haul, is_tram_in: Bool) -> Text {
  draw(haul, is_tram_in, none, 0, haul.scene.order.street().depth())
}

// The rows around the piano, with a mark on the square that it's stuck at.
pub fn close_view(haul: Haul, is_tram_in: Bool, stuck_at: Cell? = none) -> Text {
  center = haul.scene.pose.center.y
  mark = stuck_at?.y else center
  top = max(min(center - rows_each_way, mark), 0)
  bottom = min(max(center + rows_each_way, mark + 1), haul.scene.order.street().depth())
  draw(haul, is_tram_in, stuck_at, top, bottom)
}

fn draw(haul: Haul, is_tram_in: Bool, stuck_at: Cell?, top: Int, bottom: Int) -> Text {
  var marks = figures(haul)
  if stuck_at is some(cell) { marks[cell] = "!!" }
  var lines = List<Text>()
  for y in top..bottom {
    var line = ""
    for x in 0..haul.scene.order.street().width() {
      cell = Cell { x, y }
      if marks.get(cell) is some(mark) {
        line.add(mark)
      } else {
        line.add(glyph(haul.scene.tile(cell), is_tram_in))
      }
    }

    lines.push(line)
  }

  lines.join("\n")
}

// All that's drawn over the street itself.
fn figures(haul: Haul) -> Map<Cell, Text> {
  scene = haul.scene
  var marks = Map<Cell, Text>()
  for neighbor in scene.neighbors {
    for door in neighbor.errand.doors() { marks[door] = door_mark }
    if neighbor.cell is some(cell) { marks[cell] = "o/" }
  }

  for grip in Grip.all {
    cell = scene.stand(grip)
    if scene.obstacle_at(cell) is none { marks[cell] = grip_mark(grip) }
  }

  for carrier in haul.carriers { marks[scene.stand(carrier.grip)] = initials(carrier.name) }

  for cell in scene.piano_cells() { marks[cell] = "[]" }

  marks
}

fn grip_mark(grip: Grip) -> Text { " {grip.number()}" }

fn initials(name: Str) -> Text {
  (first, second) = name.cut(' ')
  letters = if second is some(word) {
    first.first_bytes(1) + word.first_bytes(1)
  } else {
    copy first.first_bytes(2)
  }

  mark = letters.upper_ascii().pad_start(2)
  is_misleading = mark == door_mark or Grip.all.any(grip => mark == grip_mark(grip))
  if is_misleading { "@{first.first_bytes(1).upper_ascii()}" } else { mark }
}

expect ["ann", "x", "porter 3"].map(name => initials(name)) == ["AN", " X", "P3"]
