// Everywhere in a street that its piano fits, and which teams can carry it from each place to the
// next. This leaves out the neighbors and the carriers' breath, which a rest can always mend.
import ./grid { Cell, Direction }
import ./load
import ./moves { Move, Repertoire, Teams }
import ./orders { Order }
import ./piano { Grip, Motion, Pose }
import ./streets { Street }

// `from` and `to` are the numbers of places.
pub data Passage { from: Size, to: Size, motion: Motion, teams: Teams }

pub data Survey { places: Map<Pose, Size>, passages: List<Passage> }

// The tram has the number after the last place in the street.
pub fn Survey.aboard(self) -> Size { @places.size }

pub fn Survey.new(order: Order, repertoire: Repertoire) -> Survey {
  street = order.street()
  places = places_in(order)
  holders = holders_at(order, places.keys())
  without = Grip.all.map(grip => moves.teams_where(grips => not grips.has(grip)))
  var passages = List<Passage>()
  for pose, from in places {
    for move in repertoire.open_to(order.shape, pose.heading) {
      motion = move.motion
      able = move.teams & holders[from]
      fitting = teams_that_fit(street, pose.center, move, without, false)
      if able & fitting != 0 {
        end = Pose { ..move.end, center: pose.center.plus(move.end.center) }
        to = places.get(end) else panic("the piano fits where a clear move ends")
        passages.push(Passage { from, to, motion, teams: able & fitting & holders[to] })
      }

      // A slide that only the edge of the track would stop is a heave.
      if motion is :slide(_) and able & ~fitting != 0 {
        teams = able & ~fitting & teams_that_board(order, pose, move, without)
        if teams != 0 {
          passages.push(Passage { from, to: places.size, motion, teams })
        }
      }
    }
  }

  Survey { places, passages }
}

fn places_in(order: Order) -> Map<Pose, Size> {
  street = order.street()
  var places = Map<Pose, Size>()
  for heading in Direction.all {
    footprint = piano.footprint(order.shape, Pose { center: Cell { x: 0, y: 0 }, heading })
    for y in 0..street.depth() {
      for x in 0..street.width() {
        center = Cell { x, y }
        if is_clear(street, center, footprint, false) {
          places[Pose { center, heading }] = places.size
        }
      }
    }
  }

  places
}

fn is_clear(street: Street, center: Cell, offsets: [Cell], is_boarding: Bool) -> Bool {
  offsets.all(offset => {
    tile = street.tile(center.plus(offset))
    not tile.is_solid and (is_boarding or tile is not :berth)
  })
}

// `without` has, for each grip, the teams that leave it free.
fn teams_that_fit(
  street: Street,
  center: Cell,
  move: Move,
  without: [Teams],
  is_boarding: Bool,
) -> Teams {
  if not is_clear(street, center, move.entered, is_boarding) { return 0 }
  var teams = Teams.max_value()
  for grip, walk in move.walks {
    if not is_clear(street, center, walk, is_boarding) { teams &= without[grip] }
  }

  teams
}

// The teams that can keep up this slide until the whole piano is on the tram.
fn teams_that_board(order: Order, start: Pose, slide: Move, without: [Teams]) -> Teams {
  street = order.street()
  var teams = Teams.max_value(), pose = start

  // A carrier may walk onto the berth in a heave, but can't take hold there.
  for grip, walk in slide.walks {
    if street.tile(start.center.plus(walk[0])) is :berth { teams &= without[grip] }
  }

  loop {
    teams &= teams_that_fit(street, pose.center, slide, without, true)
    if teams == 0 { return 0 }
    pose.center = pose.center.plus(slide.end.center)
    if street.tile(pose.center) is :berth
        and piano.footprint(order.shape, pose).all(cell => street.tile(cell) is :berth) {
      return teams
    }
  }
}

// The teams that can bear the piano's weight in each of these poses.
fn holders_at(order: Order, poses: [Pose]) -> List<Teams> {
  street = order.street()
  row_heights = List.filled_by(street.depth(), y => street.height(Cell { x: 0, y }))

  // Only the row and the heading matter, and most of those make the same steps between carriers.
  var by_row = Map<(Int, Direction), Teams>(), by_steps = Map<List<Size>, Teams>()
  poses.map(pose => by_row.get_or_insert_by((pose.center.y, pose.heading), () => {
    heights = Grip.all.map(grip => row_heights[piano.stand(order.shape, pose, grip).y])
    lowest = heights.min() else panic("a piano has grips")
    steps = heights.map(height => Size(height - lowest))
    by_steps.get_or_insert_by(
      steps,
      () => moves.teams_where(grips => can_bear(order, steps, grips)),
    )
  }))
}

// `heights` is where the carrier at each of the six grips would stand.
fn can_bear(order: Order, heights: [Size], grips: [Grip]) -> Bool {
  grips.any(grip => grip.is_in_front)
    and grips.any(grip => not grip.is_in_front)
    and load.shares(order.weight, grips.map(grip => heights[Int(grip)]), grips)
      .all(share => share <= load.max_share)
}
