// Every move that a piano can make, with the squares that it needs and the calls that make it. None
// of that depends on where the piano is, so it only has to be worked out once.
import ./efforts { Attempt, Effort }
import ./grid { Cell, Direction, Turn }
import ./piano { Grip, Motion, Pose, Shape }

// ## Teams

// The grips that are held, with one bit for each.
pub type Team = u8 where it < 64

pub const team_count = 64

// A set of teams, with one bit for each.
pub type Teams = u64

pub fn team_of(grips: [Grip]) -> Team {
  Team(Grip.all.sum(grip => if grips.has(grip) { 1 << Int(grip) } else { 0 }))
}

// In order of their numbers.
pub fn grips_of(team: Team) -> List<Grip> { Grip.all.filter(grip => (team >> Int(grip)) % 2 == 1) }

pub fn includes(teams: Teams, team: Team) -> Bool { (teams >> team) % 2 == 1 }

pub fn teams_where(test: fn([Grip]) -> Bool) -> Teams {
  var teams: Teams = 0
  for team in 0..team_count {
    if test(grips_of(Team(team))) { teams |= 1 << team }
  }

  teams
}

expect grips_of(team_of([:right, :front_left])) == [:front_left, :right]

// ## Moves

// Its squares are measured from the piano's center before the move.
pub data Move {
  motion: Motion,
  end: Pose,
  entered: List<Cell>,        // The squares that the piano crosses, other than those it began on.
  walks: List<List<Cell>>,    // for each grip
  ways: List<List<Attempt>>,  // Sets of calls that make it, the smallest first.
  teams: Teams,               // Those that hold all the grips of one of the ways.
}

// Some teams need three calls for a veer. A test shows that none needs more for any move.
const most_calls_needed = 3

// The moves for each shape and heading. Copies share them.
pub type Repertoire { moves: Frozen<List<List<List<Move>>>> }

// This is too slow to be a constant.
pub fn Repertoire.new() -> Repertoire {
  moves = Shape.all.map(shape => Direction.all.map(heading => work_out_moves(shape, heading)))
  Repertoire { moves: Frozen.of(moves) }
}

pub fn Repertoire.open_to(self, shape: Shape, heading: Direction) -> [Move] {
  @moves[Int(shape)][Int(heading)]
}

// What each of these carriers calls to make the move.
pub fn Move.attempts(self, grips: [Grip]) -> List<Attempt> {
  if @motion is :slide(direction) {
    return grips.map(grip => Attempt { grip, effort: :push(direction) })
  }

  way = @ways.first_where(way => is_within(way, grips)) else panic("this team can make the move")
  grips.map(grip => {
    way.first_where(attempt => attempt.grip == grip) else Attempt { grip, effort: :follow }
  })
}

fn is_within(way: [Attempt], grips: [Grip]) -> Bool { way.all(attempt => grips.has(attempt.grip)) }

fn work_out_moves(shape: Shape, heading: Direction) -> List<Move> {
  pose = Pose { center: Cell { x: 0, y: 0 }, heading }
  start = piano.footprint(shape, pose)
  ways_by_motion(shape, heading).map((motion, ways) => {
    swept = Set.of(piano.sweep(shape, pose, motion).map(touch => touch.cell))
    Move {
      motion,
      end: piano.moved(shape, pose, motion),
      entered: swept.keys().filter(cell => not start.has(cell)),
      walks: Grip.all.map(grip => piano.walk(shape, pose, motion, grip)),
      ways,
      teams: teams_where(grips => ways.any(way => is_within(way, grips))),
    }
  })
}

// Tries every set of calls, and keeps those that make a move with grips that couldn't yet make it.
fn ways_by_motion(shape: Shape, heading: Direction) -> Map<Motion, List<List<Attempt>>> {
  var found = Map<Motion, List<List<Attempt>>>()
  callers = List.filled_by(team_count, team => grips_of(Team(team)))
  for grips in callers.sorted_by(grips => grips.size) {
    if grips.size > most_calls_needed { break }
    for choice in 0..call_count.pow(grips.size) {
      attempts = numbered_calls(grips, choice)
      :moves(motion) = efforts.combine(shape, heading, attempts) else continue
      edit ways = found.get_or_insert(motion, [])
      if not ways.any(way => is_within(way, grips)) { ways.push(attempts) }
    }
  }

  found
}

const call_count = 9  // A push in any direction, or a brace. A pull is no different from a push.

// Each digit of `choice` picks one carrier's call.
fn numbered_calls(grips: [Grip], choice: Int) -> List<Attempt> {
  List.filled_by(grips.size, at => {
    digit = choice / call_count.pow(at) % call_count
    effort: Effort = if Direction.all.get(digit) is some(way) { :push(way) } else { :brace }
    Attempt { grip: grips[at], effort }
  })
}
