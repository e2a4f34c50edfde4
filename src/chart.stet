// The way up one street: from each place, and for each team, the next step toward the tram.
//
// It's the cheapest way by the costs below. Every step lowers the cost that's left, so a crew that
// keeps to the steps can't go around in circles.
import ./efforts { Attempt }
import ./moves { Repertoire, Team, team_count }
import ./orders { Order }
import ./piano { Motion, Pose }
import ./survey { Passage, Survey }

// Straight slides are the easiest to call, and can be made in a run.
fn cost_of(motion: Motion) -> Size {
  match motion {
    :slide(direction) => if direction.dx == 0 or direction.dy == 0 { 2 } else { 3 }
    :spin(_) | :swing(_, _) => 4
    :veer(_, _) => 5
  }
}

// This doesn't depend on the old team, so it never pays to change grips before a move that the old
// team could make.
fn cost_of_changing_to(team: Team) -> Size { 12 * Size(team.count_ones()) }

const nobody: Team = 0

pub data Step { team: Team, motion: Motion, is_heave: Bool }

// Copies share their tables.
pub type Chart {
  pub readonly order: Order,
  repertoire: Repertoire,
  places: Frozen<Map<Pose, Size>>,
  steps: Frozen<List<Step?>>,  // for each stance
}

// A stance is a place and a team.
fn stance_of(place: Size, team: Team) -> Size { place * team_count + Size(team) }

pub fn Chart.new(order: Order, repertoire: Repertoire) -> Chart {
  surveyed = Survey(order, repertoire)
  steps = Frozen.of(cheapest_steps(surveyed))
  Chart { order, repertoire, places: Frozen.of(surveyed.places), steps }
}

// The step's team is this one if it can make the move. It's none if there's no way up from there.
pub fn Chart.step(self, pose: Pose, team: Team) -> Step? {
  @steps[stance_of(try @places.get(pose), team)]
}

// What each carrier calls for a step from this pose, in order of their grips.
pub fn Chart.attempts(self, pose: Pose, step: Step) -> List<Attempt> {
  open = @repertoire.open_to(@order.shape, pose.heading)
  move = open.first_where(move => move.motion == step.motion) else panic("a step is a known move")
  move.attempts(moves.grips_of(step.team))
}

// ## The search

// Dijkstra's search, backward from the tram. `waiting` has the stances that were found at each
// cost.
type Search { costs: List<Int>, steps: List<Step?>, waiting: List<List<Size>> = [] }

fn cheapest_steps(surveyed: Survey) -> List<Step?> {
  aboard = surveyed.aboard()
  var arriving = List.filled(aboard + 1, List<Passage>())
  for passage in surveyed.passages { arriving[passage.to].push(passage) }

  size = aboard * team_count
  var search = Search { costs: List.filled(size, Int.max_value()), steps: List.filled(size, none) }
  for team in 0..team_count {
    search.arrive_by(arriving[aboard], Team(team), 0, is_heave: true)
  }

  var cost: Size = 0
  while cost < search.waiting.size {
    while search.waiting[cost].pop() is some(stance) {
      if search.costs[stance] == cost { search.settle(stance, arriving[stance / team_count]) }
    }

    cost += 1
  }

  search.steps
}

// Goes on from a stance whose cost is final. A change of grips goes by way of nobody holding it.
fn Search.settle(edit self, stance: Size, arriving: [Passage]) {
  place = stance / team_count
  team = Team(stance % team_count)
  cost = Size(@costs[stance])
  step = @steps[stance] else panic("a stance that was found has a step")
  if team == nobody {
    for old_team in 0..team_count { @offer(stance_of(place, Team(old_team)), cost, step) }
  } else {
    @offer(stance_of(place, nobody), cost + cost_of_changing_to(team), step)
    @arrive_by(arriving, team, cost, is_heave: false)
  }
}

fn Search.arrive_by(edit self, passages: [Passage], team: Team, cost: Size, is_heave: Bool) {
  for passage in passages {
    if not moves.includes(passage.teams, team) { continue }
    step = Step { team, motion: passage.motion, is_heave }
    @offer(stance_of(passage.from, team), cost + cost_of(passage.motion), step)
  }
}

// A tie goes to the earlier offer, and a team's own moves are offered before any change of grips.
fn Search.offer(edit self, stance: Size, cost: Size, step: Step) {
  if cost >= @costs[stance] { return }
  @costs[stance] = cost
  @steps[stance] = step
  @waiting.grow_to(cost + 1, [])
  @waiting[cost].push(stance)
}
