import random
import ./haul { held_where_room }
import ./scene { Scene }

// Plays every move from this place with these grips, and compares each outcome with the survey.
fn Survey.expect_true_of(self, repertoire: Repertoire, place: Scene, wanted: [Grip]) {
  start = held_where_room(place, wanted)
  grips = start.grips()
  team = moves.team_of(grips)
  from = @places.get(place.pose) else panic("the survey has every place")
  if grips != wanted {
    crowd = moves.team_of(wanted)
    expect not @passages.any(
      passage => passage.from == from and moves.includes(passage.teams, crowd)
    )
  }

  listed = @passages.filter(passage => passage.from == from and moves.includes(passage.teams, team))
  var made = List<(Motion, Size?)>()
  for move in repertoire.open_to(place.order.shape, place.pose.heading) {
    if not moves.includes(move.teams, team) { continue }
    var haul = copy start
    match haul.beat(move.attempts(grips), true) {
      :moved(motion) => made.push((motion, @places.get(haul.scene.pose)))
      :boarded => made.push((move.motion, @aboard()))
      else => {}
    }
  }

  expect listed.map(passage => (passage.motion, Size.of(passage.to))) == made
}

test "a survey has just the moves that a crew can really make" {
  set_time_limit(120s)
  repertoire = Repertoire()
  var rng = random.new(1)
  for order in orders.each_ten() {
    survey = Survey(order, repertoire)
    places = scene.places(order)
    expect places.size == survey.places.size
    by_the_track = places.filter(place => place.pose.center.y <= 7)
    for choices in [places, by_the_track] {
      for _ in 0..100 {
        place = choices[rng.below(choices.size)]
        survey.expect_true_of(repertoire, place, Grip.all.filter(_ => rng.below(3) > 0))
      }
    }
  }
}

// The fewest turns of 45 degrees that these teams need to get to each place that they can reach,
// if they change grips as they like.
pub fn turns_from(survey: Survey, start: Pose, teams: Teams = Teams.max_value()) -> Map<Size, Int> {
  var leaving = List.filled(survey.aboard() + 1, List<Passage>())
  for passage in survey.passages {
    if passage.teams & teams != 0 { leaving[passage.from].push(passage) }
  }

  var turns = Map<Size, Int>(), waiting = Deque<(Size, Int)>()
  waiting.push_back((survey.places.get(start) else panic("the piano fits at its start"), 0))
  while waiting.pop_front() is some((place, count)) {
    if turns.has(place) { continue }
    turns[place] = count
    for passage in leaving[place] {
      if passage.motion is :slide(_) {
        waiting.push_front((passage.to, count))
      } else {
        waiting.push_back((passage.to, count + 1))
      }
    }
  }

  turns
}

test "Laundry Steps takes six turns, and three carriers" {
  survey = Survey(:doctor, Repertoire())
  start = Order.doctor.start()
  expect turns_from(survey, start).get(survey.aboard()) == 6
  for most in 2..=3 {
    teams = moves.teams_where(grips => grips.size <= most)
    expect turns_from(survey, start, teams).has(survey.aboard()) == (most == 3)
  }
}
