// Checks every stance that a crew can get into, against the survey.
fn Chart.expect_leads_aboard(self, surveyed: Survey) {
  poses = surveyed.places.keys()
  var leaving = List.filled(surveyed.aboard(), List<Passage>())
  for passage in surveyed.passages { leaving[passage.from].push(passage) }

  // The stance that each one's step leads to.
  var next = List.filled(stance_of(surveyed.aboard(), 0), -1), starts = List<Size>()
  for place, _ in survey.turns_from(surveyed, @order.start()) {
    if place == surveyed.aboard() { continue }
    for number in 0..team_count {
      team = Team(number)
      step = @step(poses[place], team) else panic("there's no way up from {poses[place]}")
      made = passage_for(leaving[place], step, surveyed.aboard()) else panic("it can't be made")
      if step.team != team {
        expect passage_for(leaving[place], Step { ..step, team }, surveyed.aboard()) is none
      }

      next[stance_of(place, team)] = stance_of(made.to, step.team)
      starts.push(stance_of(place, team))
    }
  }

  var is_good = List.filled(next.size, false)
  for start in starts {
    var stance: Int = start, count = 0
    while stance < next.size and not is_good[stance] {
      stance = next[stance]
      count += 1
      expect count < 1000
    }

    is_good[start] = true
  }
}

fn passage_for(leaving: [Passage], step: Step, aboard: Size) -> Passage? {
  leaving.first_where(passage => {
    passage.motion == step.motion
      and (passage.to == aboard) == step.is_heave
      and moves.includes(passage.teams, step.team)
  })
}

test "from anywhere, with any grips, the steps lead aboard, and change only grips that can't do" {
  set_time_limit(120s)
  repertoire = Repertoire()
  for order in orders.each_ten() {
    Chart(order, repertoire).expect_leads_aboard(Survey(order, repertoire))
  }
}
