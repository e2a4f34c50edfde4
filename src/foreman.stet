// What the foreman advises. He takes the chart's next step, and tries it out on a copy of the haul.
// The chart knows all about walls and weight, so only a neighbor or a lack of breath can stop it,
// and resting mends both.
import ./chart { Chart, Step }
import ./crew { RunLength }
import ./efforts { Attempt }
import ./haul { Haul }
import ./load { Breath }
import ./moves
import ./names { Name }
import ./piano { Grip }

// The attempts are for every grip that's to be held, in order.
pub type Advice = carry(attempts: List<Attempt>, beats: RunLength) | rest | wait_for_tram

// Porters can't move a piano by themselves, so unless `is_player_holding`, someone has to step in.
pub fn advise(
  way_up: Chart,
  haul: Haul,
  members: [Name],
  is_player_holding: Bool,
  is_tram_in: Bool,
) -> Advice {
  require way_up.order == haul.scene.order

  // **The tram.** He never says to wait for it while it's in.
  claim if result is :wait_for_tram { not is_tram_in }

  team = moves.team_of(haul.grips())
  step = way_up.step(haul.scene.pose, team) else panic("a crew can go back the way that it came")
  is_regrip = step.team != team or not is_player_holding
  breaths = moves.grips_of(step.team).map(grip => least_breath(haul, members, grip, is_regrip))
  attempts = way_up.attempts(haul.scene.pose, step)
  beats = RunLength.of(rehearse(way_up, haul, step, attempts, breaths)) else return :rest
  if step.is_heave and not is_tram_in { :wait_for_tram } else { :carry(attempts, beats) }
}

// The least breath of anyone who might have this grip. Once the grips change, a member may take any
// of them, and leave their old one to its porter.
fn least_breath(haul: Haul, members: [Name], grip: Grip, is_regrip: Bool) -> Breath {
  var least = if haul.holder(grip) is some(holder) { haul.breath(holder) } else { load.full_breath }
  if is_regrip {
    least = min(least, haul.breath(crew.porter_name(grip)))
    for member in members { least = min(least, haul.breath(member)) }
  }

  least
}

// How many beats in a row the step can be made, by carriers who begin with these breaths and have
// to end with some. Stand-ins make it, who are fresh, to see how much each grip takes.
fn rehearse(way_up: Chart, haul: Haul, step: Step, attempts: [Attempt], breaths: [Breath]) -> Int {
  var trial = copy haul
  for carrier in haul.carriers { trial.let_go(carrier.name) }

  stand_ins = attempts.map(attempt => "stand-in {attempt.grip.number()}")
  for index, attempt in attempts {
    if trial.take_hold(stand_ins[index], attempt.grip) is not none { return 0 }
  }

  for beats in 0..crew.max_run {
    // The tram is taken to be away, since a heave that just misses it is the one that tires.
    if trial.beat(attempts, is_tram_in: false) is not (:moved(_) | :tram_away) { return beats }
    for index, name in stand_ins {
      if load.full_breath - trial.breath(name) >= breaths[index] { return beats }
    }

    is_run = step.motion is :slide(_) and not step.is_heave
    if not is_run or way_up.step(trial.scene.pose, step.team) != step { return beats + 1 }
  }

  crew.max_run
}

pub fn Advice.line(self) -> Text {
  words: Text = match self {
    :carry(attempts, beats) => attempts.map(attempt => as_typed(attempt, beats)).join(", ")
    :rest => "rest"
    :wait_for_tram => "wait for the tram"
  }

  "The foreman says: {words}."
}

fn as_typed(attempt: Attempt, beats: RunLength) -> Text {
  run = if beats > 1 { " {beats}" } else { "" }
  call: Text = match attempt.effort {
    :push(some(direction)) => "push {direction.name}{run}"
    :brace => "brace"
    :follow => "follow"
    :push(none) | :pull(_) => panic("a chart's calls are pushes in a direction")
  }

  "{attempt.grip.number()} {call}"
}
