test "a piano has all 38 moves, and the calls that are given for a team do make each" {
  shape = each(Shape.all)
  heading = each(Direction.all)
  moves = work_out_moves(shape, heading)
  expect moves.size == 8 + 2 * (1 + 8 + 6)
  for move in moves {
    for team in 0..team_count {
      if not includes(move.teams, Team(team)) { continue }
      grips = grips_of(Team(team))
      attempts = move.attempts(grips)
      expect attempts.map(attempt => attempt.grip) == grips
      expect efforts.combine(shape, heading, attempts) == :moves(move.motion)
    }
  }
}

// Those who follow add nothing, so this covers every team that has these grips among its own.
test "no calls make a move that's listed as beyond those grips" {
  set_time_limit(120s)
  shape = each(Shape.all)
  heading = each(Direction.all)
  able = Map.of(work_out_moves(shape, heading), move => (move.motion, move.teams))
  for team in 0..team_count {
    if able.all((_, teams) => includes(teams, Team(team))) { continue }
    grips = grips_of(Team(team))
    for choice in 0..call_count.pow(grips.size) {
      :moves(motion) = efforts.combine(shape, heading, numbered_calls(grips, choice)) else continue
      expect able.get(motion) is some(teams) and includes(teams, Team(team))
    }
  }
}
