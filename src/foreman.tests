import ./grid { Cell, Direction }
import ./haul { held, push_together }
import ./moves { Repertoire }
import ./neighbors { squares_of }
import ./orders { Order }
import ./piano { Pose, Shape }
import ./scene { Scene, scene_at }

fn chart_of(order: Order) -> Chart { Chart(order, Repertoire()) }

const left_corners: List<Grip> = [:front_left, :back_left]

fn said(
  way_up: Chart,
  haul: Haul,
  is_tram_in: Bool = true,
  is_player_holding: Bool = true,
) -> Text {
  advise(way_up, haul, ["ann"], is_player_holding, is_tram_in)
    .line()
    .trim_prefix("The foreman says: ")
}

test "advice is worded as it would be typed" {
  swing = [
    Attempt { grip: :front_left, effort: :brace },
    Attempt { grip: :back_left, effort: :push(:n) },
    Attempt { grip: :left, effort: :follow },
  ]
  expect Advice.carry(swing, 1).line() == "The foreman says: 1 brace, 3 push n, 5 follow."
  expect said(chart_of(:baker), held(Scene(:baker), left_corners)) == "1 push e 10, 3 push e 10."
}

// Each beat of this takes 110 of the 2,400 that they begin with.
fn tired(beats: Int) -> Haul {
  var haul = held(Scene(:baker), left_corners, ["ann", "porter 3"])
  for beat in 0..beats {
    expect push_together(edit haul, if beat % 2 == 0 { :e } else { :w }) is :moved(_)
  }

  haul
}

test "a run stops short of anyone's last breath, and then it's time to rest" {
  way_up = chart_of(:baker)
  expect said(way_up, tired(18)) == "1 push e 3, 3 push e 3."
  expect said(way_up, tired(20)) == "1 push e, 3 push e."
  expect said(way_up, tired(21)) == "rest."
}

test "a tired member or porter who stands clear only counts if they might have to take hold" {
  way_up = chart_of(:baker)
  var haul = tired(21)
  for (name, fresh, grip) in [("ann", "bo", Grip.front_left), ("porter 3", "cy", :back_left)] {
    haul.let_go(name)
    expect haul.take_hold(fresh, grip) is none
  }

  expect advise(way_up, haul, ["ann", "bo", "cy"], true, true) is :carry(_, _)

  // Ann might take over a grip, or porter 3 might.
  members = each<List<Name>>(["ann", "bo", "cy"], ["bo", "cy"])
  expect advise(way_up, haul, members, false, true) == :rest
  haul.let_go("cy")
  expect advise(way_up, haul, ["ann", "bo"], true, true) == :rest
}

test "he says to rest while a neighbor is in the way" {
  way_up = chart_of(:baker)
  var haul = held(scene_at(:baker, 10, 18, :e), left_corners)
  for _ in 0..2 { haul.rest() }
  expect said(way_up, haul) == "rest."
  haul.rest()
  expect said(way_up, haul).starts_with("1 push e")
}

test "he says to wait for the tram only when the piano is lined up" {
  way_up = chart_of(:baker)
  var haul = held(scene_at(:baker, 14, 7, :e), left_corners)
  expect said(way_up, haul, is_tram_in: false) == "1 push n 2, 3 push n 2."
  for _ in 0..2 { expect push_together(edit haul, :n) is :moved(_) }
  expect said(way_up, haul, is_tram_in: false) == "wait for the tram."
  expect said(way_up, haul, is_tram_in: true) == "1 push n, 3 push n."
}

test "he doesn't ask for a grip that's on the track" {
  haul = held(scene_at(:mayor, 8, 5, :e), [])
  expect said(chart_of(:mayor), haul, is_player_holding: false) == "2 push n, 4 push n, 6 push n."
}

// ## Why resting always lets a neighbor by
// A neighbor who has a door at their back goes indoors sooner or later, and only one can be in the
// way of a move.

fn is_unbroken(line: [Int]) -> Bool {
  line.is_empty() or line.size == (line.max() else 0) - (line.min() else 0) + 1
}

test "a piano and its carriers leave no gap that could shut a neighbor in" {
  shape = each(Shape.all)
  pose = Pose { center: Cell { x: 0, y: 0 }, heading: each(Direction.all) }
  for team in 0..moves.team_count {
    stands = moves.grips_of(moves.Team(team)).map(grip => piano.stand(shape, pose, grip))
    cells = piano.footprint(shape, pose) + stands
    for at in -6..=6 {
      expect is_unbroken(cells.filter(cell => cell.x == at).map(cell => cell.y))
      expect is_unbroken(cells.filter(cell => cell.y == at).map(cell => cell.x))
    }
  }
}

test "neighbors walk along a row or a column, and no two can be in the way of one move" {
  set_time_limit(120s)
  repertoire = Repertoire()
  for order in orders.each_ten() {
    var walker = Map<Cell, Size>()
    for index, errand in order.errands() {
      expect errand.toward is :n | :e | :s | :w
      for cell in squares_of(errand)[1..errand.length] { walker[cell] = index }
    }

    // A heave may go on for several squares, but all of them are at the summit.
    street = order.street()
    at_summit = walker.filter((cell, _) => street.height(cell) == street.steps)
    expect Set.of(at_summit.values()).size <= 1
    if order.errands().size < 2 { continue }

    for place in scene.places(order) {
      for move in repertoire.open_to(order.shape, place.pose.heading) {
        center = place.pose.center
        if move.entered.any(cell => street.tile(center.plus(cell)).is_solid) { continue }
        met = (move.entered + move.walks.flatten()).filter_map(
          cell => walker.get(center.plus(cell))
        )
        expect met.all(index => index == met[0])
      }
    }
  }
}
