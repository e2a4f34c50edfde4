import ./efforts { Effort }
import ./grid { Cell, Direction }
import ./scene

const six_names: List<Text> = ["ann", "bo", "cy", "di", "ed", "flo"]

// Ann takes the first of these grips, Bo the second, and so on.
pub fn held(take place: Scene, grips: [Grip], names: [Text] = six_names) -> Haul {
  var haul = Haul { scene: place }
  for index, grip in grips { expect haul.take_hold(names[index], grip) is none }
  haul
}

// The same, but a grip with no room to stand is left free.
pub fn held_where_room(place: Scene, grips: [Grip] = Grip.all) -> Haul {
  held(place, grips.filter(grip => place.obstacle_at(place.stand(grip)) is none))
}

// Every carrier pushes that way, for one beat.
pub fn push_together(edit haul: Haul, direction: Direction, is_tram_in: Bool = false) -> Beat {
  haul.beat(haul.grips().map(grip => Attempt { grip, effort: :push(direction) }), is_tram_in)
}

test "it takes someone in each half to lift it, and enough of them for its weight" {
  var haul = held(Scene(:baker), [:front_left, :front_right])
  expect push_together(edit haul, :e) == :cannot_lift(:unbalanced)

  haul = held(Scene(:mayor), [:front_left, :back_right])
  expect push_together(edit haul, :e) == :cannot_lift(:overloaded("ann", 180))
  expect haul.beats == 0 and not haul.is_lifted

  expect haul.take_hold("cy", :left) is none
  expect push_together(edit haul, :e) == :moved(:slide(:e))
  expect haul.beats == 1 and haul.is_lifted
}

test "a grip has to be free, and have standing room" {
  var haul = held(Scene(:baker), [:front_left, :back_right])
  expect haul.take_hold("cy", :front_left) == :taken("ann")
  for _ in 0..4 { _ = push_together(edit haul, :e) }
  expect haul.take_hold("cy", :left) == :no_room
}

test "when someone lets go, the others carry on if they can, or else set it down where it is" {
  var haul = held(Scene(:baker), [:front_left, :back_right, :back_left])
  _ = push_together(edit haul, :e)
  pose = haul.scene.pose
  haul.let_go("cy")
  expect haul.is_lifted and shares(haul.scene, haul.carriers) == [90, 90]
  haul.let_go("bo")
  expect not haul.is_lifted and haul.scene.pose == pose
}

test "two can carry the pianola on the level, but not up the stairs" {
  var haul = held(Scene(:doctor), [:front_left, :back_right])
  expect push_together(edit haul, :nw) is :moved(_)
  expect push_together(edit haul, :n) == :too_steep(:overloaded("bo", 128))
  expect haul.is_lifted
}

test "on the stairs, the lower carrier bears more and tires sooner" {
  var haul = held(Scene(:doctor), [:front_left, :back_right, :back_left])
  _ = push_together(edit haul, :nw)
  for _ in 0..5 { expect push_together(edit haul, :n) is :moved(_) }
  expect shares(haul.scene, haul.carriers) == [56, 92, 92]
  expect haul.breath("bo") < haul.breath("ann") and haul.breath("cy") < haul.breath("ann")
}

test "a carrier with no breath left sets it down, until they've rested" {
  var haul = held(Scene(:baker), [:front_left, :back_right])
  for beat in 0..22 {
    expect push_together(edit haul, if beat % 2 == 0 { :e } else { :w }) is :moved(_)
  }

  expect not haul.is_lifted
  expect push_together(edit haul, :e) == :cannot_lift(:spent("ann"))

  haul.let_go("ann")
  expect haul.take_hold("ann", :front_left) == :out_of_breath
  haul.rest()
  expect haul.take_hold("ann", :front_left) is none
  expect push_together(edit haul, :e) is :moved(_)
}

test "a rest gives back half of a full breath, or a sixth on the stairs" {
  (beats_up, regained) = each((0, 1200), (5, 400))
  var haul = held(Scene(:doctor), [:front_left, :back_right, :back_left])
  for _ in 0..7 {
    for direction in [Direction.e, Direction.w] { _ = push_together(edit haul, direction) }
  }

  if beats_up > 0 { expect push_together(edit haul, :nw) is :moved(_) }
  for _ in 0..beats_up { expect push_together(edit haul, :n) is :moved(_) }
  before = haul.breath("bo")
  haul.rest()
  expect haul.breath("bo") == before + regained
}

test "taking a run back changes no beat, breath, grip or neighbor" {
  var haul = held(Scene(:baker), [:front_left, :back_right])
  _ = haul.run(haul.grips().map(grip => Attempt { grip, effort: :push(:e) }), 3, is_tram_in: false)
  before = copy haul
  expect haul.take_back() is none
  expect haul.scene.pose == Order.baker.start() and haul.scene.neighbors == before.scene.neighbors
  expect haul == Haul { ..before, scene: haul.scene, is_lifted: false, moved_from: none }
}

// Ann pushes the front that way, while Bo braces the back.
fn Haul.swing(edit self, direction: Direction) -> Beat {
  front = Attempt { grip: :front_left, effort: :push(direction) }
  @beat([front, Attempt { grip: :back_left, effort: :brace }], false)
}

// The baker's piano at the top of the stairs, facing north.
fn at_the_summit() -> Haul {
  var haul = held(Scene(:baker), [:front_left, :back_left])
  for _ in 0..12 { expect push_together(edit haul, :e) is :moved(_) }
  expect push_together(edit haul, :ne) is :moved(_)
  expect haul.swing(:n) is :moved(_)
  spin = [
    Attempt { grip: :front_left, effort: :push(:nw) },
    Attempt { grip: :back_left, effort: :push(:se) },
  ]
  expect haul.beat(spin, false) is :moved(_)
  for _ in 0..2 { haul.rest() }
  for _ in 0..8 { expect push_together(edit haul, :n) is :moved(_) }
  for _ in 0..2 { haul.rest() }
  for _ in 0..3 { expect push_together(edit haul, :w) is :moved(_) }
  haul
}

test "a piano that won't fit on the tram doesn't start to board" {
  var haul = at_the_summit()
  pose = haul.scene.pose
  expect push_together(edit haul, :n, is_tram_in: true)
    is :misses_tram(Snag { obstacle: :fixture(:fence), .. })
  expect haul.scene.pose == pose
}

test "a piano that's lined up boards in one beat, but only while the tram is in" {
  var haul = at_the_summit()
  for direction in [Direction.w, Direction.sw] { expect haul.swing(direction) is :moved(_) }
  expect push_together(edit haul, :e) is :moved(_)
  while push_together(edit haul, :n) is :moved(_) {}
  expect push_together(edit haul, :n) == :tram_away
  expect not haul.scene.piano_cells().any(cell => haul.scene.tile(cell) is :berth)

  expect push_together(edit haul, :n, is_tram_in: true) == :boarded
  expect haul.scene.is_aboard()
}

type Hand = ann | bo | cy | di
type Step = hold(Hand, Grip) | let_go(Hand) | rest | march(Direction) | strive([Effort; 6])

fn Haul.expect_nobody_overlaps(self) {
  neighbors = @scene.neighbors.filter_map(neighbor => neighbor.cell)
  people = @grips().map(grip => @scene.stand(grip)) + neighbors
  expect Set.of(people).size == people.size
  expect not people.any(cell => @scene.tile(cell).is_solid)
  expect not @scene.piano_cells().any(cell => @scene.tile(cell).is_solid or people.has(cell))
}

// Returns true if the piano boards.
fn Haul.take_step(edit self, step: Step, is_tram_in: Bool) -> Bool {
  match step {
    :hold(hand, grip) => _ = @take_hold(hand.name, grip)
    :let_go(hand) => @let_go(hand.name)
    :rest => @rest()
    :march(direction) => for _ in 0..5 {
      if push_together(edit self, direction, is_tram_in) is :boarded { return true }
      @expect_nobody_overlaps()
    }
    :strive(all) => {
      attempts = Grip.all.map(grip => Attempt { grip, effort: all[Int(grip)] })
      return @beat(attempts, is_tram_in) is :boarded
    }
  }

  false
}

test "whatever a crew does, nobody ends up in a wall or the piano" (order: Order, steps: [Step]) {
  var haul = held(Scene(order), [:front_left, :back_right, :back_left, :front_right])
  for step in steps {
    _ = haul.take_step(step, false)
    haul.expect_nobody_overlaps()
  }
}

fn Haul.is_anyone_on_the_track(self) -> Bool {
  cells = @scene.piano_cells() + @grips().map(grip => @scene.stand(grip))
  cells.any(cell => @scene.tile(cell) is :berth)
}

test "from anywhere in a street, with the tram in or away, nobody ends up in a wall or the piano" (
  order: Order,
  seed: u64,
  steps: [(Step, Bool)],
) {
  var haul = held_where_room(scene.anywhere(order, seed), [
    :front_left,
    :front_right,
    :back_left,
    :back_right,
  ])
  for (step, is_tram_in) in steps {
    has_boarded = haul.take_step(step, is_tram_in)
    haul.expect_nobody_overlaps()
    expect haul.is_anyone_on_the_track() == has_boarded
    if has_boarded { return }
  }
}

test "from every place beside the track, a heave boards all of the piano or none of it" {
  set_time_limit(120s)
  order = each(Order.all)
  grips = each(Grip.all[..4], Grip.all[..], [Grip.front_left, :back_right, :left][..])
  var boardings = 0
  for place in scene.places(order).filter(place => place.pose.center.y <= 7) {
    for direction in [Direction.nw, :n, :ne] {
      var early = held_where_room(place, grips), timely = held_where_room(place, grips)
      too_soon = push_together(edit early, direction)
      has_boarded = push_together(edit timely, direction, is_tram_in: true) is :boarded
      expect (too_soon is :tram_away) == has_boarded
      expect not early.is_anyone_on_the_track()
      expect timely.is_anyone_on_the_track() == has_boarded
      timely.expect_nobody_overlaps()
      if has_boarded {
        expect timely.scene.piano_cells().all(cell => timely.scene.tile(cell) is :berth)
        boardings += 1
      }
    }
  }

  expect (boardings > 0) == (order.weight <= 120 * grips.size)
}

test "neighbors keep off the carriers, the piano and each other, wherever it's set down" {
  set_time_limit(120s)
  for place in scene.places(each(Order.all)) {
    var haul = held_where_room(place)
    for _ in 0..14 {
      haul.rest()
      haul.expect_nobody_overlaps()
    }
  }
}

// This reads the plan for itself, and doesn't ask the street for heights.
fn Haul.has_stairs_between(self, upper: Grip, lower: Grip) -> Bool {
  for y in @scene.stand(upper).y..@scene.stand(lower).y {
    for x in 0..@scene.order.street().width() {
      if @scene.tile(Cell { x, y }) is :stairs { return true }
    }
  }

  false
}

test "anywhere on any stairs, whoever is further down bears more and loses more breath" {
  set_time_limit(120s)
  var comparisons = 0
  for place in scene.places(each(Order.all)) {
    var haul = held_where_room(place)
    front = haul.grips().first_where(grip => grip.is_in_front) else continue
    attempts = haul.grips()
      .map(grip => Attempt { grip, effort: if grip == front { :push(:n) } else { :brace } })
    if haul.beat(attempts, false) is :cannot_lift(_) | :boarded { continue }

    kilos = shares(haul.scene, haul.carriers)
    for i, upper in haul.carriers {
      for j, lower in haul.carriers {
        if not haul.has_stairs_between(upper.grip, lower.grip) { continue }
        expect kilos[j] > kilos[i]
        if upper.grip != front { expect haul.breath(lower.name) < haul.breath(upper.name) }
        comparisons += 1
      }
    }
  }

  expect comparisons > 0
}

test "anywhere on any stairs, a step is too steep exactly if it would put over 120 kg on someone" {
  set_time_limit(120s)
  (order, grips) = each(
    (Order.doctor, [Grip.front_left, :back_right][..]),
    (Order.mayor, Grip.all[..4]),
    (Order.mayor, [Grip.front_left, :back_left, :back_right][..]),
  )
  var refusals = 0
  for place in scene.places(order) {
    for direction in [Direction.n, Direction.s] {
      var haul = held_where_room(place, grips), next = copy place
      if haul.trouble() is not none { continue }
      if next.shift(:slide(direction), haul.grips()) is not none { continue }

      is_too_heavy = shares(next, haul.carriers).any(kilos => kilos > 120)
      expect (push_together(edit haul, direction) is :too_steep(_)) == is_too_heavy
      if is_too_heavy { refusals += 1 }
    }
  }

  expect refusals > 0
}

// The rule in NOTES.md, step by step, for grips that are in order of their numbers.
fn shares_by_hand(place: Scene, grips: [Grip]) -> Map<Grip, Int> {
  top = grips.map(grip => place.height_at(grip)).max() else 0
  total = grips.sum(grip => 8 + top - place.height_at(grip))
  var kilos = Map<Grip, Int>(), inexact = List<Grip>()
  for grip in grips {
    scaled = place.order.weight * (8 + top - place.height_at(grip))
    kilos[grip] = scaled / total
    if scaled % total != 0 { inexact.push(grip) }
  }

  left_over = place.order.weight - kilos.values().sum()
  for grip in inexact.sorted_by(grip => place.height_at(grip))[..left_over] {
    kilos.increment(grip)
  }

  kilos
}

test "any crew on any stairs shares the weight by the rule, whoever took hold first" {
  set_time_limit(120s)
  var seen = Set<List<(Grip, Size)>>()
  for place in scene.places(each(Order.all)) {
    with_room = held_where_room(place).grips()
    if not seen.add(with_room.map(grip => (grip, place.height_at(grip)))) { continue }
    for crew in 1..64 {
      grips = with_room.filter(grip => (crew >> Int(grip)) % 2 == 1)
      if grips.is_empty() { continue }
      expected = shares_by_hand(place, grips)
      for first in 0..grips.size {
        in_turn = grips[first..] + grips[..first]
        for taken in [in_turn, in_turn.reversed()] {
          carriers = taken.map(grip => Carrier { name: grip.name, grip })
          expect shares(place, carriers) == taken.filter_map(grip => expected.get(grip))
        }
      }
    }
  }
}
