// One piano on its way up the hill: who has hold of it, how tired they are, and each beat of work.
import ./efforts { Attempt, Effort, Outcome, Stall }
import ./load { Breath, Work }
import ./orders { Order }
import ./piano { Grip, Motion, Pose }
import ./scene { Scene, Snag }

const breath_regained_per_beat = 200  // by someone who isn't carrying

pub data Carrier { name: Text, grip: Grip }

// This leaves out anyone who has all their breath. It outlasts a connection, so that coming back
// isn't a way to rest.
type Breaths = Map<Text, Breath>

pub type Haul {
  pub readonly scene: Scene,
  pub readonly carriers: List<Carrier> = [],
  pub readonly is_lifted: Bool = false,
  pub readonly beats: Int = 0,
  pub readonly moved_from: Pose? = none,  // Where the last move began, until that's taken back.
  pub readonly is_helped: Bool = false,   // The foreman has given a hint for this piano.
  breaths: Breaths = Map(),
}
  // **Holding.** A piano is only ever off the ground in hands that can hold it.
  claim if @is_lifted { can_hold(@scene, @carriers, @breaths) }

  // **Carriers** stand on no wall and no neighbor. Each has one grip, and shares it with nobody.
  claim every carrier in @carriers { @scene.has_room_at(carrier.grip) }
  claim @carriers.all_distinct(carrier => carrier.grip)
  claim @carriers.all_distinct(carrier => carrier.name)

pub fn Haul.new(order: Order) -> Haul { Haul { scene: Scene(order) } }

pub fn Haul.grip_of(self, name: Str) -> Grip? {
  @carriers.first_where(carrier => carrier.name == name)?.grip
}

pub fn Haul.holder(self, grip: Grip) -> Text? {
  @carriers.first_where(carrier => carrier.grip == grip)?.name
}

pub fn Haul.grips(self) -> List<Grip> { @carriers.map(carrier => carrier.grip) }

pub fn Haul.breath(self, name: Str) -> Breath { breath_of(@breaths, name) }

fn breath_of(breaths: Breaths, name: Str) -> Breath { breaths.get(name) else load.full_breath }

// The piano is marked as having had a hint, and is otherwise as it was.
pub spec fn Haul.was_marked_helped(self, before: Haul) -> Bool {
  identical(self, Haul { ..before, is_helped: true })
}

pub fn Haul.mark_helped(edit self) { @is_helped = true }

// ## The load

// What each carrier bears, or would bear if they lifted it.
pub fn shares(scene: Scene, carriers: [Carrier]) -> List<Int> {
  claim result.size == carriers.size
  claim if carriers.size > 0 { result.sum() == scene.order.weight }
  claim every share in result { share >= 0 }

  // **Stairs.** Whoever stands lower in the street bears more.
  claim if carriers.size <= 6 {
    every i, upper in carriers {
      every j, lower in carriers {
        if scene.height_at(lower.grip) < scene.height_at(upper.grip) { result[j] >= result[i] + 2 }
      }
    }
  }

  // **Rounding** goes by where each carrier stands and by their grip, and never overloads anyone.
  claim load.is_rounded_fairly(
    result,
    scene.order.weight,
    heights_in(scene.order, scene.pose, carriers),
    carriers.map(carrier => carrier.grip),
  )

  claim every share in result {
    if share > load.max_share { is_too_heavy(scene.order, scene.pose, carriers) }
  }

  if carriers.is_empty() { return [] }
  heights = carriers.map(carrier => scene.height_at(carrier.grip))

  // No piano is too light for a step down to be worth two kilos.
  prove if carriers.size <= 6 {
    every height in heights {
      2 * heights.size * (load.top_parts + height) <= scene.order.weight
    }
  }

  prove heights == heights_in(scene.order, scene.pose, carriers)

  load.shares(scene.order.weight, heights, carriers.map(carrier => carrier.grip))
}

spec fn can_hold(scene: Scene, carriers: [Carrier], breaths: Breaths) -> Bool {
  (any carrier in carriers { carrier.grip.is_in_front })
    and (any carrier in carriers { not carrier.grip.is_in_front })
    and (every carrier in carriers { breath_of(breaths, carrier.name) > 0 })
    and (every share in shares(scene, carriers) { share <= load.max_share })
}

// Why a crew can't hold the piano up.
pub type Trouble = unbalanced | spent(name: Text) | overloaded(name: Text, kilos: Int)

spec fn heights_in(order: Order, pose: Pose, carriers: [Carrier]) -> [Size] {
  carriers.map(carrier => order.street().height(piano.stand(order.shape, pose, carrier.grip)))
}

// Whether anyone's share, before any rounding, is over 120 kg with the piano in this pose.
spec fn is_too_heavy(order: Order, pose: Pose, carriers: [Carrier]) -> Bool {
  heights = heights_in(order, pose, carriers)
  any at in 0..carriers.size { load.is_exactly_over(order.weight, heights, at, 120) }
}

fn trouble(scene: Scene, carriers: [Carrier], breaths: Breaths) -> Trouble? {
  claim (result is none) == can_hold(scene, carriers, breaths)
  claim if result is some(:overloaded(_, _)) { is_too_heavy(scene.order, scene.pose, carriers) }

  in_front = carriers.any(carrier => carrier.grip.is_in_front)
  behind = carriers.any(carrier => not carrier.grip.is_in_front)
  if not (in_front and behind) { return :unbalanced }
  if carriers.first_where(carrier => breath_of(breaths, carrier.name) == 0) is some(carrier) {
    return :spent(carrier.name)
  }

  kilos = shares(scene, carriers)
  index = try kilos.find_where(share => share > load.max_share)
  :overloaded(carriers[index].name, kilos[index])
}

// What keeps the present carriers from holding it, if anything does.
pub fn Haul.trouble(self) -> Trouble? { trouble(@scene, @carriers, @breaths) }

// ## Taking hold and letting go

pub type GripRefusal = taken(by: Text) | no_room | out_of_breath

// A grip is only refused for one of these reasons.
pub spec fn Haul.can_take_hold(self, name: Str, grip: Grip) -> Bool {
  @holder(grip) is none and @scene.obstacle_at(@scene.stand(grip)) is none and @breath(name) > 0
}

// Someone who already has hold moves to the new grip.
pub fn Haul.take_hold(edit self, name: Str, grip: Grip) -> GripRefusal? {
  claim identical(@scene, old @scene)
  claim if result is none {
    @carriers.has(Carrier { name, grip })
  } else {
    identical(self, old self)
  }

  // **Breath.** Taking hold takes no beat, and gives nobody any breath back.
  claim identical(@breaths, old @breaths) and @beats == old @beats

  claim (result is none) == (old self).can_take_hold(name, grip)

  if @holder(grip) is some(holder) { return :taken(holder) }
  if @scene.obstacle_at(@scene.stand(grip)) is not none { return :no_room }
  if @breath(name) == 0 { return :out_of_breath }
  @carriers.retain(carrier => carrier.name != name)
  @carriers.push(Carrier { name, grip })
  @is_lifted = @is_lifted and trouble(@scene, @carriers, @breaths) is none
  none
}

// **Leaving.** The piano doesn't move, and stays up exactly when the others can hold it.
pub spec fn Haul.was_let_go(self, before: Haul, name: Str) -> Bool {
  identical(@scene, before.scene)
    and @carriers == before.carriers.filter(carrier => carrier.name != name)
    and @is_lifted == (before.is_lifted and can_hold(@scene, @carriers, before.breaths))
    and identical(@breaths, before.breaths)
    and @beats == before.beats
}

pub fn Haul.let_go(edit self, name: Str) {
  claim @was_let_go(old self, name)

  @carriers = @carriers.filter(carrier => carrier.name != name)
  @is_lifted = @is_lifted and trouble(@scene, @carriers, @breaths) is none
}

// ## Beats

pub type Beat =
  | moved(Motion)
  | boarded
  | stalled(Stall)
  | stuck(Motion, Snag)
  | misses_tram(Snag)     // It isn't lined up well enough to go aboard in one heave.
  | tram_away             // It's lined up, and has to wait.
  | cannot_lift(Trouble)  // This takes no time.
  | too_steep(Trouble)    // They couldn't have held it after the move, so they didn't make it.

// Whether the crew had the piano in the air as this beat ended.
fn was_carried(beat: Beat, was_lifted: Bool) -> Bool {
  match beat {
    :cannot_lift(_) | :boarded => false
    :stalled(:no_effort) => was_lifted
    :moved(_) | :stalled(_) | :stuck(_, _) | :misses_tram(_) | :tram_away | :too_steep(_) => true
  }
}

fn work_at(grip: Grip, attempts: [Attempt]) -> Work {
  effort: Effort = attempts.first_where(attempt => attempt.grip == grip)?.effort else :follow
  effort.work()
}

// Plays one beat, in which the crew first lifts the piano if it has to. A carrier who has no
// attempt follows the others.
pub fn Haul.beat(edit self, attempts: [Attempt], is_tram_in: Bool) -> Beat {
  claim if result is not (:moved(_) | :boarded) { @scene.pose == old @scene.pose }
  claim @scene.order == old @scene.order
  claim @beats == old @beats + if result is :cannot_lift(_) { 0 } else { 1 }

  // **Partway.** The move that's reported is the one that was made, and nothing was in its way.
  claim if result is :moved(motion) {
    @scene.pose == piano.moved(@scene.order.shape, old @scene.pose, motion)
      and (old @scene).is_clear_for(motion, (old self).grips())
  }

  // **The tram.** A piano gets onto the track only by boarding, all at once, while the tram is in.
  claim if result is :boarded { is_tram_in and @scene.is_aboard() }
  claim if result is not :boarded and (old @scene).is_off_track() { @scene.is_off_track() }

  // **Tiring.** Each carrier tires by their own share, where the beat leaves them standing.
  claim @carriers == old @carriers
  claim if was_carried(result, old @is_lifted) { has_tired(self, old @breaths, attempts) }

  // So of two who do the same work, the lower one falls behind, and runs out of breath first.
  claim if was_carried(result, old @is_lifted) { lower_tires_sooner(self, old @breaths, attempts) }

  // **Breath.** Whoever stands clear gets some back with each beat.
  claim if result is not :cannot_lift(_) { have_others_recovered(self, old @breaths) }

  // A crew that can lift it is only stuck if its move snags, and it's told that very snag.
  claim if (old self).outcome_of(attempts) is :moves(motion) and (old self).trouble() is none {
    match (old @scene).snag(motion, (old self).grips()) {
      none => result == :moved(motion) or result is :too_steep(_)
      some(snag) => result == :stuck(motion, snag)
        or (snag.obstacle is :empty_berth and result is :boarded | :tram_away | :misses_tram(_))
    }
  }

  // **Rounding.** A step is only too steep if it would put over 120 kg on someone, unrounded.
  claim if result is :too_steep(_) {
    (old self).outcome_of(attempts) is :moves(motion)
      and is_too_heavy(
        @scene.order,
        piano.moved(@scene.order.shape, @scene.pose, motion),
        @carriers,
      )
  }

  outcome = @outcome_of(attempts)
  if outcome is not :stalls(:no_effort) {
    if @trouble() is some(why) { return :cannot_lift(why) }
    @is_lifted = true
  }

  beat: Beat = match outcome {
    :moves(motion) => @carry(motion, is_tram_in)
    :stalls(stall) => :stalled(stall)
  }

  @end_beat(attempts)
  beat
}

fn Haul.outcome_of(self, attempts: [Attempt]) -> Outcome {
  grips = @grips()
  own_attempts = attempts.filter(attempt => grips.has(attempt.grip))
  efforts.combine(@scene.order.shape, @scene.pose.heading, own_attempts)
}

spec fn has_tired(haul: Haul, before: Breaths, attempts: [Attempt]) -> Bool {
  opaque
  every i, carrier in haul.carriers {
    haul.breath(carrier.name) == load.breath_after(
      breath_of(before, carrier.name),
      shares(haul.scene, haul.carriers)[i],
      work_at(carrier.grip, attempts),
    )
  }
}

spec fn have_others_recovered(haul: Haul, before: Breaths) -> Bool {
  opaque
  every name: Text {
    if haul.grip_of(name) is none {
      haul.breath(name) == min(breath_of(before, name) + 200, 2400)
    }
  }
}

spec fn lower_tires_sooner(haul: Haul, before: Breaths, attempts: [Attempt]) -> Bool {
  opaque
  every upper in haul.carriers {
    every lower in haul.carriers {
      if haul.scene.height_at(lower.grip) < haul.scene.height_at(upper.grip)
          and work_at(lower.grip, attempts) == work_at(upper.grip, attempts)
          and breath_of(before, lower.name) <= breath_of(before, upper.name) {
        haul.breath(lower.name) < haul.breath(upper.name) or haul.breath(lower.name) == 0
      }
    }
  }
}

fn Haul.carry(edit self, motion: Motion, is_tram_in: Bool) -> Beat {
  var next = copy @scene
  if next.shift(motion, @grips()) is some(snag) {
    is_heave = snag.obstacle is :empty_berth and motion is :slide(_)
    return if is_heave { @board(motion, is_tram_in) } else { :stuck(motion, snag) }
  }

  if trouble(next, @carriers, @breaths) is some(why) { return :too_steep(why) }
  @scene = next
  :moved(motion)
}

// The crew keeps going until the whole piano is aboard, so the tram can't leave with half of it.
// The loop ends because the berth is fenced in.
fn Haul.board(edit self, slide: Motion, is_tram_in: Bool) -> Beat {
  // **Partway.** Each step of the heave is checked for every carrier, as well as for the piano.
  claim before Scene.shift(_, _, checked, _) { checked == (old self).grips() }

  var next = copy @scene
  while not next.is_aboard() {
    if next.shift(slide, @grips(), is_boarding: true) is some(snag) { return :misses_tram(snag) }
  }

  if not is_tram_in { return :tram_away }
  @is_lifted = false
  @scene = next
  :boarded
}

// The carriers tire and the neighbors walk on. If that leaves a carrier with no breath, the piano
// is set down.
fn Haul.end_beat(edit self, attempts: [Attempt]) {
  claim @carriers == old @carriers
    and @scene.pose == old @scene.pose
    and @scene.order == old @scene.order
  claim if old @is_lifted { has_tired(self, old @breaths, attempts) }
  claim if old @is_lifted { lower_tires_sooner(self, old @breaths, attempts) }
  claim have_others_recovered(self, old @breaths)

  proof pigeonhole_in_range(@carriers, carrier => Int(carrier.grip), 0, 6)
  @scene.stroll(@grips())
  var breaths =
    recovered(@breaths, breath => min(breath + breath_regained_per_beat, load.full_breath))
  if @is_lifted {
    kilos = shares(@scene, @carriers)
    for index, carrier in @carriers {
      invariant every i in 0..index {
        breath_of(breaths, @carriers[i].name) == load.breath_after(
          @breath(@carriers[i].name),
          kilos[i],
          work_at(@carriers[i].grip, attempts),
        )
      }

      invariant every name: Text {
        if @grip_of(name) is none { breath_of(breaths, name) == min(@breath(name) + 200, 2400) }
      }

      work = work_at(carrier.grip, attempts)
      breaths[carrier.name] = load.breath_after(@breath(carrier.name), kilos[index], work)
    }
  }

  @breaths = breaths
  @beats += 1
  @is_lifted = @is_lifted and trouble(@scene, @carriers, @breaths) is none
}

// Sets the piano down for a beat, while everyone gets some breath back.
pub fn Haul.rest(edit self) {
  claim @scene.pose == old @scene.pose and not @is_lifted

  @is_lifted = false
  is_on_stairs = @is_on_stairs()
  @breaths = recovered(@breaths, breath => load.breath_after_rest(breath, is_on_stairs))
  @scene.stroll(@grips())
  @beats += 1
}

pub fn Haul.is_on_stairs(self) -> Bool {
  @scene.piano_cells().any(cell => @scene.tile(cell) is :stairs)
}

fn recovered(breaths: Breaths, recover: fn(Breath) -> Breath) -> Breaths {
  claim every name: Text {
    breath_of(result, name)
      == if breaths.get(name) is some(breath) { recover(breath) } else { load.full_breath }
  }

  var after = Map<Text, Breath>()
  for name, breath in breaths {
    regained = recover(breath)
    if regained < load.full_breath { after[name] = regained }
  }

  after
}

// ## Whole moves

// There's at least one beat. `is_set_down` means that the carriers couldn't hold on after the last.
pub data Run { beats: List<Beat>, is_set_down: Bool }

pub fn Run.has_boarded(self) -> Bool { @beats.last() is some(:boarded) }

// Makes the same attempts for this many beats, or until something stops the piano. That's one move.
pub fn Haul.run(edit self, attempts: [Attempt], length: Int, is_tram_in: Bool) -> Run {
  require length >= 1
  claim @scene.order == old @scene.order and @beats >= old @beats and @is_helped == old @is_helped
  claim if result.has_boarded() { is_tram_in and @beats > old @beats }
  claim if not result.has_boarded() { @has_noted_move(old self) }

  began_at = @scene.pose
  var beats = List<Beat>(), is_set_down = false
  for _ in 0..length {
    was_lifted = @is_lifted
    beat = @beat(attempts, is_tram_in)
    beats.push(beat)
    if beat is :moved(_) { @moved_from = began_at }
    is_set_down = not @is_lifted and was_carried(beat, was_lifted)
    if is_set_down or beat is not :moved(_) { break }
  }

  Run { beats, is_set_down }
}

// If the piano has gone anywhere, the move to take back began where it stood before.
pub spec fn Haul.has_noted_move(self, before: Haul) -> Bool {
  @moved_from == before.scene.pose or @has_made_no_move(before)
}

pub spec fn Haul.has_made_no_move(self, before: Haul) -> Bool {
  @moved_from == before.moved_from and @scene.pose == before.scene.pose
}

pub spec fn Haul.can_take_back(self) -> Bool {
  @moved_from is some(pose) and @scene.has_room_in(pose, @grips())
}

// The piano is on the ground where its last move began, with no move left to take back. Its
// carriers, the neighbors, the beats and everyone's breath are as they were.
pub spec fn Haul.was_taken_back(self, before: Haul) -> Bool {
  @scene.pose == before.moved_from
    and @moved_from is none
    and not @is_lifted
    and @carriers == before.carriers
    and @scene.order == before.scene.order
    and @scene.neighbors == before.scene.neighbors
    and @beats == before.beats
    and identical(@breaths, before.breaths)
}

pub type BackRefusal = no_move | no_room(Snag)

// Sets the piano down where its last move began.
pub fn Haul.take_back(edit self) -> BackRefusal? {
  claim (result is none) == (old self).can_take_back()
  claim if result is none { @was_taken_back(old self) } else { identical(self, old self) }

  pose = @moved_from else return :no_move
  if @scene.put_at(pose, @grips()) is some(snag) { return :no_room(snag) }
  @is_lifted = false
  @moved_from = none
  none
}
