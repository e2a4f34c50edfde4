// A crew of players around one piano. It collects their calls, and moves when everyone who has hold
// has made one. Each method returns what the whole crew should be told.
part crew_rules

import ./book
import ./chart { Chart }
import ./efforts { Attempt, Effort }
import ./foreman
import ./haul { Carrier, Haul }
import ./names { Name }
import ./orders { Order }
import ./piano { Grip }
import ./reports
import ./tram

pub const max_members = 6
pub const max_run = 20
const patience = 30s  // How long a call or a nudge waits for the carriers.

const silence_advice = "To go on without a silent player, `nudge` (or make a call, if you have hold) and wait {patience.seconds()} seconds."

// The tram goes by the time of day, and patience by a clock that's never set back.
pub data Now { time: Moment, steady: MonotonicTime }

pub type RunLength = Int where 1 <= it <= max_run

// What a carrier means to do next. `beats` is how long they'll keep up a push or a pull.
pub data Call { effort: Effort, beats: RunLength = 1 }

pub type Action =
  | hold(Grip)
  | let_go
  | call(Call)
  | nudge
  | rest
  | back
  | start(order: Order, says_anyway: Bool)
  | hire(Grip)
  | direct(Grip, Call)  // the porter there
  | dismiss(Grip)

// An action that's refused changes nothing, and only the player who tried it is told. Each refusal
// is worded by the function that fails with it.
pub data Refusal { why: Text }

pub data Finish { order: Order, beats: Int, is_helped: Bool }

pub type Crew {
  pub readonly members: List<Name> = [],
  pub readonly haul: Haul = Haul(Order.baker),
  calls: Map<Grip, Call> = Map(),
  deadline: MonotonicTime? = none,  // When the crew stops waiting for the calls that are missing.
  daydreamers: Set<Text> = Set(),   // They missed a deadline, and aren't waited for until they act.
  finish: Finish? = none,           // A delivery that the town has yet to take for the book.
}

pub fn Crew.new() -> Crew { Crew {} }

// ## Members

pub fn Crew.join(edit self, name: Name) -> Text {
  claim fails == ((old @members).size >= max_members)
  claim identical(self, Crew { ..old self, members: @members })
  claim @members == if fails { old @members } else { old @members + [name] }

  if @members.size >= max_members { fail Refusal { why: "That crew is full." } }
  @members.push(name)
  "{name} joins the crew."
}

pub fn Crew.leave(edit self, name: Name) -> Text {
  claim identical(@haul.scene, old @haul.scene)
  claim not @haul.carriers.any(carrier => carrier.name == name)
  claim @haul.was_let_go(old @haul, name)
  claim @members == (old @members).filter(member => member != name)
  claim @haul.is_helped == old @haul.is_helped and @haul.moved_from == old @haul.moved_from

  @members.retain(member => member != name)
  @daydreamers.swap_remove(name)
  @release(name, "{name} leaves the crew.")
}

// ## Actions

pub fn Crew.act(edit self, name: Name, action: Action, now: Now) -> Text fails Refusal {
  // An action works exactly when it's allowed. **Refusals** change nothing.
  claim succeeds == (old self).allows(name, action)
  claim if succeeds { @has_carried_out(old self, name, action) } else { identical(self, old self) }

  // **Keeping the piano.** Once a beat has passed, only an order that says `anyway` gives it up.
  claim if old @haul.beats > 0 and action is not :start(_, true) { @has_kept_piano(old self) }

  // **The tram.** A piano is only delivered while the timetable has the tram in.
  claim if @finish != old @finish { tram.at(now.time).is_in() }

  // **Hints.** Only a new order clears the mark, unless a delivery takes it along.
  claim if action is not :start(_, _) { @has_kept_mark(old self) }

  // **Waiting.** A deadline is never put off.
  claim @has_kept_deadline(old self, now)

  news = @perform(name, action, now)
  @daydreamers.swap_remove(name)
  news
}

fn Crew.perform(edit self, name: Name, action: Action, now: Now) -> Text {
  // This is a step in the proof of `act`.
  claim @has_kept_deadline(old self, now)

  match action {
    :hold(grip) => @hold(name, grip)
    :let_go => @let_go(name)
    :call(call) => @call(name, call, now)
    :nudge => @nudge(name, now)
    :rest => @rest(name, now)
    :back => @take_back(name, now)
    :hire(grip) => @hire(name, grip)
    :direct(grip, call) => @direct(name, grip, call)
    :dismiss(grip) => @dismiss(name, grip)
    :start(order, says_anyway) => @send_for(name, order, says_anyway, now)
  }
}

// ## Grips

// The space keeps a player from having the same name.
pub fn porter_name(grip: Grip) -> Text { "porter {grip.number()}" }

fn Crew.grip_of(self, name: Name) -> Grip {
  @haul.grip_of(name) else fail Refusal { why: "You don't have hold of it. Try `hold 1`." }
}

fn Crew.hold(edit self, name: Str, grip: Grip) -> Text {
  was_lifted = @haul.is_lifted
  if @haul.take_hold(name, grip) is some(refusal) {
    fail Refusal {
      why: match refusal {
        :taken(holder) => "{holder} has that grip."
        :no_room => "There's no room to stand at that grip."
        :out_of_breath => "{name} is out of breath, and needs a rest."
      },
    }
  }

  @regripped("{name} takes hold at {grip.number()}, {grip.title}.", was_lifted)
}

fn Crew.let_go(edit self, name: Name) -> Text {
  _ = @grip_of(name)
  @release(name, "{name} lets go.")
}

fn Crew.hire(edit self, name: Name, grip: Grip) -> Text {
  "{name} hires a porter.\n{@hold(porter_name(grip), grip)}"
}

fn Crew.dismiss(edit self, name: Name, grip: Grip) -> Text {
  holder = @haul.holder(grip) else fail Refusal { why: "Nobody has that grip." }
  if @is_attentive(holder) {
    fail Refusal { why: "{holder} has to let go for themselves. {silence_advice}" }
  }

  @release(holder, "{name} waves {holder} off the piano.")
}

fn Crew.release(edit self, name: Str, headline: Str) -> Text {
  claim @haul.was_let_go(old @haul, name)
  claim @deadline == old @deadline or (@deadline is none and @calls.is_empty())

  was_holding = @haul.grip_of(name) is not none
  was_lifted = @haul.is_lifted
  @haul.let_go(name)
  if was_holding { @regripped(headline, was_lifted) } else { headline }
}

// The calls were made for other hands, so they're dropped rather than moving the piano by surprise.
fn Crew.regripped(edit self, headline: Str, was_lifted: Bool) -> Text {
  var text: Text = headline
  if was_lifted and not @haul.is_lifted { text.add("\n{reports.set_down_line(@haul)}") }
  if not @calls.is_empty() {
    text.add("\nThe grips have changed, so call again.")
  } else if @deadline is not none {
    text.add("\nThe grips have changed, so the nudge is off.")
  }

  @forget_calls()
  text
}

// ## Resting, going back and starting again

fn Crew.rest(edit self, name: Name, now: Now) -> Text {
  @forget_calls()
  @haul.rest()
  quality = if @haul.is_on_stairs() { ", though it's a poor rest on the stairs" } else { "" }
  "{name} calls a rest. You get some breath back{quality}.\n{reports.situation(@haul, tram.at(now.time))}"
}

fn Crew.take_back(edit self, name: Name, now: Now) -> Text {
  _ = @grip_of(name)
  match @haul.take_back() {
    none => {}
    some(:no_move) => fail Refusal { why: "There's no move to take back." }
    some(:no_room(snag)) => {
      advice = if snag.obstacle is :neighbor(_) { "Rest to let them by" } else { "Try other grips" }
      fail Refusal {
        why: "You can't take the move back: {reports.snag_words(@haul, snag)}. {advice}.",
      }
    }
  }

  @forget_calls()
  "{name} takes the last move back.\n{reports.situation(@haul, tram.at(now.time))}"
}

fn Crew.send_for(edit self, name: Name, order: Order, says_anyway: Bool, now: Now) -> Text {
  if @haul.beats > 0 {
    if @haul.carriers.any(carrier => carrier.name != name and @is_attentive(carrier.name)) {
      fail Refusal { why: "The others have to let go of this piano first. {silence_advice}" }
    }

    if not says_anyway {
      number = order.number()
      fail Refusal {
        why: "That would give up this piano, at beat {@haul.beats}. To do it, type `order {number} anyway`. To list the orders, type `orders {number}`.",
      }
    }
  }

  "{name} sends for another piano.\n{@start(order, now)}"
}

fn Crew.start(edit self, order: Order, now: Now) -> Text {
  @forget_calls()
  @haul = Haul(order)
  @briefing(now)
}

// ## Looking and asking

pub fn Crew.briefing(self, now: Now) -> Text { reports.briefing(@haul, tram.at(now.time)) }

pub fn Crew.look(self, now: Now) -> Text {
  situation = reports.situation(@haul, tram.at(now.time))
  if @deadline is none { situation } else { "{situation}\nWaiting for {@awaited().join(", ")}." }
}

// This isn't an action, so it doesn't make up for a missed call.
pub fn Crew.hint(edit self, way_up: Chart, now: Now) -> Text {
  // **A hint** marks the piano, and changes nothing else.
  claim identical(self, Crew { ..old self, haul: @haul }) and @haul.was_marked_helped(old @haul)

  is_player_holding = @haul.carriers.any(carrier => @is_attentive(carrier.name))
  advice = foreman.advise(way_up, @haul, @members, is_player_holding, tram.at(now.time).is_in())
  if @haul.is_helped { return advice.line() }
  @haul.mark_helped()
  "{advice.line()}\nThis delivery will be marked \"{book.helped_mark}\", so it can't rank or set a record."
}

// ## Calls

fn Crew.call(edit self, name: Name, call: Call, now: Now) -> Text {
  grip = @grip_of(name)
  line = @note_call(name, grip, call)
  if @awaited().is_empty() { return "{line}\n{@play_calls(now)}" }
  "{line} {@wait_for_calls(now)}"
}

fn Crew.direct(edit self, name: Name, grip: Grip, call: Call) -> Text {
  porter = porter_name(grip)
  if @haul.holder(grip) != porter { fail Refusal { why: "There's no porter at that grip." } }
  "At {name}'s word, {@note_call(porter, grip, call)}"
}

fn Crew.note_call(edit self, name: Str, grip: Grip, call: Call) -> Text {
  @calls[grip] = call
  reports.call_line(@haul, name, Attempt { grip, effort: call.effort }, call.beats)
}

fn Crew.nudge(edit self, name: Name, now: Now) -> Text {
  if @haul.grip_of(name) is not none {
    fail Refusal { why: "You have hold of it, so make a call instead, such as `follow`." }
  }

  if @awaited().is_empty() { fail Refusal { why: "There's no player to wait for." } }
  "{name} nudges the crew. {@wait_for_calls(now)}"
}

fn Crew.wait_for_calls(edit self, now: Now) -> Text {
  @deadline = @deadline else now.steady + patience
  "Waiting for {@awaited().join(", ")}."
}

fn Crew.forget_calls(edit self) {
  @calls.clear()
  @deadline = none
}

fn Crew.is_member(self, name: Str) -> Bool { @members.any(member => member == name) }

// The crew doesn't wait for a daydreamer, or for a porter, who isn't a member.
fn Crew.is_attentive(self, name: Str) -> Bool { @is_member(name) and not @daydreamers.has(name) }

pub fn Crew.is_overdue(self, now: Now) -> Bool {
  @deadline is some(deadline) and deadline <= now.steady
}

// Goes on without those who haven't called in time. The calls are played if any is a player's.
pub fn Crew.hurry(edit self, now: Now) -> Text? {
  claim if @finish != old @finish { tram.at(now.time).is_in() }
  claim @has_kept_piano(old self) and @has_kept_mark(old self) and @has_noted_move(old self)
  claim if old @deadline is some(deadline) and deadline <= now.steady {
    result is not none and @calls.is_empty() and @deadline is none
  } else {
    result is none and identical(self, old self)
  }

  // **Silence.** Whoever has hold and hasn't called has missed a call.
  claim if result is not none {
    every carrier in (old @haul).carriers {
      if not (old @calls).has(carrier.grip) { not @is_attentive(carrier.name) }
    }
  }

  // Unless a player has called, no beat passes, nothing moves and nobody tires.
  claim if not any carrier in (old @haul).carriers {
    (old @calls).has(carrier.grip) and any member in @members { member == carrier.name }
  } {
    identical(@haul, old @haul)
  }

  if not @is_overdue(now) { return none }
  late = @awaited()
  @daydreamers.extend(late)
  line = "The crew stops waiting for {late.join(", ")}, who will just follow until they call again."
  if @has_player_called() { return "{line}\n{@play_calls(now)}" }
  @forget_calls()
  "{line}\nNo player has called, so the piano stays as it is."
}

fn Crew.has_player_called(self) -> Bool {
  @haul.carriers.any(carrier => @is_member(carrier.name) and @calls.has(carrier.grip))
}

fn Crew.is_awaited(self, carrier: Carrier) -> Bool {
  @is_attentive(carrier.name) and not @calls.has(carrier.grip)
}

fn Crew.awaited(self) -> List<Text> {
  @haul.carriers.filter(carrier => @is_awaited(carrier)).map(carrier => carrier.name)
}

// Plays the calls for as long as the shortest push or pull, or until something stops the piano.
fn Crew.play_calls(edit self, now: Now) -> Text {
  claim if @finish != old @finish { tram.at(now.time).is_in() }
  claim @calls.is_empty() and @deadline is none
  claim @has_kept_piano(old self) and @has_kept_mark(old self) and @has_noted_move(old self)

  attempts = @calls.map((grip, call) => Attempt { grip, effort: call.effort })
  shoves = @calls.values().filter(call => call.effort.work() is :shoving)
  length = shoves.map(call => call.beats).min() else 1
  @forget_calls()

  tram_now = tram.at(now.time)
  run = @haul.run(attempts, length, tram_now.is_in())
  news = reports.run_lines(@haul, run, tram_now)
  if run.has_boarded() { "{news}\n{@deliver(now)}" } else { news }
}

fn Crew.deliver(edit self, now: Now) -> Text {
  order = @haul.scene.order
  @finish = Finish { order, beats: @haul.beats, is_helped: @haul.is_helped }
  cheer = "DELIVERED: {order.customer}'s {order.instrument}, in {@haul.beats} beats."
  "{cheer}\n\n{@start(order.following(), now)}"
}

pub fn Crew.take_finish(edit self) -> Finish? { @finish.take() }
