// The rules that a crew's claims are stated in. None of this runs.
part of crew

// ## The rule for each action

spec fn Crew.allows(self, name: Name, action: Action) -> Bool {
  has_hold = @haul.grip_of(name) is not none
  match action {
    :hold(grip) => @haul.can_take_hold(name, grip)
    :hire(grip) => @haul.can_take_hold(porter_name(grip), grip)
    :let_go | :call(_) => has_hold
    :direct(grip, _) => @haul.holder(grip) == porter_name(grip)
    :dismiss(grip) => @haul.holder(grip) is some(holder) and not @is_attentive(holder)
    :nudge => not has_hold and @is_waiting_for_another(name)
    :rest => true
    :back => has_hold and @haul.can_take_back()
    :start(_, says_anyway) => @haul.beats <= 0 or (says_anyway and not @is_held_by_another(name))
  }
}

spec fn Crew.is_waiting_for_another(self, name: Name) -> Bool {
  any carrier in @haul.carriers { carrier.name != name and @is_awaited(carrier) }
}

spec fn Crew.is_held_by_another(self, name: Name) -> Bool {
  any carrier in @haul.carriers { carrier.name != name and @is_attentive(carrier.name) }
}

// What's true after an action that wasn't refused.
spec fn Crew.has_carried_out(self, before: Crew, name: Name, action: Action) -> Bool {
  is_unmoved = @haul.has_made_no_move(before.haul)
  is_wait_over = @calls.is_empty() and @deadline is none
  match action {
    :hold(_) | :hire(_) | :direct(_, _) => is_unmoved

    // **Leaving.** Being dismissed is the same as letting go.
    :let_go => is_unmoved and @haul.was_let_go(before.haul, name)
    :dismiss(grip) => is_unmoved
      and before.haul.holder(grip) is some(holder)
      and @haul.was_let_go(before.haul, holder)

    // **Waiting.** A call gets a deadline, unless it's played at once, when nobody is awaited.
    :call(_) => @has_noted_move(before)
      and (@deadline is not none or (@calls.is_empty() and not before.is_waiting_for_another(name)))

    // **Silence.** A nudge starts the wait too, and leaves the piano and the calls as they were.
    :nudge => @deadline is not none and identical((@haul, @calls), (before.haul, before.calls))
    :rest => is_unmoved and is_wait_over
    :back => @haul.was_taken_back(before.haul) and is_wait_over
    :start(order, _) => @haul.scene.order == order
      and @haul.beats == 0
      and @haul.moved_from is none
      and not @haul.is_helped
  }
}

// ## What actions keep

// A deadline is set 30 seconds ahead, is never put off, and leaves no call behind when it goes.
spec fn Crew.has_kept_deadline(self, before: Crew, now: Now) -> Bool {
  match @deadline {
    some(deadline) => deadline == (before.deadline else now.steady + 30s)
    none => before.deadline is none or @calls.is_empty()
  }
}

// The crew is on the same order with none of its beats lost, or else it has delivered that piano.
spec fn Crew.has_kept_piano(self, before: Crew) -> Bool {
  (@haul.scene.order == before.haul.scene.order and @haul.beats >= before.haul.beats)
    or (@finish is some(finish)
      and finish.order == before.haul.scene.order
      and finish.beats > before.haul.beats)
}

// The piano is marked as it was, or else it was delivered with that mark and the next has none.
spec fn Crew.has_kept_mark(self, before: Crew) -> Bool {
  (@finish == before.finish and @haul.is_helped == before.haul.is_helped)
    or (@finish?.is_helped == before.haul.is_helped and not @haul.is_helped)
}

// If the piano has gone anywhere, the move to take back began where it stood before. A delivery
// leaves none.
spec fn Crew.has_noted_move(self, before: Crew) -> Bool {
  (@finish == before.finish and @haul.has_noted_move(before.haul))
    or (@finish is not none and @haul.beats == 0 and @haul.moved_from is none)
}
