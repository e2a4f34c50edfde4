// The background task for what happens by the clock, whether or not anyone types.
import shared_state
import tasks
import ./crew { Now }
import ./town { Shared }
import ./tram

const tick = 250ms

pub fn now() -> Now { Now { time: Clock.now(), steady: Clock.monotonic() } }

pub fn run() {
  var was_tram_in = tram.at(Clock.now()).is_in()
  while tasks.sleep(tick) is :woke {
    instant = now()
    tram_now = tram.at(instant.time)
    if tram_now.is_in() != was_tram_in {
      was_tram_in = tram_now.is_in()
      apart(
        () => shared_state.change(Shared, (state, tx) => state.announce_tram(edit tx, tram_now))
      )
    }

    for crew_name in shared_state.read(Shared, state => state.overdue_crews(instant)) {
      apart(
        () => shared_state.change(Shared, (state, tx) => state.hurry(edit tx, crew_name, now()))
      )
    }
  }
}

// A panic in this task itself would end the server, so each piece of work runs apart from it.
fn apart(work: concurrent fn()) {
  tasks.isolated(work) catch why { Log.line("timed work was stopped: {why}") }
}
