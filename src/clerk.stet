// The background task that copies finished deliveries into the book. A crew is told that one is in
// the book only once it's on disk.
import shared_state
import tasks
import ./book
import ./town { Shared }

const retry_delay = 5s

pub fn run() {
  while town.delivery_added.wait_until(forever, () => next_unsaved() is not none) {
    if not save_all() and tasks.sleep(retry_delay) is not :woke { return }
  }
}

fn next_unsaved() -> town.Unsaved? { shared_state.read(Shared, state => state.next_unsaved()) }

// Returns false if a delivery couldn't be saved, and is still waiting.
pub fn save_all() -> Bool {
  while next_unsaved() is some(unsaved) {
    tasks.isolated(() => save(unsaved)) catch why {
      Log.line("can't save a delivery: {why}")
      return false
    }
  }

  true
}

fn save(unsaved: town.Unsaved) {
  // A crew is only told what the book answered, once it has.
  claim before town.Town.confirm_saved(_, _, told) {
    book.save(unsaved.id, unsaved.delivery) returned told
  }

  entry = book.save(unsaved.id, unsaved.delivery)
  shared_state.change(Shared, (state, tx) => state.confirm_saved(edit tx, entry))
}
