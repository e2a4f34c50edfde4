// The state that all connections share: who is in town, and what each has yet to be sent.
import shared_state { SharedState, Table, Tx, Visitor }
import tasks
import ./names { Name }

const max_outbox_size = 256 << 10  // A player who falls further behind than this is disconnected.
const output_added = tasks.Notify.new()

// What a player has yet to be sent. If `is_last` is set, their connection ends after that.
pub data Outbox { text: Text = "", is_last: Bool = false }

data Player { outbox: Outbox = Outbox {} }

pub shared port Shared = SharedState<Town>

pub type Town { players: Table<Name, Player> = Table() }

fn Town.visit_tables(edit self, edit visitor: Visitor) { @players.visit(edit visitor) }

pub fn new() -> SharedState<Town> { shared_state.new(Town {}, Town.visit_tables) }

// ## Outboxes

// This is woken whenever something is added to the player's outbox.
pub fn output_key(name: Name) -> tasks.Notify { output_added.derive_from_text(name) }

pub fn Town.tell(edit self, edit tx: Tx, name: Name, text: Str) {
  edit outbox = @players.at_to_edit(name).outbox
  if outbox.is_last { return }
  outbox.is_last = outbox.text.size + text.size > max_outbox_size
  outbox.text.add(if outbox.is_last { "You fell too far behind.\n" } else { "{text}\n" })
  tx.wake_all(output_key(name))
}

pub fn Town.has_output(self, name: Name) -> Bool { not @players.at(name).outbox.text.is_empty() }

pub fn Town.take_outbox(edit self, name: Name) -> Outbox {
  replace(edit @players.at_to_edit(name).outbox, Outbox {})
}

// ## Coming and going

// Returns false if someone in town already has that name.
pub fn Town.arrive(edit self, edit tx: Tx, name: Name) -> Bool {
  if @players.has(name) { return false }
  @players.put(name, Player {})
  @tell(edit tx, name, "Hello, {name}.")
  true
}

pub fn Town.depart(edit self, name: Name) { @players.remove(name) }
