// The state that all connections share: the players, what each has yet to be sent, and their crews.
import shared_state { KeyQueue, Queue, SharedState, Table, Tx, Visitor }
import tasks
import uuid { Uuid }
import ./book { Book, Delivery, Entry }
import ./chart { Chart }
import ./commands { Command }
import ./crew { Crew, Finish, Now, Refusal }
import ./names { Name }
import ./orders { Order }
import ./reports
import ./tram { Tram }

const max_outbox_size = 256 << 10  // A player who falls further behind than this is disconnected.

// This is more than the server has players, so there's always a deserted crew to make room.
const max_crews = 2000
const max_crews_listed = 20
const orders_per_page = 10
const news_or_chart_added = tasks.Notify.new()
pub const delivery_added = tasks.Notify.new()
pub const chart_wanted = tasks.Notify.new()

// What a player has yet to be sent. If `is_last` is set, their connection ends after that.
pub data Outbox { text: Text = "", is_last: Bool = false }

data Player { outbox: Outbox = Outbox {}, crew: Name? = none }

pub data Unsaved { id: Uuid, delivery: Delivery }

pub shared port Shared = SharedState<Town>

pub type Town {
  players: Table<Name, Player> = Table(),
  crews: Table<Name, Crew> = Table(),
  deserted: KeyQueue<Name> = KeyQueue(),  // The crews that have no members, longest deserted first.
  unsaved: Queue<Unsaved> = Queue(),
  charts: Table<Order, Chart> = Table(),
  pub readonly wanted_charts: List<Order> = [],
}

fn Town.visit_tables(edit self, edit visitor: Visitor) {
  @players.visit(edit visitor)
  @crews.visit(edit visitor)
  @deserted.visit(edit visitor)
  @unsaved.visit(edit visitor)
  @charts.visit(edit visitor)
}

pub fn new() -> SharedState<Town> { shared_state.new(Town {}, Town.visit_tables) }

// ## Outboxes

// This is woken whenever something is added to the player's outbox, or a chart is filed, so that
// they can wait for both at once.
pub fn news_or_chart_key(name: Name) -> tasks.Notify { news_or_chart_added.derive_from_text(name) }

pub fn Town.tell(edit self, edit tx: Tx, name: Name, text: Str) {
  edit outbox = @players.at_to_edit(name).outbox
  if outbox.is_last { return }
  outbox.is_last = outbox.text.size + text.size > max_outbox_size
  outbox.text.add(if outbox.is_last { "You fell too far behind.\n" } else { "{text}\n" })
  tx.wake_all(news_or_chart_key(name))
}

fn Town.tell_crew(edit self, edit tx: Tx, crew_name: Name, text: Str) {
  for member in copy @crews.at(crew_name).members { @tell(edit tx, member, text) }
}

pub fn Town.has_news(self, name: Name) -> Bool { not @players.at(name).outbox.text.is_empty() }

pub fn Town.take_outbox(edit self, name: Name) -> Outbox {
  replace(edit @players.at_to_edit(name).outbox, Outbox {})
}

// ## Coming and going

// Returns false if someone in town already has that name.
pub fn Town.arrive(edit self, edit tx: Tx, name: Name) -> Bool {
  if @players.has(name) { return false }
  @players.put(name, Player {})
  @tell(
    edit tx,
    name,
    "Hello, {name}. {@crew_list()}\nType `join CREW` to join or found one, or `help`.",
  )
  true
}

// **Leaving.** The player is out of the crew that they were in, and has let go of its piano. The
// crew itself only goes if they were the last in it, and it hadn't begun.
spec fn Town.was_left_by(self, before: Town, name: Name) -> Bool {
  crew_name = before.players.get(name)?.crew else return true
  was = before.crews.get(crew_name) else return true
  match @crews.get(crew_name) {
    some(left) => not left.members.has(name) and left.haul.was_let_go(was.haul, name)
    none => was.haul.beats == 0 and every member in was.members { member == name }
  }
}

pub fn Town.depart(edit self, edit tx: Tx, name: Name) {
  claim @was_left_by(old self, name)
  claim not @players.has(name)

  @leave_crew(edit tx, name)
  @players.remove(name)
}

fn Town.join_crew(edit self, edit tx: Tx, name: Name, crew_name: Name, now: Now) {
  claim if succeeds { @was_left_by(old self, name) }

  if @players.at(name).crew == crew_name { fail Refusal { why: "You're already in that crew." } }
  if not @crews.has(crew_name) and @crews.size() >= max_crews {
    @crews.remove(@deserted.pop_front() else panic("there are more crews than players"))
  }

  // This comes first, so that a player who is refused keeps their place in their old crew.
  news = @crews.get_or_insert(crew_name, Crew()).join(name)
  @deserted.remove(crew_name)
  @leave_crew(edit tx, name)
  @players.at_to_edit(name).crew = crew_name
  @tell_crew(edit tx, crew_name, news)
  briefing = @crews.at(crew_name).briefing(now)
  @tell(edit tx, name, "{briefing}\nTake a grip, as in `hold 1`. Type `help` to learn the rest.")
}

// A deserted piano stays where it was set down, for whoever joins that crew next.
fn Town.leave_crew(edit self, edit tx: Tx, name: Name) {
  claim @was_left_by(old self, name)

  crew_name = @players.at_to_edit(name).crew.take() else return
  news = @crews.at_to_edit(crew_name).leave(name)
  @tell_crew(edit tx, crew_name, news)
  left = @crews.at(crew_name)
  if not left.members.is_empty() { return }
  if left.haul.beats == 0 { @crews.remove(crew_name) } else { @deserted.push_back(crew_name) }
}

// ## Deliveries

// Tells a crew what it has just done, and passes on any delivery to the clerk.
fn Town.publish(edit self, edit tx: Tx, crew_name: Name, news: Str, now: Now) {
  @tell_crew(edit tx, crew_name, news)
  Finish { order, beats, is_helped } = @crews.at_to_edit(crew_name).take_finish() else return
  members = copy @crews.at(crew_name).members
  delivery = Delivery { order, crew: crew_name, members, beats, at: now.time, is_helped }
  @unsaved.push_back(Unsaved { id: uuid.v4(Random.bytes(16)), delivery })
  tx.wake_all(delivery_added)
}

pub fn Town.next_unsaved(self) -> Unsaved? { @unsaved.first() }

// Says how the saving of `next_unsaved` ended, to those of its crew who are still in town.
pub fn Town.confirm_saved(edit self, edit tx: Tx, entry: Entry) {
  delivery = (@unsaved.pop_front() else panic("only the clerk takes deliveries")).delivery
  what = "Your delivery up {delivery.order.address}"
  text: Text = match entry {
    :entered => "{what} is in the book."
    :new_record => "{what} is in the book, and it's a new record!"
    :book_full => "{what} can't be entered, because the book is full."
  }

  for member in delivery.members {
    if @players.has(member) { @tell(edit tx, member, text) }
  }
}

// ## Charts

// Returns the order whose chart this player's hint has to wait for, if any.
pub fn Town.ask_for_chart(edit self, edit tx: Tx, name: Name) -> Order? fails Refusal {
  order = @crews.at(@crew_of(name)).haul.scene.order
  if @has_chart(order) { return none }
  @wanted_charts.push_unique(order)
  tx.wake_all(chart_wanted)
  order
}

pub fn Town.has_chart(self, order: Order) -> Bool { @charts.has(order) }

// One may have been asked for again while it was being made.
pub fn Town.take_wanted_charts(edit self) -> List<Order> {
  replace(edit @wanted_charts, []).filter(order => not @has_chart(order))
}

pub fn Town.file_charts(edit self, edit tx: Tx, charts: [Chart]) {
  for made in charts { @charts.put(made.order, made) }
  for name in @players.keys() { tx.wake_all(news_or_chart_key(name)) }
}

// ## The clock

// Only the crews that are near enough to hear its bell are told.
pub fn Town.announce_tram(edit self, edit tx: Tx, tram_now: Tram) {
  for crew_name in @crews.keys_where((_, crew) => crew.haul.scene.is_at_summit()) {
    @tell_crew(edit tx, crew_name, reports.tram_bell(tram_now))
  }
}

pub fn Town.overdue_crews(self, now: Now) -> List<Name> {
  @crews.keys_where((_, crew) => crew.is_overdue(now))
}

// The crew may have moved, or gone, since it was found to be overdue.
pub fn Town.hurry(edit self, edit tx: Tx, crew_name: Name, now: Now) {
  edit overdue = @crews.get_to_edit(crew_name) else return
  news = overdue.hurry(now) else return
  @publish(edit tx, crew_name, news, now)
}

// ## Commands

pub fn Town.obey(edit self, edit tx: Tx, name: Name, command: Command, now: Now, saved: Book)
    fails Refusal {
  claim if succeeds and command is :leave | :join(_) { @was_left_by(old self, name) }

  // **Refusals** change no crew and no player, and tell nobody anything.
  claim if fails {
    every key: Name {
      identical(@crews.get(key), (old @crews).get(key))
        and identical(@players.get(key), (old @players).get(key))
    }
  }

  match command {
    :help => @tell(edit tx, name, commands.help)
    :crews => @tell(edit tx, name, @crew_list())
    :records(none) => @tell(edit tx, name, saved.records(@order_of(name)))
    :records(some(order)) => @tell(edit tx, name, saved.ranking(order))
    :orders(order) => @tell(edit tx, name, order_list(order else @order_of(name), saved))
    :tram => @tell(edit tx, name, reports.timetable(tram.at(now.time)))
    :join(crew_name) => @join_crew(edit tx, name, crew_name, now)
    :leave => {
      crew_name = @crew_of(name)
      @leave_crew(edit tx, name)
      @tell(edit tx, name, "You leave {crew_name}.")
    }
    :look => @tell(edit tx, name, @crews.at(@crew_of(name)).look(now))
    :map => @tell(edit tx, name, @crews.at(@crew_of(name)).briefing(now))
    :hint => {
      crew_name = @crew_of(name)
      way_up = @charts.get(@order_of(name)) else panic("a hint waits for its chart")
      news = @crews.at_to_edit(crew_name).hint(way_up, now)
      @tell_crew(edit tx, crew_name, news)
    }
    :say(words) => @tell_crew(edit tx, @crew_of(name), "{name} says: {words}")
    :act(action) => {
      crew_name = @crew_of(name)
      news = @crews.at_to_edit(crew_name).act(name, action, now)
      @publish(edit tx, crew_name, news, now)
    }
  }
}

fn Town.crew_of(self, name: Name) -> Name {
  @players.at(name).crew else fail Refusal { why: "Join a crew first, as in `join movers`." }
}

// A player who has no crew goes by the first order.
fn Town.order_of(self, name: Name) -> Order {
  crew_name = @players.at(name).crew else return :baker
  @crews.at(crew_name).haul.scene.order
}

fn Town.crew_list(self) -> Text {
  working = @crews.keys_where((_, crew) => not crew.members.is_empty()).sorted()
  if working.is_empty() { return "No crews are at work." }
  var text = "The crews at work are:"
  for crew_name in working.first_items(max_crews_listed) {
    at_work = @crews.at(crew_name)
    text.add("\n  {crew_name}: {at_work.members.join(", ")}, on {at_work.haul.scene.order.address}")
  }

  if working.size > max_crews_listed { text.add("\n  and {working.size - max_crews_listed} more") }
  text
}

// The page that has this order.
fn order_list(order: Order, saved: Book) -> Text {
  first = Int(order) / orders_per_page * orders_per_page
  page = Order.all[first..first + orders_per_page]
  var text = ""
  for listed in page {
    record = if saved.record_beats(listed) is some(beats) { ", record {beats} beats" } else { "" }
    text.add(
      "Order {listed.number()}: {reports.order_summary(listed)} ({listed.grade().name}{record}).\n"
    )
  }

  next = page[page.size - 1].following().number()
  "{text}There are {Order.all.size} in all. To see more, give a number, as in `orders {next}`."
}
