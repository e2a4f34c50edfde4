// The delivery book, which is the only thing that's saved.
import time
import uuid { Uuid }
import server/rules
import server/saved_state
import server/store
import ./names { Name }
import ./orders { Order }

const max_deliveries = 1_000_000
const best_listed = 3  // for each order
const latest_listed = 5

pub const helped_mark = "with the foreman's help"

pub data Delivery {
  order: Order,
  crew: Name,
  members: List<Name>,
  beats: Int,
  at: Moment,
  is_helped: Bool = false,  // The crew had a hint, so it doesn't rank.
}

data Rankings { by_beats: store.Index<(Text, Int, Moment)>, by_time: store.Index<Moment> }

Rankings is store.Indexes<Uuid, Delivery> {
  fn add_keys(edit self, _id: Uuid, delivery: Delivery) {
    if not delivery.is_helped {
      @by_beats.add((delivery.order.name, delivery.beats, delivery.at))
    }

    @by_time.add(delivery.at)
  }
}

pub type Book {
  deliveries: store.Table<Uuid, Delivery, store.InMemory, Rankings> =
    store.Table(max_rows: max_deliveries),
}

pub Book is store.Tables

pub fn Book.new() -> Book { Book {} }

pub const database = saved_state.Database<Book>.new()

pub Book is saved_state.Stored {
  fn rules(before: Book, after: Book, edit tx: saved_state.Tx) {
    are_kept = after.deliveries.all_old_rows(before.deliveries, _ => false)
    kept = tx.keeps_rule("a delivery is never changed or removed", are_kept)
    proved require kept
  }
}

pub type Entry = entered | new_record | book_full

// Returns once the delivery is on disk. If it fails, it's safe to try again with the same id.
pub fn save(id: Uuid, delivery: Delivery) -> Entry {
  database.change(rules.no_caller(), (book, _) => book.enter(id, delivery))
}

fn Book.enter(edit self, id: Uuid, delivery: Delivery) -> Entry {
  claim (result is :book_full) != @deliveries.has(id)
  claim if result is :new_record { @deliveries.get(id)?.is_helped == false }
  claim if result is :book_full { @deliveries.size() >= max_deliveries }
  claim if (old @deliveries).has(id) {
    @deliveries.size() == (old @deliveries).size()
  } else if result is not :book_full {
    @deliveries.get(id) == delivery and @deliveries.size() == (old @deliveries).size() + 1
  }

  if not @deliveries.has(id) {
    if @deliveries.size() >= max_deliveries { return :book_full }
    @deliveries.insert(id, delivery)
  }

  if @best(delivery.order).first()?.0 == id { :new_record } else { :entered }
}

// The fewest beats come first, and a tie goes to the earlier delivery.
fn Book.best(self, order: Order) -> List<(Uuid, Delivery)> {
  // **Hints.** A delivery that had one never ranks.
  claim every (_, delivery) in result { not delivery.is_helped }

  @deliveries.all_by(it => it.by_beats).under(order.name).limit(best_listed).to_list()
}

pub fn Book.record_beats(self, order: Order) -> Int? { @best(order).first()?.1.beats }

pub fn Book.ranking(self, order: Order) -> Text {
  best = @best(order)
  if best.is_empty() { return "Order {order.number()} has no best yet." }
  "The best:" + best.map(((_, delivery)) => delivery.line()).join("")
}

// The count, this order's best, and the latest of any order.
pub fn Book.records(self, order: Order) -> Text {
  if @deliveries.size() == 0 { return "No pianos have been delivered yet." }
  var text = "{@deliveries.size().with_noun("piano", "pianos")} delivered. {@ranking(order)}"
  text.add("\nThe latest:")
  for delivery in @deliveries.all_by(it => it.by_time).reversed().limit(latest_listed).values() {
    text.add(delivery.line())
  }

  text
}

fn Delivery.line(self) -> Text {
  mark = if @is_helped { "  {helped_mark}" } else { "" }
  "\n  {@order.address.pad_end(16)} {@beats} beats  {@crew} ({@members.join(", ")})  {time.date(@at)}{mark}"
}
