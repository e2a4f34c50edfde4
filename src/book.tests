fn id_of(number: u8) -> Uuid { uuid.v4([number; 16]) }

fn delivery_of(order: Order, crew: Name, beats: Int, second: Int) -> Delivery {
  Delivery { order, crew, members: ["ann", "bo"], beats, at: Moment.from_ms(second * 1000) }
}

test "a record takes fewer beats than any earlier delivery of that order" {
  var book = Book {}
  expect book.enter(id_of(5), delivery_of(:baker, "red", 40, 1)) == :new_record
  expect book.enter(id_of(1), delivery_of(:baker, "blue", 40, 2)) == :entered
  expect book.enter(id_of(2), delivery_of(:mayor, "red", 90, 3)) == :new_record
  expect book.enter(id_of(3), delivery_of(:baker, "green", 39, 4)) == :new_record
  expect book.records(:baker).lines()[..5].join("\n") == """
    4 pianos delivered. The best:
      Cobblers' Lane   39 beats  green (ann, bo)  1970-01-01
      Cobblers' Lane   40 beats  red (ann, bo)  1970-01-01
      Cobblers' Lane   40 beats  blue (ann, bo)  1970-01-01
    The latest:
    """
  expect book.ranking(:mayor) == "The best:\n  Fountain Square  90 beats  red (ann, bo)  1970-01-01"
  expect book.ranking(:doctor) == "Order 2 has no best yet."
}

test "the book shows an order's best three, and the latest five of any order" {
  var book = Book {}
  for number in 1..=7 {
    order: Order = if number <= 4 { :baker } else { :priest }
    _ = book.enter(id_of(u8(number)), delivery_of(order, "red", 40 + number, number))
  }

  beats = book.records(:baker).lines().filter_map(line => line.words().get(2)?.to_int())
  expect beats == [41, 42, 43, 47, 46, 45, 44, 43]
}

test "a delivery that's entered again is still there once" {
  var book = Book {}
  for _ in 0..2 {
    expect book.enter(id_of(1), delivery_of(:baker, "red", 40, 1)) == :new_record
  }

  expect book.records(:baker).starts_with("1 piano delivered.")
}

test "a delivery that had a hint is counted and among the latest, but doesn't rank" {
  var book = Book {}
  helped = Delivery { ..delivery_of(:baker, "red", 30, 1), is_helped: true }
  expect book.enter(id_of(1), helped) == :entered
  expect book.records(:baker) == """
    1 piano delivered. Order 1 has no best yet.
    The latest:
      Cobblers' Lane   30 beats  red (ann, bo)  1970-01-01  with the foreman's help
    """

  expect book.enter(id_of(2), delivery_of(:baker, "blue", 40, 2)) == :new_record
  expect book.enter(id_of(3), helped) == :entered
  expect book.ranking(:baker)
    == "The best:\n  Cobblers' Lane   40 beats  blue (ann, bo)  1970-01-01"
}
