fn id_of(number: u8) -> Uuid { uuid.v4([number; 16]) }

fn delivery_of(order: Order, crew: Name, beats: Int, second: Int) -> Delivery {
  Delivery { order, crew, members: ["ann", "bo"], beats, at: Moment.from_ms(second * 1000) }
}

test "a record takes fewer beats than any earlier delivery of that order" {
  var book = Book {}
  expect book.enter(id_of(5), delivery_of(:baker, "red", 40, 1)) == :new_record
  expect book.enter(id_of(1), delivery_of(:baker, "blue", 40, 2)) == :entered
  expect book.enter(id_of(2), delivery_of(:mayor, "red", 90, 3)) == :new_record
  expect book.enter(id_of(3), delivery_of(:baker, "green", 39, 4)) == :new_record
  expect book.records().lines()[..5].join("\n") == """
    4 pianos delivered. The best:
      Cobblers' Lane   39 beats  green (ann, bo)  1970-01-01
      Cobblers' Lane   40 beats  red (ann, bo)  1970-01-01
      Cobblers' Lane   40 beats  blue (ann, bo)  1970-01-01
      Fountain Square  90 beats  red (ann, bo)  1970-01-01
    """
}

test "a delivery that's entered again is still there once" {
  var book = Book {}
  for _ in 0..2 {
    expect book.enter(id_of(1), delivery_of(:baker, "red", 40, 1)) == :new_record
  }

  expect book.records().starts_with("1 piano delivered.")
}
