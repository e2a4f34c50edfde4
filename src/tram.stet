// The summit tram's timetable, which depends on nothing but the time of day.

pub const period_seconds = 45
pub const stop_seconds = 15

// The seconds are rounded up, so they're never 0.
pub type Tram = standing(seconds_left: Int) | away(seconds_to_go: Int)

pub fn at(now: Moment) -> Tram {
  // **The timetable.** It's in for the first 15 seconds of every 45.
  claim result.is_in() == (now.ms().floor_mod(45_000) < 15_000)

  second = now.ms().floor_div(1000).floor_mod(period_seconds)
  if second < stop_seconds {
    :standing(stop_seconds - second)
  } else {
    :away(period_seconds - second)
  }
}

pub fn Tram.is_in(self) -> Bool { self is :standing(_) }

expect at(Moment.from_ms(0)) == :standing(15)
expect at(Moment.from_ms(14_999)) == :standing(1)
expect at(Moment.from_ms(15_000)) == :away(30)
expect at(Moment.from_ms(44_999)) == :away(1)
expect at(Moment.from_ms(45_000)) == :standing(15)
expect at(Moment.from_ms(-1)) == :away(1)
