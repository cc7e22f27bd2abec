// The test's own clock, with a date that can be set.
type SettableClock { date: Moment, still: MonotonicTime }

SettableClock is Clock {
  fn now(self) -> Moment { @date }
  fn monotonic(self) -> MonotonicTime { @still }
  fn monotonic_micros(self) -> Int { 0 }
}

type Day = Int where 0 <= it <= 30_000

fn start_of(day: Day) -> Moment { Moment.epoch() + 24h * day }

test "however the date is set, each leap is a gap, and the time stays with the latest date" (
  saved: Day,
  first: Day,
  later: List<Day>,
) {
  still = Clock.monotonic()
  var date = start_of(first), latest = max(date, start_of(saved)), time = latest
  var timeline = with Clock = SettableClock { date, still } { Timeline.new(5s, start_of(saved)) }
  for index, day in later {
    (date_before, time_before) = (date, time)
    date = start_of(day)
    latest = max(latest, date)
    time = with Clock = SettableClock { date, still } { timeline.now() }
    expect if date > date_before { time - time_before > 5s } else { time == time_before }
    expect latest <= time <= latest + 5001ms * (index + 1)
  }
}
