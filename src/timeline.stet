// A rig's time. It starts from the date, and then follows the monotonic clock, so setting the date
// can't add qualified time or make time run backward.

pub type Timeline { time: Moment, wall: Moment, monotonic: MonotonicTime, longest_leap: Duration }

// The monotonic clock stops while the computer sleeps, and only the date shows that it did. So if
// the date leaps ahead by more than `longest_leap`, that's taken as time that has passed unseen.
// `not_before` is the time that an earlier run had got to, in case the date has been set back
// since.
pub fn Timeline.new(longest_leap: Duration, not_before: Moment?) -> Timeline {
  wall = Clock.now()
  Timeline {
    time: max(wall, not_before else wall),
    wall,
    monotonic: Clock.monotonic(),
    longest_leap,
  }
}

// The time is in whole milliseconds, so that the lengths in a report add up exactly as printed.
pub fn Timeline.now(edit self) -> Moment {
  wall = Clock.now()
  monotonic = Clock.monotonic()
  measured = monotonic - @monotonic
  by_date = wall - @wall
  if by_date - measured > @longest_leap {
    // The leap may only undo a step back, so it goes no further than the date. But it may be a
    // sleep, so it's always long enough to be a gap.
    @time += max(min(by_date, wall - @time), measured + @longest_leap + 1ms)
  } else {
    @time += measured
  }

  (@wall, @monotonic) = (wall, monotonic)
  @time.round_down(1ms)
}
