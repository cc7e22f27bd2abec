// Measures how long a rig's readings have been good without a break.
import bytes { Bytes }
import ./readings { Cause, Verdict }

// The times of the first and the latest reading in an unbroken run of good ones.
pub data Streak { first: Moment, last: Moment }

pub type Steadiness { pub readonly streak: Streak? = none }

pub Steadiness is Bytes

pub fn Steadiness.new() -> Steadiness { Steadiness {} }

pub fn Steadiness.has_lasted(self, period: Duration) -> Bool {
  @streak is some(streak) and streak.last - streak.first >= period
}

// Returns what's wrong, or none if nothing is known to be. It's never none if a streak has ended.
pub fn Steadiness.note(edit self, now: Moment, verdict: Verdict, quiet_after: Duration) -> Cause? {
  // Only a good reading starts a streak or makes it longer.
  claim if verdict is not :good { @streak is none or @streak == old @streak }
  claim if verdict is :good { @streak is some(streak) and streak.last == now }

  // A streak goes on exactly when it meets neither a bad reading nor too long a silence.
  claim if old @streak is some(was) {
    if verdict is not :bad(_) and now - was.last <= quiet_after {
      result is none and @streak is some(kept) and kept.first == was.first
    } else {
      result is not none and (@streak is none or @streak == Streak { first: now, last: now })
    }
  } else {
    @streak is none or @streak == Streak { first: now, last: now }
  }

  has_lapsed = @streak is some(streak) and now - streak.last > quiet_after
  if has_lapsed or verdict is :bad(_) { @streak = none }
  lapse: Cause? = if has_lapsed { :late } else { none }

  match verdict {
    :good => {
      @streak = Streak { first: @streak?.first else now, last: now }
      lapse
    }
    :bad(cause) => cause
    :nothing_new(cause) => if @streak is none { cause else lapse } else { none }
  }
}
