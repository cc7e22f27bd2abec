// The qualified clock. It divides the time since the load was asked for into qualified time and
// gaps.
import bytes { Bytes }
import ./program { Program }
import ./readings { Cause, Verdict }
import ./steadiness { Steadiness }

// A gap runs from the last good reading until the readings have been steady again for long enough.
// `causes` has each thing that went wrong in it, in the order that they first did.
pub data Gap { from: Moment, to: Moment, causes: List<Cause> }

pub fn Gap.length(self) -> Duration { @to - @from }

// `pause` is the gap that's still open, and is none while the clock runs. `through` is as far as
// the time has been accounted for, since the time after a good reading depends on what comes next.
pub type Ledger {
  pub readonly began: Moment,
  pub readonly through: Moment,
  pub readonly qualified: Duration = 0s,
  pub readonly closed_gaps: List<Gap> = [],
  pub readonly pause: Gap?,
  pub readonly steadiness: Steadiness = Steadiness.new(),
}
  // Every moment is either qualified or in a gap.
  claim @qualified.micros() + total_micros(@closed_gaps) + (@pause?.length() else 0s).micros()
    == (@through - @began).micros()
  claim @qualified >= 0s and total_micros(@closed_gaps) >= 0
  claim if @pause is some(gap) {
    gap.from <= gap.to and gap.to == @through and gap.causes.size > 0
  } else {
    @steadiness.streak is some(streak) and streak.last == @through
  }

  // Every gap has a cause.
  claim every gap in @closed_gaps { gap.causes.size > 0 }

pub Ledger is Bytes

spec fn total_micros(gaps: [Gap]) -> Int { gaps.sum(gap => (gap.to - gap.from).micros()) }

pub fn Ledger.new(now: Moment) -> Ledger {
  Ledger { began: now, through: now, pause: Gap { from: now, to: now, causes: [:applying_load] } }
}

pub fn Ledger.gaps(self) -> List<Gap> {
  // This is the list that the report prints, so it mustn't leave out the open gap.
  claim @qualified.micros() + total_micros(result) == (@through - @began).micros()
  claim every gap in result { gap.causes.size > 0 }

  if @pause is some(gap) { @closed_gaps + [gap] } else { @closed_gaps }
}

// Returns none until some time has counted.
pub fn Ledger.last_good_reading(self) -> Moment? {
  if @qualified == 0s { none } else { @steadiness.streak?.last else @pause?.from }
}

pub fn Ledger.note(edit self, now: Moment, verdict: Verdict, program: Program) {
  // Time counts exactly when it lies between two good readings that are close together, and the
  // clock was running at the first.
  claim if old @pause is none and verdict is :good and now - old @through <= program.quiet_after {
    @qualified == old @qualified + (now - old @through) and @pause is none
  } else {
    @qualified == old @qualified
  }

  // A bad reading or a silence pauses the clock, and only steady readings start it again.
  claim if verdict is :bad(_) or (old @pause is none and now - old @through > program.quiet_after) {
    @pause is not none
  }

  claim if old @pause is not none {
    (@pause is none)
      == (verdict is :good
        and @steadiness.streak is some(streak)
        and now - streak.first >= program.steady_for)
  }

  // That steady time is never backdated, and doesn't reach across a bad reading or a silence.
  claim if @steadiness.streak is some(streak) {
    verdict is not :bad(_)
      and ((verdict is :good and streak.first == now)
        or (old @steadiness.streak is some(was)
          and streak.first == was.first
          and now - was.last <= program.quiet_after))
  }

  // A gap names everything that was bad in it.
  claim if verdict is :bad(cause) { @pause is some(gap) and gap.causes.has(cause) }
  claim if old @pause is some(was) and @pause is some(gap) {
    gap.from == was.from and every cause in was.causes { gap.causes.has(cause) }
  }

  // A gap that has closed is never changed or dropped.
  claim @closed_gaps.starts_with(old @closed_gaps)

  claim @began == old @began and now - max(program.quiet_after, 0s) <= @through <= now
  claim if @pause is not none { @through == now }

  if now < @through { panic("a Timeline never runs backward") }
  problem = @steadiness.note(now, verdict, program.quiet_after)
  if @pause is none and problem is none {
    if verdict is :good {
      @qualified += now - @through
      @through = now
    }

    return
  }

  was_paused = @pause is not none
  var gap = @pause.take() else Gap { from: @through, to: now, causes: [] }
  if problem is some(cause) { gap.causes.push_unique(cause) }
  gap.to = now
  @through = now
  if was_paused and verdict is :good and @steadiness.has_lasted(program.steady_for) {
    @closed_gaps.push(gap)
  } else {
    @pause = gap
  }
}
