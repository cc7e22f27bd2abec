// The qualified clock, which runs in the hold. src/ledger.stet keeps its accounts.
part of rig

// Returns where this moment falls on the qualified clock.
fn Rig.run_clock(edit self, now: Moment) -> Sighting {
  claim (@ledger is none) == (old @ledger is none)
  claim result.at == now and result.qualified == qualified_in(@ledger)
  claim result.is_in_gap == (qualified_in(@ledger) == qualified_in(old @ledger))

  had = @qualified()
  verdict = @verdict(needs_load: true)
  if @phase.is_in_hold() and edit @ledger is some(book) { book.note(now, verdict, @program) }
  if verdict is :good and @is_counting() { @clock_ran_at = now }
  Sighting { at: now, qualified: @qualified(), is_in_gap: @qualified() == had }
}

fn Rig.qualified(self) -> Duration { @ledger?.qualified else 0s }

pub fn Rig.is_counting(self) -> Bool {
  @phase.is_in_hold() and @ledger is some(book) and book.pause is none
}

fn Rig.stop_if_complete(edit self, now: Moment) {
  claim if in_hold(old @phase) and @ledger is some(book) and book.qualified >= @program.hold {
    @phase == :unloading(Stop { at: now, reason: :completed })
  } else {
    @phase == old @phase
  }

  if @phase.is_in_hold() and @ledger is some(book) and book.qualified >= @program.hold {
    @stop(now, :completed)
  }
}

// Qualified time only grows by a fresh reading that's in the band and has the load, and never spans
// a silence.
spec fn Step.only_good_readings_count(self, next: Rig) -> Bool {
  if qualified_in(next.ledger) != qualified_in(@was.ledger) {
    is_in_band(next.previous, next.latest, @program)
      and @status?.load_n is some(load)
      and @program.load_low <= load <= @program.load_high
      and qualified_in(next.ledger) - qualified_in(@was.ledger) <= @program.quiet_after
  }
}

// While the clock runs, such a reading does count, for exactly the time since the one before.
spec fn Step.each_good_reading_counts(self, next: Rig) -> Bool {
  if @was.is_counting()
      and @was.ledger is some(earlier)
      and @now - earlier.through <= @program.quiet_after
      and @status?.load_n is some(load)
      and @program.load_low <= load <= @program.load_high
      and is_in_band(next.previous, next.latest, @program) {
    next.ledger is some(book) and book.qualified == earlier.qualified + (@now - earlier.through)
  }
}

// A paused clock counts nothing, and only such readings bring it closer to starting again.
spec fn Step.paused_clock_counts_nothing(self, next: Rig) -> Bool {
  if @was.ledger is some(earlier) and earlier.pause is not none {
    next.ledger is some(book)
      and book.qualified == earlier.qualified
      and if book.steadiness.streak is not none and book.steadiness != earlier.steadiness {
        is_in_band(next.previous, next.latest, @program)
          and @status?.load_n is some(load)
          and @program.load_low <= load <= @program.load_high
      }
  }
}

// A reading outside the band pauses the clock.
spec fn Step.leaving_the_band_pauses_clock(self, next: Rig) -> Bool {
  if @was.phase is :heating | :loading | :holding
      and @status?.temperature_c is some(temperature)
      and (temperature < @program.band_low or temperature > @program.band_high) {
    if next.ledger is some(book) { book.pause is not none }
  }
}

// So does a quiet sensor or a wrong load.
spec fn Step.bad_reading_pauses_clock(self, next: Rig) -> Bool {
  if in_hold(@was.phase)
      and @status is some(heard)
      and not (heard.temperature_c is not none
        and heard.stretch_mm is not none
        and heard.load_n is some(load)
        and @program.load_low <= load <= @program.load_high) {
    if next.ledger is some(book) { book.pause is not none }
  }
}

// So does a silence.
spec fn Step.silence_pauses_clock(self, next: Rig) -> Bool {
  if @was.is_counting()
      and @was.ledger is some(earlier)
      and @now - earlier.through > @program.quiet_after {
    next.ledger is some(book) and book.pause is not none
  }
}

// Only a clock that runs begins the wait for the hold's alarm again.
spec fn Step.only_running_clock_delays_alarm(self, next: Rig) -> Bool {
  if @was.ledger is not none and next.clock_ran_at != @was.clock_ran_at {
    next.clock_ran_at == @now and next.ledger is some(book) and book.pause is none
  }
}

// The hold doesn't go on once it has its time.
spec fn Step.hold_ends_with_its_time(self, next: Rig) -> Bool {
  if in_hold(@was.phase) and next.ledger is some(book) and book.qualified >= @program.hold {
    next.phase.stop()?.reason == :completed
  }
}
