// Overheating: which readings bear on it, and how it ends the test. src/overheating.stet works it
// out.
part of rig

// This follows `advance`, so that it sees the reading that passes the first check.
fn Rig.watch_for_overheating(edit self, sighting: Sighting) {
  claim if @overheating.confirmation.confirmed is none {
    @phase == old @phase and @alarms == old @alarms
  } else if (old @phase).stop() is not none {
    @phase == old @phase
  } else {
    spec stop = Stop { at: sighting.at, reason: :overheated }
    @phase == if old @phase is :checking { :left_alone(stop) } else { :unloading(stop) }
  }

  claim only_adds(old @alarms, @alarms)
  claim reheatings(@alarms) == reheatings(old @alarms)
  claim @alarms.has_warned_of_reheating == old @alarms.has_warned_of_reheating

  if @phase.has_passed_check() and @fresh_reading() is some(reading) {
    @overheating.note(sighting, reading.status, @program)
  }

  if @overheating.is_confirmed() {
    @stop(sighting.at, :overheated)
    @alarms.raise_overheating(sighting.at)
  }
}

// The reply is fresh, and the rig has passed its first check.
spec fn Step.is_watched(self, next: Rig) -> Bool {
  not @was.is_over()
    and next.phase is :heating | :loading | :holding | :unloading(_) | :cooling(_, _) | :ended(_, _)
    and next.latest is some(reading)
    and is_new_and_recent(@was.latest, reading, @program)
}

spec fn shows_overheating(status: Status, program: Program) -> Bool {
  status.temperature_c is some(temperature) and program.trip is some(trip) and temperature > trip
}

// Each fresh reading bears on overheating, from the one that passes the first check, and no other.
spec fn Step.overheating_is_waited_for(self, next: Rig) -> Bool {
  if @status is some(heard) and @is_watched(next) {
    is_waited_for(
      @was.overheating.confirmation,
      next.overheating.confirmation,
      @sighting(next),
      shows_overheating(heard, @program),
      @program,
    )
  } else {
    next.overheating == @was.overheating
  }
}

// The highest temperature is the highest in that wait, and never moves once it's confirmed.
spec fn Step.highest_temperature_is_kept(self, next: Rig) -> Bool {
  if @was.overheating.confirmation.confirmed is not none {
    next.overheating == @was.overheating
  } else if @status is some(heard) and @is_watched(next) and shows_overheating(heard, @program) {
    if @was.overheating.confirmation.wait is some(wait)
        and @now - wait.last <= @program.quiet_after
        and @was.overheating.highest is some(highest)
        and heard.temperature_c is some(temperature) {
      next.overheating.highest == max(highest, temperature)
    } else {
      next.overheating.highest == heard.temperature_c
    }
  }
}

// The test doesn't go on once it's confirmed.
spec fn Step.overheating_ends_test(self, next: Rig) -> Bool {
  if next.overheating.confirmation.confirmed is not none { next.phase.stop() is not none }
}

// It has its alarm, whatever else the test is ending for.
spec fn Step.overheating_has_its_alarm(self, next: Rig) -> Bool {
  if next.overheating.confirmation.confirmed is not none and not @was.is_over() {
    if overheatings(@was.alarms).is_empty() {
      overheatings(next.alarms) == [Raised { at: @now, alarm: :overheated }]
    } else {
      overheatings(next.alarms) == overheatings(@was.alarms)
    }
  }
}

// A test is never lost to a furnace that's within its trip or has none, or to a single glitch.
spec fn Step.no_false_trip(self, next: Rig) -> Bool {
  if next.overheating.confirmation.confirmed != @was.overheating.confirmation.confirmed {
    @status?.temperature_c is some(temperature)
      and @program.trip is some(trip)
      and temperature > trip
      and (@program.confirm_for <= 0s or @was.overheating.confirmation.wait is not none)
  }
}
