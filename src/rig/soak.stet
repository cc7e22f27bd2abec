// Heating and soaking, which last until the temperature has been steady for the whole `soak`.
part of rig

fn Rig.time_soak(edit self, now: Moment, status: Status?) {
  claim @sensors_heard_at == now or @sensors_heard_at == old @sensors_heard_at

  _ = @soak.note(now, @verdict(needs_load: false), @program.quiet_after)
  if @fresh_reading() is some(reading) and readings.quiet_sensor(reading.status) is none {
    @sensors_heard_at = now
  }

  if status?.temperature_c is some(temperature) {
    is_above_band = temperature > @program.band_high
    @above_band_since = if is_above_band { @above_band_since else now } else { none }
  }
}

fn Rig.advance_soak(edit self, now: Moment, status: Status) {
  proved require @phase is :heating

  if @is_switched_off(status) { return @stop(now, :switched_off) }
  if status.demand_n != 0 { return @stop(now, :load_changed) }
  if status.setpoint_c == @program.target {
    @tries = 0
    if @soak.has_lasted(@program.soak) {
      @phase = :loading
      @ledger = Ledger.new(now)
      @clock_ran_at = @sensors_heard_at
    }
  } else if @is_out_of_tries() {
    @stop(now, :heat_refused)
  }
}

// Whether this run or an earlier one began a soak that nothing has ended yet. Leaving a rig alone
// does end it, since that has an alarm.
pub fn Rig.may_be_heating(self) -> Bool {
  @phase is :heating or (@replaces_unfinished_soak and @phase is :checking | :checking_to_stop(_))
}

// The soak only grows by a fresh reading that's in the band.
spec fn Step.soak_only_grows_in_band(self, next: Rig) -> Bool {
  if next.soak.streak is not none and next.soak.streak != @was.soak.streak {
    @status is not none
      and is_in_band(next.previous, next.latest, @program)
      and next.soak.streak is some(streak)
      and streak.last == @now
      and (streak.first == @now or streak.first == @was.soak.streak?.first)
  }
}

// A reading outside the band starts the soak again.
spec fn Step.leaving_the_band_restarts_soak(self, next: Rig) -> Bool {
  if @was.phase is :heating | :loading | :holding
      and @status?.temperature_c is some(temperature)
      and (temperature < @program.band_low or temperature > @program.band_high) {
    next.soak.streak is none
  }
}

// A quiet sensor starts the soak again too.
spec fn Step.quiet_sensor_restarts_soak(self, next: Rig) -> Bool {
  if @was.phase is :heating | :loading
      and @status is some(heard)
      and (heard.temperature_c is none or heard.load_n is none or heard.stretch_mm is none) {
    next.soak.streak is none
  }
}

// Nor does the soak outlast a silence.
spec fn Step.silence_restarts_soak(self, next: Rig) -> Bool {
  if not @was.is_over()
      and @was.soak.streak is some(earlier)
      and @now - earlier.last > @program.quiet_after {
    if next.soak.streak is some(streak) { streak.first == @now }
  }
}

// The soak's time runs from when the heating began, and nothing starts it again. With no
// `confirm_for`, which a program file can't ask for, overheating could end it at that same reading.
spec fn Step.soak_is_timed_from_heating(self, next: Rig) -> Bool {
  if (@was.phase is not :heating and next.phase is :heating)
      or (@was.phase is :checking and next.phase is :unloading(_)) {
    next.heating_began == @now
  } else {
    next.heating_began == @was.heating_began
  }
}

// A furnace that has gone off ends the test, unless the load was asked for and has gone on.
spec fn Step.switching_off_ends_test(self, next: Rig) -> Bool {
  if @was.phase is :checking | :heating | :loading
      and @was.target_seen is :in_this_run
      and @status is some(heard)
      and heard.setpoint_c is none {
    has_asked_for_load = @was.phase is :loading and (@was.tries > 0 or @request is :load(_))
    if has_asked_for_load {
      next.phase.stop() is not none or heard.demand_n == @program.load
    } else if @was.phase is :checking and shows_load(heard, @program) {
      next.phase is :left_alone(_)
    } else {
      next.phase.stop()?.reason is some(:switched_off | :completed)
    }
  }
}

// Nothing else is taken for that, so a setpoint that's only changed isn't.
spec fn Step.nothing_else_is_switching_off(self, next: Rig) -> Bool {
  if @was.phase.stop() is none and next.phase.stop()?.reason == :switched_off {
    @was.phase is not :holding
      and @was.target_seen is :in_this_run
      and @status is some(heard)
      and heard.setpoint_c is none
  }
}
