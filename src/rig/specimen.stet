// Rupture and strain: which readings bear on them, and when they end the test. src/rupture.stet and
// src/strains.stet work them out.
part of rig

fn Rig.watch_specimen(edit self, sighting: Sighting) {
  claim if in_hold(@phase)
      and @ledger is not none
      and old @strains.zero is none
      and @program.gauge is not none
      and @fresh_reading() is some(reading)
      and bears_load(reading.status, @program)
      and reading.status.stretch_mm is some(stretch) {
    @strains.zero is some(zero) and zero.at == sighting.at and zero.stretch == stretch
  } else {
    @strains.zero == old @strains.zero
  }

  claim if in_hold(@phase)
      and @ledger is not none
      and @fresh_reading() is some(reading)
      and @program.gauge?.stop_at is some(limit) {
    spec is_shown = shows_strain(reading.status, @strains.zero, @program, limit)
    is_waited_for(old @strains.limit, @strains.limit, sighting, is_shown, @program)
  } else {
    @strains.limit == old @strains.limit
  }

  if @phase.is_in_hold() and @ledger is not none and @fresh_reading() is some(reading) {
    @rupture.note(sighting, reading.status, @program)
    @strains.note(sighting, reading.status, @is_counting(), @program)
  }
}

fn Rig.stop_for_rupture_or_strain(edit self, now: Moment) {
  claim if in_hold(old @phase) and @rupture.confirmation.confirmed is not none {
    @phase == :unloading(Stop { at: now, reason: :ruptured })
  } else if in_hold(old @phase) and @strains.limit.confirmed is not none {
    @phase == :unloading(Stop { at: now, reason: :strain_limit })
  } else {
    @phase == old @phase
  }

  if not @phase.is_in_hold() { return }
  if @rupture.is_confirmed() {
    @stop(now, :ruptured)
  } else if @strains.limit.is_confirmed() {
    @stop(now, :strain_limit)
  }
}

// The reply is fresh, and came in the hold.
spec fn Step.is_fresh_in_hold(self) -> Bool {
  in_hold(@was.phase)
    and @was.ledger is not none
    and @status is some(status)
    and is_new_and_recent(@was.latest, Reading { asked_at: @asked_at, at: @now, status }, @program)
}

spec fn shows_rupture(status: Status, program: Program) -> Bool {
  status.demand_n == program.load
    and status.load_n is some(load)
    and load.units.abs() <= program.unloaded_within.units
}

// Only a fresh reading in the hold bears on the results, and each one does.
spec fn Step.only_fresh_readings_give_results(self, next: Rig) -> Bool {
  if not @is_fresh_in_hold() {
    next.rupture == @was.rupture and next.strains == @was.strains
  }
}

// A rupture is only looked for once the load has been measured within tolerance.
spec fn Step.rupture_is_waited_for(self, next: Rig) -> Bool {
  if @is_fresh_in_hold() and @status is some(heard) {
    if @was.rupture.last_loaded is none and not bears_load(heard, @program) {
      next.rupture == @was.rupture
    } else {
      next.rupture.last_loaded is not none
        and is_waited_for(
          @was.rupture.confirmation,
          next.rupture.confirmation,
          @sighting(next),
          shows_rupture(heard, @program),
          @program,
        )
    }
  }
}

// It broke after the last reading that measured more.
spec fn Step.rupture_follows_last_load(self, next: Rig) -> Bool {
  if @is_fresh_in_hold() and @was.rupture.last_loaded is not none {
    measures_more =
      @status?.load_n is some(load) and load.units.abs() > @program.unloaded_within.units
    next.rupture.last_loaded == if measures_more { @now } else { @was.rupture.last_loaded }
  }
}

// A specimen that still bears its load is never written off as broken.
spec fn Step.loaded_specimen_is_not_broken(self, next: Rig) -> Bool {
  if next.rupture.confirmation.confirmed != @was.rupture.confirmation.confirmed {
    @status?.load_n is some(load) and load.units.abs() <= @program.unloaded_within.units
  }
}

// The zero is the first reading that has a strain, and never moves.
spec fn Step.zero_is_first_strain(self, next: Rig) -> Bool {
  if @is_fresh_in_hold()
      and @was.strains.zero is none
      and @program.gauge is not none
      and @status is some(heard)
      and bears_load(heard, @program)
      and heard.stretch_mm is some(stretch) {
    next.strains.zero is some(zero) and zero.at == @now and zero.stretch == stretch
  } else {
    next.strains.zero == @was.strains.zero
  }
}

// The limit has a wait of its own.
spec fn Step.strain_limit_is_waited_for(self, next: Rig) -> Bool {
  if @is_fresh_in_hold() and @status is some(heard) and @program.gauge?.stop_at is some(limit) {
    is_waited_for(
      @was.strains.limit,
      next.strains.limit,
      @sighting(next),
      shows_strain(heard, next.strains.zero, @program, limit),
      @program,
    )
  } else {
    next.strains.limit == @was.strains.limit
  }
}

// No listed strain is added or lost.
spec fn Step.listed_strains_are_kept(self, next: Rig) -> Bool {
  next.strains.listed.size == @was.strains.listed.size
}

// Each one is confirmed as the limit is.
spec fn Step.listed_strains_are_waited_for(self, next: Rig) -> Bool {
  if @is_fresh_in_hold() and @status is some(heard) and @program.gauge is not none {
    every index, mark in next.strains.listed {
      earlier = @was.strains.listed[index]
      mark.strain == earlier.strain
        and is_waited_for(
          earlier.confirmation,
          mark.confirmation,
          @sighting(next),
          shows_strain(heard, next.strains.zero, @program, mark.strain),
          @program,
        )
    }
  }
}

// The hold doesn't go on once either end is confirmed.
spec fn Step.rupture_or_limit_ends_hold(self, next: Rig) -> Bool {
  if in_hold(next.phase) {
    next.rupture.confirmation.confirmed is none and next.strains.limit.confirmed is none
  }
}

// No glitch in a single reading ends a test that has to wait for confirmation.
spec fn Step.no_glitch_ends_hold(self, next: Rig) -> Bool {
  if @program.confirm_for > 0s {
    (next.rupture.confirmation.confirmed == @was.rupture.confirmation.confirmed
        or @was.rupture.confirmation.wait is not none)
      and (next.strains.limit.confirmed == @was.strains.limit.confirmed
        or @was.strains.limit.wait is not none)
  }
}
