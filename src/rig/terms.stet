// The terms that the claims on several subjects use. They look like copies of the code on purpose:
// each is spelled out afresh, so that a slip in the code or in src/readings.stet can't hide.
part of rig

// One call of `Rig.observe`, with the rig as it was before. Its methods in the other parts each
// state a rule about the `next` rig, which is only proved because `observe` claims it.
spec data Step {
  was: Rig,
  program: Program,
  request: Request,
  asked_at: Moment,
  now: Moment,
  status: Status?,
}

// When the reading came, by the date and by the qualified clock.
spec fn Step.sighting(self, next: Rig) -> Sighting {
  qualified = qualified_in(next.ledger)
  Sighting { at: @now, qualified, is_in_gap: qualified == qualified_in(@was.ledger) }
}

spec fn in_hold(phase: Phase) -> Bool { phase is :loading | :holding }

spec fn qualified_in(book: Ledger?) -> Duration { book?.qualified else 0s }

spec fn is_new_and_recent(earlier: Reading?, later: Reading, program: Program) -> Bool {
  earlier is some(first)
    and later.status.sample != first.status.sample
    and later.at - first.asked_at <= program.quiet_after
}

// The reply to the last request, if there was one and it's recent.
spec fn just_heard(rig: Rig, now: Moment) -> Status? {
  if rig.was_answered
      and rig.latest is some(reading)
      and now - reading.at <= rig.program.quiet_after {
    reading.status
  } else {
    none
  }
}

spec fn is_in_band(earlier: Reading?, later: Reading?, program: Program) -> Bool {
  later is some(reading)
    and is_new_and_recent(earlier, reading, program)
    and reading.status.temperature_c is some(temperature)
    and program.band_low <= temperature <= program.band_high
    and reading.status.load_n is not none
    and reading.status.stretch_mm is not none
}

spec fn bears_load(status: Status, program: Program) -> Bool {
  status.load_n is some(load) and program.load_low <= load <= program.load_high
}

spec fn shows_load(status: Status, program: Program) -> Bool {
  status.demand_n != 0
    or (status.load_n is some(load) and load.units.abs() > program.unloaded_within.units)
}

spec fn shows_no_load(status: Status, program: Program) -> Bool {
  status.load_n is not none and not shows_load(status, program)
}

spec fn load_is_off(earlier: Reading?, later: Reading?, program: Program) -> Bool {
  earlier is some(first)
    and later is some(second)
    and is_new_and_recent(earlier, second, program)
    and first.status.demand_n == 0
    and second.status.demand_n == 0
    and second.status.load_n is some(load)
    and load.units.abs() <= program.unloaded_within.units
}
