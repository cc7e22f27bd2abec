// Watches a hold for a broken specimen: one that has borne its load, and now bears none of it.
import bytes { Bytes }
import ./confirmation { Confirmation, Sighting }
import ./program { Program }
import ./protocol { Status }
import ./readings { is_load_in_tolerance, measures_load }

// `last_loaded` is the last fresh reading that measured a load, and is none until one has measured
// it within tolerance.
pub type Rupture {
  pub readonly last_loaded: Moment? = none,
  pub readonly confirmation: Confirmation = Confirmation.new(),
}

pub Rupture is Bytes

pub fn Rupture.new() -> Rupture { Rupture {} }

pub fn Rupture.is_confirmed(self) -> Bool { @confirmation.is_confirmed() }

// Earlier builds didn't save `last_loaded`, but each of their good readings had the load.
pub fn Rupture.resume(edit self, last_good_reading: Moment?) {
  @last_loaded = @last_loaded else last_good_reading
}

// Takes in a fresh reading in the hold.
pub fn Rupture.note(edit self, sighting: Sighting, status: Status, program: Program) {
  is_loaded = measures_load(status, program)
  if @last_loaded is none {
    if not is_load_in_tolerance(status, program) { return }
    @last_loaded = sighting.at
  } else if is_loaded {
    @last_loaded = sighting.at
  }

  is_shown = status.demand_n == program.load and status.load_n is not none and not is_loaded
  @confirmation.note(sighting, is_shown, program)
}
