// Watches for a furnace that has run away: one that stays above its program's `trip_c`.
import bytes { Bytes }
import ./confirmation { Confirmation, Sighting }
import ./program { Celsius, Program }
import ./protocol { Status }

// `highest` is the highest temperature in the wait so far, and then among the confirming readings.
pub type Overheating {
  pub readonly confirmation: Confirmation = Confirmation.new(),
  pub readonly highest: Celsius? = none,
}

pub Overheating is Bytes

pub fn Overheating.new() -> Overheating { Overheating {} }

pub fn Overheating.is_confirmed(self) -> Bool { @confirmation.is_confirmed() }

// Takes in a fresh reading from a rig that has passed its first check.
pub fn Overheating.note(edit self, sighting: Sighting, status: Status, program: Program) {
  if @is_confirmed() { return }
  earlier = if @confirmation.unbroken_wait(sighting.at, program) is none { none } else { @highest }
  shown = temperature_above_trip(status, program)
  @highest = shown.map(temperature => max(temperature, earlier else temperature))
  @confirmation.note(sighting, shown is not none, program)
}

fn temperature_above_trip(status: Status, program: Program) -> Celsius? {
  temperature = try status.temperature_c
  if temperature > (try program.trip) { temperature } else { none }
}
