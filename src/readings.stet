// Decides what a controller's replies show: whether they're fresh, whether the specimen is in the
// conditions that the program asks for, and whether its load is off.
import ./program { Program }
import ./protocol { Status }

// A status, with the times when it was asked for and when it arrived.
pub data Reading { asked_at: Moment, at: Moment, status: Status }

// Why time didn't count.
pub table Cause     | description: Str {
  applying_load     | "applying the load"
  too_hot           | "above the band"
  too_cold          | "below the band"
  wrong_load        | "load out of tolerance"
  no_temperature    | "temperature sensor quiet"
  no_load           | "load sensor quiet"
  no_stretch        | "stretch sensor quiet"
  frozen            | "no new samples"
  late              | "readings too far apart"
  controller_silent | "controller silent"
  supervisor_down   | "supervisor down, counted from its last save"
}

// What one request showed. `nothing_new` is neither for nor against: it only ends a run of good
// readings once the last of them is too old.
pub type Verdict = good | bad(Cause) | nothing_new(Cause?)

// A controller can go on answering with an old sample. A new sample number shows that the sensors
// were read after the earlier request, so it's fresh only if that request was recent.
pub fn is_fresh(earlier: Reading?, later: Reading, program: Program) -> Bool {
  earlier is some(first)
    and first.status.sample != later.status.sample
    and later.at - first.asked_at <= program.quiet_after
}

// A quiet load sensor says nothing, so it doesn't look unloaded or loaded.
pub fn looks_unloaded(status: Status, program: Program) -> Bool {
  status.load_n is not none and not looks_loaded(status, program)
}

pub fn looks_loaded(status: Status, program: Program) -> Bool {
  status.demand_n != 0 or measures_load(status, program)
}

pub fn measures_load(status: Status, program: Program) -> Bool {
  limit = program.unloaded_within
  status.load_n is some(load) and not (-limit <= load <= limit)
}

pub fn is_load_in_tolerance(status: Status, program: Program) -> Bool {
  status.load_n is some(load) and program.load_low <= load <= program.load_high
}

// The controller's word isn't enough, since a frame can jam. The load has to be measured as off, in
// a sample that was taken after the controller had stopped applying it.
pub fn confirms_unloading(earlier: Reading?, later: Reading, program: Program) -> Bool {
  is_fresh(earlier, later, program)
    and earlier is some(first)
    and first.status.demand_n == 0
    and looks_unloaded(later.status, program)
}

// `needs_load` is false during the soak.
pub fn judge(earlier: Reading?, later: Reading, program: Program, needs_load: Bool) -> Verdict {
  if fault_in(later.status, program, needs_load) is some(cause) { return :bad(cause) }
  if is_fresh(earlier, later, program) { return :good }
  is_repeat = earlier is some(first) and first.status.sample == later.status.sample
  :nothing_new(if is_repeat { :frozen } else { none })
}

pub fn quiet_sensor(status: Status) -> Cause? {
  if status.temperature_c is none { return :no_temperature }
  if status.load_n is none { return :no_load }
  if status.stretch_mm is none { :no_stretch } else { none }
}

fn fault_in(status: Status, program: Program, needs_load: Bool) -> Cause? {
  if status.temperature_c is some(temperature) {
    if temperature > program.band_high { return :too_hot }
    if temperature < program.band_low { return :too_cold }
  }

  if needs_load and status.load_n is not none and not is_load_in_tolerance(status, program) {
    return :wrong_load
  }

  quiet_sensor(status)
}
