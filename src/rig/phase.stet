// The stages of a test, and why one stops.
part of rig

pub table Reason | description: Str {
  completed      | "complete"
  interrupted    | "stopped by a signal"
  found_loaded   | "the rig was already under load"
  no_readings    | "the rig gave no fresh reading of its load"
  heat_refused   | "the controller didn't take the temperature"
  load_refused   | "the controller didn't take the load"
  load_changed   | "the load was changed at the rig"
  load_lost      | "the load had changed when the test was resumed"
  load_in_doubt  | "the load may have gone on and been released unseen"
  switched_off   | "the furnace was switched off at the rig"
  ruptured       | "the specimen ruptured"
  strain_limit   | "the strain limit was reached"
  overheated     | "the furnace overheated"
}

pub data Stop { at: Moment, reason: Reason }

// `heating` includes the soak. A rig that's `left_alone` was never sent a command. One that's
// stopped while it's being checked is `checking_to_stop`, since an earlier run may have left it
// hot.
pub type Phase =
  | checking
  | heating
  | loading
  | holding
  | unloading(Stop)
  | cooling(Stop, unloaded_at: Moment)
  | ended(Stop, unloaded_at: Moment)
  | left_alone(Stop)
  | checking_to_stop(Stop)

pub fn Phase.stop(self) -> Stop? {
  match self {
    :checking | :heating | :loading | :holding => none
    :checking_to_stop(stop) | :left_alone(stop) => stop
    :unloading(stop) | :cooling(stop, _) | :ended(stop, _) => stop
  }
}

// The hold begins when the load is asked for, so applying it is part of the first gap.
pub fn Phase.is_in_hold(self) -> Bool { self is :loading | :holding }

// The test has passed its first check, and nothing has stopped it.
pub fn Phase.is_under_way(self) -> Bool { self is :heating or @is_in_hold() }

fn Phase.has_passed_check(self) -> Bool {
  self is not :checking | :checking_to_stop(_) | :left_alone(_)
}

// Whether a test that was saved in this phase starts again, and isn't resumed. No load has been
// asked for, and the soak would have to start again anyway.
pub fn Phase.starts_again(self) -> Bool { self is :heating or not @has_passed_check() }
