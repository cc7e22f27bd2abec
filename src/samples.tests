// Values that many tests start from.
import ./program { Program }
import ./protocol { Status }
import ./readings { Reading }

pub const usual = Program {
  target: 650,
  band_low: 647,
  band_high: 653,
  soak: 10s,
  load: 12000,
  load_low: 11880,
  load_high: 12120,
  unloaded_within: 50,
  hold: 30s,
  steady_for: 5s,
  quiet_after: 5s,
  alarm_after: 20s,
  poll_every: 1s,
  reply_within: 2s,
  log_every: 10s,
}

// A hold of real length, with the default times.
pub const long_test = Program { ..usual, hold: 100h, steady_for: 1m, alarm_after: 1m }

pub const hot_and_loaded = Status {
  revision: 2,
  setpoint_c: 650,
  demand_n: 12000,
  sample: 0,
  temperature_c: 650,
  load_n: 12000,
  stretch_mm: 0.01,
}

pub fn at(seconds: Int) -> Moment { Moment.epoch() + 1s * seconds }

// A new sample, in a reply that took no time.
pub fn reading(seconds: Int, status: Status) -> Reading {
  Reading { asked_at: at(seconds), at: at(seconds), status: Status { ..status, sample: seconds } }
}
