// No two values are alike, so a field that's read into the wrong place shows.
const required_fields: Str = """
  "name": "a", "controller": "127.0.0.1:7000", "target_c": 650, "band_low_c": 646.5,
  "band_high_c": 653, "soak": "90m", "load_n": 12000, "load_tolerance_n": 120,
  "unloaded_within_n": 50, "hold": "1000h"
  """

const with_defaults = Program {
  target: 650,
  band_low: 646.5,
  band_high: 653,
  soak: 90m,
  load: 12000,
  load_low: 11880,
  load_high: 12120,
  unloaded_within: 50,
  hold: 1000h,
  steady_for: 1m,
  quiet_after: 5s,
  alarm_after: 1m,
  poll_every: 1s,
  reply_within: 2s,
  log_every: 1m,
  soak_leeway: 8h,
  confirm_for: 10s,
}

fn program_from(fields: Str) -> Program {
  var disk = system.FakeDisk.new()
  disk.files["a.json"] = copy "\{{fields}}".bytes
  with Fs, Disk, FileInfo, FileControl = edit disk {
    settings.load(() => read_all(["a.json"]))[0].program
  }
}

test "the rules get the technician's numbers, and the defaults in README.md" {
  expect program_from(required_fields) == with_defaults
}

test "each optional time sets its own limit" {
  times = """
    "steady_for": "7m", "quiet_after": "11s", "alarm_after": "13m", "poll_every": "3s",
    "reply_within": "4s", "log_every": "17m", "soak_within": "109m", "confirm_for": "23s"
    """
  expect program_from("{required_fields}, {times}") == Program {
    ..with_defaults,
    steady_for: 7m,
    quiet_after: 11s,
    alarm_after: 13m,
    poll_every: 3s,
    reply_within: 4s,
    log_every: 17m,
    soak_leeway: 19m,
    confirm_for: 23s,
  }
}

test "trip_c sets the trip, and nothing else" {
  expect program_from(required_fields + `, "trip_c": 700.5`)
    == Program { ..with_defaults, trip: 700.5 }
}

test "a gauge length is all that strain results need" {
  expect program_from(required_fields + `, "gauge_length_mm": 25.4`).gauge
    == Gauge { length: 25.4, report_strains: [], stop_at: none, rate_over: 10h }
}

test "each strain field sets its own part of the gauge" {
  fields = """
    "gauge_length_mm": 50, "report_strains_pct": [0.001, 0.5, 2], "stop_at_strain_pct": 1.25,
    "rate_over": "3h"
    """
  expect program_from("{required_fields}, {fields}").gauge
    == Gauge { length: 50, report_strains: [0.001, 0.5, 2], stop_at: 1.25, rate_over: 3h }
}
