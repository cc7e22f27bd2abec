// The one way that tests write a program file. A test names just the fields that it changes.
import json { Json }

// These defaults make a test of about a minute. A field that's none is left out of the file.
pub data Fields {
  name: Text? = none,        // none is the rig's own
  controller: Text? = none,  // and so it is here
  target_c: F64 = 650,
  band_low_c: F64 = 647,
  band_high_c: F64 = 653,
  trip_c: F64? = none,
  soak: Text = "10s",
  soak_within: Text? = none,
  load_n: F64 = 12000,
  load_tolerance_n: F64 = 120,
  unloaded_within_n: F64 = 50,
  hold: Text = "30s",
  steady_for: Text? = "5s",
  quiet_after: Text? = none,
  alarm_after: Text? = "20s",
  confirm_for: Text? = none,
  poll_every: Text? = none,
  reply_within: Text? = none,
  log_every: Text? = "10s",
  gauge_length_mm: F64? = none,
  report_strains_pct: List<F64>? = none,
  stop_at_strain_pct: F64? = none,
  rate_over: Text? = none,

  // One more member, as JSON, for what the fields above can't hold.
  verbatim: Text? = none,
}

Fields is Json { skip verbatim }

// Leaves every optional time to its default in README.md.
pub const default_times = Fields { steady_for: none, alarm_after: none, log_every: none }

pub const with_strains = Fields {
  gauge_length_mm: 50,
  report_strains_pct: [0.1, 0.5, 2],
  stop_at_strain_pct: 1,
  rate_over: "1h",
  confirm_for: "30s",
}

pub fn name_of(rig: Int) -> Str { ["a", "b", "c"][rig] }

pub fn address_of(rig: Int) -> Text { "127.0.0.1:{7000 + rig}" }

pub fn program_text(rig: Int, fields: Fields = Fields {}) -> Text {
  name = fields.name else name_of(rig)
  controller = fields.controller else address_of(rig)
  var file = json.Tree.read_json(json.encode(Fields { ..fields, name, controller }))
    else panic("it was just encoded")

  // A none is written as null if its field has another default.
  for field in ["steady_for", "alarm_after", "log_every"] {
    if file.get(field) is some(:null) { _ = file.remove(field) }
  }

  member = fields.verbatim else return file.json()
  "{file.json().trim_suffix("}")}, {member}}"
}

expect program_text(1, Fields { ..default_times, trip_c: 700.0001, verbatim: `"x": null` })
  == `{"name":"b","controller":"127.0.0.1:7001","target_c":650,"band_low_c":647,"band_high_c":653,`
    + `"trip_c":700.0001,"soak":"10s","load_n":12000,"load_tolerance_n":120,`
    + `"unloaded_within_n":50,"hold":"30s", "x": null}`
