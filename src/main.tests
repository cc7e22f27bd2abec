// These tests run the real main on a simulated machine.
import server/scenarios { CommandResult, run_command, write_file }

// Rig a's controller is at port 7000, rig b's at 7001, and so on.
fn program_text(rig: Int) -> Text {
  """
    \{"name": "{name_of(rig)}", "controller": "127.0.0.1:{7000 + rig}",
     "target_c": 650, "band_low_c": 647, "band_high_c": 653, "soak": "10s",
     "load_n": 12000, "load_tolerance_n": 120, "unloaded_within_n": 50, "hold": "30s",
     "steady_for": "5s", "alarm_after": "20s", "log_every": "10s"}
    """
}

fn name_of(rig: Int) -> Str { ["a", "b", "c"][rig] }

fn with_lab(scene: fn()) {
  scenarios.run(main, autostart: false, () => {
    for rig in 0..3 { write_file("{name_of(rig)}.json", program_text(rig)) }
    scene()
  })
}

test "each program is read" with scenarios {
  with_lab(() => {
    expect run_command("a.json b.json")
      == CommandResult { stdout: "a is at 127.0.0.1:7000\nb is at 127.0.0.1:7001\n" }
  })
}

table Mistake     | right: Str   | wrong: Str                   | complaint: Str {
  target_off_band | "650"        | "660"                        | "inside the band"
  negative_load   | "12000"      | "-12000"                     | "load_n"
  loose_unloading | ": 50,"      | ": 11880,"                   | "less than load_n"
  no_hold         | `"30s"`      | `"0s"`                       | "at least 1ms"
  no_unit         | `"30s"`      | `"30"`                       | "hold"
  slow_polls      | `"soak"`     | `"poll_every": "3s", "soak"` | "twice poll_every"
  misspelled      | "steady_for" | "steady_fro"                 | "steady_fro"
  name_is_a_path  | `"b"`        | `"../b"`                     | "letters, digits"
  no_port         | ":7001"      | ""                           | "HOST:PORT"
  same_name       | `"b"`        | `"A"`                        | "two programs are for A"
  same_controller | "7001"       | "7000"                       | "two programs"
}

test "a mistake in any program is refused before a rig is touched" with scenarios {
  mistake = each(Mistake.all)
  with_lab(() => {
    write_file("b.json", program_text(1).replace(mistake.right, mistake.wrong))
    outcome = run_command("a.json b.json")
    expect outcome.exit_code == 2 and outcome.stdout == ""
    expect outcome.stderr.contains(mistake.complaint)
  })
}

test "a missing program is refused" with scenarios {
  with_lab(() => {
    expect run_command("").exit_code == 2
    expect run_command("x.json").exit_code == 2
  })
}
