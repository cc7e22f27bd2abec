// What's refused before any rig is touched.
import server/scenarios { run_command, wait, write_file }
import ../lab { FakeLab, Lab }
import ../main { start_creep, with_lab, write_program }
import ../program_file { Fields, address_of, default_times, program_text, with_strains }

with Lab = FakeLab {}

table Mistake     | fields: Fields                            | complaint: Str {
  target_off_band | Fields { target_c: 660 }                  | "inside the band"
  negative_load   | Fields { load_n: -12000 }                 | "load_n"
  loose_unloading | Fields { unloaded_within_n: 11880 }       | "less than load_n"
  no_hold         | Fields { hold: "0s" }                     | "at least 1ms"
  no_unit         | Fields { hold: "30" }                     | "hold"
  slow_polls      | Fields { poll_every: "3s" }               | "twice poll_every"
  hasty_alarm     | Fields { alarm_after: "4s" }              | "at least quiet_after"
  misspelled      | Fields { verbatim: `"steady_fro": "5s"` } | "steady_fro"
  name_is_a_path  | Fields { name: "../b" }                   | "letters, digits"
  no_port         | Fields { controller: "127.0.0.1" }        | "HOST:PORT"
  same_name       | Fields { name: "A" }                      | "two programs are for A"
  same_controller | Fields { controller: address_of(0) }      | "two programs"
}

const names_of_this_host: List<Text> = [
  "127.0.0.1", "localhost", "LocalHost", "[::ffff:127.0.0.1]", "[0:0:0:0:0:ffff:7f00:1]",
]

test "a missing program is refused" with scenarios {
  with_lab(() => {
    expect run_command("--out out").exit_code == 2
    expect run_command("--out out x.json").exit_code == 2
  })
}

test "a mistake in any program is refused before a rig is touched" with scenarios {
  mistake = each(Mistake.all)
  with_lab(() => {
    write_program(1, mistake.fields)
    outcome = run_command("--out out a.json b.json")
    expect outcome.exit_code == 2 and outcome.stdout == ""
    expect outcome.stderr.contains(mistake.complaint)
  })
}

test "a value at its limit is taken, and the one past it is refused" with scenarios {
  (at_limit, past_limit) = each(
    (Fields { unloaded_within_n: 11879.999 }, Fields { unloaded_within_n: 11880 }),
    (Fields { name: "x".repeat(64) }, Fields { name: "y".repeat(65) }),
  )
  with_lab(() => {
    write_program(0, at_limit)
    write_program(1, past_limit)
    outcome = run_command("--out out a.json b.json")
    expect outcome.exit_code == 2 and outcome.stdout == "" and outcome.stderr.contains("b.json")
  })
}

test "times that clash, a name that's used twice and a file for a folder are refused"
    with scenarios {
  rig7 = Fields { ..default_times, name: "rig7", hold: "100h", trip_c: 700 }
  (fields, programs, out, complaint) = each(
    (Fields { ..rig7, poll_every: "2501ms" }, "a.json", "out", "quiet_after"),
    (
      Fields { ..rig7, poll_every: "6s", quiet_after: "12s", alarm_after: "11s" },
      "a.json",
      "out",
      "alarm_after",
    ),
    (rig7, "a.json b.json", "out", "rig7"),
    (rig7, "a.json", "taken", "taken"),
  )
  with_lab(() => {
    for rig in 0..2 { write_program(rig, fields) }
    write_file("taken", "not a folder\n")
    outcome = run_command("--out {out} {programs}")
    expect outcome.exit_code == 2 and outcome.stdout == "" and outcome.stderr.contains(complaint)
  })
}

test "a soak_within that isn't longer than the soak is refused by name" with scenarios {
  (limit, programs) = (each("600s", "9m", "soon"), each("a.json", "b.json a.json"))
  with_lab(() => {
    write_program(0, Fields { soak: "10m", soak_within: limit, alarm_after: none })
    write_program(1, Fields { soak_within: "1h" })
    outcome = run_command("--out out {programs}")
    expect outcome.exit_code == 2 and outcome.stdout == ""
    expect outcome.stderr.contains("soak_within")
  })
}

test "a strain field that's wrong or missing is refused by name" with scenarios {
  gauge = Fields { gauge_length_mm: 50 }
  (fields, name) = each(
    (Fields { stop_at_strain_pct: 1 }, "gauge_length_mm"),
    (Fields { rate_over: "10h" }, "gauge_length_mm"),
    (Fields { report_strains_pct: [] }, "gauge_length_mm"),
    (Fields { gauge_length_mm: 0 }, "gauge_length_mm"),
    (Fields { gauge_length_mm: 50.0001 }, "gauge_length_mm"),
    (Fields { ..gauge, report_strains_pct: [0.1, 0.5, 0.5] }, "report_strains_pct"),
    (Fields { ..gauge, report_strains_pct: [0.5, 0.1] }, "report_strains_pct"),
    (Fields { ..gauge, report_strains_pct: [0, 0.1] }, "report_strains_pct"),
    (Fields { ..gauge, report_strains_pct: [0.1, 0.1005] }, "report_strains_pct"),
    (Fields { ..gauge, stop_at_strain_pct: -1 }, "stop_at_strain_pct"),
    (Fields { ..gauge, stop_at_strain_pct: 1.0001 }, "stop_at_strain_pct"),
    (Fields { ..gauge, rate_over: "0s" }, "rate_over"),
  )
  with_lab(() => {
    write_program(0, fields)
    outcome = run_command("--out out a.json")
    expect outcome.exit_code == 2 and outcome.stdout == "" and outcome.stderr.contains(name)
  })
}

test "a trip_c that's wrong is refused by name, with its file" with scenarios {
  mistaken = each(
    Fields { trip_c: 653 },
    Fields { trip_c: 600 },
    Fields { trip_c: 10000.001 },
    Fields { trip_c: 700.0001 },
    Fields { verbatim: `"trip_c": "hot"` },
  )
  with_lab(() => {
    write_program(0, Fields { trip_c: 700 })
    write_program(1, mistaken)
    outcome = run_command("--out out {each("b.json", "a.json b.json")}")
    expect outcome.exit_code == 2 and outcome.stdout == ""
    expect outcome.stderr.contains("trip_c") and outcome.stderr.contains("b.json")
  })
}

test "neither the least soak_within nor damaged progress hides another mistake" with scenarios {
  (mistaken, complaint) = each(
    (Fields { controller: address_of(0) }, "127.0.0.1:7000"),
    (Fields { target_c: 660 }, "target_c"),
  )
  with_lab(() => {
    write_program(0, Fields { soak: "10m", soak_within: "600001ms", alarm_after: none })
    write_file("out/a.state", "damaged\n")
    write_program(1, mistaken)
    outcome = run_command("--out out a.json b.json")
    expect outcome.exit_code == 2 and outcome.stdout == "" and outcome.stderr.contains(complaint)
  })
}

test "good strain fields and the least confirm_for don't hide another mistake" with scenarios {
  (mistaken, complaint) = each(
    (Fields { confirm_for: "0s" }, "confirm_for"),
    (Fields { confirm_for: "1ms", controller: address_of(0) }, "127.0.0.1:7000"),
  )
  with_lab(() => {
    write_program(0, with_strains)
    write_program(1, mistaken)
    outcome = run_command("--out out a.json b.json")
    expect outcome.exit_code == 2 and outcome.stdout == "" and outcome.stderr.contains(complaint)
  })
}

test "the lowest and the highest trip_c don't hide another mistake" with scenarios {
  with_lab(() => {
    write_program(0, Fields { trip_c: 653.001 })
    write_program(1, Fields { trip_c: 10000, controller: address_of(0) })
    outcome = run_command("--out out a.json b.json")
    expect outcome.exit_code == 2 and outcome.stdout == "" and outcome.stderr.contains("controller")
  })
}

test "two programs are refused exactly when they lead to one controller" with scenarios {
  (first, second) = (each(names_of_this_host), each(names_of_this_host))
  is_same_port = each(true, false)
  with_lab(() => {
    address = "{second}:{if is_same_port { 7000 } else { 7002 }}"
    write_program(0, Fields { controller: "{first}:7000" })
    write_program(2, Fields { controller: address })
    creep = start_creep("a.json b.json c.json")
    if is_same_port {
      expect creep.wait_for_exit(5s) == 2 and creep.stderr().contains("two programs are for")
      expect Lab.rig(0).commands == []
    } else {
      expect creep.wait_for_exit(5s) is none and Lab.rig(1).commands == ["heat"]
    }
  })
}

test "a program that's inside the folder is refused" with scenarios {
  with_lab(() => {
    write_file("out/a.json", program_text(0))
    outcome = run_command("--out out out/a.json")
    expect outcome.exit_code == 2 and outcome.stdout == "" and outcome.stderr.contains("a.json")
  })
}

test "two supervisors can't share a folder" with scenarios {
  with_lab(() => {
    first = start_creep("a.json")
    wait(5s)
    expect start_creep("a.json").wait_for_exit(1s) == 2
    expect first.wait_for_exit(70s) == 0
  })
}
