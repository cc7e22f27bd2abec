// A rerun whose program or address isn't the one that its test began with.
import server/scenarios { HostProcess, kill, run_command, wait, write_file }
import ../alarm_words { left_as_it_is }
import ../lab { FakeLab, Fault, Lab }
import ../main {
  Stage, alarms, is_safely_off, kill_b_at, kill_during_the_holds, kill_during_the_soak, let_run,
  rig_and_files, start_creep, with_lab, write_program,
}
import ../program_file { Fields, address_of, default_times, program_text, with_strains }

with Lab = FakeLab {}

// Starts rig a's program with the controller of another fake.
fn start_a_at(rig: Int, fields: Fields = Fields {}) -> HostProcess {
  write_file("moved.json", program_text(0, Fields { ..fields, controller: address_of(rig) }))
  start_creep("moved.json")
}

fn kill_three_silent_runs() {
  Lab.set_faults(0, [:hangs])
  for _ in 0..3 {
    let_run(start_creep("a.json"), 20s)
    kill()
  }
}

// How a run goes, up to when it's killed.
table Fate       | faults: List<Fault> | is_stopped: Bool | lasts: Duration {
  soaking        | []                  | false            | 8s
  silent         | [:hangs]            | false            | 3s
  stopped_silent | [:hangs]            | true             | 2s
  unchecked      | [:no_load_cell]     | false            | 3s
  left_alone     | [:hangs]            | false            | 21s
  stopped_alone  | [:frozen]           | true             | 6s
}

data Attempt { fate: Fate, is_moved: Bool, has_other_hold: Bool }

type Attempts = List<Attempt> where it.size <= 6

test "a loaded rig isn't touched without its own program and progress" with scenarios {
  with_lab(() => {
    _ = start_creep("a.json")
    wait(30s)
    kill()
    expect run_command("--out elsewhere a.json").exit_code == 4
    write_file("b.json", program_text(0, Fields { target_c: 649 }))
    expect run_command("--out out b.json").stderr.contains("different program")
    write_file("b.json", program_text(0, Fields { controller: address_of(1) }))
    expect run_command("--out out b.json").stderr.contains("different program")
    write_file("out/a.state", "junk")
    outcome = run_command("--out out a.json")
    expect outcome.exit_code == 4 and outcome.stdout.contains("damaged")
    expect Lab.rig(0).commands == ["heat", "load"]
  })
}

test "a test is only resumed with the same strain fields and confirm_for" with scenarios {
  other = each(
    Fields { ..with_strains, gauge_length_mm: 25 },
    Fields { ..with_strains, report_strains_pct: [0.1, 0.5, 1, 2] },
    Fields { ..with_strains, stop_at_strain_pct: 2 },
    Fields { ..with_strains, rate_over: "2h" },
    Fields { ..with_strains, confirm_for: "31s" },
  )
  with_lab(() => {
    write_program(0, with_strains)
    kill_during_the_holds()
    write_program(0, other)
    outcome = run_command("--out out a.json b.json")
    expect outcome.exit_code == 2 and outcome.stderr.contains("different program")
    write_program(0, with_strains)
    expect start_creep("a.json b.json").wait_for_exit(1m) == 0
  })
}

test "a test is only resumed with the same trip_c" with scenarios {
  other = each(Fields { trip_c: 700.001 }, Fields { verbatim: `"trip_c": null` })
  with_lab(() => {
    write_program(0, Fields { trip_c: 700 })
    kill_during_the_holds()
    write_program(0, other)
    outcome = run_command("--out out a.json b.json")
    expect outcome.exit_code == 2 and outcome.stderr.contains("different program")
    write_program(0, Fields { trip_c: 700 })
    expect start_creep("a.json b.json").wait_for_exit(1m) == 0
  })
}

test "however a program is changed after a kill, no rig is forgotten" with scenarios {
  (stage, rig) = (each(Stage.all), each(1, 2))
  with_lab(() => {
    kill_b_at(stage)
    Lab.set_faults(1, [])
    write_program(1, Fields { target_c: 649, controller: address_of(rig) })
    creep = start_creep("b.json")

    // A test that has sent no command may have had the wrong address.
    is_untouched = stage is :checking | :checking_to_stop | :left_alone
    if is_untouched or (stage is :heating and rig == 1) {
      expect creep.wait_for_exit(70s) == 0 and is_safely_off(1) and is_safely_off(2)
    } else {
      expect creep.wait_for_exit(70s) == 2 and creep.stderr().contains("different program")
      expect Lab.rig(2).commands == []
    }
  })
}

test "a furnace that was left on keeps its address through killed reruns" with scenarios {
  with_lab(() => {
    write_program(0, default_times)
    kill_during_the_soak()
    kill_three_silent_runs()
    Lab.set_faults(0, [])
    was = [rig_and_files(0), rig_and_files(1)]
    expect start_a_at(1, default_times).wait_for_exit(3m) == 2
    expect [rig_and_files(0), rig_and_files(1)] == was
    expect start_creep("a.json").wait_for_exit(3m) == 0 and is_safely_off(0)
  })
}

test "a rig that was never heated, or has since had its alarm, may change its address"
    with scenarios {
  was_heated = each(false, true)
  with_lab(() => {
    write_program(0, default_times)
    if was_heated { kill_during_the_soak() }
    kill_three_silent_runs()
    if was_heated {
      silent = start_creep("a.json")
      expect silent.wait_for_exit(2m) == 4 and alarms(silent) == ["a: ALARM: {left_as_it_is}"]
    }

    expect start_a_at(1, default_times).wait_for_exit(3m) == 0 and is_safely_off(1)
  })
}

test "a soak on a furnace that was already on keeps its address, even after an alarm"
    with scenarios {
  with_lab(() => {
    kill_during_the_soak()
    Lab.set_faults(0, [:frozen])
    expect start_creep("a.json").wait_for_exit(1m) == 4
    Lab.set_faults(0, [])
    kill_during_the_soak()
    expect Lab.rig(0).commands == ["heat"] and start_a_at(1).wait_for_exit(1s) == 2
  })
}

test "however many runs are killed, a furnace is only let go with an alarm" (attempts: Attempts)
    with scenarios {
  with_lab(() => {
    kill_during_the_soak()

    // The controller that has had a soak or a command, and hasn't been left alone since.
    var in_use: Int? = 0
    for attempt in attempts {
      rig = if attempt.is_moved { 1 } else { 0 }
      hold = if attempt.has_other_hold { "31s" } else { "30s" }
      Lab.set_faults(rig, attempt.fate.faults)
      was = Lab.rig(rig)
      creep = start_a_at(rig, Fields { hold })
      if in_use is some(other) and other != rig {
        expect creep.wait_for_exit(1s) == 2 and Lab.rig(rig) == was
        continue
      }

      let_run(creep, 500ms)
      if attempt.fate.is_stopped { creep.signal(:term) }
      wait(attempt.fate.lasts)
      kill()
      if attempt.fate is :soaking or Lab.rig(rig).commands != was.commands { in_use = rig }
      if alarms(creep).has("a: ALARM: {left_as_it_is}") { in_use = none }
    }
  })
}
