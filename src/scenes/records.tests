// The log, the report and the progress, on good disks and bad ones.
import io
import server/scenarios {
  DiskFault, HostProcess, becomes_true, kill, main_host, run_command, set_disk_fault, wait,
}
import ../lab { FakeLab, Lab }
import ../main {
  alarms, block_record, is_safely_off, let_a_read, let_a_stretch, rig_and_files, saved, saved_row,
  start_creep, wait_to_see, with_lab, write_program,
}
import ../program_file { Fields, default_times }

with Lab = FakeLab {}

fn logged_phases() -> List<Text> {
  saved("a.csv").lines().map(row => copy (row.split(',').get(1) else ""))
}

// There's a row at each change, and one every 10 s.
fn expect_whole_records(creep: HostProcess) {
  expect saved("a.txt").contains("complete; unloaded, furnace off")
  expect creep.stdout().contains(saved("a.txt"))
  var phases = logged_phases()
  expect 5 <= phases.count(phase => phase == "holding") <= 6
  phases.dedup()
  expect phases
    == ["phase", "heating", "soaking", "loading", "holding", "unloading", "cooling", "ended"]
}

// Another program has the log locked for as long as `scene` lasts.
fn with_log_locked(scene: fn()) {
  var lock: io.Lock? = main_host().run_function(() => io.lock("out/a.csv", 1s))
  scene()
  main_host().run_function(() => { _ = lock.take() })
}

fn expect_saves_in_step(is_blocked: [Bool], seconds: Int) {
  for _ in 0..seconds {
    ((_, a_was), (_, b_was)) = (rig_and_files(0), rig_and_files(1))
    wait(1s)
    ((_, a), (_, b)) = (rig_and_files(0), rig_and_files(1))
    for file in 0..3 {
      expect (a[file] != a_was[file]) == (b[file] != b_was[file] and not is_blocked[file])
    }
  }
}

// Returns each row's time, to the second, and its stretch.
fn logged_stretches(name: Str) -> List<Text> {
  saved("{name}.csv").lines().map(row => "{row.cut('.').0} {row.cut_last(',').1 else ""}")
}

test "the stretch log and the report are saved as the test goes" with scenarios {
  with_lab(() => {
    creep = start_creep("a.json")
    wait(45s)
    expect saved("a.txt").contains("NOT FINISHED: counting") and logged_phases().has("holding")
    expect creep.wait_for_exit(25s) == 0
    expect_whole_records(creep)
  })
}

test "a change during a silence is logged at the next fresh reading" with scenarios {
  with_lab(() => {
    write_program(0, Fields { log_every: "24h" })
    _ = start_creep("a.json")
    wait(30s)
    rows = logged_phases().size
    Lab.set_faults(0, [:frozen])
    wait(10s)
    expect logged_phases().size == rows
    Lab.set_faults(0, [])
    wait(3s)
    expect logged_phases().size == rows + 1
  })
}

test "a bad disk raises an alarm, and loses nothing if it recovers" with scenarios {
  fault = each(DiskFault.full, :error, :stalled("out"))
  with_lab(() => {
    creep = start_creep("a.json")
    wait(19s)
    set_disk_fault(fault)
    wait(33s)
    expect creep.stdout().contains("a: ALARM")
    set_disk_fault(:ok)
    expect creep.wait_for_exit(20s) == 0 and saved("a.txt").contains(" in 1 gap\n")
    expect_whole_records(creep)
  })
}

test "a disk that stays bad doesn't hold up a shutdown" with scenarios {
  fault = each(DiskFault.full, :stalled("out"))
  with_lab(() => {
    creep = start_creep("a.json")
    wait(30s)
    set_disk_fault(fault)
    creep.signal(:term)
    expect becomes_true(6s, () => is_safely_off(0))
    expect creep.wait_for_exit(35s) == 3 and creep.stdout().contains("Creep test on rig a")
  })
}

test "the load waits until a restart would know about it" with scenarios {
  with_lab(() => {
    creep = start_creep("a.json")
    wait(10s)
    set_disk_fault(:full)
    wait(1m)
    expect Lab.rig(0).commands == ["heat"]
    set_disk_fault(:ok)
    expect creep.wait_for_exit(2m) == 0
  })
}

test "a record that can't be written doesn't cost the other two" with scenarios {
  blocked = each("a.state", "a.csv", "a.txt")
  with_lab(() => {
    creep = start_creep("a.json")
    wait(30s)
    block_record(blocked)
    expect creep.wait_for_exit(1m) == 3 and creep.stdout().contains("ALARM: the records")
    expect blocked == "a.txt" or saved("a.txt").contains("complete; unloaded, furnace off")
    expect blocked == "a.csv" or logged_phases().last_items(3) == ["unloading", "cooling", "ended"]
    if blocked != "a.state" {
      expect run_command("--out out a.json").stdout.contains("has already ended")
    }
  })
}

// Rig b does just what rig a does, so its files show when each of a's is due.
test "whichever records can't be written, the others are on time, and no row is lost"
    with scenarios {
  blocked = each("a.state", "") + each("a.csv", "") + each("a.txt", "")

  // These begin once the load has gone on, since that does wait for the progress.
  (from, seconds) = each((18, 15), (33, 70))
  with_lab(() => {
    // The rigs are a few milliseconds apart, so no time may end just at a poll.
    for rig in 0..2 {
      write_program(rig, Fields { soak: "9500ms", steady_for: "4500ms", hold: "129500ms" })
    }

    creep = start_creep("a.json b.json")
    wait(1s * from + 800ms)
    is_blocked = ["a.state", "a.csv", "a.txt"].map(file => blocked.contains(file))
    if blocked.contains("a.state") { block_record("a.state") }
    if blocked.contains("a.txt") { block_record("a.txt") }
    if blocked.contains("a.csv") {
      with_log_locked(() => expect_saves_in_step(is_blocked, seconds))
    } else {
      expect_saves_in_step(is_blocked, seconds)
    }

    main_host().run_function(() => {
      if blocked.contains("a.state") { io.remove_tree("out/a.state") }
      if blocked.contains("a.txt") { io.remove_tree("out/a.txt") }
    })

    // Each failure is tried again after 30 s, and has an alarm. A save is due within any 10 s.
    wait(31s)
    expect_saves_in_step([false; 3], 10)
    for index, file in ["a.state", "a.csv", "a.txt"] {
      tries = alarms(creep).count(alarm => alarm.contains(file))
      expect if is_blocked[index] {
        (seconds + 19) / 30 <= tries <= (seconds + 29) / 30
      } else {
        tries == 0
      }
    }

    expect creep.wait_for_exit(2m) == 0 and logged_stretches("a") == logged_stretches("b")
  })
}

test "a locked log doesn't let an overheated test complete after a kill" with scenarios {
  with_lab(() => {
    write_program(0, Fields { ..default_times, hold: "20s", trip_c: 700 })
    creep = start_creep("a.json")
    wait_to_see(creep, "counting")
    with_log_locked(() => {
      Lab.set_faults(0, [:ignores_unload])
      let_a_read("900")
      wait_to_see(creep, "the furnace overheated; unloading")
      wait(3s)
      kill()
    })

    expect creep.stdout().contains("ALARM: the records can't be saved")
    expect saved("a.txt").contains("\nOverheated ")
    qualified = saved_row("Qualified")
    Lab.set_faults(0, [])
    let_a_read("650")
    expect start_creep("a.json").wait_for_exit(3m) == 1 and is_safely_off(0)
    expect saved_row("Result") == "the furnace overheated; unloaded, furnace off"
    expect saved_row("Qualified") == qualified
  })
}

test "a locked log neither holds up the load nor loses the zero" with scenarios {
  with_lab(() => {
    log_every = each("5s", "1m")
    write_program(0, Fields { ..default_times, hold: "20s", gauge_length_mm: 50, log_every })
    let_a_stretch("0.2")
    wait_to_see(start_creep("a.json"), "soaking")
    with_log_locked(() => {
      expect becomes_true(10s + 3s, () => Lab.rig(0).commands.has("load"))
      expect becomes_true(5s, () => Lab.rig(0).load == 12000)
      wait(3s)
      kill()
    })

    let_a_stretch("0.4")
    expect start_creep("a.json").wait_for_exit(3m) == 0
    expect saved_row("Zero").starts_with("0.2 mm at ")
  })
}
