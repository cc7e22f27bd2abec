// Rupture, strain and overheating, and that each outlasts a restart.
import server/scenarios { HostProcess, becomes_true, power_loss, wait }
import ../alarm_words { has_overheated }
import ../lab { FakeLab, Lab }
import ../main {
  alarms, expect_after, is_safely_off, let_a_read, let_a_stretch, let_run, saved, saved_row,
  start_creep, wait_to_see, with_lab, write_program,
}
import ../program_file { Fields, name_of, with_strains }

with Lab = FakeLab {}

// Starts rig a, and returns as soon as it has measured its load. With a long `steady_for` and
// `log_every`, its progress is then only saved for its results.
fn start_until_loaded() -> HostProcess {
  let_a_stretch("0.2")
  creep = start_creep("a.json")
  expect becomes_true(1m, () => Lab.rig(0).load == 12000)
  wait(100ms)
  creep
}

test "one rig ruptures and one reaches its limit, while the third completes" with scenarios {
  with_lab(() => {
    write_program(0, Fields { gauge_length_mm: 0.1, stop_at_strain_pct: 0.01 })
    creep = start_creep("a.json b.json c.json")
    wait(30s)
    Lab.set_faults(1, [:broken_specimen])
    expect creep.wait_for_exit(40s) == 1 and alarms(creep) == []
    for rig, result in ["the strain limit was reached", "the specimen ruptured", "complete"] {
      expect is_safely_off(rig)
      expect saved("{name_of(rig)}.txt").contains("  {result}; unloaded, furnace off\n")
    }
  })
}

test "a specimen that breaks in an outage has ruptured, however soon the outage began"
    with scenarios {
  with_lab(() => {
    write_program(0, Fields { confirm_for: "10s", steady_for: "1h", log_every: "24h" })
    _ = start_until_loaded()
    power_loss()
    Lab.set_faults(0, [:broken_specimen])
    wait(5h)
    creep = start_creep("a.json")
    expect creep.wait_for_exit(20s) == 1 and is_safely_off(0) and alarms(creep) == []
    report = saved("a.txt")
    expect report.contains("the specimen ruptured; unloaded, furnace off")
    expect report.contains("broke between ") and not report.contains("Strain")
    again = start_creep("a.json")
    expect again.wait_for_exit(1s) == 1 and again.stdout().contains(report)
  })
}

test "the zero and each time to a strain are saved at once, and outlast restarts" with scenarios {
  with_lab(() => {
    write_program(0, Fields { ..with_strains, steady_for: "1h", log_every: "24h" })
    _ = start_until_loaded()
    power_loss()
    zero = saved_row("Zero")
    expect zero.starts_with("0.2 mm at ")

    let_a_stretch("0.25")
    second = start_creep("a.json")
    let_run(second, 5s)
    rows = saved("a.csv")
    let_run(second, 27s)
    power_loss()
    expect saved("a.csv") == rows

    // The stretch is gone again, so only the progress can show that 0.1% was reached.
    let_a_stretch("0.2")
    third = start_creep("a.json")
    let_run(third, 5s)
    expect saved("a.txt").contains("Time to 0.1%        0s, in a gap\n")
    let_a_stretch("0.7")
    expect third.wait_for_exit(40s) == 1 and is_safely_off(0)
    expect saved("a.txt").contains("the strain limit was reached; unloaded, furnace off")
    expect saved_row("Zero") == zero

    report = saved("a.txt")
    again = start_creep("a.json")
    expect again.wait_for_exit(1s) == 1 and again.stdout().contains(report)
    expect saved("a.txt") == report and report.contains("Latest strain       1.0000%")
  })
}

test "a furnace that overheats is switched off for good, while another rig completes"
    with scenarios {
  with_lab(() => {
    write_program(0, Fields { soak: "10m", trip_c: 700, alarm_after: none })
    creep = start_creep("a.json b.json")
    wait_to_see(creep, "a: soaking")
    wait(20s)
    let_a_read("720")
    expect_after(11s, creep, "a: the furnace overheated")
    let_a_read("730")
    expect creep.wait_for_exit(1m) == 1 and alarms(creep) == ["a: ALARM: {has_overheated}"]
    expect saved("a.txt").count(has_overheated) == 1
    expect is_safely_off(0) and Lab.rig(0).commands == ["heat", "cool"]
    expect saved("b.txt").contains("  complete; unloaded, furnace off\n")
    report = saved("a.txt")
    expect report.contains("  the furnace overheated; unloaded, furnace off\n")
    expect report.contains(", reaching 720 C\n") and creep.stdout().contains(report)

    let_a_read("20")
    (fake, log) = (Lab.rig(0), saved("a.csv"))
    again = start_creep("a.json b.json")
    expect again.wait_for_exit(1s) == 1 and again.stdout().contains(report)
    expect (Lab.rig(0), saved("a.csv"), saved("a.txt")) == (fake, log, report)
    expect alarms(again) == []
  })
}

test "overheating is saved at once, even in a shutdown, and outlasts a power cut" with scenarios {
  (is_stopped, result) = each((false, "the furnace overheated"), (true, "stopped by a signal"))
  with_lab(() => {
    write_program(0, Fields { trip_c: 700, steady_for: "1h", log_every: "24h" })
    creep = start_until_loaded()
    Lab.set_faults(0, [:jammed])
    if is_stopped { creep.signal(:term) }
    let_run(creep, 2s)
    let_a_read("900")
    let_run(creep, 12s)
    power_loss()
    row = saved_row("Overheated")
    expect row.ends_with(", reaching 900 C")

    // Only the progress can show it now.
    let_a_read("650")
    Lab.set_faults(0, [])
    expect start_creep("a.json").wait_for_exit(10s) == 1 and is_safely_off(0)
    expect saved("a.txt").contains("  {result}; unloaded, furnace off\n")
    expect saved_row("Overheated") == row
  })
}
