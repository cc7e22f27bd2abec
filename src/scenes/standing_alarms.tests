// The standing alarms: those of the soak, then the hold's, and then that each is on time.
import server/scenarios { HostProcess, becomes_true, wait }
import ../alarm_words { above_band, not_counting, soak_overdue }
import ../lab { FakeLab, Fault, Lab }
import ../main {
  alarms, expect_after, let_a_read, let_run, messages, saved, start_creep, wait_to_see, with_lab,
  write_program,
}
import ../program_file { Fields, default_times }

with Lab = FakeLab {}

// Rig a is polled every 2 s, and only has a new sample at the last poll of these 6 s.
fn let_one_sample_through(creep: HostProcess) {
  Lab.set_faults(0, [:frozen])
  let_run(creep, 4500ms)
  Lab.set_faults(0, [])
  let_run(creep, 1500ms)
}

test "a furnace that stays above its band in the soak raises an alarm" with scenarios {
  with_lab(() => {
    write_program(0, Fields { soak: "10m", alarm_after: "1m" })
    creep = start_creep("a.json")
    wait(5m)
    let_a_read("653.001")
    expect_after(1m, creep, "a: ALARM: {above_band}")
    wait(2m - 1100ms)
    expect not creep.stdout().contains("cleared")
    let_a_read("650")
    expect becomes_true(1100ms, () => creep.stdout().contains("a: the alarm has cleared"))
    expect creep.wait_for_exit(12m) == 0 and saved("a.txt").count(above_band) == 1
  })
}

test "a furnace at the top of its band raises no alarm" with scenarios {
  with_lab(() => {
    write_program(0, Fields { soak: "10m", alarm_after: "1m" })
    creep = start_creep("a.json")
    wait(5m)
    let_a_read("653")
    expect creep.wait_for_exit(7m) == 0 and alarms(creep) == []
  })
}

test "a soak that overruns soak_within has an alarm until it's over" with scenarios {
  with_lab(() => {
    write_program(0, Fields { soak: "10m", soak_within: "30m", alarm_after: none })
    let_a_read("640")
    creep = start_creep("a.json")
    wait_to_see(creep, "heating")
    expect_after(30m, creep, "a: ALARM: {soak_overdue}")
    wait(10m - 1100ms)
    let_a_read("650")
    expect_after(10m, creep, "a: the alarm has cleared")
    expect creep.wait_for_exit(1m) == 0 and saved("a.txt").count(soak_overdue) == 1
    expect 20 <= alarms(creep).size <= 21
  })
}

test "by default a soak has eight hours to spare" with scenarios {
  recovers = each(true, false)
  with_lab(() => {
    write_program(0, Fields { soak: "10m", poll_every: "1m", quiet_after: "2m", alarm_after: "5m" })
    let_a_read("640")
    creep = start_creep("a.json")
    wait_to_see(creep, "heating")
    if recovers {
      let_run(creep, 40m)
      let_a_read("650")
      expect creep.wait_for_exit(20m) == 0 and alarms(creep) == []
    } else {
      expect_after(8h + 10m, creep, "a: ALARM: {soak_overdue}")
    }
  })
}

test "a hold whose samples slow down has its alarm each minute, until the clock runs"
    with scenarios {
  with_lab(() => {
    write_program(0, Fields { ..default_times, hold: "100h", poll_every: "2s" })
    creep = start_creep("a.json")
    wait_to_see(creep, "counting")
    for _ in 0..9 { let_one_sample_through(creep) }
    Lab.set_faults(0, [:frozen])
    let_run(creep, 4500ms)
    Lab.set_faults(0, [])
    expect creep.stdout().contains("readings too far apart") and alarms(creep) == []
    let_run(creep, 1500ms)

    for minute in 1..=3 {
      let_one_sample_through(creep)
      expect alarms(creep) == List.filled(minute, "a: ALARM: {not_counting}")
      for _ in 0..9 { let_one_sample_through(creep) }
    }

    let_run(creep, 55s)
    expect not creep.stdout().contains("cleared")
    let_run(creep, 8s)
    expect messages(creep, "a").last_items(2)
      == ["counting qualified time", "the alarm has cleared"]
    expect saved("a.txt").count(not_counting) == 1
  })
}

test "an alarm that good readings put off comes as they lapse, even during a request"
    with scenarios {
  with_lab(() => {
    write_program(0, Fields { ..default_times, hold: "100h", reply_within: "1m" })
    creep = start_creep("a.json")
    wait_to_see(creep, "counting")
    let_a_read("640")
    let_run(creep, 30s)
    let_a_read("650")
    let_run(creep, 40s)
    sample = Lab.rig(0).sample
    while Lab.rig(0).sample == sample { wait(50ms) }

    // The next request is sent in a second, and would be waited for until 6 s from now.
    Lab.set_faults(0, [:hangs])
    let_run(creep, 4800ms)
    expect alarms(creep) == []
    let_run(creep, 400ms)
    expect alarms(creep) == ["a: ALARM: {not_counting}"]
  })
}

test "the alarm doesn't wait for a request to end" with scenarios {
  // The cooling begins after the two seconds that the load takes to come off.
  (fault, due, alarm) = each(
    (Fault.hangs, 3500ms, "unloading is not confirmed"),
    (Fault.jammed, 3500ms, "unloading is not confirmed"),
    (Fault.slow_to_cool, 2s + 3500ms, "the furnace is not confirmed off"),
  )
  with_lab(() => {
    write_program(0, Fields { reply_within: "60s", quiet_after: "2500ms", alarm_after: "3500ms" })
    creep = start_creep("a.json")
    wait(30s)
    Lab.set_faults(0, [fault])
    creep.signal(:term)
    wait(due - 200ms)
    expect not creep.stdout().contains("ALARM")
    wait(400ms)
    expect creep.stdout().contains("a: ALARM: {alarm}") and saved("a.txt").contains(alarm)
    expect creep.stdout().contains("no reply") == (fault is :hangs)
  })
}

test "an alarm is on time and is repeated each minute, however slow the polls" with scenarios {
  with_lab(() => {
    write_program(0, Fields { poll_every: "10m", quiet_after: "20m", alarm_after: "25m" })
    creep = start_creep("a.json")
    wait_to_see(creep, "heating")
    Lab.set_faults(0, [:no_thermocouple])
    wait(24m + 50s)
    expect not creep.stdout().contains("ALARM")
    wait(3m)
    expect creep.stdout().count("ALARM") == 3
  })
}

test "an alarm that falls due during a request isn't blamed on the controller" with scenarios {
  with_lab(() => {
    write_program(0, Fields { alarm_after: "9800ms" })
    Lab.set_faults(0, [:slow])
    creep = start_creep("a.json")
    wait(30s)
    Lab.set_faults(0, [:slow, :too_hot])
    wait(15s)
    Lab.set_faults(0, [])
    expect creep.wait_for_exit(1m) == 0 and saved("a.txt").contains("s  above the band\n")
    expect messages(creep, "a")[6..10] == [
      "clock paused: above the band",
      "ALARM: conditions are bad, and no time is being counted",
      "counting qualified time",
      "the alarm has cleared",
    ]
  })
}
