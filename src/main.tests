// Runs the real main on a simulated machine. The tests in scenes/ have a file for each subject, and
// share the helpers here.
import file_details
import io
import time
import unix
import server/scenarios {
  DiskFault, HostProcess, becomes_true, kill, main_host, move_clock, power_loss, read_file,
  read_file_bytes, remove_file, run_command, set_disk_fault, start_command, wait, write_file,
}
import ./alarm_words {
  above_band, has_overheated, heated_again, left_as_it_is, not_counting, not_unloaded, soak_overdue,
}
import ./bench { row_of }
import ./lab { FakeLab, FakeRig, Fault, Lab }
import ./program_file { Fields, address_of, default_times, name_of, program_text, with_strains }

with Lab = FakeLab {}

// ## Starting a scene, and the program in it

pub fn with_lab(scene: fn()) {
  scenarios.run(main, autostart: false, beside: lab.serve, () => {
    for rig in 0..3 { write_program(rig) }
    scene()
  })
}

pub fn write_program(rig: Int, fields: Fields = Fields {}) {
  write_file("{name_of(rig)}.json", program_text(rig, fields))
}

pub fn start_creep(programs: Str) -> HostProcess { start_command("--out out {programs}") }

// ## Waiting

pub fn wait_to_see(creep: HostProcess, text: Str) {
  expect becomes_true(2m, () => creep.stdout().contains(text))
}

// A long `wait` would jump the clock, which a rig takes for a silence.
pub fn let_run(creep: HostProcess, time: Duration) { expect creep.wait_for_exit(time) is none }

// Expects that `text` is first printed after `time`, to within a poll.
pub fn expect_after(time: Duration, creep: HostProcess, text: Str) {
  let_run(creep, time - 1100ms)
  expect not creep.stdout().contains(text)
  wait(2200ms)
  expect creep.stdout().contains(text)
}

// ## Meddling with a rig or its files

pub fn let_a_read(temperature: Str) {
  Lab.put(0, FakeRig { ..Lab.rig(0), thermocouple_reads: temperature })
}

pub fn let_a_stretch(stretch: Str) {
  Lab.put(0, FakeRig { ..Lab.rig(0), extensometer_reads: stretch })
}

// Puts a folder in a record's place, so that only that record can't be written.
pub fn block_record(name: Str) {
  remove_file("out/{name}")
  write_file("out/{name}/in_the_way", "")
}

// ## Killing a run

// Leaves rig a hot and unloaded, with nobody supervising it.
pub fn kill_during_the_soak() {
  wait_to_see(start_creep("a.json"), "soaking")
  kill()
  expect Lab.rig(0).setpoint == 650
}

// Leaves rigs a and b hot and loaded, with nobody supervising them.
pub fn kill_during_the_holds() {
  _ = start_creep("a.json b.json")
  wait(30s)
  kill()
  expect Lab.rig(0).load == 12000 and Lab.rig(1).load == 12000
}

// Each stage of a test that can be saved, and how to kill a run there.
pub table Stage    | faults: List<Fault> | signal_after: Str | kill_after: Str {
  checking         | [:hangs]            | ""                | "checking"
  checking_to_stop | [:hangs]            | "checking"        | "signal; checking"
  left_alone       | [:hangs]            | ""                | "no command was sent"
  heating          | []                  | ""                | "soaking"
  loading          | [:ignores_load]     | ""                | "applying the load"
  holding          | []                  | ""                | "counting"
  unloading        | [:jammed]           | "counting"        | "signal; unloading"
  cooling          | [:ignores_cool]     | "counting"        | "switching the furnace off"
  ended_early      | []                  | "counting"        | "unloaded, furnace off"
  completed        | []                  | ""                | "unloaded, furnace off"
}

pub fn kill_b_at(stage: Stage) {
  Lab.set_faults(1, stage.faults)
  first = start_creep("b.json")
  if stage.signal_after != "" {
    wait_to_see(first, stage.signal_after)
    first.signal(:term)
  }

  wait_to_see(first, stage.kill_after)
  wait(100ms)
  kill()
  expect saved("b.txt").contains(stage.kill_after)
}

// ## What was printed

// Returns what was printed about a rig as it ran, without the times.
pub fn messages(creep: HostProcess, name: Str) -> List<Text> {
  creep.stdout().lines().filter_map(line => copy (try line.cut_text("Z {name}: ").1))
}

pub fn alarms(creep: HostProcess) -> List<Text> {
  creep.stdout()
    .lines()
    .filter(line => line.contains("ALARM"))
    .map(line => copy line.cut(' ').1 else "")
}

// ## What was saved, and how the rigs were left

pub fn saved(name: Str) -> Text { read_file("out/{name}") else panic("it hasn't been saved") }

// Returns what rig a's saved report has after `label`.
pub fn saved_row(label: Str) -> Text { row_of(saved("a.txt"), label) }

// Returns the time and the words of each alarm in rig a's saved report.
pub fn listed_alarms() -> List<(Moment, Text)> {
  list = copy (saved("a.txt").cut_text("\nAlarms\n").1 else "")
  list.lines().map(line => {
    (at, words) = line.cut_text("  ")
    (time.parse(at) else panic("it begins with a time"), copy (words else ""))
  })
}

// A fake takes a new sample at each request, so this shows even a `read`.
pub fn rig_and_files(rig: Int) -> (FakeRig, List<List<u8>?>) {
  files = ["state", "csv", "txt"].map(kind => read_file_bytes("out/{name_of(rig)}.{kind}"))
  (Lab.rig(rig), files)
}

pub fn is_safely_off(rig: Int) -> Bool {
  fake = Lab.rig(rig)
  fake.setpoint is none and fake.demand == 0 and fake.load == 0
}

// ## Whole tests

test "three rigs run their tests at the same time" with scenarios {
  with_lab(() => {
    creep = start_creep("a.json b.json c.json")
    expect creep.wait_for_exit(70s) == 0 and creep.stderr() == ""
    for rig in 0..3 {
      expect is_safely_off(rig)
      expect messages(creep, name_of(rig)) == [
        "checking that the rig is unloaded",
        "heating",
        "soaking",
        "applying the load",
        "clock paused: applying the load, load out of tolerance",
        "counting qualified time",
        "complete; unloading",
        "complete; unloaded, switching the furnace off",
        "complete; unloaded, furnace off",
      ]
    }
  })
}

test "a signal unloads and then cools every rig, however often it's sent" with scenarios {
  signal = each(unix.SignalKind.int, :term, :hup, :quit)
  with_lab(() => {
    creep = start_creep("a.json b.json")
    wait(30s)
    for _ in 0..3 {
      creep.signal(signal)
      wait(500ms)
    }

    expect creep.wait_for_exit(10s) == 1 and is_safely_off(0) and is_safely_off(1)
    expect creep.stdout().contains("a: stopped by a signal; unloaded, furnace off")
  })
}

test "a rig that won't unload stays hot, and the others shut down" with scenarios {
  fault = each(Fault.jammed, :hangs, :no_load_cell)
  with_lab(() => {
    creep = start_creep("a.json b.json")
    wait(30s)
    Lab.set_faults(0, [fault])
    creep.signal(:term)
    expect becomes_true(10s, () => is_safely_off(1))
    expect creep.wait_for_exit(90s) is none and Lab.rig(0).setpoint == 650
    expect messages(creep, "a").count(line => line.starts_with("ALARM: unloading")) == 2

    Lab.set_faults(0, [])
    expect creep.wait_for_exit(10s) == 1 and is_safely_off(0)
  })
}

test "a furnace that's switched off in the soak stays off, and one that's changed is put back"
    with scenarios {
  (setpoint, code, result, commands) = each<(Int?, Int, Str, List<Text>)>(
    (none, 1, "the furnace was switched off at the rig", ["heat", "cool"]),
    (600, 0, "complete", ["heat", "heat", "load", "unload", "unload", "cool"]),
  )
  with_lab(() => {
    write_program(0, Fields { soak: "10m", alarm_after: "1m" })
    creep = start_creep("a.json b.json")
    wait_to_see(creep, "a: soaking")
    wait(5m)
    var fake = Lab.rig(0)
    fake.heat_by_hand(setpoint)
    Lab.put(0, fake)
    expect creep.wait_for_exit(15m) == code and Lab.rig(0).commands == commands
    expect alarms(creep) == []
    expect saved("a.txt").contains("  {result}; unloaded, furnace off\n")
    expect saved("b.txt").contains("  complete; unloaded, furnace off\n")
  })
}

test "a furnace that stays above its band in the soak raises an alarm" with scenarios {
  with_lab(() => {
    write_program(0, Fields { soak: "10m", alarm_after: "1m" })
    creep = start_creep("a.json")
    wait(5m)
    let_a_read("653.001")
    expect_after(1m, creep, "a: ALARM: {above_band}")
    wait(2m - 1100ms)
    expect not creep.stdout().contains("cleared")
    let_a_read("650")
    expect becomes_true(1100ms, () => creep.stdout().contains("a: the alarm has cleared"))
    expect creep.wait_for_exit(12m) == 0 and saved("a.txt").count(above_band) == 1
  })
}

test "a furnace at the top of its band raises no alarm" with scenarios {
  with_lab(() => {
    write_program(0, Fields { soak: "10m", alarm_after: "1m" })
    creep = start_creep("a.json")
    wait(5m)
    let_a_read("653")
    expect creep.wait_for_exit(7m) == 0 and alarms(creep) == []
  })
}

test "a soak that overruns soak_within has an alarm until it's over" with scenarios {
  with_lab(() => {
    write_program(0, Fields { soak: "10m", soak_within: "30m", alarm_after: none })
    let_a_read("640")
    creep = start_creep("a.json")
    wait_to_see(creep, "heating")
    expect_after(30m, creep, "a: ALARM: {soak_overdue}")
    wait(10m - 1100ms)
    let_a_read("650")
    expect_after(10m, creep, "a: the alarm has cleared")
    expect creep.wait_for_exit(1m) == 0 and saved("a.txt").count(soak_overdue) == 1
    expect 20 <= alarms(creep).size <= 21
  })
}

test "by default a soak has eight hours to spare" with scenarios {
  recovers = each(true, false)
  with_lab(() => {
    write_program(0, Fields { soak: "10m", poll_every: "1m", quiet_after: "2m", alarm_after: "5m" })
    let_a_read("640")
    creep = start_creep("a.json")
    wait_to_see(creep, "heating")
    if recovers {
      let_run(creep, 40m)
      let_a_read("650")
      expect creep.wait_for_exit(20m) == 0 and alarms(creep) == []
    } else {
      expect_after(8h + 10m, creep, "a: ALARM: {soak_overdue}")
    }
  })
}

test "a stop clears an alarm from the soak, and two quick signals don't give up" with scenarios {
  (temperature, alarm) = each(("950", above_band), ("640", soak_overdue))
  with_lab(() => {
    write_program(0, Fields { soak_within: "30s" })
    let_a_read(temperature)
    creep = start_creep("a.json")
    wait_to_see(creep, "ALARM: {alarm}")
    for _ in 0..2 {
      creep.signal(:int)
      wait(200ms)
    }

    expect creep.stdout().contains("a: the alarm has cleared")
    expect creep.wait_for_exit(5s) == 1 and is_safely_off(0) and saved("a.txt").contains(alarm)
  })
}

test "a signal doesn't wait for a lost request" with scenarios {
  with_lab(() => {
    write_program(0, Fields { reply_within: "60s", quiet_after: "60s", alarm_after: none })
    creep = start_creep("a.json")
    wait(30s)
    Lab.lose_next(0, "read")
    wait(2s)
    creep.signal(:term)
    wait(500ms)
    expect Lab.rig(0).demand == 0 and saved("a.txt").contains("stopped by a signal; unloading")
    expect creep.wait_for_exit(5s) == 1 and is_safely_off(0)
    expect not creep.stdout().contains("no reply")
  })
}

test "the alarm doesn't wait for a request to end" with scenarios {
  // The cooling begins after the two seconds that the load takes to come off.
  (fault, due, alarm) = each(
    (Fault.hangs, 3500ms, "unloading is not confirmed"),
    (Fault.jammed, 3500ms, "unloading is not confirmed"),
    (Fault.slow_to_cool, 2s + 3500ms, "the furnace is not confirmed off"),
  )
  with_lab(() => {
    write_program(0, Fields { reply_within: "60s", quiet_after: "2500ms", alarm_after: "3500ms" })
    creep = start_creep("a.json")
    wait(30s)
    Lab.set_faults(0, [fault])
    creep.signal(:term)
    wait(due - 200ms)
    expect not creep.stdout().contains("ALARM")
    wait(400ms)
    expect creep.stdout().contains("a: ALARM: {alarm}") and saved("a.txt").contains(alarm)
    expect creep.stdout().contains("no reply") == (fault is :hangs)
  })
}

test "an alarm is on time and is repeated each minute, however slow the polls" with scenarios {
  with_lab(() => {
    write_program(0, Fields { poll_every: "10m", quiet_after: "20m", alarm_after: "25m" })
    creep = start_creep("a.json")
    wait_to_see(creep, "heating")
    Lab.set_faults(0, [:no_thermocouple])
    wait(24m + 50s)
    expect not creep.stdout().contains("ALARM")
    wait(3m)
    expect creep.stdout().count("ALARM") == 3
  })
}

test "a signal from before the alarm doesn't give up, even during a long request" with scenarios {
  with_lab(() => {
    write_program(0, Fields { reply_within: "60s", quiet_after: "20s" })
    creep = start_creep("a.json")
    wait(30s)
    Lab.set_faults(0, [:hangs])
    creep.signal(:int)
    wait(19s)
    creep.signal(:int)
    expect creep.wait_for_exit(2m) is none and creep.stdout().contains("ALARM")
  })
}

test "an alarm that falls due during a request isn't blamed on the controller" with scenarios {
  with_lab(() => {
    write_program(0, Fields { alarm_after: "9800ms" })
    Lab.set_faults(0, [:slow])
    creep = start_creep("a.json")
    wait(30s)
    Lab.set_faults(0, [:slow, :too_hot])
    wait(15s)
    Lab.set_faults(0, [])
    expect creep.wait_for_exit(1m) == 0 and saved("a.txt").contains("s  above the band\n")
    expect messages(creep, "a")[6..10] == [
      "clock paused: above the band",
      "ALARM: conditions are bad, and no time is being counted",
      "counting qualified time",
      "the alarm has cleared",
    ]
  })
}

test "an alarm from the hold doesn't let two quick signals give up on the unloading"
    with scenarios {
  with_lab(() => {
    creep = start_creep("a.json")
    wait(30s)
    Lab.set_faults(0, [:too_hot])
    wait_to_see(creep, "ALARM")
    for _ in 0..2 {
      creep.signal(:int)
      wait(200ms)
    }

    expect creep.wait_for_exit(5s) == 1 and is_safely_off(0)
  })
}

test "only a signal after the alarm gives up on a rig, and leaves it hot" with scenarios {
  fault = each(Fault.jammed, :hangs, :ignores_cool)
  with_lab(() => {
    creep = start_creep("a.json")
    wait(30s)
    Lab.set_faults(0, [fault])
    for _ in 0..2 {
      creep.signal(:int)
      wait(5s)
    }

    wait_to_see(creep, "ALARM")
    creep.signal(:hup)
    expect creep.wait_for_exit(10s) is none
    creep.signal(:int)
    expect creep.wait_for_exit(5s) == 4 and Lab.rig(0).setpoint == 650
  })
}

test "a change of date adds no qualified time, and a leap ahead is a gap" with scenarios {
  leap = each(-24h, 6s, 24h)
  with_lab(() => {
    creep = start_creep("a.json")
    wait(30s)
    move_clock(leap)
    expect creep.wait_for_exit(20s) is none and Lab.rig(0).load == 12000
    expect creep.wait_for_exit(20s) == 0
    expect creep.stdout().contains("clock paused: readings too far apart") == (leap > 0s)
  })
}

// The lines then go to standard error, in a way that only test/real_output.py can see.
test "the test goes on if its output is closed" with scenarios {
  with_lab(() => {
    creep = start_creep("a.json")
    wait_to_see(creep, "counting")
    creep.close_output()
    expect creep.wait_for_exit(1m) == 0 and is_safely_off(0)
  })
}

fn logged_phases() -> List<Text> {
  saved("a.csv").lines().map(row => copy (row.split(',').get(1) else ""))
}

// There's a row at each change, and one every 10 s.
fn expect_whole_records(creep: HostProcess) {
  expect saved("a.txt").contains("complete; unloaded, furnace off")
  expect creep.stdout().contains(saved("a.txt"))
  var phases = logged_phases()
  expect 5 <= phases.count(phase => phase == "holding") <= 6
  phases.dedup()
  expect phases
    == ["phase", "heating", "soaking", "loading", "holding", "unloading", "cooling", "ended"]
}

test "the stretch log and the report are saved as the test goes" with scenarios {
  with_lab(() => {
    creep = start_creep("a.json")
    wait(45s)
    expect saved("a.txt").contains("NOT FINISHED: counting") and logged_phases().has("holding")
    expect creep.wait_for_exit(25s) == 0
    expect_whole_records(creep)
  })
}

test "a change during a silence is logged at the next fresh reading" with scenarios {
  with_lab(() => {
    write_program(0, Fields { log_every: "24h" })
    _ = start_creep("a.json")
    wait(30s)
    rows = logged_phases().size
    Lab.set_faults(0, [:frozen])
    wait(10s)
    expect logged_phases().size == rows
    Lab.set_faults(0, [])
    wait(3s)
    expect logged_phases().size == rows + 1
  })
}

test "a bad disk raises an alarm, and loses nothing if it recovers" with scenarios {
  fault = each(DiskFault.full, :error, :stalled("out"))
  with_lab(() => {
    creep = start_creep("a.json")
    wait(19s)
    set_disk_fault(fault)
    wait(33s)
    expect creep.stdout().contains("a: ALARM")
    set_disk_fault(:ok)
    expect creep.wait_for_exit(20s) == 0 and saved("a.txt").contains(" in 1 gap\n")
    expect_whole_records(creep)
  })
}

test "a disk that stays bad doesn't hold up a shutdown" with scenarios {
  fault = each(DiskFault.full, :stalled("out"))
  with_lab(() => {
    creep = start_creep("a.json")
    wait(30s)
    set_disk_fault(fault)
    creep.signal(:term)
    expect becomes_true(6s, () => is_safely_off(0))
    expect creep.wait_for_exit(35s) == 3 and creep.stdout().contains("Creep test on rig a")
  })
}

test "a record that can't be written doesn't cost the other two" with scenarios {
  blocked = each("a.state", "a.csv", "a.txt")
  with_lab(() => {
    creep = start_creep("a.json")
    wait(30s)
    block_record(blocked)
    expect creep.wait_for_exit(1m) == 3 and creep.stdout().contains("ALARM: the records")
    expect blocked == "a.txt" or saved("a.txt").contains("complete; unloaded, furnace off")
    expect blocked == "a.csv" or logged_phases().last_items(3) == ["unloading", "cooling", "ended"]
    if blocked != "a.state" {
      expect run_command("--out out a.json").stdout.contains("has already ended")
    }
  })
}

test "a test resumes after a power cut, with the outage as a gap" with scenarios {
  with_lab(() => {
    _ = start_creep("a.json")
    wait(45s)
    power_loss()
    wait(2m)
    expect Lab.rig(0).setpoint == 650 and Lab.rig(0).load == 12000
    move_clock(each(0s, -24h))

    // It had saved 15 s at most, so it needs another 15 s after the 5 s of steady readings.
    creep = start_creep("a.json")
    expect creep.wait_for_exit(20s) is none and Lab.rig(0).load == 12000
    expect creep.wait_for_exit(15s) == 0 and is_safely_off(0)
    expect saved("a.txt").contains(" in 2 gaps\n") and saved("a.txt").contains("supervisor down")
    expect Lab.rig(0).commands.count(command => command == "load") == 1
    expect not creep.stdout().contains("ALARM")
  })
}

test "a date that's put right after a power cut doesn't add years to the report" with scenarios {
  with_lab(() => {
    _ = start_creep("a.json")
    wait(45s)
    power_loss()
    wait(2m)
    ten_years = 24h * 3653
    move_clock(-ten_years)
    creep = start_creep("a.json")
    wait(3s)
    move_clock(ten_years)
    expect creep.wait_for_exit(1m) == 0
    expect saved("a.txt").contains("confirmed at 2027-")
  })
}

test "a shutdown that was killed is finished by the next run" with scenarios {
  with_lab(() => {
    creep = start_creep("a.json")
    wait(30s)
    Lab.set_faults(0, [:jammed])
    creep.signal(:term)
    wait(30s)
    kill()
    Lab.set_faults(0, [])
    expect start_creep("a.json").wait_for_exit(10s) == 1 and is_safely_off(0)
  })
}

test "a stop soon after a restart switches off the furnace that was left on" with scenarios {
  delay = each(200ms, 900ms, 1500ms)
  with_lab(() => {
    kill_during_the_soak()
    creep = start_creep("a.json")
    wait(delay)
    creep.signal(:term)
    expect creep.wait_for_exit(5s) == 1 and is_safely_off(0)
    expect Lab.rig(0).commands == ["heat", "cool"]
  })
}

test "a rig that's stopped before it can be checked needs attention" with scenarios {
  fault = each(Fault.hangs, :frozen, :no_load_cell)
  with_lab(() => {
    kill_during_the_soak()
    Lab.set_faults(0, [fault])
    creep = start_creep("a.json")
    wait(3s)
    creep.signal(:term)
    expect creep.wait_for_exit(9s) == 4 and Lab.rig(0).commands == ["heat"]
    expect creep.stdout().contains("a: ALARM: the rig may be hot or under load")
    expect saved("a.txt").contains("the rig may be hot or under load")

    Lab.set_faults(0, [])
    expect start_creep("a.json").wait_for_exit(70s) == 0 and is_safely_off(0)
  })
}

test "a test that was killed before its rig had been checked starts again" with scenarios {
  with_lab(() => {
    Lab.set_faults(0, [:hangs])
    creep = start_creep("a.json")
    wait(1s)
    creep.signal(:term)
    wait(1s)
    kill()
    Lab.set_faults(0, [])
    expect start_creep("a.json").wait_for_exit(70s) == 0
  })
}

test "a restart keeps a specimen hot that was loaded by hand during the soak" with scenarios {
  with_lab(() => {
    wait_to_see(start_creep("a.json"), "soaking")
    Lab.put(0, FakeRig { ..Lab.rig(0), demand: 500, faults: [:jammed] })
    wait(5s)
    power_loss()
    Lab.put(0, FakeRig { ..Lab.rig(0), setpoint: none })
    creep = start_creep("a.json")
    wait(5s)
    expect Lab.rig(0).setpoint == 650
    Lab.set_faults(0, [])
    expect creep.wait_for_exit(5s) == 1 and is_safely_off(0)
  })
}

test "an unloading that wasn't saved isn't blamed on the rig, or undone" with scenarios {
  with_lab(() => {
    creep = start_creep("a.json")
    wait(30s)
    set_disk_fault(:full)
    creep.signal(:term)
    expect creep.wait_for_exit(10s) == 3
    set_disk_fault(:ok)
    expect start_creep("a.json").wait_for_exit(10s) == 1 and is_safely_off(0)
    expect saved("a.txt").contains("the load had changed when the test was resumed")
    expect Lab.rig(0).commands.count(command => command is "heat" | "load") == 2
  })
}

test "a test that has ended isn't run again" with scenarios {
  with_lab(() => {
    expect start_creep("a.json").wait_for_exit(70s) == 0
    (report, log, commands) = (saved("a.txt"), saved("a.csv"), Lab.rig(0).commands)
    expect start_creep("a.json").wait_for_exit(1s) == 0
    expect (saved("a.txt"), saved("a.csv"), Lab.rig(0).commands) == (report, log, commands)
  })
}

test "a loaded rig isn't touched without its own program and progress" with scenarios {
  with_lab(() => {
    _ = start_creep("a.json")
    wait(30s)
    kill()
    expect run_command("--out elsewhere a.json").exit_code == 4
    write_file("b.json", program_text(0, Fields { target_c: 649 }))
    expect run_command("--out out b.json").stderr.contains("different program")
    write_file("b.json", program_text(0, Fields { controller: address_of(1) }))
    expect run_command("--out out b.json").stderr.contains("different program")
    write_file("out/a.state", "junk")
    outcome = run_command("--out out a.json")
    expect outcome.exit_code == 4 and outcome.stdout.contains("damaged")
    expect Lab.rig(0).commands == ["heat", "load"]
  })
}

test "a rig with damaged progress is left as it is, and the other resumes" with scenarios {
  with_lab(() => {
    kill_during_the_holds()
    write_file("out/b.state", "")
    (was, alarm) = (rig_and_files(1), "b: ALARM: its progress is damaged; {left_as_it_is}")
    creep = start_creep("a.json b.json")
    expect creep.wait_for_exit(1s) is none and alarms(creep) == [alarm]
    expect creep.wait_for_exit(1m) == 4 and alarms(creep) == [alarm]
    expect is_safely_off(0) and saved("a.txt").contains("complete; unloaded, furnace off")

    alone = start_creep("b.json")
    expect alone.wait_for_exit(1s) == 4 and alarms(alone) == [alarm]
    expect rig_and_files(1) == was
  })
}

type Damage = emptied | cut_short | added_to | junk | folder | forbidden | broken_link

fn damage_progress(name: Str, damage: Damage) {
  path = "out/{name}.state"
  contents = read_file_bytes(path) else panic("it has been saved")
  match damage {
    :emptied => write_file(path, "")
    :cut_short => write_file(path, contents[..contents.size - 1])
    :added_to => write_file(path, concat([contents, "\n"]))
    :junk => write_file(path, "junk")
    :folder => block_record("{name}.state")
    :forbidden => main_host().run_function(() => file_details.chmod("out/{name}.state", 0))
    :broken_link => main_host().run_function(() => {
      io.remove("out/{name}.state")
      file_details.make_symlink("gone", "out/{name}.state")
    })
  }
}

test "whichever rig's progress can't be used, and why, only that rig is left" with scenarios {
  (damage, bad) = (each(Damage.all), each(0, 1))
  with_lab(() => {
    kill_during_the_holds()
    damage_progress(name_of(bad), damage)
    was = rig_and_files(bad)
    creep = start_creep("a.json b.json")
    expect creep.wait_for_exit(1m) == 4 and rig_and_files(bad) == was
    expect alarms(creep) is [alarm]
      and alarm.starts_with("{name_of(bad)}: ALARM: its progress ")
      and alarm.ends_with(left_as_it_is)
    expect is_safely_off(1 - bad) and saved("{name_of(1 - bad)}.txt").contains("complete;")
  })
}

test "damage that still reads as progress doesn't pass for a different program" with scenarios {
  with_lab(() => {
    kill_during_the_holds()
    contents = read_file_bytes("out/b.state") else panic("it has been saved")
    write_file("out/b.state", contents.replace(":7001", ":7003"))
    creep = start_creep("a.json b.json")
    expect creep.wait_for_exit(1m) == 4 and is_safely_off(0)
    expect alarms(creep) == ["b: ALARM: its progress is damaged; {left_as_it_is}"]
  })
}

test "a program that differs from its test is refused, whatever else is damaged" with scenarios {
  programs = each("a.json b.json", "b.json a.json")
  with_lab(() => {
    kill_during_the_holds()
    damage_progress("a", :junk)
    write_program(1, Fields { target_c: 649 })
    was = [rig_and_files(0), rig_and_files(1)]
    outcome = run_command("--out out {programs}")
    expect outcome.exit_code == 2 and outcome.stdout == ""
    expect outcome.stderr.contains("different program")
    expect [rig_and_files(0), rig_and_files(1)] == was
  })
}

test "a rig that's left out of a rerun has an alarm until its test has ended" with scenarios {
  with_lab(() => {
    kill_during_the_holds()
    was = rig_and_files(1)
    without_b = start_creep("a.json")
    expect without_b.wait_for_exit(1m) == 4 and rig_and_files(1) == was
    expect alarms(without_b) == ["b: ALARM: its program wasn't given; {left_as_it_is}"]
    expect is_safely_off(0) and saved("a.txt").contains("complete; unloaded, furnace off")

    both = start_creep("a.json b.json")
    expect both.wait_for_exit(1m) == 0 and alarms(both) == [] and is_safely_off(1)
    expect messages(both, "a").has("its test in this folder has already ended")
    expect messages(both, "b").has("resuming its test")

    again = start_creep("a.json")
    expect again.wait_for_exit(1s) == 0 and alarms(again) == []
  })
}

test "a left-out rig only passes for safe if its progress shows that it ended" with scenarios {
  (stage, is_damaged) = (each(Stage.all), each(false, true))
  with_lab(() => {
    kill_b_at(stage)
    if is_damaged { damage_progress("b", :cut_short) }
    was = rig_and_files(1)
    creep = start_creep("a.json")
    is_safe = stage is :ended_early | :completed and not is_damaged
    expect creep.wait_for_exit(70s) == (if is_safe { 0 } else { 4 }) and rig_and_files(1) == was
    expect alarms(creep).map(alarm => alarm.first_bytes(2)) == if is_safe { [] } else { ["b:"] }
    expect saved("a.txt").contains("complete; unloaded, furnace off")
  })
}

test "each left-out rig has its own alarm, until its progress is taken away" with scenarios {
  damage = each(Damage.all)
  with_lab(() => {
    kill_during_the_holds()
    damage_progress("b", damage)
    for other in ["notes.txt", ".state", "._a.state", "a.state.old"] {
      write_file("out/{other}", "")
    }

    creep = start_creep("c.json")
    expect creep.wait_for_exit(70s) == 4 and is_safely_off(2)
    expect alarms(creep).map(alarm => alarm.first_bytes(2)) == ["a:", "b:"]

    main_host().run_function(() => {
      for name in ["a", "b"] { io.rename("out/{name}.state", "./{name}.state") }
    })

    expect start_creep("c.json").wait_for_exit(1s) == 0
  })
}

test "a name in another case is another rig, unless the disk ignores case" with scenarios {
  ignores_case = each(false, true)
  with_lab(() => {
    main_host().edit_disk(disk => { disk.ignores_case = ignores_case })
    wait_to_see(start_creep("a.json"), "soaking")
    kill()
    write_program(0, Fields { name: "A" })
    expect start_creep("a.json").wait_for_exit(70s) == if ignores_case { 0 } else { 4 }
  })
}

test "however a program is changed after a kill, no rig is forgotten" with scenarios {
  (stage, rig) = (each(Stage.all), each(1, 2))
  with_lab(() => {
    kill_b_at(stage)
    Lab.set_faults(1, [])
    write_program(1, Fields { target_c: 649, controller: address_of(rig) })
    creep = start_creep("b.json")

    // A test that has sent no command may have had the wrong address.
    is_untouched = stage is :checking | :checking_to_stop | :left_alone
    if is_untouched or (stage is :heating and rig == 1) {
      expect creep.wait_for_exit(70s) == 0 and is_safely_off(1) and is_safely_off(2)
    } else {
      expect creep.wait_for_exit(70s) == 2 and creep.stderr().contains("different program")
      expect Lab.rig(2).commands == []
    }
  })
}

// Starts rig a's program with the controller of another fake.
fn start_a_at(rig: Int, fields: Fields = Fields {}) -> HostProcess {
  write_file("moved.json", program_text(0, Fields { ..fields, controller: address_of(rig) }))
  start_creep("moved.json")
}

fn kill_three_silent_runs() {
  Lab.set_faults(0, [:hangs])
  for _ in 0..3 {
    let_run(start_creep("a.json"), 20s)
    kill()
  }
}

test "a furnace that was left on keeps its address through killed reruns" with scenarios {
  with_lab(() => {
    write_program(0, default_times)
    kill_during_the_soak()
    kill_three_silent_runs()
    Lab.set_faults(0, [])
    was = [rig_and_files(0), rig_and_files(1)]
    expect start_a_at(1, default_times).wait_for_exit(3m) == 2
    expect [rig_and_files(0), rig_and_files(1)] == was
    expect start_creep("a.json").wait_for_exit(3m) == 0 and is_safely_off(0)
  })
}

test "a rig that was never heated, or has since had its alarm, may change its address"
    with scenarios {
  was_heated = each(false, true)
  with_lab(() => {
    write_program(0, default_times)
    if was_heated { kill_during_the_soak() }
    kill_three_silent_runs()
    if was_heated {
      silent = start_creep("a.json")
      expect silent.wait_for_exit(2m) == 4 and alarms(silent) == ["a: ALARM: {left_as_it_is}"]
    }

    expect start_a_at(1, default_times).wait_for_exit(3m) == 0 and is_safely_off(1)
  })
}

test "a soak on a furnace that was already on keeps its address, even after an alarm"
    with scenarios {
  with_lab(() => {
    kill_during_the_soak()
    Lab.set_faults(0, [:frozen])
    expect start_creep("a.json").wait_for_exit(1m) == 4
    Lab.set_faults(0, [])
    kill_during_the_soak()
    expect Lab.rig(0).commands == ["heat"] and start_a_at(1).wait_for_exit(1s) == 2
  })
}

// How a run goes, up to when it's killed.
table Fate       | faults: List<Fault> | is_stopped: Bool | lasts: Duration {
  soaking        | []                  | false            | 8s
  silent         | [:hangs]            | false            | 3s
  stopped_silent | [:hangs]            | true             | 2s
  unchecked      | [:no_load_cell]     | false            | 3s
  left_alone     | [:hangs]            | false            | 21s
  stopped_alone  | [:frozen]           | true             | 6s
}

data Attempt { fate: Fate, is_moved: Bool, has_other_hold: Bool }

type Attempts = List<Attempt> where it.size <= 6

test "however many runs are killed, a furnace is only let go with an alarm" (attempts: Attempts)
    with scenarios {
  with_lab(() => {
    kill_during_the_soak()

    // The controller that has had a soak or a command, and hasn't been left alone since.
    var in_use: Int? = 0
    for attempt in attempts {
      rig = if attempt.is_moved { 1 } else { 0 }
      hold = if attempt.has_other_hold { "31s" } else { "30s" }
      Lab.set_faults(rig, attempt.fate.faults)
      was = Lab.rig(rig)
      creep = start_a_at(rig, Fields { hold })
      if in_use is some(other) and other != rig {
        expect creep.wait_for_exit(1s) == 2 and Lab.rig(rig) == was
        continue
      }

      let_run(creep, 500ms)
      if attempt.fate.is_stopped { creep.signal(:term) }
      wait(attempt.fate.lasts)
      kill()
      if attempt.fate is :soaking or Lab.rig(rig).commands != was.commands { in_use = rig }
      if alarms(creep).has("a: ALARM: {left_as_it_is}") { in_use = none }
    }
  })
}

test "the load waits until a restart would know about it" with scenarios {
  with_lab(() => {
    creep = start_creep("a.json")
    wait(10s)
    set_disk_fault(:full)
    wait(1m)
    expect Lab.rig(0).commands == ["heat"]
    set_disk_fault(:ok)
    expect creep.wait_for_exit(2m) == 0
  })
}

// The fakes fail the test if a specimen is ever cooled under load.
test "whatever fails, the rigs end unloaded and off, and the reports are honest" with scenarios {
  is_stopped = each(false, true)
  with_lab(() => {
    for rig in 0..2 { write_program(rig, Fields { soak: "1s", hold: "3s" }) }
    simulate(() => {
      creep = start_creep("a.json b.json")
      if creep.wait_for_exit(if is_stopped { 13s } else { 30s }) is none { creep.signal(:term) }
      if creep.wait_for_exit(10s) is some(0 | 1 | 3) {
        expect is_safely_off(0) and is_safely_off(1)
      }
    })

    // This is what the technician does next, whether or not the first run is still there.
    kill()
    is_still_loaded = [Lab.rig(0).demand != 0, Lab.rig(1).demand != 0]
    code = start_creep("a.json b.json").wait_for_exit(2m)
    expect code is some(0 | 1) and is_safely_off(0) and is_safely_off(1)
    reports = [saved("a.txt"), saved("b.txt")]
    expect (code == 0) == reports.all(report => report.contains("complete; unloaded, furnace off"))
    for rig, report in reports {
      expect not report.contains("NOT FINISHED")

      // The killed run's unload may still be on its way, and then looks like a release at the rig.
      is_late_unload = is_stopped and is_still_loaded[rig] and report.contains("at the rig;")
      is_load_gone =
        report.contains("when the test was resumed;") or report.contains("released unseen;")
      expect report.contains("complete;")
        or report.contains("stopped by a signal;")
        or ((is_load_gone or is_late_unload) and report.contains("supervisor down"))
    }
  })
}

// Starts rig a, and returns as soon as it has measured its load. With a long `steady_for` and
// `log_every`, its progress is then only saved for its results.
fn start_until_loaded() -> HostProcess {
  let_a_stretch("0.2")
  creep = start_creep("a.json")
  expect becomes_true(1m, () => Lab.rig(0).load == 12000)
  wait(100ms)
  creep
}

test "the zero and each time to a strain are saved at once, and outlast restarts" with scenarios {
  with_lab(() => {
    write_program(0, Fields { ..with_strains, steady_for: "1h", log_every: "24h" })
    _ = start_until_loaded()
    power_loss()
    zero = saved_row("Zero")
    expect zero.starts_with("0.2 mm at ")

    let_a_stretch("0.25")
    second = start_creep("a.json")
    let_run(second, 5s)
    rows = saved("a.csv")
    let_run(second, 27s)
    power_loss()
    expect saved("a.csv") == rows

    // The stretch is gone again, so only the progress can show that 0.1% was reached.
    let_a_stretch("0.2")
    third = start_creep("a.json")
    let_run(third, 5s)
    expect saved("a.txt").contains("Time to 0.1%        0s, in a gap\n")
    let_a_stretch("0.7")
    expect third.wait_for_exit(40s) == 1 and is_safely_off(0)
    expect saved("a.txt").contains("the strain limit was reached; unloaded, furnace off")
    expect saved_row("Zero") == zero

    report = saved("a.txt")
    again = start_creep("a.json")
    expect again.wait_for_exit(1s) == 1 and again.stdout().contains(report)
    expect saved("a.txt") == report and report.contains("Latest strain       1.0000%")
  })
}

test "a specimen that breaks in an outage has ruptured, however soon the outage began"
    with scenarios {
  with_lab(() => {
    write_program(0, Fields { confirm_for: "10s", steady_for: "1h", log_every: "24h" })
    _ = start_until_loaded()
    power_loss()
    Lab.set_faults(0, [:broken_specimen])
    wait(5h)
    creep = start_creep("a.json")
    expect creep.wait_for_exit(20s) == 1 and is_safely_off(0) and alarms(creep) == []
    report = saved("a.txt")
    expect report.contains("the specimen ruptured; unloaded, furnace off")
    expect report.contains("broke between ") and not report.contains("Strain")
    again = start_creep("a.json")
    expect again.wait_for_exit(1s) == 1 and again.stdout().contains(report)
  })
}

test "one rig ruptures and one reaches its limit, while the third completes" with scenarios {
  with_lab(() => {
    write_program(0, Fields { gauge_length_mm: 0.1, stop_at_strain_pct: 0.01 })
    creep = start_creep("a.json b.json c.json")
    wait(30s)
    Lab.set_faults(1, [:broken_specimen])
    expect creep.wait_for_exit(40s) == 1 and alarms(creep) == []
    for rig, result in ["the strain limit was reached", "the specimen ruptured", "complete"] {
      expect is_safely_off(rig)
      expect saved("{name_of(rig)}.txt").contains("  {result}; unloaded, furnace off\n")
    }
  })
}

test "a test is only resumed with the same strain fields and confirm_for" with scenarios {
  other = each(
    Fields { ..with_strains, gauge_length_mm: 25 },
    Fields { ..with_strains, report_strains_pct: [0.1, 0.5, 1, 2] },
    Fields { ..with_strains, stop_at_strain_pct: 2 },
    Fields { ..with_strains, rate_over: "2h" },
    Fields { ..with_strains, confirm_for: "31s" },
  )
  with_lab(() => {
    write_program(0, with_strains)
    kill_during_the_holds()
    write_program(0, other)
    outcome = run_command("--out out a.json b.json")
    expect outcome.exit_code == 2 and outcome.stderr.contains("different program")
    write_program(0, with_strains)
    expect start_creep("a.json b.json").wait_for_exit(1m) == 0
  })
}

test "a test is only resumed with the same trip_c" with scenarios {
  other = each(Fields { trip_c: 700.001 }, Fields { verbatim: `"trip_c": null` })
  with_lab(() => {
    write_program(0, Fields { trip_c: 700 })
    kill_during_the_holds()
    write_program(0, other)
    outcome = run_command("--out out a.json b.json")
    expect outcome.exit_code == 2 and outcome.stderr.contains("different program")
    write_program(0, Fields { trip_c: 700 })
    expect start_creep("a.json b.json").wait_for_exit(1m) == 0
  })
}

test "a furnace that overheats is switched off for good, while another rig completes"
    with scenarios {
  with_lab(() => {
    write_program(0, Fields { soak: "10m", trip_c: 700, alarm_after: none })
    creep = start_creep("a.json b.json")
    wait_to_see(creep, "a: soaking")
    wait(20s)
    let_a_read("720")
    expect_after(11s, creep, "a: the furnace overheated")
    let_a_read("730")
    expect creep.wait_for_exit(1m) == 1 and alarms(creep) == ["a: ALARM: {has_overheated}"]
    expect saved("a.txt").count(has_overheated) == 1
    expect is_safely_off(0) and Lab.rig(0).commands == ["heat", "cool"]
    expect saved("b.txt").contains("  complete; unloaded, furnace off\n")
    report = saved("a.txt")
    expect report.contains("  the furnace overheated; unloaded, furnace off\n")
    expect report.contains(", reaching 720 C\n") and creep.stdout().contains(report)

    let_a_read("20")
    (fake, log) = (Lab.rig(0), saved("a.csv"))
    again = start_creep("a.json b.json")
    expect again.wait_for_exit(1s) == 1 and again.stdout().contains(report)
    expect (Lab.rig(0), saved("a.csv"), saved("a.txt")) == (fake, log, report)
    expect alarms(again) == []
  })
}

test "overheating is saved at once, even in a shutdown, and outlasts a power cut" with scenarios {
  (is_stopped, result) = each((false, "the furnace overheated"), (true, "stopped by a signal"))
  with_lab(() => {
    write_program(0, Fields { trip_c: 700, steady_for: "1h", log_every: "24h" })
    creep = start_until_loaded()
    Lab.set_faults(0, [:jammed])
    if is_stopped { creep.signal(:term) }
    let_run(creep, 2s)
    let_a_read("900")
    let_run(creep, 12s)
    power_loss()
    row = saved_row("Overheated")
    expect row.ends_with(", reaching 900 C")

    // Only the progress can show it now.
    let_a_read("650")
    Lab.set_faults(0, [])
    expect start_creep("a.json").wait_for_exit(10s) == 1 and is_safely_off(0)
    expect saved("a.txt").contains("  {result}; unloaded, furnace off\n")
    expect saved_row("Overheated") == row
  })
}

// Another program has the log locked for as long as `scene` lasts.
fn with_log_locked(scene: fn()) {
  var lock: io.Lock? = main_host().run_function(() => io.lock("out/a.csv", 1s))
  scene()
  main_host().run_function(() => { _ = lock.take() })
}

test "a locked log doesn't let an overheated test complete after a kill" with scenarios {
  with_lab(() => {
    write_program(0, Fields { ..default_times, hold: "20s", trip_c: 700 })
    creep = start_creep("a.json")
    wait_to_see(creep, "counting")
    with_log_locked(() => {
      Lab.set_faults(0, [:ignores_unload])
      let_a_read("900")
      wait_to_see(creep, "the furnace overheated; unloading")
      wait(3s)
      kill()
    })

    expect creep.stdout().contains("ALARM: the records can't be saved")
    expect saved("a.txt").contains("\nOverheated ")
    qualified = saved_row("Qualified")
    Lab.set_faults(0, [])
    let_a_read("650")
    expect start_creep("a.json").wait_for_exit(3m) == 1 and is_safely_off(0)
    expect saved_row("Result") == "the furnace overheated; unloaded, furnace off"
    expect saved_row("Qualified") == qualified
  })
}

test "a locked log neither holds up the load nor loses the zero" with scenarios {
  with_lab(() => {
    log_every = each("5s", "1m")
    write_program(0, Fields { ..default_times, hold: "20s", gauge_length_mm: 50, log_every })
    let_a_stretch("0.2")
    wait_to_see(start_creep("a.json"), "soaking")
    with_log_locked(() => {
      expect becomes_true(10s + 3s, () => Lab.rig(0).commands.has("load"))
      expect becomes_true(5s, () => Lab.rig(0).load == 12000)
      wait(3s)
      kill()
    })

    let_a_stretch("0.4")
    expect start_creep("a.json").wait_for_exit(3m) == 0
    expect saved_row("Zero").starts_with("0.2 mm at ")
  })
}

// Rig b does just what rig a does, so its files show when each of a's is due.
test "whichever records can't be written, the others are on time, and no row is lost"
    with scenarios {
  blocked = each("a.state", "") + each("a.csv", "") + each("a.txt", "")

  // These begin once the load has gone on, since that does wait for the progress.
  (from, seconds) = each((18, 15), (33, 70))
  with_lab(() => {
    // The rigs are a few milliseconds apart, so no time may end just at a poll.
    for rig in 0..2 {
      write_program(rig, Fields { soak: "9500ms", steady_for: "4500ms", hold: "129500ms" })
    }

    creep = start_creep("a.json b.json")
    wait(1s * from + 800ms)
    is_blocked = ["a.state", "a.csv", "a.txt"].map(file => blocked.contains(file))
    if blocked.contains("a.state") { block_record("a.state") }
    if blocked.contains("a.txt") { block_record("a.txt") }
    if blocked.contains("a.csv") {
      with_log_locked(() => expect_saves_in_step(is_blocked, seconds))
    } else {
      expect_saves_in_step(is_blocked, seconds)
    }

    main_host().run_function(() => {
      if blocked.contains("a.state") { io.remove_tree("out/a.state") }
      if blocked.contains("a.txt") { io.remove_tree("out/a.txt") }
    })

    // Each failure is tried again after 30 s, and has an alarm. A save is due within any 10 s.
    wait(31s)
    expect_saves_in_step([false; 3], 10)
    for index, file in ["a.state", "a.csv", "a.txt"] {
      tries = alarms(creep).count(alarm => alarm.contains(file))
      expect if is_blocked[index] {
        (seconds + 19) / 30 <= tries <= (seconds + 29) / 30
      } else {
        tries == 0
      }
    }

    expect creep.wait_for_exit(2m) == 0 and logged_stretches("a") == logged_stretches("b")
  })
}

fn expect_saves_in_step(is_blocked: [Bool], seconds: Int) {
  for _ in 0..seconds {
    ((_, a_was), (_, b_was)) = (rig_and_files(0), rig_and_files(1))
    wait(1s)
    ((_, a), (_, b)) = (rig_and_files(0), rig_and_files(1))
    for file in 0..3 {
      expect (a[file] != a_was[file]) == (b[file] != b_was[file] and not is_blocked[file])
    }
  }
}

// Returns each row's time, to the second, and its stretch.
fn logged_stretches(name: Str) -> List<Text> {
  saved("{name}.csv").lines().map(row => "{row.cut('.').0} {row.cut_last(',').1 else ""}")
}

// Rig a is polled every 2 s, and only has a new sample at the last poll of these 6 s.
fn let_one_sample_through(creep: HostProcess) {
  Lab.set_faults(0, [:frozen])
  let_run(creep, 4500ms)
  Lab.set_faults(0, [])
  let_run(creep, 1500ms)
}

test "a hold whose samples slow down has its alarm each minute, until the clock runs"
    with scenarios {
  with_lab(() => {
    write_program(0, Fields { ..default_times, hold: "100h", poll_every: "2s" })
    creep = start_creep("a.json")
    wait_to_see(creep, "counting")
    for _ in 0..9 { let_one_sample_through(creep) }
    Lab.set_faults(0, [:frozen])
    let_run(creep, 4500ms)
    Lab.set_faults(0, [])
    expect creep.stdout().contains("readings too far apart") and alarms(creep) == []
    let_run(creep, 1500ms)

    for minute in 1..=3 {
      let_one_sample_through(creep)
      expect alarms(creep) == List.filled(minute, "a: ALARM: {not_counting}")
      for _ in 0..9 { let_one_sample_through(creep) }
    }

    let_run(creep, 55s)
    expect not creep.stdout().contains("cleared")
    let_run(creep, 8s)
    expect messages(creep, "a").last_items(2)
      == ["counting qualified time", "the alarm has cleared"]
    expect saved("a.txt").count(not_counting) == 1
  })
}

test "an alarm that good readings put off comes as they lapse, even during a request"
    with scenarios {
  with_lab(() => {
    write_program(0, Fields { ..default_times, hold: "100h", reply_within: "1m" })
    creep = start_creep("a.json")
    wait_to_see(creep, "counting")
    let_a_read("640")
    let_run(creep, 30s)
    let_a_read("650")
    let_run(creep, 40s)
    sample = Lab.rig(0).sample
    while Lab.rig(0).sample == sample { wait(50ms) }

    // The next request is sent in a second, and would be waited for until 6 s from now.
    Lab.set_faults(0, [:hangs])
    let_run(creep, 4800ms)
    expect alarms(creep) == []
    let_run(creep, 400ms)
    expect alarms(creep) == ["a: ALARM: {not_counting}"]
  })
}

test "overheating has its own alarm, each minute and on resuming" with scenarios {
  with_lab(() => {
    write_program(0, Fields { ..default_times, hold: "100h", trip_c: 700 })
    creep = start_creep("a.json")
    wait_to_see(creep, "counting")
    Lab.set_faults(0, [:jammed])
    let_a_read("900")
    expect_after(11s, creep, "ALARM: {has_overheated}")
    for _ in 0..2 {
      creep.signal(:int)
      wait(1s)
    }

    for minute in 1..=2 {
      let_run(creep, if minute == 1 { 55s } else { 57s })
      expect alarms(creep).size == 2 * minute - 1
      let_run(creep, 3s)
      expect creep.stdout().count(has_overheated) == minute + 1
      expect creep.stdout().count("ALARM: unloading") == minute
    }

    kill()
    again = start_creep("a.json")
    wait(500ms)
    expect again.stdout().count(has_overheated) == 1 and saved("a.txt").count(has_overheated) == 1
    expect saved("a.txt").count("unloading is not confirmed") == 1
  })
}

test "the overheating's alarm neither waits for a request nor cuts one short" with scenarios {
  with_lab(() => {
    write_program(0, Fields {
      trip_c: 700,
      reply_within: "10m",
      quiet_after: "10m",
      alarm_after: "1h",
    })

    creep = start_creep("a.json")
    wait_to_see(creep, "counting")
    Lab.set_faults(0, [:jammed])
    let_a_read("900")
    wait_to_see(creep, has_overheated)
    Lab.set_faults(0, [:jammed, :mute])
    let_run(creep, 1500ms)
    fake = Lab.rig(0)
    for minute in 1..=3 {
      let_run(creep, 57s)
      expect alarms(creep).size == minute
      let_run(creep, 3s)
      expect alarms(creep).size == minute + 1 and Lab.rig(0) == fake
    }
  })
}

test "the overheating's alarm goes on until the furnace is off, and no longer" with scenarios {
  with_lab(() => {
    write_program(0, Fields { trip_c: 700, alarm_after: "1h" })
    write_program(1, Fields { hold: "100h" })
    creep = start_creep("a.json b.json")
    wait_to_see(creep, "a: counting")
    Lab.set_faults(0, [:ignores_cool])
    let_a_read("900")
    wait_to_see(creep, has_overheated)
    let_a_read("650")
    let_run(creep, 90s)
    expect Lab.rig(0).load == 0 and alarms(creep).size == 2
    Lab.set_faults(0, [])
    let_run(creep, 3m)
    expect is_safely_off(0) and alarms(creep).size == 2
  })
}

test "a completed test that overheats as it unloads has the alarm, and code 0" with scenarios {
  with_lab(() => {
    write_program(0, Fields { ..default_times, hold: "5s", trip_c: 700 })
    Lab.set_faults(0, [:jammed])
    creep = start_creep("a.json")
    wait_to_see(creep, "complete; unloading")
    let_a_read("900")
    wait(15s)
    Lab.set_faults(0, [])
    expect creep.wait_for_exit(10s) == 0 and alarms(creep) == ["a: ALARM: {has_overheated}"]
  })
}

test "each time that a furnace is heated again in the hold, there's one alarm" with scenarios {
  with_lab(() => {
    write_program(0, default_times)
    wait_to_see(start_creep("a.json"), "counting")
    kill()
    Lab.put(0, FakeRig { ..Lab.rig(0), setpoint: none, temperature: 20, faults: [:ignores_heat] })
    creep = start_creep("a.json")
    wait(500ms)
    (cold, warm) = ("{heated_again} from 20 C", "{heated_again} from 649.5 C")
    expect alarms(creep) == ["a: ALARM: {cold}"] and saved("a.txt").contains(cold)
    wait(5s)
    Lab.set_faults(0, [])
    wait_to_see(creep, "counting")
    Lab.put(0, FakeRig { ..Lab.rig(0), setpoint: 600, thermocouple_reads: "649.5" })
    wait(1500ms)
    expect saved("a.txt").contains(warm)
    expect creep.wait_for_exit(3m) == 0
      and alarms(creep) == ["a: ALARM: {cold}", "a: ALARM: {warm}"]
    again = start_creep("a.json")
    expect again.wait_for_exit(1s) == 0 and alarms(again) == []
    expect again.stdout().count(cold) == 1 and again.stdout().count(warm) == 1
  })
}

test "a furnace that's heated again in a shutdown has the alarm, with quiet sensors"
    with scenarios {
  with_lab(() => {
    wait_to_see(start_creep("a.json"), "counting")
    kill()
    Lab.put(0, FakeRig { ..Lab.rig(0), setpoint: none, demand: 0 })
    Lab.set_faults(0, [:no_load_cell, :no_thermocouple])
    creep = start_creep("a.json")
    wait(5s)
    expect Lab.rig(0).setpoint == 650 and alarms(creep) == ["a: ALARM: {heated_again}"]
  })
}

// Overheats jammed rig a in its hold. The reply that confirms it also shows the furnace off.
fn overheat_and_switch_off() -> HostProcess {
  write_program(0, Fields { ..default_times, hold: "100h", trip_c: 700 })
  creep = start_creep("a.json")
  wait_to_see(creep, "counting")
  Lab.set_faults(0, [:jammed])
  let_a_read("900")
  wait_to_see(creep, "clock paused: above the band")
  let_run(creep, 9500ms)
  Lab.put(0, FakeRig { ..Lab.rig(0), setpoint: none, commands: [] })
  wait_to_see(creep, heated_again)
  creep
}

test "alarms from one reply are printed and listed in order, and resuming adds none"
    with scenarios {
  with_lab(() => {
    creep = overheat_and_switch_off()
    reheated = "{heated_again} from 900 C"
    expect messages(creep, "a").last_items(3)
      == ["the furnace overheated; unloading", "ALARM: {has_overheated}", "ALARM: {reheated}"]
    let_run(creep, 69s)
    kill()
    expect Lab.rig(0).commands[0] == "heat"
    listed = listed_alarms()
    at = listed[0].0
    expect listed == [(at, has_overheated), (at, reheated), (at + 1m, not_unloaded)]

    Lab.set_faults(0, [])
    let_a_read("650")
    again = start_creep("a.json")
    expect again.wait_for_exit(10s) == 1 and listed_alarms() == listed
    expect messages(again, "a") == [
      "resuming its test",
      "the furnace overheated; unloading",
      "ALARM: {not_unloaded}",
      "ALARM: {has_overheated}",
      "the furnace overheated; unloaded, switching the furnace off",
      "the alarm has cleared",
      "the furnace overheated; unloaded, furnace off",
    ]
  })
}
