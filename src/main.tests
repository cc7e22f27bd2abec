// Runs the real main on a simulated machine. The tests in scenes/ have a file for each subject, and
// share the helpers here.
import file_details
import io
import time
import server/scenarios {
  HostProcess, becomes_true, kill, main_host, move_clock, power_loss, read_file, read_file_bytes,
  remove_file, run_command, set_disk_fault, start_command, wait, write_file,
}
import ./alarm_words { left_as_it_is }
import ./bench { row_of }
import ./lab { FakeLab, FakeRig, Fault, Lab }
import ./program_file { Fields, address_of, default_times, name_of, program_text, with_strains }

with Lab = FakeLab {}

// ## Starting a scene, and the program in it

pub fn with_lab(scene: fn()) {
  scenarios.run(main, autostart: false, beside: lab.serve, () => {
    for rig in 0..3 { write_program(rig) }
    scene()
  })
}

pub fn write_program(rig: Int, fields: Fields = Fields {}) {
  write_file("{name_of(rig)}.json", program_text(rig, fields))
}

pub fn start_creep(programs: Str) -> HostProcess { start_command("--out out {programs}") }

// ## Waiting

pub fn wait_to_see(creep: HostProcess, text: Str) {
  expect becomes_true(2m, () => creep.stdout().contains(text))
}

// A long `wait` would jump the clock, which a rig takes for a silence.
pub fn let_run(creep: HostProcess, time: Duration) { expect creep.wait_for_exit(time) is none }

// Expects that `text` is first printed after `time`, to within a poll.
pub fn expect_after(time: Duration, creep: HostProcess, text: Str) {
  let_run(creep, time - 1100ms)
  expect not creep.stdout().contains(text)
  wait(2200ms)
  expect creep.stdout().contains(text)
}

// ## Meddling with a rig or its files

pub fn let_a_read(temperature: Str) {
  Lab.put(0, FakeRig { ..Lab.rig(0), thermocouple_reads: temperature })
}

pub fn let_a_stretch(stretch: Str) {
  Lab.put(0, FakeRig { ..Lab.rig(0), extensometer_reads: stretch })
}

// Puts a folder in a record's place, so that only that record can't be written.
pub fn block_record(name: Str) {
  remove_file("out/{name}")
  write_file("out/{name}/in_the_way", "")
}

// ## Killing a run

// Leaves rig a hot and unloaded, with nobody supervising it.
pub fn kill_during_the_soak() {
  wait_to_see(start_creep("a.json"), "soaking")
  kill()
  expect Lab.rig(0).setpoint == 650
}

// Leaves rigs a and b hot and loaded, with nobody supervising them.
pub fn kill_during_the_holds() {
  _ = start_creep("a.json b.json")
  wait(30s)
  kill()
  expect Lab.rig(0).load == 12000 and Lab.rig(1).load == 12000
}

// Each stage of a test that can be saved, and how to kill a run there.
pub table Stage    | faults: List<Fault> | signal_after: Str | kill_after: Str {
  checking         | [:hangs]            | ""                | "checking"
  checking_to_stop | [:hangs]            | "checking"        | "signal; checking"
  left_alone       | [:hangs]            | ""                | "no command was sent"
  heating          | []                  | ""                | "soaking"
  loading          | [:ignores_load]     | ""                | "applying the load"
  holding          | []                  | ""                | "counting"
  unloading        | [:jammed]           | "counting"        | "signal; unloading"
  cooling          | [:ignores_cool]     | "counting"        | "switching the furnace off"
  ended_early      | []                  | "counting"        | "unloaded, furnace off"
  completed        | []                  | ""                | "unloaded, furnace off"
}

pub fn kill_b_at(stage: Stage) {
  Lab.set_faults(1, stage.faults)
  first = start_creep("b.json")
  if stage.signal_after != "" {
    wait_to_see(first, stage.signal_after)
    first.signal(:term)
  }

  wait_to_see(first, stage.kill_after)
  wait(100ms)
  kill()
  expect saved("b.txt").contains(stage.kill_after)
}

// ## What was printed

// Returns what was printed about a rig as it ran, without the times.
pub fn messages(creep: HostProcess, name: Str) -> List<Text> {
  creep.stdout().lines().filter_map(line => copy (try line.cut_text("Z {name}: ").1))
}

pub fn alarms(creep: HostProcess) -> List<Text> {
  creep.stdout()
    .lines()
    .filter(line => line.contains("ALARM"))
    .map(line => copy line.cut(' ').1 else "")
}

// ## What was saved, and how the rigs were left

pub fn saved(name: Str) -> Text { read_file("out/{name}") else panic("it hasn't been saved") }

// Returns what rig a's saved report has after `label`.
pub fn saved_row(label: Str) -> Text { row_of(saved("a.txt"), label) }

// Returns the time and the words of each alarm in rig a's saved report.
pub fn listed_alarms() -> List<(Moment, Text)> {
  list = copy (saved("a.txt").cut_text("\nAlarms\n").1 else "")
  list.lines().map(line => {
    (at, words) = line.cut_text("  ")
    (time.parse(at) else panic("it begins with a time"), copy (words else ""))
  })
}

// A fake takes a new sample at each request, so this shows even a `read`.
pub fn rig_and_files(rig: Int) -> (FakeRig, List<List<u8>?>) {
  files = ["state", "csv", "txt"].map(kind => read_file_bytes("out/{name_of(rig)}.{kind}"))
  (Lab.rig(rig), files)
}

pub fn is_safely_off(rig: Int) -> Bool {
  fake = Lab.rig(rig)
  fake.setpoint is none and fake.demand == 0 and fake.load == 0
}

// ## Whole tests

test "three rigs run their tests at the same time" with scenarios {
  with_lab(() => {
    creep = start_creep("a.json b.json c.json")
    expect creep.wait_for_exit(70s) == 0 and creep.stderr() == ""
    for rig in 0..3 {
      expect is_safely_off(rig)
      expect messages(creep, name_of(rig)) == [
        "checking that the rig is unloaded",
        "heating",
        "soaking",
        "applying the load",
        "clock paused: applying the load, load out of tolerance",
        "counting qualified time",
        "complete; unloading",
        "complete; unloaded, switching the furnace off",
        "complete; unloaded, furnace off",
      ]
    }
  })
}

test "a change of date adds no qualified time, and a leap ahead is a gap" with scenarios {
  leap = each(-24h, 6s, 24h)
  with_lab(() => {
    creep = start_creep("a.json")
    wait(30s)
    move_clock(leap)
    expect creep.wait_for_exit(20s) is none and Lab.rig(0).load == 12000
    expect creep.wait_for_exit(20s) == 0
    expect creep.stdout().contains("clock paused: readings too far apart") == (leap > 0s)
  })
}

// The lines then go to standard error, in a way that only test/real_output.py can see.
test "the test goes on if its output is closed" with scenarios {
  with_lab(() => {
    creep = start_creep("a.json")
    wait_to_see(creep, "counting")
    creep.close_output()
    expect creep.wait_for_exit(1m) == 0 and is_safely_off(0)
  })
}

test "a test resumes after a power cut, with the outage as a gap" with scenarios {
  with_lab(() => {
    _ = start_creep("a.json")
    wait(45s)
    power_loss()
    wait(2m)
    expect Lab.rig(0).setpoint == 650 and Lab.rig(0).load == 12000
    move_clock(each(0s, -24h))

    // It had saved 15 s at most, so it needs another 15 s after the 5 s of steady readings.
    creep = start_creep("a.json")
    expect creep.wait_for_exit(20s) is none and Lab.rig(0).load == 12000
    expect creep.wait_for_exit(15s) == 0 and is_safely_off(0)
    expect saved("a.txt").contains(" in 2 gaps\n") and saved("a.txt").contains("supervisor down")
    expect Lab.rig(0).commands.count(command => command == "load") == 1
    expect not creep.stdout().contains("ALARM")
  })
}

test "a date that's put right after a power cut doesn't add years to the report" with scenarios {
  with_lab(() => {
    _ = start_creep("a.json")
    wait(45s)
    power_loss()
    wait(2m)
    ten_years = 24h * 3653
    move_clock(-ten_years)
    creep = start_creep("a.json")
    wait(3s)
    move_clock(ten_years)
    expect creep.wait_for_exit(1m) == 0
    expect saved("a.txt").contains("confirmed at 2027-")
  })
}

test "a shutdown that was killed is finished by the next run" with scenarios {
  with_lab(() => {
    creep = start_creep("a.json")
    wait(30s)
    Lab.set_faults(0, [:jammed])
    creep.signal(:term)
    wait(30s)
    kill()
    Lab.set_faults(0, [])
    expect start_creep("a.json").wait_for_exit(10s) == 1 and is_safely_off(0)
  })
}

test "a stop soon after a restart switches off the furnace that was left on" with scenarios {
  delay = each(200ms, 900ms, 1500ms)
  with_lab(() => {
    kill_during_the_soak()
    creep = start_creep("a.json")
    wait(delay)
    creep.signal(:term)
    expect creep.wait_for_exit(5s) == 1 and is_safely_off(0)
    expect Lab.rig(0).commands == ["heat", "cool"]
  })
}

test "a rig that's stopped before it can be checked needs attention" with scenarios {
  fault = each(Fault.hangs, :frozen, :no_load_cell)
  with_lab(() => {
    kill_during_the_soak()
    Lab.set_faults(0, [fault])
    creep = start_creep("a.json")
    wait(3s)
    creep.signal(:term)
    expect creep.wait_for_exit(9s) == 4 and Lab.rig(0).commands == ["heat"]
    expect creep.stdout().contains("a: ALARM: the rig may be hot or under load")
    expect saved("a.txt").contains("the rig may be hot or under load")

    Lab.set_faults(0, [])
    expect start_creep("a.json").wait_for_exit(70s) == 0 and is_safely_off(0)
  })
}

test "a test that was killed before its rig had been checked starts again" with scenarios {
  with_lab(() => {
    Lab.set_faults(0, [:hangs])
    creep = start_creep("a.json")
    wait(1s)
    creep.signal(:term)
    wait(1s)
    kill()
    Lab.set_faults(0, [])
    expect start_creep("a.json").wait_for_exit(70s) == 0
  })
}

test "a restart keeps a specimen hot that was loaded by hand during the soak" with scenarios {
  with_lab(() => {
    wait_to_see(start_creep("a.json"), "soaking")
    Lab.put(0, FakeRig { ..Lab.rig(0), demand: 500, faults: [:jammed] })
    wait(5s)
    power_loss()
    Lab.put(0, FakeRig { ..Lab.rig(0), setpoint: none })
    creep = start_creep("a.json")
    wait(5s)
    expect Lab.rig(0).setpoint == 650
    Lab.set_faults(0, [])
    expect creep.wait_for_exit(5s) == 1 and is_safely_off(0)
  })
}

test "an unloading that wasn't saved isn't blamed on the rig, or undone" with scenarios {
  with_lab(() => {
    creep = start_creep("a.json")
    wait(30s)
    set_disk_fault(:full)
    creep.signal(:term)
    expect creep.wait_for_exit(10s) == 3
    set_disk_fault(:ok)
    expect start_creep("a.json").wait_for_exit(10s) == 1 and is_safely_off(0)
    expect saved("a.txt").contains("the load had changed when the test was resumed")
    expect Lab.rig(0).commands.count(command => command is "heat" | "load") == 2
  })
}

test "a test that has ended isn't run again" with scenarios {
  with_lab(() => {
    expect start_creep("a.json").wait_for_exit(70s) == 0
    (report, log, commands) = (saved("a.txt"), saved("a.csv"), Lab.rig(0).commands)
    expect start_creep("a.json").wait_for_exit(1s) == 0
    expect (saved("a.txt"), saved("a.csv"), Lab.rig(0).commands) == (report, log, commands)
  })
}

test "a loaded rig isn't touched without its own program and progress" with scenarios {
  with_lab(() => {
    _ = start_creep("a.json")
    wait(30s)
    kill()
    expect run_command("--out elsewhere a.json").exit_code == 4
    write_file("b.json", program_text(0, Fields { target_c: 649 }))
    expect run_command("--out out b.json").stderr.contains("different program")
    write_file("b.json", program_text(0, Fields { controller: address_of(1) }))
    expect run_command("--out out b.json").stderr.contains("different program")
    write_file("out/a.state", "junk")
    outcome = run_command("--out out a.json")
    expect outcome.exit_code == 4 and outcome.stdout.contains("damaged")
    expect Lab.rig(0).commands == ["heat", "load"]
  })
}

test "a rig with damaged progress is left as it is, and the other resumes" with scenarios {
  with_lab(() => {
    kill_during_the_holds()
    write_file("out/b.state", "")
    (was, alarm) = (rig_and_files(1), "b: ALARM: its progress is damaged; {left_as_it_is}")
    creep = start_creep("a.json b.json")
    expect creep.wait_for_exit(1s) is none and alarms(creep) == [alarm]
    expect creep.wait_for_exit(1m) == 4 and alarms(creep) == [alarm]
    expect is_safely_off(0) and saved("a.txt").contains("complete; unloaded, furnace off")

    alone = start_creep("b.json")
    expect alone.wait_for_exit(1s) == 4 and alarms(alone) == [alarm]
    expect rig_and_files(1) == was
  })
}

type Damage = emptied | cut_short | added_to | junk | folder | forbidden | broken_link

fn damage_progress(name: Str, damage: Damage) {
  path = "out/{name}.state"
  contents = read_file_bytes(path) else panic("it has been saved")
  match damage {
    :emptied => write_file(path, "")
    :cut_short => write_file(path, contents[..contents.size - 1])
    :added_to => write_file(path, concat([contents, "\n"]))
    :junk => write_file(path, "junk")
    :folder => block_record("{name}.state")
    :forbidden => main_host().run_function(() => file_details.chmod("out/{name}.state", 0))
    :broken_link => main_host().run_function(() => {
      io.remove("out/{name}.state")
      file_details.make_symlink("gone", "out/{name}.state")
    })
  }
}

test "whichever rig's progress can't be used, and why, only that rig is left" with scenarios {
  (damage, bad) = (each(Damage.all), each(0, 1))
  with_lab(() => {
    kill_during_the_holds()
    damage_progress(name_of(bad), damage)
    was = rig_and_files(bad)
    creep = start_creep("a.json b.json")
    expect creep.wait_for_exit(1m) == 4 and rig_and_files(bad) == was
    expect alarms(creep) is [alarm]
      and alarm.starts_with("{name_of(bad)}: ALARM: its progress ")
      and alarm.ends_with(left_as_it_is)
    expect is_safely_off(1 - bad) and saved("{name_of(1 - bad)}.txt").contains("complete;")
  })
}

test "damage that still reads as progress doesn't pass for a different program" with scenarios {
  with_lab(() => {
    kill_during_the_holds()
    contents = read_file_bytes("out/b.state") else panic("it has been saved")
    write_file("out/b.state", contents.replace(":7001", ":7003"))
    creep = start_creep("a.json b.json")
    expect creep.wait_for_exit(1m) == 4 and is_safely_off(0)
    expect alarms(creep) == ["b: ALARM: its progress is damaged; {left_as_it_is}"]
  })
}

test "a program that differs from its test is refused, whatever else is damaged" with scenarios {
  programs = each("a.json b.json", "b.json a.json")
  with_lab(() => {
    kill_during_the_holds()
    damage_progress("a", :junk)
    write_program(1, Fields { target_c: 649 })
    was = [rig_and_files(0), rig_and_files(1)]
    outcome = run_command("--out out {programs}")
    expect outcome.exit_code == 2 and outcome.stdout == ""
    expect outcome.stderr.contains("different program")
    expect [rig_and_files(0), rig_and_files(1)] == was
  })
}

test "a rig that's left out of a rerun has an alarm until its test has ended" with scenarios {
  with_lab(() => {
    kill_during_the_holds()
    was = rig_and_files(1)
    without_b = start_creep("a.json")
    expect without_b.wait_for_exit(1m) == 4 and rig_and_files(1) == was
    expect alarms(without_b) == ["b: ALARM: its program wasn't given; {left_as_it_is}"]
    expect is_safely_off(0) and saved("a.txt").contains("complete; unloaded, furnace off")

    both = start_creep("a.json b.json")
    expect both.wait_for_exit(1m) == 0 and alarms(both) == [] and is_safely_off(1)
    expect messages(both, "a").has("its test in this folder has already ended")
    expect messages(both, "b").has("resuming its test")

    again = start_creep("a.json")
    expect again.wait_for_exit(1s) == 0 and alarms(again) == []
  })
}

test "a left-out rig only passes for safe if its progress shows that it ended" with scenarios {
  (stage, is_damaged) = (each(Stage.all), each(false, true))
  with_lab(() => {
    kill_b_at(stage)
    if is_damaged { damage_progress("b", :cut_short) }
    was = rig_and_files(1)
    creep = start_creep("a.json")
    is_safe = stage is :ended_early | :completed and not is_damaged
    expect creep.wait_for_exit(70s) == (if is_safe { 0 } else { 4 }) and rig_and_files(1) == was
    expect alarms(creep).map(alarm => alarm.first_bytes(2)) == if is_safe { [] } else { ["b:"] }
    expect saved("a.txt").contains("complete; unloaded, furnace off")
  })
}

test "each left-out rig has its own alarm, until its progress is taken away" with scenarios {
  damage = each(Damage.all)
  with_lab(() => {
    kill_during_the_holds()
    damage_progress("b", damage)
    for other in ["notes.txt", ".state", "._a.state", "a.state.old"] {
      write_file("out/{other}", "")
    }

    creep = start_creep("c.json")
    expect creep.wait_for_exit(70s) == 4 and is_safely_off(2)
    expect alarms(creep).map(alarm => alarm.first_bytes(2)) == ["a:", "b:"]

    main_host().run_function(() => {
      for name in ["a", "b"] { io.rename("out/{name}.state", "./{name}.state") }
    })

    expect start_creep("c.json").wait_for_exit(1s) == 0
  })
}

test "a name in another case is another rig, unless the disk ignores case" with scenarios {
  ignores_case = each(false, true)
  with_lab(() => {
    main_host().edit_disk(disk => { disk.ignores_case = ignores_case })
    wait_to_see(start_creep("a.json"), "soaking")
    kill()
    write_program(0, Fields { name: "A" })
    expect start_creep("a.json").wait_for_exit(70s) == if ignores_case { 0 } else { 4 }
  })
}

test "however a program is changed after a kill, no rig is forgotten" with scenarios {
  (stage, rig) = (each(Stage.all), each(1, 2))
  with_lab(() => {
    kill_b_at(stage)
    Lab.set_faults(1, [])
    write_program(1, Fields { target_c: 649, controller: address_of(rig) })
    creep = start_creep("b.json")

    // A test that has sent no command may have had the wrong address.
    is_untouched = stage is :checking | :checking_to_stop | :left_alone
    if is_untouched or (stage is :heating and rig == 1) {
      expect creep.wait_for_exit(70s) == 0 and is_safely_off(1) and is_safely_off(2)
    } else {
      expect creep.wait_for_exit(70s) == 2 and creep.stderr().contains("different program")
      expect Lab.rig(2).commands == []
    }
  })
}

// Starts rig a's program with the controller of another fake.
fn start_a_at(rig: Int, fields: Fields = Fields {}) -> HostProcess {
  write_file("moved.json", program_text(0, Fields { ..fields, controller: address_of(rig) }))
  start_creep("moved.json")
}

fn kill_three_silent_runs() {
  Lab.set_faults(0, [:hangs])
  for _ in 0..3 {
    let_run(start_creep("a.json"), 20s)
    kill()
  }
}

test "a furnace that was left on keeps its address through killed reruns" with scenarios {
  with_lab(() => {
    write_program(0, default_times)
    kill_during_the_soak()
    kill_three_silent_runs()
    Lab.set_faults(0, [])
    was = [rig_and_files(0), rig_and_files(1)]
    expect start_a_at(1, default_times).wait_for_exit(3m) == 2
    expect [rig_and_files(0), rig_and_files(1)] == was
    expect start_creep("a.json").wait_for_exit(3m) == 0 and is_safely_off(0)
  })
}

test "a rig that was never heated, or has since had its alarm, may change its address"
    with scenarios {
  was_heated = each(false, true)
  with_lab(() => {
    write_program(0, default_times)
    if was_heated { kill_during_the_soak() }
    kill_three_silent_runs()
    if was_heated {
      silent = start_creep("a.json")
      expect silent.wait_for_exit(2m) == 4 and alarms(silent) == ["a: ALARM: {left_as_it_is}"]
    }

    expect start_a_at(1, default_times).wait_for_exit(3m) == 0 and is_safely_off(1)
  })
}

test "a soak on a furnace that was already on keeps its address, even after an alarm"
    with scenarios {
  with_lab(() => {
    kill_during_the_soak()
    Lab.set_faults(0, [:frozen])
    expect start_creep("a.json").wait_for_exit(1m) == 4
    Lab.set_faults(0, [])
    kill_during_the_soak()
    expect Lab.rig(0).commands == ["heat"] and start_a_at(1).wait_for_exit(1s) == 2
  })
}

// How a run goes, up to when it's killed.
table Fate       | faults: List<Fault> | is_stopped: Bool | lasts: Duration {
  soaking        | []                  | false            | 8s
  silent         | [:hangs]            | false            | 3s
  stopped_silent | [:hangs]            | true             | 2s
  unchecked      | [:no_load_cell]     | false            | 3s
  left_alone     | [:hangs]            | false            | 21s
  stopped_alone  | [:frozen]           | true             | 6s
}

data Attempt { fate: Fate, is_moved: Bool, has_other_hold: Bool }

type Attempts = List<Attempt> where it.size <= 6

test "however many runs are killed, a furnace is only let go with an alarm" (attempts: Attempts)
    with scenarios {
  with_lab(() => {
    kill_during_the_soak()

    // The controller that has had a soak or a command, and hasn't been left alone since.
    var in_use: Int? = 0
    for attempt in attempts {
      rig = if attempt.is_moved { 1 } else { 0 }
      hold = if attempt.has_other_hold { "31s" } else { "30s" }
      Lab.set_faults(rig, attempt.fate.faults)
      was = Lab.rig(rig)
      creep = start_a_at(rig, Fields { hold })
      if in_use is some(other) and other != rig {
        expect creep.wait_for_exit(1s) == 2 and Lab.rig(rig) == was
        continue
      }

      let_run(creep, 500ms)
      if attempt.fate.is_stopped { creep.signal(:term) }
      wait(attempt.fate.lasts)
      kill()
      if attempt.fate is :soaking or Lab.rig(rig).commands != was.commands { in_use = rig }
      if alarms(creep).has("a: ALARM: {left_as_it_is}") { in_use = none }
    }
  })
}

// The fakes fail the test if a specimen is ever cooled under load.
test "whatever fails, the rigs end unloaded and off, and the reports are honest" with scenarios {
  is_stopped = each(false, true)
  with_lab(() => {
    for rig in 0..2 { write_program(rig, Fields { soak: "1s", hold: "3s" }) }
    simulate(() => {
      creep = start_creep("a.json b.json")
      if creep.wait_for_exit(if is_stopped { 13s } else { 30s }) is none { creep.signal(:term) }
      if creep.wait_for_exit(10s) is some(0 | 1 | 3) {
        expect is_safely_off(0) and is_safely_off(1)
      }
    })

    // This is what the technician does next, whether or not the first run is still there.
    kill()
    is_still_loaded = [Lab.rig(0).demand != 0, Lab.rig(1).demand != 0]
    code = start_creep("a.json b.json").wait_for_exit(2m)
    expect code is some(0 | 1) and is_safely_off(0) and is_safely_off(1)
    reports = [saved("a.txt"), saved("b.txt")]
    expect (code == 0) == reports.all(report => report.contains("complete; unloaded, furnace off"))
    for rig, report in reports {
      expect not report.contains("NOT FINISHED")

      // The killed run's unload may still be on its way, and then looks like a release at the rig.
      is_late_unload = is_stopped and is_still_loaded[rig] and report.contains("at the rig;")
      is_load_gone =
        report.contains("when the test was resumed;") or report.contains("released unseen;")
      expect report.contains("complete;")
        or report.contains("stopped by a signal;")
        or ((is_load_gone or is_late_unload) and report.contains("supervisor down"))
    }
  })
}

test "a test is only resumed with the same strain fields and confirm_for" with scenarios {
  other = each(
    Fields { ..with_strains, gauge_length_mm: 25 },
    Fields { ..with_strains, report_strains_pct: [0.1, 0.5, 1, 2] },
    Fields { ..with_strains, stop_at_strain_pct: 2 },
    Fields { ..with_strains, rate_over: "2h" },
    Fields { ..with_strains, confirm_for: "31s" },
  )
  with_lab(() => {
    write_program(0, with_strains)
    kill_during_the_holds()
    write_program(0, other)
    outcome = run_command("--out out a.json b.json")
    expect outcome.exit_code == 2 and outcome.stderr.contains("different program")
    write_program(0, with_strains)
    expect start_creep("a.json b.json").wait_for_exit(1m) == 0
  })
}

test "a test is only resumed with the same trip_c" with scenarios {
  other = each(Fields { trip_c: 700.001 }, Fields { verbatim: `"trip_c": null` })
  with_lab(() => {
    write_program(0, Fields { trip_c: 700 })
    kill_during_the_holds()
    write_program(0, other)
    outcome = run_command("--out out a.json b.json")
    expect outcome.exit_code == 2 and outcome.stderr.contains("different program")
    write_program(0, Fields { trip_c: 700 })
    expect start_creep("a.json b.json").wait_for_exit(1m) == 0
  })
}
