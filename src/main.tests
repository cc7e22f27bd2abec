// Runs the real main on a simulated machine. The tests in scenes/ have a file for each subject, and
// share the helpers here.
import time
import server/scenarios {
  HostProcess, becomes_true, kill, move_clock, read_file, read_file_bytes, remove_file,
  start_command, wait, write_file,
}
import ./bench { row_of }
import ./lab { FakeLab, FakeRig, Fault, Lab }
import ./program_file { Fields, name_of, program_text }

with Lab = FakeLab {}

// ## Starting a scene, and the program in it

pub fn with_lab(scene: fn()) {
  scenarios.run(main, autostart: false, beside: lab.serve, () => {
    for rig in 0..3 { write_program(rig) }
    scene()
  })
}

pub fn write_program(rig: Int, fields: Fields = Fields {}) {
  write_file("{name_of(rig)}.json", program_text(rig, fields))
}

pub fn start_creep(programs: Str) -> HostProcess { start_command("--out out {programs}") }

// ## Waiting

pub fn wait_to_see(creep: HostProcess, text: Str) {
  expect becomes_true(2m, () => creep.stdout().contains(text))
}

// A long `wait` would jump the clock, which a rig takes for a silence.
pub fn let_run(creep: HostProcess, time: Duration) { expect creep.wait_for_exit(time) is none }

// Expects that `text` is first printed after `time`, to within a poll.
pub fn expect_after(time: Duration, creep: HostProcess, text: Str) {
  let_run(creep, time - 1100ms)
  expect not creep.stdout().contains(text)
  wait(2200ms)
  expect creep.stdout().contains(text)
}

// ## Meddling with a rig or its files

pub fn let_a_read(temperature: Str) {
  Lab.put(0, FakeRig { ..Lab.rig(0), thermocouple_reads: temperature })
}

pub fn let_a_stretch(stretch: Str) {
  Lab.put(0, FakeRig { ..Lab.rig(0), extensometer_reads: stretch })
}

// Puts a folder in a record's place, so that only that record can't be written.
pub fn block_record(name: Str) {
  remove_file("out/{name}")
  write_file("out/{name}/in_the_way", "")
}

// ## Killing a run

// Leaves rig a hot and unloaded, with nobody supervising it.
pub fn kill_during_the_soak() {
  wait_to_see(start_creep("a.json"), "soaking")
  kill()
  expect Lab.rig(0).setpoint == 650
}

// Leaves rigs a and b hot and loaded, with nobody supervising them.
pub fn kill_during_the_holds() {
  _ = start_creep("a.json b.json")
  wait(30s)
  kill()
  expect Lab.rig(0).load == 12000 and Lab.rig(1).load == 12000
}

// Each stage of a test that can be saved, and how to kill a run there.
pub table Stage    | faults: List<Fault> | signal_after: Str | kill_after: Str {
  checking         | [:hangs]            | ""                | "checking"
  checking_to_stop | [:hangs]            | "checking"        | "signal; checking"
  left_alone       | [:hangs]            | ""                | "no command was sent"
  heating          | []                  | ""                | "soaking"
  loading          | [:ignores_load]     | ""                | "applying the load"
  holding          | []                  | ""                | "counting"
  unloading        | [:jammed]           | "counting"        | "signal; unloading"
  cooling          | [:ignores_cool]     | "counting"        | "switching the furnace off"
  ended_early      | []                  | "counting"        | "unloaded, furnace off"
  completed        | []                  | ""                | "unloaded, furnace off"
}

pub fn kill_b_at(stage: Stage) {
  Lab.set_faults(1, stage.faults)
  first = start_creep("b.json")
  if stage.signal_after != "" {
    wait_to_see(first, stage.signal_after)
    first.signal(:term)
  }

  wait_to_see(first, stage.kill_after)
  wait(100ms)
  kill()
  expect saved("b.txt").contains(stage.kill_after)
}

// ## What was printed

// Returns what was printed about a rig as it ran, without the times.
pub fn messages(creep: HostProcess, name: Str) -> List<Text> {
  creep.stdout().lines().filter_map(line => copy (try line.cut_text("Z {name}: ").1))
}

pub fn alarms(creep: HostProcess) -> List<Text> {
  creep.stdout()
    .lines()
    .filter(line => line.contains("ALARM"))
    .map(line => copy line.cut(' ').1 else "")
}

// ## What was saved, and how the rigs were left

pub fn saved(name: Str) -> Text { read_file("out/{name}") else panic("it hasn't been saved") }

// Returns what rig a's saved report has after `label`.
pub fn saved_row(label: Str) -> Text { row_of(saved("a.txt"), label) }

// Returns the time and the words of each alarm in rig a's saved report.
pub fn listed_alarms() -> List<(Moment, Text)> {
  list = copy (saved("a.txt").cut_text("\nAlarms\n").1 else "")
  list.lines().map(line => {
    (at, words) = line.cut_text("  ")
    (time.parse(at) else panic("it begins with a time"), copy (words else ""))
  })
}

// A fake takes a new sample at each request, so this shows even a `read`.
pub fn rig_and_files(rig: Int) -> (FakeRig, List<List<u8>?>) {
  files = ["state", "csv", "txt"].map(kind => read_file_bytes("out/{name_of(rig)}.{kind}"))
  (Lab.rig(rig), files)
}

pub fn is_safely_off(rig: Int) -> Bool {
  fake = Lab.rig(rig)
  fake.setpoint is none and fake.demand == 0 and fake.load == 0
}

// ## Whole tests

test "three rigs run their tests at the same time" with scenarios {
  with_lab(() => {
    creep = start_creep("a.json b.json c.json")
    expect creep.wait_for_exit(70s) == 0 and creep.stderr() == ""
    for rig in 0..3 {
      expect is_safely_off(rig)
      expect messages(creep, name_of(rig)) == [
        "checking that the rig is unloaded",
        "heating",
        "soaking",
        "applying the load",
        "clock paused: applying the load, load out of tolerance",
        "counting qualified time",
        "complete; unloading",
        "complete; unloaded, switching the furnace off",
        "complete; unloaded, furnace off",
      ]
    }
  })
}

test "a change of date adds no qualified time, and a leap ahead is a gap" with scenarios {
  leap = each(-24h, 6s, 24h)
  with_lab(() => {
    creep = start_creep("a.json")
    wait(30s)
    move_clock(leap)
    expect creep.wait_for_exit(20s) is none and Lab.rig(0).load == 12000
    expect creep.wait_for_exit(20s) == 0
    expect creep.stdout().contains("clock paused: readings too far apart") == (leap > 0s)
  })
}

// The lines then go to standard error, in a way that only test/real_output.py can see.
test "the test goes on if its output is closed" with scenarios {
  with_lab(() => {
    creep = start_creep("a.json")
    wait_to_see(creep, "counting")
    creep.close_output()
    expect creep.wait_for_exit(1m) == 0 and is_safely_off(0)
  })
}
