import codec
import settings
import system
import ./bench { Bench, counting, t }
import ./lab { FakeRig }
import ./program_file { Fields, default_times, program_text }
import ./report
import ./samples { at }

// Writes rig a's program in the test's folder, and reads it as main does.
fn rig_a(fields: Fields = Fields {}) -> Assignment {
  io.save("a.json", program_text(0, fields))
  settings.load(() => program.read_all(["a.json"]))[0]
}

with Fs, Disk, FileInfo, FileControl = system.FakeDisk.new()

fn resumed_test(assignment: Assignment) -> Rig? {
  if load(".", assignment) is :resumed(rig) { rig } else { none }
}

// Saves `contents` as rig a's progress with each bit changed in turn.
fn for_each_changed_bit(contents: [u8], check: fn()) {
  for index, byte in contents {
    for bit in 0..8 {
      var changed = copy contents
      changed[index] = byte ^ (u8(1) << bit)
      io.save("a.state", changed)
      check()
    }
  }
}

test "progress reads back as it was saved, and is damaged if any bit has changed" {
  assignment = rig_a()
  rig = counting().rig
  save(".", assignment, rig)
  expect resumed_test(assignment)?.ledger == rig.ledger
  for_each_changed_bit(io.read("a.state"), () => {
    expect load(".", assignment) fails Unwatched { .. }
  })
}

// A hold, as it was saved before progress had a checksum.
const first_format: Str = """
  gjkFu95OMTI3LjAuMC4xOjcwMDCKtjVPW+dqXHkEtnjo8PIx9Xv1pfYe4IxqQKFoBo/0Bn4h7j4MQvZPqlnXi12cHp8o
  uge+7r9+5M7zVfUbAC0xARqAhB4ZUMMaQEtMGoCWmBrI9gkaQEa1GoCWmBpY3wkaEOsJGkBCDxoAG7cbgMPJARpAS0wa
  wO+4HvguCD6haAYe4IxqQKFoBgLAUWqGahLJLPU1xVnnagmjGgAk9IGcOoLAkPi7HqAdKj+haAYe4IxqQKFoBh7gjGpA
  oWgGoQNhCrgVnCYe4Gh2P6FoBh7gVvw+oWgGYsABe8C6Kh7gVvw+oWgG4OABYA==
  """

fn old_progress(base64: Str = first_format) -> List<u8> {
  codec.from_base64(base64.replace("\n", "")) else panic("it's base64")
}

test "progress in the first format is resumed with its unchanged program" {
  assignment = rig_a()
  io.save("a.state", old_progress())
  expect resumed_test(assignment) is some(rig)
    and rig.phase is :holding
    and rig.ledger?.qualified == 16s
}

// A panic would end every rig's test.
test "no changed bit in the first format makes a resumed test panic" {
  assignment = rig_a()
  for_each_changed_bit(old_progress(), () => {
    var rig = (resumed_test(assignment) catch _ { none }) else return
    rig.resume(rig.updated)
    expect not rig.is_counting()
  })
}

// These two were saved before ruptures were detected. The first has 16 s of qualified time, and no
// load since its 41st second. The second never had a load.
const broken_in_a_gap: Str = """
  gk6Fh6tY+4I5BbveTjEyNy4wLjAuMTo3MDAwirY1T1vnalx5BLZ46PDyMfV79aX2G8BfOwSQ9AZ+Ie4+DEL2T6pZD1rX
  i12cHp8ouge+7r9+5M7zVfUbAC0xARqAhB4ZUMMaQEtMGoCWmBrI9gkcACCdtAYaQEa1GoCWmBpY3wkaEOsJGkBCDxoA
  G7cbgMPJARpAS0wawO+4ABtAnHECAsBRaoZqEsks9TXFWedqCaMaACT0gZw64BvAXzsEoQNhCrgVnCYbQHh9ARtAZgMB
  YsABe8C6KhtAZgMBg2EKuBWcJhvAXzsEG0CccQJhwLoqwMWgAaECrUIx9RtAyaIDwMWgG6Pvt+w=
  """

const never_loaded: Str = """
  gk6Fh6tY1II5BbveTjEyNy4wLjAuMTo3MDAwirY1T1vnalx5BLZ46PDyMfV79aX2G0B4fQGQ9AZ+Ie4+DEL2T6pZD1rX
  i12cHp8ouge+7r9+5M7zVfUbAC0xARqAhB4ZUMMaQEtMGoCWmBrI9gkcACCdtAYaQEa1GoCWmBpY3wkaEOsJGkBCDxoA
  G7cbgMPJARpAS0wawO+4ABtAZgMBAsBRaoZqEsks9TXFWedqCaMAgZw64BtAeH0BYBtAZgMBg2EKuBWcJhtAeH0BG0Bm
  AwFiwAF7wLoq4AFgG/w3JZc=
  """

// Resumes that progress at its 100th second, on a rig that measures no load.
fn resumed_with_no_load(assignment: Assignment, base64: Str) -> Bench {
  io.save("a.state", old_progress(base64))
  fake = FakeRig { faults: [:broken_specimen], setpoint: 650, temperature: 650, demand: 12000 }
  var bench = Bench { fake, seconds: 100 }
  bench.restart_from(resumed_test(assignment) else panic("it was in its hold"))
  bench
}

test "older progress with qualified time can end in rupture" {
  assignment = rig_a()
  var bench = resumed_with_no_load(assignment, broken_in_a_gap)
  expect bench.finish() == :ruptured and bench.rig.ledger?.qualified == 16s
  expect bench.rig.rupture.last_loaded == at(41)
  expect bench.rig.rupture.confirmation.confirmed?.at == at(102)
}

test "so can a running clock in the first format" {
  assignment = rig_a()
  io.save("a.state", old_progress())
  saved = resumed_test(assignment) else panic("it was in its hold")
  fake = FakeRig { faults: [:broken_specimen], setpoint: 650, demand: 12000 }
  var bench = Bench { fake, seconds: (saved.updated - at(0)).seconds() + 1 }
  bench.restart_from(saved)
  expect bench.finish() == :ruptured and bench.rig.rupture.last_loaded == saved.ledger?.through
}

test "older progress that never had its load can't" {
  assignment = rig_a()
  var bench = resumed_with_no_load(assignment, never_loaded)
  bench.run(100)
  expect bench.rig.phase is :holding and bench.rig.alarms.standing == :not_counting
}

// A hold with 1 s of qualified time, as it was saved before programs had a `trip_c`.
const before_trips: Str = """
  gk6Fh6tZFwGCOQW73k4xMjcuMC4wLjE6NzAwMIy2NU9b52pcee55r4wEtnjo8PIx9Xv1pfYbgLqMAZL0Bn4h7j4MQvZP
  qlkPWteLlIxdnB6fqaEouge+7r9+5M7zVfUbAC0xARqAhB4ZUMMaQEtMGoCWmBrI9gkcACCdtAYaQEa1GoCWmBqAlpga
  WN8J4BoQ6wkaQEIPGgAbtxuAw8kBGkBLTBrA77gAG4C6jAGCHUrVahuAuowBga5X4IU2A+QyDGwjwe7r4IF2seDgYIGu
  V+ACwFFqhmoSySz1NcVZ52oJoxpAQg+BnDqCwJD4uxsALTEBG4C6jAEbgLqMAaEDYQq4FZwmG0B4fQEbQGYDAWLAAXvA
  uiobQGYDAeDgAWAblqYIKg==
  """

test "progress from before trip_c is resumed with its unchanged program, and no other" {
  assignment = rig_a()
  io.save("a.state", old_progress(before_trips))
  expect load(".", rig_a(Fields { trip_c: 700 })) fails error.Error { .. }

  saved = resumed_test(assignment) else panic("it was in its hold")
  expect saved.ledger?.qualified == 1s
  var bench = counting()
  bench.restart_from(saved)
  expect bench.finish() == :completed
}

// An overheated test that was still unloading, as it was saved before overheating had an alarm.
const overheated_with_no_alarm: Str = """
  gk6Fh6tZTwGCOQW73k4xMjcuMC4wLjE6NzAwMI19DLY1T1vnalx57nmvjAS2eOjw8jH1e/Wl9oLVaqaFga5Xg2oSrUJp
  qhpAS0wbwAXZAQEaoLsNG0ClrgKT9AZ+Ie4+DEJ+Q/ZPqlkPWteLlIxdnB6fqaEouge+7r9+5M7zVfUbAC0xARqAhB4Z
  UMMaQEtMGmCuChqAlpgayPYJHAAgnbQGGkBGtRqAlpgagJaYGljfCeAaEOsJGkBCDxoAG7cbgMPJARpAS0wawO+4ABuA
  w8kBgh1K1WobQJxxAoGuV+CFNgPkMgxsI8Hu6+CBdrHg4GCBrlfgBMHkWoKtQrqmG0CccQLALVCGahLJLPU1xVnnagmj
  GkBLTIGcOuAbQJxxAqEDYQq4FZwmG0B4fQEbQGYDAWLAAXvAuiobQGYDAYNhCrgVnCYbQJxxAhuAw8kBYcAZb+ABYBvK
  Km6l
  """

test "overheating that an earlier build saved gets its alarm on resuming, and only one" {
  assignment = rig_a(Fields { trip_c: 700 })
  io.save("a.state", old_progress(overheated_with_no_alarm))
  var bench = Bench { seconds: 100 }
  bench.restart_from(resumed_test(assignment) else panic("it was unloading"))
  alarm = "{at(100)}  the furnace has overheated\n"
  expect report.write("a", bench.rig).ends_with("\nAlarms\n{alarm}")

  bench.run(1)
  bench.restart_from(bench.rig)
  expect bench.finish() == :overheated
  overdue = "{at(101)}  unloading is not confirmed, so the furnace is being kept on\n"
  expect report.write("a", bench.rig).ends_with("\nAlarms\n{alarm}{overdue}")
  expect bench.reported("Overheated") == "from {at(31)}, reaching 900 C"
}

// A jammed test with an alarm of each kind, as it was saved while each kind had its own field.
const with_three_alarms: Str = """
  gk6Fh6tZfgGCOQW73k4xMjcuMC4wLjE6NzAwMJBsAH0MRSm2NU9b52pcee55r4wEtv+9eOjw8jH1e/Wl9gCC1WqmhYGu
  V4NqEq1CaaobAFpiAhtAUDYHARqguw2hArgVrUIaoLsNG8DmzgcbAMLrC5P0Bn4h7j4MQn5D9k+qWQ9a14uUjF2cHp+p
  oSi6B77uv37kzvNV9RsAh5MDGoCEHhlQwxpAS0waYK4KGoCWmBrI9gkcACCdtAYaQEa1GoCWmBqAlpgaWN8J4BoQ6wka
  QEIPGgAbtxwAEKzRUxsAh5MDGsDvuAAbAA4nB4IdStVqG8DmzgeBrlfghTYD5DIMbCPB7uvggXax4OBgga5X4BglG8Dm
  zgfB5FqCrUK6phvA5s4HwC1QhmoSySz1NcVZ52oJoxsAWmICgZw64BvA5s4HoQNhCrgVnCYbALTEBBtAZgMBYsABe8C6
  KhtAZgMBg2EKuBWcJhvA5s4HGwAOJwdhwBlvwPMGAaECrUIx9RvAbWILwPMGG3m3xHw=
  """

test "alarms that an earlier build saved are listed once each, with their times and order" {
  assignment = rig_a(Fields { ..default_times, hold: "100h", trip_c: 700, log_every: "10s" })
  io.save("a.state", old_progress(with_three_alarms))
  var bench = Bench { seconds: 300 }
  bench.restart_from(resumed_test(assignment) else panic("it was unloading"))
  expect bench.rig.alarms.standing == :not_unloaded and bench.finish() == :overheated
  expect report.write("a", bench.rig).ends_with("""

    Alarms
    {t(111)}  the furnace has overheated
    {t(111)}  the furnace was off or turned down, and is being heated again from 900 C
    {t(171)}  unloading is not confirmed, so the furnace is being kept on

    """)
}
