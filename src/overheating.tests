import ./alarms { Raised }
import ./bench { Bench, hold_of, t }
import ./lab { FakeRig, Fault }
import ./report
import ./rig { Reason, Rig, Stop }
import ./samples { at, long_test }

const with_trip = Program { ..long_test, soak: 30m, trip: 700 }

// A healthy fake is in its band from its seventh second.
fn into_soak(seconds: Int) -> Moment { at(7 + seconds) }

// Returns a bench that has read 650 C for the first 100 s of its soak.
fn soaking(program: Program = with_trip) -> Bench {
  var bench = Bench { rig: Rig.new(program, at(0)) }
  bench.run(107)
  expect bench.rig.soak.streak?.first == into_soak(0)
  bench
}

// Returns a bench that has had good readings for the first 100 s of its hold.
fn holding() -> Bench {
  var bench = hold_of(Program { ..long_test, trip: 700 })
  bench.run_through(100)
  bench
}

fn Bench.read_for(edit self, seconds: Int, temperature: Str) {
  @fake.thermocouple_reads = temperature
  @run(seconds)
}

fn Bench.expect_overheating(self, from: Moment, highest: Str) {
  expect @reported("Overheated") == "from {from}, reaching {highest} C"
}

test "a furnace that overheats in the soak is switched off, and is never loaded" {
  var bench = soaking()
  for (seconds, temperature) in [(1, "700.001"), (3, "710"), (1, "720"), (6, "710")] {
    bench.read_for(seconds, temperature)
  }

  bench.read_for(10, each("710", "730"))
  expect bench.rig.phase.stop() == Stop { at: into_soak(111), reason: :overheated }
  expect bench.rig.alarms.raised == [Raised { at: into_soak(111), alarm: :overheated }]
  expect bench.fake.commands == ["heat", "cool"]
  expect bench.reported("Result") == "the furnace overheated; unloaded, furnace off"
  bench.expect_overheating(into_soak(101), "720")
}

test "a furnace at its trip, or one that has no trip, only raises the alarm" {
  (program, temperature) = each((with_trip, "700"), (Program { ..with_trip, trip: none }, "900"))
  var bench = soaking(program)
  bench.read_for(300, temperature)
  expect bench.rig.phase is :heating and not report.write("a", bench.rig).contains("Overheated")
  expect bench.rig.alarms.raised == [Raised { at: into_soak(161), alarm: :standing(:above_band) }]
}

test "a short spell, an old sample and a wild value don't end the test" {
  (seconds, temperature, then, faults) = each<(Int, Str, Str, List<Fault>)>(
    (10, "900", "650", []),
    (1, "900", "900", [:frozen]),
    (1, "9.9e37", "9.9e37", []),
  )
  var bench = soaking()
  bench.read_for(seconds, temperature)
  bench.fake.faults = faults
  bench.read_for(300, then)
  expect bench.rig.phase is :heating and not report.write("a", bench.rig).contains("Overheated")
}

test "a quiet thermocouple begins the wait again, and what came before is forgotten" {
  var bench = soaking()
  for (seconds, temperature) in [(5, "900"), (1, "null"), (20, "800")] {
    bench.read_for(seconds, temperature)
  }

  expect bench.rig.phase.stop() == Stop { at: into_soak(117), reason: :overheated }
  bench.expect_overheating(into_soak(107), "800")
}

test "so does a long silence or a restart" {
  var bench = holding()
  bench.read_for(9, "900")
  if each(false, true) { bench.restart_from(bench.rig) } else { bench.seconds += 5 }
  since = at(bench.seconds)

  // The first reply after either isn't fresh.
  bench.read_for(20, "800")
  expect bench.rig.phase.stop() == Stop { at: since + 12s, reason: :overheated }
  bench.expect_overheating(since + 2s, "800")
}

test "it takes confirm_for, whatever the other sensors say" {
  (confirm_for, ends_at) = each((10s, 111), (3s, 104))
  var bench = soaking(Program { ..with_trip, confirm_for })
  bench.fake.faults = [each(Fault.no_extensometer, :no_load_cell)]
  bench.read_for(20, "900")
  expect bench.rig.phase.stop() == Stop { at: into_soak(ends_at), reason: :overheated }
}

test "the wait begins with the reading that passes the first check" {
  var bench = Bench { rig: Rig.new(with_trip, at(0)), fake: FakeRig { faults: [:no_load_cell] } }
  bench.read_for(30, "900")
  expect bench.rig.phase is :checking
  bench.fake.faults = []
  expect bench.finish() == :overheated and bench.rig.phase.stop()?.at == at(41)
  bench.expect_overheating(at(31), "900")
}

test "a furnace that overheats in the hold is unloaded first, and no more time is counted" {
  var bench = holding()
  bench.read_for(11, "900")
  expect bench.rig.phase == :unloading(Stop { at: t(111), reason: :overheated })
  bench.read_for(100, "650")
  expect bench.fake.commands == ["heat", "load", "unload", "unload", "cool"]
  expect bench.rig.ledger is some(book)
    and book.qualified == 40s
    and book.gaps() is [_, gap]
    and (gap.from, gap.to) == (t(100), t(111))
    and gap.causes == [:too_hot]
}

test "even an overheating furnace stays on until the unloading is confirmed" {
  (start, fault) = each((holding(), Fault.jammed), (soaking(), Fault.no_load_cell))
  var bench = start
  bench.fake.faults = [fault]
  bench.read_for(300, "900")
  expect bench.rig.phase is :unloading(_) and bench.fake.setpoint == 650
  expect bench.rig.alarms.standing == :not_unloaded

  bench.fake.faults = []
  expect bench.finish() == :overheated and bench.fake.setpoint is none
}

test "another end at the confirming reading is the result, and the overheating is reported" {
  reason = each(Reason.ruptured, :load_changed, :switched_off)
  var bench = if reason is :switched_off { soaking() } else { holding() }
  first = at(bench.seconds + 1)
  if reason is :ruptured { bench.fake.faults = [:broken_specimen] }
  bench.read_for(10, "900")
  if reason is :load_changed { bench.fake.load_by_hand(9000) }
  if reason is :switched_off { bench.fake.heat_by_hand(none) }
  bench.read_for(1, "901")
  expect bench.rig.phase.stop() == Stop { at: first + 10s, reason }
  bench.expect_overheating(first, "901")
}

test "a test that was already ending keeps its result, and the overheating is reported" {
  var bench = hold_of(Program { ..long_test, hold: 40s, trip: 700 })
  bench.fake.faults = [each(Fault.jammed, :ignores_cool)]
  bench.run_through(100)
  bench.read_for(20, "900")
  bench.fake.faults = []
  expect bench.finish() == :completed
  bench.expect_overheating(t(101), "900")
}

test "alarms with one time are listed as the standing one, overheating and heating again" {
  var bench = holding()
  bench.fake.faults = [:jammed]
  bench.interrupt()
  bench.run_through(149)
  bench.read_for(10, "900")
  bench.fake.setpoint = none
  bench.run(1)
  expect report.write("a", bench.rig).ends_with("""

    Alarms
    {t(160)}  unloading is not confirmed, so the furnace is being kept on
    {t(160)}  the furnace has overheated
    {t(160)}  the furnace was off or turned down, and is being heated again from 900 C

    """)
}
