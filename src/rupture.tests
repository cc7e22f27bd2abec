import ./alarms { Raised }
import ./bench { Bench, hold_of, t }
import ./lab { FakeRig, Fault }
import ./report
import ./rig { Stop }
import ./samples { long_test }

// Two hours of good readings, through t = 7200s.
fn two_hours_in() -> Bench {
  var bench = hold_of(long_test)
  bench.run_through(7200)
  bench
}

fn Bench.snap(edit self) {
  @fake.faults = [:broken_specimen, :no_thermocouple, :no_extensometer]
  @fake.load_cell_reads = "50"
}

test "a rupture ends the test whatever the other sensors say, with the usual shutdown" {
  var bench = two_hours_in()
  bench.snap()
  expect bench.finish() == :ruptured and bench.rig.phase.stop()?.at == t(7211)
  expect bench.rig.alarms.raised == [] and bench.fake.commands == ["heat", "load", "unload", "cool"]

  text = report.write("a", bench.rig)
  expect text.contains("Result       the specimen ruptured; unloaded, furnace off\n")
  expect text.contains("broke between {t(7200)} and {t(7201)}, after 1h59m0s qualified\n")
}

test "a broken specimen stays hot until its unloading is confirmed" {
  var bench = two_hours_in()
  bench.snap()
  bench.run_through(7211)
  bench.fake.load_cell_reads = "null"
  bench.run(300)
  expect bench.rig.phase == :unloading(Stop { at: t(7211), reason: :ruptured })
  expect bench.fake.setpoint == 650
  expect bench.rig.alarms.raised == [Raised { at: t(7271), alarm: :standing(:not_unloaded) }]
}

test "a load that's gone for less than confirm_for is only a gap" {
  var bench = two_hours_in()
  bench.fake.load_cell_reads = "0"
  bench.run_through(7210)
  bench.fake.load_cell_reads = none
  bench.run(100)
  expect bench.rig.is_counting() and not report.write("a", bench.rig).contains("broke")
  expect bench.rig.ledger?.gaps() is some([_, gap]) and gap.causes == [:wrong_load]
}

test "a load that's only low, a quiet sensor and an old sample are only gaps" {
  (load, faults) =
    each<(Str, List<Fault>)>(("50.001", []), ("-50.001", []), ("null", []), ("0", [:frozen]))
  var bench = two_hours_in()
  bench.fake.load_cell_reads = load
  bench.run(1)
  bench.fake.faults = faults
  bench.run(300)
  expect bench.rig.phase is :holding and bench.rig.alarms.standing == :not_counting
}

test "a frame that never takes up its load hasn't ruptured" {
  var bench = Bench { fake: FakeRig { faults: [each(Fault.broken_specimen, :sags)] } }
  bench.run(100)
  bench.fake.faults = [:broken_specimen]
  bench.run(100)
  expect bench.rig.phase is :holding and bench.rig.alarms.standing == :not_counting
}

test "a load that's released at the rig isn't a rupture, even at the last moment" {
  var bench = two_hours_in()
  bench.snap()
  bench.run(each(0, 10))
  bench.fake.load_by_hand(0)
  expect bench.finish() == :load_changed and not report.write("a", bench.rig).contains("broke")
}

test "it broke after the last reading that measured a load, even in a gap" {
  var bench = hold_of(long_test)
  for (load, through) in [("12000", 0), ("51", 20), ("0", 25), ("null", 30), ("-50", 50)] {
    bench.fake.load_cell_reads = load
    bench.run_through(through)
  }

  expect bench.rig.phase.stop() == Stop { at: t(41), reason: :ruptured }
  expect report.write("a", bench.rig).contains("between {t(20)} and {t(31)}, after 0s qualified")
}

test "a restart remembers the load, and begins the wait again" {
  var bench = hold_of(long_test)
  bench.run_through(5)
  bench.snap()
  bench.run_through(15)
  bench.restart_from(bench.rig)

  // The first reply after a restart isn't fresh.
  expect bench.finish() == :ruptured and bench.rig.phase.stop()?.at == t(27)
  expect report.write("a", bench.rig).contains("between {t(5)} and {t(17)}")
}
