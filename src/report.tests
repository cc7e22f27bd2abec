import ./bench { Bench, counting }
import ./lab { FakeRig }
import ./samples { at, usual }

test "the report accounts for every gap" {
  var bench = counting()
  bench.fake.faults = [:too_hot]
  bench.run(3)
  bench.fake.faults = []
  bench.run(10)
  bench.fake.faults = [:hangs]
  bench.run(25)
  bench.fake.faults = []
  expect bench.finish() == :completed
  expect write("a", bench.rig) == """
    Creep test on rig a
    Result       complete; unloaded, furnace off
    Temperature  650 C (647 to 653), with a soak of 10s
    Load         12000 N (11880 to 12120)
    Started      1970-01-01T00:00:00.000Z
    Hold         1m19s, from 1970-01-01T00:00:17.000Z to 1970-01-01T00:01:36.000Z
    Qualified    30s of 30s required
    Not counted  49s in 3 gaps
    Unloaded     confirmed at 1970-01-01T00:01:39.000Z

    Gaps
    1970-01-01T00:00:17.000Z to 1970-01-01T00:00:25.000Z   8s  applying the load, load out of tolerance
    1970-01-01T00:00:26.000Z to 1970-01-01T00:00:35.000Z   9s  above the band
    1970-01-01T00:00:39.000Z to 1970-01-01T00:01:11.000Z  32s  controller silent

    Alarms
    1970-01-01T00:00:59.000Z  conditions are bad, and no time is being counted

    """
}

test "a test that's stuck in a gap doesn't pass for a finished one" {
  var bench = counting()
  bench.fake.faults = [:hangs]
  bench.run(10)
  bench.interrupt()
  bench.run(30)
  text = write("a", bench.rig)
  expect text.contains("NOT FINISHED: stopped by a signal; unloading\n")
  expect text.contains("10s  controller silent\n") and not text.contains("confirmed at")
}

test "an hour that nobody watched is a gap, even if a signal comes before the next reading" {
  var bench = counting()
  bench.seconds += 3600
  bench.interrupt()
  expect bench.finish() == :interrupted
  expect write("a", bench.rig).contains("1h0m0s  readings too far apart\n")
}

test "a rig that was never loaded has no hold" {
  var bench = Bench { fake: FakeRig { faults: [:ignores_heat] } }
  expect bench.finish() == :heat_refused
  expect not write("a", bench.rig).contains("Qualified")
}

test "a report shows its program's trip from the start" {
  expect write("a", Rig.new(Program { ..usual, trip: 700.5 }, at(0)))
    .contains("Temperature  650 C (647 to 653), with a soak of 10s and a trip above 700.5 C\n")
}
