import ./bench { Bench, hold_of, t }
import ./report
import ./rig { Stop }
import ./samples { long_test }

const gauge = Gauge { length: 50, report_strains: [0.1, 0.5, 2], stop_at: 1, rate_over: 10h }
const to_one_percent = Program { ..long_test, gauge }

// The stretch is 0.2 mm at t = 0, and gains 0.00001 mm a second.
fn Bench.creep_through(edit self, seconds: Int) {
  @stretch_through(seconds, second => 200_000 + 10 * second)
}

test "the strain limit ends the test, and the unloading changes no result" {
  var bench = hold_of(to_one_percent)
  bench.creep_through(50010)
  bench.fake.extensometer_reads = each("0", "5")
  expect bench.finish() == :strain_limit and bench.rig.phase.stop()?.at == t(50010)
  expect bench.fake.commands == ["heat", "load", "unload", "unload", "cool"]
  expect report.write("a", bench.rig) == """
    Creep test on rig a
    Result       the strain limit was reached; unloaded, furnace off
    Temperature  650 C (647 to 653), with a soak of 10s
    Load         12000 N (11880 to 12120)
    Started      1970-01-01T00:00:00.000Z
    Hold         13h53m33s, from 1970-01-01T00:00:17.000Z to 1970-01-01T13:53:50.000Z
    Qualified    13h52m30s of 100h0m0s required
    Not counted  1m3s in 1 gap
    Unloaded     confirmed at 1970-01-01T13:53:53.000Z

    Strain
    Gauge length        50 mm
    Zero                0.2 mm at 1970-01-01T00:00:20.000Z
    Latest strain       1.0002%
    Time to 0.1%        1h22m20s
    Time to 0.5%        6h55m40s
    Time to 1%          13h52m20s
    Time to 2%          not reached
    Minimum creep rate  0.0720% per hour, from 0s to 10h0m0s

    Gaps
    1970-01-01T00:00:17.000Z to 1970-01-01T00:01:20.000Z  1m3s  applying the load, load out of tolerance

    """
}

test "a reading that completes the hold and confirms the limit completes the test" {
  var bench = hold_of(Program { ..to_one_percent, hold: 13h + 52m + 30s })
  bench.creep_through(50010)
  expect bench.rig.phase.stop() == Stop { at: t(50010), reason: :completed }
  expect bench.reported("Time to 1%") == "13h52m20s"
}

fn Bench.times(self) -> List<Text> {
  ["0.1", "0.5", "1", "2"].map(strain => @reported("Time to {strain}%"))
}

test "a spike that's shorter than confirm_for reaches no strain" {
  var bench = hold_of(to_one_percent)
  bench.creep_through(99)
  bench.stretch_through(109, _ => 5_000_000)
  expect bench.times() == List.filled(4, "not confirmed")
  bench.creep_through(50010)
  expect bench.rig.phase.stop() == Stop { at: t(50010), reason: :strain_limit }
  expect bench.times() == ["1h22m20s", "6h55m40s", "13h52m20s", "not reached"]
}

test "the stretch of a broken specimen isn't a strain" {
  var bench = hold_of(to_one_percent)
  bench.creep_through(25004)
  bench.fake.faults = [:broken_specimen]
  bench.fake.extensometer_reads = "5"
  expect bench.finish() == :ruptured and bench.reported("Latest strain") == "0.5001%"
  expect bench.times() == ["1h22m20s", "not confirmed", "not reached", "not reached"]
  expect bench.reported("Minimum creep rate") == "not measured"
}

test "a strain that's reached outside the band is in a gap" {
  var bench = hold_of(to_one_percent)
  bench.creep_through(3999)
  bench.fake.thermocouple_reads = "660"
  bench.creep_through(5999)
  bench.fake.thermocouple_reads = none
  bench.creep_through(50010)
  expect bench.times() == ["1h5m39s, in a gap", "6h21m19s", "13h17m59s", "not reached"]
  expect bench.reported("Minimum creep rate") == "0.0720% per hour, from 1h5m39s to 11h5m39s"
}

test "a restart keeps the zero and the times, and a strain from the outage is in a gap" {
  var bench = hold_of(to_one_percent)
  bench.creep_through(3 * 3600)
  bench.seconds += 5 * 3600
  bench.restart_from(bench.rig)
  bench.creep_through(8 * 3600 + 12)
  expect bench.reported("Zero") == "0.2 mm at {t(0)}"
  expect bench.times() == ["1h22m20s", "2h59m0s, in a gap", "not reached", "not reached"]
}

test "a strain is compared unrounded, and shown to four places" {
  (stretch, latest, time) = each(
    (249_999, "0.1000%", "not reached"),
    (250_000, "0.1000%", "not confirmed"),
    (200_025, "0.0000%", "not reached"),
    (200_075, "0.0002%", "not reached"),
    (199_990, "0.0000%", "not reached"),
    (-300_100, "-1.0002%", "not reached"),
  )
  var bench = hold_of(to_one_percent)
  bench.creep_through(0)
  bench.stretch_through(1, _ => stretch)
  expect bench.reported("Latest strain") == latest and bench.reported("Time to 0.1%") == time
}

test "a limit that's also listed is reported once, even before there's a zero" {
  bench = hold_of(Program { ..long_test, gauge: Gauge { ..gauge, stop_at: 0.5 } })
  expect report.write("a", bench.rig).contains("""
    Zero                not taken
    Latest strain       not measured
    Time to 0.1%        not reached
    Time to 0.5%        not reached
    Time to 2%          not reached
    Minimum creep rate  not measured
    """)
}
