import ./bench { Bench, hold_of }
import ./program { Gauge, Program }
import ./samples { long_test }

fn measuring(rate_over: Duration, hold: Duration = 100h) -> Bench {
  gauge = Gauge { length: 50, report_strains: [], stop_at: none, rate_over }
  hold_of(Program { ..long_test, hold, gauge })
}

fn Bench.rate(self) -> Text { @reported("Minimum creep rate") }

// Primary, secondary and tertiary creep.
fn three_stages(second: Int) -> Int {
  30 * min(second, 3660) + 10 * (second - 3660).clamp(0, 3600) + 20 * max(second - 7260, 0)
}

test "the minimum is the slowest whole window, and the hold's last reading can end one" {
  (hold, rate) = each(
    (3h, "0.0720% per hour, from 1h0m0s to 2h0m0s"),
    (2h, "0.0720% per hour, from 1h0m0s to 2h0m0s"),
    (2h - 1s, "0.216% per hour, from 0s to 1h0m0s"),
    (59m, "not measured"),
  )
  var bench = measuring(1h, hold)
  bench.stretch_through(4 * 3600, three_stages)
  expect bench.finish() == :completed and bench.rate() == rate
}

test "the earliest window wins a tie" {
  var bench = measuring(7s)
  bench.stretch_through(600, second => 200_001 + 7 * second)
  expect bench.rate() == "0.0504% per hour, from 0s to 7s"
}

// The ends alone would give 0. The fit is -0.5 * 1000 / 5 millionths of a millimeter a second.
test "every reading in a window counts, and a rate can be negative" {
  var bench = measuring(3s)
  bench.stretch_through(63, second => if second == 61 { 1000 } else { 0 })
  expect bench.rate() == "-0.720% per hour, from 0s to 3s"
}

test "a pause or a restart discards the unfinished window, and keeps the minimum" {
  var bench = measuring(100s)
  bench.stretch_through(160, second => 20 * second)
  bench.stretch_through(259, _ => 3200)
  if each(true, false) {
    bench.restart_from(bench.rig)
  } else {
    bench.fake.thermocouple_reads = "660"
  }

  bench.run(1)
  bench.fake.thermocouple_reads = none
  bench.stretch_through(420, second => 10 * second)
  expect bench.rate() == "0.144% per hour, from 0s to 1m40s"
  bench.stretch_through(421, second => 10 * second)
  expect bench.rate() == "0.0720% per hour, from 3m19s to 4m59s"
}

test "the wildest stretches that a sensor can send are still worked out" {
  var bench = measuring(1s)
  bench.stretch_through(60, _ => Int.max_value())
  bench.stretch_through(61, _ => -Int.max_value())
  expect bench.rate() == "-133000000000000000% per hour, from 0s to 1s"
  expect bench.reported("Latest strain") == "-36893488147419.1032%"
}
