import ./bench { counting }

test "a row has the latest reading, with a blank for a quiet sensor" {
  var bench = counting()
  expect row(bench.rig) == "1970-01-01T00:00:26.000Z,holding,yes,1.000,650.000,12000.000,0.000008\n"
  bench.fake.faults = [:no_thermocouple]
  bench.run(1)
  expect row(bench.rig) == "1970-01-01T00:00:27.000Z,holding,no,1.000,,12000.000,0.000009\n"
}

test "an old reading is never logged as a new one" {
  var bench = counting()
  bench.fake.faults = [each(:frozen, :hangs)]
  bench.run(1)
  expect row(bench.rig) is none
}
