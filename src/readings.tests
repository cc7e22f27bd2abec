import ./samples { at, hot_and_loaded, reading, usual }

fn verdict_on(status: Status, needs_load: Bool = true) -> Verdict {
  judge(reading(0, hot_and_loaded), reading(1, status), usual, needs_load)
}

test "the edges of the band and of the load's tolerance are inside them" {
  expect verdict_on(Status { ..hot_and_loaded, temperature_c: 647, load_n: 11880 }) == :good
  expect verdict_on(Status { ..hot_and_loaded, temperature_c: 653, load_n: 12120 }) == :good
  expect verdict_on(Status { ..hot_and_loaded, temperature_c: 646.999 }) == :bad(:too_cold)
  expect verdict_on(Status { ..hot_and_loaded, temperature_c: 653.001 }) == :bad(:too_hot)
  expect verdict_on(Status { ..hot_and_loaded, load_n: 11879.999 }) == :bad(:wrong_load)
  expect verdict_on(Status { ..hot_and_loaded, load_n: 12120.001 }) == :bad(:wrong_load)
}

test "every sensor has to be reading, even during the soak" {
  needs_load = each(true, false)
  expect verdict_on(Status { ..hot_and_loaded, temperature_c: none }, needs_load)
    == :bad(:no_temperature)
  expect verdict_on(Status { ..hot_and_loaded, load_n: none }, needs_load) == :bad(:no_load)
  expect verdict_on(Status { ..hot_and_loaded, stretch_mm: none }, needs_load) == :bad(:no_stretch)
  expect verdict_on(Status { ..hot_and_loaded, load_n: 0 }, needs_load: false) == :good
}

test "a reading is fresh only if it's a new sample, soon after another" {
  first = reading(0, hot_and_loaded)
  expect judge(none, first, usual, true) == :nothing_new(none)
  expect judge(first, Reading { ..first, at: at(1) }, usual, true) == :nothing_new(:frozen)
  expect judge(first, reading(5, hot_and_loaded), usual, true) == :good
  expect judge(first, reading(6, hot_and_loaded), usual, true) == :nothing_new(none)
}

const unloaded = Status { ..hot_and_loaded, demand_n: 0, load_n: 0 }

fn confirms(status: Status) -> Bool {
  confirms_unloading(reading(0, unloaded), reading(1, status), usual)
}

test "unloading is confirmed by the load sensor alone" {
  expect confirms(Status { ..unloaded, load_n: 50, temperature_c: none, stretch_mm: none })
  expect confirms(Status { ..unloaded, load_n: -50 })
  expect not confirms(Status { ..unloaded, load_n: 50.001 })
  expect not confirms(Status { ..unloaded, load_n: -50.001 })
  expect not confirms(Status { ..unloaded, load_n: none })
  expect not confirms(Status { ..unloaded, demand_n: 12000 })
}

test "a sample that may be from before the unloading doesn't confirm it" {
  first = reading(0, unloaded)
  expect not confirms_unloading(reading(0, hot_and_loaded), reading(1, unloaded), usual)
  expect not confirms_unloading(first, Reading { ..first, at: at(1) }, usual)
  expect not confirms_unloading(first, reading(6, unloaded), usual)
}

test "no reading is too wild to judge" (earlier: Reading?, later: Reading) {
  is_good = judge(earlier, later, usual, true) is :good
  expect not (is_good and confirms_unloading(earlier, later, usual))
}
