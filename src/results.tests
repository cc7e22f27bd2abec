// Compares a hold's results with a slow model of them, which is written from the rules' words and
// looks back over every fresh reading.
import ./bench { Bench, hold_of }
import ./lab { Fault }
import ./program { Gauge, Program }
import ./protocol { Status }
import ./rig { Reason }
import ./samples { usual }

const gauge = Gauge {
  length: 0.1,
  report_strains: [0.005, 0.02, 0.15],
  stop_at: 0.1,
  rate_over: 4s,
}

const quick = Program { ..usual, hold: 60s, steady_for: 2s, confirm_for: 3s, gauge, trip: 700 }

// `run` counts restarts. `stint` counts the times that the clock has started, and is none in a gap.
data Fresh { at: Moment, status: Status, qualified: Duration, added: Bool, run: Int, stint: Int? }

fn is_within(reading: Fresh, low: Int, high: Int) -> Bool {
  reading.status.load_n is some(load) and low * 1000 <= load.units <= high * 1000
}

fn bears_load(reading: Fresh) -> Bool { is_within(reading, 11880, 12120) }

fn stretch_of(reading: Fresh) -> Int? {
  if bears_load(reading) { reading.status.stretch_mm?.units } else { none }
}

// Returns the first confirming reading.
fn confirming(readings: [Fresh], shows: fn(Fresh) -> Bool) -> Fresh? {
  for first, start in readings {
    for index in first..readings.size {
      reading = readings[index]
      if not shows(reading) or reading.run != start.run { break }
      if index > first and reading.at - readings[index - 1].at > 5s { break }
      if reading.at - start.at >= 3s { return start }
    }
  }

  none
}

fn rupture(readings: [Fresh]) -> Fresh? {
  loaded = try readings.find_where(bears_load)
  confirming(readings[loaded..], reading => is_within(reading, -50, 50))
}

// Over 0.1 mm, a millionth of a millimeter is a thousandth of a percent.
fn reached(readings: [Fresh], thousandths: Int) -> Fresh? {
  zero = try readings.filter_map(stretch_of).first()
  confirming(readings, reading => {
    stretch_of(reading) is some(stretch) and stretch - zero >= thousandths
  })
}

fn overheating(readings: [Fresh]) -> Fresh? {
  confirming(readings, reading => reading.status.temperature_c is some(degrees) and degrees > 700)
}

fn end_of(readings: [Fresh]) -> Reason? {
  if readings.any(reading => reading.qualified >= 60s) { return :completed }
  if rupture(readings) is not none { return :ruptured }
  if reached(readings, 100) is not none { return :strain_limit }
  if overheating(readings) is not none { :overheated } else { none }
}

data Fit { from: Duration, to: Duration, rise: Int, run: Int }

// The least-squares slope is the mean of the slopes between pairs, weighted by their times squared.
fn fit(window: [Fresh]) -> Fit {
  var rise = 0, run = 0
  for one in window {
    for other in window {
      seconds = (one.at - other.at).seconds()
      (some(here), some(there)) = (stretch_of(one), stretch_of(other)) else panic("they're good")
      rise += seconds * (here - there)
      run += seconds * seconds
    }
  }

  Fit { from: window[0].qualified, to: window[window.size - 1].qualified, rise, run }
}

fn slowest(readings: [Fresh]) -> Fit? {
  var fits = List<Fit>(), start = 0
  for index, reading in readings {
    if reading.stint is none or reading.stint != readings[start].stint {
      start = index
    } else if reading.at - readings[start].at >= 4s {
      fits.push(fit(readings[start..index + 1]))
      start = index
    }
  }

  fits.first_where(one => fits.all(other => one.rise * other.run <= other.rise * one.run))
}

table Condition | load: Str | faults: List<Fault> {
  good          | "12000"   | []
  just_good     | "11880"   | []
  hot           | "12120"   | [:too_hot]
  low           | "50.001"  | []
  gone          | "-50"     | [:no_thermocouple]
  no_load_cell  | "null"    | []
  no_stretch    | "12000"   | [:no_extensometer]
  frozen        | "12000"   | [:frozen]
  silent        | "12000"   | [:hangs]
}

type Seconds = Int where 1 <= it <= 9
type Gain = Int where -3 <= it <= 6
type Step = creep(Seconds, Gain) | spell(Condition, Seconds, Gain) | restart

data Trial { bench: Bench, readings: List<Fresh> = [], stretch: Int = 500, run: Int = 0 }

fn Trial.play(edit self, condition: Condition, seconds: Int, gain: Int) {
  for _ in 0..seconds {
    if @bench.rig.phase.stop() is not none { return }
    @stretch += gain
    @bench.fake.faults = condition.faults
    @bench.fake.load_cell_reads = condition.load
    @bench.fake.extensometer_reads = if condition is :no_stretch { "null" } else { "{@stretch}e-6" }
    had = @bench.rig.ledger?.qualified
    @bench.run(1)
    book = @bench.rig.ledger else panic("it's in its hold")
    if @bench.rig.fresh_reading() is some(reading) {
      @readings.push(Fresh {
        at: reading.at,
        status: reading.status,
        qualified: book.qualified,
        added: book.qualified != had,
        run: @run,
        stint: if book.pause is none { book.closed_gaps.size } else { none },
      })
    }

    expect @bench.rig.phase.stop()?.reason == end_of(@readings)
  }
}

fn Trial.restart(edit self) {
  @bench.restart_from(@bench.rig)
  @run += 1
}

test "whatever the sensors say, the results are the model's" (steps: List<Step>) {
  var trial = Trial { bench: hold_of(quick) }
  for step in steps {
    match step {
      :creep(seconds, gain) => trial.play(:good, seconds, gain)
      :spell(condition, seconds, gain) => trial.play(condition, seconds, gain)
      :restart => trial.restart()
    }
  }

  (readings, rig) = (trial.readings, trial.bench.rig)
  expect rig.rupture.confirmation.confirmed?.at == rupture(readings)?.at
  if rupture(readings) is not none {
    loaded =
      readings.last_where(one => one.status.load_n is not none and not is_within(one, -50, 50))
    expect rig.rupture.last_loaded == loaded?.at
  }

  strained = readings.filter(reading => stretch_of(reading) is not none)
  expect rig.strains.zero?.at == strained.first()?.at
  expect rig.strains.zero?.stretch == strained.first()?.status.stretch_mm
  expect rig.strains.latest == strained.last()?.status.stretch_mm
  expect rig.strains.marks(gauge).map(mark => {
    mark.confirmation.confirmed.map(first => (first.qualified, first.is_in_gap))
  })
    == [5, 20, 100, 150].map(strain => {
      reached(readings, strain).map(first => (first.qualified, not first.added))
    })

  expect (rig.strains.rate.minimum is none) == (slowest(readings) is none)
  if rig.strains.rate.minimum is some(slope) and slowest(readings) is some(model) {
    expect (slope.from, slope.to) == (model.from, model.to)

    // A thousandth of a percent each second is 3.6% an hour.
    (numerator, denominator) = slope.percent_per_hour(gauge.length)
    expect numerator.mul_int(10 * model.run) == denominator.mul_int(36 * model.rise)
  }
}

table Thermocouple | reads: Str {
  in_band          | "650"
  at_trip          | "700"
  just_over        | "700.001"
  over             | "800"
  far_over         | "900"
  wild             | "9.9e37"
}

// These are short, so that a wait often takes in several.
type Brief = Int where 1 <= it <= 3
type Heating = reads(Thermocouple, Condition, Brief) | silence(Seconds) | restart

test "whatever the thermocouple says, the overheating is the model's" (steps: List<Heating>) {
  var trial = Trial { bench: hold_of(quick) }
  for step in steps {
    match step {
      :reads(thermocouple, condition, seconds) => {
        trial.bench.fake.thermocouple_reads = thermocouple.reads
        trial.play(condition, seconds, 0)
      }
      :silence(seconds) => trial.play(:silent, seconds, 0)
      :restart => trial.restart()
    }
  }

  (readings, found) = (trial.readings, trial.bench.rig.overheating)
  expect found.confirmation.confirmed?.at == overheating(readings)?.at

  // The trial ends at the reading that confirms it.
  if overheating(readings) is some(first) {
    since = readings.filter(reading => reading.at >= first.at)
    expect found.highest == since.filter_map(reading => reading.status.temperature_c).max()
  }
}
