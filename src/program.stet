// A technician's program for one rig, and the file that it's written in.
import json { Json }
import settings
import system
import time { NanoDuration }

pub type Celsius = Decimal(3)
pub type Newtons = Decimal(3)
pub type Percent = Decimal(3)
pub type Length = Decimal(3)

// A rig's name is used in file names, so it's kept to characters that are safe there.
pub type Name = Text where is_name(it), "must be 1 to 64 letters, digits, dashes or underscores"

fn is_name(text: Str) -> Bool {
  1 <= text.size <= 64 and text.bytes.all(c => c.is_letter() or c.is_digit() or c is '-' | '_')
}

pub type Interval = Duration where it > 0s

const usual_soak_leeway = 8h
const usual_confirm_for = 10s
const usual_rate_over = 10h

pub type GaugeLength = Length where it > 0, "must be above 0"
pub type Strain = Percent where it > 0, "must be above 0"

// What a program asks to be told about strain.
pub data Gauge {
  length: GaugeLength,
  report_strains: List<Strain>,
  stop_at: Strain?,
  rate_over: Duration,
}

// README.md says what each field means. `soak_leeway` is how much longer `soak_within` is than
// `soak`, so that a program that was saved without it has the default.
pub data Program {
  target: Celsius,
  band_low: Celsius,
  band_high: Celsius,
  soak: Duration,
  load: Newtons,
  load_low: Newtons,
  load_high: Newtons,
  unloaded_within: Force,
  hold: Duration,
  steady_for: Duration,
  quiet_after: Duration,
  alarm_after: Duration,
  poll_every: Duration,
  reply_within: Duration,
  log_every: Interval,
  soak_leeway: Duration = usual_soak_leeway,
  confirm_for: Duration = usual_confirm_for,
  gauge: Gauge? = none,
  trip: Celsius? = none,
}

// A program, and the rig to run it on.
pub data Assignment { name: Name, address: Text, controller: settings.Peer, program: Program }

type Temperature = Celsius where -273 <= it <= 10_000
pub type Force = Newtons where 0 < it <= 1_000_000_000
type Period = NanoDuration where it.ns >= 1_000_000, "must be at least 1ms"

type Rising = List<Strain> where is_rising(it), "must be strictly rising"

fn is_rising(strains: [Strain]) -> Bool {
  every index in 1..strains.size { strains[index - 1] < strains[index] }
}

const second: Period = NanoDuration.of(1s)
const minute: Period = NanoDuration.of(1m)

data ProgramFile is Json {
  name: Name,
  controller: system.Setting,
  target_c: Temperature,
  band_low_c: Temperature,
  band_high_c: Temperature,
  trip_c: Temperature? = none,
  soak: Period,
  soak_within: Period? = none,
  load_n: Force,
  load_tolerance_n: Force,
  unloaded_within_n: Force,
  hold: Period,
  steady_for: Period = minute,
  quiet_after: Period = NanoDuration.of(5s),
  alarm_after: Period = minute,
  poll_every: Period = second,
  reply_within: Period = NanoDuration.of(2s),
  log_every: Period = minute,
  confirm_for: Period = NanoDuration.of(usual_confirm_for),
  gauge_length_mm: GaugeLength? = none,
  report_strains_pct: Rising? = none,
  stop_at_strain_pct: Strain? = none,
  rate_over: Period? = none,
}
  where band_low_c <= target_c <= band_high_c, "target_c must be inside the band",
    trip_c is none or (trip_c is some(trip) and trip > band_high_c),
    "trip_c must be above band_high_c",
    // Otherwise one reading could show both that the load is on and that it's off.
    unloaded_within_n < load_n - load_tolerance_n,
    "unloaded_within_n must be less than load_n minus load_tolerance_n",
    // Otherwise no reading would ever be fresh, and no unloading could be confirmed.
    quiet_after.ns / 2 >= poll_every.ns, "quiet_after must be at least twice poll_every",
    alarm_after.ns >= quiet_after.ns, "alarm_after must be at least quiet_after",
    soak_within is none or (soak_within is some(limit) and limit.ns > soak.ns),
    "soak_within must be longer than soak",
    gauge_length_mm is not none or report_strains_pct is none,
    "report_strains_pct needs gauge_length_mm",
    gauge_length_mm is not none or stop_at_strain_pct is none,
    "stop_at_strain_pct needs gauge_length_mm",
    gauge_length_mm is not none or rate_over is none, "rate_over needs gauge_length_mm"

fn ProgramFile.program(self) -> Program {
  Program {
    target: @target_c,
    band_low: @band_low_c,
    band_high: @band_high_c,
    soak: @soak.duration(),
    load: @load_n,
    load_low: @load_n - @load_tolerance_n,
    load_high: @load_n + @load_tolerance_n,
    unloaded_within: @unloaded_within_n,
    hold: @hold.duration(),
    steady_for: @steady_for.duration(),
    quiet_after: @quiet_after.duration(),
    alarm_after: @alarm_after.duration(),
    poll_every: @poll_every.duration(),
    reply_within: @reply_within.duration(),
    log_every: @log_every.duration(),
    soak_leeway: @soak_within.map(limit => limit.duration() - @soak.duration())
      else usual_soak_leeway,
    confirm_for: @confirm_for.duration(),
    gauge: @gauge(),
    trip: @trip_c,
  }
}

fn ProgramFile.gauge(self) -> Gauge? {
  Gauge {
    length: try @gauge_length_mm,
    report_strains: @report_strains_pct else [],
    stop_at: @stop_at_strain_pct,
    rate_over: @rate_over?.duration() else usual_rate_over,
  }
}

// Reads one program from each file. Call it inside `settings.load`, since the files name hosts.
pub fn read_all(paths: [Path]) -> List<Assignment> {
  var assignments = List<Assignment>()
  for path in paths {
    file = settings.read_json<ProgramFile>(path)
    controller = settings.parse_peer(file.controller)
      else fail settings.invalid("controller", "must be HOST:PORT, in {path.display()}")
    address = "{file.controller}".lower_ascii()

    // Some disks ignore case, and there two such names would share their files.
    if assignments.any(other => other.name.equals_no_case_ascii(file.name)) {
      fail settings.invalid("name", "two programs are for {file.name}")
    }

    if assignments.any(other => other.address == address) {
      fail settings.invalid("controller", "two programs are for {address}")
    }

    assignments.push(Assignment { name: file.name, address, controller, program: file.program() })
  }

  assignments
}
