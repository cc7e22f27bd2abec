// How far a specimen has stretched since its load went on, how fast, and when it reached each
// strain that its program names.
import bytes { Bytes }
import ./confirmation { Confirmation, Sighting, is_waited_for }
import ./creep_rate { CreepRate }
import ./program { Gauge, Program, Strain }
import ./protocol { Millimeters, Status }
import ./readings { is_load_in_tolerance }

pub data Zero { at: Moment, stretch: Millimeters }

pub data Mark { strain: Strain, confirmation: Confirmation }

// `latest` is the stretch at the last reading that had a strain.
pub type Strains {
  pub readonly zero: Zero? = none,
  pub readonly latest: Millimeters? = none,
  pub readonly listed: List<Mark> = [],
  pub readonly limit: Confirmation = Confirmation.new(),
  pub readonly rate: CreepRate = CreepRate.new(),
}

pub Strains is Bytes

// The claims spell this out from the reply, so that a slip in `shows` can't hide.
pub spec fn shows_strain(status: Status, zero: Zero?, program: Program, strain: Strain) -> Bool {
  status.load_n is some(load)
    and program.load_low <= load <= program.load_high
    and status.stretch_mm is some(stretch)
    and zero is some(first)
    and program.gauge is some(gauge)
    and (stretch.units - first.stretch.units) * 100 >= strain.units * gauge.length.units
}

pub fn Strains.new(take gauge: Gauge? = none) -> Strains {
  strains = gauge?.report_strains else []
  Strains { listed: strains.map(strain => Mark { strain, confirmation: Confirmation.new() }) }
}

// A stretch is in millionths, and a strain and a gauge length are in thousandths.
fn shows(stretch: Millimeters?, zero: Zero?, strain: Strain, gauge: Gauge) -> Bool {
  stretch is some(now)
    and zero is some(first)
    and (i128(now.units) - first.stretch.units) * 100 >= i128(strain.units) * gauge.length.units
}

pub fn Strains.latest_shows(self, strain: Strain, gauge: Gauge) -> Bool {
  shows(@latest, @zero, strain, gauge)
}

// In ten-thousandths of a percent.
pub fn Strains.latest_strain(self, gauge: Gauge) -> i128? {
  gain = i128((try @latest).units) - (try @zero).stretch.units
  (gain * 1000).div_round(gauge.length.units, :half_even)
}

// The listed strains and the limit, in rising order and once each.
pub fn Strains.marks(self, gauge: Gauge) -> List<Mark> {
  strain = gauge.stop_at else return @listed
  others = @listed.filter(mark => mark.strain != strain)
  (others + [Mark { strain, confirmation: @limit }]).sorted_by(mark => mark.strain.units)
}

// Takes in a fresh reading in the hold. `is_counting` says that it has left the clock running.
pub fn Strains.note(
  edit self,
  sighting: Sighting,
  status: Status,
  is_counting: Bool,
  program: Program,
) {
  claim @listed.size == old @listed.size
  claim if program.gauge is not none {
    every index, mark in @listed {
      spec was = (old @listed)[index]
      spec is_shown = shows_strain(status, @zero, program, mark.strain)
      mark.strain == was.strain
        and is_waited_for(was.confirmation, mark.confirmation, sighting, is_shown, program)
    }
  }

  gauge = program.gauge else return
  loaded_stretch = if is_load_in_tolerance(status, program) { status.stretch_mm } else { none }
  if loaded_stretch is some(stretch) {
    @zero = @zero else Zero { at: sighting.at, stretch }
    @latest = stretch
  }

  for edit mark in @listed {
    mark.confirmation.note(sighting, shows(loaded_stretch, @zero, mark.strain, gauge), program)
  }

  if gauge.stop_at is some(strain) {
    @limit.note(sighting, shows(loaded_stretch, @zero, strain, gauge), program)
  }

  // This sees every pause, since the clock only restarts after `steady_for` of fresh readings.
  if is_counting and loaded_stretch is some(stretch) {
    @rate.note(sighting.qualified, stretch, gauge.rate_over)
  } else {
    @rate.pause()
  }
}
