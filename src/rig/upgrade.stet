// Reads a Rig that an earlier build saved, when each kind of alarm had a field of its own.
part of rig

// Its `where` is what that Rig claimed, so the same files are damaged.
data RigV1 {
  program: Program,
  began: Moment,
  updated: Moment,
  phase: Phase = :checking,
  ledger: Ledger? = none,
  rupture: Rupture = Rupture.new(),
  strains: Strains = Strains.new(),
  overheating: Overheating = Overheating.new(),
  alarm: Standing? = none,
  alarms_raised: List<RaisedV1> = [],
  reheatings: List<ReheatingV1> = [],
  overheating_raised: Moment? = none,
  was_left_heating: Bool = false,
  last_healthy: Moment,
  has_been_heated: Bool = false,
  last_revision: Int? = none,
}
  where (phase.stop()?.reason != :completed
      or (ledger is some(book) and book.qualified >= program.hold)),
    (phase is not :checking | :heating or ledger is none)

data RaisedV1 { at: Moment, alarm: Standing }
data ReheatingV1 { at: Moment, from: Celsius? }

pub RigV1 is Bytes

fn RigV1.alarms(self) -> Alarms {
  var raised = @alarms_raised.map(was => Raised { at: was.at, alarm: :standing(was.alarm) })
  if @overheating_raised is some(at) { raised.push(Raised { at, alarm: :overheated }) }
  for was in @reheatings {
    raised.push(Raised { at: was.at, alarm: :reheated(was.from) })
  }

  Alarms.new(@alarm, raised)
}

fn RigV1.upgraded(self) -> Rig {
  Rig {
    program: @program,
    began: @began,
    updated: @updated,
    phase: @phase,
    ledger: @ledger,
    rupture: @rupture,
    strains: @strains,
    overheating: @overheating,
    alarms: @alarms(),
    target_seen: if @has_been_heated { :in_earlier_run } else { :not_yet },
    replaces_unfinished_soak: @was_left_heating,
    sensors_heard_at: @last_healthy,
    clock_ran_at: @last_healthy,
    last_revision: @last_revision,
  }
}
