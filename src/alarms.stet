// Every alarm that there is: its words, and how it differs from the others.
import bytes { Bytes }
import ./program { Celsius }

// The first three are about a rig's test. They're saved with its progress, and listed in its
// report. The rest are about its files, so they're only printed.
pub type Alarm =
  // Something has lasted too long. A rig has one of these at most, which is printed each minute
  // until it clears or another takes its place.
  | standing(Standing)

  // This and the next are given beside the standing alarm, since hiding that would hide an
  // unloading that's stuck. Overheating never clears, so it's listed once, and printed each minute
  // and on resuming until the rig is unloaded and off.
  | overheated

  // The furnace was found off or turned down. That's an event, so it's printed once each time.
  // `from` is none if the thermocouple was quiet.
  | reheated(from: Celsius?)

  // These two are printed at each try, or for as long as a write takes.
  | not_saved(why: Text)
  | disk_silent

  // The rig's progress is damaged or forgotten, so this run has no test on it.
  | unwatched(why: Text)

pub table Standing | description: Str {
  not_unloaded     | "unloading is not confirmed, so the furnace is being kept on"
  not_cooled       | "the furnace is not confirmed off"
  no_readings      | "a sensor or the controller has gone quiet"
  not_counting     | "conditions are bad, and no time is being counted"
  maybe_loaded     | "the rig may be hot or under load, and has been left as it is"
  above_band       | "the furnace is above its band"
  soak_overdue     | "the soak has not finished in time"
}

pub fn Alarm.words(self) -> Text {
  match self {
    :standing(standing) => standing.description
    :overheated => "the furnace has overheated"
    :reheated(from) => "the furnace was off or turned down, and is being heated again"
      + (from.map(degrees => " from {degrees.text().without_trailing_zeros()} C") else "")
    :not_saved(why) => "the records can't be saved: {why}"
    :disk_silent => "the disk isn't answering"
    :unwatched(why) => "{why}; {Standing.maybe_loaded.description}"
  }
}

pub data Raised { at: Moment, alarm: Alarm }

// One test's alarms. src/rig.stet decides when each is due.
pub type Alarms {
  pub readonly standing: Standing? = none,
  pub readonly raised: List<Raised> = [],

  // Those that are waiting to be printed, apart from the standing one.
  pub readonly unprinted: List<Alarm> = [],

  // This run has raised `reheated`, and no reply has shown the target since.
  pub readonly has_warned_of_reheating: Bool = false,
}

// A restart doesn't print old events again, and warns afresh if the furnace is still off.
pub Alarms is Bytes {
  skip unprinted
  skip has_warned_of_reheating
}

// The claims look at each kind of alarm by itself.
pub spec fn standings(alarms: Alarms) -> [Raised] {
  opaque
  alarms.raised.filter(raised => raised.alarm is :standing(_))
}

pub spec fn overheatings(alarms: Alarms) -> [Raised] {
  opaque
  alarms.raised.filter(raised => raised.alarm is :overheated)
}

pub spec fn reheatings(alarms: Alarms) -> [Raised] {
  opaque
  alarms.raised.filter(raised => raised.alarm is :reheated(_))
}

// No alarm is lost. Each new one that isn't a standing one is also waiting to be printed.
pub spec fn only_adds(was: Alarms, next: Alarms) -> Bool {
  opaque
  next.raised.starts_with(was.raised)
    and next.unprinted.starts_with(was.unprinted)
    and every index in was.raised.size..next.raised.size {
      next.raised[index].alarm is :standing(_) or next.unprinted.has(next.raised[index].alarm)
    }
}

pub proof fn additions_add_up(first: Alarms, second: Alarms, third: Alarms) {
  require only_adds(first, second), only_adds(second, third)
  claim only_adds(first, third)
}

pub fn Alarms.new(standing: Standing? = none, take raised: List<Raised> = []) -> Alarms {
  Alarms { standing, raised }
}

// Raises, replaces or clears the standing alarm.
pub fn Alarms.set_standing(edit self, now: Moment, due: Standing?) {
  claim overheatings(self) == overheatings(old self) and reheatings(self) == reheatings(old self)

  if due is some(standing) and due != @standing {
    @raised.push(Raised { at: now, alarm: :standing(standing) })
  }

  @standing = due
}

pub fn Alarms.raise_overheating(edit self, now: Moment) {
  claim if overheatings(old self).is_empty() {
    overheatings(self) == [Raised { at: now, alarm: :overheated }]
  } else {
    overheatings(self) == overheatings(old self)
  }

  claim reheatings(self) == reheatings(old self)

  if not @has_overheating() { @raise(now, :overheated) }
}

// Earlier builds saved overheating with no alarm, so it may still have to be listed.
pub fn Alarms.resume_overheating(edit self, now: Moment) {
  if @has_overheating() { @unprinted.push(:overheated) } else { @raise(now, :overheated) }
}

fn Alarms.has_overheating(self) -> Bool { @raised.any(raised => raised.alarm is :overheated) }

pub fn Alarms.raise_reheating(edit self, now: Moment, from: Celsius?) {
  if not @has_warned_of_reheating { @raise(now, :reheated(from)) }
  @has_warned_of_reheating = true
}

// The furnace is set to its target, so the next loss of heat is a new event.
pub fn Alarms.end_reheating(edit self) { @has_warned_of_reheating = false }

fn Alarms.raise(edit self, now: Moment, alarm: Alarm) {
  @raised.push(Raised { at: now, alarm })
  @unprinted.push(alarm)
}

pub fn Alarms.take_unprinted(edit self) -> List<Alarm> { replace(edit @unprinted, []) }

// For the report. Those with one time are in the order that they're printed.
pub fn Alarms.in_order(self) -> List<Raised> {
  @raised.sorted_by(raised => (raised.at, print_order(raised.alarm)))
}

table print_order(alarm: Alarm) -> Int {
  :standing(_) => 0
  :overheated  => 1
  else         => 2
}
