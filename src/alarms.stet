// Every alarm that there is: its words, and how it differs from the others.
import ./program { Celsius }

// The first three are about a rig's test. They're saved with its progress, and listed in its
// report. The rest are about its files, so they're only printed.
pub type Alarm =
  // Something has lasted too long. A rig has one of these at most, which is printed each minute
  // until it clears or another takes its place.
  | standing(Standing)

  // This and the next are given beside the standing alarm, since hiding that would hide an
  // unloading that's stuck. Overheating never clears, so it's listed once, and printed each minute
  // and on resuming until the rig is unloaded and off.
  | overheated

  // The furnace was found off or turned down. That's an event, so it's printed once each time.
  // `from` is none if the thermocouple was quiet.
  | reheated(from: Celsius?)

  // These two are printed at each try, or for as long as a write takes.
  | not_saved(why: Text)
  | disk_silent

  // The rig's progress is damaged or forgotten, so this run has no test on it.
  | unwatched(why: Text)

pub table Standing | description: Str {
  not_unloaded     | "unloading is not confirmed, so the furnace is being kept on"
  not_cooled       | "the furnace is not confirmed off"
  no_readings      | "a sensor or the controller has gone quiet"
  not_counting     | "conditions are bad, and no time is being counted"
  maybe_loaded     | "the rig may be hot or under load, and has been left as it is"
  above_band       | "the furnace is above its band"
  soak_overdue     | "the soak has not finished in time"
}

pub fn Alarm.words(self) -> Text {
  match self {
    :standing(standing) => standing.description
    :overheated => "the furnace has overheated"
    :reheated(from) => "the furnace was off or turned down, and is being heated again"
      + (from.map(degrees => " from {degrees.text().without_trailing_zeros()} C") else "")
    :not_saved(why) => "the records can't be saved: {why}"
    :disk_silent => "the disk isn't answering"
    :unwatched(why) => "{why}; {Standing.maybe_loaded.description}"
  }
}
