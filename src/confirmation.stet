// Waits until fresh readings have all shown something for `confirm_for`, so that a glitch can't end
// a test or pass for a result.
import bytes { Bytes }
import ./program { Program }

// When a fresh reading came, by the date and by the qualified clock. It's in a gap if it added no
// qualified time.
pub data Sighting { at: Moment, qualified: Duration, is_in_gap: Bool }

// An unbroken run of fresh readings that show it.
pub data Wait { first: Sighting, last: Moment }

// `confirmed` is the first confirming reading, and is none until the wait is over.
pub type Confirmation { pub readonly wait: Wait? = none, pub readonly confirmed: Sighting? = none }

// A restart begins the wait again.
pub Confirmation is Bytes { skip wait }

// What a fresh reading does to a confirmation. It's confirmed exactly when an unbroken run of
// readings that show it has lasted for `confirm_for`, and is then dated from the first of them.
pub spec fn is_waited_for(
  was: Confirmation,
  next: Confirmation,
  reading: Sighting,
  is_shown: Bool,
  program: Program,
) -> Bool {
  if was.confirmed is not none { return next == was }
  if not is_shown { return next.wait is none and next.confirmed is none }
  next.wait is some(wait)
    and wait.last == reading.at
    and (if was.wait is some(earlier) and reading.at - earlier.last <= program.quiet_after {
      wait.first == earlier.first
    } else {
      wait.first == reading
    })
    and if wait.last - wait.first.at >= program.confirm_for {
      next.confirmed == wait.first
    } else {
      next.confirmed is none
    }
}

pub fn Confirmation.new() -> Confirmation { Confirmation {} }

pub fn Confirmation.is_confirmed(self) -> Bool { @confirmed is not none }

// Returns the wait that a fresh reading at `now` could carry on.
pub fn Confirmation.unbroken_wait(self, now: Moment, program: Program) -> Wait? {
  wait = try @wait
  if now - wait.last <= program.quiet_after { wait } else { none }
}

// Takes in a fresh reading, which shows it or doesn't.
pub fn Confirmation.note(edit self, sighting: Sighting, is_shown: Bool, program: Program) {
  claim is_waited_for(old self, self, sighting, is_shown, program)

  if @is_confirmed() { return }
  if not is_shown {
    @wait = none
    return
  }

  first = @unbroken_wait(sighting.at, program)?.first else sighting
  @wait = Wait { first, last: sighting.at }
  if sighting.at - first.at >= program.confirm_for { @confirmed = first }
}
