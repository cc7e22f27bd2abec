// Waits until fresh readings have all shown something for `confirm_for`, so that a glitch can't end
// a test or pass for a result.
import bytes { Bytes }
import ./program { Program }

// When a fresh reading came, by the date and by the qualified clock. It's in a gap if it added no
// qualified time.
pub data Sighting { at: Moment, qualified: Duration, is_in_gap: Bool }

// An unbroken run of fresh readings that show it.
pub data Wait { first: Sighting, last: Moment }

// `confirmed` is the first confirming reading, and is none until the wait is over.
pub type Confirmation { pub readonly wait: Wait? = none, pub readonly confirmed: Sighting? = none }

// A restart begins the wait again.
pub Confirmation is Bytes { skip wait }

pub fn Confirmation.new() -> Confirmation { Confirmation {} }

// Takes in a fresh reading, which shows it or doesn't.
pub fn Confirmation.note(edit self, sighting: Sighting, is_shown: Bool, program: Program) {
  if @confirmed is not none { return }
  if not is_shown {
    @wait = none
    return
  }

  first = if @wait is some(wait) and sighting.at - wait.last <= program.quiet_after {
    wait.first
  } else {
    sighting
  }

  @wait = Wait { first, last: sighting.at }
  if sighting.at - first.at >= program.confirm_for { @confirmed = first }
}
