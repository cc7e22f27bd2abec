// Puts a rig's state into words for the technician.
import ./ledger { Gap }
import ./rig { Rig }

pub fn activity(rig: Rig) -> Text {
  match rig.phase {
    :checking => "checking that the rig is unloaded"
    :checking_to_stop(stop) => "{stop.reason.description}; checking that the rig is unloaded"
    :heating => if rig.soak.streak is none { "heating" } else { "soaking" }
    :loading => "applying the load"
    :holding => if rig.ledger?.pause is some(gap) {
      "clock paused: {causes(gap)}"
    } else {
      "counting qualified time"
    }
    :unloading(stop) => "{stop.reason.description}; unloading"
    :cooling(stop, _) => "{stop.reason.description}; unloaded, switching the furnace off"
    :ended(stop, _) => "{stop.reason.description}; unloaded, furnace off"
    :left_alone(stop) => "{stop.reason.description}; no command was sent"
  }
}

pub fn causes(gap: Gap) -> Text { gap.causes.map(cause => cause.description).join(", ") }
