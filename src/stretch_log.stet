// The rows of a rig's CSV log.
import ./rig { Rig }

pub const header: Str = "time,phase,counting,qualified_s,temperature_c,load_n,stretch_mm\n"

type Seconds = Decimal(3)

// Returns a row for the rig's latest reading, or none if that isn't fresh.
pub fn row(rig: Rig) -> Text? {
  reading = try rig.fresh_reading()
  status = reading.status
  counting = if rig.is_counting() { "yes" } else { "no" }
  qualified = Seconds.units((rig.ledger?.qualified else 0s).ms())
  "{reading.at},{phase_name(rig)},{counting},{qualified},"
    + "{cell(status.temperature_c)},{cell(status.load_n)},{cell(status.stretch_mm)}\n"
}

fn cell<D: Decimal>(value: D?) -> Text {
  if value is some(number) { number.text() } else { "" }
}

fn phase_name(rig: Rig) -> Str {
  match rig.phase {
    :checking | :checking_to_stop(_) => "checking"
    :heating => if rig.soak.streak is none { "heating" } else { "soaking" }
    :loading => "loading"
    :holding => "holding"
    :unloading(_) => "unloading"
    :cooling(_, _) => "cooling"
    :ended(_, _) | :left_alone(_) => "ended"
  }
}
