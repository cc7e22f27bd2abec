// The report on one rig's test.
import time { format_duration }
import unicode
import ./creep_rate { Slope }
import ./figures
import ./ledger { Ledger }
import ./program { Gauge, Program }
import ./rig { Rig }
import ./strains { Mark, Strains }
import ./wording

pub fn write(name: Str, rig: Rig) -> Text {
  var facts: List<List<Text>> = [
    ["Result", (if rig.is_over() { "" } else { "NOT FINISHED: " }) + wording.activity(rig)],
    ["Temperature", temperature(rig.program)],
    ["Load", load(rig.program)],
    ["Started", "{rig.began}"],
  ]

  if rig.ledger is some(book) { facts.append(hold_facts(book, rig.program)) }
  if rig.rupture.last_loaded is some(loaded)
      and rig.rupture.confirmation.confirmed is some(broken) {
    qualified = format_duration(broken.qualified)
    facts.push(["Specimen", "broke between {loaded} and {broken.at}, after {qualified} qualified"])
  }

  if rig.overheating.confirmation.confirmed is some(first)
      and rig.overheating.highest is some(highest) {
    facts.push(["Overheated", "from {first.at}, reaching {short(highest)} C"])
  }

  if rig.phase is :cooling(_, unloaded_at) | :ended(_, unloaded_at) {
    facts.push(["Unloaded", "confirmed at {unloaded_at}"])
  }

  var text = "Creep test on rig {name}\n{unicode.format_table(facts, [])}"
  if rig.program.gauge is some(gauge) { text.add("\nStrain\n{strain_table(rig.strains, gauge)}") }
  if rig.ledger is some(book) { text.add("\nGaps\n{gap_table(book)}") }
  alarms = rig.alarms.in_order()
  if not alarms.is_empty() {
    text.add("\nAlarms\n")
    for raised in alarms { text.add("{raised.at}  {raised.alarm.words()}\n") }
  }

  text
}

fn temperature(program: Program) -> Text {
  "{short(program.target)} C ({short(program.band_low)} to {short(program.band_high)}), "
    + "with a soak of {format_duration(program.soak)}"
    + (program.trip.map(trip => " and a trip above {short(trip)} C") else "")
}

fn load(program: Program) -> Text {
  "{short(program.load)} N ({short(program.load_low)} to {short(program.load_high)})"
}

fn short<D: Decimal>(number: D) -> Text { number.text().without_trailing_zeros() }

// The total of the gaps is added up from the list, so a reader can see that nothing is missing.
fn hold_facts(book: Ledger, program: Program) -> List<List<Text>> {
  gaps = book.gaps()
  var lost = 0s
  for gap in gaps { lost += gap.length() }

  [
    ["Hold", "{format_duration(book.through - book.began)}, from {book.began} to {book.through}"],
    ["Qualified", "{format_duration(book.qualified)} of {format_duration(program.hold)} required"],
    ["Not counted", "{format_duration(lost)} in {gaps.size.with_noun("gap", "gaps")}"],
  ]
}

fn strain_table(strains: Strains, gauge: Gauge) -> Text {
  latest = strains.latest_strain(gauge).map(strain => "{figures.with_places(strain, 4)}%")
  var rows: List<List<Text>> = [
    ["Gauge length", "{short(gauge.length)} mm"],
    ["Zero", strains.zero.map(zero => "{short(zero.stretch)} mm at {zero.at}") else "not taken"],
    ["Latest strain", latest else "not measured"],
  ]

  for mark in strains.marks(gauge) {
    rows.push(["Time to {short(mark.strain)}%", time_to(mark, strains, gauge)])
  }

  minimum = strains.rate.minimum.map(slope => rate(slope, gauge))
  rows.push(["Minimum creep rate", minimum else "not measured"])
  unicode.format_table(rows, [])
}

fn time_to(mark: Mark, strains: Strains, gauge: Gauge) -> Text {
  first = mark.confirmation.confirmed else {
    return if strains.latest_shows(mark.strain, gauge) { "not confirmed" } else { "not reached" }
  }

  format_duration(first.qualified) + if first.is_in_gap { ", in a gap" } else { "" }
}

fn rate(slope: Slope, gauge: Gauge) -> Text {
  (numerator, denominator) = slope.percent_per_hour(gauge.length)
  "{figures.three_significant(numerator, denominator)}% per hour, "
    + "from {format_duration(slope.from)} to {format_duration(slope.to)}"
}

fn gap_table(book: Ledger) -> Text {
  rows = book.gaps().map(gap => {
    row: List<Text> = ["{gap.from} to {gap.to}", format_duration(gap.length()), wording.causes(gap)]
    row
  })

  unicode.format_table(rows, [:left, :right, :left])
}
