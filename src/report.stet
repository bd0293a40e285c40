// The recommendation, as text for the mold maker.
import unicode
import ./lanes
import ./mold { Mold }
import ./outcome { Outcome }
import ./passage
import ./search { Advice, Recommendation }

pub fn text(advice: Advice, chosen: Recommendation) -> Text {
  [
    "{searched(advice)}\n",
    cutter_table(advice.mold, chosen),
    filling_table(advice.mold, chosen),
    summary(advice.mold, chosen.outcome),
  ].join("\n")
}

pub fn over_limit(advice: Advice) -> Text {
  limit = advice.mold.max_pressure_mpa
  lowest = rounded_up(advice.lowest_peak_mpa).to_fixed(2)
  "{searched(advice)} None is within {limit} MPa, and the lowest peak is {lowest} MPa."
}

fn searched(advice: Advice) -> Text {
  count = advice.tried.with_commas()
  if not advice.tried_all {
    return "Tried {count} of the designs (--designs tries more)."
  }

  if advice.tried == 1 { "Tried the only design." } else { "Tried all {count} designs." }
}

fn cutter_table(mold: Mold, chosen: Recommendation) -> Text {
  var rows: List<List<Text>> = [["Channel", "Cutter"]]
  for at, diameter in chosen.diameters_mm { rows.push([mold.channels[at].name, "{diameter} mm"]) }
  unicode.format_table(rows, [:left, :right])
}

fn filling_table(mold: Mold, chosen: Recommendation) -> Text {
  var rows: List<List<Text>> = [["Order", "Cavity", "Full at"]]
  error_s = tolerance_s(mold, chosen.outcome)
  order = List.filled_by(mold.cavities.size, at => at).sorted_by(at => chosen.full_at_s[at])
  for place, at in order {
    rows.push(["{place + 1}", mold.cavities[at].name, seconds(chosen.full_at_s[at], error_s)])
  }

  unicode.format_table(rows, [:right, :left, :right])
}

fn summary(mold: Mold, outcome: Outcome) -> Text {
  error_s = tolerance_s(mold, outcome)
  (spread, goal) = (seconds(outcome.spread, error_s), seconds(mold.together, error_s))
  verdict = if outcome.spread <= mold.together { "within" } else { "NOT within" }
  limit = mold.max_pressure_mpa
  waste = outcome.waste_cm3.to_fixed(max(3, places_to_show(outcome.waste_cm3)))
  percent = 100.0 * outcome.waste_cm3 / passage.shot_cm3(mold, outcome.waste_cm3)
  rows: List<List<Text>> = [
    ["First to last", "{spread}, {verdict} the {goal} goal"],
    ["Peak pressure", "{peak_within(outcome.peak_mpa, limit)} MPa, limit {limit} MPa"],
    ["Waste", "{waste} cm3, {percent.to_fixed(1)}% of the shot"],
    ["Tolerance", "{seconds(error_s, error_s)} on each time"],
  ]
  unicode.format_table(rows, [])
}

fn tolerance_s(mold: Mold, outcome: Outcome) -> F64 {
  lanes.tolerance * passage.shot_s(mold, outcome.waste_cm3)
}

// The decimal places that show an amount's first two digits.
fn places_to_show(amount: F64) -> Int { 1 - Int(amount.log10().floor()) }

// Rounding takes at most a twentieth of the tolerance.
fn seconds(time_s: F64, error_s: F64) -> Text {
  "{time_s.to_fixed(max(4, places_to_show(error_s)))} s"
}

// A pressure is never shown as less than it is.
fn rounded_up(pressure_mpa: F64) -> F64 { (pressure_mpa * 100.0).ceil() / 100.0 }

// Nor is one that's within the limit shown as over it.
fn peak_within(peak_mpa: F64, limit_mpa: F64) -> Text {
  shown = rounded_up(peak_mpa)
  if peak_mpa <= limit_mpa < shown { "{limit_mpa}" } else { shown.to_fixed(2) }
}
