// The recommendation, as text for the mold maker.
import unicode
import ./lanes
import ./mold { Mold }
import ./outcome { Outcome }
import ./passage
import ./search { Advice, Recommendation }

pub fn text(advice: Advice, chosen: Recommendation) -> Text {
  [
    "{searched(advice)}\n",
    cutter_table(advice.mold, chosen),
    filling_table(advice.mold, chosen.outcome),
    summary(advice.mold, chosen.outcome),
  ].join("\n")
}

pub fn over_limit(advice: Advice) -> Text {
  limit = advice.mold.max_pressure_mpa
  lowest = rounded_up(advice.lowest_peak_mpa)
  "{searched(advice)} None is within {limit} MPa, and the lowest peak is {lowest} MPa."
}

fn searched(advice: Advice) -> Text {
  count = advice.tried.with_commas()
  if not advice.tried_all {
    return "Tried {count} of the designs (--designs tries more)."
  }

  if advice.tried == 1 { "Tried the only design." } else { "Tried all {count} designs." }
}

fn cutter_table(mold: Mold, chosen: Recommendation) -> Text {
  var rows: List<List<Text>> = [["Channel", "Cutter"]]
  for at, diameter in chosen.diameters_mm { rows.push([mold.channels[at].name, "{diameter} mm"]) }
  unicode.format_table(rows, [:left, :right])
}

fn filling_table(mold: Mold, outcome: Outcome) -> Text {
  var rows: List<List<Text>> = [["Order", "Cavity", "Full at"]]
  order = List.filled_by(mold.cavities.size, at => at).sorted_by(at => outcome.full_at_s[at])
  for place, at in order {
    rows.push(["{place + 1}", mold.cavities[at].name, seconds(outcome.full_at_s[at])])
  }

  unicode.format_table(rows, [:right, :left, :right])
}

fn summary(mold: Mold, outcome: Outcome) -> Text {
  verdict = if outcome.spread_s <= mold.together_s { "within" } else { "NOT within" }
  percent = 100.0 * outcome.waste_cm3 / passage.shot_cm3(mold, outcome.waste_cm3)
  error_s = lanes.tolerance * passage.shot_s(mold, outcome.waste_cm3)
  rows: List<List<Text>> = [
    ["First to last", "{seconds(outcome.spread_s)}, {verdict} the {seconds(mold.together_s)} goal"],
    ["Peak pressure", "{rounded_up(outcome.peak_mpa)} MPa, limit {mold.max_pressure_mpa} MPa"],
    ["Waste", "{outcome.waste_cm3.to_fixed(3)} cm3, {percent.to_fixed(1)}% of the shot"],
    ["Tolerance", "{seconds(error_s)} on each time"],
  ]
  unicode.format_table(rows, [])
}

fn seconds(time_s: F64) -> Text { "{time_s.to_fixed(4)} s" }

// A pressure is never shown as less than it is.
fn rounded_up(pressure_mpa: F64) -> Text { ((pressure_mpa * 100.0).ceil() / 100.0).to_fixed(2) }
