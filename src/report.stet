// The recommendation, as text for the mold maker.
import unicode
import ./lanes
import ./mold { Mold }
import ./outcome { Outcome }
import ./passage
import ./search { Advice, Recommendation }
import ./shear

pub fn text(advice: Advice, chosen: Recommendation) -> Text {
  [
    "{searched(advice)}\n",
    cutter_table(advice.mold, chosen),
    filling_table(advice.mold, chosen),
    summary(advice.mold, chosen),
  ].join("\n")
}

pub fn over_limit(advice: Advice) -> Text {
  limit = advice.mold.max_pressure_mpa
  lowest = rounded_up(advice.lowest_peak_mpa).to_fixed(2)
  "{searched(advice)} None is within {limit} MPa, and the lowest peak is {lowest} MPa."
}

fn searched(advice: Advice) -> Text {
  count = advice.tried.with_commas()
  if not advice.tried_all {
    return "Tried {count} of the designs (--designs tries more)."
  }

  if advice.tried == 1 { "Tried the only design." } else { "Tried all {count} designs." }
}

fn cutter_table(mold: Mold, chosen: Recommendation) -> Text {
  var rows: List<List<Text>> = [["Channel", "Cutter"]]
  for at, diameter in chosen.diameters_mm { rows.push([mold.channels[at].name, "{diameter} mm"]) }
  unicode.format_table(rows, [:left, :right])
}

fn filling_table(mold: Mold, chosen: Recommendation) -> Text {
  var rows: List<List<Text>> = [["Order", "Cavity", "Full at"]]
  error_s = tolerance_s(mold, chosen)
  order = List.filled_by(mold.cavities.size, at => at).sorted_by(at => chosen.full_at_s[at])
  for place, at in order {
    rows.push(["{place + 1}", mold.cavities[at].name, seconds(chosen.full_at_s[at], error_s)])
  }

  if chosen.outcome.reading is :short(shot, _) {
    rows[0].insert(2, "Short shot")
    for place, at in order { rows[place + 1].insert(2, "{shot.shares[at].to_fixed(1)}%") }
  }

  unicode.format_table(rows, [:right, :left, :right, :right])
}

fn summary(mold: Mold, chosen: Recommendation) -> Text {
  (outcome, error_s) = (chosen.outcome, tolerance_s(mold, chosen))
  limit = mold.max_pressure_mpa
  waste = outcome.waste_cm3.to_fixed(max(3, places_to_show(outcome.waste_cm3)))
  percent = 100.0 * outcome.waste_cm3 / passage.shot_cm3(mold, outcome.waste_cm3)
  var rows: List<List<Text>> = [spread_row(mold, outcome, error_s)]
  if mold.switch is some(switch) {
    time = seconds(passage.switch_s(mold, switch, outcome.waste_cm3), error_s)
    rows.push(["Switch", "{time}, to {switch.hold_mpa} MPa"])
  }

  rows.push(["Peak pressure", "{peak_within(outcome.peak_mpa, limit)} MPa, limit {limit} MPa"])
  rows.push(["Waste", "{waste} cm3, {percent.to_fixed(1)}% of the shot"])
  rows.push(["Tolerance", "{seconds(error_s, error_s)} on each time"])
  if shear.beyond_curve(mold, outcome.design) is some(excess) {
    (end, name) = (per_second(excess.curve_end_per_s), mold.channels[excess.channel].name)
    rows.push(["Melt curve", "ends at {end}, but {name} runs at {per_second(excess.shear_per_s)}"])
  }

  unicode.format_table(rows, [])
}

fn per_second(shear_per_s: F64) -> Text {
  whole = shear_per_s.round().to_int() else panic("the file's ranges keep a shear below 1e13")
  "{whole.with_commas()} /s"
}

fn spread_row(mold: Mold, outcome: Outcome, error_s: F64) -> List<Text> {
  verdict = if outcome.spread <= mold.together { "within" } else { "NOT within" }
  match outcome.reading {
    :whole(_) => {
      (spread, goal) = spread_and_goal(mold, outcome.spread, time_places(error_s))
      ["First to last", "{spread} s, {verdict} the {goal} s goal"]
    }
    :short(shot, _) => {
      (gap, goal) = spread_and_goal(mold, outcome.spread, 1)
      moment = if shot.is_before_switch { "before" } else { "at" }
      ["Short shot", "{gap}% apart {moment} the switch, {verdict} the {goal}% goal"]
    }
  }
}

// Adds decimal places until the two figures agree with the verdict. A short shot's goal is shown as
// it was given.
fn spread_and_goal(mold: Mold, spread: F64, usual_places: Int) -> (Text, Text) {
  claim (as_read(result.0) <= as_read(result.1)) == (spread <= mold.together)

  var places = usual_places
  loop {
    figure = spread.to_fixed(places)
    goal = if mold.switch is none { mold.together.to_fixed(places) } else { "{mold.together}" }
    if (as_read(figure) <= as_read(goal)) == (spread <= mold.together) { return (figure, goal) }
    places += 1
  }
}

fn as_read(figure: Str) -> F64 { figure.to_float() else panic("a figure is a finite number") }

// The holding pressure may make a shot last longer than the machine's flow would.
fn tolerance_s(mold: Mold, chosen: Recommendation) -> F64 {
  shot_s = match mold.switch {
    some(_) => chosen.full_at_s.max() else panic("a mold has a cavity")
    none => passage.shot_s(mold, chosen.outcome.waste_cm3)
  }

  lanes.tolerance * shot_s
}

// The decimal places that show an amount's first two digits.
fn places_to_show(amount: F64) -> Int { 1 - Int(amount.log10().floor()) }

// Rounding takes at most a twentieth of the tolerance.
fn time_places(error_s: F64) -> Int { max(4, places_to_show(error_s)) }

fn seconds(time_s: F64, error_s: F64) -> Text { "{time_s.to_fixed(time_places(error_s))} s" }

// A pressure is never shown as less than it is. A holding pressure such as 64.4 needs no rounding,
// though a hundred times its F64 is just over a whole number.
fn rounded_up(pressure_mpa: F64) -> F64 {
  hundredths = pressure_mpa * 100.0
  if hundredths.round() / 100.0 == pressure_mpa { pressure_mpa } else { hundredths.ceil() / 100.0 }
}

// Nor is one that's within the limit shown as over it.
fn peak_within(peak_mpa: F64, limit_mpa: F64) -> Text {
  shown = rounded_up(peak_mpa)
  if peak_mpa <= limit_mpa < shown { "{limit_mpa}" } else { shown.to_fixed(2) }
}
