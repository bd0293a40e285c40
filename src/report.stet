// The recommendation, as text for the mold maker.
import unicode
import ./lanes
import ./mold { Mold }
import ./outcome { Outcome }
import ./passage
import ./reading { ShortShot }
import ./search { Advice, Recommendation }
import ./shear

const share_places = 1

// All of the report that depends on whether the design was judged by time or by its short shot.
type Balance {
  tolerance_s: F64,
  columns: List<Column>,   // Those of the filling table that follow the cavities' names.
  rows: List<List<Text>>,  // The first of the summary.
}

type Column { heading: Text, cells: List<Text> }  // It has a cell for each cavity.

pub fn text(advice: Advice, chosen: Recommendation) -> Text {
  balance = match chosen.outcome.reading {
    :whole(_) => by_time(advice.mold, chosen)
    :short(shot, _) => by_short_shot(advice.mold, chosen, shot)
  }

  [
    "{searched(advice)}\n",
    cutter_table(advice.mold, chosen),
    filling_table(advice.mold, chosen, balance.columns),
    summary(advice.mold, chosen.outcome, balance),
  ].join("\n")
}

pub fn over_limit(advice: Advice) -> Text {
  limit = advice.mold.max_pressure_mpa
  lowest = rounded_up(advice.lowest_peak_mpa).to_fixed(2)
  "{searched(advice)} None is within {limit} MPa, and the lowest peak is {lowest} MPa."
}

fn searched(advice: Advice) -> Text {
  count = advice.tried.with_commas()
  if not advice.tried_all {
    return "Tried {count} of the designs (--designs tries more)."
  }

  if advice.tried == 1 { "Tried the only design." } else { "Tried all {count} designs." }
}

fn cutter_table(mold: Mold, chosen: Recommendation) -> Text {
  var rows: List<List<Text>> = [["Channel", "Cutter"]]
  for at, diameter in chosen.diameters_mm { rows.push([mold.channels[at].name, "{diameter} mm"]) }
  unicode.format_table(rows, [:left, :right])
}

fn by_time(mold: Mold, chosen: Recommendation) -> Balance {
  outcome = chosen.outcome
  tolerance_s = lanes.tolerance * passage.shot_s(mold, outcome.waste_cm3)
  (spread, goal) = spread_and_goal(mold, outcome.spread, time_places(tolerance_s), :rounded)
  Balance {
    tolerance_s,
    columns: [time_column(chosen, tolerance_s)],
    rows: [["First to last", "{spread} s, {verdict(mold, outcome)} the {goal} s goal"]],
  }
}

fn by_short_shot(mold: Mold, chosen: Recommendation, shot: ShortShot) -> Balance {
  outcome = chosen.outcome
  switch = mold.switch else panic("a shot is short just if the machine has a switch")

  // The holding pressure may make a shot last longer than the machine's flow would.
  tolerance_s = lanes.tolerance * (chosen.full_at_s.max() else panic("a mold has a cavity"))
  shares = shot.shares.map(share => "{share.to_fixed(share_places)}%")
  (gap, goal) = spread_and_goal(mold, outcome.spread, share_places, :as_given)
  moment = if shot.is_before_switch { "before" } else { "at" }
  switch_time = seconds(passage.switch_s(mold, switch, outcome.waste_cm3), tolerance_s)
  Balance {
    tolerance_s,
    columns: [Column { heading: "Short shot", cells: shares }, time_column(chosen, tolerance_s)],
    rows: [
      ["Short shot", "{gap}% apart {moment} the switch, {verdict(mold, outcome)} the {goal}% goal"],
      ["Switch", "{switch_time}, to {switch.hold_mpa} MPa"],
    ],
  }
}

fn time_column(chosen: Recommendation, tolerance_s: F64) -> Column {
  Column { heading: "Full at", cells: chosen.full_at_s.map(time_s => seconds(time_s, tolerance_s)) }
}

fn filling_table(mold: Mold, chosen: Recommendation, columns: [Column]) -> Text {
  var rows: List<List<Text>> = [["Order", "Cavity"] + columns.map(column => column.heading)]
  order = List.filled_by(mold.cavities.size, at => at).sorted_by(at => chosen.full_at_s[at])
  for place, at in order {
    rows.push(["{place + 1}", mold.cavities[at].name] + columns.map(column => column.cells[at]))
  }

  unicode.format_table(rows, [:right, :left, :right, :right])
}

fn summary(mold: Mold, outcome: Outcome, balance: Balance) -> Text {
  (limit, tolerance_s) = (mold.max_pressure_mpa, balance.tolerance_s)
  waste = outcome.waste_cm3.to_fixed(max(3, places_to_show(outcome.waste_cm3)))
  percent = 100.0 * outcome.waste_cm3 / passage.shot_cm3(mold, outcome.waste_cm3)
  var rows = copy balance.rows
  rows.push(["Peak pressure", "{peak_within(outcome.peak_mpa, limit)} MPa, limit {limit} MPa"])
  rows.push(["Waste", "{waste} cm3, {percent.to_fixed(1)}% of the shot"])
  rows.push(["Tolerance", "{seconds(tolerance_s, tolerance_s)} on each time"])
  if shear.beyond_curve(mold, outcome.design) is some(excess) {
    (end, name) = (per_second(excess.curve_end_per_s), mold.channels[excess.channel].name)
    rows.push(["Melt curve", "ends at {end}, but {name} runs at {per_second(excess.shear_per_s)}"])
  }

  unicode.format_table(rows, [])
}

fn per_second(shear_per_s: F64) -> Text {
  whole = shear_per_s.round().to_int() else panic("the file's ranges keep a shear below 1e13")
  "{whole.with_commas()} /s"
}

fn verdict(mold: Mold, outcome: Outcome) -> Str {
  if outcome.spread <= mold.together { "within" } else { "NOT within" }
}

// A goal is shown to the spread's places, or just as it was given.
type GoalStyle = rounded | as_given

// Adds decimal places until the two figures agree with the verdict.
fn spread_and_goal(mold: Mold, spread: F64, usual_places: Int, style: GoalStyle) -> (Text, Text) {
  claim (as_read(result.0) <= as_read(result.1)) == (spread <= mold.together)

  var places = usual_places
  loop {
    figure = spread.to_fixed(places)
    goal = if style is :rounded { mold.together.to_fixed(places) } else { "{mold.together}" }
    if (as_read(figure) <= as_read(goal)) == (spread <= mold.together) { return (figure, goal) }
    places += 1
  }
}

fn as_read(figure: Str) -> F64 { figure.to_float() else panic("a figure is a finite number") }

// The decimal places that show an amount's first two digits.
fn places_to_show(amount: F64) -> Int { 1 - Int(amount.log10().floor()) }

// Rounding takes at most a twentieth of the tolerance.
fn time_places(tolerance_s: F64) -> Int { max(4, places_to_show(tolerance_s)) }

fn seconds(time_s: F64, tolerance_s: F64) -> Text {
  "{time_s.to_fixed(time_places(tolerance_s))} s"
}

// A pressure is never shown as less than it is. A holding pressure such as 64.4 needs no rounding,
// though a hundred times its F64 is just over a whole number.
fn rounded_up(pressure_mpa: F64) -> F64 {
  hundredths = pressure_mpa * 100.0
  if hundredths.round() / 100.0 == pressure_mpa { pressure_mpa } else { hundredths.ceil() / 100.0 }
}

// Nor is one that's within the limit shown as over it.
fn peak_within(peak_mpa: F64, limit_mpa: F64) -> Text {
  shown = rounded_up(peak_mpa)
  if peak_mpa <= limit_mpa < shown { "{limit_mpa}" } else { shown.to_fixed(2) }
}
