import random
import ./generated { Kind, any_runnable_file }
import ./mold_file { MoldFile }
import ./printed { expect_figures_to_agree, expect_true_warning, number, places_in, rows_of }
import ./samples

// The report on a mold's widest design, and that design's spread.
fn report_on_widest(file: MoldFile) -> (Text, F64) {
  advice = search.advise(file, 1)
  chosen = advice.recommended else panic("the widest design can be run")
  (text(advice, chosen), chosen.outcome.spread)
}

test "the figures agree with the verdict, however near the goal is" (seed: u32, kind: Kind) {
  has_switch = each(false, true)
  var file = any_runnable_file(seed, kind, has_switch, false), rng = random.new(seed)
  spread = report_on_widest(file).1
  nudge = spread * F64(0.1).powi(rng.between(1, 16))
  for goal in [0.0, 1e-300, spread, spread - nudge, min(spread + nudge, 100.0)] {
    if has_switch { file.together_percent = goal } else { file.together_s = goal }
    shown = report_on_widest(file).0
    expect shown.contains("NOT within") == (spread > goal)
    places = expect_figures_to_agree(shown)

    // No place is added that isn't needed.
    usual_places = if has_switch { 1 } else { places_in(rows_of(shown, 3)[3][1]) }
    expect places >= usual_places
    for fewer in usual_places..places {
      shown_goal = if has_switch { goal } else { number(goal.to_fixed(fewer)) }
      expect (number(spread.to_fixed(fewer)) > shown_goal) != (spread > goal)
    }
  }
}

test "a random mold is warned just when its melt's curve stops short" (seed: u32, kind: Kind) {
  var file = any_runnable_file(seed, kind, each(false, true), false)
  file.machine.max_pressure_mpa = 1e30
  while not file.melt.is_empty() {
    shown = report_on_widest(file).0
    diameters_mm = rows_of(shown, 1)[1..].map(row => number(row[1]))
    expect_true_warning(file, diameters_mm, shown.cut_text("Melt curve ").1)
    _ = file.melt.pop()
  }
}

// The second gate is half as wide again, for 1.5 cubed times the plastic.
test "of channels whose shear is equal but for rounding, the warning names the first" {
  volume_cm3 = F64(each(1..30)) / 10.0
  file = samples.sheared_file((volume_cm3, 3.375 * volume_cm3), 1.5, last_shear_per_s: 1000.0)
  expect report_on_widest(file).0.ends_with("but lid gate runs at 23,282 /s\n")
}
