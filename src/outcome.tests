import ./mold_file { Switch }
import ./reading { Load, ShortShot }
import ./samples

test "a short shot's peak is its worst route's, or the holding pressure if that's more" {
  hold_mpa = each(20.0, 55.0)
  switch = Switch { at_percent: 95.0, hold_mpa }
  mold = Mold(samples.gated_file([("clip", 2.0), ("tray", 8.0)], switch))
  channels = [(10.0, 1.0), (2.0, 1.0), (8.0, 0.5)].map(((flow_cm3_per_s, filled_part)) => Load {
    flow_cm3_per_s,
    filled_part,
  })

  shot = ShortShot { shares: [97.5, 0.0], is_before_switch: false }
  loads = Loads { channels, cavities: [Load {}, Load {}] }
  outcome = Outcome(mold, Losses(mold), [1, 0, 0], :short(shot, loads))
  expect outcome.spread == 97.5
  expect outcome.peak_mpa.is_near(max((25.0 + 0.8 * 0.5 * 128.0) / pi, hold_mpa), 1e-9)
}
