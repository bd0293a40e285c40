// Finds whether a design's filling rests on a guess at the melt's curve.
import ./mold { Mold }
import ./passage { Design }

// Shears this near, as a part of either, differ only by rounding.
const equal_within = 1e-12

pub data Excess { channel: Size, shear_per_s: F64, curve_end_per_s: F64 }

// The channel that shears the melt most, if that's beyond the curve's last point. The first of
// equals is named. A curve of one point doesn't end, since it means a melt that doesn't thin.
pub fn beyond_curve(mold: Mold, design: Design) -> Excess? {
  points = mold.melt.points
  if points.size == 1 { return none }

  flows = mold.balanced_flows()
  shears = List.filled_by(design.size, at => {
    passage.of_channel(mold, at, design[at]).shear_per_cm3 * flows[at]
  })

  highest = shears.max() else panic("a mold has a sprue")
  curve_end_per_s = points[points.size - 1].shear_per_s
  if highest <= curve_end_per_s { return none }

  channel = shears.find_where(shear => shear >= (1.0 - equal_within) * highest)
    else panic("one is the highest")
  Excess { channel, shear_per_s: highest, curve_end_per_s }
}
