// How the melt thins as it flows faster.
import json { Json }

// These ranges are far wider than any plastic's. They keep the filling's numbers inside an F32.
pub type ShearRate = F64 where 0.001 <= it <= 1e8, "must be from 0.001 to 100000000"
pub type Viscosity = F64 where 0.001 <= it <= 1e7, "must be from 0.001 to 10000000"

pub data Point is Json { shear_per_s: ShearRate, viscosity_pa_s: Viscosity }

// If stress stopped rising with shear rate, many flows would fit one pressure, and no balance could
// be worked out. Real melts have an index of 0.15 or more.
const min_flow_index = 0.1

// The points are joined by straight lines on log-log paper.
pub type Curve {
  pub readonly points: List<Point>,
  indexes: List<F64>,  // The flow index from each point to the next.
} where points.size == indexes.size + 1

pub table Fault | message: Str {
  no_points     | "needs at least one point"
  not_in_order  | "shear rates must rise from one point to the next"
  thickens      | "viscosity must not rise with shear rate"
  too_steep     | "viscosity falls too steeply: tenfold shear may divide it by 7.9 at most"
}

// The power of the shear rate that stress follows between two points. It's 1 if nothing thins.
fn flow_index(slower: Point, faster: Point) -> F64 {
  thinning = (faster.viscosity_pa_s / slower.viscosity_pa_s).ln()
  1.0 + thinning / (faster.shear_per_s / slower.shear_per_s).ln()
}

pub fn Curve.new(points: [Point]) -> Curve {
  if points.is_empty() { fail Fault.no_points }
  var indexes = List<F64>()
  for i in 1..points.size {
    (slower, faster) = (points[i - 1], points[i])
    if faster.shear_per_s <= slower.shear_per_s { fail Fault.not_in_order }
    if faster.viscosity_pa_s > slower.viscosity_pa_s { fail Fault.thickens }
    index = flow_index(slower, faster)
    if index < min_flow_index { fail Fault.too_steep }
    indexes.push(index)
  }

  Curve { points: copy points, indexes }
}

// The shear stress in MPa. Below the first point the viscosity is level, and past the last point
// the last line goes on.
pub fn Curve.stress(self, shear_per_s: F64) -> F64 {
  claim never panics

  @stress_and_index(shear_per_s).0
}

// The stress, and the power of the shear rate that it follows there.
pub fn Curve.stress_and_index(self, shear_per_s: F64) -> (F64, F64) {
  first = @points[0]
  if not (shear_per_s > first.shear_per_s) or @points.size == 1 {
    return (first.viscosity_pa_s * shear_per_s / 1e6, 1.0)
  }

  passed = @points.partition_point(point => point.shear_per_s < shear_per_s)
  next = min(passed, @points.size - 1)
  (slower, index) = (@points[next - 1], @indexes[next - 1])
  growth = (shear_per_s / slower.shear_per_s).pow(index)
  (slower.viscosity_pa_s * slower.shear_per_s / 1e6 * growth, index)
}
