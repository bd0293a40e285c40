fn curve_of(pairs: [(ShearRate, Viscosity)]) -> Curve {
  Curve(pairs.map(((shear_per_s, viscosity_pa_s)) => Point { shear_per_s, viscosity_pa_s }))
}

fn has_viscosity(curve: Curve, shear_per_s: F64, expected: F64) -> Bool {
  (curve.stress(shear_per_s) * 1e6 / shear_per_s).is_near(expected, expected * 1e-12)
}

test "the curve is level, then goes through its points, then keeps its last slope" {
  curve = curve_of([(1.0, 1000.0), (100.0, 250.0), (10_000.0, 10.0)])
  expect has_viscosity(curve, 0.01, 1000.0)
  expect has_viscosity(curve, 1.0, 1000.0)
  expect has_viscosity(curve, 10.0, 500.0)
  expect has_viscosity(curve, 100.0, 250.0)
  expect has_viscosity(curve, 1000.0, 50.0)
  expect has_viscosity(curve, 10_000.0, 10.0)
  expect has_viscosity(curve, 100_000.0, 2.0)
}

test "one point is a melt that doesn't thin" {
  expect has_viscosity(curve_of([(5.0, 300.0)]), each(0.1, 5.0, 1e6), 300.0)
}

test "a curve that no melt has is refused" {
  expect curve_of([]) fails Fault.no_points
  expect curve_of([(10.0, 100.0), (10.0, 90.0)]) fails Fault.not_in_order
  expect curve_of([(10.0, 100.0), (1.0, 200.0)]) fails Fault.not_in_order
  expect curve_of([(1.0, 100.0), (10.0, 101.0)]) fails Fault.thickens
  expect curve_of([(1.0, 80.0), (10.0, 10.0)]) fails Fault.too_steep
  expect has_viscosity(curve_of([(1.0, 79.0), (10.0, 10.0)]), 10.0, 10.0)
}

test "the index is the power of the shear rate that the stress follows" {
  curve = curve_of([(1.0, 1000.0), (100.0, 100.0), (1e4, 100.0)])
  (shear_per_s, index) = each((0.5, 1.0), (10.0, 0.5), (1e6, 1.0))
  expect curve.stress_and_index(shear_per_s).1.is_near(index, 1e-12)
}
