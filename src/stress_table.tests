import ./samples { mold_of, remote_json }

test "the pieces follow the curve, at its corners and far past its ends" {
  curve = mold_of(remote_json).melt
  pieces = build(curve)
  for step in -1500..=1500 {
    shear = F32(10.0.pow(F64(step) / 100.0))
    stress = look_up(pieces, [shear; lane_count]).0[0]
    expected = curve.stress(F64(shear)) / curve.stress(unit_shear)
    expect F64(stress).is_near(expected, expected * 2e-4)
  }

  expect look_up(pieces, zeros).0 == zeros
}
