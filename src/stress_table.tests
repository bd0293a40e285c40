import ./samples { mold_of, remote_json }

test "the pieces follow the curve, at its corners and far past its ends" {
  curve = mold_of(remote_json).melt
  pieces = build(curve)
  for step in -1500..=1500 {
    shear = F32(10.0.pow(F64(step) / 100.0))
    piece = pieces[position(shear)]
    expected = curve.stress(F64(shear))
    expect F64(piece.base + piece.slope * shear).is_near(expected, expected * 2e-4)
  }

  expect pieces[position(0.0)].base == 0.0
}
