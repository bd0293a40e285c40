import ./mold_file { Wall }
import ./samples { fork_json, mold_of }

// The expected values are the textbook's formulas, in SI units.
test "a channel loses what Hagen and Poiseuille say" {
  mold = mold_of(fork_json)
  pascals = 8.0 * 100.0 * 0.05 * 10e-6 / (pi * 0.002.powi(4))
  expect of_channel(mold, 0, 2).loss(mold.melt, 10.0).is_near(pascals / 1e6, 1e-9)
}

test "a cavity with a wall loses what a slit does, and one without loses nothing" {
  curve = mold_of(fork_json).melt
  wall = Wall { thickness_mm: 2.0, flow_length_mm: 100.0 }
  plate = Cavity { name: "plate", route: [0], volume_cm3: 10.0, wall }  // It's 50 mm wide.
  pascals = 12.0 * 100.0 * 0.1 * 10e-6 / (0.05 * 0.002.powi(3))
  expect of_cavity(plate).loss(curve, 10.0).is_near(pascals / 1e6, 1e-9)
  expect of_cavity(Cavity { ..plate, wall: none }).loss(curve, 10.0) == 0.0
}

test "the waste is the channels' volume, and a shot is that and the parts" {
  mold = mold_of(fork_json)
  waste = pi * (4.0 * 50.0 + 2.25 * 20.0 + 1.0 * 20.0) / 1000.0
  expect waste_cm3(mold, [2, 1, 0]).is_near(waste, 1e-12)
  expect shot_s(mold, waste_cm3(mold, [2, 1, 0])).is_near((17.0 + waste) / 10.0, 1e-12)
}
