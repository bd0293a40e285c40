import ./samples { fork_json, mold_of, remote_json }

test "a route's pressure supposes a flow in proportion to volume" {
  mold = mold_of(fork_json)
  sprue = passage.of_channel(mold, 0, 2).loss(mold.melt, 10.0)
  branch = passage.of_channel(mold, 2, 0).loss(mold.melt, 10.0 / 17.0)
  expect Model(mold).route_mpa([2, 2, 0], mold.cavities[1]).is_near(sprue + branch, 1e-9)
}

test "a refit finds the gate and the runner that give a pressure" {
  mold = mold_of(remote_json)
  model = Model(mold)
  var design = mold.channels.map(channel => channel.widest), wanted = copy design
  wanted[5] -= 3
  wanted[6] -= 2
  model.refit(edit design, mold.cavities[1], model.route_mpa(wanted, mold.cavities[1]))
  expect design == wanted
}

test "a sketch of the example brings each route near the pressure, if its cutters can" {
  mold = mold_of(remote_json)
  (model, total_mpa) = (Model(mold), each(45.0, 55.0, 65.0))
  design = model.sketch(mold, total_mpa, each(0.1, 0.3))
  expect mold.allows(design)
  for cavity in mold.cavities {
    route_mpa = model.route_mpa(design, cavity)
    is_narrowest = cavity.route[..2].all(at => design[at] == mold.channels[at].narrowest)
    expect route_mpa <= 1.1 * total_mpa and (route_mpa >= 0.9 * total_mpa or is_narrowest)
  }
}
