// The first generation, which has no parents. Most of it is sketches that are already about even,
// since breeding seldom gets from fat channels to thin ones that are even.
import random { Rng }
import ../mold { Mold }
import ../passage { Design }
import ../steady

// One founder in this many is graded, which needs no model to be right. That includes the first,
// which is the widest design, and so the likeliest to be within the pressure limit.
const graded_every = 4

// The most of a route's pressure that a sketch sets aside for its gate. The runners need the rest,
// or they'd all be as fat as they can be.
const max_gate_part = 0.8

// The design at `place` in a first generation of `count`.
pub fn founder(edit rng: Rng, model: steady.Model, mold: Mold, place: Int, count: Int) -> Design {
  if place % graded_every == 0 { return graded(mold, F64(place) / F64(count)) }

  // A sketch aims at any pressure that the cutters and the machine allow.
  least_mpa = worst_route_mpa(model, mold, mold.channels.map(channel => channel.widest))
  most_mpa = worst_route_mpa(model, mold, mold.channels.map(channel => channel.narrowest))
  total_mpa = least_mpa * (min(most_mpa, mold.max_pressure_mpa) / least_mpa).pow(rng.float())
  model.sketch(mold, total_mpa, gate_part: max_gate_part * rng.float())
}

fn worst_route_mpa(model: steady.Model, mold: Mold, design: Design) -> F64 {
  routes_mpa = mold.cavities.map(cavity => model.route_mpa(design, cavity))
  routes_mpa.max() else panic("a mold has a cavity")
}

// Every channel is the same part of the way from its widest cutter to its narrowest.
fn graded(mold: Mold, part: F64) -> Design {
  mold.channels.map(channel => {
    Size(channel.widest - Int(part * F64(channel.widest - channel.narrowest + 1)))
  })
}
