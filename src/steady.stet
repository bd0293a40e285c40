// A rough model that the search uses to aim its guesses. It supposes that the channels are full,
// and that each cavity gets flow in proportion to its volume, as it would in a balanced mold. The
// pressure along a route is then a sum, with one term for each channel's cutter.
import ./mold { Cavity, Mold }
import ./passage { Design }

const reach = 3  // How many sizes a refit may move a channel.

// The losses of the cutters within reach of one, and an extra that's ruled out, to fill a vector.
const window_size = 2 * reach + 2
type Window = [F64; window_size]

pub type Model {
  // For each channel, `stride` losses, of which its first cutter's is at `reach`. The loss is
  // infinite where there's no cutter that the channel may have, so a refit never chooses that.
  losses: List<F64>,
  stride: Size,
  cavities_fed: List<Int>,  // For each channel.
}

pub fn Model.new(mold: Mold) -> Model {
  flows = mold.balanced_flows()
  var cavities_fed = List.filled(flows.size, 0)
  for cavity in mold.cavities {
    for channel in cavity.route { cavities_fed[channel] += 1 }
  }

  stride = mold.cutters_mm.size + window_size
  var losses = List.filled(flows.size * stride, F64.infinity())
  for at, channel in mold.channels {
    for cutter in channel.narrowest..=channel.widest {
      losses[at * stride + reach + cutter] =
        passage.of_channel(mold, at, cutter).loss(mold.melt, flows[at])
    }
  }

  Model { losses, stride, cavities_fed }
}

pub inline fn Model.route_mpa(self, design: [Size], cavity: Cavity) -> F64 {
  var total = 0.0
  for channel in cavity.route { total += @loss(channel, design[channel]) }

  total
}

inline fn Model.loss(self, channel: Size, cutter: Size) -> F64 {
  @losses[channel * @stride + reach + cutter]
}

// A design in which each route needs about `total_mpa`. The gates are left at least `gate_part` of
// that, and the rest is spread by length along the longest way from each channel to a cavity.
pub fn Model.sketch(self, mold: Mold, total_mpa: F64, gate_part: F64) -> Design {
  var longest_mm = mold.channels.map(channel => F64(channel.length_mm))
  for at, channel in reverse mold.channels {
    feeder = channel.feeder else continue
    longest_mm[feeder] = max(longest_mm[feeder], mold.channels[feeder].length_mm + longest_mm[at])
  }

  var design = Design(), outlet_mpa = List<F64>()
  for at, channel in mold.channels {
    var inlet_mpa = total_mpa, widest = channel.widest
    if channel.feeder is some(feeder) {
      inlet_mpa = outlet_mpa[feeder]
      if mold.steps_down { widest = min(widest, design[feeder]) }
    }

    goal_mpa = match channel.feeds {
      :cavity(_) => inlet_mpa
      :channels(_) => (inlet_mpa - gate_part * total_mpa) * channel.length_mm / longest_mm[at]
    }

    var best = channel.narrowest
    for cutter in channel.narrowest..=widest {
      if (@loss(at, cutter) - goal_mpa).abs() < (@loss(at, best) - goal_mpa).abs() { best = cutter }
    }

    design.push(best)
    outlet_mpa.push(inlet_mpa - @loss(at, best))
  }

  for cavity in mold.cavities { @refit(edit design, cavity, total_mpa) }
  design
}

inline fn Model.window(self, channel: Size, cutter: Size) -> Window {
  near = @losses[channel * @stride + cutter..][..window_size]
  var window = [0.0; window_size]
  for k in 0..window_size {
    window[k] = if k < window_size - 1 { near[k] } else { F64.infinity() }
  }

  window
}

// Brings the route's pressure near the goal, by changing the cavity's gate, and the runner before
// that if it feeds no other cavity. Of equally good fits, it takes the narrowest runner and gate.
pub simd fn Model.refit(self, edit design: [Size], cavity: Cavity, goal_mpa: F64) {
  gate = cavity.route[0]
  runner = cavity.route.get(1) else gate
  has_runner = runner != gate and @cavities_fed[runner] == 1
  (gates, runners) = (@window(gate, design[gate]), @window(runner, design[runner]))
  excess = @route_mpa(design, cavity) - goal_mpa

  // Each lane takes one size of runner, and finds how close any gate can bring it.
  var so_far = [0.0; window_size], misses = [F64.infinity(); window_size]
  for k in 0..window_size {
    changed = excess + runners[k] - runners[reach]
    so_far[k] = if has_runner | (k == reach) { changed } else { F64.infinity() }
  }

  for g in 0..window_size - 1 {
    for k in 0..window_size {
      miss = (so_far[k] + gates[g] - gates[reach]).abs()
      misses[k] = if miss < misses[k] { miss } else { misses[k] }
    }
  }

  var least_miss = excess.abs()
  for miss in misses {
    least_miss = if miss < least_miss { miss } else { least_miss }
  }

  if least_miss == excess.abs() { return }

  new_runner = first_match(misses, least_miss)
  for k in 0..window_size {
    misses[k] = (so_far[new_runner] + gates[k] - gates[reach]).abs()
  }

  design[runner] += new_runner - reach
  design[gate] += first_match(misses, least_miss) - reach
}

inline fn first_match(window: Window, wanted: F64) -> Int {
  var found: u32 = 0
  for k in 0..window_size {
    found |= if window[k] == wanted { u32(1) << k } else { 0 }
  }

  found.trailing_zeros()
}
