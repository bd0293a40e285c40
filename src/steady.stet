// A rough model that the search uses to aim its guesses. It supposes that the channels are full,
// and that each cavity gets flow in proportion to its volume, as it would in a balanced mold. The
// pressure along a route is then a sum, with one term for each channel's cutter.
import ./mold { Cavity, Mold }
import ./passage

const reach = 3  // How many sizes a refit may move a channel.

pub type Model {
  losses: List<List<F64>>,  // For each channel and each cutter.
  cavities_fed: List<Int>,  // For each channel.
}

pub fn Model.new(mold: Mold) -> Model {
  total_cm3 = mold.cavities.sum(cavity => F64(cavity.volume_cm3))
  var flows = List.filled(mold.channels.size, 0.0), cavities_fed = List.filled(flows.size, 0)
  for cavity in mold.cavities {
    for channel in cavity.route {
      flows[channel] += mold.flow_cm3_per_s * cavity.volume_cm3 / total_cm3
      cavities_fed[channel] += 1
    }
  }

  losses = List.filled_by(flows.size, at => passage.losses_by_cutter(mold, at, flows[at]))
  Model { losses, cavities_fed }
}

pub fn Model.route_mpa(self, design: [Size], cavity: Cavity) -> F64 {
  cavity.route.sum(channel => @losses[channel][design[channel]])
}

// Brings the route's pressure near the goal, by changing the cavity's gate, and the runner before
// that if it feeds no other cavity.
pub fn Model.refit(self, mold: Mold, edit design: [Size], cavity: Cavity, goal_mpa: F64) {
  gate = cavity.route[0]
  runner = cavity.route.get(1) else gate
  has_runner = runner != gate and @cavities_fed[runner] == 1
  (gate_losses, runner_losses) = (@losses[gate][..], @losses[runner][..])
  (old_gate, old_runner) = (design[gate], design[runner])
  (first_gate, last_gate) = nearby(mold, gate, old_gate, reach)
  (first_runner, last_runner) = nearby(mold, runner, old_runner, if has_runner { reach } else { 0 })

  excess = @route_mpa(design, cavity) - goal_mpa
  var least_miss = excess.abs()
  for new_runner in first_runner..=last_runner {
    excess_so_far = excess + runner_losses[new_runner] - runner_losses[old_runner]
    for new_gate in first_gate..=last_gate {
      miss = (excess_so_far + gate_losses[new_gate] - gate_losses[old_gate]).abs()
      if miss < least_miss {
        least_miss = miss
        design[runner] = new_runner
        design[gate] = new_gate
      }
    }
  }
}

fn nearby(mold: Mold, at: Size, cutter: Size, sizes: Int) -> (Size, Size) {
  channel = mold.channels[at]
  (max(cutter - sizes, channel.narrowest), min(cutter + sizes, channel.widest))
}
