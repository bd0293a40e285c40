// Small changes to a design, each of which leaves it one that the mold allows.
import random { Rng }
import ../mold { Mold }

// The channels that have a choice of cutters.
pub fn free_channels_of(mold: Mold) -> List<Size> {
  List
    .filled_by(mold.channels.size, at => Size(at))
    .filter(at => mold.channels[at].narrowest < mold.channels[at].widest)
}

// Changes any free channel by a size, if it has a cutter in that direction. If the mold steps down,
// the channels that are in its way move with it.
pub inline fn shake(edit rng: Rng, mold: Mold, free_channels: [Size], edit design: [Size]) {
  at = free_channels[rng.below(free_channels.size)]
  channel = mold.channels[at]
  next = design[at] + if rng.chance(0.5) { 1 } else { -1 }
  if not (channel.narrowest <= next <= channel.widest) { return }

  is_narrower = next < design[at]
  design[at] = next
  if mold.steps_down and is_narrower { narrow_to_feeders(mold, edit design) }
  mold.widen_feeders(edit design)
}

// Mends a design whose channels may be wider than their feeders. In trials, narrowing them wasted
// about a fifth less than widening the feeders did, but it often missed a short shot's goal.
pub fn step_down(mold: Mold, edit design: [Size]) {
  if mold.switch is none { narrow_to_feeders(mold, edit design) }
  mold.widen_feeders(edit design)
}

// A channel's own limit may still leave it wider than its feeder.
fn narrow_to_feeders(mold: Mold, edit design: [Size]) {
  for at, channel in mold.channels {
    feeder = channel.feeder else continue
    if design[at] > design[feeder] { design[at] = max(design[feeder], channel.narrowest) }
  }
}
