// Proposes designs when there are too many to try them all. Each generation is bred from the most
// promising designs so far. This only decides what's tried, and src/choice decides what wins.
import random { Rng }
import ./breeding/ranking { Parent, Ranking }
import ./fingerprints { Fingerprints }
import ./mold { Mold }
import ./odometer { Odometer }
import ./outcome { Outcome }
import ./passage { Design }
import ./steady
import ./trial

pub const generation_size = 256

// An untried design is looked for nearby at first. If this many shakes find none, most of the
// designs about there have been tried, so a run is taken in order, which costs next to nothing.
const max_shakes = 16
const run_size = 16

pub type Breeder {
  rng: Rng,
  model: steady.Model,
  parents: Ranking,
  first_generation_size: Size,
  proposed: Int = 0,
  free_channels: List<Size>,  // Those that have a choice of cutters.
  seen: Fingerprints,         // Of the designs that have been proposed.
  sweep: Odometer,            // Every design before its own has been proposed.
  left_in_run: Int = 0,
}

// The seed is fixed, so a mold always gets the same answer.
pub fn Breeder.new(mold: Mold, budget: Int) -> Breeder {
  require budget >= 1

  Breeder {
    rng: random.new(1),
    model: steady.Model(mold),
    parents: Ranking(budget),
    first_generation_size: min(generation_size, budget),
    free_channels: List
      .filled_by(mold.channels.size, at => Size(at))
      .filter(at => mold.channels[at].narrowest < mold.channels[at].widest),
    seen: Fingerprints(budget),
    sweep: Odometer(mold),
  }
}

pub Breeder is trial.Source {
  // Returns a design that it hasn't returned before. The mold must have one left.
  fn next_design(edit self, mold: Mold) -> Design {
    design = if @left_in_run > 0 { @next_in_run(mold) } else { @next_bred(mold) }
    @proposed += 1
    design
  }
}

fn Breeder.next_bred(edit self, mold: Mold) -> Design {
  var design = if @parents.is_empty() { @founder(mold) } else { @child(mold) }
  if mold.steps_down { step_down(mold, edit design) }
  for _ in 0..max_shakes {
    if @seen.add(@fingerprint(design)) { return design }
    shake(edit @rng, mold, @free_channels, edit design)
  }

  @left_in_run = run_size
  @next_in_run(mold)
}

fn Breeder.next_in_run(edit self, mold: Mold) -> Design {
  @left_in_run -= 1
  loop {
    design = @sweep.next_design(mold)
    if @seen.add(@fingerprint(design)) { return design }
  }
}

pub fn Breeder.learn(edit self, mold: Mold, outcomes: [Outcome]) {
  for outcome in outcomes { @parents.consider(@model, mold, outcome) }
}

pub fn Breeder.cost_to_beat(self) -> F64 { @parents.cost_to_beat() }

// Most of the first generation are sketches that are already about even, at any pressure that the
// cutters and the machine allow. Breeding seldom gets from fat channels to thin ones that are even.
fn Breeder.founder(edit self, mold: Mold) -> Design {
  if @proposed % 4 == 0 {
    return graded(mold, F64(@proposed) / F64(@first_generation_size))
  }

  least_mpa = @worst_route_mpa(mold, mold.channels.map(channel => channel.widest))
  most_mpa = @worst_route_mpa(mold, mold.channels.map(channel => channel.narrowest))
  total_mpa = least_mpa * (min(most_mpa, mold.max_pressure_mpa) / least_mpa).pow(@rng.float())
  @model.sketch(mold, total_mpa, gate_part: 0.8 * @rng.float())
}

fn Breeder.worst_route_mpa(self, mold: Mold, design: Design) -> F64 {
  routes_mpa = mold.cavities.map(cavity => @model.route_mpa(design, cavity))
  routes_mpa.max() else panic("a mold has a cavity")
}

// Every channel is the same part of the way from its widest cutter to its narrowest.
fn graded(mold: Mold, part: F64) -> Design {
  mold.channels.map(channel => {
    Size(channel.widest - Int(part * F64(channel.widest - channel.narrowest + 1)))
  })
}

fn Breeder.child(edit self, mold: Mold) -> Design {
  mother = @parents.pick(edit @rng)
  var design = mother.cutters.map(cutter => Size(cutter)), is_shaken = false
  if @rng.chance(0.3) {
    father = @parents.pick(edit @rng)
    graft(mold, edit design, father.cutters, @rng.below(design.size))
    return design
  }

  while @rng.chance(0.5) {
    shake(edit @rng, mold, @free_channels, edit design)
    is_shaken = true
  }

  if @rng.chance(0.8) {
    even_out(edit @rng, @model, mold, edit design, mother, is_shaken)
  }

  design
}

// Refits cavities so that they make up for what has changed since the parent, and so that those
// that were early get more resistance, and those that were late get less.
fn even_out(
  edit rng: Rng,
  model: steady.Model,
  mold: Mold,
  edit design: [Size],
  parent: Parent,
  is_shaken: Bool,
) {
  after = if is_shaken {
    mold.cavities.map(cavity => model.route_mpa(design, cavity))
  } else {
    parent.routes.map(route => route.mpa)
  }

  count = F64(mold.cavities.size)
  mean_mpa = parent.total_mpa / count
  gain = 2.0 * rng.float()
  drift = if rng.chance(0.3) { 0.05 * rng.normal() * mean_mpa } else { 0.0 }
  shift = (after.sum() - parent.total_mpa) / count * rng.float() + drift
  share = rng.float()
  for at, before in parent.routes {
    if drift == 0.0 and after[at] == before.mpa and not rng.chance(share * share) { continue }
    goal_mpa = before.mpa * (1.0 + gain * before.lead) + shift
    model.refit(edit design, mold.cavities[at], goal_mpa)
  }
}

// Takes the donor's cutters for a channel and all that it feeds.
fn graft(mold: Mold, edit design: [Size], donor: [u32], root: Size) {
  var pending: List<Size> = [root]
  while pending.pop() is some(at) {
    design[at] = donor[at]
    if mold.channels[at].feeds is :channels(fed) { pending.extend(fed) }
  }
}

// Changes any free channel by a size, if it has a cutter in that direction. If the mold steps down,
// the channels that are in its way move with it.
fn shake(edit rng: Rng, mold: Mold, free_channels: [Size], edit design: [Size]) {
  at = free_channels[rng.below(free_channels.size)]
  channel = mold.channels[at]
  next = design[at] + if rng.chance(0.5) { 1 } else { -1 }
  if not (channel.narrowest <= next <= channel.widest) { return }

  is_narrower = next < design[at]
  design[at] = next
  if mold.steps_down and is_narrower { narrow_to_feeders(mold, edit design) }
  mold.widen_feeders(edit design)
}

// Mends a design whose channels may be wider than their feeders. In trials, narrowing them wasted
// about a fifth less than widening the feeders did, but it often missed a short shot's goal.
fn step_down(mold: Mold, edit design: [Size]) {
  if mold.switch is none { narrow_to_feeders(mold, edit design) }
  mold.widen_feeders(edit design)
}

// A channel's own limit may still leave it wider than its feeder.
fn narrow_to_feeders(mold: Mold, edit design: [Size]) {
  for at, channel in mold.channels {
    feeder = channel.feeder else continue
    if design[at] > design[feeder] { design[at] = max(design[feeder], channel.narrowest) }
  }
}

fn Breeder.fingerprint(self, design: [Size]) -> u64 {
  var hash: u64 = 1
  for at in @free_channels {
    hash = ((hash ^ u64(design[at])) *% 0x9e37_79b9_7f4a_7c15).rotate_left(29)
  }

  hash
}
