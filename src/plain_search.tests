// The search with no shortcuts: it fills every design to the end, one generation after another,
// and works everything out afresh. The real one must recommend the same design. Keep it apart from
// src/search, src/choice, src/breeding, src/odometer and src/steady.
import random { Rng }
import ./listed
import ./mold { Cavity, Mold }
import ./outcome { Outcome }
import ./passage { Design }
import ./trial { Bench }

type Breeder { mold: Mold, rng: Rng, losses: List<List<F64>>, parents: List<Outcome> = [] }

// Returns the best of the designs that are tried, and their lowest peak.
pub fn search(mold: Mold, budget: Int) -> (Outcome?, F64) {
  in_order = first_designs(mold, budget + 1)
  tried = if in_order.size <= budget {
    listed.run(Bench(mold), mold, in_order)
  } else {
    breed(mold, budget, in_order)
  }

  lowest_peak_mpa = tried.map(outcome => F64(outcome.peak_mpa)).min() else panic("one is tried")
  runnable = tried.filter(outcome => outcome.peak_mpa <= mold.max_pressure_mpa)
  least = runnable.map(outcome => F64(outcome.spread)).min() else return (none, lowest_peak_mpa)
  cavities_cm3 = mold.cavities.sum(cavity => F64(cavity.volume_cm3))
  margin = if mold.switch is none { 0.001 * (cavities_cm3 / mold.flow_cm3_per_s) } else { 0.1 }
  widest = if least <= mold.together { mold.together } else { least + margin }
  even = runnable.filter(outcome => outcome.spread <= widest)
  (even.min_by(it => it.waste_cm3).map(it => it), lowest_peak_mpa)
}

// The first `count` designs, or all if there are fewer. The first channel changes fastest.
fn first_designs(mold: Mold, count: Int) -> List<Design> {
  var tails: List<Design> = [[]]
  for at, channel in reverse mold.channels {
    var longer = List<Design>()
    for tail in tails {
      for cutter in channel.narrowest..=channel.widest {
        if mold.steps_down and fed_by(mold, at).any(fed => tail[fed - at - 1] > cutter) { continue }
        longer.push([cutter] + tail)
      }

      if longer.size >= count { break }
    }

    longer.truncate(count)
    tails = longer
  }

  tails
}

fn fed_by(mold: Mold, at: Size) -> List<Size> {
  if mold.channels[at].feeds is :channels(fed) { fed } else { [] }
}

// Narrows all that's downstream of a channel to fit it, as far as each one's limit allows.
fn narrow(mold: Mold, edit design: [Size], at: Size) {
  for fed in fed_by(mold, at) {
    while design[fed] > design[at] and design[fed] > mold.channels[fed].narrowest {
      design[fed] -= 1
    }

    narrow(mold, edit design, fed)
  }
}

// Widens a channel, and all that's downstream of it, to fit what each one feeds.
fn widen(mold: Mold, edit design: [Size], at: Size) {
  for fed in fed_by(mold, at) {
    widen(mold, edit design, fed)
    if design[fed] > design[at] { design[at] = design[fed] }
  }
}

fn step_down(mold: Mold, edit design: [Size], narrows_first: Bool) {
  if not mold.steps_down { return }
  if narrows_first { narrow(mold, edit design, 0) }
  widen(mold, edit design, 0)
}

fn breed(mold: Mold, budget: Int, in_order: [Design]) -> List<Outcome> {
  bench = Bench(mold)
  var breeder = Breeder { mold, rng: random.new(1), losses: steady_losses(mold) }
  var tried = List<Outcome>(), seen = Set<Design>(), left_in_run = 0
  while tried.size < budget {
    count = min(256, budget - tried.size)
    var designs = List<Design>()
    for i in 0..count {
      var bred: Design? = none
      if left_in_run == 0 {
        idea = if tried.is_empty() { breeder.founder(i, count) } else { breeder.child() }
        bred = breeder.untried_near(idea, seen)
        if bred is none { left_in_run = 16 }
      }

      if bred is none { left_in_run -= 1 }
      design =
        bred else in_order.first_where(other => not seen.has(other)) else panic("one is left")
      _ = seen.add(design)
      designs.push(design)
    }

    // Once a design has met the goal, only those that waste less become parents.
    least_cm3 = tried
        .filter(it => it.peak_mpa <= mold.max_pressure_mpa and it.spread <= mold.together)
        .map(it => F64(it.waste_cm3))
        .min()
      else F64.infinity()
    outcomes = listed.run(bench, mold, designs)
    breeder.parents.extend(outcomes.filter(outcome => outcome.waste_cm3 < least_cm3))
    tried.extend(outcomes)
    breeder.parents.sort_by(outcome => cost(mold, outcome))
    breeder.parents.truncate((budget / 128).clamp(64, 4096))
  }

  tried
}

fn Breeder.untried_near(edit self, take idea: Design, seen: Set<Design>) -> Design? {
  step_down(@mold, edit idea, @mold.switch is none)
  for _ in 0..16 {
    if not seen.has(idea) { return idea }
    @shake(edit idea)
  }

  none
}

fn cost(mold: Mold, outcome: Outcome) -> F64 {
  marks = outcome.reading.marks()
  mean_distance = (marks.max() else panic("a mold has a cavity")) - marks.sum() / F64(marks.size)
  imbalance = max(0.5 * outcome.spread + mean_distance, 1e-9)
  miss = max(imbalance, max(mold.together, outcome.spread))
  overload = max(outcome.peak_mpa / mold.max_pressure_mpa, 1.0)
  (gentle, knee) = (miss.ln() + 30.0 * overload.ln(), (30.0 * mold.margin).ln())
  steep = if gentle > knee { knee + 4.0 * (gentle - knee) } else { gentle }
  steep + 0.7 * outcome.waste_cm3.ln()
}

fn graded(mold: Mold, part: F64) -> Design {
  mold.channels.map(channel => {
    Size(channel.widest - Int(part * F64(channel.widest - channel.narrowest + 1)))
  })
}

fn Breeder.founder(edit self, place: Int, count: Int) -> Design {
  if place % 4 == 0 { return graded(@mold, F64(place) / F64(count)) }

  var least_mpa = 0.0, most_mpa = 0.0
  for cavity in @mold.cavities {
    least_mpa = max(least_mpa, cavity.route.sum(at => @losses[at][@mold.channels[at].widest]))
    most_mpa = max(most_mpa, cavity.route.sum(at => @losses[at][@mold.channels[at].narrowest]))
  }

  total_mpa = least_mpa * (min(most_mpa, @mold.max_pressure_mpa) / least_mpa).pow(@rng.float())
  gates_mpa = 0.8 * @rng.float() * total_mpa
  var design = @mold.channels.map(channel => channel.widest)
  @sketch(edit design, 0, total_mpa, gates_mpa)
  for cavity in @mold.cavities { @refit(edit design, cavity, total_mpa) }
  design
}

// Gives a channel the cutter that's nearest its part of the pressure, and then all that it feeds.
fn Breeder.sketch(self, edit design: [Size], at: Size, inlet_mpa: F64, gates_mpa: F64) {
  channel = @mold.channels[at]
  part_mpa = (inlet_mpa - gates_mpa) * channel.length_mm / longest_way_mm(@mold, at)
  goal_mpa = if fed_by(@mold, at).is_empty() { inlet_mpa } else { part_mpa }
  design[at] = List
      .filled_by(channel.widest + 1, cutter => Size(cutter))
      .filter(cutter => cutter >= channel.narrowest)
      .filter(cutter => not @mold.steps_down or at == 0 or cutter <= design[channel.feeder else 0])
      .min_by(cutter => (@losses[at][cutter] - goal_mpa).abs())
    else channel.narrowest
  for fed in fed_by(@mold, at) {
    @sketch(edit design, fed, inlet_mpa - @losses[at][design[at]], gates_mpa)
  }
}

fn longest_way_mm(mold: Mold, at: Size) -> F64 {
  rest_mm = fed_by(mold, at).map(fed => longest_way_mm(mold, fed)).max() else 0.0
  mold.channels[at].length_mm + rest_mm
}

fn Breeder.pick_parent(edit self) -> Outcome {
  @parents[min(@rng.below(@parents.size), @rng.below(@parents.size))]
}

fn Breeder.child(edit self) -> Design {
  mother = @pick_parent()
  var design = copy mother.design
  if @rng.chance(0.3) {
    father = @pick_parent()
    graft(@mold, edit design, father.design, @rng.below(design.size))
    return design
  }

  while @rng.chance(0.5) { @shake(edit design) }
  if @rng.chance(0.8) { @even_out(edit design, mother) }
  design
}

fn graft(mold: Mold, edit design: [Size], donor: [Size], at: Size) {
  design[at] = donor[at]
  if mold.channels[at].feeds is :channels(fed) {
    for next in fed { graft(mold, edit design, donor, next) }
  }
}

fn Breeder.shake(edit self, edit design: [Size]) {
  free = List
    .filled_by(design.size, at => Size(at))
    .filter(at => @mold.channels[at].narrowest != @mold.channels[at].widest)
  at = free[@rng.below(free.size)]
  next = design[at] + if @rng.chance(0.5) { 1 } else { -1 }
  if @mold.channels[at].narrowest <= next <= @mold.channels[at].widest {
    is_narrower = next < design[at]
    design[at] = next
    step_down(@mold, edit design, is_narrower)
  }
}

fn Breeder.even_out(edit self, edit design: [Size], parent: Outcome) {
  before = @mold.cavities.map(cavity => @route_mpa(parent.design, cavity))
  after = @mold.cavities.map(cavity => @route_mpa(design, cavity))
  count = F64(@mold.cavities.size)
  mean = parent.reading.marks().sum() / count
  gain = 2.0 * @rng.float()
  drift = if @rng.chance(0.3) { 0.05 * @rng.normal() * (before.sum() / count) } else { 0.0 }
  shift = (after.sum() - before.sum()) / count * @rng.float() + drift
  share = @rng.float()
  for at in 0..before.size {
    if drift == 0.0 and after[at] == before[at] and not @rng.chance(share * share) { continue }
    ratio = parent.reading.marks()[at] / mean
    lead = if @mold.switch is none { 1.0 - ratio } else { 0.25 * (ratio - 1.0) }
    @refit(edit design, @mold.cavities[at], before[at] * (1.0 + gain * lead) + shift)
  }
}

fn steady_losses(mold: Mold) -> List<List<F64>> {
  total_cm3 = mold.cavities.sum(cavity => F64(cavity.volume_cm3))
  List.filled_by(mold.channels.size, at => {
    fed = mold.cavities.filter(cavity => cavity.route.has(at))
    flow = fed.sum(cavity => mold.flow_cm3_per_s * cavity.volume_cm3 / total_cm3)
    passage.losses_by_cutter(mold, at, flow)
  })
}

fn Breeder.route_mpa(self, design: [Size], cavity: Cavity) -> F64 {
  cavity.route.sum(channel => @losses[channel][design[channel]])
}

fn Breeder.refit(self, edit design: [Size], cavity: Cavity, goal_mpa: F64) {
  gate = cavity.route[0]
  runner = cavity.route.get(1) else gate
  has_runner = runner != gate and @mold.cavities.count(other => other.route.has(runner)) == 1
  (old_gate, old_runner) = (design[gate], design[runner])
  excess = @route_mpa(design, cavity) - goal_mpa
  var least_miss = excess.abs()
  for new_runner in @mold.channels[runner].narrowest..=@mold.channels[runner].widest {
    if (new_runner - old_runner).abs() > if has_runner { 3 } else { 0 } { continue }
    so_far = excess + @losses[runner][new_runner] - @losses[runner][old_runner]
    for new_gate in @mold.channels[gate].narrowest..=@mold.channels[gate].widest {
      miss = (so_far + @losses[gate][new_gate] - @losses[gate][old_gate]).abs()
      if (new_gate - old_gate).abs() <= 3 and miss < least_miss {
        least_miss = miss
        design[runner] = new_runner
        design[gate] = new_gate
      }
    }
  }
}
