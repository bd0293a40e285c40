// Proposes designs when there are too many to try them all. Each generation is bred from the most
// promising designs so far. This only decides what's tried, and src/choice decides what wins.
import random { Rng }
import ./breeding/children
import ./breeding/founders
import ./breeding/nudges
import ./breeding/ranking { Ranking }
import ./fingerprints { Fingerprints }
import ./mold { Mold }
import ./odometer { Odometer }
import ./outcome { Outcome }
import ./passage { Design }
import ./steady
import ./trial

pub const generation_size = 256

// An untried design is looked for nearby at first. If this many shakes find none, most of the
// designs about there have been tried, so a run is taken in order, which costs next to nothing.
const max_shakes = 16
const run_size = 16

pub type Breeder {
  rng: Rng,
  model: steady.Model,
  parents: Ranking,
  first_generation_size: Size,
  proposed: Int = 0,
  free_channels: List<Size>,  // Those that have a choice of cutters.
  seen: Fingerprints,         // Of the designs that have been proposed.
  sweep: Odometer,            // Every design before its own has been proposed.
  left_in_run: Int = 0,
}

// The seed is fixed, so a mold always gets the same answer.
pub fn Breeder.new(mold: Mold, budget: Int) -> Breeder {
  require budget >= 1

  Breeder {
    rng: random.new(1),
    model: steady.Model(mold),
    parents: Ranking(budget),
    first_generation_size: min(generation_size, budget),
    free_channels: nudges.free_channels_of(mold),
    seen: Fingerprints(budget),
    sweep: Odometer(mold),
  }
}

pub Breeder is trial.Source {
  // Returns a design that it hasn't returned before. The mold must have one left.
  fn next_design(edit self, mold: Mold) -> Design {
    design = if @left_in_run > 0 { @next_in_run(mold) } else { @next_bred(mold) }
    @proposed += 1
    design
  }
}

fn Breeder.next_bred(edit self, mold: Mold) -> Design {
  var design = if @parents.is_empty() {
    founders.founder(edit @rng, @model, mold, @proposed, @first_generation_size)
  } else {
    children.child(edit @rng, @model, mold, @free_channels, @parents)
  }

  if mold.steps_down { nudges.step_down(mold, edit design) }
  for _ in 0..max_shakes {
    if @seen.add(@fingerprint(design)) { return design }
    nudges.shake(edit @rng, mold, @free_channels, edit design)
  }

  @left_in_run = run_size
  @next_in_run(mold)
}

fn Breeder.next_in_run(edit self, mold: Mold) -> Design {
  @left_in_run -= 1
  loop {
    design = @sweep.next_design(mold)
    if @seen.add(@fingerprint(design)) { return design }
  }
}

pub fn Breeder.learn(edit self, mold: Mold, outcomes: [Outcome]) {
  for outcome in outcomes { @parents.consider(@model, mold, outcome) }
}

pub fn Breeder.cost_to_beat(self) -> F64 { @parents.cost_to_beat() }

fn Breeder.fingerprint(self, design: [Size]) -> u64 {
  var hash: u64 = 1
  for at in @free_channels {
    hash = ((hash ^ u64(design[at])) *% 0x9e37_79b9_7f4a_7c15).rotate_left(29)
  }

  hash
}
