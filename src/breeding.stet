// Proposes designs when there are too many to try them all. Each generation is bred from the most
// promising designs so far. This only decides what's tried, and src/choice decides what wins.
//
// The work is in src/breeding/: `founders` makes the first generation, `ranking` keeps the parents,
// `children` breeds from them, and `untried` sees that no design comes twice.
import random { Rng }
import ./breeding/children
import ./breeding/founders
import ./breeding/nudges
import ./breeding/ranking { Ranking }
import ./breeding/untried { Untried }
import ./mold { Mold }
import ./outcome { Outcome }
import ./passage { Design }
import ./steady
import ./trial

pub const generation_size = 256

pub type Breeder {
  rng: Rng,
  model: steady.Model,
  parents: Ranking,
  first_generation_size: Size,
  proposed: Int = 0,
  free_channels: List<Size>,
  untried: Untried,
}

// The seed is fixed, so a mold always gets the same answer.
pub fn Breeder.new(mold: Mold, budget: Int) -> Breeder {
  require budget >= 1

  Breeder {
    rng: random.new(1),
    model: steady.Model(mold),
    parents: Ranking(budget),
    first_generation_size: min(generation_size, budget),
    free_channels: nudges.free_channels_of(mold),
    untried: Untried(mold, budget),
  }
}

pub Breeder is trial.Source {
  // Returns a design that it hasn't returned before. The mold must have one left.
  fn next_design(edit self, mold: Mold) -> Design {
    design = if @untried.is_in_run() { @untried.next_in_run(mold) } else { @next_bred(mold) }
    @proposed += 1
    design
  }
}

// Only one core can breed at a time, so this and its short steps are inlined.
inline fn Breeder.next_bred(edit self, mold: Mold) -> Design {
  var design = if @parents.is_empty() {
    founders.founder(edit @rng, @model, mold, @proposed, @first_generation_size)
  } else {
    children.child(edit @rng, @model, mold, @free_channels, @parents)
  }

  if mold.steps_down { nudges.step_down(mold, edit design) }
  @untried.near(edit @rng, mold, design)
}

pub fn Breeder.learn(edit self, mold: Mold, outcomes: [Outcome]) {
  for outcome in outcomes { @parents.consider(@model, mold, outcome) }
}

// What a design must cost less than to become a parent.
pub fn Breeder.cost_to_beat(self) -> F64 { @parents.cost_to_beat() }
