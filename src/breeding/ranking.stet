// Keeps the most promising designs so far, which are the parents of the next generation.
import random { Rng }
import ../mold { Mold }
import ../outcome { Outcome }
import ../steady

// A longer search keeps more parents, so that it doesn't settle long before it ends. The least
// keeps a short search varied, and the most bounds a long one's memory.
const designs_per_parent = 128
const min_parents = 64
const max_parents = 4096

// What 1% more waste costs, beside 1% more spread. With much less, the search settles among fat
// runners, which are too free to steer the flow.
const waste_weight = 0.7

// What being 1% over the pressure limit costs. Only a design that's barely over is worth mending.
const overload_weight = 30.0

// A design is lopsided if it's this many margins apart, which is 3 points or 3% of the time. From
// there on, 1% more spread costs `lopsided_weight`. Otherwise a strong machine lets thin, lopsided
// designs save so much waste that they crowd out those that could be made even.
const lopsided_margins = 30.0
const lopsided_weight = 4.0

const min_imbalance = 1e-9  // So that a perfectly even design has a logarithm.
const cost_slack = 1e-9     // Far more than a cost can be rounded by.

// A change of resistance moves a share several times as far as a time, since a late cavity speeds
// up once the others are full. Without this, refits overshoot.
const share_lead_weight = 0.25

// Parents are most of what the search holds, so their designs are kept in half the room.
pub data Parent { cutters: List<u32>, routes: List<Route>, total_mpa: F64 }

// A cavity's pressure in the steady model, and how far ahead it was, as a part of the mean time or
// share.
pub data Route { mpa: F64, lead: F64 }

type Ranked { cost: F64, parent: Box<Parent> }

pub type Ranking {
  ranked: List<Ranked> = [],  // The most promising is first.
  capacity: Size,
}

pub fn Ranking.new(budget: Int) -> Ranking {
  Ranking { capacity: (budget / designs_per_parent).clamp(min_parents, max_parents) }
}

pub fn Ranking.is_empty(self) -> Bool { @ranked.is_empty() }

fn Ranking.is_full(self) -> Bool { @ranked.size >= @capacity }

// What a design must cost less than to become a parent. It's infinite while there's room for any.
pub fn Ranking.cost_to_beat(self) -> F64 {
  if @is_full() { @ranked[@capacity - 1].cost } else { F64.infinity() }
}

// Of designs that are equally promising, the older ranks first.
pub fn Ranking.consider(edit self, model: steady.Model, mold: Mold, outcome: Outcome) {
  new_cost = cost(mold, outcome)
  if @is_full() {
    if new_cost >= @cost_to_beat() { return }
    _ = @ranked.pop()
  }

  rank = @ranked.partition_point(other => other.cost <= new_cost)
  @ranked.insert(rank, Ranked { cost: new_cost, parent: Box.of(Parent(model, mold, outcome)) })
}

// The more promising of two that are drawn at random.
pub inline fn Ranking.pick(self, edit rng: Rng) -> read Parent {
  @ranked[min(rng.below(@ranked.size), rng.below(@ranked.size))].parent
}

fn Parent.new(model: steady.Model, mold: Mold, outcome: Outcome) -> Parent {
  marks = outcome.reading.marks()
  mean = marks.sum() / F64(marks.size)
  routes = List.filled_by(mold.cavities.size, at => Route {
    mpa: model.route_mpa(outcome.design, mold.cavities[at]),
    lead: match outcome.reading {
      :whole(full_at_s) => 1.0 - full_at_s[at] / mean
      :short(shot, _) => share_lead_weight * (shot.shares[at] / mean - 1.0)
    },
  })

  cutters = outcome.design.map(cutter => u32(cutter))
  Parent { cutters, total_mpa: routes.sum(route => route.mpa), routes }
}

// Lower is more promising. This has the same aims as the final choice, but slopes where that has
// cliffs, so a near miss is kept to breed from, and so is a gain in any one cavity.
fn cost(mold: Mold, outcome: Outcome) -> F64 {
  marks = outcome.reading.marks()
  most = marks.max() else panic("a mold has a cavity")
  mean_distance = most - marks.sum() / F64(marks.size)
  imbalance = max(0.5 * outcome.spread + mean_distance, min_imbalance)
  miss = max(imbalance, max(mold.together, outcome.spread))
  overload = max(outcome.peak_mpa / mold.max_pressure_mpa, 1.0)
  ln_miss = miss.ln() + overload_weight * overload.ln()
  knee = ln_lopsided(mold)
  max(ln_miss, knee + lopsided_weight * (ln_miss - knee)) + waste_weight * outcome.waste_cm3.ln()
}

fn ln_lopsided(mold: Mold) -> F64 { (lopsided_margins * mold.margin).ln() }

// The widest spread with which a design that wastes this much could cost less than `cost_to_beat`,
// and so become a parent. It errs on the wide side.
pub fn max_spread_to_breed(mold: Mold, cost_to_beat: F64, waste_cm3: F64) -> F64 {
  (left, knee) = (cost_to_beat - waste_weight * waste_cm3.ln() + cost_slack, ln_lopsided(mold))
  min(left, knee + (left - knee) / lopsided_weight).exp()
}
