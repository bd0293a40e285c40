// Which of the designs that were tried is the best.
import ./mold { Mold }
import ./outcome { Outcome }

// A design is better if its cavities fill closer together. Once they count as filling together,
// it's better if it wastes less.
fn is_better(mold: Mold, a: Outcome, b: Outcome) -> Bool {
  if a.spread_s <= mold.together_s and b.spread_s <= mold.together_s {
    a.waste_cm3 < b.waste_cm3
  } else {
    a.spread_s < b.spread_s
  }
}

// The widest spread with which a design that wastes this much could beat the leader, or none if it
// can't.
pub fn max_spread_s(mold: Mold, leader: Outcome, waste_cm3: F64) -> F64? {
  claim every rival: Outcome {
    if rival.waste_cm3 == waste_cm3 and is_better(mold, rival, leader) {
      result is some(limit_s) and rival.spread_s <= limit_s
    }
  }

  if not (leader.spread_s <= mold.together_s) { return leader.spread_s }
  if waste_cm3 < leader.waste_cm3 { mold.together_s } else { none }
}

// Returns the position of the best design that the machine can run. The first of equals wins.
pub fn find_best(mold: Mold, outcomes: [Outcome]) -> Size? {
  spec limit = mold.max_pressure_mpa
  claim (result is none) == every other in outcomes { other.peak_mpa > limit }
  claim if result is some(at) { at < outcomes.size and outcomes[at].peak_mpa <= limit }
  claim if result is some(at) {
    every other in outcomes {
      if other.peak_mpa <= limit { not is_better(mold, other, outcomes[at]) }
    }
  }

  // The harm: being given a lopsided mold, or a wasteful one, when a design did fill together.
  claim if result is some(at) {
    every other in outcomes {
      if other.peak_mpa <= limit and other.spread_s <= mold.together_s {
        outcomes[at].spread_s <= mold.together_s and outcomes[at].waste_cm3 <= other.waste_cm3
      }
    }
  }

  var best: Size? = none
  for at, outcome in outcomes {
    if outcome.peak_mpa > mold.max_pressure_mpa { continue }
    if best is some(leader) and not is_better(mold, outcome, outcomes[leader]) { continue }
    best = at
  }

  best
}
