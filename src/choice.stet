// Which of the designs that were tried is the best.
import ./lanes
import ./mold { Mold }
import ./outcome { Dropped, Outcome, is_spread_of }
import ./passage

// A design is better if its cavities fill closer together. Once they count as filling together,
// it's better if it wastes less.
fn is_better(mold: Mold, a: Outcome, b: Outcome) -> Bool {
  if a.spread <= mold.together and b.spread <= mold.together {
    a.waste_cm3 < b.waste_cm3
  } else {
    a.spread < b.spread
  }
}

// The same rule from the mold maker's side. Claims use it, so that they don't rest on `is_better`.
pub spec fn is_no_worse(mold: Mold, chosen: Outcome, rival: Outcome) -> Bool {
  if rival.spread <= mold.together {
    chosen.spread <= mold.together and chosen.waste_cm3 <= rival.waste_cm3
  } else {
    chosen.spread <= rival.spread
  }
}

// Of the designs that were tried, none that the machine can run is better, or could have been. If
// there's no winner, every design was filled, and was over the limit.
pub spec fn is_winner(mold: Mold, best: Outcome?, filled: [Outcome], dropped: [Dropped]) -> Bool {
  limit = mold.max_pressure_mpa
  winner = best else return dropped.is_empty() and every other in filled { other.peak_mpa > limit }
  winner.peak_mpa <= limit
    and (any other in filled { identical(other, winner) })
    and (every other in filled {
      if other.peak_mpa <= limit { is_no_worse(mold, winner, other) }
    })
    and every other in dropped { is_sure_to_lose(mold, other, winner) }
}

pub spec fn is_sure_to_lose(mold: Mold, dropped: Dropped, leader: Outcome) -> Bool {
  every rival: Outcome {
    if dropped.could_end_as(mold, rival) { is_no_worse(mold, leader, rival) }
  }
}

// The widest spread with which a design that wastes this much could beat the leader, or none if it
// can't.
pub fn max_spread(mold: Mold, leader: Outcome, waste_cm3: F64) -> F64? {
  claim every rival: Outcome {
    if rival.waste_cm3 == waste_cm3 and is_better(mold, rival, leader) {
      result is some(widest) and rival.spread <= widest
    }
  }

  if not (leader.spread <= mold.together) { return leader.spread }
  if waste_cm3 < leader.waste_cm3 { mold.together } else { none }
}

// Whether enough is known of a dropped design to be sure that it wouldn't have beaten the leader.
pub fn is_ruled_out(mold: Mold, leader: Outcome, dropped: Dropped) -> Bool {
  claim if result { is_sure_to_lose(mold, dropped, leader) }

  waste_cm3 = passage.waste_cm3(mold, dropped.design)
  widest = max_spread(mold, leader, waste_cm3) else return true
  early_s = match dropped.clue {
    some(:early(full_at_s)) => full_at_s
    some(:gap(points)) => return points > widest
    none => return false
  }

  end_s = lanes.earliest_end_s(mold, waste_cm3)
  prove every rival: Outcome {
    if dropped.could_end_as(mold, rival) and early_s < end_s { rival.spread >= end_s - early_s }
  } by {
    spread_covers(rival.spread, rival.reading.marks(), early_s, end_s)
  }

  early_s < end_s and end_s - early_s > widest
}

proof fn spread_covers(spread: F64, times: [F64], early_s: F64, end_s: F64) {
  require is_spread_of(spread, times), early_s < end_s
  require every time_s in times { 0.0 <= time_s <= 1e30 }
  require times.has(early_s), any time_s in times { time_s >= end_s }
  claim spread >= end_s - early_s
}

// Returns the position of the best design that the machine can run. The first of equals wins.
pub fn find_best(mold: Mold, outcomes: [Outcome]) -> Size? {
  spec limit = mold.max_pressure_mpa
  claim (result is none) == every other in outcomes { other.peak_mpa > limit }
  claim if result is some(at) { at < outcomes.size and outcomes[at].peak_mpa <= limit }
  claim if result is some(at) {
    every other in outcomes {
      if other.peak_mpa <= limit { not is_better(mold, other, outcomes[at]) }
    }
  }

  // The harm: being given a lopsided mold, or a wasteful one, when a design did fill together.
  claim if result is some(at) {
    every other in outcomes {
      if other.peak_mpa <= limit and other.spread <= mold.together {
        outcomes[at].spread <= mold.together and outcomes[at].waste_cm3 <= other.waste_cm3
      }
    }
  }

  var best: Size? = none
  for at, outcome in outcomes {
    if outcome.peak_mpa > mold.max_pressure_mpa { continue }
    if best is some(leader) and not is_better(mold, outcome, outcomes[leader]) { continue }
    best = at
  }

  best
}
