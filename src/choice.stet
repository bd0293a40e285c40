// Which of the designs that were tried is the best.
//
// The least waste wins, among the designs that meet the goal. If none does, it wins among those
// within a margin of the smallest spread. A later design may make that spread smaller, and so rule
// out the leader but not the runner-up. So each design that might yet matter is kept on a
// shortlist, in the order in which they were tried.
//
// This file has the code. What it's proved to do is in src/choice/: `rule` states the mold maker's
// rule, `shortlist` describes the shortlist, and `lemmas` only serves the proofs.
part choice/lemmas, choice/shortlist

import ./choice/rule {
  is_right_choice, is_runnable_among, stands_against, stands_against_all_tried,
}
import ./lanes
import ./mold { Mold }
import ./outcome { Dropped, Outcome, is_spread_of }
import ./passage

// The widest spread that counts as being as even as this design's.
fn even_up_to(mold: Mold, outcome: Outcome) -> F64 {
  if outcome.spread <= mold.together { mold.together } else { outcome.spread + mold.margin }
}

// Whether a design that's tried after this one can be forgotten, whatever else is tried.
fn outdoes(mold: Mold, kept: Outcome, rival: Outcome) -> Bool {
  is_as_even = kept.spread <= rival.spread or kept.spread <= mold.together
  rival.spread > even_up_to(mold, kept) or (is_as_even and kept.waste_cm3 <= rival.waste_cm3)
}

// Adds the next design that was tried, if it might matter, and removes those that no longer can.
pub fn admit(mold: Mold, edit shortlist: List<Outcome>, outcome: Outcome) {
  spec can_run = outcome.peak_mpa <= mold.max_pressure_mpa
  claim every kept in shortlist {
    (can_run and identical(kept, outcome)) or any other in old shortlist { identical(other, kept) }
  }

  claim if can_run { is_outdone(mold, shortlist, outcome) }
  claim if shortlist.is_empty() { (old shortlist).is_empty() }
  claim every rival: Outcome {
    if is_outdone(mold, old shortlist, rival) { is_outdone(mold, shortlist, rival) }
  }

  if outcome.peak_mpa > mold.max_pressure_mpa { return }
  if shortlist.any(kept => outdoes(mold, kept, outcome)) { return }

  shortlist.retain(kept => {
    wins_a_tie = kept.waste_cm3 == outcome.waste_cm3 and kept.spread <= even_up_to(mold, outcome)
    wins_a_tie or not outdoes(mold, outcome, kept)
  })

  shortlist.push(outcome)
}

// The first of equals wins.
pub fn winner(mold: Mold, shortlist: [Outcome]) -> Outcome? {
  claim is_right_on_shortlist(mold, result, shortlist)

  evenest = try shortlist.min_by(kept => kept.spread)
  even = shortlist.filter(kept => kept.spread <= even_up_to(mold, evenest))
  chosen = even.min_by(kept => kept.waste_cm3) else panic("a design is as even as itself")
  prove every kept in shortlist { evenest.spread <= kept.spread }
  prove chosen.spread <= even_up_to(mold, evenest)
  prove any kept in shortlist { identical(kept, chosen) }
  prove every kept in shortlist {
    if kept.spread <= even_up_to(mold, evenest) { chosen.waste_cm3 <= kept.waste_cm3 }
  }

  prove stands_against_all_outdone(mold, chosen, evenest.spread, shortlist)
  chosen
}

// The widest spread with which a design that wastes this much could matter, or none if it can't.
// Until a design is within the limit, each is filled to the end, to find the lowest peak.
pub fn max_spread_to_win(mold: Mold, shortlist: [Outcome], waste_cm3: F64) -> F64? {
  claim every rival: Outcome {
    if rival.waste_cm3 == waste_cm3 and not is_outdone(mold, shortlist, rival) {
      result is some(widest) and rival.spread <= widest
    }
  }

  var widest = F64.infinity()
  for kept in shortlist {
    is_leaner = waste_cm3 < kept.waste_cm3
    if kept.spread <= mold.together and not is_leaner { return none }
    limit = if is_leaner { even_up_to(mold, kept) } else { kept.spread }
    if limit < widest { widest = limit }
  }

  widest
}

// Whether enough is known of a dropped design to be sure that it wouldn't have mattered.
pub fn is_ruled_out(mold: Mold, shortlist: [Outcome], dropped: Dropped) -> Bool {
  claim if result { is_sure_to_lose(mold, shortlist, dropped) }

  if shortlist.is_empty() { return false }
  waste_cm3 = passage.waste_cm3(mold, dropped.design)
  widest = max_spread_to_win(mold, shortlist, waste_cm3) else return true
  early_s = match dropped.clue {
    some(:early(full_at_s)) => full_at_s
    some(:gap(points)) => return points > widest
    none => return false
  }

  end_s = lanes.earliest_end_s(mold, waste_cm3)
  prove every rival: Outcome {
    if dropped.could_end_as(mold, rival) and early_s < end_s { rival.spread >= end_s - early_s }
  } by {
    spread_covers(rival.spread, rival.reading.marks(), early_s, end_s)
  }

  early_s < end_s and end_s - early_s > widest
}
