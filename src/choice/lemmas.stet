// These only serve the proofs, and add nothing to the rule. Most lead from the shortlist's winner
// to the winner of all, in two parts, since the prover doesn't always find that in one.
part of choice

// As `is_right_choice`, but judged by the shortlist and what it outdoes.
pub spec fn is_right_on_shortlist(mold: Mold, best: Outcome?, shortlist: [Outcome]) -> Bool {
  opaque

  chosen = best else return shortlist.is_empty()
  (any kept in shortlist { identical(kept, chosen) }) and any evenest in shortlist {
    stands_against_all_outdone(mold, chosen, evenest.spread, shortlist)
  }
}

spec fn stands_against_all_outdone(
  mold: Mold,
  chosen: Outcome,
  least: F64,
  shortlist: [Outcome],
) -> Bool {
  opaque

  every rival: Outcome {
    if is_outdone(mold, shortlist, rival) { stands_against(mold, chosen, rival, least) }
  }
}

// The shortlist's winner is the winner of all that were tried.
pub proof fn shortlist_decides_for_all(
  mold: Mold,
  best: Outcome?,
  shortlist: [Outcome],
  filled: [Outcome],
  dropped: [Dropped],
) {
  require is_right_on_shortlist(mold, best, shortlist),
    is_shortlist_of(mold, shortlist, filled, dropped)
  claim is_right_choice(mold, best, filled, dropped)

  if best is some(chosen) {
    prove every evenest in shortlist {
      is_runnable_among(mold, evenest, filled)
        and if stands_against_all_outdone(mold, chosen, evenest.spread, shortlist) {
          stands_against_all_tried(mold, chosen, evenest.spread, filled, dropped)
        }
    }
  }
}

// A spread is at least the time between any early cavity and any late one.
proof fn spread_covers(spread: F64, times: [F64], early_s: F64, end_s: F64) {
  require is_spread_of(spread, times), early_s < end_s
  require every time_s in times { 0.0 <= time_s <= 1e30 }
  require times.has(early_s), any time_s in times { time_s >= end_s }
  claim spread >= end_s - early_s
}
