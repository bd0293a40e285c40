// The mold maker's rule for which design wins, as claims state it. It knows nothing of the
// shortlist. Keep it apart from src/choice's code, so that a slip there breaks a proof.
import ../mold { Mold }
import ../outcome { Dropped, Outcome }

// Of the designs that were tried, none that the machine can run is better, or could have been. If
// there's no winner, every design was filled, and was over the limit.
pub spec fn is_right_choice(
  mold: Mold,
  best: Outcome?,
  filled: [Outcome],
  dropped: [Dropped],
) -> Bool {
  opaque

  limit = mold.max_pressure_mpa
  winner = best else return dropped.is_empty() and every other in filled { other.peak_mpa > limit }
  is_runnable_among(mold, winner, filled) and any evenest in filled {
    evenest.peak_mpa <= limit
      and stands_against_all_tried(mold, winner, evenest.spread, filled, dropped)
  }
}

// The rivals are the designs that the machine can run, and whatever a dropped one might have
// become.
pub spec fn stands_against_all_tried(
  mold: Mold,
  winner: Outcome,
  least: F64,
  filled: [Outcome],
  dropped: [Dropped],
) -> Bool {
  opaque

  (every rival in filled {
    if rival.peak_mpa <= mold.max_pressure_mpa { stands_against(mold, winner, rival, least) }
  })
    and every other in dropped {
      every rival: Outcome {
        if other.could_end_as(mold, rival) { stands_against(mold, winner, rival, least) }
      }
    }
}

// The rival gives no reason to choose otherwise, where `least` is the smallest spread of all.
pub spec fn stands_against(mold: Mold, chosen: Outcome, rival: Outcome, least: F64) -> Bool {
  if rival.spread <= mold.together {
    chosen.spread <= mold.together and chosen.waste_cm3 <= rival.waste_cm3
  } else {
    chosen.spread <= mold.together
      or (least <= rival.spread
        and chosen.spread <= least + mold.margin
        and if rival.spread <= least + mold.margin { chosen.waste_cm3 <= rival.waste_cm3 })
  }
}

// It's one of the designs that were filled, and the machine can run it.
pub spec fn is_runnable_among(mold: Mold, outcome: Outcome, filled: [Outcome]) -> Bool {
  outcome.peak_mpa <= mold.max_pressure_mpa and any other in filled { identical(other, outcome) }
}
