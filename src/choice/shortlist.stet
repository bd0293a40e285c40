// What the shortlist promises about the designs that were left off it. Only claims use these.
part of choice

// Some design on the list makes this one safe to forget.
pub spec fn is_outdone(mold: Mold, shortlist: [Outcome], rival: Outcome) -> Bool {
  any kept in shortlist { outdoes(mold, kept, rival) }
}

// However the dropped design might have ended, it would have been outdone.
pub spec fn is_sure_to_lose(mold: Mold, shortlist: [Outcome], dropped: Dropped) -> Bool {
  not shortlist.is_empty() and every rival: Outcome {
    if dropped.could_end_as(mold, rival) { is_outdone(mold, shortlist, rival) }
  }
}

// No design that was left off the list could bear on the choice.
pub spec fn is_shortlist_of(
  mold: Mold,
  shortlist: [Outcome],
  filled: [Outcome],
  dropped: [Dropped],
) -> Bool {
  opaque

  (every kept in shortlist { is_runnable_among(mold, kept, filled) })
    and (every other in filled {
      if other.peak_mpa <= mold.max_pressure_mpa { is_outdone(mold, shortlist, other) }
    })
    and every other in dropped { is_sure_to_lose(mold, shortlist, other) }
}
