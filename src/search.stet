// Tries a mold's designs, and recommends one.
import ./breeding { Breeder }
import ./breeding/ranking
import ./choice
import ./choice/rule { is_right_choice }
import ./holding
import ./lanes
import ./mold { Mold, is_within_limits }
import ./mold_file { MoldFile, Thickness }
import ./odometer { Odometer, count_designs }
import ./outcome { Dropped, Outcome }
import ./trial { Bench, Round }

const designs_per_round = 4096

// The winner's last filling only balances its flows so closely, and that mustn't fail its check.
const pressure_slack = 1.0001

// The most designs to try.
pub type Budget = Int where it >= 1

pub data Advice {
  mold: Mold,
  tried: Int,
  tried_all: Bool,
  lowest_peak_mpa: F64,  // If a design is recommended, this leaves out those that couldn't win.
  recommended: Recommendation?,  // None if every design that was tried is over the limit.
  filled: ProofOnly<List<Outcome>>,
  dropped: ProofOnly<List<Dropped>>,
}

pub data Recommendation {
  diameters_mm: List<Thickness>,
  outcome: Outcome,
  full_at_s: List<F64>,  // For each cavity.
}

// Every design is tried through this. The last two fields hold all that have been, for proofs.
type Search {
  mold: Mold,
  bench: Bench,
  tried: Int = 0,
  lowest_peak_mpa: F64 = F64.infinity(),
  shortlist: List<Outcome> = [],
  filled: ProofOnly<List<Outcome>> = proof_only([]),
  dropped: ProofOnly<List<Dropped>> = proof_only([]),
}
  claim @bench.is_for(@mold)
  claim @tried == @filled.size + @dropped.size
  claim every outcome in @filled { outcome.is_right_for(@mold) }
  claim choice.is_shortlist_of(@mold, @shortlist, @filled, @dropped)

pub fn advise(file: MoldFile, budget: Budget) -> Advice {
  claim if succeeds and result.recommended is some(chosen) {
    every diameter in chosen.diameters_mm { file.cutters_mm.has(diameter) }
  }

  claim if succeeds and result.recommended is some(chosen) {
    chosen.outcome.peak_mpa <= file.machine.max_pressure_mpa
  }

  // The harm after the switch: being told to hold a pressure that the machine doesn't have.
  claim if succeeds and file.machine.switch is some(switch) {
    switch.hold_mpa <= file.machine.max_pressure_mpa
  }

  // The diameters are those of the design whose pressure was checked.
  claim if succeeds and result.recommended is some(chosen) {
    chosen.diameters_mm.size == chosen.outcome.design.size
      and every at, cutter in chosen.outcome.design {
        result.mold.cutters_mm.get(cutter) == chosen.diameters_mm[at]
      }
  }

  claim if succeeds and result.recommended is some(chosen) {
    chosen.diameters_mm.size == file.channels.size and every at, diameter in chosen.diameters_mm {
      is_within_limits(file.channels[at], diameter)
    }
  }

  // The harm: being told to cut a channel wider than the one that the file says it comes from.
  claim if succeeds and file.step_down == true and result.recommended is some(chosen) {
    every at, channel in file.channels {
      every feeder, other in file.channels {
        if channel.from == other.name { chosen.diameters_mm[at] <= chosen.diameters_mm[feeder] }
      }
    }
  }

  claim if succeeds { result.mold.is_described_by(file) }
  claim if succeeds and result.recommended is some(chosen) {
    chosen.outcome.is_right_for(result.mold)
  }

  // With no switch, the times that are reported are those that the design was judged by.
  claim if succeeds and file.machine.switch is none and result.recommended is some(chosen) {
    identical(chosen.full_at_s, chosen.outcome.reading.marks())
  }

  // No design that was tried is better.
  claim if succeeds {
    result.tried == result.filled.size + result.dropped.size
      and (result.tried_all or result.tried == budget)
      and every outcome in result.filled { outcome.is_right_for(result.mold) }
  }

  claim if succeeds {
    is_right_choice(result.mold, result.recommended?.outcome, result.filled, result.dropped)
  }

  // The harm: being given a lopsided mold, or a wasteful one, when a design did fill together.
  claim if succeeds and result.recommended is some(chosen) {
    every other in result.filled {
      if other.peak_mpa <= file.machine.max_pressure_mpa and other.spread <= result.mold.together {
        chosen.outcome.spread <= result.mold.together
          and chosen.outcome.waste_cm3 <= other.waste_cm3
      }
    }
  }

  // The harm: throwing more plastic away for a mold that's no more even.
  claim if succeeds and result.recommended is some(chosen) {
    every other in result.filled {
      if other.peak_mpa <= file.machine.max_pressure_mpa and other.spread <= chosen.outcome.spread {
        chosen.outcome.waste_cm3 <= other.waste_cm3
      }
    }
  }

  mold = Mold(file)
  var search = Search { mold, bench: Bench(mold) }
  var tried_all = false
  if count_designs(mold, budget) is some(count) {
    search.try_every_design(count)
    tried_all = true
  } else {
    search.breed_designs(budget)
  }

  recommended = search.best().map(outcome => {
    diameters_mm = outcome.design.map(cutter => mold.cutters_mm[cutter])
    Recommendation { diameters_mm, outcome, full_at_s: filling_times(mold, outcome) }
  })

  Advice {
    mold,
    tried: search.tried,
    tried_all,
    lowest_peak_mpa: search.lowest_peak_mpa,
    recommended,
    filled: search.filled,
    dropped: search.dropped,
  }
}

// With a switch, this fills the design afresh, which is also a check on the lanes' pressure.
fn filling_times(mold: Mold, winner: Outcome) -> List<F64> {
  switch = mold.switch else return copy winner.reading.marks()
  shot = holding.fill(mold, switch, winner.design)
  if not (shot.switch_mpa <= pressure_slack * mold.max_pressure_mpa) { fail lanes.Unsettled {} }
  shot.full_at_s
}

// The limits that the cores dropped designs by aren't trusted. If one can't be shown to lose, it's
// filled after all, so a slip in those limits costs only time.
fn Search.consider(edit self, round: Round) {
  proved require every outcome in round.outcomes { outcome.is_right_for(@mold) }
  claim identical(@mold, old @mold)
  claim if succeeds {
    @tried == old @tried + round.outcomes.size + round.dropped.size
  }

  for outcome in round.outcomes { @enter(outcome) }
  for dropped in round.dropped {
    if choice.is_ruled_out(@mold, @shortlist, dropped) {
      @tried += 1
      @dropped = proof_only(@dropped + [dropped])
    } else {
      @enter(@bench.fill_to_end(@mold, dropped.design))
    }
  }
}

fn Search.enter(edit self, outcome: Outcome) {
  proved require outcome.is_right_for(@mold)
  claim identical(@mold, old @mold) and @tried == old @tried + 1
  claim identical(@filled, old @filled + [outcome])

  @tried += 1
  @filled = proof_only(@filled + [outcome])
  @lowest_peak_mpa = min(@lowest_peak_mpa, outcome.peak_mpa)
  choice.admit(@mold, edit @shortlist, outcome)
}

fn Search.best(self) -> Outcome? {
  claim is_right_choice(@mold, result, @filled, @dropped)
  claim if result is some(winner) { winner.is_right_for(@mold) }

  best = choice.winner(@mold, @shortlist)
  proof choice.shortlist_decides_for_all(@mold, best, @shortlist, @filled, @dropped)
  best
}

fn Search.max_spread_to_win(self, waste_cm3: F64) -> F64? {
  choice.max_spread_to_win(@mold, @shortlist, waste_cm3)
}

// A bred design is of use if it could win or become a parent. But one that wastes too much to win
// isn't filled at all, even to breed from.
fn Search.max_useful_spread(self, cost_to_beat: F64, waste_cm3: F64) -> F64? {
  to_win = @max_spread_to_win(waste_cm3) else return none
  max(to_win, ranking.max_spread_to_breed(@mold, cost_to_beat, waste_cm3))
}

fn Search.breed_designs(edit self, budget: Budget) {
  claim identical(@mold, old @mold)
  claim if succeeds and old @tried <= budget { @tried == budget }

  var breeder = Breeder(@mold, budget)
  while @tried < budget {
    count = min(breeding.generation_size, budget - @tried)
    cost_to_beat = breeder.cost_to_beat()
    (used, round) =
      @bench.run(@mold, breeder, count, waste_cm3 => @max_useful_spread(cost_to_beat, waste_cm3))
    breeder = used
    @consider(round)
    breeder.learn(@mold, round.outcomes)
  }
}

fn Search.try_every_design(edit self, total: Int) {
  var odometer = Odometer(@mold)
  while @tried < total {
    count = min(designs_per_round, total - @tried)
    (used, round) = @bench.run(@mold, odometer, count, waste_cm3 => @max_spread_to_win(waste_cm3))
    odometer = used
    @consider(round)
  }
}
