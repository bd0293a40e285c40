// Tries a mold's designs, and recommends one.
import ./choice
import ./mold { Mold }
import ./mold_file { MoldFile, Thickness }
import ./passage { Design }
import ./trial { Bench, Outcome }

const designs_per_round = 4096

pub data Advice {
  mold: Mold,
  tried: Int,
  lowest_peak_mpa: F64,
  recommended: Recommendation?,  // None if every design that was tried is over the limit.
}

pub data Recommendation { diameters_mm: List<Thickness>, outcome: Outcome }

// Every design is tried through this, so that none can win without passing the pressure limit.
type Search {
  mold: Mold,
  bench: Bench,
  tried: Int = 0,
  lowest_peak_mpa: F64 = F64.infinity(),
  best: Outcome? = none,
}
  claim if @best is some(best) { best.peak_mpa <= @mold.max_pressure_mpa }

pub fn advise(file: MoldFile) -> Advice {
  claim if succeeds and result.recommended is some(chosen) {
    every diameter in chosen.diameters_mm { file.cutters_mm.has(diameter) }
  }

  claim if succeeds and result.recommended is some(chosen) {
    chosen.outcome.peak_mpa <= file.machine.max_pressure_mpa
  }

  mold = Mold(file)
  var search = Search { mold, bench: Bench(mold) }
  search.try_every_design()
  recommended = search.best.map(outcome => {
    Recommendation { diameters_mm: outcome.design.map(cutter => mold.cutters_mm[cutter]), outcome }
  })

  Advice { mold, tried: search.tried, lowest_peak_mpa: search.lowest_peak_mpa, recommended }
}

fn Search.try_designs(edit self, designs: [Design]) -> List<Outcome> {
  outcomes = @bench.run(@mold, designs)
  @tried += outcomes.size
  for outcome in outcomes { @lowest_peak_mpa = min(@lowest_peak_mpa, outcome.peak_mpa) }
  if choice.find_best(@mold, outcomes) is some(at) {
    var finalists = List<Outcome>()
    if @best is some(leader) { finalists.push(leader) }
    finalists.push(outcomes[at])
    @best = choice.find_best(@mold, finalists).map(winner => finalists[winner])
  }

  outcomes
}

fn Search.try_every_design(edit self) {
  var design: Design = @mold.channels.map(channel => channel.narrowest), has_more = true
  while has_more {
    var designs = List<Design>()
    while has_more and designs.size < designs_per_round {
      designs.push(design)
      has_more = count_up(@mold, edit design)
    }

    _ = @try_designs(designs)
  }
}

// Moves to the next design, as an odometer does. Returns false after the last.
fn count_up(mold: Mold, edit design: [Size]) -> Bool {
  for at, channel in mold.channels {
    if design[at] < channel.widest {
      design[at] += 1
      return true
    }

    design[at] = channel.narrowest
  }

  false
}
