// Fills designs on all cores, and says what came of each.
import cores
import parallel
import ./lanes { Entry }
import ./mold { Mold }
import ./outcome { Losses, Outcome }
import ./passage { Design }
import ./row { lane_count }

pub type Bench { core_count: Size, filler: lanes.Filler, losses: Losses }

pub spec fn Bench.is_for(self, mold: Mold) -> Bool { @losses.are_for(mold) }

pub fn Bench.new(mold: Mold) -> Bench {
  claim result.is_for(mold)

  Bench { core_count: cores.count(), filler: lanes.Filler(mold), losses: Losses(mold) }
}

// Something that comes up with designs, one after another.
pub trait Source { next_design(edit self, mold: Mold) -> Design }

// The work of one call of `run`.
type Agenda<S> {
  source: S,
  left: Size,                         // The designs that are still to be drawn.
  results: List<List<Filled>?> = [],  // For each batch. It stays none if the flow didn't settle.
}

type Filled { design: Design, full_at_s: List<F64> }

type Job { position: Size, entries: List<Entry> }

// Tries the source's next `count` designs. Returns the source, and the outcomes in the designs'
// order. Each batch is drawn when a core is free for it, so the others fill while one draws.
//
// `max_spread_s` gives the widest spread that's of any use in a design with that much waste, or
// none if no spread is. A design that's sure to be of no use may be left out.
pub fn Bench.run<S: Source + Owned>(
  self,
  mold: Mold,
  take source: S,
  count: Size,
  max_spread_s: pure fn(F64) -> F64?,
) -> (S, List<Outcome>) {
  proved require @is_for(mold)
  claim if succeeds {
    every outcome in result.1 { outcome.is_right_for(mold) }
  }

  agenda = parallel.work_through(
    Agenda { source, left: count },
    at_once: @core_count,
    next: (edit waiting) => waiting.next_job(mold, max_spread_s),
    run: (take job) => (job.position, @settled_batch(mold, take job.entries)),
    finish: (edit waiting, take done) => waiting.results[done.0] = take done.1,
  )

  var outcomes = List<Outcome>()
  for batch in take agenda.results {
    for filled in take (batch else fail lanes.Unsettled {}) {
      outcomes.push(Outcome(mold, @losses, take filled.design, take filled.full_at_s))
    }
  }

  (take agenda.source, outcomes)
}

fn Agenda.next_job<S: Source>(edit self, mold: Mold, max_spread_s: fn(F64) -> F64?) -> Job? {
  var entries = List<Entry>()
  while @left > 0 and entries.size < lane_count {
    design = @source.next_design(mold)
    @left -= 1
    waste_cm3 = passage.waste_cm3(mold, design)
    limit_s = max_spread_s(waste_cm3) else continue
    entries.push(Entry { design, waste_cm3, max_spread_s: limit_s })
  }

  if entries.is_empty() { return none }
  @results.push(none)
  Job { position: @results.size - 1, entries }
}

// A job can't fail, so this returns none in place of that.
fn Bench.settled_batch(self, mold: Mold, take entries: List<Entry>) -> List<Filled>? {
  var times = @filler.fill(mold, entries) catch lanes.Unsettled(_) { return none }
  var batch = List<Filled>()
  for lane, entry in take entries {
    full_at_s = times[lane].take() else continue
    batch.push(Filled { design: take entry.design, full_at_s })
  }

  batch
}
