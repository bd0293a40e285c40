// Fills designs on all cores, and says what came of each.
import cores
import parallel
import ./lanes { Ending, Entry }
import ./mold { Mold }
import ./outcome { Dropped, Losses, Outcome }
import ./passage { Design }
import ./row { lane_count }

pub type Bench { core_count: Size, filler: lanes.Filler, losses: Losses }

pub spec fn Bench.is_for(self, mold: Mold) -> Bool { @losses.are_for(mold) }

pub fn Bench.new(mold: Mold) -> Bench {
  claim result.is_for(mold)

  Bench { core_count: cores.count(), filler: lanes.Filler(mold), losses: Losses(mold) }
}

// Something that comes up with designs, one after another.
pub trait Source { next_design(edit self, mold: Mold) -> Design }

// What came of some designs. The outcomes are in the designs' order.
pub data Round { outcomes: List<Outcome> = [], dropped: List<Dropped> = [] }

// The work of one call of `run`.
type Agenda<S> {
  source: S,
  left: Size,                   // The designs that are still to be drawn.
  skipped: List<Dropped> = [],  // Those that their waste ruled out.
  results: List<Result?> = [],  // For each batch. It stays none if the flow didn't settle.
}

type Job { position: Size, entries: List<Entry> }
type Result { entries: List<Entry>, endings: List<Ending> }

// Tries the source's next `count` designs, and returns the source too. Each batch is drawn when a
// core is free for it, so the others fill while one draws.
//
// `max_spread` gives the widest spread that's of any use in a design with that much waste, or
// none if no spread is. A design that's sure to be of no use may be dropped.
pub fn Bench.run<S: Source + Owned>(
  self,
  mold: Mold,
  take source: S,
  count: Size,
  max_spread: pure fn(F64) -> F64?,
) -> (S, Round) {
  proved require @is_for(mold)
  claim if succeeds { result.1.outcomes.size + result.1.dropped.size == count }
  claim if succeeds {
    every outcome in result.1.outcomes { outcome.is_right_for(mold) }
  }

  // A proof knows nothing of what this returns, so the outcomes are worked out after it.
  agenda = parallel.work_through(
    Agenda { source, left: count },
    at_once: @core_count,
    next: (edit waiting) => waiting.next_job(mold, max_spread),
    run: (take job) => (job.position, @settled_batch(mold, take job.entries)),
    finish: (edit waiting, take done) => waiting.results[done.0] = take done.1,
  )

  var round = Round { dropped: take agenda.skipped }
  for batch in take agenda.results {
    Result { entries, endings } = batch else fail lanes.Unsettled {}
    @add_batch(mold, edit round, entries, endings)
  }

  if round.outcomes.size + round.dropped.size != count { panic("each design comes back once") }
  (take agenda.source, round)
}

fn Agenda.next_job<S: Source>(edit self, mold: Mold, max_spread: fn(F64) -> F64?) -> Job? {
  var entries = List<Entry>()
  while @left > 0 and entries.size < lane_count {
    design = @source.next_design(mold)
    @left -= 1
    waste_cm3 = passage.waste_cm3(mold, design)
    match max_spread(waste_cm3) {
      some(widest) => entries.push(Entry { design, waste_cm3, max_spread: widest })
      none => @skipped.push(Dropped { design, clue: none })
    }
  }

  if entries.is_empty() { return none }
  @results.push(none)
  Job { position: @results.size - 1, entries }
}

// A job can't fail, so this returns none in place of that.
fn Bench.settled_batch(self, mold: Mold, take entries: List<Entry>) -> Result? {
  endings = @filler.fill(mold, entries) catch lanes.Unsettled(_) { return none }
  Result { entries, endings }
}

fn Bench.add_batch(
  self,
  mold: Mold,
  edit round: Round,
  take entries: List<Entry>,
  take endings: List<Ending>,
) {
  proved require @is_for(mold)
  claim if every outcome in old round.outcomes { outcome.is_right_for(mold) } {
    every outcome in round.outcomes { outcome.is_right_for(mold) }
  }

  for lane, ending in take endings {
    design = replace(edit entries[lane].design, [])
    match take ending {
      :filled(found) => round.outcomes.push(Outcome(mold, @losses, design, found))
      :gave_up(clue) => round.dropped.push(Dropped { design, clue })
    }
  }
}

pub fn Bench.fill_to_end(self, mold: Mold, design: Design) -> Outcome {
  proved require @is_for(mold)
  claim if succeeds { result.design == design and result.is_right_for(mold) }

  entry = Entry { design, waste_cm3: passage.waste_cm3(mold, design), max_spread: F64.infinity() }
  [:filled(found)] = @filler.fill(mold, [entry]) else panic("no spread is too wide")
  Outcome(mold, @losses, design, found)
}
