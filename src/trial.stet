// Fills designs on all cores, and says what came of each.
import cores
import parallel
import ./lanes { Entry }
import ./mold { Mold }
import ./passage { Design }
import ./row { lane_count }

pub type Amount = F64 where it >= 0.0  // So it isn't a NaN, and designs can always be compared.

pub data Outcome {
  design: Design,
  full_at_s: List<F64>,  // For each cavity.
  spread_s: Amount,      // From the first cavity's filling to the last's.
  peak_mpa: Amount,
  waste_cm3: Amount,
}

pub type Bench {
  core_count: Size,
  filler: lanes.Filler,
  // The pressure lost in a passage that's full and carries the machine's whole flow.
  channel_losses: List<List<F64>>,  // For each channel and each cutter.
  cavity_losses: List<F64>,
}

pub fn Bench.new(mold: Mold) -> Bench {
  flow = mold.flow_cm3_per_s
  channel_losses =
    List.filled_by(mold.channels.size, at => passage.losses_by_cutter(mold, at, flow))
  cavity_losses = mold.cavities.map(cavity => passage.of_cavity(cavity).loss(mold.melt, flow))
  Bench { core_count: cores.count(), filler: lanes.Filler(mold), channel_losses, cavity_losses }
}

// Something that comes up with designs, one after another.
pub trait Source { next_design(edit self, mold: Mold) -> Design }

// The work of one call of `run`.
type Agenda<S> {
  source: S,
  left: Size,                          // The designs that are still to be drawn.
  results: List<List<Outcome>?> = [],  // For each batch. It stays none if the flow didn't settle.
}

type Job { position: Size, entries: List<Entry> }

// Tries the source's next `count` designs. Returns the source, and the outcomes in the designs'
// order. Each batch is drawn when a core is free for it, so the others fill while one draws.
//
// `max_spread_s` gives the widest spread that's of any use in a design with that much waste, or
// none if no spread is. A design that's sure to be of no use may be left out.
pub fn Bench.run<S: Source + Owned>(
  self,
  mold: Mold,
  take source: S,
  count: Size,
  max_spread_s: pure fn(F64) -> F64?,
) -> (S, List<Outcome>) {
  agenda = parallel.work_through(
    Agenda { source, left: count },
    at_once: @core_count,
    next: (edit waiting) => waiting.next_job(mold, max_spread_s),
    run: (take job) => (job.position, @settled_batch(mold, take job.entries)),
    finish: (edit waiting, take done) => waiting.results[done.0] = take done.1,
  )

  var outcomes = List<Outcome>()
  for batch in take agenda.results { outcomes.append(batch else fail lanes.Unsettled {}) }
  (take agenda.source, outcomes)
}

fn Agenda.next_job<S: Source>(edit self, mold: Mold, max_spread_s: fn(F64) -> F64?) -> Job? {
  var entries = List<Entry>()
  while @left > 0 and entries.size < lane_count {
    design = @source.next_design(mold)
    @left -= 1
    waste_cm3 = passage.waste_cm3(mold, design)
    limit_s = max_spread_s(waste_cm3) else continue
    entries.push(Entry { design, waste_cm3, max_spread_s: limit_s })
  }

  if entries.is_empty() { return none }
  @results.push(none)
  Job { position: @results.size - 1, entries }
}

// A job can't fail, so this returns none in place of that.
fn Bench.settled_batch(self, mold: Mold, take entries: List<Entry>) -> List<Outcome>? {
  @run_batch(mold, entries) catch lanes.Unsettled(_) { return none }
}

fn Bench.run_batch(self, mold: Mold, take entries: List<Entry>) -> List<Outcome> {
  var outcomes = List<Outcome>(), times = @filler.fill(mold, entries)
  for lane, entry in take entries {
    full_at_s = times[lane].take() else continue
    Entry { design, waste_cm3, .. } = take entry
    first_s = full_at_s.min() else panic("a mold has a cavity")
    last_s = full_at_s.max() else panic("a mold has a cavity")
    late_s = min(last_s, (1.0 - lanes.tolerance) * passage.shot_s(mold, waste_cm3))
    peak_mpa = @peak_mpa(mold, design, full_at_s, late_s)
    outcomes.push(Outcome { design, full_at_s, spread_s: last_s - first_s, peak_mpa, waste_cm3 })
  }

  outcomes
}

// The pressure peaks at the very end, when the last cavity's route is full and carries the whole
// flow. Before that, the same route is emptier or carries less. So the peak needs no stepping, and
// has none of its error. Any cavity that fills from `late_s` on might really be the last, so this
// takes the worst of them.
fn Bench.peak_mpa(self, mold: Mold, design: [Size], full_at_s: [F64], late_s: F64) -> F64 {
  var peak = 0.0
  for at, cavity in mold.cavities {
    if full_at_s[at] < late_s { continue }
    var pressure = @cavity_losses[at]
    for channel in cavity.route { pressure += @channel_losses[channel][design[channel]] }
    peak = max(peak, pressure)
  }

  peak
}
