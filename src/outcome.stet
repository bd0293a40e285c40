// What comes of a design, given the times at which its cavities fill.
import math { pi }
import ./lanes
import ./mold { Cavity, Mold }
import ./passage { Design }

pub type Amount = F64 where it >= 0.0  // So it isn't a NaN, and designs can always be compared.

pub data Outcome {
  design: Design,
  full_at_s: List<F64>,  // For each cavity.
  spread: Amount,        // From the first cavity's filling to the last's.
  peak_mpa: Amount,
  waste_cm3: Amount,
}

// The design can be cut, and its other numbers are the right ones for it and its filling times.
pub spec fn Outcome.is_right_for(self, mold: Mold) -> Bool {
  opaque

  mold.allows(@design)
    and @full_at_s.size == mold.cavities.size
    and identical(@waste_cm3, passage.channels_cm3(mold, @design))
    and @has_right_spread()
    and @has_right_peak(mold)
}

pub spec fn Outcome.has_right_spread(self) -> Bool {
  any first_s in @full_at_s {
    any last_s in @full_at_s {
      @spread == last_s - first_s and every time_s in @full_at_s { first_s <= time_s <= last_s }
    }
  }
}

// The peak is the most that any late cavity needs.
pub spec fn Outcome.has_right_peak(self, mold: Mold) -> Bool {
  (every at in 0..mold.cavities.size {
    if @is_late(mold, at) { needed_mpa(mold, @design, mold.cavities[at]) <= @peak_mpa }
  })
    and any at in 0..mold.cavities.size {
      @is_late(mold, at) and needed_mpa(mold, @design, mold.cavities[at]) == @peak_mpa
    }
}

// No cavity fills after this one, or it fills in the last 0.25% of the shot.
pub spec fn Outcome.is_late(self, mold: Mold, cavity: Int) -> Bool {
  (every time_s in @full_at_s { time_s <= @full_at_s[cavity] })
    or not (@full_at_s[cavity] < 0.9975 * passage.shot_s(mold, @waste_cm3))
}

// A design that wasn't filled to the end. If it was begun, a cavity was full at `early_s`.
pub data Dropped { design: Design, early_s: F64? }

// Filling the design to the end might have given this outcome, for all that's known of it. The
// lanes refuse any shot that ends more than 0.25% early. Proofs about floats need some upper limit,
// and no shot comes near this one.
pub spec fn Dropped.could_end_as(self, mold: Mold, outcome: Outcome) -> Bool {
  times = outcome.full_at_s
  end_s = 0.9975 * passage.shot_s(mold, outcome.waste_cm3)
  outcome.design == @design
    and outcome.is_right_for(mold)
    and (every time_s in times { 0.0 <= time_s <= 1e30 })
    and (any time_s in times { time_s >= end_s })
    and if @early_s is some(early_s) { times.has(early_s) }
}

// The pressure that drives the machine's whole flow along a cavity's route and through the cavity.
pub spec fn needed_mpa(mold: Mold, design: [Size], cavity: Cavity) -> F64 {
  needed_up_to(mold, design, cavity, cavity.route.size)
}

spec fn needed_up_to(mold: Mold, design: [Size], cavity: Cavity, count: Int) -> F64 {
  if count <= 0 { return cavity_mpa(mold, cavity) }
  channel = cavity.route.get(count - 1) else return F64.nan()
  cutter = design.get(channel) else return F64.nan()
  needed_up_to(mold, design, cavity, count - 1) + channel_mpa(mold, channel, cutter)
}

// These two restate src/passage's formulas. Keep them apart, so that a slip there breaks a proof.
spec fn channel_mpa(mold: Mold, channel: Int, cutter: Int) -> F64 {
  opaque

  length = mold.channels.get(channel)?.length_mm else return F64.nan()
  diameter = mold.cutters_mm.get(cutter) else return F64.nan()
  shear_per_s = 32_000.0 / (pi * diameter * diameter * diameter) * mold.flow_cm3_per_s
  4.0 * length / diameter * mold.melt.stress(shear_per_s)
}

spec fn cavity_mpa(mold: Mold, cavity: Cavity) -> F64 {
  opaque

  var drag = 0.0, shear_per_cm3 = 0.0
  if cavity.wall is some(wall) {
    (thickness, length) = (wall.thickness_mm, wall.flow_length_mm)
    width = cavity.volume_cm3 * 1000.0 / (thickness * length)
    (drag, shear_per_cm3) = (2.0 * length / thickness, 6000.0 / (width * thickness * thickness))
  }

  drag * mold.melt.stress(shear_per_cm3 * mold.flow_cm3_per_s)
}

// The pressure lost in each passage when it's full and carries the machine's whole flow.
pub type Losses {
  channels: List<List<F64>>,  // For each channel and each cutter.
  cavities: List<F64>,
}

pub spec fn Losses.are_for(self, mold: Mold) -> Bool {
  opaque

  @channels.size == mold.channels.size
    and @cavities.size == mold.cavities.size
    and (every at, by_cutter in @channels {
      by_cutter.size == mold.cutters_mm.size
        and every cutter, loss in by_cutter { identical(loss, channel_mpa(mold, at, cutter)) }
    })
    and every at, loss in @cavities { identical(loss, cavity_mpa(mold, mold.cavities[at])) }
}

pub fn Losses.new(mold: Mold) -> Losses {
  claim result.are_for(mold)

  flow = mold.flow_cm3_per_s
  Losses {
    channels: List.filled_by(mold.channels.size, at => passage.losses_by_cutter(mold, at, flow)),
    cavities: mold.cavities.map(cavity => passage.of_cavity(cavity).loss(mold.melt, flow)),
  }
}

pub fn Outcome.new(
  mold: Mold,
  losses: Losses,
  take design: Design,
  take full_at_s: List<F64>,
) -> Outcome {
  require mold.allows(design), full_at_s.size == mold.cavities.size
  proved require losses.are_for(mold)
  claim result.design == design and identical(result.full_at_s, full_at_s)
  claim result.is_right_for(mold)

  waste_cm3 = passage.waste_cm3(mold, design)
  first_s = full_at_s.min() else panic("a mold has a cavity")
  last_s = full_at_s.max() else panic("a mold has a cavity")
  late_s = min(last_s, lanes.earliest_end_s(mold, waste_cm3))
  peak_mpa = losses.peak_mpa(mold, design, full_at_s, late_s)
  Outcome { design, full_at_s, spread: last_s - first_s, peak_mpa, waste_cm3 }
}

// The pressure peaks at the very end, when the last cavity's route is full and carries the whole
// flow. Before that, the same route is emptier or carries less. So the peak needs no stepping, and
// has none of its error. Any cavity that fills from `late_s` on might really be the last, so this
// takes the worst of them.
fn Losses.peak_mpa(self, mold: Mold, design: [Size], full_at_s: [F64], late_s: F64) -> Amount {
  proved require @are_for(mold), full_at_s.size == mold.cavities.size
  claim every at, cavity in mold.cavities {
    full_at_s[at] < late_s or needed_mpa(mold, design, cavity) <= result
  }

  claim any at in 0..mold.cavities.size {
    not (full_at_s[at] < late_s) and needed_mpa(mold, design, mold.cavities[at]) == result
  }

  var peak = -F64.infinity()
  for at in 0..mold.cavities.size {
    invariant peak == -F64.infinity() or any done in 0..at {
      not (full_at_s[done] < late_s) and needed_mpa(mold, design, mold.cavities[done]) == peak
    }

    if full_at_s[at] < late_s { continue }
    peak = max(peak, @route_mpa(mold, design, at))
  }

  peak
}

fn Losses.route_mpa(self, mold: Mold, design: [Size], cavity: Size) -> Amount {
  proved require @are_for(mold), cavity < mold.cavities.size
  claim identical(result, needed_mpa(mold, design, mold.cavities[cavity]))

  var pressure = @cavities[cavity]
  for channel in mold.cavities[cavity].route { pressure += @channels[channel][design[channel]] }

  pressure
}
