// What comes of a design, given what the lanes found.
import math { pi }
import ./lanes
import ./mold { Cavity, Mold }
import ./passage { Design }
import ./reading { Clue, Loads, Reading }

pub type Amount = F64 where it >= 0.0  // So it isn't a NaN, and designs can always be compared.

pub data Outcome {
  design: Design,
  reading: Reading,
  spread: Amount,  // The short shot's gap, or the time from the first filling to the last.
  peak_mpa: Amount,
  waste_cm3: Amount,
}

// The design can be cut, and its other numbers are the right ones for it and its reading.
pub spec fn Outcome.is_right_for(self, mold: Mold) -> Bool {
  opaque

  mold.allows(@design)
    and @reading.marks().size == mold.cavities.size
    and identical(@waste_cm3, passage.channels_cm3(mold, @design))
    and is_spread_of(@spread, @reading.marks())
    and match @reading {
      :whole(times) => mold.switch is none and @has_right_peak(mold, times)
      :short(_, loads) => @has_right_switched_peak(mold, loads)
    }
}

pub spec fn is_spread_of(spread: F64, marks: [F64]) -> Bool {
  any least in marks {
    any most in marks {
      spread == most - least and every mark in marks { least <= mark <= most }
    }
  }
}

// The peak is the most that any late cavity needs.
pub spec fn Outcome.has_right_peak(self, mold: Mold, times: [F64]) -> Bool {
  (every at in 0..mold.cavities.size {
    if @is_late(mold, times, at) { needed_mpa(mold, @design, mold.cavities[at]) <= @peak_mpa }
  })
    and any at in 0..mold.cavities.size {
      @is_late(mold, times, at) and needed_mpa(mold, @design, mold.cavities[at]) == @peak_mpa
    }
}

// No cavity fills after this one, or it fills in the last 0.25% of the shot.
pub spec fn Outcome.is_late(self, mold: Mold, times: [F64], cavity: Int) -> Bool {
  (every time_s in times { time_s <= times[cavity] })
    or not (times[cavity] < 0.9975 * passage.shot_s(mold, @waste_cm3))
}

// The peak is the most that any route needs under its loads, or the holding pressure if that's
// more.
pub spec fn Outcome.has_right_switched_peak(self, mold: Mold, loads: Loads) -> Bool {
  switch = mold.switch else return false
  switch.hold_mpa <= @peak_mpa
    and (every at in 0..mold.cavities.size { loaded_mpa(mold, @design, loads, at) <= @peak_mpa })
    and (@peak_mpa == switch.hold_mpa
      or any at in 0..mold.cavities.size { loaded_mpa(mold, @design, loads, at) == @peak_mpa })
}

// A design that wasn't filled far enough to have an outcome. If it was begun, there's a clue.
pub data Dropped { design: Design, clue: Clue? }

// Going on with the design might have given this outcome, for all that's known of it. The lanes
// refuse any shot that ends more than 0.25% early. Proofs about floats need some upper limit, and
// no shot comes near this one.
pub spec fn Dropped.could_end_as(self, mold: Mold, outcome: Outcome) -> Bool {
  end_s = 0.9975 * passage.shot_s(mold, outcome.waste_cm3)
  outcome.design == @design and outcome.is_right_for(mold) and match @clue {
    some(:early(early_s)) => outcome.reading is :whole(times)
      and (every time_s in times { 0.0 <= time_s <= 1e30 })
      and (any time_s in times { time_s >= end_s })
      and times.has(early_s)
    some(:gap(points)) => outcome.spread == points
    none => true
  }
}

// The pressure that drives the machine's whole flow along a cavity's route and through the cavity.
pub spec fn needed_mpa(mold: Mold, design: [Size], cavity: Cavity) -> F64 {
  needed_up_to(mold, design, cavity, cavity.route.size)
}

spec fn needed_up_to(mold: Mold, design: [Size], cavity: Cavity, count: Int) -> F64 {
  if count <= 0 { return cavity_mpa(mold, cavity, mold.flow_cm3_per_s) }
  channel = cavity.route.get(count - 1) else return F64.nan()
  cutter = design.get(channel) else return F64.nan()
  needed_up_to(mold, design, cavity, count - 1)
    + channel_mpa(mold, channel, cutter, mold.flow_cm3_per_s)
}

// The same, with each passage's own flow, and as far as it's filled.
spec fn loaded_mpa(mold: Mold, design: [Size], loads: Loads, at: Int) -> F64 {
  cavity = mold.cavities.get(at) else return F64.nan()
  load = loads.cavities.get(at) else return F64.nan()
  own_mpa = load.filled_part * cavity_mpa(mold, cavity, load.flow_cm3_per_s)
  loaded_along(mold, design, loads, cavity.route, own_mpa)
}

spec fn loaded_along(mold: Mold, design: [Size], loads: Loads, route: [Size], end_mpa: F64) -> F64 {
  channel = route.last() else return end_mpa
  loaded_along(mold, design, loads, route[..route.size - 1], end_mpa)
    + loaded_channel_mpa(mold, design, loads, channel)
}

spec fn loaded_channel_mpa(mold: Mold, design: [Size], loads: Loads, channel: Int) -> F64 {
  cutter = design.get(channel) else return F64.nan()
  load = loads.channels.get(channel) else return F64.nan()
  load.filled_part * channel_mpa(mold, channel, cutter, load.flow_cm3_per_s)
}

// These two restate src/passage's formulas. Keep them apart, so that a slip there breaks a proof.
spec fn channel_mpa(mold: Mold, channel: Int, cutter: Int, flow_cm3_per_s: F64) -> F64 {
  opaque

  length = mold.channels.get(channel)?.length_mm else return F64.nan()
  diameter = mold.cutters_mm.get(cutter) else return F64.nan()
  shear_per_s = 32_000.0 / (pi * diameter * diameter * diameter) * flow_cm3_per_s
  4.0 * length / diameter * mold.melt.stress(shear_per_s)
}

spec fn cavity_mpa(mold: Mold, cavity: Cavity, flow_cm3_per_s: F64) -> F64 {
  opaque

  var drag = 0.0, shear_per_cm3 = 0.0
  if cavity.wall is some(wall) {
    (thickness, length) = (wall.thickness_mm, wall.flow_length_mm)
    width = cavity.volume_cm3 * 1000.0 / (thickness * length)
    (drag, shear_per_cm3) = (2.0 * length / thickness, 6000.0 / (width * thickness * thickness))
  }

  drag * mold.melt.stress(shear_per_cm3 * flow_cm3_per_s)
}

// The pressure lost in each passage when it's full and carries the machine's whole flow.
pub type Losses {
  channels: List<List<F64>>,  // For each channel and each cutter.
  cavities: List<F64>,
}

pub spec fn Losses.are_for(self, mold: Mold) -> Bool {
  opaque

  flow = mold.flow_cm3_per_s
  @channels.size == mold.channels.size
    and @cavities.size == mold.cavities.size
    and (every at, by_cutter in @channels {
      by_cutter.size == mold.cutters_mm.size
        and every cutter, loss in by_cutter { identical(loss, channel_mpa(mold, at, cutter, flow)) }
    })
    and every at, loss in @cavities { identical(loss, cavity_mpa(mold, mold.cavities[at], flow)) }
}

pub fn Losses.new(mold: Mold) -> Losses {
  claim result.are_for(mold)

  flow = mold.flow_cm3_per_s
  Losses {
    channels: List.filled_by(mold.channels.size, at => passage.losses_by_cutter(mold, at, flow)),
    cavities: mold.cavities.map(cavity => passage.of_cavity(cavity).loss(mold.melt, flow)),
  }
}

pub fn Outcome.new(
  mold: Mold,
  losses: Losses,
  take design: Design,
  take found: Reading,
) -> Outcome {
  require mold.allows(design), found.marks().size == mold.cavities.size
  proved require losses.are_for(mold)
  claim result.design == design and identical(result.reading, found)
  claim result.is_right_for(mold)

  waste_cm3 = passage.waste_cm3(mold, design)
  peak_mpa = match (found, mold.switch) {
    (:whole(full_at_s), none) => {
      last_s = full_at_s.max() else panic("a mold has a cavity")
      late_s = min(last_s, lanes.earliest_end_s(mold, waste_cm3))
      losses.peak_mpa(mold, design, full_at_s, late_s)
    }
    (:short(_, loads), some(switch)) => switched_peak_mpa(mold, design, loads, switch.hold_mpa)
    else => panic("a shot is short just if the machine has a switch")
  }

  spread = reading.spread_of(found.marks())
  Outcome { design, reading: found, spread, peak_mpa, waste_cm3 }
}

// At a steady flow, the pressure only rises as the mold fills, so the last moment's is the most.
// Balanced routes all need the same. If the balance is a little off, some route has at least its
// true flow all the way, so taking the worst errs on the safe side.
fn switched_peak_mpa(mold: Mold, design: [Size], loads: Loads, hold_mpa: Amount) -> Amount {
  claim hold_mpa <= result
  claim every at in 0..mold.cavities.size { loaded_mpa(mold, design, loads, at) <= result }
  claim result == hold_mpa
    or any at in 0..mold.cavities.size { loaded_mpa(mold, design, loads, at) == result }

  channels_mpa = List.filled_by(design.size, at => channel_loss(mold, design, loads, at))
  var peak = hold_mpa
  for at in 0..mold.cavities.size {
    peak = max(peak, route_loss(mold, design, loads, channels_mpa, at))
  }

  peak
}

fn channel_loss(mold: Mold, design: [Size], loads: Loads, at: Size) -> F64 {
  claim identical(result, loaded_channel_mpa(mold, design, loads, at))

  load = loads.channels[at]
  load.filled_part * passage.of_channel(mold, at, design[at]).loss(mold.melt, load.flow_cm3_per_s)
}

fn route_loss(mold: Mold, design: [Size], loads: Loads, channels_mpa: [F64], at: Size) -> Amount {
  proved require every channel, loss in channels_mpa {
    identical(loss, loaded_channel_mpa(mold, design, loads, channel))
  }

  claim identical(result, loaded_mpa(mold, design, loads, at))

  (cavity, load) = (mold.cavities[at], loads.cavities[at])
  var pressure = load.filled_part * passage.of_cavity(cavity).loss(mold.melt, load.flow_cm3_per_s)
  for channel in cavity.route { pressure += channels_mpa[channel] }

  pressure
}

// With no switch, the pressure peaks at the very end, when the last cavity's route is full and
// carries the whole flow. Before that, the same route is emptier or carries less. So the peak needs
// no stepping, and has none of its error. Any cavity that fills from `late_s` on might really be
// the last, so this takes the worst of them.
fn Losses.peak_mpa(self, mold: Mold, design: [Size], full_at_s: [F64], late_s: F64) -> Amount {
  proved require @are_for(mold), full_at_s.size == mold.cavities.size
  claim every at, cavity in mold.cavities {
    full_at_s[at] < late_s or needed_mpa(mold, design, cavity) <= result
  }

  claim any at in 0..mold.cavities.size {
    not (full_at_s[at] < late_s) and needed_mpa(mold, design, mold.cavities[at]) == result
  }

  var peak = -F64.infinity()
  for at in 0..mold.cavities.size {
    invariant peak == -F64.infinity() or any done in 0..at {
      not (full_at_s[done] < late_s) and needed_mpa(mold, design, mold.cavities[done]) == peak
    }

    if full_at_s[at] < late_s { continue }
    peak = max(peak, @route_mpa(mold, design, at))
  }

  peak
}

fn Losses.route_mpa(self, mold: Mold, design: [Size], cavity: Size) -> Amount {
  proved require @are_for(mold), cavity < mold.cavities.size
  claim identical(result, needed_mpa(mold, design, mold.cavities[cavity]))

  var pressure = @cavities[cavity]
  for channel in mold.cavities[cavity].route { pressure += @channels[channel][design[channel]] }

  pressure
}
