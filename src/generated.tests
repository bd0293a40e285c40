// Random molds and designs.
import math { pi }
import random { Rng }
import ./melt { Point }
import ./mold { Mold }
import ./mold_file { CavityEntry, ChannelEntry, Machine, MoldFile, Switch, Wall }
import ./passage { Design }
import ./plain
import ./plain_steps
import ./samples

// An extreme mold draws each number from the whole range that a file may have, and one that's
// `at_limits` has nearly all of them at an end of it.
pub type Kind = realistic | extreme | at_limits

type Maker { rng: Rng, kind: Kind, channels: List<ChannelEntry>, cavities: List<CavityEntry> }

// Each power of ten is as likely as another.
fn log_between(edit rng: Rng, low: F64, high: F64) -> F64 {
  (low * (high / low).pow(rng.float())).clamp(low, high)
}

// An extreme mold often takes a range's ends.
fn Maker.number(edit self, realistic: (F64, F64), extreme: (F64, F64)) -> F64 {
  (low, high) = if @kind is :realistic { realistic } else { extreme }
  if @kind is not :realistic and @rng.chance(if @kind is :extreme { 0.2 } else { 0.9 }) {
    return if @rng.chance(0.5) { low } else { high }
  }

  log_between(edit @rng, low, high)
}

fn Maker.length(edit self) -> F64 { @number((1.0, 200.0), (0.01, 10_000.0)) }
fn Maker.thickness(edit self) -> F64 { @number((0.6, 8.0), (0.05, 100.0)) }

// The slopes are in no order, so the curve has corners of both kinds.
fn Maker.curve(edit self) -> List<Point> {
  var shear = @number((1.0, 100.0), (0.001, 1e8)), viscosity = @number((100.0, 1e4), (0.001, 1e7))
  var points = List<Point>()
  while shear <= 1e8 and viscosity >= 0.001 and points.size < 6 {
    points.push(Point { shear_per_s: shear, viscosity_pa_s: viscosity })
    ratio = @number((3.0, 20.0), (1.01, 1e4))
    shear *= ratio
    viscosity *= ratio.pow(@number((0.2, 0.9), (0.1001, 1.0)) - 1.0)
  }

  points
}

fn Maker.grow(edit self, from: Text?, cavity_count: Int) {
  name = "c{@channels.size}"
  length_mm = @length()
  @channels.push(ChannelEntry { name, from, length_mm, min_mm: none, max_mm: none })
  if @rng.chance(0.3) { return @grow(name, cavity_count) }

  if cavity_count == 1 {
    volume_cm3 = @number((0.2, 200.0), (0.001, 100_000.0))
    wall = Wall { thickness_mm: @thickness(), flow_length_mm: @length() }
    has_wall = @rng.chance(0.6)
    @cavities.push(CavityEntry {
      name,
      from: name,
      volume_cm3,
      wall: if has_wall { wall } else { none },
    })

    return
  }

  var left = cavity_count
  while left > 0 {
    part = 1 + @rng.below(min(left, cavity_count - 1))
    @grow(name, part)
    left -= part
  }
}

pub fn any_file(edit rng: Rng, kind: Kind, cavity_count: Int) -> MoldFile {
  var maker = Maker { rng: random.new(rng.next()), kind, channels: [], cavities: [] }
  maker.grow(none, cavity_count)
  flow_cm3_per_s = maker.number((5.0, 300.0), (0.01, 100_000.0))
  max_pressure_mpa = maker.number((20.0, 250.0), (1e-6, 1e12))
  var cutters_mm = List<mold_file.Thickness>()
  for _ in 0..4 { cutters_mm.push(maker.thickness()) }
  melt = maker.curve()
  MoldFile {
    machine: Machine { flow_cm3_per_s, max_pressure_mpa },
    cutters_mm,
    melt,
    channels: maker.channels,
    cavities: maker.cavities,
    together_s: none,
  }
}

// Like `any_file`, but as a person might write it. Its lists are in any order that's allowed, it
// names a cutter twice, and some channels have limits, which are on a cutter or between two.
pub fn any_untidy_file(edit rng: Rng, kind: Kind, cavity_count: Int) -> MoldFile {
  var file = any_file(edit rng, kind, cavity_count)
  var waiting = replace(edit file.channels, [])
  while not waiting.is_empty() {
    at = rng.below(waiting.size)
    if waiting[at].from is some(from) and waiting.any(other => other.name == from) { continue }
    file.channels.push(waiting.remove(at))
  }

  file.cutters_mm.push(file.cutters_mm[0])
  rng.shuffle(edit file.cutters_mm)
  rng.shuffle(edit file.cavities)
  for edit cavity in file.cavities { cavity.name = "part-{cavity.name}" }
  for edit channel in file.channels {
    fitting = file.cutters_mm[rng.below(file.cutters_mm.size)]
    slack = if rng.chance(0.5) { 1.0 } else { 1.0 + rng.float() }
    if rng.chance(0.3) { channel.min_mm = max(fitting / slack, 0.05) }
    if rng.chance(0.3) { channel.max_mm = min(fitting * slack, 100.0) }
  }

  file
}

// A mold of one design that's hard to step through. Its melt is level, then falls about as steeply
// as a file may say, and then is level again. A small cavity's gate starts just short of that
// cliff, so its flow surges once the pressure has risen a little.
pub fn any_cliff_file(edit rng: Rng) -> MoldFile {
  flow = log_between(edit rng, 5.0, 300.0)
  gate_mm = log_between(edit rng, 0.5, 1.2)
  runner_mm = gate_mm * log_between(edit rng, 6.0, 10.0)
  top = 32_000.0 * flow / (pi * gate_mm.powi(3)) * log_between(edit rng, 0.0015, 0.006)
  width = log_between(edit rng, 5.0, 20.0)
  foot_pa_s = 3000.0 * width.pow(log_between(edit rng, 0.1001, 0.15) - 1.0)
  channels: List<(Int?, F64, F64)> = [
    (none, 1.0, runner_mm),
    (0, log_between(edit rng, 1.0, 4.0), gate_mm),
    (0, log_between(edit rng, 20.0, 150.0), runner_mm),
  ]
  small_cm3 = log_between(edit rng, 0.1, 0.3)
  samples.fixed_file(
    flow,
    [(top, 3000.0), (top * width, foot_pa_s), (2.0 * top * width, foot_pa_s)],
    channels,
    [(1, small_cm3, none), (2, small_cm3 * log_between(edit rng, 10.0, 100.0), none)],
  )
}

// Gives the machine a switch, often at an end of its range, and no limit to speak of. The holding
// pressure is from 1 MPa to a little over what the whole flow needs.
pub fn add_switch(edit rng: Rng, edit file: MoldFile, needed_mpa: F64) {
  at_percent = [50.0, 99.0, 50.0 + 49.0 * rng.float(), 95.0 + 4.0 * rng.float()][rng.below(4)]
  part = if rng.chance(0.25) { 0.0 } else { log_between(edit rng, 0.05, 1.5) }
  file.machine.switch = Switch { at_percent, hold_mpa: max(part * needed_mpa, 1.0) }
  file.machine.max_pressure_mpa = 1e30
}

// A mold with a switch, and one of its designs. A random design is far from balanced, so some of
// these have their cavities resized toward what they get. With no kind, the melt has a cliff.
pub fn any_switched_case(seed: Int, kind: Kind?, max_cavities: Int = 8) -> (MoldFile, Design) {
  var rng = random.new(seed)
  cavity_count = 1 + rng.below(max_cavities)
  var file = match kind {
    some(chosen) => any_untidy_file(edit rng, chosen, cavity_count)
    none => any_cliff_file(edit rng)
  }

  mold = Mold(file)
  design = any_designs(edit rng, mold, 1)[0]
  for _ in 0..[0, 0, 1, 4][rng.below(4)] {
    times = plain_steps.fill(Mold(file), design)
    last_s = times.max() else panic("it has a cavity")
    for at, edit cavity in file.cavities {
      cavity.volume_cm3 = max(cavity.volume_cm3 * times[at] / last_s, 0.001)
    }
  }

  needed_mpa = mold.cavities[0].route.sum(at => {
    passage.of_channel(mold, at, design[at]).loss(mold.melt, mold.flow_cm3_per_s)
  })

  add_switch(edit rng, edit file, needed_mpa)
  (file, design)
}

// A mold whose shares are hard to get right. One cavity is far smaller than its route, so melt only
// just reaches it, and the others are sized to be about as full as it is.
pub fn any_barely_reached_case(seed: Int, kind: Kind?) -> (MoldFile, Design) {
  (drawn, design) = any_switched_case(seed, kind, max_cavities: 4)
  mold = Mold(drawn)
  var file = copy drawn, rng = random.new(seed + 1)
  file.machine.switch = Switch { at_percent: 99.0, hold_mpa: 1.0 }
  small = rng.below(file.cavities.size)
  route_cm3 =
    mold.cavities[small].route.sum(at => passage.of_channel(mold, at, design[at]).volume_cm3)
  for edit cavity in file.cavities { (cavity.volume_cm3, cavity.wall) = (1e5, none) }
  file.cavities[small].volume_cm3 = (route_cm3 / log_between(edit rng, 5.0, 20.0)).clamp(0.001, 1e5)

  switching = plain.fill(file, diameters_mm(mold, design)).switching else panic("it has a switch")
  for at, edit cavity in file.cavities {
    got_cm3 = cavity.volume_cm3 * switching.shares[at] / 100.0
    cavity.volume_cm3 = (got_cm3 / if at == small { 0.95 } else { 0.99 }).clamp(0.001, 1e5)
  }

  (file, design)
}

// The machine can just run one of its designs, so it can run the widest, which is always tried.
pub fn any_runnable_file(
  seed: u32,
  kind: Kind,
  has_switch: Bool,
  must_step_down: Bool,
) -> MoldFile {
  var rng = random.new(seed)
  cavity_count = 1 + rng.below(4)
  var file = any_untidy_file(edit rng, kind, cavity_count)
  if must_step_down { add_step_down(edit file) }

  mold = Mold(file)
  design = any_designs(edit rng, mold, 1)[0]
  needs_mpa = plain.fill(file, diameters_mm(mold, design)).if_last_mpa
  limit_mpa = 1.001 * (needs_mpa.max() else panic("it has a cavity"))
  if has_switch { add_switch(edit rng, edit file, limit_mpa) }
  file.machine.max_pressure_mpa = max(limit_mpa, file.machine.switch?.hold_mpa else 0.0)
  file
}

pub fn any_designs(edit rng: Rng, mold: Mold, count: Int) -> List<Design> {
  var designs = List<Design>()
  for _ in 0..count {
    var design = mold.channels.map(channel => Size(rng.between(channel.narrowest, channel.widest)))
    mold.widen_feeders(edit design)
    designs.push(design)
  }

  designs
}

pub fn diameters_mm(mold: Mold, design: [Size]) -> List<F64> {
  design.map(cutter => F64(mold.cutters_mm[cutter]))
}

// Whether no channel is wider than the one that the file says it comes from.
pub fn steps_down(file: MoldFile, diameters_mm: [F64]) -> Bool {
  for at, entry in file.channels {
    feeder = file.channels.find_where(other => entry.from == other.name) else continue
    if diameters_mm[at] > diameters_mm[feeder] { return false }
  }

  true
}

// Makes the mold step down, and drops each `min_mm` that no design could then keep to.
pub fn add_step_down(edit file: MoldFile) {
  file.step_down = true
  var widest_mm = Map<Text, F64>()
  for edit entry in file.channels {
    feeder_mm = if entry.from is some(from) { widest_mm[from] } else { F64.infinity() }
    fitting =
      file.cutters_mm.map(mm => F64(mm)).filter(mm => mm <= min(feeder_mm, entry.max_mm else mm))
    widest = fitting.max() else panic("the narrowest cutter fits")
    if entry.min_mm is some(min_mm) and min_mm > widest { entry.min_mm = none }
    widest_mm[entry.name] = widest
  }
}
