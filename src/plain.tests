// The plain version of the filling, which the lanes are tested against. It fills one design in F64,
// takes many small steps, and balances the flow by nudging it until the pressures agree.
//
// It starts from the file and the diameters, and has its own tree, shapes and melt, in SI units.
// Keep it from calling any of the program's code, so that one slip can't change both.
import math { pi }
import ./mold_file { MoldFile, Switch }
import ./samples { fork_json }

pub data Shot {
  full_at_s: List<F64>,    // For each cavity.
  if_last_mpa: List<F64>,  // For each, the pressure when it's all but full and has the whole flow.
  peak_mpa: F64,           // The most that any step met.
  waste_cm3: F64,
  duration_s: F64,
  switching: Switching?,
}

pub data Switching {
  at_s: F64,
  max_route_ratio: F64,       // The most that a cavity's route holds, as a multiple of the cavity.
  shares: List<F64>,          // For each cavity, its percentage in the short shot.
  late_peaks_mpa: List<F64>,  // The peak if the switch were 0.24%, 0.25% and 0.26% later.
}

// In meters.
type Shape = pipe(radius: F64, length: F64) | slit(gap: F64, width: F64, length: F64) | free

// A channel or a cavity.
type Node {
  shape: Shape,
  volume: F64,
  children: List<Size> = [],
  held: F64 = 0.0,
  full_at_s: F64? = none,
  share: F64 = 1.0,  // Its part of its feeder's flow, relative to its siblings'.
  flow: F64 = 0.0,
}

// The logarithms of each point's shear rate and viscosity.
type Melt = List<(F64, F64)>

fn viscosity(melt: Melt, shear_rate: F64) -> F64 {
  x = shear_rate.ln()
  if melt.size == 1 or x <= melt[0].0 { return melt[0].1.exp() }

  var end = 1
  while end < melt.size - 1 and melt[end].0 < x { end += 1 }
  ((x0, y0), (x1, y1)) = (melt[end - 1], melt[end])
  (y0 + (y1 - y0) * (x - x0) / (x1 - x0)).exp()
}

// The textbook's pressure drop, with the viscosity at the wall's apparent shear rate.
fn drop_pa(melt: Melt, shape: Shape, flow: F64) -> F64 {
  match shape {
    :pipe(radius, length) => {
      eta = viscosity(melt, 4.0 * flow / (pi * radius.powi(3)))
      8.0 * eta * length * flow / (pi * radius.powi(4))
    }
    :slit(gap, width, length) => {
      eta = viscosity(melt, 6.0 * flow / (width * gap.powi(2)))
      12.0 * eta * length * flow / (width * gap.powi(3))
    }
    :free => 0.0
  }
}

// The channels, and then the cavities.
fn nodes_of(file: MoldFile, diameters_mm: [F64]) -> List<Node> {
  var nodes = List<Node>(), sources = List<Text?>()
  for i, channel in file.channels {
    (radius, length) = (diameters_mm[i] * 0.5e-3, channel.length_mm * 1e-3)
    nodes.push(Node { shape: :pipe(radius, length), volume: pi * radius.powi(2) * length })
    sources.push(channel.from)
  }

  for cavity in file.cavities {
    volume = cavity.volume_cm3 * 1e-6
    var shape = Shape.free
    if cavity.wall is some(wall) {
      (gap, length) = (wall.thickness_mm * 1e-3, wall.flow_length_mm * 1e-3)
      shape = :slit(gap, volume / gap / length, length)
    }

    nodes.push(Node { shape, volume })
    sources.push(cavity.from)
  }

  for i, channel in file.channels {
    for child, source in sources {
      if source == channel.name { nodes[i].children.push(child) }
    }
  }

  nodes
}

// The pressure that drives the flow from the sprue to the end of a node.
fn route_pa(melt: Melt, nodes: [Node], at: Size, flow: F64) -> F64 {
  own = drop_pa(melt, nodes[at].shape, flow)
  feeder = nodes.find_where(node => node.children.has(at)) else return own
  own + route_pa(melt, nodes, feeder, flow)
}

// What the channels hold from the sprue to a node.
fn route_volume(nodes: [Node], at: Size) -> F64 {
  feeder = nodes.find_where(node => node.children.has(at)) else return 0.0
  nodes[feeder].volume + route_volume(nodes, feeder)
}

fn has_room(nodes: [Node], at: Size) -> Bool {
  nodes[at].full_at_s is none or nodes[at].children.any(child => has_room(nodes, child))
}

// Divides the flow by the shares, and lists the nodes that hold a moving front.
fn pour(edit nodes: [Node], at: Size, flow: F64, edit fronts: List<Size>) {
  nodes[at].flow = flow
  if nodes[at].full_at_s is none { return fronts.push(at) }

  open = nodes[at].children.filter(child => has_room(nodes, child))
  total = open.sum(child => nodes[child].share)
  for child in open {
    share = nodes[child].share / total
    pour(edit nodes, child, flow * share, edit fronts)
  }
}

// Returns the pressure at the node's inlet `ahead_s` from now, and moves flow away from the
// children that need more pressure than their siblings. `mismatch` is the worst such difference.
fn nudge(
  melt: Melt,
  edit nodes: [Node],
  at: Size,
  ahead_s: F64,
  pull: F64,
  edit mismatch: F64,
) -> F64 {
  flow = nodes[at].flow
  loss = drop_pa(melt, nodes[at].shape, flow)
  if nodes[at].full_at_s is none {
    return loss * (nodes[at].held + flow * ahead_s) / nodes[at].volume
  }

  open = nodes[at].children.filter(child => has_room(nodes, child))
  if open is [only] {
    return loss + nudge(melt, edit nodes, only, ahead_s, pull, edit mismatch)
  }

  var needs = List<F64>(), mean = 0.0
  for i, child in open {
    needs.push(nudge(melt, edit nodes, child, ahead_s, pull, edit mismatch))
    mean += needs[i] * nodes[child].flow / flow
  }

  for i, child in open {
    mismatch = max(mismatch, (needs[i] / mean - 1.0).abs())
    nodes[child].share = nodes[child].flow / flow * (mean / needs[i]).pow(pull)
  }

  loss + mean
}

// The most of its passage that a front crosses in a step, and how far pressures may differ.
type Care { max_advance: F64, max_mismatch: F64 }

const usual_care = Care { max_advance: 0.02, max_mismatch: 1e-5 }

// What's left at a switch can be 1% of the plastic, and take nearly all of the time.
const care_for_switch = Care { max_advance: 0.004, max_mismatch: 1e-7 }

// A filling that's under way.
type Run {
  melt: Melt,
  nodes: List<Node>,
  care: Care,
  max_flow: F64,
  flow: F64,
  max_pa: F64 = F64.infinity(),
  now_s: F64 = 0.0,
  peak_pa: F64 = 0.0,
}

fn Run.step_s(self, node: Node) -> F64 {
  min(@care.max_advance * node.volume, node.volume - node.held) / node.flow
}

fn Run.take_step(edit self, until_s: F64) {
  var step = 0.0, mismatch = 1.0, pull = 0.7, fronts = List<Size>()
  while mismatch > @care.max_mismatch {
    fronts.clear()
    pour(edit @nodes, 0, @flow, edit fronts)
    step = until_s - @now_s
    for front in fronts { step = min(step, @step_s(@nodes[front])) }
    mismatch = 0.0
    pressure = nudge(@melt, edit @nodes, 0, step / 2.0, pull, edit mismatch)
    if pressure > @max_pa or @flow < @max_flow {
      mismatch = max(mismatch, (pressure / @max_pa - 1.0).abs())
      @flow = min(@flow * (@max_pa / pressure).pow(pull), @max_flow)
    }

    if mismatch <= @care.max_mismatch { @peak_pa = max(@peak_pa, pressure) }
    pull = max(0.999 * pull, 0.1)  // Gentler nudges stop a swing that won't die down.
  }

  @now_s = if step == until_s - @now_s { until_s } else { @now_s + step }
  for front in fronts {
    edit node = @nodes[front]
    node.held += node.flow * step
    if node.held >= node.volume * (1.0 - 1e-9) { node.full_at_s = @now_s }
  }
}

fn Run.go_on(edit self, until_s: F64) {
  while @now_s < until_s and has_room(@nodes, 0) { @take_step(until_s) }
}

// The most pressure that it would need by then. A step only shows the pressure at its middle, so
// the last is very short, or if it fills the mold, its route is added up afterward.
fn Run.peak_pa_by(self, time_s: F64) -> F64 {
  var run = copy self
  run.go_on(time_s)
  run.go_on(time_s * (1.0 + 1e-14))
  if has_room(run.nodes, 0) { return run.peak_pa }

  var at = run.nodes.find_last_where(node => node.full_at_s == run.now_s), end_pa = 0.0
  while at is some(position) {
    end_pa += drop_pa(@melt, run.nodes[position].shape, run.nodes[position].flow)
    at = run.nodes.find_where(node => node.children.has(position))
  }

  max(run.peak_pa, end_pa)
}

// Runs up to the switch, and changes to the holding pressure.
fn Run.reach_switch(edit self, switch: Switch, first_cavity: Size) -> Switching {
  channels = @nodes[..first_cavity].sum(node => node.volume)
  cavities = @nodes[first_cavity..].sum(node => node.volume)
  at_s = (channels + cavities * switch.at_percent / 100.0) / @max_flow
  while @now_s < at_s and @nodes[first_cavity..].all(node => node.full_at_s is none) {
    @take_step(at_s)
  }

  shares = @nodes[first_cavity..].map(node => 100.0 * node.held / node.volume)
  @go_on(at_s)
  late_peaks_mpa =
    [1.0024, 1.0025, 1.0026].map(late => max(@peak_pa_by(late * at_s) * 1e-6, switch.hold_mpa))
  @peak_pa = @peak_pa_by(at_s)
  @max_pa = switch.hold_mpa * 1e6
  ratios = List.filled_by(shares.size, i => {
    route_volume(@nodes, first_cavity + i) / @nodes[first_cavity + i].volume
  })

  max_route_ratio = ratios.max() else panic("a mold has a cavity")
  Switching { at_s, max_route_ratio, shares, late_peaks_mpa }
}

pub fn fill(file: MoldFile, diameters_mm: [F64]) -> Shot {
  melt = file.melt.map(point => (point.shear_per_s.ln(), point.viscosity_pa_s.ln()))
  flow = file.machine.flow_cm3_per_s * 1e-6
  first_cavity = file.channels.size
  care = if file.machine.switch is none { usual_care } else { care_for_switch }
  var run = Run { melt, nodes: nodes_of(file, diameters_mm), care, max_flow: flow, flow }
  switching = file.machine.switch.map(switch => run.reach_switch(switch, first_cavity))
  run.go_on(F64.infinity())

  nodes = run.nodes
  Shot {
    full_at_s: nodes[first_cavity..].map(node => node.full_at_s else panic("all are full")),
    if_last_mpa: List.filled_by(file.cavities.size, at => {
      route_pa(melt, nodes, first_cavity + at, flow) * 1e-6
    }),
    peak_mpa: run.peak_pa * 1e-6,
    waste_cm3: nodes[..first_cavity].sum(node => node.volume) * 1e6,
    duration_s: run.now_s,
    switching,
  }
}

// The tolerance is written out here, so that widening the program's own can't loosen a test.
pub fn Shot.expect_times(self, full_at_s: [F64], part_of_tolerance: F64 = 1.0) {
  error_s = part_of_tolerance * 0.0025 * @duration_s
  expect full_at_s.size == @full_at_s.size
  for at, time in full_at_s { expect time.is_near(@full_at_s[at], error_s) }
}

// Half a point, and in proportion more for a mold that README.md calls touchy.
pub fn Switching.expect_shares(self, shares: [F64]) {
  error = 0.5 * max(@max_route_ratio / 20.0, 1.0)
  expect shares.size == @shares.size
  for at, share in shares { expect share.is_near(@shares[at], error) }
}

// The fork's branches are 4 mm and 2 mm wide, so the narrow one resists 16 times as much.
test "the fork fills as it does on paper" {
  (sprue_cm3, wide_cm3, narrow_cm3) = (0.2 * pi, 0.08 * pi, 0.02 * pi)
  (sprue_mpa, wide_mpa, narrow_mpa) = (25.0 / pi, 10.0 / pi, 160.0 / pi)

  // While both fronts move, the wide one is twice as far along. From then on, with x the narrow
  // one's part of the way, the wide flow is 16 x times the narrow, for x from 1/2 to 1.
  big_so_far = narrow_cm3 * 8.0 * (1.0 - 0.25)
  channels = sprue_cm3 + wide_cm3 + narrow_cm3

  // With both channels full the ratio is 16, so the big cavity's head start makes it first.
  small_so_far = (16.0 - big_so_far) / 16.0
  shot = fill(mold_file.parse(fork_json), [4.0, 4.0, 2.0])
  expect shot.full_at_s[0].is_near((channels + 16.0 + small_so_far) / 10.0, 1e-5)
  expect shot.full_at_s[1].is_near((channels + 17.0) / 10.0, 1e-7)
  expect shot.peak_mpa.is_near(sprue_mpa + narrow_mpa, 1e-9)
  expect shot.if_last_mpa[0].is_near(sprue_mpa + wide_mpa, 1e-9)
  expect shot.waste_cm3.is_near(channels, 1e-12)
}

test "a mold with a switch fills as it does on paper" {
  hold_mpa = each(25.0, 55.0)
  file = samples.gated_file([("clip", 2.0), ("tray", 8.0)], Switch { at_percent: 95.0, hold_mpa })
  shot = fill(file, [4.0, 1.0, 1.0])
  switching = shot.switching else panic("it has a switch")
  (channels_cm3, whole_flow_mpa) = (0.2005 * pi, 153.0 / pi)
  expect shot.full_at_s[0].is_near((channels_cm3 + 4.0) / 10.0, 1e-9)
  expect switching.shares[0].is_near(100.0, 1e-6) and switching.shares[1].is_near(25.0, 1e-6)
  expect switching.at_s.is_near((channels_cm3 + 9.5) / 10.0, 1e-9)
  expect switching.late_peaks_mpa[1].is_near(max(whole_flow_mpa, hold_mpa), 1e-9)

  held_flow = 10.0 * min(hold_mpa / whole_flow_mpa, 1.0)
  expect shot.full_at_s[1].is_near(switching.at_s + 0.5 / held_flow, 1e-6)
}
