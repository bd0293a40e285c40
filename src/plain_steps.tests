// The lanes' own method, for one design and with no shortcuts: every round visits every segment.
// The lanes must give these times to the last bit, since the search breeds from them, and the least
// difference sends it to another design. Keep it apart from src/lanes.
import ./branches
import ./melt
import ./mold { Mold }
import ./passage { Passage }

const min_flow: F32 = 1e-15

type Segment { volume: F32, shear: F32, drag_per_volume: F32, drift_weight: F32, held: F32 = 0.0 }

type Branch {
  segments: List<Segment>,
  first_child: Size,
  end_child: Size,
  flow: F32 = 1.0,
  last_flow: F32 = 1.0,
  is_reached: Bool = false,
  per_room: F32 = 0.0,
  drift_weight: F32 = 0.0,
  full_at: F32 = 0.0,
  need: F32 = 0.0,
  give: F32 = 0.0,
  offset: F32 = 0.0,
  junction_resistance: F32 = 0.0,
}

fn Branch.front(self) -> Size? {
  @segments.find_where(segment => segment.held < segment.volume)
}

fn larger(a: F32, b: F32) -> F32 {
  if a > b { a } else { b }
}

fn smaller(a: F32, b: F32) -> F32 {
  if a < b { a } else { b }
}

fn segment_of(mold: Mold, shape: Passage) -> Segment {
  flow = mold.flow_cm3_per_s
  smallest = mold.cavities.map(cavity => F64(cavity.volume_cm3)).min() else panic("it has a tip")
  Segment {
    volume: F32(shape.volume_cm3 / flow),
    shear: F32(shape.shear_per_cm3 * flow),
    drag_per_volume: F32(shape.drag * flow / shape.volume_cm3),
    drift_weight: F32(flow / (0.001 * (shape.volume_cm3 + smallest))),
  }
}

// The base and the slope of the straight piece of the curve that holds this shear rate.
fn piece(curve: melt.Curve, shear: F32) -> (F32, F32) {
  lowest: F32 = 1.0 / 2048.0
  top = larger(shear, lowest).bits() >> 14
  low = if top == lowest.bits() >> 14 { 0.0 } else { F64(F32.from_bits(top << 14)) }
  high = F64(F32.from_bits((top + 1) << 14))
  unit_mpa = curve.stress(0.001)
  (low_stress, high_stress) = (curve.stress(low) / unit_mpa, curve.stress(high) / unit_mpa)
  slope = (high_stress - low_stress) / (high - low)
  (F32(low_stress - slope * low), F32(slope))
}

// Returns the fastest front's pace.
fn advance(edit tree: [Branch], taken: F32, now: F32) -> F32 {
  var pace: F32 = 0.0
  for at in 0..tree.size {
    edit branch = tree[at]
    if taken > 0.0 { branch.last_flow = branch.flow }
    if branch.per_room > 0.0 and branch.front() is some(front) {
      edit segment = branch.segments[front]
      segment.held += branch.flow * taken
      if segment.held >= segment.volume * (1.0 - 1e-5) { segment.held = segment.volume }
      branch.full_at = now
    }

    (branch.per_room, branch.drift_weight) = (0.0, 0.0)
    if branch.front() is none {
      (first, end) = (branch.first_child, branch.end_child)
      for child in first..end { tree[child].is_reached = true }
    } else if branch.is_reached and branch.front() is some(front) {
      branch.per_room = 1.0 / (branch.segments[front].volume - branch.segments[front].held)
      branch.drift_weight = branch.segments[front].drift_weight
      pace = larger(pace, branch.flow * branch.per_room)
    }
  }

  pace
}

fn linearize(curve: melt.Curve, edit tree: [Branch], step: F32) {
  for at in reverse 0..tree.size {
    var junction_give: F32 = 0.0, offset: F32 = 0.0
    for fed in tree[tree[at].first_child..tree[at].end_child] {
      junction_give += fed.give
      offset += fed.give * fed.need - fed.flow
    }

    edit branch = tree[at]
    front = branch.front()
    is_open = front is not none or junction_give > 0.0
    if not is_open { branch.flow = 0.0 }
    branch.offset = offset
    branch.junction_resistance = if junction_give > 0.0 { 1.0 / junction_give } else { 0.0 }
    var resistance: F32 = if front is none { branch.junction_resistance } else { 0.0 }
    var need = (branch.flow + offset) * resistance
    for s, segment in branch.segments {
      shear = segment.shear * branch.flow
      (base, slope) = piece(curve, shear)
      stress = slope.mul_add(shear, base)
      lead: F32 = if front == s { 0.5 * step } else { 0.0 }
      drag = segment.drag_per_volume * lead.mul_add(branch.flow, segment.held)
      need += drag * stress
      resistance += drag * slope * segment.shear + segment.drag_per_volume * lead * stress
    }

    branch.need = need
    branch.give = if is_open { 1.0 / resistance } else { 0.0 }
  }
}

fn wanted(branch: Branch, pressure: F32, damping: F32) -> F32 {
  base = larger(branch.flow, min_flow) * pressure.sqrt()
  raised = base + (pressure - branch.need).abs() * branch.give * branch.need.sqrt() * damping
  branch.flow * if pressure > branch.need { raised / base } else { base / raised }
}

// Returns the largest change, drift and pace.
fn rebalance(edit tree: [Branch], tries: Int) -> (F32, F32, F32) {
  var change: F32 = 0.0, drift: F32 = 0.0, pace = tree[0].per_room
  damping = smaller(1.0, 16.0 / F32(tries + 1))
  for at in 0..tree.size {
    (first, end, inflow) = (tree[at].first_child, tree[at].end_child, tree[at].flow)
    pressure = larger(inflow + tree[at].offset, 0.25 * inflow) * tree[at].junction_resistance
    shares = tree[first..end].map(branch => wanted(branch, pressure, damping))
    var total: F32 = 0.0
    for share in shares { total += share }
    for i, share in shares {
      edit branch = tree[first + i]
      flow: F32 = if branch.give > 0.0 { larger(share * (inflow / total), min_flow) } else { 0.0 }
      if branch.is_reached and flow > 0.0 {
        change = larger(change, (flow - branch.flow).abs() / (flow * damping))
      }

      surge: F32 = if flow > 2.0 * branch.last_flow { 16.0 } else { 1.0 }
      strayed = larger(surge * (flow - branch.last_flow).abs(), 0.025 * flow)
      drift = larger(drift, strayed * branch.drift_weight)
      pace = larger(pace, flow * branch.per_room)
      branch.flow = flow
    }
  }

  (change, drift, pace)
}

// Returns the second at which each cavity is full.
pub fn fill(mold: Mold, design: [Size]) -> List<F64> {
  layout = branches.of(mold)
  var tree = List<Branch>(), longest: F32 = 0.0
  for branch in layout {
    var shapes = branch.channels.map(at => passage.of_channel(mold, at, design[at]))
    if branch.cavity is some(at) { shapes.push(passage.of_cavity(mold.cavities[at])) }
    segments = shapes.map(shape => segment_of(mold, shape))
    for segment in segments { longest += segment.volume / 12.0 }
    tree.push(Branch { segments, first_child: branch.first_child, end_child: branch.end_child })
  }

  tree[0].is_reached = true
  var now: F32 = 0.0, taken: F32 = 0.0, planned: F32 = 0.0, stride = longest, tries = 0
  loop {
    moving = advance(edit tree, taken, now)
    if moving == 0.0 { break }
    if tries == 0 { planned = smaller(stride, 1.0 / moving) }
    linearize(mold.melt, edit tree, planned)
    (change, drift, pace) = rebalance(edit tree, tries)

    step = if 1.0 / pace <= 1.2 * planned { 1.0 / pace } else { planned }
    error = drift * step
    fits = step >= 0.8 * planned and error <= 1.0
    is_decided = change <= if fits { 0.001 } else { 0.2 }
    taken = if is_decided and fits { step } else { 0.0 }
    now += taken
    tries = if is_decided { 0 } else { tries + 1 }
    if tries > 500 { panic("the flow didn't settle") }
    if is_decided and fits { stride = smaller(4.0 * stride, longest) }
    if is_decided { stride = smaller(0.7 * step / error.sqrt(), stride) }
  }

  var times = List.filled(mold.cavities.size, 0.0)
  for at, branch in layout { times[branch.cavity else continue] = F64(tree[at].full_at) }
  times
}
