// Fills one design through the switch, and at the holding pressure to the end.
//
// Nothing after the switch bears on the choice, so only the winner is filled this way. The method
// is the lanes', but in F64 and with shorter steps. A low holding pressure can slow the flow beyond
// an F32's range, and make the last 1% of the plastic take nearly all of the time.
import ./branches
import ./lanes { Unsettled }
import ./mold { Mold }
import ./mold_file { Switch }
import ./passage { Passage }

// Each limits a step's drift as in src/lanes, and the relative change of a flow that has settled.
const precisions = [1e-3, 1e-4, 1e-5, 1e-6, 1e-7, 1e-8, 1e-9]

// Two fillings agree if their times are within this part of the tolerance.
const agreement = 0.05

const full_within = 1e-10  // Lets twin fronts arrive in one step, despite rounding.

// No mold is known to come near these. They turn a bug that stalls the fronts into a failure.
const max_tries = 5000
const max_steps_per_channel = 10_000_000

pub data Shot {
  full_at_s: List<F64>,  // For each cavity.
  switch_mpa: F64,       // What the machine's whole flow needs just before the switch.
}

// Its volumes are in cm3, its flows in cm3/s, and its pressures in MPa.
type Branch {
  passages: List<Passage>,
  first_child: Size,
  end_child: Size,
  front: Size = 0,  // The passages before this one are full.
  held: F64 = 0.0,  // By the front's passage.
  full_at_s: F64 = 0.0,
  flow: F64 = 0.0,       // 0 before melt arrives, and once all that it feeds is full.
  last_flow: F64 = 0.0,  // In the last step.
  // Near its present flow, it takes `flow + give * (p - need)` at an inlet pressure of p.
  need: F64 = 0.0,
  give: F64 = 0.0,
  // The pressure at its junction is `(flow + junction_offset) / junction_give`.
  junction_offset: F64 = 0.0,
  junction_give: F64 = 0.0,
  wanted: F64 = 0.0,  // Its next flow, before that's scaled to fit the junction's.
} where first_child > 0
  // Nothing flows toward a full cavity.
  claim if @first_child == @end_child and @front >= @passages.size { @flow == 0.0 }

// A branch that was full still is, with the same filling time.
spec fn stays_full(before: Branch, after: Branch) -> Bool {
  if before.front >= before.passages.size {
    after.front >= after.passages.size
      and (after.first_child, after.end_child) == (before.first_child, before.end_child)
      and identical((after.held, after.full_at_s), (before.held, before.full_at_s))
  }
}

spec fn all_stay_full(before: [Branch], after: [Branch]) -> Bool {
  after.size == before.size and every at, branch in before { stays_full(branch, after[at]) }
}

type Filling {
  tree: List<Branch>,
  open: List<Size>,  // The branches that have a flow, each after its feeder.
  precision: F64,
  smallest_cavity_cm3: F64,
  max_mpa: F64 = F64.infinity(),
  now_s: F64 = 0.0,
  stride_s: F64 = F64.infinity(),  // The longest step that's accurate enough at present.
  delivered_cm3: F64 = 0.0,
}

// How short the steps must be depends on the mold, so they're shortened until it makes no odds.
pub fn fill(mold: Mold, switch: Switch, design: [Size]) -> Shot {
  var coarse = fill_within(mold, switch, design, precisions[0])
  for precision in precisions[1..] {
    fine = fill_within(mold, switch, design, precision)
    if fine.agrees_with(coarse) { return fine }
    coarse = fine
  }

  fail Unsettled {}
}

fn Shot.agrees_with(self, other: Shot) -> Bool {
  error_s = agreement * lanes.tolerance * (@full_at_s.max() else panic("a mold has a cavity"))
  for at, time_s in @full_at_s {
    if not time_s.is_near(other.full_at_s[at], error_s) { return false }
  }

  true
}

fn fill_within(mold: Mold, switch: Switch, design: [Size], precision: F64) -> Shot {
  layout = branches.of(mold)
  var filling = Filling(mold, layout, design, precision)
  filling.run(mold, until_room_cm3: passage.room_at_switch_cm3(mold, switch))
  switch_mpa = filling.tree[0].need
  filling.max_mpa = switch.hold_mpa
  filling.run(mold, until_room_cm3: none)

  // This would fail if a full cavity took more, or plastic went missing.
  shot_cm3 = passage.shot_cm3(mold, passage.waste_cm3(mold, design))
  if not filling.delivered_cm3.is_near(shot_cm3, 1e-8 * shot_cm3) { fail Unsettled {} }

  var full_at_s = List.filled(mold.cavities.size, 0.0)
  for at, branch in layout {
    if branch.cavity is some(cavity) { full_at_s[cavity] = filling.tree[at].full_at_s }
  }

  Shot { full_at_s, switch_mpa }
}

fn Filling.new(mold: Mold, layout: [branches.Branch], design: [Size], precision: F64) -> Filling {
  var tree = layout.map(branch => {
    var passages = branch.channels.map(at => passage.of_channel(mold, at, design[at]))
    if branch.cavity is some(at) { passages.push(passage.of_cavity(mold.cavities[at])) }
    Branch { passages, first_child: branch.first_child, end_child: branch.end_child }
  })

  tree[0].start_flow(mold.flow_cm3_per_s)
  Filling { tree, open: [0], precision, smallest_cavity_cm3: mold.smallest_cavity_cm3() }
}

// Goes on until the mold has that much room left, or else is full.
fn Filling.run(edit self, mold: Mold, until_room_cm3: F64?) {
  claim terminates
  claim all_stay_full(old @tree, @tree)

  for _ in 0..max_steps_per_channel * mold.channels.size {
    left_s = until_room_cm3.map(room_cm3 => (@room_cm3() - room_cm3) / mold.flow_cm3_per_s)
      else F64.infinity()
    if left_s <= 0.0 or @open.is_empty() { return }
    step_s = @plan(mold, left_s)
    @advance(mold, step_s)
    if step_s == left_s { return }
  }

  fail Unsettled {}
}

fn Filling.room_cm3(self) -> F64 {
  @tree.sum(branch => branch.passages[branch.front..].sum(way => way.volume_cm3) - branch.held)
}

// Returns a step that's short enough, with the flows balanced for its middle.
fn Filling.plan(edit self, mold: Mold, longest_s: F64) -> F64 {
  claim all_stay_full(old @tree, @tree)
  claim if succeeds { not (@tree[0].flow > mold.flow_cm3_per_s) }

  var step_s = @next_step_s(longest_s), tries = 0.0
  for _ in 0..max_tries {
    tries += 1.0
    @linearize(mold, 0.5 * step_s)

    // A corner in the melt's curve can send full steps around in a circle.
    change = @rebalance(mold, damping: min(1.0, 16.0 / tries))
    step_s = @next_step_s(longest_s)
    if not (change <= 0.2) { continue }

    // The error goes as the square of the step.
    error = @drift() * step_s
    accurate_s = 0.7 * step_s / error.sqrt()
    if error > 1.0 {
      (@stride_s, step_s, tries) = (accurate_s, accurate_s, 0.0)
    } else if change <= @precision {
      @stride_s = min(accurate_s, 4.0 * @stride_s)
      return step_s
    }
  }

  fail Unsettled {}
}

// No step goes past the moment when a front reaches the end of its passage.
fn Filling.next_step_s(self, longest_s: F64) -> F64 {
  var step_s = min(longest_s, @stride_s)
  for at in @open {
    branch = @tree[at]
    way = branch.passages.get(branch.front) else continue
    step_s = min(step_s, (way.volume_cm3 - branch.held) / branch.flow)
  }

  step_s
}

// A flow that's steady until a step's middle may surge after, so each counts as changed a little.
fn Filling.drift(self) -> F64 {
  min_change = @precision.sqrt()
  var drift = 0.0
  for at in @open {
    branch = @tree[at]
    way = branch.passages.get(branch.front) else continue
    change = max((branch.flow - branch.last_flow).abs(), min_change * branch.flow)
    drift = max(drift, change / (way.volume_cm3 + @smallest_cavity_cm3))
  }

  drift / @precision
}

// From the tips to the sprue, finds what each branch needs, with the fronts `ahead_s` further on.
fn Filling.linearize(edit self, mold: Mold, ahead_s: F64) {
  claim all_stay_full(old @tree, @tree)

  for at in reverse @open {
    var give = 0.0, offset = 0.0
    for fed in @tree[@tree[at].first_child..@tree[at].end_child] {
      give += fed.give
      offset += fed.give * fed.need - fed.flow
    }

    edit branch = @tree[at]
    flow = branch.flow
    var resistance = if give > 0.0 { 1.0 / give } else { 0.0 }
    var need = (flow + offset) * resistance
    for place, way in branch.passages.first_items(branch.front + 1) {
      lead = if place == branch.front { flow * ahead_s / way.volume_cm3 } else { 0.0 }
      filled = if place == branch.front { branch.held / way.volume_cm3 + lead } else { 1.0 }
      (stress, index) = mold.melt.stress_and_index(way.shear_per_cm3 * flow)
      need += way.drag * stress * filled
      resistance += way.drag * stress * (index * filled + lead) / flow
    }

    (branch.junction_give, branch.junction_offset) = (give, offset)
    (branch.need, branch.give) = (need, 1.0 / resistance)
  }
}

// From the sprue to the tips, divides the flow afresh. Returns the largest relative change.
fn Filling.rebalance(edit self, mold: Mold, damping: F64) -> F64 {
  claim all_stay_full(old @tree, @tree)
  claim not (@tree[0].flow > mold.flow_cm3_per_s)

  var change = 0.0
  @tree[0].set_flow(min(@tree[0].wanted_flow(@max_mpa, damping), mold.flow_cm3_per_s), edit change)
  for at in @open {
    fork = @tree[at]
    if fork.has_room() { continue }

    // After a sharp fall in the inflow, the straight line could pass below 0.
    (first_child, end_child, inflow) = (fork.first_child, fork.end_child, fork.flow)
    pressure = max(inflow + fork.junction_offset, 0.25 * inflow) / fork.junction_give
    var total = 0.0
    for edit fed in @tree[first_child..end_child] {
      fed.wanted = if fed.flow > 0.0 { fed.wanted_flow(pressure, damping) } else { 0.0 }
      total += fed.wanted
    }

    for edit fed in @tree[first_child..end_child] {
      if fed.flow > 0.0 { fed.set_flow(fed.wanted * (inflow / total), edit change) }
    }
  }

  change / damping
}

fn Branch.has_room(self) -> Bool { @front < @passages.size }

// Near the balance, this is Newton's step. Far from it, it never goes below 0.
fn Branch.wanted_flow(self, pressure: F64, damping: F64) -> F64 {
  root = (pressure / @need).sqrt()
  ratio = 1.0 + damping * (root - 1.0 / root).abs() * @need * @give / @flow
  if pressure > @need { @flow * ratio } else { @flow / ratio }
}

fn Branch.set_flow(edit self, flow: F64, edit change: F64) {
  require @flow > 0.0

  change = max(change, (flow - @flow).abs() / flow)
  @flow = flow
}

fn Filling.advance(edit self, mold: Mold, step_s: F64) {
  // No step pushes plastic in faster than the machine can.
  proved require not (@tree[0].flow > mold.flow_cm3_per_s)
  claim all_stay_full(old @tree, @tree)

  @now_s += step_s
  @delivered_cm3 += @tree[0].flow * step_s

  // In this order, a fork sees whether its children have just closed.
  for place in reverse 0..@open.size {
    at = @open[place]
    had_room = @tree[at].has_room()
    @tree[at].move_front(step_s, @now_s)
    if @tree[at].has_room() { continue }

    (first_child, end_child) = (@tree[at].first_child, @tree[at].end_child)
    if had_room {
      for child in first_child..end_child {
        @tree[child].start_flow(@tree[at].flow / F64(end_child - first_child))
        @open.push(child)
      }
    }

    if @tree[first_child..end_child].all(fed => fed.flow == 0.0) {
      (@tree[at].flow, @tree[at].give) = (0.0, 0.0)
      _ = @open.remove(place)
    }
  }
}

fn Branch.start_flow(edit self, flow: F64) {
  require @has_room()

  @flow = flow
}

fn Branch.move_front(edit self, step_s: F64, now_s: F64) {
  way = @passages.get(@front) else return
  @last_flow = @flow
  @held += @flow * step_s
  if @held >= way.volume_cm3 * (1.0 - full_within) {
    (@front, @held, @full_at_s) = (@front + 1, 0.0, now_s)
    if @first_child == @end_child and @front == @passages.size { @flow = 0.0 }
  }
}
