// One iteration of Newton's method on the balance of the flow.
//
// A loop of unknown length takes longer to set up than a two-way fork or a runner and its gate take
// to work out. So each loop over children or segments has its first two passes written out.
part of lanes

// Limits on a flow's relative change in a round. Newton's method usually leaves an error of about
// the change squared, but at a corner of the melt's curve it can leave more than the change.
const settled = Limit(0.001)
const nearly_settled = Limit(0.2)

const min_flow: F32 = 1e-15  // Keeps a starved branch's flow from rounding to 0 and staying there.

// The melt's curve is read this many branches early, so that its loads overlap with the divisions.
const look_ahead = 4

// The pressure that some passages need for their flow, and how fast that rises with the flow.
type Loss { need: Row = zeros, resistance: Row = zeros }

type Junction { give: Row = zeros, offset: Row = zeros }

// The flows that a two-way fork's children want. `first_child` is 0 once they've been set.
type Split { first_child: Size = 0, left: Row = zeros, right: Row = zeros, scale: Row = zeros }

// Each is above 0 if a flow's relative change in this round was over that limit.
type Change { over_settled: Row = zeros, over_nearly_settled: Row = zeros }

// The balance gives no flow to a branch that has no `give`.
spec fn Branch.is_shut_if_full(self) -> Bool {
  every k in 0..lane_count {
    if @has_full_cavity(k) { not (@give[k] > 0.0) }
  }
}

spec fn are_shut_if_full(tree: [Branch]) -> Bool {
  every branch in tree { branch.is_shut_if_full() }
}

// From the tips to the sprue, finds the pressure that each branch needs for its flow, and how that
// changes with the flow. A branch that melt hasn't reached is worked out as if it just had, so it
// has a good first guess by the time that it matters.
inline fn linearize(segments: [Segment], edit tree: [Branch], pieces: Pieces, step: Row) {
  claim all_stay_full(old tree, tree) and are_shut_if_full(tree)

  var ahead = zeros
  for k in 0..lane_count { ahead[k] = 0.5 * step[k] }
  for at in reverse 0..tree.size + look_ahead {
    // `read_curve` borrows `give`, but only in branches that are still to be done.
    invariant every done in at..tree.size { tree[done].is_shut_if_full() }

    if at > look_ahead { tree[at - look_ahead].read_curve(segments, pieces, ahead) }
    if at >= tree.size { continue }

    (first_child, end_child) = (tree[at].first_child, tree[at].end_child)
    if first_child == end_child {
      edit tip = tree[at]
      tip.set_loss(tip.early_loss(), copy tip.has_room)
      continue
    }

    var junction = Junction {}
    junction.add(tree[first_child])
    junction.add(tree[first_child + 1])
    if end_child > first_child + 2 {
      for fed in tree[first_child + 2..end_child] { junction.add(fed) }
    }

    tree[at].join(junction, segments, pieces)
  }
}

// Works out the loss up to the branch's front, where that will be `ahead` from now, and leaves it
// for `early_loss`. A fork's passed segments are left out, since they're added after its junction.
inline fn Branch.read_curve(edit self, segments: [Segment], pieces: Pieces, ahead: Row) {
  claim stays_full(old self, self)

  var loss = Loss {}, shear = zeros
  if @first_child == @end_child { @add_passed(edit loss, segments, pieces) }

  for k in 0..lane_count { shear[k] = @shear[k] * @flow[k] }
  (stress, slope) = stress_table.look_up(pieces, shear)
  for k in 0..lane_count {
    lead = ahead[k] * @has_room[k]
    drag = @drag_per_volume[k] * lead.mul_add(@flow[k], @held[k])
    resistance = drag * slope[k] * @shear[k] + @drag_per_volume[k] * lead * stress[k]
    @need[k] = loss.need[k] + drag * stress[k]
    @give[k] = loss.resistance[k] + resistance
  }
}

inline fn Branch.early_loss(self) -> Loss { Loss { need: @need, resistance: @give } }

inline fn Branch.add_passed(self, edit loss: Loss, segments: [Segment], pieces: Pieces) {
  (first, end) = (@first_segment, @end_passed)
  if end == first { return }
  loss.add(segments[first], @flow, pieces)
  if end == first + 1 { return }
  loss.add(segments[first + 1], @flow, pieces)
  if end == first + 2 { return }
  for segment in segments[first + 2..end] { loss.add(segment, @flow, pieces) }
}

inline fn Loss.add(edit self, segment: Segment, flow: Row, pieces: Pieces) {
  var shear = zeros
  for k in 0..lane_count { shear[k] = segment.passed_shear[k] * flow[k] }
  (stress, slope) = stress_table.look_up(pieces, shear)
  for k in 0..lane_count {
    @need[k] += segment.passed_drag[k] * stress[k]
    @resistance[k] += segment.passed_drag[k] * slope[k] * segment.passed_shear[k]
  }
}

inline fn Junction.add(edit self, fed: Branch) {
  for k in 0..lane_count {
    @give[k] += fed.give[k]
    @offset[k] += fed.give[k] * fed.need[k] - fed.flow[k]
  }
}

// Puts a fork's own loss in series with its junction's, once melt has got that far.
inline fn Branch.join(edit self, junction: Junction, segments: [Segment], pieces: Pieces) {
  proved require not @is_tip()
  claim not @is_tip()

  var loss = Loss {}, is_open = zeros
  for k in 0..lane_count {
    give = junction.give[k]
    is_open[k] = if give > 0.0 { 1.0 } else { 0.0 }
    flow = if give > 0.0 { @flow[k] } else { 0.0 }
    resistance = if give > 0.0 { 1.0 / give } else { 0.0 }
    loss.resistance[k] = if @has_room[k] > 0.0 { 0.0 } else { resistance }
    loss.need[k] = (flow + junction.offset[k]) * loss.resistance[k]
    @flow[k] = flow
    @junction_resistance[k] = resistance
  }

  @junction_offset = junction.offset
  if @first_segment == 0 { return }  // The sprue takes the whole flow, whatever it needs.

  @add_passed(edit loss, segments, pieces)
  early = @early_loss()
  for k in 0..lane_count {
    loss.need[k] += early.need[k]
    loss.resistance[k] += early.resistance[k]
  }

  @set_loss(loss, is_open)
}

inline fn Branch.set_loss(edit self, loss: Loss, is_open: Row) {
  claim stays_full(old self, self)
  claim every k in 0..lane_count {
    if is_open[k] == 0.0 { not (@give[k] > 0.0) }
  }

  for k in 0..lane_count {
    @give[k] = is_open[k] / loss.resistance[k]
    @root_need[k] = loss.need[k].sqrt()
  }

  @need = loss.need
}

// From the sprue to the tips, divides each junction's flow so that its branches need one pressure.
inline fn rebalance(edit tree: [Branch], forks: [Size], tries: Row) -> Change {
  proved require are_shut_if_full(tree)
  claim all_stay_full(old tree, tree)

  var change = Change {}, damping = zeros

  // A corner in the melt's curve can send full steps around in a circle.
  for k in 0..lane_count { damping[k] = smaller(1.0, 16.0 / (tries[k] + 1.0)) }

  // A two-way fork's flows are set a pass late if they can be, to give its divisions time to end.
  var pending = Split {}
  for at in forks {
    if at >= pending.first_child { pending.apply(edit tree, damping, edit change) }
    fork = tree[at]
    (first_child, end_child) = (fork.first_child, fork.end_child)
    var inflow = copy fork.flow, pressure = zeros, root = zeros, scale = zeros
    for k in 0..lane_count {
      // After a sharp fall in the inflow, the straight line could pass below 0. At a balance this
      // sum is at least half the inflow, so the floor doesn't move the answer.
      driving = larger(inflow[k] + fork.junction_offset[k], 0.25 * inflow[k])
      pressure[k] = driving * fork.junction_resistance[k]
      root[k] = pressure[k].sqrt()
    }

    // The flows are scaled so that what leaves the junction is what enters it.
    if end_child == first_child + 2 {
      left = tree[first_child].wanted_flow(pressure, root, damping)
      right = tree[first_child + 1].wanted_flow(pressure, root, damping)
      pending.apply(edit tree, damping, edit change)
      for k in 0..lane_count { scale[k] = inflow[k] / (left[k] + right[k]) }
      pending = Split { first_child, left, right, scale }
      continue
    }

    var total = zeros
    for edit fed in tree[first_child..end_child] {
      fed.wanted = fed.wanted_flow(pressure, root, damping)
      for k in 0..lane_count { total[k] += fed.wanted[k] }
    }

    for k in 0..lane_count { scale[k] = inflow[k] / total[k] }
    for edit fed in tree[first_child..end_child] {
      fed.set_flow(copy fed.wanted, scale, damping, edit change)
    }
  }

  pending.apply(edit tree, damping, edit change)
  change
}

inline fn Split.apply(edit self, edit tree: [Branch], damping: Row, edit change: Change) {
  proved require are_shut_if_full(tree)
  claim are_shut_if_full(tree) and all_stay_full(old tree, tree)

  if @first_child == 0 { return }
  tree[@first_child].set_flow(@left, @scale, damping, edit change)
  tree[@first_child + 1].set_flow(@right, @scale, damping, edit change)
  @first_child = 0
}

// Newton's method would add (pressure - need) * give. Near the balance this is the same. Far from
// it, it scales the flow by about the root of the pressures' ratio, which closes the gap quickly
// and never goes below 0.
inline fn Branch.wanted_flow(self, pressure: Row, root_pressure: Row, damping: Row) -> Row {
  var wanted = zeros
  for k in 0..lane_count {
    base = larger(@flow[k], min_flow) * root_pressure[k]
    raised = base + (pressure[k] - @need[k]).abs() * @give[k] * @root_need[k] * damping[k]
    above = if pressure[k] > @need[k] { raised } else { base }
    below = if pressure[k] > @need[k] { base } else { raised }
    wanted[k] = @flow[k] * (above / below)
  }

  wanted
}

inline fn Branch.set_flow(edit self, wanted: Row, scale: Row, damping: Row, edit change: Change) {
  proved require @is_shut_if_full()
  claim @is_shut_if_full() and stays_full(old self, self)

  var flow = zeros
  for k in 0..lane_count {
    flow[k] = if @give[k] > 0.0 { larger(wanted[k] * scale[k], min_flow) } else { 0.0 }
  }

  if @is_reached {
    for k in 0..lane_count {
      (moved, size) = ((flow[k] - @flow[k]).abs() * @reached[k], flow[k] * damping[k])
      change.over_settled[k] = larger(change.over_settled[k], excess(moved, size, settled))
      change.over_nearly_settled[k] =
        larger(change.over_nearly_settled[k], excess(moved, size, nearly_settled))
    }
  }

  @flow = flow
}

// A quotient rounds to `ratio` or less if it's within `slack`, half the gap to the next F32.
type Limit { ratio: F32, slack: F32 }

fn Limit.new(ratio: F32) -> Limit {
  Limit { ratio, slack: 0.5 * (ratio.nextafter(F32.infinity()) - ratio) }
}

// Above 0 exactly when `moved / size > limit.ratio`, with no division. Near the limit, the inner
// step has nothing to round.
inline fn excess(moved: F32, size: F32, limit: Limit) -> F32 {
  size.mul_add(-limit.slack, size.mul_add(-limit.ratio, moved))
}
