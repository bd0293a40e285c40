// Moves the fronts. A branch keeps a copy of its front's segment, so that a round needn't look at
// its other segments unless a front has reached the end of one.
part of lanes

const full_within: F32 = 1e-5  // Lets twin fronts arrive in one step, despite rounding.

inline fn is_full(held: F32, volume: F32) -> Bool { held >= volume * (1.0 - full_within) }

// Moves each front by the step that its lane took, and returns the fastest front's pace.
inline fn Batch.advance(edit self) -> Row {
  claim all_stay_full(old @branches, @branches)

  var pace = zeros, count: Size = 0
  taken = @clocks.taken
  edit tree = @branches[..]
  edit arrivals = @arrivals[..]
  for at in @moving {
    edit branch = tree[at]
    var arrived: u32 = 0
    for k in 0..lane_count {
      (flow, is_moving) = (branch.flow[k], branch.per_room[k] > 0.0)
      held = if is_moving { branch.held[k] + flow * taken[k] } else { branch.held[k] }
      is_at_end = is_full(held, branch.volume[k])
      per_room = if is_moving & (not is_at_end) { 1.0 / (branch.volume[k] - held) } else { 0.0 }
      branch.held[k] = held
      branch.per_room[k] = per_room
      branch.last_flow[k] = if taken[k] > 0.0 { flow } else { branch.last_flow[k] }
      pace[k] = larger(pace[k], flow * per_room)
      arrived |= if is_moving & is_at_end { u32(1) << k } else { 0 }
    }

    // Arrivals can't be predicted, so they're listed without a jump.
    arrivals[count] = at
    count += Int(arrived != 0)
  }

  for i in 0..count { @arrive(@arrivals[i], edit pace) }

  pace
}

// Passes on each of a branch's fronts that has reached the end of its segment.
inline fn Batch.arrive(edit self, at: Size, edit pace: Row) {
  claim all_stay_full(old @branches, @branches)

  edit branch = @branches[at]
  var leaving = zeros, place: F32 = 0.0
  for k in 0..lane_count {
    is_at_end = is_full(branch.held[k], branch.volume[k]) & (branch.has_room[k] > 0.0)
    leaving[k] = if is_at_end { branch.front[k] } else { -1.0 }
  }

  for s in branch.first_segment..branch.end_segment - 1 {
    invariant place >= 0.0  // So it never matches a lane that isn't leaving.

    var is_leaving = zeros
    for k in 0..lane_count {
      is_leaving[k] = if leaving[k] == place { 1.0 } else { 0.0 }
    }

    branch.move_front(is_leaving, edit @segments[s], @segments[s + 1])
    branch.end_passed = max(branch.end_passed, (s + 1) * Int(any_lane(k => leaving[k] == place)))
    place += 1.0
  }

  branch.raise_pace(edit pace)
  if not any_lane(k => leaving[k] == place) { return }

  var is_ending = zeros
  for k in 0..lane_count {
    is_ending[k] = if leaving[k] == place { 1.0 } else { 0.0 }
  }

  branch.end_front(is_ending, @clocks.now)
  if not any_lane(k => branch.has_room[k] > 0.0) {
    _ = @moving.swap_remove(@moving.find(at) else panic("it had a front"))
  }

  (first_child, end_child) = (branch.first_child, branch.end_child)
  if first_child == end_child {
    for k in 0..lane_count {
      first = smaller(@clocks.now[k], @first_full_at[k])
      @first_full_at[k] = if is_ending[k] > 0.0 { first } else { @first_full_at[k] }
    }
  }

  for child in first_child..end_child {
    edit fed = @branches[child]
    if not fed.is_reached { @moving.push(child) }
    fed.start_front(is_ending, @segments[fed.first_segment].drift_weight)
    fed.raise_pace(edit pace)
  }
}

spec fn Branch.has_room_in(self, chosen: Row) -> Bool {
  every k in 0..lane_count {
    if chosen[k] > 0.0 { @has_room[k] == 1.0 }
  }
}

// Each of the next three changes only the lanes in which `chosen` is 1.
inline fn Branch.start_front(edit self, chosen: Row, drift_weight: Row) {
  claim stays_full(old self, self)

  @is_reached = true
  for k in 0..lane_count {
    is_chosen = chosen[k] > 0.0
    @reached[k] = if is_chosen { 1.0 } else { @reached[k] }
    @last_flow[k] = if is_chosen { @flow[k] } else { @last_flow[k] }
    @drift_weight[k] = if is_chosen { drift_weight[k] } else { @drift_weight[k] }
    @per_room[k] = if is_chosen { @has_room[k] / @volume[k] } else { @per_room[k] }
  }
}

inline fn Branch.move_front(edit self, chosen: Row, edit from: Segment, to: Segment) {
  proved require @has_room_in(chosen)
  claim stays_full(old self, self)

  for k in 0..lane_count {
    is_chosen = chosen[k] > 0.0
    drag = @drag_per_volume[k] * @volume[k]
    from.passed_shear[k] = if is_chosen { @shear[k] } else { from.passed_shear[k] }
    from.passed_drag[k] = if is_chosen { drag } else { from.passed_drag[k] }
    @front[k] += chosen[k]
    @held[k] = if is_chosen { 0.0 } else { @held[k] }
    @volume[k] = if is_chosen { to.volume[k] } else { @volume[k] }
    @shear[k] = if is_chosen { to.shear[k] } else { @shear[k] }
    @drag_per_volume[k] = if is_chosen { to.drag_per_volume[k] } else { @drag_per_volume[k] }
    @drift_weight[k] = if is_chosen { to.drift_weight[k] } else { @drift_weight[k] }
    @per_room[k] = if is_chosen { 1.0 / to.volume[k] } else { @per_room[k] }
  }
}

inline fn Branch.end_front(edit self, chosen: Row, now: Row) {
  proved require @has_room_in(chosen)
  claim stays_full(old self, self)

  is_tip = @is_tip()
  for k in 0..lane_count {
    is_chosen = chosen[k] > 0.0
    @has_room[k] = if is_chosen { 0.0 } else { @has_room[k] }
    @per_room[k] = if is_chosen { 0.0 } else { @per_room[k] }
    @flow[k] = if is_chosen & is_tip { 0.0 } else { @flow[k] }  // A full cavity takes no more.
    @held[k] = if is_chosen { @volume[k] } else { @held[k] }
    @drift_weight[k] = if is_chosen { 0.0 } else { @drift_weight[k] }
    @full_at[k] = if is_chosen { now[k] } else { @full_at[k] }
  }
}

inline fn Branch.raise_pace(self, edit pace: Row) {
  for k in 0..lane_count { pace[k] = larger(pace[k], @flow[k] * @per_room[k]) }
}

// Looks at the moving fronts, once the flow has been divided afresh.
inline fn survey(tree: [Branch], moving: [Size], min_pace: Row) -> Findings {
  var drift = zeros, pace = copy min_pace
  for at in moving {
    branch = tree[at]
    for k in 0..lane_count {
      // A flow that has doubled by the step's middle may be many times greater by its end.
      gap = (branch.flow[k] - branch.last_flow[k]).abs()
      strayed = if branch.flow[k] > 2.0 * branch.last_flow[k] { 16.0 * gap } else { gap }
      change = larger(strayed, min_change * branch.flow[k])
      drift[k] = larger(drift[k], change * branch.drift_weight[k])
    }

    branch.raise_pace(edit pace)
  }

  Findings { drift, pace }
}

// The plastic that's in the mold.
simd fn Batch.held(self) -> Row {
  var total = zeros
  for branch in @branches {
    var place: F32 = 0.0
    for k in 0..lane_count { total[k] += branch.held[k] }
    for segment in @segments[branch.first_segment..branch.end_passed] {
      for k in 0..lane_count {
        total[k] += if place < branch.front[k] { segment.volume[k] } else { 0.0 }
      }

      place += 1.0
    }
  }

  total
}
