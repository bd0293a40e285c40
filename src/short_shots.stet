// With a switch, the lanes only go as far as the choice needs, all at the machine's whole flow.
// Each takes its short shot, and gives up if the gap is too wide. If not, it goes on to the moment
// for which the peak is worked out.
part of lanes

// The peak is worked out as if the switch were later by this part of its time.
const switch_delay = 0.0025

// The shortest time that the lanes tell apart, as a part of the cavities' volume.
const instant_part = 1e-7

// Despite rounding, a cavity that's full just at the switch shouldn't count as before it.
const instants_in_a_tie: F32 = 20.0

// Events that are within this part of the shot's time may really come in either order.
const near_tie = F32(0.1 * tolerance)

// A flow this near `min_flow` may be held up by it, and so show a pressure that isn't there.
const starved_flow: F32 = 1000.0 * min_flow

// It knows each moment by the room that's left in the mold.
type ShortWatch {
  switch_room: F32,
  peak_room: Row,  // Below 0 if the mold is full before then.
  instant: F32,
  max_gaps: [F64; lane_count],
  shots: List<ShortShot?>,  // For each lane.
  has_shot: Row = zeros,
  is_switched: Row = zeros,
  is_at_peak: Row = zeros,
  has_given_up: Row = zeros,  // Its gap is too wide.
  has_finished: Row = zeros,  // It has taken its step at the peak.
  left: Row = ones,           // The time to the switch, and after that to the peak.
  flows: List<Row>,           // For each branch, in the lane's last step.
}

fn ShortWatch.new(mold: Mold, switch: Switch, entries: [Entry], branch_count: Size) -> ShortWatch {
  switch_room = passage.room_at_switch_cm3(mold, switch) / mold.flow_cm3_per_s
  var peak_room = zeros, max_gaps = [0.0; lane_count]
  for k in 0..lane_count {
    entry = entry_in(entries, k)
    peak_room[k] = F32(switch_room - switch_delay * passage.switch_s(mold, switch, entry.waste_cm3))
    max_gaps[k] = entry.max_spread
  }

  ShortWatch {
    switch_room: F32(switch_room),
    peak_room,
    instant: F32(instant_part * mold.cavities_cm3() / mold.flow_cm3_per_s),
    max_gaps,
    shots: List.filled(lane_count, none),
    flows: List.filled(branch_count, zeros),
  }
}

// Returns false once every lane has given up, finished or filled all its cavities.
simd fn Batch.run_short_round(edit self, filler: Filler, edit watch: ShortWatch) -> Bool {
  claim all_stay_full(old @branches, @branches)

  simd.enable_gathers()
  var pace = @advance()
  min_pace = watch.follow(room_in(@branches, @segments), @clocks.taken)
  is_due = watch.due_shots(@first_full_at)
  if any_lane(k => is_due[k] > 0.0) { watch.take_shots(filler, @branches, is_due) }

  for k in 0..lane_count {
    needs_no_step = (watch.has_given_up[k] > 0.0) | (watch.has_finished[k] > 0.0)
    pace[k] = if needs_no_step { 0.0 } else { pace[k] }
  }

  if not @choose_steps(filler.pieces, pace, min_pace) { return false }
  watch.note_flows(@branches, @clocks.taken)
  true
}

fn Filler.short_ending(
  self,
  mold: Mold,
  batch: Batch,
  edit watch: ShortWatch,
  entry: Entry,
  lane: Int,
  held: F32,
) -> Ending {
  batch.check_held(lane, held, passage.shot_s(mold, entry.waste_cm3))
  shot = watch.shots[lane].take() else fail Unsettled {}
  if watch.has_given_up[lane] > 0.0 { return :gave_up(:gap(reading.spread_of(shot.shares))) }
  :filled(:short(shot, @loads(mold, batch, watch, lane)))
}

// Returns the inverse of the longest step that each lane may take. The last is an instant, so that
// the flows are balanced for the very moment of the peak.
inline fn ShortWatch.follow(edit self, room: Row, taken: Row) -> Row {
  var min_pace = zeros
  for k in 0..lane_count {
    (to_switch, to_peak) = (room[k] - @switch_room, room[k] - @peak_room[k])
    was_switched = @is_switched[k] > 0.0

    // If the front is in a vast channel, rounding can swallow the step that should have got there.
    still_left = if was_switched { to_peak } else { to_switch }
    is_stuck = is_full(taken[k], @left[k]) & (still_left > 0.5 * @left[k])
    is_switched = was_switched | is_stuck | (to_switch <= @instant)
    is_at_peak = (@is_at_peak[k] > 0.0) | (was_switched & is_stuck) | (to_peak <= @instant)

    @is_switched[k] = if is_switched { 1.0 } else { 0.0 }
    @is_at_peak[k] = if is_at_peak { 1.0 } else { 0.0 }
    @left[k] = if is_at_peak { @instant } else if is_switched { to_peak } else { to_switch }
    min_pace[k] = 1.0 / @left[k]
  }

  min_pace
}

// The room that's left in the mold.
inline fn room_in(tree: [Branch], segments: [Segment]) -> Row {
  var total = zeros
  for branch in tree {
    var room = zeros, place: F32 = 1.0
    for k in 0..lane_count { room[k] = branch.volume[k] - branch.held[k] }
    for segment in segments[branch.first_segment + 1..branch.end_segment] {
      for k in 0..lane_count {
        room[k] += if place > branch.front[k] { segment.volume[k] } else { 0.0 }
      }

      place += 1.0
    }

    for k in 0..lane_count { total[k] += room[k] }
  }

  total
}

// Returns 1 for each lane whose short shot has just become due.
inline fn ShortWatch.due_shots(edit self, first_full_at: Row) -> Row {
  var is_due = zeros
  for k in 0..lane_count {
    is_time = (@is_switched[k] > 0.0) | (first_full_at[k] < F32.infinity())
    is_due[k] = if is_time { 1.0 - @has_shot[k] } else { 0.0 }
    @has_shot[k] += is_due[k]
  }

  is_due
}

fn ShortWatch.take_shots(edit self, filler: Filler, tree: [Branch], is_due: Row) {
  for lane in 0..lane_count {
    if is_due[lane] == 0.0 { continue }
    shares = filler.shares(tree, lane)
    if reading.spread_of(shares) > @max_gaps[lane] { @has_given_up[lane] = 1.0 }
    is_before_switch = @is_switched[lane] == 0.0 and @left[lane] > instants_in_a_tie * @instant
    @shots[lane] = ShortShot { shares, is_before_switch }
  }
}

fn Filler.shares(self, tree: [Branch], lane: Int) -> List<F64> {
  var shares = List.filled(@cavity_shapes.size, 0.0)
  for at, layout in @tree {
    shares[layout.cavity else continue] = 100.0 * tree[at].filled_part(lane, layout.channels.size)
  }

  shares
}

// Any step after the switch may be a lane's last, since the mold may be full by its end.
inline fn ShortWatch.note_flows(edit self, tree: [Branch], taken: Row) {
  if not any_lane(k => taken[k] * @is_switched[k] > 0.0) { return }
  for at, branch in tree {
    edit flow = @flows[at]
    for k in 0..lane_count {
      flow[k] = if taken[k] > 0.0 { branch.flow[k] * branch.reached[k] } else { flow[k] }
    }
  }

  for k in 0..lane_count {
    @has_finished[k] = if taken[k] * @is_at_peak[k] > 0.0 { 1.0 } else { @has_finished[k] }
  }
}

fn ShortWatch.flow_in(self, branch: Size, lane: Int) -> F64 {
  flow = @flows[branch][lane]
  if flow > starved_flow { F64(flow) } else { 0.0 }
}

// Each junction's flows are scaled afresh to add up, so that rounding can't lower the peak.
fn Filler.loads(self, mold: Mold, batch: Batch, watch: ShortWatch, lane: Int) -> Loads {
  var channels = List.filled(mold.channels.size, Load {})
  var cavities = List.filled(mold.cavities.size, Load {})
  var flows = List.filled(@tree.size, 0.0)
  flows[0] = mold.flow_cm3_per_s
  for at, layout in @tree {
    branch = batch.branches[at]
    for place, channel in layout.channels {
      channels[channel] = branch.load(lane, place, flows[at])
    }

    if layout.cavity is some(cavity) {
      cavities[cavity] = branch.load(lane, layout.channels.size, flows[at])
    }

    var total = 0.0
    for child in layout.first_child..layout.end_child { total += watch.flow_in(child, lane) }
    if total == 0.0 { continue }
    for child in layout.first_child..layout.end_child {
      flows[child] = flows[at] * watch.flow_in(child, lane) / total
    }
  }

  for cavity in @tied_for_last(batch, watch, lane) {
    cavities[cavity].flow_cm3_per_s = flows[0]
    for channel in mold.cavities[cavity].route { channels[channel].flow_cm3_per_s = flows[0] }
  }

  Loads { channels, cavities }
}

// Channels that dwarf the cavities put the switch so near the end that no delay is a safe margin.
// Any cavity that's in a near tie for last might then have the whole flow before the switch.
fn Filler.tied_for_last(self, batch: Batch, watch: ShortWatch, lane: Int) -> List<Size> {
  end = batch.clocks.now[lane]
  if watch.switch_room > near_tie * end { return [] }

  var tied = List<Size>()
  for at, layout in @tree {
    cavity = layout.cavity else continue
    if batch.branches[at].full_at[lane] >= (1.0 - near_tie) * end { tied.push(cavity) }
  }

  tied
}

// How full one of its segments is, counted from its first.
fn Branch.filled_part(self, lane: Int, place: Size) -> F64 {
  if F32(place) < @front[lane] { return 1.0 }
  if F32(place) > @front[lane] { return 0.0 }
  F64(@held[lane]) / F64(@volume[lane])
}

fn Branch.load(self, lane: Int, place: Size, flow_cm3_per_s: F64) -> Load {
  Load { flow_cm3_per_s, filled_part: @filled_part(lane, place) }
}
