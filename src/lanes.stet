// Fills the mold under 16 designs at once, one in each SIMD lane.
//
// The machine delivers a steady flow. A passage resists in proportion to how full it is, so the
// flow has to be divided afresh at each step, with the fronts where they'll be halfway through it.
// A round is one iteration of Newton's method on that balance: a sweep from the tips to the sprue,
// and one back. Each lane keeps its own clock, and takes its step in whichever round its own flows
// settle, so lanes don't wait for each other, and a design's answer doesn't depend on its
// neighbors.
//
// Flows are parts of the machine's flow, and so volumes are in seconds of that flow.
import cpu/simd
import ./branches
import ./mold { Mold }
import ./passage { Design, Passage }
import ./row { Row, lane_count, larger, ones, smaller, zeros }
import ./stress_table { Pieces }

// How far a filling time may be from the plain version's, as a part of the shot's time.
pub const tolerance = 0.0025

// A step's error is judged by its drift: the change in a front's flow, times the step. This limits
// that, as a part of the volume of the front's segment and the mold's smallest cavity. That cavity
// counts everywhere, because a front that arrives late in one branch holds up its siblings too.
const max_drift = 0.001

const min_steps: F32 = 12.0
const settled_change: F32 = 0.01  // Newton's method leaves an error of about this squared.
const nearly_settled_change: F32 = 0.2
const full_within: F32 = 1e-5  // Lets twin fronts arrive in one step, despite rounding.
const min_flow: F32 = 1e-15  // Keeps a starved branch's flow from rounding to 0 and staying there.
const max_tries: F32 = 500.0

// A channel or a cavity.
type Segment { volume: Row, shear: Row, drag_per_volume: Row, drift_weight: Row, held: Row = zeros }

type Branch {
  first_segment: Size,
  end_segment: Size,
  first_child: Size,
  end_child: Size,
  flow: Row = ones,
  last_flow: Row = ones,      // The flow in the last step that was taken.
  wanted: Row = zeros,        // Its next flow, before that's scaled to fit the junction's.
  reached: Row = zeros,       // 1 once melt is at its inlet.
  through: Row = zeros,       // 1 once its own segments are full.
  per_room: Row = zeros,      // The inverse of the room in its front's segment, or 0 with no front.
  drift_weight: Row = zeros,  // That of its front's segment, or 0 with no front.
  full_at: Row = zeros,
  // Near its present flow, it takes `flow + give * (p - need)` at an inlet pressure of p. `give` is
  // 0 once all that it feeds is full.
  need: Row = zeros,
  give: Row = zeros,
  // The pressure at its junction is `(flow + junction_offset) * junction_resistance`.
  junction_offset: Row = zeros,
  junction_resistance: Row = zeros,
}

type Clocks {
  now: Row = zeros,
  longest: Row,          // The limit on any step.
  stride: Row,           // The longest step that's accurate enough at present.
  planned: Row = zeros,  // The step that the flows are being balanced for.
  taken: Row = zeros,    // The step that this round decided to take, or 0.
  tries: Row = zeros,    // The rounds since the step was planned.
}

// What a round found in each lane, as the largest over its branches.
type Findings {
  change: Row,  // The relative change of a flow in this round.
  drift: Row,   // The weighted change of a flow since the last step.
  pace: Row,    // The inverse of the time until a front reaches the end of its segment.
}

type Batch { segments: List<Segment>, branches: List<Branch>, clocks: Clocks }

// The flow found no balance in some lane, or the plastic didn't add up. No mold is known to cause
// this.
pub data Unsettled {}

// A passage's numbers, as one lane of a Segment has them.
type Shape { volume: F32, shear: F32, drag_per_volume: F32, drift_weight: F32 }

// What all of a mold's batches share.
pub type Filler {
  tree: List<branches.Branch>,
  pieces: Pieces,
  channel_shapes: List<List<Shape>>,  // For each channel and each cutter.
  cavity_shapes: List<Shape>,
}

pub fn Filler.new(mold: Mold) -> Filler {
  smallest = mold.cavities.map(cavity => F64(cavity.volume_cm3)).min() else panic("it has a tip")
  channel_shapes = List.filled_by(mold.channels.size, at => {
    List.filled_by(mold.cutters_mm.size, cutter => {
      Shape(mold, smallest, passage.of_channel(mold, at, cutter))
    })
  })

  cavity_shapes = mold.cavities.map(cavity => Shape(mold, smallest, passage.of_cavity(cavity)))
  pieces = stress_table.build(mold.melt)
  Filler { tree: branches.of(mold), pieces, channel_shapes, cavity_shapes }
}

fn Shape.new(mold: Mold, smallest_cavity_cm3: F64, way: Passage) -> Shape {
  flow = mold.flow_cm3_per_s
  Shape {
    volume: F32(way.volume_cm3 / flow),
    shear: F32(way.shear_per_cm3 * flow),
    drag_per_volume: F32(way.drag * flow / way.volume_cm3),
    drift_weight: F32(flow / (max_drift * (way.volume_cm3 + smallest_cavity_cm3))),
  }
}

// Returns, for each design, the second at which each cavity is full.
pub fn Filler.fill(self, mold: Mold, designs: [Design]) -> List<List<F64>> {
  require 1 <= designs.size <= lane_count

  var batch = @load(designs)
  while batch.run_round(@pieces) {}

  var times = List.filled(designs.size, List.filled(mold.cavities.size, 0.0))
  for at, branch in @tree {
    cavity = branch.cavity else continue
    for lane in 0..designs.size { times[lane][cavity] = F64(batch.branches[at].full_at[lane]) }
  }

  // No step tells the lanes when the shot should end, so this is a real check of their work. If a
  // full cavity took more, or plastic went missing, the last cavity would be late or early.
  for lane, design in designs {
    shot_s = passage.shot_s(mold, design)
    last_s = times[lane].max() else panic("it has a tip")
    if not last_s.is_near(shot_s, tolerance * shot_s) { fail Unsettled {} }
  }

  times
}

inline fn Segment.new(shape_in: fn(Int) -> Shape) -> Segment {
  var segment = Segment { volume: zeros, shear: zeros, drag_per_volume: zeros, drift_weight: zeros }
  for k in 0..lane_count {
    shape = shape_in(k)
    segment.volume[k] = shape.volume
    segment.shear[k] = shape.shear
    segment.drag_per_volume[k] = shape.drag_per_volume
    segment.drift_weight[k] = shape.drift_weight
  }

  segment
}

// Spare lanes repeat the last design.
fn Filler.load(self, designs: [Design]) -> Batch {
  var segments = List<Segment>(), loaded = List<Branch>()
  for branch in @tree {
    first_segment = segments.size
    for channel in branch.channels {
      shapes = @channel_shapes[channel][..]
      segments.push(Segment(k => shapes[designs[min(k, designs.size - 1)][channel]]))
    }

    if branch.cavity is some(cavity) { segments.push(Segment(_ => @cavity_shapes[cavity])) }

    (first_child, end_child) = (branch.first_child, branch.end_child)
    loaded.push(Branch { first_segment, end_segment: segments.size, first_child, end_child })
  }

  var longest = zeros
  for segment in segments {
    for k in 0..lane_count { longest[k] += segment.volume[k] / min_steps }
  }

  loaded[0].reached = ones
  Batch { segments, branches: loaded, clocks: Clocks { longest, stride: longest } }
}

// Returns false once every cavity in every lane is full.
simd fn Batch.run_round(edit self, pieces: Pieces) -> Bool {
  simd.enable_gathers()
  pace = advance(edit @segments, edit @branches, @clocks)
  @clocks.plan(pace)
  linearize(@segments, edit @branches, pieces, @clocks.planned)
  findings = rebalance(edit @branches, @clocks.tries)
  @clocks.decide(findings, pace)

  var moving = 0, stuck = 0
  for k in 0..lane_count {
    moving |= Int(pace[k] != 0.0)
    stuck |= Int(@clocks.tries[k] > max_tries)
  }

  if stuck != 0 { fail Unsettled {} }
  moving != 0
}

// Moves each front by the step that its lane took, and returns the fastest front's pace.
inline fn advance(edit segments: [Segment], edit tree: [Branch], clocks: Clocks) -> Row {
  var pace = zeros
  for at in 0..tree.size {
    edit branch = tree[at]
    var poured = zeros, room = zeros, weight = zeros
    for k in 0..lane_count {
      has_front = branch.per_room[k] > 0.0
      poured[k] = if has_front { branch.flow[k] * clocks.taken[k] } else { 0.0 }
      branch.full_at[k] = if has_front { clocks.now[k] } else { branch.full_at[k] }
      branch.last_flow[k] = if clocks.taken[k] > 0.0 { branch.flow[k] } else { branch.last_flow[k] }
    }

    for s in branch.first_segment..branch.end_segment {
      edit segment = segments[s]
      for k in 0..lane_count {
        volume = segment.volume[k]
        held = topped_up(segment.held[k], volume, poured[k])
        poured[k] = if segment.held[k] < volume { 0.0 } else { poured[k] }
        segment.held[k] = held
        weight[k] = if room[k] > 0.0 { weight[k] } else { segment.drift_weight[k] }
        room[k] = if room[k] > 0.0 { room[k] } else { volume - held }
      }
    }

    var through = zeros
    for k in 0..lane_count {
      through[k] = if room[k] > 0.0 { 0.0 } else { 1.0 }
      branch.per_room[k] = if room[k] > 0.0 { branch.reached[k] / room[k] } else { 0.0 }
      branch.drift_weight[k] = if room[k] > 0.0 { branch.reached[k] * weight[k] } else { 0.0 }
      pace[k] = larger(pace[k], branch.flow[k] * branch.per_room[k])
    }

    branch.through = through
    (first_child, end_child) = (branch.first_child, branch.end_child)
    for child in first_child..end_child { tree[child].reached = through }
  }

  pace
}

inline fn topped_up(held: F32, volume: F32, poured: F32) -> F32 {
  if held + poured >= volume * (1.0 - full_within) { volume } else { held + poured }
}

// From the tips to the sprue, finds the pressure that each branch needs for its flow, and how that
// changes with the flow. A branch that melt hasn't reached is worked out as if it just had, so it
// has a good first guess by the time that it matters.
inline fn linearize(segments: [Segment], edit tree: [Branch], pieces: Pieces, step: Row) {
  for at in reverse 0..tree.size {
    var junction_give = zeros, offset = zeros
    for child in tree[at].first_child..tree[at].end_child {
      fed = tree[child]
      for k in 0..lane_count {
        junction_give[k] += fed.give[k]
        offset[k] += fed.give[k] * fed.need[k] - fed.flow[k]
      }
    }

    edit branch = tree[at]
    var flow = zeros, need = zeros, resistance = zeros, ahead = zeros, is_open = zeros
    for k in 0..lane_count {
      is_open[k] = if branch.through[k] > 0.0 { junction_give[k] } else { 1.0 }
      flow[k] = if is_open[k] > 0.0 { branch.flow[k] } else { 0.0 }
      ahead[k] = 0.5 * step[k]
      junction = if junction_give[k] > 0.0 { 1.0 / junction_give[k] } else { 0.0 }
      branch.junction_resistance[k] = junction
      resistance[k] = junction * branch.through[k]
      need[k] = (flow[k] + offset[k]) * resistance[k]
    }

    for s in branch.first_segment..branch.end_segment {
      segment = segments[s]
      var shear = zeros
      for k in 0..lane_count { shear[k] = segment.shear[k] * flow[k] }
      (stresses, slopes) = stress_table.look_up(pieces, shear)
      for k in 0..lane_count {
        (stress, slope) = (stresses[k], slopes[k])
        is_full = segment.held[k] >= segment.volume[k]
        lead = if is_full { 0.0 } else { ahead[k] }  // Only the front's segment grows.
        ahead[k] = if is_full { ahead[k] } else { 0.0 }
        drag = segment.drag_per_volume[k] * lead.mul_add(flow[k], segment.held[k])
        need[k] += drag * stress
        resistance[k] += drag * slope * segment.shear[k]
          + segment.drag_per_volume[k] * lead * stress
      }
    }

    for k in 0..lane_count {
      branch.give[k] = if is_open[k] > 0.0 { 1.0 / resistance[k] } else { 0.0 }
    }

    branch.flow = flow
    branch.need = need
    branch.junction_offset = offset
  }
}

// From the sprue to the tips, divides each junction's flow so that its branches need one pressure.
inline fn rebalance(edit tree: [Branch], tries: Row) -> Findings {
  var change = zeros, drift = zeros, pace = zeros, damping = zeros
  for k in 0..lane_count {
    pace[k] = tree[0].per_room[k]

    // A corner in the melt's curve can send full steps around in a circle.
    damping[k] = smaller(1.0, 16.0 / (tries[k] + 1.0))
  }

  for at in 0..tree.size {
    (first_child, end_child) = (tree[at].first_child, tree[at].end_child)
    if first_child == end_child { continue }

    var inflow = tree[at].flow, pressure = zeros, total = zeros
    for k in 0..lane_count {
      // After a sharp fall in the inflow, the straight line could pass below 0. At a balance this
      // sum is at least half the inflow, so the floor doesn't move the answer.
      driving = larger(inflow[k] + tree[at].junction_offset[k], 0.25 * inflow[k])
      pressure[k] = driving * tree[at].junction_resistance[k]
    }

    for child in first_child..end_child {
      edit branch = tree[child]
      for k in 0..lane_count {
        // Newton's method would add (pressure - need) * give. Near the balance this is the same.
        // Far from it, it scales the flow by about the root of the pressures' ratio, which closes
        // the gap quickly and never goes below 0.
        (flow, need) = (branch.flow[k], branch.need[k])
        base = larger(flow, min_flow) * pressure[k].sqrt()
        raised = base + (pressure[k] - need).abs() * branch.give[k] * need.sqrt() * damping[k]
        above = if pressure[k] > need { raised } else { base }
        below = if pressure[k] > need { base } else { raised }
        branch.wanted[k] = flow * (above / below)
        total[k] += branch.wanted[k]
      }
    }

    // Scale the flows so that what leaves the junction is what enters it.
    var scale = zeros
    for k in 0..lane_count { scale[k] = inflow[k] / total[k] }
    for child in first_child..end_child {
      edit branch = tree[child]
      for k in 0..lane_count {
        flow = if branch.give[k] > 0.0 {
          larger(branch.wanted[k] * scale[k], min_flow)
        } else {
          0.0
        }

        counts = if flow > 0.0 { branch.reached[k] } else { 0.0 }
        moved = (flow - branch.flow[k]).abs() * counts
        change[k] = larger(change[k], moved / (larger(flow, min_flow) * damping[k]))

        // A flow that has doubled by the step's middle may be many times greater by its end.
        surge: F32 = if flow > 2.0 * branch.last_flow[k] { 16.0 } else { 1.0 }
        strayed = surge * (flow - branch.last_flow[k]).abs()
        drift[k] = larger(drift[k], strayed * branch.drift_weight[k])
        branch.flow[k] = flow
        pace[k] = larger(pace[k], flow * branch.per_room[k])
      }
    }
  }

  Findings { change, drift, pace }
}

// Chooses a step for each lane that has just taken one, or found its last plan too long.
inline fn Clocks.plan(edit self, pace: Row) {
  for k in 0..lane_count {
    fresh = smaller(@stride[k], 1.0 / pace[k])
    @planned[k] = if @tries[k] == 0.0 { fresh } else { @planned[k] }
  }
}

// Takes each lane's step if its flows have settled and the step is short enough, or else shortens
// it. No step goes past the moment when a front reaches the end of its segment.
inline fn Clocks.decide(edit self, found: Findings, moving: Row) {
  for k in 0..lane_count {
    planned = @planned[k]
    arrival = 1.0 / found.pace[k]
    step = if arrival <= 1.2 * planned { arrival } else { planned }
    error = found.drift[k] * step
    fits = (step >= 0.8 * planned) & (error <= 1.0)
    is_taken = fits & (found.change[k] <= settled_change) & (moving[k] != 0.0)
    is_shortened = (not fits) & (found.change[k] <= nearly_settled_change)

    @taken[k] = if is_taken { step } else { 0.0 }
    @now[k] += @taken[k]
    @tries[k] = if is_taken | is_shortened | (moving[k] == 0.0) { 0.0 } else { @tries[k] + 1.0 }

    // The error goes as the square of the step.
    accurate = 0.7 * step / error.sqrt()
    grown = if is_taken { smaller(4.0 * @stride[k], @longest[k]) } else { @stride[k] }
    @stride[k] = if is_taken | is_shortened { smaller(accurate, grown) } else { grown }
  }
}
