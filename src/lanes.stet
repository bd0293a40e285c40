// Fills the mold under 16 designs at once, one in each SIMD lane.
//
// The machine delivers a steady flow. A passage resists in proportion to how full it is, so the
// flow has to be divided afresh at each step, with the fronts where they'll be halfway through it.
// A round is one iteration of Newton's method on that balance: a sweep from the tips to the sprue,
// and one back. Each lane keeps its own clock, and takes its step in whichever round its own flows
// settle, so lanes don't wait for each other, and a design's answer doesn't depend on its
// neighbors.
//
// A Batch only fills. A Watch follows it, to stop each lane and to say what it found. With no
// switch, that's the time at which each cavity is full (src/whole_shots). If the machine switches
// to a holding pressure, it's a short shot and the loads at the peak (src/short_shots). The lanes
// never slow down for the holding pressure. That stage is src/holding's, and only the winner gets
// it.
//
// Flows are parts of the machine's flow, and so volumes are in seconds of that flow.
part balancing, fronts, short_shots, whole_shots

import cpu/simd
import ./branches
import ./mold { Mold }
import ./mold_file { Switch }
import ./passage { Design, Passage }
import ./reading { Clue, Load, Loads, Reading, ShortShot }
import ./row { Row, any_lane, lane_count, larger, ones, smaller, zeros }
import ./stress_table { Pieces }

// How far a filling time may be from the plain version's, as a part of the shot's time.
pub const tolerance = 0.0025

// A step's error is judged by its drift: the change in a front's flow, times the step. This limits
// that, as a part of the volume of the front's segment and the mold's smallest cavity. That cavity
// counts everywhere, because a front that arrives late in one branch holds up its siblings too.
const max_drift = 0.001

// Flows are only worked out for a step's middle, and one that's steady until then may surge after.
// So each is taken to have changed by at least this part, which keeps the unseen half short.
const min_change: F32 = 0.025

const min_steps: F32 = 12.0
const max_tries: F32 = 500.0

// No mold is known to take a tenth of this. It turns a bug that stalls the fronts into a failure.
const max_rounds_per_segment = 2000

// A design to fill. Its lane gives up once the spread is sure to be over `max_spread`.
pub data Entry { design: Design, waste_cm3: F64, max_spread: F64 }

// Spare lanes repeat the last entry.
inline fn entry_in(entries: [Entry], lane: Int) -> read Entry {
  entries[min(lane, entries.size - 1)]
}

pub type Ending = filled(Reading) | gave_up(Clue)

// The end of a shot may be worked out early by the tolerance, and no more.
pub fn earliest_end_s(mold: Mold, waste_cm3: F64) -> F64 {
  (1.0 - tolerance) * passage.shot_s(mold, waste_cm3)
}

// A channel or a cavity.
type Segment {
  volume: Row,
  shear: Row,
  drag_per_volume: Row,
  drift_weight: Row,
  // These two are 0 until the front has moved on to the branch's next segment.
  passed_shear: Row = zeros,
  passed_drag: Row = zeros,
}

type Branch {
  first_segment: Size,
  end_passed: Size,  // No lane's front has got beyond this segment.
  end_segment: Size,
  first_child: Size,
  end_child: Size,
  is_reached: Bool = false,  // In any lane.
  flow: Row = ones,
  // Near its present flow, it takes `flow + give * (p - need)` at an inlet pressure of p. `give` is
  // 0 once all that it feeds is full.
  need: Row = zeros,
  give: Row = zeros,
  root_need: Row = zeros,
  reached: Row = zeros,  // 1 once melt is at its inlet.
  has_room: Row = ones,  // 0 once its own segments are full.
  // The segment that its front is in, counted from its first, and that segment's numbers. Before
  // melt arrives it's the first, and once the branch is full it's the last.
  front: Row = zeros,
  held: Row = zeros,
  volume: Row,
  shear: Row,
  drag_per_volume: Row,
  drift_weight: Row = zeros,  // 0 with no moving front.
  per_room: Row = zeros,      // The inverse of the segment's room, or 0 with no moving front.
  last_flow: Row = ones,      // The flow in the last step that was taken.
  // The pressure at its junction is `(flow + junction_offset) * junction_resistance`.
  junction_offset: Row = zeros,
  junction_resistance: Row = zeros,
  wanted: Row = zeros,  // Its next flow, before that's scaled to fit the junction's.
  full_at: Row = zeros,
}
  claim every k in 0..lane_count { @has_room[k] == 1.0 or @has_room[k] == 0.0 }

  // A full branch holds just its volume, and has no moving front.
  claim every k in 0..lane_count {
    if @has_room[k] == 0.0 { identical(@held[k], @volume[k]) and not (@per_room[k] > 0.0) }
  }

  // Nothing flows toward a full cavity.
  claim every k in 0..lane_count {
    if @first_child == @end_child and @has_room[k] == 0.0 { @flow[k] == 0.0 }
  }

inline fn Branch.is_tip(self) -> Bool { @first_child == @end_child }

spec fn Branch.has_full_cavity(self, lane: Int) -> Bool {
  0 <= lane < lane_count and @first_child == @end_child and @has_room[lane] == 0.0
}

// A cavity that was full still is, with the same plastic and the same filling time, and no flow.
spec fn stays_full(before: Branch, after: Branch) -> Bool {
  every k in 0..lane_count {
    if before.has_full_cavity(k) {
      after.has_full_cavity(k)
        and after.flow[k] == 0.0
        and identical(after.held[k], before.held[k])
        and identical(after.full_at[k], before.full_at[k])
    }
  }
}

spec fn all_stay_full(before: [Branch], after: [Branch]) -> Bool {
  after.size == before.size and every at, branch in before { stays_full(branch, after[at]) }
}

type Clocks {
  now: Row = zeros,
  longest: Row,          // The limit on any step.
  stride: Row,           // The longest step that's accurate enough at present.
  planned: Row = zeros,  // The step that the flows are being balanced for.
  taken: Row = zeros,    // The step that this round decided to take, or 0.
  tries: Row = zeros,    // The rounds since the step was planned.
}

// What a round found in each lane, as the largest over its branches.
type Findings {
  drift: Row,  // The weighted change of a flow since the last step.
  pace: Row,   // The inverse of the time until a front reaches the end of its segment.
}

type Batch {
  segments: List<Segment>,
  branches: List<Branch>,
  forks: List<Size>,     // The branches that end at a junction, in order.
  moving: List<Size>,    // Those that have been reached in some lane, and aren't full in all.
  arrivals: List<Size>,  // Room to list those in which a front has reached a segment's end.
  clocks: Clocks,
  first_full_at: Row = [F32.infinity(); lane_count],  // When a cavity was first full, if one is.
}

type Watch = whole(WholeWatch) | short(ShortWatch)

// The flow found no balance in some lane, the filling didn't end, or the plastic didn't add up. No
// mold is known to cause this.
pub data Unsettled {}

// A passage's numbers, as one lane of a Segment has them.
type Shape { volume: F32, shear: F32, drag_per_volume: F32, drift_weight: F32 }

// What all of a mold's batches share.
pub type Filler {
  tree: List<branches.Branch>,
  pieces: Pieces,
  channel_shapes: List<List<Shape>>,  // For each channel and each cutter.
  cavity_shapes: List<Shape>,
}

pub fn Filler.new(mold: Mold) -> Filler {
  smallest = mold.smallest_cavity_cm3()
  channel_shapes = List.filled_by(mold.channels.size, at => {
    List.filled_by(mold.cutters_mm.size, cutter => {
      Shape(mold, smallest, passage.of_channel(mold, at, cutter))
    })
  })

  cavity_shapes = mold.cavities.map(cavity => Shape(mold, smallest, passage.of_cavity(cavity)))
  pieces = stress_table.build(mold.melt)
  Filler { tree: branches.of(mold), pieces, channel_shapes, cavity_shapes }
}

fn Shape.new(mold: Mold, smallest_cavity_cm3: F64, way: Passage) -> Shape {
  flow = mold.flow_cm3_per_s
  Shape {
    volume: F32(way.volume_cm3 / flow),
    shear: F32(way.shear_per_cm3 * flow),
    drag_per_volume: F32(way.drag * flow / way.volume_cm3),
    drift_weight: F32(flow / (max_drift * (way.volume_cm3 + smallest_cavity_cm3))),
  }
}

spec fn ends_on_time(full_at_s: [F64], shot_s: F64) -> Bool {
  (any time_s in full_at_s { time_s >= 0.9975 * shot_s })
    and every time_s in full_at_s { time_s <= 1.0025 * shot_s }
}

pub fn Filler.fill(self, mold: Mold, entries: [Entry]) -> List<Ending> {
  require 1 <= entries.size <= lane_count
  claim terminates
  claim if succeeds {
    result.size == entries.size and every lane, ending in result {
      if ending is :filled(:whole(times)) {
        ends_on_time(times, passage.shot_s(mold, entries[lane].waste_cm3))
      }
    }
  }

  var batch = @load(entries), watch = Watch(self, mold, entries)
  var rounds_left = max_rounds_per_segment * batch.segments.size
  while batch.run_round(self, edit watch) {
    if rounds_left <= 0 { fail Unsettled {} }
    rounds_left -= 1
  }

  held = batch.held()
  List.filled_by(entries.size, lane => {
    @ending(mold, batch, edit watch, entries[lane], lane, held[lane])
  })
}

fn Watch.new(filler: Filler, mold: Mold, entries: [Entry]) -> Watch {
  match mold.switch {
    none => :whole(WholeWatch(mold, entries))
    some(switch) => :short(ShortWatch(mold, switch, entries, filler.tree.size))
  }
}

// Returns false once no lane needs another step.
fn Batch.run_round(edit self, filler: Filler, edit watch: Watch) -> Bool {
  claim all_stay_full(old @branches, @branches)

  match edit watch {
    :whole(whole) => @run_whole_round(filler, whole)
    :short(short) => @run_short_round(filler, edit short)
  }
}

// No step tells the lanes when the shot should end, or how much the mold should hold by now, so
// each ending has a real check of their work. It would fail if a full cavity took more, or plastic
// went missing.
fn Filler.ending(
  self,
  mold: Mold,
  batch: Batch,
  edit watch: Watch,
  entry: Entry,
  lane: Int,
  held: F32,
) -> Ending {
  claim if succeeds and result is :filled(:whole(times)) {
    ends_on_time(times, passage.shot_s(mold, entry.waste_cm3))
  }

  match edit watch {
    :whole(whole) => @whole_ending(mold, batch, whole, entry, lane, held)
    :short(short) => @short_ending(mold, batch, edit short, entry, lane, held)
  }
}

fn Batch.check_held(self, lane: Int, held: F32, shot_s: F64) {
  if not F64(@clocks.now[lane]).is_near(F64(held), tolerance * shot_s) { fail Unsettled {} }
}

inline fn Segment.new(shape_in: fn(Int) -> Shape) -> Segment {
  var segment = Segment { volume: zeros, shear: zeros, drag_per_volume: zeros, drift_weight: zeros }
  for k in 0..lane_count {
    shape = shape_in(k)
    segment.volume[k] = shape.volume
    segment.shear[k] = shape.shear
    segment.drag_per_volume[k] = shape.drag_per_volume
    segment.drift_weight[k] = shape.drift_weight
  }

  segment
}

// Lays out the tree with each lane's design, and starts the front at the sprue.
fn Filler.load(self, entries: [Entry]) -> Batch {
  var segments = List<Segment>(), tree = List<Branch>(), forks = List<Size>()
  segments.reserve(@channel_shapes.size + @cavity_shapes.size)
  tree.reserve(@tree.size)
  for at, branch in @tree {
    first_segment = segments.size
    for channel in branch.channels {
      shapes = @channel_shapes[channel][..]
      segments.push(Segment(k => shapes[entry_in(entries, k).design[channel]]))
    }

    match branch.cavity {
      some(cavity) => segments.push(Segment(_ => @cavity_shapes[cavity]))
      none => forks.push(at)
    }

    first = segments[first_segment]
    tree.push(Branch {
      first_segment,
      end_passed: first_segment,
      end_segment: segments.size,
      first_child: branch.first_child,
      end_child: branch.end_child,
      volume: first.volume,
      shear: first.shear,
      drag_per_volume: first.drag_per_volume,
    })
  }

  var longest = zeros
  for segment in segments {
    for k in 0..lane_count { longest[k] += segment.volume[k] / min_steps }
  }

  // The sprue's flow never changes, so it has no drift.
  for edit segment in segments[..tree[0].end_segment] { segment.drift_weight = zeros }
  tree[0].start_front(ones, zeros)
  arrivals = List.filled(tree.size, Size(0))
  clocks = Clocks { longest, stride: longest }
  Batch { segments, branches: tree, forks, moving: [0], arrivals, clocks }
}

// A lane whose `fronts_pace` is 0 takes no step, which is how a watch stops one. No step is longer
// than the inverse of `min_pace`. Returns false if no lane needs another.
inline fn Batch.choose_steps(edit self, pieces: Pieces, fronts_pace: Row, min_pace: Row) -> Bool {
  claim all_stay_full(old @branches, @branches)

  var pace = zeros
  for k in 0..lane_count {
    pace[k] = if fronts_pace[k] == 0.0 { 0.0 } else { larger(min_pace[k], fronts_pace[k]) }
  }

  if not any_lane(k => pace[k] != 0.0) { return false }

  @clocks.plan(pace)
  linearize(@segments, edit @branches, pieces, @clocks.planned)
  change = rebalance(edit @branches, @forks, @clocks.tries)
  @clocks.decide(survey(@branches, @moving, min_pace), change, pace)
  if any_lane(k => @clocks.tries[k] > max_tries) { fail Unsettled {} }
  true
}

// Chooses a step for each lane that has just taken one, or found its last plan too long.
inline fn Clocks.plan(edit self, pace: Row) {
  for k in 0..lane_count {
    fresh = smaller(@stride[k], 1.0 / pace[k])
    @planned[k] = if @tries[k] == 0.0 { fresh } else { @planned[k] }
  }
}

// Takes each lane's step if its flows have settled and the step is short enough, or else shortens
// it. No step goes past the moment when a front reaches the end of its segment.
inline fn Clocks.decide(edit self, found: Findings, change: Change, moving: Row) {
  for k in 0..lane_count {
    planned = @planned[k]
    arrival = 1.0 / found.pace[k]
    step = if arrival <= 1.2 * planned { arrival } else { planned }
    error = found.drift[k] * step
    fits = (step >= 0.8 * planned) & (error <= 1.0)
    is_taken = fits & (change.over_settled[k] <= 0.0) & (moving[k] != 0.0)
    is_shortened = (not fits) & (change.over_nearly_settled[k] <= 0.0)

    @taken[k] = if is_taken { step } else { 0.0 }
    @now[k] += @taken[k]
    @tries[k] = if is_taken | is_shortened | (moving[k] == 0.0) { 0.0 } else { @tries[k] + 1.0 }

    // The error goes as the square of the step.
    accurate = 0.7 * step / error.sqrt()
    grown = if is_taken { smaller(4.0 * @stride[k], @longest[k]) } else { @stride[k] }
    @stride[k] = if is_taken | is_shortened { smaller(accurate, grown) } else { grown }
  }
}
