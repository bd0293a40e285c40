import random
import ./generated { Kind }
import ./mold_file { MoldFile, Wall }
import ./plain
import ./plain_steps
import ./samples { fixed_file, fork_json, mold_of, remote_json }

fn entries_for(mold: Mold, designs: [Design], max_spread: F64) -> List<Entry> {
  designs.map(design => Entry { design, waste_cm3: passage.waste_cm3(mold, design), max_spread })
}

fn Filler.fill_all(self, mold: Mold, designs: [Design]) -> List<List<F64>> {
  @fill(mold, entries_for(mold, designs, F64.infinity())).map(ending => match ending {
    :filled(found) => copy found.marks()
    :gave_up(_) => panic("no spread is too wide")
  })
}

fn expect_plain_times(file: MoldFile, design: Design, times: [F64]) {
  plain.fill(file, generated.diameters_mm(Mold(file), design)).expect_times(times)
}

test "each design of the fork fills as the plain version says" {
  file = mold_file.parse(fork_json)
  mold = Mold(file)
  var designs = List<Design>()
  for a in 0..=2 {
    for b in 0..=1 { designs.push([2, a, b]) }
  }

  for lane, times in Filler(mold).fill_all(mold, designs) {
    expect_plain_times(file, designs[lane], times)
  }
}

fn any_case(seed: Int, kind: Kind) -> (MoldFile, Mold, List<Design>) {
  var rng = random.new(seed)
  cavity_count = 1 + rng.below(8)
  file = generated.any_file(edit rng, kind, cavity_count)
  mold = Mold(file)
  designs = generated.any_designs(edit rng, mold, lane_count)
  (file, mold, designs)
}

test "random molds fill as the plain version says" (seed: u32, kind: Kind, lane: u8) {
  (file, mold, designs) = any_case(seed, kind)
  at = Int(lane) % lane_count
  expect_plain_times(file, designs[at], Filler(mold).fill_all(mold, designs)[at])
}

test "the lanes take the plain steps, to the last bit" (seed: u32, kind: Kind, lane: u8) {
  (_, mold, designs) = any_case(seed, kind)
  at = Int(lane) % lane_count
  expect Filler(mold).fill_all(mold, designs)[at] == plain_steps.fill(mold, designs[at])
}

// The other random molds have up to 8 cavities, and list their channels branch by branch.
test "large and untidy molds fill as both plain versions say" (seed: u32, kind: Kind) {
  set_time_limit(120s)
  var rng = random.new(seed)
  cavity_count = 9 + rng.below(24)
  file = generated.any_untidy_file(edit rng, kind, cavity_count)
  mold = Mold(file)
  designs = generated.any_designs(edit rng, mold, lane_count)
  at = rng.below(lane_count)
  times = Filler(mold).fill_all(mold, designs)[at]
  expect_plain_times(file, designs[at], times)
  expect times == plain_steps.fill(mold, designs[at])
}

// Earlier ways of choosing the step were too coarse on the first three, and crawled on the others.
test "molds with starved branches fill as the plain version says" {
  (file, mold, designs) = any_case(each(492, 588, 1616, 232, 6703, 6972), :extreme)
  times = Filler(mold).fill_all(mold, designs)
  for lane in 0..2 {
    expect_plain_times(file, designs[lane], times[lane])
    expect times[lane] == plain_steps.fill(mold, designs[lane])
  }
}

// A hard mold may use only a quarter of the tolerance, since one that no test draws may be harder.
fn expect_only_design_fills_plainly(file: MoldFile) {
  mold = Mold(file)
  design = mold.channels.map(channel => channel.narrowest)
  times = Filler(mold).fill_all(mold, [design])[0]
  plain.fill(file, generated.diameters_mm(mold, design)).expect_times(times, 0.25)
}

test "molds whose melt has a cliff fill as the plain version says" (seed: u32) {
  var rng = random.new(seed)
  for _ in 0..8 {
    expect_only_design_fills_plainly(generated.any_cliff_file(edit rng))
  }
}

test "a watery melt fills a mold whose starved branches barely resist" {
  expect_only_design_fills_plainly(
    fixed_file(
      0.01,
      [(1.0, 0.001)],
      [
        (none, 0.01, 0.05),
        (0, 0.01, 0.05),
        (1, 0.01, 100.0),
        (1, 0.01, 0.05),
        (3, 0.01, 0.05),
        (4, 1e4, 100.0),
        (4, 1e4, 100.0),
        (3, 1e4, 100.0),
        (0, 0.01, 100.0),
      ],
      [(2, 0.001, none), (5, 0.001, none), (6, 0.001, none), (7, 0.001, none), (8, 1e5, none)],
    )
  )
}

test "a small cavity's flow that surges late in a step is seen" {
  expect_only_design_fills_plainly(
    fixed_file(
      27.6,
      [(2230.0, 3000.0), (37_300.0, 238.0), (458_000.0, 238.0)],
      [(none, 1.02, 0.505), (0, 2.89, 0.554), (0, 53.6, 5.55)],
      [(1, 0.107, none), (2, 4.57, none)],
    )
  )
}

test "a flow that creeps along a corner of the melt's curve is followed" {
  expect_only_design_fills_plainly(
    fixed_file(
      6.9822,
      [
        (180.89, 3000.0),
        (1373.8, 2656.0),
        (6193.9, 684.94),
        (31_617.0, 534.53),
        (47_741.0, 368.91),
      ],
      [(none, 12.237, 0.7881), (0, 22.88, 0.92696), (0, 94.041, 0.87169)],
      [
        (1, 9.8158, Wall { thickness_mm: 3.3788, flow_length_mm: 44.556 }),
        (2, 0.20416, Wall { thickness_mm: 0.73249, flow_length_mm: 18.578 }),
      ],
    )
  )
}

test "a flow isn't taken for settled too soon at a corner of the melt's curve" {
  expect_only_design_fills_plainly(
    fixed_file(
      9.7711,
      [(1000.0, 3000.0), (2709.6, 1223.3), (16_125.0, 627.19), (314_720.0, 627.19)],
      [(none, 6.4732, 0.66042), (0, 11.02, 4.3759), (0, 9.1064, 2.4478)],
      [
        (1, 58.584, Wall { thickness_mm: 1.6156, flow_length_mm: 105.32 }),
        (2, 6.0027, Wall { thickness_mm: 0.77204, flow_length_mm: 5.0 }),
      ],
    )
  )
}

test "a design's times don't depend on its lane or its neighbors" {
  mold = mold_of(remote_json)
  filler = Filler(mold)
  var rng = random.new(1)
  designs = generated.any_designs(edit rng, mold, lane_count)
  for lane, times in filler.fill_all(mold, designs) {
    expect filler.fill_all(mold, designs[lane..lane + 1]) == [times]
  }
}

fn spread_of(times: [F64]) -> F64 { (times.max() else 0.0) - (times.min() else 0.0) }

test "a lane gives up if its spread is too wide, and disturbs no other" (seed: u32, kind: Kind) {
  (_, mold, designs) = any_case(seed, kind)
  filler = Filler(mold)
  whole = filler.fill_all(mold, designs)
  entries = entries_for(mold, designs, spread_of(whole[0]))
  for lane, ending in filler.fill(mold, entries) {
    excess_s = spread_of(whole[lane]) - entries[lane].max_spread
    match ending {
      :gave_up(clue) => {
        expect excess_s > 0.0
        expect clue is :early(early_s) and whole[lane].has(early_s)
      }
      :filled(found) => {
        expect found == :whole(whole[lane])
        expect excess_s <= 2.0 * tolerance * passage.shot_s(mold, entries[lane].waste_cm3)
      }
    }
  }
}

// An entry's waste says when its shot should end, so a wrong one looks like lost or extra plastic.
test "a shot whose plastic doesn't add up is refused" {
  mold = mold_of(fork_json)
  var entries = entries_for(mold, [[2, 2, 0]], F64.infinity())
  entries[0].waste_cm3 += each(-0.05, 0.05)
  expect Filler(mold).fill(mold, entries) fails Unsettled {}
}

test "a shot that's given up is refused if the mold doesn't hold what was delivered" {
  mold = mold_of(fork_json)
  filler = Filler(mold)
  entries = entries_for(mold, [[2, 2, 1]], 0.01)
  var batch = filler.load(entries), watch = Watch(filler, mold, entries)
  while batch.run_round(filler, edit watch) {}
  held = batch.held()[0]
  expect filler.ending(mold, batch, edit watch, entries[0], 0, held) is :gave_up(_)
  expect filler.ending(
    mold,
    batch,
    edit watch,
    entries[0],
    0,
    held + each(-0.005, 0.005),
  ) fails Unsettled {}
}

// This meters the plastic from outside, so that it doesn't rely on what the lanes say they hold.
test "a full cavity takes no more plastic, and each gets its volume" (seed: u32, kind: Kind) {
  (_, mold, designs) = any_case(seed, kind)
  filler = Filler(mold)
  entries = entries_for(mold, designs, F64.infinity())
  var batch = filler.load(entries), watch = Watch(filler, mold, entries)
  var metered = List.filled(filler.tree.size, [0.0; lane_count])
  while batch.run_round(filler, edit watch) {
    for at, branch in batch.branches {
      if filler.tree[at].cavity is none { continue }
      cavity = batch.segments[branch.end_segment - 1]
      for k in 0..lane_count {
        is_in_cavity = branch.front[k] == F32(filler.tree[at].channels.size)
        held: F32 = if is_in_cavity { branch.held[k] } else { 0.0 }
        expect held <= cavity.volume[k]
        if held == cavity.volume[k] { expect branch.flow[k] == 0.0 }
        metered[at][k] += F64(branch.flow[k] * branch.reached[k] * batch.clocks.taken[k])
      }
    }
  }

  for at, branch in filler.tree {
    cavity = mold.cavities[branch.cavity else continue]
    for k, design in designs {
      runners = branch.channels.sum(c => passage.of_channel(mold, c, design[c]).volume_cm3)
      volume = runners + cavity.volume_cm3
      expect (metered[at][k] * mold.flow_cm3_per_s).is_near(volume, 1e-4 * volume)
    }
  }
}

// The lanes turn a NaN into the least flow, so one seldom shows in the times.
test "no number overflows, and each step's flow all reaches the fronts" (seed: u32, kind: Kind) {
  (_, mold, designs) = any_case(seed, kind)
  filler = Filler(mold)
  entries = entries_for(mold, designs, F64.infinity())
  var batch = filler.load(entries), watch = Watch(filler, mold, entries)
  while batch.run_round(filler, edit watch) {
    for k in 0..lane_count {
      // The sprue's aren't worked out, since it takes the whole flow.
      expect batch.branches[1..].all(it => it.give[k].is_finite() and it.need[k].is_finite())
      if batch.clocks.taken[k] == 0.0 { continue }
      fronts = batch.branches.sum(it => F64(it.flow[k] * it.reached[k] * it.has_room[k]))
      expect fronts.is_near(1.0, 1e-5)
    }
  }
}

test "a change is over a limit just when the division says so" (seed: u32, is_near_limit: Bool) {
  var rng = random.new(seed)
  limit = each(settled, nearly_settled)
  size = F32(1e-17.pow(rng.float()))
  middle = limit.ratio * size * if is_near_limit { 1.0 } else { F32(4.0 * rng.float() + 0.01) }
  for bits in middle.bits() - 4..=middle.bits() + 4 {
    moved = F32.from_bits(u32(bits))
    expect (excess(moved, size, limit) > 0.0) == (moved / size > limit.ratio)
  }
}

fn short_shot_of(file: MoldFile, design: Design) -> ShortShot {
  mold = Mold(file)
  endings = Filler(mold).fill(mold, entries_for(mold, [design], F64.infinity()))
  [:filled(:short(shot, _))] = endings else panic("no gap is too wide")
  shot
}

test "a short shot's shares are the plain version's" (seed: u32, kind: Kind?, is_hard: Bool) {
  set_time_limit(120s)
  (file, design) = if is_hard {
    generated.any_barely_reached_case(seed, kind)
  } else {
    generated.any_switched_case(seed, kind)
  }

  shot = plain.fill(file, generated.diameters_mm(Mold(file), design))
  (shot.switching else panic("it has a switch")).expect_shares(short_shot_of(file, design).shares)
}

test "a short shot is before the switch only if a cavity is full sooner" {
  (small_cm3, is_before) = each((4.899, true), (4.9, false), (4.901, false))
  switch = Switch { at_percent: 98.0, hold_mpa: 20.0 }
  file = samples.gated_file([("lid", small_cm3), ("tray", 10.0 - small_cm3)], switch)
  shot = short_shot_of(file, [1, 0, 0])
  expect shot.is_before_switch == is_before
  expect shot.shares[0].is_near(min(490.0 / small_cm3, 100.0), 1e-3)
}

test "a tiny cavity behind a vast sprue is stopped at the switch" {
  var file = fixed_file(10.0, [(1.0, 100.0)], [(none, 1e4, 100.0)], [(0, 0.001, none)])
  file.machine.switch = Switch { at_percent: 90.0, hold_mpa: 1.0 }
  expect short_shot_of(file, [0]).shares[0].is_near(90.0, 1e-3)
}

// Rounding swallowed the last step to the switch in each of these, over and over.
test "a switch that comes while a front is in a vast channel is reached" {
  (file, design) = generated.any_switched_case(each(560, 766, 1105), Kind.extreme)
  expect short_shot_of(file, design).is_before_switch
}

test "a lane gives up just if its gap is too wide, and disturbs no other" (seed: u32, kind: Kind) {
  mold = Mold(generated.any_switched_case(seed, kind).0)
  filler = Filler(mold)
  var rng = random.new(seed)
  designs = generated.any_designs(edit rng, mold, lane_count)
  gaps = filler.fill_all(mold, designs).map(shares => spread_of(shares))
  for lane, ending in filler.fill(mold, entries_for(mold, designs, gaps[0])) {
    alone = filler.fill(mold, entries_for(mold, designs[lane..=lane], F64.infinity()))[0]
    expect ending == if gaps[lane] > gaps[0] { Ending.gave_up(:gap(gaps[lane])) } else { alone }
  }
}
