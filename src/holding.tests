import math { pi }
import ./generated { Kind }
import ./mold_file { MoldFile }
import ./plain
import ./samples

fn switch_of(mold: Mold) -> Switch { mold.switch else panic("it has a switch") }

fn times_of(file: MoldFile, design: [Size]) -> List<F64> {
  mold = Mold(file)
  fill(mold, switch_of(mold), design).full_at_s
}

// A mold may use only a quarter of the tolerance, since one that no test draws may be harder.
test "random molds with a switch fill as the plain version says" (seed: u32, kind: Kind?) {
  set_time_limit(120s)
  (file, design) = generated.any_switched_case(seed, kind)
  shot = plain.fill(file, generated.diameters_mm(Mold(file), design))
  shot.expect_times(times_of(file, design), 0.25)
}

test "a holding pressure may slow the flow by twenty powers of ten" {
  var file = samples.fixed_file(1e5, [(1.0, 1e7)], [(none, 1e4, 0.05)], [(0, 100.0, none)])
  file.machine.switch = Switch { at_percent: 99.0, hold_mpa: 1.0 }
  held_m3_per_s = 1e6 * pi * 0.025e-3.powi(4) / (8.0 * 1e7 * 10.0)
  expected_s = 1e-6 / held_m3_per_s
  expect times_of(file, [0])[0].is_near(expected_s, 1e-6 * expected_s)
}

test "twins are full at the very same time" {
  file =
    samples.gated_file([("lid", 5.0), ("twin", 5.0)], Switch { at_percent: 98.0, hold_mpa: 7.0 })
  times = times_of(file, [1, 0, 0])
  expect times[0] == times[1]
}

// The most pressure that any route from this branch needs, with the fronts `ahead_s` further on.
fn Filling.gauge_mpa(self, mold: Mold, at: Size, ahead_s: F64) -> F64 {
  branch = @tree[at]
  var mpa = 0.0
  for child in branch.first_child..branch.end_child {
    mpa = max(mpa, @gauge_mpa(mold, child, ahead_s))
  }

  mpa += branch.passages[..branch.front].sum(way => way.loss(mold.melt, branch.flow))
  way = branch.passages.get(branch.front) else return mpa
  mpa + way.loss(mold.melt, branch.flow) * (branch.held + branch.flow * ahead_s) / way.volume_cm3
}

// This meters each step from outside, so that it doesn't rely on what the filling says of itself.
test "the machine keeps to its hold and flow, and each cavity gets its volume" (
  seed: u32,
  kind: Kind?,
) {
  (file, design) = generated.any_switched_case(seed, kind)
  mold = Mold(file)
  (switch, layout) = (switch_of(mold), branches.of(mold))
  var filling = Filling(mold, layout, design, 1e-4)
  filling.run(mold, passage.room_at_switch_cm3(mold, switch))
  switch_s = passage.switch_s(mold, switch, passage.waste_cm3(mold, design))
  expect filling.now_s.is_near(switch_s, 1e-9 * switch_s)

  filling.max_mpa = switch.hold_mpa
  var room = filling.tree.map(it => it.passages[it.front..].sum(way => way.volume_cm3) - it.held)
  while not filling.open.is_empty() {
    step_s = filling.plan(mold, F64.infinity())
    flow_part = filling.tree[0].flow / mold.flow_cm3_per_s
    hold_part = filling.gauge_mpa(mold, 0, 0.5 * step_s) / switch.hold_mpa
    expect flow_part <= 1.0 and max(flow_part, hold_part).is_near(1.0, 2e-4)
    for at, branch in filling.tree {
      if layout[at].cavity is not none and not branch.has_room() { expect branch.flow == 0.0 }
      room[at] -= branch.flow * step_s
    }

    filling.advance(mold, step_s)
  }

  for at, branch in filling.tree {
    if layout[at].cavity is none { continue }
    expect room[at].is_near(0.0, 1e-9 * branch.passages.sum(way => way.volume_cm3))
  }
}
