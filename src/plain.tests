// The plain version of the filling, which the lanes are tested against. It fills one design in F64,
// reads the melt's curve directly, takes many small steps, and balances the flow by nudging it
// until the pressures agree. Keep it apart from src/lanes, so that one slip can't change both.
import ./mold { Mold }
import ./passage { Passage }
import ./samples { fork_json, mold_of }

// No front crosses more than this part of its passage in a step.
const max_advance = 0.02

pub data Shot { full_at_s: List<F64>, peak_mpa: F64 }

// A channel or a cavity.
type Node {
  passage: Passage,
  children: List<Size>,
  held_cm3: F64 = 0.0,
  full_at_s: F64? = none,
  share: F64 = 1.0,  // Its part of its feeder's flow, relative to its siblings'.
  flow: F64 = 0.0,
}

fn nodes_of(mold: Mold, design: [Size]) -> List<Node> {
  var nodes = List<Node>()
  for i, channel in mold.channels {
    children: List<Size> = match channel.feeds {
      :channels(fed) => fed
      :cavity(cavity) => [mold.channels.size + cavity]
    }

    nodes.push(Node { passage: passage.of_channel(mold, i, design[i]), children })
  }

  nodes + mold.cavities.map(cavity => Node { passage: passage.of_cavity(cavity), children: [] })
}

fn has_room(nodes: [Node], at: Size) -> Bool {
  nodes[at].full_at_s is none or nodes[at].children.any(child => has_room(nodes, child))
}

// Divides the flow by the shares, and lists the nodes that hold a moving front.
fn pour(edit nodes: [Node], at: Size, flow: F64, edit fronts: List<Size>) {
  nodes[at].flow = flow
  if nodes[at].full_at_s is none { return fronts.push(at) }

  open = nodes[at].children.filter(child => has_room(nodes, child))
  total = open.sum(child => nodes[child].share)
  for child in open {
    share = nodes[child].share / total
    pour(edit nodes, child, flow * share, edit fronts)
  }
}

// Returns the pressure at the node's inlet `ahead_s` from now, and moves flow away from the
// children that need more pressure than their siblings. `mismatch` is the worst such difference.
fn nudge(
  mold: Mold,
  edit nodes: [Node],
  at: Size,
  ahead_s: F64,
  pull: F64,
  edit mismatch: F64,
) -> F64 {
  flow = nodes[at].flow
  loss = nodes[at].passage.loss(mold.melt, flow)
  if nodes[at].full_at_s is none {
    return loss * (nodes[at].held_cm3 + flow * ahead_s) / nodes[at].passage.volume_cm3
  }

  open = nodes[at].children.filter(child => has_room(nodes, child))
  if open is [only] {
    return loss + nudge(mold, edit nodes, only, ahead_s, pull, edit mismatch)
  }

  var needs = List<F64>(), mean = 0.0
  for i, child in open {
    needs.push(nudge(mold, edit nodes, child, ahead_s, pull, edit mismatch))
    mean += needs[i] * nodes[child].flow / flow
  }

  for i, child in open {
    mismatch = max(mismatch, (needs[i] / mean - 1.0).abs())
    nodes[child].share = nodes[child].flow / flow * (mean / needs[i]).pow(pull)
  }

  loss + mean
}

fn step_s(node: Node) -> F64 {
  volume = node.passage.volume_cm3
  min(max_advance * volume, volume - node.held_cm3) / node.flow
}

pub fn fill(mold: Mold, design: [Size]) -> Shot {
  var nodes = nodes_of(mold, design), now_s = 0.0, peak_mpa = 0.0, fronts = List<Size>()
  while has_room(nodes, 0) {
    var step = 0.0, mismatch = 1.0, pull = 0.7
    while mismatch > 1e-5 {
      fronts.clear()
      pour(edit nodes, 0, mold.flow_cm3_per_s, edit fronts)
      step = fronts.map(front => step_s(nodes[front])).min() else panic("something has room")
      mismatch = 0.0
      pressure = nudge(mold, edit nodes, 0, step / 2.0, pull, edit mismatch)
      if mismatch <= 1e-5 { peak_mpa = max(peak_mpa, pressure) }
      pull = max(0.999 * pull, 0.1)  // Gentler nudges stop a swing that won't die down.
    }

    now_s += step
    for front in fronts {
      edit node = nodes[front]
      node.held_cm3 += node.flow * step
      if node.held_cm3 >= node.passage.volume_cm3 * (1.0 - 1e-9) { node.full_at_s = now_s }
    }
  }

  cavities = nodes[mold.channels.size..]
  Shot { full_at_s: cavities.map(node => node.full_at_s else panic("all are full")), peak_mpa }
}

// The fork's branches are 4 mm and 2 mm wide, so the narrow one resists 16 times as much.
test "the fork fills as it does on paper" {
  mold = mold_of(fork_json)
  (wide, narrow) = (passage.of_channel(mold, 1, 2), passage.of_channel(mold, 2, 0))
  sprue = passage.of_channel(mold, 0, 2)

  // While both fronts move, the wide one is twice as far along. From then on, with x the narrow
  // one's part of the way, the wide flow is 16 x times the narrow, for x from 1/2 to 1.
  big_so_far = narrow.volume_cm3 * 8.0 * (1.0 - 0.25)
  channels = sprue.volume_cm3 + wide.volume_cm3 + narrow.volume_cm3

  // With both channels full the ratio is 16, so the big cavity's head start makes it first.
  small_so_far = (16.0 - big_so_far) / 16.0
  shot = fill(mold, [2, 2, 0])
  expect shot.full_at_s[0].is_near((channels + 16.0 + small_so_far) / 10.0, 1e-5)
  expect shot.full_at_s[1].is_near((channels + 17.0) / 10.0, 1e-7)
  expect shot.peak_mpa.is_near(sprue.loss(mold.melt, 10.0) + narrow.loss(mold.melt, 10.0), 1e-9)
}
