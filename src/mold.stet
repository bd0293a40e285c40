// A mold whose channels form a tree, with a cavity at each tip.
part faithful

import ./melt
import ./mold_file { CavityEntry, ChannelEntry, Flow, Length, MoldFile, Pressure, Thickness }
import ./mold_file { Switch, Volume, Wall }

const default_together_share = 0.01
const default_together_percent = 2.0
const margin_share = 0.001
const margin_percent = 0.1

pub type Margin = F64 where it >= 0.0

pub type Mold {
  pub readonly flow_cm3_per_s: Flow,
  pub readonly max_pressure_mpa: Pressure,
  pub readonly switch: Switch?,
  // The widest spread that counts as filling together. With a switch, a spread is the short shot's
  // gap, in percentage points. Without one, it's the seconds from the first filling to the last.
  pub readonly together: F64,
  // If no design fills together, a spread this far above the smallest counts as equally even.
  pub readonly margin: Margin,
  pub readonly cutters_mm: List<Thickness>,  // Narrowest first, with no repeats.
  pub readonly steps_down: Bool,             // No channel may be wider than its feeder.
  pub readonly melt: melt.Curve,
  pub readonly channels: List<Channel>,  // The sprue is first, and each follows its feeder.
  pub readonly cavities: List<Cavity>,
}
  claim are_in_order(@channels, @steps_down)

pub data Channel {
  name: Text,
  feeder: Size?,
  length_mm: Length,
  narrowest: Size,  // The first and last of the mold's cutters that may cut it.
  widest: Size,     // If the mold steps down, this is at most its feeder's.
  feeds: Outlet,
}

pub type Outlet = channels(List<Size>) | cavity(Size)

pub data Cavity {
  name: Text,
  route: List<Size>,  // The channels from its gate back to the sprue.
  volume_cm3: Volume,
  wall: Wall?,
}

pub data Invalid { message: Text }

pub fn Mold.new(file: MoldFile) -> Mold {
  claim if succeeds { result.is_described_by(file) }

  check_switch(file)
  curve = melt.Curve(file.melt) catch fault { fail Invalid { message: "melt: {fault.message}" } }
  if file.channels.is_empty() { fail Invalid { message: "channels: there are none" } }

  var cutters_mm = file.cutters_mm.sorted()
  cutters_mm.dedup()

  steps_down = file.step_down else false
  var channels = List<Channel>(), positions = Map<Text, Size>()
  for done, entry in file.channels {
    invariant channels.size == done and are_channels_of(channels, file, cutters_mm)
    invariant are_in_order(channels, steps_down)

    add_channel(edit channels, edit positions, entry, cutters_mm, steps_down)
  }

  var cavities = List<Cavity>(), cavity_names = Set<Text>()
  for done, entry in file.cavities {
    invariant channels.size == file.channels.size
    invariant are_channels_of(channels, file, cutters_mm)
    invariant are_in_order(channels, steps_down)
    invariant cavities.size == done
    invariant every at, cavity in cavities { is_cavity_of(cavity, file.cavities[at], channels) }

    if not cavity_names.add(entry.name) { fail invalid_cavity(entry, "its name is used twice") }
    add_cavity(edit cavities, edit channels, positions, entry)
  }

  if channels.first_where(channel => channel.is_dead_end()) is some(channel) {
    fail invalid_channel(channel.name, "it feeds nothing")
  }

  flow_cm3_per_s = file.machine.flow_cm3_per_s
  (together, margin) = goal_and_margin(file, volume_cm3_of(cavities) / flow_cm3_per_s)
  Mold {
    flow_cm3_per_s,
    max_pressure_mpa: file.machine.max_pressure_mpa,
    switch: file.machine.switch,
    together,
    margin,
    cutters_mm,
    steps_down,
    melt: curve,
    channels,
    cavities,
  }
}

// With a switch, both are in points of the short shot's gap. Without one, they're in seconds, and
// go by `cavities_s`, the time that the machine takes to deliver the cavities' volume.
fn goal_and_margin(file: MoldFile, cavities_s: F64) -> (F64, Margin) {
  match file.machine.switch {
    some(_) => (file.together_percent else default_together_percent, margin_percent)
    none => (file.together_s else (default_together_share * cavities_s), margin_share * cavities_s)
  }
}

fn check_switch(file: MoldFile) {
  if file.machine.switch is some(switch) {
    if switch.hold_mpa > file.machine.max_pressure_mpa {
      fail Invalid { message: `"machine.switch.hold_mpa": must be from 1 to the machine's limit` }
    }

    if file.together_s is not none {
      fail Invalid { message: `"together_s": with a switch, give "together_percent" in its place` }
    }
  } else if file.together_percent is not none {
    fail Invalid { message: `"together_percent": needs a machine with a "switch"` }
  }
}

// Whether each channel has a cutter, and one that it may have beside its feeder's.
pub fn Mold.allows(self, design: [Size]) -> Bool {
  claim result == (@is_in_range(design) and if @steps_down { @is_stepped(design) })

  if design.size != @channels.size { return false }
  for at, channel in @channels {
    if not (channel.narrowest <= design[at] <= channel.widest) { return false }
    if @steps_down and channel.feeder is some(feeder) and design[at] > design[feeder] {
      return false
    }
  }

  true
}

pub spec fn Mold.is_in_range(self, design: [Size]) -> Bool {
  design.size == @channels.size
    and every at, channel in @channels { channel.narrowest <= design[at] <= channel.widest }
}

pub spec fn Mold.is_stepped(self, design: [Size]) -> Bool { @is_stepped_from(design, 0) }

// No channel from `first` on feeds a wider one.
pub spec fn Mold.is_stepped_from(self, design: [Size], first: Int) -> Bool {
  every at, channel in @channels {
    if channel.feeder is some(feeder) and feeder >= first {
      at < design.size and feeder < design.size and design[at] <= design[feeder]
    }
  }
}

spec fn is_no_wider(a: [Size], b: [Size]) -> Bool {
  a.size == b.size and every at in 0..a.size { a[at] <= b[at] }
}

// If the mold steps down, this makes the design do so, by widening as little as it can.
pub fn Mold.widen_feeders(self, edit design: [Size]) {
  require design.size == @channels.size
  claim if @steps_down { @is_stepped(design) } else { design == old design }
  claim if @is_in_range(old design) { @is_in_range(design) }
  claim is_no_wider(old design, design)
  claim every first: Size {
    if @is_stepped_from(old design, first) {
      every at in first..design.size { design[at] == (old design)[at] }
    }
  }

  claim every other: List<Size> {
    if @is_stepped(other) and is_no_wider(old design, other) { is_no_wider(design, other) }
  }

  if not @steps_down { return }
  for at, channel in reverse @channels {
    feeder = channel.feeder else continue
    if design[feeder] < design[at] { design[feeder] = design[at] }
  }
}

pub fn Mold.cavities_cm3(self) -> F64 { volume_cm3_of(@cavities) }

fn volume_cm3_of(cavities: [Cavity]) -> F64 { cavities.sum(cavity => F64(cavity.volume_cm3)) }

// Each channel's flow in cm3/s, if each cavity got flow in proportion to its volume.
pub fn Mold.balanced_flows(self) -> List<F64> {
  total_cm3 = @cavities_cm3()
  var flows = List.filled(@channels.size, 0.0)
  for cavity in @cavities {
    for channel in cavity.route {
      flows[channel] += @flow_cm3_per_s * cavity.volume_cm3 / total_cm3
    }
  }

  flows
}

pub fn Mold.smallest_cavity_cm3(self) -> F64 {
  @cavities.map(cavity => F64(cavity.volume_cm3)).min() else panic("a mold has a cavity")
}

fn Channel.is_dead_end(self) -> Bool { @feeds is :channels([]) }

fn invalid_channel(name: Str, reason: Str) -> Invalid {
  Invalid { message: "channel \"{name}\": {reason}" }
}

fn invalid_cavity(entry: CavityEntry, reason: Str) -> Invalid {
  Invalid { message: "cavity \"{entry.name}\": {reason}" }
}

// Each channel has a cutter, and follows its feeder. To step down, its range is no wider at the
// top.
spec fn are_in_order(channels: [Channel], steps_down: Bool) -> Bool {
  every at, channel in channels {
    channel.narrowest <= channel.widest
      and if channel.feeder is some(feeder) {
        feeder < at and if steps_down { channel.widest <= channels[feeder].widest }
      }
  }
}

spec fn is_index_of(positions: Map<Text, Size>, channels: [Channel]) -> Bool {
  (every name, at in positions { at < channels.size and channels[at].name == name })
    and every channel in channels { positions.has(channel.name) }
}

// The channels that were there before are the same, apart from what they feed.
spec fn keeps_channels(before: [Channel], after: [Channel]) -> Bool {
  before.size <= after.size and every at, channel in before {
    identical(after[at], Channel { ..channel, feeds: after[at].feeds })
  }
}

fn add_channel(
  edit channels: List<Channel>,
  edit positions: Map<Text, Size>,
  entry: ChannelEntry,
  cutters_mm: [Thickness],
  steps_down: Bool,
) {
  spec at = (old channels).size
  proved require is_index_of(positions, channels)
  proved require every j in 0..cutters_mm.size {
    every i in 0..j { cutters_mm[i] <= cutters_mm[j] }
  }

  claim if succeeds {
    channels.size == at + 1 and keeps_channels(old channels, channels)
  }

  claim if succeeds {
    is_index_of(positions, channels) and not (old positions).has(entry.name)
  }

  claim if succeeds and are_in_order(old channels, steps_down) {
    are_in_order(channels, steps_down)
  }

  claim if succeeds { is_channel_of(channels[at], entry, old channels) }
  claim if succeeds {
    has_right_range(channels[at], entry, cutters_mm, old channels, steps_down)
  }

  name = entry.name
  if positions.has(name) { fail invalid_channel(name, "its name is used twice") }

  var feeder: Size? = none
  if entry.from is some(from) {
    position =
      positions.get(from) else fail invalid_channel(name, "no channel above it is named \"{from}\"")
    feeder = position
    count = channels.size
    if edit channels[position].feeds is :channels(fed) { fed.push(count) }
  } else if not channels.is_empty() {
    fail invalid_channel(name, "it needs a \"from\", since only the first channel is the sprue")
  }

  narrowest = cutters_mm.find_where(cutter => allows(entry, cutter))
    else fail invalid_channel(name, "no cutter fits it")
  var widest = cutters_mm.find_last_where(cutter => allows(entry, cutter))
    else panic("the narrowest cutter fits")
  if steps_down and feeder is some(position) {
    widest = min(widest, channels[position].widest)
    if widest < narrowest {
      limit = "with \"step_down\" it can be at most {cutters_mm[widest]} mm"
      fail invalid_channel(name, "no cutter fits it, since {limit}")
    }
  }

  positions[name] = channels.size
  channels.push(Channel {
    name,
    feeder,
    length_mm: entry.length_mm,
    narrowest,
    widest,
    feeds: :channels([]),
  })
}

fn allows(entry: ChannelEntry, cutter: Thickness) -> Bool {
  (entry.min_mm else cutter) <= cutter <= (entry.max_mm else cutter)
}

fn add_cavity(
  edit cavities: List<Cavity>,
  edit channels: List<Channel>,
  positions: Map<Text, Size>,
  entry: CavityEntry,
) {
  proved require is_index_of(positions, channels)
  claim channels.size == (old channels).size and keeps_channels(old channels, channels)
  claim if succeeds {
    cavities.size == (old cavities).size + 1
      and (every at, cavity in old cavities { identical(cavities[at], cavity) })
      and is_cavity_of(cavities[cavities.size - 1], entry, channels)
  }

  gate = positions.get(entry.from)
    else fail invalid_cavity(entry, "no channel is named \"{entry.from}\"")
  if not channels[gate].is_dead_end() {
    fail invalid_cavity(entry, "\"{entry.from}\" feeds something else, so give it its own gate")
  }

  channels[gate].feeds = :cavity(cavities.size)
  var route: List<Size> = [gate]
  while channels[route[route.size - 1]].feeder is some(feeder) {
    invariant every step in 1..route.size {
      route[step - 1] < channels.size and channels[route[step - 1]].feeder == route[step]
    }

    route.push(feeder)
  }

  cavities.push(Cavity { name: entry.name, route, volume_cm3: entry.volume_cm3, wall: entry.wall })
}
