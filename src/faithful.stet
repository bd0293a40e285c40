// What it means for a mold to be the one that its file describes. Only claims use these.
part of mold

pub spec fn Mold.is_described_by(self, file: MoldFile) -> Bool {
  identical(@flow_cm3_per_s, file.machine.flow_cm3_per_s)
    and identical(@max_pressure_mpa, file.machine.max_pressure_mpa)
    and (if file.together_s is some(together_s) { @together == together_s })
    and (if file.together_percent is some(percent) { @together == percent })
    and @margin == if @switch is none { 0.001 * (@cavities_cm3() / @flow_cm3_per_s) } else { 0.1 }
    and identical(@switch, file.machine.switch)
    and (if @switch is some(switch) { switch.hold_mpa <= @max_pressure_mpa })
    and @steps_down == (file.step_down == true)
    and identical(@melt.points, file.melt)
    and (every cutter in @cutters_mm { file.cutters_mm.has(cutter) })
    and (every cutter in file.cutters_mm { @cutters_mm.has(cutter) })
    and (every j in 0..@cutters_mm.size {
      every i in 0..j { @cutters_mm[i] < @cutters_mm[j] }
    })
    and @channels.size == file.channels.size
    and are_channels_of(@channels, file, @cutters_mm)
    and @cavities.size == file.cavities.size
    and every at, cavity in @cavities { is_cavity_of(cavity, file.cavities[at], @channels) }
}

// The channels are the first of the file's, and a name means just one of them.
spec fn are_channels_of(channels: [Channel], file: MoldFile, cutters_mm: [Thickness]) -> Bool {
  entries = file.channels
  channels.size <= entries.size
    and (every at, channel in channels {
      is_channel_of(channel, entries[at], channels)
        and has_right_range(channel, entries[at], cutters_mm, channels, file.step_down == true)
    })
    and every later in 0..channels.size {
      every earlier in 0..later { entries[earlier].name != entries[later].name }
    }
}

spec fn is_channel_of(channel: Channel, entry: ChannelEntry, channels: [Channel]) -> Bool {
  channel.name == entry.name
    and identical(channel.length_mm, entry.length_mm)
    and match channel.feeder {
      some(feeder) => feeder < channels.size and entry.from == channels[feeder].name
      none => entry.from is none
    }
}

// The channel's range has all the cutters that the file allows it, and no others. To step down, it
// leaves out those that are wider than any in its feeder's range.
spec fn has_right_range(
  channel: Channel,
  entry: ChannelEntry,
  cutters_mm: [Thickness],
  channels: [Channel],
  steps_down: Bool,
) -> Bool {
  every at, cutter in cutters_mm {
    (channel.narrowest <= at <= channel.widest)
      == (is_within_limits(entry, cutter)
        and if steps_down and channel.feeder is some(feeder) {
          feeder < channels.size and at <= channels[feeder].widest
        })
  }
}

pub spec fn is_within_limits(entry: ChannelEntry, diameter_mm: F64) -> Bool {
  (if entry.min_mm is some(min_mm) { diameter_mm >= min_mm })
    and (if entry.max_mm is some(max_mm) { diameter_mm <= max_mm })
}

spec fn is_cavity_of(cavity: Cavity, entry: CavityEntry, channels: [Channel]) -> Bool {
  cavity.name == entry.name
    and identical(cavity.volume_cm3, entry.volume_cm3)
    and identical(cavity.wall, entry.wall)
    and is_route(cavity.route, channels)
    and channels[cavity.route[0]].name == entry.from
}

// It goes from each channel to its feeder, all the way to one that has none.
spec fn is_route(route: [Size], channels: [Channel]) -> Bool {
  route.size > 0
    and (every channel in route { channel < channels.size })
    and every step, channel in route { channels[channel].feeder == route.get(step + 1) }
}

// The harm in cutting ranges short: losing a design that the file allows, and that steps down.
pub proof fn no_design_is_lost(mold: Mold, file: MoldFile, design: [Size]) {
  require mold.is_described_by(file), keeps_to_limits(mold, file, design), mold.is_stepped(design)
  claim mold.allows(design)

  prove every at in 0..design.size {
    mold.channels[at].narrowest <= design[at] <= mold.channels[at].widest
  }
}

spec fn keeps_to_limits(mold: Mold, file: MoldFile, design: [Size]) -> Bool {
  design.size == file.channels.size and every at, cutter in design {
    cutter < mold.cutters_mm.size and is_within_limits(file.channels[at], mold.cutters_mm[cutter])
  }
}
