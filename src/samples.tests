// Molds that several modules' tests share.
import ./melt { Point }
import ./mold { Mold }
import ./mold_file { CavityEntry, ChannelEntry, Machine, MoldFile, Switch, Wall }

pub const remote_json: [u8] = embed "../examples/remote.json"

// A sprue that splits in two, with a melt that doesn't thin and cavities that don't resist.
pub const fork_json = """
  \{
    "machine": \{ "flow_cm3_per_s": 10, "max_pressure_mpa": 100 },
    "cutters_mm": [4, 2, 3, 2],
    "melt": [\{ "shear_per_s": 1, "viscosity_pa_s": 100 }],
    "channels": [
      \{ "name": "sprue", "length_mm": 50, "min_mm": 4 },
      \{ "name": "a", "from": "sprue", "length_mm": 20 },
      \{ "name": "b", "from": "sprue", "length_mm": 20, "max_mm": 3.5 }
    ],
    "cavities": [
      \{ "name": "big", "from": "a", "volume_cm3": 16 },
      \{ "name": "small", "from": "b", "volume_cm3": 1 }
    ]
  }
  """

pub fn with_switch(source: [u8], at_percent: F64, hold_mpa: F64) -> Text {
  switch = "\"switch\": \{ \"at_percent\": {at_percent}, \"hold_mpa\": {hold_mpa} }"
  (source.utf8() else panic("it's text")).replace(`"flow_cm3`, "{switch}, \"flow_cm3")
}

pub fn with_step_down(source: [u8], value: Str = "true") -> Text {
  (source.utf8() else panic("it's text")).replace(`"melt"`, "\"step_down\": {value}, \"melt\"")
}

pub fn mold_of(source: [u8]) -> Mold { Mold(mold_file.parse(source)) }

// A mold with just one design. A point is its shear rate and viscosity, a channel is its feeder,
// length and diameter, and a cavity is its gate, volume and wall.
pub fn fixed_file(
  flow_cm3_per_s: F64,
  points: [(F64, F64)],
  channels: [(Int?, F64, F64)],
  cavities: [(Int, F64, Wall?)],
) -> MoldFile {
  MoldFile {
    machine: Machine { flow_cm3_per_s, max_pressure_mpa: 1e30 },
    cutters_mm: channels.map(channel => mold_file.Thickness(channel.2)),
    melt: points.map(((shear_per_s, viscosity_pa_s)) => Point { shear_per_s, viscosity_pa_s }),
    channels: List.filled_by(channels.size, at => {
      (feeder, length_mm, diameter_mm) = channels[at]
      from = feeder.map(position => "c{position}")
      ChannelEntry { name: "c{at}", from, length_mm, min_mm: diameter_mm, max_mm: diameter_mm }
    }),
    cavities: cavities.map(((gate, volume_cm3, wall)) => {
      CavityEntry { name: "part-c{gate}", from: "c{gate}", volume_cm3, wall }
    }),
    together_s: none,
  }
}

// Two cavities on equal gates, which share the flow evenly until one is full. The whole flow takes
// 25 / pi MPa in the sprue, and 128 / pi in a gate.
pub fn two_gates_file(volumes_cm3: (F64, F64), switch: Switch) -> MoldFile {
  var file = fixed_file(
    10.0,
    [(100.0, 100.0)],
    [(none, 50.0, 4.0), (0, 1.0, 1.0), (0, 1.0, 1.0)],
    [(1, volumes_cm3.0, none), (2, volumes_cm3.1, none)],
  )
  file.machine.switch = switch
  file
}

// One cavity at the end of a row of channels, which must step down.
pub fn chain_file(channel_count: Size, cutter_count: Size) -> MoldFile {
  channels =
    List.filled_by(channel_count, at => (if at > 0 { some(at - 1) } else { none }, 5.0, 2.0))
  var file = fixed_file(10.0, [(100.0, 100.0)], channels, [(channel_count - 1, 10.0, none)])
  for edit channel in file.channels { (channel.min_mm, channel.max_mm) = (none, none) }
  file.cutters_mm = List.filled_by(cutter_count, at => mold_file.Thickness(2.0 + F64(at) / 100.0))
  file.step_down = true
  file
}
