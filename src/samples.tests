// Molds that several modules' tests share.
import ./melt { Point }
import ./mold { Mold }
import ./mold_file { CavityEntry, ChannelEntry, Machine, MoldFile, Switch, Thickness, Wall }

const no_limit_mpa = 1e30

pub const remote_json: [u8] = embed "../examples/remote.json"

// A sprue that splits in two, with a melt that doesn't thin and cavities that don't resist.
pub const fork_json = """
  \{
    "machine": \{ "flow_cm3_per_s": 10, "max_pressure_mpa": 100 },
    "cutters_mm": [4, 2, 3, 2],
    "melt": [\{ "shear_per_s": 1, "viscosity_pa_s": 100 }],
    "channels": [
      \{ "name": "sprue", "length_mm": 50, "min_mm": 4 },
      \{ "name": "a", "from": "sprue", "length_mm": 20 },
      \{ "name": "b", "from": "sprue", "length_mm": 20, "max_mm": 3.5 }
    ],
    "cavities": [
      \{ "name": "big", "from": "a", "volume_cm3": 16 },
      \{ "name": "small", "from": "b", "volume_cm3": 1 }
    ]
  }
  """

pub fn with_switch(source: [u8], at_percent: F64, hold_mpa: F64) -> Text {
  switch = "\"switch\": \{ \"at_percent\": {at_percent}, \"hold_mpa\": {hold_mpa} }"
  (source.utf8() else panic("it's text")).replace(`"flow_cm3`, "{switch}, \"flow_cm3")
}

pub fn with_step_down(source: [u8], value: Str = "true") -> Text {
  (source.utf8() else panic("it's text")).replace(`"melt"`, "\"step_down\": {value}, \"melt\"")
}

pub fn mold_of(source: [u8]) -> Mold { Mold(mold_file.parse(source)) }

// A mold with just one design. A point is its shear rate and viscosity, a channel is its feeder,
// length and diameter, and a cavity is its gate, volume and wall.
pub fn fixed_file(
  flow_cm3_per_s: F64,
  points: [(F64, F64)],
  channels: [(Int?, F64, F64)],
  cavities: [(Int, F64, Wall?)],
) -> MoldFile {
  MoldFile {
    machine: Machine { flow_cm3_per_s, max_pressure_mpa: no_limit_mpa },
    cutters_mm: channels.map(channel => Thickness(channel.2)),
    melt: points.map(((shear_per_s, viscosity_pa_s)) => Point { shear_per_s, viscosity_pa_s }),
    channels: List.filled_by(channels.size, at => {
      (feeder, length_mm, diameter_mm) = channels[at]
      from = feeder.map(position => "c{position}")
      ChannelEntry { name: "c{at}", from, length_mm, min_mm: diameter_mm, max_mm: diameter_mm }
    }),
    cavities: cavities.map(((gate, volume_cm3, wall)) => {
      CavityEntry { name: "part-c{gate}", from: "c{gate}", volume_cm3, wall }
    }),
    together_s: none,
  }
}

// A mold whose channels may have any cutter, with a melt that doesn't thin and cavities that don't
// resist. A channel is its name, its feeder and its length, and a cavity is its name, its gate and
// its volume.
pub fn named_file(
  take cutters_mm: List<Thickness>,
  channels: [(Str, Str?, F64)],
  cavities: [(Str, Str, F64)],
  limit_mpa: F64 = 100.0,
) -> MoldFile {
  MoldFile {
    machine: Machine { flow_cm3_per_s: 10.0, max_pressure_mpa: limit_mpa },
    cutters_mm,
    melt: [Point { shear_per_s: 100.0, viscosity_pa_s: 100.0 }],
    channels: channels.map(((name, from, length_mm)) => {
      ChannelEntry { name, from, length_mm, min_mm: none, max_mm: none }
    }),
    cavities: cavities.map(((name, from, volume_cm3)) => {
      CavityEntry { name, from, volume_cm3, wall: none }
    }),
    together_s: none,
  }
}

// A sprue that splits into a short runner for a lid, and a long one for a tray.
pub fn lid_and_tray_file(
  take cutters_mm: List<Thickness>,
  tray_cm3: F64 = 8.0,
  limit_mpa: F64 = 100.0,
) -> MoldFile {
  named_file(
    cutters_mm,
    [("sprue", none, 20.0), ("left", "sprue", 30.0), ("right", "sprue", 50.0)],
    [("lid", "left", 4.0), ("tray", "right", tray_cm3)],
    limit_mpa,
  )
}

// Like a real mold, its melt thins and its cavities have walls. The names are those of the sprue,
// the two runners and the two cavities.
pub fn walled_file(names: [Str; 5] = ["sprue", "left", "right", "lid", "tray"]) -> MoldFile {
  [sprue, left, right, lid, tray] = names
  var file = named_file(
    [2.0, 2.5, 3.0, 4.0],
    [(sprue, none, 50.0), (left, sprue, 30.0), (right, sprue, 45.0)],
    [(lid, left, 5.0), (tray, right, 9.0)],
  )
  file.melt = mold_file.parse(remote_json).melt
  file.channels[0].min_mm = 4.0
  file.cavities[0].wall = Wall { thickness_mm: 1.8, flow_length_mm: 60.0 }
  file.cavities[1].wall = Wall { thickness_mm: 2.0, flow_length_mm: 90.0 }
  file
}

// A 4 mm sprue with a 1 mm gate for each cavity, so they share the flow evenly until one is full.
// The whole flow takes 25 / pi MPa in the sprue, and 128 / pi in a gate. A gate may also have any
// cutter up to 2 mm that's added to the file. A cavity is its name and its volume.
pub fn gated_file(
  cavities: [(Str, F64)],
  switch: Switch? = none,
  limit_mpa: F64 = no_limit_mpa,
) -> MoldFile {
  var file = named_file([4.0, 1.0], [("sprue", none, 50.0)], [], limit_mpa)
  file.machine.switch = switch
  file.channels[0].min_mm = 4.0
  for (name, volume_cm3) in cavities {
    gate = "{name} gate"
    file.channels.push(ChannelEntry {
      name: gate,
      from: "sprue",
      length_mm: 1.0,
      min_mm: none,
      max_mm: 2.0,
    })

    file.cavities.push(CavityEntry { name, from: gate, volume_cm3, wall: none })
  }

  file
}

// A mold of one design, for a lid and a tray. The lid's gate is 1 mm, and the tray's is wider. Its
// melt doesn't thin, but has a second point, so the curve ends there.
pub fn sheared_file(volumes_cm3: (F64, F64), tray_gate_mm: F64, last_shear_per_s: F64) -> MoldFile {
  var file = gated_file([("lid", volumes_cm3.0), ("tray", volumes_cm3.1)], limit_mpa: 100.0)
  file.cutters_mm.push(tray_gate_mm)
  file.channels[1].max_mm = 1.0
  file.channels[2].min_mm = tray_gate_mm
  file.melt.push(Point { shear_per_s: last_shear_per_s, viscosity_pa_s: 100.0 })
  file
}

// One cavity at the end of a row of channels, which must step down.
pub fn chain_file(channel_count: Size, cutter_count: Size) -> MoldFile {
  channels =
    List.filled_by(channel_count, at => (if at > 0 { some(at - 1) } else { none }, 5.0, 2.0))
  var file = fixed_file(10.0, [(100.0, 100.0)], channels, [(channel_count - 1, 10.0, none)])
  for edit channel in file.channels { (channel.min_mm, channel.max_mm) = (none, none) }
  file.cutters_mm = List.filled_by(cutter_count, at => Thickness(2.0 + F64(at) / 100.0))
  file.step_down = true
  file
}
