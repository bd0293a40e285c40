// The shapes that melt flows through: round channels, and cavities that are flat slits.
import math { pi }
import ./melt
import ./mold { Cavity, Mold }
import ./mold_file { Switch }

// For each channel, the position of its cutter in the mold's list.
pub type Design = List<Size>

pub data Passage {
  volume_cm3: F64,
  shear_per_cm3: F64,  // The shear rate at the wall for a flow of 1 cm3/s.
  drag: F64,  // The pressure lost along the whole passage, as a multiple of the wall's stress.
}

pub fn of_channel(mold: Mold, channel: Size, cutter: Size) -> Passage {
  length = mold.channels[channel].length_mm
  diameter = mold.cutters_mm[cutter]
  Passage {
    volume_cm3: pi / 4.0 * diameter * diameter * length / 1000.0,
    shear_per_cm3: 32.0 * 1000.0 / (pi * diameter * diameter * diameter),
    drag: 4.0 * length / diameter,
  }
}

pub fn of_cavity(cavity: Cavity) -> Passage {
  volume_cm3 = cavity.volume_cm3
  wall = cavity.wall else return Passage { volume_cm3, shear_per_cm3: 0.0, drag: 0.0 }
  thickness = wall.thickness_mm
  width = volume_cm3 * 1000.0 / (thickness * wall.flow_length_mm)
  Passage {
    volume_cm3,
    shear_per_cm3: 6.0 * 1000.0 / (width * thickness * thickness),
    drag: 2.0 * wall.flow_length_mm / thickness,
  }
}

// The pressure in MPa that's lost along the passage when it's full.
pub fn Passage.loss(self, curve: melt.Curve, flow_cm3_per_s: F64) -> F64 {
  @drag * curve.stress(@shear_per_cm3 * flow_cm3_per_s)
}

// What a channel would lose with each of the mold's cutters.
pub fn losses_by_cutter(mold: Mold, channel: Size, flow_cm3_per_s: F64) -> List<F64> {
  List.filled_by(mold.cutters_mm.size, cutter => {
    of_channel(mold, channel, cutter).loss(mold.melt, flow_cm3_per_s)
  })
}

// The volume of the design's cylinders. Keep this formula apart from `of_channel`'s.
pub spec fn channels_cm3(mold: Mold, design: [Size]) -> F64 {
  cutter = design.last() else return 0.0
  length = mold.channels.get(design.size - 1)?.length_mm else return F64.nan()
  diameter = mold.cutters_mm.get(cutter) else return F64.nan()
  channels_cm3(mold, design[..design.size - 1]) + pi / 4.0 * diameter * diameter * length / 1000.0
}

// The plastic that's left in the channels, and thrown away after each shot.
pub fn waste_cm3(mold: Mold, design: [Size]) -> F64 {
  claim identical(result, channels_cm3(mold, design))

  var total = 0.0
  for channel, cutter in design { total += of_channel(mold, channel, cutter).volume_cm3 }

  total
}

pub fn shot_cm3(mold: Mold, waste_cm3: F64) -> F64 { waste_cm3 + mold.cavities_cm3() }

// How long a shot takes at the machine's whole flow.
pub fn shot_s(mold: Mold, waste_cm3: F64) -> F64 { shot_cm3(mold, waste_cm3) / mold.flow_cm3_per_s }

pub fn switch_s(mold: Mold, switch: Switch, waste_cm3: F64) -> F64 {
  (waste_cm3 + switch.at_percent / 100.0 * mold.cavities_cm3()) / mold.flow_cm3_per_s
}

// A filling finds the switch by this, since a clock's rounding can be more than a small cavity
// takes.
pub fn room_at_switch_cm3(mold: Mold, switch: Switch) -> F64 {
  (1.0 - switch.at_percent / 100.0) * mold.cavities_cm3()
}
