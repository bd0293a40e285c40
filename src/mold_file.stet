// The JSON file that describes a mold, as it's written. src/mold checks how its parts fit together.
import json { Json }
import ./melt

// These ranges are far wider than any mold's. They keep the filling's numbers inside an F32.
pub type Length = F64 where 0.01 <= it <= 10_000.0, "must be from 0.01 to 10000"
pub type Thickness = F64 where 0.05 <= it <= 100.0, "must be from 0.05 to 100"
pub type Volume = F64 where 0.001 <= it <= 100_000.0, "must be from 0.001 to 100000"
pub type Flow = F64 where 0.01 <= it <= 100_000.0, "must be from 0.01 to 100000"

pub type Pressure = F64 where it > 0.0, "must be above 0"
pub type Seconds = F64 where it >= 0.0, "can't be negative"
pub type Percent = F64 where 0.0 <= it <= 100.0, "must be from 0 to 100"
pub type SwitchPercent = F64 where 50.0 <= it <= 99.0, "must be from 50 to 99"
pub type HoldPressure = F64 where it >= 1.0, "must be from 1 to the machine's limit"
pub type Name = Text where not it.is_blank(), "can't be blank"

pub data MoldFile is Json {
  machine: Machine,
  cutters_mm: List<Thickness>,
  step_down: Bool? = none,
  melt: List<melt.Point>,
  channels: List<ChannelEntry>,
  cavities: List<CavityEntry>,
  together_s: Seconds?,
  together_percent: Percent? = none,
}

pub data Machine is Json {
  flow_cm3_per_s: Flow,
  max_pressure_mpa: Pressure,
  switch: Switch? = none,
}

// The machine changes to a holding pressure once it has delivered the channels' volume and this
// much of the cavities'.
pub data Switch is Json { at_percent: SwitchPercent, hold_mpa: HoldPressure }

pub data ChannelEntry is Json {
  name: Name,
  from: Text?,
  length_mm: Length,
  min_mm: Thickness?,
  max_mm: Thickness?,
}

pub data CavityEntry is Json { name: Name, from: Text, volume_cm3: Volume, wall: Wall? }

// A cavity with a wall resists the flow as a flat slit does. One without takes it freely.
pub data Wall is Json { thickness_mm: Thickness, flow_length_mm: Length }

pub fn parse(source: [u8]) -> MoldFile {
  json.decode_strict<MoldFile>(source, accepts_non_finite: false)
}
