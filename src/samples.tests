// Molds that several modules' tests share.
import ./mold { Mold }
import ./mold_file

pub const remote_json: [u8] = embed "../examples/remote.json"

// A sprue that splits in two, with a melt that doesn't thin and cavities that don't resist.
pub const fork_json = """
  \{
    "machine": \{ "flow_cm3_per_s": 10, "max_pressure_mpa": 100 },
    "cutters_mm": [4, 2, 3, 2],
    "melt": [\{ "shear_per_s": 1, "viscosity_pa_s": 100 }],
    "channels": [
      \{ "name": "sprue", "length_mm": 50, "min_mm": 4 },
      \{ "name": "a", "from": "sprue", "length_mm": 20 },
      \{ "name": "b", "from": "sprue", "length_mm": 20, "max_mm": 3.5 }
    ],
    "cavities": [
      \{ "name": "big", "from": "a", "volume_cm3": 16 },
      \{ "name": "small", "from": "b", "volume_cm3": 1 }
    ]
  }
  """

pub fn mold_of(source: [u8]) -> Mold { Mold(mold_file.parse(source)) }
