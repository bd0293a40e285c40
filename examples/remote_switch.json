{
  "machine": { "flow_cm3_per_s": 40, "max_pressure_mpa": 110,
               "switch": { "at_percent": 98, "hold_mpa": 60 } },
  "cutters_mm": [0.8, 1, 1.2, 1.5, 1.8, 2, 2.5, 3, 3.5, 4, 4.5, 5, 6, 7, 8],
  "melt": [
    { "shear_per_s": 10, "viscosity_pa_s": 2400 },
    { "shear_per_s": 100, "viscosity_pa_s": 900 },
    { "shear_per_s": 1000, "viscosity_pa_s": 220 },
    { "shear_per_s": 10000, "viscosity_pa_s": 44 },
    { "shear_per_s": 100000, "viscosity_pa_s": 8.5 }
  ],
  "channels": [
    { "name": "sprue", "length_mm": 60, "min_mm": 5, "max_mm": 6 },
    { "name": "left", "from": "sprue", "length_mm": 45, "min_mm": 3 },
    { "name": "right", "from": "sprue", "length_mm": 55, "min_mm": 3 },
    { "name": "top runner", "from": "left", "length_mm": 30, "min_mm": 2.5 },
    { "name": "top gate", "from": "top runner", "length_mm": 1, "max_mm": 2.5 },
    { "name": "door runner", "from": "left", "length_mm": 50, "min_mm": 2 },
    { "name": "door gate", "from": "door runner", "length_mm": 1, "max_mm": 2 },
    { "name": "base runner", "from": "right", "length_mm": 30, "min_mm": 2.5 },
    { "name": "base gate", "from": "base runner", "length_mm": 1, "max_mm": 2.5 },
    { "name": "button runner", "from": "right", "length_mm": 60, "min_mm": 2 },
    { "name": "button gate", "from": "button runner", "length_mm": 1, "max_mm": 2 }
  ],
  "cavities": [
    { "name": "top shell", "from": "top gate", "volume_cm3": 18,
      "wall": { "thickness_mm": 2, "flow_length_mm": 140 } },
    { "name": "battery door", "from": "door gate", "volume_cm3": 4.5,
      "wall": { "thickness_mm": 1.6, "flow_length_mm": 60 } },
    { "name": "base shell", "from": "base gate", "volume_cm3": 24,
      "wall": { "thickness_mm": 2.2, "flow_length_mm": 140 } },
    { "name": "button frame", "from": "button gate", "volume_cm3": 2.2,
      "wall": { "thickness_mm": 1.5, "flow_length_mm": 45 } }
  ]
}
