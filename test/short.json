{
  "van": {
    "wheelbase_mm": 3600, "tire_radius_mm": 350,
    "front": { "load_kg": 1600, "unsprung_kg": 150, "spring_n_per_mm": 60, "damper_ns_per_m": 3500,
      "bump_mm": 90, "droop_mm": 100, "tire_n_per_mm": 350 },
    "rear": { "load_kg": 2100, "unsprung_kg": 200, "spring_n_per_mm": 85, "damper_ns_per_m": 3500,
      "bump_mm": 90, "droop_mm": 100, "tire_n_per_mm": 350 }
  },
  "instruments": [
    { "name": "Scope", "mass_kg": 10, "behind_front_axle_mm": 1800, "shock_limit_g": 1 },
    { "name": "Fridge", "mass_kg": 30, "behind_front_axle_mm": 3500, "mounts": 6, "shock_limit_g": 3 }
  ],
  "routes": [
    { "name": "North", "stretches": [
      { "name": "Tar", "length_m": 2500, "limit_kmh": 33 },
      { "name": "Washboard", "length_m": 20, "limit_kmh": 60,
        "ripples": { "spacing_mm": 700, "depth_mm": 35 } }
    ] },
    { "name": "South", "stretches": [
      { "name": "Drift", "length_m": 10, "limit_kmh": 40,
        "potholes": { "count": 1, "length_mm": 900, "depth_mm": 70 } }
    ] }
  ]
}
