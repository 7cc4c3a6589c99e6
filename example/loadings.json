{
  "van": {
    "wheelbase_mm": 3665,
    "tire_radius_mm": 355,
    "pitch_inertia_kg_m2": 7800,
    "front": {
      "load_kg": 1450, "unsprung_kg": 120,
      "spring_n_per_mm": 55, "damper_ns_per_m": 3200, "bump_mm": 90, "droop_mm": 100,
      "tire_n_per_mm": 320
    },
    "rear": {
      "load_kg": 1750, "unsprung_kg": 190,
      "spring_n_per_mm": 80, "damper_ns_per_m": 3800, "bump_mm": 90, "droop_mm": 100,
      "tire_n_per_mm": 380
    }
  },
  "instruments": [
    { "name": "Microscope", "mass_kg": 9.5, "behind_front_axle_mm": 1900, "shock_limit_g": 0.8 },
    { "name": "Analyzer", "mass_kg": 28, "behind_front_axle_mm": 3100, "shock_limit_g": 1.2 },
    { "name": "Vaccine fridge", "mass_kg": 55, "behind_front_axle_mm": 4000, "shock_limit_g": 2.5 }
  ],
  "loadings": [
    { "name": "Stocked", "front_load_kg": 1480, "rear_load_kg": 1900,
      "instruments": [{ "name": "Vaccine fridge", "mass_kg": 62 }] },
    { "name": "Empty", "front_load_kg": 1350, "rear_load_kg": 1350, "pitch_inertia_kg_m2": 6200,
      "instruments": [{ "name": "Vaccine fridge", "mass_kg": 40 }] }
  ],
  "routes": [
    {
      "name": "Out",
      "loadings": ["As weighed", "Stocked"],
      "stretches": [
        { "name": "Washboard", "length_m": 500, "limit_kmh": 80,
          "ripples": { "spacing_mm": 700, "depth_mm": 30 } },
        { "name": "Washouts", "length_m": 100, "limit_kmh": 30,
          "potholes": { "count": 2, "length_mm": 1900, "depth_mm": 65 } }
      ]
    },
    {
      "name": "Home",
      "stretches": [
        { "name": "Washouts", "length_m": 100, "limit_kmh": 30,
          "potholes": { "count": 2, "length_mm": 1900, "depth_mm": 65 } },
        { "name": "Washboard", "length_m": 500, "limit_kmh": 80,
          "ripples": { "spacing_mm": 700, "depth_mm": 30 } }
      ]
    }
  ]
}
