{
  "van": {
    "wheelbase_mm": 3665,
    "tire_radius_mm": 355,
    "pitch_inertia_kg_m2": 7800,
    "front": {
      "load_kg": 1450, "unsprung_kg": 120,
      "spring_n_per_mm": 55, "damper_ns_per_m": 3200, "bump_mm": 90, "droop_mm": 100,
      "tire_n_per_mm": 320
    },
    "rear": {
      "load_kg": 1750, "unsprung_kg": 190,
      "spring_n_per_mm": 80, "damper_ns_per_m": 3800, "bump_mm": 90, "droop_mm": 100,
      "tire_n_per_mm": 380
    }
  },
  "instruments": [
    { "name": "Microscope", "mass_kg": 9.5, "behind_front_axle_mm": 1900, "shock_limit_g": 0.8 },
    { "name": "Analyzer", "mass_kg": 28, "behind_front_axle_mm": 3100, "shock_limit_g": 1.2 },
    { "name": "Vaccine fridge", "mass_kg": 55, "behind_front_axle_mm": 4000, "shock_limit_g": 2.5,
      "keep": { "name": "Cone 40", "stiffness_n_per_mm": 10, "damping_percent": 18,
                "rating_kg": 40, "travel_mm": 42 } }
  ],
  "routes": [
    {
      "name": "Ngqeleni loop",
      "stretches": [
        { "name": "District road", "length_m": 4000, "limit_kmh": 80,
          "ripples": { "spacing_mm": 900, "depth_mm": 20 },
          "potholes": { "count": 15, "length_mm": 500, "depth_mm": 40 } },
        { "name": "School track", "length_m": 900, "limit_kmh": 60,
          "ripples": { "spacing_mm": 1400, "depth_mm": 55 } },
        { "name": "Washouts", "length_m": 300, "limit_kmh": 60,
          "potholes": { "count": 6, "length_mm": 2500, "depth_mm": 85 } }
      ]
    }
  ]
}
