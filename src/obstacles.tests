import ./samples { cup, one_route, scope, stretch }
import ./study { Potholes }

fn explained(study: Study, catalog: [Mount]) -> List<Text> {
  explain(study, catalog, Screening(study, catalog, 1000))
}

test "each mount gets its reason, and an instrument that has a mount isn't mentioned" {
  holes = stretch(10, 15, potholes: Potholes { count: 1, length_mm: 900, depth_mm: 70.0 })
  fragile = Instrument { ..scope, name: "Balance", shock_limit_g: 0.1 }
  catalog = [
    cup,
    Mount { ..cup, name: "Weak", rating_kg: 2 },
    Mount { ..cup, name: "Slight", rating_kg: 2.6 },
    Mount { ..cup, name: "Shallow", travel_mm: 6.5 },
  ]

  nowhere = "no speed is safe on Loop, Test. At the gentlest, 5 km/h,"
  expect explained(one_route([scope, fragile], [holes]), catalog) == [
    "No mount suits Balance.",
    "  On Weak, it overloads its mounts even when parked.",
    "  On Cup, {nowhere} it is shaken too hard (0.49 g).",
    "  On Slight, {nowhere} it overloads its mounts (3.7 kg).",
    "  On Shallow, {nowhere} it bottoms out (7.0 mm).",
  ]
}

test "instruments that need different speeds are listed with them" {
  fridge = Instrument { ..scope, name: "Fridge" }
  study = one_route([scope, fridge], [stretch(100, 5), stretch(100, 20)])
  var screening = Screening(study, [cup], 1000)

  // Make up a resonance for each: the scope's above 10 km/h, and the fridge's below 20.
  var trials = copy screening.trials
  for edit run in trials[0][1].runs {
    if run.kmh > 10 { run.peaks[0].shock_g = 9.0 }
    if run.kmh < 20 { run.peaks[1].shock_g = 9.0 }
  }

  screening.learn([0, 1], trials)
  expect screening.propose() is none
  expect explain(study, [cup], screening) == [
    "Each instrument has mounts that would do, but they can't share a speed on every stretch.",
    "  On Loop, Test, Scope needs 5-10 km/h.",
    "  On Loop, Test, Fridge needs 20 km/h.",
  ]
}
