// Plans for a van that has several loadings, or whose pitch inertia is estimated.
import server/scenarios
import ../input_files {
  analyzer, cones, eleven_cups, fridge, keeping, microscope, on_loop, on_routes, only_mounts,
  potholes, ripples, route, stocked, stretch, tar, weighing, with_loadings,
}
import ../main { expect_plan }

with scenarios

fn without_inertia(entered: Str) -> Text { entered.replace(`"pitch_inertia_kg_m2": 7800,`, "") }

// The example's instruments on the mounts that its plan gives them, in a van whose pitch inertia
// is left out.
fn guessed_van(loadings: Str = "null") -> Text {
  instruments = [
    keeping(microscope(), "Cone 6", 1.6, 18, 6, 36),
    keeping(analyzer(), "Cone 18", 4.5, 18, 18, 40),
    keeping(fridge(), "Cone 40", 10.0, 18, 40, 42),
  ]

  washouts = stretch("Washouts", 50, potholes(80, 2200, 65, count: 4))
  without_inertia(on_routes(instruments, [route("Loop", [washouts], loadings)]))
}

test "a card holds for the empty van too" {
  expected = """
    MOUNTS, with the worst that they meet at the cards' speeds
    Instrument  Mounts           Price  Shock (g)    Load (kg)   Travel (mm)
    Microscope  4 x Cone 6   R 1680.00  0.65 of 0.8  3.9 of 6    23.3 of 36
    Analyzer    4 x Cone 18  R 2040.00  1.01 of 1.2  14.0 of 18  29.7 of 40
    Total                    R 3720.00

    LOADINGS, with the worst that the mounts meet in each
    Loading     Instrument  Shock (g)    Load (kg)   Travel (mm)
    As weighed  Microscope  0.50 of 0.8  3.4 of 6    20.4 of 36
    As weighed  Analyzer    0.86 of 1.2  12.2 of 18  25.8 of 40
    Empty       Microscope  0.65 of 0.8  3.9 of 6    23.3 of 36
    Empty       Analyzer    1.01 of 1.2  14.0 of 18  29.7 of 40

    SPEED CARD: Loop, 0.26 km in 1 min
    Holds for: As weighed, Empty
    From km  Stretch       Limit  Drive at  Notes
       0.00  School track     40   40 km/h
       0.03  Tar              60   60 km/h
       0.23  Washouts         30   10 km/h  Wheels leave the ground. At 15, Microscope is shaken too hard (Empty).

    Simulated in steps of 100 microseconds.

    """
  stretches = [
    stretch("School track", 30, ripples(40, 1600, 35)),
    tar,
    stretch("Washouts", 30, potholes(30, 1900, 65)),
  ]

  van_alone = on_loop([microscope(), analyzer()], stretches)
  entered = with_loadings(van_alone, [weighing("Empty", 1350, 1350)])
  expect_plan(entered, only_mounts(["Cone 6", "Cone 18"]), expected)
}

test "the speed suits both loadings, which the lower of their own needn't" {
  expected = """
    MOUNTS, with the worst that they meet at the cards' speeds
    Instrument      Mounts          Price  Shock (g)    Load (kg)   Travel (mm)
    Vaccine fridge  4 x Cup 45  R 1040.00  1.56 of 2.5  35.2 of 45  13.1 of 18
    Total                       R 1040.00

    LOADINGS, with the worst that the mounts meet in each
    Loading     Instrument      Shock (g)    Load (kg)   Travel (mm)
    As weighed  Vaccine fridge  1.56 of 2.5  35.2 of 45  13.1 of 18
    Empty       Vaccine fridge  1.41 of 2.5  21.1 of 45  7.9 of 18

    SPEED CARD: Loop, 0.02 km in 1 min
    Holds for: As weighed, Empty
    From km  Stretch  Limit  Drive at  Notes
       0.00  Drift       40   30 km/h  At 35, Vaccine fridge overloads its mounts (As weighed).

    Simulated in steps of 100 microseconds.

    """
  van_alone = on_loop([fridge()], [stretch("Drift", 20, ripples(40, 1400, 30))])
  entered =
    with_loadings(van_alone, [weighing("Empty", 1350, 1350, masses: [("Vaccine fridge", 35)])])
  expect_plan(entered, only_mounts(["Cup 45"]), expected)
}

test "one mount has to suit an instrument at each of its masses" {
  expected = """
    MOUNTS, with the worst that they meet at the cards' speeds
    Instrument      Mounts           Price  Shock (g)    Load (kg)   Travel (mm)
    Vaccine fridge  4 x Cone 60  R 3360.00  2.04 of 2.5  45.4 of 60  28.8 of 42
    Total                        R 3360.00

    LOADINGS, with the worst that the mounts meet in each
    Loading     Instrument      Shock (g)    Load (kg)   Travel (mm)
    As weighed  Vaccine fridge  1.46 of 2.5  33.8 of 60  21.4 of 42
    Stocked     Vaccine fridge  1.42 of 2.5  45.4 of 60  28.8 of 42
    Empty       Vaccine fridge  2.04 of 2.5  30.4 of 60  19.2 of 42

    SPEED CARD: Loop, 0.04 km in 1 min
    Holds for: As weighed, Stocked, Empty
    From km  Stretch  Limit  Drive at  Notes
       0.00  Drift       30   30 km/h  Wheels leave the ground.

    Simulated in steps of 100 microseconds.

    """
  drift = stretch("Drift", 40, potholes(30, 1800, 55, count: 1))
  empty = weighing("Empty", 1350, 1350, masses: [("Vaccine fridge", 40)])
  entered = with_loadings(on_loop([fridge()], [drift]), [stocked, empty])
  catalog = only_mounts(["Cone 18", "Cup 45", "Cone 40"]) + "\nCone 60,15,18,60,42,840"
  expect_plan(entered, catalog, expected)
}

test "a route is only driven in the loadings that it names" {
  expected = """
    MOUNTS, with the worst that they meet at the cards' speeds
    Instrument  Mounts          Price  Shock (g)    Load (kg)  Travel (mm)
    Microscope  4 x Cone 6  R 1680.00  0.69 of 0.8  4.0 of 6   23.7 of 36
    Total                   R 1680.00

    LOADINGS, with the worst that the mounts meet in each
    Loading     Instrument  Shock (g)    Load (kg)  Travel (mm)
    As weighed  Microscope  0.69 of 0.8  4.0 of 6   23.7 of 36
    Crew only   Microscope  0.55 of 0.8  3.6 of 6   21.5 of 36
    Empty       Microscope  0.60 of 0.8  3.7 of 6   22.6 of 36

    SPEED CARD: Out, 0.01 km in 1 min
    Holds for: As weighed
    From km  Stretch       Limit  Drive at  Notes
       0.00  First drift      30   30 km/h  Avoid 11-25. Wheels leave the ground.
       0.01  Second drift     30   30 km/h  Avoid 9-22. Wheels leave the ground.

    SPEED CARD: Home, 0.01 km in 1 min
    Holds for: Crew only, Empty
    From km  Stretch       Limit  Drive at  Notes
       0.00  First drift      30    5 km/h  At 10, Microscope is shaken too hard (Crew only).
       0.01  Second drift     30   10 km/h  Wheels leave the ground. At 15, Microscope is shaken too hard (Empty).

    Simulated in steps of 100 microseconds.

    """
  drifts = [
    stretch("First drift", 7, potholes(30, 900, 70, count: 1)),
    stretch("Second drift", 5, potholes(30, 1100, 50, count: 1)),
  ]

  routes = [route("Out", drifts, `["As weighed"]`), route("Home", drifts, `["empty", "Crew only"]`)]
  entered = with_loadings(on_routes([microscope()], routes), [
    weighing("Crew only", 1400, 1500),
    weighing("Empty", 1350, 1350, inertia: 6200),
    weighing("Stocked", 1480, 1900),
  ])

  expect_plan(entered, only_mounts(["Cone 6"]), expected)
}

test "a heavy loading sits nearer its bump stops" {
  expected = """
    MOUNTS, with the worst that they meet at the cards' speeds
    Instrument  Mounts           Price  Shock (g)    Load (kg)   Travel (mm)
    Analyzer    4 x Cone 18  R 2040.00  0.81 of 1.2  11.9 of 18  25.3 of 40
    Total                    R 2040.00

    LOADINGS, with the worst that the mounts meet in each
    Loading          Instrument  Shock (g)    Load (kg)   Travel (mm)
    As weighed       Analyzer    0.81 of 1.2  11.6 of 18  24.9 of 40
    Water tank full  Analyzer    0.79 of 1.2  11.9 of 18  25.3 of 40

    SPEED CARD: Loop, 0.03 km in 1 min
    Holds for: As weighed, Water tank full
    From km  Stretch  Limit  Drive at  Notes
       0.00  Drift       60   10 km/h  Wheels leave the ground. At 15, Analyzer is shaken too hard (Water tank full).

    Simulated in steps of 100 microseconds.

    """
  drift = stretch("Drift", 30, potholes(60, 1800, 60))
  low = on_loop([analyzer()], [drift]).replace(`3800, "bump_mm": 90`, `3800, "bump_mm": 70`)
  entered = with_loadings(low, [weighing("Water tank full", 1500, 2500)])
  expect_plan(entered, only_mounts(["Cone 18"]), expected)
}

test "a plan says so if its pitch inertia was estimated" {
  expected = """
    MOUNTS, with the worst that they meet at the cards' speeds
    Instrument      Mounts               Price  Shock (g)    Load (kg)   Travel (mm)
    Microscope      4 x Cone 6 (kept)   R 0.00  0.63 of 0.8  3.9 of 6    23.3 of 36
    Analyzer        4 x Cone 18 (kept)  R 0.00  1.14 of 1.2  15.0 of 18  31.7 of 40
    Vaccine fridge  4 x Cone 40 (kept)  R 0.00  1.65 of 2.5  36.4 of 40  34.2 of 42
    Total                               R 0.00

    SPEED CARD: Loop, 0.05 km in 1 min
    From km  Stretch   Limit  Drive at  Notes
       0.00  Washouts     80   80 km/h  Avoid 21-25, 30-76. Wheels leave the ground.

    The pitch inertia was estimated, so these speeds may not be safe for the real van.
    Simulated in steps of 100 microseconds.

    """
  expect_plan(guessed_van(), cones, expected)
}

test "an estimated inertia doesn't count in a loading that no route uses" {
  expected = """
    MOUNTS, with the worst that they meet at the cards' speeds
    Instrument      Mounts               Price  Shock (g)    Load (kg)   Travel (mm)
    Microscope      4 x Cone 6 (kept)   R 0.00  0.66 of 0.8  3.9 of 6    23.6 of 36
    Analyzer        4 x Cone 18 (kept)  R 0.00  1.17 of 1.2  15.2 of 18  32.1 of 40
    Vaccine fridge  4 x Cone 40 (kept)  R 0.00  1.49 of 2.5  34.3 of 40  32.5 of 42
    Total                               R 0.00

    LOADINGS, with the worst that the mounts meet in each
    Loading   Instrument      Shock (g)    Load (kg)   Travel (mm)
    Measured  Microscope      0.66 of 0.8  3.9 of 6    23.6 of 36
    Measured  Analyzer        1.17 of 1.2  15.2 of 18  32.1 of 40
    Measured  Vaccine fridge  1.49 of 2.5  34.3 of 40  32.5 of 42

    SPEED CARD: Loop, 0.05 km in 1 min
    Holds for: Measured
    From km  Stretch   Limit  Drive at  Notes
       0.00  Washouts     80   30 km/h  Avoid 21-24. Wheels leave the ground. At 35, Analyzer is shaken too hard (Measured).

    Simulated in steps of 100 microseconds.

    """
  measured = weighing("Measured", 1450, 1750, inertia: 7800)
  entered = with_loadings(guessed_van(`["Measured"]`), [measured])
  expect_plan(entered, cones, expected)
}

test "guessed inertias don't end the warning, which comes before the one on combinations" {
  expected = """
    MOUNTS, with the worst that they meet at the cards' speeds
    Instrument      Mounts         Price  Shock (g)    Load (kg)   Travel (mm)
    Microscope      4 x Cup A   R 800.00  0.06 of 0.8  2.5 of 45   1.2 of 18
    Analyzer        4 x Cup A   R 800.00  0.14 of 1.2  8.0 of 45   3.9 of 18
    Vaccine fridge  4 x Cup A   R 800.00  0.28 of 2.5  17.7 of 45  8.6 of 18
    Total                      R 2400.00

    LOADINGS, with the worst that the mounts meet in each
    Loading     Instrument      Shock (g)    Load (kg)   Travel (mm)
    As weighed  Microscope      0.06 of 0.8  2.5 of 45   1.2 of 18
    As weighed  Analyzer        0.12 of 1.2  7.8 of 45   3.8 of 18
    As weighed  Vaccine fridge  0.23 of 2.5  16.9 of 45  8.3 of 18
    Low guess   Microscope      0.06 of 0.8  2.5 of 45   1.2 of 18
    Low guess   Analyzer        0.14 of 1.2  8.0 of 45   3.9 of 18
    Low guess   Vaccine fridge  0.28 of 2.5  17.7 of 45  8.6 of 18
    High guess  Microscope      0.06 of 0.8  2.5 of 45   1.2 of 18
    High guess  Analyzer        0.12 of 1.2  7.8 of 45   3.8 of 18
    High guess  Vaccine fridge  0.21 of 2.5  16.7 of 45  8.1 of 18

    SPEED CARD: Loop, 0.01 km in 1 min
    Holds for: As weighed, Low guess, High guess
    From km  Stretch  Limit  Drive at  Notes
       0.00  Village     10   10 km/h

    The pitch inertia was estimated, so these speeds may not be safe for the real van.
    Not every combination of mounts was tried, so a better plan may exist.
    Simulated in steps of 100 microseconds.

    """
  village = stretch("Village", 8, ripples(10, 450, 4))
  van_alone = without_inertia(on_loop([microscope(), analyzer(), fridge()], [village]))
  entered = with_loadings(van_alone, [
    weighing("Low guess", 1450, 1750, inertia: 6500),
    weighing("High guess", 1450, 1750, inertia: 11_000),
  ])

  expect_plan(entered, eleven_cups, expected)
}
