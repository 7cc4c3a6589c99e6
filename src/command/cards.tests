// The speeds on the command's cards, on one stretch and where stretches join.
import server/scenarios
import ../input_files {
  analyzer, cones, cup_and_cones, fridge, microscope, on_loop, on_routes, only_mounts, potholes,
  ripples, route, smooth, stretch,
}
import ../main { expect_plan }

with scenarios

fn one_pothole(name: Str, length_m: Int) -> Text {
  stretch(name, length_m, potholes(30, 2500, 60, count: 1))
}

test "the speeds to avoid include those between the multiples of 5" {
  expected = """
    MOUNTS, with the worst that they meet at the cards' speeds
    Instrument      Mounts           Price  Shock (g)    Load (kg)   Travel (mm)
    Microscope      4 x Cone 6   R 1680.00  0.45 of 0.8  3.4 of 6    20.5 of 36
    Analyzer        4 x Cone 18  R 2040.00  0.84 of 1.2  12.9 of 18  27.2 of 40
    Vaccine fridge  4 x Cone 40  R 2760.00  1.33 of 2.5  32.0 of 40  30.1 of 42
    Total                        R 6480.00

    SPEED CARD: Loop, 0.10 km in 1 min
    From km  Stretch         Limit  Drive at  Notes
       0.00  River crossing     40   40 km/h  Avoid 9-29. Wheels leave the ground.

    Simulated in steps of 100 microseconds.

    """
  crossing = stretch("River crossing", 100, potholes(40, 900, 80, count: 3))
  entered = on_loop([microscope(), analyzer(), fridge()], [crossing])
  expect_plan(entered, cones, expected)
}

test "a posted limit is the card's speed if it's safe, even under 5 km/h or between the fives" {
  expected = """
    MOUNTS, with the worst that they meet at the cards' speeds
    Instrument      Mounts           Price  Shock (g)    Load (kg)   Travel (mm)
    Microscope      4 x Cone 6   R 1680.00  0.67 of 0.8  3.7 of 6    22.4 of 36
    Analyzer        4 x Cone 18  R 2040.00  1.11 of 1.2  14.8 of 18  31.1 of 40
    Vaccine fridge  4 x Cone 40  R 2760.00  1.50 of 2.5  34.4 of 40  32.4 of 42
    Total                        R 6480.00

    SPEED CARD: Loop, 0.34 km in 1 min
    From km  Stretch    Limit  Drive at  Notes
       0.00  Farm gate      4    4 km/h
       0.01  Tar           47   47 km/h
       0.31  Washouts      33   33 km/h  Wheels leave the ground.

    Simulated in steps of 100 microseconds.

    """
  ripples_and_potholes =
    ripples(33, 800, 10) + `, "potholes": {"count": 2, "length_mm": 2400, "depth_mm": 60}`
  entered = on_loop(
    [microscope(), analyzer(), fridge()],
    [
      stretch("Farm gate", 10, potholes(4, 900, 80, count: 1)),
      stretch("Tar", 300, smooth(47)),
      stretch("Washouts", 30, ripples_and_potholes),
    ],
  )

  expect_plan(entered, cones, expected)
}

test "40 km of tar with one pothole is planned without delay" {
  expected = """
    MOUNTS, with the worst that they meet at the cards' speeds
    Instrument      Mounts           Price  Shock (g)    Load (kg)   Travel (mm)
    Microscope      4 x Cone 6   R 1680.00  0.74 of 0.8  4.0 of 6    24.0 of 36
    Analyzer        4 x Cone 18  R 2040.00  1.16 of 1.2  13.7 of 18  29.4 of 40
    Vaccine fridge  4 x Cone 40  R 2760.00  1.54 of 2.5  31.3 of 40  29.1 of 42
    Total                        R 6480.00

    SPEED CARD: Loop, 40.00 km in 160 min
    From km  Stretch  Limit  Drive at  Notes
       0.00  Tar        100   15 km/h  Avoid 9-10. Wheels leave the ground. At 20, Microscope is shaken too hard.

    Simulated in steps of 100 microseconds.

    """
  long_tar = stretch("Tar", 40_000, potholes(100, 2500, 85, count: 1))
  entered = on_loop([microscope(), analyzer(), fridge()], [long_tar])
  expect_plan(entered, cones, expected)
}

test "a stretch is slowed for the bounce that the one before leaves" {
  expected = """
    MOUNTS, with the worst that they meet at the cards' speeds
    Instrument      Mounts           Price  Shock (g)    Load (kg)   Travel (mm)
    Microscope      4 x Cone 6   R 1680.00  0.72 of 0.8  3.7 of 6    22.5 of 36
    Analyzer        4 x Cone 18  R 2040.00  0.90 of 1.2  13.3 of 18  28.2 of 40
    Vaccine fridge  4 x Cup 45   R 1040.00  1.97 of 2.5  40.9 of 45  15.2 of 18
    Total                        R 4760.00

    SPEED CARD: Loop, 0.11 km in 1 min
    From km  Stretch       Limit  Drive at  Notes
       0.00  Tar              30   30 km/h
       0.10  First drift      30   30 km/h  Wheels leave the ground.
       0.11  Second drift     30   15 km/h  Wheels leave the ground. At 20, Microscope is shaken too hard.

    Simulated in steps of 100 microseconds.

    """
  stretches = [
    stretch("Tar", 102, smooth(30)),
    one_pothole("First drift", 5),
    one_pothole("Second drift", 5),
  ]
  entered = on_loop([microscope(), analyzer(), fridge()], stretches)
  expect_plan(entered, cup_and_cones, expected)
}

test "mounts are judged by the cards that they get in one piece" {
  set_time_limit(120s)
  expected = """
    MOUNTS, with the worst that they meet at the cards' speeds
    Instrument      Mounts          Price  Shock (g)    Load (kg)   Travel (mm)
    Microscope      4 x Cone 6  R 1680.00  0.62 of 0.8  3.8 of 6    22.8 of 36
    Analyzer        4 x Cup 20   R 760.00  0.68 of 1.2  11.3 of 20  10.1 of 18
    Vaccine fridge  4 x Cup 45  R 1040.00  0.86 of 2.5  25.1 of 45  9.4 of 18
    Total                       R 3480.00

    SPEED CARD: Loop, 0.16 km in 1 min
    From km  Stretch       Limit  Drive at  Notes
       0.00  School track     20   20 km/h
       0.10  Washboard        80   80 km/h  Avoid 12-15, 17-35. Wheels leave the ground.

    Simulated in steps of 100 microseconds.

    """
  stretches = [
    stretch("School track", 100, ripples(20, 1500, 40)),
    stretch("Washboard", 60, ripples(80, 900, 40)),
  ]

  entered = on_loop([microscope(), analyzer(), fridge()], stretches)
  catalog = only_mounts(["Cup 8", "Cup 20", "Cup 45", "Cone 6", "Cone 18", "Cone 40"])
  expect_plan(entered, catalog, expected)
}

test "the bounce carries across a short smooth stretch" {
  expected = """
    MOUNTS, with the worst that they meet at the cards' speeds
    Instrument      Mounts          Price  Shock (g)    Load (kg)   Travel (mm)
    Vaccine fridge  4 x Cup 45  R 1040.00  2.03 of 2.5  41.7 of 45  15.4 of 18
    Total                       R 1040.00

    SPEED CARD: Near, 0.11 km in 1 min
    From km  Stretch       Limit  Drive at  Notes
       0.00  Tar              30   30 km/h
       0.10  First drift      30   30 km/h  Wheels leave the ground.
       0.11  Slab             30   30 km/h
       0.11  Second drift     30   25 km/h  Wheels leave the ground. At 30, Vaccine fridge bottoms out.

    Simulated in steps of 100 microseconds.

    """
  stretches = [
    stretch("Tar", 102, smooth(30)),
    one_pothole("First drift", 4),
    stretch("Slab", 1, smooth(30)),
    one_pothole("Second drift", 4),
  ]
  entered = on_routes([fridge()], [route("Near", stretches)])
  expect_plan(entered, only_mounts(["Cup 45"]), expected)
}

test "the bounce dies away on a long smooth stretch, and each route starts settled" {
  expected = """
    MOUNTS, with the worst that they meet at the cards' speeds
    Instrument      Mounts          Price  Shock (g)    Load (kg)   Travel (mm)
    Vaccine fridge  4 x Cup 45  R 1040.00  1.96 of 2.5  40.6 of 45  15.1 of 18
    Total                       R 1040.00

    SPEED CARD: Out, 0.11 km in 1 min
    From km  Stretch      Limit  Drive at  Notes
       0.00  Washboard       80   80 km/h  Avoid 21-36. Wheels leave the ground.
       0.05  Village         30   30 km/h
       0.10  First drift     30   30 km/h  Wheels leave the ground.

    SPEED CARD: Back, 0.01 km in 1 min
    From km  Stretch       Limit  Drive at  Notes
       0.00  Second drift     30   30 km/h  Wheels leave the ground.

    Simulated in steps of 100 microseconds.

    """
  washboard = stretch("Washboard", 50, ripples(80, 1000, 50))
  routes = [
    route("Out", [washboard, stretch("Village", 52, smooth(30)), one_pothole("First drift", 5)]),
    route("Back", [one_pothole("Second drift", 6)]),
  ]

  entered = on_routes([fridge()], routes)
  expect_plan(entered, only_mounts(["Cup 45", "Cone 40"]), expected)
}
