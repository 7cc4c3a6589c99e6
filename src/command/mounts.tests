// Which mounts the command chooses, and the figures that it prints for them.
import server/scenarios
import ../input_files {
  analyzer, catalog_of, cup_and_cones, eleven_cups, example_catalog, fridge, instrument, microscope,
  on_loop, potholes, ripples, smooth, stretch, track,
}
import ../main { expect_plan }

with scenarios

test "a heavy instrument gets a mount that only just keeps its limit" {
  expected = """
    MOUNTS, with the worst that they meet at the cards' speeds
    Instrument  Mounts           Price  Shock (g)    Load (kg)   Travel (mm)
    X-ray unit  6 x Cone 40  R 4140.00  0.83 of 0.9  24.2 of 40  23.3 of 42
    Total                    R 4140.00

    SPEED CARD: Loop, 0.05 km in 1 min
    From km  Stretch  Limit  Drive at  Notes
       0.00  Track       30    5 km/h  At 10, X-ray unit is shaken too hard.

    Simulated in steps of 100 microseconds.

    """
  instruments = [instrument("X-ray unit", 80.0, 2500, 0.9, 6)]
  entered = on_loop(instruments, [track(potholes(30, 900, 100))])
  expect_plan(entered, cup_and_cones, expected)
}

test "a heavy instrument gets a mount that keeps its limit with a little room" {
  expected = """
    MOUNTS, with the worst that they meet at the cards' speeds
    Instrument  Mounts           Price  Shock (g)  Load (kg)   Travel (mm)
    X-ray unit  6 x Cone 40  R 4140.00  0.83 of 1  24.2 of 40  23.3 of 42
    Total                    R 4140.00

    SPEED CARD: Loop, 0.05 km in 1 min
    From km  Stretch  Limit  Drive at  Notes
       0.00  Track       30    5 km/h  At 10, X-ray unit is shaken too hard.

    Simulated in steps of 100 microseconds.

    """
  instruments = [instrument("X-ray unit", 80.0, 2500, 1.0, 6)]
  entered = on_loop(instruments, [track(potholes(30, 900, 100))])
  expect_plan(entered, cup_and_cones, expected)
}

test "there's no crawl if a mount is safe at speed" {
  expected = """
    MOUNTS, with the worst that they meet at the cards' speeds
    Instrument  Mounts           Price  Shock (g)  Load (kg)   Travel (mm)
    X-ray unit  6 x Cone 40  R 4140.00  0.98 of 2  38.3 of 40  36.8 of 42
    Total                    R 4140.00

    SPEED CARD: Loop, 0.05 km in 1 min
    From km  Stretch  Limit  Drive at  Notes
       0.00  Track       40   40 km/h  Avoid 5-37. Wheels leave the ground.

    Simulated in steps of 100 microseconds.

    """
  instruments = [instrument("X-ray unit", 120.0, 4000, 2.0, 6)]
  entered = on_loop(instruments, [track(potholes(40, 900, 85))])
  expect_plan(entered, cup_and_cones, expected)
}

test "the cheapest mounts are chosen if they're safe at the same speed" {
  expected = """
    MOUNTS, with the worst that they meet at the cards' speeds
    Instrument      Mounts          Price  Shock (g)    Load (kg)   Travel (mm)
    Microscope      4 x Cup 45  R 1040.00  0.24 of 1.2  2.9 of 45   1.1 of 18
    Analyzer        4 x Cup 45  R 1040.00  0.60 of 0.8  11.2 of 45  4.2 of 18
    Vaccine fridge  4 x Cup 45  R 1040.00  1.24 of 1.4  30.8 of 45  11.5 of 18
    Total                       R 3120.00

    SPEED CARD: Loop, 0.05 km in 1 min
    From km  Stretch  Limit  Drive at  Notes
       0.00  Track       20   20 km/h

    Simulated in steps of 100 microseconds.

    """
  instruments = [microscope(1.2), analyzer(0.8), fridge(1.4)]
  entered = on_loop(instruments, [track(ripples(20, 1000, 30))])
  expect_plan(entered, cup_and_cones, expected)
}

test "only the instrument that needs a dearer mount gets one" {
  expected = """
    MOUNTS, with the worst that they meet at the cards' speeds
    Instrument      Mounts           Price  Shock (g)    Load (kg)   Travel (mm)
    Microscope      4 x Cup 45   R 1040.00  0.36 of 1.4  3.2 of 45   1.2 of 18
    Analyzer        4 x Cup 45   R 1040.00  0.99 of 1.4  13.9 of 45  5.2 of 18
    Vaccine fridge  4 x Cone 40  R 2760.00  1.15 of 1.2  29.5 of 40  27.8 of 42
    Total                        R 4840.00

    SPEED CARD: Loop, 0.05 km in 1 min
    From km  Stretch  Limit  Drive at  Notes
       0.00  Track       30   30 km/h  Avoid 19-28.

    Simulated in steps of 100 microseconds.

    """
  instruments = [microscope(1.4), analyzer(1.4), fridge(1.2)]
  entered = on_loop(instruments, [track(ripples(30, 1400, 40))])
  expect_plan(entered, cup_and_cones, expected)
}

test "a light and a heavy instrument share their one safe speed" {
  expected = """
    MOUNTS, with the worst that they meet at the cards' speeds
    Instrument  Mounts           Price  Shock (g)    Load (kg)   Travel (mm)
    Microscope  4 x Cone 6   R 1680.00  0.49 of 0.8  3.1 of 6    18.2 of 36
    X-ray unit  4 x Cone 40  R 2760.00  0.69 of 1.1  39.0 of 40  36.1 of 42
    Total                    R 4440.00

    SPEED CARD: Loop, 0.05 km in 1 min
    From km  Stretch  Limit  Drive at  Notes
       0.00  Track       30   30 km/h  Avoid 5-29. Wheels leave the ground.

    Simulated in steps of 100 microseconds.

    """
  instruments = [microscope(), instrument("X-ray unit", 100.0, 4000, 1.1)]
  entered = on_loop(instruments, [track(ripples(30, 700, 70))])
  expect_plan(entered, cup_and_cones, expected)
}

test "the best of the whole catalog's combinations is found" {
  expected = """
    MOUNTS, with the worst that they meet at the cards' speeds
    Instrument      Mounts             Price  Shock (g)    Load (kg)   Travel (mm)
    Microscope      4 x Bobbin 20   R 152.00  0.56 of 1.7  3.7 of 12   1.0 of 4
    Analyzer        4 x Bobbin 40   R 258.00  0.98 of 1.5  13.8 of 45  1.1 of 6
    Vaccine fridge  4 x Cone 40    R 2760.00  1.27 of 1.3  31.2 of 40  29.9 of 42
    Total                          R 3170.00

    SPEED CARD: Loop, 0.05 km in 1 min
    From km  Stretch  Limit  Drive at  Notes
       0.00  Track       20    5 km/h  At 10, Analyzer is shaken too hard.

    Simulated in steps of 100 microseconds.

    """
  instruments = [microscope(1.7), analyzer(1.5), fridge(1.3)]
  entered = on_loop(instruments, [track(potholes(20, 1500, 85))])
  expect_plan(entered, example_catalog, expected)
}

test "a mount may carry exactly its rating, and not a gram more" {
  expected = """
    MOUNTS, with the worst that they meet at the cards' speeds
    Instrument  Mounts       Price  Shock (g)    Load (kg)  Travel (mm)
    Analyzer    4 x Snug  R 200.00  0.00 of 1.2  7.0 of 7   1.1 of 6
    Total                 R 200.00

    SPEED CARD: Loop, 2.00 km in 3 min
    From km  Stretch  Limit  Drive at  Notes
       0.00  Tar         60   60 km/h

    Simulated in steps of 619 microseconds.

    """
  entered = on_loop([analyzer()], [stretch("Tar", 2001, smooth(60))])
  catalog = catalog_of(["Slight,60,10,6.999,6,40", "Snug,60,10,7,6,50", "Sturdy,180,10,45,6,60"])
  expect_plan(entered, catalog, expected, options: "")
}

test "a plan says so if not every combination was tried" {
  expected = """
    MOUNTS, with the worst that they meet at the cards' speeds
    Instrument      Mounts         Price  Shock (g)    Load (kg)   Travel (mm)
    Microscope      4 x Cup A   R 800.00  0.29 of 0.8  3.1 of 45   1.5 of 18
    Analyzer        4 x Cup A   R 800.00  0.16 of 1.2  8.1 of 45   3.9 of 18
    Vaccine fridge  4 x Cup A   R 800.00  0.09 of 2.5  15.0 of 45  7.3 of 18
    Total                      R 2400.00

    SPEED CARD: Loop, 0.02 km in 1 min
    From km  Stretch  Limit  Drive at  Notes
       0.00  Village     20   20 km/h

    Not every combination of mounts was tried, so a better plan may exist.
    Simulated in steps of 100 microseconds.

    """
  village = stretch("Village", 20, ripples(20, 450, 4))
  entered = on_loop([microscope(), analyzer(), fridge()], [village])
  expect_plan(entered.replace("3200", "949"), eleven_cups, expected)
}

test "rounding doesn't make a safe mount look overloaded or bottomed out" {
  expected = """
    MOUNTS, with the worst that they meet at the cards' speeds
    Instrument  Mounts        Price  Shock (g)    Load (kg)       Travel (mm)
    X-ray unit  6 x Snug  R 4140.00  0.83 of 0.9  24.18 of 24.19  23.29 of 23.3
    Total                 R 4140.00

    SPEED CARD: Loop, 0.05 km in 1 min
    From km  Stretch  Limit  Drive at  Notes
       0.00  Track       30    5 km/h  At 10, X-ray unit bottoms out.

    Simulated in steps of 100 microseconds.

    """
  instruments = [instrument("X-ray unit", 80.0, 2500, 0.9, 6)]
  snug = catalog_of(["Snug,10,18,24.19,23.3,690"])
  entered = on_loop(instruments, [track(potholes(30, 900, 100))])
  expect_plan(entered, snug, expected)
}
