// Plans for instruments that keep their mounts.
import server/scenarios
import ../input_files {
  analyzer, analyzer_on_old_pads, catalog_of, fridge, instrument, keeping, microscope, on_loop,
  only_mounts, potholes, ripples, stretch, tar, weighing, with_loadings,
}
import ../main { expect_plan }

with scenarios

test "kept mounts cost nothing, and the other instruments get theirs from the catalog" {
  expected = """
    MOUNTS, with the worst that they meet at the cards' speeds
    Instrument      Mounts                 Price  Shock (g)    Load (kg)   Travel (mm)
    Microscope      4 x Bobbin 40       R 258.00  0.68 of 0.8  4.0 of 45   0.3 of 6
    Analyzer        4 x Bobbin 40       R 258.00  1.02 of 1.2  14.1 of 45  1.2 of 6
    Vaccine fridge  4 x Cone 40 (kept)    R 0.00  0.41 of 2.5  18.7 of 40  17.7 of 42
    Total                               R 516.00

    SPEED CARD: Loop, 0.04 km in 1 min
    From km  Stretch    Limit  Drive at  Notes
       0.00  Washboard     40   40 km/h  Wheels leave the ground.

    Simulated in steps of 100 microseconds.

    """
  instruments = [microscope(), analyzer(), keeping(fridge(), "Cone 40", 10.0, 18, 40, 42)]
  entered = on_loop(instruments, [stretch("Washboard", 40, ripples(40, 900, 26))])
  catalog = only_mounts(["Bobbin 40", "Cup 20", "Cup 45", "Cone 6", "Cone 18"])
  expect_plan(entered, catalog, expected)
}

test "an instrument stays on its mounts, though the catalog has quicker ones" {
  expected = """
    MOUNTS, with the worst that they meet at the cards' speeds
    Instrument  Mounts               Price  Shock (g)    Load (kg)   Travel (mm)
    Analyzer    4 x Old pad (kept)  R 0.00  0.97 of 1.2  13.8 of 40  15.0 of 40
    Total                           R 0.00

    SPEED CARD: Loop, 0.03 km in 1 min
    From km  Stretch   Limit  Drive at  Notes
       0.00  Washouts     30    5 km/h  At 10, Analyzer is shaken too hard.

    Simulated in steps of 100 microseconds.

    """
  entered = on_loop([analyzer_on_old_pads], [stretch("Washouts", 30, potholes(30, 2200, 80))])
  catalog = only_mounts(["Cup 20", "Cone 18"])
  expect_plan(entered, catalog, expected)
}

test "one instrument's kept mounts aren't offered to another" {
  expected = """
    MOUNTS, with the worst that they meet at the cards' speeds
    Instrument  Mounts                   Price  Shock (g)    Load (kg)  Travel (mm)
    Analyzer    4 x Soft cone (kept)    R 0.00  0.22 of 1.2  8.4 of 24  18.0 of 50
    Centrifuge  4 x Cup 20            R 760.00  0.28 of 1.2  8.6 of 20  7.6 of 18
    Total                             R 760.00

    SPEED CARD: Loop, 0.04 km in 1 min
    From km  Stretch    Limit  Drive at  Notes
       0.00  Washboard     60   60 km/h  Avoid 20-22.

    Simulated in steps of 100 microseconds.

    """
  instruments = [
    keeping(analyzer(), "Soft cone", 4.5, 18, 24, 50),
    instrument("Centrifuge", 28.0, 2500, 1.2),
  ]

  entered = on_loop(instruments, [stretch("Washboard", 40, ripples(60, 900, 25))])
  catalog = only_mounts(["Cup 20", "Cup 45"])
  expect_plan(entered, catalog, expected)
}

test "a kept mount has its own figures, whatever else has its name" {
  expected = """
    MOUNTS, with the worst that they meet at the cards' speeds
    Instrument      Mounts               Price  Shock (g)    Load (kg)   Travel (mm)
    Analyzer        4 x Cone 18 (kept)  R 0.00  0.97 of 1.2  12.9 of 22  20.9 of 40
    Vaccine fridge  6 x Cone 18 (kept)  R 0.00  1.31 of 2.5  19.3 of 22  31.2 of 40
    Total                               R 0.00

    SPEED CARD: Loop, 0.07 km in 1 min
    From km  Stretch    Limit  Drive at  Notes
       0.00  Washboard     60   60 km/h
       0.04  Washouts      30   15 km/h  Wheels leave the ground. At 20, Analyzer is shaken too hard.

    Simulated in steps of 100 microseconds.

    """
  instruments = [analyzer(), instrument("Vaccine fridge", 55.0, 4000, 2.5, 6)]
  entered = on_loop(instruments.map(bare => keeping(bare, "Cone 18", 6.0, 12, 22, 40)), [
    stretch("Washboard", 40, ripples(60, 800, 12)),
    stretch("Washouts", 30, potholes(30, 2100, 60)),
  ])

  catalog = only_mounts(["Cup 45", "Cone 18"])
  expect_plan(entered, catalog, expected)
}

test "kept mounts are driven in every loading" {
  expected = """
    MOUNTS, with the worst that they meet at the cards' speeds
    Instrument      Mounts                   Price  Shock (g)    Load (kg)   Travel (mm)
    Analyzer        4 x Cone 18          R 2040.00  1.06 of 1.2  14.4 of 18  30.5 of 40
    Vaccine fridge  4 x Old cone (kept)     R 0.00  2.28 of 2.5  34.5 of 50  27.4 of 50
    Total                                R 2040.00

    LOADINGS, with the worst that the mounts meet in each
    Loading     Instrument      Shock (g)    Load (kg)   Travel (mm)
    As weighed  Analyzer        0.94 of 1.2  13.6 of 18  28.7 of 40
    As weighed  Vaccine fridge  1.51 of 2.5  34.5 of 50  27.4 of 50
    Empty       Analyzer        1.06 of 1.2  14.4 of 18  30.5 of 40
    Empty       Vaccine fridge  2.28 of 2.5  32.8 of 50  26.0 of 50

    SPEED CARD: Loop, 0.03 km in 1 min
    Holds for: As weighed, Empty
    From km  Stretch   Limit  Drive at  Notes
       0.00  Washouts     30   25 km/h  Wheels leave the ground. At 30, Analyzer is shaken too hard (Empty).

    Simulated in steps of 100 microseconds.

    """
  instruments = [analyzer(), keeping(fridge(), "Old cone", 12.0, 15, 50, 50)]
  van_alone = on_loop(instruments, [stretch("Washouts", 30, potholes(30, 2100, 55))])
  entered =
    with_loadings(van_alone, [weighing("Empty", 1350, 1350, masses: [("Vaccine fridge", 40)])])
  catalog = only_mounts(["Cup 20", "Cup 45", "Cone 18"])
  expect_plan(entered, catalog, expected)
}

test "kept mounts count as one choice toward the 1,000 combinations" {
  expected = """
    MOUNTS, with the worst that they meet at the cards' speeds
    Instrument      Mounts                   Price  Shock (g)    Load (kg)   Travel (mm)
    Analyzer        4 x Cone K            R 800.00  0.00 of 1.2  7.0 of 45   3.8 of 45
    Centrifuge      4 x Cone K            R 800.00  0.00 of 1.2  9.0 of 45   4.9 of 45
    Vaccine fridge  4 x Old cone (kept)     R 0.00  0.00 of 2.5  14.0 of 50  11.4 of 50
    Total                                R 1600.00

    SPEED CARD: Loop, 0.20 km in 1 min
    From km  Stretch  Limit  Drive at  Notes
       0.00  Tar         60   60 km/h

    Simulated in steps of 100 microseconds.

    """
  old_fridge = keeping(instrument("Vaccine fridge", 56.0, 4000, 2.5), "Old cone", 12.0, 15, 50, 50)
  entered = on_loop([analyzer(), instrument("Centrifuge", 36.0, 2400, 1.2), old_fridge], [tar])
  rows =
    List.filled_by(11, at => "Cone {"ABCDEFGHIJK"[at..at + 1]},{8 + at},15,45,45,{400 - 20 * at}")
  catalog = catalog_of(rows)
  expect_plan(entered, catalog, expected)
}
