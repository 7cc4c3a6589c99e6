// These tests run the real main on a simulated machine.
import server/scenarios { CommandResult, run_command, write_file }
import ./input_files {
  analyzer, catalog_of, cones, cup_and_cones, eleven_cups, example_catalog, fridge, instrument,
  keeping, microscope, on_loop, on_routes, only_mounts, potholes, ripples, route, smooth, stretch,
  tar, track, weighing, with_loadings,
}

const van: Str = embed "../test/short.json"
const mounts: Str = embed "../test/short.csv"

// Runs `scene` with these as van.json and mounts.csv.
fn with_files(entered: Str, catalog: Str, scene: fn()) {
  files = [("van.json", entered.bytes), ("mounts.csv", catalog.bytes)]
  scenarios.run(main, autostart: false, files: files, scene)
}

fn refusal(exit_code: u8, message: Str) -> CommandResult {
  CommandResult { exit_code, stderr: "clinic-van: {message}\n" }
}

const fine_step = "--step-us 100"

pub fn expect_plan(entered: Str, catalog: Str, printed: Str, options: Str = fine_step) {
  expect_result(entered, catalog, options, CommandResult { stdout: printed })
}

pub fn expect_refusal(
  entered: Str,
  catalog: Str,
  exit_code: u8,
  message: Str,
  options: Str = fine_step,
) {
  expect_result(entered, catalog, options, refusal(exit_code, message))
}

fn expect_result(entered: Str, catalog: Str, options: Str, expected: CommandResult) {
  with_files(entered, catalog, () => {
    expect run_command("van.json mounts.csv {options}") == expected
  })
}

test "the command prints the mounts and a card for each route" with scenarios {
  expected = """
    MOUNTS, with the worst that they meet at the cards' speeds
    Instrument  Mounts          Price  Shock (g)  Load (kg)   Travel (mm)
    Scope       4 x Big cup  R 800.00  0.76 of 1  4.1 of 20   5.0 of 20
    Fridge      6 x Block    R 120.00  2.12 of 3  15.6 of 30  3.8 of 4
    Total                    R 920.00

    SPEED CARD: North, 2.52 km in 5 min
    From km  Stretch    Limit  Drive at  Notes
       0.00  Tar           33   33 km/h
       2.50  Washboard     60   60 km/h  Avoid 18-39. Wheels leave the ground.

    SPEED CARD: South, 0.01 km in 1 min
    From km  Stretch  Limit  Drive at  Notes
       0.00  Drift       40   20 km/h  Avoid 12-15. Wheels leave the ground. At 25, Scope is shaken too hard.

    The pitch inertia was estimated, so these speeds may not be safe for the real van.
    Simulated in steps of 785 microseconds.

    """
  with_files(van, mounts, () => {
    expect run_command("van.json mounts.csv") == CommandResult { stdout: expected }
  })
}

test "a time step that's too coarse for the stiffest mount is refused" with scenarios {
  with_files(van, mounts, () => {
    reason = "is too coarse for mount Block under Scope. Use 785 or less."
    expect run_command("van.json mounts.csv --step-us 786")
      == refusal(2, "a time step of 786 microseconds {reason}")
    expect run_command("van.json mounts.csv --step-us 700").stdout.ends_with("700 microseconds.\n")
    expect run_command("van.json mounts.csv --step-us 0").exit_code == 2
  })
}

test "no card is printed if no plan is safe" with scenarios {
  with_files(van, mounts, () => {
    write_file("mounts.csv", catalog_of(["Weak,4,12,4,16,99"]))
    write_file("van.json", van.replace(`"shock_limit_g": 1`, `"shock_limit_g": 5`))
    reasons = "No mount suits Fridge.\n  On Weak, it overloads its mounts even when parked."
    expect run_command("van.json mounts.csv") == refusal(1, "found no safe plan.\n{reasons}")
  })
}

test "a missing or mistaken file is named" with scenarios {
  with_files(van, mounts, () => {
    expect run_command("bus.json mounts.csv") == refusal(2, `"bus.json": no such file or folder`)
    write_file("mounts.csv", mounts.lines()[0])
    expect run_command("van.json mounts.csv") == refusal(2, "mounts.csv: it lists no mounts")
    write_file("van.json", `{}`)
    expect run_command("van.json mounts.csv") == refusal(2, `van.json: "van": is needed`)
  })
}

test "a heavy instrument gets a mount that only just keeps its limit" with scenarios {
  expected = """
    MOUNTS, with the worst that they meet at the cards' speeds
    Instrument  Mounts           Price  Shock (g)    Load (kg)   Travel (mm)
    X-ray unit  6 x Cone 40  R 4140.00  0.83 of 0.9  24.2 of 40  23.3 of 42
    Total                    R 4140.00

    SPEED CARD: Loop, 0.05 km in 1 min
    From km  Stretch  Limit  Drive at  Notes
       0.00  Track       30    5 km/h  At 10, X-ray unit is shaken too hard.

    Simulated in steps of 100 microseconds.

    """
  instruments = [instrument("X-ray unit", 80.0, 2500, 0.9, 6)]
  entered = on_loop(instruments, [track(potholes(30, 900, 100))])
  expect_plan(entered, cup_and_cones, expected)
}

test "a heavy instrument gets a mount that keeps its limit with a little room" with scenarios {
  expected = """
    MOUNTS, with the worst that they meet at the cards' speeds
    Instrument  Mounts           Price  Shock (g)  Load (kg)   Travel (mm)
    X-ray unit  6 x Cone 40  R 4140.00  0.83 of 1  24.2 of 40  23.3 of 42
    Total                    R 4140.00

    SPEED CARD: Loop, 0.05 km in 1 min
    From km  Stretch  Limit  Drive at  Notes
       0.00  Track       30    5 km/h  At 10, X-ray unit is shaken too hard.

    Simulated in steps of 100 microseconds.

    """
  instruments = [instrument("X-ray unit", 80.0, 2500, 1.0, 6)]
  entered = on_loop(instruments, [track(potholes(30, 900, 100))])
  expect_plan(entered, cup_and_cones, expected)
}

test "there's no crawl if a mount is safe at speed" with scenarios {
  expected = """
    MOUNTS, with the worst that they meet at the cards' speeds
    Instrument  Mounts           Price  Shock (g)  Load (kg)   Travel (mm)
    X-ray unit  6 x Cone 40  R 4140.00  0.98 of 2  38.3 of 40  36.8 of 42
    Total                    R 4140.00

    SPEED CARD: Loop, 0.05 km in 1 min
    From km  Stretch  Limit  Drive at  Notes
       0.00  Track       40   40 km/h  Avoid 5-37. Wheels leave the ground.

    Simulated in steps of 100 microseconds.

    """
  instruments = [instrument("X-ray unit", 120.0, 4000, 2.0, 6)]
  entered = on_loop(instruments, [track(potholes(40, 900, 85))])
  expect_plan(entered, cup_and_cones, expected)
}

test "the cheapest mounts are chosen if they're safe at the same speed" with scenarios {
  expected = """
    MOUNTS, with the worst that they meet at the cards' speeds
    Instrument      Mounts          Price  Shock (g)    Load (kg)   Travel (mm)
    Microscope      4 x Cup 45  R 1040.00  0.24 of 1.2  2.9 of 45   1.1 of 18
    Analyzer        4 x Cup 45  R 1040.00  0.60 of 0.8  11.2 of 45  4.2 of 18
    Vaccine fridge  4 x Cup 45  R 1040.00  1.24 of 1.4  30.8 of 45  11.5 of 18
    Total                       R 3120.00

    SPEED CARD: Loop, 0.05 km in 1 min
    From km  Stretch  Limit  Drive at  Notes
       0.00  Track       20   20 km/h

    Simulated in steps of 100 microseconds.

    """
  instruments = [microscope(1.2), analyzer(0.8), fridge(1.4)]
  entered = on_loop(instruments, [track(ripples(20, 1000, 30))])
  expect_plan(entered, cup_and_cones, expected)
}

test "only the instrument that needs a dearer mount gets one" with scenarios {
  expected = """
    MOUNTS, with the worst that they meet at the cards' speeds
    Instrument      Mounts           Price  Shock (g)    Load (kg)   Travel (mm)
    Microscope      4 x Cup 45   R 1040.00  0.36 of 1.4  3.2 of 45   1.2 of 18
    Analyzer        4 x Cup 45   R 1040.00  0.99 of 1.4  13.9 of 45  5.2 of 18
    Vaccine fridge  4 x Cone 40  R 2760.00  1.15 of 1.2  29.5 of 40  27.8 of 42
    Total                        R 4840.00

    SPEED CARD: Loop, 0.05 km in 1 min
    From km  Stretch  Limit  Drive at  Notes
       0.00  Track       30   30 km/h  Avoid 19-28.

    Simulated in steps of 100 microseconds.

    """
  instruments = [microscope(1.4), analyzer(1.4), fridge(1.2)]
  entered = on_loop(instruments, [track(ripples(30, 1400, 40))])
  expect_plan(entered, cup_and_cones, expected)
}

test "a light and a heavy instrument share their one safe speed" with scenarios {
  expected = """
    MOUNTS, with the worst that they meet at the cards' speeds
    Instrument  Mounts           Price  Shock (g)    Load (kg)   Travel (mm)
    Microscope  4 x Cone 6   R 1680.00  0.49 of 0.8  3.1 of 6    18.2 of 36
    X-ray unit  4 x Cone 40  R 2760.00  0.69 of 1.1  39.0 of 40  36.1 of 42
    Total                    R 4440.00

    SPEED CARD: Loop, 0.05 km in 1 min
    From km  Stretch  Limit  Drive at  Notes
       0.00  Track       30   30 km/h  Avoid 5-29. Wheels leave the ground.

    Simulated in steps of 100 microseconds.

    """
  instruments = [microscope(), instrument("X-ray unit", 100.0, 4000, 1.1)]
  entered = on_loop(instruments, [track(ripples(30, 700, 70))])
  expect_plan(entered, cup_and_cones, expected)
}

test "the best of the whole catalog's combinations is found" with scenarios {
  expected = """
    MOUNTS, with the worst that they meet at the cards' speeds
    Instrument      Mounts             Price  Shock (g)    Load (kg)   Travel (mm)
    Microscope      4 x Bobbin 20   R 152.00  0.56 of 1.7  3.7 of 12   1.0 of 4
    Analyzer        4 x Bobbin 40   R 258.00  0.98 of 1.5  13.8 of 45  1.1 of 6
    Vaccine fridge  4 x Cone 40    R 2760.00  1.27 of 1.3  31.2 of 40  29.9 of 42
    Total                          R 3170.00

    SPEED CARD: Loop, 0.05 km in 1 min
    From km  Stretch  Limit  Drive at  Notes
       0.00  Track       20    5 km/h  At 10, Analyzer is shaken too hard.

    Simulated in steps of 100 microseconds.

    """
  instruments = [microscope(1.7), analyzer(1.5), fridge(1.3)]
  entered = on_loop(instruments, [track(potholes(20, 1500, 85))])
  expect_plan(entered, example_catalog, expected)
}

test "a refusal's figures are those of the van with the mounts installed" with scenarios {
  nowhere = "no speed is safe on Loop, Track. At the gentlest,"
  message = """
    found no safe plan.
    No mount suits X-ray unit.
      On Cone 6, it overloads its mounts even when parked.
      On Cup 45, {nowhere} 5 km/h, it is shaken too hard (1.04 g).
      On Cone 18, {nowhere} 30 km/h, it bottoms out (43.5 mm).
      On Cone 40, {nowhere} 5 km/h, it is shaken too hard (0.83 g).
    """
  instruments = [instrument("X-ray unit", 80.0, 2500, 0.8, 6)]
  entered = on_loop(instruments, [track(potholes(30, 900, 100))])
  expect_refusal(entered, cup_and_cones, 1, message)
}

test "rounding doesn't make a safe mount look overloaded or bottomed out" with scenarios {
  expected = """
    MOUNTS, with the worst that they meet at the cards' speeds
    Instrument  Mounts        Price  Shock (g)    Load (kg)       Travel (mm)
    X-ray unit  6 x Snug  R 4140.00  0.83 of 0.9  24.18 of 24.19  23.29 of 23.3
    Total                 R 4140.00

    SPEED CARD: Loop, 0.05 km in 1 min
    From km  Stretch  Limit  Drive at  Notes
       0.00  Track       30    5 km/h  At 10, X-ray unit bottoms out.

    Simulated in steps of 100 microseconds.

    """
  instruments = [instrument("X-ray unit", 80.0, 2500, 0.9, 6)]
  snug = catalog_of(["Snug,10,18,24.19,23.3,690"])
  entered = on_loop(instruments, [track(potholes(30, 900, 100))])
  expect_plan(entered, snug, expected)
}

test "rounding doesn't make a harmful shock look allowed" with scenarios {
  message = """
    found no safe plan.
    No mount suits X-ray unit.
      On Cone, no speed is safe on Loop, Track. At the gentlest, 5 km/h, it is shaken too hard (0.835 g).
    """
  instruments = [instrument("X-ray unit", 80.0, 2500, 0.83, 6)]
  cone = catalog_of(["Cone,10,18,40,42,690"])
  entered = on_loop(instruments, [track(potholes(30, 900, 100))])
  expect_refusal(entered, cone, 1, message)
}

test "a van with dead dampers is refused, with the least that would do" with scenarios {
  washboard = stretch("Washboard", 100, ripples(60, 800, 40))
  sound = on_loop([instrument("Microscope", 10.0, 2700, 1.3)], [washboard])
  (front, rear, needs) = each(
    ("300", "300", "at least 949 on the front axle and at least 1323 on the rear axle"),
    ("948.6", "1323", "at least 949 on the front axle"),
    ("948.7", "0", "at least 1323 on the rear axle"),
  )

  message = "van.json: the dampers are too weak to settle the van. damper_ns_per_m must be {needs}"
  worn = sound.replace("3200", front).replace("3800", rear)
  expect_refusal(worn, only_mounts(["Cone 18"]), 2, message, options: "")
}

test "a plan says so if not every combination was tried" with scenarios {
  expected = """
    MOUNTS, with the worst that they meet at the cards' speeds
    Instrument      Mounts         Price  Shock (g)    Load (kg)   Travel (mm)
    Microscope      4 x Cup A   R 800.00  0.29 of 0.8  3.1 of 45   1.5 of 18
    Analyzer        4 x Cup A   R 800.00  0.16 of 1.2  8.1 of 45   3.9 of 18
    Vaccine fridge  4 x Cup A   R 800.00  0.09 of 2.5  15.0 of 45  7.3 of 18
    Total                      R 2400.00

    SPEED CARD: Loop, 0.02 km in 1 min
    From km  Stretch  Limit  Drive at  Notes
       0.00  Village     20   20 km/h

    Not every combination of mounts was tried, so a better plan may exist.
    Simulated in steps of 100 microseconds.

    """
  village = stretch("Village", 20, ripples(20, 450, 4))
  entered = on_loop([microscope(), analyzer(), fridge()], [village])
  expect_plan(entered.replace("3200", "949"), eleven_cups, expected)
}

test "the speeds to avoid include those between the multiples of 5" with scenarios {
  expected = """
    MOUNTS, with the worst that they meet at the cards' speeds
    Instrument      Mounts           Price  Shock (g)    Load (kg)   Travel (mm)
    Microscope      4 x Cone 6   R 1680.00  0.45 of 0.8  3.4 of 6    20.5 of 36
    Analyzer        4 x Cone 18  R 2040.00  0.84 of 1.2  12.9 of 18  27.2 of 40
    Vaccine fridge  4 x Cone 40  R 2760.00  1.33 of 2.5  32.0 of 40  30.1 of 42
    Total                        R 6480.00

    SPEED CARD: Loop, 0.10 km in 1 min
    From km  Stretch         Limit  Drive at  Notes
       0.00  River crossing     40   40 km/h  Avoid 9-29. Wheels leave the ground.

    Simulated in steps of 100 microseconds.

    """
  crossing = stretch("River crossing", 100, potholes(40, 900, 80, count: 3))
  entered = on_loop([microscope(), analyzer(), fridge()], [crossing])
  expect_plan(entered, cones, expected)
}

fn one_pothole(name: Str, length_m: Int) -> Text {
  stretch(name, length_m, potholes(30, 2500, 60, count: 1))
}

test "a stretch is slowed for the bounce that the one before leaves" with scenarios {
  expected = """
    MOUNTS, with the worst that they meet at the cards' speeds
    Instrument      Mounts           Price  Shock (g)    Load (kg)   Travel (mm)
    Microscope      4 x Cone 6   R 1680.00  0.72 of 0.8  3.7 of 6    22.5 of 36
    Analyzer        4 x Cone 18  R 2040.00  0.90 of 1.2  13.3 of 18  28.2 of 40
    Vaccine fridge  4 x Cup 45   R 1040.00  1.97 of 2.5  40.9 of 45  15.2 of 18
    Total                        R 4760.00

    SPEED CARD: Loop, 0.11 km in 1 min
    From km  Stretch       Limit  Drive at  Notes
       0.00  Tar              30   30 km/h
       0.10  First drift      30   30 km/h  Wheels leave the ground.
       0.11  Second drift     30   15 km/h  Wheels leave the ground. At 20, Microscope is shaken too hard.

    Simulated in steps of 100 microseconds.

    """
  stretches = [
    stretch("Tar", 102, smooth(30)),
    one_pothole("First drift", 5),
    one_pothole("Second drift", 5),
  ]
  entered = on_loop([microscope(), analyzer(), fridge()], stretches)
  expect_plan(entered, cup_and_cones, expected)
}

test "mounts are judged by the cards that they get in one piece" with scenarios {
  set_time_limit(120s)
  expected = """
    MOUNTS, with the worst that they meet at the cards' speeds
    Instrument      Mounts          Price  Shock (g)    Load (kg)   Travel (mm)
    Microscope      4 x Cone 6  R 1680.00  0.62 of 0.8  3.8 of 6    22.8 of 36
    Analyzer        4 x Cup 20   R 760.00  0.68 of 1.2  11.3 of 20  10.1 of 18
    Vaccine fridge  4 x Cup 45  R 1040.00  0.86 of 2.5  25.1 of 45  9.4 of 18
    Total                       R 3480.00

    SPEED CARD: Loop, 0.16 km in 1 min
    From km  Stretch       Limit  Drive at  Notes
       0.00  School track     20   20 km/h
       0.10  Washboard        80   80 km/h  Avoid 12-15, 17-35. Wheels leave the ground.

    Simulated in steps of 100 microseconds.

    """
  stretches = [
    stretch("School track", 100, ripples(20, 1500, 40)),
    stretch("Washboard", 60, ripples(80, 900, 40)),
  ]

  entered = on_loop([microscope(), analyzer(), fridge()], stretches)
  catalog = only_mounts(["Cup 8", "Cup 20", "Cup 45", "Cone 6", "Cone 18", "Cone 40"])
  expect_plan(entered, catalog, expected)
}

test "the bounce carries across a short smooth stretch" with scenarios {
  expected = """
    MOUNTS, with the worst that they meet at the cards' speeds
    Instrument      Mounts          Price  Shock (g)    Load (kg)   Travel (mm)
    Vaccine fridge  4 x Cup 45  R 1040.00  2.03 of 2.5  41.7 of 45  15.4 of 18
    Total                       R 1040.00

    SPEED CARD: Near, 0.11 km in 1 min
    From km  Stretch       Limit  Drive at  Notes
       0.00  Tar              30   30 km/h
       0.10  First drift      30   30 km/h  Wheels leave the ground.
       0.11  Slab             30   30 km/h
       0.11  Second drift     30   25 km/h  Wheels leave the ground. At 30, Vaccine fridge bottoms out.

    Simulated in steps of 100 microseconds.

    """
  stretches = [
    stretch("Tar", 102, smooth(30)),
    one_pothole("First drift", 4),
    stretch("Slab", 1, smooth(30)),
    one_pothole("Second drift", 4),
  ]
  entered = on_routes([fridge()], [route("Near", stretches)])
  expect_plan(entered, only_mounts(["Cup 45"]), expected)
}

test "the bounce dies away on a long smooth stretch, and each route starts settled" with scenarios {
  expected = """
    MOUNTS, with the worst that they meet at the cards' speeds
    Instrument      Mounts          Price  Shock (g)    Load (kg)   Travel (mm)
    Vaccine fridge  4 x Cup 45  R 1040.00  1.96 of 2.5  40.6 of 45  15.1 of 18
    Total                       R 1040.00

    SPEED CARD: Out, 0.11 km in 1 min
    From km  Stretch      Limit  Drive at  Notes
       0.00  Washboard       80   80 km/h  Avoid 21-36. Wheels leave the ground.
       0.05  Village         30   30 km/h
       0.10  First drift     30   30 km/h  Wheels leave the ground.

    SPEED CARD: Back, 0.01 km in 1 min
    From km  Stretch       Limit  Drive at  Notes
       0.00  Second drift     30   30 km/h  Wheels leave the ground.

    Simulated in steps of 100 microseconds.

    """
  washboard = stretch("Washboard", 50, ripples(80, 1000, 50))
  routes = [
    route("Out", [washboard, stretch("Village", 52, smooth(30)), one_pothole("First drift", 5)]),
    route("Back", [one_pothole("Second drift", 6)]),
  ]

  entered = on_routes([fridge()], routes)
  expect_plan(entered, only_mounts(["Cup 45", "Cone 40"]), expected)
}

test "a refusal says when it's the road before that leaves a stretch no speed" with scenarios {
  message = """
    found no safe plan.
    Some mounts would do if the van came to each stretch settled, but not on a route in one piece.
    For example, with X-ray unit on Cone 40:
      On Loop, Second hole is safe by itself, but the road before leaves it no safe speed.
    """
  holes =
    ["First hole", "Second hole"].map(name => stretch(name, 6, potholes(40, 900, 85, count: 1)))
  entered = on_loop([instrument("X-ray unit", 120.0, 4000, 2.0, 6)], holes)
  expect_refusal(entered, only_mounts(["Cone 40"]), 1, message)
}

const stocked = weighing("Stocked", 1480, 1900, masses: [("Vaccine fridge", 75)])

test "a card holds for the empty van too" with scenarios {
  expected = """
    MOUNTS, with the worst that they meet at the cards' speeds
    Instrument  Mounts           Price  Shock (g)    Load (kg)   Travel (mm)
    Microscope  4 x Cone 6   R 1680.00  0.65 of 0.8  3.9 of 6    23.3 of 36
    Analyzer    4 x Cone 18  R 2040.00  1.01 of 1.2  14.0 of 18  29.7 of 40
    Total                    R 3720.00

    LOADINGS, with the worst that the mounts meet in each
    Loading     Instrument  Shock (g)    Load (kg)   Travel (mm)
    As weighed  Microscope  0.50 of 0.8  3.4 of 6    20.4 of 36
    As weighed  Analyzer    0.86 of 1.2  12.2 of 18  25.8 of 40
    Empty       Microscope  0.65 of 0.8  3.9 of 6    23.3 of 36
    Empty       Analyzer    1.01 of 1.2  14.0 of 18  29.7 of 40

    SPEED CARD: Loop, 0.26 km in 1 min
    Holds for: As weighed, Empty
    From km  Stretch       Limit  Drive at  Notes
       0.00  School track     40   40 km/h
       0.03  Tar              60   60 km/h
       0.23  Washouts         30   10 km/h  Wheels leave the ground. At 15, Microscope is shaken too hard (Empty).

    Simulated in steps of 100 microseconds.

    """
  stretches = [
    stretch("School track", 30, ripples(40, 1600, 35)),
    tar,
    stretch("Washouts", 30, potholes(30, 1900, 65)),
  ]

  van_alone = on_loop([microscope(), analyzer()], stretches)
  entered = with_loadings(van_alone, [weighing("Empty", 1350, 1350)])
  expect_plan(entered, only_mounts(["Cone 6", "Cone 18"]), expected)
}

test "the speed suits both loadings, which the lower of their own needn't" with scenarios {
  expected = """
    MOUNTS, with the worst that they meet at the cards' speeds
    Instrument      Mounts          Price  Shock (g)    Load (kg)   Travel (mm)
    Vaccine fridge  4 x Cup 45  R 1040.00  1.56 of 2.5  35.2 of 45  13.1 of 18
    Total                       R 1040.00

    LOADINGS, with the worst that the mounts meet in each
    Loading     Instrument      Shock (g)    Load (kg)   Travel (mm)
    As weighed  Vaccine fridge  1.56 of 2.5  35.2 of 45  13.1 of 18
    Empty       Vaccine fridge  1.41 of 2.5  21.1 of 45  7.9 of 18

    SPEED CARD: Loop, 0.02 km in 1 min
    Holds for: As weighed, Empty
    From km  Stretch  Limit  Drive at  Notes
       0.00  Drift       40   30 km/h  At 35, Vaccine fridge overloads its mounts (As weighed).

    Simulated in steps of 100 microseconds.

    """
  van_alone = on_loop([fridge()], [stretch("Drift", 20, ripples(40, 1400, 30))])
  entered =
    with_loadings(van_alone, [weighing("Empty", 1350, 1350, masses: [("Vaccine fridge", 35)])])
  expect_plan(entered, only_mounts(["Cup 45"]), expected)
}

test "one mount has to suit an instrument at each of its masses" with scenarios {
  expected = """
    MOUNTS, with the worst that they meet at the cards' speeds
    Instrument      Mounts           Price  Shock (g)    Load (kg)   Travel (mm)
    Vaccine fridge  4 x Cone 60  R 3360.00  2.04 of 2.5  45.4 of 60  28.8 of 42
    Total                        R 3360.00

    LOADINGS, with the worst that the mounts meet in each
    Loading     Instrument      Shock (g)    Load (kg)   Travel (mm)
    As weighed  Vaccine fridge  1.46 of 2.5  33.8 of 60  21.4 of 42
    Stocked     Vaccine fridge  1.42 of 2.5  45.4 of 60  28.8 of 42
    Empty       Vaccine fridge  2.04 of 2.5  30.4 of 60  19.2 of 42

    SPEED CARD: Loop, 0.04 km in 1 min
    Holds for: As weighed, Stocked, Empty
    From km  Stretch  Limit  Drive at  Notes
       0.00  Drift       30   30 km/h  Wheels leave the ground.

    Simulated in steps of 100 microseconds.

    """
  drift = stretch("Drift", 40, potholes(30, 1800, 55, count: 1))
  empty = weighing("Empty", 1350, 1350, masses: [("Vaccine fridge", 40)])
  entered = with_loadings(on_loop([fridge()], [drift]), [stocked, empty])
  catalog = only_mounts(["Cone 18", "Cup 45", "Cone 40"]) + "\nCone 60,15,18,60,42,840"
  expect_plan(entered, catalog, expected)
}

test "a route is only driven in the loadings that it names" with scenarios {
  expected = """
    MOUNTS, with the worst that they meet at the cards' speeds
    Instrument  Mounts          Price  Shock (g)    Load (kg)  Travel (mm)
    Microscope  4 x Cone 6  R 1680.00  0.69 of 0.8  4.0 of 6   23.7 of 36
    Total                   R 1680.00

    LOADINGS, with the worst that the mounts meet in each
    Loading     Instrument  Shock (g)    Load (kg)  Travel (mm)
    As weighed  Microscope  0.69 of 0.8  4.0 of 6   23.7 of 36
    Crew only   Microscope  0.55 of 0.8  3.6 of 6   21.5 of 36
    Empty       Microscope  0.60 of 0.8  3.7 of 6   22.6 of 36

    SPEED CARD: Out, 0.01 km in 1 min
    Holds for: As weighed
    From km  Stretch       Limit  Drive at  Notes
       0.00  First drift      30   30 km/h  Avoid 11-25. Wheels leave the ground.
       0.01  Second drift     30   30 km/h  Avoid 9-22. Wheels leave the ground.

    SPEED CARD: Home, 0.01 km in 1 min
    Holds for: Crew only, Empty
    From km  Stretch       Limit  Drive at  Notes
       0.00  First drift      30    5 km/h  At 10, Microscope is shaken too hard (Crew only).
       0.01  Second drift     30   10 km/h  Wheels leave the ground. At 15, Microscope is shaken too hard (Empty).

    Simulated in steps of 100 microseconds.

    """
  drifts = [
    stretch("First drift", 7, potholes(30, 900, 70, count: 1)),
    stretch("Second drift", 5, potholes(30, 1100, 50, count: 1)),
  ]

  routes = [route("Out", drifts, `["As weighed"]`), route("Home", drifts, `["empty", "Crew only"]`)]
  entered = with_loadings(on_routes([microscope()], routes), [
    weighing("Crew only", 1400, 1500),
    weighing("Empty", 1350, 1350, inertia: 6200),
    weighing("Stocked", 1480, 1900),
  ])

  expect_plan(entered, only_mounts(["Cone 6"]), expected)
}

test "a heavy loading sits nearer its bump stops" with scenarios {
  expected = """
    MOUNTS, with the worst that they meet at the cards' speeds
    Instrument  Mounts           Price  Shock (g)    Load (kg)   Travel (mm)
    Analyzer    4 x Cone 18  R 2040.00  0.81 of 1.2  11.9 of 18  25.3 of 40
    Total                    R 2040.00

    LOADINGS, with the worst that the mounts meet in each
    Loading          Instrument  Shock (g)    Load (kg)   Travel (mm)
    As weighed       Analyzer    0.81 of 1.2  11.6 of 18  24.9 of 40
    Water tank full  Analyzer    0.79 of 1.2  11.9 of 18  25.3 of 40

    SPEED CARD: Loop, 0.03 km in 1 min
    Holds for: As weighed, Water tank full
    From km  Stretch  Limit  Drive at  Notes
       0.00  Drift       60   10 km/h  Wheels leave the ground. At 15, Analyzer is shaken too hard (Water tank full).

    Simulated in steps of 100 microseconds.

    """
  drift = stretch("Drift", 30, potholes(60, 1800, 60))
  low = on_loop([analyzer()], [drift]).replace(`3800, "bump_mm": 90`, `3800, "bump_mm": 70`)
  entered = with_loadings(low, [weighing("Water tank full", 1500, 2500)])
  expect_plan(entered, only_mounts(["Cone 18"]), expected)
}

test "a mount has to bear a loading that no route uses" with scenarios {
  message = """
    found no safe plan.
    No mount suits Vaccine fridge.
      On Cone 18, it overloads its mounts even when parked (Stocked).
    """
  van_alone = on_routes([fridge()], [route("Loop", [tar], `["As weighed"]`)])
  entered = with_loadings(van_alone, [stocked])
  expect_refusal(entered, only_mounts(["Cone 18"]), 1, message, options: "")
}

test "a time step has to suit the lightest loading" with scenarios {
  empty = weighing("Empty", 1350, 1350, masses: [("Analyzer", 20)])
  entered = with_loadings(on_loop([analyzer()], [tar]), [empty])
  reason = "is too coarse for mount Bobbin 40 under Analyzer (Empty). Use 641 or less."
  message = "a time step of 700 microseconds {reason}"
  expect_refusal(
    entered,
    only_mounts(["Bobbin 40", "Cone 18"]),
    2,
    message,
    options: "--step-us 700",
  )
}

test "a loading that leaves under 1 mm of bump is refused" with scenarios {
  loadings = [weighing("Empty", 1350, 1350), weighing("Overloaded", 1500, 3203)]
  entered = with_loadings(on_loop([analyzer()], [tar]), loadings)
  reason = "the rear sits 89.1 mm lower, which leaves under 1 mm of bump"
  message = "van.json: \"loadings[1]\" (Overloaded): {reason}"
  expect_refusal(entered, only_mounts(["Cone 18"]), 2, message, options: "")
}

const analyzer_on_old_pads = keeping(analyzer(), "Old pad", 9.0, 8, 40, 40)

test "kept mounts cost nothing, and the other instruments get theirs from the catalog"
    with scenarios {
  expected = """
    MOUNTS, with the worst that they meet at the cards' speeds
    Instrument      Mounts                 Price  Shock (g)    Load (kg)   Travel (mm)
    Microscope      4 x Bobbin 40       R 258.00  0.68 of 0.8  4.0 of 45   0.3 of 6
    Analyzer        4 x Bobbin 40       R 258.00  1.02 of 1.2  14.1 of 45  1.2 of 6
    Vaccine fridge  4 x Cone 40 (kept)    R 0.00  0.41 of 2.5  18.7 of 40  17.7 of 42
    Total                               R 516.00

    SPEED CARD: Loop, 0.04 km in 1 min
    From km  Stretch    Limit  Drive at  Notes
       0.00  Washboard     40   40 km/h  Wheels leave the ground.

    Simulated in steps of 100 microseconds.

    """
  instruments = [microscope(), analyzer(), keeping(fridge(), "Cone 40", 10.0, 18, 40, 42)]
  entered = on_loop(instruments, [stretch("Washboard", 40, ripples(40, 900, 26))])
  catalog = only_mounts(["Bobbin 40", "Cup 20", "Cup 45", "Cone 6", "Cone 18"])
  expect_plan(entered, catalog, expected)
}

test "an instrument stays on its mounts, though the catalog has quicker ones" with scenarios {
  expected = """
    MOUNTS, with the worst that they meet at the cards' speeds
    Instrument  Mounts               Price  Shock (g)    Load (kg)   Travel (mm)
    Analyzer    4 x Old pad (kept)  R 0.00  0.97 of 1.2  13.8 of 40  15.0 of 40
    Total                           R 0.00

    SPEED CARD: Loop, 0.03 km in 1 min
    From km  Stretch   Limit  Drive at  Notes
       0.00  Washouts     30    5 km/h  At 10, Analyzer is shaken too hard.

    Simulated in steps of 100 microseconds.

    """
  entered = on_loop([analyzer_on_old_pads], [stretch("Washouts", 30, potholes(30, 2200, 80))])
  catalog = only_mounts(["Cup 20", "Cone 18"])
  expect_plan(entered, catalog, expected)
}

test "one instrument's kept mounts aren't offered to another" with scenarios {
  expected = """
    MOUNTS, with the worst that they meet at the cards' speeds
    Instrument  Mounts                   Price  Shock (g)    Load (kg)  Travel (mm)
    Analyzer    4 x Soft cone (kept)    R 0.00  0.22 of 1.2  8.4 of 24  18.0 of 50
    Centrifuge  4 x Cup 20            R 760.00  0.28 of 1.2  8.6 of 20  7.6 of 18
    Total                             R 760.00

    SPEED CARD: Loop, 0.04 km in 1 min
    From km  Stretch    Limit  Drive at  Notes
       0.00  Washboard     60   60 km/h  Avoid 20-22.

    Simulated in steps of 100 microseconds.

    """
  instruments = [
    keeping(analyzer(), "Soft cone", 4.5, 18, 24, 50),
    instrument("Centrifuge", 28.0, 2500, 1.2),
  ]

  entered = on_loop(instruments, [stretch("Washboard", 40, ripples(60, 900, 25))])
  catalog = only_mounts(["Cup 20", "Cup 45"])
  expect_plan(entered, catalog, expected)
}

test "a kept mount has its own figures, whatever else has its name" with scenarios {
  expected = """
    MOUNTS, with the worst that they meet at the cards' speeds
    Instrument      Mounts               Price  Shock (g)    Load (kg)   Travel (mm)
    Analyzer        4 x Cone 18 (kept)  R 0.00  0.97 of 1.2  12.9 of 22  20.9 of 40
    Vaccine fridge  6 x Cone 18 (kept)  R 0.00  1.31 of 2.5  19.3 of 22  31.2 of 40
    Total                               R 0.00

    SPEED CARD: Loop, 0.07 km in 1 min
    From km  Stretch    Limit  Drive at  Notes
       0.00  Washboard     60   60 km/h
       0.04  Washouts      30   15 km/h  Wheels leave the ground. At 20, Analyzer is shaken too hard.

    Simulated in steps of 100 microseconds.

    """
  instruments = [analyzer(), instrument("Vaccine fridge", 55.0, 4000, 2.5, 6)]
  entered = on_loop(instruments.map(bare => keeping(bare, "Cone 18", 6.0, 12, 22, 40)), [
    stretch("Washboard", 40, ripples(60, 800, 12)),
    stretch("Washouts", 30, potholes(30, 2100, 60)),
  ])

  catalog = only_mounts(["Cup 45", "Cone 18"])
  expect_plan(entered, catalog, expected)
}

test "kept mounts are driven in every loading" with scenarios {
  expected = """
    MOUNTS, with the worst that they meet at the cards' speeds
    Instrument      Mounts                   Price  Shock (g)    Load (kg)   Travel (mm)
    Analyzer        4 x Cone 18          R 2040.00  1.06 of 1.2  14.4 of 18  30.5 of 40
    Vaccine fridge  4 x Old cone (kept)     R 0.00  2.28 of 2.5  34.5 of 50  27.4 of 50
    Total                                R 2040.00

    LOADINGS, with the worst that the mounts meet in each
    Loading     Instrument      Shock (g)    Load (kg)   Travel (mm)
    As weighed  Analyzer        0.94 of 1.2  13.6 of 18  28.7 of 40
    As weighed  Vaccine fridge  1.51 of 2.5  34.5 of 50  27.4 of 50
    Empty       Analyzer        1.06 of 1.2  14.4 of 18  30.5 of 40
    Empty       Vaccine fridge  2.28 of 2.5  32.8 of 50  26.0 of 50

    SPEED CARD: Loop, 0.03 km in 1 min
    Holds for: As weighed, Empty
    From km  Stretch   Limit  Drive at  Notes
       0.00  Washouts     30   25 km/h  Wheels leave the ground. At 30, Analyzer is shaken too hard (Empty).

    Simulated in steps of 100 microseconds.

    """
  instruments = [analyzer(), keeping(fridge(), "Old cone", 12.0, 15, 50, 50)]
  van_alone = on_loop(instruments, [stretch("Washouts", 30, potholes(30, 2100, 55))])
  entered =
    with_loadings(van_alone, [weighing("Empty", 1350, 1350, masses: [("Vaccine fridge", 40)])])
  catalog = only_mounts(["Cup 20", "Cup 45", "Cone 18"])
  expect_plan(entered, catalog, expected)
}

test "kept mounts count as one choice toward the 1,000 combinations" with scenarios {
  expected = """
    MOUNTS, with the worst that they meet at the cards' speeds
    Instrument      Mounts                   Price  Shock (g)    Load (kg)   Travel (mm)
    Analyzer        4 x Cone K            R 800.00  0.00 of 1.2  7.0 of 45   3.8 of 45
    Centrifuge      4 x Cone K            R 800.00  0.00 of 1.2  9.0 of 45   4.9 of 45
    Vaccine fridge  4 x Old cone (kept)     R 0.00  0.00 of 2.5  14.0 of 50  11.4 of 50
    Total                                R 1600.00

    SPEED CARD: Loop, 0.20 km in 1 min
    From km  Stretch  Limit  Drive at  Notes
       0.00  Tar         60   60 km/h

    Simulated in steps of 100 microseconds.

    """
  old_fridge = keeping(instrument("Vaccine fridge", 56.0, 4000, 2.5), "Old cone", 12.0, 15, 50, 50)
  entered = on_loop([analyzer(), instrument("Centrifuge", 36.0, 2400, 1.2), old_fridge], [tar])
  rows =
    List.filled_by(11, at => "Cone {"ABCDEFGHIJK"[at..at + 1]},{8 + at},15,45,45,{400 - 20 * at}")
  catalog = catalog_of(rows)
  expect_plan(entered, catalog, expected)
}

test "a mistake in a kept mount is refused, with its place" with scenarios {
  (before, after, complaint) = each(
    (
      `"stiffness_n_per_mm": 9`,
      `"stiffness_n_per_mm": 0`,
      `stiffness_n_per_mm": must be 0.01 to 100000`,
    ),
    (`, "travel_mm": 40`, "", `travel_mm": is needed`),
  )

  entered = on_loop([analyzer_on_old_pads.replace(before, after)], [tar])
  message = "van.json: \"instruments[0].keep.{complaint}"
  expect_refusal(entered, only_mounts(["Cup 20", "Cone 18"]), 2, message, options: "")
}

test "the catalog is still needed if every instrument keeps its mounts" with scenarios {
  message = "mounts.csv: it lists no mounts"
  expect_refusal(on_loop([analyzer_on_old_pads], [tar]), only_mounts([]), 2, message)
}

// The example's instruments on the mounts that its plan gives them, in a van whose pitch inertia
// is left out.
fn guessed_van(loadings: Str = "null") -> Text {
  instruments = [
    keeping(microscope(), "Cone 6", 1.6, 18, 6, 36),
    keeping(analyzer(), "Cone 18", 4.5, 18, 18, 40),
    keeping(fridge(), "Cone 40", 10.0, 18, 40, 42),
  ]

  washouts = stretch("Washouts", 50, potholes(80, 2200, 65, count: 4))
  on_routes(instruments, [route("Loop", [washouts], loadings)])
    .replace(`"pitch_inertia_kg_m2": 7800,`, "")
}

test "a plan says so if its pitch inertia was estimated" with scenarios {
  expected = """
    MOUNTS, with the worst that they meet at the cards' speeds
    Instrument      Mounts               Price  Shock (g)    Load (kg)   Travel (mm)
    Microscope      4 x Cone 6 (kept)   R 0.00  0.63 of 0.8  3.9 of 6    23.3 of 36
    Analyzer        4 x Cone 18 (kept)  R 0.00  1.14 of 1.2  15.0 of 18  31.7 of 40
    Vaccine fridge  4 x Cone 40 (kept)  R 0.00  1.65 of 2.5  36.4 of 40  34.2 of 42
    Total                               R 0.00

    SPEED CARD: Loop, 0.05 km in 1 min
    From km  Stretch   Limit  Drive at  Notes
       0.00  Washouts     80   80 km/h  Avoid 21-25, 30-76. Wheels leave the ground.

    The pitch inertia was estimated, so these speeds may not be safe for the real van.
    Simulated in steps of 100 microseconds.

    """
  expect_plan(guessed_van(), cones, expected)
}

test "an estimated inertia doesn't count in a loading that no route uses" with scenarios {
  expected = """
    MOUNTS, with the worst that they meet at the cards' speeds
    Instrument      Mounts               Price  Shock (g)    Load (kg)   Travel (mm)
    Microscope      4 x Cone 6 (kept)   R 0.00  0.66 of 0.8  3.9 of 6    23.6 of 36
    Analyzer        4 x Cone 18 (kept)  R 0.00  1.17 of 1.2  15.2 of 18  32.1 of 40
    Vaccine fridge  4 x Cone 40 (kept)  R 0.00  1.49 of 2.5  34.3 of 40  32.5 of 42
    Total                               R 0.00

    LOADINGS, with the worst that the mounts meet in each
    Loading   Instrument      Shock (g)    Load (kg)   Travel (mm)
    Measured  Microscope      0.66 of 0.8  3.9 of 6    23.6 of 36
    Measured  Analyzer        1.17 of 1.2  15.2 of 18  32.1 of 40
    Measured  Vaccine fridge  1.49 of 2.5  34.3 of 40  32.5 of 42

    SPEED CARD: Loop, 0.05 km in 1 min
    Holds for: Measured
    From km  Stretch   Limit  Drive at  Notes
       0.00  Washouts     80   30 km/h  Avoid 21-24. Wheels leave the ground. At 35, Analyzer is shaken too hard (Measured).

    Simulated in steps of 100 microseconds.

    """
  measured = weighing("Measured", 1450, 1750, inertia: 7800)
  entered = with_loadings(guessed_van(`["Measured"]`), [measured])
  expect_plan(entered, cones, expected)
}

test "a refusal blames kept mounts that are too weak, and not the catalog" with scenarios {
  message = """
    found no safe plan.
    The kept mounts don't suit Vaccine fridge. Take out its keep to try the catalog.
      On Cone 40 (kept), with Microscope on Bobbin 40 and Analyzer on Bobbin 40, no speed is safe on Loop, Track. At the gentlest, 5 km/h, it overloads its mounts (17.2 kg).
    """
  instruments = [microscope(), analyzer(), keeping(fridge(), "Cone 40", 10.0, 18, 15, 42)]
  entered = on_loop(instruments, [stretch("Track", 60, ripples(60, 1400, 55))])
  expect_refusal(entered, example_catalog, 1, message, options: "")
}

test "40 km of tar with one pothole is planned without delay" with scenarios {
  expected = """
    MOUNTS, with the worst that they meet at the cards' speeds
    Instrument      Mounts           Price  Shock (g)    Load (kg)   Travel (mm)
    Microscope      4 x Cone 6   R 1680.00  0.74 of 0.8  4.0 of 6    24.0 of 36
    Analyzer        4 x Cone 18  R 2040.00  1.16 of 1.2  13.7 of 18  29.4 of 40
    Vaccine fridge  4 x Cone 40  R 2760.00  1.54 of 2.5  31.3 of 40  29.1 of 42
    Total                        R 6480.00

    SPEED CARD: Loop, 40.00 km in 160 min
    From km  Stretch  Limit  Drive at  Notes
       0.00  Tar        100   15 km/h  Avoid 9-10. Wheels leave the ground. At 20, Microscope is shaken too hard.

    Simulated in steps of 100 microseconds.

    """
  long_tar = stretch("Tar", 40_000, potholes(100, 2500, 85, count: 1))
  entered = on_loop([microscope(), analyzer(), fridge()], [long_tar])
  expect_plan(entered, cones, expected)
}

const corrugations = stretch("Washboard", 120_000, ripples(80, 700, 30))

// The catalog of test/catalog.sh.
const sixty_mounts = catalog_of(List.filled_by(60, at => {
  i = at + 1
  "M{i},{1 + i * i / 40},{8 + i * 7 % 13},{8 + i * 2},{70 - i},{50 + i * 37 % 400}"
}))

const mistyped = [
  instrument("X-ray unit", 800.0, 2500, 1.3, 6),
  instrument("Centrifuge", 15.0, 1200, 1.5),
  microscope(),
  analyzer(),
  fridge(),
]

test "an instrument that no mount bears parked is refused at once on a long road" with scenarios {
  reasons = List.filled_by(60, at => "  On M{at + 1}, it overloads its mounts even when parked.")
  message = "found no safe plan.\nNo mount suits X-ray unit.\n{reasons.join("\n")}"
  expect_refusal(on_loop(mistyped, [corrugations]), sixty_mounts, 1, message, options: "")
}

test "kept mounts that are overloaded when parked are refused at once on a long road"
    with scenarios {
  message = """
    found no safe plan.
    The kept mounts don't suit Vaccine fridge. Take out its keep to try the catalog.
      On Old pad (kept), it overloads its mounts even when parked (Stocked).
    """
  instruments = [microscope(), analyzer(), keeping(fridge(), "Old pad", 9.0, 8, 15, 40)]
  entered = with_loadings(on_loop(instruments, [corrugations]), [
    weighing("Stocked", 1480, 1900, masses: [("Vaccine fridge", 62)]),
    weighing("Empty", 1350, 1350, inertia: 6200, masses: [("Vaccine fridge", 40)]),
  ])

  expect_refusal(entered, example_catalog, 1, message, options: "")
}

test "a time step that's too coarse is refused before a parked overload is" with scenarios {
  message = "a time step of 1,000 microseconds is too coarse for mount Bobbin 40 under Microscope. Use 441 or less."
  entered = on_loop(mistyped, [corrugations])
  expect_refusal(entered, example_catalog, 2, message, options: "--step-us 1000")
}

fn short_loop() -> Text {
  on_loop(
    [microscope(), analyzer(), fridge()],
    [
      stretch("Washboard", 40, ripples(60, 800, 12)),
      stretch("Washouts", 30, potholes(30, 2100, 60)),
    ],
  )
}

test "two extra columns with one heading are ignored" with scenarios {
  catalog = """
    notes,name,stiffness_n_per_mm,damping_percent,rating_kg,travel_mm,price_rand,notes
    in stock,Cone 6,1.6,18,6,36,420,natural rubber
    in stock,Cone 18,4.5,18,18,40,510,natural rubber
    in stock,Cone 40,10,18,40,42,690,natural rubber
    """
  expected = """
    MOUNTS, with the worst that they meet at the cards' speeds
    Instrument      Mounts           Price  Shock (g)    Load (kg)   Travel (mm)
    Microscope      4 x Cone 6   R 1680.00  0.64 of 0.8  3.9 of 6    23.3 of 36
    Analyzer        4 x Cone 18  R 2040.00  1.15 of 1.2  15.1 of 18  31.9 of 40
    Vaccine fridge  4 x Cone 40  R 2760.00  1.46 of 2.5  33.8 of 40  32.2 of 42
    Total                        R 6480.00

    SPEED CARD: Loop, 0.07 km in 1 min
    From km  Stretch    Limit  Drive at  Notes
       0.00  Washboard     60   60 km/h
       0.04  Washouts      30   30 km/h  Wheels leave the ground.

    Simulated in steps of 100 microseconds.

    """
  expect_plan(short_loop(), catalog, expected)
}

test "a column that's read is refused, by name, if it's there twice" with scenarios {
  catalog = """
    name,stiffness_n_per_mm,damping_percent,rating_kg,travel_mm,price_rand,rating_kg
    Cone 6,1.6,18,6,36,420,90
    Cone 18,4.5,18,18,40,510,90
    Cone 40,10,18,40,42,690,90
    """
  message = `mounts.csv: two columns are named "rating_kg", on line 1`
  expect_refusal(short_loop(), catalog, 2, message, options: "")
}
