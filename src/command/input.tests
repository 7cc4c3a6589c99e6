// Which input the command takes, and which it refuses with exit code 2.
import server/scenarios
import ../input_files {
  analyzer, analyzer_on_old_pads, cones, fridge, instrument, microscope, on_loop, only_mounts,
  potholes, ripples, stretch, tar, weighing, with_loadings,
}
import ../main { expect_plan, expect_refusal }

with scenarios

fn short_loop() -> Text {
  on_loop(
    [microscope(), analyzer(), fridge()],
    [
      stretch("Washboard", 40, ripples(60, 800, 12)),
      stretch("Washouts", 30, potholes(30, 2100, 60)),
    ],
  )
}

test "a stretch with a misspelled field is refused, with its place" {
  washouts = stretch("Washouts", 30, potholes(30, 2200, 70).replace("potholes", "pothole"))
  entered = on_loop([microscope(), analyzer(), fridge()], [washouts])
  reason = "line 22: pothole isn't allowed here. Did you mean potholes?"
  expect_refusal(entered, cones, 2, "van.json: \"routes[0].stretches[0]\": {reason}", options: "")
}

test "a van with dead dampers is refused, with the least that would do" {
  washboard = stretch("Washboard", 100, ripples(60, 800, 40))
  sound = on_loop([instrument("Microscope", 10.0, 2700, 1.3)], [washboard])
  (front, rear, needs) = each(
    ("300", "300", "at least 949 on the front axle and at least 1323 on the rear axle"),
    ("948.6", "1323", "at least 949 on the front axle"),
    ("948.7", "0", "at least 1323 on the rear axle"),
  )

  message = "van.json: the dampers are too weak to settle the van. damper_ns_per_m must be {needs}"
  worn = sound.replace("3200", front).replace("3800", rear)
  expect_refusal(worn, only_mounts(["Cone 18"]), 2, message, options: "")
}

test "a loading that leaves under 1 mm of bump is refused" {
  loadings = [weighing("Empty", 1350, 1350), weighing("Overloaded", 1500, 3203)]
  entered = with_loadings(on_loop([analyzer()], [tar]), loadings)
  reason = "the rear sits 89.1 mm lower, which leaves under 1 mm of bump"
  message = "van.json: \"loadings[1]\" (Overloaded): {reason}"
  expect_refusal(entered, only_mounts(["Cone 18"]), 2, message, options: "")
}

test "a mistake in a kept mount is refused, with its place" {
  (before, after, complaint) = each(
    (
      `"stiffness_n_per_mm": 9`,
      `"stiffness_n_per_mm": 0`,
      `stiffness_n_per_mm": must be 0.01 to 100000`,
    ),
    (`, "travel_mm": 40`, "", `travel_mm": is needed`),
  )

  entered = on_loop([analyzer_on_old_pads.replace(before, after)], [tar])
  message = "van.json: \"instruments[0].keep.{complaint}"
  expect_refusal(entered, only_mounts(["Cup 20", "Cone 18"]), 2, message, options: "")
}

test "the catalog is still needed if every instrument keeps its mounts" {
  message = "mounts.csv: it lists no mounts"
  expect_refusal(on_loop([analyzer_on_old_pads], [tar]), only_mounts([]), 2, message)
}

test "two extra columns with one heading are ignored" {
  catalog = """
    notes,name,stiffness_n_per_mm,damping_percent,rating_kg,travel_mm,price_rand,notes
    in stock,Cone 6,1.6,18,6,36,420,natural rubber
    in stock,Cone 18,4.5,18,18,40,510,natural rubber
    in stock,Cone 40,10,18,40,42,690,natural rubber
    """
  expected = """
    MOUNTS, with the worst that they meet at the cards' speeds
    Instrument      Mounts           Price  Shock (g)    Load (kg)   Travel (mm)
    Microscope      4 x Cone 6   R 1680.00  0.64 of 0.8  3.9 of 6    23.3 of 36
    Analyzer        4 x Cone 18  R 2040.00  1.15 of 1.2  15.1 of 18  31.9 of 40
    Vaccine fridge  4 x Cone 40  R 2760.00  1.46 of 2.5  33.8 of 40  32.2 of 42
    Total                        R 6480.00

    SPEED CARD: Loop, 0.07 km in 1 min
    From km  Stretch    Limit  Drive at  Notes
       0.00  Washboard     60   60 km/h
       0.04  Washouts      30   30 km/h  Wheels leave the ground.

    Simulated in steps of 100 microseconds.

    """
  expect_plan(short_loop(), catalog, expected)
}

test "a column that's read is refused, by name, if it's there twice" {
  catalog = """
    name,stiffness_n_per_mm,damping_percent,rating_kg,travel_mm,price_rand,rating_kg
    Cone 6,1.6,18,6,36,420,90
    Cone 18,4.5,18,18,40,510,90
    Cone 40,10,18,40,42,690,90
    """
  message = `mounts.csv: two columns are named "rating_kg", on line 1`
  expect_refusal(short_loop(), catalog, 2, message, options: "")
}

test "two mounts whose names differ only in case and spacing are refused" {
  entered = on_loop([microscope(), analyzer(), fridge()], [tar])
  message = `mounts.csv: two mounts are named "cone  18"`
  expect_refusal(entered, cones + "\ncone  18,4.5,18,18,40,400", 2, message, options: "")
}

test "a time step has to suit the lightest loading" {
  empty = weighing("Empty", 1350, 1350, masses: [("Analyzer", 20)])
  entered = with_loadings(on_loop([analyzer()], [tar]), [empty])
  reason = "is too coarse for mount Bobbin 40 under Analyzer (Empty). Use 641 or less."
  message = "a time step of 700 microseconds {reason}"
  expect_refusal(
    entered,
    only_mounts(["Bobbin 40", "Cone 18"]),
    2,
    message,
    options: "--step-us 700",
  )
}

test "a time step has to suit short ripples at their posted limit" {
  cobbles = stretch("Cobbles", 20, ripples(72, 200, 5))
  entered = on_loop([microscope(), analyzer(), fridge()], [cobbles])
  reason = "is too coarse for Loop, Cobbles at its posted limit. Use 500 or less."
  message = "a time step of 501 microseconds {reason}"
  expect_refusal(entered, cones, 2, message, options: "--step-us 501")
}
