// What the command says when there's no safe plan.
import server/scenarios
import ../input_files {
  analyzer, catalog_of, cup_and_cones, eleven_cups, example_catalog, fridge, instrument, keeping,
  microscope, on_loop, on_routes, only_mounts, potholes, ripples, route, stocked, stretch, tar,
  track, weighing, with_loadings,
}
import ../main { expect_refusal }

with scenarios

const corrugations = stretch("Washboard", 120_000, ripples(80, 700, 30))

// The catalog of test/catalog.sh.
const sixty_mounts = catalog_of(List.filled_by(60, at => {
  i = at + 1
  "M{i},{1 + i * i / 40},{8 + i * 7 % 13},{8 + i * 2},{70 - i},{50 + i * 37 % 400}"
}))

const mistyped = [
  instrument("X-ray unit", 800.0, 2500, 1.3, 6),
  instrument("Centrifuge", 15.0, 1200, 1.5),
  microscope(),
  analyzer(),
  fridge(),
]

test "a refusal's figures are those of the van with the mounts installed" {
  nowhere = "no speed is safe on Loop, Track. At the gentlest,"
  message = """
    found no safe plan.
    No mount suits X-ray unit.
      On Cone 6, it overloads its mounts even when parked.
      On Cup 45, {nowhere} 5 km/h, it is shaken too hard (1.04 g).
      On Cone 18, {nowhere} 30 km/h, it bottoms out (43.5 mm).
      On Cone 40, {nowhere} 5 km/h, it is shaken too hard (0.83 g).
    """
  instruments = [instrument("X-ray unit", 80.0, 2500, 0.8, 6)]
  entered = on_loop(instruments, [track(potholes(30, 900, 100))])
  expect_refusal(entered, cup_and_cones, 1, message)
}

test "rounding doesn't make a harmful shock look allowed" {
  message = """
    found no safe plan.
    No mount suits X-ray unit.
      On Cone, no speed is safe on Loop, Track. At the gentlest, 5 km/h, it is shaken too hard (0.835 g).
    """
  instruments = [instrument("X-ray unit", 80.0, 2500, 0.83, 6)]
  cone = catalog_of(["Cone,10,18,40,42,690"])
  entered = on_loop(instruments, [track(potholes(30, 900, 100))])
  expect_refusal(entered, cone, 1, message)
}

test "a refusal says when it's the road before that leaves a stretch no speed" {
  message = """
    found no safe plan.
    Some mounts would do if the van came to each stretch settled, but not on a route in one piece.
    For example, with X-ray unit on Cone 40:
      On Loop, Second hole is safe by itself, but the road before leaves it no safe speed.
    """
  holes =
    ["First hole", "Second hole"].map(name => stretch(name, 6, potholes(40, 900, 85, count: 1)))
  entered = on_loop([instrument("X-ray unit", 120.0, 4000, 2.0, 6)], holes)
  expect_refusal(entered, only_mounts(["Cone 40"]), 1, message)
}

test "a refusal gives each instrument's speeds if they can't share one" {
  message = """
    found no safe plan.
    Each instrument has mounts that would do, but they can't share a speed on every stretch.
    For example, with Microscope on Deep cup and Vaccine fridge on Deep cup:
      On Loop, Washboard, Microscope needs 5-10 km/h.
      On Loop, Washboard, Vaccine fridge needs 20 km/h.
    """
  instruments = [
    instrument("Microscope", 10.0, 1800, 0.25),
    instrument("Vaccine fridge", 60.0, 1800, 0.18),
  ]
  entered = on_loop(instruments, [stretch("Washboard", 20, ripples(20, 1000, 30))])
  expect_refusal(entered, catalog_of(["Deep cup,4,12,50,80,145"]), 1, message)
}

test "a refusal says so if there were too many combinations to try" {
  message = """
    found no safe plan.
    There are too many combinations of mounts to try them all, so there may still be a safe one.
    For example, with Microscope on Cup K, Analyzer on Cup K and Vaccine fridge on Cup F:
      On Loop, Washouts, Microscope has no safe speed. At the gentlest, 5 km/h, it is shaken too hard (0.47 g).
      On Loop, Washouts, Analyzer needs 5 km/h.
      On Loop, Washouts, Vaccine fridge needs 5-10 km/h.
    """
  washouts = stretch("Washouts", 6, potholes(10, 2200, 80, count: 1))
  entered = on_loop([microscope(0.05), analyzer(), fridge()], [washouts])
  expect_refusal(entered, eleven_cups, 1, message, options: "")
}

test "a refusal blames kept mounts that are too weak, and not the catalog" {
  message = """
    found no safe plan.
    The kept mounts don't suit Vaccine fridge. Take out its keep to try the catalog.
      On Cone 40 (kept), with Microscope on Bobbin 40 and Analyzer on Bobbin 40, no speed is safe on Loop, Track. At the gentlest, 5 km/h, it overloads its mounts (17.2 kg).
    """
  instruments = [microscope(), analyzer(), keeping(fridge(), "Cone 40", 10.0, 18, 15, 42)]
  entered = on_loop(instruments, [stretch("Track", 60, ripples(60, 1400, 55))])
  expect_refusal(entered, example_catalog, 1, message, options: "")
}

test "a mount has to bear a loading that no route uses" {
  message = """
    found no safe plan.
    No mount suits Vaccine fridge.
      On Cone 18, it overloads its mounts even when parked (Stocked).
    """
  van_alone = on_routes([fridge()], [route("Loop", [tar], `["As weighed"]`)])
  entered = with_loadings(van_alone, [stocked])
  expect_refusal(entered, only_mounts(["Cone 18"]), 1, message, options: "")
}

test "an instrument that no mount bears parked is refused at once on a long road" {
  reasons = List.filled_by(60, at => "  On M{at + 1}, it overloads its mounts even when parked.")
  message = "found no safe plan.\nNo mount suits X-ray unit.\n{reasons.join("\n")}"
  expect_refusal(on_loop(mistyped, [corrugations]), sixty_mounts, 1, message, options: "")
}

test "kept mounts that are overloaded when parked are refused at once on a long road" {
  message = """
    found no safe plan.
    The kept mounts don't suit Vaccine fridge. Take out its keep to try the catalog.
      On Old pad (kept), it overloads its mounts even when parked (Stocked).
    """
  instruments = [microscope(), analyzer(), keeping(fridge(), "Old pad", 9.0, 8, 15, 40)]
  entered = with_loadings(on_loop(instruments, [corrugations]), [
    weighing("Stocked", 1480, 1900, masses: [("Vaccine fridge", 62)]),
    weighing("Empty", 1350, 1350, inertia: 6200, masses: [("Vaccine fridge", 40)]),
  ])

  expect_refusal(entered, example_catalog, 1, message, options: "")
}

test "a time step that's too coarse is refused before a parked overload is" {
  message = "a time step of 1,000 microseconds is too coarse for mount Bobbin 40 under Microscope. Use 441 or less."
  entered = on_loop(mistyped, [corrugations])
  expect_refusal(entered, example_catalog, 2, message, options: "--step-us 1000")
}
