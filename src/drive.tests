import random
import ./catalog { Mount }
import ./convoy
import ./exhaustive
import ./fit { Harm }
import ./reference
import ./samples {
  course_of, cup, draw_loading, draw_short_stretches, is_within, one_route, scope, scope_on_cups,
  stretch, tail_heavy_van,
}
import ./study { Instrument, Kilograms, Potholes, Ripples, Study }

const gentle = stretch(20, ripples: Ripples { spacing_mm: 900, depth_mm: 6.0 })
const washboard = stretch(20, ripples: Ripples { spacing_mm: 700, depth_mm: 35.0 })
const crater = stretch(10, potholes: Potholes { count: 1, length_mm: 1500, depth_mm: 160.0 })

// Drives the tail-heavy van at the longest time step that's allowed.
fn drive(fits: [Fit], cargo: Cargo, road: Stretch, kmh: Kmh) -> Run {
  study = Study { ..one_route(fits.map(fit => fit.instrument), [road]), van: tail_heavy_van }
  step = timestep.choose(study, fits.map(fit => fit.mount), none)
  Rig { study, fits, cargo, step }.drive(road, kmh)
}

fn drive_alone(road: Stretch, kmh: Kmh, fit: Fit) -> Run { drive([fit], :installed, road, kmh) }

fn expect_close(percent: F64, actual: Peaks, expected: Peaks) {
  expect is_within(percent, actual.shock_g, expected.shock_g)
  expect is_within(percent, actual.load_kg, expected.load_kg)
  expect is_within(percent, actual.deflection_mm, expected.deflection_mm)
}

test "on a smooth road, a mount carries just its share of the weight" {
  run = drive_alone(stretch(1000), 60, scope_on_cups)
  expect run.peaks[0].shock_g == 0.0 and run.peaks[0].load_kg == 2.5 and not run.wheels_lift
  expect is_within(1e-6, run.peaks[0].deflection_mm, 98.0665 / 16.0)
}

test "a smooth road does no harm to a fit that only just stands parked" (seed: u32) {
  var rng = random.new(seed)
  fits = List.filled_by(20, _ => {
    (rating_kg, mounts) = (Kilograms.units(rng.between(1000, 20_000)), rng.between(1, 8))
    instrument = Instrument { ..scope, mass_kg: rating_kg * mounts, mounts, shock_limit_g: 0.001 }
    sag_mm = Fit { instrument, mount: cup }.sag_mm()
    Fit { instrument, mount: Mount { ..cup, rating_kg, travel_mm: sag_mm.nextafter(1000.0) } }
  })

  run = drive(fits, each(Cargo.all), stretch(1000), 60)
  for at, fit in fits {
    expect fit.parked_harm() is none and fit.harm(run.peaks[at]) is none
  }
}

test "at the longest step, the peaks are within 1% of the reference model's" {
  (road, kmh) = each((gentle, 20), (washboard, 15), (washboard, 30), (washboard, 60), (crater, 30))
  x_ray = Instrument { ..scope, mass_kg: 200, behind_front_axle_mm: each(300.0, 4200.0) }
  fits = [scope_on_cups, Fit { instrument: x_ray, mount: Mount { ..cup, stiffness_n_per_mm: 90 } }]
  expected = reference.peaks(tail_heavy_van, road, kmh, fits)
  for at, peaks in drive(fits, :installed, road, kmh).peaks {
    expect_close(1.0, peaks, expected[at])
  }
}

test "with more instruments than a group has lanes, the peaks are the reference model's" {
  fits = List.filled_by(6, at => Fit {
    instrument: Instrument {
      ..scope,
      mass_kg: 100,
      behind_front_axle_mm: 800.0 * F64(at),
      mounts: 3 + at,
    },
    mount: Mount { ..cup, stiffness_n_per_mm: 30, travel_mm: 25.0 - 3.0 * F64(at) },
  })

  expected = reference.peaks(tail_heavy_van, crater, 30, fits)
  for at, peaks in drive(fits, :installed, crater, 30).peaks {
    expect_close(1.0, peaks, expected[at])
  }
}

test "a mount that's thrown against its upper stop has the reference model's peaks" {
  // In the tail at this speed, the scope resonates and swings from one stop to the other.
  instrument = Instrument { ..scope, behind_front_axle_mm: 4200.0 }
  fit = Fit { instrument, mount: Mount { ..cup, damping_percent: 5.0 } }
  expected = reference.peaks(tail_heavy_van, washboard, 20, [fit])
  expect_close(1.0, drive_alone(washboard, 20, fit).peaks[0], expected[0])
}

test "a light instrument fares about the same as an alternative as it does when installed" {
  (road, kmh) = each((washboard, 30), (washboard, 60), (crater, 30))
  screened = drive([scope_on_cups], :alternatives, road, kmh)
  expect_close(3.0, screened.peaks[0], drive_alone(road, kmh, scope_on_cups).peaks[0])
}

test "a crater lifts the wheels and drives the mounts into their stops" {
  run = drive_alone(crater, 30, scope_on_cups)
  expect run.wheels_lift and scope_on_cups.harm(run.peaks[0]) == :bottoms_out

  // The blow from the stop is what the instrument feels.
  roomy = Fit { instrument: scope, mount: Mount { ..cup, travel_mm: 200.0 } }
  expect run.peaks[0].shock_g > 1.5 * drive_alone(crater, 30, roomy).peaks[0].shock_g
  expect not drive_alone(gentle, 30, scope_on_cups).wheels_lift
}

test "faster can be gentler on a washboard" {
  shock_at = [15, 60].map(kmh => drive_alone(washboard, kmh, scope_on_cups).peaks[0].shock_g)
  expect shock_at[1] < shock_at[0] / 4.0
}

test "an alternative's peaks don't depend on what rides with it" {
  fits = List.filled_by(11, i => {
    Fit { instrument: Instrument { ..scope, behind_front_axle_mm: 400.0 * F64(i) }, mount: cup }
  })

  study = one_route([scope], [crater])
  together = Rig { study, fits, cargo: :alternatives, step: 1000 }.drive(crater, 40)
  for at in 0..fits.size {
    alone =
      Rig { study, fits: fits[at..at + 1], cargo: :alternatives, step: 1000 }.drive(crater, 40)
    expect together.peaks[at] == alone.peaks[0]
  }
}

test "no van or mount blows up at its longest step" (generated: Study, mount: Mount) {
  study = samples.as_read(generated)
  step = timestep.choose(study, [mount], none) catch _ { return }

  // The drive is cut short, since a whole one could take millions of steps.
  road = course_of(washboard, study.van)
  var chassis = Chassis(study)
  fits = samples.fitted(study, mount, are_kept_used: each(false, true))
  var riders = Riders(fits, chassis)
  seconds = F64(step) / 1e6
  for count in 1..=2000 {
    chassis.step(road, F64(count) * seconds * 15.0, riders.push(), seconds)
    riders.step(chassis.bounce.acceleration, chassis.pitch.acceleration, seconds)
  }

  for at, fit in fits { expect riders.peaks(at, fit).shock_g.is_finite() }
  expect chassis.bounce.position.abs() < 1e6
}

test "stopping at the first harm gives the same verdict as driving to the end" (seed: u32) {
  (study, catalog) = exhaustive.draw(seed)
  road = study.routes[0].stretches[0]
  for fits in exhaustive.combinations(study, catalog).first_items(2) {
    rig = Rig.installed(study, fits, exhaustive.step)
    rigs = convoy.line_up(study.routes[0], rig)
    for runs in exhaustive.runs(study, fits, study.routes[0], road) {
      (kmh, last) = (runs[0].kmh, fits.size - 1)
      expect are_safe(rigs, road, kmh) == runs.all(run => run.is_safe(fits))
      expect are_safe(rigs, road, kmh, :only(last))
        == runs.all(run => fits[last].harm(run.peaks[last]) is none)
    }
  }
}

test "harm that comes late in a drive is seen, however slight" {
  road = Stretch { ..crater, length_m: 200 }
  study = one_route([scope], [road])
  roomy = Fit { instrument: scope, mount: Mount { ..cup, rating_kg: 100, travel_mm: 200.0 } }
  shock = Rig.installed(study, [roomy], 1000).drive(road, 30).peaks[0].shock_g
  (shock_limit_g, is_safe) = each((shock, true), (shock - 1e-9, false))
  fits = [Fit { ..roomy, instrument: Instrument { ..scope, shock_limit_g } }]
  expect are_safe([Rig.installed(study, fits, 1000)], road, 30) == is_safe
}

test "rigs are safe together just if each is, wherever the harmed one comes" {
  road = Stretch { ..crater, length_m: 200 }
  study = one_route([scope], [road])
  roomy = [
    Fit {
      instrument: Instrument { ..scope, shock_limit_g: 50.0 },
      mount: Mount { ..cup, rating_kg: 100, travel_mm: 200.0 },
    },
  ]

  // With its longer steps, the spared rig's drive is over before the other meets the crater.
  spared = Rig.installed(study, roomy, 1500)
  harmed = Rig.installed(study, [scope_on_cups], 500)
  expect are_safe([spared, spared], road, 30)
  expect not are_safe([spared, harmed], road, 30) and not are_safe([harmed, spared], road, 30)
}

test "a drive lasts until 5 s after the rear axle has left the rough road" {
  // At 10 m/s, 10 m of road and a wheelbase of 3.6 m take 1.36 s, and 6.36 s is 9,085.7 steps.
  study = one_route([scope], [crater])
  rig = Rig.installed(study, [scope_on_cups], 700)
  expect Drive(rig, crater, 36).count_steps() == 9086
}

test "a route that's driven a stretch at a time is the reference model's in one piece" (seed: u32) {
  set_time_limit(120s)
  var rng = random.new(seed)
  stretches = draw_short_stretches(edit rng, rng.between(2, 5), 60)
  instrument = Instrument { ..scope, behind_front_axle_mm: F64(rng.between(0, 4200)) }
  fits = [Fit { instrument, mount: Mount { ..cup, travel_mm: 200.0 } }]
  study = Study { ..one_route([instrument], stretches), van: tail_heavy_van }
  legs = stretches.map(road => (road, road.limit_kmh))

  // Each drive ends on level road, so between them they cover each of the route's beginnings.
  var arrival: Arrival? = none, worst = 0.0, expected = 0.0
  for at, (road, kmh) in legs {
    rig = Rig { study, fits, cargo: :installed, step: 250, arrival }
    worst = max(worst, rig.drive(road, kmh).peaks[0].deflection_mm)
    peaks = reference.peaks_in_one_piece(tail_heavy_van, legs[..at + 1], fits)
    expected = max(expected, peaks[0].deflection_mm)
    expect is_within(1.0, worst, expected)
    arrival = rig.cross(road, kmh)
  }
}

test "ripples that are cut in two at a crest shake the van as they do whole" {
  // The join falls between two time steps, and the scope's swing is still growing there.
  ripples = Ripples { spacing_mm: 1000, depth_mm: 10.0 }
  study = one_route([scope], [stretch(6, ripples: ripples)])
  rig = Rig.installed(study, [scope_on_cups], 1700)
  whole = rig.drive(stretch(6, ripples: ripples), 23)
  arrival = rig.cross(stretch(2, ripples: ripples), 23)
  rest = rig.arriving(arrival).drive(stretch(4, ripples: ripples), 23)
  expect_close(1e-6, rest.peaks[0], whole.peaks[0])
}

test "the van settles on a smooth stretch, but only once its mounts have stopped ringing" {
  (damping_percent, smooth_m, settles) =
    each((12.0, 50, false), (12.0, 1000, true), (0.1, 1000, false), (0.1, 1_000_000, true))
  fits = [Fit { instrument: scope, mount: Mount { ..cup, damping_percent } }]
  rig = Rig { study: one_route([scope], [gentle]), fits, cargo: :installed, step: 1000 }
  bouncing = rig.arriving(rig.cross(gentle, 60))
  expect (bouncing.cross(stretch(smooth_m), 60) is none) == settles
}

test "a van that's still hasn't settled while a pothole lies ahead of either axle" {
  // The pothole is 2 m into the 4 m, so the rear axle only meets it on the next stretch.
  drift = stretch(4, potholes: Potholes { count: 1, length_mm: 300, depth_mm: 50.0 })
  study = one_route([scope], [drift])
  rig = Rig.installed(study, [scope_on_cups], 1000)
  expect rig.drive(drift, 1).peaks[0].shock_g > 0.01
  expect rig.arriving(rig.cross(drift, 1)).drive(stretch(1000), 60).peaks[0].shock_g > 0.01
}

fn draw_potholes(edit rng: random.Rng) -> Potholes {
  depth_mm = F64(rng.between(20, 90))
  Potholes { count: rng.between(1, 3), length_mm: rng.between(500, 2500), depth_mm }
}

test "a few potholes do what one does, and take no longer to drive however far apart they are" (
  seed: u32,
) {
  var rng = random.new(seed)
  (holes, kmh) = (draw_potholes(edit rng), rng.between(5, 60))
  road = stretch(rng.between(100_000, 1_000_000), potholes: holes)
  study = Study { ..one_route([scope], [road]), van: tail_heavy_van }
  fits = [Fit { instrument: scope, mount: Mount { ..cup, rating_kg: 100, travel_mm: 200.0 } }]
  settled = Rig { study, fits, cargo: rng.choice(Cargo.all) else panic("it has cases"), step: 100 }
  alone = settled.drive(stretch(10, potholes: Potholes { ..holes, count: 1 }), kmh)

  // Where the time steps fall on a pothole makes a little difference.
  for rig in [settled, settled.arriving(settled.cross(road, kmh))] {
    run = rig.drive(road, kmh)
    expect_close(1.0, run.peaks[0], alone.peaks[0])
    expect are_safe([rig], road, kmh) == run.is_safe(fits)
  }
}

// The drive after this many time steps, none of which is left out however still the van is.
fn stepped_through(take drive: Drive, steps: Size) -> Drive {
  for count in 1..=steps {
    front_at = drive.course.front_at(F64(count) * drive.seconds)
    drive.chassis.step(drive.course, front_at, drive.riders.push(), drive.seconds)
    floor = (drive.chassis.bounce.acceleration, drive.chassis.pitch.acceleration)
    drive.riders.step(floor.0, floor.1, drive.seconds)
  }

  drive
}

test "a route's peaks are those of taking every time step, however much bounce is left" (
  seed: u32,
) {
  var rng = random.new(seed)

  // The van takes from 20 s to several minutes to begin a rest, and the gaps last up to 4 min.
  stretches = List.filled_by(4, _ => {
    if rng.chance(0.4) { return draw_short_stretches(edit rng, 1, 60)[0] }
    length_m = rng.between(8, if rng.chance(0.3) { 12 } else { 600 })
    stretch(length_m, rng.between(10, 60), potholes: draw_potholes(edit rng))
  })

  damping_percent = if rng.chance(0.5) { 12.0 } else { 0.2 + rng.float() }
  fits = [Fit { instrument: scope, mount: Mount { ..cup, damping_percent, travel_mm: 200.0 } }]
  study = Study { ..one_route([scope], stretches), van: tail_heavy_van }
  var rig = Rig.installed(study, fits, 1000), plain = copy rig
  for road in stretches {
    start = Drive(plain, road, road.limit_kmh)
    whole = stepped_through(start, start.count_steps() else panic("it's short"))
    expected = whole.run("As weighed").peaks[0]
    peaks = rig.drive(road, road.limit_kmh).peaks[0]
    for harm in Harm.all {
      expect (peaks.figure(harm) - expected.figure(harm)).abs() < 1e-5
    }

    to_join = start.steps_to_join() else panic("it's short")
    plain.arrival = stepped_through(start, to_join).arrival(to_join)
    rig.arrival = rig.cross(road, road.limit_kmh)

    // A rough stretch still sets the speed past its end, so only a smooth one can be forgotten.
    if rig.arrival is none {
      expect road.ripples is none and road.potholes is none
      plain.arrival = none
    }
  }
}

test "a loading drives as the van would if it were entered so, sitting lower or higher" (
  seed: u32,
) {
  var rng = random.new(seed), van = tail_heavy_van
  if rng.chance(0.5) { van.pitch_inertia_kg_m2 = none }
  fridge = Instrument { ..scope, name: "Fridge", mass_kg: 30, behind_front_axle_mm: 4000.0 }
  study = Study { ..one_route([scope, fridge], [crater]), van }
  fits = study.instruments.map(instrument => Fit { instrument, mount: cup })
  loading = draw_loading(edit rng, "Drawn", study.instruments)
  (loaded_van, aboard) = reference.as_entered(van, fits, loading)
  entered = Study { ..one_route(aboard.map(fit => fit.instrument), [crater]), van: loaded_van }
  rig = Rig { study, fits, cargo: :installed, step: 1000, loading }
  plain = Rig.installed(entered, aboard, 1000)

  // The crater takes the wheels to both of their stops.
  expect rig.drive(crater, 30).peaks == plain.drive(crater, 30).peaks
  expect rig.arriving(rig.cross(crater, 30)).drive(gentle, 20).peaks
    == plain.arriving(plain.cross(crater, 30)).drive(gentle, 20).peaks
}
