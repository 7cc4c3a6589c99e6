import random
import ./catalog { KeptMount }
import ./loading { InstrumentMass }
import ./reference
import ./samples {
  cup, draw_loading, old_pad, one_route, scope, stretch, tail_heavy_van, with_masses,
}
import ./study { Potholes, Ripples, Van }

const block = Mount { ..cup, name: "Block", stiffness_n_per_mm: 250 }
const fridge = Instrument { ..scope, name: "Fridge", mass_kg: 60 }
const smooth = one_route([fridge, scope], [stretch(100)])

test "the stiffest mount under the lightest instrument limits the step" {
  // 10 kg on four stops of 2,500 N/mm rings at 1,000 rad/s, so a cycle is 6,283 µs.
  catalog = [cup, block, cup]
  limit = Limit { micros: 314, cause: "mount Block under Scope" }
  expect choose(smooth, catalog, none) == 314
  expect choose(smooth, catalog, 314) == 314 and choose(smooth, catalog, 50) == 50
  expect choose(smooth, catalog, 315) fails TooCoarse { step: 315, limit }
}

const old_block = KeptMount { ..old_pad, name: "Block", stiffness_n_per_mm: 250 }

test "a kept mount limits the step, but only under its own instrument" {
  var study = smooth
  study.instruments[0].keep = old_block
  limit = Limit { micros: 769, cause: "mount Block (kept) under Fridge" }
  expect choose(study, [cup], none) == 769
  expect choose(study, [cup], 770) fails TooCoarse { step: 770, limit }

  study.loadings.push(with_masses("Empty", study.van, [
    InstrumentMass { name: "Fridge", mass_kg: 40 },
  ]))
  expect tightest_limit(study, [cup])
    == Limit { micros: 628, cause: "mount Block (kept) under Fridge (Empty)" }
}

test "the catalog limits the step under an instrument that keeps its mounts, but loses a tie" {
  (kept, name) =
    each((KeptMount { ..old_pad, name: "Block" }, "Block"), (old_block, "Block (kept)"))
  study = one_route([Instrument { ..scope, keep: kept }], [stretch(100)])
  expect tightest_limit(study, [block]) == Limit { micros: 314, cause: "mount {name} under Scope" }
}

test "a kept mount stiffens the van as it would from the catalog" {
  // Under so much weight the mount itself is slow, and it's the floor that swings quickly.
  tank = Instrument { ..scope, mass_kg: 2500 }
  kept = KeptMount { ..old_pad, stiffness_n_per_mm: 1000 }
  limit = tightest_limit(one_route([Instrument { ..tank, keep: kept }], [stretch(100)]), [cup])
  bare = one_route([tank], [stretch(100)])
  expect limit.cause == "the van's suspension" and limit == tightest_limit(bare, [kept.mount()])
  expect limit.micros < tightest_limit(bare, [cup]).micros
}

test "with soft mounts, the van limits the step" {
  // The springs give 2 × (1.2e6 × (1/150 + 2/2830) + 7e5/150) + 2 × 1.6e5/2830 = 164.8² as the
  // bound.
  expect tightest_limit(smooth, [cup]) == Limit { micros: 1906, cause: "the van's suspension" }
}

test "a short ripple or pothole on a fast road limits the step" {
  // At 20 m/s, 200 mm go by in 10 ms.
  (ripple_mm, hole_mm) = each((200, 700), (700, 200))
  ripples = Ripples { spacing_mm: ripple_mm, depth_mm: 10.0 }
  potholes = Potholes { count: 1, length_mm: hole_mm, depth_mm: 10.0 }
  fast = one_route([scope], [stretch(100), stretch(100, 72, ripples, potholes)])
  expect tightest_limit(fast, [cup])
    == Limit { micros: 500, cause: "Loop, Test at its posted limit" }
}

test "a loading limits the step, even if no route uses it" {
  var study = smooth
  study.routes[0].loadings = ["As weighed"]
  lighter = [InstrumentMass { name: "Scope", mass_kg: 2.5 }]
  for name in ["Empty", "Later"] { study.loadings.push(with_masses(name, study.van, lighter)) }
  expect tightest_limit(study, [block])
    == Limit { micros: 157, cause: "mount Block under Scope (Empty)" }
}

test "the longest step is the least that any loading would get by itself" (seed: u32) {
  var rng = random.new(seed), study = Study { ..smooth, van: tail_heavy_van }
  for name in ["A", "B"] {
    study.loadings.push(draw_loading(edit rng, name, study.instruments))
  }

  catalog = [if rng.chance(0.5) { cup } else { block }]
  fits = study.instruments.map(instrument => Fit { instrument, mount: cup })
  limits = study.loadings.map(loading => {
    (van, aboard) = reference.as_entered(study.van, fits, loading)
    alone = Study { ..smooth, van, instruments: aboard.map(fit => fit.instrument) }
    limit = tightest_limit(alone, catalog)
    Limit { ..limit, cause: "{limit.cause} ({loading.name()})" }
  })

  expect tightest_limit(study, catalog) == limits.min_by(limit => limit.micros)
}

test "a mount that's too stiff for any step is refused" {
  speck = Instrument { ..scope, mass_kg: 0.01, mounts: 100 }
  steel = Mount { ..cup, stiffness_n_per_mm: 100_000 }
  expect choose(one_route([speck], [stretch(100)]), [steel], none) fails TooCoarse { step: 1, .. }
}

test "the longest step for a mount is a twentieth of its cycle" (fit: Fit) {
  stiffness = 10.0 * F64(fit.instrument.mounts) * F64(fit.mount.stiffness_n_per_mm) * 1000.0
  twentieth = tau * (F64(fit.instrument.mass_kg) / stiffness).sqrt() / 20.0 * 1e6
  expect twentieth * 0.9999 - 1.0 <= F64(longest_for_mount(fit.instrument, fit.mount)) <= twentieth
}

// How quickly the whole model's quickest mode swings, with every spring on its stops. This finds
// it by power iteration, and shares no code with the limits. If the instruments are held, only the
// van moves.
fn quickest_mode(study: Study, fits: [Fit], are_instruments_held: Bool) -> F64 {
  Van { front, rear, wheelbase_mm, .. } = study.van
  var body = front.load_kg - front.unsprung_kg + rear.load_kg - rear.unsprung_kg
  var moment = (rear.load_kg - rear.unsprung_kg) * wheelbase_mm / 1e3
  for instrument in study.instruments {
    body -= F64(instrument.mass_kg)
    moment -= F64(instrument.mass_kg) * instrument.behind_front_axle_mm / 1e3
  }

  to_front = moment / body
  to_rear = wheelbase_mm / 1e3 - to_front
  inertia = study.van.pitch_inertia_kg_m2.map(given => F64(given)) else (body * to_front * to_rear)
  var parts = List<Part>()
  for (axle, lever) in [(front, to_front), (rear, -to_rear)] {
    (to_floor, to_road) = (2e4 * axle.spring_n_per_mm, 2e3 * axle.tire_n_per_mm)
    parts.push(Part { per_kg: 1.0 / axle.unsprung_kg, lever, to_floor, to_road })
  }

  for fit in fits {
    Fit { instrument, mount } = fit
    parts.push(Part {
      per_kg: if are_instruments_held { 0.0 } else { 1.0 / F64(instrument.mass_kg) },
      lever: to_front - instrument.behind_front_axle_mm / 1e3,
      to_floor: 1e4 * F64(instrument.mounts) * F64(mount.stiffness_n_per_mm),
      to_road: 0.0,
    })
  }

  // The shape has the body's bounce, its pitch, and then the height of each part.
  var shape = List.filled_by(2 + parts.size, at => F64(at + 1).sin()), growth = 0.0
  for _ in 0..200 {
    var next = List.filled(shape.size, 0.0)
    for at, each in parts {
      pull = each.to_floor * (shape[0] + each.lever * shape[1] - shape[2 + at])
      next[0] += pull / body
      next[1] += pull * each.lever / inertia
      next[2 + at] = (each.to_road * shape[2 + at] - pull) * each.per_kg
    }

    // Sizes are weighed by mass, so that the growth approaches its limit from below.
    var energy = body * next[0] * next[0] + inertia * next[1] * next[1]
    for at, each in parts {
      if each.per_kg > 0.0 { energy += next[2 + at] * next[2 + at] / each.per_kg }
    }

    growth = energy.sqrt()
    shape = next.map(x => x / growth)
  }

  growth.sqrt()
}

// An axle or an instrument, and the rates of the springs that hold it.
data Part { per_kg: F64, lever: F64, to_floor: F64, to_road: F64 }

test "20 steps fit in the van's quickest cycle, and 14 in the whole model's" (
  generated: Study,
  mount: Mount,
) {
  study = samples.as_read(generated)
  fits = samples.fitted(study, mount, are_kept_used: each(false, true))
  step = choose(study, [cup, mount], none) catch _ { return }
  seconds = F64(step) / 1e6
  expect 20.0 * seconds <= tau / quickest_mode(study, fits, are_instruments_held: true)

  // An instrument and the floor swing against each other up to √2 times as fast as either alone.
  expect 14.0 * seconds <= tau / quickest_mode(study, fits, are_instruments_held: false)
}
