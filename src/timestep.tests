import ./samples { cup, one_route, scope, stretch }
import ./study { Potholes, Ripples }

const block = Mount { ..cup, name: "Block", stiffness_n_per_mm: 250 }
const fridge = Instrument { ..scope, name: "Fridge", mass_kg: 60 }
const smooth = one_route([fridge, scope], [stretch(100)])

test "the stiffest mount under the lightest instrument sets the limit" {
  // 10 kg on four stops of 2,500 N/mm rings at 1,000 rad/s, so a cycle is 6,283 µs.
  catalog = [cup, block, cup]
  limit = Limit { micros: 314, cause: "mount Block under Scope" }
  expect choose(smooth, catalog, none) == 314
  expect choose(smooth, catalog, 314) == 314 and choose(smooth, catalog, 50) == 50
  expect choose(smooth, catalog, 315) fails TooCoarse { step: 315, limit }
}

test "with soft mounts, the van sets it" {
  // The springs give 2 × (1.2e6 × (1/150 + 2/2830) + 7e5/150) + 2 × 1.6e5/2830 = 164.8² as the
  // bound.
  expect tightest_limit(smooth, [cup]) == Limit { micros: 1906, cause: "the van's suspension" }
}

test "so can a short ripple or pothole on a fast road" {
  // At 20 m/s, 200 mm go by in 10 ms.
  (ripple_mm, hole_mm) = each((200, 700), (700, 200))
  ripples = Ripples { spacing_mm: ripple_mm, depth_mm: 10.0 }
  potholes = Potholes { count: 1, length_mm: hole_mm, depth_mm: 10.0 }
  fast = one_route([scope], [stretch(100), stretch(100, 72, ripples, potholes)])
  expect tightest_limit(fast, [cup])
    == Limit { micros: 500, cause: "Loop, Test at its posted limit" }
}

test "a mount that's too stiff for any step is refused" {
  speck = Instrument { ..scope, mass_kg: 0.01, mounts: 100 }
  steel = Mount { ..cup, stiffness_n_per_mm: 100_000 }
  expect choose(one_route([speck], [stretch(100)]), [steel], none) fails TooCoarse { step: 1, .. }
}

test "the longest step for a mount is a twentieth of its cycle" (fit: Fit) {
  stiffness = 10.0 * F64(fit.instrument.mounts) * F64(fit.mount.stiffness_n_per_mm) * 1000.0
  twentieth = tau * (F64(fit.instrument.mass_kg) / stiffness).sqrt() / 20.0 * 1e6
  expect twentieth * 0.9999 - 1.0 <= F64(longest_for_mount(fit.instrument, fit.mount)) <= twentieth
}
