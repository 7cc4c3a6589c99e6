import ./catalog { Mount }
import ./fit { Fit }
import ./samples { cup, one_route, scope, stretch }
import ./study { Instrument, Potholes, Ripples }

// On the same mounts, the light scope resonates at a higher speed than the heavy fridge.
const mount = Mount { ..cup, rating_kg: 50, travel_mm: 80.0 }
const light = Instrument { ..scope, shock_limit_g: 0.25 }
const heavy = Instrument { ..scope, name: "Fridge", mass_kg: 60, shock_limit_g: 0.18 }

fn rippled(limit_kmh: Kmh) -> Stretch {
  stretch(20, limit_kmh, Ripples { spacing_mm: 1000, depth_mm: 30.0 })
}

fn leg_for(instruments: [Instrument], road: Stretch) -> Leg? {
  fits = instruments.map(instrument => Fit { instrument, mount })
  study = one_route(instruments, [road])
  leg(road, [Rig.installed(study, fits, 1000)])
}

test "a leg takes the fastest safe speed, even beyond a harmful one" {
  drift = stretch(10, 40, potholes: Potholes { count: 1, length_mm: 900, depth_mm: 70.0 })
  found = leg_for([Instrument { ..scope, mass_kg: 5, shock_limit_g: 0.8 }], drift)
    else panic("20 km/h is safe")
  expect found.kmh == 20 and found.next_faster?.kmh == 25
  expect found.avoid == [8, 11, 12, 13, 14, 15, 16, 17]
  expect found.micros() == 1_800_000
}

test "nothing is faster than the posted limit" {
  found = leg_for([light], rippled(10)) else panic("it's safe")
  expect found.kmh == 10 and found.next_faster is none
}

test "there's no leg unless one speed suits both instruments" {
  expect leg_for([light], rippled(20)) is not none and leg_for([heavy], rippled(20)) is not none
  expect leg_for([light, heavy], rippled(20)) is none
}
