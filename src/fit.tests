import ./samples { cup, is_within, scope, scope_on_cups }
import ./study { Kilograms }

fn scope_on(mount: Mount) -> Fit { Fit { instrument: scope, mount } }

test "the mounts share the weight, and each is paid for" {
  expect is_within(1e-9, scope_on_cups.sag_mm(), 98.0665 / 16.0)
  expect scope_on_cups.price() == 580
}

test "the lightest and the heaviest instrument each have a parked load" {
  (mass_kg, mounts, load_kg) =
    each((Kilograms.units(10), 100, 0.0001), (Kilograms(5000), 1, 5000.0))
  fit = Fit { instrument: Instrument { ..scope, mass_kg, mounts }, mount: cup }
  expect fit.parked_load_kg() == load_kg
}

test "a parked mount may carry exactly its rating, but may not rest on its stop" {
  expect scope_on(Mount { ..cup, rating_kg: 2.5 }).parked_harm() is none
  expect scope_on(Mount { ..cup, rating_kg: 2.499 }).parked_harm() == :overloaded
  expect scope_on(Mount { ..cup, travel_mm: 6.2 }).parked_harm() is none
  expect scope_on(Mount { ..cup, travel_mm: 6.1 }).parked_harm() == :bottoms_out
}

const at_the_limits = Peaks { shock_g: 1.0, load_kg: 8.0, deflection_mm: 15.99 }

test "each limit is kept, and just touching a stop is bottoming out" {
  expect scope_on_cups.harm(at_the_limits) is none
  expect scope_on_cups.harm(Peaks { ..at_the_limits, deflection_mm: 16.0 }) == :bottoms_out
  expect scope_on_cups.harm(Peaks { ..at_the_limits, load_kg: 8.001 }) == :overloaded
  expect scope_on_cups.harm(Peaks { ..at_the_limits, shock_g: 1.001 }) == :shaken
}

test "a peak that isn't a number is never safe" {
  expect scope_on_cups.harm(Peaks { ..at_the_limits, deflection_mm: F64.nan() }) is not none
  expect scope_on_cups.harm(Peaks { ..at_the_limits, load_kg: F64.nan() }) is not none
  expect scope_on_cups.harm(Peaks { ..at_the_limits, shock_g: F64.nan() }) is not none
}

test "the strain is on whichever limit is nearest" {
  easy = Peaks { shock_g: 0.25, load_kg: 2.0, deflection_mm: 4.0 }
  hard = each(
    Peaks { ..easy, shock_g: 1.5 },
    Peaks { ..easy, load_kg: 12.0 },
    Peaks { ..easy, deflection_mm: 24.0 },
  )
  expect scope_on_cups.strain(easy) == 0.25 and scope_on_cups.strain(hard) == 1.5
}
