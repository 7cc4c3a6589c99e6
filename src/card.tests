import ./fit { Peaks }
import ./samples { one_route, scope, scope_on_cups, stretch }

const fits = [scope_on_cups, scope_on_cups]
const two_scopes = one_route([scope, scope], [stretch(100)])

fn rig() -> Rig {
  Rig { study: two_scopes, fits, cargo: :installed, step: 1000 }
}

// Makes up a trial from the shock to each of two scopes, whose limit is 1 g, at 5, 10, 15… km/h.
fn trial_of(shocks: [(F64, F64)]) -> Trial {
  runs = List.filled_by(shocks.size, at => {
    peaks =
      [shocks[at].0, shocks[at].1].map(g => Peaks { shock_g: g, load_kg: 3.0, deflection_mm: 8.0 })
    Run { kmh: 5 * (at + 1), peaks, wheels_lift: false }
  })

  Trial { stretch: stretch(100, 5 * shocks.size), runs }
}

test "a leg takes the fastest safe speed, even beyond a harmful one" {
  trial = trial_of([(0.2, 0.2), (1.5, 0.2), (0.2, 1.1), (0.9, 1.0), (0.5, 1.2)])
  found = leg(trial, rig()) else panic("20 km/h is safe")
  expect found.run.kmh == 20 and found.avoid == [10, 15] and found.next_faster?.kmh == 25
  expect found.micros() == 18_000_000
}

test "nothing is faster than the posted limit" {
  found = leg(trial_of([(0.2, 0.2), (0.2, 0.2)]), rig()) else panic("both are safe")
  expect found.run.kmh == 10 and found.next_faster is none
}

test "there's no leg unless one speed suits both instruments" {
  expect leg(trial_of([(0.2, 1.5), (1.5, 0.2)]), rig()) is none
}
