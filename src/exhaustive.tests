// A slow model of planning, for the tests to compare with, and studies to try it on. It installs
// every combination of mounts, and drives each stretch to its end at every speed, both by itself
// and from the start of its route.
import random
import ./catalog { Mount, NewtonsPerMm, Rand }
import ./drive { Arrival, Rig, Run }
import ./fit { Fit }
import ./samples { cup, draw_short_stretches, one_route, scope, stretch, tail_heavy_van }
import ./study { Instrument, Kilograms, Kmh, Potholes, Ripples, Route, Stretch, Study }
import ./survey

// This is nearly as long as the drawn mounts allow, to keep the tests quick.
pub const step = 2000

pub fn combinations(instruments: [Instrument], catalog: [Mount]) -> List<List<Fit>> {
  instrument = instruments.last() else return [[]]
  own = catalog.map(mount => Fit { instrument, mount }).filter(fit => fit.parked_harm() is none)
  combinations(instruments[..instruments.size - 1], catalog)
    .flat_map(others => own.map(fit => others + [fit]))
}

pub fn settled(study: Study, fits: [Fit], road: Stretch, kmh: Kmh) -> Run {
  Rig { study, fits, cargo: :installed, step }.drive(road, kmh)
}

pub fn runs(study: Study, fits: [Fit], road: Stretch) -> List<Run> {
  survey.speeds(road.limit_kmh).map(kmh => settled(study, fits, road, kmh))
}

// The stretch that follows those with `earlier` speeds, driven from a settled van and then in one
// piece with them.
pub fn both_runs(study: Study, fits: [Fit], route: Route, earlier: [Kmh], kmh: Kmh) -> List<Run> {
  rig = Rig { study, fits, cargo: :installed, step }
  var arrival: Arrival? = none
  for at, speed in earlier {
    arrival = rig.arriving(arrival).cross(route.stretches[at], speed)
  }

  road = route.stretches[earlier.size]
  [rig.drive(road, kmh), rig.arriving(arrival).drive(road, kmh)]
}

pub fn is_safe(study: Study, fits: [Fit], route: Route, earlier: [Kmh], kmh: Kmh) -> Bool {
  both_runs(study, fits, route, earlier, kmh).all(run => run.is_safe(fits))
}

// The route's speeds, up to the first stretch that's left none.
pub fn speeds(study: Study, fits: [Fit], route: Route) -> List<Kmh> {
  var chosen = List<Kmh>()
  for road in route.stretches {
    safe = survey.speeds(road.limit_kmh).filter(kmh => is_safe(study, fits, route, chosen, kmh))
    chosen.push(safe.max() else break)
  }

  chosen
}

// The microseconds that all the routes take and the cents that the mounts cost, if they're safe.
pub fn score(study: Study, fits: [Fit]) -> (Int, Int)? {
  var micros = 0
  for route in study.routes {
    chosen = speeds(study, fits, route)
    for at, road in route.stretches { micros += road.length_m * 3_600_000 / (try chosen.get(at)) }
  }

  (micros, fits.sum(fit => fit.mount.price_rand.units * fit.instrument.mounts))
}

// Draws a study and a catalog in which little is clear-cut. The instruments are heavy enough to
// move the floor, and each limit is close to a shock that some combination really meets.
pub fn draw(seed: Int) -> (Study, List<Mount>) {
  var rng = random.new(seed)
  instruments = List.filled_by(rng.between(1, 3), at => Instrument {
    ..scope,
    name: "I{at}",
    mass_kg: Kilograms(rng.between(80, 200)),
    behind_front_axle_mm: F64(rng.between(500, 4200)),
  })

  catalog = List.filled_by(5 - instruments.size, at => Mount {
    ..cup,
    name: "M{at}",
    stiffness_n_per_mm: NewtonsPerMm(rng.between(10, 45)),
    rating_kg: Kilograms(rng.between(45, 150)),
    travel_mm: F64(rng.between(30, 80)),
    price_rand: Rand(rng.between(1, 4)),
  })

  var study = Study { ..one_route(instruments, [draw_stretch(edit rng)]), van: tail_heavy_van }
  if rng.chance(0.5) {
    study.routes.push(Route { name: "Spur", stretches: [draw_stretch(edit rng)] })
  }

  count = rng.below(3)
  study.routes[0].stretches.append(draw_short_stretches(edit rng, count, 20))
  if rng.choice(combinations(instruments, catalog)) is some(fits) {
    met = study.stretches().filter_map(road => rng.choice(runs(study, fits, road)))
    for at in 0..instruments.size {
      shock = met.map(run => run.peaks[at].shock_g).max() else panic("a study has a stretch")
      study.instruments[at].shock_limit_g = shock * (0.9 + 0.2 * rng.float())
    }
  }

  (study, catalog)
}

fn draw_stretch(edit rng: random.Rng) -> Stretch {
  (length_m, limit_kmh) = (rng.between(2, 5), rng.between(8, 20))
  (span_mm, depth_mm) = (rng.between(600, 1500), F64(rng.between(20, 70)))
  if rng.chance(0.5) {
    stretch(length_m, limit_kmh, Ripples { spacing_mm: span_mm, depth_mm })
  } else {
    stretch(length_m, limit_kmh, potholes: Potholes { count: 1, length_mm: span_mm, depth_mm })
  }
}
