// A slow model of planning, for the tests to compare with, and studies to try it on. It installs
// every combination of mounts, and drives each stretch to its end at every speed, both by itself
// and from the start of its route, in each of that route's loadings.
import random
import ./catalog { KeptMount, Mount, NewtonsPerMm, Rand }
import ./drive { Rig }
import ./fit { Fit }
import ./loading { Loading }
import ./reference { as_entered }
import ./run { Run }
import ./samples {
  cup, draw_loading, draw_short_stretches, one_route, scope, stretch, tail_heavy_van,
}
import ./study { Instrument, Kilograms, Kmh, Potholes, Ripples, Route, Stretch, Study }
import ./survey

// This is nearly as long as the drawn mounts allow, to keep the tests quick.
pub const step = 2000

pub fn choices(instrument: Instrument, catalog: [Mount]) -> List<Fit> {
  some(kept) = instrument.keep else return catalog.map(mount => Fit { instrument, mount })
  mount = Mount {
    name: kept.name,
    stiffness_n_per_mm: kept.stiffness_n_per_mm,
    damping_percent: kept.damping_percent,
    rating_kg: kept.rating_kg,
    travel_mm: kept.travel_mm,
    price_rand: 0,
  }

  [Fit { instrument, mount }]
}

pub fn mount_name(fit: Fit) -> Text {
  if fit.instrument.keep is some(kept) { "{kept.name} (kept)" } else { fit.mount.name }
}

pub fn combinations(study: Study, catalog: [Mount]) -> List<List<Fit>> {
  var found: List<List<Fit>> = [[]]
  for instrument in study.instruments {
    own = choices(instrument, catalog).filter(fit => {
      study.loadings.all(
        loading => as_entered(study.van, [fit], loading).1[0].parked_harm() is none
      )
    })

    found = found.flat_map(others => own.map(fit => others + [fit]))
  }

  found
}

pub fn loadings(study: Study, route: Route) -> List<Loading> {
  study.loadings.filter(loading => route.loadings?.has(loading.name()) else true)
}

// Enters the van anew with the loading's figures, and drives the last of these legs after the rest.
fn last_run(study: Study, fits: [Fit], loading: Loading, legs: [(Stretch, Kmh)]) -> Run {
  (van, aboard) = as_entered(study.van, fits, loading)
  alone = Study { van, instruments: aboard.map(fit => fit.instrument), routes: study.routes }
  var rig = Rig { study: alone, fits: aboard, cargo: :installed, step }
  for (road, kmh) in legs[..legs.size - 1] { rig.arrival = rig.cross(road, kmh) }
  (road, kmh) = legs[legs.size - 1]
  Run { ..rig.drive(road, kmh), loading: loading.name() }
}

// For each speed that's tried, a run from a settled van in each of the route's loadings.
pub fn runs(study: Study, fits: [Fit], route: Route, road: Stretch) -> List<List<Run>> {
  survey.speeds(road.limit_kmh).map(kmh => {
    loadings(study, route).map(loading => last_run(study, fits, loading, [(road, kmh)]))
  })
}

// The same for each stretch of each route.
pub fn all_runs(study: Study, fits: [Fit]) -> List<List<List<Run>>> {
  study.routes.flat_map(route => route.stretches.map(road => runs(study, fits, route, road)))
}

// The stretch that follows those with `earlier` speeds, driven from a settled van and then in one
// piece with them, for each of the route's loadings in turn.
pub fn both_runs(study: Study, fits: [Fit], route: Route, earlier: [Kmh], kmh: Kmh) -> List<Run> {
  legs = List.filled_by(earlier.size + 1, at => (route.stretches[at], earlier.get(at) else kmh))
  loadings(study, route).flat_map(loading => {
    [last_run(study, fits, loading, legs[earlier.size..]), last_run(study, fits, loading, legs)]
  })
}

pub fn is_safe(study: Study, fits: [Fit], route: Route, earlier: [Kmh], kmh: Kmh) -> Bool {
  both_runs(study, fits, route, earlier, kmh).all(run => run.is_safe(fits))
}

// The route's speeds, up to the first stretch that's left none.
pub fn speeds(study: Study, fits: [Fit], route: Route) -> List<Kmh> {
  var chosen = List<Kmh>()
  for road in route.stretches {
    safe = survey.speeds(road.limit_kmh).filter(kmh => is_safe(study, fits, route, chosen, kmh))
    chosen.push(safe.max() else break)
  }

  chosen
}

// The microseconds that all the routes take and the cents that the mounts cost, if they're safe.
pub fn score(study: Study, fits: [Fit]) -> (Int, Int)? {
  var micros = 0
  for route in study.routes {
    chosen = speeds(study, fits, route)
    for at, road in route.stretches { micros += road.length_m * 3_600_000 / (try chosen.get(at)) }
  }

  (micros, fits.sum(fit => fit.mount.price_rand.units * fit.instrument.mounts))
}

// Draws a study and a catalog in which little is clear-cut. The instruments are heavy enough to
// move the floor, and each limit is close to a shock that some combination really meets.
pub fn draw(seed: Int) -> (Study, List<Mount>) {
  var rng = random.new(seed)
  instruments = List.filled_by(rng.between(1, 3), at => Instrument {
    ..scope,
    name: "I{at}",
    mass_kg: Kilograms(rng.between(80, 200)),
    behind_front_axle_mm: F64(rng.between(500, 4200)),
  })

  catalog = List.filled_by(5 - instruments.size, at => Mount {
    ..cup,
    name: "M{at}",
    stiffness_n_per_mm: NewtonsPerMm(rng.between(10, 45)),
    rating_kg: Kilograms(rng.between(45, 150)),
    travel_mm: F64(rng.between(30, 80)),
    price_rand: Rand(rng.between(1, 4)),
  })

  var study = Study { ..one_route(instruments, [draw_stretch(edit rng)]), van: tail_heavy_van }
  if rng.chance(0.5) {
    study.routes.push(Route { name: "Spur", stretches: [draw_stretch(edit rng)] })
  }

  count = rng.below(3)
  study.routes[0].stretches.append(draw_short_stretches(edit rng, count, 20))
  if rng.chance(0.5) { add_loadings(edit rng, edit study) }
  for edit instrument in study.instruments {
    if rng.chance(0.2) { instrument.keep = draw_kept(edit rng) }
  }

  if rng.choice(combinations(study, catalog)) is some(fits) {
    met = all_runs(study, fits)
      .flat_map(by_speed => rng.choice(by_speed) else panic("it has speeds"))
    for at in 0..instruments.size {
      shock = met.map(run => run.peaks[at].shock_g).max() else panic("a study has a stretch")
      study.instruments[at].shock_limit_g = shock * (0.9 + 0.2 * rng.float())
    }
  }

  (study, catalog)
}

// Its name is often in the catalog too, or in another instrument's `keep`.
fn draw_kept(edit rng: random.Rng) -> KeptMount {
  KeptMount {
    name: "M{rng.below(4)}",
    stiffness_n_per_mm: NewtonsPerMm(rng.between(10, 45)),
    damping_percent: F64(rng.between(8, 18)),
    rating_kg: Kilograms(rng.between(45, 150)),
    travel_mm: F64(rng.between(30, 80)),
  }
}

// Some routes name their loadings, in any order, and a loading may be left unused.
fn add_loadings(edit rng: random.Rng, edit study: Study) {
  for at in 0..rng.between(1, 2) {
    study.loadings.push(draw_loading(edit rng, "L{at}", study.instruments))
  }

  var names = study.loadings.map(loading => loading.name())
  for edit route in study.routes {
    rng.shuffle(edit names)
    if rng.chance(0.6) { route.loadings = copy names[..rng.between(1, 2)] }
  }
}

fn draw_stretch(edit rng: random.Rng) -> Stretch {
  (length_m, limit_kmh) = (rng.between(2, 5), rng.between(8, 20))
  (span_mm, depth_mm) = (rng.between(600, 1500), F64(rng.between(20, 70)))
  if rng.chance(0.5) {
    stretch(length_m, limit_kmh, Ripples { spacing_mm: span_mm, depth_mm })
  } else {
    stretch(length_m, limit_kmh, potholes: Potholes { count: 1, length_mm: span_mm, depth_mm })
  }
}
