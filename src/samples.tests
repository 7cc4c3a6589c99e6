// Inputs that the tests share.
import random
import ./catalog { KeptMount, Mount }
import ./course { Course, Trail }
import ./fit { Fit, Peaks }
import ./loading { InstrumentMass, Loading, Weighing }
import ./road { Road }
import ./study {
  Axle, Instrument, Kilograms, Kmh, Meters, Name, Potholes, Ripples, Route, Stretch, Study, Van,
}

const axle = Axle {
  load_kg: 1600.0,
  unsprung_kg: 150.0,
  spring_n_per_mm: 60.0,
  damper_ns_per_m: 3500.0,
  bump_mm: 90.0,
  droop_mm: 100.0,
  tire_n_per_mm: 350.0,
}

// Its axles are alike, and with the estimated inertia each end of it moves by itself.
pub const even_van = Van {
  wheelbase_mm: 3600.0,
  tire_radius_mm: 350.0,
  pitch_inertia_kg_m2: none,
  front: axle,
  rear: axle,
}

pub const tail_heavy_van = Van {
  ..even_van,
  pitch_inertia_kg_m2: 7000.0,
  rear: Axle { ..axle, load_kg: 2100.0, unsprung_kg: 200.0, spring_n_per_mm: 85.0, bump_mm: 50.0 },
}

pub const scope = Instrument {
  name: "Scope",
  mass_kg: 10,
  behind_front_axle_mm: 1800.0,
  shock_limit_g: 1.0,
}

pub const cup = Mount {
  name: "Cup",
  stiffness_n_per_mm: 4,
  damping_percent: 12.0,
  rating_kg: 8,
  travel_mm: 16.0,
  price_rand: 145,
}

pub const old_pad = KeptMount {
  name: "Old pad",
  stiffness_n_per_mm: 9,
  damping_percent: 8.0,
  rating_kg: 40,
  travel_mm: 30.0,
}

pub const scope_on_cups = Fit { instrument: scope, mount: cup }

pub fn stretch(
  length_m: Meters,
  limit_kmh: Kmh = 60,
  ripples: Ripples? = none,
  potholes: Potholes? = none,
) -> Stretch {
  Stretch { name: "Test", length_m, limit_kmh, ripples, potholes }
}

pub fn one_route(instruments: [Instrument], stretches: [Stretch]) -> Study {
  Study {
    van: even_van,
    instruments: copy instruments,
    routes: [Route { name: "Loop", stretches: copy stretches }],
  }
}

// The stretch by itself, at its posted limit.
pub fn course_of(stretch: Stretch, van: Van) -> Course {
  Course(Trail(), Road(stretch, van.tire_radius_mm), stretch.limit_kmh, van.wheelbase_mm / 1e3)
}

pub fn is_within(percent: F64, actual: F64, expected: F64) -> Bool {
  (actual - expected).abs() <= expected.abs() * percent / 100.0
}

// Draws limits for the scope on its cups, and peaks of which each is either well within its limit
// or very close to it, on either side.
pub fn draw_close_call(edit rng: random.Rng) -> (Fit, Peaks) {
  shock_limit_g = F64(rng.between(1, 3000)) / 1000.0
  rating_kg = Kilograms.units(rng.between(1000, 50_000))
  travel_mm = F64(rng.between(100, 5000)) / 100.0
  fit = Fit {
    instrument: Instrument { ..scope, shock_limit_g },
    mount: Mount { ..cup, rating_kg, travel_mm },
  }

  peaks = Peaks {
    shock_g: draw_near(edit rng, shock_limit_g),
    load_kg: draw_near(edit rng, F64(rating_kg)),
    deflection_mm: draw_near(edit rng, travel_mm),
  }

  (fit, peaks)
}

fn draw_near(edit rng: random.Rng, limit: F64) -> F64 {
  if rng.chance(0.5) { return limit / 2.0 }
  limit * (1.0 + (rng.float() - 0.5) / 10.0.powi(rng.between(0, 17)))
}

// Draws stretches that are short enough for the van to bounce from one into the next, or to stand
// on several at once. Some are smooth.
pub fn draw_short_stretches(edit rng: random.Rng, count: Size, most_kmh: Kmh) -> List<Stretch> {
  List.filled_by(count, at => {
    var drawn = Stretch { ..stretch(rng.between(1, 5), rng.between(8, most_kmh)), name: "S{at}" }
    span_mm = rng.between(600, min(2500, drawn.length_m * 1000))
    depth_mm = F64(rng.between(20, 70))
    match rng.below(5) {
      0 | 1 => drawn.ripples = Ripples { spacing_mm: span_mm, depth_mm }
      2 | 3 => drawn.potholes = Potholes { count: 1, length_mm: span_mm, depth_mm }
      else => {}
    }

    drawn
  })
}

// At 5 km/h, this is one swing of the van's body. The scope on a `tight_cup` can take one of them,
// but not two in a row.
pub const swell = stretch(1, 5, Ripples { spacing_mm: 1000, depth_mm: 60.0 })
pub const tight_cup = Mount { ..cup, name: "Tight", travel_mm: 7.6, price_rand: 1 }

// A loading that changes only the masses of the instruments that are named.
pub fn with_masses(name: Name, van: Van, masses: [InstrumentMass]) -> Loading {
  :listed(Weighing {
    name,
    front_load_kg: van.front.load_kg,
    rear_load_kg: van.rear.load_kg,
    instruments: copy masses,
  })
}

// Draws a loading of the tail-heavy van, which may leave it little bump at the rear.
pub fn draw_loading(edit rng: random.Rng, name: Name, instruments: [Instrument]) -> Loading {
  masses = instruments.filter(_ => rng.chance(0.5)).map(instrument => InstrumentMass {
    name: instrument.name,
    mass_kg: Kilograms.units(instrument.mass_kg.units * rng.between(80, 125) / 100),
  })

  :listed(Weighing {
    name,
    front_load_kg: F64(rng.between(1400, 1800)),
    rear_load_kg: F64(rng.between(1600, 2800)),
    pitch_inertia_kg_m2: if rng.chance(0.5) { F64(rng.between(6000, 9000)) } else { none },
    instruments: if masses.is_empty() { none } else { masses },
  })
}

// A generated study, with "As weighed" first and without the loadings that a file is refused for.
pub fn as_read(study: Study) -> Study {
  accepted = study.loadings.filter(loading => {
    loading is :listed(weighing) and weighing.problem(study.van, study.instruments) is none
  })

  Study { ..study, loadings: [Loading.as_weighed] + accepted }
}

// Each instrument on this mount, unless it keeps its own and those are used.
pub fn fitted(study: Study, mount: Mount, are_kept_used: Bool) -> List<Fit> {
  study.instruments.map(instrument => {
    Fit {
      instrument,
      mount: if are_kept_used { instrument.keep?.mount() else mount } else { mount },
    }
  })
}
