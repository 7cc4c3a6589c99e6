// Decides how long a time step may be: at most a twentieth of the quickest cycle of any mount, of
// the van and of any road, in every loading.
import math { tau }
import ./catalog { Mount }
import ./chassis { Attachment, Chassis }
import ./fit { Fit }
import ./loading { Loading }
import ./motion { Spring, stop_stiffening }
import ./study { Instrument, Route, Stretch, Study }

pub type Micros = Int where 1 <= it <= 1_000_000

const steps_per_cycle = 20

// A mass on a spring takes 2π √(m / k) seconds for a cycle. With m in grams and k in N/m, the
// square of that in microseconds is this times m / k. It's 4π² × 10^9, rounded down.
const squared_cycle_factor = 39_478_000_000

// The longest step that something allows, and what that is. It may be under a microsecond, and
// so 0.
pub data Limit { micros: Int, cause: Text }

pub data TooCoarse { step: Micros, limit: Limit }

// Whether 20 steps fit in one cycle of the instrument ringing on its mounts' stops, which are ten
// times as stiff as the rubber. That's (20 dt)² k / m <= 4π², in whole numbers, with 4π² rounded
// down.
pub spec fn resolves(step: Int, instrument: Instrument, mount: Mount) -> Bool {
  newtons_per_meter = 10 * instrument.mounts * mount.stiffness_n_per_mm.units
  400 * step * step * newtons_per_meter <= 39_478_000_000 * instrument.mass_kg.units
}

pub spec fn resolves_all(step: Int, study: Study, catalog: [Mount]) -> Bool {
  every loading in study.loadings { resolves_mounts(step, study, loading, catalog) }
}

spec fn resolves_mounts(step: Int, study: Study, loading: Loading, catalog: [Mount]) -> Bool {
  every instrument in study.instruments {
    resolves_under(step, loading.instrument(instrument), catalog)
  }
}

spec fn resolves_under(step: Int, instrument: Instrument, catalog: [Mount]) -> Bool {
  (every mount in catalog { resolves(step, instrument, mount) })
    and if instrument.keep is some(kept) { resolves(step, instrument, kept.mount()) }
}

// Whether a wheel takes 20 steps or more to cross a ripple or a pothole at the posted limit. At
// 1 km/h, a millimeter takes 3,600 microseconds.
spec fn resolves_road(step: Int, stretch: Stretch) -> Bool {
  covered = 20 * step * stretch.limit_kmh
  not (stretch.ripples is some(ripples) and covered > 3600 * ripples.spacing_mm)
    and not (stretch.potholes is some(potholes) and covered > 3600 * potholes.length_mm)
}

spec fn resolves_roads(step: Int, study: Study) -> Bool {
  every route in study.routes {
    every stretch in route.stretches { resolves_road(step, stretch) }
  }
}

// Whether 20 steps fit in one cycle at this rate, which is in radians a second.
spec fn resolves_rate(step: Micros, rate: F64) -> Bool { F64(step) <= tau / rate / 20.0 * 1e6 }

spec fn resolves_van(step: Micros, study: Study, catalog: [Mount]) -> Bool {
  opaque

  every loading in study.loadings { resolves_rate(step, van_rate(study, loading, catalog)) }
}

// Whether the van is no quicker than this, whichever mount each instrument has.
spec fn bounds_van(rate: F64, study: Study, loading: Loading, catalog: [Mount]) -> Bool {
  opaque

  chassis = Chassis(study, loading)
  every attachments: [Attachment] {
    if are_on_offer(attachments, study, loading, catalog) {
      chassis.is_no_quicker_than(rate, attachments)
    }
  }
}

spec fn are_on_offer(
  attachments: [Attachment],
  study: Study,
  loading: Loading,
  catalog: [Mount],
) -> Bool {
  attachments.size == study.instruments.size and every at, instrument in study.instruments {
    identical(attachments[at].lever, Chassis(study, loading).lever(instrument.behind_front_axle_mm))
      and any mount in limiting_mounts(instrument, catalog) {
        identical(attachments[at].spring, Fit { instrument, mount }.loaded(loading).spring())
      }
  }
}

pub spec fn is_fine_enough(step: Micros, study: Study, catalog: [Mount]) -> Bool {
  resolves_all(step, study, catalog)
    and resolves_roads(step, study)
    and every loading in study.loadings {
      any rate: F64 {
        bounds_van(rate, study, loading, catalog) and resolves_rate(step, rate)
      }
    }
}

// Returns the step that was asked for, or with none the longest that's allowed.
pub fn choose(study: Study, catalog: [Mount], asked: Micros?) -> Micros {
  // **A step is refused if it's too coarse for any mount, under any instrument in any loading, or
  // for the van or a road. No other is.**
  claim if succeeds { is_fine_enough(result, study, catalog) }
  claim succeeds
    == (resolves_all(asked else 1, study, catalog)
      and resolves_roads(asked else 1, study)
      and resolves_van(asked else 1, study, catalog))

  // A step that's asked for is never swapped for another, and is refused only if it's over the
  // limit.
  claim if asked is some(step) {
    if step <= tightest_limit(study, catalog).micros { succeeds and result == step } else { fails }
  }

  limit = tightest_limit(study, catalog)
  step = asked else limit.micros.clamp(1, 1_000_000)
  if step > limit.micros { fail TooCoarse { step, limit } }
  step
}

pub fn tightest_limit(study: Study, catalog: [Mount]) -> Limit {
  claim every step: Micros {
    (step <= result.micros)
      == (resolves_all(step, study, catalog)
        and resolves_roads(step, study)
        and resolves_van(step, study, catalog))
  }

  var tightest = limit_for_van(study, catalog)
  spec for_van = tightest.micros
  for route in study.routes {
    // Neither loop turns down a step that keeps all the limits.
    invariant every step: Micros {
      if step <= for_van and resolves_roads(step, study) { step <= tightest.micros }
    }

    invariant every step: Micros {
      if step <= tightest.micros { step <= for_van }
    }

    tightest.tighten_for_route(route)
  }

  // So far, it allows just the steps that suit the van and the roads.
  spec for_roads = tightest.micros
  prove every step: Micros {
    (step <= for_roads) == (step <= for_van and resolves_roads(step, study))
  }

  for loading in study.loadings {
    invariant every step: Micros {
      if step <= for_roads and resolves_all(step, study, catalog) { step <= tightest.micros }
    }

    tightest.tighten_for_loading(study, loading, catalog)
  }

  tightest
}

fn Limit.tighten_for_route(edit self, route: Route) {
  claim every step: Micros {
    (step <= @micros)
      == (step <= old @micros and every stretch in route.stretches { resolves_road(step, stretch) })
  }

  for stretch in route.stretches {
    if longest_for_road(stretch) is some(micros) and micros < @micros {
      self = Limit { micros, cause: "{route.name}, {stretch.name} at its posted limit" }
    }
  }
}

fn Limit.tighten_for_loading(edit self, study: Study, loading: Loading, catalog: [Mount]) {
  claim every step: Micros {
    (step <= @micros) == (step <= old @micros and resolves_mounts(step, study, loading, catalog))
  }

  for instrument in study.instruments {
    invariant every step: Micros {
      if step <= old @micros and resolves_mounts(step, study, loading, catalog) { step <= @micros }
    }

    loaded = loading.instrument(instrument)
    @tighten_for(loaded, limiting_mounts(loaded, catalog), study.tag(loading.name()))
  }
}

fn Limit.tighten_for(edit self, instrument: Instrument, mounts: [Mount], tag: Str) {
  claim every step: Micros {
    (step <= @micros)
      == (step <= old @micros and every mount in mounts { resolves(step, instrument, mount) })
  }

  for mount in mounts {
    micros = longest_for_mount(instrument, mount)
    if micros < @micros {
      name = Fit { instrument, mount }.mount_name()
      self = Limit { micros, cause: "mount {name} under {instrument.name}{tag}" }
    }
  }
}

// The catalog's mounts count even if they could never be chosen. A kept one comes first, so that
// it's named in a tie.
fn limiting_mounts(instrument: Instrument, catalog: [Mount]) -> List<Mount> {
  claim if instrument.keep is some(kept) { identical(result[0], kept.mount()) }
  claim every mount in catalog {
    any each in result { identical(each, mount) }
  }

  claim every step: Micros {
    resolves_under(step, instrument, catalog)
      == every mount in result { resolves(step, instrument, mount) }
  }

  if instrument.keep is some(kept) { [kept.mount()] + catalog } else { copy catalog }
}

fn longest_for_mount(instrument: Instrument, mount: Mount) -> Int {
  // It's the exact boundary, so a step that's fine for the mount isn't refused on its account.
  claim result >= 0 and resolves(result, instrument, mount)
  claim not resolves(result + 1, instrument, mount)
  claim every step: Micros { (step <= result) == resolves(step, instrument, mount) }

  on_stops = stop_stiffening * Fit { instrument, mount }.newtons_per_meter()
  squared_cycle = squared_cycle_factor * instrument.mass_kg.units / on_stops
  (squared_cycle / (steps_per_cycle * steps_per_cycle)).isqrt()
}

fn limit_for_van(study: Study, catalog: [Mount]) -> Limit {
  claim every step: Micros {
    (step <= result.micros) == resolves_van(step, study, catalog)
  }

  quickest = study.loadings.min_by(loading => longest_for_van(study, loading, catalog))
    else panic("a study has a loading")
  Limit {
    micros: longest_for_van(study, quickest, catalog),
    cause: "the van's suspension{study.tag(quickest.name())}",
  }
}

fn longest_for_van(study: Study, loading: Loading, catalog: [Mount]) -> Int {
  claim every step: Micros {
    (step <= result) == resolves_rate(step, van_rate(study, loading, catalog))
  }

  cycle = tau / van_rate(study, loading, catalog)
  round_down(cycle / F64(steps_per_cycle) * 1e6)
}

fn round_down(micros: F64) -> Int {
  claim every step: Micros { (step <= result) == (F64(step) <= micros) }

  micros.floor().to_int() else panic("the van's numbers have ranges")
}

// The mounts push on the floor too, so this takes the stiffest and the most damped under each
// instrument.
fn van_rate(study: Study, loading: Loading, catalog: [Mount]) -> F64 {
  claim bounds_van(result, study, loading, catalog)

  van = Chassis(study, loading)
  attachments = study.instruments.map(instrument => {
    Attachment {
      lever: van.lever(instrument.behind_front_axle_mm),
      spring: hardest_spring(loading.instrument(instrument), limiting_mounts(instrument, catalog)),
    }
  })

  prove every offered: [Attachment] {
    if are_on_offer(offered, study, loading, catalog) { chassis.are_softer(offered, attachments) }
  }

  van.quickest_rate(attachments)
}

fn hardest_spring(instrument: Instrument, mounts: [Mount]) -> Spring {
  claim every mount in mounts {
    offered = Fit { instrument, mount }.spring()
    0.0 < offered.rate <= result.rate and 0.0 < offered.damping <= result.damping
  }

  var spring = Spring { rate: 0.0, damping: 0.0, low_stop: 0.0, high_stop: 0.0 }
  for mount in mounts {
    invariant spring.rate >= 0.0 and spring.damping >= 0.0

    offered = Fit { instrument, mount }.spring()
    spring.rate = max(spring.rate, offered.rate)
    spring.damping = max(spring.damping, offered.damping)
  }

  spring
}

// At the posted limit, a wheel mustn't skip over a ripple or a pothole between two steps.
fn longest_for_road(stretch: Stretch) -> Int? {
  claim every step: Micros { (step <= (result else step)) == resolves_road(step, stretch) }

  spans_mm = [stretch.ripples?.spacing_mm, stretch.potholes?.length_mm]
  shortest_mm = try spans_mm.filter_map(span => span).min()
  shortest_mm * 3600 / (stretch.limit_kmh * steps_per_cycle)
}
