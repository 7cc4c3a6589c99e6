// Drives every stretch of every route at each speed that its card could show, in each of the
// route's loadings.
import parallel
import ./convoy { Outcome }
import ./drive { Rig, are_safe }
import ./run { Watch }
import ./study { Kmh, Route, Stretch }

// A driver can't hold a speed on gravel more closely than this.
pub const kmh_apart = 5

// A stretch, with an outcome for each of its speeds, slowest first.
pub data Trial { stretch: Stretch, outcomes: List<Outcome> }

// Whether the trial is of this stretch, and has the convoy's own runs at each speed that's tried.
pub spec fn Trial.is_of(self, rigs: [Rig], stretch: Stretch) -> Bool {
  identical(@stretch, stretch)
    and @outcomes.size == stretch.limit_kmh.ceil_div(5)
    and every at, outcome in @outcomes {
      outcome.kmh == min((at + 1) * 5, stretch.limit_kmh) and outcome.is_of(rigs, stretch)
    }
}

pub spec fn covers_route(trials: [Trial], rig: Rig, route: Route) -> Bool {
  trials.size == route.stretches.size and every at in 0..trials.size {
    trials[at].is_of(convoy.lined_up(route, rig), route.stretches[at])
  }
}

pub spec fn covers_study(trials: [List<Trial>], rig: Rig) -> Bool {
  trials.size == rig.study.routes.size
    and every at in 0..trials.size { covers_route(trials[at], rig, rig.study.routes[at]) }
}

pub spec fn is_tried(kmh: Kmh, limit: Kmh) -> Bool {
  kmh == limit or (kmh < limit and kmh % 5 == 0)
}

// Whether every speed that's tried does harm in some loading.
pub spec fn is_impassable(stretch: Stretch, rigs: [Rig], watch: Watch) -> Bool {
  every kmh: Kmh {
    not (is_tried(kmh, stretch.limit_kmh) and convoy.is_harmless(rigs, stretch, kmh, watch))
  }
}

// Whether some stretch has no harmless speed.
pub spec fn is_blocked(rig: Rig, watch: Watch) -> Bool {
  any route in rig.study.routes {
    any stretch in route.stretches { is_impassable(stretch, convoy.lined_up(route, rig), watch) }
  }
}

pub fn has_speed(stretch: Stretch, rigs: [Rig], watch: Watch) -> Bool {
  claim result == not is_impassable(stretch, rigs, watch)

  speeds(stretch.limit_kmh).reversed().any(kmh => are_safe(rigs, stretch, kmh, watch))
}

// The multiples of 5 km/h that are under the limit, and then the limit itself.
pub fn speeds(limit: Kmh) -> List<Kmh> {
  claim every kmh: Kmh { result.has(kmh) == is_tried(kmh, limit) }

  List.filled_by(limit.ceil_div(kmh_apart), at => Kmh(min((at + 1) * kmh_apart, limit)))
}

// The speeds that a card may have to warn of, below its own.
pub fn speeds_under(card_kmh: Kmh) -> List<Kmh> {
  claim every kmh: Kmh { result.has(kmh) == (5 <= kmh < card_kmh) }

  slower = List.filled_by(max(card_kmh - 5, 0), at => Kmh(5 + at))
  prove every kmh in 5..card_kmh { slower[kmh - 5] == kmh }
  slower
}

// Returns a list of trials for each route.
pub fn survey(rig: Rig) -> List<List<Trial>> {
  claim covers_study(result, rig)

  parallel.map(rig.study.routes, route => survey_route(rig, route))
}

fn survey_route(rig: Rig, route: Route) -> List<Trial> {
  claim covers_route(result, rig, route)

  rigs = convoy.line_up(route, rig)
  parallel.map(route.stretches, stretch => survey_stretch(rigs, stretch))
}

pub fn survey_stretch(rigs: [Rig], stretch: Stretch) -> Trial {
  claim result.is_of(rigs, stretch)

  Trial {
    stretch,
    outcomes: parallel.map(speeds(stretch.limit_kmh), kmh => convoy.outcome(rigs, stretch, kmh)),
  }
}
