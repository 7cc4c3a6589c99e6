// The speeds that a route's stretches get, when it's driven in one piece.
import ./drive { Arrival, Rig, are_safe }
import ./study { Kmh, Route, Stretch }
import ./survey { is_tried }

// **A speed is safe if it does no harm from a settled van, and none as the rig really arrives.**
pub spec fn is_safe(kmh: Kmh, stretch: Stretch, rig: Rig) -> Bool {
  rig.arriving(none).is_harmless(stretch, kmh, :all) and rig.is_harmless(stretch, kmh, :all)
}

pub fn allows(kmh: Kmh, stretch: Stretch, rig: Rig) -> Bool {
  claim result == is_safe(kmh, stretch, rig)

  are_safe([rig], stretch, kmh)
    and (rig.arrival is none or are_safe([rig.arriving(none)], stretch, kmh))
}

// Whether no speed that's tried is both safe and faster than this one.
pub spec fn is_ceiling(kmh: Int, stretch: Stretch, rig: Rig) -> Bool {
  every other: Kmh {
    if is_tried(other, stretch.limit_kmh) and is_safe(other, stretch, rig) { other <= kmh }
  }
}

pub spec fn is_fastest(kmh: Kmh, stretch: Stretch, rig: Rig) -> Bool {
  is_tried(kmh, stretch.limit_kmh) and is_safe(kmh, stretch, rig) and is_ceiling(kmh, stretch, rig)
}

// Slower isn't always gentler, so this works down from the posted limit.
pub fn fastest(stretch: Stretch, rig: Rig) -> Kmh? {
  claim if result is some(kmh) {
    is_fastest(kmh, stretch, rig)
  } else {
    is_ceiling(0, stretch, rig)
  }

  speeds = survey.speeds(stretch.limit_kmh)
  speeds[try speeds.find_last_where(kmh => allows(kmh, stretch, rig))]
}

// The fastest safe speed of those that are tried, up to `most`. It's 1 if there's none.
spec fn fastest_up_to(most: Kmh, stretch: Stretch, rig: Rig) -> Kmh {
  claim every kmh: Kmh {
    if kmh <= most and is_tried(kmh, stretch.limit_kmh) and is_safe(kmh, stretch, rig) {
      kmh <= result and is_tried(result, stretch.limit_kmh) and is_safe(result, stretch, rig)
    }
  }

  if most == 1 or (is_tried(most, stretch.limit_kmh) and is_safe(most, stretch, rig)) {
    return most
  }

  fastest_up_to(most - 1, stretch, rig)
}

pub spec fn card_speed(stretch: Stretch, rig: Rig) -> Kmh {
  opaque

  claim is_ceiling(0, stretch, rig) or is_fastest(result, stretch, rig)

  fastest_up_to(stretch.limit_kmh, stretch, rig)
}

// **A route starts settled, and the van comes to each later stretch from the one before, at that
// one's fastest safe speed.**
pub spec fn arrival_at(route: Route, at: Int, rig: Rig) -> Arrival? {
  if not 0 < at <= route.stretches.size { return none }
  (stretch, before) = (route.stretches[at - 1], rig.arriving(arrival_at(route, at - 1, rig)))
  before.cross(stretch, card_speed(stretch, before))
}

pub spec fn rig_at(route: Route, at: Int, rig: Rig) -> Rig {
  rig.arriving(arrival_at(route, at, rig))
}

// Whether that leaves each stretch a safe speed.
pub spec fn has_card(route: Route, rig: Rig) -> Bool {
  every at, stretch in route.stretches { not is_ceiling(0, stretch, rig_at(route, at, rig)) }
}

pub spec fn has_cards(rig: Rig) -> Bool {
  every route in rig.study.routes { has_card(route, rig) }
}

pub spec fn time_on_stretch(route: Route, at: Int, rig: Rig) -> Int {
  stretch = route.stretches.get(at) else return 0
  stretch.length_m * 3_600_000 / card_speed(stretch, rig_at(route, at, rig))
}

pub spec fn time_on_route(route: Route, rig: Rig) -> Int {
  range_list(0, route.stretches.size).sum(at => time_on_stretch(route, at, rig))
}

// The microseconds that the rig's cards take.
pub spec fn total_time(rig: Rig) -> Int { rig.study.routes.sum(route => time_on_route(route, rig)) }

// The first of the route's stretches that's left no safe speed.
pub fn dead_end(route: Route, rig: Rig) -> Stretch? {
  claim (result is none) == has_card(route, rig)

  var arrival: Arrival? = none
  for at, stretch in route.stretches {
    invariant identical(arrival, arrival_at(route, at, rig))

    arrived = rig.arriving(arrival)
    kmh = fastest(stretch, arrived) else return stretch
    arrival = arrived.cross(stretch, kmh)
  }

  none
}
