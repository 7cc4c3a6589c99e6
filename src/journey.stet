// The speeds that a route's stretches get, when it's driven in one piece in each of its loadings.
import ./convoy
import ./drive { Rig, are_safe }
import ./study { Kmh, Route, Stretch }
import ./survey { is_tried }

// **A speed is safe if, in each loading, it does no harm from a settled van, and none as that rig
// really arrives.**
pub spec fn is_safe(kmh: Kmh, stretch: Stretch, rigs: [Rig]) -> Bool {
  every rig in rigs { is_safe_for(kmh, stretch, rig) }
}

pub spec fn is_safe_for(kmh: Kmh, stretch: Stretch, rig: Rig) -> Bool {
  rig.arriving(none).is_harmless(stretch, kmh, :all) and rig.is_harmless(stretch, kmh, :all)
}

pub fn allows(kmh: Kmh, stretch: Stretch, rigs: [Rig]) -> Bool {
  claim result == is_safe(kmh, stretch, rigs)

  are_safe(rigs, stretch, kmh)
    and are_safe(convoy.unsettled(rigs).map(rig => rig.arriving(none)), stretch, kmh)
}

// Whether no speed that's tried is both safe and faster than this one.
pub spec fn is_ceiling(kmh: Int, stretch: Stretch, rigs: [Rig]) -> Bool {
  every other: Kmh {
    if is_tried(other, stretch.limit_kmh) and is_safe(other, stretch, rigs) { other <= kmh }
  }
}

pub spec fn is_fastest(kmh: Kmh, stretch: Stretch, rigs: [Rig]) -> Bool {
  is_tried(kmh, stretch.limit_kmh)
    and is_safe(kmh, stretch, rigs)
    and is_ceiling(kmh, stretch, rigs)
}

// Slower isn't always gentler, so this works down from the posted limit.
pub fn fastest(stretch: Stretch, rigs: [Rig]) -> Kmh? {
  claim if result is some(kmh) {
    is_fastest(kmh, stretch, rigs)
  } else {
    is_ceiling(0, stretch, rigs)
  }

  speeds = survey.speeds(stretch.limit_kmh)
  speeds[try speeds.find_last_where(kmh => allows(kmh, stretch, rigs))]
}

// The fastest safe speed of those that are tried, up to `most`. It's 1 if there's none.
spec fn fastest_up_to(most: Kmh, stretch: Stretch, rigs: [Rig]) -> Kmh {
  claim every kmh: Kmh {
    if kmh <= most and is_tried(kmh, stretch.limit_kmh) and is_safe(kmh, stretch, rigs) {
      kmh <= result and is_tried(result, stretch.limit_kmh) and is_safe(result, stretch, rigs)
    }
  }

  if most == 1 or (is_tried(most, stretch.limit_kmh) and is_safe(most, stretch, rigs)) {
    return most
  }

  fastest_up_to(most - 1, stretch, rigs)
}

pub spec fn card_speed(stretch: Stretch, rigs: [Rig]) -> Kmh {
  opaque

  claim is_ceiling(0, stretch, rigs) or is_fastest(result, stretch, rigs)

  fastest_up_to(stretch.limit_kmh, stretch, rigs)
}

// **A route starts settled, and its convoy comes to each later stretch from the one before, at that
// one's fastest safe speed.**
pub spec fn rigs_at(route: Route, at: Int, rig: Rig) -> [Rig] {
  spec start = convoy.lined_up(route, rig)
  claim result.size == start.size
    and every i, own in result { identical(own.arriving(none), start[i]) }

  if not 0 < at <= route.stretches.size { return convoy.lined_up(route, rig) }
  (stretch, before) = (route.stretches[at - 1], rigs_at(route, at - 1, rig))
  convoy.crossed(before, stretch, card_speed(stretch, before))
}

// Whether that leaves each stretch a safe speed.
pub spec fn has_card(route: Route, rig: Rig) -> Bool {
  every at, stretch in route.stretches { not is_ceiling(0, stretch, rigs_at(route, at, rig)) }
}

pub spec fn has_cards(rig: Rig) -> Bool {
  every route in rig.study.routes { has_card(route, rig) }
}

pub spec fn time_on_stretch(route: Route, at: Int, rig: Rig) -> Int {
  stretch = route.stretches.get(at) else return 0
  stretch.length_m * 3_600_000 / card_speed(stretch, rigs_at(route, at, rig))
}

pub spec fn time_on_route(route: Route, rig: Rig) -> Int {
  range_list(0, route.stretches.size).sum(at => time_on_stretch(route, at, rig))
}

// The microseconds that the rig's cards take.
pub spec fn total_time(rig: Rig) -> Int { rig.study.routes.sum(route => time_on_route(route, rig)) }

// The first of the route's stretches that's left no safe speed.
pub fn dead_end(route: Route, rig: Rig) -> Stretch? {
  claim (result is none) == has_card(route, rig)

  var rigs = convoy.line_up(route, rig)
  for at, stretch in route.stretches {
    invariant identical(rigs[..], rigs_at(route, at, rig))

    kmh = fastest(stretch, rigs) else return stretch
    convoy.cross(edit rigs, stretch, kmh)
  }

  none
}
