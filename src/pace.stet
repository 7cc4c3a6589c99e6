// Finds how quickly installed mounts let the routes be driven, in as few drives as it can.
import ./card
import ./convoy
import ./drive { Rig, are_safe }
import ./journey { has_card, has_cards, rigs_at, total_time }
import ./run { Watch }
import ./study { Kmh, Route, Stretch }
import ./survey { is_blocked, is_impassable, is_tried }

part proofs/pace

// The speeds that are expected to be safe on each stretch of each route. They only set the order of
// the drives, so a wrong guess costs time and never changes an answer.
pub type Likely = List<List<List<Kmh>>>

// The fastest speed on a stretch that hasn't done harm, and whether it has been driven yet from a
// settled van.
type Hope { kmh: Kmh, is_confirmed: Bool = false }

spec fn Hope.is_true_of(self, stretch: Stretch, rigs: [Rig]) -> Bool {
  is_tried(@kmh, stretch.limit_kmh)
    and (not @is_confirmed
      or every rig in rigs { rig.arriving(none).is_harmless(stretch, @kmh, :all) })
    and journey.is_ceiling(@kmh, stretch, rigs)
}

// What's known of a route. Its first `joined` stretches have been driven in one piece too, so their
// speeds are final, and `rigs` is how its convoy comes to the next.
type Progress { hopes: List<Hope>, joined: Size = 0, rigs: List<Rig> }

spec fn Progress.is_true_of(self, route: Route, rig: Rig) -> Bool {
  @hopes.size == route.stretches.size
    and @joined <= @hopes.size
    and (@joined == @hopes.size or identical(@rigs[..], rigs_at(route, @joined, rig)))
    and every at, stretch in route.stretches {
      @hopes[at].is_true_of(stretch, rigs_at(route, at, rig))
        and (at >= @joined or journey.is_safe(@hopes[at].kmh, stretch, rigs_at(route, at, rig)))
    }
}

// The time that the rig's cards take. Returns none if a stretch is left no safe speed, or if they
// take longer than `most_micros`.
pub fn trip_micros(rig: Rig, likely: Likely, most_micros: Int?) -> Int? {
  claim if result is some(micros) { has_cards(rig) and micros == total_time(rig) }
  claim if result is none and has_cards(rig) {
    most_micros is some(most) and most < total_time(rig)
  }

  routes = rig.study.routes
  var known = routes.map(route => Progress(route, rig))
  loop {
    invariant known.size == routes.size
      and every r, route in routes { known[r].is_true_of(route, rig) }

    micros = List.filled_by(routes.size, r => known[r].micros(routes[r])).sum()
    prove every r, route in routes { known[r].bounds_time(route, rig) } by {
      hopes_bound_the_time(known[r], route, rig)
    }

    prove if has_cards(rig) { micros <= total_time(rig) }
    if most_micros is some(most) and micros > most { return none }
    (r, at) = next_drive(routes, known, likely) else return micros
    if not known[r].drive(routes[r], at, rig) { return none }
  }
}

fn Progress.new(route: Route, rig: Rig) -> Progress {
  Progress {
    hopes: route.stretches.map(stretch => Hope { kmh: stretch.limit_kmh }),
    rigs: convoy.line_up(route, rig),
  }
}

// The route's time if every hope holds.
spec fn Progress.duration(self, route: Route) -> Int {
  range_list(0, @hopes.size).sum(at => @duration_at(at, route))
}

spec fn Progress.duration_at(self, at: Int, route: Route) -> Int {
  (some(stretch), some(hope)) = (route.stretches.get(at), @hopes.get(at)) else return 0
  stretch.length_m * 3_600_000 / hope.kmh
}

fn Progress.micros(self, route: Route) -> Int {
  claim result == @duration(route)

  List
    .filled_by(@hopes.size, at => {
      card.travel_micros(route.stretches[at].length_m, @hopes[at].kmh)
    })
    .sum()
}

// A stretch can be driven from a settled van at any time, but in one piece only in its turn.
fn Progress.can_drive(self, at: Size) -> Bool {
  at == @joined or (at > @joined and not @hopes[at].is_confirmed)
}

// Makes the next drive that the stretch at this position needs. Returns false if that leaves it no
// speed.
fn Progress.drive(edit self, route: Route, at: Size, rig: Rig) -> Bool {
  proved require @is_true_of(route, rig) and at < @hopes.size and @can_drive(at)
  claim if result { @is_true_of(route, rig) } else { not has_card(route, rig) }

  stretch = route.stretches[at]
  Hope { kmh, is_confirmed } = @hopes[at]
  if not is_confirmed {
    if are_safe(convoy.line_up(route, rig), stretch, kmh) {
      prove every own in rigs_at(route, at, rig) {
        own.arriving(none).is_harmless(stretch, kmh, :all)
      }

      @hopes[at].is_confirmed = true
      return true
    }
  } else if are_safe(convoy.unsettled(@rigs), stretch, kmh) {
    prove journey.is_safe(kmh, stretch, rigs_at(route, at, rig))
    @joined += 1
    if @joined < @hopes.size { convoy.cross(edit @rigs, stretch, kmh) }
    return true
  }

  prove not journey.is_safe(kmh, stretch, rigs_at(route, at, rig))
  slower = survey.speeds(stretch.limit_kmh).filter(other => other < kmh).max() else return false
  @hopes[at] = Hope { kmh: slower }
  true
}

// The positions of a route and of its stretch. Most mounts lose, and a harmful drive shows that
// soonest since it stops early. So those that are expected to do harm go first, and otherwise the
// shortest.
fn next_drive(routes: [Route], known: [Progress], likely: Likely) -> (Size, Size)? {
  claim if result is some((r, at)) {
    r < known.size and at < known[r].hopes.size and known[r].can_drive(at)
  } else {
    every progress in known { progress.joined >= progress.hopes.size }
  }

  var places = List<(Size, Size)>()
  for r, progress in known {
    for at in 0..progress.hopes.size {
      if progress.can_drive(at) { places.push((r, at)) }
    }
  }

  places.min_by(((r, at)) => {
    Hope { kmh, is_confirmed } = known[r].hopes[at]
    is_likely = is_confirmed or likely[r][at].has(kmh)
    (is_likely, card.travel_micros(routes[r].stretches[at].length_m, kmh))
  })
}

// Whether each stretch, driven by itself, has a speed that's harmless to the watched fits. Those
// that aren't expected to have one go first.
pub fn is_passable(rig: Rig, watch: Watch, likely: Likely) -> Bool {
  claim result == not is_blocked(rig, watch)

  have_speeds(rig, watch, likely, are_doubtful: true)
    and have_speeds(rig, watch, likely, are_doubtful: false)
}

// The same, for just the stretches that aren't expected to have a speed, or just those that are.
fn have_speeds(rig: Rig, watch: Watch, likely: Likely, are_doubtful: Bool) -> Bool {
  claim result == every r, route in rig.study.routes {
    every at, stretch in route.stretches {
      if is_doubtful(likely, r, at) == are_doubtful {
        not is_impassable(stretch, convoy.lined_up(route, rig), watch)
      }
    }
  }

  for r, route in rig.study.routes {
    rigs = convoy.line_up(route, rig)
    for at, stretch in route.stretches {
      if likely[r][at].is_empty() != are_doubtful { continue }
      if not survey.has_speed(stretch, rigs, watch) { return false }
    }
  }

  true
}

spec fn is_doubtful(likely: Likely, r: Size, at: Size) -> Bool {
  r < likely.size and at < likely[r].size and likely[r][at].size == 0
}
