// Finds how quickly installed mounts let the routes be driven, in as few drives as it can.
import ./card
import ./drive { Rig, Watch }
import ./study { Kmh, Route, Stretch }
import ./survey { is_blocked, is_tried }

part proofs/pace

// The fastest speed on a stretch that hasn't done harm, and whether it has been driven yet.
type Hope { kmh: Kmh, is_confirmed: Bool = false }

spec fn Hope.is_true_of(self, stretch: Stretch, rig: Rig, watch: Watch) -> Bool {
  is_tried(@kmh, stretch.limit_kmh)
    and (not @is_confirmed or rig.is_harmless(stretch, @kmh, watch))
    and every kmh: Kmh {
      if is_tried(kmh, stretch.limit_kmh) and rig.is_harmless(stretch, kmh, watch) { kmh <= @kmh }
    }
}

// Whether there's a speed for each stretch, which is one of those that are tried, and is safe.
pub spec fn is_safe_trip(speeds: [Kmh], rig: Rig, watch: Watch) -> Bool {
  stretches = rig.study.stretches()
  speeds.size == stretches.size and every at, stretch in stretches {
    is_tried(speeds[at], stretch.limit_kmh) and rig.is_harmless(stretch, speeds[at], watch)
  }
}

pub spec fn duration(speeds: [Kmh], stretches: [Stretch]) -> Int {
  range_list(0, stretches.size)
    .sum(at => stretches[at].length_m * 3_600_000 / (speeds.get(at) else 1))
}

// The fastest harmless speed of those that are tried, up to `most`. It's 1 if there's none.
spec fn fastest(stretch: Stretch, rig: Rig, watch: Watch, most: Kmh) -> Kmh {
  claim every kmh: Kmh {
    if kmh <= most and is_tried(kmh, stretch.limit_kmh) and rig.is_harmless(stretch, kmh, watch) {
      kmh <= result
        and is_tried(result, stretch.limit_kmh)
        and rig.is_harmless(stretch, result, watch)
    }
  }

  if most == 1 or (is_tried(most, stretch.limit_kmh) and rig.is_harmless(stretch, most, watch)) {
    return most
  }

  fastest(stretch, rig, watch, most - 1)
}

pub spec fn least_micros(stretch: Stretch, rig: Rig, watch: Watch) -> Int {
  opaque

  claim every kmh: Kmh {
    if survey.is_fastest(kmh, stretch, rig, watch) { result == stretch.length_m * 3_600_000 / kmh }
  }

  stretch.length_m * 3_600_000 / fastest(stretch, rig, watch, stretch.limit_kmh)
}

pub spec fn least_on_route(route: Route, rig: Rig, watch: Watch) -> Int {
  route.stretches.sum(stretch => least_micros(stretch, rig, watch))
}

pub spec fn least_total(routes: [Route], rig: Rig, watch: Watch) -> Int {
  routes.sum(route => least_on_route(route, rig, watch))
}

// Whether a safe trip takes just this long, with each stretch at its fastest harmless speed.
pub spec fn is_trip_time(micros: Int, rig: Rig, watch: Watch) -> Bool {
  opaque

  not is_blocked(rig, watch)
    and micros == least_total(rig.study.routes, rig, watch)
    and any speeds: [Kmh] {
      is_safe_trip(speeds, rig, watch) and duration(speeds, rig.study.stretches()) == micros
    }
}

// The time that all the stretches take, each at its fastest safe speed. Returns none if one has no
// safe speed, or if they take longer than `most_micros`.
//
// `likely` has the speeds that are expected to be safe on each stretch. It only sets the order of
// the drives, so a wrong guess costs time and never changes the answer.
pub fn trip_micros(rig: Rig, watch: Watch, likely: [List<Kmh>], most_micros: Int?) -> Int? {
  claim if result is some(micros) { is_trip_time(micros, rig, watch) }
  claim if most_micros is none { (result is none) == is_blocked(rig, watch) }
  claim every speeds: [Kmh] {
    if is_safe_trip(speeds, rig, watch) {
      taken = duration(speeds, rig.study.stretches())
      if result is some(micros) {
        micros <= taken
      } else {
        most_micros is some(most) and most < taken
      }
    }
  }

  stretches = rig.study.stretches()
  var hopes = stretches.map(stretch => Hope { kmh: stretch.limit_kmh })
  loop {
    invariant every speeds: [Kmh] {
      if is_safe_trip(speeds, rig, watch) {
        every at, hope in hopes { speeds[at] <= hope.kmh }
      }
    }

    invariant hopes.size == stretches.size
      and every at, hope in hopes { hope.is_true_of(stretches[at], rig, watch) }

    hoped = hopes.map(hope => hope.kmh)
    micros = total_micros(stretches, hoped)
    if most_micros is some(most) and micros > most { return none }
    at = next_drive(stretches, hopes, likely) else {
      prove is_safe_trip(hoped, rig, watch)
      proof fastest_speeds_give_the_trip_time(hoped, rig, watch)
      return micros
    }

    kmh = hopes[at].kmh
    hopes[at] = if rig.is_safe(stretches[at], kmh, watch) {
      Hope { kmh, is_confirmed: true }
    } else {
      slower = survey.speeds(stretches[at].limit_kmh).filter(other => other < kmh).max() else {
        proof one_stretch_blocks_the_trip(rig.study.routes, at, rig, watch)
        return none
      }

      Hope { kmh: slower }
    }
  }
}

// `speeds` has one for each stretch.
pub fn total_micros(stretches: [Stretch], speeds: [Kmh]) -> Int {
  claim result == duration(speeds, stretches)
  claim every slower: [Kmh] {
    if slower.size == speeds.size and every at, kmh in speeds { slower[at] <= kmh } {
      result <= duration(slower, stretches)
    }
  }

  List.filled_by(stretches.size, at => card.travel_micros(stretches[at].length_m, speeds[at])).sum()
}

// Most mounts lose, and a harmful drive shows that soonest since it stops early. So those that are
// expected to do harm go first, and otherwise the shortest.
fn next_drive(stretches: [Stretch], hopes: [Hope], likely: [List<Kmh>]) -> Size? {
  List.filled_by(hopes.size, at => at).filter(at => not hopes[at].is_confirmed).min_by(at => {
    kmh = hopes[at].kmh
    (likely[at].has(kmh), card.travel_micros(stretches[at].length_m, kmh))
  })
}
