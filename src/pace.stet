// Finds how quickly installed mounts let the routes be driven, in as few drives as it can.
import ./card
import ./drive { Rig, Watch }
import ./study { Kmh, Stretch }
import ./survey

// The fastest speed on a stretch that hasn't done harm, and whether it has been driven yet.
type Hope { kmh: Kmh, is_confirmed: Bool = false }

// Whether there's a speed for each stretch, which is one of those that are tried, and is safe.
pub spec fn is_safe_trip(speeds: [Kmh], rig: Rig, watch: Watch) -> Bool {
  stretches = rig.study.stretches()
  speeds.size == stretches.size and every at, stretch in stretches {
    survey.is_tried(speeds[at], stretch.limit_kmh)
      and rig.is_safe(stretch, speeds[at], watch) returns _
      and rig.is_safe(stretch, speeds[at], watch)
  }
}

pub spec fn duration(speeds: [Kmh], stretches: [Stretch]) -> Int {
  range_list(0, stretches.size)
    .sum(at => stretches[at].length_m * 3_600_000 / (speeds.get(at) else 1))
}

// The time that all the stretches take, each at its fastest safe speed. Returns none if one has no
// safe speed, or if they take longer than `most_micros`.
//
// `likely` has the speeds that are expected to be safe on each stretch. It only sets the order of
// the drives, so a wrong guess costs time and never changes the answer.
pub fn trip_micros(rig: Rig, watch: Watch, likely: [List<Kmh>], most_micros: Int?) -> Int? {
  claim every speeds: [Kmh] {
    if is_safe_trip(speeds, rig, watch) {
      taken = duration(speeds, rig.study.stretches())
      if result is some(micros) {
        micros <= taken
      } else {
        most_micros is some(most) and most < taken
      }
    }
  }

  stretches = rig.study.stretches()
  var hopes = stretches.map(stretch => Hope { kmh: stretch.limit_kmh })
  loop {
    invariant every speeds: [Kmh] {
      if is_safe_trip(speeds, rig, watch) {
        every at, hope in hopes { speeds[at] <= hope.kmh }
      }
    }

    micros = total_micros(stretches, hopes.map(hope => hope.kmh))
    if most_micros is some(most) and micros > most { return none }
    at = next_drive(stretches, hopes, likely) else return micros
    kmh = hopes[at].kmh
    hopes[at] = if rig.is_safe(stretches[at], kmh, watch) {
      Hope { kmh, is_confirmed: true }
    } else {
      Hope { kmh: try survey.speeds(stretches[at].limit_kmh).filter(other => other < kmh).max() }
    }
  }
}

// `speeds` has one for each stretch.
pub fn total_micros(stretches: [Stretch], speeds: [Kmh]) -> Int {
  claim every slower: [Kmh] {
    if slower.size == speeds.size and every at, kmh in speeds { slower[at] <= kmh } {
      result <= duration(slower, stretches)
    }
  }

  List.filled_by(stretches.size, at => card.travel_micros(stretches[at].length_m, speeds[at])).sum()
}

// Most mounts lose, and a harmful drive shows that soonest since it stops early. So those that are
// expected to do harm go first, and otherwise the shortest.
fn next_drive(stretches: [Stretch], hopes: [Hope], likely: [List<Kmh>]) -> Size? {
  List.filled_by(hopes.size, at => at).filter(at => not hopes[at].is_confirmed).min_by(at => {
    kmh = hopes[at].kmh
    (likely[at].has(kmh), card.travel_micros(stretches[at].length_m, kmh))
  })
}
