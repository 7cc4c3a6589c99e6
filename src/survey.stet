// Drives every stretch of every route at each speed that its card could show.
import parallel
import ./drive { Rig, Run }
import ./study { Kmh, Route, Stretch }

// A driver can't hold a speed on gravel more closely than this.
const kmh_apart = 5

// A stretch, with a run for each of its speeds, slowest first.
pub data Trial { stretch: Stretch, runs: List<Run> }

// The multiples of 5 km/h that are under the limit, and then the limit itself.
pub fn speeds(limit: Kmh) -> List<Kmh> {
  claim every kmh in result { kmh <= limit }

  List.filled_by(limit.ceil_div(kmh_apart), at => Kmh(min((at + 1) * kmh_apart, limit)))
}

// Returns a list of trials for each route.
pub fn survey(rig: Rig) -> List<List<Trial>> {
  parallel.map(rig.study.routes, route => survey_route(rig, route))
}

fn survey_route(rig: Rig, route: Route) -> List<Trial> {
  parallel.map(route.stretches, stretch => survey_stretch(rig, stretch))
}

fn survey_stretch(rig: Rig, stretch: Stretch) -> Trial {
  Trial { stretch, runs: parallel.map(speeds(stretch.limit_kmh), kmh => rig.drive(stretch, kmh)) }
}
