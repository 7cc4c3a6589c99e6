// The search takes all the stretches as one list. These lemmas carry its findings back to the
// routes.
part of pace

proof fn fastest_speeds_give_the_trip_time(speeds: [Kmh], rig: Rig, watch: Watch) {
  spec routes = rig.study.routes
  spec stretches = routes.flat_map(route => route.stretches)

  require speeds.size == stretches.size
  require every at, stretch in stretches { survey.is_fastest(speeds[at], stretch, rig, watch) }

  claim not is_blocked(rig, watch)
  claim duration(speeds, stretches) == least_total(routes, rig, watch)

  prove every stretch in stretches { not survey.is_impassable(stretch, rig, watch) }
  prove duration(speeds, stretches) == stretches.sum(stretch => least_micros(stretch, rig, watch))
  routes_add_up(routes, rig, watch)
}

proof fn routes_add_up(routes: [Route], rig: Rig, watch: Watch) {
  spec stretches = routes.flat_map(route => route.stretches)
  claim stretches.sum(stretch => least_micros(stretch, rig, watch))
    == least_total(routes, rig, watch)

  if routes.size > 0 { routes_add_up(routes[..routes.size - 1], rig, watch) }
}

proof fn one_stretch_blocks_the_trip(routes: [Route], at: Int, rig: Rig, watch: Watch) {
  spec stretches = routes.flat_map(route => route.stretches)

  require 0 <= at < stretches.size, survey.is_impassable(stretches[at], rig, watch)

  claim any route in routes {
    any stretch in route.stretches { survey.is_impassable(stretch, rig, watch) }
  }

  earlier = routes[..routes.size - 1]
  if at < earlier.flat_map(route => route.stretches).size {
    one_stretch_blocks_the_trip(earlier, at, rig, watch)
  }
}
