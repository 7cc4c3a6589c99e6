// Why the hopes tell how long the cards can take.
part of pace

spec fn Progress.bounds_time(self, route: Route, rig: Rig) -> Bool {
  (not has_card(route, rig) or @duration(route) <= journey.time_on_route(route, rig))
    and (@joined < @hopes.size
      or (has_card(route, rig) and @duration(route) == journey.time_on_route(route, rig)))
}

// No card is quicker than the hopes, and once they're all final, they are the card.
proof fn hopes_bound_the_time(progress: Progress, route: Route, rig: Rig) {
  require progress.is_true_of(route, rig)
  claim progress.bounds_time(route, rig)

  prove every at in 0..route.stretches.size {
    if has_card(route, rig) {
      progress.duration_at(at, route) <= journey.time_on_stretch(route, at, rig)
    }
  }

  prove every at in 0..progress.joined {
    progress.duration_at(at, route) == journey.time_on_stretch(route, at, rig)
  }
}
