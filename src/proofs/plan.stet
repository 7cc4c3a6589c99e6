// Why cards that have the fastest safe speeds are safe to follow, and take the tryouts' time.
part of plan

proof fn cards_take_the_least_time(cards: [Card], rig: Rig) {
  require card.covers_study(cards, rig)
  claim cards.sum(card => card.duration()) == journey.total_time(rig)

  prove every at, route in rig.study.routes {
    cards[at].duration() == journey.time_on_route(route, rig)
  } by {
    prove every s, leg in cards[at].legs {
      leg.duration() == journey.time_on_stretch(route, s, rig)
    }
  }
}

proof fn cards_are_safe(plan: Plan, study: Study, step: Micros) {
  spec rig = as_installed(study, plan.fits, step)

  require card.covers_study(plan.cards, rig)

  claim plan.is_safe(study, step)

  prove every r, route in study.routes {
    every loading in study.loadings {
      if route.is_driven_in(loading) { is_safe_to_follow(plan.cards[r].legs, rig.loaded(loading)) }
    }
  } by {
    card_is_safe(plan.cards[r], route, rig, place_in_convoy(route, rig, loading))
  }
}

spec fn place_in_convoy(route: Route, rig: Rig, loading: Loading) -> Size {
  claim if route.is_driven_in(loading)
      and any each in rig.study.loadings { identical(each, loading) } {
    result < convoy.lined_up(route, rig).size
      and identical(convoy.lined_up(route, rig)[result], rig.loaded(loading))
  }

  convoy.lined_up(route, rig).find_where(own => identical(own.loading, loading)) else 0
}

// `place` is that of one rig in the route's convoy.
proof fn card_is_safe(card: Card, route: Route, rig: Rig, place: Size) {
  require card.is_of(rig, route), place < convoy.lined_up(route, rig).size
  claim is_safe_to_follow(card.legs, convoy.lined_up(route, rig)[place])

  own = convoy.lined_up(route, rig)[place]
  prove every s, leg in card.legs {
    place < leg.settled.size
      and leg.has_run(leg.settled[place], own)
      and own.is_harmless(leg.stretch, leg.kmh, :all)
      and own.arriving(arrival_after(card.legs[..s], own)).is_harmless(leg.stretch, leg.kmh, :all)
  } by {
    drivers_arrive_as_planned(card, route, rig, place, s)
  }
}

proof fn drivers_arrive_as_planned(card: Card, route: Route, rig: Rig, place: Size, at: Size) {
  require card.is_of(rig, route), place < convoy.lined_up(route, rig).size
  require at <= route.stretches.size

  spec own = convoy.lined_up(route, rig)[place]
  claim identical(
    own.arriving(arrival_after(card.legs[..at], own)),
    journey.rigs_at(route, at, rig)[place],
  )

  if at > 0 { drivers_arrive_as_planned(card, route, rig, place, at - 1) }
}
