// Why cards that have the fastest safe speeds are safe to follow, and take the search's time.
part of plan

proof fn cards_take_the_least_time(cards: [Card], rig: Rig) {
  require card.covers_study(cards, rig)
  claim cards.sum(card => card.duration()) == journey.total_time(rig)

  prove every at, route in rig.study.routes {
    cards[at].duration() == journey.time_on_route(route, rig)
  } by {
    prove every s, leg in cards[at].legs {
      leg.duration() == journey.time_on_stretch(route, s, rig)
    }
  }
}

proof fn cards_are_safe(plan: Plan, study: Study, step: Micros) {
  spec rig = Rig { study, fits: plan.fits, cargo: :installed, step }

  require card.covers_study(plan.cards, rig)

  claim plan.is_safe(study, step)

  prove every r, route in study.routes {
    every s in 0..route.stretches.size {
      identical(arrival_after(plan.cards[r].legs[..s], rig), journey.arrival_at(route, s, rig))
    }
  } by {
    drivers_arrive_as_planned(plan.cards[r], route, rig, s)
  }
}

proof fn drivers_arrive_as_planned(card: Card, route: Route, rig: Rig, at: Size) {
  require card.is_of(rig, route), at <= route.stretches.size
  claim identical(arrival_after(card.legs[..at], rig), journey.arrival_at(route, at, rig))

  if at > 0 { drivers_arrive_as_planned(card, route, rig, at - 1) }
}
