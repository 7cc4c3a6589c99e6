// Why cards that have the fastest safe speeds are safe to follow, and take the search's time.
part of plan

proof fn cards_take_the_least_time(cards: [Card], rig: Rig) {
  require card.covers_study(cards, rig)
  claim cards.sum(card => card.duration()) == journey.total_time(rig)

  prove every at, route in rig.study.routes {
    cards[at].duration() == journey.time_on_route(route, rig)
  } by {
    prove every s, leg in cards[at].legs {
      leg.duration() == journey.time_on_stretch(route, s, rig)
    }
  }
}

proof fn cards_are_safe(plan: Plan, study: Study, step: Micros) {
  spec rig = Rig { study, fits: plan.fits, cargo: :installed, step }

  require card.covers_study(plan.cards, rig)

  claim plan.is_safe(study, step)

  prove every r, route in study.routes {
    every own in convoy.lined_up(route, rig) { is_safe_to_follow(plan.cards[r].legs, own) }
  } by {
    card_is_safe(plan.cards[r], route, rig)
  }
}

proof fn card_is_safe(card: Card, route: Route, rig: Rig) {
  require card.is_of(rig, route)

  spec start = convoy.lined_up(route, rig)
  claim every own in start { is_safe_to_follow(card.legs, own) }

  prove every s in 0..route.stretches.size {
    every i, own in start {
      identical(own.arriving(arrival_after(card.legs[..s], own)), journey.rigs_at(route, s, rig)[i])
    }
  } by {
    drivers_arrive_as_planned(card, route, rig, s)
  }
}

proof fn drivers_arrive_as_planned(card: Card, route: Route, rig: Rig, at: Size) {
  require card.is_of(rig, route), at <= route.stretches.size
  claim every i, own in convoy.lined_up(route, rig) {
    identical(own.arriving(arrival_after(card.legs[..at], own)), journey.rigs_at(route, at, rig)[i])
  }

  if at > 0 { drivers_arrive_as_planned(card, route, rig, at - 1) }
}
