// Gives each stretch its speed, and the slower ones to avoid, with the mounts installed.
import parallel
import ./convoy { is_run_of }
import ./drive { Arrival, Rig, Run }
import ./journey { has_card, has_cards, is_safe, rig_at }
import ./study { Kmh, Meters, Route, Stretch }
import ./survey

pub data Leg {
  stretch: Stretch,
  run: Run,           // at the one speed to drive, from a settled van
  joined: Run,        // at that speed, as the van comes from the stretches before
  next_faster: Run?,  // which did harm, or none if `run` is at the posted limit
  avoid: List<Kmh>,   // the slower speeds that aren't safe
}

// A route's legs, in its order.
pub data Card { legs: List<Leg> }

// **From 5 km/h to just under the leg's speed, `avoid` has each whole speed that isn't safe, and it
// has no other.**
pub spec fn Leg.lists_harmful_speeds(self, rig: Rig) -> Bool {
  every kmh: Kmh {
    @avoid.has(kmh) == (5 <= kmh < @run.kmh and not is_safe(kmh, @stretch, rig))
  }
}

spec fn Leg.shows_next_speed(self, rig: Rig) -> Bool {
  some(next) = @next_faster else return @run.kmh == @stretch.limit_kmh
  settled = rig.arriving(none)
  next.kmh == min(@run.kmh + 5, @stretch.limit_kmh)
    and is_run_of(
      next,
      if settled.is_harmless(@stretch, next.kmh, :all) { rig } else { settled },
      @stretch,
    )
    and not next.spares(rig.fits)
}

// Whether all that the leg says is true of this rig on this stretch.
pub spec fn Leg.is_of(self, rig: Rig, stretch: Stretch) -> Bool {
  opaque

  identical(@stretch, stretch)
    and is_run_of(@run, rig.arriving(none), stretch)
    and is_run_of(@joined, rig, stretch)
    and @joined.kmh == @run.kmh
    and @run.spares(rig.fits)
    and @joined.spares(rig.fits)
    and journey.is_fastest(@run.kmh, stretch, rig)
    and @lists_harmful_speeds(rig)
    and @shows_next_speed(rig)
}

pub spec fn Card.is_of(self, rig: Rig, route: Route) -> Bool {
  @legs.size == route.stretches.size
    and every at, stretch in route.stretches { @legs[at].is_of(rig_at(route, at, rig), stretch) }
}

pub spec fn covers_study(cards: [Card], rig: Rig) -> Bool {
  cards.size == rig.study.routes.size
    and every at, route in rig.study.routes { cards[at].is_of(rig, route) }
}

// Returns a card for each route, or none if some stretch has no safe speed.
pub fn cards(rig: Rig) -> List<Card>? {
  claim if result is some(found) { covers_study(found, rig) }
  claim (result is not none) == has_cards(rig)

  var cards = List<Card>()
  for route in rig.study.routes { cards.push(try card(route, rig)) }

  cards
}

fn card(route: Route, rig: Rig) -> Card? {
  claim if result is some(found) { found.is_of(rig, route) }
  claim (result is not none) == has_card(route, rig)

  var legs = List<Leg>(), arrival: Arrival? = none
  for at, stretch in route.stretches {
    invariant identical(arrival, journey.arrival_at(route, at, rig))

    arrived = rig.arriving(arrival)
    legs.push(try leg(stretch, arrived))
    arrival = arrived.cross(stretch, legs[at].run.kmh)
  }

  Card { legs }
}

// Takes the fastest speed that's safe for all the fits.
fn leg(stretch: Stretch, rig: Rig) -> Leg? {
  claim if result is some(found) { found.is_of(rig, stretch) }

  // A stretch is never given up on while it has a safe speed.
  claim if result is none { journey.is_ceiling(0, stretch, rig) }

  kmh = try journey.fastest(stretch, rig)
  faster = min(kmh + survey.kmh_apart, stretch.limit_kmh)
  Leg {
    stretch,
    run: rig.arriving(none).drive(stretch, kmh),
    joined: rig.drive(stretch, kmh),
    next_faster: if faster > kmh { harmful_run(stretch, rig, faster) } else { none },
    avoid: speeds_to_avoid(stretch, rig, kmh),
  }
}

// For a speed that isn't safe, the settled drive if that does harm, and otherwise the other.
fn harmful_run(stretch: Stretch, rig: Rig, kmh: Kmh) -> Run {
  settled = rig.arriving(none).drive(stretch, kmh)
  if settled.is_safe(rig.fits) { rig.drive(stretch, kmh) } else { settled }
}

fn speeds_to_avoid(stretch: Stretch, rig: Rig, card_kmh: Kmh) -> List<Kmh> {
  claim every kmh: Kmh {
    result.has(kmh) == (5 <= kmh < card_kmh and not is_safe(kmh, stretch, rig))
  }

  // parallel.filter would leave so short a list on one core.
  slower = survey.speeds_under(card_kmh)
  are_safe = parallel.map(slower, kmh => journey.allows(kmh, stretch, rig))
  slower.filter(kmh => not are_safe[kmh - slower[0]])
}

pub spec fn Card.duration(self) -> Int { @legs.sum(leg => leg.duration()) }

pub spec fn Leg.duration(self) -> Int { @stretch.length_m * 3_600_000 / @run.kmh }

pub fn Card.micros(self) -> Int {
  claim result == @duration()

  @legs.sum(leg => leg.micros())
}

fn Leg.micros(self) -> Int { travel_micros(@stretch.length_m, @run.kmh) }

// Times are whole numbers so that two plans can tie exactly, and leave the choice to their prices.
pub fn travel_micros(length_m: Meters, kmh: Kmh) -> Int { length_m * 3_600_000 / kmh }
