// Gives each stretch its speed, and the slower ones to avoid, with the mounts installed.
import parallel
import ./drive { Rig, Run }
import ./study { Kmh, Meters, Route, Stretch }
import ./survey { is_blocked, is_impassable, is_run_of }

pub data Leg {
  stretch: Stretch,
  run: Run,           // at the one speed to drive
  next_faster: Run?,  // which did harm, or none if `run` is at the posted limit
  avoid: List<Kmh>,   // the slower speeds that did harm
}

// A route's legs, in its order.
pub data Card { legs: List<Leg> }

// **From 5 km/h to just under the leg's speed, `avoid` has each whole speed that does harm, and it
// has no other.**
pub spec fn Leg.lists_harmful_speeds(self, rig: Rig) -> Bool {
  every kmh: Kmh {
    @avoid.has(kmh) == (5 <= kmh < @run.kmh and not rig.is_harmless(@stretch, kmh, :all))
  }
}

spec fn Leg.shows_next_speed(self, rig: Rig) -> Bool {
  some(next) = @next_faster else return @run.kmh == @stretch.limit_kmh
  next.kmh == min(@run.kmh + 5, @stretch.limit_kmh)
    and is_run_of(next, rig, @stretch)
    and not next.spares(rig.fits)
}

// Whether all that the leg says is true of this rig on this stretch.
pub spec fn Leg.is_of(self, rig: Rig, stretch: Stretch) -> Bool {
  opaque

  identical(@stretch, stretch)
    and is_run_of(@run, rig, stretch)
    and @run.spares(rig.fits)
    and survey.is_fastest(@run.kmh, stretch, rig, :all)
    and @lists_harmful_speeds(rig)
    and @shows_next_speed(rig)
}

pub spec fn Card.is_of(self, rig: Rig, route: Route) -> Bool {
  @legs.size == route.stretches.size
    and every at, stretch in route.stretches { @legs[at].is_of(rig, stretch) }
}

pub spec fn covers_study(cards: [Card], rig: Rig) -> Bool {
  cards.size == rig.study.routes.size
    and every at, route in rig.study.routes { cards[at].is_of(rig, route) }
}

// Returns a card for each route, or none if some stretch has no safe speed.
pub fn cards(rig: Rig) -> List<Card>? {
  claim if result is some(found) { covers_study(found, rig) }
  claim (result is none) == is_blocked(rig, :all)

  var cards = List<Card>()
  for route in rig.study.routes { cards.push(try card(route, rig)) }

  cards
}

fn card(route: Route, rig: Rig) -> Card? {
  claim if result is some(found) { found.is_of(rig, route) }
  claim if result is none {
    any stretch in route.stretches { is_impassable(stretch, rig, :all) }
  }

  var legs = List<Leg>()
  for stretch in route.stretches { legs.push(try leg(stretch, rig)) }

  Card { legs }
}

// Takes the fastest speed that's safe for all the fits. Slower isn't always gentler, so each slower
// speed has to be driven too.
fn leg(stretch: Stretch, rig: Rig) -> Leg? {
  claim if result is some(found) { found.is_of(rig, stretch) }

  // A stretch is never given up on while it has a safe speed.
  claim if result is none { is_impassable(stretch, rig, :all) }

  speeds = survey.speeds(stretch.limit_kmh)
  at = try speeds.find_last_where(kmh => rig.is_safe(stretch, kmh))
  Leg {
    stretch,
    run: rig.drive(stretch, speeds[at]),
    next_faster: speeds.get(at + 1).map(kmh => rig.drive(stretch, kmh)),
    avoid: speeds_to_avoid(stretch, rig, speeds[at]),
  }
}

fn speeds_to_avoid(stretch: Stretch, rig: Rig, card_kmh: Kmh) -> List<Kmh> {
  claim every kmh: Kmh {
    result.has(kmh) == (5 <= kmh < card_kmh and not rig.is_harmless(stretch, kmh, :all))
  }

  // parallel.filter would leave so short a list on one core.
  slower = survey.speeds_under(card_kmh)
  are_safe = parallel.map(slower, kmh => rig.is_safe(stretch, kmh))
  slower.filter(kmh => not are_safe[kmh - slower[0]])
}

pub spec fn Card.duration(self) -> Int { @legs.sum(leg => leg.duration()) }

pub spec fn Leg.duration(self) -> Int { @stretch.length_m * 3_600_000 / @run.kmh }

pub fn Card.micros(self) -> Int {
  claim result == @duration()

  @legs.sum(leg => leg.micros())
}

fn Leg.micros(self) -> Int { travel_micros(@stretch.length_m, @run.kmh) }

// Times are whole numbers so that two plans can tie exactly, and leave the choice to their prices.
pub fn travel_micros(length_m: Meters, kmh: Kmh) -> Int { length_m * 3_600_000 / kmh }
