// Gives each stretch its speed, and the slower ones to avoid, with the mounts installed.
import parallel
import ./convoy { is_run_of }
import ./drive { Rig }
import ./journey { has_card, has_cards, is_safe, is_safe_for, rigs_at }
import ./run { Run }
import ./study { Kmh, Meters, Route, Stretch }
import ./survey

pub data Leg {
  stretch: Stretch,
  kmh: Kmh,            // the one speed to drive
  settled: List<Run>,  // at that speed from a settled van, in each of the route's loadings
  joined: List<Run>,   // and as the van comes from the stretches before
  next_faster: Run?,   // which did harm, or none if `kmh` is the posted limit
  avoid: List<Kmh>,    // the slower speeds that aren't safe
}

// A route's legs, in its order.
pub data Card { legs: List<Leg> }

// **From 5 km/h to just under the leg's speed, `avoid` has each whole speed that isn't safe, and it
// has no other.**
pub spec fn Leg.lists_harmful_speeds(self, rigs: [Rig]) -> Bool {
  every kmh: Kmh {
    @avoid.has(kmh) == (5 <= kmh < @kmh and not is_safe(kmh, @stretch, rigs))
  }
}

// **The next speed up is shown in the first loading in which it isn't safe.**
spec fn Leg.shows_next_speed(self, rigs: [Rig]) -> Bool {
  some(next) = @next_faster else return @kmh == @stretch.limit_kmh
  next.kmh == min(@kmh + 5, @stretch.limit_kmh) and is_first_harm(next, rigs, @stretch)
}

spec fn is_first_harm(run: Run, rigs: [Rig], stretch: Stretch) -> Bool {
  any first, rig in rigs {
    shows_harm(run, rig, stretch)
      and every earlier in 0..first { is_safe_for(run.kmh, stretch, rigs[earlier]) }
  }
}

spec fn shows_harm(run: Run, rig: Rig, stretch: Stretch) -> Bool {
  settled = rig.arriving(none)
  is_run_of(run, if settled.is_harmless(stretch, run.kmh, :all) { rig } else { settled }, stretch)
    and not run.spares(rig.fits)
}

// Whether all that the leg says is true of this convoy on this stretch.
pub spec fn Leg.is_of(self, rigs: [Rig], stretch: Stretch) -> Bool {
  opaque

  identical(@stretch, stretch)
    and @settled.size == rigs.size
    and @joined.size == rigs.size
    and (every at, rig in rigs {
      @has_run(@settled[at], rig.arriving(none)) and @has_run(@joined[at], rig)
    })
    and journey.is_fastest(@kmh, stretch, rigs)
    and @lists_harmful_speeds(rigs)
    and @shows_next_speed(rigs)
}

pub spec fn Leg.has_run(self, run: Run, rig: Rig) -> Bool {
  run.kmh == @kmh and is_run_of(run, rig, @stretch) and run.spares(rig.fits)
}

pub spec fn Card.is_of(self, rig: Rig, route: Route) -> Bool {
  @legs.size == route.stretches.size
    and every at, stretch in route.stretches { @legs[at].is_of(rigs_at(route, at, rig), stretch) }
}

pub spec fn covers_study(cards: [Card], rig: Rig) -> Bool {
  cards.size == rig.study.routes.size
    and every at, route in rig.study.routes { cards[at].is_of(rig, route) }
}

// Returns a card for each route, or none if some stretch has no safe speed.
pub fn cards(rig: Rig) -> List<Card>? {
  claim if result is some(found) { covers_study(found, rig) }
  claim (result is not none) == has_cards(rig)

  var cards = List<Card>()
  for route in rig.study.routes { cards.push(try card(route, rig)) }

  cards
}

fn card(route: Route, rig: Rig) -> Card? {
  claim if result is some(found) { found.is_of(rig, route) }
  claim (result is not none) == has_card(route, rig)

  var legs = List<Leg>(), rigs = convoy.line_up(route, rig)
  for at, stretch in route.stretches {
    invariant identical(rigs[..], rigs_at(route, at, rig))

    legs.push(try leg(stretch, rigs))
    convoy.cross(edit rigs, stretch, legs[at].kmh)
  }

  Card { legs }
}

// Takes the fastest speed that's safe for all the fits, in all the loadings.
fn leg(stretch: Stretch, rigs: [Rig]) -> Leg? {
  claim if result is some(found) { found.is_of(rigs, stretch) }

  // A stretch is never given up on while it has a safe speed.
  claim if result is none { journey.is_ceiling(0, stretch, rigs) }

  kmh = try journey.fastest(stretch, rigs)
  faster = min(kmh + survey.kmh_apart, stretch.limit_kmh)
  Leg {
    stretch,
    kmh,
    settled: rigs.map(rig => rig.arriving(none).drive(stretch, kmh)),
    joined: rigs.map(rig => rig.drive(stretch, kmh)),
    next_faster: if faster > kmh { harmful_run(stretch, rigs, faster) } else { none },
    avoid: speeds_to_avoid(stretch, rigs, kmh),
  }
}

// For a speed that isn't safe, the first drive that does harm. A loading's settled one comes first.
fn harmful_run(stretch: Stretch, rigs: [Rig], kmh: Kmh) -> Run {
  claim result.kmh == kmh
  claim if kmh <= stretch.limit_kmh { is_first_harm(result, rigs, stretch) }

  for rig in rigs {
    settled = rig.arriving(none).drive(stretch, kmh)
    if not settled.is_safe(rig.fits) { return settled }
    joined = rig.drive(stretch, kmh)
    if not joined.is_safe(rig.fits) { return joined }
  }

  panic("the speed isn't safe")
}

fn speeds_to_avoid(stretch: Stretch, rigs: [Rig], card_kmh: Kmh) -> List<Kmh> {
  claim every kmh: Kmh {
    result.has(kmh) == (5 <= kmh < card_kmh and not is_safe(kmh, stretch, rigs))
  }

  // parallel.filter would leave so short a list on one core.
  slower = survey.speeds_under(card_kmh)
  are_safe = parallel.map(slower, kmh => journey.allows(kmh, stretch, rigs))
  slower.filter(kmh => not are_safe[kmh - slower[0]])
}

pub spec fn Card.duration(self) -> Int { @legs.sum(leg => leg.duration()) }

pub spec fn Leg.duration(self) -> Int { @stretch.length_m * 3_600_000 / @kmh }

pub fn Card.micros(self) -> Int {
  claim result == @duration()

  @legs.sum(leg => leg.micros())
}

fn Leg.micros(self) -> Int { travel_micros(@stretch.length_m, @kmh) }

// Times are whole numbers so that two plans can tie exactly, and leave the choice to their prices.
pub fn travel_micros(length_m: Meters, kmh: Kmh) -> Int { length_m * 3_600_000 / kmh }
