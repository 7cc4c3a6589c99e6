// Turns the trials of the installed mounts into a speed for each stretch.
import ./drive { Rig, Run }
import ./fit { Fit }
import ./study { Kmh, Meters, Route, Stretch }
import ./survey { Trial, is_blocked, is_impassable, is_run_of, is_tried }

pub data Leg {
  stretch: Stretch,
  run: Run,           // at the one speed to drive
  next_faster: Run?,  // which did harm, or none if `run` is at the posted limit
  avoid: List<Kmh>,   // the slower speeds that did harm
}

// A route's legs, in its order.
pub data Card { legs: List<Leg> }

// **From 5 km/h to just under the leg's speed, `avoid` has each whole speed that does harm, and it
// has no other.**
pub spec fn Leg.lists_harmful_speeds(self, rig: Rig) -> Bool {
  every kmh: Kmh {
    @avoid.has(kmh) == (5 <= kmh < @run.kmh and not rig.is_harmless(@stretch, kmh, :all))
  }
}

spec fn Leg.shows_next_speed(self, rig: Rig) -> Bool {
  some(next) = @next_faster else return @run.kmh == @stretch.limit_kmh
  next.kmh == min(@run.kmh + 5, @stretch.limit_kmh)
    and is_run_of(next, rig, @stretch)
    and not next.spares(rig.fits)
}

// Whether all that the leg says is true of this rig on this stretch.
pub spec fn Leg.is_of(self, rig: Rig, stretch: Stretch) -> Bool {
  opaque

  identical(@stretch, stretch)
    and is_run_of(@run, rig, stretch)
    and @run.spares(rig.fits)
    and survey.is_fastest(@run.kmh, stretch, rig, :all)
    and @lists_harmful_speeds(rig)
    and @shows_next_speed(rig)
}

pub spec fn Card.is_of(self, rig: Rig, route: Route) -> Bool {
  @legs.size == route.stretches.size
    and every at, stretch in route.stretches { @legs[at].is_of(rig, stretch) }
}

pub spec fn covers_study(cards: [Card], rig: Rig) -> Bool {
  cards.size == rig.study.routes.size
    and every at, route in rig.study.routes { cards[at].is_of(rig, route) }
}

// Returns a card for each route's trials, or none if some stretch has no safe speed.
pub fn cards(trials: [List<Trial>], rig: Rig) -> List<Card>? {
  proved require survey.covers_study(trials, rig)
  claim if result is some(found) { covers_study(found, rig) }
  claim (result is none) == is_blocked(rig, :all)

  var cards = List<Card>()
  for route in trials { cards.push(try card(route, rig)) }

  cards
}

fn card(trials: [Trial], rig: Rig) -> Card? {
  proved require every trial in trials { trial.is_of(rig, trial.stretch) }
  claim if result is some(found) {
    found.legs.size == trials.size
      and every at, trial in trials { found.legs[at].is_of(rig, trial.stretch) }
  }

  claim if result is none {
    any trial in trials { is_impassable(trial.stretch, rig, :all) }
  }

  var legs = List<Leg>()
  for trial in trials { legs.push(try leg(trial, rig)) }

  Card { legs }
}

// Takes the fastest speed that's safe for all the fits. Slower isn't always gentler, so the search
// can't stop at the first harm on the way up.
fn leg(trial: Trial, rig: Rig) -> Leg? {
  claim if trial.is_of(rig, trial.stretch) {
    if result is some(found) {
      found.is_of(rig, trial.stretch)
    } else {
      is_impassable(trial.stretch, rig, :all)
    }
  }

  // A stretch is never given up on while it has a safe speed.
  claim if result is none {
    every run in trial.runs { not run.spares(rig.fits) }
  }

  // Each speed that's tried has a run.
  prove every kmh: Kmh {
    if trial.is_of(rig, trial.stretch) and is_tried(kmh, trial.stretch.limit_kmh) {
      run = trial.runs[(kmh - 1) / 5]
      run.kmh == kmh and run.spares(rig.fits) == rig.is_harmless(trial.stretch, kmh, :all)
    }
  }

  at = try trial.runs.find_last_where(run => run.is_safe(rig.fits))
  Leg {
    stretch: trial.stretch,
    run: trial.runs[at],
    next_faster: trial.runs.get(at + 1),
    avoid: trial.runs[..at].filter(run => not run.is_safe(rig.fits)).map(run => run.kmh),
  }
}

pub spec fn Card.duration(self) -> Int { @legs.sum(leg => leg.duration()) }

pub spec fn Leg.duration(self) -> Int { @stretch.length_m * 3_600_000 / @run.kmh }

pub fn Card.micros(self) -> Int {
  claim result == @duration()

  @legs.sum(leg => leg.micros())
}

fn Leg.micros(self) -> Int { travel_micros(@stretch.length_m, @run.kmh) }

// Times are whole numbers so that two plans can tie exactly, and leave the choice to their prices.
pub fn travel_micros(length_m: Meters, kmh: Kmh) -> Int { length_m * 3_600_000 / kmh }
