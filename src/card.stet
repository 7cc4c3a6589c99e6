// Turns the trials of the installed mounts into a speed for each stretch.
import ./drive { Run }
import ./fit { Fit }
import ./study { Kmh, Meters, Stretch }
import ./survey { Trial }

pub data Leg {
  stretch: Stretch,
  run: Run,           // at the one speed to drive
  next_faster: Run?,  // which did harm, or none if `run` is at the posted limit
  avoid: List<Kmh>,   // the slower speeds that did harm
}

// A route's legs, in its order.
pub data Card { legs: List<Leg> }

// Whether the leg's run is one of the trial's, and did no harm.
pub spec fn Leg.is_safe_pick(self, trial: Trial, fits: [Fit]) -> Bool {
  identical(@stretch, trial.stretch)
    and @run.spares(fits)
    and any run in trial.runs { identical(run, @run) }
}

pub spec fn Card.has_safe_picks(self, trials: [Trial], fits: [Fit]) -> Bool {
  @legs.size == trials.size
    and every at in 0..trials.size { @legs[at].is_safe_pick(trials[at], fits) }
}

// Returns a card for each route's trials, or none if some stretch has no safe speed.
pub fn cards(trials: [List<Trial>], fits: [Fit]) -> List<Card>? {
  claim if result is some(found) {
    found.size == trials.size
      and every at in 0..trials.size { found[at].has_safe_picks(trials[at], fits) }
  }

  var cards = List<Card>()
  for route in trials { cards.push(try card(route, fits)) }

  cards
}

fn card(trials: [Trial], fits: [Fit]) -> Card? {
  claim if result is some(found) { found.has_safe_picks(trials, fits) }

  var legs = List<Leg>()
  for trial in trials { legs.push(try leg(trial, fits)) }

  Card { legs }
}

// Takes the fastest speed that's safe for all the fits. Slower isn't always gentler, so the search
// can't stop at the first harm on the way up.
fn leg(trial: Trial, fits: [Fit]) -> Leg? {
  claim if result is some(found) { found.is_safe_pick(trial, fits) }

  // A stretch is never given up on while it has a safe speed.
  claim if result is none {
    every run in trial.runs { not run.spares(fits) }
  }

  at = try trial.runs.find_last_where(run => run.is_safe(fits))
  Leg {
    stretch: trial.stretch,
    run: trial.runs[at],
    next_faster: trial.runs.get(at + 1),
    avoid: trial.runs[..at].filter(run => not run.is_safe(fits)).map(run => run.kmh),
  }
}

pub fn Card.micros(self) -> Int { @legs.sum(leg => leg.micros()) }

fn Leg.micros(self) -> Int { travel_micros(@stretch.length_m, @run.kmh) }

// Times are whole numbers so that two plans can tie exactly, and leave the choice to their prices.
pub fn travel_micros(length_m: Meters, kmh: Kmh) -> Int { length_m * 3_600_000 / kmh }
