// A first look at the whole catalog, to find the mounts that are worth installing first.
//
// They all ride along in one drive, as alternatives. That leaves out their push on the floor, so it
// can be wrong either way. Each stretch is also driven by itself. So only a drive with the mounts
// installed may judge them.
import ./card
import ./catalog { Mount }
import ./combinations
import ./drive { Rig }
import ./fit { Fit }
import ./pace { Likely }
import ./search { Choice, Offer, SpeedSet }
import ./study { Study }
import ./survey { Trial }
import ./timestep { Micros }

// Its peaks are private, so that none can be printed.
pub type Screening {
  pub readonly fits: List<Fit>,                  // those that can stand parked in every loading
  pub readonly by_instrument: List<List<Size>>,  // positions in `fits`
  trials: List<List<Trial>>,                     // for each route
}

pub spec fn lists_candidates(
  fits: [Fit],
  by_instrument: [List<Size>],
  study: Study,
  catalog: [Mount],
) -> Bool {
  by_instrument.size == study.instruments.size and every i, own in by_instrument {
    every at in own {
      at < fits.size and fits[at].is_candidate(study.instruments[i], catalog, study.loadings)
    }
  }
}

// Whether each fit is one of its own instrument's.
pub spec fn is_choice(chosen: [Fit], fits: [Fit], by_instrument: [List<Size>]) -> Bool {
  chosen.size == by_instrument.size and every i, own in by_instrument {
    any at in own { at < fits.size and identical(chosen[i], fits[at]) }
  }
}

pub fn Screening.new(study: Study, catalog: [Mount], step: Micros) -> Screening {
  // **No road is driven unless there's a van to drive.** Every tryout needs a screening first.
  proved require combinations.can_all_park(study, catalog)
  claim lists_candidates(result.fits, result.by_instrument, study, catalog)

  var fits = List<Fit>(), by_instrument = List<List<Size>>()
  for instrument in study.instruments {
    own = combinations.candidates(instrument, catalog, study.loadings)
    by_instrument.push(List.filled_by(own.size, at => fits.size + at))
    fits.append(own)
  }

  trials = survey.survey(Rig { study, fits, cargo: :alternatives, step })
  Screening { fits, by_instrument, trials }
}

// The speeds at which the fit at this position came to no harm.
fn Screening.safe_speeds(self, fit: Size, trial: Trial) -> SpeedSet {
  var speeds: SpeedSet = 0
  for at, outcome in trial.outcomes {
    if outcome.spares(fit, @fits[fit]) { speeds |= u64(1) << at }
  }

  speeds
}

// For each stretch of each route, the speeds at which none of these fits came to harm.
pub fn Screening.likely_speeds(self, fits: [Fit]) -> Likely {
  positions = fits.map(fit => @fits.find(fit) else panic("every candidate was screened"))
  @trials.map(route => {
    route.map(trial => {
      trial.outcomes.filter_map(outcome => {
        for run in outcome.runs {
          if positions.any(at => @fits[at].harm(run.peaks[at]) is not none) { return none }
        }

        outcome.kmh
      })
    })
  })
}

// Installs the most promising mounts until no others promise more, and returns the best that were
// safe. Installing them may cost a speed that the screening allowed, and then others may do better.
pub fn Screening.favorite(edit self, study: Study, step: Micros) -> List<Fit>? {
  claim identical(@fits, old @fits) and @by_instrument == old @by_instrument
  claim if result is some(fits) { is_choice(fits, @fits, @by_instrument) }

  var favorite: List<Fit>? = none, best = (Int.max_value(), 0)
  while @propose() is some(choice) and (choice.micros, choice.cents) < best {
    fits = choice.fits.map(at => @fits[at])
    trials = survey.survey(Rig.installed(study, fits, step))
    @learn(choice.fits, trials)
    micros = least_micros(trials, fits) else continue
    score = (micros, choice.cents)
    if score < best { (favorite, best) = (fits, score) }
  }

  favorite
}

// The time that the stretches take, each at its fastest safe speed, or none if one has none.
fn least_micros(trials: [List<Trial>], fits: [Fit]) -> Int? {
  var micros = 0
  for route in trials {
    for trial in route {
      fastest = try trial.outcomes.last_where(outcome => outcome.is_safe(fits))
      micros += card.travel_micros(trial.stretch.length_m, fastest.kmh)
    }
  }

  micros
}

// For each instrument, the fit that comes nearest to having a safe speed on every stretch. Each
// instrument has to have a fit.
pub fn Screening.least_strained(self) -> List<Fit> {
  claim is_choice(result, @fits, @by_instrument)

  @by_instrument.map(own => @fits[own.min_by(at => @strain(at)) else panic("it has a fit")])
}

// The strain on the fit at this position, at the best speed of its worst stretch.
fn Screening.strain(self, at: Size) -> F64 {
  var worst = 0.0
  for route in @trials {
    for trial in route {
      strains = trial.outcomes.map(outcome => @fits[at].strain(outcome.worst(at)))
      worst = max(worst, strains.min() else panic("a stretch has speeds"))
    }
  }

  worst
}

// The best mounts by what's known so far, as positions in `fits`.
pub fn Screening.propose(self) -> Choice? {
  claim if result is some(choice) {
    choice.fits.size == @by_instrument.size
      and every i, own in @by_instrument { own.has(choice.fits[i]) }
  }

  times = @trials.flat_map(route => route.map(times_of))
  offers = @by_instrument.map(own => List.filled_by(own.size, at => @offer(own, at)))
  choice = try search.best(offers, times)
  Choice {
    ..choice,
    fits: List.filled_by(@by_instrument.size, i => @by_instrument[i][choice.fits[i]]),
  }
}

fn times_of(trial: Trial) -> List<Int> {
  trial.outcomes.map(outcome => card.travel_micros(trial.stretch.length_m, outcome.kmh))
}

// The offer is numbered among its own instrument's fits.
fn Screening.offer(self, own: [Size], at: Size) -> Offer {
  fit = own[at]
  safe = @trials.flat_map(route => route.map(trial => @safe_speeds(fit, trial)))
  Offer { fit: at, cents: @fits[fit].price().units, safe }
}

// Takes over any harm that the chosen fits came to once they were installed. Harm is only ever
// added, so the proposals can't go round in a circle.
fn Screening.learn(edit self, chosen: [Size], installed: [List<Trial>]) {
  claim identical(@fits, old @fits) and @by_instrument == old @by_instrument

  for route, trials in installed {
    for stretch, trial in trials {
      for speed, outcome in trial.outcomes {
        edit screened = @trials[route][stretch].outcomes[speed]
        for loading, run in outcome.runs {
          for at, fit in chosen {
            if @fits[fit].harm(run.peaks[at]) is not none {
              screened.runs[loading].peaks[fit] = run.peaks[at]
            }
          }
        }
      }
    }
  }
}
