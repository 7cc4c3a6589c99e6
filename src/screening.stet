// A first look at the whole catalog, to find the mounts that are worth installing.
//
// Driving every combination of mounts would take far too long, so here they all ride along as
// alternatives. That leaves out their push on the floor, so nothing here goes on a card.
import ./card
import ./catalog { Mount }
import ./drive { Rig }
import ./fit { Fit }
import ./search { Choice, Offer, SpeedSet }
import ./study { Study }
import ./survey { Trial }
import ./timestep { Micros }

pub type Screening {
  pub readonly fits: List<Fit>,                  // those that can stand parked
  pub readonly by_instrument: List<List<Size>>,  // positions in `fits`
  pub readonly trials: List<List<Trial>>,        // for each route
}

pub fn Screening.new(study: Study, catalog: [Mount], step: Micros) -> Screening {
  var fits = List<Fit>(), by_instrument = List<List<Size>>()
  for instrument in study.instruments {
    var own = List<Size>()
    for mount in catalog {
      fit = Fit { instrument, mount }
      if fit.parked_harm() is none {
        own.push(fits.size)
        fits.push(fit)
      }
    }

    by_instrument.push(own)
  }

  trials = survey.survey(Rig { study, fits, cargo: :alternatives, step })
  Screening { fits, by_instrument, trials }
}

// The speeds at which the fit at this position came to no harm.
pub fn Screening.safe_speeds(self, fit: Size, trial: Trial) -> SpeedSet {
  var speeds: SpeedSet = 0
  for at, run in trial.runs {
    if @fits[fit].harm(run.peaks[fit]) is none { speeds |= u64(1) << at }
  }

  speeds
}

// The best mounts by what's known so far.
pub fn Screening.propose(self) -> Choice? {
  times = @trials.flat_map(route => route.map(times_of))
  search.best(@by_instrument.map(own => own.map(fit => @offer(fit))), times)
}

fn times_of(trial: Trial) -> List<Int> {
  trial.runs.map(run => card.travel_micros(trial.stretch.length_m, run.kmh))
}

fn Screening.offer(self, fit: Size) -> Offer {
  safe = @trials.flat_map(route => route.map(trial => @safe_speeds(fit, trial)))
  Offer { fit, cents: @fits[fit].price().units, safe }
}

// Takes over any harm that the chosen fits came to once they were installed. Harm is only ever
// added, so the proposals can't go round in a circle.
pub fn Screening.learn(edit self, chosen: [Size], installed: [List<Trial>]) {
  for route, trials in installed {
    for stretch, trial in trials {
      for speed, run in trial.runs {
        for at, fit in chosen {
          if @fits[fit].harm(run.peaks[at]) is not none {
            @trials[route][stretch].runs[speed].peaks[fit] = run.peaks[at]
          }
        }
      }
    }
  }
}
