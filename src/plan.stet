// Chooses the mounts and the speeds. The screening proposes mounts, and the speeds come from
// driving the van with just those installed.
import ./card { Card }
import ./catalog { Mount }
import ./drive { Rig }
import ./fit { Fit }
import ./screening { Screening }
import ./study { Study }
import ./survey
import ./timestep { Micros }

// There's a fit for each instrument and a card for each route, in the study's order.
pub data Plan { fits: List<Fit>, cards: List<Card> }

pub data NoPlan { screening: Screening }

pub fn make(study: Study, catalog: [Mount], step: Micros) -> Plan {
  var screening = Screening(study, catalog, step), best: Plan? = none

  // Installing the mounts may cost a speed that the screening allowed, and then others may do
  // better.
  while screening.propose() is some(choice) and beats(choice.micros, choice.cents, best) {
    fits = choice.fits.map(at => screening.fits[at])
    trials = survey.survey(Rig { study, fits, cargo: :installed, step })
    screening.learn(choice.fits, trials)
    cards = card.cards(trials, fits) else continue
    plan = Plan { fits, cards }
    if beats(plan.micros(), plan.cents(), best) { best = plan }
  }

  best else fail NoPlan { screening }
}

fn beats(micros: Int, cents: Int, best: Plan?) -> Bool {
  some(plan) = best else return true
  (micros, cents) < (plan.micros(), plan.cents())
}

fn Plan.micros(self) -> Int { @cards.sum(card => card.micros()) }

pub fn Plan.cents(self) -> Int { @fits.sum(fit => fit.price().units) }
