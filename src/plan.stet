// Chooses the mounts and the speeds. The screening proposes mounts, and the speeds come from
// driving the van with just those installed.
import ./card { Card }
import ./catalog { Mount }
import ./drive { Rig }
import ./fit { Fit }
import ./screening { Screening, lists_candidates }
import ./study { Study }
import ./survey
import ./timestep { Micros }

// There's a fit for each instrument and a card for each route, in the study's order.
pub data Plan { fits: List<Fit>, cards: List<Card> }

pub data NoPlan { screening: Screening }

// **Each stretch gets exactly one speed, within its posted limit, and driving it at that speed with
// the plan's mounts installed overloads nothing, bottoms nothing out and keeps every shock limit.**
spec fn Plan.is_safe(self, study: Study, step: Micros) -> Bool {
  rig = Rig { study, fits: @fits, cargo: :installed, step }
  @cards.size == study.routes.size and every r, route in study.routes {
    @cards[r].legs.size == route.stretches.size and every s, stretch in route.stretches {
      leg = @cards[r].legs[s]
      identical(leg.stretch, stretch)
        and survey.is_run_of(leg.run, rig, stretch)
        and leg.run.spares(@fits)
    }
  }
}

// **Each instrument gets one kind of mount from the catalog, which bears it when parked.**
spec fn equips(fits: [Fit], study: Study, catalog: [Mount]) -> Bool {
  fits.size == study.instruments.size
    and every at, fit in fits { fit.is_candidate(study.instruments[at], catalog) }
}

pub fn make(study: Study, catalog: [Mount], step: Micros) -> Plan {
  proved require timestep.resolves_all(step, study, catalog)
  claim if succeeds { result.is_safe(study, step) }
  claim if succeeds { equips(result.fits, study, catalog) }

  var screening = Screening(study, catalog, step), best: Plan? = none

  // Installing the mounts may cost a speed that the screening allowed, and then others may do
  // better.
  while screening.propose() is some(choice) and beats(choice.micros, choice.cents, best) {
    invariant if best is some(found) { found.is_safe(study, step) }
    invariant if best is some(found) { equips(found.fits, study, catalog) }
    invariant lists_candidates(screening.fits, screening.by_instrument, study.instruments, catalog)

    fits = choice.fits.map(at => screening.fits[at])
    trials = survey.survey(Rig { study, fits, cargo: :installed, step })
    screening.learn(choice.fits, trials)
    cards = card.cards(trials, fits) else continue
    plan = Plan { fits, cards }
    if beats(plan.micros(), plan.cents(), best) { best = plan }
  }

  best else fail NoPlan { screening }
}

fn beats(micros: Int, cents: Int, best: Plan?) -> Bool {
  some(plan) = best else return true
  (micros, cents) < (plan.micros(), plan.cents())
}

fn Plan.micros(self) -> Int { @cards.sum(card => card.micros()) }

pub fn Plan.cents(self) -> Int { @fits.sum(fit => fit.price().units) }
