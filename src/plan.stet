// Chooses the mounts and the speeds, by driving the van with the mounts installed.
import ./card { Card, Leg }
import ./catalog { Mount }
import ./combinations { equips }
import ./convoy
import ./drive { Arrival, Rig, as_installed }
import ./fit { Fit }
import ./journey
import ./loading { Loading }
import ./screening { Screening }
import ./study { Instrument, Route, Study }
import ./timestep { Micros }
import ./tryout { Entry, Tryout, is_achieved, is_best_nearby, is_best_of_all }

part proofs/plan

// There's a fit for each instrument and a card for each route, in the study's order. `micros` is
// the time that all the routes take. Unless it tried all the combinations, one may do better.
pub data Plan { fits: List<Fit>, cards: List<Card>, micros: Int, tried_all: Bool }

pub type NoPlan =
  // No mount bears these instruments parked, so there's no van to drive, and nothing was tried.
  | too_heavy(List<Instrument>)
  // Every combination was tried, and none is safe.
  | none_is_safe(Rejects)
  // There were too many to try them all, so one may still be safe.
  | none_was_found(Rejects)

// The combinations that were tried, and the screening that put them in order.
pub data Rejects { tried: List<List<Fit>>, screening: Screening }

// Whether the refusal blames just the instruments that no mount bears parked, if there are any.
pub spec fn NoPlan.is_right_about_parking(self, study: Study, catalog: [Mount]) -> Bool {
  :too_heavy(instruments) = self else return combinations.can_all_park(study, catalog)
  instruments.size > 0 and combinations.lists_too_heavy(instruments, study, catalog)
}

// How the van comes to the end of these legs, if its driver has followed them from a settled start.
spec fn arrival_after(legs: [Leg], rig: Rig) -> Arrival? {
  last = legs.last() else return none
  rig.arriving(arrival_after(legs[..legs.size - 1], rig)).cross(last.stretch, last.kmh)
}

// **Each stretch gets exactly one speed, within its posted limit. With the plan's mounts installed,
// driving it at that speed in any of its route's loadings overloads nothing, bottoms nothing out
// and keeps every shock limit, whether the van starts settled or has followed the card that far.**
spec fn Plan.is_safe(self, study: Study, step: Micros) -> Bool {
  @cards.size == study.routes.size and every r, route in study.routes {
    @cards[r].legs.size == route.stretches.size
      and (every s, leg in @cards[r].legs {
        identical(leg.stretch, route.stretches[s]) and leg.kmh <= leg.stretch.limit_kmh
      })
      and every loading in study.loadings {
        if route.is_driven_in(loading) {
          is_safe_to_follow(@cards[r].legs, as_installed(study, @fits, step).loaded(loading))
        }
      }
  }
}

spec fn is_safe_to_follow(legs: [Leg], rig: Rig) -> Bool {
  opaque

  every s, leg in legs {
    (any run in leg.settled { leg.has_run(run, rig) })
      and rig.is_harmless(leg.stretch, leg.kmh, :all)
      and rig.arriving(arrival_after(legs[..s], rig)).is_harmless(leg.stretch, leg.kmh, :all)
  }
}

// **Nobody is asked to buy mounts for an instrument that keeps its own, or to fit any other with a
// mount that isn't for sale.**
spec fn Plan.buys_just_what_is_needed(self, study: Study, catalog: [Mount]) -> Bool {
  @fits.size == study.instruments.size and every at, instrument in study.instruments {
    if instrument.keep is some(kept) {
      @fits[at].mount.name == kept.name and @fits[at].price() == 0
    } else {
      catalog.has(@fits[at].mount)
    }
  }
}

// **The step is fine enough for the mounts that the van ends up with, kept or bought.**
spec fn Plan.is_resolved_by(self, step: Micros, study: Study) -> Bool {
  every loading in study.loadings {
    every fit in @fits {
      timestep.resolves(step, loading.instrument(fit.instrument), fit.mount)
    }
  }
}

spec fn Plan.entry(self) -> Entry { Entry { fits: @fits, micros: @micros } }

pub fn make(
  study: Study,
  catalog: [Mount],
  step: Micros,
  most_to_try: Size = combinations.most_to_try,
) -> Plan {
  proved require timestep.is_fine_enough(step, study, catalog)

  claim if succeeds { result.is_safe(study, step) }
  claim if succeeds { equips(result.fits, study, catalog) }
  claim if succeeds { result.buys_just_what_is_needed(study, catalog) }
  claim if succeeds { result.is_resolved_by(step, study) }

  // **Each card has the fastest safe speeds, in its route's order, and says to avoid just the
  // slower ones that aren't safe.**
  claim if succeeds {
    card.covers_study(result.cards, as_installed(study, result.fits, step))
  }

  // **The time that the tryouts found is that of a safe trip, and it's what the cards take.**
  claim if succeeds { is_achieved(result.entry(), study, step) }
  claim if succeeds { result.micros == result.cards.sum(card => card.duration()) }

  // **With few enough combinations, it tries them all.**
  claim if combinations.count(study, catalog) <= most_to_try {
    if succeeds { result.tried_all } else { fails :too_heavy(_) | :none_is_safe(_) }
  }

  // **Then no safe one is quicker than the plan, or as quick and cheaper, and there's a plan if any
  // is safe.**
  claim if succeeds and result.tried_all { is_best_of_all(result.entry(), study, catalog, step) }
  claim if fails :too_heavy(_) | :none_is_safe(_) { is_best_of_all(none, study, catalog, step) }

  // **However many there are, changing one instrument's mount never does better.**
  claim if succeeds { is_best_nearby(result.entry(), study, catalog, step) }

  claim if fails NoPlan(refusal) { refusal.is_right_about_parking(study, catalog) }

  too_heavy = combinations.too_heavy(study, catalog)
  if not too_heavy.is_empty() { fail NoPlan.too_heavy(too_heavy) }

  tried_all = combinations.can_try_all(study, catalog, most_to_try)
  best = if tried_all { try_all(study, catalog, step) } else { try_promising(study, catalog, step) }
  cards = cards_for(best, study, step)
  plan = Plan { fits: best.fits, cards, micros: best.micros, tried_all }
  proof cards_are_safe(plan, study, step)
  plan
}

// Returns the best of all the combinations.
fn try_all(study: Study, catalog: [Mount], step: Micros) -> Entry {
  proved require combinations.can_all_park(study, catalog)
  claim if succeeds {
    equips(result.fits, study, catalog) and is_achieved(result, study, step)
  }

  claim if succeeds { is_best_of_all(result, study, catalog, step) }
  claim if fails {
    fails :none_is_safe(_) and is_best_of_all(none, study, catalog, step)
  }

  screening = Screening(study, catalog, step)
  tried = combinations.all(study, catalog)
  best = Tryout { study, step, screening }.best_of(tried)
  best else fail NoPlan.none_is_safe(Rejects { tried, screening })
}

// Starts from the screening's favorite, and changes one mount at a time while that does better.
fn try_promising(study: Study, catalog: [Mount], step: Micros) -> Entry {
  proved require combinations.can_all_park(study, catalog)
  claim if succeeds {
    equips(result.fits, study, catalog) and is_achieved(result, study, step)
  }

  claim if succeeds { is_best_nearby(result, study, catalog, step) }
  claim if fails { fails :none_was_found(_) }

  var screening = Screening(study, catalog, step), tried = List<List<Fit>>()
  favorite = screening.favorite(study, step)

  // The screening doesn't see joins, so one may rule out all that's near its favorite.
  for start in [favorite, screening.least_strained()].filter_map(fits => fits) {
    if Tryout { study, step, screening }.best_near(start, catalog) is some(best) { return best }
    tried.append(combinations.neighbors(start, study, catalog))
  }

  fail NoPlan.none_was_found(Rejects { tried, screening })
}

fn cards_for(entry: Entry, study: Study, step: Micros) -> List<Card> {
  proved require is_achieved(entry, study, step)
  claim card.covers_study(result, as_installed(study, entry.fits, step))
  claim entry.micros == result.sum(card => card.duration())

  rig = Rig.installed(study, entry.fits, step)
  found = card.cards(rig)

  // The tryouts and the cards agree, so the panic below can't happen.
  prove found is not none

  cards = found else panic("these mounts were found safe")
  proof cards_take_the_least_time(cards, rig)
  cards
}
