// Chooses the mounts and the speeds, by driving the van with the mounts installed.
import ./card { Card, Leg }
import ./catalog { Mount }
import ./combinations { equips }
import ./convoy
import ./drive { Arrival, Rig, as_installed }
import ./fit { Fit }
import ./journey
import ./loading { Loading }
import ./screening { Screening }
import ./study { Instrument, Route, Study }
import ./timestep { Micros }
import ./tryout { Entry, Tryout, is_unbeaten }

part proofs/plan

// There's a fit for each instrument and a card for each route, in the study's order. `micros` is
// the time that all the routes take. Unless it tried all the combinations, one may do better.
pub data Plan { fits: List<Fit>, cards: List<Card>, micros: Int, tried_all: Bool }

pub type NoPlan =
  // No mount bears these instruments parked, so there's no van to drive, and nothing was tried.
  | too_heavy(List<Instrument>)
  // Every combination was tried, and none is safe.
  | none_is_safe(Rejects)
  // There were too many to try them all, so one may still be safe.
  | none_was_found(Rejects)

// The combinations that were tried, and the screening that put them in order.
pub data Rejects { tried: List<List<Fit>>, screening: Screening }

// Whether the refusal blames just the instruments that no mount bears parked, if there are any.
pub spec fn NoPlan.is_right_about_parking(self, study: Study, catalog: [Mount]) -> Bool {
  :too_heavy(instruments) = self else return combinations.can_all_park(study, catalog)
  instruments.size > 0 and combinations.lists_too_heavy(instruments, study, catalog)
}

// How the van comes to the end of these legs, if its driver has followed them from a settled start.
spec fn arrival_after(legs: [Leg], rig: Rig) -> Arrival? {
  last = legs.last() else return none
  rig.arriving(arrival_after(legs[..legs.size - 1], rig)).cross(last.stretch, last.kmh)
}

// **Each stretch gets exactly one speed, within its posted limit. With the plan's mounts installed,
// driving it at that speed in any of its route's loadings overloads nothing, bottoms nothing out
// and keeps every shock limit, whether the van starts settled or has followed the card that far.**
spec fn Plan.is_safe(self, study: Study, step: Micros) -> Bool {
  @cards.size == study.routes.size and every r, route in study.routes {
    @cards[r].legs.size == route.stretches.size
      and (every s, leg in @cards[r].legs {
        identical(leg.stretch, route.stretches[s]) and leg.kmh <= leg.stretch.limit_kmh
      })
      and every loading in study.loadings {
        if route.is_driven_in(loading) {
          is_safe_to_follow(@cards[r].legs, as_installed(study, @fits, step).loaded(loading))
        }
      }
  }
}

spec fn is_safe_to_follow(legs: [Leg], rig: Rig) -> Bool {
  opaque

  every s, leg in legs {
    (any run in leg.settled { leg.has_run(run, rig) })
      and rig.is_harmless(leg.stretch, leg.kmh, :all)
      and rig.arriving(arrival_after(legs[..s], rig)).is_harmless(leg.stretch, leg.kmh, :all)
  }
}

pub fn make(
  study: Study,
  catalog: [Mount],
  step: Micros,
  most_to_try: Size = combinations.most_to_try,
) -> Plan {
  proved require timestep.is_fine_enough(step, study, catalog)
  claim if succeeds { result.is_safe(study, step) }
  claim if succeeds { equips(result.fits, study, catalog) }

  // **Nobody is asked to buy mounts for an instrument that keeps its own, or to fit any other with
  // a mount that isn't for sale.**
  claim if succeeds {
    every at, instrument in study.instruments {
      if instrument.keep is some(kept) {
        result.fits[at].mount.name == kept.name and result.fits[at].price() == 0
      } else {
        catalog.has(result.fits[at].mount)
      }
    }
  }

  // **The step is fine enough for the mounts that the van ends up with, kept or bought.**
  claim if succeeds {
    every loading in study.loadings {
      every fit in result.fits {
        timestep.resolves(step, loading.instrument(fit.instrument), fit.mount)
      }
    }
  }

  // **Each card has the fastest safe speeds, in its route's order, and says to avoid just the
  // slower ones that aren't safe.**
  claim if succeeds {
    card.covers_study(result.cards, as_installed(study, result.fits, step))
  }

  // **The time that the search found is that of a safe trip, and it's what the cards take.**
  claim if succeeds { result.micros == result.cards.sum(card => card.duration()) }
  claim if succeeds { tryout.is_achieved(result.entry(), study, step) }

  claim if fails NoPlan(refusal) { refusal.is_right_about_parking(study, catalog) }

  // A refusal only says that it tried everything if every combination leaves a stretch no speed.
  claim if fails :too_heavy(_) | :none_is_safe(_) {
    every fits: [Fit] {
      if equips(fits, study, catalog) { is_unbeaten(none, study, step, fits) }
    }
  }

  claim if fails :none_was_found(_) { combinations.count(study, catalog) > most_to_try }

  // **With few enough combinations, no safe one is quicker than the plan, or as quick and cheaper,
  // and there's a plan if any is safe.**
  claim if combinations.count(study, catalog) <= most_to_try {
    every fits: [Fit] {
      if equips(fits, study, catalog) {
        if succeeds {
          is_unbeaten(result.entry(), study, step, fits)
        } else {
          is_unbeaten(none, study, step, fits)
        }
      }
    }
  }

  // **A plan only says that it tried everything if no combination does better.**
  claim if succeeds and result.tried_all {
    every fits: [Fit] {
      if equips(fits, study, catalog) { is_unbeaten(result.entry(), study, step, fits) }
    }
  }

  claim if succeeds and not result.tried_all { combinations.count(study, catalog) > most_to_try }

  // **However many there are, changing one instrument's mount never does better.**
  claim if succeeds {
    every fits: [Fit] {
      if equips(fits, study, catalog) and combinations.is_neighbor(fits, result.fits) {
        is_unbeaten(result.entry(), study, step, fits)
      }
    }
  }

  too_heavy = combinations.too_heavy(study, catalog)
  if not too_heavy.is_empty() { fail NoPlan.too_heavy(too_heavy) }

  var screening = Screening(study, catalog, step)
  can_try_all = combinations.can_try_all(study, catalog, most_to_try)
  var best: Entry? = none, tried = List<List<Fit>>()
  if can_try_all {
    tried = combinations.all(study, catalog)
    best = Tryout { study, step, screening }.best_of(tried)
  } else {
    // The screening doesn't see joins, so one may rule out all that's near its favorite.
    favorite = screening.favorite(study, step)
    for start in [favorite, screening.least_strained()].filter_map(fits => fits) {
      best = Tryout { study, step, screening }.best_near(start, catalog)
      if best is not none { break }
      tried.append(combinations.neighbors(start, study, catalog))
    }
  }

  Entry { fits, micros } = best else {
    rejects = Rejects { tried, screening }
    fail if can_try_all { NoPlan.none_is_safe(rejects) } else { NoPlan.none_was_found(rejects) }
  }

  rig = Rig.installed(study, fits, step)
  found = card.cards(rig)

  // The search and the cards agree, so the panic below can't happen.
  prove found is not none

  cards = found else panic("these mounts were found safe")
  proof cards_take_the_least_time(cards, rig)
  plan = Plan { fits, cards, micros, tried_all: can_try_all }
  proof cards_are_safe(plan, study, step)
  plan
}

spec fn Plan.entry(self) -> Entry { Entry { fits: @fits, micros: @micros } }
