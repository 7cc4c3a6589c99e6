// Installs combinations of mounts, to find the one that's quickest, and then cheapest.
import parallel
import ./card
import ./catalog { Mount }
import ./combinations { equips }
import ./drive { Rig, as_installed }
import ./fit { Fit }
import ./journey
import ./pace
import ./run { Watch }
import ./screening { Screening }
import ./study { Study }
import ./timestep { Micros }
import ./survey

// This many are tried at once, against the best from before them. It doesn't depend on the number
// of cores, so neither does the plan.
const batch_size = 16

// The screening only says what to try first. It rules nothing out.
pub data Tryout { study: read Study, step: Micros, screening: read Screening }

// A safe combination, and the time that it needs for all the routes.
pub data Entry { fits: List<Fit>, micros: Int }

// Whether the entry's mounts have cards, and its time is theirs.
pub spec fn is_achieved(best: Entry?, study: Study, step: Micros) -> Bool {
  some(entry) = best else return true
  rig = as_installed(study, entry.fits, step)
  journey.has_cards(rig) and entry.micros == journey.total_time(rig)
}

spec fn is_from(best: Entry?, entrants: [List<Fit>], leader: Entry?) -> Bool {
  identical(best, leader)
    or (best is some(entry) and any fits in entrants { identical(fits, entry.fits) })
}

// Whether there's a best entry if these fits have cards, and theirs are then neither quicker than
// it, nor as quick and cheaper.
pub spec fn is_unbeaten(best: Entry?, study: Study, step: Micros, fits: [Fit]) -> Bool {
  rig = as_installed(study, fits, step)
  if not journey.has_cards(rig) { return true }
  taken = journey.total_time(rig)
  best is some(entry)
    and (entry.micros < taken or (entry.micros == taken and cost(entry.fits) <= cost(fits)))
}

// Whether no combination does better than `best`. With none, that's whether none is safe.
pub spec fn is_best_of_all(best: Entry?, study: Study, catalog: [Mount], step: Micros) -> Bool {
  every fits: [Fit] {
    if equips(fits, study, catalog) { is_unbeaten(best, study, step, fits) }
  }
}

// Whether changing one instrument's mount never does better.
pub spec fn is_best_nearby(best: Entry, study: Study, catalog: [Mount], step: Micros) -> Bool {
  every fits: [Fit] {
    if equips(fits, study, catalog) and combinations.is_neighbor(fits, best.fits) {
      is_unbeaten(best, study, step, fits)
    }
  }
}

spec fn cost(fits: [Fit]) -> Int {
  fits.sum(fit => fit.mount.price_rand.units * fit.instrument.mounts)
}

spec fn is_no_worse(best: Entry?, earlier: Entry?) -> Bool {
  some(had) = earlier else return true
  best is some(entry)
    and (entry.micros < had.micros
      or (entry.micros == had.micros and cost(entry.fits) <= cost(had.fits)))
}

pub fn cents(fits: [Fit]) -> Int {
  claim result == cost(fits)

  fits.sum(fit => fit.price().units)
}

// Changes one instrument's mount at a time, for as long as that does better. Returns none if
// neither `start` nor any one change to it is safe.
pub fn Tryout.best_near(self, start: [Fit], catalog: [Mount]) -> Entry? {
  proved require equips(start, @study, catalog)
  claim is_achieved(result, @study, @step)
  claim if result is some(found) { equips(found.fits, @study, catalog) }
  claim if result is some(found) { is_best_nearby(found, @study, catalog, @step) }

  var around = copy start, best: Entry? = none
  loop {
    invariant if best is some(entry) { identical(entry.fits, around) }

    found = try @best_of(combinations.neighbors(around, @study, catalog), best)
    if found.fits == around { return found }
    around = found.fits
    best = found
  }
}

// Returns the best of the entrants and the leader, which wins a tie, or none if none is safe.
pub fn Tryout.best_of(self, entrants: [List<Fit>], leader: Entry? = none) -> Entry? {
  proved require is_achieved(leader, @study, @step)
  claim is_from(result, entrants, leader) and is_achieved(result, @study, @step)
  claim every fits in entrants { is_unbeaten(result, @study, @step, fits) }

  ranked = entrants.sorted_by(fits => (@likely_micros(fits), cents(fits)))
  var best = leader, done = 0
  while done < ranked.size {
    invariant every fits in ranked[..done] { is_unbeaten(best, @study, @step, fits) }

    batch = ranked[done..].first_items(batch_size)
    best = @best_of_batch(batch, best)
    done += batch.size
  }

  best
}

fn Tryout.best_of_batch(self, batch: [List<Fit>], take leader: Entry?) -> Entry? {
  proved require is_achieved(leader, @study, @step)
  claim is_achieved(result, @study, @step)
  claim is_from(result, batch, old leader) and is_no_worse(result, old leader)
  claim every fits in batch { is_unbeaten(result, @study, @step, fits) }

  times = parallel.map(batch, fits => @trip_micros(fits, micros_to_beat(leader, fits)))
  var best = leader
  for at, fits in batch {
    invariant is_achieved(best, @study, @step) and is_no_worse(best, old leader)
    invariant every done in batch[..at] { is_unbeaten(best, @study, @step, done) }

    if times[at] is some(micros) and micros <= (micros_to_beat(best, fits) else micros) {
      best = Entry { fits, micros }
    }
  }

  best
}

// Whether the instrument at this position has a safe speed on every stretch by itself, however
// the others fare.
pub spec fn suits(fits: [Fit], instrument: Size, study: Study, step: Micros) -> Bool {
  not survey.is_blocked(as_installed(study, fits, step), :only(instrument))
}

pub fn Tryout.any_suits(self, entrants: [List<Fit>], instrument: Size) -> Bool {
  claim result == any fits in entrants { suits(fits, instrument, @study, @step) }

  @find_passable(entrants, :only(instrument)) is not none
}

// An entrant that gives the watched fits a harmless speed on every stretch by itself.
pub fn Tryout.find_passable(self, entrants: [List<Fit>], watch: Watch) -> List<Fit>? {
  claim if result is some(found) {
    any fits in entrants {
      identical(fits, found) and not survey.is_blocked(@rig(fits), watch)
    }
  } else {
    every fits in entrants { survey.is_blocked(@rig(fits), watch) }
  }

  ranked = entrants.sorted_by(fits => @likely_micros(watch.among(fits)))
  var done = 0
  while done < ranked.size {
    invariant every fits in ranked[..done] { survey.is_blocked(@rig(fits), watch) }

    // The first usually passes, so the batches start small. They grow to keep the cores busy.
    batch = ranked[done..].first_items(done + 1)
    if parallel.map(batch, fits => @is_passable(fits, watch)).find(true) is some(at) {
      return batch[at]
    }

    done += batch.size
  }

  none
}

fn Tryout.is_passable(self, fits: [Fit], watch: Watch) -> Bool {
  claim result == not survey.is_blocked(@rig(fits), watch)

  pace.is_passable(@rig(fits), watch, @screening.likely_speeds(watch.among(fits)))
}

// The longest that these fits may take if they're to be better.
fn micros_to_beat(best: Entry?, fits: [Fit]) -> Int? {
  entry = try best
  if cents(fits) < cents(entry.fits) { entry.micros } else { entry.micros - 1 }
}

pub fn Tryout.rig(self, fits: [Fit]) -> Rig { Rig.installed(@study, fits, @step) }

fn Tryout.trip_micros(self, fits: [Fit], most_micros: Int?) -> Int? {
  pace.trip_micros(@rig(fits), @screening.likely_speeds(fits), most_micros)
}

// Fits that are expected to leave a stretch without a speed come last.
fn Tryout.likely_micros(self, fits: [Fit]) -> Int {
  var micros = 0
  for r, route in @screening.likely_speeds(fits) {
    for at, likely in route {
      kmh = likely.max() else return Int.max_value()
      micros += card.travel_micros(@study.routes[r].stretches[at].length_m, kmh)
    }
  }

  micros
}
