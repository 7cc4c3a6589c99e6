// The ways to equip the van. A combination has one fit for each instrument, in the study's order.
import ./catalog { Mount }
import ./fit { Fit }
import ./loading { Loading }
import ./study { Instrument, Study }

// Up to this many combinations are all tried.
pub const most_to_try = 1000

// **Each instrument gets one kind of mount, which bears it when parked, in every loading. That's
// its own if it keeps them, and otherwise one from the catalog.**
pub spec fn equips(fits: [Fit], study: Study, catalog: [Mount]) -> Bool {
  equips_first(study.instruments.size, fits, study, catalog)
}

// The same, for just the first instruments.
spec fn equips_first(first: Size, fits: [Fit], study: Study, catalog: [Mount]) -> Bool {
  fits.size == first <= study.instruments.size and every at, fit in fits {
    fit.is_candidate(study.instruments[at], catalog, study.loadings)
  }
}

pub spec fn can_be_parked(instrument: Instrument, catalog: [Mount], loadings: [Loading]) -> Bool {
  any fit: Fit { fit.is_candidate(instrument, catalog, loadings) }
}

// Whether there's any combination at all.
pub spec fn can_all_park(study: Study, catalog: [Mount]) -> Bool {
  every instrument in study.instruments { can_be_parked(instrument, catalog, study.loadings) }
}

// Whether `found` has just the instruments that no mount bears parked.
pub spec fn lists_too_heavy(found: [Instrument], study: Study, catalog: [Mount]) -> Bool {
  (every listed in found {
    not can_be_parked(listed, catalog, study.loadings)
      and any instrument in study.instruments { identical(instrument, listed) }
  })
    and every instrument in study.instruments {
      can_be_parked(instrument, catalog, study.loadings)
        or any listed in found { identical(listed, instrument) }
    }
}

spec fn count_candidates(instrument: Instrument, catalog: [Mount], loadings: [Loading]) -> Int {
  if instrument.keep is some(kept) {
    return if Fit { instrument, mount: kept.mount() }.can_always_park(loadings) { 1 } else { 0 }
  }

  catalog.count(mount => Fit { instrument, mount }.can_always_park(loadings))
}

// How many combinations there are.
pub spec fn count(study: Study, catalog: [Mount]) -> Int {
  count_for_first(study.instruments.size, study, catalog)
}

spec fn count_for_first(first: Size, study: Study, catalog: [Mount]) -> Int {
  claim result >= 0

  if not 0 < first <= study.instruments.size { return 1 }
  count_for_first(first - 1, study, catalog)
    * count_candidates(study.instruments[first - 1], catalog, study.loadings)
}

pub spec fn lists(found: [List<Fit>], fits: [Fit]) -> Bool {
  any each in found { identical(each[..], fits) }
}

// The instrument on each mount that it may be given.
pub fn on_offer(instrument: Instrument, catalog: [Mount]) -> List<Fit> {
  if instrument.keep is some(kept) { return [Fit { instrument, mount: kept.mount() }] }
  catalog.map(mount => Fit { instrument, mount })
}

// Those of them that bear it when parked, in every loading.
pub fn candidates(instrument: Instrument, catalog: [Mount], loadings: [Loading]) -> List<Fit> {
  claim every fit in result { fit.is_candidate(instrument, catalog, loadings) }
  claim every fit: Fit {
    if fit.is_candidate(instrument, catalog, loadings) {
      any each in result { identical(each, fit) }
    }
  }

  claim result.size == count_candidates(instrument, catalog, loadings)

  offered = on_offer(instrument, catalog)
  prove offered.count(fit => fit.can_always_park(loadings))
    == count_candidates(instrument, catalog, loadings)

  offered.filter(fit => fit.first_parked_harm(loadings) is none)
}

// The instruments that have no candidate. A plan is refused at once if there are any, so the
// functions below needn't allow for them.
pub fn too_heavy(study: Study, catalog: [Mount]) -> List<Instrument> {
  claim lists_too_heavy(result, study, catalog)
  claim result.is_empty() == can_all_park(study, catalog)

  study.instruments.filter(each => candidates(each, catalog, study.loadings).is_empty())
}

// If just one instrument has a choice, then changing one mount at a time tries them all anyway.
pub fn can_try_all(study: Study, catalog: [Mount], most: Size) -> Bool {
  proved require can_all_park(study, catalog)
  claim if count(study, catalog) <= most { result }

  choices = study.instruments.map(each => candidates(each, catalog, study.loadings).size)
  var product = 1

  // The full count could overflow, so this counts no further than it has to.
  for at, mounts in choices {
    invariant product == min(count_for_first(at, study, catalog), most + 1)

    product = min(product * mounts, most + 1)
  }

  product <= most or choices.count(mounts => mounts > 1) <= 1
}

pub fn all(study: Study, catalog: [Mount]) -> List<List<Fit>> {
  // Otherwise this could list billions for the first instruments, only to find none for the last.
  proved require can_all_park(study, catalog)
  claim every fits in result { equips(fits, study, catalog) }
  claim every fits: [Fit] {
    if equips(fits, study, catalog) { lists(result, fits) }
  }

  all_for_first(study.instruments.size, study, catalog)
}

fn all_for_first(first: Size, study: Study, catalog: [Mount]) -> List<List<Fit>> {
  require first <= study.instruments.size
  claim every fits in result { equips_first(first, fits, study, catalog) }
  claim every fits: [Fit] {
    if equips_first(first, fits, study, catalog) { lists(result, fits) }
  }

  if first == 0 { return [[]] }
  own = candidates(study.instruments[first - 1], catalog, study.loadings)
  earlier = all_for_first(first - 1, study, catalog)
  found = earlier.flat_map(others => own.map(fit => others + [fit]))
  prove every others in earlier {
    every fit in own { lists(found, others + [fit]) }
  }

  prove every fits: [Fit] {
    if equips_first(first, fits, study, catalog) { lists(found, fits) }
  } by {
    prove equips_first(first - 1, fits[..fits.size - 1], study, catalog)
  }

  found
}

// Whether they differ in at most one instrument's mount.
pub spec fn is_neighbor(other: [Fit], fits: [Fit]) -> Bool {
  any changed in 0..fits.size { differs_only_at(other, fits, changed) }
}

spec fn differs_only_at(other: [Fit], fits: [Fit], changed: Int) -> Bool {
  other.size == fits.size and every at, fit in fits { at == changed or identical(other[at], fit) }
}

// The combination itself, and each that differs from it in one instrument's mount.
pub fn neighbors(fits: [Fit], study: Study, catalog: [Mount]) -> List<List<Fit>> {
  proved require equips(fits, study, catalog)
  claim every each in result { equips(each, study, catalog) }
  claim every other: [Fit] {
    if equips(other, study, catalog) and is_neighbor(other, fits) { lists(result, other) }
  }

  var found: List<List<Fit>> = [copy fits]
  for at, instrument in study.instruments {
    invariant lists(found, fits)
    invariant every other: [Fit] {
      every changed in 0..at {
        if equips(other, study, catalog) and differs_only_at(other, fits, changed) {
          lists(found, other)
        }
      }
    }

    others = candidates(instrument, catalog, study.loadings).filter(other => other != fits[at])
    changes = others.map(other => with_fit(fits, at, other))
    prove every other: [Fit] {
      if equips(other, study, catalog) and differs_only_at(other, fits, at) {
        identical(other, fits) or lists(changes, other)
      }
    } by {
      prove identical(with_fit(fits, at, other[at])[..], other)
      prove if other[at] == fits[at] { identical(other[at], fits[at]) }
    }

    found.append(changes)
  }

  found
}

pub fn with_fit(fits: [Fit], at: Size, fit: Fit) -> List<Fit> {
  var changed = copy fits
  changed[at] = fit
  changed
}
