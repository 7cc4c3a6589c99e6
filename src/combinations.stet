// The ways to equip the van. A combination has one fit for each instrument, in the study's order.
import ./catalog { Mount }
import ./fit { Fit }
import ./study { Instrument }

// Up to this many combinations are all tried.
pub const most_to_try = 1000

// **Each instrument gets one kind of mount from the catalog, which bears it when parked.**
pub spec fn equips(fits: [Fit], instruments: [Instrument], catalog: [Mount]) -> Bool {
  fits.size == instruments.size
    and every at, fit in fits { fit.is_candidate(instruments[at], catalog) }
}

// The instrument on each mount that bears it when parked.
pub fn candidates(instrument: Instrument, catalog: [Mount]) -> List<Fit> {
  claim every fit in result { fit.is_candidate(instrument, catalog) }

  catalog.map(mount => Fit { instrument, mount }).filter(fit => fit.parked_harm() is none)
}

// If just one instrument has a choice, then changing one mount at a time tries them all anyway.
pub fn can_try_all(instruments: [Instrument], catalog: [Mount], most: Size) -> Bool {
  choices = instruments.map(instrument => candidates(instrument, catalog).size)
  var count = 1

  // The full count could overflow, and an instrument with no mounts can still bring it to 0.
  for mounts in choices { count = min(count * mounts, most + 1) }

  count <= most or choices.count(mounts => mounts > 1) <= 1
}

pub fn all(instruments: [Instrument], catalog: [Mount]) -> List<List<Fit>> {
  claim every fits in result { equips(fits, instruments, catalog) }

  // Without this, the other instruments' combinations would be listed, and there may be billions.
  if instruments.any(instrument => candidates(instrument, catalog).is_empty()) { return [] }
  last = instruments.last() else return [[]]
  own = candidates(last, catalog)
  all(instruments[..instruments.size - 1], catalog)
    .flat_map(others => own.map(fit => others + [fit]))
}

// The combination itself, and each that differs from it in one instrument's mount.
pub fn neighbors(fits: [Fit], instruments: [Instrument], catalog: [Mount]) -> List<List<Fit>> {
  proved require equips(fits, instruments, catalog)
  claim every each in result { equips(each, instruments, catalog) }

  var found: List<List<Fit>> = [copy fits]
  for at, instrument in instruments {
    for other in candidates(instrument, catalog) {
      if other != fits[at] { found.push(with_fit(fits, at, other)) }
    }
  }

  found
}

pub fn with_fit(fits: [Fit], at: Size, fit: Fit) -> List<Fit> {
  var changed = copy fits
  changed[at] = fit
  changed
}
