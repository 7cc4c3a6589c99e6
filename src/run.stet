// What a drive did to each Fit, and whether that counts as harm.
import ./fit { Fit, Peaks }
import ./study { Kmh, Name }

// `peaks` has an entry for each Fit, in their order.
pub data Run { kmh: Kmh, loading: Name, peaks: List<Peaks>, wheels_lift: Bool }

// Whether the run did no harm to any of the fits that were on it.
pub fn Run.is_safe(self, fits: [Fit]) -> Bool {
  require @peaks.size == fits.size
  claim result == @spares(fits)

  for at, fit in fits {
    if fit.harm(@peaks[at]) is not none { return false }
  }

  true
}

pub spec fn Run.spares(self, fits: [Fit]) -> Bool {
  @peaks.size == fits.size and every at, fit in fits { fit.withstands(@peaks[at]) }
}

// Whose harm counts: that of every fit, or just that of the one at this position.
pub type Watch = all | only(Size)

pub fn Watch.among(self, fits: [Fit]) -> [Fit] {
  match self {
    :all => fits
    :only(at) => fits[at..at + 1]
  }
}

pub spec fn Watch.includes(self, at: Int) -> Bool {
  match self {
    :all => true
    :only(watched) => at == watched
  }
}

pub spec fn Watch.finds_harm(self, run: Run, fits: [Fit]) -> Bool {
  require run.peaks.size == fits.size

  any at, fit in fits { @includes(at) and not fit.withstands(run.peaks[at]) }
}

pub fn Watch.sees_harm(self, run: Run, fits: [Fit]) -> Bool {
  require run.peaks.size == fits.size
  claim result == @finds_harm(run, fits)

  match self {
    :all => not run.is_safe(fits)
    :only(at) => fits[at].harm(run.peaks[at]) is not none
  }
}
