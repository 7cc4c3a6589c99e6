// The van in each of a route's loadings, driven over the same road at the same speeds. A convoy is
// a list with a rig for each of those loadings, in the study's order.
import ./drive { Rig }
import ./fit { Fit, Peaks, no_peaks }
import ./run { Run, Watch }
import ./study { Kmh, Route, Stretch }

// The route's convoy, before it sets out.
pub spec fn lined_up(route: Route, rig: Rig) -> [Rig] {
  rig.study.loadings
    .filter(loading => route.is_driven_in(loading))
    .map(loading => rig.loaded(loading))
}

pub fn line_up(route: Route, rig: Rig) -> List<Rig> {
  from rig
  claim identical(result[..], lined_up(route, rig))

  rig.study.loadings_of(route).map(loading => rig.loaded(loading))
}

// **A loading never changes along a route, so each rig takes over from its own last drive.**
pub spec fn crossed(rigs: [Rig], stretch: Stretch, kmh: Kmh) -> [Rig] {
  rigs.map(rig => rig.arriving(rig.cross(stretch, kmh)))
}

pub fn cross(edit rigs: List<Rig>, stretch: Stretch, kmh: Kmh) {
  claim identical(rigs[..], crossed(old rigs, stretch, kmh))

  for edit rig in rigs { rig.arrival = rig.cross(stretch, kmh) }
}

// Those that are still bouncing. For the others, the drive in one piece is the settled one.
pub fn unsettled(rigs: [Rig]) -> List<Rig> { rigs.filter(rig => rig.arrival is not none) }

pub spec fn is_harmless(rigs: [Rig], stretch: Stretch, kmh: Kmh, watch: Watch) -> Bool {
  every rig in rigs { rig.is_harmless(stretch, kmh, watch) }
}

// Each rig's run of one stretch, at one speed.
pub data Outcome { kmh: Kmh, runs: List<Run> }

pub spec fn is_run_of(run: Run, rig: Rig, stretch: Stretch) -> Bool {
  1 <= run.kmh <= stretch.limit_kmh
    and run.peaks.size == rig.fits.size
    and rig.drive(stretch, run.kmh) returns _
    and identical(run, rig.drive(stretch, run.kmh))
    and rig.is_recorded_by(run, stretch, rig.steps(stretch, run.kmh))
    and run.spares(rig.fits) == rig.is_harmless(stretch, run.kmh, :all)
}

pub spec fn Outcome.is_of(self, rigs: [Rig], stretch: Stretch) -> Bool {
  @runs.size == rigs.size
    and every at, run in @runs { run.kmh == @kmh and is_run_of(run, rigs[at], stretch) }
}

pub fn outcome(rigs: [Rig], stretch: Stretch, kmh: Kmh) -> Outcome {
  claim result.kmh == kmh
  claim if kmh <= stretch.limit_kmh { result.is_of(rigs, stretch) }

  Outcome { kmh, runs: rigs.map(rig => rig.drive(stretch, kmh)) }
}

pub fn Outcome.is_safe(self, fits: [Fit]) -> Bool { @runs.all(run => run.is_safe(fits)) }

// Whether no loading harmed the fit, which was at this position among those aboard.
pub fn Outcome.spares(self, at: Size, fit: Fit) -> Bool {
  @runs.all(run => fit.harm(run.peaks[at]) is none)
}

// The worst that any loading did to the fit at this position.
pub fn Outcome.worst(self, at: Size) -> Peaks {
  var worst = no_peaks
  for run in @runs { worst = worst.max(run.peaks[at]) }
  worst
}
