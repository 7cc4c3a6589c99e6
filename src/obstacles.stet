// Explains why there's no plan, so that the fleet manager knows what to change. Each figure comes
// from a drive with the mounts installed, and the text says which those were.
import parallel
import ./catalog { Mount }
import ./combinations
import ./drive { Rig }
import ./fit { Fit }
import ./plan { NoPlan }
import ./report
import ./study { Instrument, Study }
import ./survey { Trial }
import ./timestep { Micros }
import ./tryout { Tryout }

// Returns the lines to print.
pub fn explain(study: Study, catalog: [Mount], step: Micros, refusal: NoPlan) -> List<Text> {
  // If an instrument can't even stand parked, there's no van to drive.
  too_heavy = study.instruments.filter(each => combinations.candidates(each, catalog).is_empty())
  if not too_heavy.is_empty() { return too_heavy.flat_map(each => unsuited(each, catalog)) }

  tryout = Tryout { study, step, screening: refusal.screening }
  nearest = refusal.screening.least_strained()
  if not refusal.tried_all {
    caution =
      "There are too many combinations of mounts to try them all, so there may still be a safe one."
    return [caution] + example(tryout.rig(nearest))
  }

  all = combinations.all(study.instruments, catalog)
  var lines = List<Text>()
  for at, instrument in study.instruments {
    if tryout.any_suits(all, at) { continue }
    lines.append(unsuited(instrument, catalog))
    lines.append(parallel.map(combinations.candidates(instrument, catalog), fit => {
      road_failure(tryout.rig(combinations.with_fit(nearest, at, fit)), at)
    }))
  }

  if not lines.is_empty() { return lines }
  ["Each instrument has mounts that would do, but they can't share a speed on every stretch."]
    + example(tryout.rig(nearest))
}

// A heading, and the mounts that fail before the van has moved.
fn unsuited(instrument: Instrument, catalog: [Mount]) -> List<Text> {
  ["No mount suits {instrument.name}."] + catalog.filter_map(mount => {
    harm = try Fit { instrument, mount }.parked_harm()
    "  On {mount.name}, it {harm.words} even when parked."
  })
}

// Names the first stretch on which the fit at this position has no safe speed.
fn road_failure(rig: Rig, at: Size) -> Text {
  others = rig.fits[..at] + rig.fits[at + 1..]
  company = if others.is_empty() { "" } else { " with {listed(others)}," }
  for route in rig.study.routes {
    for stretch in route.stretches {
      fastest_first = survey.speeds(stretch.limit_kmh).reversed()
      if fastest_first.any(kmh => rig.is_safe(stretch, kmh, :only(at))) { continue }
      return "  On {rig.fits[at].mount.name},{company} no speed is safe on {route.name}, {stretch.name}. "
        + gentlest(survey.survey_stretch(rig, stretch), rig.fits, at)
    }
  }

  panic("no combination suits this instrument")
}

// Says what happens to the fit at this position at the gentlest speed, when none is safe for it.
fn gentlest(trial: Trial, fits: [Fit], at: Size) -> Text {
  run = trial.runs.min_by(each => each.peaks[at].shock_g) else panic("a stretch has speeds")
  peaks = run.peaks[at]
  harm = fits[at].harm(peaks) else panic("no speed is safe")
  figure = match harm {
    :bottoms_out => "{peaks.deflection_mm.to_fixed(1)} mm"
    :overloaded => "{peaks.load_kg.to_fixed(1)} kg"
    :shaken => "{peaks.shock_g.to_fixed(2)} g"
  }

  "At the gentlest, {run.kmh} km/h, it {harm.words} ({figure})."
}

// Shows where one unsafe combination fails.
fn example(rig: Rig) -> List<Text> {
  var lines: List<Text> = ["For example, with {listed(rig.fits)}:"]
  for at, trials in survey.survey(rig) {
    for trial in trials {
      lines.append(clash(rig.study.routes[at].name, trial, rig.fits))
    }
  }

  lines
}

// Lists each instrument's safe speeds on a stretch, if no speed is in all the lists.
fn clash(route: Str, trial: Trial, fits: [Fit]) -> List<Text> {
  if trial.runs.any(run => run.is_safe(fits)) { return [] }
  List.filled_by(fits.size, at => {
    speeds = trial.runs.filter(run => fits[at].harm(run.peaks[at]) is none).map(run => run.kmh)
    verdict = if speeds.is_empty() {
      "has no safe speed. {gentlest(trial, fits, at)}"
    } else {
      "needs {report.bands(speeds, trial.stretch.limit_kmh)} km/h."
    }

    "  On {route}, {trial.stretch.name}, {fits[at].instrument.name} {verdict}"
  })
}

// As in "Scope on Cup, Analyzer on Cup and Fridge on Cone".
fn listed(fits: [Fit]) -> Text {
  var names = fits.map(fit => "{fit.instrument.name} on {fit.mount.name}")
  last = names.pop() else panic("there's a fit to list")
  if names.is_empty() { last } else { "{names.join(", ")} and {last}" }
}
