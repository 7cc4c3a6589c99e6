// Explains why there's no plan, so that the fleet manager knows what to change. Each figure comes
// from a drive with the mounts installed, and the text says which those were.
import parallel
import ./catalog { Mount }
import ./combinations { can_all_park, can_be_parked }
import ./convoy
import ./drive { Rig }
import ./fit { Fit }
import ./journey
import ./plan { NoPlan, Rejects }
import ./report
import ./study { Instrument, Study }
import ./survey { Trial }
import ./timestep { Micros }
import ./tryout { Tryout, suits }

// Whether any combination of mounts suits the instrument at this position.
spec fn can_be_suited(at: Size, study: Study, catalog: [Mount], step: Micros) -> Bool {
  opaque

  any fits: [Fit] {
    combinations.equips(fits, study, catalog) and suits(fits, at, study, step)
  }
}

// Whether a refusal should say that the instrument at this position has no mount on offer that
// suits it.
spec fn is_ruled_out(
  at: Size,
  study: Study,
  catalog: [Mount],
  step: Micros,
  refusal: NoPlan,
) -> Bool {
  require at < study.instruments.size

  if can_all_park(study, catalog) {
    refusal is :none_is_safe(_) and not can_be_suited(at, study, catalog, step)
  } else {
    not can_be_parked(study.instruments[at], catalog, study.loadings)
  }
}

spec fn is_verdict(line: Text) -> Bool {
  line.starts_with("No mount suits") or line.starts_with("The kept mounts")
}

spec fn rules_out(line: Text, instrument: Instrument) -> Bool {
  if instrument.keep is none {
    line == "No mount suits {instrument.name}."
  } else {
    line == "The kept mounts don't suit {instrument.name}. Take out its keep to try the catalog."
  }
}

// Returns the lines to print.
pub fn explain(study: Study, catalog: [Mount], step: Micros, refusal: NoPlan) -> List<Text> {
  proved require refusal.is_right_about_parking(study, catalog)

  // **Each instrument that's ruled out gets its heading, and no other does.**
  claim every at, instrument in study.instruments {
    if is_ruled_out(at, study, catalog, step, refusal) {
      any line in result { rules_out(line, instrument) }
    }
  }

  claim every line in result {
    if is_verdict(line) {
      any at, instrument in study.instruments {
        rules_out(line, instrument) and is_ruled_out(at, study, catalog, step, refusal)
      }
    }
  }

  // **"No mount suits" is only said of an instrument that could choose from the whole catalog.**
  claim every line in result {
    if line.starts_with("No mount suits") {
      any instrument in study.instruments {
        instrument.keep is none and line == "No mount suits {instrument.name}."
      }
    }
  }

  match refusal {
    :too_heavy(instruments) => unsuited_when_parked(instruments, catalog, study)
    :none_is_safe(Rejects { tried, screening }) => {
      tryout = Tryout { study, step, screening }
      nearest = screening.least_strained()
      lines = unsuited_on_road(tryout, catalog, nearest)
      if not lines.is_empty() { return lines }
      if blocked_by_join(tryout, tried) is some(reasons) { return reasons }
      ["Each instrument has mounts that would do, but they can't share a speed on every stretch."]
        + stretches_with_no_shared_speed(tryout.rig(nearest))
    }
    :none_was_found(Rejects { tried, screening }) => {
      tryout = Tryout { study, step, screening }
      reasons = blocked_by_join(tryout, tried)
        else stretches_with_no_shared_speed(tryout.rig(screening.least_strained()))
      [
        "There are too many combinations of mounts to try them all, so there may still be a safe one.",
      ] + reasons
    }
  }
}

// Shows where one of these unsafe combinations fails, if there's one that only a join rules out.
fn blocked_by_join(tryout: Tryout, tried: [List<Fit>]) -> List<Text>? {
  claim if result is some(lines) {
    every line in lines { not is_verdict(line) }
  }

  fits = try tryout.find_passable(tried, :all)
  rig = tryout.rig(fits)
  headings: List<Text> = [
    "Some mounts would do if the van came to each stretch settled, but not on a route in one piece.",
    "For example, with {listed(rig.fits)}:",
  ]

  headings + rig.study.routes.filter_map(route => {
    stretch = try journey.dead_end(route, rig)
    "  On {route.name}, {stretch.name} is safe by itself, but the road before leaves it no safe speed."
  })
}

fn unsuited_when_parked(too_heavy: [Instrument], catalog: [Mount], study: Study) -> List<Text> {
  claim every instrument in too_heavy {
    any line in result { rules_out(line, instrument) }
  }

  claim every line in result {
    if is_verdict(line) {
      any instrument in too_heavy { rules_out(line, instrument) }
    }
  }

  var lines = List<Text>()
  for instrument in too_heavy { lines.append(unsuited(instrument, catalog, study)) }
  lines
}

// Names each instrument that no combination suits, and shows how each of its mounts fails with the
// other instruments on `nearest`.
fn unsuited_on_road(tryout: Tryout, catalog: [Mount], nearest: [Fit]) -> List<Text> {
  proved require can_all_park(tryout.study, catalog)
  claim every at, instrument in tryout.study.instruments {
    can_be_suited(at, tryout.study, catalog, tryout.step)
      or any line in result { rules_out(line, instrument) }
  }

  claim every line in result {
    if is_verdict(line) {
      any at, instrument in tryout.study.instruments {
        rules_out(line, instrument) and not can_be_suited(at, tryout.study, catalog, tryout.step)
      }
    }
  }

  all = combinations.all(tryout.study, catalog)
  var lines = List<Text>()
  for at, instrument in tryout.study.instruments {
    is_suited = tryout.any_suits(all, at)
    prove is_suited == can_be_suited(at, tryout.study, catalog, tryout.step)
    if is_suited { continue }
    lines.append(unsuited(instrument, catalog, tryout.study))
    lines.append(
      parallel.map(combinations.candidates(instrument, catalog, tryout.study.loadings), fit => {
        road_failure(tryout.rig(combinations.with_fit(nearest, at, fit)), at)
      })
    )
  }

  lines
}

// A heading, and the mounts that fail before the van has moved.
fn unsuited(instrument: Instrument, catalog: [Mount], study: Study) -> List<Text> {
  claim result.size > 0 and rules_out(result[0], instrument)
  claim every line in result { rules_out(line, instrument) or not is_verdict(line) }

  heading = if instrument.keep is none {
    "No mount suits {instrument.name}."
  } else {
    "The kept mounts don't suit {instrument.name}. Take out its keep to try the catalog."
  }

  [heading] + combinations.on_offer(instrument, catalog).filter_map(fit => {
    (loading, harm) = try fit.first_parked_harm(study.loadings)
    "  On {fit.mount_name()}, it {harm.words} even when parked{study.tag(loading)}."
  })
}

// Names the first stretch on which the fit at this position has no safe speed.
fn road_failure(rig: Rig, at: Size) -> Text {
  claim not is_verdict(result)

  others = rig.fits[..at] + rig.fits[at + 1..]
  company = if others.is_empty() { "" } else { " with {listed(others)}," }
  for route in rig.study.routes {
    rigs = convoy.line_up(route, rig)
    for stretch in route.stretches {
      if survey.has_speed(stretch, rigs, :only(at)) { continue }
      return "  On {rig.fits[at].mount_name()},{company} no speed is safe on {route.name}, {stretch.name}. "
        + gentlest(rig.study, survey.survey_stretch(rigs, stretch), rig.fits, at)
    }
  }

  panic("no combination suits this instrument")
}

// Says what happens to the fit at this position at the gentlest speed, when none is safe for it.
// That's in the first loading that does it harm.
fn gentlest(study: Study, trial: Trial, fits: [Fit], at: Size) -> Text {
  outcome = trial.outcomes.min_by(each => each.worst(at).shock_g) else panic("a stretch has speeds")
  for run in outcome.runs {
    harm = fits[at].harm(run.peaks[at]) else continue
    figure = report.rounded(run.peaks[at].figure(harm), fits[at], harm)
    return "At the gentlest, {run.kmh} km/h, it {harm.words} ({figure} {harm.unit}){study.tag(run.loading)}."
  }

  panic("no speed is safe")
}

// Names the rig's mounts, and what each instrument needs on the stretches that they can't all pass.
fn stretches_with_no_shared_speed(rig: Rig) -> List<Text> {
  claim every line in result { not is_verdict(line) }

  var lines: List<Text> = ["For example, with {listed(rig.fits)}:"]
  for at, trials in survey.survey(rig) {
    invariant every line in lines { not is_verdict(line) }

    for trial in trials {
      lines.append(clash(rig.study, rig.study.routes[at].name, trial, rig.fits))
    }
  }

  lines
}

// Lists each instrument's safe speeds on a stretch, if no speed is in all the lists.
fn clash(study: Study, route: Str, trial: Trial, fits: [Fit]) -> List<Text> {
  claim every line in result { not is_verdict(line) }

  if trial.outcomes.any(outcome => outcome.is_safe(fits)) { return [] }
  List.filled_by(fits.size, at => {
    speeds = trial.outcomes.filter(each => each.spares(at, fits[at])).map(each => each.kmh)
    verdict = if speeds.is_empty() {
      "has no safe speed. {gentlest(study, trial, fits, at)}"
    } else {
      "needs {report.bands(speeds, survey.speeds(trial.stretch.limit_kmh))} km/h."
    }

    "  On {route}, {trial.stretch.name}, {fits[at].instrument.name} {verdict}"
  })
}

// As in "Scope on Cup, Analyzer on Cup and Fridge on Cone".
fn listed(fits: [Fit]) -> Text {
  var names = fits.map(fit => "{fit.instrument.name} on {fit.mount_name()}")
  last = names.pop() else panic("there's a fit to list")
  if names.is_empty() { last } else { "{names.join(", ")} and {last}" }
}
