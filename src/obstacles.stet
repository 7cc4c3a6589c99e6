// Explains why there's no plan, so that the fleet manager knows what to change.
import ./catalog { Mount }
import ./fit { Fit }
import ./report
import ./screening { Screening }
import ./search { SpeedSet }
import ./study { Instrument, Kmh, Study }
import ./survey { Trial }

// A stretch's trial, and what to call the stretch.
type Place { name: Text, trial: Trial }

// Returns the lines to print.
pub fn explain(study: Study, catalog: [Mount], screening: Screening) -> List<Text> {
  var places = List<Place>()
  for at, route in study.routes {
    for trial in screening.trials[at] {
      places.push(Place { name: "{route.name}, {trial.stretch.name}", trial })
    }
  }

  // The fits that would do if their instrument traveled alone.
  workable = screening.by_instrument.map(own => {
    own.filter(fit => places.all(place => screening.safe_speeds(fit, place.trial) != 0))
  })

  var lines = List<Text>()
  for at, instrument in study.instruments {
    if not workable[at].is_empty() { continue }
    lines.push("No mount suits {instrument.name}.")
    lines.append(parked_failures(instrument, catalog))
    for fit in screening.by_instrument[at] { lines.push(road_failure(screening, fit, places)) }
  }

  if not lines.is_empty() { return lines }
  lines.push(
    "Each instrument has mounts that would do, but they can't share a speed on every stretch."
  )
  for place in places { lines.append(clash(study, screening, workable, place)) }
  lines
}

fn parked_failures(instrument: Instrument, catalog: [Mount]) -> List<Text> {
  catalog.filter_map(mount => {
    harm = try Fit { instrument, mount }.parked_harm()
    "  On {mount.name}, it {harm.words} even when parked."
  })
}

// Names the first stretch on which the fit has no safe speed, and what happens at the gentlest one.
fn road_failure(screening: Screening, at: Size, places: [Place]) -> Text {
  fit = screening.fits[at]
  place = places.first_where(each => screening.safe_speeds(at, each.trial) == 0)
    else panic("the fit isn't workable")
  gentlest =
    place.trial.runs.min_by(run => run.peaks[at].shock_g) else panic("a stretch has speeds")
  peaks = gentlest.peaks[at]
  harm = fit.harm(peaks) else panic("no speed is safe")
  figure = match harm {
    :bottoms_out => "{peaks.deflection_mm.to_fixed(1)} mm"
    :overloaded => "{peaks.load_kg.to_fixed(1)} kg"
    :shaken => "{peaks.shock_g.to_fixed(2)} g"
  }

  "  On {fit.mount.name}, no speed is safe on {place.name}. "
    + "At the gentlest, {gentlest.kmh} km/h, it {harm.words} ({figure})."
}

// Lists each instrument's safe speeds on a stretch, if no speed is in all the lists.
fn clash(study: Study, screening: Screening, workable: [List<Size>], place: Place) -> List<Text> {
  var lines = List<Text>(), common = SpeedSet.max_value()
  for at, instrument in study.instruments {
    var own: SpeedSet = 0
    for fit in workable[at] { own |= screening.safe_speeds(fit, place.trial) }
    common &= own

    var speeds = List<Kmh>()
    for bit, run in place.trial.runs {
      if ((own >> bit) & 1) == 1 { speeds.push(run.kmh) }
    }

    bands = report.bands(speeds, place.trial.stretch.limit_kmh)
    lines.push("  On {place.name}, {instrument.name} needs {bands} km/h.")
  }

  if common == 0 { lines } else { [] }
}
