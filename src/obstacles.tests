import random
import ./catalog { KeptMount }
import ./convoy { Outcome }
import ./exhaustive
import ./loading { InstrumentMass }
import ./run { Run }
import ./samples {
  cup, draw_close_call, old_pad, one_route, scope, stretch, swell, tight_cup, with_masses,
}
import ./study { Kmh, Potholes, Ripples, Route, Stretch }

// What's printed if there's no plan.
fn refusal(study: Study, catalog: [Mount], step: Micros, most_to_try: Size = 1000) -> List<Text>? {
  _ = plan.make(study, catalog, step, most_to_try) catch e {
    return explain(study, catalog, step, e)
  }

  none
}

const holes = stretch(10, 15, potholes: Potholes { count: 1, length_mm: 900, depth_mm: 70.0 })
const fragile = Instrument { ..scope, name: "Balance", shock_limit_g: 0.1 }

test "each mount gets its reason, and an instrument that has a mount isn't mentioned" {
  catalog = [
    cup,
    Mount { ..cup, name: "Weak", rating_kg: 2 },
    Mount { ..cup, name: "Slight", rating_kg: 2.6 },
    Mount { ..cup, name: "Shallow", travel_mm: 6.5 },
  ]

  nowhere = "with Scope on Cup, no speed is safe on Loop, Test. At the gentlest, 5 km/h,"
  expect refusal(one_route([scope, fragile], [holes]), catalog, 1000) == [
    "No mount suits Balance.",
    "  On Weak, it overloads its mounts even when parked.",
    "  On Cup, {nowhere} it is shaken too hard (0.49 g).",
    "  On Slight, {nowhere} it overloads its mounts (3.7 kg).",
    "  On Shallow, {nowhere} it bottoms out (7.0 mm).",
  ]
}

test "a mount that can't stand parked is named with the first loading in which it can't" {
  var study = one_route([scope], [stretch(100)])
  study.routes[0].loadings = ["As weighed"]
  study.loadings.extend([
    with_masses("Stocked", study.van, [InstrumentMass { name: "Scope", mass_kg: 30 }]),
    with_masses("Crammed", study.van, [InstrumentMass { name: "Scope", mass_kg: 40 }]),
  ])

  catalog = [
    cup,
    Mount { ..cup, name: "Weak", rating_kg: 2 },
    Mount { ..cup, name: "Deep", travel_mm: 50.0 },
  ]
  expect refusal(study, catalog, 1000) == [
    "No mount suits Scope.",
    "  On Cup, it bottoms out even when parked (Stocked).",
    "  On Weak, it overloads its mounts even when parked (As weighed).",
    "  On Deep, it overloads its mounts even when parked (Crammed).",
  ]
}

test "a refusal for a parked overload doesn't depend on the roads, or wait for them" (seed: u32) {
  var rng = random.new(seed)
  var (study, catalog) = exhaustive.draw(seed)
  heavy = rng.choice(study.instruments) else panic("a study has an instrument")
  if rng.chance(0.5) {
    masses = [InstrumentMass { name: heavy.name, mass_kg: 610 }]
    study.loadings.push(with_masses("Crammed", study.van, masses))
  } else {
    study.instruments[rng.below(study.instruments.size)].keep = KeptMount {
      ..old_pad,
      rating_kg: 1,
    }
  }

  most_to_try = if rng.chance(0.5) { 0 } else { 1000 }
  lines = refusal(study, catalog, exhaustive.step, most_to_try) else panic("it's too heavy")
  expect lines.all(line => not line.starts_with(" ") or line.contains("even when parked"))
  longest = stretch(1_000_000, 20, Ripples { spacing_mm: 700, depth_mm: 30.0 })
  for edit route in study.routes { route.stretches.push(longest) }
  expect refusal(study, catalog, exhaustive.step, most_to_try) == lines
}

test "instruments that need different speeds are listed with them" {
  // On the same mounts, the light scope resonates at a higher speed than the heavy fridge.
  mount = Mount { ..cup, rating_kg: 50, travel_mm: 80.0 }
  fridge = Instrument { ..scope, name: "Fridge", mass_kg: 60, shock_limit_g: 0.18 }
  ripples = stretch(20, 20, Ripples { spacing_mm: 1000, depth_mm: 30.0 })
  study =
    one_route([Instrument { ..scope, shock_limit_g: 0.25 }, fridge], [stretch(100, 5), ripples])
  expect refusal(study, [mount], 1000) == [
    "Each instrument has mounts that would do, but they can't share a speed on every stretch.",
    "For example, with Scope on Cup and Fridge on Cup:",
    "  On Loop, Test, Scope needs 5-10 km/h.",
    "  On Loop, Test, Fridge needs 20 km/h.",
  ]
}

test "no mount suits an instrument whose loadings need different speeds on one route" {
  // The light scope has to go slowly, and the full one fast.
  mount = Mount { ..cup, rating_kg: 50, travel_mm: 80.0 }
  ripples = stretch(20, 20, Ripples { spacing_mm: 1000, depth_mm: 30.0 })
  var study = one_route([Instrument { ..scope, shock_limit_g: 0.18 }], [ripples])
  study.loadings.push(with_masses("Full", study.van, [
    InstrumentMass { name: "Scope", mass_kg: 60 },
  ]))
  expect refusal(study, [mount], 1000) == [
    "No mount suits Scope.",
    "  On Cup, no speed is safe on Loop, Test. At the gentlest, 5 km/h, it is shaken too hard (0.21 g) (Full).",
  ]

  study.routes[0].loadings = ["As weighed"]
  study.routes.push(Route { name: "Home", stretches: [ripples], loadings: ["Full"] })
  expect refusal(study, [mount], 1000) is none
}

test "a refusal says if not every combination was tried, and then rules out no instrument" {
  catalog = [Mount { ..cup, name: "Shallow", travel_mm: 6.5 }, cup]
  expect refusal(one_route([scope, fragile], [holes]), catalog, 1000, most_to_try: 3) == [
    "There are too many combinations of mounts to try them all, so there may still be a safe one.",
    "For example, with Scope on Cup and Balance on Cup:",
    "  On Loop, Test, Scope needs 5-15 km/h.",
    "  On Loop, Test, Balance has no safe speed. At the gentlest, 5 km/h, it is shaken too hard (0.49 g).",
  ]
}

test "a refusal names the route that's in the way" {
  var study = one_route([scope, fragile], [stretch(100, 5)])
  study.routes.push(Route { name: "Spur", stretches: [holes] })
  catalog = [cup, Mount { ..cup, name: "Twin" }]
  lines = refusal(study, catalog, 1000, most_to_try: each(0, 1000)) else panic("it's too fragile")
  expect lines.count(line => line.contains("Spur, Test")) == 2
  expect not lines.any(line => line.contains("Loop"))
}

test "where only a join prevents a plan, the refusal names mounts that would otherwise do" {
  shallow = Mount { ..cup, name: "Shallow", travel_mm: 6.5 }
  var study = one_route([scope, Instrument { ..scope, name: "Twin" }], [swell])
  study.routes.push(Route {
    name: "Spur",
    stretches: [swell, Stretch { ..swell, name: "Next" }, swell],
  })

  most_to_try = each(0, 1000)
  lines = refusal(study, [shallow, tight_cup], 1000, most_to_try) else panic("it's too tight")
  expect lines[0].contains("may still be a safe one") == (most_to_try == 0)
  expect lines[if most_to_try == 0 { 1 } else { 0 }..] == [
    "Some mounts would do if the van came to each stretch settled, but not on a route in one piece.",
    "For example, with Scope on Tight and Twin on Tight:",
    "  On Spur, Next is safe by itself, but the road before leaves it no safe speed.",
  ]
}

test "a kept mount that can't stand parked is the only one that's listed" {
  var study =
    one_route([Instrument { ..scope, keep: KeptMount { ..old_pad, rating_kg: 3 } }], [stretch(100)])
  study.loadings.push(with_masses("Full", study.van, [
    InstrumentMass { name: "Scope", mass_kg: 13 },
  ]))
  expect refusal(study, [cup, Mount { ..cup, name: "Weak", rating_kg: 2 }], 1000) == [
    "The kept mounts don't suit Scope. Take out its keep to try the catalog.",
    "  On Old pad (kept), it overloads its mounts even when parked (Full).",
  ]
}

const kept_cup = KeptMount {
  name: "Cup",
  stiffness_n_per_mm: 4,
  damping_percent: 12.0,
  rating_kg: 8,
  travel_mm: 16.0,
}

test "a kept mount that fails on the road is listed alone, though the catalog's would do" {
  shallow = Instrument { ..scope, keep: KeptMount { ..kept_cup, travel_mm: 6.5 } }
  study = one_route([shallow, Instrument { ..scope, name: "Twin", keep: kept_cup }], [holes])
  nowhere = "no speed is safe on Loop, Test. At the gentlest, 5 km/h,"
  expect refusal(study, [cup, Mount { ..cup, name: "Weak", rating_kg: 2 }], 1000) == [
    "The kept mounts don't suit Scope. Take out its keep to try the catalog.",
    "  On Cup (kept), with Twin on Cup (kept), {nowhere} it bottoms out (7.0 mm).",
  ]
}

test "a refusal's example says which of its mounts are kept" {
  study = one_route(
    [Instrument { ..scope, keep: kept_cup }, fragile, Instrument { ..scope, name: "Twin" }],
    [holes],
  )
  lines = refusal(study, [cup, Mount { ..cup, name: "Spare" }], 1000, most_to_try: 3)
    else panic("it's too fragile")
  expect lines[1] == "For example, with Scope on Cup (kept), Balance on Cup and Twin on Cup:"
}

// A combination, and the slow model's runs of it on each stretch by itself, by speed and loading.
data Driven { fits: List<Fit>, stretches: List<List<List<Run>>> }

fn Driven.safe_speeds(self, road: Size, at: Size) -> List<Kmh> {
  @stretches[road]
    .filter(runs => runs.all(run => @fits[at].harm(run.peaks[at]) is none))
    .map(runs => runs[0].kmh)
}

fn Driven.suits(self, at: Size) -> Bool {
  List.filled_by(@stretches.size, road => @safe_speeds(road, at)).all(speeds => speeds.size > 0)
}

fn Driven.is_passable(self) -> Bool {
  @stretches.all(speeds => speeds.any(runs => runs.all(run => run.is_safe(@fits))))
}

fn Driven.gentlest(self, study: Study, road: Size, at: Size) -> Text {
  runs = @stretches[road].min_by(each => each.map(run => run.peaks[at].shock_g).max() else 0.0)
    else panic("a stretch has speeds")
  run = runs.first_where(each => @fits[at].harm(each.peaks[at]) is not none)
    else panic("no speed is safe")
  peaks = run.peaks[at]
  fit = @fits[at]
  harm = match fit.harm(peaks) else panic("no speed is safe") {
    :bottoms_out => "bottoms out ({report.rounded(peaks.deflection_mm, fit, :bottoms_out)} mm)"
    :overloaded => "overloads its mounts ({report.rounded(peaks.load_kg, fit, :overloaded)} kg)"
    :shaken => "is shaken too hard ({report.rounded(peaks.shock_g, fit, :shaken)} g)"
  }

  tag = if study.loadings.size > 1 { " ({run.loading})" } else { "" }
  "At the gentlest, {run.kmh} km/h, it {harm}{tag}."
}

// A drawn study has at most three instruments.
fn named(fits: [Fit]) -> Text {
  match fits.map(fit => "{fit.instrument.name} on {exhaustive.mount_name(fit)}") {
    [a, b, c] => "{a}, {b} and {c}"
    names => names.join(" and ")
  }
}

fn heading_for(instrument: Instrument) -> Text {
  if instrument.keep is none { return "No mount suits {instrument.name}." }
  "The kept mounts don't suit {instrument.name}. Take out its keep to try the catalog."
}

// All that's true to say of these drives. Each line is paired with the heading that it goes under.
fn Driven.truths(self, study: Study) -> List<(Text, Text)> {
  var truths = List<(Text, Text)>()
  example = "For example, with {named(@fits)}:"
  places =
    study.routes.flat_map(route => route.stretches.map(road => ("{route.name}, {road.name}", road)))
  for at, fit in @fits {
    name = fit.instrument.name
    others = @fits.filter(other => other != fit)
    company = if others.is_empty() { "" } else { " with {named(others)}," }
    for r, (place, road) in places {
      speeds = @safe_speeds(r, at)
      if speeds.is_empty() {
        reason = "  On {exhaustive.mount_name(fit)},{company} no speed is safe on {place}. {@gentlest(study, r, at)}"
        truths.push((heading_for(fit.instrument), reason))
        truths.push((example, "  On {place}, {name} has no safe speed. {@gentlest(study, r, at)}"))
      } else {
        bands = report.bands(speeds, survey.speeds(road.limit_kmh))
        truths.push((example, "  On {place}, {name} needs {bands} km/h."))
      }
    }
  }

  for route in study.routes {
    road = route.stretches.get(exhaustive.speeds(study, @fits, route).size) else continue
    reason = "is safe by itself, but the road before leaves it no safe speed."
    if @is_passable() {
      truths.push((example, "  On {route.name}, {road.name} {reason}"))
    }
  }

  truths
}

test "a refusal only says what the slow model finds" (seed: u32, are_too_many: Bool) {
  set_time_limit(120s)
  var (study, catalog) = exhaustive.draw(seed)
  for edit instrument in study.instruments { instrument.shock_limit_g *= 0.85 }
  lines = refusal(study, catalog, exhaustive.step, if are_too_many { 0 } else { 1000 }) else return
  all = exhaustive.combinations(study, catalog)
    .map(fits => { Driven { fits, stretches: exhaustive.all_runs(study, fits) } })

  if all.is_empty() { return }
  is_settled = not lines[0].contains("may still be")
  if is_settled {
    expect all.all(driven => exhaustive.score(study, driven.fits) is none)
    expect lines.any(line => line.contains("the road before"))
      == all.any(driven => driven.is_passable())
  } else {
    expect are_too_many
  }

  for at, instrument in study.instruments {
    expect lines.has(heading_for(instrument))
      == (is_settled and not all.any(driven => driven.suits(at)))
  }

  truths = all.flat_map(driven => driven.truths(study))
  var heading = ""
  for line in lines {
    if not line.starts_with(" ") {
      heading = line
    } else if not line.contains("even when parked") {
      expect truths.has((heading, line))
    }
  }

  expect lines[lines.size - 1].starts_with("  On ")
}

test "the figure in a refusal breaks the limit that it's said to" (seed: u32) {
  var rng = random.new(seed)
  for _ in 0..100 {
    (fit, peaks) = draw_close_call(edit rng)
    harm = fit.harm(peaks) else continue
    run = Run { kmh: 5, loading: "As weighed", peaks: [peaks], wheels_lift: false }
    trial = Trial { stretch: holes, outcomes: [Outcome { kmh: 5, runs: [run] }] }
    text = gentlest(one_route([scope], [holes]), trial, [fit], 0)
    figure = text.cut('(').1?.cut(' ').0.to_float() else panic("it's in parentheses")
    expect match harm {
      :bottoms_out => figure >= fit.mount.travel_mm
      :overloaded => figure > F64(fit.mount.rating_kg)
      :shaken => figure > fit.instrument.shock_limit_g
    }
  }
}
