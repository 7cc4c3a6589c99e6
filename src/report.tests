import random
import ./catalog { Mount }
import ./exhaustive
import ./samples {
  cup, draw_close_call, draw_loading, one_route, scope, scope_on_cups, stretch, swell,
  tail_heavy_van,
}
import ./study { Instrument }

test "speeds to avoid are joined into bands" {
  expect bands([10, 15, 20, 40], survey.speeds(60)) == "10-20, 40"
  expect bands([5], survey.speeds(12)) == "5"
  expect bands([5, 10, 11, 12, 14, 15], survey.speeds_under(16)) == "5, 10-12, 14-15"
}

// The whole speeds that a driver would take a text such as "10-20, 40" to mean.
fn read_bands(text: Str) -> List<Kmh> {
  ends = text.split(',').map(band => band.split('-').filter_map(end => end.trim().to_int()))
  List
    .filled_by(200, at => Kmh(at + 1))
    .filter(kmh => ends.any(band => band.size > 0 and band[0] <= kmh <= band[band.size - 1]))
}

test "every set of speeds reads back from as few bands as it can" {
  tried = survey.speeds(37)
  for set in 0..256 {
    speeds = tried.filter(kmh => ((set >> ((kmh - 1) / 5)) & 1) == 1)
    text = bands(speeds, tried)
    expect read_bands(text).filter(kmh => tried.has(kmh)) == speeds
    expect text.words().count()
      == speeds.count(kmh => not speeds.any(other => other < kmh <= other + 5))
  }
}

// The cells of a table's line, which are at least two spaces apart.
fn cells(line: Str) -> List<Text> {
  line.split_text("  ").filter(cell => not cell.is_blank()).map(cell => "{cell.trim()}")
}

test "the printed speeds, notes and worst figures are the slow model's" (seed: u32) {
  set_time_limit(120s)
  (study, catalog) = exhaustive.draw(seed)
  chosen = plan.make(study, catalog, exhaustive.step) catch _ { return }
  text = plan_text(study, chosen, exhaustive.step)
  var tables = text.split_text("\n\n").map(section => section.lines().map(cells))
  is_listed = study.loadings.size > 1
  by_loading = if is_listed { tables.remove(1) } else { [] }

  // From here on, only the text is used.
  fits = List.filled_by(study.instruments.size, at => {
    choices = exhaustive.choices(study.instruments[at], catalog)
    choices.first_where(fit => tables[0][2 + at][1] == "4 x {exhaustive.mount_name(fit)}")
      else panic("it's listed")
  })

  var met = List<Run>()
  for r, route in study.routes {
    names = exhaustive.loadings(study, route).map(loading => loading.name())
    if is_listed {
      expect tables[1 + r].remove(1) == ["Holds for: {names.join(", ")}"]
    }

    speeds = exhaustive.speeds(study, fits, route)
    for at, road in route.stretches {
      runs = exhaustive.both_runs(study, fits, route, speeds[..at], speeds[at])
      met.extend(runs)
      row = tables[1 + r][2 + at]
      notes = row.get(4) else ""
      expect row[3] == "{speeds[at]} km/h"
      expect notes.contains("Wheels") == runs.chunks(2).any(both => both[0].wheels_lift)
      slower = List.filled_by(max(speeds[at] - 5, 0), over => Kmh(5 + over))
      expect read_bands(notes.cut('.').0.strip_prefix("Avoid ") else "")
        == slower.filter(kmh => not exhaustive.is_safe(study, fits, route, speeds[..at], kmh))

      faster = min(speeds[at] + 5, road.limit_kmh)
      harms = exhaustive.both_runs(study, fits, route, speeds[..at], faster).flat_map(run => {
        tag = if is_listed { " ({run.loading})" } else { "" }
        List.filled_by(fits.size, i => i).filter_map(i => {
          "{faster}, {fits[i].instrument.name} {(try fits[i].harm(run.peaks[i])).words}{tag}."
        })
      })

      expect (notes.cut_text("At ").1 else "") == (harms.first() else "")
    }
  }

  for at, fit in fits { expect_worst(tables[0][2 + at][3..], met, at, fit) }
  if not is_listed { return }
  var rows = by_loading[2..]
  for loading in study.loadings {
    own = met.filter(run => run.loading == loading.name())
    if own.is_empty() { continue }
    for at, fit in fits {
      expect rows[0][0] == loading.name() and rows[0][1] == fit.instrument.name
      expect_worst(rows[0][2..], own, at, fit)
      rows = rows[1..]
    }
  }

  expect rows.is_empty()
}

fn expect_worst(figures: [Text], runs: [Run], at: Size, fit: Fit) {
  own = runs.map(run => run.peaks[at])
  expect figures.map(cell => "{cell.cut(' ').0}") == [
    rounded(greatest(own.map(peaks => peaks.shock_g)), fit, :shaken),
    rounded(greatest(own.map(peaks => peaks.load_kg)), fit, :overloaded),
    rounded(greatest(own.map(peaks => peaks.deflection_mm)), fit, :bottoms_out),
  ]
}

fn greatest(figures: [F64]) -> F64 { figures.max() else panic("a study has a stretch") }

test "a plan warns just if there were too many to try, and is otherwise the best" (
  seed: u32,
  is_one_over: Bool,
) {
  set_time_limit(120s)
  (study, catalog) = exhaustive.draw(seed)
  all = exhaustive.combinations(study, catalog)
  most_to_try = if is_one_over { max(all.size - 1, 0) } else { all.size }
  chosen = plan.make(study, catalog, exhaustive.step, most_to_try) catch _ { return }
  warns = plan_text(study, chosen, exhaustive.step).contains("a better plan may exist")

  // If only one instrument has a choice, every combination is one change away.
  is_two_away = all.any(fits => fits.count(fit => not chosen.fits.has(fit)) > 1)
  expect warns == (all.size > most_to_try and is_two_away)
  if not warns {
    expect exhaustive.score(study, chosen.fits)
      == all.filter_map(fits => exhaustive.score(study, fits)).min()
  }
}

test "a plan owns up to an estimate just if giving the van an inertia changes a card" (seed: u32) {
  var rng = random.new(seed)
  var study = Study { ..one_route([scope], [swell]), van: tail_heavy_van }
  study.routes.push(Route { name: "Spur", stretches: [swell] })
  if rng.chance(0.8) { study.van.pitch_inertia_kg_m2 = none }
  for at in 0..rng.below(3) {
    study.loadings.push(draw_loading(edit rng, "L{at}", [scope]))
  }

  for edit route in study.routes {
    names = study.loadings.map(loading => loading.name()).filter(_ => rng.chance(0.4))
    if not names.is_empty() { route.loadings = names }
  }

  var measured = copy study
  measured.van.pitch_inertia_kg_m2 = study.van.pitch_inertia_kg_m2 else 3000.0
  catalog = [Mount { ..cup, rating_kg: 100, travel_mm: 100.0 }]
  chosen = Plan { ..plan.make(study, catalog, 1000), tried_all: rng.chance(0.5) }
  is_guess = chosen.cards != plan.make(measured, catalog, 1000).cards
  text = plan_text(study, chosen, 1000)
  expect text.count("estimated") == (if is_guess { 1 } else { 0 })
  expect text.contains("\n\nThe pitch inertia was estimated") == is_guess
}

test "a route's minutes are rounded up" {
  (length_m, totals) = each((2000, "2.00 km in 2 min"), (2001, "2.00 km in 3 min"))
  study = one_route([scope], [stretch(length_m, 60)])
  expect plan_text(study, plan.make(study, [cup], 1000), 1000).contains("Loop, {totals}\n")
}

// The two numbers in a cell such as "0.74 of 0.8".
fn read_out_of(cell: Str) -> (F64, F64) {
  [figure, limit] = cell.words().filter_map(word => word.to_float()) else panic("it has two")
  (figure, limit)
}

test "a printed figure is within its printed limit just if the real one is" (seed: u32) {
  var rng = random.new(seed)
  for _ in 0..100 {
    (fit, peaks) = draw_close_call(edit rng)
    [shock, load, travel] = mount_row(fit, peaks)[3..].map(read_out_of) else panic("it has three")
    expect (shock.0 <= shock.1) == (peaks.shock_g <= fit.instrument.shock_limit_g)
    expect (load.0 <= load.1) == (peaks.load_kg <= F64(fit.mount.rating_kg))
    expect (travel.0 < travel.1) == (peaks.deflection_mm < fit.mount.travel_mm)
    expect (shock.0 - peaks.shock_g).abs() < 0.0051 and (load.0 - peaks.load_kg).abs() < 0.051
    expect (travel.0 - peaks.deflection_mm).abs() < 0.051
  }
}

test "a figure gets no more places than it needs" {
  expect rounded(0.999, scope_on_cups, :shaken) == "1.00"
  expect rounded(1.0004, scope_on_cups, :shaken) == "1.0004"
  expect rounded(15.96, scope_on_cups, :bottoms_out) == "15.96"
  expect rounded(16.04, scope_on_cups, :bottoms_out) == "16.0"
  expect rounded(F64.nan(), scope_on_cups, :overloaded) == "NaN"
}

test "the last bit over the smallest limit still shows" {
  fit = Fit { instrument: Instrument { ..scope, shock_limit_g: 0.001 }, mount: cup }
  expect rounded(0.001.nextafter(1.0), fit, :shaken) == "0.0010000000000000002"
}
